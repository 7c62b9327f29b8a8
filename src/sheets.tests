import ./plan { Frame }
import ./show_file

const duet = """
  speed 1
  distance 1
  dancer Ann at -1 0
  dancer Zoë at 2 0
  formation Open in 2 counts
  spot 2 0
  spot -0.4 1.8
  formation Still in 1 count
  spot -0.4 1.8
  spot 2 0
  """

test "a sheet has a row for every count, and names each formation and spot" {
  ann: List<Point> = [
    Point { x: -1000, y: 0 },
    Point { x: -400, y: 800 },
    Point { x: -400, y: 1800 },
    Point { x: -400, y: 1800 },
  ]

  frames: List<Frame> = ann.map(place => [place, Point { x: 2000, y: 0 }])
  checked = Plan.check(show_file.parse(duet), frames) else panic("the plan is safe")
  expect all_sheets(checked) == """
    Ann
    count       x      y   step
        0  -1.000  0.000         start
        1  -0.400  0.800  1.000
        2  -0.400  1.800  1.000  Open, spot 2
        3  -0.400  1.800   hold  Still, spot 1

    Zoë
    count      x      y  step
        0  2.000  0.000        start
        1  2.000  0.000  hold
        2  2.000  0.000  hold  Open, spot 1
        3  2.000  0.000  hold  Still, spot 2

    """
}
