// The exact sheets that the command prints.
import server/scenarios
import ./helpers { show_text }
import ./main { expect_sheets }

// Straight walks

test "a soloist gets her spot, though another dancer is nearer" with scenarios {
  input = """
    speed 5
    distance 1
    dancer Mary Jo at 0 0
    dancer Bo at 4 0
    formation Solo in 1 count
    spot 4 3 for mary jo
    spot 0 0
    """

  stdout = """
    Mary Jo
    count      x      y   step
        0  0.000  0.000         start
        1  4.000  3.000  5.000  Solo, spot 1

    Bo
    count      x      y   step
        0  4.000  0.000         start
        1  0.000  0.000  4.000  Solo, spot 2

    """

  expect_sheets(input, stdout)
}

test "a file from Windows, with a walk at exactly the top speed and the least distance"
    with scenarios {
  lines = """
    # At the top speed, and just the least distance apart.
    speed 1  # meters
    distance 1
    dancer Ann at 0 0
    dancer Mary Jo at 0.6 0.8
    formation Slant in 2 counts
    spot 1.8 2.4
    spot 1.2 1.6

    """

  stdout = """
    Ann
    count      x      y   step
        0  0.000  0.000         start
        1  0.600  0.800  1.000
        2  1.200  1.600  1.000  Slant, spot 2

    Mary Jo
    count      x      y   step
        0  0.600  0.800         start
        1  1.200  1.600  1.000
        2  1.800  2.400  1.000  Slant, spot 1

    """

  expect_sheets("\u{feff}" + lines.replace("\n", "\r\n"), stdout)
}

// Bent paths

fn swap(decimals: Int, counts: Int) -> Text {
  """
    speed 0.75
    distance 1
    decimals {decimals}
    stage -50 -50 to 50 50
    dancer Ann at 0 0
    dancer Bo at 1 0
    formation Swap in {counts} counts
    spot 0 0 for Bo
    spot 1 0 for Ann
    """
}

test "neighbors who trade places step around each other, and then hold" with scenarios {
  stdout = """
    Ann
    count     x    y  step
        0   0.0  0.0        start
        1  -0.1  0.7   0.7
        2   0.5  1.0   0.6
        3   0.9  0.6   0.5
        4   1.0  0.0   0.6
        5   1.0  0.0  hold
        6   1.0  0.0  hold
        7   1.0  0.0  hold
        8   1.0  0.0  hold  Swap, spot 2

    Bo
    count     x     y  step
        0   1.0   0.0        start
        1   0.9  -0.7   0.7
        2   0.2  -0.9   0.7
        3  -0.1  -0.5   0.5
        4   0.0   0.0   0.5
        5   0.0   0.0  hold
        6   0.0   0.0  hold
        7   0.0   0.0  hold
        8   0.0   0.0  hold  Swap, spot 1

    """

  expect_sheets(swap(1, 8), stdout)
}

// The rows of a dancer who holds on counts 5 to 38.
fn holds(place: Str) -> Text {
  List.filled_by(34, row => "{row + 5}".pad_start(5) + "   {place}  hold").join("\n")
}

test "with many counts to spare, they still take just four" with scenarios {
  stdout = """
    Ann
    count      x     y  step
        0   0.00  0.00        start
        1  -0.02  0.74  0.74
        2   0.69  0.97  0.74
        3   0.99  0.51  0.54
        4   1.00  0.00  0.51
    {holds("1.00  0.00")}
       39   1.00  0.00  hold  Swap, spot 2

    Bo
    count      x      y  step
        0   1.00   0.00        start
        1   0.98  -0.74  0.74
        2   0.27  -0.96  0.74
        3  -0.01  -0.51  0.53
        4   0.00   0.00  0.51
    {holds("0.00   0.00")}
       39   0.00   0.00  hold  Swap, spot 1

    """

  expect_sheets(swap(2, 39), stdout)
}

// Decimal places

test "an even walk in tenths" with scenarios {
  input = """
    speed 0.75
    distance 0.8
    decimals 1
    dancer Ann at 0 1.5
    formation Right in 3 counts
    spot 1 1.500
    """

  stdout = """
    Ann
    count    x    y  step
        0  0.0  1.5        start
        1  0.3  1.5   0.3
        2  0.7  1.5   0.4
        3  1.0  1.5   0.3  Right, spot 1

    """

  expect_sheets(input, stdout)
}

test "in hundredths, a step is rounded down" with scenarios {
  input = """
    speed 1.125
    distance 0.8
    stage -8.125 -8 to 8 8
    dancer Ann at 0 0
    dancer Mary Jo at -5 0.25
    formation Slant in 3 counts
    spot 1 2
    spot -5 0.25
    formation Bow in 2 counts
    spot -5 -0.75
    spot 1 2 for Ann
    decimals 2
    """

  stdout = """
    Ann
    count     x     y  step
        0  0.00  0.00        start
        1  0.33  0.67  0.74
        2  0.67  1.33  0.74
        3  1.00  2.00  0.74  Slant, spot 1
        4  1.00  2.00  hold
        5  1.00  2.00  hold  Bow, spot 2

    Mary Jo
    count      x      y  step
        0  -5.00   0.25        start
        1  -5.00   0.25  hold
        2  -5.00   0.25  hold
        3  -5.00   0.25  hold  Slant, spot 2
        4  -5.00  -0.25  0.50
        5  -5.00  -0.75  0.50  Bow, spot 1

    """

  expect_sheets(input, stdout)
}

test "whole numbers have no point" with scenarios {
  input = """
    speed 6
    distance 3
    decimals 0
    dancer Bo at 0 0
    formation Corner in 3 counts
    spot 10 -4
    """

  stdout = """
    Bo
    count   x   y  step
        0   0   0        start
        1   3  -1     3
        2   7  -3     4
        3  10  -4     3  Corner, spot 1

    """

  expect_sheets(input, stdout)
}

test "zero has no minus sign, and a row that repeats is a hold" with scenarios {
  input = """
    speed 0.75
    distance 0.8
    decimals 1
    dancer Ann at 0 0
    formation Lean in 3 counts
    spot -0.1 0
    """

  stdout = """
    Ann
    count     x    y  step
        0   0.0  0.0        start
        1   0.0  0.0  hold
        2  -0.1  0.0   0.1
        3  -0.1  0.0  hold  Lean, spot 1

    """

  expect_sheets(input, stdout)
}

test "three decimal places can be asked for" with scenarios {
  input = """
    speed 0.75
    distance 0.8
    decimals 3
    dancer Ann at 0 0
    formation Right in 3 counts
    spot 1 0
    """

  stdout = """
    Ann
    count      x      y   step
        0  0.000  0.000         start
        1  0.333  0.000  0.333
        2  0.667  0.000  0.334
        3  1.000  0.000  0.333  Right, spot 1

    """

  expect_sheets(input, stdout)
}

test "a walk that needs four counts at the top speed takes five in tenths" with scenarios {
  input = show_text("speed 0.75, distance 0.8, decimals 1", "0 0", [(5, "3 0")])
  stdout = """
    A
    count    x    y  step
        0  0.0  0.0        start
        1  0.6  0.0   0.6
        2  1.2  0.0   0.6
        3  1.8  0.0   0.6
        4  2.4  0.0   0.6
        5  3.0  0.0   0.6  F1, spot 1

    """

  expect_sheets(input, stdout)
}
