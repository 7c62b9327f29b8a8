import random
import ./helpers { show_text }
import ./permits { Keeper }

const duet = """
  # Every kind of line
  speed 1.5
  distance .8   # an arm's length
  stage 5 -1 to -5 6

  dancer Ann at -1 0
  dancer Mary  Jo at 1.25 0
  formation Lean in in 8 counts
    spot 0 2
    spot 0 4.001
  """

fn mistake(text: Str) -> Text {
  _ = parse(text) catch e { return "{e.line else 0}: {e.message}" }
  "no mistake"
}

// Returns the mistake that comes of changing a part of the duet.
fn mistake_with(part: Str, changed: Str) -> Text { mistake(duet.replace(part, changed)) }

test "reads every kind of line" {
  expect parse(duet) == Show {
    limits: Limits {
      speed: 1500,
      distance: 800,
      stage: Stage { low: Point { x: -5000, y: -1000 }, high: Point { x: 5000, y: 6000 } },
    },
    dancers: [
      Dancer { name: "Ann", start: Point { x: -1000, y: 0 } },
      Dancer { name: "Mary Jo", start: Point { x: 1250, y: 0 } },
    ],
    formations: [
      Formation {
        name: "Lean in",
        counts: 8,
        spots: [Point { x: 0, y: 2000 }, Point { x: 0, y: 4001 }],
        keepers: [none, none],
      },
    ],
  }
}

test "reads a file from Windows" {
  expect parse("\u{feff}" + duet.replace("\n", "\r\n")) == parse(duet)
}

test "a comment can't hide the lines that a lone CR puts after it" {
  bow = "# The end\rformation Bow in 4 counts\rspot 0 1\rspot 0 3\r"
  expect mistake("{duet}\n{bow}") == "11: there's a line break in it that isn't LF or CR LF"
}

test "a stray line break at either end of a line hides nothing, and is allowed" {
  expect parse(duet.replace("\n", each("\r\r\n", "\n\r", "\n\u{c}\n"))) == parse(duet)
}

test "with no stage line, the stage just fits the places" {
  expect parse(duet.replace("stage", "#")).limits.stage
    == Stage { low: Point { x: -1000, y: 0 }, high: Point { x: 1250, y: 4001 } }
}

test "a line of the wrong form is refused" {
  expect mistake_with("speed", "sped")
    == `2: expected speed, distance, stage, decimals, dancer, group, member, formation or spot, but found "sped"`
  expect mistake_with("1.5", "1.5 m") == `2: expected "speed LENGTH"`
  expect mistake_with(" to ", " ") == `4: expected "stage X Y to X Y"`
  expect mistake_with("Ann ", "") == `6: expected "dancer NAME at X Y"`
  expect mistake_with(" counts", "") == `8: expected "formation NAME in N counts"`
  expect mistake_with("0 2", "0 2 3") == `9: expected "spot X Y"`
  expect mistake_with("Ann", "A\u{1b}nn") == "6: a name can't have a control character"
}

test "a number is refused, and never rounded, if it doesn't fit" {
  number = each("4.0001", "100000.001", "-100001", "1e99", "four", "NaN", "4,5")
  expect mistake_with("4.001", number)
    == "10: \"{number}\" isn't a number from -100000 to 100000 with at most 3 decimal places"
}

test "the counts are a whole number in range" {
  counts = each("0", "-1", "2.5", "10001", "99999999999999999999")
  expect mistake_with("in 8", "in {counts}")
    == "8: \"{counts}\" isn't a whole number of counts from 1 to 10000"
}

test "lines that don't make a show are refused" {
  expect mistake_with("1.5", "0") == "2: the speed has to be more than 0"
  expect mistake_with(".8", "-1") == "3: the distance has to be more than 0"
  expect mistake_with("distance", "speed") == "3: the speed is given twice"
  expect mistake_with("Mary  Jo", "ANN") == "7: there's already a dancer called ANN"
  expect mistake_with("formation", "#") == "9: a spot has to come after its formation"
  expect mistake_with("spot 0 2", "") == "8: Lean in has 1 spot for 2 dancers"
  expect mistake_with("dancer Ann", "#") == "8: Lean in has 2 spots for 1 dancer"
  expect mistake_with("4.001", "6.001") == "10: (0, 6.001) is off the stage"
  expect mistake_with("-1 0", "-6 0") == "6: (-6, 0) is off the stage"
}

test "formations may have the same name" {
  expect mistake("{duet}\nformation Lean in in 1 count\nspot 0 2\nspot 0 4") == "no mistake"
}

test "a group may come before its dancers, and a dancer may be in several" {
  expect mistake("group Reds\nmember ANN\n{duet}\nmember mary jo\ngroup Tall\nmember Ann")
    == "no mistake"
}

// The first of these lines is line 11.
fn mistake_after(lines: Str) -> Text { mistake("{duet}\n{lines.replace(", ", "\n")}") }

test "the decimals line may come anywhere, and means 3 if it's left out" {
  whole = duet.replace("1.25", "1").replace("4.001", "4.000").lines()
  (decimals, at) = (each(0..4), each(0..11))
  text = "{whole[..at].join("\n")}\ndecimals {decimals}\n{whole[at..].join("\n")}"
  expect parse(text).limits.decimals == decimals
  expect parse("{duet}\ndecimals 3") == parse(duet)
}

test "a mistake in the decimals line is refused" {
  expect mistake_after(each("decimals", "decimals 3 3")) == `11: expected "decimals N"`
  value = each("4", "-1", "1.0", "one", "99999999999999999999")
  expect mistake_after("decimals {value}") == "11: \"{value}\" isn't 0, 1, 2 or 3 decimal places"
  expect mistake_after("decimals 3, decimals {each(3, 0)}")
    == "12: the number of decimal places is given twice"
}

test "the first place that needs more decimal places is refused" {
  range = "isn't a number from -100000 to 100000 with at most"
  expect mistake_after("decimals 0") == "7: \"1.25\" {range} 0 decimal places"
  expect mistake_after("decimals 2") == "10: \"4.001\" {range} 2 decimal places"
  expect mistake("decimals 1\n{duet}") == "8: \"1.25\" {range} 1 decimal place"

  // The later spot would be a mistake with any number of them.
  expect mistake_after("spot 0 0.0001, decimals 1") == "7: \"1.25\" {range} 1 decimal place"
}

test "the limits may have more decimal places than the sheets, and zeros need none" {
  limits = "speed 1.125, distance 0.001, stage -8.125 -8 to 8 8.001, decimals 1"
  expect mistake(show_text(limits, "1.500 -0.10", [(1, "150e-2 -0.000")])) == "no mistake"
}

test "a mistake in a group is refused" {
  expect mistake_after("group") == `11: expected "group NAME"`
  expect mistake_after("group Reds, member") == `12: expected "member NAME"`
  expect mistake_after("group R\u{1b}") == "11: a name can't have a control character"
  expect mistake_after("member Ann, group Reds") == "11: a member has to come after its group"
  expect mistake_after("group Reds, member Zed") == "12: there's no dancer called Zed"
  expect mistake_after("group A, member Ann, group B, member A") == "14: there's no dancer called A"
  expect mistake_after("group Reds, member Ann, member ANN") == "13: ANN is already in Reds"
  expect mistake_after("group Reds, group Tall, member Ann") == "11: Reds has no members"
  expect mistake_after("group ann, member Ann") == "11: there's already a dancer called ann"
  expect mistake_after("group A, member Ann, group a") == "13: there's already a group called a"
  expect mistake("group ANN\n{duet}") == "7: there's already a group called Ann"
}

test "a spot is kept by a name in any case, which may be declared later" {
  kept = duet.replace("0 2", "0 2 for MARY   jo").replace("4.001", "4.001 for all for one")
  read = parse("{kept}\ngroup All for One\nmember ann\nmember Mary Jo")
  expect read.formations.map(formation => formation.keepers) == [
    [
      Keeper { name: "Mary Jo", who: :dancer(1) },
      Keeper { name: "All for One", who: :group([true, true]) },
    ],
  ]
}

test "a spot can't be kept for nobody" {
  expect mistake_with("0 2", "0 2 for") == `9: expected "spot X Y for NAME"`
  expect mistake_with("0 2", "0 2 for Zed") == "9: there's no dancer or group called Zed"
}

test "kept spots that can't go to different dancers are refused" {
  bow = "formation Bow in 1 count, spot 0 0 for ann, spot 1 1 for"
  expect mistake_after("{bow} Ann")
    == "11: Bow keeps spots 1 and 2 for Ann, but only Ann may take them"
  expect mistake_after("{bow} Reds, group Reds, member Ann")
    == "11: Bow keeps spots 1 and 2 for Ann and Reds, but only Ann may take them"
  expect mistake_after("{bow} Reds, group Reds, member Ann, member Mary Jo") == "no mistake"
}

test "everyone who clashes in a formation is named, and nobody else" {
  spots = "0 0 for B, 1 0 for A, 2 0 for C, 3 0 for A, 4 0 for B"
  expect mistake(show_text("speed 1, distance 1", "0 0, 1 0, 2 0, 3 0, 4 0", [(1, spots)]))
    == "8: F1 keeps spots 1, 2, 4 and 5 for B and A, but only A and B may take them"
}

test "a missing line is named" {
  expect mistake("") == `0: there's no "speed LENGTH" line`
  expect mistake("speed 1") == `0: there's no "distance LENGTH" line`
  expect mistake("speed 1\ndistance 1") == `0: there's no "dancer NAME at X Y" line`
  expect mistake("speed 1\ndistance 1\ndancer A at 0 0")
    == `0: there's no "formation NAME in N counts" line`
}

test "a coordinate reads back as it's written" (thousandths: Coordinate) {
  expect show.read_coordinate(show.column_text(3, thousandths)) == thousandths
  expect show.read_coordinate(length_text(thousandths)) == thousandths
}

test "a number may be spelled in any way that's exact" {
  expect parse(duet.replace("1.25", each("+1.25", "01.250", "1.2500", "125e-2"))) == parse(duet)
}

// The claims would let a reader refuse everything. This keeps just the dancers in their order, and
// the formations and spots in theirs.
test "the kinds of line may be mixed in any order" (seed: u64) {
  var rng = random.new(seed), text = ""
  lines = duet.lines() + ["formation Bow in 1 count", "spot\t1 1#no space", "spot -5 -1"]
  var kinds = [lines[0..1], lines[1..2], lines[2..3], lines[3..5], lines[5..7], lines[7..]]
  for _ in lines {
    kind = rng.choice(List.filled_by(6, kind => kind).filter(kind => not kinds[kind].is_empty()))
      else panic("there's a line left")
    text.add("{kinds[kind][0]}\n")
    kinds[kind] = kinds[kind][1..]
  }

  expect parse(text) == parse(lines.join("\n"))
}

// These are all of Unicode's line breaks. The claims can't see a line that's hidden in another.
test "however its lines end, a file is read as it looks or is refused" (seed: u64) {
  var rng = random.new(seed), text = ""
  lines = duet.lines() + ["# The end", "formation Bow in 1 count", "spot 1 1", "spot -5 -1"]
  odd_break = each("\r", "\u{b}", "\u{c}", "\u{85}", "\u{2028}", "\u{2029}")
  odd_from = rng.below(lines.size)
  odd_to = rng.between(odd_from, lines.size)
  for index, line in lines {
    comment = ["", " # a note"][rng.below(2)]
    ending = if odd_from <= index <= odd_to { odd_break } else { ["\n", "\r\n"][rng.below(2)] }
    text.add("{line}{comment}{ending}")
  }

  read = parse(text) catch _ { return }
  expect read == parse(lines.join("\n"))
}

test "a damaged file is read or refused, with no panic" (position: u16, new_byte: u8?) {
  var bytes = copy duet.bytes
  index = Int(position) % bytes.size
  if new_byte is some(byte) { bytes[index] = byte } else { bytes.truncate(index) }
  _ = mistake(bytes.utf8_lossy())
}
