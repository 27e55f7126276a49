import ./samples { grout_outside, layer, outer, section, span }

const smallest = "units us\nhole 0 10 8\ncasing 0 10 4\n"

fn mistakes_in(text: Str) -> List<Mistake> {
  _ = parse(text) catch e { return e.mistakes }
  []
}

test "every kind of line is read" {
  job = parse("""
    bag grout 16.5 waste 12.5%
    units metric
    hole 0 30.25 250
    casing 0 30 168.3
    screen 24 29
    grout 0 20
    Rest GROUT
    grout 0 6 OUTSIDE Pipe2
    outer PIPE2 6.5 219.1 205
    """)
  expect job.units == :metric
  expect job.design == Design {
    holes: [section(0, 30.25, 250)],
    casings: [section(0, 30, 168.3)],
    screens: [span(24, 29)],
    layers: [layer(:grout, 0, 20), grout_outside("pipe2", 0, 6)],
    outers: [outer("pipe2", 6.5, 219.1, 205)],
    rest: :grout,
  }

  expect job.supplies.get(:grout) == Supply { bag_volume: 16.5, waste: 12.5 }
}

test "comments, capitals, tabs and what Windows editors add make no difference" {
  text = "\u{feff}# A well\r\n\r\nUNITS US\r\n\tHole\t0 10  8#reamed\r\ncasing 0 10 4 # PVC"
  expect parse(text) == parse(smallest)
}

test "a line can't hide in the comment before it" {
  // An editor may show any of these as the end of the line.
  line_break = each("\r", "\u{b}", "\u{c}", "\u{85}", "\u{2028}", "\u{2029}")
  expect mistakes_in("{smallest}# slotted{line_break}screen 5 6\n") == [
    Mistake {
      line: 4,
      message: "the comment has an unusual line break that could hide a line; retype the break",
    },
  ]
}

test "a doubled carriage return after a comment hides nothing" {
  expect parse("# A well\r\r\n{smallest}") == parse(smallest)
}

table WrongLine      | text: Str               | says: Str {
  keyword            | "gravl 0 5"             | "not \"gravl\""
  too_few            | "hole 0 5"              | "expected: hole TOP BOTTOM DIAMETER"
  too_many           | "screen 0 5 4"          | "expected: screen TOP BOTTOM"
  unit_on_number     | "casing 0 5 6in"        | "a diameter must be a plain number"
  comma              | "seal 0 1,200"          | "a depth must be a plain number"
  too_fine           | "seal 0 1.0000001"      | "a depth must be a plain number"
  seventh_zero       | "seal 0 1.0000000"      | "a depth must be a plain number"
  exponent           | "bag seal 1e8 waste 5%" | "a bag's volume must be a plain number"
  too_large          | "seal 0 99999999999999" | "a depth must be a plain number"
  negative_depth     | "casing -2 5 4"         | "a depth can't be negative"
  upside_down        | "grout 5 2"             | "the bottom, 2, must be deeper than the top, 5"
  no_height          | "grout 5 5.0"           | "must be deeper"
  no_width           | "hole 0 5 0"            | "a diameter must be above 0"
  unknown_units      | "units feet"            | "expected: units us"
  units_again        | "units us"              | "the units were already given"
  no_waste           | "bag seal 1"            | "expected: bag MATERIAL"
  unknown_material   | "bag sand 1 waste 5%"   | "not \"sand\""
  empty_bag          | "bag seal 0 waste 5%"   | "a bag's volume must be above 0"
  fraction_for_waste | "bag seal 1 waste 0.15" | "waste needs a percent sign"
  negative_waste     | "bag seal 1 waste -5%"  | "waste can't be negative"
  no_inside          | "outer a 5 7"           | "expected: outer NAME BOTTOM"
  digit_first        | "outer 1a 5 7 6"        | "a name must be"
  hyphen_in_name     | "outer a-b 5 7 6"       | "a name must be"
  accent_in_name     | "outer a\u{e9} 5 7 6"   | "a name must be"
  zero_bottom        | "outer a 0 7 6"         | "bottom must be deeper than 0"
  zero_outside       | "outer a 5 0 6"         | "a diameter must be above 0"
  zero_inside        | "outer a 5 7 0"         | "a diameter must be above 0"
  no_thickness       | "outer a 5 7 7.0"       | "7.0, must be less than the outside one, 7"
  gravel_outside     | "gravel 0 5 outside a"  | "only seal or grout can go outside"
  no_name            | "seal 0 5 outside"      | "expected: seal TOP BOTTOM outside NAME"
  two_names          | "seal 0 5 outside a b"  | "expected: seal TOP BOTTOM outside NAME"
  not_a_name         | "seal 0 5 outside 7"    | "a name must be"
  not_outside        | "seal 0 5 inside a"     | "expected: seal TOP BOTTOM"
  screen_outside     | "screen 0 5 outside a"  | "expected: screen TOP BOTTOM"
}

test "a wrong line is refused, with its number and the reason" {
  wrong = each(WrongLine.all)
  expect mistakes_in(smallest + wrong.text) is [mistake]
    and mistake.line == 4
    and mistake.message.contains(wrong.says)
}

test "a number is digits, with perhaps a sign first and one point before the last digit" {
  marks: List<Text> = ["", "5", "0", ".", "+", "-", ",", "_", "e"]
  word = "{each(marks)}{each(marks)}{each(marks)}"
  unsigned = word.strip_prefix("+") else word.trim_prefix("-")
  is_number = unsigned.bytes.last() is some('0'..='9')
    and unsigned.bytes.all(byte => byte is '0'..='9' | '.')
    and unsigned.count(".") <= 1
  is_refused = mistakes_in("bag seal 1 waste {word}%")
    .any(mistake => mistake.message.starts_with("waste must be a plain number"))
  expect is_refused == not is_number
}

test "wherever a number stands, it may start with its point but not end with it" {
  line = each(
    "hole N 20 8",
    "hole 0 N 8",
    "hole 0 5 N",
    "casing N 20 4",
    "casing 0 N 4",
    "casing 0 5 N",
    "screen N 20",
    "screen 0 N",
    "gravel N 20",
    "grout 0 N",
    "seal N 20 outside a",
    "grout 0 N outside a",
    "outer a N 7 6",
    "outer a 5 N 0.1",
    "outer a 5 7 N",
    "bag seal N waste 5%",
    "bag seal 1 waste N%",
    "screen 0 N# slotted",
  )
  expect mistakes_in(line.replace("N", ".5")).all(mistake => mistake.line is none)
  expect mistakes_in(line.replace("N", "5.")) is [mistake]
    and mistake.message.contains("must be a plain number")
    and mistake.message.ends_with("not \"5.\"")
}

test "a rest line has just the one word seal or grout" {
  line =
    each("rest", "rest gravel", "rest sand", "rest seal grout", "rest 0 5", "rest grout outside a")
  expect mistakes_in(smallest + line)
    == [Mistake { line: 4, message: "expected: rest seal, or rest grout" }]
}

test "each rest line after the first that can be read is a repeat" {
  expect mistakes_in(smallest + "rest\nrest seal\nrest seal\nrest grout") == [
    Mistake { line: 4, message: "expected: rest seal, or rest grout" },
    Mistake { line: 6, message: "the rest line was already given" },
    Mistake { line: 7, message: "the rest line was already given" },
  ]
}

test "a rest line's missing bag is listed once, in its usual place" {
  layers = each("grout 0 10", "grout 0 5\nseal 5 6")
  expect mistakes_in("{smallest}{layers}\nrest seal").map(mistake => mistake.message)
    == ["there's no bag line for seal", "there's no bag line for grout"]
}

test "a material has one bag line" {
  expect mistakes_in(smallest + "bag seal 1 waste 5%\nbag seal 2 waste 5%")
    == [Mistake { line: 5, message: "the bag for seal was already given" }]
}

expect mistakes_in("x\n\nunits us\ny").map(mistake => mistake.line) == [1, 4]

test "all that's missing is listed" {
  expect mistakes_in("seal 0 5").map(mistake => mistake.message) == [
    "there's no units line; add units us, or units metric",
    "there's no hole line",
    "there's no casing line",
    "there's no bag line for seal",
  ]
}

test "an outer line may not repeat an earlier one's name or bottom" {
  lines = "outer a 5 7 6\nouter A 6 7 6\nouter b 6.0 7 6\nouter c 5.000001 7 6"
  expect mistakes_in(smallest + lines) == [
    Mistake { line: 5, message: "the outer line for a was already given" },
    Mistake { line: 6, message: "an earlier outer casing has the same bottom" },
  ]
}

test "each unknown name is listed once, after the other missing lines" {
  lines = "seal 0 1 outside z\nseal 0 1 outside a\nseal 1 2 outside Z\nseal 0 5 outside b\n"
  expect mistakes_in("{smallest}{lines}outer b 5 7 6").map(mistake => mistake.message) == [
    "there's no bag line for seal",
    "there's no outer line for z",
    "there's no outer line for a",
  ]
}
