// Files that are refused, and what the driller is told about them.
import server/scenarios { CommandResult, run_command, write_file }
import /src/main { answer_to, farm, with_tool }

test "wrong or missing lines exit with 2" with scenarios {
  expect answer_to("units us\nhole 0 9\nseal 4 2") == CommandResult {
    exit_code: 2,
    stderr: "annulus: line 2: expected: hole TOP BOTTOM DIAMETER\n"
      + "annulus: line 3: the bottom, 2, must be deeper than the top, 4\n",
  }

  expect answer_to("units us\nhole 0 9 9")
    == CommandResult { exit_code: 2, stderr: "annulus: there's no casing line\n" }
}

test "each kind of wrong line has its own words" with scenarios {
  input = """
    units us
    hole 0 1e2 10
    casing -2 100 6
    screen 95 80
    bag grout 1.18 waste 0.2
    units us
    # slotted\rscreen 5 6
    """
  stderr = """
    annulus: line 2: a depth must be a plain number such as 6.625, with at most 12 digits before the point and 6 after, not "1e2"
    annulus: line 3: a depth can't be negative; start anything that stands above the ground at 0
    annulus: line 4: the bottom, 80, must be deeper than the top, 95
    annulus: line 5: waste needs a percent sign, as in 15%
    annulus: line 6: the units were already given
    annulus: line 7: the comment has an unusual line break that could hide a line; retype the break

    """
  expect answer_to(input) == CommandResult { exit_code: 2, stderr }
}

test "every wrong line is printed, however many there are" (are_wrong: List<Bool>) with scenarios {
  var input = "", stderr = ""
  for at, is_wrong in [true] + are_wrong {
    input.add(if is_wrong { "screen 5\n" } else { "screen 5 6\n" })
    if is_wrong {
      stderr.add("annulus: line {at + 1}: expected: screen TOP BOTTOM\n")
    }
  }

  expect answer_to(input) == CommandResult { exit_code: 2, stderr }
}

test "an unknown first word is told all the words that can start a line" with scenarios {
  stderr = "annulus: line 1: a line must start with units, hole, casing, outer, screen, gravel, "
    + "seal, grout, rest or bag, not \"fill\"\n"
  expect answer_to("fill grout") == CommandResult { exit_code: 2, stderr }
}

test "a file that's cut off at its last number's point is refused" with scenarios {
  input = """
    units us
    bag grout 1.18 waste 20%
    bag seal 0.7 waste 10%
    bag gravel 0.5 waste 10%
    casing 0 150 6.625
    casing 150 180 4.5
    screen 155 175
    grout 0 140
    seal 140 145
    gravel 145 182
    hole 0 20 12.25
    hole 20 182 9.
    """
  stderr = "annulus: line 12: a diameter must be a plain number such as 6.625, "
    + "with at most 12 digits before the point and 6 after, not \"9.\"\n"
  expect answer_to(input) == CommandResult { exit_code: 2, stderr }
}

test "an empty file is told all that it lacks" with scenarios {
  stderr = """
    annulus: there's no units line; add units us, or units metric
    annulus: there's no hole line
    annulus: there's no casing line

    """
  with_tool(() => {
    expect run_command("-", input: "") == CommandResult { exit_code: 2, stderr }
  })
}

test "missing lines are listed in order: units, hole, casing, bags and outer casings"
    with scenarios {
  input = """
    grout 0 20 outside top
    rest seal
    """
  stderr = """
    annulus: there's no units line; add units us, or units metric
    annulus: there's no hole line
    annulus: there's no casing line
    annulus: there's no bag line for seal
    annulus: there's no bag line for grout
    annulus: there's no outer line for top

    """
  expect answer_to(input) == CommandResult { exit_code: 2, stderr }
}

test "odd bytes do no harm in a comment, and can't reach the terminal" with scenarios {
  with_tool(() => {
    write_file("latin", concat([farm, "# 6", [0xbd], " inch"]))
    expect run_command("latin") == run_command("farm.well")
    expect run_command("-", input: "\u{1b}[31m").stderr.contains("\"\u{fffd}[31m\"")
  })
}
