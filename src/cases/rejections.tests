// Designs with a gap, an overlap, a wrong diameter or grout against a screen.
import server/scenarios { CommandResult }
import /src/main { answer_to, farm_text, replace_line }

test "a rejection names the depths, and prints no bags" with scenarios {
  input = replace_line(farm_text(), "grout 0 140", "grout 3 157.5")
  stderr = """
    annulus: the design is rejected:
      from 0 to 3 ft, the annulus is unfilled
      from 140 to 157.5 ft, the annulus is filled more than once
      from 155 to 157.5 ft, grout is against a screen

    """
  expect answer_to(input) == CommandResult { exit_code: 1, stderr }
}

test "each fault has its own words, and the file's units" with scenarios {
  (units, depth) = each(("us", "ft"), ("metric", "m"))
  input = """
    units {units}
    hole 0.5 20 10
    hole 18 60 9
    casing 0 10 6
    casing 12 30 6
    casing 28 35 6
    casing 35 40 9
    screen 50 55.25
    gravel 0 22
    gravel 24 45
    grout 44 51
    bag gravel 1 waste 0%
    bag grout 1 waste 0%
    """
  stderr = """
    annulus: the design is rejected:
      from 0 to 0.5 {depth}, no hole diameter is given
      from 10 to 12 {depth}, no casing diameter is given
      from 18 to 20 {depth}, more than one hole diameter is given
      from 22 to 24 {depth}, the annulus is unfilled
      from 28 to 30 {depth}, more than one casing diameter is given
      from 35 to 40 {depth}, the casing is as wide as the hole or wider
      from 44 to 45 {depth}, the annulus is filled more than once
      from 50 to 55.25 {depth}, a screen has no casing line to give its diameter
      from 50 to 51 {depth}, grout is against a screen

    """
  expect answer_to(input) == CommandResult { exit_code: 1, stderr }
}

test "missing, doubled and tight diameters are all named, from the top down" with scenarios {
  input = """
    units metric
    hole 0 12 300
    hole 10 50 200
    casing 0 15 150
    casing 16 30 150
    casing 29 35 125
    casing 35 40 200
    screen 38 44
    grout 0 30
    gravel 30 50
    bag grout 33 waste 20%
    bag seal 20 waste 10%
    bag gravel 15 waste 10%
    """
  stderr = """
    annulus: the design is rejected:
      from 10 to 12 m, more than one hole diameter is given
      from 15 to 16 m, no casing diameter is given
      from 29 to 30 m, more than one casing diameter is given
      from 35 to 40 m, the casing is as wide as the hole or wider
      from 40 to 44 m, a screen has no casing line to give its diameter

    """
  expect answer_to(input) == CommandResult { exit_code: 1, stderr }
}

test "a screen that starts inside another still keeps grout out" with scenarios {
  input = "units us\nhole 0 100 10\ncasing 0 100 6\nscreen 60 80\nscreen 70 95\n"
    + "gravel 0 85\ngrout 85 100\nbag gravel 1 waste 0%\nbag grout 1 waste 0%\n"
  stderr = "annulus: the design is rejected:\n  from 85 to 95 ft, grout is against a screen\n"
  expect answer_to(input) == CommandResult { exit_code: 1, stderr }
}

test "grout is named once across screens that overlap, and again for one that's apart"
    with scenarios {
  input = """
    units us
    hole 0 120 10
    casing 0 120 6
    screen 60 80
    screen 75 95
    screen 105 115
    grout 0 55
    gravel 55 78
    grout 78 107.5
    gravel 107.5 120
    bag grout 1.18 waste 20%
    bag seal 0.7 waste 10%
    bag gravel 0.5 waste 10%
    """
  stderr = """
    annulus: the design is rejected:
      from 78 to 95 ft, grout is against a screen
      from 105 to 107.5 ft, grout is against a screen

    """
  expect answer_to(input) == CommandResult { exit_code: 1, stderr }
}
