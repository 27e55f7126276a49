// Compares the whole command with a model, on generated wells. sketches.tests draws a well,
// well_file.tests writes its file, and expected.tests works out the answer that it should get.
import server/scenarios { run_command }
import /src/main { with_tool }
import ./expected { Outcome }
import ./sketches { Choice, Foot, OuterChoice, OuterFill, Sketch }
import ./well_file
import ./wells { RestFill }

fn outcome_of(sketch: Sketch) -> Outcome {
  ran = run_command("-", input: well_file.of(sketch.well(), sketch.line_order))
  report = ran.stdout.lines().map(line => line.words().list().join(" ")).join("\n")
  Outcome { exit_code: ran.exit_code, report, stderr: ran.stderr }
}

// Tries the well with and without its outer casings, and with and without its rest line.
fn expect_as_modeled(given: Sketch) {
  var variants: List<Sketch> = [given.without_outers(), given]
  if given.rest_line is not none {
    variants = variants.map(sketch => sketch.without_rest_line()) + variants
  }

  with_tool(() => {
    for sketch in variants { expect outcome_of(sketch) == expected.outcome(sketch.well()) }
  })
}

test "any well is judged as the model judges it" (sketch: Sketch) with scenarios {
  expect_as_modeled(sketch)
}

test "a sound well gets the model's whole report" (sketch: Sketch) with scenarios {
  sound = each(sketch.without_outers(), sketch).mended()
  with_tool(() => {
    outcome = outcome_of(sound)
    expect outcome.exit_code == 0 and outcome == expected.outcome(sound.well())
  })
}

test "a sound well that leaves stretches to a rest line gets the model's whole report" (
  sketch: Sketch,
  fill: RestFill,
  seed: u16,
) with scenarios {
  sound = each(sketch.without_outers(), sketch).mended().leaving_to(fill, seed)
  with_tool(() => {
    outcome = outcome_of(sound)
    expect outcome.exit_code == 0 and outcome == expected.outcome(sound.well())
  })
}

test "any well that leaves stretches to a rest line is judged as modeled, and never unfilled" (
  sketch: Sketch,
  fill: RestFill,
  seed: u16,
  screens_too: Bool,
) with scenarios {
  changed = each(sketch, sketch.mended()).leaving_to(fill, seed, screens_too)
  with_tool(() => {
    outcome = outcome_of(changed)
    expect outcome == expected.outcome(changed.well()) and not outcome.stderr.contains("unfilled")
  })
}

// Among many slips, one that the program overlooked wouldn't get a well accepted.
test "a well with one odd slice is judged as the model judges it" (
  sketch: Sketch,
  odd: Choice,
  at: u8,
) with scenarios {
  var nearly_sound = sketch.mended()
  nearly_sound.more_cased.insert(Int(at) % (sketch.more_cased.size + 1), odd)
  expect_as_modeled(nearly_sound)
}

test "whatever lies around the casing's end is judged as the model judges it" (
  sketch: Sketch,
  foot: Foot,
) with scenarios {
  changed = sketch.mended().with_foot(foot)
  expect_as_modeled(changed)
}

test "a well with one odd outer casing is judged as the model judges it" (
  sketch: Sketch,
  odd: OuterChoice,
) with scenarios {
  var nearly_sound = sketch.mended()
  nearly_sound.outers[0] = odd
  expect_as_modeled(nearly_sound)
}

test "one odd slice of an outer ring is judged as the model judges it" (
  sketch: Sketch,
  odd: OuterFill,
  ring: u8,
  at: u8,
) with scenarios {
  var nearly_sound = sketch.mended(), slice = nearly_sound.first_cased
  slice.outside[Int(ring) % 3] = odd
  nearly_sound.more_cased.insert(Int(at) % (sketch.more_cased.size + 1), slice)
  expect_as_modeled(nearly_sound)
}

test "a hole that's plugged below the casing, or all but one slice, gets the model's report" (
  sketch: Sketch,
  odd: Choice,
  at: u8,
) with scenarios {
  var changed = sketch.with_plugged_hole()
  changed.below_casing.insert(Int(at) % (sketch.below_casing.size + 1), odd)
  expect_as_modeled(each(changed.without_screens(), changed).mended())
}
