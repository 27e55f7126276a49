// The helpers that run the real main on a simulated machine, and the tests of its command line and
// streams. The tests of each rule are in cases/.
import tasks
import server/scenarios { CommandResult, run_command, start_command }
import ./model { Choice, Foot, Outcome, OuterChoice, OuterFill, RestFill, Sketch }

pub const farm: [u8] = embed "../examples/farm.well"
const deep: [u8] = embed "../examples/deep.well"

pub fn farm_text() -> Text { farm.utf8_lossy() }
pub fn deep_text() -> Text { deep.utf8_lossy() }

// Replaces the one line that has these words, however they're spaced. If there's no such line, the
// test fails, since it would otherwise go on with the wrong well.
pub fn replace_line(file: Str, words: Str, replacement: Str) -> Text {
  var changed = "", matches = 0
  for line in file.lines() {
    if line.words().list().join(" ") == words {
      changed.add("{replacement}\n")
      matches += 1
    } else {
      changed.add("{line}\n")
    }
  }

  expect matches == 1
  changed
}

pub fn with_tool(scene: fn()) {
  scenarios.run(main, autostart: false, files: [("farm.well", farm_text())], scene)
}

// Runs the command on a design that it reads from standard input.
pub fn answer_to(input: Str) -> CommandResult {
  var answer: CommandResult? = none
  with_tool(() => { answer = run_command("-", input: input) })
  answer else panic("the scene runs the command")
}

test "the help shows how to write the file's lines" with scenarios {
  form = each(
    "casing TOP BOTTOM OUTSIDE_DIAMETER",
    "outer NAME BOTTOM OUTSIDE_DIAMETER INSIDE_DIAMETER\n",
    "grout TOP BOTTOM outside NAME\n",
    "seal TOP BOTTOM outside NAME\n",
    "rest grout",
    "rest seal",
  )
  with_tool(() => { expect run_command("--help").stdout.contains(form) })
}

test "a missing file, or none named, exits with 2" with scenarios {
  with_tool(() => {
    expect run_command("x")
      == CommandResult { exit_code: 2, stderr: "annulus: \"x\": no such file or folder\n" }
    expect run_command("").exit_code == 2
  })
}

// Changes one byte of a valid input, or truncates the input there.
test "damaged input doesn't hang or crash the program" (position: u16, new_byte: u8?) {
  var input = copy each(farm, deep)
  index = Int(position) % input.size
  if new_byte is some(byte) { input[index] = byte } else { input.truncate(index) }
  _ = tasks.isolated(limits: tasks.Limits { cpu: :total(1s), memory: 1 << 28 }, () => {
    job = job_file.parse(input.utf8_lossy()) catch _ { return 0 }
    result = estimate.of(job) catch e { return report.of_rejection(e.findings, job.units).size }
    report.of_estimate(result, job.units).size
  })
}

test "a reader that goes away ends the tool with 3" with scenarios {
  with_tool(() => {
    process = start_command("farm.well")
    process.close_output()
    expect process.wait_for_exit(1m) == 3
  })
}

fn outcome_of(sketch: Sketch) -> Outcome {
  ran = run_command("-", input: sketch.well().file(sketch.line_order))
  report = ran.stdout.lines().map(line => line.words().list().join(" ")).join("\n")
  Outcome { exit_code: ran.exit_code, report, stderr: ran.stderr }
}

// Tries the well with and without its outer casings, and with and without its rest line.
fn expect_as_modeled(given: Sketch) {
  var sketches: List<Sketch> = [given.without_outers(), given]
  if given.rest_line is not none {
    sketches = sketches.map(sketch => sketch.without_rest_line()) + sketches
  }

  with_tool(() => {
    for sketch in sketches { expect outcome_of(sketch) == sketch.well().outcome() }
  })
}

test "any well is judged as the model judges it" (sketch: Sketch) with scenarios {
  expect_as_modeled(sketch)
}

test "a sound well gets the model's whole report" (sketch: Sketch) with scenarios {
  sound = each(sketch.without_outers(), sketch).mended()
  with_tool(() => {
    outcome = outcome_of(sound)
    expect outcome.exit_code == 0 and outcome == sound.well().outcome()
  })
}

test "a sound well that leaves stretches to a rest line gets the model's whole report" (
  sketch: Sketch,
  fill: RestFill,
  seed: u16,
) with scenarios {
  sound = each(sketch.without_outers(), sketch).mended().leaving_to(fill, seed)
  with_tool(() => {
    outcome = outcome_of(sound)
    expect outcome.exit_code == 0 and outcome == sound.well().outcome()
  })
}

test "any well that leaves stretches to a rest line is judged as modeled, and never unfilled" (
  sketch: Sketch,
  fill: RestFill,
  seed: u16,
  screens_too: Bool,
) with scenarios {
  changed = each(sketch, sketch.mended()).leaving_to(fill, seed, screens_too)
  with_tool(() => {
    outcome = outcome_of(changed)
    expect outcome == changed.well().outcome() and not outcome.stderr.contains("unfilled")
  })
}

// Among many slips, one that the program overlooked wouldn't get a well accepted.
test "a well with one odd slice is judged as the model judges it" (
  sketch: Sketch,
  odd: Choice,
  at: u8,
) with scenarios {
  var nearly_sound = sketch.mended()
  nearly_sound.more_cased.insert(Int(at) % (sketch.more_cased.size + 1), odd)
  expect_as_modeled(nearly_sound)
}

test "whatever lies around the casing's end is judged as the model judges it" (
  sketch: Sketch,
  foot: Foot,
) with scenarios {
  changed = sketch.mended().with_foot(foot)
  expect_as_modeled(changed)
}

test "a well with one odd outer casing is judged as the model judges it" (
  sketch: Sketch,
  odd: OuterChoice,
) with scenarios {
  var nearly_sound = sketch.mended()
  nearly_sound.outers[0] = odd
  expect_as_modeled(nearly_sound)
}

test "one odd slice of an outer ring is judged as the model judges it" (
  sketch: Sketch,
  odd: OuterFill,
  ring: u8,
  at: u8,
) with scenarios {
  var nearly_sound = sketch.mended(), slice = nearly_sound.first_cased
  slice.outside[Int(ring) % 3] = odd
  nearly_sound.more_cased.insert(Int(at) % (sketch.more_cased.size + 1), slice)
  expect_as_modeled(nearly_sound)
}

test "a hole that's plugged below the casing, or all but one slice, gets the model's report" (
  sketch: Sketch,
  odd: Choice,
  at: u8,
) with scenarios {
  var changed = sketch.with_plugged_hole()
  changed.below_casing.insert(Int(at) % (sketch.below_casing.size + 1), odd)
  expect_as_modeled(each(changed.without_screens(), changed).mended())
}
