// The helpers that run the real main on a simulated machine, and the tests of its command line and
// streams. The tests of each rule are in cases/, and those on generated wells in model/.
import tasks
import server/scenarios { CommandResult, run_command, start_command }

pub const farm: [u8] = embed "../examples/farm.well"
const deep: [u8] = embed "../examples/deep.well"

pub fn farm_text() -> Text { farm.utf8_lossy() }
pub fn deep_text() -> Text { deep.utf8_lossy() }

// Replaces the one line that has these words, however they're spaced. If there's no such line, the
// test fails, since it would otherwise go on with the wrong well.
pub fn replace_line(file: Str, words: Str, replacement: Str) -> Text {
  var changed = "", matches = 0
  for line in file.lines() {
    if line.words().list().join(" ") == words {
      changed.add("{replacement}\n")
      matches += 1
    } else {
      changed.add("{line}\n")
    }
  }

  expect matches == 1
  changed
}

pub fn with_tool(scene: fn()) {
  scenarios.run(main, autostart: false, files: [("farm.well", farm_text())], scene)
}

// Runs the command on a design that it reads from standard input.
pub fn answer_to(input: Str) -> CommandResult {
  var answer: CommandResult? = none
  with_tool(() => { answer = run_command("-", input: input) })
  answer else panic("the scene runs the command")
}

test "the help shows how to write the file's lines" with scenarios {
  form = each(
    "casing TOP BOTTOM OUTSIDE_DIAMETER",
    "outer NAME BOTTOM OUTSIDE_DIAMETER INSIDE_DIAMETER\n",
    "grout TOP BOTTOM outside NAME\n",
    "seal TOP BOTTOM outside NAME\n",
    "rest grout",
    "rest seal",
  )
  with_tool(() => { expect run_command("--help").stdout.contains(form) })
}

test "a missing file, or none named, exits with 2" with scenarios {
  with_tool(() => {
    expect run_command("x")
      == CommandResult { exit_code: 2, stderr: "annulus: \"x\": no such file or folder\n" }
    expect run_command("").exit_code == 2
  })
}

// Changes one byte of a valid input, or truncates the input there.
test "damaged input doesn't hang or crash the program" (position: u16, new_byte: u8?) {
  var input = copy each(farm, deep)
  index = Int(position) % input.size
  if new_byte is some(byte) { input[index] = byte } else { input.truncate(index) }
  _ = tasks.isolated(limits: tasks.Limits { cpu: :total(1s), memory: 1 << 28 }, () => {
    job = job_file.parse(input.utf8_lossy()) catch _ { return 0 }
    result = estimate.of(job) catch e { return report.of_rejection(e.findings, job.units).size }
    report.of_estimate(result, job.units).size
  })
}

test "a reader that goes away ends the tool with 3" with scenarios {
  with_tool(() => {
    process = start_command("farm.well")
    process.close_output()
    expect process.wait_for_exit(1m) == 3
  })
}
