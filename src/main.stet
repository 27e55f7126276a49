// annulus FILE
//
// Reads a well's design, and prints the volumes by depth and the bags to buy.
must not panic

import cli
import io
import printf
import ./design { Job }
import ./estimate
import ./job_file { Mistake }
import ./report

// Works out the gravel, seal and grout around a well's casing. FILE, or - for standard input, has
// these lines:
//
//   units us                    feet, inches, cubic feet (metric: m, mm, liters)
//   hole TOP BOTTOM DIAMETER
//   casing TOP BOTTOM OUTSIDE_DIAMETER
//   screen TOP BOTTOM           a slotted stretch of the casing
//   gravel TOP BOTTOM           and the same for seal and grout
//   outer NAME BOTTOM OUTSIDE_DIAMETER INSIDE_DIAMETER
//   grout TOP BOTTOM outside NAME
//   seal TOP BOTTOM outside NAME
//   rest grout                  or rest seal, for what the layers leave unfilled
//   bag MATERIAL VOLUME waste PERCENT%
data Options { file: cli.FileOrDash }

Options is cli.Cli { file as "FILE" }

const exit_rejected: u8 = 1
const exit_bad_input: u8 = 2
const exit_output_lost: u8 = 3

fn print_mistake(mistake: Mistake) {
  place = if mistake.line is some(line) { "line {line}: " } else { "" }

  // The message may quote the file.
  io.print_error("annulus: {place}{printf.replace_control_chars(mistake.message)}")
}

// The job is the one in the whole of the input.
spec fn was_read(job: Job) -> Bool {
  any io.Reader.read_all(_, _) returned bytes {
    any job_file.parse(text) returned parsed {
      text == bytes.utf8_lossy() and identical(parsed, job)
    }
  }
}

spec fn is_unreadable() -> Bool { io.reader_or_stdin failed _ or io.Reader.read_all failed _ }

fn main() -> u8 {
  // Apart from --help, all that's printed is the report of that job's estimate, in that job's
  // units.
  claim before io.write_stdout(written) {
    any estimate.of(job) returned figures {
      was_read(job) and written == report.of_estimate(figures, job.units).bytes
    }
  }

  claim io.write_stdout.calls.size <= 1
  claim never uses Stdout except [io.write_stdout, cli.read, cli.report]

  // A job that's understood is always judged, and the driller always hears the verdict.
  claim after io.Reader.read_all(_, _) returned _ { job_file.parse called }
  claim job_file.parse called or cli.read failed _ or is_unreadable()
  claim before estimate.of(job) { was_read(job) }
  claim after job_file.parse(_) returned _ { estimate.of called }
  claim after estimate.of(_) returned _ { io.write_stdout called }
  claim after estimate.of(job) failed rejected {
    any io.print_error(text) returned _ {
      text == "annulus: {report.of_rejection(rejected.findings, job.units)}"
    }
  }

  // A script can go by the exit code.
  claim if is_unreadable() or job_file.parse failed _ { result == 2 }
  claim if estimate.of failed _ { result == 1 }
  claim if io.write_stdout failed _ { result == 3 }
  claim if io.write_stdout returned _ { result == 0 }
  claim if result == 0 { io.write_stdout returned _ or cli.read failed _ }

  options = cli.read<Options>("annulus") catch e { return cli.report(e) }
  bytes = io.reader_or_stdin(options.file.path()).read_all() catch e {
    return io.report(exit_bad_input, "annulus: {e}")
  }

  // A comment may be in any encoding. Anywhere else, a replaced byte makes its line a mistake.
  job = job_file.parse(bytes.utf8_lossy()) catch invalid {
    for mistake in invalid.mistakes { print_mistake(mistake) }
    return exit_bad_input
  }

  result = estimate.of(job) catch rejected {
    io.print_error("annulus: {report.of_rejection(rejected.findings, job.units)}")
    return exit_rejected
  }

  io.write_stdout(report.of_estimate(result, job.units)) catch e {
    return io.report(exit_output_lost, "annulus: the report is incomplete: {e}")
  }

  0
}
