// annulus FILE
//
// Reads a well's design, and prints the volumes by depth and the bags to buy.
import cli
import io
import printf
import ./estimate
import ./job_file { Mistake }
import ./report

// Works out the gravel, seal and grout around a well's casing. FILE, or - for standard input, has
// these lines:
//
//   units us                    feet, inches, cubic feet (metric: m, mm, liters)
//   hole TOP BOTTOM DIAMETER
//   casing TOP BOTTOM OUTSIDE_DIAMETER
//   screen TOP BOTTOM           a slotted stretch of the casing
//   gravel TOP BOTTOM           and the same for seal and grout
//   bag MATERIAL VOLUME waste PERCENT%
data Options { file: cli.FileOrDash }

Options is cli.Cli { file as "FILE" }

const exit_rejected: u8 = 1
const exit_bad_input: u8 = 2
const exit_output_lost: u8 = 3

fn print_mistake(mistake: Mistake) {
  place = if mistake.line is some(line) { "line {line}: " } else { "" }

  // The message may quote the file.
  io.print_error("annulus: {place}{printf.replace_control_chars(mistake.message)}")
}

fn main() -> u8 {
  // Only --help is printed unless the file was understood and the design accepted.
  claim before io.write_stdout(_) { job_file.parse returned _ and estimate.of returned _ }
  claim never uses Stdout except [io.write_stdout, cli.read, cli.report]

  options = cli.read<Options>("annulus") catch e { return cli.report(e) }
  bytes = io.reader_or_stdin(options.file.path()).read_all() catch e {
    return io.report(exit_bad_input, "annulus: {e}")
  }

  // A comment may be in any encoding. Anywhere else, a replaced byte makes its line a mistake.
  job = job_file.parse(bytes.utf8_lossy()) catch invalid {
    for mistake in invalid.mistakes { print_mistake(mistake) }
    return exit_bad_input
  }

  result = estimate.of(job) catch rejected {
    io.print_error("annulus: {report.of_rejection(rejected.findings, job.units)}")
    return exit_rejected
  }

  io.write_stdout(report.of_estimate(result, job.units)) catch e {
    return io.report(exit_output_lost, "annulus: the report is incomplete: {e}")
  }

  0
}
