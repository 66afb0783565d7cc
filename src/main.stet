// cam [FILE] [--step DEGREES] [--places N]
//
// Exits with 0 if the cam passes, 1 if its design is refused, 2 if the command line is wrong or the
// file can't be read, and 3 if output was lost.
import cli
import io
import ./cam { Cam }
import ./design_file
import ./fraction { Fraction, whole }
import ./report

type Step = Fraction where it.sign() > 0, "has to be above 0"

// Solves a cam's motion from its design, and checks that it stays within its travel and limits.
data Options {
  file: cli.File?,            // the design, which is otherwise read from standard input
  step: Step = whole(10),     // degrees between the rows of the lift table
  places: report.Places = 6,  // round to N decimal places
}

Options is cli.Cli { file as "FILE", step as "--step DEGREES" }

// The library's own words for this range depend on how far outside it the number is.
fn reworded(take error: cli.Error) -> cli.Error {
  if error.reason is :invalid and "{error.name}" == "--places" {
    return cli.invalid("cam", "--places must be from 0 to 100")
  }

  error
}

fn read_input(file: cli.File?) -> List<u8> { io.reader_or_stdin(file?.path()).read_all() }

fn main() -> u8 {
  options = cli.read<Options>("cam") catch e { return cli.report(reworded(e)) }
  input = read_input(options.file) catch e { return io.report(2, "cam: {e}") }

  // Only comments can hold more than ASCII, so bytes that aren't UTF-8 do no harm.
  cam = Cam(design_file.read(input.utf8_lossy())) catch refusal {
    io.print_error("cam: the design is refused\n{refusal.reasons.join("\n")}")
    return 1
  }

  io.with_stdout(add => {
    add("{report.pieces(cam)}\n")
    add("{report.turning_points(cam, options.places)}\n")
    add("{report.peak_bounds(cam, options.places)}\n")
    if cam.design.rpm is some(rpm) { add("{report.at_speed(cam, rpm, options.places)}\n") }
    report.lift_table(cam, options.step, options.places, add)
  }) catch e {
    return io.report(3, "cam: the output is incomplete: {e}")
  }

  0
}
