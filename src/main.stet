// The command: it reads the options and the corners, and prints the report.
import cli
import io
import system
import ./camera { Distortion }
import ./coverage { Percent }
import ./frame { Frame }
import ./grid { Cell, Grid }
import ./inspection
import ./report
import ./standard { Standard, default_max_doubt }
import ./views

// Measures a camera's lens from checkerboard corners, and says which extra views are needed.
// FILE is a CSV table with the columns view, column, row, x and y. Without it, or with -, the table
// is read from standard input. The exit code is 0 if the camera passes, and 1 if it doesn't.
// Choose --distortion full for a decentered or strongly curved lens. It also fits k3, p1 and p2,
// and needs corners near the frame's own corners.
// A required cell needs one corner, or with --min-share a quota of them. Try 10 as a first value.
data Options {
  file: cli.FileOrDash?,
  frame: Frame,  // the size of the pictures, in pixels
  grid: Grid = Grid { columns: 4, rows: 3 },  // the coverage cells
  optional: List<Cell>,  // a cell that may be empty, such as A1
  min_share: Percent?,  // the quota, as a percentage of an even share of the corners (1 to 100)
  max_error: PixelLimit = 0.5,  // the most error that a view may have
  distortion: Distortion = :radial,  // the terms to fit
  max_doubt: PixelLimit?,  // with full, the most doubt that a cell may have (2 by default)
}
  where grid.columns <= frame.width and grid.rows <= frame.height, "--grid is finer than the frame",
    optional.all(cell => grid.has(cell)), "an --optional cell is outside the grid",
    max_doubt is none or distortion == :full, "--max-doubt needs --distortion full"

type PixelLimit = F64 where it > 0.0 and it.is_finite(), "must be above 0"

Options is cli.Cli {
  file as "FILE",
  frame as "--frame WIDTHxHEIGHT",
  grid as "--grid COLUMNSxROWS",
  optional as "--optional CELL",
  min_share as "--min-share PERCENT",
  max_error as "--max-error PIXELS",
  distortion as "--distortion",
  max_doubt as "--max-doubt PIXELS"
}

// The ways that a run can end without a report. Each one holds the message for the user.
type Failure = bad_input(Text) | lost_output(Text)

fn read_views(options: Options) -> List<views.View> {
  claim before io.reader_or_stdin(path) { path == options.file?.path() }
  claim if succeeds {
    any io.Reader.read_all returned input {
      any views.parse(table, frame) returned parsed {
        table.bytes == input and frame == options.frame and identical(parsed, result)
      }
    }
  }

  bytes = io.reader_or_stdin(options.file?.path()).read_all() catch e {
    fail Failure.bad_input("{e}")
  }

  text = bytes.utf8() else fail Failure.bad_input("the table isn't UTF-8 text")
  views.parse(text, options.frame) catch e { fail Failure.bad_input("{e}") }
}

spec fn is_asked_for(standard: Standard, options: Options) -> Bool {
  standard.frame == options.frame
    and standard.grid == options.grid
    and standard.optional == options.optional
    and standard.max_error == options.max_error
    and standard.distortion == options.distortion
    and standard.max_doubt == (options.max_doubt else 2.0)
    and standard.min_share == options.min_share
}

fn run(options: Options) -> u8 {
  // The output and the exit code both come from an inspection of my table, with my options.
  claim if succeeds {
    any inspection.inspect(given, held_to) returned found {
      is_asked_for(held_to, options)
        and (any read_views(from) returned parsed {
          identical(from, options) and identical(parsed, given)
        })
        and (any report.render(shown, shown_for) returned text {
          identical(shown, found) and identical(shown_for, held_to) and io.printed() == text.bytes
        })
        and result == if found.passes() { 0 } else { 1 }
    }
  }

  claim if succeeds {
    io.printed() is some(output) and output.ends_with("\nPASS\n") == (result == 0)
  }

  standard = Standard {
    frame: options.frame,
    grid: options.grid,
    optional: options.optional,
    max_error: options.max_error,
    distortion: options.distortion,
    max_doubt: options.max_doubt else default_max_doubt,
    min_share: options.min_share,
  }

  inspected = inspection.inspect(read_views(options), standard)
  io.with_stdout(add => add(report.render(inspected, standard))) catch e {
    fail Failure.lost_output("the report is incomplete: {e}")
  }

  if inspected.passes() { 0 } else { 1 }
}

fn report_error(exit_code: u8, message: Str) -> u8 {
  io.report(exit_code, "calibrate: {system.unquoted_line(message)}")
}

fn main() -> u8 {
  claim before run(given) {
    any cli.read<Options>(_, _, _, _, _) returned asked { identical(given, asked) }
  }

  claim run.calls.size <= 1
  claim every run returned exit_code { result == exit_code }
  claim if run failed _ { result == 2 or result == 3 }
  claim run called or cli.read failed _
  claim never uses Stdout except [run, cli.read, cli.report]

  options = cli.read<Options>("calibrate") catch e { return cli.report(e) }
  run(options) catch failure {
    match failure {
      :bad_input(message) => report_error(2, message)
      :lost_output(message) => report_error(3, message)
    }
  }
}
