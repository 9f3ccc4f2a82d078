// The command. It reads the design's files, and prints the sheets.
import cli
import io
import system
import ./design { Design }
import ./faults
import ./harness { Group }
import ./printing
import ./reader { Reader }
import ./sheets
import ./statements { Mistake }

// Turns a scooter's design into cutting lists, pin charts and continuity tests.
data Options {
  files: List<cli.File>,  // the design, read in this order
} where not files.is_empty(), "name at least one design file"

Options is cli.Cli { files as "FILE" }

// The ways that a run can fail. Each one holds the message for the user.
type Failure = bad_design(Text) | read_failed(Text) | write_failed(Text)

fn read_design(files: [cli.File]) -> Design {
  var reader = Reader.new()
  for file in files { reader.add_file(file.text(), io.read(file.path())) }
  reader.finish()
}

fn print_sheets(design: Design, groups: [Group]) {
  io.with_stdout(print => {
    print(printing.table_of(sheets.summary(design, groups)))
    for position, group in groups { print(printing.harness_pages(design, position, group)) }
  })
}

fn run(options: Options) {
  claim before print_sheets(_, _) { harness.plan returned _ }

  design = read_design(options.files) catch e {
    match e {
      Mistake(mistake) => fail Failure.bad_design(mistake.message)
      io.Error(reason) => fail Failure.read_failed(reason.unquoted())
    }
  }

  groups = harness.plan(design) catch e { fail Failure.bad_design(faults.explain(design, e)) }
  print_sheets(design, groups) catch e {
    fail Failure.write_failed("the output is incomplete: {e}")
  }
}

fn report_error(exit_code: u8, message: Str) -> u8 {
  io.report(exit_code, "harness: {system.unquoted_line(message)}")
}

fn main() -> u8 {
  options = cli.read<Options>("harness") catch e { return cli.report(e) }
  run(options) catch failure {
    return match failure {
      :bad_design(message) => report_error(1, message)
      :read_failed(message) => report_error(2, message)
      :write_failed(message) => report_error(3, message)
    }
  }

  0
}
