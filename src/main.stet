// The command. It reads the design's files, and prints or saves the sheets.
import cli
import error
import io
import system
import ./design { Design }
import ./faults
import ./harness { Group }
import ./printing
import ./reader { Reader }
import ./saving
import ./sheets
import ./statements { Mistake }

// Turns a scooter's design into cutting lists, pin charts and continuity tests.
data Options {
  files: List<cli.File>,  // the design, read in this order
  out: cli.File?,  // save the sheets as CSV files in this new folder, and print just the summary
} where not files.is_empty(), "name at least one design file"

Options is cli.Cli { files as "FILE", out as "-o --out FOLDER" }

// The ways that a run can fail. Each one holds the message for the user.
type Failure = bad_design(Text) | read_failed(Text) | write_failed(Text)

fn read_design(files: [cli.File]) -> Design {
  // No design comes from a file that's cut in the middle of a line.
  claim if succeeds {
    every io.read(_, _) returned contents { statements.has_whole_lines(contents) }
  }

  var reader = Reader.new()
  for file in files { reader.add_file(file.text(), io.read(file.path())) }
  reader.finish()
}

fn issue_sheets(design: Design, groups: [Group], out: cli.File?) {
  if out is some(folder) {
    saving.save_sheets(folder.path(), design, groups) catch e {
      fail Failure.write_failed(
        if e is error.Error { code: "exists", .. } {
          "{folder.text()} already exists; name a new folder, so that old and new sheets aren't mixed"
        } else {
          "couldn't save {folder.text()}: {e}"
        }
      )
    }
  }

  io.with_stdout(print => {
    print(printing.table_of(sheets.summary(design, groups)))
    if out is none {
      for position, group in groups { print(printing.harness_pages(design, position, group)) }
    }
  }) catch e {
    fail Failure.write_failed("the output is incomplete: {e}")
  }
}

fn run(options: Options) {
  // No sheet goes out until the whole design is read, and every model has its harness.
  claim before issue_sheets(issued, groups, _) {
    last read_design returned found
      and found == issued
      and last harness.plan(design: issued) returned planned
      and planned == groups
  }

  // A run that couldn't issue the sheets doesn't report success.
  claim if succeeds { issue_sheets returned _ }

  // A design is called bad only if reading or planning it says so.
  claim if fails :bad_design(_) { read_design failed Mistake(_) or harness.plan failed _ }

  claim never uses files except [files.read, issue_sheets]
  claim never uses Stdout except [issue_sheets]
  claim never uses Console except [issue_sheets]

  design = read_design(options.files) catch e {
    match e {
      Mistake(mistake) => fail Failure.bad_design(mistake.message)
      io.Error(reason) => fail Failure.read_failed(reason.unquoted())
    }
  }

  groups = harness.plan(design) catch e { fail Failure.bad_design(faults.explain(design, e)) }
  issue_sheets(design, groups, options.out)
}

fn report_error(exit_code: u8, message: Str) -> u8 {
  io.report(exit_code, "harness: {system.unquoted_line(message)}")
}

fn main() -> u8 {
  options = cli.read<Options>("harness") catch e { return cli.report(e) }
  run(options) catch failure {
    return match failure {
      :bad_design(message) => report_error(1, message)
      :read_failed(message) => report_error(2, message)
      :write_failed(message) => report_error(3, message)
    }
  }

  0
}
