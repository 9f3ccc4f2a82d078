// What the command prints and saves, and what it does if it can't.
import csv
import server/scenarios {
  CommandResult, check_all_or_nothing, check_concurrent, count_files_containing, read_file,
  run_command, set_disk_fault, start_command,
}
import ../design { Design }
import ../faults
import ../harness { Group }
import ../main { expect_refusal, small, with_design }
import ../oracle
import ../samples { design_of }
import ../sheets { Sheet }

test "a reader that goes away ends the tool with 141" with scenarios {
  with_design([small], _ => {
    process = start_command("a")
    process.close_output()
    expect process.wait_for_exit(1m) == 141
  })
}

test "the sheets are saved for a spreadsheet, which won't run a name as a formula" with scenarios {
  with_design([small, "model =1+1 led tail-light\nmodel 城市 led\n"], _ => {
    summary = """
      Harness  Connectors  Splices  Wires  Total mm  Models
      H1                2        0      2      2220  City Retro 城市
      H2                3        2      6      3230  Tour
      H3                3        2      6      3230  =1+1

      """
    expect run_command("a b --out o") == CommandResult { stdout: summary }
    expect read_file("o/harnesses.csv")
      == "\u{feff}Harness,Connectors,Splices,Wires,Total mm,Models\r\n"
        + "H1,2,0,2,2220,City Retro 城市\r\nH2,3,2,6,3230,Tour\r\n"
        + `"H3","3","2","6","3230","'=1+1"`
        + "\r\n"
    expect read_file("o/H2-splices.csv")
      == "\u{feff}Splice,Signal,At,Wires\r\nS1,12V,deck,W1 W2 W3\r\nS2,GND,deck,W4 W5 W6\r\n"
    for sheet in ["cutting-list", "pin-chart", "continuity-tests"] {
      expect read_file("o/H3-{sheet}.csv") is not none
    }
  })
}

// The pin chart's file has this `cell` for a housing that has this name.
fn expect_housing_saved_as(name: Str, cell: Str) {
  with_design([small.replace("XT30", name)], _ => {
    expect run_command("a --out o").exit_code == 0
    expect csv.rows(read_file("o/H1-pin-chart.csv") else "", ',')[1][1] == cell
  })
}

test "a name that a spreadsheet would run or change is marked" with scenarios {
  name = each(
    "=A1",
    "+5V",
    "@x",
    "007",
    "1E5",
    "1.10",
    "3-4",
    "MAR12",
    "Sep-2",
    "1-jan",
    "2March",
    "1PM",
    "3月5日",
    "１２",
    "-１２",
    "３月５日",
    "１－２",
    "１．１０",
    "ＭＡＲ12",
    "下午3:00",
  )
  expect_housing_saved_as(name, "'{name}")
}

test "a formula after a comma or a semicolon is marked inside the name" with scenarios {
  separator = each(",", ";")
  expect_housing_saved_as("XT30{separator}-F", "XT30{separator}'-F")
}

test "any other name is saved as it is" with scenarios {
  name =
    each("12", "12V", "2P", "SM-2P", "MARK2", "May", "PM2", "月", "新日2", "灯１", "下午", "＇A")
  expect_housing_saved_as(name, name)
}

test "nothing that exists is replaced" with scenarios {
  with_design([small], _ => {
    expect run_command("a --out o").exit_code == 0
    for taken in ["o", "a"] {
      message = "{taken} already exists; name a new folder, so that old and new sheets aren't mixed"
      expect run_command("a --out {taken}")
        == CommandResult { exit_code: 3, stderr: "harness: {message}\n" }
    }

    expect read_file("a") == small
  })
}

test "sheets that couldn't be saved are reported, with no summary" with scenarios {
  with_design([small], _ => {
    set_disk_fault(:full)
    outcome = run_command("a --out o")
    expect outcome.exit_code == 3 and outcome.stdout == ""
    expect outcome.stderr.starts_with("harness: couldn't save o: ")
  })
}

test "whatever fails, the folder has all of the sheets or isn't there" with scenarios {
  with_design([small], _ => check_all_or_nothing("a --out o"))
}

test "two runs never mix their sheets in one folder" with scenarios {
  with_design(
    [small, "model Eco led tail-light\n"],
    _ => check_concurrent("a --out o", "a b --out o"),
  )
}

const chinese = """
  gauge 0.2mm2 1A
  gauge 0.5mm2 5A
  gauge 1.5mm2 15A
  slack pin 25mm
  slack splice 10mm
  path 踏板 车把 900mm slack 60mm
  signal 12V 红
  connector 电源 at 踏板 housing XT30
    pin 1 12V
  connector 前灯 at 车把 housing SM-1P
    pin 1 12V
  equipment 电池
    supplies 电源.1
  equipment 小灯
    draws 0.4A 前灯.1
  equipment 大灯
    draws 3A 前灯.1
  standard 电池
  model 轻风 小灯
  model 远航 大灯
  model 城市 小灯

  """

test "a design in Chinese is saved as nine files, which a second run leaves alone" with scenarios {
  summary = """
    Harness  Connectors  Splices  Wires  Total mm  Models
    H1                2        0      1      1010  轻风 城市
    H2                2        0      1      1010  远航

    """
  var paths: List<Text> = ["o/harnesses.csv"]
  for name in ["H1", "H2"] {
    for sheet in ["cutting-list", "splices", "pin-chart", "continuity-tests"] {
      paths.push("o/{name}-{sheet}.csv")
    }
  }

  with_design([chinese], _ => {
    expect run_command("a --out o") == CommandResult { stdout: summary }
    saved = paths.map(path => read_file(path) else panic("{path} wasn't saved"))
    expect saved[1].lines()[1..] == ["W1,12V,红,0.2,1010,电源.1,前灯.1,900,110,0.4"]
    expect count_files_containing("\u{feff}") == 9

    message = "o already exists; name a new folder, so that old and new sheets aren't mixed"
    expect run_command("a --out o")
      == CommandResult { exit_code: 3, stderr: "harness: {message}\n" }
    for at, path in paths { expect read_file(path) == saved[at] }
    expect count_files_containing("\u{feff}") == 9
  })
}

test "nothing is printed if a later file is missing" with scenarios {
  with_design([chinese], _ => {
    expect run_command("a missing.txt")
      == CommandResult { exit_code: 2, stderr: "harness: missing.txt: no such file or folder\n" }
  })
}

fn cells_of(sheet: Sheet) -> List<List<Text>> {
  [sheet.columns.map(column => Text(column.title()))] + sheet.rows
}

// In a sample, all that isn't ASCII is Chinese, which is twice as wide.
fn width_of(cell: Str) -> Int {
  cell.char_list().sum(char => if Int(char) < 128 { 1 } else { 2 })
}

fn plain_table(sheet: Sheet) -> Text {
  if sheet.rows.is_empty() { return "none\n" }

  rows = cells_of(sheet)
  widths = List.filled_by(sheet.columns.size, at => rows.map(row => width_of(row[at])).max() else 0)
  var text = ""
  for row in rows {
    var line = ""
    for at, cell in row {
      padding = " ".repeat(widths[at] - width_of(cell))
      line.add(
        if sheet.columns[at] is :number(_) { "{padding}{cell}  " } else { "{cell}{padding}  " }
      )
    }

    text.add("{line.trim_end()}\n")
  }

  text
}

fn expect_saved(name: Str, sheet: Sheet) {
  text = read_file("o/{name}.csv") else panic("{name} wasn't saved")
  expect text.starts_with("\u{feff}")
  expect csv.rows(text.trim_prefix("\u{feff}"), ',') == cells_of(sheet)
}

// Runs the command on the file `a`, both ways.
fn expect_issued(design: Design, groups: [Group], has_fuses: Bool) {
  printed = run_command("a")
  saved = run_command("a --out o")
  summary = sheets.summary(design, groups)
  var pages = plain_table(summary)
  expect saved == CommandResult { stdout: pages }
  expect_saved("harnesses", summary)
  var file_names: List<Text> = ["cutting-list", "splices", "pin-chart", "continuity-tests"]
  if has_fuses { file_names.insert(2, "fuses") }
  for at, group in groups {
    pages.add("\n=== H{at + 1}, for {summary.rows[at][5]} ===\n")
    for kind, sheet in sheets.for_harness(design, group) {
      pages.add("\nH{at + 1} {sheet.title}\n{plain_table(sheet)}")
      expect_saved("H{at + 1}-{file_names[kind]}", sheet)
    }
  }

  expect printed == CommandResult { stdout: pages }
  expect count_files_containing("\u{feff}") == 1 + file_names.size * groups.size
}

// sheets.tests checks the cells of these same designs against the plain wiring.
test "every cell of a random design's sheets is printed and saved" with scenarios {
  set_time_limit(120s)
  seed = u64(each(0..200))
  sample = each(oracle.random_sample(seed), oracle.fused_sample(seed))
  contents = sample.design_file()
  design = design_of(contents) catch mistake {
    expect_refusal([contents], mistake.message)
    return
  }

  groups = harness.plan(design) catch refusal {
    expect_refusal([contents], faults.explain(design, refusal))
    return
  }

  with_design([contents], _ => expect_issued(design, groups, sample.has_fuses()))
}
