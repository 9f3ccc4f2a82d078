// Saves the sheets as CSV files, for a spreadsheet.
import csv
import file_trees
import system
import ./design { Design }
import ./harness { Group }
import ./sheets { Column, Sheet }

const months: List<Text> = [
  "january", "february", "march", "april", "may", "june", "july", "august", "september", "october",
  "november", "december",
]

// Whether a spreadsheet would take the name for a date, a time or a number because of its words or
// wide digits, as in MAR12, 1PM or 3月5日. The CSV writer marks only the other kinds, such as 3-4.
fn would_be_converted(name: Str) -> Bool {
  var word = "", has_digit = false, has_wide_digit = false
  for char in name.chars {
    match char {
      '0'..='9' => has_digit = true
      '０'..='９' => has_wide_digit = true
      ' ' | '-' | '/' | '.' | ':' | ',' => {}
      else => word.push_char(char.lower_ascii())
    }
  }

  if word.is_empty() { return has_wide_digit }
  if not has_digit and not has_wide_digit { return false }

  (word.size >= 3 and months.any(month => month.starts_with(word)))
    or (word is "am" | "pm" and name.lower_ascii().ends_with(word))
    or word.chars.all(char => char is '年' | '月' | '日' | '时' | '分' | '秒')
}

fn add_row(edit text: Text, columns: [Column], row: [Text]) {
  var formats: List<csv.ColumnFormat> =
    columns.map(column => if column is :number(_) { :general } else { :words })
  var cells = copy row
  for at, cell in row {
    if not would_be_converted(cell) { continue }

    // The writer marks a code only if it has an ASCII digit or starts with a sign.
    formats[at] = :codes
    if not cell.bytes.any(byte => byte.is_digit()) and not cell.starts_with("-") {
      cells[at] = "'{cell}"
    }
  }

  var writer = csv.Writer.for_people(',', formats)
  writer.write_row(cells)
  text.add(writer.take_text())
}

fn csv_of(sheet: Sheet) -> Text {
  // Without the byte-order mark, Excel garbles Chinese names.
  var text = "\u{feff}"
  add_row(edit text, sheet.columns, sheet.columns.map(column => Text(column.title())))
  for row in sheet.rows { add_row(edit text, sheet.columns, row) }
  text
}

fn add_sheet(edit folder: file_trees.TreeWriter, prefix: Str, sheet: Sheet) {
  name = sheet.title.lower_ascii().replace(" ", "-")
  folder.add_file("{prefix}{name}.csv", fill: add => add(csv_of(sheet)))
}

// The folder appears whole or not at all. It has to be new, because a change to the design can
// renumber the harnesses, and an old sheet among new ones could be taken for one of them.
pub fn save_sheets(path: Path, design: Design, groups: [Group]) {
  options = system.TreeOptions {
    max_total_bytes: Size.largest(),
    max_entries: Size.largest(),
    mode: 0o666,
  }

  file_trees.save_tree_with(path, options, folder => {
    add_sheet(edit folder, "", sheets.summary(design, groups))
    for position, group in groups {
      for sheet in sheets.for_harness(design, group) {
        add_sheet(edit folder, "{sheets.harness_name(position)}-", sheet)
      }
    }
  })
}
