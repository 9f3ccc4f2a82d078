// Saves the sheets as CSV files, for a spreadsheet.
import csv
import file_trees
import system
import unicode
import ./design { Design }
import ./harness { Group }
import ./sheets { Column, Sheet }

const months: List<Text> = [
  "january", "february", "march", "april", "may", "june", "july", "august", "september", "october",
  "november", "december",
]

// Whether a spreadsheet would take the name for a date or a time because of its words, as in MAR12,
// 1PM or 3月5日. The CSV writer marks only the other kinds, such as 3-4.
fn is_date_in_words(name: Str) -> Bool {
  var word = "", has_digit = false
  for char in name.chars {
    match char {
      '0'..='9' => has_digit = true
      ' ' | '-' | '/' | '.' | ':' | ',' => {}
      else => word.push_char(char.lower_ascii())
    }
  }

  if word.is_empty() or not has_digit { return false }

  units = word.replace("上午", "").replace("下午", "")
  (word.size >= 3 and months.any(month => month.starts_with(word)))
    or (word is "am" | "pm" and name.lower_ascii().ends_with(word))
    or units.chars.all(char => char is '年' | '月' | '日' | '时' | '分' | '秒')
}

// Whether the CSV writer would put a ' in front of the name by itself. It has no call that says so,
// and a copy of its rules here could drift from them, so this writes a trial row and looks.
fn writer_marks(name: Str, format: csv.ColumnFormat) -> Bool {
  var writer = csv.Writer.for_people(',', [format])
  writer.write_row([Text(name)])
  writer.take_text().trim_prefix("\"").starts_with("'") and not name.starts_with("'")
}

// The wide form of an ASCII character, which a Chinese keyboard types.
fn is_wide(char: Char) -> Bool { char is '！'..='～' }

// Whether a spreadsheet would change the name in a way that the CSV writer doesn't know of. It
// reads a wide character as the narrow one.
fn would_be_converted(name: Str) -> Bool {
  if not name.chars.any(is_wide) { return is_date_in_words(name) }

  var narrow = ""
  for char in name.chars {
    if is_wide(char) { narrow.add(unicode.nfkc("{char}")) } else { narrow.push_char(char) }
  }

  is_date_in_words(narrow)
    or narrow.bytes.all(byte => byte.is_digit())
    or writer_marks(narrow, :words)
}

fn add_row(edit text: Text, columns: [Column], row: [Text]) {
  var formats: List<csv.ColumnFormat> =
    columns.map(column => if column is :number(_) { :general } else { :words })
  var cells = copy row
  for at, cell in row {
    if not would_be_converted(cell) { continue }

    // The writer marks most codes itself, but not one whose digits are all wide.
    formats[at] = :codes
    if not writer_marks(cell, :codes) { cells[at] = "'{cell}" }
  }

  var writer = csv.Writer.for_people(',', formats)
  writer.write_row(cells)
  text.add(writer.take_text())
}

fn csv_of(sheet: Sheet) -> Text {
  // Without the byte-order mark, Excel garbles Chinese names.
  var text = "\u{feff}"
  add_row(edit text, sheet.columns, sheet.columns.map(column => Text(column.title())))
  for row in sheet.rows { add_row(edit text, sheet.columns, row) }
  text
}

fn add_sheet(edit folder: file_trees.TreeWriter, prefix: Str, sheet: Sheet) {
  name = sheet.title.lower_ascii().replace(" ", "-")
  folder.add_file("{prefix}{name}.csv", fill: add => add(csv_of(sheet)))
}

// The folder appears whole or not at all. It has to be new, because a change to the design can
// renumber the harnesses, and an old sheet among new ones could be taken for one of them.
pub fn save_sheets(path: Path, design: Design, groups: [Group]) {
  options = system.TreeOptions {
    max_total_bytes: Size.largest(),
    max_entries: Size.largest(),
    mode: 0o666,
  }

  file_trees.save_tree_with(path, options, folder => {
    add_sheet(edit folder, "", sheets.summary(design, groups))
    for position, group in groups {
      for sheet in sheets.for_harness(design, group) {
        add_sheet(edit folder, "{sheets.harness_name(position)}-", sheet)
      }
    }
  })
}
