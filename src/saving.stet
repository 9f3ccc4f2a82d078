// Saves the sheets as CSV files, for a spreadsheet.
import csv
import file_trees
import system
import ./design { Design }
import ./harness { Group }
import ./sheets { Sheet }

fn csv_of(sheet: Sheet) -> Text {
  formats: List<csv.ColumnFormat> =
    sheet.columns.map(column => if column is :number(_) { :general } else { :words })
  var writer = csv.Writer.for_people(',', formats)
  writer.write_row(sheet.columns.map(column => Text(column.title())))
  for row in sheet.rows { writer.write_row(row) }

  // Without the byte-order mark, Excel garbles Chinese names.
  "\u{feff}{writer.take_text()}"
}

fn add_sheet(edit folder: file_trees.TreeWriter, prefix: Str, sheet: Sheet) {
  name = sheet.title.lower_ascii().replace(" ", "-")
  folder.add_file("{prefix}{name}.csv", fill: add => add(csv_of(sheet)))
}

// The folder appears whole or not at all. It has to be new, because a change to the design can
// renumber the harnesses, and an old sheet among new ones could be taken for one of them.
pub fn save_sheets(path: Path, design: Design, groups: [Group]) {
  options = system.TreeOptions {
    max_total_bytes: Size.largest(),
    max_entries: Size.largest(),
    mode: 0o666,
  }

  file_trees.save_tree_with(path, options, folder => {
    add_sheet(edit folder, "", sheets.summary(design, groups))
    for position, group in groups {
      for sheet in sheets.for_harness(design, group) {
        add_sheet(edit folder, "{sheets.harness_name(position)}-", sheet)
      }
    }
  })
}
