// Lays the sheets out as plain text.
import unicode
import ./design { Design }
import ./harness { Group }
import ./sheets { Sheet }

pub fn table_of(sheet: Sheet) -> Text {
  if sheet.rows.is_empty() { return "none\n" }

  header = sheet.columns.map(column => Text(column.title()))
  alignments: List<unicode.Align> =
    sheet.columns.map(column => if column is :number(_) { :right } else { :left })
  unicode.format_table([header] + sheet.rows, alignments)
}

pub fn harness_pages(design: Design, position: Size, group: Group) -> Text {
  name = sheets.harness_name(position)
  var text = "\n=== {name}, for {sheets.model_names(design, group)} ===\n"
  for sheet in sheets.for_harness(design, group) {
    text.add("\n{name} {sheet.title}\n{table_of(sheet)}")
  }

  text
}
