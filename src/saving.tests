// Returns the cell that a spreadsheet would find for this name.
fn cell_for(name: Str) -> Text {
  var text = ""
  add_row(edit text, [Column.words("Name")], [Text(name)])
  csv.rows(text, ',')[0][0]
}

const narrow_pieces = "0 12 - + . / : % ( ) E V Mar PM 月"
const wide_pieces = "０ １２ － ＋ ． \u{ff0f} ： ％ （ ） Ｅ Ｖ Ｍａｒ ＰＭ 月"

// Returns every name of up to three pieces, each narrow or wide, with its all-narrow spelling.
fn spellings() -> List<(Text, Text)> {
  var pieces: List<(Text, Text)> = [("", "")]
  for at, plain in narrow_pieces.words().list() {
    pieces.push((plain, plain))
    pieces.push((wide_pieces.words().list()[at], plain))
  }

  var names = List<(Text, Text)>()
  for a in pieces[1..] {
    for b in pieces {
      for c in pieces { names.push(("{a.0}{b.0}{c.0}", "{a.1}{b.1}{c.1}")) }
    }
  }

  names
}

// A spreadsheet reads a wide character as the narrow one. So it also changes １２, though not 12.
// A sign is taken to start a formula, unless a narrow number follows it.
test "a name is marked however wide its characters are" {
  for (name, plain) in spellings() {
    is_number_or_formula = plain.to_u64() is not none or plain[0] is '-' | '+'
    is_changed = cell_for(plain) != plain or (name != plain and is_number_or_formula)
    expect cell_for(name) == if is_changed { "'{name}" } else { name }
  }
}
