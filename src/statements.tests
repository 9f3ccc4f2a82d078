import unicode

fn all_spaces() -> List<Char> {
  var spaces = List<Char>()
  for code in 0..0x110000 {
    if Char.of(u32(code)) is some(char) and char.is_space() { spaces.push(char) }
  }

  spaces
}

fn words_in(text: Str) -> List<List<Text>> {
  split("a", "{text}\n").map(statement => statement.words)
}

// Each of Unicode's spaces is either a blank within a line, or a line break.
test "no kind of space hides a statement, or runs two of them together" {
  for space in all_spaces() {
    is_blank = space == '\t' or unicode.category(space) == :space_separator
    for first in ["# note", "model A", "model A # note"] {
      text = "{first}{space}model B"
      if is_blank {
        expect words_in(text) == words_in("{first} model B")
      } else if space == '\n' {
        expect words_in(text) == words_in(first) + words_in("model B")
      } else {
        expect words_in(text) fails Mistake { message: "a:1: lines have to end in LF or CR LF" }
      }

      // At the edge of a line, as a page break often is, it can't hide anything.
      expect words_in("{first}{space}\n{space}model B") == words_in("{first}\nmodel B")
    }
  }
}
