import unicode

fn all_chars() -> List<Char> {
  var chars = List<Char>()
  for code in 0..0x110000 {
    if Char.of(u32(code)) is some(char) { chars.push(char) }
  }

  chars
}

fn words_in(text: Str) -> List<List<Text>> {
  split("a", "{text}\n").map(statement => statement.words)
}

// Each of Unicode's spaces is either a blank within a line, or a line break.
test "no kind of space hides a statement, or runs two of them together" {
  for space in all_chars().filter(char => char.is_space()) {
    is_blank = space == '\t' or unicode.category(space) == :space_separator
    for first in ["# note", "model A", "model A # note"] {
      text = "{first}{space}model B"
      if is_blank {
        expect words_in(text) == words_in("{first} model B")
      } else if space == '\n' {
        expect words_in(text) == words_in(first) + words_in("model B")
      } else {
        expect words_in(text) fails Mistake { message: "a:1: lines have to end in LF or CR LF" }
      }

      // At the edge of a line, as a page break often is, it can't hide anything.
      expect words_in("{first}{space}\n{space}model B") == words_in("{first}\nmodel B")
    }
  }
}

// The two joiners, and the variation selectors.
fn may_be_invisible(char: Char) -> Bool {
  Int(char) is 0x200c | 0x200d | 0x180b | 0x180c | 0x180d | 0x180f | 0xfe00..=0xfe0f
    | 0xe0100..=0xe01ef
}

test "a word keeps any character that can be seen or that a language needs, and no other" {
  set_time_limit(120s)
  for char in all_chars().filter(each => not each.is_space()) {
    if (unicode.is_default_ignorable(char) or char == '\u{2800}') and not may_be_invisible(char) {
      expected = "a:2: this line has the invisible character U+{Int(char).hex(4).upper_ascii()}"
      for line in ["model A%led", "%model A", "model A led%", "model % A", "%", "%# note", "A #%"] {
        expect words_in("\n{line.replace("%", "{char}")}") fails Mistake { message }
          and message == expected
      }

      expect words_in("#{char}\nmodel A # {char}") == words_in("model A")
    } else if char.is_unsafe_to_print() {
      expect words_in("A{char}B") fails Mistake {
        message: "a:1: this line has a control character",
      }
    } else {
      expect words_in("A{char}B") == [["A{char}B"]]
    }
  }
}

test "only the byte-order mark that starts a file is skipped" {
  expect words_in("\u{feff}model A") == words_in("model A")
  expect words_in("\u{feff}\u{feff}model A") fails Mistake {
    message: "a:1: this line has the invisible character U+FEFF",
  }
}

test "a file that's cut at any byte is refused at that line, unless it was cut between lines" {
  start = each("", "\u{feff}")
  var whole = Text(start)
  expect split("a", whole).is_empty()
  for index, line in ["model 城市 led\n", "# note\r\n", " \t\n", "\r\n", "pin 1 # note\n"] {
    for size in 1..line.size {
      expect split("a", concat([whole, line.bytes[..size]])) fails Mistake { message }
        and message.starts_with("a:{index + 1}: this line doesn't end in LF or CR LF")
    }

    whole.add(line)
    expect split("a", whole).size == if index < 4 { 1 } else { 2 }
  }
}

test "a UTF-16 file isn't taken for one that's cut short" {
  expect split("a", [0xff, 0xfe, '#', 0, '\n', 0]) fails Mistake {
    message: "a:1: this isn't UTF-8; save the file as UTF-8",
  }
}
