// Splits a design file into statements, one for each line that isn't blank or a comment.
import unicode

// A line of a design's file. Whatever may be refused after its line is read keeps one as
// `declared`.
pub data Source { file: Text, line: Int }

pub data Statement { source: Source, words: List<Text> }

// Something wrong with a design. The message says where, if it's in one line.
pub data Mistake { message: Text }

fn mistake_at(file: Str, line: Int, message: Str) -> Mistake {
  Mistake { message: "{file}:{line}: {message}" }
}

pub fn Source.mistake(self, message: Str) -> Mistake { mistake_at(@file, @line, message) }

pub fn Statement.mistake(self, message: Str) -> Mistake { @source.mistake(message) }

// Any Unicode space ends a word, since Chinese keyboards type a wide one. A comment begins only at
// a # that starts the line's first word, or is a word by itself.
fn words_of(line: Str) -> List<Text> {
  var words = List<Text>(), word = ""
  for char in line.chars {
    if word == "#" and (words.is_empty() or char.is_space()) { break }

    if not char.is_space() {
      word.push_char(char)
    } else if not word.is_empty() {
      words.push(replace(edit word, ""))
    }
  }

  if not word.is_empty() and word != "#" { words.push(word) }
  words
}

fn is_line_break(char: Char) -> Bool { char is '\n'..='\r' | '\u{85}' | '\u{2028}' | '\u{2029}' }

// The two joiners, and the variation selectors.
fn is_needed_by_a_language(char: Char) -> Bool {
  char is '\u{200c}' | '\u{200d}' | '\u{180b}'..='\u{180d}' | '\u{180f}' | '\u{fe00}'..='\u{fe0f}'
    | '\u{e0100}'..='\u{e01ef}'
}

// U+2800 is the blank Braille pattern.
fn is_invisible(char: Char) -> Bool { unicode.is_default_ignorable(char) or char == '\u{2800}' }

// One of these could stand where a space was meant, and make one name of two words.
fn first_needless_invisible(words: [Text]) -> Char? {
  for word in words {
    for char in word.chars {
      if is_invisible(char) and not is_needed_by_a_language(char) { return char }
    }
  }

  none
}

// The file doesn't stop in the middle of a line.
pub spec fn has_whole_lines(contents: [u8]) -> Bool {
  contents.is_empty() or contents == "\u{feff}".bytes or contents.last() == '\n'
}

pub fn split(file: Str, contents: [u8]) -> List<Statement> {
  claim if succeeds { has_whole_lines(contents) }

  body = contents.strip_prefix("\u{feff}") else contents
  whole_size = body.find_last('\n').map(at => at + 1) else 0
  var statements = List<Statement>(), line = 0
  for bytes in body[..whole_size].split('\n') {
    line += 1
    text = bytes.utf8() else fail mistake_at(file, line, "this isn't UTF-8; save the file as UTF-8")

    // An editor may start a new line at any of these, and a comment would then hide that line.
    if unicode.trim(text).chars.any(is_line_break) {
      fail mistake_at(file, line, "lines have to end in LF or CR LF")
    }

    words = words_of(text)
    if first_needless_invisible(words) is some(char) {
      code = Int(char).hex(4).upper_ascii()
      fail mistake_at(file, line, "this line has the invisible character U+{code}")
    }

    if words.any(word => word.chars.any(char => char.is_unsafe_to_print())) {
      fail mistake_at(file, line, "this line has a control character")
    }

    if not words.is_empty() {
      statements.push(Statement { source: Source { file, line }, words })
    }
  }

  if whole_size < body.size {
    fail mistake_at(
      file,
      line,
      "this line doesn't end in LF or CR LF, so the file may be cut short; if the file is whole, end the line",
    )
  }

  statements
}

test "comments, blank lines, wide spaces and a byte-order mark are skipped" {
  found = split("a", "\u{feff}# frame\r\n\r\n  pin\u{3000}1\t前灯#2 # note\r\nend\n")
  expect found.map(statement => statement.source.line) == [3, 4]
  expect found.map(statement => statement.words.join("|")) == ["pin|1|前灯#2", "end"]
}

test "text that can't be shown as it was meant is refused" {
  expect split("a", concat(["ok\n", [0xb5, 0xc6], "\n"])) fails Mistake {
    message: "a:2: this isn't UTF-8; save the file as UTF-8",
  }

  expect split("a", "pin \u{1b}[2J\n") fails Mistake {
    message: "a:1: this line has a control character",
  }

  expect split("a", "# one\rmodel two\n") fails Mistake {
    message: "a:1: lines have to end in LF or CR LF",
  }
}
