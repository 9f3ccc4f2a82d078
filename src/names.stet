// The names that a design gives to one kind of thing, numbered in the order they're declared.
import unicode
import ./statements { Statement }

fn is_dash(char: Char) -> Bool { char is '\u{2010}'..='\u{2015}' | '\u{2212}' }

// What a reader of the sheets takes a name for. Invisible characters are left out, a wide or other
// variant of a character is the plain one, and a dash is a hyphen.
fn look_of(name: Str) -> Text {
  var visible = ""
  for char in name.chars {
    if not unicode.is_default_ignorable(char) { visible.push_char(char) }
  }

  var look = ""
  for char in unicode.nfkc(visible).chars {
    look.push_char(if is_dash(char) { '-' } else { char })
  }

  look
}

pub type Names { kind: Text, positions: Map<Text, Size> = Map(), by_look: Map<Text, Text> = Map() }
  // No two names have the same number.
  claim every at, entry in @positions.entry_list() { entry.value == at }

  // No two names look the same, since each look leads to just one name.
  claim every name, _ in @positions { @by_look.get(look_of(name)) == name }
  claim every look, name in @by_look { @positions.has(name) and look == look_of(name) }

pub fn Names.new(kind: Str) -> Names { Names { kind } }

pub fn Names.is_empty(self) -> Bool { @positions.is_empty() }

pub fn Names.has(self, name: Str) -> Bool { @positions.has(name) }

pub spec fn Names.size(self) -> Int { @positions.size }

pub fn Names.list(self) -> List<Text> { @positions.keys() }

pub fn Names.name_of(self, position: Size) -> Str { @positions.key_at(position) }

pub fn Names.declare(edit self, name: Str, at: Statement) {
  claim fails == (old self).list().any(each => look_of(each) == look_of(name))
  claim @list() == if fails { (old self).list() } else { (old self).list() + [Text(name)] }

  if @has(name) { fail at.mistake("{@kind} {name} is declared twice") }

  look = look_of(name)
  if @by_look.get(look) is some(twin) {
    fail at.mistake(
      "{@kind} {name} could be mistaken for {@kind} {twin}, which is already declared"
    )
  }

  @by_look[look] = name
  @positions[name] = @positions.size
}

pub fn Names.find(self, name: Str, at: Statement) -> Size {
  claim succeeds == @has(name)
  claim if succeeds { result < @size() and @list()[result] == name }

  @positions.get(name) else fail at.mistake("{@kind} {name} hasn't been declared before this line")
}

test "a name is declared once, before it's used" {
  at = Statement { source: statements.Source { file: "a", line: 7 }, words: [] }
  var signals = Names.new("signal")
  for name in ["GND", "12V"] { signals.declare(name, at) }

  expect signals.find("12V", at) == 1
  expect signals.declare("GND", at) fails statements.Mistake {
    message: "a:7: signal GND is declared twice",
  }

  expect signals.find("gnd", at) fails statements.Mistake {
    message: "a:7: signal gnd hasn't been declared before this line",
  }
}

test "each dash and each variant of one reads as a hyphen, and no other character does" {
  set_time_limit(120s)
  hyphens = List
    .filled_by(0x110000, code => code)
    .filter(code => Char.of(u32(code)) is some(char) and look_of("S{char}1") == "S-1")
  expect hyphens == [
    0x2d, 0x2010, 0x2011, 0x2012, 0x2013, 0x2014, 0x2015, 0x207b, 0x208b, 0x2212, 0xfe31, 0xfe32,
    0xfe58, 0xfe63, 0xff0d,
  ]
}
