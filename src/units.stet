// The quantities in a design, which are all exact.

// No number in a design may be larger than this. It's far above any real one, and keeps sums from
// overflowing.
pub const max_number = 1_000_000

pub type Millimeters = Int where 0 <= it <= max_number
pub type Milliamps = Int where 0 <= it <= max_number * 1000

// The milliamps that a fuse lets through. No fuse is 0A.
pub type FuseRating = Int where 1 <= it <= max_number * 1000

// A conductor's cross-section, in thousandths of a square millimeter.
pub type Area = Int where 1 <= it <= max_number * 1000

type Thousandths = Decimal(3)

// Reads a number such as 0.35 that's followed by `unit`, and returns it in thousandths.
fn read_thousandths(word: Str, unit: Str) -> Int? {
  digits = try word.strip_suffix(unit)
  if not digits.bytes.all(byte => byte.is_digit() or byte == '.') { return none }

  (try Thousandths.read(digits)).units
}

pub fn read_length(word: Str) -> Millimeters? {
  digits = try word.strip_suffix("mm")
  Millimeters.of(try digits.parse_digits(10))
}

pub fn read_current(word: Str) -> Milliamps? { Milliamps.of(try read_thousandths(word, "A")) }

pub fn read_area(word: Str) -> Area? { Area.of(try read_thousandths(word, "mm2")) }

// Writes milliamps as amps, or an Area as square millimeters.
pub fn show(thousandths: Int) -> Text {
  Thousandths.units(thousandths).text().without_trailing_zeros()
}

test "a number is read exactly, and needs its unit" {
  expect read_length("250mm") == 250 and read_length("1000000mm") == 1_000_000
  expect read_length(each("250", "2.5mm", "-1mm", "mm", "25cm", "1000001mm")) is none
  expect read_current("0.005A") == 5 and read_current("20A") == 20_000 and read_current("0A") == 0
  expect read_current(each("5", "5mA", "0.0001A", "-1A", "1e3A", ".A", "1000000.001A")) is none
  expect read_area("0.35mm2") == 350 and read_area(each("0mm2", "1mm")) is none
}

test "a current reads back as it's shown" (current: Milliamps) {
  expect read_current("{show(current)}A") == current
}

expect show(20_000) == "20" and show(350) == "0.35" and show(0) == "0"
