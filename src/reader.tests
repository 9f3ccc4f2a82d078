import ./oracle { Sample }
import ./samples { design_of }

// Twelve lines, so a line that's added to it is line 13.
const frame_text = """
  gauge 0.5mm2 8A
  slack pin 25mm
  slack splice 10mm
  path deck stem 300mm slack 60mm
  signal 12V red
  signal GND black
  connector BAT at deck housing XT30
    pin + 12V
    pin - GND
  connector LAMP at stem housing SM-2
    pin 1 12V
    pin 2

  """

fn reader_of(more: Str) -> Reader {
  var reader = Reader.new()
  reader.add_file("a", "{frame_text}{more}\n")
  reader
}

fn mistake_in(more: Str) -> Text {
  _ = reader_of(more).finish() catch mistake { return mistake.message }
  "none"
}

test "the table, the frame and the connectors are read" {
  reader = reader_of("path deck tail 450mm")
  expect reader.gauges == [Gauge { area: 500, rating: 8000 }]
  expect reader.pin_slack == 25 and reader.splice_slack == 10
  expect reader.point_names.list() == ["deck", "stem", "tail"]
  expect reader.frame.tree.parents == [0, 0, 0]
  expect reader.frame.lengths == [0, 300, 450] and reader.frame.slacks == [0, 60, 0]
  expect reader.connectors[1].point == 1
  expect reader.connectors[1].cavities
    == [Cavity { name: "1", signal: 0 }, Cavity { name: "2", signal: none }]
}

test "the word optional is special only after a signal" {
  reader = reader_of(
    "signal optional blue\nconnector X at deck housing X\n"
      + "pin 1 GND optional\npin 2 optional\npin 3 optional optional\npin optional"
  )
  expect reader.connectors[2].cavities == [
    Cavity { name: "1", signal: 1, is_optional: true },
    Cavity { name: "2", signal: 2 },
    Cavity { name: "3", signal: 2, is_optional: true },
    Cavity { name: "optional", signal: none },
  ]

  expect mistake_in("pin 3 optional")
    == "a:13: signal optional hasn't been declared before this line"
  for line in ["pin 3 GND Optional", "pin 3 optional GND", "pin 3 GND optional optional"] {
    expect mistake_in(line) == "a:13: expected pin NAME [SIGNAL], or pin NAME SIGNAL optional"
  }
}

test "the paths have to form a tree" {
  expect mistake_in("path stem deck 1mm")
    == "a:13: deck is already on the frame, so this path would make a loop"
  expect mistake_in("path stem stem 1mm")
    == "a:13: stem is already on the frame, so this path would make a loop"
  expect mistake_in("path moon tail 1mm")
    == "a:13: point moon hasn't been declared before this line"
}

test "nothing is stated twice" {
  expect mistake_in("gauge 0.50mm2 9A") == "a:13: gauge 0.50mm2 is declared twice"
  expect mistake_in("slack splice 1mm") == "a:13: this slack is stated twice"
  expect mistake_in("signal GND blue") == "a:13: signal GND is declared twice"
  expect mistake_in("connector BAT at deck housing X") == "a:13: connector BAT is declared twice"
  expect mistake_in("pin 1 GND") == "a:13: pin LAMP.1 is declared twice"
}

// Each row has some ways to type what a reader takes for one character.
const glyphs: List<List<Text>> = [
  ["1", "１", "1\u{200c}", "\u{200d}1"],
  ["e", "ｅ", "e\u{180b}", "\u{fe0f}e"],
  ["E", "Ｅ", "E\u{200d}", "E\u{e0100}"],
  ["\u{e9}", "e\u{301}", "ｅ\u{301}", "e\u{200d}\u{301}"],
  ["行", "\u{2f8f}", "\u{fa08}", "行\u{fe00}"],
  ["-", "\u{2011}", "\u{2212}", "\u{fe58}"],
]

type Glyph = Int where 0 <= it < 6
type Way = Int where 0 <= it < 4

// A line of each kind that declares a name, with % in the name's place.
const declarations: List<Text> = [
  "path deck % 1mm",
  "signal % red",
  "connector % at deck housing X",
  "pin %",
  "equipment %",
  "model %",
]

test "a second name is accepted just if it reads differently" (
  shared: List<(Glyph, Way, Way)>,
  first_end: (Glyph, Way),
  second_end: (Glyph, Way),
) {
  var first = "N", second = "N"
  for (glyph, first_way, second_way) in shared {
    first.add(glyphs[glyph][first_way])
    second.add(glyphs[glyph][second_way])
  }

  first.add(glyphs[first_end.0][first_end.1])
  second.add(glyphs[second_end.0][second_end.1])
  for line in declarations {
    lines = "{line.replace("%", first)}\n{line.replace("%", second)}"
    if first_end.0 == second_end.0 {
      expect reader_of(lines) fails Mistake { message } and message.starts_with("a:14: ")
    } else {
      _ = reader_of(lines)
    }
  }
}

test "a line that's malformed or out of place is refused" {
  expect mistake_in("wire a b").starts_with("a:13: a line can't begin with wire, only with gauge, ")
  expect mistake_in("signal 5V") == "a:13: expected signal NAME COLOR"
  expect mistake_in("path deck tail 2.5mm")
    == "a:13: 2.5mm isn't a length in whole millimeters, from 0mm to 1000000mm"
  expect mistake_in("gauge 1mm2 500mA")
    == "a:13: 500mA isn't a current from 0A to 1000000A, with at most 3 decimals"
  expect mistake_in("gauge 18AWG 5A").starts_with("a:13: 18AWG isn't an area from 0.001mm2 to ")
  expect mistake_in("pin 3 5V") == "a:13: signal 5V hasn't been declared before this line"
  expect mistake_in("pin 3.1") == "a:13: a pin's name can't have a dot"
  expect mistake_in("signal 5V red\npin 3 5V") == "a:14: a pin has to follow its connector"
}

test "a connector doesn't carry on into the next file" {
  var reader = reader_of("")
  expect reader.add_file("b", "pin 3\n") fails Mistake {
    message: "b:1: a pin has to follow its connector",
  }
}

// Lines 13 to 17.
const catalog_text = """
  equipment battery
    supplies BAT.+ BAT.-
    draws 2A BAT.+
  equipment lamp
    draws 0.4A LAMP.1

  """

test "a model has the pins of its own and the standard equipment, in the design's order" {
  listed = each(
    "model A lamp battery",
    "model A battery lamp",
    "model A battery\nstandard lamp",
    "standard lamp battery\nmodel A",
  )
  model = reader_of("{catalog_text}{listed}").finish().models[0]
  expect model.connectors == [0, 1]
  expect model.terminals.map(pin => (pin.end.signal, pin.end.point, pin.draws, pin.is_supply))
    == [(0, 0, 2000, true), (1, 0, 0, true), (0, 1, 400, false)]
}

type Outcome = accepted(Design) | refused(Text)

fn outcome_of(lines: [Text]) -> Outcome {
  :accepted(design_of(lines.join("\n") + "\n") catch mistake { return :refused(mistake.message) })
}

test "a # hides the rest of a line only if it starts the line or stands alone" {
  mark = each("#", "#2", "##", "#注释")
  space = each(" ", "\t", "\u{3000}")
  lines = "{frame_text}{catalog_text}standard battery\nmodel A lamp".lines().map(line => Text(line))
  for index, line in lines {
    words = line.words().list()
    for at in 0..=words.size {
      var marked = copy lines, cut = copy lines
      cut[index] = words[..at].join(" ")
      marked[index] = "{cut[index]}{space}{mark}{space}{words[at..].join(" ")} #3"
      if at == 0 or mark == "#" {
        expect outcome_of(marked) == outcome_of(cut)
      } else {
        expect outcome_of(marked) is :refused(message)
          and message.starts_with("a:{index + 1}: {mark} starts with #")
      }
    }
  }
}

test "a connector's name may have a dot" {
  more = "connector LAMP.1 at deck housing X\npin 1 GND\nequipment x\ndraws 0A LAMP.1.1\nmodel A x"
  expect reader_of("{catalog_text}{more}").finish().models[0].connectors == [2]
}

test "equipment has to account for each pin of its connectors, once" {
  expect mistake_in("equipment pack\nsupplies BAT.+\nmodel A")
    == "a:13: pack neither draws nor supplies on BAT.-; if it takes no current there, say that it draws 0A"
  expect mistake_in("equipment pack\nmodel A") == "a:13: pack has no draws or supplies line"
  expect mistake_in("equipment x\ndraws 1A BAT.+ BAT.+")
    == "a:14: the draw on BAT.+ is stated twice"
  expect mistake_in("equipment x\nsupplies BAT.+ BAT.+")
    == "a:14: the supply on BAT.+ is stated twice"
  expect mistake_in("equipment x\nsupplies BAT") == "a:14: expected CONNECTOR.PIN, not BAT"
  expect mistake_in("equipment x\nsupplies BAT.9") == "a:14: connector BAT has no pin 9"
  expect mistake_in("equipment x\ndraws 1A LAMP.2") == "a:14: pin LAMP.2 has no signal"
  expect mistake_in("draws 1A LAMP.1") == "a:13: draws has to follow its equipment"
  expect mistake_in("supplies LAMP.1") == "a:13: supplies has to follow its equipment"
}

test "a model's equipment has to exist and fit together" {
  expect mistake_in("{catalog_text}model A") == "a:18: A has no equipment"
  expect mistake_in("{catalog_text}model A lamp\nstandard lamp") == "a:18: A has lamp twice"
  expect mistake_in("{catalog_text}model A lamp\nmodel A lamp") == "a:19: model A is declared twice"
  expect mistake_in("{catalog_text}model A horn")
    == "a:18: equipment horn hasn't been declared before this line"
  expect mistake_in("{catalog_text}equipment led\ndraws 0A LAMP.1\nmodel A lamp led")
    == "a:20: A has both lamp and led on connector LAMP"
}

test "a model may have a later item's name, or one that's only like an earlier item's" {
  name = each("led", "Lamp", "ｌamp", "lamps", "LAMP", "12V")
  more = "{catalog_text}model {name} battery\nequipment led\ndraws 0A LAMP.1"
  expect reader_of(more).finish().models[0].name == name
}

test "each pin that supplies a shared signal needs its own draws line" {
  pack = "connector X at deck housing X\npin 1 12V\npin 2 12V\nequipment pack\nsupplies X.1 X.2"
  expect mistake_in("{catalog_text}{pack}\nmodel A pack lamp\nmodel B battery lamp") == "none"
  expect mistake_in("{catalog_text}{pack}\ndraws 0A X.1 X.2\nmodel A pack battery") == "none"
  expect mistake_in("{catalog_text}{pack}\ndraws 1A X.1\nmodel A pack\nstandard battery")
    .starts_with(
      "a:24: A has more than one item that supplies 12V, so pack has to say what it draws on X.2;"
    )
}

test "an unused connector is refused where it's declared, even if it has no pin to name" {
  var reader = reader_of("{catalog_text}model A battery lamp")
  pin = each("", "pin 1", "pin 1 GND optional")
  reader.add_file("b", "\nconnector X at deck housing X\n{pin}\n")
  expect reader.finish() fails Mistake {
    message: "b:2: no equipment names a pin of connector X, so it would be in no harness",
  }
}

test "the table, the slack and a model are required" {
  var reader = Reader.new()
  for (missing, line) in [
    ("gauge", "gauge 1mm2 9A"),
    ("slack pin", "slack pin 1mm"),
    ("slack splice", "slack splice 0mm"),
    ("model", ""),
  ] {
    expect reader.finish() fails Mistake { message }
      and message == "the design has no `{missing}` line"
    reader.add_file("a", "{line}\n")
  }
}

test "each pin of a fused line gets that fuse, and the item's lines carry on after it" {
  pack =
    "equipment pack\nsupplies BAT.+ BAT.-\nfused 7.5A BAT.+ BAT.-\ndraws 0A LAMP.1\nmodel A pack"
  expect reader_of(pack).finish().models[0].terminals.map(pin => pin.own_fuse) == [7500, 7500, none]
}

test "an item's fuse is above 0A, and is stated once, for a pin that it already supplies" {
  pack = "equipment pack\nsupplies BAT.+"
  expect mistake_in("{pack}\nfused {each("0A", "0.000A")} BAT.+") == "a:15: a fuse can't be 0A"
  expect mistake_in("{pack}\nfused 5A") == "a:15: expected fused CURRENT CONNECTOR.PIN..."
  expect mistake_in("{pack}\nfused 5A BAT.+ BAT.+") == "a:15: the fuse on BAT.+ is stated twice"
  expect mistake_in("{pack}\nfused 5A BAT.+\nfused 6A BAT.+")
    == "a:16: the fuse on BAT.+ is stated twice"
  expect mistake_in("{pack}\ndraws 1A BAT.-\nfused 5A BAT.-\nsupplies BAT.-")
    == "a:16: pack hasn't said that it supplies BAT.- before this line"
  expect mistake_in("{pack}\nequipment other\nfused 5A BAT.+")
    == "a:16: other hasn't said that it supplies BAT.+ before this line"
  expect mistake_in("{pack}\nmodel A pack\nfused 5A BAT.+")
    == "a:16: fused has to follow its equipment"
}

test "the table of in-line fuses and their slack are read" {
  reader = reader_of("rating 5A carries 5A\nrating 1A carries 0A\nslack fuse 20mm")
  expect reader.ratings
    == [RatingRow { rating: 5000, carries: 5000 }, RatingRow { rating: 1000, carries: 0 }]
  expect reader.fuse_slack == 20
  expect mistake_in("slack fuse 0mm\nslack fuse 0mm") == "a:14: this slack is stated twice"
}

test "a rating is above 0A, is stated once, and carries no more than itself" {
  expect mistake_in("rating 0A carries 0A") == "a:13: a fuse can't be 0A"
  expect mistake_in("rating 5A carries 5.001A") == "a:13: a fuse that's rated 5A can't carry 5.001A"
  expect mistake_in("rating 5A carries 3A\nrating 5.0A carries 4A")
    == "a:14: rating 5.0A is declared twice"
  expect mistake_in("rating 5A 3A") == "a:13: expected rating CURRENT carries CURRENT"
}

test "an in-line fuse is stated once, at one end of a path" {
  both = "fuse 12V at stem toward deck\nfuse 12V at deck toward stem"
  fuses = reader_of("{both}\nfuse GND at deck toward stem").inline_fuses
  expect fuses.map(fuse => (fuse.signal, fuse.point)) == [(0, 1), (0, 0), (1, 0)]
  expect mistake_in("{both}\n{both}") == "a:15: the fuse at stem toward deck on 12V is stated twice"
  expect mistake_in("fuse 12V at deck toward deck") == "a:13: no single path joins deck and deck"
  expect mistake_in("path stem bar 1mm\nfuse 12V at deck toward bar")
    == "a:14: no single path joins deck and bar"
  expect mistake_in("fuse 12V at stem toward bar\npath stem bar 1mm")
    == "a:13: point bar hasn't been declared before this line"
  expect mistake_in("fuse 5V at deck toward stem")
    == "a:13: signal 5V hasn't been declared before this line"
  expect mistake_in("fuse 12V at deck") == "a:13: expected fuse SIGNAL at POINT toward POINT"
  expect mistake_in("{both}\npin 3") == "a:15: a pin has to follow its connector"
}

test "an in-line fuse needs a rating and its slack, which may come after it" {
  fused = "fuse 12V at deck toward stem\n{catalog_text}model A battery lamp"
  expect mistake_in("{fused}\nslack fuse 0mm") == "the design has no `rating` line"
  expect mistake_in("{fused}\nrating 1A carries 1A") == "the design has no `slack fuse` line"
  expect mistake_in("{fused}\nrating 1A carries 1A\nslack fuse 0mm") == "none"
}

test "an in-line fuse needs a pin of its signal on each side, which a later file may declare" {
  (place, signal, point) = each(
    ("at deck toward stem", "GND", "bar"),
    ("at stem toward deck", "GND", "stem"),
    ("at stem toward bar", "12V", "bar"),
  )
  var reader = reader_of("path stem bar 0mm\nfuse {signal} {place}\n{catalog_text}model A battery")
  reader.add_file("table", "rating 1A carries 1A\nslack fuse 0mm\n")
  expect reader.finish() fails Mistake { message }
    and message.starts_with("a:14: the fuse {place} could never be fitted, since {signal} ")

  // No model has this connector.
  reader.add_file(
    "b",
    "connector X at {point} housing X\npin 1 {signal} optional\nequipment x\ndraws 0A X.1\n",
  )
  expect reader.finish().inline_fuses.size == 1
}

test "a path may end with a size, after its slack if it has any" {
  frame =
    reader_of("path deck size 1mm size 0.50mm2\npath size slack 2mm slack 3mm size 0.5mm2").frame
  expect frame.areas == [none, none, 500, 500]
  expect frame.lengths == [0, 300, 1, 2] and frame.slacks == [0, 60, 0, 3]
  for ending in [
    "size",
    "size 0.5mm2 size 0.5mm2",
    "size 0.5mm2 slack 3mm",
    "slack 3mm size 0.5mm2 size 0.5mm2",
  ] {
    expect mistake_in("path deck tail 1mm {ending}")
      == "a:13: expected path FROM TO LENGTH [slack LENGTH] [size AREA]"
  }
}

test "a path's first mistake is in its form, then its numbers in order, and then its points" {
  (ending, start) = each(
    ("1x slack 2x size 3x more", "expected path "),
    ("1x slack 2x size 3x", "1x isn't a length"),
    ("1mm slack 2x size 3x", "2x isn't a length"),
    ("1mm slack 2mm size 3x", "3x isn't an area"),
    ("1mm slack 2mm size 0.5mm2", "point moon hasn't been declared"),
  )
  expect mistake_in("path moon deck {ending}").starts_with("a:13: {start}")
}

test "a path's size is the area of an earlier gauge" {
  path = each("path deck tail 1mm", "path deck tail 1mm slack 3mm")
  expect mistake_in("{path} size 0.60mm2")
    == "a:13: gauge 0.60mm2 hasn't been declared before this line"
  expect mistake_in("{path} size 1mm2\ngauge 1mm2 9A")
    == "a:13: gauge 1mm2 hasn't been declared before this line"
  for word in ["0mm2", "0.5", "0.5001mm2", "20AWG"] {
    expect mistake_in("{path} size {word}")
      .starts_with("a:13: {word} isn't an area from 0.001mm2 to ")
  }
}

test "a random design is refused for the first of its fuses that could never be fitted" {
  set_time_limit(120s)
  var refused = 0, accepted = 0
  for seed in 0..2000 {
    sample = oracle.carelessly_fused_sample(u64(seed))
    if sample.first_with_unstated_draw() is not none { continue }

    contents = sample.design_file()
    if sample.inline_fuses.first_where(each => not sample.could_fit(each)) is some(fuse) {
      place = "at P{fuse.at} toward P{fuse.toward}"
      index = contents.lines().find("fuse N{fuse.signal} {place}") else panic("a fuse has a line")
      expect design_of(contents) fails Mistake { message }
        and message.starts_with(
          "a:{index + 1}: the fuse {place} could never be fitted, since N{fuse.signal} "
        )
      refused += 1
    } else if not design_of(contents).inline_fuses.is_empty() {
      accepted += 1
    }
  }

  // Otherwise the samples would leave out one of the outcomes.
  expect refused > 200 and accepted > 50
}

test "a design is refused if any line leaves out the name that it declares" {
  keywords: List<Text> = ["path", "signal", "connector", "pin", "equipment", "model"]
  sample = Sample { ..oracle.mixed_sample(u64(each(0..30))), terse_items: Set() }
  lines = sample.design_file().lines().map(line => "{line}\n")
  expect design_of(lines.join("")).models.size == sample.models.size
  for index, line in lines {
    var words = line.words().list(), slipped = copy lines
    if not keywords.has(words[0]) { continue }

    _ = words.remove(if words[0] == "path" { 2 } else { 1 })
    slipped[index] = "{words.join(" ")}\n"
    expect design_of(slipped.join("")) fails Mistake { .. }
  }
}
