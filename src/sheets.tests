import ./reader { Reader }

// The controller has an output for a horn, which this model doesn't have.
const hornless = """
  gauge 0.5mm2 8A
  slack pin 25mm
  slack splice 10mm
  path deck stem 300mm
  signal HORN blue
  signal DATA green
  connector CTRL at deck housing A
    pin 1 HORN
    pin 2 DATA
  connector LCD at stem housing B
    pin 1
    pin 2 DATA
  equipment controller
    supplies CTRL.1 CTRL.2
  equipment display
    draws 0A LCD.2
  model M controller display
  """

fn rows_of(title: Str) -> List<Text> {
  var reader = Reader.new()
  reader.add_file("a", hornless)
  design = reader.finish()
  sheets = for_harness(design, harness.plan(design)[0])
  sheet = sheets.first_where(each => each.title == title) else panic("there's such a sheet")
  sheet.rows.map(row => row.join("|"))
}

test "a spare cavity, and one with nothing to join, are charted as empty" {
  expect rows_of("Pin chart") == [
    "CTRL|A|deck|1|HORN|empty|||",
    "CTRL|A|deck|2|DATA|W1|green|0.5|LCD.2",
    "LCD|B|stem|1||empty|||",
    "LCD|B|stem|2|DATA|W1|green|0.5|CTRL.2",
  ]
}

test "an empty cavity isn't probed, and one signal has nothing to short to" {
  expect rows_of("Continuity tests") == ["T1|DATA|CTRL.2|LCD.2|closed"]
}
