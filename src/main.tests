// These tests run the real main on a simulated machine.
import csv
import server/scenarios {
  CommandResult, check_all_or_nothing, check_concurrent, count_files_containing, read_file,
  run_command, set_disk_fault, start_command, write_file,
}
import ./oracle
import ./samples { design_of }
import ./sheets { Sheet }

const small: Str = embed "../example/small.txt"
const company: Str = embed "../example/company.txt"
const scooter: Str = embed "../example/scooter.txt"
const fused: Str = embed "../example/fused.txt"

// small.out was checked by hand against its design.
const printouts = embed "../test/printouts/"

fn printout(name: Str) -> Text {
  (_, contents) =
    printouts.first_where(((file, _)) => file == "{name}.out") else panic("there's no {name}.out")
  contents.utf8_lossy()
}

// Runs `scene` on a machine that has the tool, and a design's files. They're named a, b, c and so
// on, and `scene` gets those names as they'd be typed.
fn with_design(files: [Str], scene: fn(Str)) {
  names = List.filled_by(files.size, at => "{Char(u8('a' + at))}")
  on_disk = List.filled_by(files.size, at => (names[at][..], files[at].bytes))
  scenarios.run(main, autostart: false, files: on_disk, () => scene(names.join(" ")))
}

fn expect_printout(files: [Str], name: Str) {
  with_design(files, names => {
    expect run_command(names) == CommandResult { stdout: printout(name) }
  })
}

// The design is refused with this message, and nothing is printed or saved.
fn expect_refusal(files: [Str], message: Str) {
  refusal = CommandResult { exit_code: 1, stderr: "harness: {message}\n" }
  with_design(files, names => {
    expect run_command(names) == refusal
    expect run_command("{names} --out o") == refusal and read_file("o/harnesses.csv") is none
    expect count_files_containing("\u{feff}") == 0
  })
}

test "the small design's sheets are printed" with scenarios { expect_printout([small], "small") }

test "the folding scooter's sheets are printed" with scenarios {
  expect_printout([company, scooter], "scooter")
}

test "a design may be spread over many files" with scenarios {
  paragraphs = small.split_text("\n\n").map(paragraph => "{paragraph}\n")
  expect_printout(paragraphs, "small")
}

test "a mistake in one model stops the sheets for all of them" with scenarios {
  (more, message) = each(
    ("\nmodel 大 喇叭\n", "b:2: equipment 喇叭 hasn't been declared before this line"),
    (
      "equipment heater\ndraws 7.9A HEAD.1 HEAD.2\nmodel Hot heater tail-light\n",
      "model Hot: the 12V wire between the splice at deck and POWER.1 carries 8.1A, and no gauge is rated for that",
    ),
    (
      "connector HORN at neck housing A\npin 1 GND\nequipment horn\ndraws 7.601A HORN.1\nmodel Loud horn led\n",
      "model Loud: the GND wire between the splice at neck and POWER.2 carries 8.001A, and no gauge is rated for that",
    ),
    (
      "signal 5V pink\nconnector USB at neck housing A\npin 1 5V\nequipment usb\ndraws 1A USB.1\nmodel U usb\n",
      "model U: USB.1 draws 1A, but nothing supplies 5V",
    ),
  )
  expect_refusal([small, more], message)
}

test "a comment can't hide the line after it" with scenarios {
  more = "# Every model has one.\u{2028}standard tail-light\n"
  expect_refusal([small, more], "b:1: lines have to end in LF or CR LF")
}

test "two signals aren't sent to what reads as one cavity" with scenarios {
  (twin, message) = each(
    ("1\u{200b}", "this line has the invisible character U+200B"),
    ("1\u{200d}", "pin USB.1\u{200d} could be mistaken for pin USB.1, which is already declared"),
  )
  more = "connector USB at neck housing A\npin 1 12V\npin {twin} GND\n"
    + "equipment usb\ndraws 1A USB.1 USB.{twin}\nmodel U usb\n"
  expect_refusal([small, more], "b:3: {message}")
}

test "one model doesn't seem to take two harnesses" with scenarios {
  expect_refusal(
    [small, "model S-1 led\nmodel S\u{2011}1 halogen tail-light\n"],
    "b:2: model S\u{2011}1 could be mistaken for model S-1, which is already declared",
  )
}

const cut_short = "this line doesn't end in LF or CR LF, so the file may be cut short; if the file is whole, end the line"

test "a model doesn't lose its tail light to a file that's cut short" with scenarios {
  expect_refusal([small[..small.size - 12]], "a:36: {cut_short}")
}

test "an earlier file that's cut short is refused, even in a comment" with scenarios {
  (tables, some(rest)) = small.cut_text("\n\n") else panic("a blank line follows the tables")
  expect_refusal(["{tables}\n# Thicker wire, for the", rest], "a:5: {cut_short}")
}

// Basic has no lamp, so its CTRL.3 is alone on LIGHTS.
const braking = """
  gauge 0.35mm2 3A
  gauge 0.75mm2 8A
  slack pin 25mm
  slack splice 10mm
  path deck bar 900mm slack 60mm
  signal BRAKE purple
  signal GND black
  signal LIGHTS yellow
  connector CTRL at deck housing SM-3P
    pin 1 BRAKE
    pin 2 GND
    pin 3 LIGHTS optional
  connector LEVER at bar housing SM-2P
    pin 1 BRAKE
    pin 2 GND
  connector HEAD at bar housing SM-2P
    pin 1 LIGHTS
    pin 2 GND
  equipment controller
    draws 0A CTRL.1
    supplies CTRL.2 CTRL.3
  equipment lever
    draws 0A LEVER.1 LEVER.2
  equipment led
    draws 0.4A HEAD.1 HEAD.2
  standard controller lever
  model Basic
  model City led

  """

test "a brake lever isn't left without a wire" with scenarios {
  reason =
    "LEVER.1 is alone on BRAKE, so it would get no wire; if it may be left open, mark it optional"
  expect_refusal(
    [braking.replace("3P\n  pin 1 BRAKE", "3P\n  pin 1").replace("  draws 0A CTRL.1\n", "")],
    "model Basic: {reason}",
  )
  expect_refusal(
    [company, scooter.replace("pin 7 BRAKE", "pin 7").replace(" CTRL-IO.7", "")],
    "model 轻风: {reason}",
  )
}

test "an optional pin is empty when it's alone, and wired when it isn't" with scenarios {
  expect_printout([braking], "braking")
}

test "a lone pin that draws is refused for its lack of a supply, optional or not" with scenarios {
  pin = each("pin 1 LIGHTS", "pin 1 LIGHTS optional")
  unlit = braking.replace("pin 3 LIGHTS optional", "pin 3").replace(" CTRL.3", "")
  expect_refusal(
    [unlit.replace("pin 1 LIGHTS", pin)],
    "model City: HEAD.1 draws 0.4A, but nothing supplies LIGHTS",
  )
}

test "a model that lacks a supply is told so, even if that leaves other pins alone" with scenarios {
  expect_refusal(
    [company, scooter, "model X battery-10Ah\n"],
    "model X: THROTTLE.1 draws 0.02A, but nothing supplies 12V",
  )
}

// Home has a battery and a charger, which both supply CHG.
const charging = """
  gauge 0.35mm2 3A
  gauge 0.75mm2 8A
  slack pin 25mm
  slack splice 10mm
  path deck bar 900mm slack 60mm
  signal CHG red
  connector PACK at deck housing XT30
    pin 1 CHG optional
  connector PORT at bar housing GX12
    pin 1 CHG
  connector LAMP at bar housing SM-1P
    pin 1 CHG
  equipment battery
    supplies PACK.1
    draws 5A PACK.1
  equipment charger
    supplies PORT.1
    draws 0A PORT.1
  equipment charge-lamp
    draws 0.02A LAMP.1
  standard battery
  model Home charger charge-lamp
  model Swap

  """

test "a charging wire isn't sized until the design says what the battery takes" with scenarios {
  design = charging
    .replace("  draws 5A PACK.1\n", "")
    .replace("Home charger charge-lamp", each("Home charger charge-lamp", "Home charger"))
  expect_refusal(
    [design],
    "a:21: Home has more than one item that supplies CHG, so battery has to say what it draws on PACK.1; if it takes no current from the others, say that it draws 0A",
  )
}

test "a charging wire is sized for what the battery takes" with scenarios {
  expect_printout([charging], "charging")
}

test "a model doesn't lose its lamp to a # in its name" with scenarios {
  expect_refusal(
    [braking.replace("City led", "City #2 led")],
    "a:28: #2 starts with #, but isn't a comment; to write one here, put a space after a single #",
  )
}

test "a model doesn't lose its headlight to a missing name" with scenarios {
  expect_refusal(
    [small.replace("Tour ", "")],
    "a:36: halogen is an item of equipment, so it can't name a model; put the model's name first",
  )
}

test "a model doesn't lose its headlight to a zero-width space" with scenarios {
  expect_refusal(
    [small.replace("Tour ", "Tour\u{200b}")],
    "a:36: this line has the invisible character U+200B",
  )
}

// No equipment names SERVICE.
const serviced = """
  #A comment needs no space here
  gauge 0.35mm2 3A
  gauge 0.75mm2 8A
  slack pin 25mm
  slack splice 10mm
  path deck bar 900mm slack 60mm
  signal 12V red # as on drawing #2
  connector POWER at deck housing XT#30 #
    #nor here
    pin 1 12V
    pin 2 12V
  connector HEAD at bar housing SM-1P
    pin 1 12V
  connector SERVICE at deck housing M8-1
    pin 1 12V
  equipment battery
    supplies POWER.1 POWER.2
  equipment led
    draws 0.4A HEAD.1
  model City battery led

  """

test "a service port isn't left out of every harness unnoticed" with scenarios {
  expect_refusal(
    [serviced],
    "a:14: no equipment names a pin of connector SERVICE, so it would be in no harness",
  )
}

test "a connector may be named in a later file, by equipment that no model has" with scenarios {
  expect_printout([serviced, "equipment tester\n  draws 0.1A SERVICE.1\n"], "serviced")
}

test "a wire of no length is explained" with scenarios {
  expect_refusal(
    [small.replace("25mm", "0mm").replace("splice 10mm", "splice 0mm")],
    "model Tour: the 12V wire between the splice at deck and POWER.1 would be 0mm long, so it needs some slack",
  )
}

test "a display's wire gets a fuse, which a model with no display doesn't have" with scenarios {
  expect_printout([fused], "fused")
  with_design([fused], _ => {
    expect run_command("a --out o").exit_code == 0

    header = "\u{feff}Fuse,Signal,At,Toward,Rating A,Load A,Wires\r\n"
    expect read_file("o/H1-fuses.csv") == "{header}F1,BAT+,deck,neck,1,0.3,W3 W4\r\n"
    expect read_file("o/H2-fuses.csv") == header
  })
}

test "a battery's fuse has to carry all that the battery feeds" with scenarios {
  expect_refusal(
    [fused.replace("30A", "25A")],
    "model City: BATTERY.1 is fused at 25A, but its wire carries 25.3A",
  )
}

// Nothing on 12V is in the bay.
const empty_bay = "slack fuse 20mm\nrating 5A carries 4A\npath deck bay 100mm\n"

test "a fuse isn't left out of every harness for being on the wrong path" with scenarios {
  reason = "could never be fitted, since 12V doesn't have a pin on each side of that path"
  expect_refusal(
    [small, "{empty_bay}fuse 12V at deck toward bay\n"],
    "b:4: the fuse at deck toward bay {reason}",
  )

  strap = "connector LUG at bay housing RING\npin 1 GND\n"
    + "equipment strap\ndraws 0A LUG.1\nmodel Cargo led strap\n"
  expect_refusal(
    [small, "{empty_bay}fuse 12V at bay toward deck\n{strap}"],
    "b:4: the fuse at bay toward deck {reason}",
  )
}

test "a design that only comes close to some slips gets its sheets" with scenarios {
  fuse = "fuse 12V at deck toward tail  # no model has the tail\u{200b}light yet\n"
  models = "model S\u{2011}1 led\nmodel S一1 led\nmodel Halogen halogen\nmodel 葛\u{e0100} led"
  lines = small
    .replace("black\n", "black\nslack fuse 20mm\nrating 5A carries 4A\n{fuse}")
    .replace("model Tour halogen tail-light", models)
    .replace("\n", "\r\n")
  expect_printout(["\u{feff}{lines}", ""], "near-slips")
}

// The gauges, slack and paths for `extended`, `converters` and `lamps`.
const folding_frame = """
  gauge 0.2mm2 1A
  gauge 0.5mm2 5A
  gauge 1.5mm2 15A
  gauge 4mm2 32A
  slack pin 25mm
  slack splice 10mm
  path bay deck 200mm
  path deck neck 300mm
  path neck bar 700mm slack 60mm

  """

const fuse_table = """
  slack fuse 20mm
  rating 5A carries 3.75A
  rating 1A carries 0.75A
  rating 2A carries 1.5A
  rating 3A carries 2.25A

  """

const extended = """
  signal BAT+ red
  connector BATTERY at bay housing XT60
    pin 1 BAT+
  connector CTRL at deck housing XT60
    pin 1 BAT+
  connector EXTENDER at neck housing XT60
    pin 1 BAT+
  equipment battery
    supplies BATTERY.1
    draws 0A BATTERY.1
    fused 12A BATTERY.1
  equipment extender
    supplies EXTENDER.1
    draws 0A EXTENDER.1
    fused 20A EXTENDER.1
  equipment controller
    draws 3.5A CTRL.1
  standard battery controller
  model Tour extender

  """

test "a supply with no fuse can't feed a signal that has one" with scenarios {
  expect_refusal(
    [folding_frame + each("", fuse_table) + extended.replace("  fused 20A EXTENDER.1\n", "")],
    "model Tour: BAT+ has a fuse, but EXTENDER.1 supplies it and isn't fused",
  )
}

test "two fuses that add up to more than any gauge's rating are refused" with scenarios {
  expect_refusal(
    [folding_frame + each("", fuse_table) + extended.replace("12A", "12.001A")],
    "model Tour: the fuses can let 32.001A into the BAT+ wire between the splice at deck and CTRL.1, and no gauge is rated for that",
  )
}

test "two supplies add up, with an in-line fuse holding one of them back" with scenarios {
  expect_printout(
    [folding_frame + fuse_table + extended + "fuse BAT+ at neck toward deck\n"],
    "extended",
  )
}

const converters = """
  signal 12V red
  connector POWER at bay housing XT30
    pin 1 12V
  connector HEAD at bar housing SM-1P
    pin 1 12V
  equipment small-converter
    supplies POWER.1
    fused 3A POWER.1
  equipment big-converter
    supplies POWER.1
    fused 5A POWER.1
  equipment dynamo
    supplies POWER.1
  equipment led
    draws 0.4A HEAD.1
  equipment halogen
    draws 3A HEAD.1
  model Old dynamo halogen
  model City big-converter led
  model Retro small-converter halogen
  model Kick dynamo led

  """

test "models share a harness even if their equipment's own fuses differ" with scenarios {
  expect_printout([folding_frame + converters], "converters")
}

const lamps = """
  signal 12V red
  connector POWER at bay housing XT30
    pin 1 12V
  connector HEAD at bar housing SM-1P
    pin 1 12V
  equipment converter
    supplies POWER.1
    fused 10A POWER.1
  equipment led
    draws 0.8A HEAD.1
  equipment twin-led
    draws 1.5A HEAD.1
  equipment halogen
    draws 1.501A HEAD.1
  standard converter
  model City led
  model Retro halogen
  model Night twin-led

  """

test "models with different in-line ratings don't share a harness" with scenarios {
  fuses = "fuse 12V at bar toward neck\nfuse 12V at neck toward bar\n"
  expect_printout([folding_frame + fuse_table + lamps + fuses], "lamps")
}

test "a load that no rating carries is refused" with scenarios {
  expect_refusal(
    [
      folding_frame + fuse_table + lamps.replace("1.501A", "3.751A"),
      "fuse 12V at deck toward neck\n",
    ],
    "model Retro: the fuse at deck toward neck on 12V has a load of 3.751A, and no rating carries that",
  )
}

// The designs with sizes all begin with this.
const size_table = """
  gauge 0.2mm2 1A
  gauge 0.75mm2 8A
  gauge 0.5mm2 5A
  gauge 4mm2 32A
  slack pin 25mm
  slack splice 10mm

  """

const folding_lamp = """
  path neck bar 700mm size 0.50mm2
  signal 12V red
  connector POWER at neck housing SM
    pin 1 12V
  connector HEAD at bar housing SM
    pin 1 12V
  equipment battery
    supplies POWER.1
  equipment led
    draws 0.4A HEAD.1
  equipment halogen
    draws 3A HEAD.1
  standard battery
  model City led
  model Tour halogen

  """

test "models share a harness if a path's size gives them the same wires" with scenarios {
  expect_printout([size_table + folding_lamp], "folding-lamp")
}

test "a size that's out of place, or isn't in the table yet, is refused" with scenarios {
  (size, message) = each(
    ("0.60mm2", "gauge 0.60mm2 hasn't been declared before this line"),
    ("1.5mm2\ngauge 1.5mm2 15A", "gauge 1.5mm2 hasn't been declared before this line"),
    ("0.5mm2 slack 60mm", "expected path FROM TO LENGTH [slack LENGTH] [size AREA]"),
  )
  expect_refusal([size_table + folding_lamp.replace("0.50mm2", size)], "a:7: {message}")
}

test "a refusal for lack of a gauge names the size that the wire has to meet" with scenarios {
  weak = size_table + "gauge 6mm2 2A\n" + folding_lamp.replace("0.50mm2", "6mm2")
  wire = "the 12V wire between POWER.1 and HEAD.1"
  lack = "no gauge is rated for that at or above its path's size of 6mm2"
  expect_refusal([weak], "model Tour: {wire} carries 3A, and {lack}")
  expect_refusal(
    [weak.replace("supplies POWER.1", "supplies POWER.1\nfused 5A POWER.1")],
    "model City: the fuses can let 5A into {wire}, and {lack}",
  )
}

test "a wire on a path is cut from its size, for its whole length" with scenarios {
  lines = """
    path deck neck 300mm
    path neck bar 700mm slack 60mm size 0.5mm2
    path bar grip 200mm
    signal 12V red
    signal DATA green
    connector POWER at deck housing SM
      pin 1 12V
      pin 2 DATA
    connector HORN at neck housing SM
      pin 1 12V
    connector HEAD at bar housing SM
      pin 1 12V
    connector DISPLAY at grip housing SM
      pin 1 12V
      pin 2 DATA
    equipment battery
      supplies POWER.1
      draws 0A POWER.2
    equipment horn
      draws 0.3A HORN.1
    equipment led
      draws 0.4A HEAD.1
    equipment lcd
      draws 0.1A DISPLAY.1
      draws 0A DISPLAY.2
    model City battery horn led lcd

    """
  expect_printout([size_table + lines], "one-size")
}

test "a wire on several paths takes the thickest of their sizes" with scenarios {
  lines = """
    path deck axle 400mm size 0.75mm2
    path deck neck 300mm
    path neck bar 700mm slack 60mm size 0.5mm2
    signal 12V red
    connector POWER at bar housing SM
      pin 1 12V
    connector GLOW at deck housing SM
      pin 1 12V
    connector TAIL at axle housing SM
      pin 1 12V
    equipment battery
      supplies POWER.1
    equipment glow
      draws 0.3A GLOW.1
    equipment tail-light
      draws 0.2A TAIL.1
    standard battery
    model Basic tail-light
    model City glow
    model Night glow tail-light

    """
  expect_printout([size_table + lines], "two-sizes")
}

test "only the piece that runs along a path takes its size" with scenarios {
  lines = """
    slack fuse 20mm
    rating 1A carries 0.75A
    path deck neck 300mm
    path neck bar 700mm slack 60mm size 0.5mm2
    path bar grip 200mm
    signal 12V red
    fuse 12V at deck toward neck
    fuse 12V at neck toward bar
    fuse 12V at bar toward neck
    connector POWER at deck housing SM
      pin 1 12V
    connector DISPLAY at grip housing SM
      pin 1 12V
    equipment battery
      supplies POWER.1
      fused 30A POWER.1
    equipment lcd
      draws 0.3A DISPLAY.1
    model City battery lcd

    """
  expect_printout([size_table + lines], "sized-piece")
}

test "a wrong command line, or a file that can't be read, exits with 2" with scenarios {
  with_design([small], _ => {
    expect run_command("x")
      == CommandResult { exit_code: 2, stderr: "harness: x: no such file or folder\n" }
    expect run_command("").exit_code == 2
    expect run_command("--help").stdout.contains("usage")
  })
}

test "a reader that goes away ends the tool with 141" with scenarios {
  with_design([small], _ => {
    process = start_command("a")
    process.close_output()
    expect process.wait_for_exit(1m) == 141
  })
}

test "the sheets are saved for a spreadsheet, which won't run a name as a formula" with scenarios {
  with_design([small, "model =1+1 led tail-light\nmodel 城市 led\n"], _ => {
    summary = """
      Harness  Connectors  Splices  Wires  Total mm  Models
      H1                2        0      2      2220  City Retro 城市
      H2                3        2      6      3230  Tour
      H3                3        2      6      3230  =1+1

      """
    expect run_command("a b --out o") == CommandResult { stdout: summary }
    expect read_file("o/harnesses.csv")
      == "\u{feff}Harness,Connectors,Splices,Wires,Total mm,Models\r\n"
        + "H1,2,0,2,2220,City Retro 城市\r\nH2,3,2,6,3230,Tour\r\n"
        + `"H3","3","2","6","3230","'=1+1"`
        + "\r\n"
    expect read_file("o/H2-splices.csv")
      == "\u{feff}Splice,Signal,At,Wires\r\nS1,12V,deck,W1 W2 W3\r\nS2,GND,deck,W4 W5 W6\r\n"
    for sheet in ["cutting-list", "pin-chart", "continuity-tests"] {
      expect read_file("o/H3-{sheet}.csv") is not none
    }
  })
}

// The pin chart's file has this `cell` for a housing that has this name.
fn expect_housing_saved_as(name: Str, cell: Str) {
  with_design([small.replace("XT30", name)], _ => {
    expect run_command("a --out o").exit_code == 0
    expect csv.rows(read_file("o/H1-pin-chart.csv") else "", ',')[1][1] == cell
  })
}

test "a name that a spreadsheet would run or change is marked" with scenarios {
  name = each(
    "=A1",
    "+5V",
    "@x",
    "007",
    "1E5",
    "1.10",
    "3-4",
    "MAR12",
    "Sep-2",
    "1-jan",
    "2March",
    "1PM",
    "3月5日",
    "１２",
    "-１２",
    "３月５日",
    "１－２",
    "１．１０",
    "ＭＡＲ12",
    "下午3:00",
  )
  expect_housing_saved_as(name, "'{name}")
}

test "a formula after a comma or a semicolon is marked inside the name" with scenarios {
  separator = each(",", ";")
  expect_housing_saved_as("XT30{separator}-F", "XT30{separator}'-F")
}

test "any other name is saved as it is" with scenarios {
  name =
    each("12", "12V", "2P", "SM-2P", "MARK2", "May", "PM2", "月", "新日2", "灯１", "下午", "＇A")
  expect_housing_saved_as(name, name)
}

test "nothing that exists is replaced" with scenarios {
  with_design([small], _ => {
    expect run_command("a --out o").exit_code == 0
    for taken in ["o", "a"] {
      message = "{taken} already exists; name a new folder, so that old and new sheets aren't mixed"
      expect run_command("a --out {taken}")
        == CommandResult { exit_code: 3, stderr: "harness: {message}\n" }
    }

    expect read_file("a") == small
  })
}

test "sheets that couldn't be saved are reported, with no summary" with scenarios {
  with_design([small], _ => {
    set_disk_fault(:full)
    outcome = run_command("a --out o")
    expect outcome.exit_code == 3 and outcome.stdout == ""
    expect outcome.stderr.starts_with("harness: couldn't save o: ")
  })
}

test "whatever fails, the folder has all of the sheets or isn't there" with scenarios {
  with_design([small], _ => check_all_or_nothing("a --out o"))
}

test "two runs never mix their sheets in one folder" with scenarios {
  with_design(
    [small, "model Eco led tail-light\n"],
    _ => check_concurrent("a --out o", "a b --out o"),
  )
}

fn cells_of(sheet: Sheet) -> List<List<Text>> {
  [sheet.columns.map(column => Text(column.title()))] + sheet.rows
}

// In a sample, all that isn't ASCII is Chinese, which is twice as wide.
fn width_of(cell: Str) -> Int {
  cell.char_list().sum(char => if Int(char) < 128 { 1 } else { 2 })
}

fn plain_table(sheet: Sheet) -> Text {
  if sheet.rows.is_empty() { return "none\n" }

  rows = cells_of(sheet)
  widths = List.filled_by(sheet.columns.size, at => rows.map(row => width_of(row[at])).max() else 0)
  var text = ""
  for row in rows {
    var line = ""
    for at, cell in row {
      padding = " ".repeat(widths[at] - width_of(cell))
      line.add(
        if sheet.columns[at] is :number(_) { "{padding}{cell}  " } else { "{cell}{padding}  " }
      )
    }

    text.add("{line.trim_end()}\n")
  }

  text
}

fn expect_saved(name: Str, sheet: Sheet) {
  text = read_file("o/{name}.csv") else panic("{name} wasn't saved")
  expect text.starts_with("\u{feff}")
  expect csv.rows(text.trim_prefix("\u{feff}"), ',') == cells_of(sheet)
}

// Runs the command on the file `a`, both ways.
fn expect_issued(design: Design, groups: [Group], has_fuses: Bool) {
  printed = run_command("a")
  saved = run_command("a --out o")
  summary = sheets.summary(design, groups)
  var pages = plain_table(summary)
  expect saved == CommandResult { stdout: pages }
  expect_saved("harnesses", summary)
  var file_names: List<Text> = ["cutting-list", "splices", "pin-chart", "continuity-tests"]
  if has_fuses { file_names.insert(2, "fuses") }
  for at, group in groups {
    pages.add("\n=== H{at + 1}, for {summary.rows[at][5]} ===\n")
    for kind, sheet in sheets.for_harness(design, group) {
      pages.add("\nH{at + 1} {sheet.title}\n{plain_table(sheet)}")
      expect_saved("H{at + 1}-{file_names[kind]}", sheet)
    }
  }

  expect printed == CommandResult { stdout: pages }
  expect count_files_containing("\u{feff}") == 1 + file_names.size * groups.size
}

// sheets.tests checks the cells of these same designs against the plain wiring.
test "every cell of a random design's sheets is printed and saved" with scenarios {
  set_time_limit(120s)
  seed = u64(each(0..200))
  sample = each(oracle.random_sample(seed), oracle.fused_sample(seed))
  contents = sample.design_file()
  design = design_of(contents) catch mistake {
    expect_refusal([contents], mistake.message)
    return
  }

  groups = harness.plan(design) catch refusal {
    expect_refusal([contents], faults.explain(design, refusal))
    return
  }

  with_design([contents], _ => expect_issued(design, groups, sample.has_fuses()))
}
