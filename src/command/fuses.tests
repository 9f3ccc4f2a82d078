// The command, on designs with fuses of both kinds.
import server/scenarios { read_file, run_command }
import ../main { expect_printout, expect_refusal, small, with_design }

const fused: Str = embed "../../example/fused.txt"

test "a display's wire gets a fuse, which a model with no display doesn't have" with scenarios {
  expect_printout([fused], "fused")
  with_design([fused], _ => {
    expect run_command("a --out o").exit_code == 0

    header = "\u{feff}Fuse,Signal,At,Toward,Rating A,Load A,Wires\r\n"
    expect read_file("o/H1-fuses.csv") == "{header}F1,BAT+,deck,neck,1,0.3,W3 W4\r\n"
    expect read_file("o/H2-fuses.csv") == header
  })
}

test "a battery's fuse has to carry all that the battery feeds" with scenarios {
  expect_refusal(
    [fused.replace("30A", "25A")],
    "model City: BATTERY.1 is fused at 25A, but its wire carries 25.3A",
  )
}

// Nothing on 12V is in the bay.
const empty_bay = "slack fuse 20mm\nrating 5A carries 4A\npath deck bay 100mm\n"

test "a fuse isn't left out of every harness for being on the wrong path" with scenarios {
  reason = "could never be fitted, since 12V doesn't have a pin on each side of that path"
  expect_refusal(
    [small, "{empty_bay}fuse 12V at deck toward bay\n"],
    "b:4: the fuse at deck toward bay {reason}",
  )

  strap = "connector LUG at bay housing RING\npin 1 GND\n"
    + "equipment strap\ndraws 0A LUG.1\nmodel Cargo led strap\n"
  expect_refusal(
    [small, "{empty_bay}fuse 12V at bay toward deck\n{strap}"],
    "b:4: the fuse at bay toward deck {reason}",
  )
}

// The gauges, slack and paths for `extended`, `converters` and `lamps`.
const folding_frame = """
  gauge 0.2mm2 1A
  gauge 0.5mm2 5A
  gauge 1.5mm2 15A
  gauge 4mm2 32A
  slack pin 25mm
  slack splice 10mm
  path bay deck 200mm
  path deck neck 300mm
  path neck bar 700mm slack 60mm

  """

const fuse_table = """
  slack fuse 20mm
  rating 5A carries 3.75A
  rating 1A carries 0.75A
  rating 2A carries 1.5A
  rating 3A carries 2.25A

  """

const extended = """
  signal BAT+ red
  connector BATTERY at bay housing XT60
    pin 1 BAT+
  connector CTRL at deck housing XT60
    pin 1 BAT+
  connector EXTENDER at neck housing XT60
    pin 1 BAT+
  equipment battery
    supplies BATTERY.1
    draws 0A BATTERY.1
    fused 12A BATTERY.1
  equipment extender
    supplies EXTENDER.1
    draws 0A EXTENDER.1
    fused 20A EXTENDER.1
  equipment controller
    draws 3.5A CTRL.1
  standard battery controller
  model Tour extender

  """

test "a supply with no fuse can't feed a signal that has one" with scenarios {
  expect_refusal(
    [folding_frame + each("", fuse_table) + extended.replace("  fused 20A EXTENDER.1\n", "")],
    "model Tour: BAT+ has a fuse, but EXTENDER.1 supplies it and isn't fused",
  )
}

test "two fuses that add up to more than any gauge's rating are refused" with scenarios {
  expect_refusal(
    [folding_frame + each("", fuse_table) + extended.replace("12A", "12.001A")],
    "model Tour: the fuses can let 32.001A into the BAT+ wire between the splice at deck and CTRL.1, and no gauge is rated for that",
  )
}

test "two supplies add up, with an in-line fuse holding one of them back" with scenarios {
  expect_printout(
    [folding_frame + fuse_table + extended + "fuse BAT+ at neck toward deck\n"],
    "extended",
  )
}

const converters = """
  signal 12V red
  connector POWER at bay housing XT30
    pin 1 12V
  connector HEAD at bar housing SM-1P
    pin 1 12V
  equipment small-converter
    supplies POWER.1
    fused 3A POWER.1
  equipment big-converter
    supplies POWER.1
    fused 5A POWER.1
  equipment dynamo
    supplies POWER.1
  equipment led
    draws 0.4A HEAD.1
  equipment halogen
    draws 3A HEAD.1
  model Old dynamo halogen
  model City big-converter led
  model Retro small-converter halogen
  model Kick dynamo led

  """

test "models share a harness even if their equipment's own fuses differ" with scenarios {
  expect_printout([folding_frame + converters], "converters")
}

const lamps = """
  signal 12V red
  connector POWER at bay housing XT30
    pin 1 12V
  connector HEAD at bar housing SM-1P
    pin 1 12V
  equipment converter
    supplies POWER.1
    fused 10A POWER.1
  equipment led
    draws 0.8A HEAD.1
  equipment twin-led
    draws 1.5A HEAD.1
  equipment halogen
    draws 1.501A HEAD.1
  standard converter
  model City led
  model Retro halogen
  model Night twin-led

  """

test "models with different in-line ratings don't share a harness" with scenarios {
  fuses = "fuse 12V at bar toward neck\nfuse 12V at neck toward bar\n"
  expect_printout([folding_frame + fuse_table + lamps + fuses], "lamps")
}

test "a load that no rating carries is refused" with scenarios {
  expect_refusal(
    [
      folding_frame + fuse_table + lamps.replace("1.501A", "3.751A"),
      "fuse 12V at deck toward neck\n",
    ],
    "model Retro: the fuse at deck toward neck on 12V has a load of 3.751A, and no rating carries that",
  )
}

// Old has the higher load on 12V, and only New has a fuse on it.
const data_line = """
  gauge 0.2mm2 1A
  gauge 0.5mm2 5A
  gauge 1.5mm2 15A
  slack pin 25mm
  slack splice 10mm
  slack fuse 20mm
  rating 2A carries 1.5A
  rating 1A carries 0.75A
  path deck neck 300mm
  path neck bar 700mm slack 60mm
  signal GND black
  signal DATA green
  signal 12V red
  fuse DATA at neck toward bar
  connector POWER at deck housing SM-3P
    pin 1 GND
    pin 2 DATA
    pin 3 12V
  connector HORN at neck housing SM-2P
    pin 1 GND
    pin 2 12V
  connector DASH at bar housing SM-3P
    pin 1 GND
    pin 2 DATA
    pin 3 12V
  equipment dynamo
    supplies POWER.1 POWER.3
    draws 0A POWER.2
  equipment converter
    supplies POWER.1 POWER.3
    fused 5A POWER.3
    draws 0A POWER.2
  equipment horn
    draws 2A HORN.1 HORN.2
  equipment buzzer
    draws 1.2A HORN.1 HORN.2
  equipment lcd
    draws 1.1A DASH.1 DASH.3
    draws 0A DASH.2
  equipment screen
    draws 1.5A DASH.1 DASH.3
    draws 0A DASH.2
  model Old dynamo horn lcd
  model New converter buzzer screen

  """

test "a shared wire shows one model's load and another's fuse current" with scenarios {
  expect_printout([data_line], "data-line")
}

// The battery's fuse is too low for the lamp, and so is the only rating.
const weak_battery = """
  gauge 0.2mm2 1A
  gauge 0.5mm2 5A
  gauge 1.5mm2 15A
  slack pin 25mm
  slack splice 10mm
  slack fuse 0mm
  rating 1A carries 0.75A
  path deck bar 900mm
  signal 12V red
  fuse 12V at deck toward bar
  connector POWER at deck housing XT30
    pin 1 12V
  connector HEAD at bar housing SM-1P
    pin 1 12V
  equipment battery
    supplies POWER.1
    fused 2.5A POWER.1
  equipment halogen
    draws 3A HEAD.1
  model Retro battery halogen

  """

test "an overloaded fused pin is reported before a load that no rating carries" with scenarios {
  expect_refusal([weak_battery], "model Retro: POWER.1 is fused at 2.5A, but its wire carries 3A")
}

test "a piece of no length, between a pin and a fuse, is explained" with scenarios {
  design = weak_battery
    .replace("pin 25mm", "pin 0mm")
    .replace("halogen", "led")
    .replace("draws 3A", "draws 0.4A")
  expect_refusal(
    [design],
    "model Retro: the 12V wire between POWER.1 and the fuse at deck toward bar would be 0mm long, so it needs some slack",
  )
}
