// Pins that are alone, supplies that are shared, and connectors that no model has.
import server/scenarios
import ../main { company, expect_printout, expect_refusal, scooter }

// Basic has no lamp, so its CTRL.3 is alone on LIGHTS.
const braking = """
  gauge 0.35mm2 3A
  gauge 0.75mm2 8A
  slack pin 25mm
  slack splice 10mm
  path deck bar 900mm slack 60mm
  signal BRAKE purple
  signal GND black
  signal LIGHTS yellow
  connector CTRL at deck housing SM-3P
    pin 1 BRAKE
    pin 2 GND
    pin 3 LIGHTS optional
  connector LEVER at bar housing SM-2P
    pin 1 BRAKE
    pin 2 GND
  connector HEAD at bar housing SM-2P
    pin 1 LIGHTS
    pin 2 GND
  equipment controller
    draws 0A CTRL.1
    supplies CTRL.2 CTRL.3
  equipment lever
    draws 0A LEVER.1 LEVER.2
  equipment led
    draws 0.4A HEAD.1 HEAD.2
  standard controller lever
  model Basic
  model City led

  """

test "a brake lever isn't left without a wire" with scenarios {
  reason =
    "LEVER.1 is alone on BRAKE, so it would get no wire; if it may be left open, mark it optional"
  expect_refusal(
    [braking.replace("3P\n  pin 1 BRAKE", "3P\n  pin 1").replace("  draws 0A CTRL.1\n", "")],
    "model Basic: {reason}",
  )
  expect_refusal(
    [company, scooter.replace("pin 7 BRAKE", "pin 7").replace(" CTRL-IO.7", "")],
    "model 轻风: {reason}",
  )
}

test "an optional pin is empty when it's alone, and wired when it isn't" with scenarios {
  expect_printout([braking], "braking")
}

test "a lone pin that draws is refused for its lack of a supply, optional or not" with scenarios {
  pin = each("pin 1 LIGHTS", "pin 1 LIGHTS optional")
  unlit = braking.replace("pin 3 LIGHTS optional", "pin 3").replace(" CTRL.3", "")
  expect_refusal(
    [unlit.replace("pin 1 LIGHTS", pin)],
    "model City: HEAD.1 draws 0.4A, but nothing supplies LIGHTS",
  )
}

test "a model that lacks a supply is told so, even if that leaves other pins alone" with scenarios {
  expect_refusal(
    [company, scooter, "model X battery-10Ah\n"],
    "model X: THROTTLE.1 draws 0.02A, but nothing supplies 12V",
  )
}

test "a model doesn't lose its lamp to a # in its name" with scenarios {
  expect_refusal(
    [braking.replace("City led", "City #2 led")],
    "a:28: #2 starts with #, but isn't a comment; to write one here, put a space after a single #",
  )
}

// Home has a battery and a charger, which both supply CHG.
const charging = """
  gauge 0.35mm2 3A
  gauge 0.75mm2 8A
  slack pin 25mm
  slack splice 10mm
  path deck bar 900mm slack 60mm
  signal CHG red
  connector PACK at deck housing XT30
    pin 1 CHG optional
  connector PORT at bar housing GX12
    pin 1 CHG
  connector LAMP at bar housing SM-1P
    pin 1 CHG
  equipment battery
    supplies PACK.1
    draws 5A PACK.1
  equipment charger
    supplies PORT.1
    draws 0A PORT.1
  equipment charge-lamp
    draws 0.02A LAMP.1
  standard battery
  model Home charger charge-lamp
  model Swap

  """

test "a charging wire isn't sized until the design says what the battery takes" with scenarios {
  design = charging
    .replace("  draws 5A PACK.1\n", "")
    .replace("Home charger charge-lamp", each("Home charger charge-lamp", "Home charger"))
  expect_refusal(
    [design],
    "a:21: Home has more than one item that supplies CHG, so battery has to say what it draws on PACK.1; if it takes no current from the others, say that it draws 0A",
  )
}

test "a charging wire is sized for what the battery takes" with scenarios {
  expect_printout([charging], "charging")
}

// No equipment names SERVICE.
const serviced = """
  #A comment needs no space here
  gauge 0.35mm2 3A
  gauge 0.75mm2 8A
  slack pin 25mm
  slack splice 10mm
  path deck bar 900mm slack 60mm
  signal 12V red # as on drawing #2
  connector POWER at deck housing XT#30 #
    #nor here
    pin 1 12V
    pin 2 12V
  connector HEAD at bar housing SM-1P
    pin 1 12V
  connector SERVICE at deck housing M8-1
    pin 1 12V
  equipment battery
    supplies POWER.1 POWER.2
  equipment led
    draws 0.4A HEAD.1
  model City battery led

  """

test "a service port isn't left out of every harness unnoticed" with scenarios {
  expect_refusal(
    [serviced],
    "a:14: no equipment names a pin of connector SERVICE, so it would be in no harness",
  )
}

test "a connector may be named in a later file, by equipment that no model has" with scenarios {
  expect_printout([serviced, "equipment tester\n  draws 0.1A SERVICE.1\n"], "serviced")
}
