// The command, on designs whose paths name a size.
import server/scenarios
import ../main { expect_printout, expect_refusal }

// The gauges and slack for most of these designs.
const size_table = """
  gauge 0.2mm2 1A
  gauge 0.75mm2 8A
  gauge 0.5mm2 5A
  gauge 4mm2 32A
  slack pin 25mm
  slack splice 10mm

  """

const folding_lamp = """
  path neck bar 700mm size 0.50mm2
  signal 12V red
  connector POWER at neck housing SM
    pin 1 12V
  connector HEAD at bar housing SM
    pin 1 12V
  equipment battery
    supplies POWER.1
  equipment led
    draws 0.4A HEAD.1
  equipment halogen
    draws 3A HEAD.1
  standard battery
  model City led
  model Tour halogen

  """

test "models share a harness if a path's size gives them the same wires" with scenarios {
  expect_printout([size_table + folding_lamp], "folding-lamp")
}

test "a size that's out of place, or isn't in the table yet, is refused" with scenarios {
  (size, message) = each(
    ("0.60mm2", "gauge 0.60mm2 hasn't been declared before this line"),
    ("1.5mm2\ngauge 1.5mm2 15A", "gauge 1.5mm2 hasn't been declared before this line"),
    ("0.5mm2 slack 60mm", "expected path FROM TO LENGTH [slack LENGTH] [size AREA]"),
  )
  expect_refusal([size_table + folding_lamp.replace("0.50mm2", size)], "a:7: {message}")
}

test "a refusal for lack of a gauge names the size that the wire has to meet" with scenarios {
  weak = size_table + "gauge 6mm2 2A\n" + folding_lamp.replace("0.50mm2", "6mm2")
  wire = "the 12V wire between POWER.1 and HEAD.1"
  lack = "no gauge is rated for that at or above its path's size of 6mm2"
  expect_refusal([weak], "model Tour: {wire} carries 3A, and {lack}")
  expect_refusal(
    [weak.replace("supplies POWER.1", "supplies POWER.1\nfused 5A POWER.1")],
    "model City: the fuses can let 5A into {wire}, and {lack}",
  )
}

test "a wire on a path is cut from its size, for its whole length" with scenarios {
  lines = """
    path deck neck 300mm
    path neck bar 700mm slack 60mm size 0.5mm2
    path bar grip 200mm
    signal 12V red
    signal DATA green
    connector POWER at deck housing SM
      pin 1 12V
      pin 2 DATA
    connector HORN at neck housing SM
      pin 1 12V
    connector HEAD at bar housing SM
      pin 1 12V
    connector DISPLAY at grip housing SM
      pin 1 12V
      pin 2 DATA
    equipment battery
      supplies POWER.1
      draws 0A POWER.2
    equipment horn
      draws 0.3A HORN.1
    equipment led
      draws 0.4A HEAD.1
    equipment lcd
      draws 0.1A DISPLAY.1
      draws 0A DISPLAY.2
    model City battery horn led lcd

    """
  expect_printout([size_table + lines], "one-size")
}

test "a wire on several paths takes the thickest of their sizes" with scenarios {
  lines = """
    path deck axle 400mm size 0.75mm2
    path deck neck 300mm
    path neck bar 700mm slack 60mm size 0.5mm2
    signal 12V red
    connector POWER at bar housing SM
      pin 1 12V
    connector GLOW at deck housing SM
      pin 1 12V
    connector TAIL at axle housing SM
      pin 1 12V
    equipment battery
      supplies POWER.1
    equipment glow
      draws 0.3A GLOW.1
    equipment tail-light
      draws 0.2A TAIL.1
    standard battery
    model Basic tail-light
    model City glow
    model Night glow tail-light

    """
  expect_printout([size_table + lines], "two-sizes")
}

test "only the piece that runs along a path takes its size" with scenarios {
  lines = """
    slack fuse 20mm
    rating 1A carries 0.75A
    path deck neck 300mm
    path neck bar 700mm slack 60mm size 0.5mm2
    path bar grip 200mm
    signal 12V red
    fuse 12V at deck toward neck
    fuse 12V at neck toward bar
    fuse 12V at bar toward neck
    connector POWER at deck housing SM
      pin 1 12V
    connector DISPLAY at grip housing SM
      pin 1 12V
    equipment battery
      supplies POWER.1
      fused 30A POWER.1
    equipment lcd
      draws 0.3A DISPLAY.1
    model City battery lcd

    """
  expect_printout([size_table + lines], "sized-piece")
}

const hinge = """
  gauge 0.2mm2 1A
  gauge 0.5mm2 5A
  gauge 1.5mm2 15A
  slack pin 25mm
  slack splice 10mm
  path deck clamp 200mm
  path clamp hinge 0mm size 0.5mm2
  path hinge bar 700mm
  signal 12V red
  signal DATA green
  connector POWER at deck housing SM-2P
    pin 1 12V
    pin 2 DATA
  connector HEAD at bar housing SM-2P
    pin 1 12V
    pin 2 DATA
  equipment battery
    supplies POWER.1
    draws 0A POWER.2
  equipment lamp
    draws 5.001A HEAD.1
    draws 0A HEAD.2
  model Night battery lamp

  """

test "a path of no length gives its size to a wire, unless the wire needs more" with scenarios {
  expect_printout([hinge], "hinge")
}

test "a size that's too weak is refused, even if a thinner gauge would do" with scenarios {
  design = hinge.replace("15A\n", "15A\ngauge 2.5mm2 5A\n").replace("size 0.5mm2", "size 2.5mm2")
  expect_refusal(
    [design],
    "model Night: the 12V wire between POWER.1 and HEAD.1 carries 5.001A, and no gauge is rated for that at or above its path's size of 2.5mm2",
  )
}
