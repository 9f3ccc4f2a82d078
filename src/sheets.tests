import tasks
import ./oracle { Cut, Sample, decimal }
import ./samples { design_of }
import ./statements { Mistake }
import ./wiring { Fault }

// The controller has an output for a horn, which this model doesn't have.
const hornless = """
  gauge 0.5mm2 8A
  slack pin 25mm
  slack splice 10mm
  path deck stem 300mm
  signal HORN blue
  signal DATA green
  connector CTRL at deck housing A
    pin 1 HORN optional
    pin 2 DATA
  connector LCD at stem housing B
    pin 1
    pin 2 DATA
  equipment controller
    supplies CTRL.1 CTRL.2
  equipment display
    draws 0A LCD.2
  model M controller display

  """

const fused_example: [u8] = embed "../example/fused.txt"

fn rows_of(title: Str, more: Str = "") -> List<Text> {
  design = design_of("{hornless}{more}\n")
  sheets = for_harness(design, harness.plan(design)[0])
  sheet = sheets.first_where(each => each.title == title) else panic("there's such a sheet")
  sheet.rows.map(row => row.join("|"))
}

test "a spare cavity, and one with nothing to join, are charted as empty" {
  expect rows_of("Pin chart") == [
    "CTRL|A|deck|1|HORN|empty|||",
    "CTRL|A|deck|2|DATA|W1|green|0.5|LCD.2",
    "LCD|B|stem|1||empty|||",
    "LCD|B|stem|2|DATA|W1|green|0.5|CTRL.2",
  ]
}

test "an empty cavity isn't probed, and one signal has nothing to short to" {
  expect rows_of("Continuity tests") == ["T1|DATA|CTRL.2|LCD.2|closed"]
}

test "a fused line brings a last column, which is blank until a model has that fuse" {
  wire = "W1|DATA|green|0.5|350|CTRL.2|LCD.2|300|50|0"
  item = "equipment guarded\nsupplies CTRL.1 CTRL.2\nfused 2.5A CTRL.2"
  expect rows_of("Cutting list") == [wire]
  expect rows_of("Cutting list", item) == ["{wire}|"]
  expect rows_of("Cutting list", "{item}\nmodel N guarded display") == ["{wire}|2.5"]
}

fn number(cell: Str) -> Int { cell.to_int() else panic("a length is a whole number") }

fn fuse_place(row: [Text]) -> Text { "{row[1]}:{row[2]}>{row[3]}" }

// Reads the wires back from a harness's sheets, as the factory would, with their currents.
fn wires_on(cutting: Sheet, splices: Sheet, fuses: Sheet?) -> Map<Cut, List<Text>> {
  var places = Map.of(splices.rows, row => (row[0], "{row[1]}@{row[2]}"))
  if fuses is some(sheet) {
    for row in sheet.rows { places[row[0]] = "{fuse_place(row)}={row[4]}" }
  }

  Map.of(cutting.rows, row => {
    ends = row[5..7].map(end => places.get(end) else end).sorted()
    cut = Cut {
      ends,
      signal: row[1],
      color: row[2],
      area: row[3],
      length: number(row[4]),
      path: number(row[7]),
      slack: number(row[8]),
    }

    (cut, copy row[9..])
  })
}

fn expect_sheets_agree(cutting: Sheet, splices: Sheet, pins: Sheet) {
  for row in splices.rows {
    expect row[3]
      == cutting.rows.filter(wire => wire[5..7].has(row[0])).map(wire => wire[0]).join(" ")
  }

  for row in pins.rows {
    name = "{row[0]}.{row[3]}"
    wires = cutting.rows.filter(wire => wire[5..7].has(name))
    expect wires.size == if row[5] == "empty" { 0 } else { 1 }
    for wire in wires {
      expect row[4..]
        == [wire[1], wire[0], wire[2], wire[3], wire[if wire[5] == name { 6 } else { 5 }]]
    }
  }
}

fn expect_fuses_agree(cutting: Sheet, fuses: Sheet, sample: Sample) {
  listed = fuses.rows.map(row => fuse_place(row))
  expect listed == sample.inline_fuses.map(fuse => fuse.place()).filter(place => listed.has(place))
  expect is_numbered(fuses, "F")
  for row in fuses.rows {
    at = cutting.rows.find_where(wire => wire[6] == row[0]) else panic("a wire runs to each fuse")
    before = cutting.rows[at]
    after = cutting.rows[at + 1]
    expect after[5] == row[0] and after[9] == before[9]
    expect row[5..] == [before[9], "{before[0]} {after[0]}"]
  }
}

// The cutting list's last cells, for a wire that has these currents in its harness's models.
fn peak_cells(currents: [oracle.Currents], sample: Sample) -> List<Text> {
  peaks = [
    currents.map(each => each.load).max(),
    currents.filter_map(each => each.fuse_current).max(),
  ]
  peaks[..if sample.has_fuses() { 2 } else { 1 }].map(peak => peak.map(decimal) else "")
}

fn expect_complete_tests(checks: Sheet, contacts: [oracle.Contact]) {
  wired = contacts.group_by(contact => contact.signal).filter((_, pins) => pins.size > 1)
  var count = 0
  for signal, pins in wired {
    names = pins.map(pin => pin.name).sorted()
    var expected = names[1..].map(other => "{names[0]} {other} closed")
    if wired.size > 1 { expected.push("{names[0]} every pin not on N{signal} open") }

    expect checks.rows.filter(row => row[1] == "N{signal}").map(row => row[2..].join(" "))
      == expected
    count += expected.size
  }

  expect checks.rows.size == count
}

fn is_numbered(sheet: Sheet, prefix: Str) -> Bool {
  sheet.rows.map(row => row[0]) == List.filled_by(sheet.rows.size, at => "{prefix}{at + 1}")
}

// The summary's rows, from the plain wiring alone.
fn plain_summary(sample: Sample, wirings: [Map<Cut, oracle.Currents>]) -> List<List<Text>> {
  var bundles = List<(Set<Cut>, Set<Text>)>(), rows = List<List<Text>>()
  for model, wires in wirings {
    cuts = wires.keys()
    connectors = Set.of(sample.cavities_of(model).map(row => row[0]))
    bundle = (Set.of(cuts), connectors)
    if bundles.find(bundle) is some(at) {
      rows[at][5].add(" M{model}")
      continue
    }

    splices = Set.of(cuts.flat_map(cut => cut.ends).filter(end => end.has('@')))
    total = cuts.sum(cut => cut.length)
    bundles.push(bundle)
    rows.push([
      "H{bundles.size}",
      "{connectors.size}",
      "{splices.size}",
      "{cuts.size}",
      "{total}",
      "M{model}",
    ])
  }

  rows
}

type Verdict = unstated_draw | unbuildable(Fault) | planned(List<Group>)

// Expects the program to do as the oracle does, and returns what that was.
fn compare_with_oracle(sample: Sample) -> Verdict {
  if sample.first_with_unstated_draw() is some(model) {
    expect design_of(sample.design_file()) fails Mistake { message }
      and message.contains(" M{model} has more than one item that supplies ")
    return :unstated_draw
  }

  design = design_of(sample.design_file())
  expected = List.filled_by(sample.models.size, model => sample.wires_of(model))
  groups = harness.plan(design) catch refusal {
    expect expected.find_where(wires => wires is none) == refusal.model
    return :unbuildable(refusal.fault)
  }

  var seen = List<(Set<Cut>, List<Text>)>()
  for group in groups {
    var sheets = for_harness(design, group)
    fuses: Sheet? = if sample.has_fuses() { sheets.remove(2) } else { none }
    [cutting, splices, pins, checks] = sheets else panic("there are four other sheets")
    printed = wires_on(cutting, splices, fuses)
    pin_names = pins.rows.map(row => "{row[0]}.{row[3]}")
    var currents = Map<Cut, List<oracle.Currents>>()
    for model in group.models {
      wires = expected[model] else panic("this model should have been refused")
      expect wires.size == cutting.rows.size and Set.of(wires.keys()) == Set.of(printed.keys())
      expect pins.rows.map(row => copy row[..5]) == sample.cavities_of(model)
      expect_complete_tests(checks, sample.contacts_of(model))
      for cut, each in wires { currents.get_or_insert(cut, []).push(each) }
    }

    expect currents.all((cut, each) => printed[cut] == peak_cells(each, sample))
    expect is_numbered(cutting, "W") and is_numbered(splices, "S") and is_numbered(checks, "T")
    expect_sheets_agree(cutting, splices, pins)
    if fuses is some(sheet) { expect_fuses_agree(cutting, sheet, sample) }
    bundle = (Set.of(printed.keys()), pin_names)
    expect not seen.has(bundle)
    seen.push(bundle)
  }

  wirings = expected.map(wires => wires else panic("this design should have been refused"))
  expect summary(design, groups).rows == plain_summary(sample, wirings)
  :planned(groups)
}

test "the sheets for random designs match a plain way of wiring them" {
  set_time_limit(120s)
  var refused = 0, shared = 0, distinct = 0, unstated = 0
  for seed in 0..2000 {
    sample = oracle.random_sample(u64(seed))
    verdict = compare_with_oracle(sample)
    if verdict is :unstated_draw { unstated += 1 }
    if verdict is :planned(groups) {
      if groups.size < sample.models.size { shared += 1 }
      if groups.size > 1 { distinct += 1 }
    } else {
      refused += 1
    }
  }

  // Otherwise the samples would leave out one of the outcomes.
  expect refused > 200 and shared > 200 and distinct > 200 and unstated > 50
}

// Says why a sample was refused, or else whether it has an in-line fuse in a shared harness.
fn fuse_case_of(verdict: Verdict) -> Text {
  match verdict {
    :unbuildable(:unfused(_)) => "unfused"
    :unbuildable(:fuse_overloaded(_, _, _)) => "fuse overloaded"
    :unbuildable(:no_rating(_, _)) => "no rating"
    :unbuildable(:unprotected(_, _, _)) => "unprotected"
    :unbuildable(_) | :unstated_draw => "other refusal"
    :planned(groups) => {
      fused = groups.filter(
        group => group.harness.nets.any(net => net.any(wire => wire.fuse_rating is not none))
      )
      if fused.is_empty() { return "no in-line fuse" }

      if fused.any(group => group.models.size > 1) { "shared" } else { "not shared" }
    }
  }
}

test "the sheets for random designs with fuses match the plain way too" {
  set_time_limit(120s)
  var counts = Map<Text, Int>()
  for seed in 0..2000 {
    counts.increment(fuse_case_of(compare_with_oracle(oracle.fused_sample(u64(seed)))))
  }

  // Otherwise the samples would leave out one of the outcomes.
  expect counts.size == 8 and counts.all((_, count) => count > 20)
}

test "the sheets for random designs with sizes match the plain way too" {
  set_time_limit(120s)
  for seed in 0..2000 {
    _ = compare_with_oracle(oracle.mixed_sample(u64(seed)).with_sizes(u64(seed)))
  }
}

// Changes one byte of a design, or cuts it off there. A cut line is only read if it's ended.
test "a damaged design is refused or wired, with no crash or hang" (position: u16, byte: u8?) {
  var contents = copy each(hornless.bytes, fused_example)
  index = Int(position) % contents.size
  if byte is some(new) { contents[index] = new } else { contents.truncate(index) }
  contents.extend(each("", "\n"))

  _ = tasks.isolated(limits: tasks.Limits { cpu: :total(1s), memory: 1 << 28 }, () => {
    design = design_of(contents) catch _ { return 0 }
    groups = harness.plan(design) catch _ { return 0 }
    groups.sum(group => for_harness(design, group).size)
  })
}
