// The sheets for the factory, as rows of text.
import ./design { Design }
import ./harness { Group }
import ./routing { End, Pin }
import ./units
import ./wiring { Currents, Wire }

pub type Column = words(Text) | number(Text)

pub fn Column.title(self) -> Str {
  match self {
    :words(title) | :number(title) => title
  }
}

pub data Sheet { title: Text, columns: List<Column>, rows: List<List<Text>> }

pub fn harness_name(position: Size) -> Text { "H{position + 1}" }

pub fn model_names(design: Design, group: Group) -> Text {
  group.models.map(model => design.models[model].name).join(" ")
}

data LabeledWire { name: Text, wire: Wire, currents: Currents }

// The names of a harness's wires, splices and in-line fuses, which all of its sheets share.
data Labels {
  wires: List<LabeledWire> = [],
  splices: Map<End, Text> = Map(),
  inline_fuses: Map<End, Text> = Map(),
}

spec fn all_wires(group: Group) -> [Wire] { group.harness.nets.flat_map(net => net) }

// A splice's or a fuse's name gives its position, so no two are the same. That would join their
// signals.
spec fn are_numbered(names: Map<End, Text>) -> Bool {
  every at, entry in names.entry_list() {
    entry.value.size > 0 and parsed_int(entry.value.bytes[1..]) == at + 1
  }
}

fn Labels.new(design: Design, group: Group) -> Labels {
  claim result.wires.map(each => each.wire) == all_wires(group)
  claim are_numbered(result.splices) and are_numbered(result.inline_fuses)

  var labels = Labels {}, fitted_fuses = Set<End>()
  for signal, wires in group.harness.nets {
    for at, wire in wires {
      invariant labels.wires.map(each => each.wire)
        == group.harness.nets[..signal].flat_map(net => net) + wires[..at]

      name = "W{labels.wires.size + 1}"
      labels.wires.push(LabeledWire { name, wire, currents: group.currents[signal][at] })
      if wire.fuse_rating is not none { fitted_fuses.add(wire.to) }
      for end in [wire.from, wire.to] {
        if end.joint is :splice and not labels.splices.has(end) {
          labels.splices[end] = "S{labels.splices.size + 1}"
        }
      }
    }
  }

  for fuse in design.inline_fuses {
    if fitted_fuses.swap_remove(fuse) {
      labels.inline_fuses[fuse] = "F{labels.inline_fuses.size + 1}"
    }
  }

  labels
}

fn Labels.end_name(self, design: Design, end: End) -> Text {
  match end.joint {
    :pin(pin) => design.pin_name(pin)
    :splice => @splices[end]
    :fuse(_) => @inline_fuses[end]
  }
}

spec fn sums_up(row: [Text], group: Group) -> Bool {
  opaque
  row is [_, connectors, _, wires, total, _]
    and parsed_int(connectors) == group.harness.connectors.size
    and parsed_int(wires) == all_wires(group).size
    and parsed_int(total) == all_wires(group).sum(wire => wire.length)
}

// Lists the distinct harnesses, and the models that take each.
pub fn summary(design: Design, groups: [Group]) -> Sheet {
  claim result.rows.size == groups.size
    and every at, group in groups { sums_up(result.rows[at], group) }

  var rows = List<List<Text>>()
  for position, group in groups {
    labels = Labels.new(design, group)
    rows.push([
      harness_name(position),
      "{group.harness.connectors.size}",
      "{labels.splices.size}",
      "{labels.wires.size}",
      "{labels.wires.sum(each => each.wire.length)}",
      model_names(design, group),
    ])
  }

  columns: List<Column> = [
    :words("Harness"),
    :number("Connectors"),
    :number("Splices"),
    :number("Wires"),
    :number("Total mm"),
    :words("Models"),
  ]
  Sheet { title: "Harnesses", columns, rows }
}

// The cutting list has one row for each wire, with its thickness, its length and its two ends.
spec fn lists_wires(sheet: Sheet, wires: [Wire], design: Design, labels: Labels) -> Bool {
  sheet.rows.size == wires.size
    and every at, wire in wires { shows_wire(sheet.rows[at], wire, design, labels) }
}

spec fn shows_wire(row: [Text], wire: Wire, design: Design, labels: Labels) -> Bool {
  opaque
  row is [_, _, _, area, length, from, to, ..]
    and area == units.show(wire.gauge.area)
    and parsed_int(length) == wire.length
    and names_end(from, wire.from, design, labels)
    and names_end(to, wire.to, design, labels)
}

spec fn names_end(cell: Str, end: End, design: Design, labels: Labels) -> Bool {
  match end.joint {
    :pin(pin) => cell == design.pin_name(pin)
    :splice => labels.splices.get(end) is some(name) and cell == name
    :fuse(_) => labels.inline_fuses.get(end) is some(name) and cell == name
  }
}

// Returns the sheets that it takes to build and test one harness.
pub fn for_harness(design: Design, group: Group) -> List<Sheet> {
  claim result is [cutting, ..]
    and lists_wires(cutting, all_wires(group), design, Labels.new(design, group))

  labels = Labels.new(design, group)
  var sheets: List<Sheet> = [cutting_list(design, labels), splice_list(design, labels)]
  if design.has_fuses { sheets.push(fuse_list(design, labels)) }
  sheets.push(pin_chart(design, group, labels))
  sheets.push(continuity_tests(design, group))
  sheets
}

fn cutting_list(design: Design, labels: Labels) -> Sheet {
  claim lists_wires(result, labels.wires.map(each => each.wire), design, labels)

  var rows = List<List<Text>>()
  for LabeledWire { name, wire, currents } in labels.wires {
    signal = design.signals[wire.from.signal]
    var row: List<Text> = [
      name,
      signal.name,
      signal.color,
      units.show(wire.gauge.area),
      "{wire.length}",
      labels.end_name(design, wire.from),
      labels.end_name(design, wire.to),
      "{wire.length - wire.slack}",
      "{wire.slack}",
      units.show(currents.load),
    ]
    if design.has_fuses { row.push(currents.fuse_current.map(units.show) else "") }
    rows.push(row)
  }

  var columns: List<Column> = [
    :words("Wire"),
    :words("Signal"),
    :words("Color"),
    :number("Size mm2"),
    :number("Cut mm"),
    :words("From"),
    :words("To"),
    :number("Path mm"),
    :number("Slack mm"),
    :number("Load A"),
  ]
  if design.has_fuses { columns.push(:number("Fuse A")) }
  Sheet { title: "Cutting list", columns, rows }
}

fn splice_list(design: Design, labels: Labels) -> Sheet {
  var wires_at = Map<End, List<Text>>()
  for LabeledWire { name, wire, .. } in labels.wires {
    for end in [wire.from, wire.to] { wires_at.get_or_insert(end, []).push(name) }
  }

  var rows = List<List<Text>>()
  for end, name in labels.splices {
    rows.push([
      name,
      design.signals[end.signal].name,
      design.point_names[end.point],
      wires_at[end].join(" "),
    ])
  }

  columns: List<Column> = [:words("Splice"), :words("Signal"), :words("At"), :words("Wires")]
  Sheet { title: "Splices", columns, rows }
}

fn fuse_list(design: Design, labels: Labels) -> Sheet {
  var rows_by_fuse = Map<End, List<Text>>()
  for position, LabeledWire { name, wire, currents } in labels.wires {
    :fuse(toward) = wire.to.joint else continue
    rating = wire.fuse_rating else panic("a wire that runs to a fuse has its rating")

    // A split wire's pieces are in order, so the next one runs from this fuse.
    rows_by_fuse[wire.to] = [
      labels.inline_fuses[wire.to],
      design.signals[wire.to.signal].name,
      design.point_names[wire.to.point],
      design.point_names[toward],
      units.show(rating),
      units.show(currents.load),
      "{name} {labels.wires[position + 1].name}",
    ]
  }

  columns: List<Column> = [
    :words("Fuse"),
    :words("Signal"),
    :words("At"),
    :words("Toward"),
    :number("Rating A"),
    :number("Load A"),
    :words("Wires"),
  ]
  Sheet { title: "Fuses", columns, rows: labels.inline_fuses.map((fuse, _) => rows_by_fuse[fuse]) }
}

// Has a row for every cavity, so that whoever fills a housing can see which ones stay empty.
fn pin_chart(design: Design, group: Group, labels: Labels) -> Sheet {
  var wire_cells = Map<Pin, List<Text>>()
  for LabeledWire { name, wire, .. } in labels.wires {
    for (near, far) in [(wire.from, wire.to), (wire.to, wire.from)] {
      :pin(pin) = near.joint else continue
      color = design.signals[near.signal].color
      wire_cells[pin] = [name, color, units.show(wire.gauge.area), labels.end_name(design, far)]
    }
  }

  empty_cells: List<Text> = ["empty", "", "", ""]
  var rows = List<List<Text>>()
  for position in group.harness.connectors {
    connector = design.connectors[position]
    for index, cavity in connector.cavities {
      signal = cavity.signal.map(each => design.signals[each].name) else ""
      var row: List<Text> = [
        connector.name,
        connector.housing,
        design.point_names[connector.point],
        cavity.name,
        signal,
      ]
      row.extend(wire_cells.get(Pin { connector: position, cavity: index }) else empty_cells)
      rows.push(row)
    }
  }

  columns: List<Column> = [
    :words("Connector"),
    :words("Housing"),
    :words("At"),
    :words("Pin"),
    :words("Signal"),
    :words("Wire"),
    :words("Color"),
    :number("Size mm2"),
    :words("Goes to"),
  ]
  Sheet { title: "Pin chart", columns, rows }
}

// The tests come from the design's pins and not from the wires, so they check the routing too. Once
// a signal's pins are known to be joined, one of them is enough to find a short.
fn continuity_tests(design: Design, group: Group) -> Sheet {
  var pins_on = List.filled(design.signals.size, List<Text>())
  for terminal in design.models[group.models[0]].terminals {
    if terminal.end.joint is :pin(pin) { pins_on[terminal.end.signal].push(design.pin_name(pin)) }
  }

  var checks = List<List<Text>>(), shorts = List<List<Text>>()
  for signal, pins in pins_on {
    // A lone pin's cavity is empty, so there's nothing to probe.
    if pins.size < 2 { continue }

    name = design.signals[signal].name
    for other in pins[1..] { checks.push([name, pins[0], other, "closed"]) }
    shorts.push([name, pins[0], "every pin not on {name}", "open"])
  }

  if shorts.size > 1 { checks.append(shorts) }

  var rows = List<List<Text>>()
  for cells in checks { rows.push(["T{rows.size + 1}"] + cells) }

  columns: List<Column> = [
    :words("Test"),
    :words("Signal"),
    :words("From"),
    :words("To"),
    :words("Expect"),
  ]
  Sheet { title: "Continuity tests", columns, rows }
}
