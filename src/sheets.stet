// The sheets for the factory, as rows of text.
import ./design { Design }
import ./harness { Group }
import ./routing { End }
import ./units
import ./wiring { Wire }

pub type Column = words(Text) | number(Text)

pub fn Column.title(self) -> Str {
  match self {
    :words(title) | :number(title) => title
  }
}

pub data Sheet { title: Text, columns: List<Column>, rows: List<List<Text>> }

pub fn harness_name(position: Size) -> Text { "H{position + 1}" }

pub fn model_names(design: Design, group: Group) -> Text {
  group.models.map(model => design.models[model].name).join(" ")
}

// The names of a harness's wires and splices, which all of its sheets share.
data Labels { wires: List<(Text, Wire)> = [], splices: Map<End, Text> = Map() }

fn Labels.new(group: Group) -> Labels {
  var labels = Labels {}
  for wires in group.harness.nets {
    for wire in wires {
      labels.wires.push(("W{labels.wires.size + 1}", wire))
      for end in [wire.from, wire.to] {
        if end.joint is :splice and not labels.splices.has(end) {
          labels.splices[end] = "S{labels.splices.size + 1}"
        }
      }
    }
  }

  labels
}

fn Labels.end_name(self, design: Design, end: End) -> Text {
  match end.joint {
    :pin(pin) => design.pin_name(pin)
    :splice => @splices[end]
  }
}

// Lists the distinct harnesses, and the models that take each.
pub fn summary(design: Design, groups: [Group]) -> Sheet {
  var rows = List<List<Text>>()
  for position, group in groups {
    labels = Labels.new(group)
    rows.push([
      harness_name(position),
      "{group.harness.connectors.size}",
      "{labels.splices.size}",
      "{labels.wires.size}",
      "{labels.wires.sum(((_, wire)) => wire.length)}",
      model_names(design, group),
    ])
  }

  columns: List<Column> = [
    :words("Harness"),
    :number("Connectors"),
    :number("Splices"),
    :number("Wires"),
    :number("Total mm"),
    :words("Models"),
  ]
  Sheet { title: "Harnesses", columns, rows }
}

// Returns the sheets that it takes to build and test one harness.
pub fn for_harness(design: Design, group: Group) -> List<Sheet> {
  labels = Labels.new(group)
  [cutting_list(design, group, labels)]
}

fn cutting_list(design: Design, group: Group, labels: Labels) -> Sheet {
  loads = group.loads.flat_map(net => net)
  var rows = List<List<Text>>()
  for position, (name, wire) in labels.wires {
    signal = design.signals[wire.from.signal]
    rows.push([
      name,
      signal.name,
      signal.color,
      units.show(wire.gauge.area),
      "{wire.length}",
      labels.end_name(design, wire.from),
      labels.end_name(design, wire.to),
      "{wire.length - wire.slack}",
      "{wire.slack}",
      units.show(loads[position]),
    ])
  }

  columns: List<Column> = [
    :words("Wire"),
    :words("Signal"),
    :words("Color"),
    :number("Size mm2"),
    :number("Cut mm"),
    :words("From"),
    :words("To"),
    :number("Path mm"),
    :number("Slack mm"),
    :number("Load A"),
  ]
  Sheet { title: "Cutting list", columns, rows }
}
