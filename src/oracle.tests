// Random designs, and a slow, plain way to wire them. It calls none of the program's code.
import random

pub data Point { parent: Int, length: Int, slack: Int }

// A connector. A cavity with no signal is a spare.
pub data Socket { point: Int, signals: List<Int?> }

// Currents are in milliamps, and areas in thousandths of a square millimeter.
pub data Contact { name: Text, point: Int, signal: Int, draws: Int, is_supply: Bool }
pub data TableRow { area: Int, rating: Int }

// The items of equipment come in pairs to choose from. A model lists its items' positions.
pub data Sample {
  table_rows: List<TableRow> = [],
  points: List<Point> = [],
  pin_slack: Int,
  splice_slack: Int,
  sockets: List<Socket> = [],
  items: List<List<Contact>> = [],
  models: List<List<Int>> = [],
  optional_pins: Set<Text> = Set(),
  terse_items: Set<Int> = Set(),  // These leave out `draws 0A` for a pin that they supply.
}

// Writes 1250 as 1.25, and 3000 as 3.
pub fn decimal(thousandths: Int) -> Text {
  var text = "{thousandths / 1000}.{(thousandths % 1000).zero_pad(3)}"
  while text.ends_with("0") { _ = text.pop() }
  text.trim_suffix(".")
}

// Lengths are often 0, so that some wires have none.
fn random_length(edit rng: random.Rng, limit: Int) -> Int {
  if rng.below(8) == 0 { 0 } else { rng.below(limit) }
}

pub fn random_sample(seed: u64) -> Sample {
  var rng = random.new(seed)
  var sample = Sample {
    pin_slack: random_length(edit rng, 20),
    splice_slack: random_length(edit rng, 20),
  }

  // Currents go in steps, so that a load is often at a rating, or a milliamp to either side of it.
  step = [1, 50, 333, 1000, 12_345][rng.below(5)]
  for (size, steps) in [(3, 9), (1, 2), (4, 14), (2, 5)] {
    sample.table_rows.push(TableRow {
      area: size * 1000 - rng.below(1000),
      rating: steps * step + rng.below(3) - 1,
    })
  }

  // A thicker wire needn't be rated higher.
  sample.table_rows.push(TableRow { area: 10_000, rating: rng.below(17) * step })
  rng.shuffle(edit sample.table_rows)

  for point in 0..2 + rng.below(9) {
    sample.points.push(Point {
      parent: rng.below(max(point, 1)),
      length: random_length(edit rng, 900),
      slack: rng.below(3) * 7,
    })
  }

  for _ in 0..1 + rng.below(8) { sample.add_socket(edit rng, step) }

  for _ in 0..1 + rng.below(5) {
    var items = List<Int>()
    for pair in 0..sample.items.size / 2 {
      if pair == 0 or rng.below(6) > 0 { items.push(2 * pair + rng.below(2)) }
    }

    rng.shuffle(edit items)
    sample.models.push(items)
  }

  // Most pins are optional, since a sample often has one that's alone on its signal.
  for contact in sample.items.flat_map(item => item) {
    if rng.below(3) > 0 { sample.optional_pins.add(contact.name) }
  }

  // In most samples, an item is terse only if it may be.
  is_careless = rng.below(6) == 0
  for item in 0..sample.items.size {
    may_be_terse =
      not sample.models.any(items => items.has(item) and sample.needs_zero_draw(item, items))
    if rng.below(2) == 0 and (may_be_terse or is_careless) { sample.terse_items.add(item) }
  }

  sample
}

// Adds a connector, with a new pair of items or as one more plug of an earlier pair.
fn Sample.add_socket(edit self, edit rng: random.Rng, step: Int) {
  var pair = @items.size / 2
  if pair > 0 and rng.below(4) == 0 { pair = rng.below(pair) } else { @items.grow_by(2, []) }

  point = rng.below(@points.size)
  var signals = List<Int?>()
  for _ in 0..1 + rng.below(3) { signals.push(rng.below(3)) }
  if rng.below(3) == 0 { signals.insert(rng.below(signals.size + 1), none) }

  for cavity, carried in signals {
    signal = carried else continue
    is_supply = @sockets.is_empty() or rng.below(3) == 0
    first = Contact {
      name: "C{@sockets.size}.{cavity}",
      point,
      signal,
      draws: rng.below(4) * step,
      is_supply,
    }

    second = Contact {
      ..first,
      draws: rng.below(3) * step,
      is_supply: is_supply or rng.below(4) == 0,
    }

    @items[2 * pair].push(first)
    @items[2 * pair + 1].push(second)
  }

  @sockets.push(Socket { point, signals })
}

pub const colors: List<Text> = ["red", "黑", "green,\"yellow\""]

pub fn Sample.design_file(self) -> Text {
  var text = "slack pin {@pin_slack}mm\nslack splice {@splice_slack}mm\n"
  for row in @table_rows {
    text.add("gauge {decimal(row.area)}mm2 {decimal(row.rating)}A\n")
  }

  for signal, color in colors { text.add("signal N{signal} {color}\n") }
  for at, point in @points {
    if at > 0 {
      text.add("path P{point.parent} P{at} {point.length}mm slack {point.slack}mm\n")
    }
  }

  for at, socket in @sockets {
    text.add("connector C{at} at P{socket.point} housing X{at}\n")
    for cavity, signal in socket.signals {
      mark = if @optional_pins.has("C{at}.{cavity}") { " optional" } else { "" }
      text.add("pin {cavity} {signal_name(signal)}{mark}\n")
    }
  }

  for at, item in @items {
    text.add("equipment E{at}\n")
    for contact in item {
      if contact.draws > 0 or not contact.is_supply or not @terse_items.has(at) {
        text.add("draws {decimal(contact.draws)}A {contact.name}\n")
      }

      if contact.is_supply { text.add("supplies {contact.name}\n") }
    }
  }

  standard = @models[0].filter(item => item % 2 == 0 and @models.all(items => items.has(item)))
  for at, items in @models {
    options = items.filter(item => not standard.has(item))
    text.add("model M{at} {options.map(item => "E{item}").join(" ")}\n")

    // Standard equipment is for the models before its line too.
    if at == 0 {
      for item in standard { text.add("standard E{item}\n") }
    }
  }

  text
}

fn signal_name(signal: Int?) -> Text { signal.map(number => "N{number}") else "" }

// The connector, housing, point, name and signal of each cavity that the model has, in order.
pub fn Sample.cavities_of(self, model: Int) -> List<List<Text>> {
  var rows = List<List<Text>>()
  for at, socket in @sockets {
    if not @contacts_of(model).any(contact => contact.name.starts_with("C{at}.")) { continue }

    for cavity, signal in socket.signals {
      rows.push(["C{at}", "X{at}", "P{socket.point}", "{cavity}", signal_name(signal)])
    }
  }

  rows
}

pub fn Sample.contacts_of(self, model: Int) -> List<Contact> {
  @models[model].flat_map(item => @items[item])
}

// The item draws 0A on a pin that it supplies, and another of `items` supplies that signal too.
fn Sample.needs_zero_draw(self, item: Int, items: [Int]) -> Bool {
  others = items.filter(other => other != item).flat_map(other => @items[other])
  @items[item].any(
    pin => pin.is_supply
      and pin.draws == 0
      and others.any(other => other.is_supply and other.signal == pin.signal)
  )
}

// The first model that would join two items' supplies without saying what one of them takes.
pub fn Sample.first_with_unstated_draw(self) -> Int? {
  @models.find_where(
    items => items.any(item => @terse_items.has(item) and @needs_zero_draw(item, items))
  )
}

// The points from `a` to `b`, including both.
fn Sample.way(self, a: Int, b: Int) -> List<Int> {
  if a == b { return [a] }

  if a > b { [a] + @way(@points[a].parent, b) } else { @way(a, @points[b].parent) + [b] }
}

// A signal branches where three of its pins are reached by different first steps. A pin that's at
// the point itself is a step of its own.
fn Sample.is_branch(self, point: Int, pins: [Contact]) -> Bool {
  Set.of(pins.map(pin => if pin.point == point {
    pin.name
  } else {
    "{@way(point, pin.point)[1]}"
  })).size >= 3
}

// `ends` is in order. A splice is named by its signal and its point, as in N0@P3.
pub data Cut {
  ends: List<Text>,
  signal: Text,
  color: Text,
  length: Int,
  path: Int,
  slack: Int,
  area: Text,
}

// Returns the model's wires with their loads, or none if it can't be built.
pub fn Sample.wires_of(self, model: Int) -> Map<Cut, Int>? {
  var cuts = Map<Cut, Int>()
  for signal in 0..3 {
    pins = @contacts_of(model).filter(contact => contact.signal == signal)
    if pins.any(pin => pin.draws > 0) and not pins.any(pin => pin.is_supply) { return none }
    if pins.size == 1 and not @optional_pins.has(pins[0].name) { return none }

    var ends = copy pins
    for point in 0..@points.size {
      if @is_branch(point, pins) {
        ends.push(Contact { name: "N{signal}@P{point}", point, signal, draws: 0, is_supply: false })
      }
    }

    // Two ends are wired together if no other splice is on the way between them.
    var links = List<(Int, Int)>()
    for b in 0..ends.size {
      for a in 0..b {
        way = @way(ends[a].point, ends[b].point)
        if not ends[pins.size..].any(
          splice => splice != ends[a] and splice != ends[b] and way.has(splice.point)
        ) {
          links.push((a, b))
        }
      }
    }

    for (a, b) in links {
      way = @way(ends[a].point, ends[b].point)
      var path = 0
      var slack = [a, b].sum(end => if end < pins.size { @pin_slack } else { @splice_slack })
      for step in 1..way.size {
        point = @points[max(way[step - 1], way[step])]
        path += point.length
        slack += point.slack
      }

      length = path + slack
      if length == 0 { return none }

      others = links.filter(link => link != (a, b))
      near = reached(a, others).map(end => ends[end])
      far = reached(b, others).map(end => ends[end])
      load = max(fed(near, far), fed(far, near))
      area = decimal(try @table_rows.filter(row => row.rating >= load).map(row => row.area).min())
      names: List<Text> = [ends[a].name, ends[b].name]
      cuts[
        Cut {
          ends: names.sorted(),
          signal: "N{signal}",
          color: colors[signal],
          length,
          path,
          slack,
          area,
        }
      ] = load
    }
  }

  cuts
}

fn reached(start: Int, links: [(Int, Int)]) -> List<Int> {
  var found = Set.of([start])
  for _ in links {
    for (a, b) in links {
      if found.has(a) or found.has(b) { found.extend([a, b]) }
    }
  }

  found.keys()
}

fn fed(from: [Contact], to: [Contact]) -> Int {
  if from.any(end => end.is_supply) { to.sum(end => end.draws) } else { 0 }
}
