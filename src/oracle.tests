// Random designs, and a slow, plain way to wire them. It calls none of the program's code.
import random

pub data Point { parent: Int, length: Int, slack: Int }
pub data Contact { name: Text, point: Int, signal: Int, draws: Int, is_supply: Bool }

// Each connector has two items of equipment to choose from. A model lists its items' positions.
pub data Sample {
  points: List<Point> = [],
  pin_slack: Int,
  splice_slack: Int,
  items: List<List<Contact>> = [],
  models: List<List<Int>> = [],
}

// The area in mm2 and the rating in amps, out of order.
const table_rows = [(3, 9), (1, 2), (4, 14), (2, 5)]

pub fn random_sample(seed: u64) -> Sample {
  var rng = random.new(seed)
  var sample = Sample { pin_slack: rng.below(20), splice_slack: rng.below(20) }
  for point in 0..2 + rng.below(9) {
    sample.points.push(Point {
      parent: rng.below(max(point, 1)),
      length: rng.below(900),
      slack: rng.below(3) * 7,
    })
  }

  connector_count = 1 + rng.below(8)
  for connector in 0..connector_count {
    point = rng.below(sample.points.size)
    var first = List<Contact>(), second = List<Contact>()
    for cavity in 0..1 + rng.below(3) {
      name = "C{connector}.{cavity}"
      signal = rng.below(3)
      is_supply = connector == 0 or rng.below(3) == 0
      first.push(Contact { name, point, signal, draws: rng.below(4), is_supply })
      second.push(Contact {
        name,
        point,
        signal,
        draws: rng.below(3),
        is_supply: is_supply or rng.below(4) == 0,
      })
    }

    sample.items.push(first)
    sample.items.push(second)
  }

  for _ in 0..1 + rng.below(5) {
    var items = List<Int>()
    for connector in 0..connector_count {
      if connector == 0 or rng.below(6) > 0 { items.push(2 * connector + rng.below(2)) }
    }

    rng.shuffle(edit items)
    sample.models.push(items)
  }

  sample
}

pub fn Sample.design_file(self) -> Text {
  var text = "slack pin {@pin_slack}mm\nslack splice {@splice_slack}mm\n"
  for (area, rating) in table_rows { text.add("gauge {area}mm2 {rating}A\n") }
  for signal in 0..3 { text.add("signal N{signal} color{signal}\n") }
  for at, point in @points {
    if at > 0 {
      text.add("path P{point.parent} P{at} {point.length}mm slack {point.slack}mm\n")
    }
  }

  for at, item in @items {
    if at % 2 == 0 {
      text.add("connector C{at / 2} at P{item[0].point} housing X\n")
      for cavity, contact in item { text.add("pin {cavity} N{contact.signal}\n") }
    }

    text.add("equipment E{at}\n")
    for contact in item {
      text.add("draws {contact.draws}A {contact.name}\n")
      if contact.is_supply { text.add("supplies {contact.name}\n") }
    }
  }

  for at, items in @models {
    text.add("model M{at} {items.map(item => "E{item}").join(" ")}\n")
  }

  text
}

pub fn Sample.contacts_of(self, model: Int) -> List<Contact> {
  @models[model].flat_map(item => @items[item])
}

// The points from `a` to `b`, including both.
fn Sample.way(self, a: Int, b: Int) -> List<Int> {
  if a == b { return [a] }

  if a > b { [a] + @way(@points[a].parent, b) } else { @way(a, @points[b].parent) + [b] }
}

// A signal branches where three of its pins are reached by different first steps. A pin that's at
// the point itself is a step of its own.
fn Sample.is_branch(self, point: Int, pins: [Contact]) -> Bool {
  Set.of(pins.map(pin => if pin.point == point {
    pin.name
  } else {
    "{@way(point, pin.point)[1]}"
  })).size >= 3
}

// `ends` is in order. A splice is named by its signal and its point, as in N0@P3.
pub data Cut { ends: List<Text>, signal: Text, length: Int, area: Int }

// Returns the model's wires with their loads in amps, or none if it can't be built.
pub fn Sample.wires_of(self, model: Int) -> Map<Cut, Int>? {
  var cuts = Map<Cut, Int>()
  for signal in 0..3 {
    pins = @contacts_of(model).filter(contact => contact.signal == signal)
    if pins.any(pin => pin.draws > 0) and not pins.any(pin => pin.is_supply) { return none }

    var ends = copy pins
    for point in 0..@points.size {
      if @is_branch(point, pins) {
        ends.push(Contact { name: "N{signal}@P{point}", point, signal, draws: 0, is_supply: false })
      }
    }

    // Two ends are wired together if no other splice is on the way between them.
    var links = List<(Int, Int)>()
    for b in 0..ends.size {
      for a in 0..b {
        way = @way(ends[a].point, ends[b].point)
        if not ends[pins.size..].any(
          splice => splice != ends[a] and splice != ends[b] and way.has(splice.point)
        ) {
          links.push((a, b))
        }
      }
    }

    for (a, b) in links {
      way = @way(ends[a].point, ends[b].point)
      var length = [a, b].sum(end => if end < pins.size { @pin_slack } else { @splice_slack })
      for step in 1..way.size {
        path = @points[max(way[step - 1], way[step])]
        length += path.length + path.slack
      }

      if length == 0 { return none }

      others = links.filter(link => link != (a, b))
      near = reached(a, others).map(end => ends[end])
      far = reached(b, others).map(end => ends[end])
      load = max(fed(near, far), fed(far, near))
      area = try table_rows.filter(row => row.1 >= load).map(row => row.0).min()
      names: List<Text> = [ends[a].name, ends[b].name]
      cuts[Cut { ends: names.sorted(), signal: "N{signal}", length, area }] = load
    }
  }

  cuts
}

fn reached(start: Int, links: [(Int, Int)]) -> List<Int> {
  var found = Set.of([start])
  for _ in links {
    for (a, b) in links {
      if found.has(a) or found.has(b) { found.extend([a, b]) }
    }
  }

  found.keys()
}

fn fed(from: [Contact], to: [Contact]) -> Int {
  if from.any(end => end.is_supply) { to.sum(end => end.draws) } else { 0 }
}
