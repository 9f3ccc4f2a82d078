// Random designs, and a slow, plain way to wire them. It calls none of the program's code.
import random

pub data Point { parent: Int, length: Int, slack: Int, area: Int? = none }

// A connector. A cavity with no signal is a spare.
pub data Socket { point: Int, signals: List<Int?> }

// Currents are in milliamps, and areas in thousandths of a square millimeter.
pub data Contact {
  name: Text,
  point: Int,
  signal: Int,
  draws: Int,
  is_supply: Bool,
  own_fuse: Int? = none,
}

pub data TableRow { area: Int, rating: Int }
pub data RatingRow { rating: Int, carries: Int }
pub data InlineFuse { signal: Int, at: Int, toward: Int }

// The items of equipment come in pairs to choose from. A model lists its items' positions.
pub data Sample {
  table_rows: List<TableRow> = [],
  points: List<Point> = [],
  pin_slack: Int,
  splice_slack: Int,
  fuse_slack: Int = 0,
  rating_rows: List<RatingRow> = [],
  inline_fuses: List<InlineFuse> = [],
  sockets: List<Socket> = [],
  items: List<List<Contact>> = [],
  models: List<List<Int>> = [],
  optional_pins: Set<Text> = Set(),
  terse_items: Set<Int> = Set(),  // These leave out `draws 0A` for a pin that they supply.
}

// Writes 1250 as 1.25, and 3000 as 3.
pub fn decimal(thousandths: Int) -> Text {
  var text = "{thousandths / 1000}.{(thousandths % 1000).zero_pad(3)}"
  while text.ends_with("0") { _ = text.pop() }
  text.trim_suffix(".")
}

// Lengths are often 0, so that some wires have none.
fn random_length(edit rng: random.Rng, limit: Int) -> Int {
  if rng.below(8) == 0 { 0 } else { rng.below(limit) }
}

pub fn random_sample(seed: u64) -> Sample {
  var rng = random.new(seed)
  var sample = Sample {
    pin_slack: random_length(edit rng, 20),
    splice_slack: random_length(edit rng, 20),
  }

  // Currents go in steps, so that a load is often at a rating, or a milliamp to either side of it.
  step = [1, 50, 333, 1000, 12_345][rng.below(5)]
  for (size, steps) in [(3, 9), (1, 2), (4, 14), (2, 5)] {
    sample.table_rows.push(TableRow {
      area: size * 1000 - rng.below(1000),
      rating: steps * step + rng.below(3) - 1,
    })
  }

  // A thicker wire needn't be rated higher.
  sample.table_rows.push(TableRow { area: 10_000, rating: rng.below(17) * step })
  rng.shuffle(edit sample.table_rows)

  for point in 0..2 + rng.below(9) {
    sample.points.push(Point {
      parent: rng.below(max(point, 1)),
      length: random_length(edit rng, 900),
      slack: rng.below(3) * 7,
    })
  }

  for _ in 0..1 + rng.below(8) { sample.add_socket(edit rng, step) }

  for _ in 0..1 + rng.below(5) {
    var items = List<Int>()
    for pair in 0..sample.items.size / 2 {
      if pair == 0 or rng.below(6) > 0 { items.push(2 * pair + rng.below(2)) }
    }

    rng.shuffle(edit items)
    sample.models.push(items)
  }

  // Most pins are optional, since a sample often has one that's alone on its signal.
  for contact in sample.items.flat_map(item => item) {
    if rng.below(3) > 0 { sample.optional_pins.add(contact.name) }
  }

  // In most samples, an item is terse only if it may be.
  is_careless = rng.below(6) == 0
  for item in 0..sample.items.size {
    may_be_terse =
      not sample.models.any(items => items.has(item) and sample.needs_zero_draw(item, items))
    if rng.below(2) == 0 and (may_be_terse or is_careless) { sample.terse_items.add(item) }
  }

  sample
}

// The same design as `carelessly_fused_sample`'s, without the fuses that could never be fitted.
pub fn fused_sample(seed: u64) -> Sample {
  sample = carelessly_fused_sample(seed)
  Sample { ..sample, inline_fuses: sample.inline_fuses.filter(fuse => sample.could_fit(fuse)) }
}

// The same design as `random_sample`'s, with fuses of both kinds on some of its signals.
pub fn carelessly_fused_sample(seed: u64) -> Sample {
  var sample = random_sample(seed), rng = random.new(~seed)
  sample.fuse_slack = random_length(edit rng, 20)

  // Fuses go in steps of the smallest draw, so that a load is often at one's limit, or just beside
  // it.
  draws = sample.items.flat_map(item => item).map(contact => contact.draws)
  step = draws.filter(current => current > 0).min() else 1
  for steps in [1, 4, 7, 10, 13] {
    rating = (steps + 2) * step

    // A higher rating needn't carry more.
    carries = if rng.below(6) == 0 {
      rng.below(rating + 1)
    } else {
      steps * step + rng.below(3) - 1
    }

    if steps == 1 or rng.below(2) == 0 { sample.rating_rows.push(RatingRow { rating, carries }) }
  }

  sample.table_rows.push(TableRow { area: 20_000, rating: (20 + rng.below(100)) * step })
  for signal in 0..3 {
    if rng.below(3) > 0 { sample.add_fuses(edit rng, signal, step) }
  }

  rng.shuffle(edit sample.rating_rows)
  rng.shuffle(edit sample.inline_fuses)
  sample
}

// Every other sample has fuses.
pub fn mixed_sample(seed: u64) -> Sample {
  if seed % 2 == 0 { random_sample(seed) } else { fused_sample(seed) }
}

// The same design, with sizes on some of its paths.
pub fn Sample.with_sizes(self, seed: u64) -> Sample {
  var sample = self, rng = random.new(seed ^ (1 << 32))
  for point in 1..@points.size {
    if rng.below(3) == 0 {
      sample.points[point].area = @table_rows[rng.below(@table_rows.size)].area
    }
  }

  sample
}

fn Sample.add_fuses(edit self, edit rng: random.Rng, signal: Int, step: Int) {
  for edit item in @items {
    for edit contact in item {
      if contact.signal == signal and contact.is_supply and rng.below(40) > 0 {
        contact.own_fuse = (4 + rng.below(20)) * step + rng.below(3) - 1
      }
    }
  }

  for point in 1..@points.size {
    parent = @points[point].parent
    if rng.below(4) == 0 {
      @inline_fuses.push(InlineFuse { signal, at: point, toward: parent })
    }

    if rng.below(4) == 0 {
      @inline_fuses.push(InlineFuse { signal, at: parent, toward: point })
    }
  }
}

pub fn Sample.has_fuses(self) -> Bool {
  not @inline_fuses.is_empty()
    or @items.any(item => item.any(contact => contact.own_fuse is not none))
}

// Adds a connector, with a new pair of items or as one more plug of an earlier pair.
fn Sample.add_socket(edit self, edit rng: random.Rng, step: Int) {
  var pair = @items.size / 2
  if pair > 0 and rng.below(4) == 0 { pair = rng.below(pair) } else { @items.grow_by(2, []) }

  point = rng.below(@points.size)
  var signals = List<Int?>()
  for _ in 0..1 + rng.below(3) { signals.push(rng.below(3)) }
  if rng.below(3) == 0 { signals.insert(rng.below(signals.size + 1), none) }

  for cavity, carried in signals {
    signal = carried else continue
    is_supply = @sockets.is_empty() or rng.below(3) == 0
    first = Contact {
      name: "C{@sockets.size}.{cavity}",
      point,
      signal,
      draws: rng.below(4) * step,
      is_supply,
    }

    second = Contact {
      ..first,
      draws: rng.below(3) * step,
      is_supply: is_supply or rng.below(4) == 0,
    }

    @items[2 * pair].push(first)
    @items[2 * pair + 1].push(second)
  }

  @sockets.push(Socket { point, signals })
}

pub const colors: List<Text> = ["red", "黑", "green,\"yellow\""]

pub fn Sample.design_file(self) -> Text {
  var text = "slack pin {@pin_slack}mm\nslack splice {@splice_slack}mm\n"
  for row in @table_rows {
    text.add("gauge {decimal(row.area)}mm2 {decimal(row.rating)}A\n")
  }

  for signal, color in colors { text.add("signal N{signal} {color}\n") }
  for at, point in @points {
    if at > 0 {
      size = point.area.map(area => " size {decimal(area)}mm2") else ""
      text.add("path P{point.parent} P{at} {point.length}mm slack {point.slack}mm{size}\n")
    }
  }

  for fuse in @inline_fuses {
    text.add("fuse N{fuse.signal} at P{fuse.at} toward P{fuse.toward}\n")
  }

  if not @rating_rows.is_empty() { text.add("slack fuse {@fuse_slack}mm\n") }
  for row in @rating_rows {
    text.add("rating {decimal(row.rating)}A carries {decimal(row.carries)}A\n")
  }

  for at, socket in @sockets {
    text.add("connector C{at} at P{socket.point} housing X{at}\n")
    for cavity, signal in socket.signals {
      mark = if @optional_pins.has("C{at}.{cavity}") { " optional" } else { "" }
      text.add("pin {cavity} {signal_name(signal)}{mark}\n")
    }
  }

  for at, item in @items {
    text.add("equipment E{at}\n")
    for contact in item {
      if contact.draws > 0 or not contact.is_supply or not @terse_items.has(at) {
        text.add("draws {decimal(contact.draws)}A {contact.name}\n")
      }

      if contact.is_supply { text.add("supplies {contact.name}\n") }
      if contact.own_fuse is some(fuse) { text.add("fused {decimal(fuse)}A {contact.name}\n") }
    }
  }

  standard = @models[0].filter(item => item % 2 == 0 and @models.all(items => items.has(item)))
  for at, items in @models {
    options = items.filter(item => not standard.has(item))
    text.add("model M{at} {options.map(item => "E{item}").join(" ")}\n")

    // Standard equipment is for the models before its line too.
    if at == 0 {
      for item in standard { text.add("standard E{item}\n") }
    }
  }

  text
}

fn signal_name(signal: Int?) -> Text { signal.map(number => "N{number}") else "" }

// The connector, housing, point, name and signal of each cavity that the model has, in order.
pub fn Sample.cavities_of(self, model: Int) -> List<List<Text>> {
  var rows = List<List<Text>>()
  for at, socket in @sockets {
    if not @contacts_of(model).any(contact => contact.name.starts_with("C{at}.")) { continue }

    for cavity, signal in socket.signals {
      rows.push(["C{at}", "X{at}", "P{socket.point}", "{cavity}", signal_name(signal)])
    }
  }

  rows
}

pub fn Sample.contacts_of(self, model: Int) -> List<Contact> {
  @models[model].flat_map(item => @items[item])
}

// The item draws 0A on a pin that it supplies, and another of `items` supplies that signal too.
fn Sample.needs_zero_draw(self, item: Int, items: [Int]) -> Bool {
  others = items.filter(other => other != item).flat_map(other => @items[other])
  @items[item].any(
    pin => pin.is_supply
      and pin.draws == 0
      and others.any(other => other.is_supply and other.signal == pin.signal)
  )
}

// The first model that would join two items' supplies without saying what one of them takes.
pub fn Sample.first_with_unstated_draw(self) -> Int? {
  @models.find_where(
    items => items.any(item => @terse_items.has(item) and @needs_zero_draw(item, items))
  )
}

// The points from `a` to `b`, including both.
fn Sample.way(self, a: Int, b: Int) -> List<Int> {
  if a == b { return [a] }

  if a > b { [a] + @way(@points[a].parent, b) } else { @way(a, @points[b].parent) + [b] }
}

// A signal branches where three of its pins are reached by different first steps. A pin that's at
// the point itself is a step of its own.
fn Sample.is_branch(self, point: Int, pins: [Contact]) -> Bool {
  Set.of(pins.map(pin => if pin.point == point {
    pin.name
  } else {
    "{@way(point, pin.point)[1]}"
  })).size >= 3
}

// `ends` is in order. A splice is named by its signal and its point, as in N0@P3, and a fuse by its
// signal, its place and its rating, as in N0:P3>P4=7.5.
pub data Cut {
  ends: List<Text>,
  signal: Text,
  color: Text,
  length: Int,
  path: Int,
  slack: Int,
  area: Text,
}

pub data Currents { load: Int, fuse_current: Int? }

pub fn InlineFuse.place(self) -> Text { "N{@signal}:P{@at}>P{@toward}" }

// A wire before its fuses split it, between the ends at `a` and `b`. It has a rating if it has any
// fuses.
data Run { a: Int, b: Int, load: Int, inline_fuses: List<InlineFuse>, rating: Int? }

// One end of a piece of wire.
data Stop { name: Text, point: Int, slack: Int }

// Returns the model's wires with their currents, or none if it can't be built.
pub fn Sample.wires_of(self, model: Int) -> Map<Cut, Currents>? {
  var cuts = Map<Cut, Currents>()
  for signal in 0..3 {
    pins = @contacts_of(model).filter(contact => contact.signal == signal)
    if pins.any(pin => pin.draws > 0) and not pins.any(pin => pin.is_supply) { return none }
    if pins.size == 1 and not @optional_pins.has(pins[0].name) { return none }

    var ends = copy pins
    for point in 0..@points.size {
      if @is_branch(point, pins) {
        ends.push(Contact { name: "N{signal}@P{point}", point, signal, draws: 0, is_supply: false })
      }
    }

    // Two ends are wired together if no other splice is on the way between them.
    var links = List<(Int, Int)>()
    for b in 0..ends.size {
      for a in 0..b {
        way = @way(ends[a].point, ends[b].point)
        if not ends[pins.size..].any(
          splice => splice != ends[a] and splice != ends[b] and way.has(splice.point)
        ) {
          links.push((a, b))
        }
      }
    }

    var runs = List<Run>()
    for (a, b) in links {
      others = links.filter(link => link != (a, b))
      near = reached(a, others).map(end => ends[end])
      far = reached(b, others).map(end => ends[end])
      load = max(fed(near, far), fed(far, near))
      if [a, b].any(end => ends[end].own_fuse is some(fuse) and load > fuse) { return none }

      inline_fuses = @inline_fuses_on(signal, @way(ends[a].point, ends[b].point))
      lowest = @rating_rows.filter(row => row.carries >= load).map(row => row.rating).min()
      if not inline_fuses.is_empty() and lowest is none { return none }

      runs.push(Run {
        a,
        b,
        load,
        inline_fuses,
        rating: if inline_fuses.is_empty() { none } else { lowest },
      })
    }

    has_fuse = pins.any(pin => pin.own_fuse is not none) or runs.any(run => run.rating is not none)
    for run in runs {
      if has_fuse and pins.any(pin => pin.is_supply and pin.own_fuse is none) { return none }

      stops = @stops_on(run, ends)
      for piece in 1..stops.size {
        var from_a = let_in(run.a, run.b, ends, runs), from_b = let_in(run.b, run.a, ends, runs)
        if piece > 1 { from_a = run.passes(from_a) }
        if piece < stops.size - 1 { from_b = run.passes(from_b) }

        larger = max(from_a, from_b)
        cut = try @cut_between(stops[piece - 1], stops[piece], signal, max(run.load, larger))
        cuts[cut] = Currents { load: run.load, fuse_current: if has_fuse { larger } else { none } }
      }
    }
  }

  cuts
}

fn Sample.inline_fuses_on(self, signal: Int, way: [Int]) -> List<InlineFuse> {
  var passed = List<InlineFuse>()
  for step in 1..way.size {
    passed.push(InlineFuse { signal, at: way[step - 1], toward: way[step] })
    passed.push(InlineFuse { signal, at: way[step], toward: way[step - 1] })
  }

  passed.filter(fuse => @inline_fuses.has(fuse))
}

// A wire between some two pins of the fuse's signal would pass it.
pub fn Sample.could_fit(self, fuse: InlineFuse) -> Bool {
  points = @sockets.filter(socket => socket.signals.has(fuse.signal)).map(socket => socket.point)
  points.any(a => points.any(b => @inline_fuses_on(fuse.signal, @way(a, b)).has(fuse)))
}

fn Sample.stops_on(self, run: Run, ends: [Contact]) -> List<Stop> {
  var stops = [ends[run.a], ends[run.b]].map(end => {
    slack = if end.name.has('@') { @splice_slack } else { @pin_slack }
    Stop { name: end.name, point: end.point, slack }
  })

  rating = run.rating else return stops
  for at, fuse in run.inline_fuses {
    name = "{fuse.place()}={decimal(rating)}"
    stops.insert(at + 1, Stop { name, point: fuse.at, slack: @fuse_slack })
  }

  stops
}

// The thickest size that a path between two points names.
pub fn Sample.size_between(self, a: Int, b: Int) -> Int? {
  way = @way(a, b)
  paths = List.filled_by(way.size - 1, step => max(way[step], way[step + 1]))
  paths.filter_map(path => @points[path].area).max()
}

fn Sample.area_between(self, a: Int, b: Int, current: Int) -> Int? {
  rated = @table_rows.filter(row => row.rating >= current).map(row => row.area)
  size = @size_between(a, b) else return rated.min()
  if rated.has(size) { size } else { rated.filter(area => area > size).min() }
}

// Returns none if the wire would have no length, or if no gauge will do for `current`.
fn Sample.cut_between(self, a: Stop, b: Stop, signal: Int, current: Int) -> Cut? {
  way = @way(a.point, b.point)
  var path = 0, slack = a.slack + b.slack
  for step in 1..way.size {
    point = @points[max(way[step - 1], way[step])]
    path += point.length
    slack += point.slack
  }

  length = path + slack
  if length == 0 { return none }

  area = decimal(try @area_between(a.point, b.point, current))
  names: List<Text> = [a.name, b.name]
  Cut {
    ends: names.sorted(),
    signal: "N{signal}",
    color: colors[signal],
    length,
    path,
    slack,
    area,
  }
}

fn Run.passes(self, current: Int) -> Int { min(current, @rating else current) }

// Adds up the fused pins on `end`'s side of its wire to `other`.
fn let_in(end: Int, other: Int, ends: [Contact], runs: [Run]) -> Int {
  var total = ends[end].own_fuse else 0
  for run in runs {
    for (near, far) in [(run.a, run.b), (run.b, run.a)] {
      if near == end and far != other { total += run.passes(let_in(far, end, ends, runs)) }
    }
  }

  total
}

fn reached(start: Int, links: [(Int, Int)]) -> List<Int> {
  var found = Set.of([start])
  for _ in links {
    for (a, b) in links {
      if found.has(a) or found.has(b) { found.extend([a, b]) }
    }
  }

  found.keys()
}

fn fed(from: [Contact], to: [Contact]) -> Int {
  if from.any(end => end.is_supply) { to.sum(end => end.draws) } else { 0 }
}
