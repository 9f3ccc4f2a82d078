// Reads a design's statements, and refuses any that don't make sense. README.md has the format.
import ./design { Cavity, Connector, Design, Model, Signal }
import ./equipment { Equipment }
import ./fittable
import ./frame { CablePath, Frame }
import ./gauges { Gauge }
import ./names { Names }
import ./ratings { RatingRow }
import ./routing { End, Pin }
import ./statements { Mistake, Source, Statement }
import ./units { Area, FuseRating, Milliamps, Millimeters }
import ./wiring { Standards }

table Keyword | usage: Str {
  gauge       | "gauge AREA CURRENT"
  rating      | "rating CURRENT carries CURRENT"
  slack       | "slack pin LENGTH, slack splice LENGTH, or slack fuse LENGTH"
  path        | "path FROM TO LENGTH [slack LENGTH] [size AREA]"
  signal      | "signal NAME COLOR"
  fuse        | "fuse SIGNAL at POINT toward POINT"
  connector   | "connector NAME at POINT housing PART"
  pin         | "pin NAME [SIGNAL], or pin NAME SIGNAL optional"
  equipment   | "equipment NAME"
  draws       | "draws CURRENT CONNECTOR.PIN..."
  supplies    | "supplies CONNECTOR.PIN..."
  fused       | "fused CURRENT CONNECTOR.PIN..."
  standard    | "standard EQUIPMENT..."
  model       | "model NAME [EQUIPMENT...]"
}

// What the lines that belong to an earlier one, such as `pin`, are about.
type Block = nothing | connector(Size) | equipment(Size)

// A model as it's written, without the standard equipment, which may be listed later.
data Listing { name: Text, options: List<Size>, declared: Source }

data InlineFuse { signal: Size, point: Size, toward: Size, declared: Source }

fn InlineFuse.end(self) -> End {
  End { signal: @signal, point: @point, joint: :fuse(@toward) }
}

pub type Reader {
  gauges: List<Gauge> = [],
  ratings: List<RatingRow> = [],
  pin_slack: Millimeters? = none,
  splice_slack: Millimeters? = none,
  fuse_slack: Millimeters? = none,
  frame: Frame,
  point_names: Names,
  signals: List<Signal> = [],
  signal_names: Names,
  inline_fuses: List<InlineFuse> = [],
  fuse_ends: Set<End> = Set(),  // These find a fuse that's stated twice.
  connectors: List<Connector> = [],
  connector_names: Names,
  pin_names: Names,
  catalog: List<Equipment> = [],
  equipment_names: Names,
  standard: List<Size> = [],
  listings: List<Listing> = [],
  model_names: Names,
  block: Block = :nothing,
}
  claim @frame.size() == max(@point_names.size(), 1) and @signals.size == @signal_names.size()
  claim design.are_placed(@connectors, @frame.size(), @signals.size)

  // Otherwise a draw or a supply could be on a pin that no model has, and be lost.
  claim every item in @catalog {
    every pin: Pin {
      if item.names(pin) { design.signal_of(pin, @connectors) is not none }
    }
  }

pub fn Reader.new() -> Reader {
  Reader {
    frame: Frame.new(),
    point_names: Names.new("point"),
    signal_names: Names.new("signal"),
    connector_names: Names.new("connector"),
    pin_names: Names.new("pin"),
    equipment_names: Names.new("equipment"),
    model_names: Names.new("model"),
  }
}

// A file can use what earlier files have declared.
pub fn Reader.add_file(edit self, name: Str, contents: [u8]) {
  claim if succeeds { statements.has_whole_lines(contents) }

  @block = :nothing
  for statement in statements.split(name, contents) { @add(statement) }
}

spec fn Reader.gives(self, listing: Listing, model: Model) -> Bool {
  model.name == listing.name
    and equipment.is_equipped_with(model, @standard + listing.options, @catalog)
    and equipment.joins_only_stated_supplies(model, @standard + listing.options, @catalog)
}

// Nothing that's required is missing, every connector has some equipment, every in-line fuse could
// be fitted, and every model's equipment fits together.
spec fn Reader.is_complete(self) -> Bool {
  not @gauges.is_empty()
    and @pin_slack is not none
    and @splice_slack is not none
    and (@inline_fuses.is_empty() or (not @ratings.is_empty() and @fuse_slack is not none))
    and not @listings.is_empty()
    and @catalog.all(item => item.is_valid(@connectors))
    and (every connector in 0..@connectors.size { equipment.is_used(connector, @catalog) })
    and (every fuse in @inline_fuses { design.lies_between_pins(fuse.end(), @frame, @connectors) })
    and every listing in @listings {
      equipment.can_equip(@standard + listing.options, @catalog, @connectors)
        and equipment.states_shared_draws(@standard + listing.options, @catalog, @connectors)
    }
}

pub fn Reader.finish(self) -> Design {
  claim succeeds == @is_complete()
  claim if succeeds { result.is_consistent() }
  claim if succeeds {
    every fuse in result.inline_fuses {
      design.lies_between_pins(fuse, result.frame, result.connectors)
    }
  }

  claim if succeeds {
    result.frame == @frame
      and result.signals == @signals
      and result.inline_fuses == @inline_fuses.map(fuse => fuse.end())
      and result.connectors == @connectors
      and result.standards.gauges == @gauges
      and result.standards.ratings == @ratings
      and @pin_slack == result.standards.pin_slack
      and @splice_slack == result.standards.splice_slack
      and (@fuse_slack is none or @fuse_slack == result.standards.fuse_slack)
  }

  claim if succeeds {
    result.models.size == @listings.size
      and every at, listing in @listings { @gives(listing, result.models[at]) }
  }

  if @gauges.is_empty() { fail lacks("gauge") }

  pin_slack = @pin_slack else fail lacks("slack pin")
  splice_slack = @splice_slack else fail lacks("slack splice")
  if not @inline_fuses.is_empty() {
    if @ratings.is_empty() { fail lacks("rating") }
    if @fuse_slack is none { fail lacks("slack fuse") }
  }

  if @listings.is_empty() { fail lacks("model") }

  for item in @catalog { item.check(@connectors) }

  var models = List<Model>()
  for listing in @listings {
    items = (copy @standard) + listing.options
    model = equipment.equip(listing.name, items, @catalog, @connectors, listing.declared)
    equipment.check_supplies(model.name, items, @catalog, @connectors, @signals, listing.declared)
    proof equipment.joined_supplies_are_stated(model, items, @catalog, @connectors)
    models.push(model)
  }

  @check_connectors_are_used()
  @check_fuses_could_be_fitted()

  Design {
    frame: @frame,
    point_names: @point_names.list(),
    standards: Standards {
      gauges: @gauges,
      ratings: @ratings,
      pin_slack,
      splice_slack,
      fuse_slack: @fuse_slack else 0,
    },
    signals: @signals,
    connectors: @connectors,
    models,
    inline_fuses: @inline_fuses.map(fuse => fuse.end()),
    has_fuses: not @inline_fuses.is_empty() or @catalog.any(item => not item.own_fuses.is_empty()),
  }
}

fn Reader.check_connectors_are_used(self) {
  claim succeeds
    == every connector in 0..@connectors.size { equipment.is_used(connector, @catalog) }

  used = equipment.used_connectors(@catalog)
  for position, connector in @connectors {
    if not used.has(position) {
      fail connector.declared.mistake(
        "no equipment names a pin of connector {connector.name}, so it would be in no harness"
      )
    }
  }
}

fn Reader.check_fuses_could_be_fitted(self) {
  claim succeeds
    == every fuse in @inline_fuses { design.lies_between_pins(fuse.end(), @frame, @connectors) }

  ends = @inline_fuses.map(fuse => fuse.end())
  between_pins = fittable.between_pins(ends, @frame, @connectors, @signals.size)
  for fuse in @inline_fuses {
    if not between_pins.has(fuse.end()) {
      fail fuse.declared.mistake(
        "the fuse at {@point_names.name_of(fuse.point)} toward {@point_names.name_of(fuse.toward)} "
          + "could never be fitted, since {@signals[fuse.signal].name} doesn't have a pin on each side of that path"
      )
    }
  }
}

fn lacks(line: Str) -> Mistake { Mistake { message: "the design has no `{line}` line" } }

fn Reader.add(edit self, at: Statement) {
  // It could be meant as a name or as a comment, and either guess could change a harness.
  if at.words.first_where(word => word.starts_with("#")) is some(word) {
    fail at.mistake(
      "{word} starts with #, but isn't a comment; to write one here, put a space after a single #"
    )
  }

  keyword = Keyword.from_name(at.words[0]) else {
    known = Keyword.all.map(each => each.name).join(", ")
    fail at.mistake("a line can't begin with {at.words[0]}, only with {known}")
  }

  if keyword is not :pin | :draws | :supplies | :fused { @block = :nothing }

  match at.words {
    ["gauge", area, rating] => @add_gauge(area, rating, at)
    ["rating", rating, "carries", load] => @add_rating(rating, load, at)
    ["slack", "pin", length] => set_slack(edit @pin_slack, length, at)
    ["slack", "splice", length] => set_slack(edit @splice_slack, length, at)
    ["slack", "fuse", length] => set_slack(edit @fuse_slack, length, at)
    ["path", from, to, length, ..] => @add_path(from, to, @read_path(length, at.words[4..], at), at)
    ["signal", name, color] => @add_signal(name, color, at)
    ["fuse", signal, "at", point, "toward", next] => @add_fuse(signal, point, next, at)
    ["connector", name, "at", point, "housing", housing] => @add_connector(name, point, housing, at)
    ["pin", name] => @add_cavity(name, none, at)
    ["pin", name, signal] => @add_cavity(name, @signal_names.find(signal, at), at)
    ["pin", name, signal, "optional"] =>
      @add_cavity(name, @signal_names.find(signal, at), at, is_optional: true)
    ["equipment", name] => @add_equipment(name, at)
    ["draws", current, _, ..] => @add_draws(read_current(current, at), at.words[2..], at)
    ["supplies", _, ..] => @add_supplies(at.words[1..], at)
    ["fused", rating, _, ..] => @add_fused(read_fuse_rating(rating, at), at.words[2..], at)
    ["standard", _, ..] => @standard.append(@find_equipment(at.words[1..], at))
    ["model", name, ..] => @add_model(name, at.words[2..], at)
    else => fail malformed(keyword, at)
  }
}

fn malformed(keyword: Keyword, at: Statement) -> Mistake { at.mistake("expected {keyword.usage}") }

fn read_length(word: Str, at: Statement) -> Millimeters {
  units.read_length(word) else fail at.mistake(
    "{word} isn't a length in whole millimeters, from 0mm to {units.max_number}mm"
  )
}

fn read_current(word: Str, at: Statement) -> Milliamps {
  units.read_current(word) else fail at.mistake(
    "{word} isn't a current from 0A to {units.max_number}A, with at most 3 decimals"
  )
}

fn read_fuse_rating(word: Str, at: Statement) -> FuseRating {
  FuseRating.of(read_current(word, at)) else fail at.mistake("a fuse can't be 0A")
}

fn read_area(word: Str, at: Statement) -> Area {
  units.read_area(word) else fail at.mistake(
    "{word} isn't an area from 0.001mm2 to {units.max_number}mm2, with at most 3 decimals"
  )
}

fn Reader.add_gauge(edit self, area_word: Str, rating: Str, at: Statement) {
  area = read_area(area_word, at)
  if @gauges.any(gauge => gauge.area == area) {
    fail at.mistake("gauge {area_word} is declared twice")
  }

  @gauges.push(Gauge { area, rating: read_current(rating, at) })
}

fn Reader.add_rating(edit self, rating_word: Str, load_word: Str, at: Statement) {
  rating = read_fuse_rating(rating_word, at)
  if @ratings.any(row => row.rating == rating) {
    fail at.mistake("rating {rating_word} is declared twice")
  }

  carries = read_current(load_word, at)
  if carries > rating {
    fail at.mistake("a fuse that's rated {rating_word} can't carry {load_word}")
  }

  @ratings.push(RatingRow { rating, carries })
}

fn set_slack(edit slack: Millimeters?, length: Str, at: Statement) {
  if slack is not none { fail at.mistake("this slack is stated twice") }

  slack = read_length(length, at)
}

fn Reader.find_area(self, word: Str, at: Statement) -> Area {
  area = read_area(word, at)
  if not @gauges.any(gauge => gauge.area == area) {
    fail at.mistake("gauge {word} hasn't been declared before this line")
  }

  area
}

// Returns the value after `label`, if `words` begin with those two, and the words that are left.
fn leading_option(label: Str, words: [Text]) -> (Str?, [Text]) {
  if words is [first, value, ..] and first == label { (value, words[2..]) } else { (none, words) }
}

// Reads a `path` line's length, and the slack and the size that may follow it.
fn Reader.read_path(self, length: Str, options: [Text], at: Statement) -> CablePath {
  (slack, after_slack) = leading_option("slack", options)
  (size, after_size) = leading_option("size", after_slack)
  if not after_size.is_empty() { fail malformed(:path, at) }

  var path = CablePath { length: read_length(length, at) }
  if slack is some(word) { path.slack = read_length(word, at) }
  if size is some(word) { path.area = @find_area(word, at) }
  path
}

fn Reader.add_path(edit self, from: Str, to: Str, path: CablePath, at: Statement) {
  if @point_names.is_empty() { @point_names.declare(from, at) }

  start = @point_names.find(from, at)
  if @point_names.has(to) {
    fail at.mistake("{to} is already on the frame, so this path would make a loop")
  }

  @point_names.declare(to, at)
  @frame.add_path(start, path)
}

fn Reader.add_signal(edit self, name: Str, color: Str, at: Statement) {
  @signal_names.declare(name, at)
  @signals.push(Signal { name, color })
}

fn Reader.add_fuse(edit self, name: Str, from: Str, to: Str, at: Statement) {
  signal = @signal_names.find(name, at)
  point = @point_names.find(from, at)
  toward = @point_names.find(to, at)
  if @frame.path_joining(point, toward) is none {
    fail at.mistake("no single path joins {from} and {to}")
  }

  fuse = InlineFuse { signal, point, toward, declared: at.source }
  if not @fuse_ends.add(fuse.end()) {
    fail at.mistake("the fuse at {from} toward {to} on {name} is stated twice")
  }

  @inline_fuses.push(fuse)
}

fn Reader.add_connector(edit self, name: Str, point: Str, housing: Str, at: Statement) {
  @connector_names.declare(name, at)
  @block = :connector(@connectors.size)
  @connectors.push(Connector {
    name,
    point: @point_names.find(point, at),
    housing,
    declared: at.source,
  })
}

fn Reader.add_cavity(
  edit self,
  name: Str,
  signal: Size?,
  at: Statement,
  is_optional: Bool = false,
) {
  proved require if signal is some(each) { each < @signals.size }

  :connector(position) = @block else fail at.mistake("a pin has to follow its connector")

  // Otherwise A.1.2 could be pin 1.2 of A, or pin 2 of A.1.
  if name.has('.') { fail at.mistake("a pin's name can't have a dot") }

  edit connector = @connectors[position]
  @pin_names.declare("{connector.name}.{name}", at)
  connector.cavities.push(Cavity { name, signal, is_optional })
}

fn Reader.add_equipment(edit self, name: Str, at: Statement) {
  @equipment_names.declare(name, at)
  @block = :equipment(@catalog.size)
  @catalog.push(Equipment { name, declared: at.source })
}

fn Reader.find_pin(self, word: Str, at: Statement) -> Pin {
  (name, some(cavity_name)) =
    word.cut_last('.') else fail at.mistake("expected CONNECTOR.PIN, not {word}")
  connector = @connector_names.find(name, at)
  cavities = @connectors[connector].cavities
  cavity = cavities.find_where(each => each.name == cavity_name)
    else fail at.mistake("connector {name} has no pin {cavity_name}")
  if cavities[cavity].signal is none { fail at.mistake("pin {word} has no signal") }

  Pin { connector, cavity }
}

fn Reader.add_draws(edit self, current: Milliamps, pins: [Text], at: Statement) {
  :equipment(item) = @block else fail at.mistake("draws has to follow its equipment")
  for word in pins {
    pin = @find_pin(word, at)
    if @catalog[item].draws.has(pin) { fail at.mistake("the draw on {word} is stated twice") }

    @catalog[item].draws[pin] = current
  }
}

fn Reader.add_supplies(edit self, pins: [Text], at: Statement) {
  :equipment(item) = @block else fail at.mistake("supplies has to follow its equipment")
  for word in pins {
    pin = @find_pin(word, at)
    if not @catalog[item].supplies.add(pin) {
      fail at.mistake("the supply on {word} is stated twice")
    }
  }
}

fn Reader.add_fused(edit self, rating: FuseRating, pins: [Text], at: Statement) {
  :equipment(item) = @block else fail at.mistake("fused has to follow its equipment")
  for word in pins {
    pin = @find_pin(word, at)
    if not @catalog[item].supplies.has(pin) {
      fail at.mistake("{@catalog[item].name} hasn't said that it supplies {word} before this line")
    }

    if @catalog[item].own_fuses.has(pin) { fail at.mistake("the fuse on {word} is stated twice") }

    @catalog[item].own_fuses[pin] = rating
  }
}

fn Reader.find_equipment(self, words: [Text], at: Statement) -> List<Size> {
  words.map(name => @equipment_names.find(name, at))
}

fn Reader.add_model(edit self, name: Str, options: [Text], at: Statement) {
  // A line that lacks its name would otherwise lose its first item.
  if @equipment_names.has(name) {
    fail at.mistake(
      "{name} is an item of equipment, so it can't name a model; put the model's name first"
    )
  }

  @model_names.declare(name, at)
  @listings.push(Listing { name, options: @find_equipment(options, at), declared: at.source })
}
