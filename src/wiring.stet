// Turns one signal's pins into wires that can be cut, each with its length and thickness.
part proofs/wiring

import ./frame { Frame }
import ./fuses
import ./gauges { Gauge }
import ./inflows
import ./loads
import ./ratings { Rating }
import ./routing { End, Route, Terminal, are_distinct }
import ./units { FuseSize, Millimeters }

// The company's tables, and the slack for each end of a wire.
pub data Standards {
  gauges: List<Gauge>,
  ratings: List<Rating> = [],
  pin_slack: Millimeters,
  splice_slack: Millimeters,
  fuse_slack: Millimeters = 0,  // Only a design with no in-line fuse may leave this out.
}

// `length` is the length to cut, which includes `slack`. If `to` is an in-line fuse, `fuse` is its
// rating.
pub data Wire {
  from: End,
  to: End,
  length: Size,
  slack: Size,
  gauge: Gauge,
  fuse: FuseSize? = none,
}

// A signal's wires, the milliamps that each may carry, and those that its fuses can let into each.
pub data Net { wires: List<Wire>, loads: List<Size>, fuse_currents: FuseCurrents }

// There's one for each wire, or none at all if the signal has no fuse.
pub type FuseCurrents = List<Size>

pub type Fault =
  | no_supply(Terminal)
  | overloaded(from: End, to: End, load: Size)
  | unfused(End)
  | fuse_overloaded(pin: End, fuse: FuseSize, load: Size)
  | no_rating(fuse: End, load: Size)
  | unprotected(from: End, to: End, fuse_current: Size)
  | no_length(from: End, to: End)
  | alone(End)

fn Standards.slack_at(self, end: End) -> Millimeters {
  match end.joint {
    :pin(_) => @pin_slack
    :splice => @splice_slack
    :fuse(_) => @fuse_slack
  }
}

spec fn path_between(from: End, to: End, frame: Frame) -> Int {
  frame.tree.weight_between(frame.lengths, from.point, to.point)
}

// The slack of the paths between two ends, and of the ends themselves.
spec fn slack_between(from: End, to: End, frame: Frame, standards: Standards) -> Int {
  frame.tree.weight_between(frame.slacks, from.point, to.point) + [from, to].sum(end => {
    match end.joint {
      :pin(_) => standards.pin_slack
      :splice => standards.splice_slack
      :fuse(_) => standards.fuse_slack
    }
  })
}

pub spec fn has_stated_length(wire: Wire, frame: Frame, standards: Standards) -> Bool {
  wire.slack == slack_between(wire.from, wire.to, frame, standards)
    and wire.length == path_between(wire.from, wire.to, frame) + wire.slack
    and wire.length > 0
}

fn cut_wire(
  frame: Frame,
  standards: Standards,
  from: End,
  to: End,
  load: Size,
  fuse_current: Size,
) -> Wire {
  require from.point < frame.size() and to.point < frame.size()
  claim if succeeds {
    result.from == from and result.to == to and has_stated_length(result, frame, standards)
  }

  claim if succeeds {
    standards.gauges.has(result.gauge) and result.gauge.rating >= max(load, fuse_current)
  }

  claim if succeeds {
    every gauge in standards.gauges {
      gauge.area >= result.gauge.area or gauge.rating < max(load, fuse_current)
    }
  }

  gauge = gauges.thinnest_for(standards.gauges, max(load, fuse_current)) else {
    if fuse_current > load { fail Fault.unprotected(from, to, fuse_current) }

    fail Fault.overloaded(from, to, load)
  }

  slack = frame.tree.distance(frame.slacks, from.point, to.point)
    + standards.slack_at(from)
    + standards.slack_at(to)
  length = frame.tree.distance(frame.lengths, from.point, to.point) + slack
  if length == 0 { fail Fault.no_length(from, to) }

  Wire { from, to, length, slack, gauge }
}

// Whether the wire has just one of its ends in `part`.
pub spec fn Wire.leaves(self, part: [End]) -> Bool { part.has(@from) != part.has(@to) }

// However the ends are divided in two, if that parts two pins, then some wire crosses the divide.
pub spec fn joins_all(wires: [Wire], pins: [Terminal]) -> Bool {
  every part: List<End> {
    if pins.any(pin => part.has(pin.end)) and pins.any(pin => not part.has(pin.end)) {
      wires.any(wire => wire.leaves(part))
    }
  }
}

// Whether no wire but the one at `only` leads out of `part`.
pub spec fn is_only_way_in(wires: [Wire], only: Int, part: [End]) -> Bool {
  every at, wire in wires { at == only or not wire.leaves(part) }
}

pub spec fn drawn_in(part: [End], pins: [Terminal]) -> Int {
  pins.sum(pin => if part.has(pin.end) { pin.draws } else { 0 })
}

// A wire that's the only way from a supply to some pins is rated for all that they draw together.
pub spec fn is_thick_enough(wires: [Wire], pins: [Terminal]) -> Bool {
  every part: List<End> {
    every at, wire in wires {
      if is_only_way_in(wires, at, part)
          and pins.any(pin => pin.is_supply and not part.has(pin.end)) {
        drawn_in(part, pins) <= wire.gauge.rating
      }
    }
  }
}

// Each wire is the only way between its two ends, so none is doubled or lies on a loop, and
// `is_thick_enough` speaks of them all.
pub spec fn has_no_loop(wires: [Wire]) -> Bool {
  every at in 0..wires.size { is_bridge(wires, at) }
}

spec fn is_bridge(wires: [Wire], at: Int) -> Bool {
  opaque
  wires.get(at) is some(wire)
    and any part: List<End> { wire.leaves(part) and is_only_way_in(wires, at, part) }
}

pub spec fn Wire.ends_at(self, end: End) -> Bool { @from == end or @to == end }

// Two wires only ever meet at a splice.
pub spec fn has_one_wire_per_pin(wires: [Wire]) -> Bool {
  opaque
  every later in 0..wires.size {
    every earlier in 0..later {
      every end: End {
        if wires[earlier].ends_at(end) and wires[later].ends_at(end) { end.joint is :splice }
      }
    }
  }
}

// The wire at `at` is the only way from a supply to some pins that draw more than `rating`.
spec fn feeds_more_than(wires: [Wire], at: Int, pins: [Terminal], rating: Int) -> Bool {
  opaque
  any part: List<End> {
    is_only_way_in(wires, at, part)
      and pins.any(pin => pin.is_supply and not part.has(pin.end))
      and drawn_in(part, pins) > rating
  }
}

// Any thinner wire from the table would be overloaded.
pub spec fn is_thinnest(wires: [Wire], pins: [Terminal], standards: Standards) -> Bool {
  every at, wire in wires {
    every gauge in standards.gauges {
      if gauge.area < wire.gauge.area { feeds_more_than(wires, at, pins, gauge.rating) }
    }
  }
}

// The rules for one signal's wires, which don't say which splice each one goes to.
pub spec fn is_sound(wires: [Wire], pins: [Terminal], frame: Frame, standards: Standards) -> Bool {
  opaque
  joins_all(wires, pins)
    and has_no_loop(wires)
    and has_one_wire_per_pin(wires)
    and wires.all(wire => is_needed(wire.from, pins, frame) and is_needed(wire.to, pins, frame))
    and is_thick_enough(wires, pins)
    and is_thinnest(wires, pins, standards)
    and (pins.all(pin => pin.draws == 0) or pins.any(pin => pin.is_supply))
    and wires.all(
      wire => has_stated_length(wire, frame, standards) and standards.gauges.has(wire.gauge)
    )
}

// Every wire ends at one of the signal's own pins or splices.
pub spec fn stays_on_signal(wires: [Wire], signal: Size, pins: [Terminal]) -> Bool {
  every wire in wires {
    is_own_end(wire.from, signal, pins) and is_own_end(wire.to, signal, pins)
  }
}

spec fn is_own_end(end: End, signal: Size, pins: [Terminal]) -> Bool {
  end.signal == signal and (end.joint is :splice or pins.any(pin => pin.end == end))
}

// The fault is in the design itself, and doesn't come from how the wires were chosen.
pub spec fn Fault.is_real(self, pins: [Terminal], frame: Frame, standards: Standards) -> Bool {
  opaque
  match self {
    :no_supply(starved) =>
      pins.has(starved) and starved.draws > 0 and not pins.any(pin => pin.is_supply)
    :overloaded(_, _, load) => pins.size >= 2
      and has_to_feed(pins, load)
      and standards.gauges.all(gauge => gauge.rating < load)
    :unfused(end) => pins.any(pin => pin.end == end and pin.is_supply and pin.own_fuse is none)
    :fuse_overloaded(end, fuse, load) =>
      pins.any(pin => pin.end == end and pin.own_fuse == fuse) and fuse < load
    :no_rating(_, load) => standards.ratings.all(rating => rating.carries < load)
    :unprotected(_, _, current) => standards.gauges.all(gauge => gauge.rating < current)
    :no_length(from, to) => from != to
      and is_needed(from, pins, frame)
      and is_needed(to, pins, frame)
      and (from.joint is :splice or pins.size == 2)
      and path_between(from, to, frame) + slack_between(from, to, frame, standards) == 0
    :alone(end) => pins is [only] and only.end == end and not only.is_optional
  }
}

// A supply's one wire feeds all the other pins, so it carries at least `load` on any route.
spec fn has_to_feed(pins: [Terminal], load: Int) -> Bool {
  opaque
  load == 0
    or pins.any(supply => supply.is_supply and pins.sum(pin => pin.draws) - supply.draws >= load)
}

// The end is one of the pins, or a splice where their signal branches.
spec fn is_needed(end: End, pins: [Terminal], frame: Frame) -> Bool {
  opaque
  pins.any(pin => pin.end == end)
    or (end.joint is :splice and frame.is_branch(end.point, routing.points_of(pins)))
}

// On a signal that has a fuse, every supply needs one of its own, which carries its wire's load.
fn check_own_fuses(route: Route, link_loads: [Size]) {
  if route.terminals.first_where(pin => pin.is_supply and pin.own_fuse is none) is some(pin) {
    fail Fault.unfused(pin.end)
  }

  for link in 1..route.tree.size() {
    for node in [route.tree.parents[link], link] {
      if route.terminals[node].own_fuse is some(fuse) and link_loads[link] > fuse {
        fail Fault.fuse_overloaded(route.terminals[node].end, fuse, link_loads[link])
      }
    }
  }
}

// Returns a rating for each of the route's terminals that's an in-line fuse.
fn rate_fuses(route: Route, link_loads: [Size], standards: Standards) -> List<FuseSize?> {
  var fitted = List<FuseSize?>.filled(route.terminals.size, none)
  for link, terminal in route.terminals {
    if terminal.end.joint is not :fuse(_) { continue }

    rating = ratings.lowest_for(standards.ratings, link_loads[link])
      else fail Fault.no_rating(terminal.end, link_loads[link])
    fitted[link] = rating.size
  }

  fitted
}

// `places` has the signal's in-line fuses, whether or not these pins need them.
pub fn wire_signal(
  frame: Frame,
  standards: Standards,
  signal: Size,
  pins: [Terminal],
  places: [End] = [],
) -> Net {
  require every pin in pins { pin.end.signal == signal and pin.end.point < frame.size() }
  proved require are_distinct(pins) and pins.all(pin => pin.end.joint is :pin(_))
  claim if succeeds { is_sound(result.wires, pins, frame, standards) }
  claim if succeeds { stays_on_signal(result.wires, signal, pins) }
  claim if fails Fault(fault) { fault.is_real(pins, frame, standards) }

  if pins.is_empty() { return Net { wires: [], loads: [], fuse_currents: [] } }

  if not pins.any(pin => pin.is_supply)
      and pins.first_where(pin => pin.draws > 0) is some(starved) {
    fail Fault.no_supply(starved)
  }

  route = fuses.fit(routing.route(frame, signal, pins), frame, places)
  link_loads = loads.of_links(route.tree, route.terminals)
  prove route.terminals.all(terminal => is_needed(terminal.end, pins, frame)) by {
    ends_are_needed(route, frame, pins)
  }

  prove every link, load in link_loads { has_to_feed(pins, load) } by {
    load_is_forced(route, pins, link, load)
  }

  has_fuse = route.terminals.any(each => each.own_fuse is not none or each.end.joint is :fuse(_))
  if has_fuse { check_own_fuses(route, link_loads) }
  fitted = rate_fuses(route, link_loads, standards)
  let_in = if has_fuse { inflows.of_wires(route, fitted) } else { [] }
  fuse_currents = let_in.map(inflow => inflow.fuse_current())

  var wires = List<Wire>()
  wires.reserve(route.tree.size() - 1)
  for link in 1..route.tree.size() {
    invariant wires.size == link - 1 and follows(wires, route)

    from = route.terminals[route.tree.parents[link]].end
    to = route.terminals[link].end
    fuse_current = if has_fuse { fuse_currents[link - 1] } else { 0 }
    wire = cut_wire(frame, standards, from, to, link_loads[link], fuse_current)
    wires.push(Wire { ..wire, fuse: fitted[link] })
  }

  prove are_distinct(route.terminals) by { route_is_distinct(route, frame, pins) }
  prove every at in 0..wires.size { is_bridge(wires, at) } by {
    link_is_bridge(wires, route, at + 1)
  }

  proof route_has_one_wire_per_pin(wires, route, pins)
  proof route_joins_all(wires, route, pins)
  proof route_is_thick_enough(wires, route, pins, link_loads)
  proof route_is_thinnest(wires, route, pins, link_loads, standards)
  Net { wires, loads: link_loads[1..], fuse_currents }
}
