// Turns one signal's pins into wires that can be cut, each with its length and thickness.
part proofs/wiring

import ./frame { Frame }
import ./fuses
import ./gauges { Gauge }
import ./inflows { Inflow }
import ./loads
import ./protection
import ./ratings { Rating }
import ./routing { End, Route, Terminal, are_distinct }
import ./units { FuseSize, Millimeters }

// The company's tables, and the slack for each end of a wire.
pub data Standards {
  gauges: List<Gauge>,
  ratings: List<Rating> = [],
  pin_slack: Millimeters,
  splice_slack: Millimeters,
  fuse_slack: Millimeters = 0,  // Only a design with no in-line fuse may leave this out.
}

// `length` is the length to cut, which includes `slack`. If `to` is an in-line fuse, `fuse` is its
// rating.
pub data Wire {
  from: End,
  to: End,
  length: Size,
  slack: Size,
  gauge: Gauge,
  fuse: FuseSize? = none,
}

// A signal's wires, the milliamps that each may carry, and those that its fuses can let into each.
pub data Net { wires: List<Wire>, loads: List<Size>, fuse_currents: FuseCurrents }

// There's one for each wire, or none at all if the signal has no fuse.
pub type FuseCurrents = List<Size>

pub type Fault =
  | no_supply(Terminal)
  | overloaded(from: End, to: End, load: Size)
  | unfused(End)
  | fuse_overloaded(pin: End, fuse: FuseSize, load: Size)
  | no_rating(fuse: End, load: Size)
  | unprotected(from: End, to: End, fuse_current: Size)
  | no_length(from: End, to: End)
  | alone(End)

fn Standards.slack_at(self, end: End) -> Millimeters {
  match end.joint {
    :pin(_) => @pin_slack
    :splice => @splice_slack
    :fuse(_) => @fuse_slack
  }
}

spec fn path_between(from: End, to: End, frame: Frame) -> Int {
  frame.tree.weight_between(frame.lengths, from.point, to.point)
}

// The slack of the paths between two ends, and of the ends themselves.
spec fn slack_between(from: End, to: End, frame: Frame, standards: Standards) -> Int {
  frame.tree.weight_between(frame.slacks, from.point, to.point) + [from, to].sum(end => {
    match end.joint {
      :pin(_) => standards.pin_slack
      :splice => standards.splice_slack
      :fuse(_) => standards.fuse_slack
    }
  })
}

pub spec fn has_stated_length(wire: Wire, frame: Frame, standards: Standards) -> Bool {
  wire.slack == slack_between(wire.from, wire.to, frame, standards)
    and wire.length == path_between(wire.from, wire.to, frame) + wire.slack
    and wire.length > 0
}

// No path between two ends names a size that's thicker than the gauge.
spec fn meets_sizes(gauge: Gauge, from: End, to: End, frame: Frame) -> Bool {
  frame.tree.stays_within(frame.areas, from.point, to.point, gauge.area)
}

spec fn is_thinnest_for(wire: Wire, current: Int, frame: Frame, standards: Standards) -> Bool {
  standards.gauges.has(wire.gauge)
    and wire.gauge.rating >= current
    and meets_sizes(wire.gauge, wire.from, wire.to, frame)
    and every gauge in standards.gauges {
      gauge.area >= wire.gauge.area
        or gauge.rating < current
        or not meets_sizes(gauge, wire.from, wire.to, frame)
    }
}

// No gauge that may run between two ends is rated for `current`.
spec fn lacks_gauge(from: End, to: End, current: Int, frame: Frame, standards: Standards) -> Bool {
  standards.gauges.all(gauge => gauge.rating < current or not meets_sizes(gauge, from, to, frame))
}

fn cut_wire(
  frame: Frame,
  standards: Standards,
  from: End,
  to: End,
  load: Size,
  fuse_current: Size,
) -> Wire {
  require from.point < frame.size() and to.point < frame.size()
  claim if succeeds {
    result.from == from and result.to == to and has_stated_length(result, frame, standards)
  }

  claim if succeeds {
    is_thinnest_for(result, max(load, fuse_current), frame, standards)
  }

  // A path's size is in the table, so the wire gets just that unless it isn't rated for the
  // current.
  named_area = frame.tree.heaviest(frame.areas, from.point, to.point)
  gauge = gauges.thinnest_for(standards.gauges, max(load, fuse_current), named_area) else {
    if fuse_current > load { fail Fault.unprotected(from, to, fuse_current) }

    fail Fault.overloaded(from, to, load)
  }

  slack = frame.tree.distance(frame.slacks, from.point, to.point)
    + standards.slack_at(from)
    + standards.slack_at(to)
  length = frame.tree.distance(frame.lengths, from.point, to.point) + slack
  if length == 0 { fail Fault.no_length(from, to) }

  Wire { from, to, length, slack, gauge }
}

// Whether the wire has just one of its ends in `part`.
pub spec fn Wire.leaves(self, part: [End]) -> Bool { part.has(@from) != part.has(@to) }

// However the ends are divided in two, if that parts two pins, then some wire crosses the divide.
pub spec fn joins_all(wires: [Wire], pins: [Terminal]) -> Bool {
  every part: List<End> {
    if pins.any(pin => part.has(pin.end)) and pins.any(pin => not part.has(pin.end)) {
      wires.any(wire => wire.leaves(part))
    }
  }
}

// Whether no wire but the one at `only` leads out of `part`.
pub spec fn is_only_way_in(wires: [Wire], only: Int, part: [End]) -> Bool {
  every at, wire in wires { at == only or not wire.leaves(part) }
}

pub spec fn drawn_in(part: [End], pins: [Terminal]) -> Int {
  pins.sum(pin => if part.has(pin.end) { pin.draws } else { 0 })
}

// A wire that's the only way from a supply to some pins is rated for all that they draw together.
pub spec fn is_thick_enough(wires: [Wire], pins: [Terminal]) -> Bool {
  every part: List<End> {
    every at, wire in wires {
      if is_only_way_in(wires, at, part)
          and pins.any(pin => pin.is_supply and not part.has(pin.end)) {
        drawn_in(part, pins) <= wire.gauge.rating
      }
    }
  }
}

// Each wire is the only way between its two ends, so none is doubled or lies on a loop, and
// `is_thick_enough` speaks of them all.
pub spec fn has_no_loop(wires: [Wire]) -> Bool {
  every at in 0..wires.size { is_bridge(wires, at) }
}

spec fn is_bridge(wires: [Wire], at: Int) -> Bool {
  opaque
  wires.get(at) is some(wire)
    and any part: List<End> { wire.leaves(part) and is_only_way_in(wires, at, part) }
}

pub spec fn Wire.ends_at(self, end: End) -> Bool { @from == end or @to == end }

// Two wires only ever meet at a splice, or at the in-line fuse between one piece and the next.
pub spec fn has_one_wire_per_pin(wires: [Wire]) -> Bool {
  opaque
  every later in 0..wires.size {
    every earlier in 0..later {
      every end: End {
        if wires[earlier].ends_at(end) and wires[later].ends_at(end) {
          end.joint is :splice or (end.joint is :fuse(_) and later == earlier + 1)
        }
      }
    }
  }
}

// The wire at `at` is the only way from a supply to some pins that draw more than `rating`.
spec fn feeds_more_than(wires: [Wire], at: Int, pins: [Terminal], rating: Int) -> Bool {
  opaque
  any part: List<End> {
    is_only_way_in(wires, at, part)
      and pins.any(pin => pin.is_supply and not part.has(pin.end))
      and drawn_in(part, pins) > rating
  }
}

// Any thinner wire from the table would be below a path's size, overloaded, or rated below its fuse
// current.
pub spec fn is_thinnest(
  wires: [Wire],
  pins: [Terminal],
  frame: Frame,
  standards: Standards,
) -> Bool {
  every at, wire in wires {
    every gauge in standards.gauges {
      if gauge.area < wire.gauge.area and meets_sizes(gauge, wire.from, wire.to, frame) {
        feeds_more_than(wires, at, pins, gauge.rating)
          or protection.lets_in_more_than(wires, at, pins, gauge.rating)
      }
    }
  }
}

// Each in-line fuse has a rating from the table that carries all that it feeds, and no lower one
// would.
spec fn ratings_suit_loads(wires: [Wire], pins: [Terminal], standards: Standards) -> Bool {
  opaque
  every at, wire in wires {
    if wire.to.joint is :fuse(_) {
      wire.fuse is some(size)
        and standards.ratings.any(
          row => row.size == size and not feeds_more_than(wires, at, pins, row.carries)
        )
        and standards.ratings.all(
          row => row.size >= size or feeds_more_than(wires, at, pins, row.carries)
        )
    } else {
      wire.fuse is none
    }
  }
}

// A fused pin's wire feeds no more than that fuse, from any supply.
spec fn own_fuses_carry_loads(wires: [Wire], pins: [Terminal]) -> Bool {
  opaque
  every at, wire in wires {
    every pin in pins {
      if wire.ends_at(pin.end) and pin.own_fuse is some(size) {
        not feeds_more_than(wires, at, pins, size)
      }
    }
  }
}

// Each fuse on a path that the signal takes has a wire to it, and the next wire runs from it.
spec fn has_its_fuses(wires: [Wire], pins: [Terminal], places: [End], frame: Frame) -> Bool {
  opaque
  every place in places {
    if is_on_the_way(place, pins, frame) {
      any at in 1..wires.size { wires[at - 1].to == place and wires[at].from == place }
    }
  }
}

// The rules for one signal's wires, which don't say which splice each one goes to.
pub spec fn is_sound(
  wires: [Wire],
  pins: [Terminal],
  places: [End],
  frame: Frame,
  standards: Standards,
) -> Bool {
  opaque
  joins_all(wires, pins)
    and has_no_loop(wires)
    and has_one_wire_per_pin(wires)
    and wires.all(
      wire => is_needed(wire.from, pins, places, frame) and is_needed(wire.to, pins, places, frame)
    )
    and has_its_fuses(wires, pins, places, frame)
    and (pins.all(pin => pin.draws == 0) or pins.any(pin => pin.is_supply))
    and are_sized(wires, pins, frame, standards)
}

spec fn are_sized(wires: [Wire], pins: [Terminal], frame: Frame, standards: Standards) -> Bool {
  opaque
  is_thick_enough(wires, pins)
    and wires.all(wire => meets_sizes(wire.gauge, wire.from, wire.to, frame))
    and is_thinnest(wires, pins, frame, standards)
    and ratings_suit_loads(wires, pins, standards)
    and own_fuses_carry_loads(wires, pins)
    and (protection.is_protected(wires, pins) or not protection.has_fuse(wires, pins))
    and wires.all(
      wire => has_stated_length(wire, frame, standards) and standards.gauges.has(wire.gauge)
    )
}

// Every wire ends at one of the signal's own pins, splices or in-line fuses.
pub spec fn stays_on_signal(wires: [Wire], signal: Size, pins: [Terminal]) -> Bool {
  every wire in wires {
    is_own_end(wire.from, signal, pins) and is_own_end(wire.to, signal, pins)
  }
}

spec fn is_own_end(end: End, signal: Size, pins: [Terminal]) -> Bool {
  end.signal == signal and (end.joint is :splice | :fuse(_) or pins.any(pin => pin.end == end))
}

// The fault is in the design itself. A fuse's load, a fuse current and the sizes that a wire has to
// meet depend on the signal's route, but the other faults don't come from how the wires were
// chosen.
pub spec fn Fault.is_real(
  self,
  pins: [Terminal],
  places: [End],
  frame: Frame,
  standards: Standards,
) -> Bool {
  opaque
  match self {
    :no_supply(starved) =>
      pins.has(starved) and starved.draws > 0 and not pins.any(pin => pin.is_supply)
    :overloaded(_, _, load) => pins.size >= 2
      and has_to_feed(pins, load)
      and @shows_on_a_layout(pins, places, frame, standards)
    :unfused(end) => pins.size >= 2
      and pins.any(pin => pin.end == end and pin.is_supply and pin.own_fuse is none)
      and (pins.any(pin => pin.own_fuse is not none)
        or places.any(place => is_on_the_way(place, pins, frame)))
    :fuse_overloaded(_, _, _) | :no_rating(_, _) | :unprotected(_, _, _) =>
      @shows_on_a_layout(pins, places, frame, standards)
    :no_length(from, to) => from != to
      and is_needed(from, pins, places, frame)
      and is_needed(to, pins, places, frame)
      and (from.joint is :splice | :fuse(_) or pins.size == 2)
      and @shows_on_a_layout(pins, places, frame, standards)
      and path_between(from, to, frame) + slack_between(from, to, frame, standards) == 0
    :alone(end) => pins is [only] and only.end == end and not only.is_optional
  }
}

spec fn Fault.shows_on_a_layout(
  self,
  pins: [Terminal],
  places: [End],
  frame: Frame,
  standards: Standards,
) -> Bool {
  any route: Route {
    is_layout(route, pins, places, frame) and @shows_on(route, frame, standards)
  }
}

// The route has this fault, once its in-line fuses have their ratings.
spec fn Fault.shows_on(self, route: Route, frame: Frame, standards: Standards) -> Bool {
  opaque
  match self {
    :unfused(end) => route.has_fuse()
      and route.terminals.any(pin => pin.end == end and pin.is_supply and pin.own_fuse is none)
    :fuse_overloaded(end, fuse, load) => load > fuse and loads_pin(route, end, fuse, load)
    :no_rating(end, load) => end.joint is :fuse(_)
      and loads_wire_to(route, end, load)
      and standards.ratings.all(rating => rating.carries < load)
    :unprotected(from, to, current) => has_link(route, from, to)
      and has_fuse_current(route, to, current, standards)
      and lacks_gauge(from, to, current, frame, standards)
    :overloaded(from, to, load) => has_link(route, from, to)
      and loads_wire_to(route, to, load)
      and lacks_gauge(from, to, load, frame, standards)
    :no_length(from, to) => has_link(route, from, to)
      and path_between(from, to, frame) + slack_between(from, to, frame, standards) == 0
    :no_supply(_) | :alone(_) => false
  }
}

spec fn has_link(route: Route, from: End, to: End) -> Bool {
  any link in 1..route.tree.size() {
    route.terminals.get(route.tree.parents[link])?.end == from
      and route.terminals.get(link)?.end == to
  }
}

// The pin at `end` has that fuse, and its wire has that load.
spec fn loads_pin(route: Route, end: End, fuse: FuseSize, load: Int) -> Bool {
  any link in 1..route.tree.size() {
    loads.is_fed(route.tree, route.terminals, link, load)
      and any node in [route.tree.parents[link], link] {
        route.terminals.get(node) is some(pin) and pin.end == end and pin.own_fuse == fuse
      }
  }
}

spec fn loads_wire_to(route: Route, end: End, load: Int) -> Bool {
  any link, terminal in route.terminals {
    terminal.end == end and loads.is_fed(route.tree, route.terminals, link, load)
  }
}

// With each in-line fuse at its lowest rating, the wire that runs to `end` has that fuse current.
spec fn has_fuse_current(route: Route, end: End, current: Int, standards: Standards) -> Bool {
  opaque
  any link_loads: List<Size> {
    any fitted: List<FuseSize?> {
      any let_in: List<Inflow> {
        are_fed(link_loads, route)
          and are_lowest(fitted, route, link_loads, standards)
          and inflows.add_up(let_in, route, fitted)
          and any at, inflow in let_in {
            route.terminals.get(at + 1)?.end == end and max(inflow.at_from, inflow.at_to) == current
          }
      }
    }
  }
}

spec fn are_fed(link_loads: [Size], route: Route) -> Bool {
  link_loads.size == route.tree.size() == route.terminals.size
    and every link, load in link_loads { loads.is_fed(route.tree, route.terminals, link, load) }
}

// Each in-line fuse, and nothing else, has the lowest rating that carries its load.
spec fn are_lowest(
  fitted: [FuseSize?],
  route: Route,
  link_loads: [Size],
  standards: Standards,
) -> Bool {
  fitted.size == route.terminals.size == link_loads.size
    and every link, terminal in route.terminals {
      if terminal.end.joint is :fuse(_) {
        fitted[link] is some(size) and is_lowest_for(size, link_loads[link], standards)
      } else {
        fitted[link] is none
      }
    }
}

spec fn is_lowest_for(size: FuseSize, load: Int, standards: Standards) -> Bool {
  standards.ratings.any(rating => rating.size == size and rating.carries >= load)
    and every rating in standards.ratings { rating.size >= size or rating.carries < load }
}

// A supply's one wire feeds all the other pins, so it carries at least `load` on any route.
spec fn has_to_feed(pins: [Terminal], load: Int) -> Bool {
  opaque
  load == 0
    or pins.any(supply => supply.is_supply and pins.sum(pin => pin.draws) - supply.draws >= load)
}

// The end is an in-line fuse, on a path that the pins' signal takes.
spec fn is_on_the_way(end: End, pins: [Terminal], frame: Frame) -> Bool {
  end.joint is :fuse(toward)
    and frame.has_path(end.point, toward)
    and frame.carries(max(end.point, toward), routing.points_of(pins))
}

// The end is one of the pins, a splice where their signal branches, or a fuse that's on its way.
spec fn is_needed(end: End, pins: [Terminal], places: [End], frame: Frame) -> Bool {
  opaque
  pins.any(pin => pin.end == end)
    or (end.joint is :splice and frame.is_branch(end.point, routing.points_of(pins)))
    or (places.has(end) and is_on_the_way(end, pins, frame))
}

// The route has the pins and the fuses on their way, and has a splice only where they branch.
spec fn is_layout(route: Route, pins: [Terminal], places: [End], frame: Frame) -> Bool {
  is_route_for(route, pins)
    and (pins.size >= 2 or route.tree.size() == 1)
    and (pins.size <= 2 or route.terminals[0].end.joint is :splice)
    and route.terminals.all(terminal => is_needed(terminal.end, pins, places, frame))
    and every place in places {
      if is_on_the_way(place, pins, frame) { route.terminals.any(each => each.end == place) }
    }
}

// Routes the signal, and cuts its wires at those of `places` that are on its way.
fn lay_out(frame: Frame, signal: Size, pins: [Terminal], places: [End]) -> Route {
  require places.all(place => place.signal == signal)
  proved require are_distinct(pins) and pins.all(pin => pin.end.joint is :pin(_))
  claim is_layout(result, pins, places, frame)
  claim result.terminals.all(terminal => is_own_end(terminal.end, signal, pins))

  uncut = routing.route(frame, signal, pins)
  proof uncut_is_route_for(uncut, frame, pins)
  proof ends_are_needed(uncut, frame, pins, places)
  prove every place in places {
    fuses.passes(uncut, uncut.tree.size(), place, frame) == is_on_the_way(place, pins, frame)
  } by {
    passes_what_is_on_the_way(uncut, frame, pins, place)
  }

  spec before = uncut
  route = fuses.fit(uncut, frame, places)
  proof cut_is_route_for(route, before, pins, places)
  route
}

// On a signal that has a fuse, every supply needs one of its own, which carries its wire's load.
fn check_own_fuses(route: Route, link_loads: [Size]) {
  proved require are_fed(link_loads, route)
  claim if succeeds {
    route.terminals.all(pin => not pin.is_supply or pin.own_fuse is not none)
  }

  claim if succeeds { are_within_own_fuses(link_loads, route) }
  claim if fails Fault(fault) {
    match fault {
      :unfused(end) =>
        route.terminals.any(pin => pin.end == end and pin.is_supply and pin.own_fuse is none)
      :fuse_overloaded(end, fuse, load) => load > fuse and loads_pin(route, end, fuse, load)
      else => false
    }
  }

  if route.terminals.first_where(pin => pin.is_supply and pin.own_fuse is none) is some(pin) {
    fail Fault.unfused(pin.end)
  }

  for link in 1..route.tree.size() {
    for node in [route.tree.parents[link], link] {
      if route.terminals[node].own_fuse is some(fuse) and link_loads[link] > fuse {
        fail Fault.fuse_overloaded(route.terminals[node].end, fuse, link_loads[link])
      }
    }
  }
}

// Returns a rating for each of the route's terminals that's an in-line fuse.
fn rate_fuses(route: Route, link_loads: [Size], standards: Standards) -> List<FuseSize?> {
  proved require link_loads.size == route.terminals.size
  claim if succeeds { are_lowest(result, route, link_loads, standards) }
  claim if fails Fault(fault) {
    fault is :no_rating(end, load)
      and end.joint is :fuse(_)
      and standards.ratings.all(rating => rating.carries < load)
      and any link, terminal in route.terminals {
        terminal.end == end and link_loads.get(link) == load
      }
  }

  var fitted = List<FuseSize?>.filled(route.terminals.size, none)
  for link, terminal in route.terminals {
    if terminal.end.joint is not :fuse(_) { continue }

    rating = ratings.lowest_for(standards.ratings, link_loads[link])
      else fail Fault.no_rating(terminal.end, link_loads[link])
    fitted[link] = rating.size
  }

  fitted
}

// Makes a wire for each of the route's links.
fn cut_wires(route: Route, frame: Frame, standards: Standards) -> Net {
  proved require is_route_for(route, pins_of(route))
  claim if succeeds { builds(result.wires, route, pins_of(route)) }
  claim if succeeds { are_sized(result.wires, pins_of(route), frame, standards) }
  claim if fails Fault(fault) { fault.shows_on(route, frame, standards) }

  has_fuse = route.has_fuse()
  link_loads = loads.of_links(route.tree, route.terminals)
  if has_fuse { check_own_fuses(route, link_loads) }
  fitted = rate_fuses(route, link_loads, standards)
  let_in = if has_fuse { inflows.of_wires(route, fitted) } else { [] }
  fuse_currents = let_in.map(inflow => inflow.fuse_current())
  prove every at, current in fuse_currents {
    has_fuse_current(route, route.terminals[at + 1].end, current, standards)
  }

  var wires = List<Wire>()
  wires.reserve(route.tree.size() - 1)
  for link in 1..route.tree.size() {
    invariant wires.size == link - 1 and follows(wires, route)
    invariant every at, done in wires {
      current = max(link_loads[at + 1], fuse_currents.get(at) else 0)
      done.fuse == fitted[at + 1]
        and has_stated_length(done, frame, standards)
        and is_thinnest_for(done, current, frame, standards)
    }

    from = route.terminals[route.tree.parents[link]].end
    to = route.terminals[link].end
    fuse_current = if has_fuse { fuse_currents[link - 1] } else { 0 }
    wire = cut_wire(frame, standards, from, to, link_loads[link], fuse_current)
    wires.push(Wire { ..wire, fuse: fitted[link] })
  }

  spec pins = pins_of(route)
  proof route_is_thick_enough(wires, route, pins, link_loads)
  proof route_has_fuse(wires, route, pins)
  prove if has_fuse { protection.are_inflows(let_in, wires, pins) } by {
    route_has_inflows(wires, route, pins, fitted, let_in)
  }

  prove if has_fuse { protection.is_protected(wires, pins) } by {
    protection.rated_wires_are_protected(wires, pins, let_in)
  }

  proof route_is_thinnest(wires, route, pins, link_loads, let_in, frame, standards)
  proof route_has_lowest_ratings(wires, route, pins, link_loads, fitted, standards)
  proof route_spares_own_fuses(wires, route, pins, link_loads)
  Net { wires, loads: link_loads[1..], fuse_currents }
}

// `places` has the signal's in-line fuses, whether or not these pins need them.
pub fn wire_signal(
  frame: Frame,
  standards: Standards,
  signal: Size,
  pins: [Terminal],
  places: [End] = [],
) -> Net {
  require every pin in pins { pin.end.signal == signal and pin.end.point < frame.size() }
  proved require are_distinct(pins) and pins.all(pin => pin.end.joint is :pin(_))
  claim if succeeds { is_sound(result.wires, pins, places, frame, standards) }
  claim if succeeds { stays_on_signal(result.wires, signal, pins) }
  claim if fails Fault(fault) { fault.is_real(pins, places, frame, standards) }

  if pins.is_empty() { return Net { wires: [], loads: [], fuse_currents: [] } }

  if not pins.any(pin => pin.is_supply)
      and pins.first_where(pin => pin.draws > 0) is some(starved) {
    fail Fault.no_supply(starved)
  }

  route = lay_out(frame, signal, pins, places)
  prove every fault: Fault {
    if fault.shows_on(route, frame, standards) { fault.is_real(pins, places, frame, standards) }
  } by {
    shown_fault_is_real(fault, route, pins, places, frame, standards)
  }

  net = cut_wires(route, frame, standards)
  prove every at in 0..net.wires.size { is_bridge(net.wires, at) } by {
    link_is_bridge(net.wires, route, at + 1)
  }

  proof route_has_one_wire_per_pin(net.wires, route, pins)
  proof route_joins_all(net.wires, route, pins)
  proof route_has_its_fuses(net.wires, route, pins, places, frame)
  net
}
