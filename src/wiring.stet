// Turns one signal's pins into wires that can be cut, each with its length and thickness.
part wiring/soundness, wiring/real_faults, proofs/wiring

import ./frame { Frame }
import ./gauges { Gauge }
import ./inflows { Inflow }
import ./loads
import ./protection
import ./ratings { RatingRow }
import ./routing { End, Route, Terminal, are_distinct }
import ./splitting
import ./units { FuseRating, Millimeters }

// The company's tables, and the slack for each end of a wire.
pub data Standards {
  gauges: List<Gauge>,
  ratings: List<RatingRow> = [],
  pin_slack: Millimeters,
  splice_slack: Millimeters,
  fuse_slack: Millimeters = 0,  // Only a design with no in-line fuse may leave this out.
}

// `length` is the length to cut, which includes `slack`. If `to` is an in-line fuse, `fuse_rating`
// is its rating.
pub data Wire {
  from: End,
  to: End,
  length: Size,
  slack: Size,
  gauge: Gauge,
  fuse_rating: FuseRating?,
}

// The milliamps that a wire may have to carry, and those that its signal's fuses can let into it.
// It has no fuse current if that signal has no fuse.
pub data Currents { load: Size, fuse_current: Size? = none }

// A signal's wires, and the currents of each. Those aren't part of a Wire, since models can share a
// wire and put different currents through it.
pub data Net { wires: List<Wire> = [], currents: List<Currents> = [] }

pub type Fault =
  | no_supply(Terminal)
  | overloaded(from: End, to: End, load: Size)
  | unfused(End)
  | fuse_overloaded(pin: End, rating: FuseRating, load: Size)
  | no_rating(fuse: End, load: Size)
  | unprotected(from: End, to: End, fuse_current: Size)
  | no_length(from: End, to: End)
  | alone(End)

fn Standards.slack_at(self, end: End) -> Millimeters {
  match end.joint {
    :pin(_) => @pin_slack
    :splice => @splice_slack
    :fuse(_) => @fuse_slack
  }
}

// Routes the signal, and splits its wires at those of `inline_fuses` that are on its way.
fn lay_out(frame: Frame, signal: Size, pins: [Terminal], inline_fuses: [End]) -> Route {
  require inline_fuses.all(fuse => fuse.signal == signal)
  proved require are_distinct(pins) and pins.all(pin => pin.end.joint is :pin(_))
  claim is_layout(result, pins, inline_fuses, frame)
  claim result.terminals.all(terminal => is_own_end(terminal.end, signal, pins))

  whole = routing.route(frame, signal, pins)
  proof whole_is_route_for(whole, frame, pins)
  proof ends_are_needed(whole, frame, pins, inline_fuses)
  prove every fuse in inline_fuses {
    splitting.passes(whole, whole.tree.size(), fuse, frame) == is_on_the_way(fuse, pins, frame)
  } by {
    passes_what_is_on_the_way(whole, frame, pins, fuse)
  }

  spec before = whole
  route = splitting.split_at_fuses(whole, frame, inline_fuses)
  proof split_is_route_for(route, before, pins, inline_fuses)
  route
}

// On a signal that has a fuse, every supply needs one of its own, which carries its wire's load.
fn check_own_fuses(route: Route, link_loads: [Size]) {
  proved require are_fed(link_loads, route)
  claim if succeeds {
    route.terminals.all(pin => not pin.is_supply or pin.own_fuse is not none)
  }

  claim if succeeds { are_within_own_fuses(link_loads, route) }
  claim if fails Fault(fault) {
    match fault {
      :unfused(end) =>
        route.terminals.any(pin => pin.end == end and pin.is_supply and pin.own_fuse is none)
      :fuse_overloaded(end, rating, load) => load > rating and loads_pin(route, end, rating, load)
      else => false
    }
  }

  if route.terminals.first_where(pin => pin.is_supply and pin.own_fuse is none) is some(pin) {
    fail Fault.unfused(pin.end)
  }

  for link in 1..route.tree.size() {
    for node in [route.tree.parents[link], link] {
      if route.terminals[node].own_fuse is some(rating) and link_loads[link] > rating {
        fail Fault.fuse_overloaded(route.terminals[node].end, rating, link_loads[link])
      }
    }
  }
}

// Returns a rating for each of the route's terminals that's an in-line fuse.
fn rate_fuses(route: Route, link_loads: [Size], standards: Standards) -> List<FuseRating?> {
  proved require link_loads.size == route.terminals.size
  claim if succeeds { are_lowest(result, route, link_loads, standards) }
  claim if fails Fault(fault) {
    fault is :no_rating(end, load)
      and end.joint is :fuse(_)
      and standards.ratings.all(row => row.carries < load)
      and any link, terminal in route.terminals {
        terminal.end == end and link_loads.get(link) == load
      }
  }

  var fuse_ratings = List<FuseRating?>.filled(route.terminals.size, none)
  for link, terminal in route.terminals {
    if terminal.end.joint is not :fuse(_) { continue }

    row = ratings.lowest_for(standards.ratings, link_loads[link])
      else fail Fault.no_rating(terminal.end, link_loads[link])
    fuse_ratings[link] = row.rating
  }

  fuse_ratings
}

// What a link's wire has to be made for. If the link runs to an in-line fuse, `fuse_rating` is its
// rating.
data Needs { currents: Currents, fuse_rating: FuseRating? = none }

// Returns the needs of each link, on a signal that has a fuse. All the fuses are checked before any
// wire is made, so that a fault in one of them is reported first.
fn needs_with_fuses(route: Route, link_loads: [Size], standards: Standards) -> List<Needs> {
  proved require are_fed(link_loads, route) and route.has_fuse()
  claim if succeeds { are_needs_with_fuses(result, route, link_loads, standards) }
  claim if fails Fault(fault) {
    every frame: Frame { fault.shows_on(route, frame, standards) }
  }

  check_own_fuses(route, link_loads)
  fuse_ratings = rate_fuses(route, link_loads, standards)
  let_in = inflows.of_links(route, fuse_ratings)
  List.filled_by(route.tree.size(), link => Needs {
    currents: Currents { load: link_loads[link], fuse_current: let_in[link].fuse_current() },
    fuse_rating: fuse_ratings[link],
  })
}

fn make_wire(frame: Frame, standards: Standards, from: End, to: End, needs: Needs) -> Wire {
  require from.point < frame.size() and to.point < frame.size()
  claim if succeeds { result.from == from and result.to == to }
  claim if succeeds { is_made_for(result, needs, frame, standards) }

  load = needs.currents.load
  current = max(load, needs.currents.fuse_current else load)

  // A path's size is in the table, so the wire gets just that unless it isn't rated for the
  // current.
  named_area = frame.tree.heaviest(frame.areas, from.point, to.point)
  gauge = gauges.thinnest_for(standards.gauges, current, named_area) else {
    if current > load { fail Fault.unprotected(from, to, current) }

    fail Fault.overloaded(from, to, load)
  }

  slack = frame.tree.distance(frame.slacks, from.point, to.point)
    + standards.slack_at(from)
    + standards.slack_at(to)
  length = frame.tree.distance(frame.lengths, from.point, to.point) + slack
  if length == 0 { fail Fault.no_length(from, to) }

  Wire { from, to, length, slack, gauge, fuse_rating: needs.fuse_rating }
}

// Makes a wire for each of the route's links.
fn make_wires(route: Route, frame: Frame, standards: Standards) -> Net {
  proved require is_route_for(route, pins_of(route))
  claim if succeeds { builds(result.wires, route, pins_of(route)) }
  claim if succeeds { are_sized(result.wires, pins_of(route), frame, standards) }
  claim if fails Fault(fault) { fault.shows_on(route, frame, standards) }

  link_loads = loads.of_links(route.tree, route.terminals)
  needs = if route.has_fuse() {
    needs_with_fuses(route, link_loads, standards)
  } else {
    link_loads.map(load => Needs { currents: Currents { load } })
  }

  proof needs_have_fuse_currents(needs, route, link_loads, standards)

  var wires = List<Wire>()
  wires.reserve(route.tree.size() - 1)
  for link in 1..route.tree.size() {
    invariant wires.size == link - 1 and follows(wires, route)
    invariant are_made_for(wires, needs, frame, standards)

    from = route.terminals[route.tree.parents[link]].end
    wires.push(make_wire(frame, standards, from, route.terminals[link].end, needs[link]))
  }

  proof made_wires_are_sized(wires, route, needs, link_loads, frame, standards)

  // The root has no link, and so no wire.
  Net { wires, currents: needs[1..].map(each => each.currents) }
}

// `inline_fuses` has all of the signal's, whether or not these pins need them.
pub fn wire_signal(
  frame: Frame,
  standards: Standards,
  signal: Size,
  pins: [Terminal],
  inline_fuses: [End],
) -> Net {
  require every pin in pins { pin.end.signal == signal and pin.end.point < frame.size() }
  proved require are_distinct(pins) and pins.all(pin => pin.end.joint is :pin(_))
  claim if succeeds { is_sound(result.wires, pins, inline_fuses, frame, standards) }
  claim if succeeds { stays_on_signal(result.wires, signal, pins) }
  claim if fails Fault(fault) { fault.is_real(pins, inline_fuses, frame, standards) }

  if pins.is_empty() { return Net {} }

  if not pins.any(pin => pin.is_supply)
      and pins.first_where(pin => pin.draws > 0) is some(starved) {
    fail Fault.no_supply(starved)
  }

  route = lay_out(frame, signal, pins, inline_fuses)
  prove every fault: Fault {
    if fault.shows_on(route, frame, standards) {
      fault.is_real(pins, inline_fuses, frame, standards)
    }
  } by {
    shown_fault_is_real(fault, route, pins, inline_fuses, frame, standards)
  }

  net = make_wires(route, frame, standards)
  prove every at in 0..net.wires.size { is_bridge(net.wires, at) } by {
    link_is_bridge(net.wires, route, at + 1)
  }

  proof route_has_one_wire_per_pin(net.wires, route, pins)
  proof route_joins_all(net.wires, route, pins)
  proof route_has_its_fuses(net.wires, route, pins, inline_fuses, frame)
  net
}
