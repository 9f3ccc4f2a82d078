// What has to be true of a signal for it to be refused with each fault. Only claims use these.
part of wiring

// The fault is in the design itself. A fuse's load, a fuse current and the sizes that a wire has to
// meet depend on the signal's route, but the other faults don't come from how the wires were
// chosen.
pub spec fn Fault.is_real(
  self,
  pins: [Terminal],
  inline_fuses: [End],
  frame: Frame,
  standards: Standards,
) -> Bool {
  opaque
  match self {
    :no_supply(starved) =>
      pins.has(starved) and starved.draws > 0 and not pins.any(pin => pin.is_supply)
    :overloaded(_, _, load) => pins.size >= 2
      and has_to_feed(pins, load)
      and @shows_on_a_layout(pins, inline_fuses, frame, standards)
    :unfused(end) => pins.size >= 2
      and pins.any(pin => pin.end == end and pin.is_supply and pin.own_fuse is none)
      and (pins.any(pin => pin.own_fuse is not none)
        or inline_fuses.any(fuse => is_on_the_way(fuse, pins, frame)))
    :fuse_overloaded(_, _, _) | :no_rating(_, _) | :unprotected(_, _, _) =>
      @shows_on_a_layout(pins, inline_fuses, frame, standards)
    :no_length(from, to) => from != to
      and is_needed(from, pins, inline_fuses, frame)
      and is_needed(to, pins, inline_fuses, frame)
      and (from.joint is :splice | :fuse(_) or pins.size == 2)
      and @shows_on_a_layout(pins, inline_fuses, frame, standards)
      and path_between(from, to, frame) + slack_between(from, to, frame, standards) == 0
    :alone(end) => pins is [only] and only.end == end and not only.is_optional
  }
}

// A supply's one wire feeds all the other pins, so it carries at least `load` on any route.
spec fn has_to_feed(pins: [Terminal], load: Int) -> Bool {
  opaque
  load == 0
    or pins.any(supply => supply.is_supply and pins.sum(pin => pin.draws) - supply.draws >= load)
}

spec fn Fault.shows_on_a_layout(
  self,
  pins: [Terminal],
  inline_fuses: [End],
  frame: Frame,
  standards: Standards,
) -> Bool {
  any route: Route {
    is_layout(route, pins, inline_fuses, frame) and @shows_on(route, frame, standards)
  }
}

// The route has the pins and the fuses on their way, and has a splice only where they branch.
spec fn is_layout(route: Route, pins: [Terminal], inline_fuses: [End], frame: Frame) -> Bool {
  is_route_for(route, pins)
    and (pins.size >= 2 or route.tree.size() == 1)
    and (pins.size <= 2 or route.terminals[0].end.joint is :splice)
    and route.terminals.all(terminal => is_needed(terminal.end, pins, inline_fuses, frame))
    and every fuse in inline_fuses {
      if is_on_the_way(fuse, pins, frame) { route.terminals.any(each => each.end == fuse) }
    }
}

// The route's terminals are the pins, and splices and in-line fuses that have no equipment.
spec fn is_route_for(route: Route, pins: [Terminal]) -> Bool {
  route.forks_only_at_splices()
    and splitting.are_in_line(route, route.terminals.size)
    and are_distinct(route.terminals)
    and pins_of(route) == pins
    and route.terminals.all(each => each.end.joint is :pin(_) or each == Terminal { end: each.end })
}

spec fn pins_of(route: Route) -> [Terminal] {
  route.terminals.filter(each => each.end.joint is :pin(_))
}

// The route has this fault, once its in-line fuses have their ratings.
spec fn Fault.shows_on(self, route: Route, frame: Frame, standards: Standards) -> Bool {
  opaque
  match self {
    :unfused(end) => route.has_fuse()
      and route.terminals.any(pin => pin.end == end and pin.is_supply and pin.own_fuse is none)
    :fuse_overloaded(end, rating, load) => load > rating and loads_pin(route, end, rating, load)
    :no_rating(end, load) => end.joint is :fuse(_)
      and loads_wire_to(route, end, load)
      and standards.ratings.all(row => row.carries < load)
    :unprotected(from, to, current) => has_link(route, from, to)
      and has_fuse_current(route, to, current, standards)
      and lacks_gauge(from, to, current, frame, standards)
    :overloaded(from, to, load) => has_link(route, from, to)
      and loads_wire_to(route, to, load)
      and lacks_gauge(from, to, load, frame, standards)
    :no_length(from, to) => has_link(route, from, to)
      and path_between(from, to, frame) + slack_between(from, to, frame, standards) == 0
    :no_supply(_) | :alone(_) => false
  }
}

// No gauge that may run between two ends is rated for `current`.
spec fn lacks_gauge(from: End, to: End, current: Int, frame: Frame, standards: Standards) -> Bool {
  standards.gauges.all(gauge => gauge.rating < current or not meets_sizes(gauge, from, to, frame))
}

spec fn has_link(route: Route, from: End, to: End) -> Bool {
  any link in 1..route.tree.size() {
    route.terminals.get(route.tree.parents[link])?.end == from
      and route.terminals.get(link)?.end == to
  }
}

// The pin at `end` has a fuse with that rating, and its wire has that load.
spec fn loads_pin(route: Route, end: End, rating: FuseRating, load: Int) -> Bool {
  any link in 1..route.tree.size() {
    loads.is_fed(route.tree, route.terminals, link, load)
      and any node in [route.tree.parents[link], link] {
        route.terminals.get(node) is some(pin) and pin.end == end and pin.own_fuse == rating
      }
  }
}

spec fn loads_wire_to(route: Route, end: End, load: Int) -> Bool {
  any link, terminal in route.terminals {
    terminal.end == end and loads.is_fed(route.tree, route.terminals, link, load)
  }
}

// With each in-line fuse at its lowest rating, the wire that runs to `end` has that fuse current.
spec fn has_fuse_current(route: Route, end: End, current: Int, standards: Standards) -> Bool {
  opaque
  any link_loads: List<Size> {
    any fuse_ratings: List<FuseRating?> {
      any let_in: List<Inflow> {
        are_fed(link_loads, route)
          and are_lowest(fuse_ratings, route, link_loads, standards)
          and inflows.add_up(let_in, route, fuse_ratings)
          and any link, inflow in let_in {
            link > 0
              and route.terminals.get(link)?.end == end
              and max(inflow.at_from, inflow.at_to) == current
          }
      }
    }
  }
}

spec fn are_fed(link_loads: [Size], route: Route) -> Bool {
  link_loads.size == route.tree.size() == route.terminals.size
    and every link, load in link_loads { loads.is_fed(route.tree, route.terminals, link, load) }
}

// Each in-line fuse, and nothing else, has the lowest rating that carries its load.
spec fn are_lowest(
  fuse_ratings: [FuseRating?],
  route: Route,
  link_loads: [Size],
  standards: Standards,
) -> Bool {
  fuse_ratings.size == route.terminals.size == link_loads.size
    and every link, terminal in route.terminals {
      if terminal.end.joint is :fuse(_) {
        fuse_ratings[link] is some(rating) and is_lowest_for(rating, link_loads[link], standards)
      } else {
        fuse_ratings[link] is none
      }
    }
}

spec fn is_lowest_for(rating: FuseRating, load: Int, standards: Standards) -> Bool {
  standards.ratings.any(row => row.rating == rating and row.carries >= load)
    and every row in standards.ratings { row.rating >= rating or row.carries < load }
}
