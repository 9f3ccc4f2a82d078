// Why wires that follow a route keep the rules for a signal.
part of wiring

// The wires are the route's first links, in order.
spec fn follows(wires: [Wire], route: Route) -> Bool {
  wires.size < route.tree.size() == route.terminals.size and every at, wire in wires {
    wire.to == route.terminals[at + 1].end
      and wire.from == route.terminals[route.tree.parents[at + 1]].end
  }
}

// The route's terminals are splices followed by the pins.
spec fn ends_with(route: Route, pins: [Terminal]) -> Bool {
  splice_count = route.terminals.size - pins.size
  splice_count >= 0
    and route.terminals[splice_count..] == pins
    and route.terminals[..splice_count].all(
      splice => splice.end.joint is :splice and splice.draws == 0 and not splice.is_supply
    )
}

// The wires are all of the links of a route for the pins.
spec fn builds(wires: [Wire], route: Route, pins: [Terminal]) -> Bool {
  follows(wires, route) and wires.size == route.tree.size() - 1 and ends_with(route, pins)
}

// If at most one link leaves `part`, each terminal is on the same side as that link's lower end or
// as the root. A `link` that isn't in the tree stands for none.
proof fn side_of(wires: [Wire], route: Route, part: [End], link: Int, node: Int) {
  require follows(wires, route) and 0 <= node <= wires.size and link > 0
  require is_only_way_in(wires, link - 1, part)
  decreases node
  claim part.has(route.terminals[node].end)
    == part.has(route.terminals[if route.tree.is_under(node, link) { link } else { 0 }].end)

  if node > 0 and node != link { side_of(wires, route, part, link, route.tree.parents[node]) }
}

proof fn route_joins_all(wires: [Wire], route: Route, pins: [Terminal]) {
  require builds(wires, route, pins)
  claim joins_all(wires, pins)

  prove every part: List<End> {
    if not wires.any(wire => wire.leaves(part)) {
      every pin in pins { part.has(pin.end) == part.has(route.terminals[0].end) }
    }
  } by {
    prove every at, pin in pins { part.has(pin.end) == part.has(route.terminals[0].end) } by {
      side_of(wires, route, part, route.tree.size(), route.terminals.size - pins.size + at)
    }
  }
}

proof fn drawn_is_fed(
  wires: [Wire],
  route: Route,
  pins: [Terminal],
  part: [End],
  link: Int,
  supply: Int,
) {
  require builds(wires, route, pins) and 0 <= supply <= wires.size and link > 0
  require is_only_way_in(wires, link - 1, part) and not part.has(route.terminals[supply].end)
  claim drawn_in(part, pins) <= loads.fed_through(route.tree, route.terminals, link, supply)

  side_of(wires, route, part, link, supply)
  prove every node, terminal in route.terminals {
    if part.has(terminal.end) { route.tree.separates(link, node, supply) }
  }

  prove drawn_in(part, pins) <= drawn_in(part, route.terminals)
}

proof fn route_is_thick_enough(wires: [Wire], route: Route, pins: [Terminal], link_loads: [Size]) {
  require builds(wires, route, pins) and link_loads.size == route.tree.size()
  require every at, wire in wires { wire.gauge.rating >= link_loads[at + 1] }
  require every link in 0..route.tree.size() {
    every supply, terminal in route.terminals {
      if terminal.is_supply {
        link_loads[link] >= loads.fed_through(route.tree, route.terminals, link, supply)
      }
    }
  }

  claim is_thick_enough(wires, pins)

  prove every part: List<End> {
    every at, wire in wires {
      if is_only_way_in(wires, at, part)
          and pins.any(pin => pin.is_supply and not part.has(pin.end)) {
        drawn_in(part, pins) <= wire.gauge.rating
      }
    }
  } by {
    if pins.find_where(pin => pin.is_supply and not part.has(pin.end)) is some(supply) {
      drawn_is_fed(wires, route, pins, part, at + 1, route.terminals.size - pins.size + supply)
    }
  }
}

proof fn route_is_distinct(route: Route, frame: Frame, pins: [Terminal]) {
  require ends_with(route, pins)
  require routing.are_at_branches(route.terminals[..route.terminals.size - pins.size], frame, pins)
  require are_distinct(pins) and pins.all(pin => pin.end.joint is :pin(_))
  claim are_distinct(route.terminals)
}

// The ends that `link` parts from the terminal `from`, among the route's first `count`.
spec fn ends_beyond(route: Route, link: Int, from: Int, count: Int) -> [End] {
  decreases count
  claim result.size <= max(count, 0)

  terminal = route.terminals.get(count - 1) else return []
  earlier = ends_beyond(route, link, from, count - 1)
  if route.tree.separates(link, count - 1, from) { earlier + [terminal.end] } else { earlier }
}

proof fn ends_beyond_has(route: Route, link: Int, from: Int, count: Int) {
  require are_distinct(route.terminals) and 0 <= count <= route.terminals.size
  decreases count
  claim every node, terminal in route.terminals {
    ends_beyond(route, link, from, count).has(terminal.end)
      == (node < count and route.tree.separates(link, node, from))
  }

  if count > 0 { ends_beyond_has(route, link, from, count - 1) }
}

proof fn link_is_bridge(wires: [Wire], route: Route, link: Int) {
  require follows(wires, route) and are_distinct(route.terminals) and 0 < link <= wires.size
  claim is_bridge(wires, link - 1)

  ends_beyond_has(route, link, 0, route.terminals.size)
}

proof fn route_has_one_wire_per_pin(wires: [Wire], route: Route, pins: [Terminal]) {
  require builds(wires, route, pins) and are_distinct(route.terminals)
  require wires.size <= 1 or every link in 1..route.tree.size() {
    route.tree.parents[link] < route.terminals.size - pins.size
  }

  claim has_one_wire_per_pin(wires)
}

proof fn part_shows_load(wires: [Wire], at: Int, pins: [Terminal], rating: Int, part: List<End>) {
  require part.size <= 1 << 48 and is_only_way_in(wires, at, part) and drawn_in(part, pins) > rating
  require pins.any(pin => pin.is_supply and not part.has(pin.end))
  claim feeds_more_than(wires, at, pins, rating)
}

proof fn fed_is_drawn(
  wires: [Wire],
  route: Route,
  pins: [Terminal],
  link: Int,
  supply: Int,
  rating: Int,
) {
  require builds(wires, route, pins) and are_distinct(route.terminals) and 0 < link <= wires.size
  require 0 <= supply <= wires.size and route.terminals[supply].is_supply
  require loads.fed_through(route.tree, route.terminals, link, supply) > rating
  claim feeds_more_than(wires, link - 1, pins, rating)

  part = ends_beyond(route, link, supply, route.terminals.size)
  ends_beyond_has(route, link, supply, route.terminals.size)
  splice_count = route.terminals.size - pins.size
  prove drawn_in(part, route.terminals)
    == loads.fed_through(route.tree, route.terminals, link, supply)
  prove drawn_in(part, route.terminals[..splice_count]) == 0
  prove drawn_in(part, pins) == drawn_in(part, route.terminals)
  prove supply >= splice_count and pins[supply - splice_count] == route.terminals[supply]
  part_shows_load(wires, link - 1, pins, rating, part)
}

proof fn route_is_thinnest(
  wires: [Wire],
  route: Route,
  pins: [Terminal],
  link_loads: [Size],
  standards: Standards,
) {
  require builds(wires, route, pins)
    and are_distinct(route.terminals)
    and link_loads.size == route.tree.size()
  require every link, load in link_loads { loads.is_fed(route.tree, route.terminals, link, load) }
  require every at, wire in wires {
    every gauge in standards.gauges {
      gauge.area >= wire.gauge.area or gauge.rating < link_loads[at + 1]
    }
  }

  claim is_thinnest(wires, pins, standards)

  prove every at, wire in wires {
    every gauge in standards.gauges {
      if gauge.area < wire.gauge.area { feeds_more_than(wires, at, pins, gauge.rating) }
    }
  } by {
    prove every supply, terminal in route.terminals {
      if terminal.is_supply
          and link_loads[at + 1] == loads.fed_through(route.tree, route.terminals, at + 1, supply) {
        feeds_more_than(wires, at, pins, gauge.rating)
      }
    } by {
      fed_is_drawn(wires, route, pins, at + 1, supply, gauge.rating)
    }
  }
}

proof fn ends_are_needed(route: Route, frame: Frame, pins: [Terminal]) {
  require ends_with(route, pins)
    and route.terminals.all(terminal => terminal.end.point < frame.size())
  require routing.are_at_branches(route.terminals[..route.terminals.size - pins.size], frame, pins)
  claim route.terminals.all(terminal => is_needed(terminal.end, pins, frame))
}

proof fn load_is_forced(route: Route, pins: [Terminal], link: Int, load: Int) {
  require ends_with(route, pins) and loads.is_fed(route.tree, route.terminals, link, load)
  claim has_to_feed(pins, load)

  splice_count = route.terminals.size - pins.size
  prove route.terminals[..splice_count].sum(pin => pin.draws) == 0
}
