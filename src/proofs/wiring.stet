// Why wires that follow a route keep the rules for a signal.
part of wiring

// The wires are the route's first links, in order.
spec fn follows(wires: [Wire], route: Route) -> Bool {
  wires.size < route.tree.size() == route.terminals.size and every at, wire in wires {
    wire.to == route.terminals[at + 1].end
      and wire.from == route.terminals[route.tree.parents[at + 1]].end
  }
}

// The route's terminals are splices followed by the pins.
spec fn ends_with(route: Route, pins: [Terminal]) -> Bool {
  splice_count = route.terminals.size - pins.size
  splice_count >= 0
    and route.terminals[splice_count..] == pins
    and route.terminals[..splice_count].all(
      splice => splice.end.joint is :splice and splice == Terminal { end: splice.end }
    )
}

// The wires are all of the links of a route for the pins.
spec fn builds(wires: [Wire], route: Route, pins: [Terminal]) -> Bool {
  follows(wires, route) and wires.size == route.tree.size() - 1 and is_route_for(route, pins)
}

// If at most one link leaves `part`, each terminal is on the same side as that link's lower end or
// as the root. A `link` that isn't in the tree stands for none.
proof fn side_of(wires: [Wire], route: Route, part: [End], link: Int, node: Int) {
  require follows(wires, route) and 0 <= node <= wires.size and link > 0
  require is_only_way_in(wires, link - 1, part)
  decreases node
  claim part.has(route.terminals[node].end)
    == part.has(route.terminals[if route.tree.is_under(node, link) { link } else { 0 }].end)

  if node > 0 and node != link { side_of(wires, route, part, link, route.tree.parents[node]) }
}

proof fn route_joins_all(wires: [Wire], route: Route, pins: [Terminal]) {
  require builds(wires, route, pins)
  claim joins_all(wires, pins)

  prove every part: List<End> {
    if not wires.any(wire => wire.leaves(part)) {
      every pin in pins { part.has(pin.end) == part.has(route.terminals[0].end) }
    }
  } by {
    prove every node, terminal in route.terminals {
      part.has(terminal.end) == part.has(route.terminals[0].end)
    }
  }
}

proof fn drawn_is_fed(
  wires: [Wire],
  route: Route,
  pins: [Terminal],
  part: [End],
  link: Int,
  supply: Int,
) {
  require builds(wires, route, pins) and 0 <= supply <= wires.size and link > 0
  require is_only_way_in(wires, link - 1, part) and not part.has(route.terminals[supply].end)
  claim drawn_in(part, pins) <= loads.fed_through(route.tree, route.terminals, link, supply)

  side_of(wires, route, part, link, supply)
  prove every node, terminal in route.terminals {
    if part.has(terminal.end) { route.tree.separates(link, node, supply) }
  }
}

// No supply feeds more through a link than its load.
spec fn are_upper_bounds(link_loads: [Size], route: Route) -> Bool {
  link_loads.size == route.tree.size() and every link in 0..route.tree.size() {
    every supply, terminal in route.terminals {
      if terminal.is_supply {
        link_loads[link] >= loads.fed_through(route.tree, route.terminals, link, supply)
      }
    }
  }
}

proof fn feeds_its_load_at_most(
  wires: [Wire],
  route: Route,
  pins: [Terminal],
  link_loads: [Size],
  at: Int,
  limit: Int,
) {
  require builds(wires, route, pins) and are_upper_bounds(link_loads, route)
  require 0 <= at < wires.size and link_loads[at + 1] <= limit
  claim not feeds_more_than(wires, at, pins, limit)

  prove every part: List<End> {
    if is_only_way_in(wires, at, part)
        and pins.any(pin => pin.is_supply and not part.has(pin.end)) {
      drawn_in(part, pins) <= limit
    }
  } by {
    if route.terminals.find_where(pin => pin.is_supply and not part.has(pin.end)) is some(supply) {
      drawn_is_fed(wires, route, pins, part, at + 1, supply)
    }
  }
}

proof fn route_is_thick_enough(wires: [Wire], route: Route, pins: [Terminal], link_loads: [Size]) {
  require builds(wires, route, pins) and are_upper_bounds(link_loads, route)
  require every at, wire in wires { wire.gauge.rating >= link_loads[at + 1] }
  claim is_thick_enough(wires, pins)

  prove every at, wire in wires { not feeds_more_than(wires, at, pins, wire.gauge.rating) } by {
    feeds_its_load_at_most(wires, route, pins, link_loads, at, wire.gauge.rating)
  }
}

proof fn whole_is_route_for(route: Route, frame: Frame, pins: [Terminal]) {
  require ends_with(route, pins) and route.terminals.size == route.tree.size()
  require routing.are_at_branches(route.terminals[..route.terminals.size - pins.size], frame, pins)
  require are_distinct(pins) and pins.all(pin => pin.end.joint is :pin(_))
  require route.terminals.size <= 2 or every link in 1..route.tree.size() {
    route.tree.parents[link] < route.terminals.size - pins.size
  }

  claim route.terminals.all(each => each.end.joint is not :fuse(_))
  claim is_route_for(route, pins)
}

proof fn pins_are_not_fuses(terminals: [Terminal]) {
  claim terminals
      .filter(each => each.end.joint is not :fuse(_))
      .filter(each => each.end.joint is :pin(_))
    == terminals.filter(each => each.end.joint is :pin(_))
}

proof fn split_is_route_for(split: Route, whole: Route, pins: [Terminal], inline_fuses: [End]) {
  require is_route_for(whole, pins)
    and splitting.adds_only_fuses(split.terminals, whole.terminals, inline_fuses)
  require split.forks_only_at_splices() and splitting.are_in_line(split, split.terminals.size)
  require are_distinct(split.terminals)
  claim is_route_for(split, pins) and split.terminals[0] == whole.terminals[0]
  claim split.terminals.all(each => each.end.joint is :fuse(_) or whole.terminals.has(each))
  claim split.terminals.any(each => each.end.joint is :fuse(_))
    or split.terminals == whole.terminals

  pins_are_not_fuses(split.terminals)
}

proof fn passes_what_is_on_the_way(route: Route, frame: Frame, pins: [Terminal], fuse: End) {
  require ends_with(route, pins) and route.terminals.size == route.tree.size()
  require route.terminals.all(
    each => each.end.signal == fuse.signal and each.end.point < frame.size()
  )
  require routing.are_at_branches(route.terminals[..route.terminals.size - pins.size], frame, pins)
  claim splitting.passes(route, route.tree.size(), fuse, frame) == is_on_the_way(fuse, pins, frame)

  if fuse.joint is :fuse(toward) and frame.path_joining(fuse.point, toward) is some(path) {
    points = routing.points_of(pins)

    if splitting.passes(route, route.tree.size(), fuse, frame) {
      prove every terminal in route.terminals {
        points.any(point => not frame.tree.separates(path, terminal.end.point, point))
      } by {
        frame.has_pin_on_same_side(points, terminal.end.point, path)
      }
    } else {
      prove every node, terminal in route.terminals {
        not frame.tree.separates(path, terminal.end.point, route.terminals[0].end.point)
      }
    }
  }
}

// The ends that `link` parts from the terminal `from`, among the route's first `count`.
spec fn ends_beyond(route: Route, link: Int, from: Int, count: Int) -> [End] {
  decreases count
  claim result.size <= max(count, 0)

  terminal = route.terminals.get(count - 1) else return []
  earlier = ends_beyond(route, link, from, count - 1)
  if route.tree.separates(link, count - 1, from) { earlier + [terminal.end] } else { earlier }
}

proof fn ends_beyond_has(route: Route, link: Int, from: Int, count: Int) {
  require are_distinct(route.terminals) and 0 <= count <= route.terminals.size
  decreases count
  claim every node, terminal in route.terminals {
    ends_beyond(route, link, from, count).has(terminal.end)
      == (node < count and route.tree.separates(link, node, from))
  }

  if count > 0 { ends_beyond_has(route, link, from, count - 1) }
}

proof fn link_is_bridge(wires: [Wire], route: Route, link: Int) {
  require follows(wires, route) and are_distinct(route.terminals) and 0 < link <= wires.size
  claim is_bridge(wires, link - 1)

  ends_beyond_has(route, link, 0, route.terminals.size)
}

proof fn route_has_one_wire_per_pin(wires: [Wire], route: Route, pins: [Terminal]) {
  require builds(wires, route, pins)
  claim has_one_wire_per_pin(wires)
}

proof fn part_shows_load(wires: [Wire], at: Int, pins: [Terminal], rating: Int, part: List<End>) {
  require is_only_way_in(wires, at, part) and drawn_in(part, pins) > rating
  require pins.any(pin => pin.is_supply and not part.has(pin.end))
  claim feeds_more_than(wires, at, pins, rating)
}

proof fn fed_is_drawn(
  wires: [Wire],
  route: Route,
  pins: [Terminal],
  link: Int,
  supply: Int,
  rating: Int,
) {
  require builds(wires, route, pins) and 0 < link <= wires.size
  require 0 <= supply <= wires.size and route.terminals[supply].is_supply
  require loads.fed_through(route.tree, route.terminals, link, supply) > rating
  claim feeds_more_than(wires, link - 1, pins, rating)

  part = ends_beyond(route, link, supply, route.terminals.size)
  ends_beyond_has(route, link, supply, route.terminals.size)
  prove drawn_in(part, route.terminals)
    == loads.fed_through(route.tree, route.terminals, link, supply)
  prove drawn_in(part, pins) == drawn_in(part, route.terminals)
  prove pins.has(route.terminals[supply])
  part_shows_load(wires, link - 1, pins, rating, part)
}

proof fn feeds_its_load(
  wires: [Wire],
  route: Route,
  pins: [Terminal],
  link_loads: [Size],
  at: Int,
  limit: Int,
) {
  require builds(wires, route, pins) and are_fed(link_loads, route)
  require 0 <= at < wires.size and 0 <= limit < link_loads[at + 1]
  claim feeds_more_than(wires, at, pins, limit)

  prove every supply, terminal in route.terminals {
    if terminal.is_supply
        and link_loads[at + 1] == loads.fed_through(route.tree, route.terminals, at + 1, supply) {
      feeds_more_than(wires, at, pins, limit)
    }
  } by {
    fed_is_drawn(wires, route, pins, at + 1, supply, limit)
  }
}

proof fn route_is_thinnest(
  wires: [Wire],
  route: Route,
  pins: [Terminal],
  link_loads: [Size],
  let_in: List<Inflow>,
  frame: Frame,
  standards: Standards,
) {
  require builds(wires, route, pins) and are_fed(link_loads, route)
  require let_in.is_empty()
    or (protection.has_fuse(wires, pins) and protection.are_inflows(let_in, wires, pins))
  require every at, wire in wires {
    every gauge in standards.gauges {
      gauge.area >= wire.gauge.area
        or not meets_sizes(gauge, wire.from, wire.to, frame)
        or gauge.rating < link_loads[at + 1]
        or (let_in.get(at) is some(inflow) and gauge.rating < inflow.fuse_current())
    }
  }

  claim is_thinnest(wires, pins, frame, standards)

  prove every at in 0..wires.size {
    every gauge in standards.gauges {
      if gauge.rating < link_loads[at + 1] { feeds_more_than(wires, at, pins, gauge.rating) }
    }
  } by {
    feeds_its_load(wires, route, pins, link_loads, at, gauge.rating)
  }
}

proof fn ends_are_needed(route: Route, frame: Frame, pins: [Terminal], inline_fuses: [End]) {
  require ends_with(route, pins)
    and route.terminals.all(terminal => terminal.end.point < frame.size())
  require routing.are_at_branches(route.terminals[..route.terminals.size - pins.size], frame, pins)
  claim route.terminals.all(terminal => is_needed(terminal.end, pins, inline_fuses, frame))
}

proof fn load_is_forced(route: Route, pins: [Terminal], link: Int, load: Int) {
  require is_route_for(route, pins) and loads.is_fed(route.tree, route.terminals, link, load)
  claim has_to_feed(pins, load)

  prove route.terminals.sum(pin => pin.draws) == pins.sum(pin => pin.draws)
}

proof fn route_has_its_fuses(
  wires: [Wire],
  route: Route,
  pins: [Terminal],
  inline_fuses: [End],
  frame: Frame,
) {
  require builds(wires, route, pins) and every fuse in inline_fuses {
    if is_on_the_way(fuse, pins, frame) { route.terminals.any(each => each.end == fuse) }
  }

  claim has_its_fuses(wires, pins, inline_fuses, frame)
}

// Each wire has the rating of the terminal that it runs to.
spec fn has_ratings(wires: [Wire], fuse_ratings: [FuseRating?]) -> Bool {
  fuse_ratings.size == wires.size + 1
    and fuse_ratings[0] is none
    and every at, wire in wires { wire.fuse_rating == fuse_ratings[at + 1] }
}

proof fn fuses_at(
  wires: [Wire],
  route: Route,
  pins: [Terminal],
  fuse_ratings: [FuseRating?],
  node: Int,
) {
  require builds(wires, route, pins)
    and has_ratings(wires, fuse_ratings)
    and 0 <= node <= wires.size
  claim protection.rating_at(route.terminals[node].end, wires) == fuse_ratings[node]
  claim protection.own_fuse_at(route.terminals[node].end, pins) == route.terminals[node].own_fuse
}

proof fn brought_alike(wires: [Wire], route: Route, let_in: [Inflow], node: Int, except: Int) {
  require follows(wires, route) and are_distinct(route.terminals)
  require 0 <= node <= wires.size == let_in.size - 1
  claim protection.brought_to(route.terminals[node].end, except, let_in[1..], wires)
    == inflows.brought_to(node, except + 1, let_in, route)
}

proof fn route_has_inflows(
  wires: [Wire],
  route: Route,
  pins: [Terminal],
  fuse_ratings: [FuseRating?],
  let_in: [Inflow],
) {
  require builds(wires, route, pins) and has_ratings(wires, fuse_ratings)
  require inflows.add_up(let_in, route, fuse_ratings)
  claim protection.are_inflows(let_in[1..], wires, pins)

  prove every at, wire in wires {
    let_in[at + 1].at_from == protection.let_into(at, wire.from, let_in[1..], wires, pins)
  } by {
    fuses_at(wires, route, pins, fuse_ratings, route.tree.parents[at + 1])
    brought_alike(wires, route, let_in, route.tree.parents[at + 1], at)
  }

  // The same goes for each wire's other end.
  prove every at, wire in wires {
    let_in[at + 1].at_to == protection.let_into(at, wire.to, let_in[1..], wires, pins)
  } by {
    fuses_at(wires, route, pins, fuse_ratings, at + 1)
    brought_alike(wires, route, let_in, at + 1, at)
  }
}

proof fn shown_fault_is_real(
  fault: Fault,
  route: Route,
  pins: [Terminal],
  inline_fuses: [End],
  frame: Frame,
  standards: Standards,
) {
  require is_layout(route, pins, inline_fuses, frame) and fault.shows_on(route, frame, standards)
  claim fault.is_real(pins, inline_fuses, frame, standards)

  prove route.terminals.all(each => each.end.joint is not :pin(_) or pins.has(each))

  if fault is :overloaded(_, _, load) {
    prove every link in 0..route.terminals.size {
      if loads.is_fed(route.tree, route.terminals, link, load) { has_to_feed(pins, load) }
    } by {
      load_is_forced(route, pins, link, load)
    }
  }
}

proof fn route_has_lowest_ratings(
  wires: [Wire],
  route: Route,
  pins: [Terminal],
  link_loads: [Size],
  fuse_ratings: [FuseRating?],
  standards: Standards,
) {
  require builds(wires, route, pins)
    and are_fed(link_loads, route)
    and are_upper_bounds(link_loads, route)
  require has_ratings(wires, fuse_ratings)
    and are_lowest(fuse_ratings, route, link_loads, standards)
  claim ratings_suit_loads(wires, pins, standards)

  prove every at in 0..wires.size {
    every row in standards.ratings {
      feeds_more_than(wires, at, pins, row.carries) == (link_loads[at + 1] > row.carries)
    }
  } by {
    if link_loads[at + 1] > row.carries {
      feeds_its_load(wires, route, pins, link_loads, at, row.carries)
    } else {
      feeds_its_load_at_most(wires, route, pins, link_loads, at, row.carries)
    }
  }
}

spec fn are_within_own_fuses(link_loads: [Size], route: Route) -> Bool {
  link_loads.size == route.tree.size() == route.terminals.size
    and every link in 1..route.tree.size() {
      every node in [route.tree.parents[link], link] {
        if route.terminals[node].own_fuse is some(rating) { link_loads[link] <= rating }
      }
    }
}

proof fn route_spares_own_fuses(wires: [Wire], route: Route, pins: [Terminal], link_loads: [Size]) {
  require builds(wires, route, pins) and are_upper_bounds(link_loads, route)
  require are_within_own_fuses(link_loads, route)
  claim own_fuses_carry_loads(wires, pins)

  prove every at, wire in wires {
    every pin in route.terminals {
      if wire.ends_at(pin.end) and pin.own_fuse is some(rating) {
        not feeds_more_than(wires, at, pins, rating)
      }
    }
  } by {
    if pin.own_fuse is some(rating) {
      feeds_its_load_at_most(wires, route, pins, link_loads, at, rating)
    }
  }
}

// Each link needs its load, and the rating and the inflow that these lists give it.
spec fn come_from(
  needs: [Needs],
  link_loads: [Size],
  fuse_ratings: [FuseRating?],
  let_in: [Inflow],
) -> Bool {
  needs.size == link_loads.size == fuse_ratings.size == let_in.size and every link, each in needs {
    each.currents.load == link_loads[link]
      and each.currents.fuse_current == max(let_in[link].at_from, let_in[link].at_to)
      and each.fuse_rating == fuse_ratings[link]
  }
}

// The signal's own fuses are in order, and the needs come from its lowest in-line ratings.
spec fn are_needs_with_fuses(
  needs: [Needs],
  route: Route,
  link_loads: [Size],
  standards: Standards,
) -> Bool {
  route.terminals.all(pin => not pin.is_supply or pin.own_fuse is not none)
    and are_within_own_fuses(link_loads, route)
    and any fuse_ratings: List<FuseRating?> {
      any let_in: List<Inflow> {
        are_lowest(fuse_ratings, route, link_loads, standards)
          and inflows.add_up(let_in, route, fuse_ratings)
          and come_from(needs, link_loads, fuse_ratings, let_in)
      }
    }
}

// The needs are right for the route, with fuses or without.
spec fn are_needs(needs: [Needs], route: Route, link_loads: [Size], standards: Standards) -> Bool {
  needs.size == link_loads.size
    and (every link, each in needs { each.currents.load == link_loads[link] })
    and if route.has_fuse() {
      are_needs_with_fuses(needs, route, link_loads, standards)
    } else {
      needs.all(each => each.currents.fuse_current is none and each.fuse_rating is none)
    }
}

spec fn is_made_for(wire: Wire, needs: Needs, frame: Frame, standards: Standards) -> Bool {
  current = max(needs.currents.load, needs.currents.fuse_current else 0)
  wire.fuse_rating == needs.fuse_rating
    and has_stated_length(wire, frame, standards)
    and is_thinnest_for(wire, current, frame, standards)
}

// Each wire so far is made for its link, which is one later in `needs`.
spec fn are_made_for(wires: [Wire], needs: [Needs], frame: Frame, standards: Standards) -> Bool {
  wires.size < needs.size
    and every at, wire in wires { is_made_for(wire, needs[at + 1], frame, standards) }
}

proof fn needs_have_fuse_currents(
  needs: [Needs],
  route: Route,
  link_loads: List<Size>,
  standards: Standards,
) {
  require are_fed(link_loads, route) and are_needs(needs, route, link_loads, standards)
  claim every link in 1..needs.size {
    if needs[link].currents.fuse_current is some(current) {
      has_fuse_current(route, route.terminals[link].end, current, standards)
    }
  }
}

proof fn fused_wires_are_sized(
  wires: [Wire],
  route: Route,
  needs: [Needs],
  link_loads: [Size],
  fuse_ratings: [FuseRating?],
  let_in: List<Inflow>,
  frame: Frame,
  standards: Standards,
) {
  require builds(wires, route, pins_of(route)) and are_made_for(wires, needs, frame, standards)
  require are_fed(link_loads, route) and are_upper_bounds(link_loads, route)
  require route.has_fuse()
    and route.terminals.all(pin => not pin.is_supply or pin.own_fuse is not none)
  require are_lowest(fuse_ratings, route, link_loads, standards)
    and inflows.add_up(let_in, route, fuse_ratings)
  require come_from(needs, link_loads, fuse_ratings, let_in)
  claim protection.is_protected(wires, pins_of(route))
  claim is_thinnest(wires, pins_of(route), frame, standards)
  claim ratings_suit_loads(wires, pins_of(route), standards)

  pins = pins_of(route)
  route_has_inflows(wires, route, pins, fuse_ratings, let_in)
  protection.rated_wires_are_protected(wires, pins, let_in[1..])
  route_is_thinnest(wires, route, pins, link_loads, let_in[1..], frame, standards)
  route_has_lowest_ratings(wires, route, pins, link_loads, fuse_ratings, standards)
}

proof fn made_wires_are_sized(
  wires: [Wire],
  route: Route,
  needs: [Needs],
  link_loads: [Size],
  frame: Frame,
  standards: Standards,
) {
  require builds(wires, route, pins_of(route)) and are_made_for(wires, needs, frame, standards)
  require are_fed(link_loads, route) and are_upper_bounds(link_loads, route)
  require are_needs(needs, route, link_loads, standards)
  claim are_sized(wires, pins_of(route), frame, standards)

  pins = pins_of(route)
  route_is_thick_enough(wires, route, pins, link_loads)
  route_spares_own_fuses(wires, route, pins, link_loads)
  if route.has_fuse() {
    prove every fuse_ratings: List<FuseRating?> {
      every let_in: List<Inflow> {
        if are_lowest(fuse_ratings, route, link_loads, standards)
            and inflows.add_up(let_in, route, fuse_ratings)
            and come_from(needs, link_loads, fuse_ratings, let_in) {
          protection.is_protected(wires, pins)
            and is_thinnest(wires, pins, frame, standards)
            and ratings_suit_loads(wires, pins, standards)
        }
      }
    } by {
      fused_wires_are_sized(wires, route, needs, link_loads, fuse_ratings, let_in, frame, standards)
    }
  } else {
    route_is_thinnest(wires, route, pins, link_loads, [], frame, standards)
  }
}
