// The rules that one signal's wires keep. Only claims use these, and protection.stet has the rules
// about fuse currents.
part of wiring

// The rules for one signal's wires, which don't say which splice each one goes to.
pub spec fn is_sound(
  wires: [Wire],
  pins: [Terminal],
  inline_fuses: [End],
  frame: Frame,
  standards: Standards,
) -> Bool {
  opaque
  joins_all(wires, pins)
    and has_no_loop(wires)
    and has_one_wire_per_pin(wires)
    and wires.all(
      wire => is_needed(wire.from, pins, inline_fuses, frame)
        and is_needed(wire.to, pins, inline_fuses, frame)
    )
    and has_its_fuses(wires, pins, inline_fuses, frame)
    and (pins.all(pin => pin.draws == 0) or pins.any(pin => pin.is_supply))
    and are_sized(wires, pins, frame, standards)
}

spec fn are_sized(wires: [Wire], pins: [Terminal], frame: Frame, standards: Standards) -> Bool {
  opaque
  is_thick_enough(wires, pins)
    and wires.all(wire => meets_sizes(wire.gauge, wire.from, wire.to, frame))
    and is_thinnest(wires, pins, frame, standards)
    and ratings_suit_loads(wires, pins, standards)
    and own_fuses_carry_loads(wires, pins)
    and (protection.is_protected(wires, pins) or not protection.has_fuse(wires, pins))
    and wires.all(
      wire => has_stated_length(wire, frame, standards) and standards.gauges.has(wire.gauge)
    )
}

// Every wire ends at one of the signal's own pins, splices or in-line fuses.
pub spec fn stays_on_signal(wires: [Wire], signal: Size, pins: [Terminal]) -> Bool {
  every wire in wires {
    is_own_end(wire.from, signal, pins) and is_own_end(wire.to, signal, pins)
  }
}

spec fn is_own_end(end: End, signal: Size, pins: [Terminal]) -> Bool {
  end.signal == signal and (end.joint is :splice | :fuse(_) or pins.any(pin => pin.end == end))
}

// Whether the wire has just one of its ends in `part`.
pub spec fn Wire.leaves(self, part: [End]) -> Bool { part.has(@from) != part.has(@to) }

pub spec fn Wire.ends_at(self, end: End) -> Bool { @from == end or @to == end }

// However the ends are divided in two, if that parts two pins, then some wire crosses the divide.
spec fn joins_all(wires: [Wire], pins: [Terminal]) -> Bool {
  every part: List<End> {
    if pins.any(pin => part.has(pin.end)) and pins.any(pin => not part.has(pin.end)) {
      wires.any(wire => wire.leaves(part))
    }
  }
}

// Whether no wire but the one at `only` leads out of `part`.
spec fn is_only_way_in(wires: [Wire], only: Int, part: [End]) -> Bool {
  every at, wire in wires { at == only or not wire.leaves(part) }
}

// Each wire is the only way between its two ends, so none is doubled or lies on a loop, and
// `is_thick_enough` speaks of them all.
spec fn has_no_loop(wires: [Wire]) -> Bool {
  every at in 0..wires.size { is_bridge(wires, at) }
}

spec fn is_bridge(wires: [Wire], at: Int) -> Bool {
  opaque
  wires.get(at) is some(wire)
    and any part: List<End> { wire.leaves(part) and is_only_way_in(wires, at, part) }
}

// Two wires only ever meet at a splice, or at the in-line fuse between one piece and the next.
spec fn has_one_wire_per_pin(wires: [Wire]) -> Bool {
  opaque
  every later in 0..wires.size {
    every earlier in 0..later {
      every end: End {
        if wires[earlier].ends_at(end) and wires[later].ends_at(end) {
          end.joint is :splice or (end.joint is :fuse(_) and later == earlier + 1)
        }
      }
    }
  }
}

// The end is an in-line fuse, on a path that the pins' signal takes.
spec fn is_on_the_way(end: End, pins: [Terminal], frame: Frame) -> Bool {
  end.joint is :fuse(toward)
    and frame.path_joining(end.point, toward) is some(path)
    and frame.carries(path, routing.points_of(pins))
}

// The end is one of the pins, a splice where their signal branches, or a fuse that's on its way.
spec fn is_needed(end: End, pins: [Terminal], inline_fuses: [End], frame: Frame) -> Bool {
  opaque
  pins.any(pin => pin.end == end)
    or (end.joint is :splice and frame.is_branch(end.point, routing.points_of(pins)))
    or (inline_fuses.has(end) and is_on_the_way(end, pins, frame))
}

// Each fuse on a path that the signal takes has a wire to it, and the next wire runs from it.
spec fn has_its_fuses(wires: [Wire], pins: [Terminal], inline_fuses: [End], frame: Frame) -> Bool {
  opaque
  every fuse in inline_fuses {
    if is_on_the_way(fuse, pins, frame) {
      any at in 1..wires.size { wires[at - 1].to == fuse and wires[at].from == fuse }
    }
  }
}

spec fn path_between(from: End, to: End, frame: Frame) -> Int {
  frame.tree.weight_between(frame.lengths, from.point, to.point)
}

// The slack of the paths between two ends, and of the ends themselves.
spec fn slack_between(from: End, to: End, frame: Frame, standards: Standards) -> Int {
  frame.tree.weight_between(frame.slacks, from.point, to.point) + [from, to].sum(end => {
    match end.joint {
      :pin(_) => standards.pin_slack
      :splice => standards.splice_slack
      :fuse(_) => standards.fuse_slack
    }
  })
}

spec fn has_stated_length(wire: Wire, frame: Frame, standards: Standards) -> Bool {
  wire.slack == slack_between(wire.from, wire.to, frame, standards)
    and wire.length == path_between(wire.from, wire.to, frame) + wire.slack
    and wire.length > 0
}

spec fn drawn_in(part: [End], pins: [Terminal]) -> Int {
  pins.sum(pin => if part.has(pin.end) { pin.draws } else { 0 })
}

// A wire that's the only way from a supply to some pins is rated for all that they draw together.
spec fn is_thick_enough(wires: [Wire], pins: [Terminal]) -> Bool {
  every part: List<End> {
    every at, wire in wires {
      if is_only_way_in(wires, at, part)
          and pins.any(pin => pin.is_supply and not part.has(pin.end)) {
        drawn_in(part, pins) <= wire.gauge.rating
      }
    }
  }
}

// The wire at `at` is the only way from a supply to some pins that draw more than `rating`.
spec fn feeds_more_than(wires: [Wire], at: Int, pins: [Terminal], rating: Int) -> Bool {
  opaque
  any part: List<End> {
    is_only_way_in(wires, at, part)
      and pins.any(pin => pin.is_supply and not part.has(pin.end))
      and drawn_in(part, pins) > rating
  }
}

// No path between two ends names a size that's thicker than the gauge.
spec fn meets_sizes(gauge: Gauge, from: End, to: End, frame: Frame) -> Bool {
  frame.tree.stays_within(frame.areas, from.point, to.point, gauge.area)
}

spec fn is_thinnest_for(wire: Wire, current: Int, frame: Frame, standards: Standards) -> Bool {
  standards.gauges.has(wire.gauge)
    and wire.gauge.rating >= current
    and meets_sizes(wire.gauge, wire.from, wire.to, frame)
    and every gauge in standards.gauges {
      gauge.area >= wire.gauge.area
        or gauge.rating < current
        or not meets_sizes(gauge, wire.from, wire.to, frame)
    }
}

// Any thinner wire from the table would be below a path's size, overloaded, or rated below its fuse
// current.
spec fn is_thinnest(wires: [Wire], pins: [Terminal], frame: Frame, standards: Standards) -> Bool {
  every at, wire in wires {
    every gauge in standards.gauges {
      if gauge.area < wire.gauge.area and meets_sizes(gauge, wire.from, wire.to, frame) {
        feeds_more_than(wires, at, pins, gauge.rating)
          or protection.lets_in_more_than(wires, at, pins, gauge.rating)
      }
    }
  }
}

// Each in-line fuse has a rating from the table that carries all that it feeds, and no lower one
// would.
spec fn ratings_suit_loads(wires: [Wire], pins: [Terminal], standards: Standards) -> Bool {
  opaque
  every at, wire in wires {
    if wire.to.joint is :fuse(_) {
      wire.fuse_rating is some(rating)
        and standards.ratings.any(
          row => row.rating == rating and not feeds_more_than(wires, at, pins, row.carries)
        )
        and standards.ratings.all(
          row => row.rating >= rating or feeds_more_than(wires, at, pins, row.carries)
        )
    } else {
      wire.fuse_rating is none
    }
  }
}

// A fused pin's wire feeds no more than that fuse, from any supply.
spec fn own_fuses_carry_loads(wires: [Wire], pins: [Terminal]) -> Bool {
  opaque
  every at, wire in wires {
    every pin in pins {
      if wire.ends_at(pin.end) and pin.own_fuse is some(rating) {
        not feeds_more_than(wires, at, pins, rating)
      }
    }
  }
}
