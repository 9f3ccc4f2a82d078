// Why wires that are rated for their fuse currents can't burn.
part of protection

// One wire at most runs to each end, and it comes before those that run from there.
spec fn run_outward(wires: [Wire]) -> Bool {
  every a, first in wires {
    every b, second in wires {
      (first.to != second.to or a == b) and (first.to != second.from or a < b)
    }
  }
}

// If no other wire brings `end` more than its inflow, it can't send more than that on.
proof fn passes_no_more(
  wires: [Wire],
  pins: [Terminal],
  let_in: [Inflow],
  flows: [Int],
  at: Int,
  end: End,
) {
  require blow_no_fuse(flows, wires, pins) and 0 <= at < wires.size
  require rating_at(end, wires) is none or own_fuse_at(end, pins) is none
  require every other in 0..wires.size {
    other == at or -leaving_by(other, end, flows, wires) <= brought_by(other, end, let_in, wires)
  }

  claim leaving_by(at, end, flows, wires) <= let_into(at, end, let_in, wires, pins)

  all = range_list(0, wires.size)
  sum_differs_at(
    all,
    at,
    each => leaving_by(each, end, flows, wires),
    each => if each == at { 0 } else { leaving_by(each, end, flows, wires) },
  )
  prove all.sum(each => if each == at { 0 } else { leaving_by(each, end, flows, wires) })
      + brought_to(end, at, let_in, wires)
    >= 0
}

spec fn is_tree_with(let_in: [Inflow], wires: [Wire], pins: [Terminal]) -> Bool {
  run_outward(wires)
    and let_in.size == wires.size
    and are_inflows(let_in, wires, pins)
    and every end: End {
      rating_at(end, wires) is none or own_fuse_at(end, pins) is none
    }
}

proof fn inward_flow_is_limited(
  wires: [Wire],
  pins: [Terminal],
  let_in: [Inflow],
  flows: [Int],
  at: Int,
) {
  require is_tree_with(let_in, wires, pins)
    and blow_no_fuse(flows, wires, pins)
    and 0 <= at < wires.size
  decreases wires.size - at
  claim leaving_by(at, wires[at].to, flows, wires) <= let_in[at].at_to

  prove every later in at + 1..wires.size {
    leaving_by(later, wires[later].to, flows, wires) <= let_in[later].at_to
  } by {
    inward_flow_is_limited(wires, pins, let_in, flows, later)
  }

  passes_no_more(wires, pins, let_in, flows, at, wires[at].to)
}

proof fn outward_flow_is_limited(
  wires: [Wire],
  pins: [Terminal],
  let_in: [Inflow],
  flows: [Int],
  at: Int,
) {
  require is_tree_with(let_in, wires, pins)
    and blow_no_fuse(flows, wires, pins)
    and 0 <= at < wires.size
  decreases at
  claim leaving_by(at, wires[at].from, flows, wires) <= let_in[at].at_from

  prove every other, wire in wires {
    leaving_by(other, wire.to, flows, wires) <= let_in[other].at_to
  } by {
    inward_flow_is_limited(wires, pins, let_in, flows, other)
  }

  prove every earlier in 0..at {
    leaving_by(earlier, wires[earlier].from, flows, wires) <= let_in[earlier].at_from
  } by {
    outward_flow_is_limited(wires, pins, let_in, flows, earlier)
  }

  passes_no_more(wires, pins, let_in, flows, at, wires[at].from)
}

pub proof fn rated_wires_are_protected(wires: [Wire], pins: [Terminal], let_in: List<Inflow>) {
  require run_outward(wires)
  require are_inflows(let_in, wires, pins) and are_rated_for(wires, let_in)
  require wires.all(wire => wire.fuse_rating is none or wire.to.joint is :fuse(_))
  require pins.all(
    pin => pin.end.joint is :pin(_) and (not pin.is_supply or pin.own_fuse is not none)
  )
  claim is_protected(wires, pins)

  prove every flows: List<Int> {
    if blow_no_fuse(flows, wires, pins) {
      every at, wire in wires { is_within(flows.get(at), wire) }
    }
  } by {
    prove every at, wire in wires { is_within(flows.get(at), wire) } by {
      inward_flow_is_limited(wires, pins, let_in, flows, at)
      outward_flow_is_limited(wires, pins, let_in, flows, at)
    }
  }
}
