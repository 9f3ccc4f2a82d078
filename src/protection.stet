// The rules that one signal's wires keep if it has fuses. Only claims use these.
part proofs/protection

import ./inflows { Inflow }
import ./routing { End, Terminal }
import ./units { FuseRating }
import ./wiring { Wire }

pub spec fn has_fuse(wires: [Wire], pins: [Terminal]) -> Bool {
  pins.any(pin => pin.own_fuse is not none) or wires.any(wire => wire.to.joint is :fuse(_))
}

pub spec fn rating_at(end: End, wires: [Wire]) -> FuseRating? {
  opaque
  wires[try wires.find_where(wire => wire.to == end)].fuse_rating
}

pub spec fn own_fuse_at(end: End, pins: [Terminal]) -> FuseRating? {
  opaque
  pins[try pins.find_where(pin => pin.end == end)].own_fuse
}

// What the wire at `at` brings to `end` from its other end.
pub spec fn brought_by(at: Int, end: End, let_in: [Inflow], wires: [Wire]) -> Int {
  wire = wires.get(at) else return 0
  inflow = let_in.get(at) else return 0
  if wire.to == end { inflow.at_from } else if wire.from == end { inflow.at_to } else { 0 }
}

pub spec fn brought_to(end: End, except: Int, let_in: [Inflow], wires: [Wire]) -> Int {
  opaque
  range_list(0, wires.size)
    .sum(at => if at == except { 0 } else { brought_by(at, end, let_in, wires) })
}

// What `end` lets into the wire at `at`, given what its other wires bring.
pub spec fn let_into(at: Int, end: End, let_in: [Inflow], wires: [Wire], pins: [Terminal]) -> Int {
  inflows.let_out(brought_to(end, at, let_in, wires), rating_at(end, wires), own_fuse_at(end, pins))
}

// For each end of each wire, `let_in` adds up the fused pins on that side, with each in-line fuse
// on the way passing its rating at most. Wires that have no loop have only one such list.
pub spec fn are_inflows(let_in: [Inflow], wires: [Wire], pins: [Terminal]) -> Bool {
  opaque
  let_in.size == wires.size and every at, wire in wires {
    let_in[at].at_from == let_into(at, wire.from, let_in, wires, pins)
      and let_in[at].at_to == let_into(at, wire.to, let_in, wires, pins)
  }
}

// The signal has a fuse, and the fuse current of the wire at `at` is above `rating`.
pub spec fn lets_in_more_than(wires: [Wire], at: Int, pins: [Terminal], rating: Int) -> Bool {
  opaque
  has_fuse(wires, pins) and any let_in: List<Inflow> {
    are_inflows(let_in, wires, pins)
      and let_in.get(at) is some(inflow)
      and max(inflow.at_from, inflow.at_to) > rating
  }
}

// Each wire is rated for its fuse current.
spec fn are_rated_for(wires: [Wire], let_in: [Inflow]) -> Bool {
  let_in.size == wires.size and every at, wire in wires {
    wire.gauge.rating >= max(let_in[at].at_from, let_in[at].at_to)
  }
}

// The current that leaves `end` by the wire at `at`. Each of `flows` runs from `from` to `to`.
spec fn leaving_by(at: Int, end: End, flows: [Int], wires: [Wire]) -> Int {
  wire = wires.get(at) else return 0
  flow = flows.get(at) else return 0
  if wire.to == end { -flow } else if wire.from == end { flow } else { 0 }
}

// The wires could carry these currents with no fuse above its rating. Current comes in only through
// a fused pin, but it may go out anywhere, as it does at a short.
spec fn blow_no_fuse(flows: [Int], wires: [Wire], pins: [Terminal]) -> Bool {
  opaque
  flows.size == wires.size and every end: End {
    range_list(0, wires.size).sum(at => leaving_by(at, end, flows, wires))
        <= (own_fuse_at(end, pins) else 0)
      and if rating_at(end, wires) is some(rating) {
        every at in 0..wires.size { leaving_by(at, end, flows, wires) <= rating }
      }
  }
}

spec fn is_within(flow: Int?, wire: Wire) -> Bool {
  flow is some(current) and -wire.gauge.rating <= current <= wire.gauge.rating
}

// Whatever is drawn or shorted, a wire can't be above its rating unless some fuse is above its own.
spec fn cannot_burn(wires: [Wire], pins: [Terminal]) -> Bool {
  opaque
  every flows: List<Int> {
    if blow_no_fuse(flows, wires, pins) {
      every at, wire in wires { is_within(flows.get(at), wire) }
    }
  }
}

// No supply gets round the fuses, and each wire is rated for all that they can let into it.
pub spec fn is_protected(wires: [Wire], pins: [Terminal]) -> Bool {
  opaque
  pins.all(pin => not pin.is_supply or pin.own_fuse is not none)
    and (any let_in: List<Inflow> {
      are_inflows(let_in, wires, pins) and are_rated_for(wires, let_in)
    })
    and cannot_burn(wires, pins)
}
