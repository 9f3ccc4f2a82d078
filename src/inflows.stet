// Works out the current that a signal's fuses can let into each of its wires.
part proofs/inflows

import ./routing { Route, Terminal }
import ./units { FuseSize }

// The milliamps that can come into a wire at each of its ends.
pub data Inflow { at_from: Size, at_to: Size }

// A short is fed from both ends, but no part of the wire carries more than one end's current.
pub fn Inflow.fuse_current(self) -> Size { max(@at_from, @at_to) }

// What a terminal lets into one of its wires, if its other wires bring it `arriving`.
fn passed_on(terminal: Terminal, rating: FuseSize?, arriving: Size) -> Size {
  if rating is some(limit) { min(arriving, limit) } else { arriving + (terminal.own_fuse else 0) }
}

// What the wires bring to the terminal `node`, leaving out the one at `except`.
pub spec fn brought_to(node: Int, except: Int, inflows: [Inflow], route: Route) -> Int {
  range_list(0, inflows.size).sum(at => {
    if at == except {
      0
    } else if at + 1 == node {
      inflows[at].at_from
    } else if route.tree.parents.get(at + 1) == node {
      inflows[at].at_to
    } else {
      0
    }
  })
}

// An in-line fuse passes its rating at most, and a fused pin adds its own fuse.
pub spec fn let_out(arriving: Int, rating: FuseSize?, own_fuse: FuseSize?) -> Int {
  if rating is some(limit) { min(arriving, limit) } else { arriving + (own_fuse else 0) }
}

// Each end of a wire lets in what its other wires bring to it, as far as its fuse allows.
pub spec fn add_up(inflows: [Inflow], route: Route, fitted: [FuseSize?]) -> Bool {
  opaque
  inflows.size + 1 == route.tree.size() == route.terminals.size == fitted.size
    and every at, inflow in inflows {
      from = route.tree.parents[at + 1]
      to = at + 1
      inflow.at_from == let_out(
        brought_to(from, at, inflows, route),
        fitted[from],
        route.terminals[from].own_fuse,
      )
        and inflow.at_to
          == let_out(brought_to(to, at, inflows, route), fitted[to], route.terminals[to].own_fuse)
    }
}

// Returns the inflow for each of the route's wires. `fitted` has each terminal's rating, if it's an
// in-line fuse. The wire at `at` is the link `at + 1`, and runs down from that link's parent.
pub fn of_wires(route: Route, fitted: [FuseSize?]) -> List<Inflow> {
  require route.tree.size() == route.terminals.size == fitted.size
  claim result.size == route.tree.size() - 1 and add_up(result, route, fitted)

  size = route.tree.size()

  // What each terminal sends up its own link, and what all the links below it bring.
  var upward = List<Size>.filled(size, 0), from_below = List<Size>.filled(size, 0)
  for link in reverse 1..size {
    // The links that are done have sent their currents up, and the others have sent nothing yet.
    invariant every node in 0..size { from_below[node] == sent_up_to(node, upward, route) }
    invariant every node in 0..link { upward[node] == 0 }
    invariant every node in link..size {
      upward[node] == let_out(from_below[node], fitted[node], route.terminals[node].own_fuse)
    }

    spec before = upward
    upward[link] = passed_on(route.terminals[link], fitted[link], from_below[link])
    from_below[route.tree.parents[link]] += upward[link]
    prove every node in 0..size { from_below[node] == sent_up_to(node, upward, route) } by {
      one_more_sent(node, before, upward, link, route)
    }
  }

  var downward: List<Size> = [0]
  for link in 1..size {
    invariant downward.size == link and downward[0] == 0
    invariant every node in 1..link {
      above = route.tree.parents[node]
      downward[node] == let_out(
        downward[above] + from_below[above] - upward[node],
        fitted[above],
        route.terminals[above].own_fuse,
      )
    }

    parent = route.tree.parents[link]
    arriving = downward[parent] + from_below[parent] - upward[link]
    downward.push(passed_on(route.terminals[parent], fitted[parent], arriving))
  }

  inflows =
    List.filled_by(size - 1, at => Inflow { at_from: downward[at + 1], at_to: upward[at + 1] })
  prove every at in 0..inflows.size {
    above = route.tree.parents[at + 1]
    brought_to(at + 1, at, inflows, route) == from_below[at + 1]
      and brought_to(above, at, inflows, route)
        == downward[above] + from_below[above] - upward[at + 1]
  } by {
    brought_to_ends(at, inflows, upward, downward, route)
  }

  inflows
}
