// Works out the current that a signal's fuses can let into each of its wires.
part proofs/inflows

import ./routing { Route, Terminal }
import ./units { FuseRating }

// The milliamps that can come into a wire at each of its ends.
pub data Inflow { at_from: Size, at_to: Size }

// A short is fed from both ends, but no part of the wire carries more than one end's current.
pub fn Inflow.fuse_current(self) -> Size { max(@at_from, @at_to) }

// What a terminal lets into one of its wires, if its other wires bring it `arriving`.
fn passed_on(terminal: Terminal, rating: FuseRating?, arriving: Size) -> Size {
  if rating is some(limit) { min(arriving, limit) } else { arriving + (terminal.own_fuse else 0) }
}

// What the links bring to the terminal `node`, leaving out the link `except`.
pub spec fn brought_to(node: Int, except: Int, inflows: [Inflow], route: Route) -> Int {
  range_list(1, inflows.size).sum(link => {
    if link == except {
      0
    } else if link == node {
      inflows[link].at_from
    } else if route.tree.parents.get(link) == node {
      inflows[link].at_to
    } else {
      0
    }
  })
}

// An in-line fuse passes its rating at most, and a fused pin adds its own fuse.
pub spec fn let_out(arriving: Int, rating: FuseRating?, own_fuse: FuseRating?) -> Int {
  if rating is some(limit) { min(arriving, limit) } else { arriving + (own_fuse else 0) }
}

// Each end of a wire lets in what its other wires bring to it, as far as its fuse allows.
pub spec fn add_up(inflows: [Inflow], route: Route, fuse_ratings: [FuseRating?]) -> Bool {
  opaque
  inflows.size == route.tree.size() == route.terminals.size == fuse_ratings.size
    and every link in 1..inflows.size {
      inflow = inflows[link]
      from = route.tree.parents[link]
      inflow.at_from == let_out(
        brought_to(from, link, inflows, route),
        fuse_ratings[from],
        route.terminals[from].own_fuse,
      )
        and inflow.at_to == let_out(
          brought_to(link, link, inflows, route),
          fuse_ratings[link],
          route.terminals[link].own_fuse,
        )
    }
}

// Returns the inflow for each link, with nothing for the root. A link runs down from its parent.
// `fuse_ratings` has each terminal's rating, if it's an in-line fuse.
pub fn of_links(route: Route, fuse_ratings: [FuseRating?]) -> List<Inflow> {
  require route.tree.size() == route.terminals.size == fuse_ratings.size
  claim result.size == route.tree.size() and add_up(result, route, fuse_ratings)

  size = route.tree.size()

  // What each terminal sends up its own link, and what all the links below it bring.
  var upward = List<Size>.filled(size, 0), from_below = List<Size>.filled(size, 0)
  for link in reverse 1..size {
    // The links that are done have sent their currents up.
    invariant every node in 0..size { from_below[node] == sent_up_to(node, upward, route) }
    invariant every node in link..size {
      upward[node] == let_out(from_below[node], fuse_ratings[node], route.terminals[node].own_fuse)
    }

    spec before = upward
    upward[link] = passed_on(route.terminals[link], fuse_ratings[link], from_below[link])
    from_below[route.tree.parents[link]] += upward[link]
    prove every node in 0..size { from_below[node] == sent_up_to(node, upward, route) } by {
      one_more_sent(node, before, upward, link, route)
    }
  }

  var downward: List<Size> = [0]
  for link in 1..size {
    invariant downward.size == link and downward[0] == 0
    invariant every node in 1..link {
      above = route.tree.parents[node]
      downward[node] == let_out(
        downward[above] + from_below[above] - upward[node],
        fuse_ratings[above],
        route.terminals[above].own_fuse,
      )
    }

    parent = route.tree.parents[link]
    arriving = downward[parent] + from_below[parent] - upward[link]
    downward.push(passed_on(route.terminals[parent], fuse_ratings[parent], arriving))
  }

  inflows = List.filled_by(size, link => Inflow { at_from: downward[link], at_to: upward[link] })
  prove every link in 1..size {
    above = route.tree.parents[link]
    brought_to(link, link, inflows, route) == from_below[link]
      and brought_to(above, link, inflows, route)
        == downward[above] + from_below[above] - upward[link]
  } by {
    brought_to_ends(link, inflows, upward, downward, route)
  }

  inflows
}
