// Works out the current that a signal's fuses can let into each of its wires.
import ./routing { Route, Terminal }
import ./units { FuseSize }

// The milliamps that can come into a wire at each of its ends.
pub data Inflow { at_from: Size, at_to: Size }

// A short is fed from both ends, but no part of the wire carries more than one end's current.
pub fn Inflow.fuse_current(self) -> Size { max(@at_from, @at_to) }

// What a terminal lets into one of its wires, if its other wires bring it `arriving`.
fn passed_on(terminal: Terminal, rating: FuseSize?, arriving: Size) -> Size {
  if rating is some(limit) { min(arriving, limit) } else { arriving + (terminal.own_fuse else 0) }
}

// Returns the inflow for each of the route's wires. `fitted` has each terminal's rating, if it's an
// in-line fuse. The wire at `at` is the link `at + 1`, and runs down from that link's parent.
pub fn of_wires(route: Route, fitted: [FuseSize?]) -> List<Inflow> {
  size = route.tree.size()

  // What each terminal sends up its own link, and what all the links below it bring.
  var upward = List<Size>.filled(size, 0), from_below = List<Size>.filled(size, 0)
  for link in reverse 1..size {
    upward[link] = passed_on(route.terminals[link], fitted[link], from_below[link])
    from_below[route.tree.parents[link]] += upward[link]
  }

  var downward: List<Size> = [0]
  for link in 1..size {
    parent = route.tree.parents[link]
    arriving = downward[parent] + from_below[parent] - upward[link]
    downward.push(passed_on(route.terminals[parent], fitted[parent], arriving))
  }

  List.filled_by(size - 1, at => Inflow { at_from: downward[at + 1], at_to: upward[at + 1] })
}
