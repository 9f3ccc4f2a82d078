// Works out the current that a signal's fuses can let into each of its wires.
import ./routing { Route }

// The milliamps that can come into a wire at each of its ends.
pub data Inflow { at_from: Size, at_to: Size }

// A short is fed from both ends, but no part of the wire carries more than one end's current.
pub fn Inflow.fuse_current(self) -> Size { max(@at_from, @at_to) }

// Returns the inflow for each link, whose wire runs from its parent. The root's entry isn't used.
pub fn of_links(route: Route) -> List<Inflow> {
  under = route.tree.totals(route.terminals.map(terminal => Size(terminal.own_fuse else 0)))
  under.map(total => Inflow { at_from: under[0] - total, at_to: total })
}
