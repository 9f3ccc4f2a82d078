// Cuts a signal's wires where they pass its in-line fuses.
import ./frame { Frame }
import ./routing { End, Route, Terminal }
import ./tree { Tree }

// The two places for a fuse on the path from `point` to its parent, in that order.
fn places_above(frame: Frame, signal: Size, point: Size) -> [End; 2] {
  parent = frame.tree.parents[point]
  [End { signal, point, joint: :fuse(parent) }, End { signal, point: parent, joint: :fuse(point) }]
}

// Returns each place where a fuse could cut a wire, in order from its `from` to its `to`.
fn places_between(frame: Frame, from: End, to: End) -> List<End> {
  var after_from = List<End>(), before_to = List<End>()
  var near = from.point, far = to.point
  while near != far {
    // The later point can't be above the earlier one, so the way between them takes its path.
    if near > far {
      after_from.extend(places_above(frame, from.signal, near))
      near = frame.tree.parents[near]
    } else {
      before_to.extend(places_above(frame, from.signal, far))
      far = frame.tree.parents[far]
    }
  }

  after_from + before_to.reversed()
}

// Returns the route with a terminal for each of `fuses` that it passes. A cut link's pieces take
// its place among the links.
pub fn fit(take route: Route, frame: Frame, fuses: [End]) -> Route {
  if fuses.is_empty() { return route }

  var unfitted = Set.of(fuses)
  var cut = Route { terminals: [route.terminals[0]], tree: Tree.new() }
  var moved_to: List<Size> = [0]
  for link in 1..route.tree.size() {
    parent = route.tree.parents[link]
    var last = moved_to[parent]
    for place in places_between(frame, route.terminals[parent].end, route.terminals[link].end) {
      if unfitted.swap_remove(place) { last = attach(edit cut, last, Terminal { end: place }) }
    }

    moved_to.push(attach(edit cut, last, route.terminals[link]))
  }

  cut
}

// Wires a new terminal to `parent`, and returns its position.
fn attach(edit route: Route, parent: Size, terminal: Terminal) -> Size {
  route.tree.add(parent)
  route.terminals.push(terminal)
  route.terminals.size - 1
}
