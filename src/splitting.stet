// Splits a signal's wires where they pass its in-line fuses.
import ./frame { Frame }
import ./routing { End, Route, Terminal, are_distinct }
import ./tree { Tree }

// The end is a place for one of the signal's in-line fuses, on the way between two points.
pub spec fn is_between(place: End, signal: Size, a: Size, b: Size, frame: Frame) -> Bool {
  place.signal == signal
    and place.joint is :fuse(toward)
    and frame.path_joining(place.point, toward) is some(path)
    and frame.tree.separates(path, a, b)
}

// A place is an End where a design could have a fuse, whether or not it does. These are the two
// on the path from `point` to its parent, in that order.
fn places_above(frame: Frame, signal: Size, point: Size) -> [End; 2] {
  parent = frame.tree.parents[point]
  [End { signal, point, joint: :fuse(parent) }, End { signal, point: parent, joint: :fuse(point) }]
}

// Returns each place where a fuse could split a wire, in order from its `from` to its `to`.
fn places_between(frame: Frame, from: End, to: End) -> List<End> {
  claim every place: End {
    result.has(place) == is_between(place, from.signal, from.point, to.point, frame)
  }

  var after_from = List<End>(), before_to = List<End>()
  var near = from.point, far = to.point
  while near != far {
    invariant every link in 0..=max(near, far) {
      frame.tree.separates(link, near, far) == frame.tree.separates(link, from.point, to.point)
    }

    invariant every place: End {
      (after_from.has(place) or before_to.has(place))
        == (is_between(place, from.signal, from.point, to.point, frame)
          and place.joint is :fuse(toward)
          and frame.path_joining(place.point, toward) is some(path)
          and path > max(near, far))
    }

    // The later point can't be above the earlier one, so the way between them takes its path.
    if near > far {
      after_from.extend(places_above(frame, from.signal, near))
      near = frame.tree.parents[near]
    } else {
      before_to.extend(places_above(frame, from.signal, far))
      far = frame.tree.parents[far]
    }
  }

  after_from + before_to.reversed()
}

// One of the route's links before `limit` runs past the fuse.
pub spec fn passes(route: Route, limit: Int, fuse: End, frame: Frame) -> Bool {
  any link in 1..limit { link_passes(route, link, fuse, frame) }
}

pub spec fn link_passes(route: Route, link: Int, fuse: End, frame: Frame) -> Bool {
  opaque
  route.tree.parents.get(link) is some(parent)
    and route.terminals.get(parent) is some(from)
    and route.terminals.get(link) is some(to)
    and is_between(fuse, from.end.signal, from.end.point, to.end.point, frame)
}

// Each in-line fuse before `limit` has a link to it, and the next link runs from it.
pub spec fn are_in_line(route: Route, limit: Int) -> Bool {
  every node, terminal in route.terminals {
    if node < limit and terminal.end.joint is :fuse(_) {
      node > 0 and route.tree.parents.get(node + 1) == node
    }
  }
}

// `split` has the `whole` terminals in order, and otherwise only some of `inline_fuses`.
pub spec fn adds_only_fuses(split: [Terminal], whole: [Terminal], inline_fuses: [End]) -> Bool {
  split.filter(each => each.end.joint is not :fuse(_)) == whole and every each in split {
    if each.end.joint is :fuse(_) {
      each == Terminal { end: each.end } and inline_fuses.has(each.end)
    }
  }
}

// Returns the route with a terminal for each of `inline_fuses` that it passes. A split link's
// pieces take its place among the links.
pub fn split_at_fuses(take route: Route, frame: Frame, inline_fuses: [End]) -> Route {
  proved require route.forks_only_at_splices() and are_distinct(route.terminals)
  proved require route.terminals.all(each => each.end.joint is not :fuse(_))
  claim result.forks_only_at_splices() and are_distinct(result.terminals)
  claim are_in_line(result, result.terminals.size)
  claim adds_only_fuses(result.terminals, route.terminals, inline_fuses)
  claim every fuse in inline_fuses {
    if fuse.joint is :fuse(_) {
      result.terminals.any(each => each.end == fuse)
        == passes(route, route.tree.size(), fuse, frame)
    }
  }

  if inline_fuses.is_empty() { return route }

  var unfitted = Set.of(inline_fuses)
  var split = Route { terminals: [route.terminals[0]], tree: Tree.new() }
  var moved_to: List<Size> = [0]
  for link in 1..route.tree.size() {
    invariant adds_only_fuses(split.terminals, route.terminals[..link], inline_fuses)
    invariant moved_to.size == link and (link > 1 or split.terminals.size == 1)
    invariant every node, moved in moved_to {
      moved < split.terminals.size and split.terminals[moved] == route.terminals[node]
    }

    invariant are_left(unfitted, split, inline_fuses)
    invariant every fuse in inline_fuses {
      unfitted.has(fuse) == not passes(route, link, fuse, frame)
    }

    parent = route.tree.parents[link]
    places = places_between(frame, route.terminals[parent].end, route.terminals[link].end)
    spec before = unfitted
    add_pieces(edit split, edit unfitted, moved_to[parent], places, route.terminals[link])
    prove every place: End {
      if before.has(place) and not unfitted.has(place) {
        split.terminals.has(Terminal { end: place })
      }
    }

    moved_to.push(split.terminals.size - 1)
  }

  split
}

spec fn are_left(unfitted: Set<End>, split: Route, inline_fuses: [End]) -> Bool {
  every place: End {
    if place.joint is :fuse(_) {
      unfitted.has(place)
        == (inline_fuses.has(place) and not split.terminals.any(each => each.end == place))
    }
  }
}

// Wires the terminal at `from` to a new one, by way of each of `places` that has a fuse to fit.
fn add_pieces(edit split: Route, edit unfitted: Set<End>, from: Size, places: [End], to: Terminal) {
  proved require split.forks_only_at_splices() and are_in_line(split, split.terminals.size)
  proved require from < split.terminals.size
    and (split.terminals.size == 1 or split.terminals[from].end.joint is :splice)
  proved require places.all(place => place.joint is :fuse(_)) and to.end.joint is not :fuse(_)
  proved require are_distinct(split.terminals)
    and split.terminals.all(
      each => each.end != to.end and (each.end.joint is not :fuse(_) or not unfitted.has(each.end))
    )
  claim split.forks_only_at_splices() and are_in_line(split, split.terminals.size)
  claim are_distinct(split.terminals) and (old split).terminals.is_prefix_of(split.terminals)
  claim split.terminals.last() == to
  claim split.terminals.filter(each => each.end.joint is not :fuse(_))
    == (old split).terminals.filter(each => each.end.joint is not :fuse(_)) + [to]
  claim every place: End {
    unfitted.has(place) == ((old unfitted).has(place) and not places.has(place))
  }

  claim every each: Terminal {
    split.terminals.has(each)
      == ((old split).terminals.has(each) or each == to or is_taken(each, old unfitted, unfitted))
  }

  var last = from
  for at, place in places {
    invariant split.forks_only_at_splices() and are_in_line(split, split.terminals.size - 1)
    invariant (last == from and split == old split)
      or (0 < last == split.terminals.size - 1 and split.terminals[last].end.joint is :fuse(_))
    invariant are_distinct(split.terminals) and (old split).terminals.is_prefix_of(split.terminals)
    invariant split.terminals.filter(each => each.end.joint is not :fuse(_))
      == (old split).terminals.filter(each => each.end.joint is not :fuse(_))
    invariant every each: End {
      unfitted.has(each) == ((old unfitted).has(each) and not places[..at].has(each))
    }

    invariant every each: Terminal {
      split.terminals.has(each)
        == ((old split).terminals.has(each) or is_taken(each, old unfitted, unfitted))
    }

    if unfitted.swap_remove(place) {
      split.tree.add(last)
      last = split.terminals.size
      split.terminals.push(Terminal { end: place })
    }
  }

  split.tree.add(last)
  split.terminals.push(to)
}

// The terminal is just a fuse that was in the set `before`, and isn't in it `after`.
spec fn is_taken(terminal: Terminal, before: Set<End>, after: Set<End>) -> Bool {
  terminal == Terminal { end: terminal.end }
    and before.has(terminal.end)
    and not after.has(terminal.end)
}
