// The frame's cable paths, which form a tree of points.
part proofs/frame

import ./tree { Tree }
import ./units { Area, Millimeters }

// A path's slack is added to every wire that takes it, as across a folding joint. `area` is the
// wire size that it names, if any.
pub data CablePath { length: Millimeters, slack: Millimeters = 0, area: Area? = none }

// A point is a node of `tree`. Each list has an entry for each point, which is about the path from
// its parent.
pub type Frame {
  pub readonly tree: Tree,
  pub readonly lengths: List<Size>,
  pub readonly slacks: List<Size>,
  pub readonly areas: List<Size?>,
}
  claim @lengths.size == @tree.size()
    and @slacks.size == @tree.size()
    and @areas.size == @tree.size()

// Returns a frame that has only its first point.
pub fn Frame.new() -> Frame {
  Frame { tree: Tree.new(), lengths: [0], slacks: [0], areas: [none] }
}

pub fn Frame.size(self) -> Size { @tree.size() }

// Adds a path to a new point, which gets the next number.
pub fn Frame.add_path(edit self, from: Size, path: CablePath) {
  require from < @size()

  @tree.add(from)
  @lengths.push(path.length)
  @slacks.push(path.slack)
  @areas.push(path.area)
}

// Returns the one path that joins two points, either way round, as it does an in-line fuse's point
// and the point that it's toward.
pub fn Frame.path_joining(self, a: Size, b: Size) -> Size? {
  claim if result is some(path) { 0 < path < @size() }
  claim every path in 1..@size() {
    parent = @tree.parents[path]
    (result == path) == ((path == a and parent == b) or (path == b and parent == a))
  }

  // A path goes by the number of the point that it leads to, which comes after its parent.
  later = max(a, b)
  if a != b and @tree.parents.get(later) == min(a, b) { later } else { none }
}

// Whether a signal has pins on both sides of the path that leads to the point `link`.
pub spec fn Frame.carries(self, link: Int, pin_points: [Size]) -> Bool {
  0 < pin_points.count(point => @tree.is_under(point, link)) < pin_points.size
}

// Returns whether each path is on the way between some two of the points.
pub fn Frame.paths_taken(self, points: [Size]) -> List<Bool> {
  require points.all(point => point < @size())
  claim result.size == @size()
  claim every link in 0..@size() {
    result[link] == points.any(a => points.any(b => @tree.separates(link, a, b)))
  }

  @counts_under(points).map(count => 0 < count < points.size)
}

// Returns how many of the points are at or under each point of the frame.
fn Frame.counts_under(self, points: [Size]) -> List<Size> {
  require points.all(point => point < @size())
  claim result.size == @size()
  claim every top in 0..@size() { result[top] == count_under(@tree, points, top) }

  var counts = List<Size>.filled(@size(), 0)
  for point in points { counts[point] += 1 }

  prove every top in 0..@size() {
    @tree.total_under(counts, top) == count_under(@tree, points, top)
  } by {
    counts_add_up(@tree, points, counts, top)
  }

  @tree.totals(counts)
}

// A signal branches where three or more ways meet. A way is a pin, or a path that carries it.
pub spec fn Frame.is_branch(self, point: Size, pin_points: [Size]) -> Bool {
  opaque
  pin_points.count_of(point) + @paths_at(point, pin_points, @size()) >= 3
}

// How many of the paths before `limit` start or end at `point`, and carry the signal.
spec fn Frame.paths_at(self, point: Size, pin_points: [Size], limit: Int) -> Int {
  range_list(1, limit).count(
    link => (link == point or @tree.parents.get(link) == point) and @carries(link, pin_points)
  )
}

// Returns whether a signal with pins at these points branches at each point of the frame.
pub fn Frame.branches(self, pin_points: [Size]) -> List<Bool> {
  require pin_points.all(point => point < @size())
  claim result.size == @size()
  claim every point in 0..@size() { result[point] == @is_branch(point, pin_points) }

  // This is why no pin has to take a second wire.
  claim if pin_points.size >= 3 { result.has(true) }
  claim if pin_points.size == 1 { not result.has(true) }

  var ways = List<Size>.filled(@size(), 0)
  for point in pin_points { ways[point] += 1 }

  pins_under = @counts_under(pin_points)
  for point in 1..@size() {
    invariant every each in 0..@size() {
      ways[each] == pin_points.count_of(each) + @paths_at(each, pin_points, point)
    }

    if 0 < pins_under[point] < pin_points.size {
      ways[point] += 1
      ways[@tree.parents[point]] += 1
    }
  }

  prove if pin_points.size >= 3 {
    any point in 0..@size() { @is_branch(point, pin_points) }
  } by {
    all_under_root(@tree, pin_points)
    branches_under(self, pin_points, 0)
  }

  ways.map(count => count >= 3)
}
