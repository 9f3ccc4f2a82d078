// The frame's cable paths, which form a tree of points.
import ./tree { Tree }
import ./units { Millimeters }

// A point is a node of `tree`. Each list has an entry for each point, which is about the path from
// its parent. A path's slack is added to every wire that takes it, as across a folding joint.
pub type Frame {
  pub readonly tree: Tree,
  pub readonly lengths: List<Size>,
  pub readonly slacks: List<Size>,
}
  claim @lengths.size == @tree.size() and @slacks.size == @tree.size()

// Returns a frame that has only its first point.
pub fn Frame.new() -> Frame { Frame { tree: Tree.new(), lengths: [0], slacks: [0] } }

pub fn Frame.size(self) -> Size { @tree.size() }

// Adds a path to a new point, which gets the next number.
pub fn Frame.add_path(edit self, from: Size, length: Millimeters, slack: Millimeters) {
  require from < @size()

  @tree.add(from)
  @lengths.push(length)
  @slacks.push(slack)
}

// Returns whether a signal with pins at these points branches at each point of the frame. It does
// where three or more ways meet. A way is a pin, or a path that has pins on both sides of it.
pub fn Frame.branches(self, pin_points: [Size]) -> List<Bool> {
  require pin_points.all(point => point < @size())
  claim result.size == @size()

  var ways = List<Size>.filled(@size(), 0)
  for point in pin_points { ways[point] += 1 }

  pins_under = @tree.totals(ways)
  for point in 1..@size() {
    if 0 < pins_under[point] < pin_points.size {
      ways[point] += 1
      ways[@tree.parents[point]] += 1
    }
  }

  ways.map(count => count >= 3)
}
