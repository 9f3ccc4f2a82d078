// Why counting the pins under each point tells where a signal goes, why one with three pins has to
// branch somewhere, and why it can't branch on a side of a path where it has no pin.
part of frame

spec fn count_under(tree: Tree, points: [Size], top: Int) -> Int {
  points.count(point => tree.is_under(point, top))
}

proof fn all_under_root(tree: Tree, points: [Size]) {
  require points.all(point => point < tree.size())
  claim count_under(tree, points, 0) == points.size

  prove every node in 0..tree.size() { tree.is_under(node, 0) }
}

proof fn counts_add_up(tree: Tree, points: [Size], counts: [Size], top: Int) {
  require counts.size == tree.size() and points.all(point => point < counts.size)
  require every node in 0..tree.size() { counts[node] == points.count_of(node) }
  decreases points.size
  claim tree.total_under(counts, top) == count_under(tree, points, top)

  if points.last() is some(last) {
    fewer = counts.with_item_at(last, counts[last] - 1)
    counts_add_up(tree, points[..points.size - 1], fewer, top)
    prove tree.total_under(counts, top)
      == tree.total_under(fewer, top) + Int(tree.is_under(last, top))
  }
}

spec fn count_under_children(tree: Tree, points: [Size], top: Size) -> Int {
  range_list(1, tree.size())
    .sum(child => if tree.parents.get(child) == top { count_under(tree, points, child) } else { 0 })
}

proof fn under_a_child(tree: Tree, node: Size, top: Size) {
  require tree.is_under(node, top) and node != top
  decreases node
  claim any child in 1..tree.size() { tree.parents[child] == top and tree.is_under(node, child) }

  if tree.parents[node] != top { under_a_child(tree, tree.parents[node], top) }
}

proof fn here_or_under_a_child(tree: Tree, points: [Size], top: Size) {
  decreases points.size
  claim count_under(tree, points, top)
    <= points.count_of(top) + count_under_children(tree, points, top)

  if points.last() is some(last) {
    rest = points[..points.size - 1]
    here_or_under_a_child(tree, rest, top)

    gained = range_list(1, tree.size())
      .sum(child => Int(tree.parents.get(child) == top and tree.is_under(last, child)))
    prove count_under_children(tree, points, top) == count_under_children(tree, rest, top) + gained
    if tree.is_under(last, top) and last != top {
      under_a_child(tree, last, top)
      prove every child in 1..tree.size() {
        if tree.parents[child] == top and tree.is_under(last, child) { gained >= 1 }
      } by {
        sum_without(
          range_list(1, tree.size()),
          child - 1,
          each => Int(tree.parents.get(each) == top and tree.is_under(last, each)),
        )
      }
    }
  }
}

// Go down for as long as two of the pins stay together. Where they part, there's a third way too.
proof fn branches_under(frame: Frame, points: [Size], top: Size) {
  require points.size >= 3 and points.all(point => point < frame.size())
  require top < frame.size() and count_under(frame.tree, points, top) >= 2
  decreases frame.size() - top
  claim any point in 0..frame.size() { frame.is_branch(point, points) }

  tree = frame.tree
  links = range_list(1, tree.size())
  if links.first_where(
    link => tree.parents.get(link) == top and count_under(tree, points, link) >= 2
  ) is some(child) {
    branches_under(frame, points, child)
  } else {
    here_or_under_a_child(tree, points, top)
    all_under_root(tree, points)
    downward = links.count(link => tree.parents.get(link) == top and frame.carries(link, points))
    upward = links.count(link => link == top and frame.carries(link, points))

    // No child has two of the pins, so each pin below `top` has a path of its own.
    prove count_under_children(tree, points, top) == downward
    prove frame.paths_at(top, points, frame.size()) == downward + upward
    prove if frame.carries(top, points) { links[top - 1] == top and upward >= 1 }
  }
}

proof fn under_in_turn(tree: Tree, node: Int, middle: Int, top: Int) {
  require tree.is_under(node, middle)
  decreases node
  claim if tree.is_under(middle, top) { tree.is_under(node, top) }
  claim if tree.is_under(node, top) { tree.is_under(middle, top) or tree.is_under(top, middle) }

  if node != middle { under_in_turn(tree, tree.parents[node], middle, top) }
}

// A signal can't branch on a side of `path` where it has no pin, since only `path` could carry it
// there.
pub proof fn Frame.has_pin_on_same_side(self, points: [Size], point: Size, path: Int) {
  require points.has(point) or @is_branch(point, points)
  claim points.any(each => not @tree.separates(path, point, each))

  if points.all(each => @tree.separates(path, point, each)) {
    prove every link in 1..@size() {
      if (link == point or @tree.parents.get(link) == point) and @carries(link, points) {
        link == path
      }
    } by {
      if points.first_where(each => @tree.is_under(each, link)) is some(below) {
        under_in_turn(@tree, below, link, path)
      }

      if points.first_where(each => not @tree.is_under(each, link)) is some(above)
          and @tree.is_under(above, path) {
        under_in_turn(@tree, above, path, link)
      }
    }
  }
}
