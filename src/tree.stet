// A tree of numbered nodes. The frame's cable paths form one, and so do the wires of each signal.

// Node 0 is the root. Every other node has a link to an earlier node, its parent, and the link goes
// by the node's number. So a Tree can't have a loop or a loose part.
pub type Tree { pub readonly parents: List<Size> }
  claim @parents.size >= 1
  claim every node in 1..@parents.size { @parents[node] < node }

// Returns a tree that has only its root.
pub fn Tree.new() -> Tree {
  claim result.size() == 1

  Tree { parents: [0] }
}

pub fn Tree.size(self) -> Size { @parents.size }

// Adds the next node.
pub fn Tree.add(edit self, parent: Size) {
  require parent < @size()
  claim @parents == old @parents + [parent]

  @parents.push(parent)
}

// Whether `node` is `top`, or is reached from the root by way of `top`.
pub spec fn Tree.is_under(self, node: Int, top: Int) -> Bool {
  decreases node
  claim if result { top <= node }

  node == top or (0 < node < @parents.size and @is_under(@parents[node], top))
}

// Whether cutting `link` would part `a` from `b`, which is so if it's on the way between them.
pub spec fn Tree.separates(self, link: Int, a: Int, b: Int) -> Bool {
  @is_under(a, link) != @is_under(b, link)
}

// The total weight of the links on the way between two nodes.
pub spec fn Tree.weight_between(self, weights: [Size], a: Int, b: Int) -> Int {
  range_list(0, weights.size).sum(link => if @separates(link, a, b) { weights[link] } else { 0 })
}

// Adds up the weights of the links between two nodes. The root's entry in `weights` isn't used.
pub fn Tree.distance(self, weights: [Size], from: Size, to: Size) -> Size {
  require weights.size == @size() and from < @size() and to < @size()
  claim result == @weight_between(weights, from, to)

  var later = max(from, to), earlier = min(from, to), total: Size = 0
  while later != earlier {
    invariant earlier <= later < @size()
    invariant total + @weight_between(weights, later, earlier) == @weight_between(weights, from, to)

    proof climb_one_link(self, weights, later, earlier)

    // The later node can't be above the earlier one, so the way between them starts with its link.
    total += weights[later]
    parent = @parents[later]
    later = max(parent, earlier)
    earlier = min(parent, earlier)
  }

  total
}

proof fn climb_one_link(tree: Tree, weights: [Size], later: Size, earlier: Size) {
  require weights.size == tree.size() and earlier < later < tree.size()
  claim tree.weight_between(weights, later, earlier)
    == weights[later] + tree.weight_between(weights, tree.parents[later], earlier)
}
