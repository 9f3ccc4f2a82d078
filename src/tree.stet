// A tree of numbered nodes. The frame's cable paths form one, and so do the wires of each signal.

// Node 0 is the root. Every other node has a link to an earlier node, its parent, and the link goes
// by the node's number. So a Tree can't have a loop or a loose part.
pub type Tree { pub readonly parents: List<Size> }
  claim @parents.size >= 1
  claim every node in 1..@parents.size { @parents[node] < node }

// Returns a tree that has only its root.
pub fn Tree.new() -> Tree {
  claim result.size() == 1

  Tree { parents: [0] }
}

pub fn Tree.size(self) -> Size { @parents.size }

// Adds the next node.
pub fn Tree.add(edit self, parent: Size) {
  require parent < @size()
  claim @parents == old @parents + [parent]

  @parents.push(parent)
}

// Whether `node` is `top`, or is reached from the root by way of `top`.
pub spec fn Tree.is_under(self, node: Int, top: Int) -> Bool {
  decreases node
  claim if result { top <= node }

  node == top or (0 < node < @parents.size and @is_under(@parents[node], top))
}

// Whether removing `link` would part `a` from `b`, which is so if it's on the way between them.
pub spec fn Tree.separates(self, link: Int, a: Int, b: Int) -> Bool {
  @is_under(a, link) != @is_under(b, link)
}

// The total weight of the links on the way between two nodes.
pub spec fn Tree.weight_between(self, weights: [Size], a: Int, b: Int) -> Int {
  range_list(0, weights.size).sum(link => if @separates(link, a, b) { weights[link] } else { 0 })
}

// Adds up the weights of the links between two nodes. The root's entry in `weights` isn't used.
pub fn Tree.distance(self, weights: [Size], from: Size, to: Size) -> Size {
  require weights.size == @size() and from < @size() and to < @size()
  claim result == @weight_between(weights, from, to)

  var later = max(from, to), earlier = min(from, to), total: Size = 0
  while later != earlier {
    invariant earlier <= later < @size()
    invariant total + @weight_between(weights, later, earlier) == @weight_between(weights, from, to)

    proof climb_one_link(self, weights, later, earlier)

    // The later node can't be above the earlier one, so the way between them starts with its link.
    total += weights[later]
    parent = @parents[later]
    later = max(parent, earlier)
    earlier = min(parent, earlier)
  }

  total
}

proof fn climb_one_link(tree: Tree, weights: [Size], later: Size, earlier: Size) {
  require weights.size == tree.size() and earlier < later < tree.size()
  claim tree.weight_between(weights, later, earlier)
    == weights[later] + tree.weight_between(weights, tree.parents[later], earlier)
}

// No link on the way between two nodes weighs more than `limit`. A link needn't have a weight.
pub spec fn Tree.stays_within(self, weights: [Size?], a: Int, b: Int, limit: Int) -> Bool {
  every link, weight in weights { is_within(weight, limit) or not @separates(link, a, b) }
}

spec fn is_within(weight: Size?, limit: Int) -> Bool {
  if weight is some(known) { known <= limit }
}

// Returns the greatest weight among the links between two nodes, or none if none of them has one.
pub fn Tree.heaviest(self, weights: [Size?], from: Size, to: Size) -> Size? {
  require weights.size == @size() and from < @size() and to < @size()
  claim every limit: Size {
    @stays_within(weights, from, to, limit) == is_within(result, limit)
  }

  var later = max(from, to), earlier = min(from, to), greatest: Size? = none
  while later != earlier {
    invariant earlier <= later < @size()
    invariant every limit: Size {
      @stays_within(weights, from, to, limit)
        == (is_within(greatest, limit) and @stays_within(weights, later, earlier, limit))
    }

    proof climb_within(self, weights, later, earlier)

    if weights[later] is some(weight) { greatest = max(greatest else weight, weight) }
    parent = @parents[later]
    later = max(parent, earlier)
    earlier = min(parent, earlier)
  }

  greatest
}

proof fn climb_within(tree: Tree, weights: [Size?], later: Size, earlier: Size) {
  require weights.size == tree.size() and earlier < later < tree.size()
  claim every limit: Size {
    tree.stays_within(weights, later, earlier, limit)
      == (is_within(weights[later], limit)
        and tree.stays_within(weights, tree.parents[later], earlier, limit))
  }
}

// The total of the values of `top` and of all the nodes under it.
pub spec fn Tree.total_under(self, values: [Size], top: Int) -> Int {
  range_list(0, values.size).sum(node => if @is_under(node, top) { values[node] } else { 0 })
}

// Returns the total of each node's value and all those under it.
pub fn Tree.totals(self, values: [Size]) -> List<Size> {
  require values.size == @size()
  claim result.size == @size()
  claim every top in 0..@size() { result[top] == @total_under(values, top) }

  var totals = copy values

  for link in reverse 1..@size() {
    // Each total has the values that can reach its node by the links that are done.
    invariant every top in 0..@size() { totals[top] == @gathered(values, link, top) }

    totals[@parents[link]] += totals[link]
    prove every top in 0..@size() { totals[top] == @gathered(values, link, top) } by {
      gather_one_link(self, values, link, top)
    }
  }

  prove every top in 0..@size() { totals[top] == @total_under(values, top) } by {
    all_gathered(self, values, top)
  }

  totals
}

// Like `is_under`, but using only the links from `first_link` on.
spec fn Tree.climbs_to(self, first_link: Int, node: Int, top: Int) -> Bool {
  decreases node
  claim if result { top <= node }

  node == top
    or (0 < node < @parents.size
      and first_link <= node
      and @climbs_to(first_link, @parents[node], top))
}

spec fn Tree.gathered(self, values: [Size], first_link: Int, top: Int) -> Int {
  range_list(0, values.size)
    .sum(node => if @climbs_to(first_link, node, top) { values[node] } else { 0 })
}

proof fn gather_one_link(tree: Tree, values: [Size], link: Int, top: Int) {
  require 0 < link < tree.size()
  claim tree.gathered(values, link, top)
    == tree.gathered(values, link + 1, top)
      + if top == tree.parents[link] { tree.gathered(values, link + 1, link) } else { 0 }

  prove every node in 0..values.size {
    tree.climbs_to(link, node, top)
        == (tree.climbs_to(link + 1, node, top)
          or (top == tree.parents[link] and tree.climbs_to(link + 1, node, link)))
      and not (top < link
        and tree.climbs_to(link + 1, node, top)
        and tree.climbs_to(link + 1, node, link))
  }
}

proof fn all_gathered(tree: Tree, values: [Size], top: Int) {
  claim tree.gathered(values, 1, top) == tree.total_under(values, top)

  prove every node in 0..values.size { tree.climbs_to(1, node, top) == tree.is_under(node, top) }
}
