//       0
//      / \
//     1   3
//    / \
//   2   4
fn sample() -> Tree {
  var tree = Tree.new()
  for parent in [0, 1, 0, 1] { tree.add(parent) }
  tree
}

test "a distance counts just the links between the two nodes" {
  weights: List<Size> = [9000, 1, 20, 300, 4000]
  expect sample().distance(weights, 2, 4) == 4020
  expect sample().distance(weights, 3, 2) == 321
  expect sample().distance(weights, 0, 4) == 4001
  expect sample().distance(weights, 1, 1) == 0
}

test "the heaviest link is one of those between the two nodes" {
  weights: List<Size?> = [9000, 500, 20, 300, 40]
  expect sample().heaviest(weights, 2, 4) == 40
  expect sample().heaviest(weights, 3, 2) == 500
  expect sample().heaviest(weights, 0, 3) == 300
  expect sample().heaviest(weights, 1, 1) is none
  expect sample().heaviest([9000, none, 20, none, none], 3, 2) == 20
  expect sample().heaviest([9000, none, 20, none, none], 3, 4) is none
}

test "a node's total covers it and everything under it" {
  expect sample().totals([50000, 1, 20, 300, 4000]) == [54321, 4021, 20, 300, 4000]
  expect Tree.new().totals([7]) == [7]
}
