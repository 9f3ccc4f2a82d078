// Why two passes over a route add up what each wire is brought.
part of inflows

spec fn sent_by(link: Int, node: Int, upward: [Size], route: Route) -> Int {
  if route.tree.parents.get(link) == node { upward.get(link) else 0 } else { 0 }
}

spec fn sent_up_to(node: Int, upward: [Size], route: Route) -> Int {
  range_list(0, upward.size - 1).sum(at => sent_by(at + 1, node, upward, route))
}

proof fn one_more_sent(node: Int, before: [Size], after: [Size], link: Int, route: Route) {
  require 0 < link < before.size
    and before.size == after.size == route.tree.size()
    and before[link] == 0
  require every other in 0..before.size { other == link or after[other] == before[other] }
  claim sent_up_to(node, after, route)
    == sent_up_to(node, before, route)
      + if route.tree.parents[link] == node { after[link] } else { 0 }

  sum_differs_at(
    range_list(0, after.size - 1),
    link - 1,
    at => sent_by(at + 1, node, after, route),
    at => sent_by(at + 1, node, before, route),
  )
}

proof fn brought_to_ends(
  at: Int,
  inflows: [Inflow],
  upward: [Size],
  downward: [Size],
  route: Route,
) {
  require 0 <= at < inflows.size
    and inflows.size + 1 == upward.size == downward.size == route.tree.size()
  require downward[0] == 0 and every each, inflow in inflows {
    inflow.at_from == downward[each + 1] and inflow.at_to == upward[each + 1]
  }

  claim brought_to(at + 1, at, inflows, route) == sent_up_to(at + 1, upward, route)
  claim brought_to(route.tree.parents[at + 1], at, inflows, route)
    == downward[route.tree.parents[at + 1]]
      + sent_up_to(route.tree.parents[at + 1], upward, route)
      - upward[at + 1]

  above = route.tree.parents[at + 1]
  all = range_list(0, inflows.size)
  sum_differs_at(all, at, each => if each == at { upward[at + 1] } else { 0 }, _ => 0)
  if above > 0 {
    sum_differs_at(
      all,
      above - 1,
      each => if each + 1 == above { downward[above] } else { 0 },
      _ => 0,
    )
  }

  prove brought_to(above, at, inflows, route)
      + all.sum(each => if each == at { upward[at + 1] } else { 0 })
    == sent_up_to(above, upward, route)
      + all.sum(each => if each + 1 == above { downward[above] } else { 0 })
}
