// Why two passes over a route add up what each wire is brought.
part of inflows

spec fn sent_by(link: Int, node: Int, upward: [Size], route: Route) -> Int {
  if route.tree.parents.get(link) == node { upward.get(link) else 0 } else { 0 }
}

spec fn sent_up_to(node: Int, upward: [Size], route: Route) -> Int {
  range_list(1, upward.size).sum(link => sent_by(link, node, upward, route))
}

proof fn one_more_sent(node: Int, before: [Size], after: [Size], link: Int, route: Route) {
  require 0 < link < before.size
    and before.size == after.size == route.tree.size()
    and before[link] == 0
  require every other in 0..before.size { other == link or after[other] == before[other] }
  claim sent_up_to(node, after, route)
    == sent_up_to(node, before, route)
      + if route.tree.parents[link] == node { after[link] } else { 0 }

  sum_differs_at(
    range_list(1, after.size),
    link - 1,
    each => sent_by(each, node, after, route),
    each => sent_by(each, node, before, route),
  )
}

proof fn brought_to_ends(
  link: Int,
  inflows: [Inflow],
  upward: [Size],
  downward: [Size],
  route: Route,
) {
  require 0 < link < inflows.size
    and inflows.size == upward.size == downward.size == route.tree.size()
  require downward[0] == 0 and every each, inflow in inflows {
    inflow.at_from == downward[each] and inflow.at_to == upward[each]
  }

  claim brought_to(link, link, inflows, route) == sent_up_to(link, upward, route)
  claim brought_to(route.tree.parents[link], link, inflows, route)
    == downward[route.tree.parents[link]]
      + sent_up_to(route.tree.parents[link], upward, route)
      - upward[link]

  above = route.tree.parents[link]
  all = range_list(1, inflows.size)
  sum_differs_at(all, link - 1, each => if each == link { upward[link] } else { 0 }, _ => 0)
  if above > 0 {
    sum_differs_at(all, above - 1, each => if each == above { downward[above] } else { 0 }, _ => 0)
  }

  prove brought_to(above, link, inflows, route)
      + all.sum(each => if each == link { upward[link] } else { 0 })
    == sent_up_to(above, upward, route)
      + all.sum(each => if each == above { downward[above] } else { 0 })
}
