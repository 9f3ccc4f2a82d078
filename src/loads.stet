// Works out the current that each wire of a signal may have to carry.
import ./routing { Terminal }
import ./tree { Tree }

// What is drawn on the far side of a wire, as seen from the terminal `supply`.
pub spec fn fed_through(tree: Tree, terminals: [Terminal], link: Int, supply: Int) -> Int {
  range_list(0, terminals.size)
    .sum(node => if tree.separates(link, node, supply) { terminals[node].draws } else { 0 })
}

// The load isn't overstated: some supply really feeds that much through the link.
pub spec fn is_fed(tree: Tree, terminals: [Terminal], link: Int, load: Int) -> Bool {
  opaque
  load == 0 or any supply, terminal in terminals {
    terminal.is_supply and load == fed_through(tree, terminals, link, supply)
  }
}

// Returns the milliamps for each link, with 0 for the root. Any supply may be the only one that's
// working, so a wire with supplies on both sides gets the larger of the two sides' loads.
pub fn of_links(tree: Tree, terminals: [Terminal]) -> List<Size> {
  require terminals.size == tree.size()
  claim result.size == tree.size()
  claim every link in 0..tree.size() {
    every supply, terminal in terminals {
      if terminal.is_supply { result[link] >= fed_through(tree, terminals, link, supply) }
    }
  }

  claim every link in 0..tree.size() { is_fed(tree, terminals, link, result[link]) }

  draws = List<Size>.filled_by(terminals.size, node => terminals[node].draws)
  supplies =
    List<Size>.filled_by(terminals.size, node => if terminals[node].is_supply { 1 } else { 0 })
  drawn_under = tree.totals(draws)
  supplies_under = tree.totals(supplies)

  var loads = List<Size>()
  for link in 0..tree.size() {
    downward = if supplies_under[link] < supplies_under[0] { drawn_under[link] } else { 0 }
    upward = if supplies_under[link] > 0 { drawn_under[0] - drawn_under[link] } else { 0 }
    prove every supply, terminal in terminals {
      if terminal.is_supply {
        max(downward, upward) >= fed_through(tree, terminals, link, supply)
      }
    } by {
      fed_is_one_side(tree, terminals, draws, link, supply)
      supply_is_counted(tree, supplies, link, supply)
    }

    prove is_fed(tree, terminals, link, max(downward, upward)) by {
      prove every supply in 0..terminals.size {
        fed_through(tree, terminals, link, supply)
          == if tree.is_under(supply, link) {
            drawn_under[0] - drawn_under[link]
          } else {
            drawn_under[link]
          }
      } by {
        fed_is_one_side(tree, terminals, draws, link, supply)
      }

      count_has_supply(tree, supplies, link)
    }

    loads.push(max(downward, upward))
  }

  loads
}

proof fn fed_is_one_side(tree: Tree, terminals: [Terminal], draws: [Size], link: Int, supply: Int) {
  require draws.size == terminals.size == tree.size()
  require every node in 0..draws.size { draws[node] == terminals[node].draws }
  claim fed_through(tree, terminals, link, supply)
    == if tree.is_under(supply, link) {
      tree.total_under(draws, 0) - tree.total_under(draws, link)
    } else {
      tree.total_under(draws, link)
    }

  prove every node in 0..tree.size() { tree.is_under(node, 0) }
}

proof fn supply_is_counted(tree: Tree, supplies: [Size], link: Int, supply: Int) {
  require supplies.size == tree.size() and 0 <= supply < supplies.size and supplies[supply] > 0
  claim if tree.is_under(supply, link) {
    tree.total_under(supplies, link) > 0
  } else {
    tree.total_under(supplies, link) < tree.total_under(supplies, 0)
  }

  prove every node in 0..tree.size() { tree.is_under(node, 0) }
}

proof fn count_has_supply(tree: Tree, supplies: [Size], link: Int) {
  require supplies.size == tree.size()
  claim if tree.total_under(supplies, link) > 0 {
    any node, count in supplies { count > 0 and tree.is_under(node, link) }
  }

  claim if tree.total_under(supplies, link) < tree.total_under(supplies, 0) {
    any node, count in supplies { count > 0 and not tree.is_under(node, link) }
  }
}
