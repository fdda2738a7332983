// Finds routers whose two directions disagree. The lines `1,2,2` and `2,1,100` could be one link
// that costs more one way, or two parallel links, so any ranking of them would be a guess.
import ./plan { Link, LinkCost, Router }

// `cost` is the cheapest line's from `low` to `high`, and `cost_back` is the cheapest the other
// way.
pub data Disagreement { low: Router, high: Router, cost: LinkCost, cost_back: LinkCost }

// Whether there's a line from `from` to `to`, in that order, that costs at most `cost`.
spec fn has_line_within(links: [Link], from: Router, to: Router, cost: Int) -> Bool {
  any link in links { link.from == from and link.to == to and link.cost <= cost }
}

spec fn is_cheapest(links: [Link], from: Router, to: Router, cost: Int) -> Bool {
  has_line_within(links, from, to, cost) and not has_line_within(links, from, to, cost - 1)
}

spec fn disagrees(links: [Link], pair: Disagreement) -> Bool {
  pair.low < pair.high
    and is_cheapest(links, pair.low, pair.high, pair.cost)
    and is_cheapest(links, pair.high, pair.low, pair.cost_back)
    and pair.cost != pair.cost_back
}

// The harm to rule out. A ranking uses every line both ways, so a line mustn't carry traffic back
// for less than any line that the file gives for that direction.
pub spec fn nothing_is_undercut(links: [Link]) -> Bool {
  every link in links {
    every back in links {
      if back.from == link.to and back.to == link.from {
        has_line_within(links, back.from, back.to, link.cost)
      }
    }
  }
}

// Returns each pair that disagrees, in order of the lower router and then the higher.
pub fn disagreements(links: [Link]) -> List<Disagreement> {
  claim every pair: Disagreement { result.has(pair) == disagrees(links, pair) }
  claim every i in 1..result.size {
    (result[i - 1].low, result[i - 1].high) < (result[i].low, result[i].high)
  }

  claim result.is_empty() == nothing_is_undercut(links)

  cheapest = cheapest_costs(links)
  var found = cheapest.filter_map(((low, high), cost) => {
    cost_back = try cheapest.get((high, low))
    if low < high and cost != cost_back {
      Disagreement { low, high, cost, cost_back }
    } else {
      none
    }
  })

  // A map has each key once, so no pair is counted twice, and sorting keeps that.
  prove found.all_distinct(pair => (pair.low, pair.high))
  spec unsorted = found
  found.sort_by(pair => (pair.low, pair.high))
  proof permutation_distinct(unsorted, found, pair => (pair.low, pair.high))
  if found.first() is some(first) {
    proof disagreement_undercuts(links, first)
  }

  found
}

proof fn disagreement_undercuts(links: [Link], pair: Disagreement) {
  require disagrees(links, pair)
  claim not nothing_is_undercut(links)
}

// Returns the cheapest line's cost for each `from` and `to`, in the order that they're written.
fn cheapest_costs(links: [Link]) -> Map<(Router, Router), LinkCost> {
  claim every link in links {
    result.get((link.from, link.to)) is some(least) and least <= link.cost
  }

  claim every ends, cost in result { links.has(Link { from: ends.0, to: ends.1, cost }) }

  var cheapest = Map<(Router, Router), LinkCost>()
  for link in links {
    ends = (link.from, link.to)
    cheapest[ends] = min(cheapest.get(ends) else link.cost, link.cost)
  }

  cheapest
}
