// Finds routers whose two directions disagree. The lines `1,2,2` and `2,1,100` could be one link
// that costs more one way, or two parallel links, so any ranking of them would be a guess.
import ./plan { Link, LinkCost, Router }

// `cost` is the cheapest line's from `low` to `high`, and `cost_back` is the cheapest the other
// way.
pub data Disagreement { low: Router, high: Router, cost: LinkCost, cost_back: LinkCost }

// Returns each pair that disagrees, in order of the lower router and then the higher.
pub fn disagreements(links: [Link]) -> List<Disagreement> {
  cheapest = cheapest_costs(links)
  cheapest
    .filter_map(((low, high), cost) => {
      cost_back = try cheapest.get((high, low))
      if low < high and cost != cost_back {
        Disagreement { low, high, cost, cost_back }
      } else {
        none
      }
    })
    .sorted_by(pair => (pair.low, pair.high))
}

// Returns the cheapest line's cost for each `from` and `to`, in the order that they're written.
fn cheapest_costs(links: [Link]) -> Map<(Router, Router), LinkCost> {
  var cheapest = Map<(Router, Router), LinkCost>()
  for link in links {
    ends = (link.from, link.to)
    cheapest[ends] = min(cheapest.get(ends) else link.cost, link.cost)
  }

  cheapest
}
