// Changes a few links of an earlier study's topology, and leaves the rest as they were.
import ./plan { Link, LinkCost, Router, Topology, max_routers, max_topology_lines }

// One line of the file, and its number there. With no cost, it removes the link.
pub data Change { line: Int, from: Router, to: Router, cost: LinkCost? } where from != to

pub type Problem =
  | no_such_link(removal: Change)
  | also_has_cost(removal: Change)
  | too_many_links
  | too_many_routers

pub fn apply(earlier: Topology, changes: [Change]) -> Topology {
  added = changes.filter_map(it => Link { from: it.from, to: it.to, cost: try it.cost })
  check_removals(changes, earlier.links, added)

  named = Set.of(changes.map(change => ends(change.from, change.to)))
  links = earlier.links.filter(link => not named.has(ends(link.from, link.to))) + added
  if links.size > max_topology_lines { fail Problem.too_many_links }

  routers = routers_with(earlier.routers, added)
  if routers.size > max_routers { fail Problem.too_many_routers }
  Topology { routers, links }
}

// The same for two routers in either order.
fn ends(from: Router, to: Router) -> (Router, Router) { (min(from, to), max(from, to)) }

fn check_removals(changes: [Change], earlier: [Link], added: [Link]) {
  linked = Set.of(earlier.map(link => ends(link.from, link.to)))
  given_a_cost = Set.of(added.map(link => ends(link.from, link.to)))
  for change in changes {
    if change.cost is not none { continue }
    if not linked.has(ends(change.from, change.to)) { fail Problem.no_such_link(change) }
    if given_a_cost.has(ends(change.from, change.to)) { fail Problem.also_has_cost(change) }
  }
}

fn routers_with(earlier: [Router], added: [Link]) -> List<Router> {
  var routers = Set.of(earlier)
  for link in added {
    routers.add(link.from)
    routers.add(link.to)
  }

  routers.keys()
}
