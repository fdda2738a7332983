// Changes a few links of an earlier study's topology, and leaves the rest as they were.
import ./plan { Link, LinkCost, Router, Topology, ends, max_routers, max_topology_lines }

// One line of the file, and its number there. With no cost, it removes the link.
pub data Change { line: Int, from: Router, to: Router, cost: LinkCost? } where from != to

pub type Problem =
  | no_such_link(removal: Change)
  | also_has_cost(removal: Change)
  | too_many_links
  | too_many_routers

// Whether the change names these two routers, in either order.
spec fn names(change: Change, a: Router, b: Router) -> Bool {
  (change.from == a and change.to == b) or (change.from == b and change.to == a)
}

spec fn is_named(link: Link, changes: [Change]) -> Bool {
  any change in changes { names(change, link.from, link.to) }
}

spec fn gives(change: Change, link: Link) -> Bool {
  change.from == link.from and change.to == link.to and change.cost == link.cost
}

spec fn are_removals_allowed(changes: [Change], earlier: [Link]) -> Bool {
  every removal in changes {
    if removal.cost is none {
      (any link in earlier { names(removal, link.from, link.to) }) and every other in changes {
        other.cost is none or not names(removal, other.from, other.to)
      }
    }
  }
}

spec fn is_router_after(router: Router, earlier: Topology, changes: [Change]) -> Bool {
  earlier.routers.has(router) or any change in changes {
    change.cost is not none and (change.from == router or change.to == router)
  }
}

pub fn apply(earlier: Topology, changes: [Change]) -> Topology {
  // Neither of these depends on the order of the changes.
  claim if succeeds {
    every link: Link {
      result.links.count_of(link)
        == if is_named(link, changes) {
          changes.count(change => gives(change, link))
        } else {
          earlier.links.count_of(link)
        }
    }
  }

  claim if succeeds {
    every router: Router {
      result.routers.count_of(router)
        == if is_router_after(router, earlier, changes) { 1 } else { 0 }
    }
  }

  claim (fails :no_such_link(_) | :also_has_cost(_))
    == not are_removals_allowed(changes, earlier.links)
  claim if fails :too_many_links {
    earlier.links.count(link => not is_named(link, changes))
        + changes.count(change => change.cost is not none)
      > max_topology_lines
  }

  // However the routers are listed, there really are too many.
  claim if fails :too_many_routers {
    every listed: List<Router> {
      if every router: Router {
        listed.has(router) == is_router_after(router, earlier, changes)
      } {
        listed.size > max_routers
      }
    }
  }

  // The harm to rule out is a topology that no plan can hold, which would panic an upload.
  claim if succeeds and plan.has_link_ends(earlier) {
    plan.has_link_ends(result) and result.links.size <= max_topology_lines
  }

  added = new_links(changes)
  check_removals(changes, earlier.links, added)

  links = kept_links(earlier.links, changes) + added
  if links.size > max_topology_lines { fail Problem.too_many_links }

  routers = routers_with(earlier.routers, added)
  if routers.size > max_routers {
    prove every listed: List<Router> {
      if every router in routers { listed.has(router) } { routers.size <= listed.size }
    } by {
      if every router in routers { listed.has(router) } {
        pigeonhole(routers, router => router, listed)
      }
    }

    fail Problem.too_many_routers
  }

  Topology { routers, links }
}

fn new_links(changes: [Change]) -> List<Link> {
  claim every link: Link {
    result.count_of(link) == changes.count(change => gives(change, link))
  }

  claim result.size == changes.count(change => change.cost is not none)

  changes.filter_map(it => Link { from: it.from, to: it.to, cost: try it.cost })
}

fn kept_links(earlier: [Link], changes: [Change]) -> List<Link> {
  claim result == earlier.filter(link => not is_named(link, changes))

  named = Set.of(changes.map(change => ends(change.from, change.to)))
  earlier.filter(link => not named.has(ends(link.from, link.to)))
}

fn check_removals(changes: [Change], earlier: [Link], added: [Link]) {
  linked = Set.of(earlier.map(link => ends(link.from, link.to)))
  given_a_cost = Set.of(added.map(link => ends(link.from, link.to)))
  for change in changes {
    if change.cost is not none { continue }
    if not linked.has(ends(change.from, change.to)) { fail Problem.no_such_link(change) }
    if given_a_cost.has(ends(change.from, change.to)) { fail Problem.also_has_cost(change) }
  }
}

fn routers_with(earlier: [Router], added: [Link]) -> List<Router> {
  claim result.all_distinct(router => router)
  claim every router: Router {
    result.has(router)
      == (earlier.has(router) or any link in added { link.from == router or link.to == router })
  }

  Set.of(earlier + added.map(link => link.from) + added.map(link => link.to)).keys()
}
