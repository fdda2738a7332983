// The failures that a study tries, one at a time, and what each leaves of a topology.
import ./plan { Link, Router, Topology, ends }

// Which outages a study asks for. `word` is how forms and replies write it.
pub table Scope     | word: Str {
  no_outages        | "none"
  links             | "links"
  links_and_routers | "all"
}

// A link's outage takes every line between its two routers, so parallel links fail together.
pub type Outage = link(low: Router, high: Router) | router(Router)

pub fn Outage.label(self) -> Text {
  match self {
    :link(low, high) => "link-{low}-{high}"
    :router(router) => "router-{router}"
  }
}

// Whether the line is between these two routers, in either direction.
spec fn joins(link: Link, a: Router, b: Router) -> Bool {
  (link.from == a and link.to == b) or (link.from == b and link.to == a)
}

pub spec fn is_asked_for(outage: Outage, topology: Topology, scope: Scope) -> Bool {
  match outage {
    :link(low, high) => scope is not :no_outages
      and low < high
      and any link in topology.links { joins(link, low, high) }
    :router(router) => scope is :links_and_routers and topology.routers.has(router)
  }
}

spec fn may_precede(a: Outage, b: Outage) -> Bool {
  match (a, b) {
    (:link(a_low, a_high), :link(b_low, b_high)) => (a_low, a_high) < (b_low, b_high)
    (:link(_, _), :router(_)) => true
    (:router(_), :link(_, _)) => false
    (:router(first), :router(second)) => first <= second
  }
}

pub spec fn are_in_order(listed: [Outage]) -> Bool {
  every i in 1..listed.size { may_precede(listed[i - 1], listed[i]) }
}

// Returns the links, by lower router and then higher, and then the routers by number.
pub fn list(topology: Topology, scope: Scope) -> List<Outage> {
  claim every outage: Outage { result.has(outage) == is_asked_for(outage, topology, scope) }
  claim are_in_order(result)

  match scope {
    :no_outages => []
    :links => of_links(topology.links)
    :links_and_routers => of_links(topology.links) + of_routers(topology.routers)
  }
}

fn of_links(links: [Link]) -> List<Outage> {
  claim every outage in result {
    outage is :link(low, high) and low < high and any link in links { joins(link, low, high) }
  }

  claim every link in links {
    link.from == link.to or result.has(:link(min(link.from, link.to), max(link.from, link.to)))
  }

  claim are_in_order(result)

  var linked = links.filter(link => link.from != link.to).map(link => ends(link.from, link.to))
  linked.sort()
  linked.dedup()
  prove every link in links { link.from == link.to or linked.has(ends(link.from, link.to)) }

  linked.map(((low, high)) => Outage.link(low, high))
}

fn of_routers(routers: [Router]) -> List<Outage> {
  routers.sorted().map(router => Outage.router(router))
}

pub fn Outage.takes_router(self, router: Router) -> Bool {
  self is :router(gone) and gone == router
}

fn Outage.takes_link(self, link: Link) -> Bool {
  match self {
    :link(low, high) => ends(link.from, link.to) == (low, high)
    :router(gone) => link.from == gone or link.to == gone
  }
}

spec fn survives(link: Link, outage: Outage) -> Bool {
  match outage {
    :link(low, high) => not (low <= high and joins(link, low, high))
    :router(gone) => not [link.from, link.to].has(gone)
  }
}

pub spec fn is_left(left: Topology, topology: Topology, outage: Outage) -> Bool {
  left.routers == topology.routers
    and left.links == topology.links.filter(link => survives(link, outage))
}

// A router that's gone is still listed, with no links, since the plan's other files may name it.
pub fn Outage.topology_left(self, topology: Topology) -> Topology {
  claim is_left(result, topology, self)

  Topology { ..topology, links: topology.links.filter(link => not @takes_link(link)) }
}
