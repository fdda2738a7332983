// The failures that a study tries, one at a time, and what each leaves of a topology.
import ./plan { Link, Router, Topology }

// Which outages a study asks for. `word` is how forms and replies write it.
pub table Scope     | word: Str {
  no_outages        | "none"
  links             | "links"
  links_and_routers | "all"
}

// A link's outage takes every line between its two routers, so parallel links fail together.
pub type Outage = link(low: Router, high: Router) | router(Router)

pub fn Outage.label(self) -> Text {
  match self {
    :link(low, high) => "link-{low}-{high}"
    :router(router) => "router-{router}"
  }
}

// Returns the links, by lower router and then higher, and then the routers by number.
pub fn list(topology: Topology, scope: Scope) -> List<Outage> {
  match scope {
    :no_outages => []
    :links => of_links(topology.links)
    :links_and_routers => of_links(topology.links) + of_routers(topology.routers)
  }
}

fn of_links(links: [Link]) -> List<Outage> {
  var ends = links
    .filter(link => link.from != link.to)
    .map(link => (min(link.from, link.to), max(link.from, link.to)))
  ends.sort()
  ends.dedup()
  ends.map(((low, high)) => Outage.link(low, high))
}

fn of_routers(routers: [Router]) -> List<Outage> {
  routers.sorted().map(router => Outage.router(router))
}

pub fn Outage.takes_router(self, router: Router) -> Bool {
  self is :router(gone) and gone == router
}

fn Outage.takes_link(self, link: Link) -> Bool {
  match self {
    :link(low, high) => min(link.from, link.to) == low and max(link.from, link.to) == high
    :router(gone) => link.from == gone or link.to == gone
  }
}

// A router that's gone is still listed, with no links, since the plan's other files may name it.
pub fn Outage.topology_left(self, topology: Topology) -> Topology {
  Topology { ..topology, links: topology.links.filter(link => not @takes_link(link)) }
}
