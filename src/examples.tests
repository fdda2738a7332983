// Helpers that build small plans for the tests.
import ./plan { Group, Link, LinkCost, Plan, Router, Topology }

pub fn group(name: Str, routers: [Router]) -> Group { Group { name, routers: copy routers } }

// Routers 1 to 9, with these links.
pub fn topology_of(links: [(Router, Router, LinkCost)]) -> Topology {
  Topology {
    routers: [1, 2, 3, 4, 5, 6, 7, 8, 9],
    links: links.map(((from, to, cost)) => Link { from, to, cost }),
  }
}

// That topology, and one set called "tv".
pub fn plan_of(
  links: [(Router, Router, LinkCost)],
  sources: [Router],
  receivers: [Router],
  candidates: [Group] = [Group { name: "rp", routers: [1] }],
) -> Plan {
  Plan(topology_of(links), [group("tv", sources)], [group("tv", receivers)], copy candidates)
}
