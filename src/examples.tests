// Helpers that build small plans for the tests.
import ./plan { Group, Link, LinkCost, Plan, Router, Topology }

pub fn group(name: Str, routers: [Router]) -> Group { Group { name, routers: copy routers } }

// Routers 1 to 9, with these links, and one set called "tv".
pub fn plan_of(
  links: [(Router, Router, LinkCost)],
  sources: [Router],
  receivers: [Router],
  candidates: [Group] = [],
) -> Plan {
  Plan {
    topology: Topology {
      routers: [1, 2, 3, 4, 5, 6, 7, 8, 9],
      links: links.map(((from, to, cost)) => Link { from, to, cost }),
    },
    sources: [group("tv", sources)],
    receivers: [group("tv", receivers)],
    candidates: copy candidates,
  }
}
