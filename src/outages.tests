import ./examples { topology_of }

fn labels(topology: Topology, scope: Scope) -> List<Text> {
  list(topology, scope).map(outage => outage.label())
}

test "links come first, by lower router and then higher, and then routers by number" {
  topology = Topology {
    routers: [10, 2, 9, 1],
    links: topology_of([(10, 2, 1), (2, 9, 1), (1, 10, 1)]).links,
  }

  links: List<Text> = ["link-1-10", "link-2-9", "link-2-10"]
  expect labels(topology, :no_outages).is_empty()
  expect labels(topology, :links) == links
  expect labels(topology, :links_and_routers)
    == links + ["router-1", "router-2", "router-9", "router-10"]
}

test "parallel lines are one outage, and a line from a router to itself is none" {
  expect labels(topology_of([(1, 2, 1), (4, 4, 3), (2, 1, 1), (1, 2, 7)]), :links) == ["link-1-2"]
  expect labels(topology_of([(4, 4, 3)]), :links).is_empty()
}

test "an outage takes every line between its two routers, or every line of its one router" {
  topology = topology_of([(1, 2, 1), (2, 3, 1), (2, 1, 1), (1, 3, 4), (1, 2, 7), (2, 2, 1)])
  expect Outage.link(1, 2).topology_left(topology) == topology_of([(2, 3, 1), (1, 3, 4), (2, 2, 1)])
  expect Outage.router(2).topology_left(topology) == topology_of([(1, 3, 4)])
  expect Outage.router(9).topology_left(topology) == topology
}
