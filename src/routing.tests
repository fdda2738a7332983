import ./examples { group, plan_of, topology_of }

fn routes(wanted: Plan, members: [Router]) -> List<Route> {
  network = Network(wanted.topology)
  routes_through(network, members, pairs_of(network, wanted))
}

fn stretch(path_cost: Cost, shortest_cost: Cost) -> Stretch { Stretch { path_cost, shortest_cost } }

test "a stretch is the cost through the rendezvous point over the shortest cost" {
  triangle = plan_of([(1, 2, 4), (1, 3, 2), (3, 2, 5)], sources: [1], receivers: [2])
  expect routes(triangle, [3]) == [:routed(3, stretch(7, 4))]
  expect routes(triangle, [1]) == [:routed(1, stretch(4, 4))]
  expect routes(triangle, [2]) == [:routed(2, stretch(4, 4))]
}

test "a receiver uses its nearest member, even if another would give a shorter path" {
  line = plan_of([(1, 2, 1), (2, 3, 5), (3, 4, 2)], sources: [1], receivers: [3])
  expect routes(line, [2, 4]) == [:routed(4, stretch(10, 6))]
}

test "equal costs go to the lower router number" {
  lower_is_behind = plan_of([(1, 7, 1), (7, 5, 2), (5, 3, 2)], sources: [1], receivers: [5])
  expect routes(lower_is_behind, [3, 7]) == [:routed(3, stretch(7, 3))]

  lower_is_on_the_way = plan_of([(1, 3, 1), (3, 5, 2), (5, 7, 2)], sources: [1], receivers: [5])
  expect routes(lower_is_on_the_way, [3, 7]) == [:routed(3, stretch(3, 3))]
}

test "a member that the receiver can't reach is passed over" {
  islands = plan_of([(2, 3, 1)], sources: [2], receivers: [3])
  expect routes(islands, [1, 2]) == [:routed(2, stretch(1, 1))]
  expect routes(islands, [1, 9]) == [:receiver_cut_off]
}

test "a source that can't reach the receiver's member has no path" {
  expect routes(plan_of([(2, 3, 1)], sources: [1], receivers: [3]), [1, 2]) == [:source_cut_off(2)]
}

test "a receiver on its source's router is local, if it can reach the candidate" {
  same_router = plan_of([(1, 2, 3)], sources: [1], receivers: [1])
  expect routes(same_router, [2]) == [:local(2)]
  expect routes(same_router, [9]) == [:receiver_cut_off]
}

test "each source is paired with the receivers of its own set" {
  wanted = Plan(
    topology_of([(1, 3, 1)]),
    sources: [group("tv", [1, 2]), group("web", [4])],
    receivers: [group("tv", [3]), group("web", [5, 6])],
    candidates: [group("rp", [1])],
  )
  pairs = pairs_of(Network(wanted.topology), wanted)
  expect pairs.map(pair => "{pair.set} {pair.source} {pair.receiver}")
    == ["tv 1 3", "tv 2 3", "web 4 5", "web 4 6"]
}

test "stretches are compared exactly, and rounded only to be shown" {
  (low, high) =
    (stretch(300_000_000_001, 300_000_000_000), stretch(300_000_000_000, 299_999_999_999))
  expect low.is_below(high) and not high.is_below(low)
  expect not stretch(3, 2).is_below(stretch(6, 4)) and not stretch(6, 4).is_below(stretch(3, 2))
  expect low.rounded().text() == "1.0000" and stretch(5, 3).rounded().text() == "1.6667"
  expect stretch(1_000_000_000_000, 1).rounded().text() == "1000000000000.0000"
}

test "a half is rounded up, and anything less is rounded down" {
  expect stretch(20_001, 20_000).rounded().text() == "1.0001"
  expect stretch(20_003, 20_000).rounded().text() == "1.0002"
  expect stretch(39_999, 20_000).rounded().text() == "2.0000"
  expect stretch(300_014_999_999, 300_000_000_000).rounded().text() == "1.0000"
}
