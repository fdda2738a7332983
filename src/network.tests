import ./plan { Link }

fn link(from: Router, to: Router, cost: plan.LinkCost) -> Link { Link { from, to, cost } }

test "the cheapest path is found, in either direction" {
  links = [link(10, 20, 1), link(20, 4_294_967_295, 2), link(10, 4_294_967_295, 9)]
  network = Network(Topology { routers: [10, 20, 4_294_967_295], links })
  expect network.tree_from(10).cost(4_294_967_295) == 3
  expect network.tree_from(4_294_967_295).cost(10) == 3
  expect network.tree_from(20).cost(20) == 0
}

test "the cheapest of parallel links is used" {
  network = Network(Topology { routers: [1, 2], links: [link(1, 2, 5), link(2, 1, 3)] })
  expect network.tree_from(1).cost(2) == 3
}

test "a router with no path has no cost" {
  network = Network(Topology { routers: [1, 2, 3], links: [link(1, 2, 5)] })
  expect network.tree_from(1).cost(3) is none
}

test "the longest path that the limits allow has a cost" {
  routers = List.filled_by(10_000, i => u32(i))
  links = routers[1..].map(router => link(router - 1, router, 16_777_215))
  expect Network(Topology { routers, links }).tree_from(0).cost(9_999) == 9_999 * 16_777_215
}
