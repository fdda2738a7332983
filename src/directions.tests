import ./examples { topology_of }
import ./model

// Returns each pair's routers, and its cost each way.
fn found_in(links: [Link]) -> List<(Router, Router, Int, Int)> {
  disagreements(links).map(pair => (pair.low, pair.high, Int(pair.cost), Int(pair.cost_back)))
}

fn found(lines: [(Router, Router, LinkCost)]) -> List<(Router, Router, Int, Int)> {
  found_in(topology_of(lines).links)
}

test "two routers disagree when their cheapest lines each way differ" {
  expect found([(1, 2, 2), (2, 1, 100)]) == [(1, 2, 2, 100)]
  expect found([(2, 1, 2), (1, 2, 100)]) == [(1, 2, 100, 2)]
  expect found([(1, 2, 2), (1, 2, 9), (2, 1, 9)]) == [(1, 2, 2, 9)]
  expect found([(1, 2, 9), (1, 2, 2), (2, 1, 50), (2, 1, 2)]).is_empty()
}

test "lines in one direction don't disagree, and nor does a router with itself" {
  expect found([]).is_empty()
  expect found([(1, 2, 2), (1, 2, 100), (3, 1, 5), (3, 1, 6)]).is_empty()
  expect found([(4, 4, 1), (4, 4, 5)]).is_empty()
}

test "pairs are in order of their lower number, and then their higher" {
  expect found([(3, 2, 1), (2, 3, 2), (10, 1, 3), (1, 10, 4), (1, 9, 5), (9, 1, 6)])
    == [(1, 9, 5, 6), (1, 10, 4, 3), (2, 3, 2, 1)]
}

test "the pairs that disagree are the model's" {
  for seed in 0..1_000 {
    topology = model.any_plan(u32(seed)).topology
    expect found_in(topology.links) == model.disagreements(topology)
  }
}
