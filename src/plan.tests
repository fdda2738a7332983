import ./examples { group, topology_of }

// Returns why a plan of these is refused, in a topology of routers 1 to 9.
fn problem(
  links: [(Router, Router, LinkCost)] = [],
  sources: [Group] = [Group { name: "tv", routers: [1] }],
  receivers: [Group] = [Group { name: "tv", routers: [2] }],
  candidates: [Group] = [Group { name: "rp", routers: [3] }],
) -> Problem? {
  _ = Plan(topology_of(links), copy sources, copy receivers, copy candidates) catch e { return e }
  none
}

test "a plan can't name a router that isn't in its topology" {
  expect problem() is none
  expect problem(links: [(1, 77, 1)]) == :unknown_end(77)
  expect problem(links: [(77, 1, 1)]) == :unknown_end(77)
  expect problem(sources: [group("tv", [1, 77])]) == :unknown_router(:sources, "tv", 77)
  expect problem(receivers: [group("tv", [77])]) == :unknown_router(:receivers, "tv", 77)
  expect problem(candidates: [group("rp", [77])]) == :unknown_router(:candidates, "rp", 77)
}

test "a plan's sets have both sources and receivers, and it has a candidate" {
  two_sets = [group("tv", [1]), group("web", [2])]
  expect problem(sources: two_sets) == :no_receivers("web")
  expect problem(receivers: two_sets) == :no_sources("web")
  expect problem(candidates: []) == :no_candidates
}

test "a name means one group" {
  twice = [group("tv", [1]), group("tv", [2])]
  expect problem(sources: twice) == :repeated_name(:sources)
  expect problem(receivers: twice) == :repeated_name(:receivers)
  expect problem(candidates: twice) == :repeated_name(:candidates)
}

test "a plan can't have more links or groups than its files have lines" {
  expect problem(links: List.filled(50_000, (u32(1), u32(2), 1))) is none
  expect problem(links: List.filled(50_001, (u32(1), u32(2), 1))) == :too_large
  expect problem(candidates: List.filled_by(2_000, i => group("rp{i}", [1]))) is none
  expect problem(candidates: List.filled_by(2_001, i => group("rp{i}", [1]))) == :too_large
}
