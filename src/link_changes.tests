import ./examples { topology_of }
import ./model { Edit }

// Numbers the lines as a file would, under its header.
fn changes_of(lines: [Edit]) -> List<Change> {
  List.filled_by(lines.size, i => {
    (from, to, cost) = lines[i]
    Change { line: i + 2, from, to, cost }
  })
}

fn changed(lines: [Edit]) -> Topology {
  apply(topology_of([(1, 2, 3), (2, 3, 1), (2, 1, 3), (1, 2, 7), (2, 2, 1)]), changes_of(lines))
}

test "a file's lines take the place of every line between their two routers, in either order" {
  cost = each(1, 9)
  expect changed([(1, 2, cost)]) == topology_of([(2, 3, 1), (2, 2, 1), (1, 2, cost)])
  expect changed([(2, 1, cost)]) == topology_of([(2, 3, 1), (2, 2, 1), (2, 1, cost)])
  expect changed([(1, 2, 12), (1, 2, cost)])
    == topology_of([(2, 3, 1), (2, 2, 1), (1, 2, 12), (1, 2, cost)])
}

test "a new link is added, along with any router that's new" {
  after = changed([(1, 3, 4), (20, 3, 5), (30, 20, 6)])
  expect after.routers == changed([]).routers + [20, 30]
  expect after.links == changed([]).links + topology_of([(1, 3, 4), (20, 3, 5), (30, 20, 6)]).links
}

test "a removal takes every line between its two routers, and both routers stay" {
  expect changed([(2, 1, none)]) == topology_of([(2, 3, 1), (2, 2, 1)])
  expect changed([(1, 2, none), (3, 2, none), (2, 1, none)]) == topology_of([(2, 2, 1)])
}

test "a link can't be removed if it wasn't there, or if the file gives it a cost" {
  expect changed([(1, 2, 4), (1, 3, none)]) fails :no_such_link(Change { line: 3, .. })
  expect changed([(1, 30, none)]) fails :no_such_link(Change { line: 2, .. })
  expect changed([(1, 3, 4), (1, 3, none)]) fails :no_such_link(Change { line: 3, .. })
  expect changed([(1, 2, none), (2, 1, 5)]) fails :also_has_cost(Change { line: 2, .. })
  expect changed([(1, 2, 5), (1, 2, none)]) fails :also_has_cost(Change { line: 3, .. })
}

test "changes may bring a topology to its limits, but not past them" {
  parallel = topology_of(List.filled(49_999, (u32(1), u32(2), 1)))
  expect apply(parallel, changes_of([(1, 3, 1)])).links.size == 50_000
  expect apply(parallel, changes_of([(1, 3, 1), (1, 4, 1)])) fails :too_many_links
  expect apply(parallel, changes_of([(1, 3, 1), (1, 4, 1), (1, 2, 1)])).links.size == 3

  lone = Topology { routers: List.filled_by(9_999, i => u32(i)), links: [] }
  expect apply(lone, changes_of([(1, 20_000, 1)])).routers.size == 10_000
  expect apply(lone, changes_of([(20_001, 20_000, 1)])) fails :too_many_routers
}

// The order of a topology's routers and lines means nothing.
fn contents(topology: Topology) -> (List<Router>, List<(Router, Router, LinkCost)>) {
  (topology.routers.sorted(), topology.links.map(link => (link.from, link.to, link.cost)).sorted())
}

test "changes are made or refused as the model's are, whatever their order" {
  var refused = 0
  for seed in 0..2_000 {
    earlier = model.any_plan(u32(seed)).topology
    edits = model.any_edits(u32(seed), earlier)
    by_hand = model.edited_by_hand(earlier, edits)
    if by_hand is none { refused += 1 }
    for changes in [changes_of(edits), changes_of(edits.reversed())] {
      if by_hand is some(expected) {
        expect contents(apply(earlier, changes)) == contents(expected)
      } else {
        expect apply(earlier, changes) fails :no_such_link(_) | :also_has_cost(_)
      }
    }
  }

  expect 200 < refused < 1_000
}
