import ./examples { group, plan_of }
import ./model

fn standings(wanted: Plan, scope: Scope) -> List<Standing> {
  survey(wanted, ranking.rank(wanted), scope).standings
}

fn summary(wanted: Plan, scope: Scope) -> List<Text> {
  standings(wanted, scope).map(standing => {
    found = standing.survival else return "{standing.name}"
    cause = found.worst_outage.map(outage => outage.label()) else "intact"
    "{standing.name} {found.breaking_outages} {found.worst.rounded()} {cause}"
  })
}

test "fewer breaking outages beat a lower stretch, and an unreachable candidate is last" {
  candidates = [group("a", [9]), group("b", [8]), group("near", [4]), group("far", [3])]
  wanted = plan_of([(1, 2, 2), (1, 3, 9), (3, 2, 9), (1, 4, 1)], [1], [2], candidates)
  expect summary(wanted, :links) == ["far 0 10.0000 link-1-3", "near 1 2.0000 intact", "a", "b"]
}

test "an outage that only equals the intact network's stretch isn't named" {
  wanted = plan_of([(1, 2, 1), (1, 3, 1), (3, 2, 1), (5, 6, 1)], [1], [2], [group("rp", [1])])
  expect summary(wanted, :links_and_routers) == ["rp 0 1.0000 intact"]
}

test "the intact network's stretch stands if every outage lowers it, or there are none" {
  expect summary(plan_of([(1, 2, 1), (2, 3, 1)], [1], [2], [group("rp", [3])]), :links)
    == ["rp 1 3.0000 intact"]
  expect summary(plan_of([], [1], [1]), :links) == ["rp 0 1.0000 intact"]
}

fn standing(place: Size, path_cost: Int, shortest_cost: Int) -> Standing {
  worst = Stretch { path_cost, shortest_cost }
  Standing {
    name: "rp",
    place,
    survival: Survival { breaking_outages: 0, worst, worst_outage: none },
  }
}

test "stretches are compared exactly, and equal ones keep the ranking's order" {
  sorted = best_first([
    standing(3, 3, 2),
    standing(2, 6, 4),
    standing(0, 300_000_000_000, 299_999_999_999),
    standing(1, 300_000_000_001, 300_000_000_000),
  ])
  expect sorted.map(it => it.place) == [1, 0, 2, 3]
}

fn as_modeled(standing: Standing) -> model.Survivor {
  found = standing.survival else return model.Survivor { name: standing.name, is_cut_off: true }
  model.Survivor {
    name: standing.name,
    breaks: found.breaking_outages,
    worst: F64(found.worst.path_cost) / F64(found.worst.shortest_cost),
    worst_outage: found.worst_outage.map(outage => outage.label()) else "",
  }
}

test "the standings match a slow model" {
  scope = each(Scope.links, Scope.links_and_routers)
  for seed in 0..200 {
    wanted = model.any_plan(u32(seed))
    expect standings(wanted, scope).map(as_modeled)
      == model.survivors(wanted, with_routers: scope is :links_and_routers)
  }
}
