import ./examples { as_modeled, group, plan_of, topology_of }
import ./model

fn summary(wanted: Plan) -> List<Text> {
  rank(wanted).map(entry => match entry.score {
    :reachable(worst, total_cost) => "{entry.name} {worst.rounded()} {total_cost}"
    :unreachable(cut_off_pairs) => "{entry.name} misses {cut_off_pairs}"
  })
}

test "worst stretch comes first, then total cost, then name" {
  links: List<(Router, Router, plan.LinkCost)> = [(1, 2, 6), (1, 3, 10), (1, 4, 5), (1, 5, 6)]
  candidates = [group("a", [5]), group("b", [4]), group("d", [1]), group("c", [1]), group("e", [2])]
  expect summary(plan_of(links, [1], [2, 3], candidates))
    == ["c 1.0000 16", "d 1.0000 16", "e 2.2000 28", "b 2.6667 36", "a 3.0000 40"]
}

test "a lower worst stretch beats a lower total cost" {
  candidates = [group("cheap", [3]), group("even", [4])]
  expect summary(plan_of([(1, 2, 2), (1, 3, 3), (1, 4, 2)], [1], [2, 3], candidates))
    == ["even 3.0000 13", "cheap 4.0000 11"]
}

test "equal stretches are ranked by total cost before name" {
  candidates = [group("a", [4]), group("b", [3])]
  expect summary(plan_of([(1, 2, 2), (1, 3, 3), (1, 4, 3)], [1], [2, 3], candidates))
    == ["b 4.0000 11", "a 4.0000 17"]
}

test "a candidate that any receiver can't reach is last, with no numbers" {
  wanted = Plan(
    topology_of([(1, 2, 1), (2, 3, 900), (4, 5, 1)]),
    sources: [group("tv", [1]), group("web", [4])],
    receivers: [group("tv", [2]), group("web", [5])],
    candidates: [group("b", [1]), group("a", [9]), group("z", [3, 4])],
  )
  expect summary(wanted) == ["z 1801.0000 1802", "a misses 2", "b misses 1"]
}

test "a study whose receivers are all local has no detour and no cost" {
  expect summary(plan_of([(1, 2, 7)], [1], [1], [group("rp", [2])])) == ["rp 1.0000 0"]
}

test "the ranking matches a slow model" {
  for seed in 0..2_000 {
    wanted = model.any_plan(u32(seed))
    expect rank(wanted).map(entry => as_modeled(entry.name, entry.score))
      == model.ranking_lines(wanted)
  }
}
