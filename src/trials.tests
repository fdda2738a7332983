import ./examples { as_modeled, group, plan_of }
import ./model

// Returns the plan's one candidate's score under the outage, and how many pairs are lost.
fn summary(wanted: Plan, outage: Outage) -> Text {
  trial = run(wanted, wanted.candidates, outage)
  score = trial.score_at(0) else return "loses all {trial.lost_pairs}"
  match score {
    :reachable(worst, total_cost) => "{worst.rounded()} {total_cost}, loses {trial.lost_pairs}"
    :unreachable(cut_off_pairs) => "misses {cut_off_pairs}, loses {trial.lost_pairs}"
  }
}

test "the shortest cost and the nearest member are found afresh" {
  wanted = plan_of([(1, 2, 1), (2, 3, 1), (1, 4, 2), (3, 4, 2)], [1], [3], [group("rp", [2, 4])])
  expect summary(wanted, :link(1, 4)) == "1.0000 2, loses 0"
  expect summary(wanted, :link(1, 2)) == "1.5000 6, loses 0"
  expect summary(wanted, :link(2, 3)) == "1.0000 4, loses 0"
  expect summary(wanted, :router(2)) == "1.0000 4, loses 0"
}

test "a lost pair counts against no candidate, and one that's only cut off does" {
  wanted = plan_of([(1, 2, 1), (2, 3, 1), (2, 4, 1)], [1], [2, 3], [group("rp", [4])])
  expect summary(wanted, :link(2, 3)) == "3.0000 3, loses 1"
  expect summary(wanted, :router(3)) == "3.0000 3, loses 1"
  expect summary(wanted, :link(2, 4)) == "misses 2, loses 0"
  expect summary(wanted, :router(4)) == "misses 2, loses 0"
  expect summary(wanted, :link(1, 2)) == "loses all 2"
}

test "a local pair is lost with its router, and cut off without its candidate" {
  wanted = plan_of([(1, 2, 1)], [1], [1], [group("rp", [2])])
  expect summary(wanted, :router(1)) == "loses all 1"
  expect summary(wanted, each(Outage.link(1, 2), Outage.router(2))) == "misses 1, loses 0"
}

test "a pair that never had a path is lost in every outage" {
  expect summary(plan_of([(1, 2, 1), (3, 4, 1)], [1], [2, 9]), :link(3, 4)) == "1.0000 1, loses 1"
}

test "every outage's scores match a slow model" {
  for seed in 0..200 {
    wanted = model.any_plan(u32(seed))
    expected = model.ordeals(wanted, with_routers: true)
    trials = outages.list(wanted.topology, :links_and_routers)
      .map(outage => run(wanted, wanted.candidates, outage))
    for at, candidate in wanted.candidates {
      expect expected[candidate.name] == trials.map(trial => model.Ordeal {
        outage: trial.outage.label(),
        lost_pairs: trial.lost_pairs,
        line: trial.score_at(at).map(score => as_modeled(candidate.name, score)),
      })
    }
  }
}
