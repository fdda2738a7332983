import sim
import ./examples { plan_of }
import ./state { Study }

test "a study that panics is marked as failed, and isn't tried forever" {
  sim.allow_panics(1)
  expect attempt(() => panic("a fault in the ranking")) is :failed
}

test "nothing is saved for a study that was deleted while it ran" {
  var state = State {}
  save(edit state, saved_state.fake_tx("north", Moment.epoch()), "gone", :ranked(Results {
    entries: [],
  }))

  expect state.studies.size() == 0 and state.rankings.size() == 0
}

test "a study's first result is saved, and a second changes nothing" {
  var state = State {}
  tx = saved_state.fake_tx("north", Moment.epoch())
  scope = each(Scope.all)
  state.studies.put(("north", "id"), Private("north", Study {
    title: "Core",
    created_at: Moment.epoch(),
    outages: scope,
  }))

  wanted = plan_of([], [1], [2])
  state.plans.put(("north", "id"), Private("north", wanted))
  entries = ranking.rank(wanted)
  first_works = each(true, false)
  for works in [first_works, not first_works] {
    save(edit state, tx, "id", if works { :ranked(results_of(wanted, scope)) } else { :failed })
  }

  viewer = access.writer_for(tx)
  if first_works {
    expect viewer.ranking(state, "id") == entries
    expect state.surveys.has(("north", "id")) == (scope is not :no_outages)
  } else {
    expect viewer.ranking(state, "id") fails error.Error { status: 409, .. }
    expect viewer.study(state, "id").status is :failed and state.rankings.size() == 0
    expect state.surveys.size() == 0
  }
}
