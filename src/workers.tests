import sim

test "a study that panics is marked as failed, and isn't tried forever" {
  sim.allow_panics(1)
  expect attempt(() => panic("a fault in the ranking")) is :failed
}

test "nothing is saved for a study that was deleted while it ran" {
  var state = State {}
  save(edit state, saved_state.fake_tx("north", Moment.epoch()), "gone", :ranked([]))
  expect state.studies.size() == 0 and state.rankings.size() == 0
}
