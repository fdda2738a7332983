// These tests break each rule in `State.rules` on purpose. The routes never do, so nothing else
// would notice if a rule were weakened or removed.
import ./examples { plan_of }

// Returns whether the rules let `campus` make this edit, starting from a State in which North has
// one study.
fn is_allowed(campus: Str, make_edit: fn(edit State)) -> Bool {
  var before = State {}
  add_study(edit before, "north", 0)
  var after = copy before, tx = saved_state.fake_tx(campus, Moment.epoch())
  make_edit(edit after)
  saved_state.run_rules(before, after, edit tx)
  tx.broken_rule is none
}

fn new_study() -> Study { Study { title: "Core", created_at: Moment.epoch() } }

fn add_study(edit state: State, campus: Str, number: Int) {
  state.studies.put((campus, "{number}"), Private(campus, new_study()))
  state.plans.put((campus, "{number}"), Private(campus, plan_of([], [1], [2])))
  state.rankings.put((campus, "{number}"), Private(campus, []))
}

fn remove_study(edit state: State, campus: Str) {
  state.studies.remove((campus, "0"))
  state.plans.remove((campus, "0"))
  state.rankings.remove((campus, "0"))
}

test "a campus can change only its own studies" {
  expect is_allowed("north", state => remove_study(edit state, "north"))
  expect not is_allowed("south", state => remove_study(edit state, "north"))
  expect not is_allowed("south", state => add_study(edit state, "north", 1))
}

test "a study belongs to the campus that made it" {
  expect not is_allowed("south", state => {
    add_study(edit state, "south", 1)
    state.studies.put(("south", "1"), Private("north", new_study()))
  })

  expect not is_allowed("south", state => {
    add_study(edit state, "south", 1)
    state.plans.put(("south", "1"), Private("north", plan_of([], [1], [2])))
  })

  expect not is_allowed("south", state => {
    add_study(edit state, "south", 1)
    state.rankings.put(("south", "1"), Private("north", []))
  })
}

test "a study has a plan, and nothing of it is left when it goes" {
  expect not is_allowed("north", state => state.rankings.put(("north", "1"), Private("north", [])))
  expect not is_allowed("north", state => state.studies.remove(("north", "0")))
  expect not is_allowed("north", state => state.plans.remove(("north", "0")))
}

test "a study's plan and ranking are never edited" {
  other = Private("north", plan_of([], [1], [3]))
  expect not is_allowed("north", state => state.plans.put(("north", "0"), other))

  entries: List<Entry> = [Entry { name: "rp", score: :unreachable(1) }]
  reranked = Private("north", entries)
  expect not is_allowed("north", state => state.rankings.put(("north", "0"), reranked))
}

test "a campus has at most 500 studies" {
  expect is_allowed("north", state => for i in 1..500 { add_study(edit state, "north", i) })
  expect not is_allowed("north", state => for i in 1..501 { add_study(edit state, "north", i) })
}

test "a removed campus's studies are deleted, and nobody else's are" {
  var state = State {}, tx = saved_state.fake_tx("north", Moment.epoch())
  for campus in ["north", "south"] { add_study(edit state, campus, 0) }
  state.remove_member(edit tx, "north")
  expect state.studies.size() == 1 and state.studies.has(("south", "0"))
  expect state.plans.size() == 1 and state.plans.has(("south", "0"))
  expect state.rankings.size() == 1 and state.rankings.has(("south", "0"))
}
