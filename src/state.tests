// These tests break each rule in `State.rules` on purpose. The routes never do, so nothing else
// would notice if a rule were weakened or removed.
import ./examples { group, plan_of }

// Returns the name or message of the first rule that `campus` would break by this edit, starting
// from a State in which North has three studies, whose ids are their statuses.
// `prepare` changes that State first, with no rules.
fn broken_rule_after(campus: Str, prepare: fn(edit State), make_edit: fn(edit State)) -> Text? {
  var before = State {}
  for status in Status.all {
    add_study(edit before, "north", status.name)
    set_status(edit before, status.name, status)
  }

  set_ranking(edit before, "done", ["a", "b"])
  prepare(edit before)
  var after = copy before, tx = saved_state.fake_tx(campus, Moment.epoch())
  make_edit(edit after)
  saved_state.run_rules(before, after, edit tx)
  tx.broken_rule.map(rule => "{rule.text()}")
}

fn broken_rule(campus: Str, make_edit: fn(edit State)) -> Text? {
  broken_rule_after(campus, _ => {}, make_edit)
}

fn new_study() -> Study { Study { title: "Core", created_at: Moment.epoch() } }

fn new_plan(receiver: plan.Router = 2) -> Plan {
  plan_of([], [1], [receiver], [group("a", [3]), group("b", [4])])
}

fn ranking_of(names: [Str]) -> List<Entry> {
  names.map(name => Entry { name, score: :unreachable(1) })
}

fn add_study(edit state: State, campus: Str, id: Str) {
  state.studies.put((campus, id), Private(campus, new_study()))
  state.plans.put((campus, id), Private(campus, new_plan()))
}

fn set_status(edit state: State, id: Str, status: Status) {
  state.studies.put(("north", id), Private("north", Study { ..new_study(), status }))
}

fn set_ranking(edit state: State, id: Str, names: [Str]) {
  state.rankings.put(("north", id), Private("north", ranking_of(names)))
}

// Gives one of North's studies this status, and a ranking only if that's `done`.
fn move_to(edit state: State, id: Str, status: Status) {
  set_status(edit state, id, status)
  if status is :done {
    set_ranking(edit state, id, ["a", "b"])
  } else {
    state.rankings.remove(("north", id))
  }
}

fn remove_study(edit state: State, id: Str) {
  state.studies.remove(("north", id))
  state.plans.remove(("north", id))
  state.rankings.remove(("north", id))
  state.surveys.remove(("north", id))
}

const only_own = "a campus can change only its own studies"

test "a campus can change only its own studies" {
  id = each("queued", "done", "failed")
  expect broken_rule("north", state => remove_study(edit state, id)) is none
  expect broken_rule("south", state => remove_study(edit state, id)) == only_own
  expect broken_rule("south", state => add_study(edit state, "north", "new")) == only_own
}

test "a study belongs to the campus that made it" {
  expect broken_rule("south", state => {
    add_study(edit state, "south", "new")
    state.studies.put(("south", "new"), Private("north", new_study()))
  }) == only_own

  expect broken_rule("south", state => {
    add_study(edit state, "south", "new")
    state.plans.put(("south", "new"), Private("north", new_plan()))
  }) == only_own

  expect broken_rule("north", state => {
    set_status(edit state, "queued", :done)
    state.rankings.put(("north", "queued"), Private("south", ranking_of(["a", "b"])))
  }) == only_own
}

test "a study has a plan, and nothing of it is left when it goes" {
  rule = "a study has a plan, and nothing of it is left when it goes"
  expect broken_rule("north", state => set_ranking(edit state, "new", ["a", "b"])) == rule
  expect broken_rule("north", state => state.studies.remove(("north", "done"))) == rule
  expect broken_rule("north", state => state.plans.remove(("north", "done"))) == rule
}

test "a study's plan and results are never edited" {
  rule = "a study's plan and results are never edited"
  other = Private("north", new_plan(receiver: 3))
  expect broken_rule("north", state => state.plans.put(("north", "done"), other)) == rule
  expect broken_rule("north", state => set_ranking(edit state, "done", ["b", "a"])) == rule
}

test "a study begins as queued, and finishes once" {
  rule = "a study begins as queued, and finishes once"
  (was, now) = (each(Status.all), each(Status.all))
  expect broken_rule("north", state => move_to(edit state, was.name, now))
    == if was is :queued or was == now { none } else { some("{rule}") }

  expect broken_rule("north", state => {
    add_study(edit state, "north", "new")
    move_to(edit state, "new", now)
  }) == if now is :queued { none } else { some("{rule}") }
}

test "a study's title, creation time, rerun_of and outages never change" {
  rule = "a study's title, creation time, rerun_of and outages never change"
  status = each(Status.all)
  id = each("queued", status.name)  // It either takes that status in this change, or has it.
  original = Study { ..new_study(), status }
  rerun = Study { ..original, rerun_of: "spring" }
  for (was, now) in [
    (original, Study { ..original, title: "Edge" }),
    (original, Study { ..original, created_at: Moment.epoch() + 1ms }),
    (original, Study { ..original, outages: :links }),
    (original, rerun),
    (rerun, original),
    (rerun, Study { ..rerun, rerun_of: "fall" }),
    (rerun, rerun),
  ] {
    earlier = Study { ..was, status: if id == "queued" { :queued } else { status } }
    expect broken_rule_after(
      "north",
      state => state.studies.put(("north", id), Private("north", earlier)),
      state => {
        move_to(edit state, id, status)
        state.studies.put(("north", id), Private("north", now))
      },
    ) == if was == now { none } else { some("{rule}") }
  }
}

test "a study has a ranking exactly when it's done" {
  rule = "a study has a ranking exactly when it's done"
  expect broken_rule("north", state => set_status(edit state, "queued", :done)) == rule
  expect broken_rule("north", state => set_ranking(edit state, "queued", ["a", "b"])) == rule
  expect broken_rule("north", state => set_ranking(edit state, "failed", ["a", "b"])) == rule
  expect broken_rule("north", state => state.rankings.remove(("north", "done"))) == rule
}

fn broken_by_ranking(names: [Str]) -> Text? {
  broken_rule("north", state => {
    set_status(edit state, "queued", :done)
    set_ranking(edit state, "queued", names)
  })
}

test "a ranking has each of its plan's candidates once, and no others" {
  rule = "a ranking has each of its plan's candidates once, and no others"
  expect broken_by_ranking(["a", "b"]) is none and broken_by_ranking(["b", "a"]) is none
  expect broken_by_ranking([]) == rule and broken_by_ranking(["a"]) == rule
  expect broken_by_ranking(["a", "a"]) == rule and broken_by_ranking(["a", "b", "b"]) == rule
  expect broken_by_ranking(["a", "c"]) == rule and broken_by_ranking(["a", "b", "c"]) == rule
}

fn new_survey(scope: Scope = :links_and_routers, names: [Str] = ["a", "b"]) -> Survey {
  resilience.survey(new_plan(), ranking_of(names), scope)
}

// Gives North's study "tried", which asks for all outages, this status and survey.
fn set_tried(edit state: State, status: Status, survey: Survey?, owner: Str = "north") {
  key = ("north", "tried")
  add_study(edit state, "north", "tried")
  move_to(edit state, "tried", status)
  state.studies.put(key, Private("north", Study {
    ..new_study(),
    status,
    outages: :links_and_routers,
  }))

  state.surveys.remove(key)
  if survey is some(found) { state.surveys.put(key, Private(owner, Frozen.of(found))) }
}

fn broken_by_finishing(status: Status, survey: Survey?, owner: Str = "north") -> Text? {
  broken_rule_after(
    "north",
    state => set_tried(edit state, :queued, none),
    state => set_tried(edit state, status, survey, owner),
  )
}

fn broken_once_surveyed(campus: Str, make_edit: fn(edit State)) -> Text? {
  broken_rule_after(campus, state => set_tried(edit state, :done, new_survey()), make_edit)
}

test "a study has a survey exactly when it's done, with outages" {
  rule = "a study has a survey exactly when it's done, with outages"
  expect broken_by_finishing(:done, new_survey()) is none
  expect broken_by_finishing(:failed, none) is none
  expect broken_by_finishing(:done, none) == rule
  expect broken_by_finishing(each(Status.queued, Status.failed), new_survey()) == rule
  expect broken_once_surveyed("north", state => state.surveys.remove(("north", "tried"))) == rule

  unasked = Private("north", Frozen.of(new_survey(:no_outages)))
  expect broken_rule("north", state => state.surveys.put(("north", "done"), unasked)) == rule
}

test "a survey is its campus's own, is never edited, and goes with its study" {
  key = ("north", "tried")
  expect broken_by_finishing(:done, new_survey(), owner: "south") == only_own
  expect broken_once_surveyed("south", state => state.surveys.remove(key)) == only_own
  expect broken_once_surveyed("north", state => set_tried(edit state, :done, new_survey(:links)))
    == "a study's plan and results are never edited"
  expect broken_once_surveyed("north", state => remove_study(edit state, "tried")) is none
  expect broken_once_surveyed("north", state => {
    state.studies.remove(key)
    state.plans.remove(key)
    state.rankings.remove(key)
  }) == "a study has a plan, and nothing of it is left when it goes"
}

test "a survey has each of its study's outages and candidates once" {
  whole = new_survey()
  for survey in [
    new_survey(:links),
    new_survey(names: ["a"]),
    new_survey(names: ["b", "a"]),
    Survey { ..whole, trials: copy whole.trials[1..] },
    Survey { ..whole, trials: whole.trials.reversed() },
  ] {
    expect broken_by_finishing(:done, survey)
      == "a survey has each of its study's outages and candidates once"
  }
}

// Adds North's study "two-way", in which 1 to 2 costs 2.
fn add_two_way(edit state: State, cost_back: plan.LinkCost) {
  add_study(edit state, "north", "two-way")
  wanted = plan_of([(1, 2, 2), (2, 1, cost_back)], [1], [2], new_plan().candidates)
  state.plans.put(("north", "two-way"), Private("north", wanted))
}

test "a new study's topology costs the same in both directions" {
  expect broken_rule("north", state => add_two_way(edit state, 2)) is none
  expect broken_rule("north", state => add_two_way(edit state, each(1, 100)))
    == "a new study's topology costs the same in both directions"
}

test "an earlier study that disagrees may finish or go, and doesn't stop another" {
  step = each(0..4)
  expect broken_rule_after(
    "north",
    state => add_two_way(edit state, 100),
    state => match step {
      0 => move_to(edit state, "two-way", :done)
      1 => move_to(edit state, "two-way", :failed)
      2 => remove_study(edit state, "two-way")
      else => add_study(edit state, "north", "new")
    },
  ) is none
}

test "a campus has at most 500 studies" {
  expect broken_rule("north", state => for i in 3..500 { add_study(edit state, "north", "{i}") })
    is none
  expect broken_rule("north", state => for i in 3..501 { add_study(edit state, "north", "{i}") })
    == "You have too many studies. Delete some first."
}

test "a removed campus's studies are deleted, and nobody else's are" {
  var state = State {}, tx = saved_state.fake_tx("north", Moment.epoch())
  for campus in ["north", "south"] {
    add_study(edit state, campus, "0")
    state.rankings.put((campus, "0"), Private(campus, ranking_of(["a", "b"])))
    state.surveys.put((campus, "0"), Private(campus, Frozen.of(new_survey())))
  }

  state.remove_member(edit tx, "north")
  expect state.studies.size() == 1 and state.studies.has(("south", "0"))
  expect state.plans.size() == 1 and state.plans.has(("south", "0"))
  expect state.rankings.size() == 1 and state.rankings.has(("south", "0"))
  expect state.surveys.size() == 1 and state.surveys.has(("south", "0"))
}
