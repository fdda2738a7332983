import server/saved_state
import ./examples { group, plan_of }
import ./model
import ./ranking
import ./size_limits { max_outage_work }

fn queue(edit state: State, campus: Str, wanted: Plan, scope: Scope) {
  bytes = bytes_to_promise(wanted, scope)
  study = Study { title: "Core", created_at: Moment.epoch(), outages: scope, survey_bytes: bytes }
  state.studies.put((campus, "id"), Private(campus, study))
  state.plans.put((campus, "id"), Private(campus, wanted))
}

fn finish(edit state: State, campus: Str, wanted: Plan, scope: Scope) {
  study = Study { title: "Core", created_at: Moment.epoch(), status: :done, outages: scope }
  state.studies.put((campus, "id"), Private(campus, study))
  if scope is not :no_outages {
    survey = resilience.survey(wanted, ranking.rank(wanted), scope)
    state.surveys.put((campus, "id"), Private(campus, Frozen.of(survey)))
  }
}

test "a study needs no more room when it's done than it was accepted with" (
  seed: u32,
  scope: Scope,
) {
  wanted = model.any_plan(seed)
  var state = State {}
  queue(edit state, "north", wanted, scope)
  accepted_with = needed(state)
  finish(edit state, "north", wanted, scope)

  // Only the room to save the results is given back.
  to_save = if scope is :no_outages { 0 } else { bytes_to_promise(wanted, scope) }
  expect needed(state) == accepted_with - 3 * to_save
}

fn small_plan() -> Plan {
  plan_of([(1, 2, 1)], [1], [2], [group("a", [1]), group("b", [2])])
}

test "every campus's studies count, until they're deleted" {
  var state = State {}
  queue(edit state, "north", small_plan(), :links)
  room = needed(state)
  check_room(state, room)
  expect check_room(state, room - 1) fails error.Error { status: 507, .. }

  queue(edit state, "south", small_plan(), :links)
  if each(false, true) { finish(edit state, "south", small_plan(), :links) }
  expect check_room(state, room) fails error.Error { status: 507, .. }
  check_room(state, none)

  var tx = saved_state.fake_tx("south", Moment.epoch())
  state.remove_member(edit tx, "south")
  expect needed(state) == room
}

test "a study that an earlier build queued is promised room for the most scores there can be" {
  var state = State {}
  queue(edit state, "north", small_plan(), :links)
  study = Study { title: "Core", created_at: Moment.epoch(), outages: :links }
  state.studies.put(("north", "id"), Private("north", study))
  expect needed(state) > 4 * largest_survey

  // No study has more outages than routers and links, or takes fewer steps than this.
  candidates = each(1, 10, 100, 1_000, 1_999, plan.max_candidate_lines)
  var trials = 0
  while (trials + 2) * 2 * (trials + 1) * (candidates + 2) <= max_outage_work { trials += 1 }
  expect bytes_of_survey(trials, candidates) <= largest_survey
}

// If you mean to change these, run slow/memory.py and bring README.md's figures up to date.
test "the estimates are those that README.md's advice on memory was measured with" {
  wanted = Plan(
    examples.topology_of([(1, 2, 1), (2, 3, 1), (3, 4, 1), (4, 5, 1), (2, 1, 1)]),
    sources: [group("tv", [1, 2]), group(`"web"`, [3])],
    receivers: [group(`"web"`, [1, 5]), group("tv", [3, 4, 5])],
    candidates: [group("core", [2]), group("anycast", [1, 3, 5])],
  )

  var state = State {}
  queue(edit state, "north", wanted, :links_and_routers)
  expect needed(state) == 82_308
  expect for_receivers_sheet(wanted) == Need { working: 15_400, reply: 882 }
  expect for_outages_sheet(13) == Need { working: 7_800, reply: 3_900 }
  expect largest_survey == 91_226_368
}
