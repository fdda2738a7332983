// Proves that looking up a study reveals nothing about another campus's. Nothing calls this code.
// The list of studies isn't covered, since a proof can't compare two walks of a table.
import error
import server/private_rows { Private }
import server/store
import ./access { Viewer }
import ./memory { Need }
import ./plan { Plan }
import ./ranking { Entry }
import ./resilience { Survey }
import ./state { Rows, State, Study }

type Outcome<T> = found(T) | refused(error.Error)

fn outcome_of<T>(look_up: fn() -> T fails error.Error) -> Outcome<T> {
  :found(look_up() catch refusal { return :refused(refusal) })
}

// Each way that a handler has to look up a study. Add any new one here.
fn look_up(
  state: State,
  viewer: Viewer,
  id: Str,
) -> (Outcome<Study>, Outcome<Plan>, Outcome<List<Entry>>, Outcome<Frozen<Survey>>, Outcome<Need>) {
  (
    outcome_of(() => viewer.study(state, id)),
    outcome_of(() => viewer.plan(state, id)),
    outcome_of(() => viewer.ranking(state, id)),
    outcome_of(() => viewer.survey(state, id)),
    outcome_of(() => viewer.receivers_need(state, id)),
  )
}

fn set_row<T: Copy + Owned, By: store.Indexes<(Text, Text), Private<T>>>(
  edit rows: Rows<T, By>,
  key: (Text, Text),
  row: Private<T>?,
) {
  if row is some(stored) { rows.put(key, stored) } else { rows.remove(key) }
}

// Adding, changing or removing any part of another campus's study makes no difference to what the
// viewer finds, or to why they're refused.
pub fn other_campus_changes_nothing(
  edit state: State,
  viewer: Viewer,
  asked_id: Str,
  other: (Text, Text),
  study: Private<Study>?,
  wanted: Private<Plan>?,
  entries: Private<List<Entry>>?,
  survey: Private<Frozen<Survey>>?,
) -> ProofOnly<Bool> fails nothing {
  claim result

  if other.0 == viewer.campus() { return proof_only(true) }

  before = look_up(state, viewer, asked_id)
  set_row(edit state.studies, other, study)
  set_row(edit state.plans, other, wanted)
  set_row(edit state.rankings, other, entries)
  set_row(edit state.surveys, other, survey)
  after = look_up(state, viewer, asked_id)
  proof_only(identical(before, after))
}
