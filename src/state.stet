// The stored data, and the rules that it follows. Rows are kept in memory, and each change is
// synced to a log on disk before its response is sent.
import server/private_rows { Private }
import server/saved_state { Tx }
import server/store
import ./plan { Plan }

const max_studies = 500

pub type Title = Text where 1 <= it.size <= 200

pub data Study { title: Title, created_at: Moment }

// A row's key is its campus and its study's id. Only access.stet can look inside a `Private` row.
// Plans are large, so they have a table of their own.
pub type State {
  pub studies: store.Table<(Text, Text), Private<Study>> = store.Table(),
  pub plans: store.Table<(Text, Text), Private<Plan>> = store.Table(),
}

pub State is store.Tables

pub const database = saved_state.Database<State>.new()

// Deletes a removed campus's studies. The library calls it as that campus.
pub fn State.remove_member(edit self, edit tx: Tx, _member_id: Str) {
  State { studies: _, plans: _ } = self  // A new table won't compile until it's listed here.
  _ = @studies.remove_range(:under(tx.user_id))
  _ = @plans.remove_range(:under(tx.user_id))
}

pub State is saved_state.Stored {
  keeps_members = true

  // This runs after every change, whichever route or job made it. If a rule is broken, nothing is
  // saved.
  fn rules(before: State, after: State, edit tx: Tx) {
    State { studies, plans } = after  // A new table won't compile until it's listed here.

    only_own = studies.all_changes(before.studies, ((campus, _), _, _) => campus == tx.user_id)
      and plans.all_changes(before.plans, ((campus, _), _, _) => campus == tx.user_id)
    tx.guard_rule("a campus can change only its own studies", only_own)

    // A row's owner decides who can read it.
    true_owner = studies.all_new_values(before.studies, row => row.owner, id => id == tx.user_id)
      and plans.all_new_values(before.plans, row => row.owner, id => id == tx.user_id)
    tx.guard_rule("a study belongs to the campus that made it", true_owner)

    paired = studies.all_changes(before.studies, (key, _, _) => studies.has(key) == plans.has(key))
      and plans.all_changes(before.plans, (key, _, _) => studies.has(key) == plans.has(key))
    tx.guard_rule("a study and its plan come and go together", paired)

    fixed = plans.all_changes(before.plans, (_, was, now) => was is none or now is none)
    tx.guard_rule("a study's plan never changes", fixed)

    count = studies.count_under(tx.user_id)
    tx.guard_rule(
      "a campus keeps within its quota",
      count <= max_studies or count <= before.studies.count_under(tx.user_id),
      message: "You have too many studies. Delete some first.",
    )
  }
}
