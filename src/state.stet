// The stored data, and the rules that it follows. Rows are kept in memory, and each change is
// synced to a log on disk before its response is sent.
import server/private_rows { Private }
import server/saved_state { Tx }
import server/store
import ./access { Viewer }
import ./directions
import ./memory { PlanSizes, StudySizes, SurveySizes }
import ./outages { Scope }
import ./plan { Plan }
import ./ranking { Entry }
import ./resilience { Survey }

pub const max_studies = 500

pub type Title = Text where 1 <= it.size <= 200

// A study stays queued while it runs. It fails only because of a fault in this program.
pub type Status = queued | done | failed

// `rerun_of` is the id of the study that this one began from, which may have been deleted since.
// `survey_bytes` is the memory that its outages' results will need. Earlier builds didn't save it.
pub data Study {
  title: Title,
  created_at: Moment,
  rerun_of: Text? = none,
  status: Status = :queued,
  outages: Scope = :no_outages,
  survey_bytes: Size? = none,
}

// A row's key is its campus and its study's id. Only access.stet can look inside a `Private` row.
pub type Rows<T: Copy + Owned, By: store.Indexes<(Text, Text), Private<T>> = store.NoIndexes> =
  store.Table<(Text, Text), Private<T>, store.InMemory, By>

// Plans and results are large, so they have tables of their own. A survey can be very large, so
// it's frozen, and looking one up doesn't copy it.
pub type State {
  pub studies: Rows<Study, StudySizes> = store.Table(),
  pub plans: Rows<Plan, PlanSizes> = store.Table(),
  pub rankings: Rows<List<Entry>> = store.Table(),
  pub surveys: Rows<Frozen<Survey>, SurveySizes> = store.Table(),
}

pub State is store.Tables

pub const database = saved_state.Database<State>.new()

// Deletes a removed campus's studies. The library calls it as that campus.
pub fn State.remove_member(edit self, edit tx: Tx, _member_id: Str) {
  // A new table won't compile until it's listed here.
  State { studies: _, plans: _, rankings: _, surveys: _ } = self
  _ = @studies.remove_range(:under(tx.user_id))
  _ = @plans.remove_range(:under(tx.user_id))
  _ = @rankings.remove_range(:under(tx.user_id))
  _ = @surveys.remove_range(:under(tx.user_id))
}

// A row's key decides who can change it, and its owner decides who can read it.
fn are_changes_own<T: Copy + Owned + Equal, By: store.Indexes<(Text, Text), Private<T>>>(
  rows: Rows<T, By>,
  before: Rows<T, By>,
  campus: Str,
) -> Bool {
  rows.all_changes(before, ((owner, _), _, _) => owner == campus)
    and rows.all_new_values(before, row => row.owner, owner => owner == campus)
}

fn is_never_edited<T: Copy + Owned + Equal, By: store.Indexes<(Text, Text), Private<T>>>(
  rows: Rows<T, By>,
  before: Rows<T, By>,
) -> Bool {
  rows.all_changes(before, (_, was, now) => was is none or now is none)
}

fn State.is_whole(self, key: (Text, Text)) -> Bool {
  if @studies.has(key) { return @plans.has(key) }
  not @plans.has(key) and not @rankings.has(key) and not @surveys.has(key)
}

// A study begins as queued, and once it's done or has failed, it stays that way.
fn may_follow(was: Private<Study>?, now: Private<Study>?, viewer: Viewer) -> Bool {
  after = viewer.peek(now else return true) else return false
  before = viewer.peek(was else return after.status is :queued) else return false
  before.status is :queued or after.status == before.status
}

// These are how a team tells its studies apart.
fn keeps_identity(was: Private<Study>?, now: Private<Study>?, viewer: Viewer) -> Bool {
  after = viewer.peek(now else return true) else return false
  before = viewer.peek(was else return true) else return false
  after.title == before.title
    and after.created_at == before.created_at
    and after.rerun_of == before.rerun_of
    and after.outages == before.outages
}

fn State.is_ranked_if_done(self, key: (Text, Text), viewer: Viewer) -> Bool {
  study = viewer.peek(@studies.get(key) else return true) else return false
  (study.status is :done) == @rankings.has(key)
}

fn State.is_surveyed_if_due(self, key: (Text, Text), viewer: Viewer) -> Bool {
  study = viewer.peek(@studies.get(key) else return true) else return false
  (study.status is :done and study.outages is not :no_outages) == @surveys.has(key)
}

fn State.ranks_own_candidates(self, key: (Text, Text), viewer: Viewer) -> Bool {
  entries = viewer.peek(@rankings.get(key) else return true) else return false
  wanted = viewer.peek(@plans.get(key) else return false) else return false
  entries.map(entry => entry.name).sorted() == wanted.candidates.map(group => group.name).sorted()
}

fn State.surveys_own_study(self, key: (Text, Text), viewer: Viewer) -> Bool {
  survey = viewer.peek(@surveys.get(key) else return true) else return false
  study = viewer.peek(@studies.get(key) else return false) else return false
  wanted = viewer.peek(@plans.get(key) else return false) else return false
  entries = viewer.peek(@rankings.get(key) else return false) else return false
  survey.trials.map(trial => trial.outage) == outages.list(wanted.topology, study.outages)
    and survey.standings.sorted_by(it => it.place).map(it => it.name) == entries.map(it => it.name)
}

fn do_directions_agree(stored: Private<Plan>?, viewer: Viewer) -> Bool {
  wanted = viewer.peek(stored else return true) else return false
  directions.disagreements(wanted.topology.links).is_empty()
}

pub State is saved_state.Stored {
  keeps_members = true
  keeps_jobs = true

  // This runs after every change, whichever route or job made it. If a rule is broken, nothing is
  // saved.
  fn rules(before: State, after: State, edit tx: Tx) {
    // A new table won't compile until it's listed here.
    State { studies, plans, rankings, surveys } = after

    only_own = are_changes_own(studies, before.studies, tx.user_id)
      and are_changes_own(plans, before.plans, tx.user_id)
      and are_changes_own(rankings, before.rankings, tx.user_id)
      and are_changes_own(surveys, before.surveys, tx.user_id)
    kept_only_own = tx.keeps_rule("a campus can change only its own studies", only_own)
    proved require kept_only_own

    whole = studies.all_changes(before.studies, (key, _, _) => after.is_whole(key))
      and plans.all_changes(before.plans, (key, _, _) => after.is_whole(key))
      and rankings.all_changes(before.rankings, (key, _, _) => after.is_whole(key))
      and surveys.all_changes(before.surveys, (key, _, _) => after.is_whole(key))
    kept_whole = tx.keeps_rule("a study has a plan, and nothing of it is left when it goes", whole)
    proved require kept_whole

    fixed = is_never_edited(plans, before.plans)
      and is_never_edited(rankings, before.rankings)
      and is_never_edited(surveys, before.surveys)
    kept_fixed = tx.keeps_rule("a study's plan and results are never edited", fixed)
    proved require kept_fixed

    viewer = access.writer_for(tx)
    forward = studies.all_changes(before.studies, (_, was, now) => may_follow(was, now, viewer))
    kept_forward = tx.keeps_rule("a study begins as queued, and finishes once", forward)
    proved require kept_forward

    same = studies.all_changes(before.studies, (_, was, now) => keeps_identity(was, now, viewer))
    kept_same =
      tx.keeps_rule("a study's title, creation time, rerun_of and outages never change", same)
    proved require kept_same

    ranked = studies.all_changes(
      before.studies,
      (key, _, _) => after.is_ranked_if_done(key, viewer),
    ) and rankings.all_changes(before.rankings, (key, _, _) => after.is_ranked_if_done(key, viewer))
    kept_ranked = tx.keeps_rule("a study has a ranking exactly when it's done", ranked)
    proved require kept_ranked

    surveyed = studies.all_changes(
      before.studies,
      (key, _, _) => after.is_surveyed_if_due(key, viewer),
    ) and surveys.all_changes(before.surveys, (key, _, _) => after.is_surveyed_if_due(key, viewer))
    kept_surveyed =
      tx.keeps_rule("a study has a survey exactly when it's done, with outages", surveyed)
    proved require kept_surveyed

    matching =
      rankings.all_changes(before.rankings, (key, _, _) => after.ranks_own_candidates(key, viewer))
    tx.guard_rule("a ranking has each of its plan's candidates once, and no others", matching)

    full = surveys.all_changes(before.surveys, (key, _, _) => after.surveys_own_study(key, viewer))
    tx.guard_rule("a survey has each of its study's outages and candidates once", full)

    // Plans from before this rule may break it. They're never edited, so it doesn't look at them.
    agreeing = plans.all_changes(before.plans, (_, _, now) => do_directions_agree(now, viewer))
    tx.guard_rule("a new study's topology costs the same in both directions", agreeing)

    count = studies.count_under(tx.user_id)
    tx.guard_rule(
      "a campus keeps within its quota",
      count <= max_studies or count <= before.studies.count_under(tx.user_id),
      message: "You have too many studies. Delete some first.",
    )
  }
}
