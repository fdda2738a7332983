// Who may do what. A campus is one account, and may do anything with its own studies. Handlers look
// inside rows only through these functions, and don't test the caller themselves.
import error
import server/http
import server/private_rows { Private, Reader }
import server/saved_state { Tx }
import ./memory { Need }
import ./outages { Scope }
import ./plan { Plan }
import ./ranking { Entry }
import ./resilience { Survey }
import ./state { State, Study }
import ./workers { Run }

// Who is asking. The field is private, so that handlers can't read a row themselves.
pub check Viewer { reader: Reader }

pub fn viewer_for(caller: http.SignedIn<Text>) -> Viewer {
  claim result.reader.owner == caller.id

  Viewer { reader: private_rows.read_as(caller.id) }
}

// Who a change is for, which a handler can't set.
pub fn writer_for(tx: Tx) -> Viewer {
  claim result.reader.owner == tx.user_id

  Viewer { reader: private_rows.read_as(tx.user_id) }
}

pub fn Viewer.campus(self) -> Str { @reader.owner }

// The key of one of the campus's studies.
pub fn Viewer.key(self, id: Str) -> (Text, Text) { (@campus(), id) }

// Another campus's study gets 404, as if it didn't exist.
pub fn Viewer.study(self, state: State, id: Str) -> Study {
  @open(error.found(state.studies.get(@key(id))))
}

pub fn Viewer.plan(self, state: State, id: Str) -> Plan {
  @open(error.found(state.plans.get(@key(id))))
}

// The memory that the study's receivers.csv may take. This doesn't copy the plan.
pub fn Viewer.receivers_need(self, state: State, id: Str) -> Need {
  error.found(
    state.plans.read(@key(id), row => memory.for_receivers_sheet(error.found(@peek(row))))
  )
}

pub fn Viewer.ranking(self, state: State, id: Str) -> List<Entry> {
  check_done(@study(state, id))
  @open(state.rankings.get(@key(id)) else panic("a study that's done has a ranking"))
}

// A study with no outages gets 404 even while it's queued, since waiting wouldn't help.
pub fn Viewer.survey(self, state: State, id: Str) -> Frozen<Survey> {
  study = @study(state, id)
  if study.outages is :no_outages {
    fail error.not_found("the study has no outages, so rerun it with outages set to links or all")
  }

  check_done(study)
  @open(state.surveys.get(@key(id)) else panic("a study that's done has tried its outages"))
}

// A study that isn't done gets 409.
fn check_done(study: Study) {
  match study.status {
    :queued => fail error.conflict("the study hasn't finished yet", code: "not_ready")
    :failed => fail error.conflict("the study failed, so it has no results", code: "failed")
    :done => {}
  }
}

// Looks inside a row without copying it. Returns none if it's another campus's.
pub fn Viewer.peek<T>(self, stored: Private<T>) -> read T? {
  from stored
  claim (result is not none) == (stored.owner == @reader.owner)

  stored.read(@reader)
}

fn Viewer.open<T: Copy + Owned>(self, stored: Private<T>) -> T {
  claim succeeds == (stored.owner == @reader.owner)

  error.found(@peek(stored))
}

// A job reads only the plan and the outages that it was queued for. Returns none if the study has
// been deleted.
pub fn plan_for_job(state: State, job: Run) -> (Plan, Scope)? {
  key = (job.campus, job.study)
  reader = private_rows.read_as(job.campus)
  wanted = (try state.plans.get(key)).read(reader) else panic("a row's owner is in its key")
  study = (try state.studies.get(key)).read(reader) else panic("a row's owner is in its key")
  (wanted, study.outages)
}
