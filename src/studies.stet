// The routes for each campus's studies.
import error
import json { Json }
import multipart
import server/http { Accepted, Later, Reply, Request, Response, SignedIn }
import server/private_rows { Private }
import server/saved_state { Tx }
import server/verbs { Verbs }
import ./access
import ./memory { Share }
import ./outages { Scope }
import ./plan { Plan }
import ./state { database, State, Study, Title }
import ./turns
import ./upload
import ./workers

pub const max_form = 16 << 20

pub fn add_routes(edit router: http.Router<Text>) {
  router.read("GET /studies", list)
  router.read("GET /studies/:id", show)
  router.write("DELETE /studies/:id", delete)
  router.with(http.Options { max_body: max_form }, group => {
    group.write("POST /studies", create)
    group.write("POST /studies/:id/rerun", rerun)
  })
}

data StudyResponse is Json {
  id: Text,
  title: Text,
  created_at: Moment,
  rerun_of: Text?,
  status: Text,
  outages: Text,
}

data StudiesResponse is Json { studies: List<StudyResponse> }

fn describe(id: Str, study: Study) -> StudyResponse {
  StudyResponse {
    id,
    title: study.title,
    created_at: study.created_at,
    rerun_of: study.rerun_of,
    status: study.status.name,
    outages: study.outages.word,
  }
}

// Newest first. The quota keeps this short enough for one response.
fn list(caller: SignedIn<Text>, request: Request) -> StudiesResponse {
  database.read(request, state => {
    viewer = access.viewer_for(caller)
    ids = state.studies.all().under(viewer.campus()).reversed().keys()
    StudiesResponse { studies: ids.map(((_, id)) => describe(id, viewer.study(state, id))) }
  })
}

fn show(caller: SignedIn<Text>, request: Request, id: Str) -> StudyResponse {
  database.read(request, state => describe(id, access.viewer_for(caller).study(state, id)))
}

fn create(caller: SignedIn<Text>, request: Request, body: Later<multipart.Form>) -> Response {
  turns.hold(caller, :upload, memory.for_upload, turn => {
    form = body.read()
    title = error.check_field("title", upload.title(form), "is needed")
    outages = upload.scope(form) else :no_outages
    wanted = turn.compute(request, () => upload.plan_in(form, outages))
    accept(caller, request, wanted, title, outages)
  })
}

// A rerun is a new study, so the earlier ranking stays to compare it with.
fn rerun(
  caller: SignedIn<Text>,
  request: Request,
  id: Str,
  body: Later<multipart.Form>,
) -> Response {
  turns.hold(caller, :upload, memory.for_upload, turn => {
    form = body.read()
    (new_title, new_outages) = (upload.title(form), upload.scope(form))
    (earlier_plan, earlier) = database.read(request, state => {
      viewer = access.viewer_for(caller)
      (viewer.plan(state, id), viewer.study(state, id))
    })

    outages = new_outages else earlier.outages
    wanted = turn.compute(request, () => upload.plan_in(form, outages, earlier_plan))
    accept(caller, request, wanted, new_title else earlier.title, outages, rerun_of: id)
  })
}

// Saves a study of this plan and queues it, if there's room.
fn accept(
  caller: SignedIn<Text>,
  request: Request,
  wanted: Plan,
  title: Title,
  outages: Scope,
  rerun_of: Str? = none,
) -> Response {
  (survey_bytes, room) = (memory.bytes_to_promise(wanted, outages), Share.studies.bytes())
  database.write(request, caller, (state, tx) => {
    // This fails if the earlier study was deleted while the form was being read.
    if rerun_of is some(id) { _ = access.writer_for(tx).study(state, id) }

    study = Study { title, created_at: tx.now, rerun_of, outages, survey_bytes }
    add(edit state, edit tx, study, wanted, room)
  })
}

inline fn add(edit state: State, edit tx: Tx, study: Study, wanted: Plan, room: Size?) -> Response {
  viewer = access.writer_for(tx)
  id = tx.new_id()
  key = viewer.key(id)

  // This can't happen, but the proofs of the rules in state.stet rest on the test. They don't know
  // that the id is unused, and have to show that a queued study has no results.
  if state.rankings.has(key) or state.surveys.has(key) { panic("a new id has no results") }

  state.studies.insert(key, Private(tx.user_id, study))
  state.plans.insert(key, Private(tx.user_id, wanted))
  memory.check_room(state, room)
  workers.queue(edit tx, id)
  Accepted(describe(id, study)).respond()
}

// If the study is still queued, its job will find nothing to do.
fn delete(caller: SignedIn<Text>, request: Request, id: Str) -> Response {
  database.write(request, caller, (state, tx) => {
    viewer = access.writer_for(tx)
    _ = viewer.study(state, id)  // This fails unless the campus has such a study.
    key = viewer.key(id)
    state.studies.remove(key)
    state.plans.remove(key)
    state.rankings.remove(key)
    state.surveys.remove(key)
    http.empty(204)
  })
}
