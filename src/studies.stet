// The routes for each campus's studies.
import error
import json { Json }
import multipart
import server/http { Accepted, Reply, Request, Response, SignedIn }
import server/private_rows { Private }
import server/verbs { Verbs }
import ./access
import ./state { database, Study }
import ./upload
import ./workers

pub fn add_routes(edit router: http.Router<Text>) {
  router.read("GET /studies", list)
  router.read("GET /studies/:id", show)
  router.with(http.Options { max_body: 16 << 20 }, group => {
    group.write("POST /studies", create)
  })
}

data StudyResponse is Json { id: Text, title: Text, created_at: Moment, status: Text }
data StudiesResponse is Json { studies: List<StudyResponse> }

fn describe(id: Str, study: Study) -> StudyResponse {
  StudyResponse { id, title: study.title, created_at: study.created_at, status: study.status.name }
}

// Newest first. The quota keeps this short enough for one response.
fn list(caller: SignedIn<Text>, request: Request) -> StudiesResponse {
  database.read(request, state => {
    viewer = access.viewer_for(caller)
    ids = state.studies.all().under(viewer.campus()).reversed().keys()
    StudiesResponse { studies: ids.map(((_, id)) => describe(id, viewer.study(state, id))) }
  })
}

fn show(caller: SignedIn<Text>, request: Request, id: Str) -> StudyResponse {
  database.read(request, state => describe(id, access.viewer_for(caller).study(state, id)))
}

fn create(caller: SignedIn<Text>, request: Request, form: multipart.Form) -> Response {
  title = error.check_field("title", upload.title(form), "is needed")
  wanted = request.compute(() => upload.plan_in(form))
  database.write(request, caller, (state, tx) => {
    viewer = access.writer_for(tx)
    id = tx.new_id()
    study = Study { title, created_at: tx.now }
    state.studies.insert(viewer.key(id), Private(tx.user_id, study))
    state.plans.insert(viewer.key(id), Private(tx.user_id, wanted))
    workers.queue(edit tx, id)
    Accepted(describe(id, study)).respond()
  })
}
