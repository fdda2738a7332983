// The routes that send a finished study's results as CSV.
import csv
import error
import server/http { Request, Response, SignedIn }
import server/sheets
import server/verbs { Verbs }
import ./access
import ./plan
import ./reports
import ./state { database }
import ./turns

pub fn add_routes(edit router: http.Router<Text>) {
  router.read("GET /studies/:id/ranking.csv", download_ranking)

  // The largest takes a few seconds, and much longer on one core that's busy with studies.
  router.with(http.Options { time_limit: 2m }, group => {
    group.read("GET /studies/:id/receivers.csv", download_receivers)
  })
}

fn download_ranking(caller: SignedIn<Text>, request: Request, id: Str) -> Response {
  database.read(request, state => {
    entries = access.viewer_for(caller).ranking(state, id)
    sheets.download("ranking.csv", reports.ranking_sheet(entries))
  })
}

// With no candidate, it's the one that was ranked first.
data Chosen is http.Query { candidate: Text? }

// These rows would be far larger than the study if they were stored for every candidate. A plan
// never changes, so they're worked out again for the one that's asked for.
fn download_receivers(
  caller: SignedIn<Text>,
  request: Request,
  id: Str,
  chosen: Chosen,
) -> Response {
  (wanted, name) = database.read(request, state => {
    viewer = access.viewer_for(caller)
    entries = viewer.ranking(state, id)
    (viewer.plan(state, id), chosen.candidate else entries[0].name)
  })

  turns.compute(caller, request, :download, () => {
    // The name may be as a sheet shows it, with a ' before it.
    candidate = plan.find(wanted.candidates, name)
      else plan.find(wanted.candidates, csv.unescape_formula(name))
      else fail error.not_found("the study has no candidate with that name")
    sheets.download("receivers.csv", reports.receivers_sheet(wanted, candidate))
  })
}
