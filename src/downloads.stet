// The routes that send a finished study's results as CSV.
import csv
import error
import url
import server/http { Request, Response, SignedIn }
import server/sheets
import server/verbs { Verbs }
import ./access
import ./outages { Outage }
import ./plan
import ./ranking { Entry }
import ./reports
import ./resilience { Survey }
import ./state { database }
import ./turns

pub fn add_routes(edit router: http.Router<Text>) {
  router.read("GET /studies/:id/ranking.csv", download_ranking)
  router.read("GET /studies/:id/resilience.csv", download_resilience)

  // These wait for a turn. The largest takes a few seconds, and much longer on one core that's busy
  // with studies.
  router.with(http.Options { time_limit: 2m }, group => {
    group.read("GET /studies/:id/receivers.csv", download_receivers)
    group.read("GET /studies/:id/outages.csv", download_outages)
  })
}

// The server library ignores a name that it doesn't know. A misspelt one would then give the wrong
// sheet, and nothing in the sheet would show it.
fn check_query(request: Request, takes: [Str]) {
  query = request.target().cut('?').1 else return
  stray = url.parse_query(query).first_where(it => not takes.has(it.name)) else return
  fail error.with_field(error.bad_request("isn't a parameter of this download"), stray.name)
}

fn download_ranking(caller: SignedIn<Text>, request: Request, id: Str) -> Response {
  check_query(request, [])
  database.read(request, state => {
    entries = access.viewer_for(caller).ranking(state, id)
    sheets.download("ranking.csv", reports.ranking_sheet(entries))
  })
}

fn download_resilience(caller: SignedIn<Text>, request: Request, id: Str) -> Response {
  check_query(request, [])
  database.read(request, state => {
    survey = access.viewer_for(caller).survey(state, id)
    sheets.download("resilience.csv", reports.resilience_sheet(survey.standings))
  })
}

data Chosen is http.Query { candidate: Text? }

// Returns a candidate's position in the ranking. With no name, it's the one that was ranked first.
// The name may be as a sheet shows it, with a ' before it.
fn place_of(entries: [Entry], candidate: Text?) -> Size {
  name = candidate else return 0
  unescaped = csv.unescape_formula(name)
  entries.find_where(entry => entry.name == name)
    else entries.find_where(entry => entry.name == unescaped)
    else fail error.not_found("the study has no candidate with that name")
}

// These rows are stored, since working them out again could take as long as the whole study did.
fn download_outages(caller: SignedIn<Text>, request: Request, id: Str, chosen: Chosen) -> Response {
  check_query(request, ["candidate"])
  (survey, entries) = database.read(request, state => {
    viewer = access.viewer_for(caller)
    (viewer.survey(state, id), viewer.ranking(state, id))
  })

  place = place_of(entries, chosen.candidate)
  turns.compute(caller, request, :download, () => {
    sheets.download("outages.csv", reports.outages_sheet(survey.trials, entries[place].name, place))
  })
}

// With no outage, it's the intact network.
data ChosenPairs is http.Query { candidate: Text?, outage: Text? }

// These rows would be far larger than the study if they were stored for every candidate. A plan
// never changes, so they're worked out again for the one that's asked for.
fn download_receivers(
  caller: SignedIn<Text>,
  request: Request,
  id: Str,
  chosen: ChosenPairs,
) -> Response {
  check_query(request, ["candidate", "outage"])
  (wanted, name, outage) = database.read(request, state => {
    viewer = access.viewer_for(caller)
    entries = viewer.ranking(state, id)
    (
      viewer.plan(state, id),
      entries[place_of(entries, chosen.candidate)].name,
      chosen.outage.map(label => outage_named(viewer.survey(state, id), label)),
    )
  })

  turns.compute(caller, request, :download, () => {
    candidate = plan.find(wanted.candidates, name) else panic("a ranking has its plan's candidates")
    sheets.download("receivers.csv", reports.receivers_sheet(wanted, candidate, outage))
  })
}

fn outage_named(survey: Survey, label: Str) -> Outage {
  survey.trials.first_where(trial => trial.outage.label() == label)?.outage
    else fail error.not_found("the study has no outage with that name")
}
