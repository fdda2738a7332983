// The routes that send a finished study's results as CSV.
import csv
import error
import server/http { Request, Response }
import server/sheets
import server/verbs { Verbs }
import ./access
import ./download_request { Download }
import ./memory
import ./outages { Outage }
import ./ranking { Entry }
import ./reports
import ./resilience { Survey }
import ./state { database }
import ./turns

pub fn add_routes(edit router: http.Router<Text>) {
  router.read("GET /studies/:id/ranking.csv", download_ranking)
  router.read("GET /studies/:id/resilience.csv", download_resilience)

  // These wait for a turn. The largest takes a few seconds, and much longer on one core that's busy
  // with studies.
  router.with(http.Options { time_limit: 2m }, group => {
    group.read("GET /studies/:id/receivers.csv", download_receivers)
    group.read("GET /studies/:id/outages.csv", download_outages)
  })
}

// The downloads are the routes that read something under a study.
pub fn is_download(method: Str, route: Str) -> Bool {
  method is "GET" | "HEAD" and route.starts_with("/studies/:id/")
}

data NoQuery is http.Query {}

fn download_ranking(asked: Download<NoQuery>, request: Request) -> Response {
  (id, _) = asked.read()
  database.read(request, state => {
    entries = access.viewer_for(asked.caller).ranking(state, id)
    sheets.download("ranking.csv", reports.ranking_sheet(entries))
  })
}

fn download_resilience(asked: Download<NoQuery>, request: Request) -> Response {
  (id, _) = asked.read()
  database.read(request, state => {
    survey = access.viewer_for(asked.caller).survey(state, id)
    sheets.download("resilience.csv", reports.resilience_sheet(survey.standings))
  })
}

data Chosen is http.Query { candidate: Text? }

// Returns a candidate's position in the ranking. With no name, it's the one that was ranked first.
// The name may be as a sheet shows it, with a ' before it.
fn place_of(entries: [Entry], candidate: Text?) -> Size {
  name = candidate else return 0
  unescaped = csv.unescape_formula(name)
  entries.find_where(entry => entry.name == name)
    else entries.find_where(entry => entry.name == unescaped)
    else fail error.not_found("the study has no candidate with that name")
}

// These rows are stored, since working them out again could take as long as the whole study did.
fn download_outages(asked: Download<Chosen>, request: Request) -> Response {
  (id, chosen) = asked.read()
  viewer = access.viewer_for(asked.caller)
  (name, place, need) = database.read(request, state => {
    outage_count = viewer.survey(state, id).trials.size
    entries = viewer.ranking(state, id)
    at = place_of(entries, chosen.candidate)
    (entries[at].name, at, memory.for_outages_sheet(outage_count))
  })

  turns.hold(asked.caller, :download, need, turn => {
    survey = database.read(request, state => viewer.survey(state, id))
    turn.compute(request, () => {
      sheets.download("outages.csv", reports.outages_sheet(survey.trials, name, place))
    })
  })
}

// With no outage, it's the intact network.
data ChosenPairs is http.Query { candidate: Text?, outage: Text? }

// These rows would be far larger than the study if they were stored for every candidate. A plan
// never changes, so they're worked out again for the one that's asked for.
fn download_receivers(asked: Download<ChosenPairs>, request: Request) -> Response {
  (id, chosen) = asked.read()
  viewer = access.viewer_for(asked.caller)
  (name, outage, need) = database.read(request, state => {
    entries = viewer.ranking(state, id)
    (
      entries[place_of(entries, chosen.candidate)].name,
      chosen.outage.map(label => outage_named(viewer.survey(state, id), label)),
      viewer.receivers_need(state, id),
    )
  })

  turns.hold(asked.caller, :download, need, turn => {
    wanted = database.read(request, state => viewer.plan(state, id))
    turn.compute(request, () => {
      candidate = wanted.candidate_named(name)
      sheets.download("receivers.csv", reports.receivers_sheet(wanted, candidate, outage))
    })
  })
}

fn outage_named(survey: Survey, label: Str) -> Outage {
  survey.trials.first_where(trial => trial.outage.label() == label)?.outage
    else fail error.not_found("the study has no outage with that name")
}
