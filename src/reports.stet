// Lays out a study's results as sheets. A number that doesn't exist is an empty cell.
import csv
import ./outages { Outage }
import ./plan { Group, Plan }
import ./ranking { Entry }
import ./resilience { Standing, Survival }
import ./routing { Pair, Route }
import ./trials { Trial }

pub fn ranking_sheet(entries: [Entry]) -> csv.Writer {
  var sheet = csv.Writer.for_people(',', [:general, :words])
  sheet.write_row(["rank", "candidate", "status", "worst_stretch", "total_cost", "cut_off_pairs"])
  for index, entry in entries {
    sheet.write_row(["{index + 1}", entry.name] + score_cells(entry.score))
  }

  sheet
}

fn score_cells(score: ranking.Score) -> List<Text> {
  match score {
    :reachable(worst, total_cost) => ["reachable", worst.rounded().text(), "{total_cost}", "0"]
    :unreachable(cut_off_pairs) => ["unreachable", "", "", "{cut_off_pairs}"]
  }
}

pub fn resilience_sheet(standings: [Standing]) -> csv.Writer {
  var sheet = csv.Writer.for_people(',', [:general, :words])
  sheet.write_row([
    "rank", "candidate", "status", "breaking_outages", "worst_stretch", "worst_outage",
  ])
  for index, standing in standings {
    sheet.write_row(["{index + 1}", standing.name] + survival_cells(standing.survival))
  }

  sheet
}

fn survival_cells(survival: Survival?) -> List<Text> {
  found = survival else return ["unreachable", "", "", ""]
  cause = found.worst_outage.map(outage => outage.label()) else ""
  ["reachable", "{found.breaking_outages}", found.worst.rounded().text(), cause]
}

// Has a row for each outage. `place` is the candidate's position in the ranking.
pub fn outages_sheet(tried: [Trial], name: Str, place: Size) -> csv.Writer {
  var sheet = csv.Writer.for_people(',', [:words])
  sheet.write_row([
    "candidate", "outage", "status", "worst_stretch", "total_cost", "cut_off_pairs", "lost_pairs",
  ])

  for trial in tried {
    labels: List<Text> = [name, trial.outage.label()]
    cells = trial.score_at(place).map(score_cells) else ["no_pairs", "", "", "0"]
    sheet.write_row(labels + cells + ["{trial.lost_pairs}"])
  }

  sheet
}

// Has a row for each source and receiver pair, under the outage or else on the intact network.
pub fn receivers_sheet(wanted: Plan, candidate: Group, outage: Outage? = none) -> csv.Writer {
  proved require wanted.candidates.has(candidate)

  if outage is some(failure) {
    (pairs, routes) = trials.pairs_and_routes(wanted, candidate, failure)
    pairs_sheet(candidate.name, pairs, i => routes[i])
  } else {
    (pairs, routes) = routing.pairs_and_routes(wanted, candidate)
    pairs_sheet(candidate.name, pairs, i => routes[i])
  }
}

// `route_at` returns none for a pair that's lost.
fn pairs_sheet(name: Str, pairs: [Pair], route_at: fn(Size) -> Route?) -> csv.Writer {
  var sheet = csv.Writer.for_people(',', [:words, :words])
  sheet.write_row([
    "candidate", "set", "source", "receiver", "status", "rp", "path_cost", "shortest_cost",
    "stretch",
  ])

  for index, pair in pairs {
    labels: List<Text> = [name, pair.set, "{pair.source}", "{pair.receiver}"]
    sheet.write_row(labels + route_cells(route_at(index), pair))
  }

  sheet
}

fn route_cells(found: Route?, pair: Pair) -> List<Text> {
  route = found else return ["lost", "", "", "", ""]
  shortest = pair.shortest_cost.map(cost => "{cost}") else ""
  match route {
    :routed(member, stretch) => [
      "routed",
      "{member}",
      "{stretch.path_cost}",
      shortest,
      stretch.rounded().text(),
    ]
    :local(member) => ["local", "{member}", "0", shortest, routing.no_detour.rounded().text()]
    :source_cut_off(member) => ["source_cut_off", "{member}", "", shortest, ""]
    :receiver_cut_off => ["receiver_cut_off", "", "", shortest, ""]
  }
}
