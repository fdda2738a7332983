// Scores each candidate, and puts them in order.
import ./network { Network }
import ./plan { Name, Plan }
import ./routing { Route, Stretch }

// A candidate that leaves any pair without a path has no stretch or cost, only a count of those.
pub type Score = reachable(worst: Stretch, total_cost: Int) | unreachable(cut_off_pairs: Int)

pub data Entry { name: Name, score: Score }

// Returns an entry for each candidate, best first.
pub fn rank(wanted: Plan) -> List<Entry> {
  network = Network(wanted.topology)
  pairs = routing.pairs_of(network, wanted)
  best_first(wanted.candidates.map(candidate => Entry {
    name: candidate.name,
    score: score_of(routing.routes_through(network, candidate, pairs)),
  }))
}

fn score_of(routes: [Route]) -> Score {
  var worst = routing.no_detour, total_cost = 0, cut_off_pairs = 0
  for route in routes {
    match route {
      :routed(_, stretch) => {
        if worst.is_below(stretch) { worst = stretch }
        total_cost += stretch.path_cost
      }
      :local(_) => {}
      :source_cut_off(_) | :receiver_cut_off => cut_off_pairs += 1
    }
  }

  if cut_off_pairs > 0 { :unreachable(cut_off_pairs) } else { :reachable(worst, total_cost) }
}

fn best_first(take entries: List<Entry>) -> List<Entry> {
  entries.sort_with(is_ahead)
  entries
}

fn is_ahead(a: Entry, b: Entry) -> Bool {
  match (a.score, b.score) {
    (:reachable(a_worst, a_total), :reachable(b_worst, b_total)) => {
      if a_worst.is_below(b_worst) { return true }
      if b_worst.is_below(a_worst) { return false }
      if a_total != b_total { a_total < b_total } else { a.name < b.name }
    }
    (:reachable(_, _), :unreachable(_)) => true
    (:unreachable(_), :reachable(_, _)) => false
    (:unreachable(_), :unreachable(_)) => a.name < b.name
  }
}
