// Scores each candidate, and puts them in order.
import ./network { Network }
import ./paths
import ./plan { Group, Name, Plan, Router }
import ./routing { Pair, Route, Stretch, is_less }

// A candidate that leaves any pair without a path has no stretch or cost, only a count of those.
pub type Score = reachable(worst: Stretch, total_cost: Int) | unreachable(cut_off_pairs: Int)

pub data Entry { name: Name, score: Score }

// Returns an entry for each candidate, best first.
pub fn rank(wanted: Plan) -> List<Entry> {
  claim result.size == wanted.candidates.size
  claim is_permutation(result.map(entry => entry.name), wanted.candidates.map(group => group.name))
  claim every entry in result {
    every candidate in wanted.candidates {
      if candidate.name == entry.name { is_score_for(entry.score, wanted, candidate) }
    }
  }

  claim every candidate in wanted.candidates { result.any(entry => entry.name == candidate.name) }
  claim every i in 0..result.size {
    every j in i + 1..result.size { may_precede(result[i], result[j]) }
  }

  // A team that reads from the top never meets a candidate that fails before one that works.
  claim every i in 1..result.size {
    if result[i].score is :reachable(_, _) { result[i - 1].score is :reachable(_, _) }
  }

  // No number is made up for a candidate that some receiver can't reach.
  claim every entry in result {
    every candidate in wanted.candidates {
      if candidate.name == entry.name and entry.score is :reachable(_, _) {
        is_reached_by_all(candidate, wanted)
      }
    }
  }

  // Only a total cost could overflow, and that would take 90 times as many pairs as an upload may.
  claim never panics except [score_of]

  best_first(entries_for(wanted))
}

fn entries_for(wanted: Plan) -> List<Entry> {
  claim result.map(entry => entry.name) == wanted.candidates.map(group => group.name)
  claim every entry in result {
    every candidate in wanted.candidates {
      if candidate.name == entry.name { is_entry_for(entry, wanted, candidate) }
    }
  }

  network = Network(wanted.topology)
  pairs = routing.pairs_of(network, wanted)
  wanted.candidates.map(candidate => entry_for(wanted, network, pairs, candidate))
}

spec fn is_entry_for(entry: Entry, wanted: Plan, candidate: Group) -> Bool {
  is_score_for(entry.score, wanted, candidate)
    and (entry.score is :unreachable(_) or is_reached_by_all(candidate, wanted))
}

fn entry_for(wanted: Plan, network: Network, pairs: [Pair], candidate: Group) -> Entry {
  proved require network.topology == wanted.topology and routing.are_pairs_of(pairs, wanted)
  proved require plan.is_inside(candidate, wanted.topology)
  claim result.name == candidate.name and is_entry_for(result, wanted, candidate)

  routes = routing.routes_through(network, candidate.routers, pairs)
  score = score_of(routes)
  proof if score is :reachable(_, _) {
    no_cut_off_means_all_reach(wanted, candidate, pairs, routes)
  }

  Entry { name: candidate.name, score }
}

// The score comes from this candidate's own routes, for all of the plan's pairs.
spec fn is_score_for(score: Score, wanted: Plan, candidate: Group) -> Bool {
  any pairs: List<Pair> {
    routing.are_pairs_of(pairs, wanted) and any routes: List<Route> {
      routing.are_routes(routes, wanted.topology.links, candidate.routers, pairs)
        and is_score_of(score, routes)
    }
  }
}

spec fn reaches(receiver: Router, candidate: Group, wanted: Plan) -> Bool {
  any member in candidate.routers {
    paths.distance(wanted.topology.links, member, receiver) is not none
  }
}

spec fn is_reached_by_all(candidate: Group, wanted: Plan) -> Bool {
  every set in wanted.receivers {
    every receiver in set.routers { reaches(receiver, candidate, wanted) }
  }
}

proof fn no_cut_off_means_all_reach(
  wanted: Plan,
  candidate: Group,
  pairs: [Pair],
  routes: [Route],
) {
  require routing.are_pairs_of(pairs, wanted)
  require routing.are_routes(routes, wanted.topology.links, candidate.routers, pairs)
  require not routes.any(is_cut_off)
  claim is_reached_by_all(candidate, wanted)

  routing.no_receiver_is_left_out(pairs, wanted)
}

spec fn is_cut_off(route: Route) -> Bool { route is :source_cut_off(_) | :receiver_cut_off }

spec fn cost_of(route: Route) -> Int {
  if route is :routed(_, stretch) { stretch.path_cost } else { 0 }
}

// No route's stretch is above `worst`, and unless that's one, some route has it.
spec fn is_worst(worst: Stretch, routes: [Route]) -> Bool {
  routes.all(route => if route is :routed(_, stretch) { not is_less(worst, stretch) } else { true })
    and (worst == routing.no_detour
      or routes.any(route => route is :routed(_, stretch) and stretch == worst))
}

pub spec fn is_score_of(score: Score, routes: [Route]) -> Bool {
  match score {
    :reachable(worst, total_cost) =>
      not routes.any(is_cut_off) and is_worst(worst, routes) and total_cost == routes.sum(cost_of)
    :unreachable(cut_off_pairs) => cut_off_pairs > 0 and cut_off_pairs == routes.count(is_cut_off)
  }
}

pub fn score_of(routes: [Route]) -> Score {
  claim is_score_of(result, routes)

  var worst = routing.no_detour, total_cost = 0, cut_off_pairs = 0
  for route in routes {
    match route {
      :routed(_, stretch) => {
        if worst.is_below(stretch) { worst = stretch }
        total_cost += stretch.path_cost
      }
      :local(_) => {}
      :source_cut_off(_) | :receiver_cut_off => cut_off_pairs += 1
    }
  }

  if cut_off_pairs > 0 { :unreachable(cut_off_pairs) } else { :reachable(worst, total_cost) }
}

// The spec's order: by worst stretch, then total cost, then name, with the unreachable last.
spec fn may_precede(a: Entry, b: Entry) -> Bool {
  :reachable(b_worst, b_total) = b.score else return a.score is :reachable(_, _) or a.name <= b.name
  :reachable(a_worst, a_total) = a.score else return false
  is_less(a_worst, b_worst)
    or (not is_less(b_worst, a_worst)
      and (a_total < b_total or (a_total == b_total and a.name <= b.name)))
}

fn best_first(take entries: List<Entry>) -> List<Entry> {
  claim is_permutation(result, old entries)
  claim is_permutation(result.map(entry => entry.name), (old entries).map(entry => entry.name))
  claim every i in 0..result.size {
    every j in i + 1..result.size { may_precede(result[i], result[j]) }
  }

  // The sort puts the entries in order only if `is_ahead` is consistent for any three of them.
  prove every a in entries {
    every b in entries {
      every c in entries {
        if is_ahead(a, c) { is_ahead(a, b) or is_ahead(b, c) }
      }
    }
  }

  entries.sort_with(is_ahead)
  entries
}

fn is_ahead(a: Entry, b: Entry) -> Bool {
  match (a.score, b.score) {
    (:reachable(a_worst, a_total), :reachable(b_worst, b_total)) => {
      if a_worst.is_below(b_worst) { return true }
      if b_worst.is_below(a_worst) { return false }
      if a_total != b_total { a_total < b_total } else { a.name < b.name }
    }
    (:reachable(_, _), :unreachable(_)) => true
    (:unreachable(_), :reachable(_, _)) => false
    (:unreachable(_), :unreachable(_)) => a.name < b.name
  }
}
