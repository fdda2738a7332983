// What one outage does to a study's pairs, and to each candidate's score.
import ./network { Network }
import ./outages { Outage }
import ./plan { Group, Plan, Router }
import ./ranking { Score }
import ./routing { Pair, Route }

// `scores` has one for each candidate, from the pairs that aren't lost. It's none if they all are.
pub data Trial { outage: Outage, lost_pairs: Int, scores: List<Score>? }

pub fn Trial.score_at(self, place: Size) -> Score? { @scores.map(scores => scores[place]) }

// No placement could serve such a pair, so it counts against none.
fn is_lost(pair: Pair, outage: Outage) -> Bool {
  outage.takes_router(pair.source)
    or outage.takes_router(pair.receiver)
    or pair.shortest_cost is none
}

fn members_left(candidate: Group, outage: Outage) -> List<Router> {
  candidate.routers.filter(member => not outage.takes_router(member))
}

// Returns the scores in the order of `candidates`.
pub fn run(wanted: Plan, candidates: [Group], outage: Outage) -> Trial {
  proved require every candidate in candidates { plan.is_inside(candidate, wanted.topology) }

  network = Network(outage.topology_left(wanted.topology))
  var pairs = routing.pairs_of(network, wanted)
  lost_pairs = pairs.count(pair => is_lost(pair, outage))
  if lost_pairs == pairs.size { return Trial { outage, lost_pairs, scores: none } }

  pairs.retain(pair => not is_lost(pair, outage))
  scores = candidates.map(candidate => {
    ranking.score_of(routing.routes_through(network, members_left(candidate, outage), pairs))
  })

  Trial { outage, lost_pairs, scores }
}

// Returns all of a plan's pairs under the outage, and the route that one of its candidates gives
// each. A lost pair has none.
pub fn pairs_and_routes(
  wanted: Plan,
  candidate: Group,
  outage: Outage,
) -> (List<Pair>, List<Route?>) {
  proved require wanted.candidates.has(candidate)

  network = Network(outage.topology_left(wanted.topology))
  pairs = routing.pairs_of(network, wanted)
  routes = routing.routes_through(network, members_left(candidate, outage), pairs)
  kept: List<Route?> =
    List.filled_by(pairs.size, i => if is_lost(pairs[i], outage) { none } else { routes[i] })
  (pairs, kept)
}
