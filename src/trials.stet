// What one outage does to a study's pairs, and to each candidate's score.
import ./network { Network }
import ./outages { Outage }
import ./paths
import ./plan { Group, Link, Plan, Router, Topology }
import ./ranking { Score }
import ./routing { Pair, Route }

// `scores` has one for each candidate, from the pairs that aren't lost. It's none if they all are.
pub data Trial { outage: Outage, lost_pairs: Int, scores: List<Score>? }

pub fn Trial.score_at(self, place: Size) -> Score? { @scores.map(scores => scores[place]) }

spec fn is_gone(router: Router, outage: Outage) -> Bool { outage == :router(router) }

spec fn is_served(pair: Pair, links: [Link], outage: Outage) -> Bool {
  not is_gone(pair.source, outage)
    and not is_gone(pair.receiver, outage)
    and paths.distance(links, pair.source, pair.receiver) is not none
}

spec fn survivors(candidate: Group, outage: Outage) -> [Router] {
  candidate.routers.filter(member => not is_gone(member, outage))
}

// These are all of the plan's pairs, with their shortest costs on the network that's left.
spec fn are_pairs_on(pairs: [Pair], left: Topology, wanted: Plan, outage: Outage) -> Bool {
  outages.is_left(left, wanted.topology, outage)
    and routing.are_measured(pairs, left)
    and routing.has_each_pair(pairs, wanted)
}

// The score comes from these members' routes, by the same rules as in a ranking.
spec fn is_score_on(score: Score, links: [Link], members: [Router], pairs: [Pair]) -> Bool {
  any routes: List<Route> {
    routing.are_routes(routes, links, members, pairs) and ranking.is_score_of(score, routes)
  }
}

spec fn follows_from(trial: Trial, candidates: [Group], links: [Link], pairs: [Pair]) -> Bool {
  served = pairs.filter(pair => is_served(pair, links, trial.outage))
  trial.lost_pairs == pairs.size - served.size
    and if trial.scores is some(scores) {
      not served.is_empty()
        and scores.size == candidates.size
        and every i, candidate in candidates {
          is_score_on(scores[i], links, survivors(candidate, trial.outage), served)
        }
    } else {
      served.is_empty()
    }
}

pub spec fn is_trial_of(trial: Trial, wanted: Plan, candidates: [Group]) -> Bool {
  any left: Topology {
    any pairs: List<Pair> {
      are_pairs_on(pairs, left, wanted, trial.outage)
        and follows_from(trial, candidates, left.links, pairs)
    }
  }
}

// No placement could serve such a pair, so it counts against none.
fn is_lost(pair: Pair, outage: Outage) -> Bool {
  outage.takes_router(pair.source)
    or outage.takes_router(pair.receiver)
    or pair.shortest_cost is none
}

fn members_left(candidate: Group, outage: Outage) -> List<Router> {
  candidate.routers.filter(member => not outage.takes_router(member))
}

// Returns the scores in the order of `candidates`.
pub fn run(wanted: Plan, candidates: [Group], outage: Outage) -> Trial {
  proved require every candidate in candidates { plan.is_inside(candidate, wanted.topology) }
  claim result.outage == outage and is_trial_of(result, wanted, candidates)

  network = Network(outage.topology_left(wanted.topology))
  var pairs = routing.pairs_of(network, wanted)
  lost_pairs = pairs.count(pair => is_lost(pair, outage))
  if lost_pairs == pairs.size { return Trial { outage, lost_pairs, scores: none } }

  spec all = pairs
  pairs.retain(pair => not is_lost(pair, outage))
  scores = candidates.map(candidate => score_on(network, candidate, outage, pairs))
  trial = Trial { outage, lost_pairs, scores }
  prove pairs == all.filter(pair => is_served(pair, network.topology.links, outage))
  prove are_pairs_on(all, network.topology, wanted, outage)
  prove follows_from(trial, candidates, network.topology.links, all)
  trial
}

fn score_on(network: Network, candidate: Group, outage: Outage, pairs: [Pair]) -> Score {
  proved require plan.is_inside(candidate, network.topology)
  proved require routing.are_measured(pairs, network.topology)
  claim is_score_on(result, network.topology.links, survivors(candidate, outage), pairs)

  ranking.score_of(routing.routes_through(network, members_left(candidate, outage), pairs))
}

// Returns all of a plan's pairs under the outage, and the route that one of its candidates gives
// each. A lost pair has none.
pub fn pairs_and_routes(
  wanted: Plan,
  candidate: Group,
  outage: Outage,
) -> (List<Pair>, List<Route?>) {
  proved require wanted.candidates.has(candidate)
  claim result.1.size == result.0.size and any left: Topology {
    are_pairs_on(result.0, left, wanted, outage) and every i, pair in result.0 {
      if result.1[i] is some(route) {
        is_served(pair, left.links, outage)
          and routing.is_route(route, left.links, survivors(candidate, outage), pair)
      } else {
        not is_served(pair, left.links, outage)
      }
    }
  }

  network = Network(outage.topology_left(wanted.topology))
  pairs = routing.pairs_of(network, wanted)
  routes = routing.routes_through(network, members_left(candidate, outage), pairs)
  kept: List<Route?> =
    List.filled_by(pairs.size, i => if is_lost(pairs[i], outage) { none } else { routes[i] })
  (pairs, kept)
}
