// Tries every outage of a study, and puts the candidates in order of how they survive them.
import ./outages { Outage, Scope }
import ./plan { Group, Name, Plan }
import ./ranking { Entry, Score }
import ./routing { Stretch, is_less }
import ./trials { Trial }

// `worst` leaves out the outages that break the candidate. `worst_outage` is the first to give it,
// or none if the intact network does.
pub data Survival { breaking_outages: Int, worst: Stretch, worst_outage: Outage? }

// `place` is the candidate's position in the ranking, from 0. It has no `survival` if it's
// unreachable there.
pub data Standing { name: Name, place: Size, survival: Survival? }

// Each trial's scores are in the ranking's order. The standings are best first.
pub data Survey { trials: List<Trial>, standings: List<Standing> }

// `entries` is the plan's ranking.
pub fn survey(wanted: Plan, entries: [Entry], scope: Scope) -> Survey {
  // No outage is skipped, and each one's scores are those of the ranking's candidates.
  claim every outage: Outage {
    result.trials.any(trial => trial.outage == outage)
      == outages.is_asked_for(outage, wanted.topology, scope)
  }

  claim outages.are_in_order(result.trials.map(trial => trial.outage))
  claim any ranked: List<Group> {
    are_candidates_of(ranked, wanted, entries)
      and every trial in result.trials { trials.is_trial_of(trial, wanted, ranked) }
  }

  claim has_each_place_once(result.standings, entries.size)
  claim every standing in result.standings { is_standing_of(standing, entries, result.trials) }
  claim are_best_first(result.standings)

  // Trying outages never makes a candidate look better than the ranking says that it is.
  claim every standing in result.standings {
    if standing.survival is some(found) {
      entries.get(standing.place)?.score is some(:reachable(intact, _))
        and not is_less(found.worst, intact)
    }
  }

  ranked = entries.map(entry => wanted.candidate_named(entry.name))
  tried = outages.list(wanted.topology, scope).map(outage => trials.run(wanted, ranked, outage))
  Survey { trials: tried, standings: best_first(standings_of(entries, tried)) }
}

spec fn are_candidates_of(ranked: [Group], wanted: Plan, entries: [Entry]) -> Bool {
  ranked.size == entries.size and every i, candidate in ranked {
    wanted.candidates.has(candidate) and candidate.name == entries[i].name
  }
}

spec fn has_each_place_once(standings: [Standing], size: Int) -> Bool {
  is_permutation(standings.map(standing => Int(standing.place)), range_list(0, size))
}

spec fn is_standing_of(standing: Standing, entries: [Entry], tried: [Trial]) -> Bool {
  entry = entries.get(standing.place) else return false
  standing.name == entry.name and match entry.score {
    :reachable(intact, _) =>
      standing.survival is some(found) and is_survival_of(found, standing.place, intact, tried)
    :unreachable(_) => standing.survival is none
  }
}

fn standings_of(entries: [Entry], tried: [Trial]) -> List<Standing> {
  claim result.map(standing => Int(standing.place)) == range_list(0, entries.size)
  claim every standing in result { is_standing_of(standing, entries, tried) }

  List.filled_by(entries.size, place => Standing {
    name: entries[place].name,
    place,
    survival: match entries[place].score {
      :reachable(intact, _) => survival_of(place, intact, tried)
      :unreachable(_) => none
    },
  })
}

spec fn breaks(trial: Trial, place: Size) -> Bool {
  trial.scores is some(scores) and scores.get(place) is some(:unreachable(_))
}

// An outage that breaks the candidate, or loses every pair, gives it no stretch.
spec fn stretch_in(trial: Trial, place: Size) -> Stretch? {
  if trial.scores is some(scores) and scores.get(place) is some(:reachable(stretch, _)) {
    stretch
  } else {
    none
  }
}

spec fn is_first_to_give(worst: Stretch, at: Int, place: Size, tried: [Trial]) -> Bool {
  0 <= at < tried.size and stretch_in(tried[at], place) == worst and every i in 0..at {
    if stretch_in(tried[i], place) is some(earlier) { is_less(earlier, worst) }
  }
}

spec fn is_survival_of(found: Survival, place: Size, intact: Stretch, tried: [Trial]) -> Bool {
  found.breaking_outages == tried.count(trial => breaks(trial, place))
    and tried.all(trial => not (stretch_in(trial, place) is some(it) and is_less(found.worst, it)))
    and if found.worst_outage is some(cause) {
      is_less(intact, found.worst) and any at in 0..tried.size {
        tried[at].outage == cause and is_first_to_give(found.worst, at, place, tried)
      }
    } else {
      found.worst == intact
    }
}

fn survival_of(place: Size, intact: Stretch, tried: [Trial]) -> Survival {
  claim is_survival_of(result, place, intact, tried)

  var found = Survival { breaking_outages: 0, worst: intact, worst_outage: none }
  for done, trial in tried {
    invariant is_survival_of(found, place, intact, tried[..done])

    match trial.score_at(place) else continue {
      :reachable(stretch, _) => if found.worst.is_below(stretch) {
        found.worst = stretch
        found.worst_outage = trial.outage
      }
      :unreachable(_) => found.breaking_outages += 1
    }
  }

  found
}

// By breaking outages, then worst stretch, then rank, with the unreachable last.
spec fn may_precede(a: Standing, b: Standing) -> Bool {
  match (a.survival, b.survival) {
    (some(x), some(y)) => x.breaking_outages < y.breaking_outages
      or (x.breaking_outages == y.breaking_outages
        and (is_less(x.worst, y.worst) or (not is_less(y.worst, x.worst) and a.place <= b.place)))
    (some(_), none) => true
    (none, some(_)) => false
    (none, none) => a.place <= b.place
  }
}

spec fn are_best_first(standings: [Standing]) -> Bool {
  every i in 0..standings.size {
    every j in i + 1..standings.size { may_precede(standings[i], standings[j]) }
  }
}

fn best_first(take standings: List<Standing>) -> List<Standing> {
  claim is_permutation(result, old standings)
  claim is_permutation(result.map(it => Int(it.place)), (old standings).map(it => Int(it.place)))
  claim are_best_first(result)

  // The sort puts them in order only if `is_ahead` is consistent for any three of them.
  prove every a in standings {
    every b in standings {
      every c in standings {
        if is_ahead(a, c) { is_ahead(a, b) or is_ahead(b, c) }
      }
    }
  }

  standings.sort_with(is_ahead)
  standings
}

fn is_ahead(a: Standing, b: Standing) -> Bool {
  second = b.survival else return a.survival is not none or a.place < b.place
  first = a.survival else return false
  if first.breaking_outages != second.breaking_outages {
    return first.breaking_outages < second.breaking_outages
  }

  first.worst.is_below(second.worst)
    or (not second.worst.is_below(first.worst) and a.place < b.place)
}
