// Tries every outage of a study, and puts the candidates in order of how they survive them.
import ./outages { Outage, Scope }
import ./plan { Group, Name, Plan }
import ./ranking { Entry, Score }
import ./routing { Stretch }
import ./trials { Trial }

// `worst` leaves out the outages that break the candidate. `worst_outage` is the first to give it,
// or none if the intact network does.
pub data Survival { breaking_outages: Int, worst: Stretch, worst_outage: Outage? }

// `place` is the candidate's position in the ranking, from 0. It has no `survival` if it's
// unreachable there.
pub data Standing { name: Name, place: Size, survival: Survival? }

// Each trial's scores are in the ranking's order. The standings are best first.
pub data Survey { trials: List<Trial>, standings: List<Standing> }

// `entries` is the plan's ranking.
pub fn survey(wanted: Plan, entries: [Entry], scope: Scope) -> Survey {
  ranked = entries.map(entry => candidate_of(wanted, entry))
  tried = outages.list(wanted.topology, scope).map(outage => trials.run(wanted, ranked, outage))
  Survey { trials: tried, standings: best_first(standings_of(entries, tried)) }
}

fn candidate_of(wanted: Plan, entry: Entry) -> Group {
  plan.find(wanted.candidates, entry.name) else panic("a ranking has its plan's candidates")
}

fn standings_of(entries: [Entry], tried: [Trial]) -> List<Standing> {
  List.filled_by(entries.size, place => Standing {
    name: entries[place].name,
    place,
    survival: match entries[place].score {
      :reachable(intact, _) => survival_of(place, intact, tried)
      :unreachable(_) => none
    },
  })
}

fn survival_of(place: Size, intact: Stretch, tried: [Trial]) -> Survival {
  var found = Survival { breaking_outages: 0, worst: intact, worst_outage: none }
  for trial in tried {
    match trial.score_at(place) else continue {
      :reachable(stretch, _) => if found.worst.is_below(stretch) {
        found.worst = stretch
        found.worst_outage = trial.outage
      }
      :unreachable(_) => found.breaking_outages += 1
    }
  }

  found
}

fn best_first(take standings: List<Standing>) -> List<Standing> {
  standings.sort_with(is_ahead)
  standings
}

fn is_ahead(a: Standing, b: Standing) -> Bool {
  second = b.survival else return a.survival is not none or a.place < b.place
  first = a.survival else return false
  if first.breaking_outages != second.breaking_outages {
    return first.breaking_outages < second.breaking_outages
  }

  first.worst.is_below(second.worst)
    or (not second.worst.is_below(first.worst) and a.place < b.place)
}
