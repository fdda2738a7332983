// A slow model of a study, written from the spec's words. It calls none of the program's code.
import random
import ./examples { group }
import ./plan { Group, Link, LinkCost, Plan, Router, Topology }

pub type Costs = Map<(Router, Router), Int>

// Returns the cost between each two routers that have a path, by Floyd and Warshall's method.
pub fn all_costs(topology: Topology) -> Costs {
  var costs = Map<(Router, Router), Int>()
  for router in topology.routers { costs[(router, router)] = 0 }
  for link in topology.links {
    for ends in [(link.from, link.to), (link.to, link.from)] {
      costs[ends] = min(costs.get(ends) else link.cost, link.cost)
    }
  }

  for via in topology.routers {
    for from in topology.routers {
      for to in topology.routers {
        cost = (costs.get((from, via)) else continue) + (costs.get((via, to)) else continue)
        costs[(from, to)] = min(costs.get((from, to)) else cost, cost)
      }
    }
  }

  costs
}

// What a candidate does for one source and one receiver. A number that doesn't exist is none.
pub data Row {
  set: Text,
  source: Router,
  receiver: Router,
  member: Router?,
  path_cost: Int?,
  shortest_cost: Int?,
}

pub fn rows(wanted: Plan, costs: Costs, members: [Router]) -> List<Row> {
  var found = List<Row>()
  for sources in wanted.sources {
    receivers =
      wanted.receivers.filter(set => set.name == sources.name).flat_map(set => set.routers)
    for source in sources.routers {
      for receiver in receivers {
        reached = members.filter_map(member => (try costs.get((receiver, member)), member))
        member = reached.min().map(nearest => nearest.1)
        found.push(Row {
          set: sources.name,
          source,
          receiver,
          member,
          path_cost: path_cost(costs, source, member, receiver),
          shortest_cost: costs.get((source, receiver)),
        })
      }
    }
  }

  found
}

fn path_cost(costs: Costs, source: Router, member: Router?, receiver: Router) -> Int? {
  via = try member
  if source == receiver { return 0 }
  (try costs.get((source, via))) + (try costs.get((via, receiver)))
}

// Floats are exact enough here, since the costs are small.
pub fn Row.stretch(self) -> F64? {
  (path, shortest) = (try @path_cost, try @shortest_cost)
  if path == 0 { 1.0 } else { F64(path) / F64(shortest) }
}

// A line of ranking.csv. Sorting by the first four fields ranks the candidates.
pub data RankingLine {
  is_cut_off: Bool,
  worst: F64,
  total_cost: Int,
  name: Text,
  cut_off_pairs: Int,
}

// Returns the candidates, best first.
pub fn ranking_lines(wanted: Plan) -> List<RankingLine> {
  costs = all_costs(wanted.topology)
  wanted.candidates
    .map(candidate => ranking_line(candidate.name, rows(wanted, costs, candidate.routers)))
    .sorted_by(it => (it.is_cut_off, it.worst, it.total_cost, it.name[..]))
}

fn ranking_line(name: Str, found: [Row]) -> RankingLine {
  cut_off_pairs = found.count(row => row.path_cost is none)
  if cut_off_pairs > 0 {
    return RankingLine { is_cut_off: true, worst: 0.0, total_cost: 0, name, cut_off_pairs }
  }

  var worst = 1.0
  for stretch in found.filter_map(row => row.stretch()) { worst = max(worst, stretch) }
  total_cost = found.filter_map(row => row.path_cost).sum()
  RankingLine { is_cut_off: false, worst, total_cost, name, cut_off_pairs }
}

// An outage's name, the routers that it removes, and the network that's left.
pub data Failure { name: Text, gone: List<Router>, left: Topology }

pub fn failures(topology: Topology, with_routers: Bool) -> List<Failure> {
  routers = topology.routers.sorted()
  var found = List<Failure>()
  for low in routers {
    for high in routers.filter(router => router > low) {
      links = topology.links.filter(it => Set.of([it.from, it.to]) != Set.of([low, high]))
      if links.size < topology.links.size {
        found.push(Failure {
          name: "link-{low}-{high}",
          gone: [],
          left: Topology { routers, links },
        })
      }
    }
  }

  if not with_routers { return found }
  for gone in routers {
    left = Topology {
      routers: routers.filter(router => router != gone),
      links: topology.links.filter(it => not [it.from, it.to].has(gone)),
    }

    found.push(Failure { name: "router-{gone}", gone: [gone], left })
  }

  found
}

// A pair is lost exactly when its row has no shortest cost, since a router that's gone has none.
pub fn Failure.rows(self, wanted: Plan, costs: Costs, candidate: Group) -> List<Row> {
  rows(wanted, costs, candidate.routers.filter(member => not @gone.has(member)))
}

// A line of outages.csv. `line` scores the pairs that aren't lost, and is none if they all are.
pub data Ordeal { outage: Text, lost_pairs: Int, line: RankingLine? }

// Returns what each outage does to each candidate, by the candidate's name.
pub fn ordeals(wanted: Plan, with_routers: Bool) -> Map<Text, List<Ordeal>> {
  var found = Map.of(wanted.candidates, candidate => ("{candidate.name}", List<Ordeal>()))
  for failure in failures(wanted.topology, with_routers) {
    costs = all_costs(failure.left)
    for candidate in wanted.candidates {
      all = failure.rows(wanted, costs, candidate)
      kept = all.filter(row => row.shortest_cost is not none)
      found[candidate.name].push(Ordeal {
        outage: failure.name,
        lost_pairs: all.size - kept.size,
        line: if kept.is_empty() { none } else { ranking_line(candidate.name, kept) },
      })
    }
  }

  found
}

// A line of resilience.csv.
pub data Survivor {
  name: Text,
  is_cut_off: Bool = false,
  breaks: Int = 0,
  worst: F64 = 0.0,
  worst_outage: Text = "",
}

// Returns the candidates, best first. The sort is stable, so ties keep the ranking's order.
pub fn survivors(wanted: Plan, with_routers: Bool) -> List<Survivor> {
  by_name = ordeals(wanted, with_routers)
  ranking_lines(wanted)
    .map(intact => survivor(intact, by_name[intact.name]))
    .sorted_by(it => (it.is_cut_off, it.breaks, it.worst))
}

fn survivor(intact: RankingLine, found: [Ordeal]) -> Survivor {
  if intact.is_cut_off { return Survivor { name: intact.name, is_cut_off: true } }

  var stretches: List<(Text, F64)> = [("", intact.worst)]
  for ordeal in found {
    if ordeal.line is some(it) and not it.is_cut_off { stretches.push((ordeal.outage, it.worst)) }
  }

  (worst_outage, worst) = stretches.sorted_by(it => -it.1)[0]
  breaks = found.count(ordeal => ordeal.line?.is_cut_off == true)
  Survivor { name: intact.name, breaks, worst, worst_outage }
}

// Returns each two routers that disagree, lowest first, with the cheapest cost each way.
pub fn disagreements(topology: Topology) -> List<(Router, Router, Int, Int)> {
  var found = List<(Router, Router, Int, Int)>()
  for first in topology.routers.sorted() {
    for second in topology.routers.filter(router => router > first).sorted() {
      there = cheapest_line(topology, first, second) else continue
      back = cheapest_line(topology, second, first) else continue
      if there != back { found.push((first, second, there, back)) }
    }
  }

  found
}

fn cheapest_line(topology: Topology, from: Router, to: Router) -> Int? {
  topology.links
    .filter(link => link.from == from and link.to == to)
    .map(link => Int(link.cost))
    .min()
}

// A line of `link_changes`.
pub type Edit = (Router, Router, LinkCost?)

// Deletes the old lines of each pair that's named, and then types in the new ones. Returns none if
// the changes have to be refused.
pub fn edited_by_hand(earlier: Topology, edits: [Edit]) -> Topology? {
  var routers = copy earlier.routers, links = copy earlier.links
  for (from, to, cost) in edits {
    pair = Set.of([from, to])
    was_linked = earlier.links.any(it => Set.of([it.from, it.to]) == pair)
    gets_a_cost = edits.any(it => Set.of([it.0, it.1]) == pair and it.2 is not none)
    if pair.size < 2 or (cost is none and (gets_a_cost or not was_linked)) { return none }
    links.retain(it => Set.of([it.from, it.to]) != pair)
  }

  for (from, to, cost) in edits {
    links.push(Link { from, to, cost: cost else continue })
    for router in [from, to] { routers.push_unique(router) }
  }

  Topology { routers, links }
}

// Each has two different routers. About half name one of the links, and some name a new router.
pub fn any_edits(seed: u32, earlier: Topology) -> List<Edit> {
  var rng = random.new(seed), edits = List<Edit>()
  for _ in 0..1 + rng.below(4) {
    var ends = earlier.routers + [5, 6]
    if rng.below(2) == 0 and rng.choice(earlier.links) is some(link) and link.from != link.to {
      ends = [link.from, link.to]
    }

    rng.shuffle(edit ends)
    edits.push((ends[0], ends[1], LinkCost.of(rng.below(4))))
  }

  edits
}

fn any_group(edit rng: random.Rng, name: Str, routers: [Router]) -> Group {
  chosen = List.filled_by(1 + rng.below(3), _ => routers[rng.below(routers.size)])
  group(name, Set.of(chosen).keys().sorted())
}

// Few routers and small costs make ties and islands common.
pub fn any_plan(seed: u32) -> Plan {
  var rng = random.new(seed), routers: List<Router> = [0, 3, 10, 11, 200, 7_000, 4_294_967_295]
  rng.shuffle(edit routers)
  links = List.filled_by(rng.below(16), _ => Link {
    from: routers[rng.below(7)],
    to: routers[rng.below(7)],
    cost: 1 + rng.below(4),
  })

  Plan(
    Topology { routers, links },
    sources: ["tv", "web"].map(name => any_group(edit rng, name, routers)),
    receivers: ["web", "tv"].map(name => any_group(edit rng, name, routers)),
    candidates: ["d", "a", "E", "c", "b"].map(name => any_group(edit rng, name, routers)),
  )
}
