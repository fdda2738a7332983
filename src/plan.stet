// What a team asks about: its topology, its multicast traffic, and where it could put the
// rendezvous point.
import server/store

// These limits on each file, and those in size_limits.stet, keep the largest study to seconds.
pub const max_routers = 10_000
pub const max_topology_lines = 50_000
pub const max_source_lines = 1_000
pub const max_receiver_lines = 100_000
pub const max_candidate_lines = 2_000

// A router's number, as the team gave it.
pub type Router = u32

// This is IS-IS's largest wide metric.
pub const max_link_cost = 16_777_215

// No link is free, as in OSPF.
pub type LinkCost = Int where 1 <= it <= max_link_cost

// A link costs the same in both directions.
pub data Link { from: Router, to: Router, cost: LinkCost }

// A link's two routers, lower first, so they're the same whichever way it's written.
pub fn ends(from: Router, to: Router) -> (Router, Router) { (min(from, to), max(from, to)) }

// `routers` has both ends of every link, and any router that has no links.
pub data Topology { routers: List<Router>, links: List<Link> } where routers.size <= max_routers

pub type Name = Text where 1 <= it.size <= 100, "must be 1 to 100 bytes"

// Routers that share a name: a set's sources, a set's receivers, or a candidate's members. None is
// listed twice, so none is counted twice.
pub data Group { name: Name, routers: List<Router> }
  where routers.size >= 1 and every i in 1..routers.size { routers[i - 1] < routers[i] }

pub proof fn no_router_is_repeated(group: Group) {
  claim every j in 0..group.routers.size {
    every i in 0..j { group.routers[i] < group.routers[j] }
  }

  claim every router: Router { group.routers.count_of(router) <= 1 }
}

// Each of the sources sends to every one of the receivers that have the same name.
pub type Plan {
  pub readonly topology: Topology,
  pub readonly sources: List<Group>,
  pub readonly receivers: List<Group>,
  pub readonly candidates: List<Group>,
}
  // A stored plan is tested against this as it's loaded, and `consistent` would be too slow there.
  // As a `claim`, it would stop the proofs of the rules about stored plans.
  where is_consistent(topology, sources, receivers, candidates)

pub Plan is store.Row

pub type File = topology | sources | receivers | candidates

pub type Problem =
  | too_large
  | unknown_end(Router)
  | unknown_router(file: File, group: Name, router: Router)
  | no_receivers(set: Name)
  | no_sources(set: Name)
  | repeated_name(File)
  | no_candidates

pub fn Plan.new(
  take topology: Topology,
  take sources: List<Group>,
  take receivers: List<Group>,
  take candidates: List<Group>,
) -> Plan {
  claim never panics
  claim succeeds == old consistent(topology, sources, receivers, candidates)
  claim if succeeds {
    result.topology == old topology
      and result.sources == old sources
      and result.receivers == old receivers
      and result.candidates == old candidates
  }

  if problem_in(topology, sources, receivers, candidates) is some(problem) { fail problem }
  Plan { topology, sources, receivers, candidates }
}

pub spec fn has_link_ends(topology: Topology) -> Bool {
  every link in topology.links {
    topology.routers.has(link.from) and topology.routers.has(link.to)
  }
}

pub spec fn is_inside(group: Group, topology: Topology) -> Bool {
  every router in group.routers { topology.routers.has(router) }
}

spec fn are_inside(groups: [Group], topology: Topology) -> Bool {
  every group in groups { is_inside(group, topology) }
}

spec fn are_matched(sets: [Group], others: [Group]) -> Bool {
  every set in sets { others.any(other => other.name == set.name) }
}

spec fn have_distinct_names(groups: [Group]) -> Bool {
  every j in 0..groups.size {
    every i in 0..j { groups[i].name != groups[j].name }
  }
}

// Every router is in the topology, every set has both sources and receivers, a name means one
// group, there's a candidate to rank, and nothing is longer than its file may be.
pub spec fn consistent(
  topology: Topology,
  sources: [Group],
  receivers: [Group],
  candidates: [Group],
) -> Bool {
  has_link_ends(topology)
    and are_inside(sources, topology)
    and are_inside(receivers, topology)
    and are_inside(candidates, topology)
    and are_matched(sources, receivers)
    and are_matched(receivers, sources)
    and have_distinct_names(sources)
    and have_distinct_names(receivers)
    and have_distinct_names(candidates)
    and 1 <= candidates.size <= max_candidate_lines
    and sources.size <= max_source_lines
    and receivers.size <= max_receiver_lines
    and topology.links.size <= max_topology_lines
}

pub proof fn every_plan_is_consistent(wanted: Plan) {
  claim consistent(wanted.topology, wanted.sources, wanted.receivers, wanted.candidates)
}

fn is_consistent(
  topology: Topology,
  sources: [Group],
  receivers: [Group],
  candidates: [Group],
) -> Bool {
  claim result == consistent(topology, sources, receivers, candidates)

  problem_in(topology, sources, receivers, candidates) is none
}

fn problem_in(
  topology: Topology,
  sources: [Group],
  receivers: [Group],
  candidates: [Group],
) -> Problem? {
  claim (result is none) == consistent(topology, sources, receivers, candidates)

  if topology.links.size > max_topology_lines
      or sources.size > max_source_lines
      or receivers.size > max_receiver_lines
      or candidates.size > max_candidate_lines {
    return :too_large
  }

  known = Set.of(topology.routers)
  for link in topology.links {
    if not known.has(link.from) { return :unknown_end(link.from) }
    if not known.has(link.to) { return :unknown_end(link.to) }
  }

  unknown_router(:sources, sources, known)
    else unknown_router(:receivers, receivers, known)
    else unknown_router(:candidates, candidates, known)
    else unmatched(sources, receivers).map(set => Problem.no_receivers(set))
    else unmatched(receivers, sources).map(set => Problem.no_sources(set))
    else repeated_name(:sources, sources)
    else repeated_name(:receivers, receivers)
    else repeated_name(:candidates, candidates)
    else if candidates.is_empty() { Problem.no_candidates } else { none }
}

// A mistyped number would otherwise pass for a router that's cut off, and spoil the ranking.
fn unknown_router(file: File, groups: [Group], known: Set<Router>) -> Problem? {
  claim (result is none) == every group in groups {
    every router in group.routers { known.has(router) }
  }

  for group in groups {
    stray = group.routers.first_where(router => not known.has(router)) else continue
    return :unknown_router(file, group.name, stray)
  }

  none
}

// Returns the name of a set that isn't among `others`.
fn unmatched(sets: [Group], others: [Group]) -> Name? {
  claim (result is none) == are_matched(sets, others)

  names = Set.of(others.map(other => other.name))
  sets.first_where(set => not names.has(set.name))?.name
}

fn repeated_name(file: File, groups: [Group]) -> Problem? {
  claim (result is none) == have_distinct_names(groups)

  var seen = Set<Name>()
  for group in groups {
    if not seen.add(group.name) { return :repeated_name(file) }
  }

  none
}

pub fn find(groups: [Group], name: Str) -> read Group? {
  groups.first_where(group => group.name == name)
}

// Returns the receivers that a set of sources sends to.
pub fn Plan.receivers_of(self, set: Group) -> read Group {
  proved require @sources.has(set)
  claim never panics
  claim @receivers.has(result) and result.name == set.name

  find(@receivers, set.name) else panic("each set has receivers")
}

// `name` has to come from this plan's ranking.
pub fn Plan.candidate_named(self, name: Str) -> Group {
  claim @candidates.has(result) and result.name == name

  find(@candidates, name) else panic("a ranking has its plan's candidates")
}

// Adds up an amount for every source and receiver pair, given the name of its set.
pub fn Plan.sum_over_pairs(self, amount: fn(Str) -> Size) -> Size {
  receivers = Map.of(@receivers, set => (set.name, set.routers.size))
  @sources.sum(set => {
    count = receivers.get(set.name) else panic("each set has receivers")
    set.routers.size * count * amount(set.name)
  })
}

pub fn Plan.count_pairs(self) -> Size { @sum_over_pairs(_ => 1) }
