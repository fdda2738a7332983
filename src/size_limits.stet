// The limits on a new study as a whole, which bound how long it runs. Those on each of its files
// are in plan.stet.
import ./outages { Scope }
import ./plan { Group, Plan }
import ./refusals { refusal }

const max_pairs = 100_000  // of a source and one of its receivers
const max_members = 100    // of one anycast set

// This many steps keep a study with outages to about a minute.
pub const max_outage_work = 2_000_000_000

// Fails with 400 if the study is too large.
pub fn enforce(wanted: Plan, asked: Scope) {
  check_pairs(wanted)
  check_candidates(wanted.candidates)
  check_outages(wanted, asked)
}

fn check_pairs(wanted: Plan) {
  pairs = wanted.count_pairs()
  if pairs > max_pairs {
    fail refusal("receivers", "make {pairs} pairs with their sources, and the most is {max_pairs}")
  }
}

fn check_candidates(candidates: [Group]) {
  for candidate in candidates {
    if candidate.routers.size > max_members {
      fail refusal("candidates[{candidate.name}]", "has over {max_members} members")
    }
  }
}

fn check_outages(wanted: Plan, asked: Scope) {
  if asked is :no_outages { return }
  work = outage_work(wanted, asked)
  if work > max_outage_work {
    fail refusal(
      "outages",
      "would take {work} steps, and the most is {max_outage_work}. {how_to_shrink}",
    )
  }
}

const how_to_shrink: Literal =
  "Ask for fewer outages, or send fewer sources, receivers or candidates"

fn outage_work(wanted: Plan, asked: Scope) -> Int {
  steps(
    outage_count: outages.list(wanted.topology, asked).size,
    routers_and_links: wanted.topology.routers.size + wanted.topology.links.size,
    sources: wanted.sources.sum(set => set.routers.size),
    members: wanted.candidates.sum(candidate => candidate.routers.size),
    pairs: wanted.count_pairs(),
  )
}

// The steps that it takes to score the intact network and each outage, as README.md gives them.
// Each builds a network, searches it from every source and member, and routes every pair past every
// member. The weights were measured, so that a step usually takes up to about 30 ns.
fn steps(outage_count: Int, routers_and_links: Int, sources: Int, members: Int, pairs: Int) -> Int {
  (outage_count + 1) * (2 * routers_and_links * (sources + members + 1) + pairs * (members + 5))
}

// The most outages that a study with this many candidates may have. It has at least one source and
// one pair, and a router or a link for each outage.
pub fn most_outages(candidates: Size) -> Size {
  var count = 1
  while steps(count, count, sources: 1, members: candidates, pairs: 1) <= max_outage_work {
    count += 1
  }

  count - 1
}
