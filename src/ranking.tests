import random
import ./examples { group, plan_of }
import ./plan { Group, Link, Router, Topology }

fn summary(wanted: Plan) -> List<Text> {
  rank(wanted).map(entry => match entry.score {
    :reachable(worst, total_cost) => "{entry.name} {worst.rounded()} {total_cost}"
    :unreachable(cut_off_pairs) => "{entry.name} misses {cut_off_pairs}"
  })
}

test "worst stretch comes first, then total cost, then name" {
  links: List<(Router, Router, plan.LinkCost)> = [(1, 2, 6), (1, 3, 10), (1, 4, 5), (1, 5, 6)]
  candidates = [group("a", [5]), group("b", [4]), group("d", [1]), group("c", [1]), group("e", [2])]
  expect summary(plan_of(links, [1], [2, 3], candidates))
    == ["c 1.0000 16", "d 1.0000 16", "e 2.2000 28", "b 2.6667 36", "a 3.0000 40"]
}

test "a lower worst stretch beats a lower total cost" {
  candidates = [group("cheap", [3]), group("even", [4])]
  expect summary(plan_of([(1, 2, 2), (1, 3, 3), (1, 4, 2)], [1], [2, 3], candidates))
    == ["even 3.0000 13", "cheap 4.0000 11"]
}

test "equal stretches are ranked by total cost before name" {
  candidates = [group("a", [4]), group("b", [3])]
  expect summary(plan_of([(1, 2, 2), (1, 3, 3), (1, 4, 3)], [1], [2, 3], candidates))
    == ["b 4.0000 11", "a 4.0000 17"]
}

test "a candidate that any receiver can't reach is last, with no numbers" {
  var wanted = plan_of(
    [(1, 2, 1), (2, 3, 900), (4, 5, 1)],
    sources: [1],
    receivers: [2],
    candidates: [group("b", [1]), group("a", [9]), group("z", [3, 4])],
  )
  wanted.sources.push(group("web", [4]))
  wanted.receivers.push(group("web", [5]))
  expect summary(wanted) == ["z 1801.0000 1802", "a misses 2", "b misses 1"]
}

test "a study whose receivers are all local has no detour and no cost" {
  expect summary(plan_of([(1, 2, 7)], [1], [1], [group("rp", [2])])) == ["rp 1.0000 0"]
}

// The rest is a slow model, written from the spec's words. It calls none of the program's code.

// Returns the cost between each two routers that have a path, by Floyd and Warshall's method.
fn all_costs(topology: Topology) -> Map<(Router, Router), Int> {
  var costs = Map<(Router, Router), Int>()
  for router in topology.routers { costs[(router, router)] = 0 }
  for link in topology.links {
    for ends in [(link.from, link.to), (link.to, link.from)] {
      costs[ends] = min(costs.get(ends) else link.cost, link.cost)
    }
  }

  for via in topology.routers {
    for from in topology.routers {
      for to in topology.routers {
        cost = (costs.get((from, via)) else continue) + (costs.get((via, to)) else continue)
        costs[(from, to)] = min(costs.get((from, to)) else cost, cost)
      }
    }
  }

  costs
}

// Floats are exact enough here, since the costs are small. Sorting these ranks the candidates.
type Modeled = (Bool, F64, Int, Text)

fn model(wanted: Plan, costs: Map<(Router, Router), Int>, candidate: Group) -> Modeled {
  cut_off: Modeled = (true, 0.0, 0, candidate.name)
  var worst = 1.0, total = 0
  for index, set in wanted.receivers {
    for receiver in set.routers {
      reached = candidate.routers.filter_map(member => (try costs.get((receiver, member)), member))
      (last_leg, member) = reached.min() else return cut_off
      for source in wanted.sources[index].routers.filter(source => source != receiver) {
        cost = (costs.get((source, member)) else return cut_off) + last_leg
        worst = max(worst, F64(cost) / F64(costs.get((source, receiver)) else return cut_off))
        total += cost
      }
    }
  }

  (false, worst, total, candidate.name)
}

fn any_group(edit rng: random.Rng, name: Str, routers: [Router]) -> Group {
  chosen = List.filled_by(1 + rng.below(3), _ => routers[rng.below(routers.size)])
  group(name, Set.of(chosen).keys().sorted())
}

// Few routers and small costs make ties and islands common.
fn any_plan(seed: u32) -> Plan {
  var rng = random.new(seed), routers: List<Router> = [0, 3, 10, 11, 200, 7_000, 4_294_967_295]
  rng.shuffle(edit routers)
  links = List.filled_by(rng.below(16), _ => Link {
    from: routers[rng.below(7)],
    to: routers[rng.below(7)],
    cost: 1 + rng.below(4),
  })

  Plan {
    sources: ["tv", "web"].map(name => any_group(edit rng, name, routers)),
    receivers: ["tv", "web"].map(name => any_group(edit rng, name, routers)),
    candidates: ["d", "a", "E", "c", "b"].map(name => any_group(edit rng, name, routers)),
    topology: Topology { routers, links },
  }
}

test "the ranking matches a slow model" {
  for seed in 0..2_000 {
    wanted = any_plan(u32(seed))
    costs = all_costs(wanted.topology)
    expected = wanted.candidates.map(candidate => model(wanted, costs, candidate))
    found: List<Modeled> = rank(wanted).map(entry => match entry.score {
      :reachable(worst, total) =>
        (false, F64(worst.path_cost) / F64(worst.shortest_cost), total, entry.name)
      :unreachable(_) => (true, 0.0, 0, entry.name)
    })

    expect found == expected.sorted()
  }
}
