// Helpers that build small plans for the tests, and compare their results with the model's.
import ./model { RankingLine }
import ./plan { Group, Link, LinkCost, Plan, Router, Topology }
import ./ranking { Score }

pub fn group(name: Str, routers: [Router]) -> Group { Group { name, routers: copy routers } }

// Routers 1 to 9, with these links.
pub fn topology_of(links: [(Router, Router, LinkCost)]) -> Topology {
  Topology {
    routers: [1, 2, 3, 4, 5, 6, 7, 8, 9],
    links: links.map(((from, to, cost)) => Link { from, to, cost }),
  }
}

// That topology, and one set called "tv".
pub fn plan_of(
  links: [(Router, Router, LinkCost)],
  sources: [Router],
  receivers: [Router],
  candidates: [Group] = [Group { name: "rp", routers: [1] }],
) -> Plan {
  Plan(topology_of(links), [group("tv", sources)], [group("tv", receivers)], copy candidates)
}

pub fn as_modeled(name: Str, score: Score) -> RankingLine {
  match score {
    :reachable(stretch, total_cost) => {
      worst = F64(stretch.path_cost) / F64(stretch.shortest_cost)
      RankingLine { is_cut_off: false, worst, total_cost, name, cut_off_pairs: 0 }
    }
    :unreachable(cut_off_pairs) => RankingLine {
      is_cut_off: true,
      worst: 0.0,
      total_cost: 0,
      name,
      cut_off_pairs,
    }
  }
}
