// Shortest-path costs between the routers of a topology.
part proofs/network

import graph
import ./paths { across, distance, has_path }
import ./plan { Link, Router, Topology }

// The cost of a path. 10,000 routers and the dearest links stay well under this, even there and
// back.
pub type Cost = Int where 0 <= it <= 1_000_000_000_000

// No shortest path costs more, since it passes each router at most once.
pub const max_distance = plan.max_routers * plan.max_link_cost

// `nodes` has each router's number in `links`, which counts from 0.
pub type Network {
  pub readonly topology: ProofOnly<Topology>,
  nodes: Map<Router, Size>,
  links: graph.Network,
  costs: List<u32>,
  ends: ProofOnly<List<(Int, Int)>>,
}
  // The graph has the topology's links, in both directions and at their costs, and no others.
  claim plan.has_link_ends(@topology)
  claim are_numbered(@topology.routers, @nodes)
  claim @links.graph.node_count == @topology.routers.size
  claim @links.edge_count == @topology.links.size
    and @costs.size == @topology.links.size
    and @ends.size == @topology.links.size
  claim every i, link in @topology.links {
    @costs[i] == link.cost
      and @nodes.get(link.from) == @ends[i].0
      and @nodes.get(link.to) == @ends[i].1
  }
  claim @links.has_only_edges(@ends, true)
  claim every i in 0..@ends.size {
    @links.has_numbered_edge(@ends[i].0, @ends[i].1, i)
      and @links.has_numbered_edge(@ends[i].1, @ends[i].0, i)
  }

spec fn are_numbered(routers: [Router], nodes: Map<Router, Size>) -> Bool {
  every router in routers {
    nodes.get(router) is some(node) and routers.get(node) == router
  }
}

pub fn Network.new(topology: Topology) -> Network {
  proved require plan.has_link_ends(topology) and topology.links.size <= plan.max_topology_lines
  claim never panics
  claim result.topology == topology

  var nodes = Map<Router, Size>()
  for node, router in topology.routers {
    invariant every i in 0..node {
      nodes.get(topology.routers[i]) is some(at) and topology.routers.get(at) == topology.routers[i]
    }

    nodes[router] = node
  }

  ends: List<(Int, Int)> =
    topology.links.map(link => (node_of(nodes, link.from), node_of(nodes, link.to)))
  links = graph.Network.undirected(topology.routers.size, ends) else panic("each end is a node")
  costs = topology.links.map(link => u32(link.cost))
  Network { topology: proof_only(topology), nodes, links, costs, ends: proof_only(ends) }
}

fn node_of(nodes: Map<Router, Size>, router: Router) -> Size {
  nodes.get(router) else panic("the router is in the topology")
}

// The shortest-path tree of one router.
pub type Tree {
  pub readonly root: Router,
  pub readonly network: read Network,
  paths: graph.ShortestPaths,
}
  // Together, these make each cost the shortest. proofs/network.stet shows why.
  claim @network.topology.routers.has(@root)
  claim found(@network, @paths, @root) == 0
  claim no_link_is_a_shortcut(@network, @paths)
  claim each_cost_ends_with_a_link(@network, @paths, @root)

pub fn Network.tree_from(self, root: Router) -> Tree {
  proved require @topology.routers.has(root)
  claim never panics
  claim result.root == root and result.network.topology == @topology

  // allow(slow-guard): it checks a list of one.
  shortest = @links.shortest_paths([node_of(@nodes, root)], @costs)
  proof last_edges_are_links(self, shortest, root)
  Tree { root, network: self, paths: shortest }
}

// Returns the cost between the root and `router`, in either direction, or none if there's no path.
pub fn Tree.cost(self, router: Router) -> Cost? {
  proved require @network.topology.routers.has(router)
  claim never panics
  claim result == distance(@network.topology.links, @root, router)
  claim if result is some(cost) { cost <= max_distance }

  proof found_is_distance(self, router)
  try @paths.cost(node_of(@network.nodes, router))
}
