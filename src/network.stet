// Shortest-path costs between the routers of a topology.
import graph
import ./plan { Router, Topology }

// The cost of a path. 10,000 routers and the dearest links stay well under this, even there and
// back.
pub type Cost = Int where 0 <= it <= 1_000_000_000_000

// `nodes` has each router's number in `links`, which counts from 0.
pub type Network { nodes: Map<Router, Size>, links: graph.Network, costs: List<u32> }

pub fn Network.new(topology: Topology) -> Network {
  var nodes = Map<Router, Size>()
  for node, router in topology.routers { nodes[router] = node }

  ends: List<(Int, Int)> =
    topology.links.map(link => (node_of(nodes, link.from), node_of(nodes, link.to)))
  links = graph.Network.undirected(topology.routers.size, ends) else panic("each end is a node")
  Network { nodes, links, costs: topology.links.map(link => u32(link.cost)) }
}

fn node_of(nodes: Map<Router, Size>, router: Router) -> Size {
  nodes.get(router) else panic("the router is in the topology")
}

// The shortest-path tree of one router.
pub type Tree { pub readonly root: Router, network: read Network, paths: graph.ShortestPaths }

pub fn Network.tree_from(self, root: Router) -> Tree {
  // allow(slow-guard): it checks a list of one.
  Tree { root, network: self, paths: @links.shortest_paths([node_of(@nodes, root)], @costs) }
}

// Returns the cost between the root and `router`, in either direction, or none if there's no path.
pub fn Tree.cost(self, router: Router) -> Cost? { try @paths.cost(node_of(@network.nodes, router)) }
