// Shows that the graph library's costs are the distances that paths.stet defines. The library
// claims two facts about each edge, and these lemmas go from those to whole paths.
part of network

// The cost that a search has for a router.
spec fn found(network: Network, search: graph.ShortestPaths, router: Router) -> Int? {
  node = try network.nodes.get(router)
  if search.has_path(node) { search.cost_spec(node) } else { none }
}

spec fn is_no_shortcut(
  network: Network,
  search: graph.ShortestPaths,
  from: Router,
  to: Router,
  cost: Int,
) -> Bool {
  if found(network, search, from) is some(before) and before <= max_distance {
    found(network, search, to) is some(after) and after <= before + cost
  } else {
    true
  }
}

spec fn no_link_is_a_shortcut(network: Network, search: graph.ShortestPaths) -> Bool {
  every link in network.topology.links {
    is_no_shortcut(network, search, link.from, link.to, link.cost)
      and is_no_shortcut(network, search, link.to, link.from, link.cost)
  }
}

spec fn is_last_link(
  network: Network,
  search: graph.ShortestPaths,
  link: Link,
  router: Router,
) -> Bool {
  across(link, router) is some(previous)
    and found(network, search, previous) is some(before)
    and found(network, search, router) == before + link.cost
}

spec fn each_cost_ends_with_a_link(
  network: Network,
  search: graph.ShortestPaths,
  root: Router,
) -> Bool {
  every router in network.topology.routers {
    router == root
      or found(network, search, router) is none
      or any link in network.topology.links { is_last_link(network, search, link, router) }
  }
}

proof fn last_edges_are_links(network: Network, search: graph.ShortestPaths, root: Router) {
  require network.topology.routers.has(root)
  require every node in 0..network.links.graph.node_count {
    not search.has_path(node)
      or network.nodes.get(root) == node
      or network.links.has_valid_last_edge(search, node, network.costs)
  }

  claim each_cost_ends_with_a_link(network, search, root)
}

proof fn no_path_is_cheaper(tree: Tree, router: Router, cost: Int) {
  require has_path(tree.network.topology.links, tree.root, router, cost)
  claim found(tree.network, tree.paths, router) is some(least) and least <= cost
  decreases max(cost, 0)

  spec links = tree.network.topology.links
  if cost > 0 {
    prove every link in links {
      if across(link, router) is some(previous)
          and has_path(links, tree.root, previous, cost - link.cost) {
        found(tree.network, tree.paths, router) is some(least) and least <= cost
      }
    } by {
      if across(link, router) is some(end) {
        no_path_is_cheaper(tree, end, cost - link.cost)
        if found(tree.network, tree.paths, end) is some(before) {
          found_has_a_path(tree, end, before)
        }
      }
    }
  }
}

spec fn count_cheaper(tree: Tree, cost: Int) -> Int {
  tree.network.topology.routers.count(
    router => found(tree.network, tree.paths, router) is some(other) and other < cost
  )
}

// Each step back along the last link leaves fewer cheaper routers, so the steps end at the root.
proof fn found_has_a_path(tree: Tree, router: Router, cost: Int) {
  require tree.network.topology.routers.has(router), found(tree.network, tree.paths, router) == cost
  claim has_path(tree.network.topology.links, tree.root, router, cost)
  claim 0 <= cost <= count_cheaper(tree, cost) * plan.max_link_cost
  decreases count_cheaper(tree, cost)

  spec links = tree.network.topology.links
  if router != tree.root
      and links.first_where(link => is_last_link(tree.network, tree.paths, link, router))
        is some(last)
      and across(last, router) is some(previous) {
    prove count_cheaper(tree, cost - last.cost) < count_cheaper(tree, cost)
    found_has_a_path(tree, previous, cost - last.cost)
  }
}

proof fn found_is_distance(tree: Tree, router: Router) {
  require tree.network.topology.routers.has(router)
  claim found(tree.network, tree.paths, router)
    == distance(tree.network.topology.links, tree.root, router)
  claim if found(tree.network, tree.paths, router) is some(cost) { 0 <= cost <= max_distance }

  if found(tree.network, tree.paths, router) is some(cost) { found_has_a_path(tree, router, cost) }
  if distance(tree.network.topology.links, tree.root, router) is some(cost) {
    no_path_is_cheaper(tree, router, cost)
  }
}
