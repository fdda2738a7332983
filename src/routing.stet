// How each receiver's traffic reaches it through one candidate, and how long a detour that is.
import ./network { Cost, Network, Tree, max_distance }
import ./paths { distance }
import ./plan { Group, Link, Name, Plan, Router, Topology }

// A path's cost through the rendezvous point over its shortest cost. It's kept as a fraction, so
// that no rounding can change a ranking, and it's never below one.
pub data Stretch { path_cost: Cost, shortest_cost: Cost } where 1 <= shortest_cost <= path_cost

pub const no_detour = Stretch { path_cost: 1, shortest_cost: 1 }

// Whether one fraction is less than the other.
pub spec fn is_less(a: Stretch, b: Stretch) -> Bool {
  a.path_cost * b.shortest_cost < b.path_cost * a.shortest_cost
}

pub fn Stretch.is_below(self, other: Stretch) -> Bool {
  claim result == is_less(self, other)

  i128(@path_cost) * other.shortest_cost < i128(other.path_cost) * @shortest_cost
}

pub type ShownStretch = Decimal(4)

// Rounds to the nearest, with a half going up.
pub fn Stretch.rounded(self) -> ShownStretch {
  claim never panics
  claim result.units >= 10_000
  claim -@shortest_cost
    < 2 * (result.units * @shortest_cost - 10_000 * @path_cost)
    <= @shortest_cost

  ShownStretch.from_ratio(@path_cost, @shortest_cost, :half_up) else panic("a stretch fits")
}

// A source and one of its receivers. `shortest_cost` is none if there's no path between them.
pub data Pair { set: Name, source: Router, receiver: Router, shortest_cost: Cost? }

spec fn is_measured(pair: Pair, topology: Topology) -> Bool {
  topology.routers.has(pair.source)
    and topology.routers.has(pair.receiver)
    and pair.shortest_cost == distance(topology.links, pair.source, pair.receiver)
}

pub spec fn are_measured(pairs: [Pair], topology: Topology) -> Bool {
  every pair in pairs { is_measured(pair, topology) }
}

spec fn is_listed(groups: [Group], set: Name, router: Router) -> Bool {
  any group in groups { group.name == set and group.routers.has(router) }
}

// Each set, source and receiver that's wanted has exactly one pair, and no other has any.
spec fn has_each_once(pairs: [Pair], is_wanted: fn(Name, Router, Router) -> Bool) -> Bool {
  every set: Name {
    every source: Router {
      every receiver: Router {
        pairs.count(pair => pair.set == set and pair.source == source and pair.receiver == receiver)
          == if is_wanted(set, source, receiver) { 1 } else { 0 }
      }
    }
  }
}

// Each source of a set is paired once with each receiver of that set, and with no other.
pub spec fn has_each_pair(pairs: [Pair], wanted: Plan) -> Bool {
  has_each_once(pairs, (set, source, receiver) => {
    is_listed(wanted.sources, set, source) and is_listed(wanted.receivers, set, receiver)
  })
}

pub spec fn are_pairs_of(pairs: [Pair], wanted: Plan) -> Bool {
  are_measured(pairs, wanted.topology) and has_each_pair(pairs, wanted)
}

pub proof fn no_receiver_is_left_out(pairs: [Pair], wanted: Plan) {
  require are_pairs_of(pairs, wanted)
  claim every set in wanted.receivers {
    every receiver in set.routers { pairs.any(pair => pair.receiver == receiver) }
  } by {
    if wanted.sources.first_where(group => group.name == set.name) is some(sources) {
      prove is_listed(wanted.sources, set.name, sources.routers[0])
      prove is_listed(wanted.receivers, set.name, receiver)
    }
  }
}

// Returns the pairs in order of set, source and receiver. The network may lack some of the plan's
// links.
pub fn pairs_of(network: Network, wanted: Plan) -> List<Pair> {
  proved require network.topology.routers == wanted.topology.routers
  claim never panics
  claim are_measured(result, network.topology) and has_each_pair(result, wanted)

  proof plan.every_plan_is_consistent(wanted)
  var pairs = List<Pair>()
  for index, sources in wanted.sources {
    invariant has_each_once(pairs, (set, source, receiver) => {
      is_listed(wanted.sources[..index], set, source) and is_listed(wanted.receivers, set, receiver)
    })

    receivers = wanted.receivers_of(sources)
    pairs.append(pairs_between(network, sources, receivers))
  }

  pairs
}

fn pairs_between(network: Network, sources: Group, receivers: Group) -> List<Pair> {
  proved require plan.is_inside(sources, network.topology)
  proved require plan.is_inside(receivers, network.topology)
  claim are_measured(result, network.topology)
  claim has_each_once(result, (set, source, receiver) => {
    set == sources.name and sources.routers.has(source) and receivers.routers.has(receiver)
  })

  proof plan.no_router_is_repeated(sources)
  var pairs = List<Pair>()
  for index, root in sources.routers {
    invariant are_measured(pairs, network.topology)
    invariant has_each_once(pairs, (set, source, receiver) => {
      set == sources.name
        and sources.routers[..index].has(source)
        and receivers.routers.has(receiver)
    })

    prove not sources.routers[..index].has(root)
    pairs.append(pairs_from(network.tree_from(root), sources.name, receivers))
  }

  pairs
}

fn pairs_from(tree: Tree, name: Name, receivers: Group) -> List<Pair> {
  proved require plan.is_inside(receivers, tree.network.topology)
  claim are_measured(result, tree.network.topology)
  claim has_each_once(result, (set, source, receiver) => {
    set == name and source == tree.root and receivers.routers.has(receiver)
  })

  proof plan.no_router_is_repeated(receivers)
  receivers.routers.map(receiver => Pair {
    set: name,
    source: tree.root,
    receiver,
    shortest_cost: tree.cost(receiver),
  })
}

// What a candidate does for one pair. `member` is the one that the receiver uses.
pub type Route =
  | routed(member: Router, stretch: Stretch)
  | local(member: Router)  // The source's own router delivers the traffic, at no cost.
  | source_cut_off(member: Router)
  | receiver_cut_off

// The receiver reaches `member`, and no other is closer, or as close with a lower number.
pub spec fn is_nearest(links: [Link], member: Router, members: [Router], receiver: Router) -> Bool {
  members.has(member)
    and distance(links, member, receiver) is some(cost)
    and every other in members {
      if distance(links, other, receiver) is some(other_cost) {
        cost < other_cost or (cost == other_cost and member <= other)
      }
    }
}

// The spec's rule for one pair. Only one route fits it.
pub spec fn is_route(route: Route, links: [Link], members: [Router], pair: Pair) -> Bool {
  match route {
    :routed(used, stretch) => pair.source != pair.receiver
      and is_nearest(links, used, members, pair.receiver)
      and distance(links, pair.source, used) is some(first_leg)
      and distance(links, used, pair.receiver) is some(last_leg)
      and stretch.path_cost == first_leg + last_leg
      and distance(links, pair.source, pair.receiver) == stretch.shortest_cost
    :local(used) => pair.source == pair.receiver and is_nearest(links, used, members, pair.receiver)
    :source_cut_off(used) =>
      is_nearest(links, used, members, pair.receiver) and distance(links, pair.source, used) is none
    :receiver_cut_off => every member in members { distance(links, member, pair.receiver) is none }
  }
}

pub spec fn are_routes(routes: [Route], links: [Link], members: [Router], pairs: [Pair]) -> Bool {
  routes.size == pairs.size and every i, pair in pairs { is_route(routes[i], links, members, pair) }
}

// Returns one route for each pair, in the same order.
pub fn routes_through(network: Network, members: [Router], pairs: [Pair]) -> List<Route> {
  proved require every member in members { network.topology.routers.has(member) }
  proved require are_measured(pairs, network.topology)
  claim never panics
  claim are_routes(result, network.topology.links, members, pairs)

  trees = members.map(member => network.tree_from(member))
  prove roots(trees) == members
  pairs.map(pair => route(network.topology, trees, pair))
}

// Returns all of a plan's pairs, and the route that one of its candidates gives each.
pub fn pairs_and_routes(wanted: Plan, candidate: Group) -> (List<Pair>, List<Route>) {
  proved require wanted.candidates.has(candidate)
  claim never panics
  claim are_pairs_of(result.0, wanted)
  claim are_routes(result.1, wanted.topology.links, candidate.routers, result.0)

  network = Network(wanted.topology)
  pairs = pairs_of(network, wanted)
  routes = routes_through(network, candidate.routers, pairs)
  (pairs, routes)
}

spec fn roots(trees: [Tree]) -> [Router] { trees.map(tree => tree.root) }

fn route(topology: ProofOnly<Topology>, members: [Tree], pair: Pair) -> Route {
  proved require every member in members { member.network.topology == topology }
  proved require is_measured(pair, topology)
  claim is_route(result, topology.links, roots(members), pair)

  // So the test that a Stretch is never below one always passes.
  claim never panics

  (index, to_receiver) = nearest(topology, members, pair.receiver) else return :receiver_cut_off
  member = members[index]
  if pair.source == pair.receiver { return :local(member.root) }

  proof paths.distance_is_symmetric(topology.links, pair.source, member.root)
  proof paths.detour_is_no_shorter(topology.links, pair.source, member.root, pair.receiver)
  from_source = member.cost(pair.source) else return :source_cut_off(member.root)
  shortest_cost = pair.shortest_cost else panic("there's a path through the member")
  :routed(member.root, Stretch { path_cost: from_source + to_receiver, shortest_cost })
}

// Returns the position of the receiver's nearest member, and the cost to it. Equal costs go to the
// lower router number.
fn nearest(topology: ProofOnly<Topology>, members: [Tree], receiver: Router) -> (Size, Cost)? {
  proved require every member in members { member.network.topology == topology }
  proved require topology.routers.has(receiver)
  claim never panics
  claim if result is some((at, cost)) {
    at < members.size
      and distance(topology.links, members[at].root, receiver) == cost
      and cost <= max_distance
      and is_nearest(topology.links, members[at].root, roots(members), receiver)
  } else {
    every member in members { distance(topology.links, member.root, receiver) is none }
  }

  var best: (Size, Cost)? = none
  for index, member in members {
    invariant if best is some((at, least)) {
      at < index
        and distance(topology.links, members[at].root, receiver) == least
        and least <= max_distance
        and is_nearest(topology.links, members[at].root, roots(members[..index]), receiver)
    } else {
      every seen in members[..index] { distance(topology.links, seen.root, receiver) is none }
    }

    cost = member.cost(receiver) else continue
    if best is some((at, least)) and (least, members[at].root) <= (cost, member.root) { continue }
    best = (index, cost)
  }

  best
}
