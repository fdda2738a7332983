// How each receiver's traffic reaches it through one candidate, and how long a detour that is.
import ./network { Cost, Network, Tree }
import ./plan { Group, Name, Plan, Router }

// A path's cost through the rendezvous point over its shortest cost. It's kept as a fraction, so
// that no rounding can change a ranking, and it's never below one.
pub data Stretch { path_cost: Cost, shortest_cost: Cost } where 1 <= shortest_cost <= path_cost

pub const no_detour = Stretch { path_cost: 1, shortest_cost: 1 }

// Whether one fraction is less than the other.
pub spec fn is_less(a: Stretch, b: Stretch) -> Bool {
  a.path_cost * b.shortest_cost < b.path_cost * a.shortest_cost
}

pub fn Stretch.is_below(self, other: Stretch) -> Bool {
  claim result == is_less(self, other)

  i128(@path_cost) * other.shortest_cost < i128(other.path_cost) * @shortest_cost
}

pub type ShownStretch = Decimal(4)

pub fn Stretch.rounded(self) -> ShownStretch {
  ShownStretch.from_ratio(@path_cost, @shortest_cost, :half_up) else panic("a stretch fits")
}

// A source and one of its receivers. `shortest_cost` is none if there's no path between them.
pub data Pair { set: Name, source: Router, receiver: Router, shortest_cost: Cost? }

// Returns the pairs in order of set, source and receiver.
pub fn pairs_of(network: Network, wanted: Plan) -> List<Pair> {
  var pairs = List<Pair>()
  for set in wanted.sources {
    receivers = wanted.receivers_of(set)
    for source in set.routers {
      tree = network.tree_from(source)
      for receiver in receivers {
        pairs.push(Pair { set: set.name, source, receiver, shortest_cost: tree.cost(receiver) })
      }
    }
  }

  pairs
}

// What a candidate does for one pair. `member` is the one that the receiver uses.
pub type Route =
  | routed(member: Router, stretch: Stretch)
  | local(member: Router)  // The source's own router delivers the traffic, at no cost.
  | source_cut_off(member: Router)
  | receiver_cut_off

// Returns one route for each pair, in the same order.
pub fn routes_through(network: Network, candidate: Group, pairs: [Pair]) -> List<Route> {
  claim result.size == pairs.size

  members = candidate.routers.map(member => network.tree_from(member))
  pairs.map(pair => route(members, pair))
}

// The receiver reaches `member`, and no other is closer, or as close with a lower number.
spec fn is_nearest(member: Tree, members: [Tree], receiver: Router) -> Bool {
  member.cost(receiver) is some(cost) and every other in members {
    if other.cost(receiver) is some(other_cost) {
      cost < other_cost or (cost == other_cost and member.root <= other.root)
    }
  }
}

fn route(members: [Tree], pair: Pair) -> Route {
  claim (result is :receiver_cut_off) == members.all(member => member.cost(pair.receiver) is none)
  claim match result {
    :routed(used, stretch) => any member in members {
      member.root == used
        and is_nearest(member, members, pair.receiver)
        and member.cost(pair.source) is some(first_leg)
        and member.cost(pair.receiver) is some(last_leg)
        and stretch.path_cost == first_leg + last_leg
        and pair.shortest_cost == stretch.shortest_cost
    }
    :local(used) => pair.source == pair.receiver and any member in members {
      member.root == used and is_nearest(member, members, pair.receiver)
    }
    :source_cut_off(used) => any member in members {
      member.root == used
        and is_nearest(member, members, pair.receiver)
        and member.cost(pair.source) is none
    }
    :receiver_cut_off => true
  }

  (index, to_receiver) = nearest(members, pair.receiver) else return :receiver_cut_off
  member = members[index]
  if pair.source == pair.receiver { return :local(member.root) }

  from_source = member.cost(pair.source) else return :source_cut_off(member.root)
  shortest_cost = pair.shortest_cost else panic("there's a path through the member")
  :routed(member.root, Stretch { path_cost: from_source + to_receiver, shortest_cost })
}

// Returns the position of the receiver's nearest member, and the cost to it. Equal costs go to the
// lower router number.
fn nearest(members: [Tree], receiver: Router) -> (Size, Cost)? {
  claim (result is none) == members.all(member => member.cost(receiver) is none)
  claim if result is some((at, cost)) {
    at < members.size
      and members[at].cost(receiver) == cost
      and is_nearest(members[at], members, receiver)
  }

  var best: (Size, Cost)? = none
  for index, member in members {
    invariant (best is none) == members[..index].all(seen => seen.cost(receiver) is none)
    invariant if best is some((at, least)) {
      at < index
        and members[at].cost(receiver) == least
        and is_nearest(members[at], members[..index], receiver)
    }

    cost = member.cost(receiver) else continue
    if best is some((at, least)) and (least, members[at].root) <= (cost, member.root) { continue }
    best = (index, cost)
  }

  best
}
