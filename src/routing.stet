// How each receiver's traffic reaches it through one candidate, and how long a detour that is.
import ./network { Cost, Network, Tree }
import ./plan { Group, Name, Plan, Router }

// A path's cost through the rendezvous point over its shortest cost. It's kept as a fraction, so
// that no rounding can change a ranking, and it's never below one.
pub data Stretch { path_cost: Cost, shortest_cost: Cost } where 1 <= shortest_cost <= path_cost

pub const no_detour = Stretch { path_cost: 1, shortest_cost: 1 }

pub fn Stretch.is_below(self, other: Stretch) -> Bool {
  i128(@path_cost) * other.shortest_cost < i128(other.path_cost) * @shortest_cost
}

pub type ShownStretch = Decimal(4)

pub fn Stretch.rounded(self) -> ShownStretch {
  ShownStretch.from_ratio(@path_cost, @shortest_cost, :half_up) else panic("a stretch fits")
}

// A source and one of its receivers. `shortest_cost` is none if there's no path between them.
pub data Pair { set: Name, source: Router, receiver: Router, shortest_cost: Cost? }

// Returns the pairs in order of set, source and receiver.
pub fn pairs_of(network: Network, wanted: Plan) -> List<Pair> {
  var pairs = List<Pair>()
  for set in wanted.sources {
    receivers = plan.find(wanted.receivers, set.name) else panic("each set has receivers")
    for source in set.routers {
      tree = network.tree_from(source)
      for receiver in receivers.routers {
        pairs.push(Pair { set: set.name, source, receiver, shortest_cost: tree.cost(receiver) })
      }
    }
  }

  pairs
}

// What a candidate does for one pair. `member` is the one that the receiver uses.
pub type Route =
  | routed(member: Router, stretch: Stretch)
  | local(member: Router)  // The source's own router delivers the traffic, at no cost.
  | source_cut_off(member: Router)
  | receiver_cut_off

// Returns one route for each pair, in the same order.
pub fn routes_through(network: Network, candidate: Group, pairs: [Pair]) -> List<Route> {
  members = candidate.routers.map(member => network.tree_from(member))
  pairs.map(pair => route(members, pair))
}

fn route(members: [Tree], pair: Pair) -> Route {
  (index, to_receiver) = nearest(members, pair.receiver) else return :receiver_cut_off
  member = members[index]
  if pair.source == pair.receiver { return :local(member.root) }

  from_source = member.cost(pair.source) else return :source_cut_off(member.root)
  shortest_cost = pair.shortest_cost else panic("there's a path through the member")
  :routed(member.root, Stretch { path_cost: from_source + to_receiver, shortest_cost })
}

// Returns the position of the receiver's nearest member, and the cost to it. Equal costs go to the
// lower router number.
fn nearest(members: [Tree], receiver: Router) -> (Size, Cost)? {
  var best: (Size, Cost)? = none
  for index, member in members {
    cost = member.cost(receiver) else continue
    if best is some((at, least)) and (least, members[at].root) <= (cost, member.root) { continue }
    best = (index, cost)
  }

  best
}
