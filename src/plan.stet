// What a team asks about: its topology, its multicast traffic, and where it could put the
// rendezvous point.

// These limits keep the largest study to seconds.
pub const max_routers = 10_000
pub const max_topology_lines = 50_000
pub const max_source_lines = 1_000
pub const max_receiver_lines = 100_000
pub const max_candidate_lines = 2_000
pub const max_members = 100    // of one anycast set
pub const max_pairs = 100_000  // of a source and one of its receivers

// A router's number, as the team gave it.
pub type Router = u32

// The highest cost is IS-IS's largest wide metric. No link is free, as in OSPF.
pub type LinkCost = Int where 1 <= it <= 16_777_215

// A link costs the same in both directions.
pub data Link { from: Router, to: Router, cost: LinkCost }

// `routers` has both ends of every link, and any router that has no links.
pub data Topology { routers: List<Router>, links: List<Link> } where routers.size <= max_routers

pub type Name = Text where 1 <= it.size <= 100, "must be 1 to 100 bytes"

// Routers that share a name: a set's sources, a set's receivers, or a candidate's members. None is
// listed twice, so none is counted twice.
pub data Group { name: Name, routers: List<Router> }
  where routers.size >= 1 and every i in 1..routers.size { routers[i - 1] < routers[i] }

// Each of the sources sends to every one of the receivers that have the same name.
pub data Plan {
  topology: Topology,
  sources: List<Group>,
  receivers: List<Group>,
  candidates: List<Group>,
}

pub fn find(groups: [Group], name: Str) -> read Group? {
  groups.first_where(group => group.name == name)
}
