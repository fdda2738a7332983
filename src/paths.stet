// What a path and a shortest-path cost are, for claims. None of this runs.
import ./plan { Link, Router }

// Returns the other end of a link that has `router` at one end.
pub spec fn across(link: Link, router: Router) -> Router? {
  if link.from == router { link.to } else if link.to == router { link.from } else { none }
}

// Whether some chain of links between two routers costs exactly this much.
pub spec fn has_path(links: [Link], from: Router, to: Router, cost: Int) -> Bool {
  decreases max(cost, 0)

  if cost <= 0 { return cost == 0 and from == to }
  any link in links {
    across(link, to) is some(previous) and has_path(links, from, previous, cost - link.cost)
  }
}

// The cost of the cheapest path, or none if there's no path.
pub spec fn distance(links: [Link], from: Router, to: Router) -> Int? {
  opaque

  claim if result is some(least) {
    0 <= least < Int.max_value() and has_path(links, from, to, least)
  }

  claim every cost in 0..(result else Int.max_value()) { not has_path(links, from, to, cost) }

  range_list(0, Int.max_value()).find_where(cost => has_path(links, from, to, cost))
}

proof fn paths_join(links: [Link], a: Router, b: Router, c: Router, first: Int, second: Int) {
  require has_path(links, a, b, first), has_path(links, b, c, second)
  claim has_path(links, a, c, first + second)
  decreases max(second, 0)

  if second > 0 {
    prove every link in links {
      if across(link, c) is some(previous) and has_path(links, b, previous, second - link.cost) {
        has_path(links, a, previous, first + second - link.cost)
      }
    } by {
      if across(link, c) is some(end) { paths_join(links, a, b, end, first, second - link.cost) }
    }
  }
}

proof fn path_reverses(links: [Link], from: Router, to: Router, cost: Int) {
  require has_path(links, from, to, cost)
  claim has_path(links, to, from, cost)
  decreases max(cost, 0)

  if cost > 0 {
    prove every link in links {
      if across(link, to) is some(previous) and has_path(links, from, previous, cost - link.cost) {
        has_path(links, to, from, cost)
      }
    } by {
      if across(link, to) is some(end) {
        path_reverses(links, from, end, cost - link.cost)
        paths_join(links, to, end, from, link.cost, cost - link.cost)
      }
    }
  }
}

pub proof fn distance_is_symmetric(links: [Link], a: Router, b: Router) {
  claim distance(links, a, b) == distance(links, b, a)

  // The cheapest path each way is also a path the other way.
  if distance(links, a, b) is some(cost) { path_reverses(links, a, b, cost) }
  if distance(links, b, a) is some(cost) { path_reverses(links, b, a, cost) }
}

// Going by way of another router is never cheaper, so no stretch is below one.
pub proof fn detour_is_no_shorter(links: [Link], from: Router, via: Router, to: Router) {
  claim if distance(links, from, via) is some(first)
      and distance(links, via, to) is some(second)
      and first + second < Int.max_value() {
    distance(links, from, to) is some(direct) and direct <= first + second
  }

  if distance(links, from, via) is some(first) and distance(links, via, to) is some(second) {
    paths_join(links, from, via, to, first, second)
  }
}
