// What it means for links to connect two fragments. All of this is for claims, and none of it runs.
import ./groups { Fragment, Group }

// For each fragment, those that it's linked to.
pub type Neighbors = List<Set<Fragment>>

pub spec data Route { fragments: List<Int> }

pub spec fn is_linked(neighbors: Neighbors, a: Int, b: Int) -> Bool {
  0 <= a < neighbors.size and 0 <= b < neighbors.size and neighbors[a].has(b)
}

// The path begins at `a` and ends at `b`, and each of its steps follows a link.
pub spec fn is_path(neighbors: Neighbors, path: [Int], a: Int, b: Int) -> Bool {
  path.size > 0
    and path[0] == a
    and path[path.size - 1] == b
    and every at in 1..path.size { is_linked(neighbors, path[at - 1], path[at]) }
}

pub spec fn are_connected(neighbors: Neighbors, a: Int, b: Int) -> Bool {
  opaque
  any route: Route { is_path(neighbors, route.fragments, a, b) }
}

pub spec fn goes_both_ways(neighbors: Neighbors) -> Bool {
  every fragment, linked in neighbors {
    every other in linked { other < neighbors.size and neighbors[other].has(fragment) }
  }
}

pub spec fn stays_in_groups(neighbors: Neighbors, group_of: [Group]) -> Bool {
  neighbors.size == group_of.size and every fragment, linked in neighbors {
    every other in linked {
      other < neighbors.size and group_of[other] == group_of[fragment]
    }
  }
}

pub spec fn is_pair(x: Int, y: Int, a: Int, b: Int) -> Bool {
  (x == a and y == b) or (x == b and y == a)
}

// `larger` has all of `smaller`'s links and the one between `a` and `b`, and no others.
pub spec fn adds_link(smaller: Neighbors, larger: Neighbors, a: Int, b: Int) -> Bool {
  smaller.size == larger.size and every x, linked in smaller {
    every y: Fragment { larger[x].has(y) == (linked.has(y) or is_pair(x, y, a, b)) }
  }
}

proof fn path_connects(neighbors: Neighbors, route: Route, a: Int, b: Int) {
  require is_path(neighbors, route.fragments, a, b)
  claim are_connected(neighbors, a, b)
}

pub proof fn connected_to_itself(neighbors: Neighbors, a: Int) {
  claim are_connected(neighbors, a, a)

  path_connects(neighbors, Route { fragments: [a] }, a, a)
}

pub proof fn link_connects(neighbors: Neighbors, a: Int, b: Int) {
  require is_linked(neighbors, a, b)
  claim are_connected(neighbors, a, b)

  path_connects(neighbors, Route { fragments: [a, b] }, a, b)
}

pub proof fn connected_through(neighbors: Neighbors, a: Int, via: Int, b: Int) {
  claim if are_connected(neighbors, a, via) and are_connected(neighbors, via, b) {
    are_connected(neighbors, a, b)
  }

  prove every first: Route {
    every second: Route {
      if is_path(neighbors, first.fragments, a, via)
          and is_path(neighbors, second.fragments, via, b) {
        are_connected(neighbors, a, b)
      }
    }
  } by {
    path_connects(neighbors, Route { fragments: first.fragments + second.fragments[1..] }, a, b)
  }
}

pub proof fn connected_both_ways(neighbors: Neighbors, a: Int, b: Int) {
  require goes_both_ways(neighbors)
  claim if are_connected(neighbors, a, b) { are_connected(neighbors, b, a) }

  prove every route: Route {
    if is_path(neighbors, route.fragments, a, b) { are_connected(neighbors, b, a) }
  } by {
    path_connects(neighbors, Route { fragments: route.fragments.reversed() }, b, a)
  }
}

pub proof fn connected_in_one_group(
  neighbors: Neighbors,
  group_of: [Group],
  a: Fragment,
  b: Fragment,
) {
  require stays_in_groups(neighbors, group_of), a < neighbors.size, b < neighbors.size
  claim if are_connected(neighbors, a, b) { group_of[a] == group_of[b] }

  prove every route: Route {
    if is_path(neighbors, route.fragments, a, b) { group_of[a] == group_of[b] }
  } by {
    path_stays_in_one_group(neighbors, group_of, route.fragments, a, b)
  }
}

proof fn path_stays_in_one_group(
  neighbors: Neighbors,
  group_of: [Group],
  path: [Int],
  a: Int,
  b: Int,
) {
  require stays_in_groups(neighbors, group_of), is_path(neighbors, path, a, b)
  require 0 <= a < neighbors.size, 0 <= b < neighbors.size
  claim group_of[a] == group_of[b]

  if path.size > 1 {
    path_stays_in_one_group(neighbors, group_of, path[..path.size - 1], a, path[path.size - 2])
  }
}

// `x` and `y` are connected, or would be if `a` and `b` were linked.
pub spec fn would_connect(neighbors: Neighbors, a: Int, b: Int, x: Int, y: Int) -> Bool {
  are_connected(neighbors, x, y)
    or (are_connected(neighbors, x, a) and are_connected(neighbors, b, y))
    or (are_connected(neighbors, x, b) and are_connected(neighbors, a, y))
}

// What one link does to the paths. It's a join one way round, and a cut the other.
pub proof fn connected_with_link(
  smaller: Neighbors,
  larger: Neighbors,
  a: Fragment,
  b: Fragment,
  x: Int,
  y: Int,
) {
  require adds_link(smaller, larger, a, b), a < smaller.size, b < smaller.size
  claim are_connected(larger, x, y) == would_connect(smaller, a, b, x, y)

  prove every route: Route {
    if is_path(larger, route.fragments, x, y) { would_connect(smaller, a, b, x, y) }
  } by {
    path_without_link(smaller, larger, a, b, route.fragments, x, y)
  }

  still_connected(smaller, larger, a, b, x, y)
  still_connected(smaller, larger, a, b, x, a)
  still_connected(smaller, larger, a, b, x, b)
  still_connected(smaller, larger, a, b, a, y)
  still_connected(smaller, larger, a, b, b, y)
  link_connects(larger, a, b)
  link_connects(larger, b, a)

  // A path may cross the link in either direction.
  connected_through(larger, x, a, b)
  connected_through(larger, x, b, y)
  connected_through(larger, x, b, a)
  connected_through(larger, x, a, y)
}

// After a cut, a path that used the link has another way round, or else its ends are now apart.
pub proof fn connected_without_link(
  smaller: Neighbors,
  larger: Neighbors,
  group_of: [Group],
  a: Fragment,
  b: Fragment,
  x: Fragment,
  y: Fragment,
) {
  require adds_link(smaller, larger, a, b),
    goes_both_ways(smaller),
    stays_in_groups(smaller, group_of)
  require a < smaller.size, b < smaller.size, x < smaller.size, y < smaller.size
  require group_of[a] != group_of[b] or are_connected(smaller, a, b)
  claim if are_connected(larger, x, y) and group_of[x] == group_of[y] {
    are_connected(smaller, x, y)
  }

  connected_with_link(smaller, larger, a, b, x, y)
  if group_of[a] == group_of[b] {
    // The path from a to b stands in for the link, in either direction.
    connected_both_ways(smaller, a, b)
    connected_through(smaller, x, a, b)
    connected_through(smaller, x, b, y)
    connected_through(smaller, x, b, a)
    connected_through(smaller, x, a, y)
  } else {
    // A path across the link would have its ends in two groups.
    connected_in_one_group(smaller, group_of, x, a)
    connected_in_one_group(smaller, group_of, x, b)
    connected_in_one_group(smaller, group_of, a, y)
    connected_in_one_group(smaller, group_of, b, y)
  }
}

proof fn still_connected(smaller: Neighbors, larger: Neighbors, a: Int, b: Int, x: Int, y: Int) {
  require adds_link(smaller, larger, a, b)
  claim if are_connected(smaller, x, y) { are_connected(larger, x, y) }

  prove every route: Route {
    if is_path(smaller, route.fragments, x, y) { are_connected(larger, x, y) }
  } by {
    path_connects(larger, route, x, y)
  }
}

proof fn path_without_link(
  smaller: Neighbors,
  larger: Neighbors,
  a: Int,
  b: Int,
  path: [Int],
  x: Int,
  y: Int,
) {
  require adds_link(smaller, larger, a, b), is_path(larger, path, x, y)
  claim would_connect(smaller, a, b, x, y)

  connected_to_itself(smaller, y)
  if path.size > 1 {
    spec before = path[path.size - 2]
    path_without_link(smaller, larger, a, b, path[..path.size - 1], x, before)
    if is_linked(smaller, before, y) {
      // The last step extends whichever path reached the fragment before it.
      link_connects(smaller, before, y)
      connected_through(smaller, x, before, y)
      connected_through(smaller, a, before, y)
      connected_through(smaller, b, before, y)
    }
  }
}
