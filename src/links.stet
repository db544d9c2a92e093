// The links between fragments, and the groups that they connect.
import ./groups { Fragment, Group, Groups }
import ./paths { Neighbors, adds_link, are_connected, goes_both_ways, stays_in_groups }

pub type Links { pub readonly neighbors: Neighbors, pub readonly groups: Groups }
  // A link goes both ways, and never leaves a group.
  claim goes_both_ways(@neighbors) and stays_in_groups(@neighbors, @groups.group_of)
  // A path connects any two fragments of one group.
  claim every x, group in @groups.group_of {
    every y, other in @groups.group_of {
      if group == other { are_connected(@neighbors, x, y) }
    }
  }

// Returns fragments that have no links yet.
pub fn Links.new(fragment_count: Size) -> Links {
  claim result.neighbors.size == fragment_count
  claim every linked in result.neighbors { linked.is_empty() }

  neighbors: Neighbors = List.filled(fragment_count, Set())
  prove every x in 0..fragment_count { are_connected(neighbors, x, x) } by {
    paths.connected_to_itself(neighbors, x)
  }

  Links { neighbors, groups: Groups.new(fragment_count) }
}

pub fn Links.group_of(self, fragment: Fragment) -> Group { @groups.group_of[fragment] }

pub fn Links.has(self, a: Fragment, b: Fragment) -> Bool { @neighbors[a].has(b) }

// Links two fragments, and returns true if that merged two groups.
pub fn Links.join(edit self, a: Fragment, b: Fragment) -> Bool {
  require a < @neighbors.size, b < @neighbors.size
  claim result == ((old self).group_of(a) != (old self).group_of(b))
  claim @neighbors.size == old @neighbors.size and @groups.members.size == old @groups.members.size
  claim adds_link(old @neighbors, @neighbors, a, b)
  claim @group_of(a) == (old self).group_of(a) or @group_of(a) == (old self).group_of(b)
  claim every fragment, group in old @groups.group_of {
    is_joined = group == (old self).group_of(a) or group == (old self).group_of(b)
    @group_of(fragment) == if is_joined { @group_of(a) } else { group }
  }

  were_apart = @group_of(a) != @group_of(b)
  if were_apart { _ = @groups.merge(@group_of(a), @group_of(b)) }
  @neighbors[a].add(b)
  @neighbors[b].add(a)
  prove every x, group in @groups.group_of {
    every y, other in @groups.group_of {
      if group == other { are_connected(@neighbors, x, y) }
    }
  } by {
    paths.connected_with_link(old @neighbors, @neighbors, a, b, x, y)
  }

  were_apart
}

// Removes the link between two fragments, and returns true if that split their group.
pub fn Links.cut(edit self, a: Fragment, b: Fragment) -> Bool {
  require a < @neighbors.size, @has(a, b), a != b
  claim result == (@group_of(a) != @group_of(b))
  claim result == not are_connected(@neighbors, a, b)
  claim adds_link(@neighbors, old @neighbors, a, b) and not @has(a, b)
  claim @groups.members.size == old @groups.members.size + Int(result)
  claim if not result { @groups.group_of == old @groups.group_of }
  claim every fragment, group in old @groups.group_of {
    if group == (old self).group_of(a) {
      @group_of(fragment) == @group_of(a) or @group_of(fragment) == @group_of(b)
    } else {
      @group_of(fragment) == group
    }
  }

  claim every end in [a, b] {
    @group_of(end) == (old self).group_of(a) or @group_of(end) == old @groups.members.size
  }

  @neighbors[a].swap_remove(b)
  @neighbors[b].swap_remove(a)
  severed = severed_side(@neighbors, a, b)
  if take severed is some(side) {
    prove every fragment in side { @groups.group_of[fragment] == @groups.group_of[a] } by {
      paths.connected_in_one_group(@neighbors, @groups.group_of, a, fragment)
      paths.connected_in_one_group(@neighbors, @groups.group_of, b, fragment)
    }

    _ = @groups.split_off(@groups.group_of[a], side)
  }

  proof paths.connected_in_one_group(@neighbors, @groups.group_of, a, b)
  prove every x, group in @groups.group_of {
    every y, other in @groups.group_of {
      if group == other { are_connected(@neighbors, x, y) }
    }
  } by {
    paths.connected_without_link(@neighbors, old @neighbors, @groups.group_of, a, b, x, y)
  }

  @groups.group_of[a] != @groups.group_of[b]
}

// No link leaves these fragments, so no path does.
spec fn is_closed(neighbors: Neighbors, fragments: Set<Fragment>) -> Bool {
  every fragment in fragments {
    fragment < neighbors.size and every other in neighbors[fragment] { fragments.has(other) }
  }
}

// A breadth-first search. It has followed the links of the fragments in `order[..done]`.
type Search {
  start: Fragment,
  seen: Set<Fragment>,
  order: List<Fragment>,
  done: Size = 0,
  links_followed: Int = 0,
}

spec fn Search.sees_only_connected(self, neighbors: Neighbors) -> Bool {
  @seen.has(@start)
    and @done <= @order.size
    and (every fragment in @order { @seen.has(fragment) })
    and every fragment in @seen {
      @order.has(fragment)
        and fragment < neighbors.size
        and are_connected(neighbors, @start, fragment)
    }
}

spec fn Search.has_missed_nothing(self, neighbors: Neighbors) -> Bool {
  every at in 0..@done {
    every fragment in neighbors[@order[at]] { @seen.has(fragment) }
  }
}

fn Search.new(start: Fragment) -> Search { Search { start, seen: Set.of([start]), order: [start] } }

fn Search.is_finished(self) -> Bool { @done == @order.size }

fn Search.work_after_next_step(self, neighbors: Neighbors) -> Int {
  @links_followed + neighbors[@order[@done]].size
}

// Follows the next fragment's links, and returns false if one leads to what `other` has seen.
fn Search.step(edit self, neighbors: Neighbors, other: Search) -> Bool {
  proved require @sees_only_connected(neighbors),
    @has_missed_nothing(neighbors),
    @done < @order.size
  proved require goes_both_ways(neighbors)
  proved require other.sees_only_connected(neighbors), not @seen.has(other.start)
  claim @start == old @start and not @seen.has(other.start)
  claim @sees_only_connected(neighbors) and @has_missed_nothing(neighbors)
  claim result or are_connected(neighbors, @start, other.start)

  linked = neighbors[@order[@done]]
  for fragment in linked {
    invariant @sees_only_connected(neighbors)
      and @has_missed_nothing(neighbors)
      and not @seen.has(other.start)
    invariant every followed in linked { _rest.has(followed) or @seen.has(followed) }

    proof paths.link_connects(neighbors, @order[@done], fragment)
    proof paths.connected_through(neighbors, @start, @order[@done], fragment)
    proof paths.connected_both_ways(neighbors, other.start, fragment)

    // If the other search has been here too, the two paths make one from start to start.
    proof paths.connected_through(neighbors, @start, fragment, other.start)
    if other.seen.has(fragment) { return false }
    if @seen.add(fragment) { @order.push(fragment) }
  }

  @links_followed += linked.size
  @done += 1
  true
}

// Returns all that's connected to one of the two fragments, or none if a path connects them. It
// searches from both with equal effort, so cutting a twig off a huge cell only costs the twig.
fn severed_side(neighbors: Neighbors, a: Fragment, b: Fragment) -> Set<Fragment>? {
  proved require a < neighbors.size, b < neighbors.size, a != b, goes_both_ways(neighbors)
  claim if result is none { are_connected(neighbors, a, b) }
  claim if result is some(side) {
    is_closed(neighbors, side) and side.has(a) != side.has(b) and every fragment in side {
      are_connected(neighbors, a, fragment) or are_connected(neighbors, b, fragment)
    }
  }

  proof paths.connected_to_itself(neighbors, a)
  proof paths.connected_to_itself(neighbors, b)
  proof paths.connected_both_ways(neighbors, b, a)
  var from_a = Search.new(a), from_b = Search.new(b)
  loop {
    // Each search has missed nothing so far.
    invariant from_a.sees_only_connected(neighbors) and from_a.has_missed_nothing(neighbors)

    // So whichever finishes first has seen exactly what's connected to its start.
    invariant from_b.sees_only_connected(neighbors) and from_b.has_missed_nothing(neighbors)

    if from_a.is_finished() { return from_a.seen }
    if from_b.is_finished() { return from_b.seen }
    is_a_behind = from_a.work_after_next_step(neighbors) <= from_b.work_after_next_step(neighbors)
    still_apart = if is_a_behind {
      from_a.step(neighbors, from_b)
    } else {
      from_b.step(neighbors, from_a)
    }

    if not still_apart { return none }
  }
}
