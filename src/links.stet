// The links between fragments, and the groups that they connect.
import ./groups { Fragment, Group, Groups }

pub type Links { pub readonly neighbors: List<Set<Fragment>>, pub readonly groups: Groups }
  claim @neighbors.size == @groups.group_of.size
  // A link goes both ways, and never leaves a group.
  claim every fragment, linked in @neighbors {
    every other in linked {
      other < @neighbors.size
        and @neighbors[other].has(fragment)
        and @groups.group_of[other] == @groups.group_of[fragment]
    }
  }

// No path connects two fragments that are in different groups.
pub proof fn paths_stay_in_one_group(links: Links, path: [Fragment]) {
  require path.size > 0, every fragment in path { fragment < links.neighbors.size }
  require every at in 1..path.size { links.neighbors[path[at - 1]].has(path[at]) }
  claim links.group_of(path[0]) == links.group_of(path[path.size - 1])

  if path.size > 1 { paths_stay_in_one_group(links, path[..path.size - 1]) }
}

// Returns fragments that have no links yet.
pub fn Links.new(fragment_count: Size) -> Links {
  claim result.neighbors.size == fragment_count

  Links { neighbors: List.filled(fragment_count, Set()), groups: Groups.new(fragment_count) }
}

pub fn Links.group_of(self, fragment: Fragment) -> Group { @groups.group_of[fragment] }

pub fn Links.has(self, a: Fragment, b: Fragment) -> Bool { @neighbors[a].has(b) }

spec fn is_pair(x: Int, y: Int, a: Int, b: Int) -> Bool {
  (x == a and y == b) or (x == b and y == a)
}

// Links two fragments, and returns true if that merged two groups.
pub fn Links.join(edit self, a: Fragment, b: Fragment) -> Bool {
  require a < @neighbors.size, b < @neighbors.size
  claim result == ((old self).group_of(a) != (old self).group_of(b))
  claim @neighbors.size == old @neighbors.size and @groups.members.size == old @groups.members.size
  claim every x, linked in old @neighbors {
    every y: Fragment {
      @neighbors[x].has(y) == (linked.has(y) or is_pair(x, y, a, b))
    }
  }

  claim @group_of(a) == (old self).group_of(a) or @group_of(a) == (old self).group_of(b)
  claim every fragment, group in old @groups.group_of {
    is_joined = group == (old self).group_of(a) or group == (old self).group_of(b)
    @group_of(fragment) == if is_joined { @group_of(a) } else { group }
  }

  were_apart = @group_of(a) != @group_of(b)
  if were_apart { _ = @groups.merge(@group_of(a), @group_of(b)) }
  @neighbors[a].add(b)
  @neighbors[b].add(a)
  were_apart
}

// Removes the link between two fragments, and returns true if that split their group.
pub fn Links.cut(edit self, a: Fragment, b: Fragment) -> Bool {
  require a < @neighbors.size, @has(a, b), a != b
  claim result == (@group_of(a) != @group_of(b))
  claim result or @are_connected(a, b)
  claim @neighbors.size == old @neighbors.size
  claim every x, linked in old @neighbors {
    every y: Fragment {
      @neighbors[x].has(y) == (linked.has(y) and not is_pair(x, y, a, b))
    }
  }

  claim @groups.members.size == old @groups.members.size + Int(result)
  claim if not result { @groups.group_of == old @groups.group_of }
  claim every fragment, group in old @groups.group_of {
    if group == (old self).group_of(a) {
      @group_of(fragment) == @group_of(a) or @group_of(fragment) == @group_of(b)
    } else {
      @group_of(fragment) == group
    }
  }

  claim every end in [a, b] {
    @group_of(end) == (old self).group_of(a) or @group_of(end) == old @groups.members.size
  }

  @neighbors[a].swap_remove(b)
  @neighbors[b].swap_remove(a)
  side = @severed_side(a, b) else return false
  _ = @groups.split_off(@group_of(a), side)
  true
}

// No link leaves these fragments, so no path does.
spec fn Links.is_closed(self, fragments: Set<Fragment>) -> Bool {
  every fragment in fragments {
    fragment < @neighbors.size and every other in @neighbors[fragment] { fragments.has(other) }
  }
}

// A path connects the two. If none did, all that one of them reaches would be a closed region
// without the other.
pub spec fn Links.are_connected(self, a: Fragment, b: Fragment) -> Bool {
  every region: Set<Fragment> {
    if @is_closed(region) { region.has(a) == region.has(b) }
  }
}

// A breadth-first search. It has followed the links of the fragments in `order[..done]`.
type Search {
  start: Fragment,
  seen: Set<Fragment>,
  order: List<Fragment>,
  done: Size = 0,
  links_followed: Int = 0,
}

spec fn Search.sees_only_connected(self, links: Links) -> Bool {
  @seen.has(@start)
    and @done <= @order.size
    and (every fragment in @order { @seen.has(fragment) })
    and every fragment in @seen {
      @order.has(fragment)
        and fragment < links.neighbors.size
        and links.groups.group_of[fragment] == links.groups.group_of[@start]
        and links.are_connected(@start, fragment)
    }
}

spec fn Search.has_missed_nothing(self, links: Links) -> Bool {
  every at in 0..@done {
    every fragment in links.neighbors[@order[at]] { @seen.has(fragment) }
  }
}

fn Search.new(start: Fragment) -> Search { Search { start, seen: Set.of([start]), order: [start] } }

fn Search.is_finished(self) -> Bool { @done == @order.size }

fn Search.work_after_next_step(self, links: Links) -> Int {
  @links_followed + links.neighbors[@order[@done]].size
}

// Follows the next fragment's links, and returns false if one leads to what `other` has seen.
fn Search.step(edit self, links: Links, other: Search) -> Bool {
  proved require @sees_only_connected(links), @has_missed_nothing(links), @done < @order.size
  proved require other.sees_only_connected(links), not @seen.has(other.start)
  claim @start == old @start and not @seen.has(other.start)
  claim @sees_only_connected(links) and @has_missed_nothing(links)
  claim result or links.are_connected(@start, other.start)

  linked = links.neighbors[@order[@done]]
  for fragment in linked {
    invariant @start == old @start and @done == old @done and (old @order).is_prefix_of(@order)
    invariant @sees_only_connected(links)
      and @has_missed_nothing(links)
      and not @seen.has(other.start)
    invariant every followed in linked { _rest.has(followed) or @seen.has(followed) }

    prove links.are_connected(@start, fragment)
    if other.seen.has(fragment) { return false }
    if @seen.add(fragment) { @order.push(fragment) }
  }

  @links_followed += linked.size
  @done += 1
  true
}

// Returns all that's connected to one of the two fragments, or none if a path connects them. It
// searches from both with equal effort, so cutting a twig off a huge cell only costs the twig.
fn Links.severed_side(self, a: Fragment, b: Fragment) -> Set<Fragment>? {
  proved require a < @neighbors.size, b < @neighbors.size, a != b, @group_of(a) == @group_of(b)
  claim if result is none { @are_connected(a, b) }
  claim if result is some(side) {
    @is_closed(side)
      and side.has(a) != side.has(b)
      and every fragment in side { @groups.group_of[fragment] == @group_of(a) }
  }

  var from_a = Search.new(a), from_b = Search.new(b)
  loop {
    // So whichever search finishes first has seen exactly what's connected to its start.
    invariant from_a.sees_only_connected(self) and from_a.has_missed_nothing(self)
    invariant from_b.sees_only_connected(self) and from_b.has_missed_nothing(self)

    if from_a.is_finished() { return from_a.seen }
    if from_b.is_finished() { return from_b.seen }
    is_a_behind = from_a.work_after_next_step(self) <= from_b.work_after_next_step(self)
    still_apart = if is_a_behind { from_a.step(self, from_b) } else { from_b.step(self, from_a) }
    if not still_apart { return none }
  }
}
