// Keeps track of which fragments belong together. It knows nothing of links or identifiers.

// A fragment's position in the table of fragments.
pub type Fragment = Size

// A group's number means nothing to users. It outlasts joins and cuts, so that an edit only has to
// move the fragments on its smaller side.
pub type Group = Size

pub type Groups { pub readonly group_of: List<Group>, pub readonly members: List<Set<Fragment>> }
  // Every fragment is in its own group's members, and in no other's.
  claim every fragment, group in @group_of {
    group < @members.size and @members[group].has(fragment)
  }
  claim every group, fragments in @members {
    every fragment in fragments { fragment < @group_of.size and @group_of[fragment] == group }
  }

// Puts each fragment in a group of its own.
pub fn Groups.new(fragment_count: Size) -> Groups {
  claim result.group_of.size == fragment_count
  claim every fragment, group in result.group_of { group == fragment }

  Groups {
    group_of: List.filled_by(fragment_count, fragment => fragment),
    members: List.filled_by(fragment_count, fragment => Set.of([fragment])),
  }
}

// Moves the smaller group's fragments to the larger one, and returns that.
pub fn Groups.merge(edit self, first: Group, second: Group) -> Group {
  require first < @members.size, second < @members.size, first != second
  claim result == first or result == second
  claim @group_of.size == old @group_of.size and @members.size == old @members.size
  claim every fragment, group in old @group_of {
    @group_of[fragment] == if group == first or group == second { result } else { group }
  }

  is_first_larger = @members[first].size >= @members[second].size
  (kept, emptied) = if is_first_larger { (first, second) } else { (second, first) }
  moved = replace(edit @members[emptied], Set())
  @members[kept].add_all(moved)
  assign(edit @group_of, moved, kept)
  kept
}

// Moves some of a group's fragments to a new group, and returns that.
pub fn Groups.split_off(edit self, from: Group, take moved: Set<Fragment>) -> Group {
  proved require from < @members.size
  proved require every fragment in moved { @members[from].has(fragment) }
  claim result == old @members.size
  claim @group_of.size == old @group_of.size and @members.size == old @members.size + 1
  claim every fragment, group in old @group_of {
    @group_of[fragment] == if (old moved).has(fragment) { result } else { group }
  }

  added = @members.size
  remove_all(edit @members[from], moved)
  assign(edit @group_of, moved, added)
  @members.push(moved)
  added
}

fn assign(edit group_of: [Group], moved: Set<Fragment>, to: Group) {
  claim every fragment, group in old group_of {
    group_of[fragment] == if moved.has(fragment) { to } else { group }
  }

  for fragment in moved {
    invariant every other, group in old group_of {
      group_of[other] == if moved.has(other) and not _rest.has(other) { to } else { group }
    }

    group_of[fragment] = to
  }
}

// Unlike `retain`, this doesn't visit the fragments that stay.
fn remove_all(edit fragments: Set<Fragment>, moved: Set<Fragment>) {
  claim every fragment: Fragment {
    fragments.has(fragment) == ((old fragments).has(fragment) and not moved.has(fragment))
  }

  for fragment in moved { fragments.swap_remove(fragment) }
}
