// Marks the groups that have to run again, and the way down to each from the root.

part of positional

// What invalidations have left on a group. Only `Memory.invalidate` sets these, and only
// `Memory.clear_marks` clears them, once a pass has run the group.
type Marks {
  // The group took an invalidation, since it has an input or is the root. It can be rerun alone.
  is_invalid: Bool = false,
  // The group has no input, so it passed an invalidation up to its parent.
  has_passed_up: Bool = false,
  // The children that are invalid, or have an invalid group inside them. A rerun of one takes it
  // out, though this group hasn't run.
  toward_invalid: SnugSet<GroupId> = SnugSet.new(),
}

// Whether the group is invalid, or has an invalid one inside it.
fn Marks.contains_invalid(self) -> Bool { @is_invalid or not @toward_invalid.is_empty() }

// A group with any mark is neither skipped nor kept.
fn Marks.has_any(self) -> Bool { @contains_invalid() or @has_passed_up }

// Says that a group has to run again, even if its input is unchanged. Returns false if it has
// vanished.
//
// A group with no input gets its arguments from the body around it, so this invalidates the nearest
// group that has an input, or else the root. Those on the way can't be kept until they've run.
pub fn Memory.invalidate(edit self, group: GroupId) -> ignorable Bool {
  claim result == (old self).has(group)
  claim if (old self).input(group) is not none { @is_invalid(group) }
  claim if result and (old self).is_tree() { @invalidates(old self, group) }
  claim @has_reads_of(old self)

  if not @has(group) { return false }
  var current = @pass_up(group)
  @group(current).marks.is_invalid = true
  while @parent(current) is some(parent) {
    invariant if (old self).is_valid() { @can_rerun_invalid_groups() }
    invariant if (old self).are_marks_linked() {
      @are_marks_downward() and every id: GroupId { id == current or @is_mark_linked(id) }
    }

    // If the parent knew already, so do all the groups above it.
    if not @group(parent).marks.toward_invalid.add(current) { break }
    current = parent
  }

  proof @reads_stay_linked(old self)
  true
}

// Returns the group that takes this one's invalidation, and marks those on the way to it.
fn Memory.pass_up(edit self, group: GroupId) -> GroupId {
  claim @keeps_all_but_passed_up(old self) and @only_adds_marks(old self)
  claim if (old self).is_tree() { @is_tree() }
  claim if (old self).input(group) is not none { result == group }
  claim if (old self).has_parents() {
    result == (old self).nearest_with_input(group) and @marks_way_up(old self, group)
  }

  claim @input(result) is not none or @parent(result) is none

  var current = group
  while @input(current) is none and @parent(current) is some(parent) {
    invariant @keeps_all_but_passed_up(old self)
    invariant if (old self).has_parents() {
      (old self).nearest_with_input(current) == (old self).nearest_with_input(group)
        and every id: GroupId {
          (@has_passed_up(id) or (old self).passes_up(current, id))
            == ((old self).has_passed_up(id) or (old self).passes_up(group, id))
        }
    }

    @group(current).marks.has_passed_up = true
    current = parent
  }

  current
}

// Changes a value between passes, and invalidates the group that remembered it. Returns false,
// without calling `change`, if the value has been returned for cleanup.
pub fn Memory.update<K, I, V, E>(
  edit self,
  slot: Slot,
  change: fn(edit V) fails E,
) -> ignorable Bool fails E {
  claim if (old self).is_tree() and (old self).owner(slot) is some(owner) {
    @invalidates(old self, owner)
  }

  // This comes first, since `change` may edit the value and then fail.
  @invalidate(@values.get(slot.id)?.owner else return false)
  change(edit @remembered(slot).value)
  true
}

// Returns the invalid groups that aren't inside another invalid one, oldest first. Running these
// leaves nothing invalid. Each is the root or has an input.
pub fn Memory.invalid_groups(self) -> List<GroupId> {
  claim every id in result { @is_invalid(id) }
  claim every id in result {
    if @is_valid() { @can_rerun(id) }
  }

  claim every j in 0..result.size {
    every i in 0..j { birth(result[i]) <= birth(result[j]) }
  }

  var found = List<GroupId>(), pending: List<GroupId> = [@root]
  while pending.pop() is some(id) {
    group = @group(id)
    if group.marks.is_invalid {
      found.push(id)
    } else {
      group.marks.toward_invalid.append_to(edit pending)
    }
  }

  found.sort_by_int(id => id.id.serial)
  found
}

// Called once `top` has run. `passed_up` has the groups that ran and had that mark, since no other
// mark leads to them.
fn Memory.clear_marks(edit self, top: GroupId, passed_up: [GroupId]) {
  claim @keeps_mark_links(old self) and @has_shape_of(old self) and identical(@values, old @values)
  claim @keeps_inputs(old self) and @has_reads_of(old self)
  claim every id: arena.Id { @groups.turn(id) == (old @groups).turn(id) }
  claim if (old self).is_valid() { @clears_invalid(old self, top) }
  claim @clears_passed_up(old self, passed_up)

  @clear_invalid(top)
  spec between = self
  for at, id in passed_up {
    invariant @keeps_all_but_passed_up(between) and @clears_passed_up(between, passed_up[..at])

    @group(id).marks.has_passed_up = false
  }
}

// No group with a mark is skipped, so each invalid one in `top` has run too, or is about to vanish.
fn Memory.clear_invalid(edit self, top: GroupId) {
  claim @keeps_mark_links(old self) and @has_shape_of(old self) and identical(@values, old @values)
  claim @keeps_inputs(old self) and @keeps_passed_up(old self) and @has_reads_of(old self)
  claim every id: arena.Id { @groups.turn(id) == (old @groups).turn(id) }
  claim if (old self).is_valid() { @clears_invalid(old self, top) }

  var pending: List<GroupId> = [top]
  while pending.pop() is some(id) {
    invariant if (old self).are_marks_linked() {
      @are_marks_downward()
        and every other: GroupId { pending.has(other) or @is_mark_linked(other) }
    }

    invariant @has_shape_of(old self) and (pending.has(top) or not @contains_invalid(top))
    invariant if (old self).is_valid() {
      (every other in pending {
        if @has(other) { (old self).is_within(other, top) }
      })
        and every other: GroupId {
          @is_invalid(other) == (old self).is_invalid(other)
            or (not @is_invalid(other) and (old self).is_within(other, top))
        }
    }

    edit marks = @group(id).marks
    marks.is_invalid = false
    replace(edit marks.toward_invalid, SnugSet.new()).append_to(edit pending)
  }

  prove every id: GroupId {
    if (old self).is_valid() and (old self).is_inside(id, top) { not @contains_invalid(id) }
  } by {
    if @contains_invalid(id) { @contains_invalid_above(old self, id, top) }
  }

  // A group above may have contained no invalid group but those.
  var current = top
  while not @group(current).marks.contains_invalid() and @parent(current) is some(parent) {
    invariant @keeps_mark_links(old self)
    invariant if (old self).is_valid() { @clears_invalid(old self, top) }

    if not @group(parent).marks.toward_invalid.remove(current) { break }
    current = parent
  }
}
