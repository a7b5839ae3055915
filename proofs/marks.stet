// Why a pass clears the marks of exactly the groups that it ran.

part of positional

spec fn Memory.contains_invalid(self, id: GroupId) -> Bool {
  @groups.get(id.id) is some(group) and group.marks.contains_invalid()
}

// Each child that a group called has run too if it has a mark, apart from one that's about to.
spec fn Memory.has_run_marked(self, runs: Runs<K>, next: GroupId?) -> Bool {
  every group: GroupId {
    every id: GroupId {
      if runs.get(group) is some(run)
          and times(run.children, id) > 0
          and (@contains_invalid(id) or @has_passed_up(id)) {
        runs.has(id) or id == next
      }
    }
  }
}

// Whether two memories differ only in which groups have passed an invalidation up.
spec fn Memory.keeps_all_but_passed_up(self, before: Memory<K, I, V>) -> Bool {
  @root == before.root
    and identical(@values, before.values)
    and (every id: arena.Id {
      @groups.future_position(id) == before.groups.future_position(id)
    })
    and every id: GroupId {
      if @groups.get(id.id) is some(group) {
        before.groups.get(id.id) is some(was)
          and identical(group, Group { ..was, marks: group.marks })
          and identical(group.marks, Marks {
            ..was.marks,
            has_passed_up: group.marks.has_passed_up,
          })
      } else {
        not before.has(id)
      }
    }
}

// Whether the groups that are left have the inputs that they had.
spec fn Memory.keeps_inputs(self, before: Memory<K, I, V>) -> Bool {
  every id: GroupId {
    if @has(id) { identical(@input(id), before.input(id)) }
  }
}

// Whether the groups that are left have passed an invalidation up just if they had.
spec fn Memory.keeps_passed_up(self, before: Memory<K, I, V>) -> Bool {
  every id: GroupId {
    if @has(id) { @has_passed_up(id) == before.has_passed_up(id) }
  }
}

// The same, but that these groups have lost that mark.
spec fn Memory.clears_passed_up(self, before: Memory<K, I, V>, cleared: [GroupId]) -> Bool {
  every id: GroupId {
    if @has(id) {
      @has_passed_up(id) == (before.has_passed_up(id) and not cleared.has(id))
    }
  }
}

// Whether no group will be given an input while it's marked as having passed an invalidation up.
spec fn Draft.lists_passed_up(self, memory: Memory<K, I, V>) -> Bool {
  every entry in @reopened {
    if memory.has_passed_up(entry.group) { @passed_up.has(entry.group) }
  }
}

// Whether the groups that are left have the marks, inputs, offers and reads that they had, and are
// still linked. Only their calls, of children and of values, may differ.
spec fn Memory.keeps_all_but_calls(self, before: Memory<K, I, V>) -> Bool {
  @keeps_mark_links(before)
    and @keeps_inputs(before)
    and @keeps_passed_up(before)
    and @keeps_read_links(before)
    and @keeps_own_reads(before)
    and @keeps_offers(before)
    and every id: GroupId {
      if @has(id) { before.has(id) and @is_invalid(id) == before.is_invalid(id) }
    }
}

// Whether the groups that are invalid are those that were, outside `top`.
spec fn Memory.clears_invalid(self, before: Memory<K, I, V>, top: GroupId) -> Bool {
  every id: GroupId {
    if @has(id) {
      @is_invalid(id) == (before.is_invalid(id) and not before.is_within(id, top))
    }
  }
}

// `path` goes up from an invalid group, through any number of its ancestors.
pub proof fn Memory.never_skips_over_invalid(self, path: [GroupId], input: I, changed: Set<Text>) {
  require @are_marks_linked(), path.size > 0, @is_invalid(path[0])
  require every at in 1..path.size { @parent(path[at - 1]) == path[at] and @has(path[at]) }
  claim @groups.get(path[path.size - 1].id) is some(top) and top.marks.contains_invalid()
  claim not @can_skip(path[path.size - 1], input, changed)

  if path.size > 1 {
    @never_skips_over_invalid(path[..path.size - 1], input, changed)
  }
}

// `shape` has the same tree as this memory.
proof fn Memory.contains_invalid_above(self, shape: Memory<K, I, V>, id: GroupId, above: GroupId) {
  require @are_marks_linked(), @has_shape_of(shape), shape.has_parents()
  require @contains_invalid(id), shape.is_inside(id, above)
  decreases birth(id)
  claim @contains_invalid(above)

  if shape.parent(id) is some(parent) and parent != above {
    @contains_invalid_above(shape, parent, above)
  }
}

// If a group that contains an invalid one is left, then so is its parent, which contains it too. So
// that ran, and called it.
proof fn Memory.runs_toward_invalid(self, before: Memory<K, I, V>, top: GroupId, id: GroupId) {
  require before.are_marks_linked(), before.has_parents(), @is_tree(), @stores_calls(before)
  require before.has_run_marked(@last_pass.runs, none), @last_run(top) is not none
  require @has(id), before.contains_invalid(id), before.is_within(id, top)
  decreases birth(id)
  claim @last_run(id) is not none

  if id != top and before.parent(id) is some(parent) { @runs_toward_invalid(before, top, parent) }
}

proof fn Draft.runs_within_top(self, memory: Memory<K, I, V>, id: GroupId) {
  require @fits(memory), @runs.has(id), memory.has(id)
  decreases birth(id)
  claim memory.is_within(id, @top)

  if id != @top and memory.parent(id) is some(parent) { @runs_within_top(memory, parent) }
}

proof fn Memory.ends_with_marks(self, before: Memory<K, I, V>, draft: Draft<K, I, V>) {
  require draft.fits(before), before.are_marks_linked(), identical(@last_pass.runs, draft.runs)
  require @is_tree(), @stores_calls(before), @clears_invalid(before, draft.top)
  claim @runs_invalid_groups(before, draft.top)

  prove every id: GroupId {
    if @has(id) and before.is_invalid(id) and before.is_within(id, draft.top) {
      @last_run(id) is not none
    }
  } by {
    @runs_toward_invalid(before, draft.top, id)
  }

  prove every id: GroupId {
    if before.is_invalid(id) and draft.runs.has(id) { before.is_within(id, draft.top) }
  } by {
    draft.runs_within_top(before, id)
  }
}

// If only the root ran, then all that's inside a child that it still has is as it was.
pub proof fn Memory.keeps_contents(
  self,
  before: Memory<K, I, V>,
  cleanup: [V],
  child: GroupId,
  id: GroupId,
) {
  require before.is_tree(), @is_tree(), @root == before.root, @stores_calls(before)
  require @keeps_other_inputs(before), @has_updated_nothing(), @cleans_up_once(before, cleanup)
  require every other: GroupId { other == @root or @last_run(other) is none }
  require @parent(child) == @root, before.has(child), before.is_within(id, child)
  decreases birth(id)
  claim @keeps_group(before, id)

  if id != child and before.parent(id) is some(parent) {
    @keeps_contents(before, cleanup, child, parent)
  }
}
