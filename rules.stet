// The terms in which the package's claims are written. None of this is compiled.
//
// Two terms only carry a proof from one call to the next, and are in proofs/ with their reasons:
// `Memory.are_reads_linked`, and `Pass.is_sound`, which `Pass.follows` hands on.

part of positional

// One group's turn in a pass: how many groups were opened before it, and the calls that it made.
pub data Run<K: Key + Copy + Owned> {
  order: Size,
  children: ProofOnly<List<Child<K>>>,
  slots: ProofOnly<List<Call<K, Slot?>>>,
}

// What the last pass that finished did.
type LastPass<K: Key + Copy + Owned, I: Equal + Copy + Owned, V: Owned> {
  runs: ProofOnly<Runs<K>> = proof_only(SpecMap()),
  visits: ProofOnly<Visits<I>> = proof_only(SpecMap()),
  // The older values that it updated, as it left them.
  edited: ProofOnly<SpecMap<Slot, V>> = proof_only(SpecMap()),
  // The slot of each value in its report's cleanup.
  cleaned: ProofOnly<List<Slot>> = proof_only([]),
}

// The groups form one tree. Each is listed once by its parent and by no other group, and the same
// goes for each value and its owner.
pub spec fn Memory.is_tree(self) -> Bool {
  @has_parents()
    and (every group: GroupId {
      every id: GroupId { times(@children(group), id) == Int(@parent(id) == group) }
    })
    and every group: GroupId {
      every slot: Slot {
        times(@slots(group), some(slot)) == Int(@owner(slot) == group)
      }
    }
}

// Each group but the root has an older one as its parent, and each value has a group as its owner.
spec fn Memory.has_parents(self) -> Bool {
  @has(@root)
    and (every slot: Slot {
      if @owner(slot) is some(owner) { @has(owner) }
    })
    and every id: GroupId {
      if @parent(id) is some(parent) {
        id != @root and @has(parent) and birth(parent) < birth(id)
      } else {
        id == @root or not @has(id)
      }
    }
}

// Returns none unless this group ran in the last pass that finished.
pub spec fn Memory.last_run(self, id: GroupId) -> Run<K>? { @last_pass.runs.get(id) }

// Whether the last pass that finished updated no older value.
pub spec fn Memory.has_updated_nothing(self) -> Bool {
  every slot: Slot { not @last_pass.edited.has(slot) }
}

// A new memory is valid, and every method keeps it so.
pub spec fn Memory.is_valid(self) -> Bool {
  @is_tree() and @are_marks_linked() and @can_rerun_invalid_groups() and @are_reads_linked()
}

// Whether each group that contains an invalid one is listed by its parent.
pub spec fn Memory.are_marks_linked(self) -> Bool {
  @are_marks_downward() and every id: GroupId { @is_mark_linked(id) }
}

pub spec fn Memory.keeps_mark_links(self, before: Memory<K, I, V>) -> Bool {
  if before.are_marks_linked() { @are_marks_linked() }
}

spec fn Memory.is_mark_linked(self, id: GroupId) -> Bool {
  if @groups.get(id.id) is some(group)
      and group.marks.contains_invalid()
      and group.parent is some(parent) {
    @groups.future_position(parent.id) is none
      and if @groups.get(parent.id) is some(above) { above.marks.toward_invalid.has(id) }
  }
}

// Whether the children that a group's marks list are its own, unless they've vanished.
spec fn Memory.are_marks_downward(self) -> Bool {
  every parent: GroupId {
    every id: GroupId {
      if @groups.get(parent.id) is some(above) and above.marks.toward_invalid.has(id) {
        @groups.future_position(id.id) is none and if @has(id) { @parent(id) == parent }
      }
    }
  }
}

pub spec fn Memory.is_invalid(self, id: GroupId) -> Bool {
  @groups.get(id.id) is some(group) and group.marks.is_invalid
}

spec fn Memory.can_rerun_invalid_groups(self) -> Bool {
  every id: GroupId {
    if @is_invalid(id) { @can_rerun(id) }
  }
}

// What's true once a pass over `top` has finished with this report.
pub spec fn Memory.keeps_promises(
  self,
  before: Memory<K, I, V>,
  top: GroupId,
  report: Report<K, V>,
) -> Bool {
  @stores_calls(before)
    and @keeps_other_inputs(before)
    and @cleans_up_once(before, report.cleanup)
    and @cleans_up_children_first(before)
    and @runs_invalid_groups(before, top)
    and @runs_passed_up_groups(before)
    and @keeps_answers(before)
}

// Whether each group that ran counts as having read just what it did, and would get the same
// answers now. Each other group that's left has the reads that it had, and their answers are
// unchanged.
pub spec fn Memory.keeps_answers(self, before: Memory<K, I, V>) -> Bool {
  opaque

  every id: GroupId {
    every name: Text {
      if @has(id) and @last_run(id) is none {
        @has_read(id, name) == before.has_read(id, name)
          and if @has_read(id, name) { is_unchanged(@answer(id, name), before.answer(id, name)) }
      } else if @has(id) {
        @last_pass.visits.get(id) is some(visit)
          and @has_read(id, name) == visit.answers.has(name)
          and if visit.answers.get(name) is some(got) { identical(@answer(id, name), got) }
      }
    }
  }
}

// Whether each group that ran now has exactly the calls that it made, and each other group that's
// left has those that it had. No group has a new parent.
pub spec fn Memory.stores_calls(self, before: Memory<K, I, V>) -> Bool {
  (every id: GroupId {
    if @has(id) and before.has(id) { @parent(id) == before.parent(id) }
  })
    and every id: GroupId {
      if @last_run(id) is some(run) {
        @has(id) and @children(id) == run.children and @slots(id) == run.slots
      } else {
        not @has(id) or (@children(id) == before.children(id) and @slots(id) == before.slots(id))
      }
    }
}

// Whether each older group that's left, and didn't run, has the input that it had.
pub spec fn Memory.keeps_other_inputs(self, before: Memory<K, I, V>) -> Bool {
  every id: GroupId {
    if @has(id) and before.has(id) and @last_run(id) is none {
      identical(@input(id), before.input(id))
    }
  }
}

// Whether a group is still there, with the input, the children and the values that it had.
pub spec fn Memory.keeps_group(self, before: Memory<K, I, V>, id: GroupId) -> Bool {
  @has(id)
    and identical(@input(id), before.input(id))
    and @children(id) == before.children(id)
    and @slots(id) == before.slots(id)
    and every slot: Slot {
      if before.owner(slot) == id {
        identical(@values.get(slot.id), before.values.get(slot.id))
          and @last_pass.cleaned.count_of(slot) == 0
      }
    }
}

// Whether `cleanup` has each value that has left the memory exactly once, and nothing else. That
// includes all of a vanished group's. The rest are unchanged, but for the pass's own updates.
pub spec fn Memory.cleans_up_once(self, before: Memory<K, I, V>, cleanup: [V]) -> Bool {
  cleaned = @last_pass.cleaned
  cleanup.size == cleaned.size
    and (every at, slot in cleaned { @is_latest(before, slot, cleanup[at]) })
    and every slot: Slot {
      if before.owner(slot) is none {
        cleaned.count_of(slot) == 0
      } else if @values.get(slot.id) is some(held) {
        cleaned.count_of(slot) == 0
          and held.owner == before.owner(slot)
          and @has(held.owner)
          and @is_latest(before, slot, held.value)
      } else {
        cleaned.count_of(slot) == 1
      }
    }
}

spec fn Memory.is_latest(self, before: Memory<K, I, V>, slot: Slot, value: V) -> Bool {
  if @last_pass.edited.get(slot) is some(edited) {
    identical(value, edited)
  } else {
    before.values.get(slot.id) is some(stored) and identical(value, stored.value)
  }
}

// Whether no value is cleaned up before one that belonged to a group inside its own.
pub spec fn Memory.cleans_up_children_first(self, before: Memory<K, I, V>) -> Bool {
  cleaned = @last_pass.cleaned
  every j in 0..cleaned.size {
    every i in 0..j { not before.is_deeper(cleaned[j], cleaned[i]) }
  }
}

spec fn Memory.is_deeper(self, slot: Slot, other: Slot) -> Bool {
  @owner(slot) is some(inner) and @owner(other) is some(outer) and @is_inside(inner, outer)
}

// Whether `sorted` has each value that a pass made once, in the order that their groups were opened
// and then the order that they were made, and `cleanup` has the same in reverse.
spec fn Draft.gives_back(self, sorted: [NewValue<V>], cleanup: [V]) -> Bool {
  keeps_ties(sorted, @new_values, (a, b) => a.order < b.order)
    and (every j in 0..sorted.size {
      every i in 0..j { sorted[i].order <= sorted[j].order }
    })
    and cleanup.size == sorted.size
    and every at, value in cleanup {
      identical(value, sorted[sorted.size - 1 - at].remembered.value)
    }
}

// Whether no new value comes after one from a group inside its own, so that in reverse none comes
// before one.
spec fn Draft.has_parents_first(self, memory: Memory<K, I, V>, values: [NewValue<V>]) -> Bool {
  every j in 0..values.size {
    every i in 0..j {
      not @is_inside(memory, values[i].remembered.owner, values[j].remembered.owner)
    }
  }
}

// Like `Memory.is_inside`, for groups that may be new.
spec fn Draft.is_inside(self, memory: Memory<K, I, V>, id: GroupId, above: GroupId) -> Bool {
  decreases birth(id)
  claim if result { birth(above) < birth(id) }

  @parent(memory, id) is some(parent)
    and birth(parent) < birth(id)
    and (parent == above or @is_inside(memory, parent, above))
}

// Whether each invalid group in `top` has run or vanished, and each that has done neither is still
// invalid. No other group is.
pub spec fn Memory.runs_invalid_groups(self, before: Memory<K, I, V>, top: GroupId) -> Bool {
  every id: GroupId {
    is_left_invalid = before.is_invalid(id) and @has(id) and @last_run(id) is none
    @is_invalid(id) == is_left_invalid and not (is_left_invalid and before.is_within(id, top))
  }
}

// Whether the nearest group with an input is now invalid, and no other has become so.
pub spec fn Memory.invalidates(self, before: Memory<K, I, V>, group: GroupId) -> Bool {
  @marks_way_up(before, group) and every id: GroupId {
    @is_invalid(id) == (before.is_invalid(id) or id == before.nearest_with_input(group))
  }
}

// Whether each group that passes this one's invalidation up is now marked so, and no other newly
// is.
spec fn Memory.marks_way_up(self, before: Memory<K, I, V>, group: GroupId) -> Bool {
  every id: GroupId {
    @has_passed_up(id) == (before.has_passed_up(id) or before.passes_up(group, id))
  }
}

// Whether `id` is `group` or is around it, and is below the nearest group with an input.
spec fn Memory.passes_up(self, group: GroupId, id: GroupId) -> Bool {
  decreases birth(group)

  @input(group) is none
    and @parent(group) is some(parent)
    and birth(parent) < birth(group)
    and (id == group or @passes_up(parent, id))
}

pub spec fn Memory.has_passed_up(self, id: GroupId) -> Bool {
  @groups.get(id.id) is some(group) and group.marks.has_passed_up
}

// Whether each group that passed an invalidation up has run or vanished, or else is still marked so
// and has a parent that didn't run either.
pub spec fn Memory.runs_passed_up_groups(self, before: Memory<K, I, V>) -> Bool {
  every id: GroupId {
    if before.has_passed_up(id) and @has(id) and @last_run(id) is none {
      @has_passed_up(id) and if @parent(id) is some(parent) { @last_run(parent) is none }
    }
  }
}

// Whether a group is there, and is the root or has an input.
pub spec fn Memory.can_rerun(self, id: GroupId) -> Bool {
  @has(id) and (id == @root or @input(id) is not none)
}

// A group itself if it has an input, or else the nearest around it that has one, or else the root.
pub spec fn Memory.nearest_with_input(self, id: GroupId) -> GroupId {
  decreases birth(id)

  if @input(id) is none and @parent(id) is some(parent) and birth(parent) < birth(id) {
    @nearest_with_input(parent)
  } else {
    id
  }
}

// Whether a group read a name when it last ran.
pub spec fn Memory.has_read(self, id: GroupId, name: Text) -> Bool {
  @groups.get(id.id)?.reads is some(reads) and reads.own.has(name)
}

// What a group itself provides under a name.
pub spec fn Memory.offer(self, id: GroupId, name: Text) -> I? {
  value_for(@groups.get(id.id)?.opening.offer(), name)
}

spec fn value_for<I: Equal + Copy + Owned>(offer: Offer<I>?, name: Text) -> I? {
  if offer is some(made) and made.name == name { some(made.given) } else { none }
}

// The value of the nearest provider of a name, which may be the group itself.
pub spec fn Memory.answer(self, id: GroupId, name: Text) -> I? {
  decreases birth(id)

  if @offer(id, name) is none and @parent(id) is some(parent) and birth(parent) < birth(id) {
    @answer(parent, name)
  } else {
    @offer(id, name)
  }
}

// A NaN isn't equal to itself, but it hasn't changed if it was left alone.
pub spec fn is_unchanged<I: Equal + Copy + Owned>(now: I?, was: I?) -> Bool {
  now == was or identical(now, was)
}

// What the running group would read for a name.
pub spec fn Pass.answer(self, name: Text) -> I? { @scope.answer(@memory, none, name) }

// Whether this is a pass over a valid memory, in which all has gone as it should.
pub spec fn Pass.is_valid(self) -> Bool { @is_sound() and @memory.is_valid() }

// Whether a child of the running group, or a group inside it, would read something different.
pub spec fn Pass.has_new_answer(self, child: GroupId) -> Bool {
  any name: Text {
    @memory.has_reader(child, name) and @answer(name) != @memory.answer(@current(), name)
  }
}

// Whether a group, or one inside it, last read a name that no provider between them answers.
pub spec fn Memory.has_reader(self, id: GroupId, name: Text) -> Bool {
  any reader: GroupId { @has_read(reader, name) and @reaches(reader, id, name) }
}

// Whether a group is `above`, or is inside it with no provider of this name in the way.
pub spec fn Memory.reaches(self, id: GroupId, above: GroupId, name: Text) -> Bool {
  decreases birth(id)

  id == above
    or (@offer(id, name) is none
      and @parent(id) is some(parent)
      and birth(parent) < birth(id)
      and @reaches(parent, above, name))
}

// Whether a group read a name when it last ran, or lists a child that needs it.
spec fn Memory.depends_on(self, id: GroupId, name: Text) -> Bool {
  @groups.get(id.id)?.reads is some(reads) and (reads.own.has(name) or reads.children.has(name))
}

// Whether two memories have the same groups, marks and values under the same ids.
pub spec fn Memory.is_same_as(self, other: Memory<K, I, V>) -> Bool {
  @root == other.root and every id: arena.Id {
    identical(@groups.get(id), other.groups.get(id))
      and identical(@values.get(id), other.values.get(id))
  }
}

// Between passes, no group or value comes or goes, and an invalid group stays invalid.
pub spec fn Memory.only_adds_marks(self, before: Memory<K, I, V>) -> Bool {
  @has_shape_of(before) and every id: GroupId {
    (if before.is_invalid(id) { @is_invalid(id) })
      and if before.has_passed_up(id) { @has_passed_up(id) }
  }
}

// Whether two memories differ only in their groups' openings, marks and reads, and their values'
// contents.
spec fn Memory.has_shape_of(self, other: Memory<K, I, V>) -> Bool {
  @root == other.root
    and (every slot: Slot { @owner(slot) == other.owner(slot) })
    and every id: GroupId {
      @has(id) == other.has(id)
        and @parent(id) == other.parent(id)
        and @children(id) == other.children(id)
        and @slots(id) == other.slots(id)
    }
}

pub spec fn Memory.is_within(self, id: GroupId, top: GroupId) -> Bool {
  id == top or @is_inside(id, top)
}

// Whether `above` is a group's parent, or its parent's parent, and so on.
pub spec fn Memory.is_inside(self, id: GroupId, above: GroupId) -> Bool {
  decreases birth(id)
  claim if result { birth(above) < birth(id) }

  @parent(id) is some(parent)
    and birth(parent) < birth(id)
    and (parent == above or @is_inside(parent, above))
}

pub spec fn Memory.is_empty(self) -> Bool {
  (every id: GroupId { @has(id) == (id == @root) }) and every slot: Slot { @owner(slot) is none }
}

// A group that was made later has a higher number.
spec fn birth(group: GroupId) -> Int { group.id.serial }

// The calls by which a group holds its values.
pub spec fn Memory.slots(self, group: GroupId) -> [Call<K, Slot?>] {
  if @groups.get(group.id) is some(found) { found.slots } else { [] }
}

// Returns none unless the memory holds this value.
pub spec fn Memory.owner(self, slot: Slot) -> GroupId? { @values.get(slot.id)?.owner }

// The children that the running group has called so far.
pub spec fn Pass.child_calls(self) -> [Child<K>] { @frame.children.calls }

// The values that the running group has asked for so far.
pub spec fn Pass.value_calls(self) -> [Call<K, Slot?>] { @frame.slots.calls }

// Whether the running group's record of its calls is as it was.
pub spec fn Pass.has_called_nothing(self, before: Pass<K, I, V>) -> Bool {
  @child_calls() == before.child_calls() and @value_calls() == before.value_calls()
}

// Whether no group has run to its end, and nothing has been made or updated, since `before`.
pub spec fn Pass.has_same_draft(self, before: Pass<K, I, V>) -> Bool {
  identical(@draft, before.draft)
}

// The children that the running group had before this pass.
pub spec fn Pass.last_children(self) -> [Child<K>] { @memory.children(@current()) }

// Whether a group last ran with this input, and isn't marked as invalid or as containing one that
// is.
pub spec fn Pass.is_up_to_date(self, group: GroupId, input: I) -> Bool {
  @memory.groups.get(group.id) is some(stored)
    and stored.opening.input() == input
    and not stored.marks.is_invalid
    and stored.marks.toward_invalid.is_empty()
}

// Whether a group is marked as invalid, as containing one that is, or as having passed that up.
pub spec fn Pass.has_mark(self, group: GroupId) -> Bool {
  @memory.groups.get(group.id) is some(stored)
    and (stored.marks.is_invalid
      or not stored.marks.toward_invalid.is_empty()
      or stored.marks.has_passed_up)
}

// Whether a group depends on a name that the pass counts as changed.
pub spec fn Pass.depends_on_change(self, group: GroupId) -> Bool {
  any name: Text { @memory.depends_on(group, name) and @scope.changed.has(name) }
}

// Whether the running group has called one more child, with this name and key.
pub spec fn Pass.has_called_child(self, before: Pass<K, I, V>, name: Str, key: K?) -> Bool {
  @child_calls().last() is some(call)
    and call.name == name
    and call.key == key
    and @child_calls() == before.child_calls() + [call]
    and @value_calls() == before.value_calls()
    and if before.is_sound() { is_match(call, @last_children(), not @memory.has(call.id)) }
}

// Whether the running group has asked for one more value, and got this slot.
pub spec fn Pass.has_called_value(
  self,
  before: Pass<K, I, V>,
  name: Str,
  key: K?,
  slot: Slot?,
) -> Bool {
  call = Call { name, key, id: slot }
  @value_calls() == before.value_calls() + [call]
    and @child_calls() == before.child_calls()
    and if before.is_sound() and slot is some(held) {
      is_match(call, @memory.slots(@current()), @memory.owner(held) is none)
    }
}

// Whether a call repeats one from the last pass. If not it's new, and none of those had its key.
spec fn is_match<K: Key + Copy + Owned, Id: Plain>(
  call: Call<K, Id>,
  previous: [Call<K, Id>],
  is_new: Bool,
) -> Bool {
  if is_new {
    call.key is none or every last in previous { last.name != call.name or last.key != call.key }
  } else {
    previous.has(call)
  }
}
