// What stays true while a pass writes its draft, and so is known of the draft at the end.

part of positional

type Runs<K: Key + Copy + Owned> = SpecMap<GroupId, Run<K>>

spec fn Frame.run(self) -> Run<K> {
  Run { order: @order, children: proof_only(@children.calls), slots: proof_only(@slots.calls) }
}

// Every group that has been opened, with the calls that it has made so far.
spec fn Pass.runs(self) -> Runs<K> {
  @draft.runs.union(@frame.above).with_entry(@frame.group, @frame.run())
}

// Whether a pass is back in the group that it was in, and is still sound if it was.
pub spec fn Pass.follows(self, before: Pass<K, I, V>) -> Bool {
  @is_at(before) and if before.is_sound() { @is_sound() and @keeps_visits(before) }
}

spec fn Pass.is_at(self, before: Pass<K, I, V>) -> Bool {
  identical(@memory, before.memory)
    and @draft.top == before.draft.top
    and @frame.group == before.frame.group
    and identical(@frame.above, before.frame.above)
    and @scope.returns_to(none, before.scope)
}

pub spec fn Pass.is_sound(self) -> Bool {
  opaque

  @is_consistent() and @memory.has_run_marked(@runs(), none) and @has_visits(none)
}

spec fn Pass.is_consistent(self) -> Bool {
  opaque

  @memory.is_tree()
    and @draft.is_tree(@memory, @runs())
    and @draft.has_revisions(@memory)
    and @frame.is_matching(@memory)
    and @is_nested()
}

// No group is open twice, or is open once it has closed.
spec fn Pass.is_nested(self) -> Bool {
  not @frame.above.has(@frame.group) and every id: GroupId {
    if @runs().get(id) is some(run) {
      run.order < @opened
        and @draft.runs.has(id) == not (id == @frame.group or @frame.above.has(id))
    }
  }
}

spec fn Frame.is_matching<K, I: Equal + Copy + Owned, V: Owned>(
  self,
  memory: Memory<K, I, V>,
) -> Bool {
  @children.previous == memory.children(@group)
    and @slots.previous == memory.slots(@group)
    and (every id: GroupId {
      if times(@children.previous, id) > 0 { @children.adds(id) == 0 }
    })
    and every slot: Slot {
      if times(@slots.previous, some(slot)) > 0 { @slots.adds(some(slot)) == 0 }
    }
}

// Whether a draft is complete, and can be applied to the memory.
spec fn Draft.fits(self, memory: Memory<K, I, V>) -> Bool {
  opaque

  memory.is_tree()
    and @is_tree(memory, @runs)
    and @has_revisions(memory)
    and memory.has_run_marked(@runs, none)
    and @has_answers(memory)
}

spec fn Draft.adds_group(self, memory: Memory<K, I, V>, id: GroupId) -> Bool {
  0 <= memory.groups.turn(id.id) < @new_groups.size
}

spec fn Draft.adds_value(self, memory: Memory<K, I, V>, slot: Slot) -> Bool {
  0 <= memory.values.turn(slot.id) < @new_values.size
}

// The parent of an old group or a new one.
spec fn Draft.parent(self, memory: Memory<K, I, V>, id: GroupId) -> GroupId? {
  if @adds_group(memory, id) {
    @new_groups[memory.groups.turn(id.id)].parent
  } else {
    memory.parent(id)
  }
}

spec fn Draft.owner(self, memory: Memory<K, I, V>, slot: Slot) -> GroupId? {
  if @adds_value(memory, slot) {
    @new_values[memory.values.turn(slot.id)].remembered.owner
  } else {
    memory.owner(slot)
  }
}

// The groups that ran form a tree under `top`, which holds all that's new. Each new value knows
// when its owner was opened, and no other group gets a new input or loses a mark.
spec fn Draft.is_tree(self, memory: Memory<K, I, V>, runs: Runs<K>) -> Bool {
  runs.has(@top)
    and memory.has(@top)
    and @runs_are_called(memory, runs)
    and @calls_are_own(memory, runs)
    and @additions_are_called(memory, runs)
    and (every new in @new_values { runs.get(new.remembered.owner)?.order == new.order })
    and (every entry in @reopened { runs.has(entry.group) })
    and every id in @passed_up { runs.has(id) }
}

// Each group that ran, but for the top one, was called by its parent.
spec fn Draft.runs_are_called(self, memory: Memory<K, I, V>, runs: Runs<K>) -> Bool {
  every id: GroupId {
    if runs.get(id) is some(run) and id != @top {
      birth(@top) < birth(id)
        and @parent(memory, id) is some(parent)
        and runs.get(parent) is some(above)
        and above.order < run.order
        and times(above.children, id) == 1
    }
  }
}

// A group only called its own children and values, and none of them twice.
spec fn Draft.calls_are_own(self, memory: Memory<K, I, V>, runs: Runs<K>) -> Bool {
  every group: GroupId {
    if runs.get(group) is some(run) {
      (every id: GroupId { times(run.children, id) <= Int(@parent(memory, id) == group) })
        and every slot: Slot {
          times(run.slots, some(slot)) <= Int(@owner(memory, slot) == group)
        }
    }
  }
}

spec fn Draft.additions_are_called(self, memory: Memory<K, I, V>, runs: Runs<K>) -> Bool {
  (every id: GroupId {
    if @adds_group(memory, id) {
      @parent(memory, id) is some(parent)
        and birth(parent) < birth(id)
        and runs.get(parent) is some(run)
        and times(run.children, id) == 1
    }
  })
    and every slot: Slot {
      if @adds_value(memory, slot) {
        @owner(memory, slot) is some(owner)
          and runs.get(owner) is some(run)
          and times(run.slots, some(slot)) == 1
      }
    }
}

// A group that has closed has one revision, or else made the same calls as in the last pass.
spec fn Draft.has_revisions(self, memory: Memory<K, I, V>) -> Bool {
  (every revision in @revisions {
    @runs.get(revision.group) is some(run) and revision.leads_to(memory, run)
  })
    and every id: GroupId {
      revisions_of(@revisions, id) <= Int(@runs.has(id))
        and if @runs.get(id) is some(run) and revisions_of(@revisions, id) == 0 {
          run.children == memory.children(id) and run.slots == memory.slots(id)
        }
    }
}

spec fn revisions_of<K: Key + Copy + Owned>(revisions: [Revision<K>], id: GroupId) -> Int {
  revisions.count(revision => revision.group == id)
}

spec fn Revision.leads_to<K, I: Equal + Copy + Owned, V: Owned>(
  self,
  memory: Memory<K, I, V>,
  run: Run<K>,
) -> Bool {
  children = memory.children(@group)
  slots = memory.slots(@group)
  @order == run.order
    and (if @children is some(arrangement) {
      arrangement.turns(children, run.children) and adds_only_new_groups(arrangement, children)
    } else {
      run.children == children
    })
    and if @slots is some(arrangement) {
      arrangement.turns(slots, run.slots) and adds_only_new_slots(arrangement, slots)
    } else {
      run.slots == slots
    }
}

spec fn adds_only_new_groups<K: Key + Copy + Owned>(
  arrangement: Arrangement<K, GroupId>,
  previous: [Child<K>],
) -> Bool {
  every id: GroupId { times(previous, id) == 0 or arrangement.adds(id) == 0 }
}

spec fn adds_only_new_slots<K: Key + Copy + Owned>(
  arrangement: Arrangement<K, Slot?>,
  previous: [Call<K, Slot?>],
) -> Bool {
  every slot: Slot {
    times(previous, some(slot)) == 0 or arrangement.adds(some(slot)) == 0
  }
}

// Whether the running group has just called this child, which hasn't run yet.
spec fn Pass.can_enter(self, id: GroupId) -> Bool {
  @is_consistent()
    and @memory.has_run_marked(@runs(), id)
    and @has_visits(id)
    and times(@frame.children.calls, id) == 1
    and not @runs().has(id)
}

// Whether `outer` is the frame that the running group was opened from.
spec fn Pass.can_resume(self, outer: Frame<K>, hidden: Hidden<I>?, offer: Offer<I>?) -> Bool {
  @is_sound()
    and identical(@visits.get(@frame.group)?.offer, offer)
    and @is_visiting(outer, hidden)
    and @scope.knows_changes(@memory, hidden, outer.group)
    and outer.is_matching(@memory)
    and not outer.above.has(outer.group)
    and identical(@frame.above, outer.above.with_entry(outer.group, outer.run()))
}

// Calling one of the running group's old children or values, or none, keeps a pass consistent.
proof fn Pass.may_match(self, before: Pass<K, I, V>) {
  require before.is_consistent(), @is_at(before), identical(@draft, before.draft)
  require @opened == before.opened, @frame.order == before.frame.order, @frame.is_matching(@memory)
  require every id: GroupId {
    times(@frame.children.calls, id) == times(before.frame.children.calls, id)
      or (times(@frame.children.calls, id) == 1 and @memory.parent(id) == @frame.group)
  }

  require every slot: Slot {
    times(@frame.slots.calls, some(slot)) == times(before.frame.slots.calls, some(slot))
      or (times(@frame.slots.calls, some(slot)) == 1 and @memory.owner(slot) == @frame.group)
  }

  claim @is_consistent()

  prove @draft.runs_are_called(@memory, @runs())
  prove @draft.calls_are_own(@memory, @runs())
  prove @draft.additions_are_called(@memory, @runs())
  prove @is_nested()
}

proof fn Pass.may_open(self, before: Pass<K, I, V>, group: GroupId) {
  require before.can_enter(group),
    identical(@memory, before.memory),
    identical(@draft, before.draft)
  require @frame.group == group, @frame.order == before.opened, @opened == before.opened + 1
  require @frame.children.calls.is_empty(),
    @frame.slots.calls.is_empty(),
    @frame.is_matching(@memory)
  require identical(
    @frame.above,
    before.frame.above.with_entry(before.frame.group, before.frame.run()),
  )
  claim @is_consistent() and @memory.has_run_marked(@runs(), none)

  prove every id: GroupId {
    if id != group { identical(@runs().get(id), before.runs().get(id)) }
  }

  prove @draft.parent(@memory, group) == before.frame.group
  prove @draft.calls_are_own(@memory, @runs())
  prove @draft.additions_are_called(@memory, @runs())
  prove @is_nested()
}

proof fn Pass.may_add_child(self, before: Pass<K, I, V>, child: GroupId) {
  require before.is_consistent(), @is_at(before), @frame.is_matching(@memory)
  require @opened == before.opened, @frame.order == before.frame.order
  require @memory.groups.turn(child.id) == before.draft.new_groups.size
  require identical(@draft, Draft { ..before.draft, new_groups: @draft.new_groups })
  require identical(
    @draft.new_groups,
    before.draft.new_groups + [NewGroup { parent: @frame.group }],
  )
  require @frame.slots.calls == before.frame.slots.calls
  require every id: GroupId {
    times(@frame.children.calls, id) == times(before.frame.children.calls, id) + Int(id == child)
  }

  require every id: arena.Id {
    (@memory.groups.turn(id) == before.draft.new_groups.size) == (id == child.id)
  }

  claim @is_consistent() and not @runs().has(child) and times(@frame.children.calls, child) == 1

  unfold before.is_consistent()
  prove not @memory.has(child) and before.draft.parent(@memory, child) is none
  prove every id: GroupId {
    if id != child {
      @draft.parent(@memory, id) == before.draft.parent(@memory, id)
    }
  }

  prove @draft.runs_are_called(@memory, @runs())
  prove @draft.calls_are_own(@memory, @runs())
  prove @draft.additions_are_called(@memory, @runs())
  prove @is_nested()
}

// The running group has closed, and the one around it is running again.
proof fn Pass.may_close(self, before: Pass<K, I, V>) {
  require before.is_consistent(), identical(@memory, before.memory), @opened == before.opened
  require @frame.is_matching(@memory), not @frame.above.has(@frame.group)
  require identical(before.frame.above, @frame.above.with_entry(@frame.group, @frame.run()))
  require identical(
    @draft.runs,
    before.draft.runs.with_entry(before.frame.group, before.frame.run()),
  )
  require @draft.top == before.draft.top, identical(@draft.new_values, before.draft.new_values)
  require @draft.new_groups.size == before.draft.new_groups.size
  require every at, new in @draft.new_groups { new.parent == before.draft.new_groups[at].parent }
  require @draft.has_revisions(@memory),
    every entry in @draft.reopened { before.runs().has(entry.group) }
  require every id in @draft.passed_up { before.runs().has(id) }
  claim @is_consistent() and every id: GroupId { identical(@runs().get(id), before.runs().get(id)) }

  unfold before.is_consistent()
  prove every id: GroupId { identical(@runs().get(id), before.runs().get(id)) }
  prove every id: GroupId {
    @draft.parent(@memory, id) == before.draft.parent(@memory, id)
  }

  prove @draft.calls_are_own(@memory, @runs())
}
