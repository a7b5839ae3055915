// What stays true while a draft is applied to the memory.

part of positional

// `base` is the memory once the draft's new groups and values are in it, but before any group's
// calls are revised. `waiting` has the groups whose revisions are still to be applied.
type Plan<K: Key + Copy + Owned, I: Equal + Copy + Owned, V: Owned> {
  base: Memory<K, I, V>,
  top: GroupId,
  runs: ProofOnly<Runs<K>>,
  waiting: ProofOnly<Runs<K>>,
}

spec fn Memory.has_new_groups(self, before: Memory<K, I, V>, groups: [NewGroup<I>]) -> Bool {
  every id: arena.Id {
    if groups.get(before.groups.turn(id)) is some(new) {
      @groups.get(id) is some(group)
        and group.parent == new.parent
        and group.children.is_empty()
        and group.slots.is_empty()
        and not group.marks.has_any()
        and group.reads is none
        and identical(group.opening, new.opening)
    } else {
      identical(@groups.get(id), before.groups.get(id))
    }
  }
}

spec fn Memory.has_new_values(self, before: Memory<K, I, V>, made: [NewValue<V>]) -> Bool {
  every slot: Slot {
    @owner(slot)
      == (made.get(before.values.turn(slot.id))?.remembered.owner else before.owner(slot))
  }
}

// Whether this is `before` without the calls' values.
spec fn Memory.lacks_values(self, before: Memory<K, I, V>, calls: [Call<K, Slot?>]) -> Bool {
  every slot: Slot {
    @owner(slot) == if times(calls, some(slot)) > 0 { none } else { before.owner(slot) }
  }
}

// Whether this is `before` with the draft's new groups and values, which nothing lists yet.
spec fn Memory.has_additions(self, before: Memory<K, I, V>, draft: Draft<K, I, V>) -> Bool {
  @root == before.root
    and (every slot: Slot { @owner(slot) == draft.owner(before, slot) })
    and every id: GroupId {
      @has(id) == (before.has(id) or draft.adds_group(before, id))
        and @parent(id) == draft.parent(before, id)
        and @children(id) == before.children(id)
        and @slots(id) == before.slots(id)
    }
}

spec fn Memory.plan(self, draft: Draft<K, I, V>) -> Plan<K, I, V> {
  waiting = draft.runs.filter((id, _) => revisions_of(draft.revisions, id) > 0)
  Plan { base: self, top: draft.top, runs: proof_only(draft.runs), waiting: proof_only(waiting) }
}

spec fn Plan.after(self, group: GroupId) -> Plan<K, I, V> {
  Plan { ..self, waiting: proof_only(@waiting.without(group)) }
}

spec fn Plan.ended(self) -> Plan<K, I, V> { Plan { ..self, waiting: proof_only(SpecMap()) } }

spec fn times_pending(pending: [(GroupId, GroupId)], id: GroupId) -> Int {
  pending.count(entry => entry.0 == id)
}

spec fn Plan.is_sound(self) -> Bool {
  opaque

  @base.has_parents() and @runs.has(@top) and @lists_agree() and @runs_are_called()
}

// A group lists only its own children and values, and each of those is in its old list or its new.
spec fn Plan.lists_agree(self) -> Bool {
  (every group: GroupId {
    every id: GroupId {
      listed = times(@base.children(group), id)
      called = if @runs.get(group) is some(run) { times(run.children, id) } else { 0 }
      max(listed, called) == Int(@base.parent(id) == group)
    }
  })
    and every group: GroupId {
      every slot: Slot {
        listed = times(@base.slots(group), some(slot))
        called = if @runs.get(group) is some(run) { times(run.slots, some(slot)) } else { 0 }
        max(listed, called) == Int(@base.owner(slot) == group)
      }
    }
}

spec fn Plan.runs_are_called(self) -> Bool {
  every id: GroupId {
    if @runs.get(id) is some(run) {
      @base.has(id)
        and if id != @top {
          birth(@top) < birth(id)
            and @base.parent(id) is some(parent)
            and @runs.get(parent) is some(above)
            and above.order < run.order
            and times(above.children, id) == 1
        }
    }
  }
}

// A group's run, once the memory has its calls.
spec fn Plan.applied(self, id: GroupId) -> Run<K>? {
  if @waiting.has(id) { none } else { @runs.get(id) }
}

// Whether a group's parent has gone, or no longer lists it.
spec fn Memory.is_cut_off(self, plan: Plan<K, I, V>, id: GroupId) -> Bool {
  plan.base.parent(id) is some(parent)
    and (not @has(parent) or (plan.applied(parent) is some(run) and times(run.children, id) == 0))
}

// Each group that's cut off has been removed or is pending, and no other is.
spec fn Memory.groups_follow(self, plan: Plan<K, I, V>, pending: [(GroupId, GroupId)]) -> Bool {
  @root == plan.base.root
    and (every id: GroupId {
      if @has(id) {
        plan.base.has(id)
          and @parent(id) == plan.base.parent(id)
          and @children(id)
            == if plan.applied(id) is some(run) { run.children } else { plan.base.children(id) }
      } else {
        not plan.runs.has(id) and if plan.base.has(id) { birth(plan.top) < birth(id) }
      }
    })
    and every id: GroupId {
      times_pending(pending, id) + Int(plan.base.has(id) and not @has(id))
        == Int(@is_cut_off(plan, id))
    }
}

// A value is held for as long as its owner lives and lists it.
spec fn Memory.values_follow(self, plan: Plan<K, I, V>) -> Bool {
  (every id: GroupId {
    if @has(id) {
      @slots(id) == if plan.applied(id) is some(run) { run.slots } else { plan.base.slots(id) }
    }
  })
    and every slot: Slot {
      @owner(slot)
        == if plan.base.owner(slot) is some(owner)
            and @has(owner)
            and not (plan.applied(owner) is some(run) and times(run.slots, some(slot)) == 0) {
              some(owner)
            } else {
              none
            }
    }
}

spec fn Memory.follows(self, plan: Plan<K, I, V>, pending: [(GroupId, GroupId)]) -> Bool {
  plan.is_sound() and @groups_follow(plan, pending) and @values_follow(plan)
}

spec fn Plan.expects(self, revision: Revision<K>) -> Bool {
  @waiting.has(revision.group)
    and @runs.get(revision.group) is some(run)
    and revision.leads_to(@base, run)
}

// Whether these are the revisions that the plan is waiting for.
spec fn Plan.expects_all(self, revisions: [Revision<K>]) -> Bool {
  (every revision in revisions {
    @runs.get(revision.group) is some(run) and revision.leads_to(@base, run)
  }) and every id: GroupId { revisions_of(revisions, id) == Int(@waiting.has(id)) }
}

proof fn Plan.has_ended(self) {
  require @expects_all([])
  claim identical(self, @ended())
}

proof fn Memory.starts_plan(self, before: Memory<K, I, V>, draft: Draft<K, I, V>) {
  require draft.fits(before), @has_additions(before, draft)
  claim @is_in_order(@plan(draft), [])
  claim @follows(@plan(draft), []) and @plan(draft).expects_all(draft.revisions)

  plan = @plan(draft)
  unfold draft.fits(before)
  prove every id: GroupId {
    if draft.adds_group(before, id) { not before.has(id) }
  }

  prove plan.runs_are_called()
  prove plan.lists_agree()
  prove @has_parents()
  prove plan.is_sound()
  prove @groups_follow(plan, [])
  prove @values_follow(plan)
}

// Whether this is `before` with new slots for one group, and without the values that it dropped.
spec fn Memory.has_slots_of(
  self,
  before: Memory<K, I, V>,
  group: GroupId,
  slots: [Call<K, Slot?>],
) -> Bool {
  @root == before.root
    and (every id: GroupId {
      @has(id) == before.has(id)
        and @parent(id) == before.parent(id)
        and @children(id) == before.children(id)
        and @slots(id) == if id == group { slots } else { before.slots(id) }
    })
    and every slot: Slot {
      is_dropped = times(before.slots(group), some(slot)) > times(slots, some(slot))
      @owner(slot) == if is_dropped { none } else { before.owner(slot) }
    }
}

proof fn Memory.slots_follow(self, before: Memory<K, I, V>, plan: Plan<K, I, V>, group: GroupId) {
  require before.follows(plan, []), plan.waiting.has(group), plan.runs.has(group)
  require @has_slots_of(before, group, plan.runs[group].slots)
  claim @groups_follow(plan, []) and @values_follow(plan.after(group))
}

// Whether this is `before` with new children for one group, which has dropped these.
spec fn Memory.has_children_of(
  self,
  before: Memory<K, I, V>,
  group: GroupId,
  children: [Child<K>],
  dropped: [Child<K>],
) -> Bool {
  @root == before.root
    and (every slot: Slot { @owner(slot) == before.owner(slot) })
    and every id: GroupId {
      @has(id) == before.has(id)
        and @parent(id) == before.parent(id)
        and @children(id) == (if id == group { children } else { before.children(id) })
        and @slots(id) == before.slots(id)
        and times(dropped, id) == max(times(before.children(group), id) - times(children, id), 0)
    }
}

proof fn Memory.children_follow(
  self,
  before: Memory<K, I, V>,
  plan: Plan<K, I, V>,
  group: GroupId,
  dropped: [Child<K>],
) {
  require plan.is_sound(), plan.waiting.has(group), plan.runs.has(group)
  require before.groups_follow(plan, []), before.values_follow(plan.after(group))
  require @has_children_of(before, group, plan.runs[group].children, dropped)
  claim @follows(plan.after(group), dropped.map(child => (child.id, group)))

  pending = dropped.map(child => (child.id, group))
  prove every id: GroupId { times_pending(pending, id) == times(dropped, id) }
  prove @groups_follow(plan.after(group), pending)
}

// Whether this is `before` without one group and its values.
spec fn Memory.lacks_group(self, before: Memory<K, I, V>, group: GroupId) -> Bool {
  @root == before.root
    and before.has(group)
    and not @has(group)
    and @lacks_values(before, before.slots(group))
    and every id: GroupId {
      if id != group {
        @has(id) == before.has(id)
          and @parent(id) == before.parent(id)
          and @children(id) == before.children(id)
          and @slots(id) == before.slots(id)
      }
    }
}

proof fn Memory.removal_follows(
  self,
  before: Memory<K, I, V>,
  plan: Plan<K, I, V>,
  was: [(GroupId, GroupId)],
  pending: [(GroupId, GroupId)],
  group: GroupId,
) {
  require before.follows(plan, was), times_pending(was, group) > 0, @lacks_group(before, group)
  require every id: GroupId {
    times_pending(pending, id)
      == times_pending(was, id) - Int(id == group) + times(before.children(group), id)
  }

  claim @follows(plan, pending)

  prove before.is_cut_off(plan, group)
  prove birth(plan.top) < birth(group)
  prove not plan.runs.has(group)
  prove @groups_follow(plan, pending)
}

// Whether a value that `before` held is now the edited one, or is unchanged if there's none.
spec fn Memory.has_edit(self, before: Memory<K, I, V>, slot: Slot, edited: V?) -> Bool {
  if before.values.get(slot.id) is some(was) {
    @values.get(slot.id) is some(now) and identical(now.value, edited else was.value)
  }
}

// Whether each value that the memory held is either still in it, or is here once.
spec fn Removed.accounts_for(self, held: Arena<Remembered<V>>) -> Bool {
  @values.size == @slots.size
    and (every at, slot in @slots {
      @base.get(slot.id) is some(was) and identical(@values[at], was.value)
    })
    and every slot: Slot {
      if held.get(slot.id) is none {
        @slots.count_of(slot) == Int(@base.get(slot.id) is not none)
      } else {
        @slots.count_of(slot) == 0 and identical(held.get(slot.id), @base.get(slot.id))
      }
    }
}

spec fn Draft.last_pass(self, removed: Removed<K, V>) -> LastPass<K, I, V> {
  LastPass {
    runs: proof_only(@runs),
    visits: proof_only(@visits),
    edited: proof_only(SpecMap.of(@edited_values)),
    cleaned: proof_only(removed.slots.reversed()),
  }
}

proof fn Memory.ends_pass(
  self,
  before: Memory<K, I, V>,
  draft: Draft<K, I, V>,
  plan: Plan<K, I, V>,
  removed: Removed<K, V>,
) {
  require draft.fits(before),
    plan.base.has_additions(before, draft),
    identical(plan.runs, draft.runs)
  require every slot: Slot {
    plan.base.has_edit(before, slot, draft.edited_values.get(slot))
  }

  require @follows(plan.ended(), []), identical(@last_pass, draft.last_pass(removed))
  require identical(removed.base, plan.base.values), removed.accounts_for(@values)
  claim @is_tree() and @stores_calls(before) and @cleans_up_once(before, removed.values.reversed())

  unfold plan.ended().is_sound()
  prove @has_parents()

  // What the pass made is listed by a group that ran, so it stays.
  prove every slot: Slot {
    if draft.adds_value(before, slot) { before.owner(slot) is none and @owner(slot) is not none }
  }

  prove every slot in removed.slots { before.owner(slot) is not none }
  prove every at, slot in removed.slots { @is_latest(before, slot, removed.values[at]) }
}

proof fn Memory.has_only_root(self) {
  require @is_tree(), @children(@root).is_empty(), @slots(@root).is_empty()
  claim @is_empty()

  prove every id: GroupId {
    if @has(id) { id == @root }
  } by {
    @is_root(id)
  }
}

proof fn Memory.is_root(self, id: GroupId) {
  require @is_tree(), @children(@root).is_empty(), @has(id)
  decreases birth(id)
  claim id == @root

  if @parent(id) is some(parent) { @is_root(parent) }
}
