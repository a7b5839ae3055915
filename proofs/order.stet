// Why values are removed with parents' first, so that the report has children's first.

part of positional

// Whether a group can lose no more values in this pass.
spec fn Memory.is_done(self, plan: Plan<K, I, V>, id: GroupId) -> Bool {
  not @has(id) or birth(id) < birth(plan.top) or plan.applied(id) is not none
}

spec fn Memory.is_done_above(self, plan: Plan<K, I, V>, id: GroupId) -> Bool {
  every above: GroupId {
    if plan.base.is_inside(id, above) { @is_done(plan, above) }
  }
}

// A group only loses values, or is cut off, once every group above it is done.
spec fn Memory.is_in_order(self, plan: Plan<K, I, V>, slots: [Slot]) -> Bool {
  opaque

  (every j in 0..slots.size {
    every i in 0..j { not plan.base.is_deeper(slots[i], slots[j]) }
  })
    and (every slot in slots {
      plan.base.owner(slot) is some(owner) and @is_done_above(plan, owner)
    })
    and every id: GroupId {
      if @is_cut_off(plan, id) { @is_done_above(plan, id) }
    }
}

// Whether all that has been removed since `before` was among these calls.
spec fn Removed.adds_from(self, before: Removed<K, V>, calls: [Call<K, Slot?>]) -> Bool {
  before.slots.is_prefix_of(@slots)
    and every at in before.slots.size..@slots.size { times(calls, some(@slots[at])) > 0 }
}

// Whether no group that's still waiting was opened before this one.
spec fn Plan.is_next(self, group: GroupId) -> Bool {
  @runs.get(group) is some(next) and every id: GroupId {
    if @waiting.has(id) and @runs.get(id) is some(run) { next.order <= run.order }
  }
}

proof fn Plan.opens_outer_first(self, id: GroupId, above: GroupId) {
  require @is_sound(), @runs.has(id), @base.is_inside(id, above)
  decreases birth(id)
  claim birth(above) < birth(@top)
    or (@runs.get(above) is some(run) and run.order < @runs[id].order)

  if id != @top and @base.parent(id) is some(parent) and parent != above {
    @opens_outer_first(parent, above)
  }
}

// One group, which wasn't done, loses values and may cut off its children.
proof fn Memory.stays_in_order(
  self,
  before: Memory<K, I, V>,
  plan: Plan<K, I, V>,
  next: Plan<K, I, V>,
  group: GroupId,
  was: [Slot],
  slots: [Slot],
) {
  require before.is_in_order(plan, was), identical(next.base, plan.base), was.is_prefix_of(slots)
  require every at in was.size..slots.size { plan.base.owner(slots[at]) == group }
  require not before.is_done(plan, group), before.is_done_above(plan, group), @is_done(next, group)
  require every id: GroupId {
    if before.is_done(plan, id) { @is_done(next, id) }
  }

  require every id: GroupId {
    if @is_cut_off(next, id) { before.is_cut_off(plan, id) or plan.base.parent(id) == group }
  }

  claim @is_in_order(next, slots)
}

proof fn Memory.revision_is_in_order(
  self,
  before: Memory<K, I, V>,
  plan: Plan<K, I, V>,
  group: GroupId,
  was: Removed<K, V>,
  removed: Removed<K, V>,
) {
  require before.follows(plan, []), before.is_in_order(plan, was.slots)
  require plan.waiting.has(group), plan.is_next(group), removed.adds_from(was, before.slots(group))
  require every id: GroupId { @has(id) == before.has(id) }
  claim @is_in_order(plan.after(group), removed.slots)

  prove every above: GroupId {
    if plan.base.is_inside(group, above) { before.is_done(plan, above) }
  } by {
    plan.opens_outer_first(group, above)
  }

  @stays_in_order(before, plan, plan.after(group), group, was.slots, removed.slots)
}

proof fn Memory.removal_is_in_order(
  self,
  before: Memory<K, I, V>,
  plan: Plan<K, I, V>,
  pending: [(GroupId, GroupId)],
  group: GroupId,
  was: Removed<K, V>,
  removed: Removed<K, V>,
) {
  require before.follows(plan, pending), before.is_in_order(plan, was.slots)
  require times_pending(pending, group) > 0,
    @lacks_group(before, group),
    removed.adds_from(was, before.slots(group))
  claim @is_in_order(plan, removed.slots)

  @stays_in_order(before, plan, plan, group, was.slots, removed.slots)
}

// Adding groups doesn't change what's inside what.
proof fn Memory.keeps_inside(self, before: Memory<K, I, V>, id: GroupId, above: GroupId) {
  require before.is_inside(id, above)
  require every other: GroupId {
    if before.has(other) { @parent(other) == before.parent(other) }
  }

  decreases birth(id)
  claim @is_inside(id, above)

  if before.parent(id) is some(parent) and parent != above { @keeps_inside(before, parent, above) }
}

proof fn Memory.ends_in_order(
  self,
  before: Memory<K, I, V>,
  draft: Draft<K, I, V>,
  plan: Plan<K, I, V>,
  slots: [Slot],
) {
  require plan.base.has_additions(before, draft),
    @is_in_order(plan, slots),
    @last_pass.cleaned == slots.reversed()
  claim @cleans_up_children_first(before)

  prove every id: GroupId {
    every above: GroupId {
      if before.is_inside(id, above) { plan.base.is_inside(id, above) }
    }
  } by {
    plan.base.keeps_inside(before, id, above)
  }
}

proof fn Draft.opens_outer_first(self, memory: Memory<K, I, V>, id: GroupId, above: GroupId) {
  require @runs_are_called(memory, @runs), @runs.has(id), @runs.has(above)
  require @is_inside(memory, id, above)
  decreases birth(id)
  claim @runs[above].order < @runs[id].order

  if @parent(memory, id) is some(parent) and parent != above {
    @opens_outer_first(memory, parent, above)
  }
}

// An abandoned pass's values are sorted by when their groups were opened, which is parents first.
proof fn Draft.sorts_parents_first(self, memory: Memory<K, I, V>, sorted: [NewValue<V>]) {
  require @fits(memory), is_permutation(sorted, @new_values)
  require every j in 0..sorted.size {
    every i in 0..j { sorted[i].order <= sorted[j].order }
  }

  claim @has_parents_first(memory, sorted)

  prove every id: GroupId {
    every above: GroupId {
      if @runs.has(id) and @runs.has(above) and @is_inside(memory, id, above) {
        @runs[above].order < @runs[id].order
      }
    }
  } by {
    @opens_outer_first(memory, id, above)
  }
}
