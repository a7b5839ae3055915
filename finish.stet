// Applies a pass's draft to the memory, and reports what changed.

part of positional

// Directly after the sibling `after`, or first in the parent if that's none.
pub data Place { parent: GroupId, after: GroupId? }

pub type Change<K: Key + Copy + Owned> =
  // The group, and the parent that it was in. Each group inside it has already been reported.
  | vanished(GroupId, GroupId)
  | appeared(Child<K>, Place)
  // A group only moves among its siblings, and as few of those are moved as can be.
  | moved(GroupId, Place)
  // The group's input or provided value has changed, or it has gained or lost one. `Memory.input`
  // and `Memory.provided` have the new ones.
  | updated(GroupId)

pub data Report<K: Key + Copy + Owned, V: Owned> {
  // Applying these in order turns the last pass's tree into this one's.
  changes: List<Change<K>>,
  // The values that are no longer asked for. A group's come after those of the groups inside it.
  cleanup: List<V>,
}

fn Memory.finish(edit self, top: GroupId, take draft: Draft<K, I, V>) -> Report<K, V> {
  proved require draft.lists_passed_up(self)
  spec before = old self
  spec whole = old draft
  spec fits = whole.fits(before) and whole.top == top
  claim @keeps_mark_links(old self)
  claim @root == before.root and identical(@last_pass.runs, whole.runs)
  claim if whole.edited_values.is_empty() { @has_updated_nothing() }
  claim if fits { @is_tree() and @keeps_read_links(before) }
  claim if fits and before.is_valid() { @keeps_promises(before, top, result) }

  @clear_marks(top, draft.passed_up)
  proof @reads_stay_linked(before)

  // The new ids were predicted from the arenas as they were, so nothing can be removed before this.
  @add_groups(take draft.new_groups)
  @store_values(take draft.new_values, take draft.edited_values)

  prove @has_additions(before, whole) and @has_new_offers(before, whole)
  spec plan = @plan(whole)
  proof if fits { @starts_plan(before, whole) }
  var removed = Removed<K, V> { base: proof_only(@values) }, changes = List<Change<K>>()
  @revise_all(take draft.revisions, edit removed, edit changes, proof_only(plan))
  prove every id: GroupId {
    if @has(id) and before.has(id) { identical(@input(id), before.input(id)) }
  }

  prove @clears_passed_up(before, whole.passed_up)
  prove if fits {
    (every entry in whole.reopened { whole.runs.has(entry.group) })
      and every id in whole.passed_up { whole.runs.has(id) }
  } by {
    unfold whole.fits(before)
  }

  prove @has_new_offers(before, whole)

  // This halfway step keeps the proof of the same fact below quick.
  prove if fits { @keeps_read_links(before) }
  spec revised = self
  @store_openings(take draft.reopened, edit changes)
  @store_reads(take draft.reads)
  prove if fits {
    @stores_offers(before, whole.visits) and @stores_reads(before, whole.visits)
  } by {
    @stores_visits(revised, before, whole)
  }

  prove if fits { @keeps_read_links(before) }
  spec applied = self
  @last_pass = proof_only(whole.last_pass(removed))
  proof @reads_stay_linked(applied)
  prove if fits { @keeps_other_inputs(before) }
  proof if fits {
    @ends_pass(before, whole, plan, removed)
    @ends_in_order(before, whole, plan.ended(), removed.slots)
    if before.is_valid() {
      @ends_with_marks(before, whole)
      @ends_with_answers(before, whole)
      prove @runs_passed_up_groups(before) by { unfold whole.fits(before) }
    }
  }

  removed.groups.reverse()
  removed.groups.append(changes)
  removed.values.reverse()
  Report { changes: take removed.groups, cleanup: take removed.values }
}

fn Memory.add_groups(edit self, take groups: List<NewGroup<I>>) {
  claim @keeps_mark_links(old self)
  claim @has_new_groups(old self, groups)
  claim if (old self).has_parents() { @keeps_read_links(old self) }

  for at, group in take groups {
    invariant every id: arena.Id { @groups.turn(id) == max((old @groups).turn(id) - at, -1) }

    _ = @groups.add(Group { parent: group.parent, opening: take group.opening })
  }
}

fn Memory.store_values(edit self, take made: List<NewValue<V>>, take edited: Map<Slot, V>) {
  claim identical(@groups, old @groups) and @has_new_values(old self, made)
  claim every slot: Slot { @has_edit(old self, slot, edited.get(slot)) }
  claim @keeps_read_links(old self)

  spec all = made
  for at, new in take made {
    invariant @has_new_values(old self, all[..at])
    invariant every slot: Slot { @has_edit(old self, slot, none) }
    invariant every id: arena.Id { @values.turn(id) == max((old @values).turn(id) - at, -1) }

    _ = @values.add(take new.remembered)
  }

  spec wanted = edited
  edits = edited.into_list()
  spec listed = edits
  for at, (slot, value) in take edits {
    invariant every other: Slot {
      is_done = any i in 0..at { listed[i].0 == other }
      @has_edit(old self, other, if is_done { wanted.get(other) } else { none })
    }

    @remembered(slot).value = value
  }
}

fn Memory.store_openings(
  edit self,
  take reopened: List<Reopened<I>>,
  edit changes: List<Change<K>>,
) {
  proved require every entry in reopened { not @has_passed_up(entry.group) }
  claim @keeps_mark_links(old self) and @has_shape_of(old self) and identical(@values, old @values)
  claim @keeps_passed_up(old self)
  claim every id: GroupId { @is_invalid(id) == (old self).is_invalid(id) }
  claim @keeps_read_links(old self) and @keeps_own_reads(old self)
  claim @has_offers_from(old self, old reopened)
  claim every id: GroupId {
    identical(@input(id), (old self).input(id)) or any entry in old reopened { entry.group == id }
  }

  for at, next in take reopened {
    invariant @has_offers_from(old self, (old reopened)[..at])

    spec was = self
    id = next.group
    edit stored = @group(id).opening
    if next.opening.updates(stored) { changes.push(:updated(id)) }
    offered = offered_name(stored.offer(), next.opening.offer())
    stored = take next.opening

    // Only this group's link can be wrong, and only under the name that it offers.
    prove if was.are_reads_linked() {
      @are_reads_downward() and every other: GroupId {
        every name: Text {
          @is_read_linked(other, name) or (other == id and offered == name)
        }
      }
    }

    if offered is some(name) { @relink(id, name) }
    prove @keeps_read_links(was)
  }
}

// Returns the values that the pass made, in the order of a vanished group's.
fn Memory.abandon(edit self, take draft: Draft<K, I, V>) -> List<V> {
  proved require if @is_tree() and @has(draft.top) { draft.fits(self) }
  spec whole = old draft
  claim @is_same_as(old self) and @keeps_mark_links(old self) and @keeps_read_links(old self)
  claim if (old self).is_tree() { @is_tree() }
  claim any sorted: List<NewValue<V>> {
    whole.gives_back(sorted, result)
      and if (old self).is_tree() and (old self).has(whole.top) {
        whole.has_parents_first(old self, sorted)
      }
  }

  claim every id: GroupId {
    if whole.adds_group(old self, id) { @groups.is_spent(id.id) }
  }

  claim every slot: Slot {
    if whole.adds_value(old self, slot) { @values.is_spent(slot.id) }
  }

  @groups.retire_future_ids(draft.new_groups.size)
  @values.retire_future_ids(draft.new_values.size)

  // A group is opened after its parent, and after all that's in its earlier siblings. The sort is
  // stable, so its own values stay in the order of their calls.
  draft.new_values.sort_by_int(new => new.order)
  spec sorted = draft.new_values
  proof if whole.fits(old self) { whole.sorts_parents_first(old self, sorted) }

  var made = List<V>()
  while draft.new_values.pop() is some(new) {
    invariant made.size + draft.new_values.size == sorted.size
      and draft.new_values.is_prefix_of(sorted)

    made.push(take new.remembered.value)
  }

  prove whole.gives_back(sorted, made)
  made
}
