// Gives each group that ran its new children and values, and removes those that it dropped.
//
// A `plan` is only for the proofs (proofs/applying.stet), and costs nothing at run time.

part of positional

// What has left the tree so far, with parents first. The report has it in reverse.
type Removed<K: Key + Copy + Owned, V: Owned> {
  groups: List<Change<K>> = [],
  values: List<V> = [],
  // The slot that each of those values had, and what the memory held before any was removed.
  slots: ProofOnly<List<Slot>> = proof_only([]),
  base: ProofOnly<Arena<Remembered<V>>>,
}

fn Memory.revise_all(
  edit self,
  take revisions: List<Revision<K>>,
  edit removed: Removed<K, V>,
  edit changes: List<Change<K>>,
  plan: ProofOnly<Plan<K, I, V>>,
) {
  spec fits = (old self).follows(plan, [])
    and (old self).is_in_order(plan, (old removed).slots)
    and plan.expects_all(old revisions)
  claim @keeps_all_but_calls(old self)
  claim if (old removed).accounts_for(old @values) { removed.accounts_for(@values) }
  claim if fits {
    @follows(plan.ended(), []) and @is_in_order(plan.ended(), removed.slots)
  }

  var sorted = take revisions
  sorted.sort_by_int(revision => revision.order)
  spec all = sorted
  spec var now: Plan<K, I, V> = plan
  for at, revision in take sorted {
    invariant identical(now.ended(), plan.ended())
    invariant if fits {
      @follows(now, []) and @is_in_order(now, removed.slots) and now.expects_all(all[at..])
    }

    spec group = revision.group
    prove if fits { now.is_next(group) }
    @revise(revision, edit removed, edit changes, proof_only(now))
    spec now = now.after(group)
  }

  proof if fits { now.has_ended() }
}

fn Memory.revise(
  edit self,
  take revision: Revision<K>,
  edit removed: Removed<K, V>,
  edit changes: List<Change<K>>,
  plan: ProofOnly<Plan<K, I, V>>,
) {
  spec fits = (old self).follows(plan, [])
    and (old self).is_in_order(plan, (old removed).slots)
    and plan.expects(old revision)
    and plan.is_next((old revision).group)
  claim @keeps_all_but_calls(old self)
  claim if (old removed).accounts_for(old @values) { removed.accounts_for(@values) }
  claim if fits {
    @follows(plan.after(revision.group), [])
      and @is_in_order(plan.after(revision.group), removed.slots)
  }

  spec before = self
  Revision { group, children, slots, .. } = take revision
  if take slots is some(arrangement) { @revise_slots(group, arrangement, edit removed) }

  prove if fits { @has_slots_of(before, group, plan.runs[group].slots) }
  proof if fits { @slots_follow(before, plan, group) }
  spec between = self
  var dropped = List<Child<K>>()
  if take children is some(arrangement) {
    report_places(group, @children(group), arrangement, edit changes)
    dropped = @revise_children(group, arrangement)
  }

  prove if fits {
    @has_children_of(between, group, plan.runs[group].children, dropped)
  }

  proof if fits {
    @children_follow(between, plan, group, dropped)
    @revision_is_in_order(before, plan, group, old removed, removed)
  }

  @remove_trees(group, dropped, edit removed, proof_only(plan.after(group)))
}

fn Memory.revise_slots(
  edit self,
  group: GroupId,
  take arrangement: Arrangement<K, Slot?>,
  edit removed: Removed<K, V>,
) {
  claim @keeps_all_but_calls(old self)
  claim if (old removed).accounts_for(old @values) { removed.accounts_for(@values) }
  claim removed.adds_from(old removed, (old self).slots(group))
  claim arrangement.turns((old self).slots(group), @slots(group))
  claim if adds_only_new_slots(arrangement, (old self).slots(group)) {
    @has_slots_of(old self, group, @slots(group))
  }

  @remove_values(arrangement.apply(edit @group(group).slots), edit removed)
}

// Returns the children that were dropped.
fn Memory.revise_children(
  edit self,
  group: GroupId,
  take arrangement: Arrangement<K, GroupId>,
) -> List<Child<K>> {
  claim @keeps_all_but_calls(old self) and identical(@values, old @values)
  claim arrangement.turns((old self).children(group), @children(group))
  claim if adds_only_new_groups(arrangement, (old self).children(group)) {
    @has_children_of(old self, group, @children(group), result)
  }

  arrangement.apply(edit @group(group).children)
}

fn report_places<K: Key + Copy + Owned>(
  parent: GroupId,
  previous: [Child<K>],
  arrangement: Arrangement<K, GroupId>,
  edit changes: List<Change<K>>,
) {
  stays = moves.stationary(arrangement.matched_positions())
  var after = previous[..arrangement.prefix].last()?.id, matched = 0
  for step in arrangement.steps {
    match step {
      :matched(position) => {
        id = previous[position].id
        if not stays[matched] { changes.push(:moved(id, Place { parent, after })) }
        matched += 1
        after = id
      }

      :added(child) => {
        changes.push(:appeared(child, Place { parent, after }))
        after = child.id
      }
    }
  }
}

// This is a loop and not a recursion, so that no tree is too deep to remove.
fn Memory.remove_trees(
  edit self,
  parent: GroupId,
  tops: [Child<K>],
  edit removed: Removed<K, V>,
  plan: ProofOnly<Plan<K, I, V>>,
) {
  spec fits = (old self).follows(plan, tops.map(top => (top.id, parent)))
    and (old self).is_in_order(plan, (old removed).slots)
  claim @keeps_all_but_calls(old self)
  claim if (old removed).accounts_for(old @values) { removed.accounts_for(@values) }
  claim if fits { @follows(plan, []) and @is_in_order(plan, removed.slots) }

  var pending = List<(GroupId, GroupId)>()
  push_children(edit pending, parent, tops)
  while pending.pop() is some((id, owner)) {
    invariant if fits {
      @follows(plan, pending) and @is_in_order(plan, removed.slots)
    }

    spec before = self
    spec rest = pending
    spec was = removed
    group = @remove_group(id, edit removed)
    removed.groups.push(:vanished(id, owner))
    push_children(edit pending, id, group.children)
    proof if fits {
      @removal_follows(before, plan, rest + [(id, owner)], pending, id)
      @removal_is_in_order(before, plan, rest + [(id, owner)], id, was, removed)
    }
  }
}

fn Memory.remove_group(edit self, id: GroupId, edit removed: Removed<K, V>) -> Group<K, I> {
  claim @keeps_all_but_calls(old self) and @lacks_group(old self, id)
  claim if (old removed).accounts_for(old @values) { removed.accounts_for(@values) }
  claim removed.adds_from(old removed, (old self).slots(id))
  claim result.children == (old self).children(id)

  group = @groups.remove(id.id) else panic("a group has only one parent")
  prove @keeps_mark_links(old self)
  @forget_reads(id, group)

  // These two halfway steps keep the proof of the first claim quick.
  prove @keeps_mark_links(old self)
  @remove_values(group.slots, edit removed)
  group
}

// Pushes each child with its parent, so that the first is popped first.
fn push_children<K: Key + Copy + Owned>(
  edit pending: List<(GroupId, GroupId)>,
  parent: GroupId,
  children: [Child<K>],
) {
  claim every id: GroupId {
    times_pending(pending, id) == times_pending(old pending, id) + times(children, id)
  }

  for child in reverse children { pending.push((child.id, parent)) }
}

fn Memory.remove_values(edit self, calls: [Call<K, Slot?>], edit removed: Removed<K, V>) {
  claim identical(@groups, old @groups) and @lacks_values(old self, calls)
  claim removed.adds_from(old removed, calls)
  claim if (old removed).accounts_for(old @values) { removed.accounts_for(@values) }

  for call in calls {
    slot = call.id else continue
    remembered = @values.remove(slot.id) else panic("a value has only one owner")
    removed.values.push(take remembered.value)
    removed.slots = proof_only(removed.slots + [slot])
  }
}
