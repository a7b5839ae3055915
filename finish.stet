// Applies a pass's draft to the memory, and reports what changed.

part of positional

// Directly after the sibling `after`, or first in the parent if that's none.
pub data Place { parent: GroupId, after: GroupId? }

pub type Change<K: Key + Copy + Owned> =
  // The group, and the parent that it was in. Each group inside it has already been reported.
  | vanished(GroupId, GroupId)
  | appeared(Child<K>, Place)
  // A group only moves among its siblings, and as few of those are moved as can be.
  | moved(GroupId, Place)
  // The group's input is different. `Memory.input` has the new one.
  | updated(GroupId)

pub data Report<K: Key + Copy + Owned, V: Owned> {
  // Applying these in order turns the last pass's tree into this one's.
  changes: List<Change<K>>,
  // The values that are no longer asked for. A group's come after those of the groups inside it.
  cleanup: List<V>,
}

// What has left the tree so far, with parents first. The report has it in reverse.
type Removed<K: Key + Copy + Owned, V: Owned> { groups: List<Change<K>> = [], values: List<V> = [] }

fn Memory.finish(edit self, top: GroupId, take draft: Draft<K, I, V>) -> Report<K, V> {
  claim @keeps_links(old self)

  // The new ids were predicted from the arenas as they were, so nothing can be removed before this.
  @add_groups(take draft.new_groups)
  @store_values(take draft.new_values, take draft.edited_values)
  @clear_marks(top)

  var revisions = take draft.revisions, removed = Removed<K, V> {}, changes = List<Change<K>>()
  revisions.sort_by_int(revision => revision.order)
  for revision in take revisions { @revise(revision, edit removed, edit changes) }

  for (group, input) in take draft.changed_inputs {
    invariant @keeps_links(old self)

    @group(group).input = input
    changes.push(:updated(group))
  }

  removed.groups.reverse()
  removed.groups.append(changes)
  removed.values.reverse()
  Report { changes: take removed.groups, cleanup: take removed.values }
}

fn Memory.add_groups(edit self, take groups: List<NewGroup<I>>) {
  claim @keeps_links(old self)

  for group in take groups {
    _ = @groups.add(Group { parent: group.parent, input: take group.input })
  }
}

fn Memory.store_values(edit self, take made: List<Remembered<V>>, take edited: Map<Slot, V>) {
  claim identical(@groups, old @groups)

  for remembered in take made { _ = @values.add(remembered) }
  edits = edited.into_list()
  for (slot, value) in take edits { @remembered(slot).value = value }
}

// Returns the values that the pass made, newest first.
fn Memory.abandon(edit self, take draft: Draft<K, I, V>) -> List<V> {
  @groups.retire_future_ids(draft.new_groups.size)
  @values.retire_future_ids(draft.new_values.size)
  var made = List<V>()
  while draft.new_values.pop() is some(remembered) { made.push(take remembered.value) }
  made
}

fn Memory.revise(
  edit self,
  take revision: Revision<K>,
  edit removed: Removed<K, V>,
  edit changes: List<Change<K>>,
) {
  claim @keeps_links(old self)

  Revision { group, children, slots, .. } = take revision
  if take slots is some(arrangement) {
    @remove_values(arrangement.apply(edit @group(group).slots), edit removed)
  }

  if take children is some(arrangement) {
    report_places(group, @children(group), arrangement, edit changes)
    dropped = arrangement.apply(edit @group(group).children)
    @remove_trees(group, dropped, edit removed)
  }
}

fn report_places<K: Key + Copy + Owned>(
  parent: GroupId,
  previous: [Child<K>],
  arrangement: Arrangement<K, GroupId>,
  edit changes: List<Change<K>>,
) {
  stays = moves.stationary(arrangement.kept_positions())
  var after = previous[..arrangement.prefix].last()?.id, kept = 0
  for step in arrangement.steps {
    match step {
      :kept(position) => {
        id = previous[position].id
        if not stays[kept] { changes.push(:moved(id, Place { parent, after })) }
        kept += 1
        after = id
      }

      :added(child) => {
        changes.push(:appeared(child, Place { parent, after }))
        after = child.id
      }
    }
  }
}

// This is a loop and not a recursion, so that no tree is too deep to remove.
fn Memory.remove_trees(edit self, parent: GroupId, tops: [Child<K>], edit removed: Removed<K, V>) {
  claim @keeps_links(old self)

  var pending = tops.map(top => (top.id, parent))
  pending.reverse()
  while pending.pop() is some((id, owner)) {
    invariant @keeps_links(old self)

    group = @groups.remove(id.id) else panic("a group has only one parent")
    removed.groups.push(:vanished(id, owner))
    @remove_values(group.slots, edit removed)
    for child in reverse group.children { pending.push((child.id, id)) }
  }
}

fn Memory.remove_values(edit self, calls: [Call<K, Slot?>], edit removed: Removed<K, V>) {
  for call in calls {
    slot = call.id else continue
    remembered = @values.remove(slot.id) else panic("a value has only one owner")
    removed.values.push(take remembered.value)
  }
}
