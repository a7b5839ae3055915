// What a body can do during a pass.

part of positional

// A pass in progress. Its methods act on the innermost group that's running.
pub unique type Pass<K: Key + Copy + Owned, I: Equal + Copy + Owned, V: Owned> {
  memory: read Memory<K, I, V>,
  frame: Frame<K>,
  draft: Draft<K, I, V>,
  opened: Size,
}

// A group that's running.
type Frame<K: Key + Copy + Owned> {
  group: GroupId,
  // How many groups were opened before this one.
  order: Size,
  children: Matcher<K, GroupId>,
  slots: Matcher<K, Slot?>,
}

// All that a pass would change. New groups and values are in the order of their future ids.
type Draft<K: Key + Copy + Owned, I: Equal + Copy + Owned, V: Owned> {
  new_groups: List<NewGroup<I>> = [],
  new_values: List<Remembered<V>> = [],
  // Changed copies of values from earlier passes.
  edited_values: Map<Slot, V> = Map(),
  changed_inputs: List<(GroupId, I?)> = [],
  revisions: List<Revision<K>> = [],
}

type NewGroup<I: Equal + Copy + Owned> { parent: GroupId, input: I? = none }

// What has to change in a group that ran.
type Revision<K: Key + Copy + Owned> {
  group: GroupId,
  order: Size,
  children: Arrangement<K, GroupId>?,
  slots: Arrangement<K, Slot?>?,
}

// Returns the group that's running.
pub fn Pass.current(self) -> GroupId { @frame.group }

// Runs `body` in a child group. Siblings with the same name are told apart by their order.
pub fn Pass.group<K, I, V, E>(edit self, name: Str, body: fn(edit Pass<K, I, V>) fails E) fails E {
  @enter(@unkeyed_child(name), none, body)
}

// Runs `body` in a child group that follows its key wherever that moves among its siblings.
pub fn Pass.keyed<K, I, V, E>(edit self, name: Str, key: K, body: fn(edit Pass<K, I, V>) fails E)
    fails E | DuplicateKey<K> {
  @enter(@keyed_child(name, key), none, body)
}

// Like `group`, but skips `body` if the input is equal to the last one and nothing in the group is
// invalid. So `body` must depend on nothing but the input and the group's own values.
pub fn Pass.memo<K, I, V, E>(edit self, name: Str, input: I, body: fn(edit Pass<K, I, V>) fails E)
    fails E {
  group = @unkeyed_child(name)
  if not @memory.can_skip(group, input) { @enter(group, input, body) }
}

// A group that follows its key as `keyed` does, and is skipped as `memo` is.
pub fn Pass.keyed_memo<K, I, V, E>(
  edit self,
  name: Str,
  key: K,
  input: I,
  body: fn(edit Pass<K, I, V>) fails E,
) fails E | DuplicateKey<K> {
  group = @keyed_child(name, key)
  if not @memory.can_skip(group, input) { @enter(group, input, body) }
}

// Returns the slot of the value that this call remembered in the last pass, or of a new one from
// `make`. Calls with the same name are told apart by their order.
pub fn Pass.remember<K, I, V, E>(edit self, name: Str, make: fn() -> V fails E) -> Slot fails E {
  if @frame.slots.match_unkeyed(name) is some(last) {
    if last is some(slot) { return slot }
    @frame.slots.take_back()
  }

  value = make() catch reason {
    // The call keeps its place, or in the next pass it would be given a later call's value.
    @frame.slots.add(Call { name, key: none, id: none })
    fail reason
  }

  @add_value(name, none, value)
}

// Like `remember`, for a value that belongs to a key. When the key changes, a new value is made,
// and the old one is returned for cleanup.
pub fn Pass.remember_keyed<K, I, V, E>(
  edit self,
  name: Str,
  key: K,
  make: fn() -> V fails E,
) -> Slot fails E | DuplicateKey<K> {
  if @frame.slots.match_keyed(name, key) is some(some(slot)) { return slot }
  @add_value(name, key, make())
}

// Whether a slot holds one of the running group's own values. It can't use any other, because it
// wouldn't be run again when that changed. Pass a child the value, and not the slot.
pub fn Pass.owns(self, slot: Slot) -> Bool { @remembered(slot)?.owner == @frame.group }

// Returns one of the running group's values.
pub fn Pass.get(self, slot: Slot) -> read V {
  require @owns(slot)

  if @draft.edited_values.get(slot) is some(edited) { return edited }
  @remembered(slot)?.value else panic("a slot that's owned has a value")
}

// Changes one of the running group's values. This invalidates nothing, as the group is already
// running. An older value is copied first, so that an abandoned pass leaves it as it was.
pub fn Pass.update<K, I, V: Owned + Copy, E>(edit self, slot: Slot, change: fn(edit V) fails E)
    fails E {
  require @owns(slot)

  if @memory.values.future_position(slot.id) is some(position) {
    return change(edit @draft.new_values[position].value)
  }

  stored = @memory.remembered(slot).value
  change(edit @draft.edited_values.get_or_insert_by(slot, () => copy stored))
}

fn Pass.new(memory: Memory<K, I, V>, top: GroupId) -> Pass<K, I, V> {
  Pass { memory, frame: Frame.new(memory, top, 0), draft: Draft {}, opened: 1 }
}

fn Frame.new<K, I: Equal + Copy + Owned, V: Owned>(
  memory: Memory<K, I, V>,
  group: GroupId,
  order: Size,
) -> Frame<K> {
  stored = memory.groups.get(group.id)
    else return Frame { group, order, children: Matcher.new([]), slots: Matcher.new([]) }

  Frame { group, order, children: Matcher.new(stored.children), slots: Matcher.new(stored.slots) }
}

fn Pass.unkeyed_child(edit self, name: Str) -> GroupId {
  @frame.children.match_unkeyed(name) else @add_child(name, none)
}

fn Pass.keyed_child(edit self, name: Str, key: K) -> GroupId {
  @frame.children.match_keyed(name, key) else @add_child(name, key)
}

fn Pass.add_child(edit self, name: Str, take key: K?) -> GroupId {
  id = GroupId { id: @memory.groups.future_id(@draft.new_groups.size) }
  @draft.new_groups.push(NewGroup { parent: @frame.group })
  @frame.children.add(Call { name, key, id })
  id
}

fn Pass.add_value(edit self, name: Str, take key: K?, take value: V) -> Slot {
  id = Slot { id: @memory.values.future_id(@draft.new_values.size) }
  @draft.new_values.push(Remembered { owner: @frame.group, value })
  @frame.slots.add(Call { name, key, id: some(id) })
  id
}

fn Pass.remembered(self, slot: Slot) -> read Remembered<V>? {
  position = @memory.values.future_position(slot.id) else return @memory.values.get(slot.id)
  @draft.new_values.get(position)
}

// A body that fails ends its group there, since a caller may catch the failure and carry on. The
// group then has no input, or the next pass would skip it as if it had succeeded.
fn Pass.enter<K, I, V, E>(
  edit self,
  group: GroupId,
  take input: I?,
  body: fn(edit Pass<K, I, V>) fails E,
) fails E {
  outer = replace(edit @frame, Frame.new(@memory, group, @opened))
  @opened += 1
  body(edit self) catch reason {
    @leave(outer, none)
    fail reason
  }

  @leave(outer, input)
}

fn Pass.leave(edit self, take outer: Frame<K>, take input: I?) {
  group = @frame.group
  if @memory.groups.future_position(group.id) is some(position) {
    @draft.new_groups[position].input = input
  } else if @memory.group(group).input != input {
    @draft.changed_inputs.push((group, input))
  }

  @draft.close(replace(edit @frame, outer))
}

fn Draft.close(edit self, take frame: Frame<K>) {
  Frame { group, order, children, slots } = take frame
  revision = Revision { group, order, children: children.finish(), slots: slots.finish() }
  if revision.children is not none or revision.slots is not none { @revisions.push(revision) }
}

fn Pass.into_draft(take self) -> Draft<K, I, V> {
  var draft = take @draft
  draft.close(take @frame)
  draft
}

// The children that the running group has called so far.
pub spec fn Pass.child_calls(self) -> [Child<K>] { @frame.children.calls }

// Whether a group last ran with this input, and isn't marked as invalid or as holding one that is.
pub spec fn Pass.is_up_to_date(self, group: GroupId, input: I) -> Bool {
  @memory.groups.get(group.id) is some(stored)
    and stored.input == input
    and not stored.is_invalid
    and stored.stale_children.size == 0
}
