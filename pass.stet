// What a body can do during a pass.

part of positional

// A pass in progress. Its methods act on the innermost group that's running.
pub unique type Pass<K: Key + Copy + Owned, I: Equal + Copy + Owned, V: Owned> {
  memory: read Memory<K, I, V>,
  frame: Frame<K>,
  draft: Draft<K, I, V>,
  opened: Size,
  scope: Scope<I>,
  visits: ProofOnly<Visits<I>>,
}
  claim @draft.lists_passed_up(@memory)
  claim every pub method { @follows(old self) }

// A group that's running.
type Frame<K: Key + Copy + Owned> {
  group: GroupId,
  // How many groups were opened before this one.
  order: Size,
  children: Matcher<K, GroupId>,
  slots: Matcher<K, Slot?>,
  reads: Set<Text> = Set(),
  // The groups that are running around this one.
  above: ProofOnly<Runs<K>> = proof_only(SpecMap()),
}

// All that a pass would change. New groups and values are in the order of their future ids.
type Draft<K: Key + Copy + Owned, I: Equal + Copy + Owned, V: Owned> {
  new_groups: List<NewGroup<I>> = [],
  new_values: List<NewValue<V>> = [],
  // Changed copies of values from earlier passes.
  edited_values: Map<Slot, V> = Map(),
  // What each older group ran with. An input or an offer that's equal to the stored one replaces it
  // too, since a body may tell them apart, as it can two Sets in different orders.
  reopened: List<Reopened<I>> = [],
  // The groups that ran, and were marked as having passed an invalidation up.
  passed_up: List<GroupId> = [],
  // The names that each group read, unless they're those that it read before.
  reads: List<NamesRead> = [],
  revisions: List<Revision<K>> = [],
  // The group that the pass began in, and the groups that have run to their end or failed.
  top: ProofOnly<GroupId>,
  runs: ProofOnly<Runs<K>> = proof_only(SpecMap()),
  // The pass's visits, once it has ended.
  visits: ProofOnly<Visits<I>> = proof_only(SpecMap()),
}

type NewGroup<I: Equal + Copy + Owned> { parent: GroupId, opening: Opening<I> = :ordinary(none) }

type Reopened<I: Equal + Copy + Owned> { group: GroupId, opening: Opening<I> }

type NamesRead { group: GroupId, names: Set<Text> }

type NewValue<V: Owned> {
  // How many groups were opened before its owner.
  order: Size,
  remembered: Remembered<V>,
}

// What has to change in a group that ran.
type Revision<K: Key + Copy + Owned> {
  group: GroupId,
  order: Size,
  children: Arrangement<K, GroupId>?,
  slots: Arrangement<K, Slot?>?,
}

// Returns the group that's running.
pub fn Pass.current(self) -> GroupId { @frame.group }

// Runs `body` in a child group. Siblings with the same name are told apart by their order.
pub fn Pass.group<K, I, V, E>(edit self, name: Str, body: fn(edit Pass<K, I, V>) fails E) fails E {
  claim @has_called_child(old self, name, none)

  @enter(@unkeyed_child(name), :ordinary(none), body)
}

// Runs `body` in a child group that follows its key wherever that moves among its siblings.
pub fn Pass.keyed<K, I, V, E>(edit self, name: Str, key: K, body: fn(edit Pass<K, I, V>) fails E)
    fails E | DuplicateKey<K> {
  claim if fails DuplicateKey { .. } {
    @has_called_nothing(old self)
  } else {
    @has_called_child(old self, name, key)
  }

  @enter(@keyed_child(name, key), :ordinary(none), body)
}

// Like `group`, but skips `body` if the input is equal to the last one, and nothing in the group is
// invalid or would read something different. So `body` must depend on nothing but the input, the
// group's own values and what it reads by `provided`.
pub fn Pass.memo<K, I, V, E>(edit self, name: Str, input: I, body: fn(edit Pass<K, I, V>) fails E)
    fails E {
  claim @has_called_child(old self, name, none)

  group = @unkeyed_child(name)
  if not @can_skip(group, input) { @enter(group, :ordinary(input), body) }
}

// A group that follows its key as `keyed` does, and is skipped as `memo` is.
pub fn Pass.keyed_memo<K, I, V, E>(
  edit self,
  name: Str,
  key: K,
  input: I,
  body: fn(edit Pass<K, I, V>) fails E,
) fails E | DuplicateKey<K> {
  claim if fails DuplicateKey { .. } {
    @has_called_nothing(old self)
  } else {
    @has_called_child(old self, name, key)
  }

  group = @keyed_child(name, key)
  if not @can_skip(group, input) { @enter(group, :ordinary(input), body) }
}

// Leaves a keyed child as it was, without running it, and puts it here among its siblings. This
// uses up the key, as opening the child would.
//
// Returns false, and changes nothing, if there's no such child, or if anything in it has been
// invalidated or would read something different. Then open the child, or it vanishes.
pub fn Pass.keep(edit self, name: Str, key: K) -> Bool fails DuplicateKey<K> {
  claim if succeeds and result {
    @has_called_child(old self, name, key)
  } else {
    @has_called_nothing(old self)
  }

  claim if succeeds and (old self).is_sound() and result {
    @child_calls().last() is some(call)
      and @last_children().has(call)
      and not @has_mark(call.id)
      and not @depends_on_change(call.id)
  }

  claim if succeeds and (old self).is_sound() and not result {
    (every call in @last_children() { call.name != name or call.key != key })
      or any call in @last_children() {
        call.name == name
          and call.key == key
          and (@has_mark(call.id) or @depends_on_change(call.id))
      }
  } by {
    prove (old self).is_consistent()
    prove every call in @last_children() {
      times(@last_children(), call.id) > 0 and @memory.has(call.id)
    }
  }

  // Whatever the answer, no group runs, and nothing is read or written down to be changed.
  claim identical(self, Pass { ..old self, frame: @frame })
  claim identical(@frame, Frame { ..old @frame, children: @frame.children })

  claim @follows(old self) by {
    if (old self).is_sound() {
      @may_match(old self)
      if succeeds and result and @child_calls().last() is some(call) {
        prove @can_enter(call.id)
        @may_skip(call.id)
      }
    }
  }

  kept = @frame.children.match_keyed_if(name, key, child => @memory.can_keep(child, @scope.changed))
  kept is not none
}

// Like `group`, but offers `value` under that name to `body` and to every group inside it.
pub fn Pass.provide<K, I, V, E>(
  edit self,
  name: Str,
  take value: I,
  body: fn(edit Pass<K, I, V>) fails E,
) fails E {
  claim @has_called_child(old self, name, none)

  group = @unkeyed_child(name)
  offer = next_offer(@memory.groups.get(group.id)?.opening.offer(), name, value)
  @enter(group, :provider(offer), body)
}

// Returns a copy of the value of the nearest provider of this name, or none if there isn't one. The
// running group won't be skipped when that answer changes.
pub fn Pass.provided(edit self, name: Str) -> I? {
  claim @has_called_nothing(old self)
  claim if (old self).is_sound() { identical(result, @answer(name)) }

  @frame.reads.add(name)
  answer = @scope.look_up(@memory, name)
  @visits = proof_only(@visits_with_answer(name, answer))
  proof if (old self).is_sound() { @may_read(old self, name) }
  answer
}

// Returns the slot of the value that this call remembered in the last pass, or of a new one from
// `make`. Calls with the same name are told apart by their order.
pub fn Pass.remember<K, I, V, E>(edit self, name: Str, make: fn() -> V fails E) -> Slot fails E {
  claim @has_called_value(old self, name, none, if succeeds { some(result) } else { none })

  if @unkeyed_value(name) is some(slot) { return slot }
  value = make() catch reason {
    @add_unmade_value(name)
    fail reason
  }

  @add_value(name, none, value)
}

// Like `remember`, for a value that belongs to a key. When the key changes, a new value is made,
// and the old one is returned for cleanup.
pub fn Pass.remember_keyed<K, I, V, E>(
  edit self,
  name: Str,
  key: K,
  make: fn() -> V fails E,
) -> Slot fails E | DuplicateKey<K> {
  claim if succeeds {
    @has_called_value(old self, name, key, result)
  } else {
    @has_called_nothing(old self)
  }

  @keyed_value(name, key) else @add_value(name, key, make())
}

// Whether a slot holds one of the running group's own values. It can't use any other, because it
// wouldn't be run again when that changed. Pass a child the value, and not the slot.
pub fn Pass.owns(self, slot: Slot) -> Bool { @remembered(slot)?.owner == @frame.group }

// Returns one of the running group's values.
pub fn Pass.get(self, slot: Slot) -> read V {
  require @owns(slot)

  if @draft.edited_values.get(slot) is some(edited) { return edited }
  @remembered(slot)?.value else panic("a slot that's owned has a value")
}

// Changes one of the running group's values. This invalidates nothing, as the group is already
// running. An older value is copied first, so that an abandoned pass leaves it as it was.
//
// So `change` mustn't release or acquire anything that needs cleanup: an abandoned pass would keep
// what it released, and drop what it acquired. Replace such a value with `remember_keyed`.
pub fn Pass.update<K, I, V: Owned + Copy, E>(edit self, slot: Slot, change: fn(edit V) fails E)
    fails E {
  require @owns(slot)
  claim @has_called_nothing(old self)

  if @memory.values.future_position(slot.id) is some(position) {
    return change(edit @draft.new_values[position].remembered.value)
  }

  stored = @memory.remembered(slot).value
  change(edit @draft.edited_values.get_or_insert_by(slot, () => copy stored))
}

fn Pass.new(memory: Memory<K, I, V>, top: GroupId) -> Pass<K, I, V> {
  claim identical(result.memory, memory) and result.draft.top == top
  claim result.frame.above.is_empty() and result.frame.group == top
  claim if memory.is_tree() and memory.has(top) { result.is_sound() }

  Pass {
    memory,
    frame: Frame.new(memory, top, 0),
    draft: Draft { top: proof_only(top) },
    opened: 1,
    scope: Scope { top },
    visits: proof_only(first_visits(memory, top)),
  }
}

fn Frame.new<K, I: Equal + Copy + Owned, V: Owned>(
  memory: Memory<K, I, V>,
  group: GroupId,
  order: Size,
) -> Frame<K> {
  stored = memory.groups.get(group.id)
    else return Frame { group, order, children: Matcher.new([]), slots: Matcher.new([]) }

  Frame { group, order, children: Matcher.new(stored.children), slots: Matcher.new(stored.slots) }
}

fn Pass.unkeyed_child(edit self, name: Str) -> GroupId {
  claim @is_at(old self) and if (old self).is_sound() { @can_enter(result) }

  spec before = self
  found = @frame.children.match_unkeyed(name)
  proof if before.is_sound() { @may_match(before) }
  found else @add_child(name, none)
}

fn Pass.keyed_child(edit self, name: Str, key: K) -> GroupId {
  claim @is_at(old self) and if succeeds { @has_called_child(old self, name, key) }
  claim if (old self).is_sound() {
    if succeeds { @can_enter(result) } else { @is_sound() }
  }

  found = @frame.children.match_keyed(name, key)
  proof if (old self).is_sound() { @may_match(old self) }
  found else @add_child(name, key)
}

fn Pass.add_child(edit self, name: Str, take key: K?) -> GroupId {
  claim @is_at(old self) and if (old self).is_sound() { @can_enter(result) }

  id = GroupId { id: @memory.groups.future_id(@draft.new_groups.size) }
  @draft.new_groups.push(NewGroup { parent: @frame.group })
  @frame.children.add(Call { name, key, id })
  proof if (old self).is_sound() { @may_add_child(old self, id) }
  prove if (old self).is_sound() {
    @memory.will_store_offers(@visits, @draft.runs, @draft.reopened, @draft.new_groups)
  }

  id
}

fn Pass.can_skip(self, child: GroupId, input: I) -> Bool {
  claim result == @memory.can_skip(child, input, @scope.changed)
  claim if result and @can_enter(child) { @is_sound() }

  is_skipped = @memory.can_skip(child, input, @scope.changed)
  proof if is_skipped and @can_enter(child) { @may_skip(child) }
  is_skipped
}

fn Pass.unkeyed_value(edit self, name: Str) -> Slot? {
  claim @follows(old self)

  spec before = self
  matched = @frame.slots.match_unkeyed(name)
  if matched is some(none) { @frame.slots.take_back() }
  proof if before.is_sound() { @may_match(before) }
  try matched
}

fn Pass.keyed_value(edit self, name: Str, key: K) -> Slot? {
  claim @follows(old self) by {
    if (old self).is_sound() { @may_match(old self) }
  }

  claim if succeeds and (old self).is_sound() and result is some(held) {
    @memory.owner(held) == @current()
  }

  slot = try @frame.slots.match_keyed(name, key)
  slot else panic("only an unkeyed call is recorded without a value")
}

// An unkeyed call whose `make` failed is still recorded, or in the next pass it would be given a
// later call's value.
fn Pass.add_unmade_value(edit self, name: Str) {
  claim @follows(old self)

  spec before = self
  @frame.slots.add(Call { name, key: none, id: none })
  proof if before.is_sound() { @may_match(before) }
}

fn Pass.add_value(edit self, name: Str, take key: K?, take value: V) -> Slot {
  claim @follows(old self)

  id = Slot { id: @memory.values.future_id(@draft.new_values.size) }
  remembered = Remembered { owner: @frame.group, value }
  @draft.new_values.push(NewValue { order: @frame.order, remembered })
  @frame.slots.add(Call { name, key, id: some(id) })
  prove if (old self).is_consistent() { @is_consistent() }
  id
}

fn Pass.remembered(self, slot: Slot) -> read Remembered<V>? {
  position = @memory.values.future_position(slot.id) else return @memory.values.get(slot.id)
  @draft.new_values.get(position)?.remembered
}

// A body that fails ends its group there, since a caller may catch the failure and carry on.
fn Pass.enter<K, I, V, E>(
  edit self,
  group: GroupId,
  take opening: Opening<I>,
  body: fn(edit Pass<K, I, V>) fails E,
) fails E {
  proved require knows_change(@memory.whole_offer(group), opening.offer())
  claim @is_at(old self) and if (old self).can_enter(group) { @is_sound() }
  claim identical(@frame, old @frame)
  claim if (old self).can_enter(group) { @keeps_visits(old self) }

  spec offer = opening.offer()
  (outer, hidden) = @open(group, opening.offer())
  spec opened = self
  body(edit self) catch reason {
    proof if (old self).can_enter(group) { @may_resume(opened, outer, hidden, offer) }
    @leave(outer, hidden, opening.after_failure())
    fail reason
  }

  proof if (old self).can_enter(group) { @may_resume(opened, outer, hidden, offer) }
  @leave(outer, hidden, opening)
}

// Returns the frame that was running, and what the group hides of that one's scope.
fn Pass.open(edit self, group: GroupId, offer: Offer<I>?) -> (Frame<K>, Hidden<I>?) {
  from self
  proved require knows_change(@memory.whole_offer(group), offer)
  claim if (old self).can_enter(group) { @can_resume(result.0, result.1, offer) }
  claim identical(@visits, (old self).visits_with_child(group, offer))
  claim @scope.returns_to(result.1, old @scope)
  claim @scope.adds_offer(old @scope, offer)

  prove if @can_enter(group) and @memory.has(group) { @memory.parent(group) == @frame.group }
  @visits = proof_only(@visits_with_child(group, offer))
  hidden = @scope.enter(@memory, group, offer)
  outer = replace(edit @frame, Frame.new(@memory, group, @opened))
  @frame.above = proof_only(outer.above.with_entry(outer.group, outer.run()))
  @opened += 1
  proof if (old self).can_enter(group) {
    @may_open(old self, group)
    @may_visit(old self, group, offer)
  }

  (outer, hidden)
}

fn Pass.leave(edit self, take outer: Frame<K>, take hidden: Hidden<I>?, take opening: Opening<I>) {
  spec resumes = (old self).can_resume(old outer, old hidden, (old opening).offer())
  claim identical(@draft.runs, (old @draft).runs.with_entry((old @frame).group, (old @frame).run()))
  claim (old @scope).returns_to(old hidden, @scope)
  claim if resumes { @is_sound() }

  @scope.leave(hidden)
  group = @frame.group
  prove if resumes { @memory.has(group) or @draft.adds_group(@memory, group) }
  if @memory.groups.future_position(group.id) is some(position) {
    @draft.new_groups[position].opening = opening
  } else {
    stored = @memory.group(group)
    if stored.marks.has_passed_up { @draft.passed_up.push(group) }
    if not opening.is_plain() or not stored.opening.is_plain() {
      @draft.reopened.push(Reopened { group, opening })
    }
  }

  @draft.close(@memory, replace(edit @frame, outer))
  proof if resumes { @may_close(old self) }
  prove if resumes {
    @memory.will_store_offers(@visits, @draft.runs, @draft.reopened, @draft.new_groups)
  }

  prove if resumes { @scope.fits(@memory, @frame.group) }
  prove if resumes { @memory.has_run_changed(@draft.top, @visits, @runs(), none) }
}

fn Draft.close(edit self, memory: Memory<K, I, V>, take frame: Frame<K>) {
  claim identical(@runs, (old @runs).with_entry(frame.group, frame.run()))
  claim every visits: Visits<I> {
    if memory.will_store_reads(visits, old @runs, old @reads)
        and visits.get(frame.group) is some(visit)
        and visit.has_names(frame.reads) {
      memory.will_store_reads(visits, @runs, @reads)
    }
  }

  claim if (old self).has_revisions(memory)
      and frame.is_matching(memory)
      and not (old @runs).has(frame.group) {
    @has_revisions(memory)
  }

  @runs = proof_only(@runs.with_entry(frame.group, frame.run()))
  Frame { group, order, children, slots, reads, .. } = take frame
  if not memory.has_same_reads(group, reads) { @reads.push(NamesRead { group, names: reads }) }
  revision = Revision { group, order, children: children.finish(), slots: slots.finish() }
  if revision.children is not none or revision.slots is not none { @revisions.push(revision) }
}

fn Pass.into_draft(take self) -> Draft<K, I, V> {
  claim result.lists_passed_up(@memory)
  claim if @is_sound() and @frame.above.is_empty() and @frame.group == @draft.top {
    result.fits(@memory)
  }

  spec before = self
  var draft = take @draft
  draft.visits = @visits
  draft.close(@memory, take @frame)
  prove if before.frame.above.is_empty() {
    every id: GroupId { identical(draft.runs.get(id), before.runs().get(id)) }
  }

  prove if before.is_sound() and before.frame.above.is_empty() and before.frame.group == draft.top {
    draft.has_answers(before.memory)
  } by {
    prove before.memory.has(draft.top)
    prove before.memory.will_store_offers(
      draft.visits, draft.runs, draft.reopened, draft.new_groups,
    )
  }

  draft
}
