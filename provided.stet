// Finds the value that's provided to a group under a name.

part of positional

// What a provider gives to its own body and to all that's inside it. It's shared so that it takes
// only a pointer in a group, and a lookup needn't copy the value.
type Offer<I: Equal + Copy + Owned> = Frozen<OfferedValue<I>>

type OfferedValue<I: Equal + Copy + Owned> { name: Text, given: I, comparison: Comparison<I> }
  claim if @comparison is :unchanged_since(baseline) { @given == baseline.given }

// How an offer compared with its provider's earlier ones, in the pass that made it.
type Comparison<I: Equal + Copy + Owned> =
  // The provider started with this offer, or changed to it.
  | changed
  // This holds the offer with which the provider started or last changed.
  | unchanged_since(Offer<I>)

fn OfferedValue.is_change(self) -> Bool { @comparison is :changed }

// If `==` has a tolerance, many small steps can add up to a change. So a value is compared with the
// one at the last change, as well as with the one before.
fn next_offer<I: Equal + Copy + Owned>(last: Offer<I>?, name: Str, take given: I) -> Offer<I> {
  claim result.name == name and identical(result.given, old given) and knows_change(last, result)

  var comparison: Comparison<I> = :changed
  if last is some(was) and given == was.given {
    baseline = if was.comparison is :unchanged_since(earlier) { earlier } else { was }
    if given == baseline.given { comparison = :unchanged_since(baseline) }
  }

  Frozen.of(OfferedValue { name, given, comparison })
}

// Returns the name that a group provides under, now or when it last ran.
fn offered_name<I: Equal + Copy + Owned>(last: Offer<I>?, offer: Offer<I>?) -> Text? {
  made = offer else return last?.name
  if last is some(was) and was.name != made.name { panic("a group's name never changes") }
  made.name
}

// Returns what a group would read for a name, or none if it has vanished. This isn't a read, so it
// makes nothing run.
pub fn Memory.provided(self, group: GroupId, name: Str) -> read I? {
  from self
  claim if @has_parents() { identical(result, @answer(group, name)) }

  @nearest_offer(group, name)?.given
}

fn Memory.nearest_offer(self, group: GroupId, name: Str) -> read Offer<I>? {
  from self
  claim if @has_parents() { identical(result?.given, @answer(group, name)) }

  var current = group
  loop {
    invariant if @has_parents() { identical(@answer(current, name), @answer(group, name)) }

    found = try @groups.get(current.id)
    if found.opening is :provider(offer) and offer.name == name { return offer }
    current = try found.parent
  }
}

// What's provided to the running group.
type Scope<I: Equal + Copy + Owned> {
  // The innermost running provider of each name.
  running: Map<Text, Offer<I>> = Map(),
  // The group that the pass began in, and what has been found around it, so that a rerun climbs the
  // tree only once for each name.
  top: GroupId,
  around: Map<Text, Offer<I>?> = Map(),
  // The names whose answers have changed from those that the memory has for the running group.
  changed: Set<Text> = Set(),
}

// What a scope had for a name before a group was entered.
type Hidden<I: Equal + Copy + Owned> { name: Text, offer: Offer<I>?, is_changed: Bool }

fn Scope.look_up<I, K: Key + Copy + Owned, V: Owned>(
  edit self,
  memory: Memory<K, I, V>,
  name: Str,
) -> I? {
  claim @returns_to(none, old self)
  claim if memory.has_parents() and (old self).has_found(memory) {
    @has_found(memory) and identical(result, @answer(memory, none, name))
  }

  if @running.get(name) is some(offer) { return offer.given }
  @around.get_or_insert_by(name, () => copy memory.nearest_offer(@top, name))?.given
}

// Called for each group that's opened. Returns what `leave` has to put back, which is nothing
// unless the group provides a value, or did when it last ran.
fn Scope.enter<I, K: Key + Copy + Owned, V: Owned>(
  edit self,
  memory: Memory<K, I, V>,
  group: GroupId,
  offer: Offer<I>?,
) -> Hidden<I>? {
  proved require knows_change(memory.whole_offer(group), offer)
  claim @returns_to(result, old self) and @adds_offer(old self, offer)
  claim every outer: GroupId {
    if (old self).fits(memory, outer) and (not memory.has(group) or memory.parent(group) == outer) {
      @fits(memory, group) and @knows_changes(memory, result, outer)
    }
  }

  last = memory.groups.get(group.id)?.opening.offer()
  name = try offered_name(last, offer)
  hidden = Hidden { name, offer: @running.get(name), is_changed: @changed.has(name) }
  if offer is some(made) { @running[name] = made }
  is_changed = if last is not none and offer is some(made) {
    made.is_change()
  } else {
    // The readers move from one provider to another, which may give an equal answer.
    @look_up(memory, name) != memory.provided(group, name)
  }

  @set_changed(name, is_changed)
  hidden
}

fn Scope.leave(edit self, take hidden: Hidden<I>?) {
  claim (old self).returns_to(old hidden, self) and identical(@around, old @around)

  some(Hidden { name, offer, is_changed }) = take hidden else return
  if take offer is some(outer) { @running[name] = outer } else { @running.swap_remove(name) }
  @set_changed(name, is_changed)
}

fn Scope.set_changed(edit self, name: Str, is_changed: Bool) {
  if is_changed { @changed.add(name) } else { @changed.swap_remove(name) }
}
