// Gives back the room of a collection that has shrunk, which it would otherwise keep for good.
//
// A group may shrink and then live on, so each collection in one has to do that. If you add one:
// - For a set or a map that loses items one at a time, use a `SnugSet` or a `SnugMap`.
// - For a list that a pass rebuilds in place, call `trim` once it has.
// - One that's only ever replaced whole needs nothing.
//
// Then give it a `Load` in test/memory.stet.

// The most items that a collection has held since it last gave back its spare room.
type Peak { size: Size = 0 }

// So little room isn't worth allocating again.
const few = 8

// Called each time an item is removed, with how many are left. Returns whether to give back the
// spare room now. That takes time for all that's left, so it waits until as many have gone.
fn Peak.falls_to(edit self, size: Size) -> Bool {
  @size = max(@size, size + 1)
  if @size <= few or size > @size / 2 { return false }
  @size = size
  true
}

// A set whose room depends on what it holds, and not on what it once held.
pub type SnugSet<T: Key + Copy + Owned> { contents: Contents<T> = :nothing }

// Most of a group's sets never hold more than one child, so those are small and allocate nothing.
type Contents<T: Key + Copy + Owned> = nothing | one(T) | many(Box<Many<T>>)

type Many<T: Key + Copy + Owned> { items: Set<T>, peak: Peak = Peak {} }

pub fn SnugSet.new() -> SnugSet<T> { SnugSet {} }

pub fn SnugSet.has(self, item: T) -> Bool {
  match @contents {
    :nothing => false
    :one(only) => only == item
    :many(many) => many.items.has(item)
  }
}

pub fn SnugSet.is_empty(self) -> Bool {
  claim result == every item: T { not @has(item) }

  prove if @sample() is some(item) { @has(item) }
  match @contents {
    :nothing => true
    :one(_) => false
    :many(many) => many.items.is_empty()
  }
}

// Returns whether the item is new.
pub fn SnugSet.add(edit self, item: T) -> Bool {
  claim result == not (old self).has(item)
  claim every other: T { @has(other) == (other == item or (old self).has(other)) }

  if edit @contents is :many(many) { return many.items.add(item) }
  if @has(item) { return false }
  @contents = if @contents is :one(only) {
    :many(Box.of(Many { items: Set.of([only, item]) }))
  } else {
    :one(item)
  }

  true
}

// Returns whether the item was there.
pub fn SnugSet.remove(edit self, item: T) -> Bool {
  claim result == (old self).has(item)
  claim every other: T { @has(other) == (other != item and (old self).has(other)) }

  if edit @contents is :many(many) {
    if not many.items.swap_remove(item) { return false }
    if many.peak.falls_to(many.items.size) { many.items.shrink_to_fit() }
  } else {
    if not @has(item) { return false }
    @contents = :nothing
  }

  true
}

// Adds its items to the end of a list, in any order.
pub fn SnugSet.append_to(self, edit list: List<T>) {
  claim every item: T { list.has(item) == ((old list).has(item) or @has(item)) }

  match @contents {
    :nothing => {}
    :one(only) => list.push(only)
    :many(many) => for item in many.items { list.push(item) }
  }
}

// Returns one of its items, unless it's empty.
pub spec fn SnugSet.sample(self) -> T? {
  match @contents {
    :nothing => none
    :one(only) => only
    :many(many) => if many.items.size > 0 { many.items.key_at(0) } else { none }
  }
}

// The same, for a map. Its keys are names, so that a borrowed one can be looked up without a copy.
pub type SnugMap<V: Owned> { pub readonly entries: Map<Text, V> = Map(), peak: Peak = Peak {} }

pub fn SnugMap.new() -> SnugMap<V> { SnugMap {} }

pub fn SnugMap.has(self, name: Str) -> Bool { @entries.has(name) }

pub fn SnugMap.get(self, name: Str) -> edit V? { @entries.get(name) }

pub fn SnugMap.get_or_insert(edit self, name: Str, take value: V) -> edit V {
  @entries.get_or_insert(name, value)
}

pub fn SnugMap.remove(edit self, name: Str) {
  if @entries.swap_remove(name) is none { return }
  if @peak.falls_to(@entries.size) { @entries.shrink_to_fit() }
}

// Gives back a list's spare room if it has just fallen below a power of two. That takes time for
// all that's left, but so did rebuilding it, so a list needn't wait or know its peak.
pub fn trim<T: Owned>(edit items: List<T>, last_size: Size) {
  if items.size.bit_width() < last_size.bit_width() { items.shrink_to_fit() }
}
