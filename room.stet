// Gives back the room of a set or a map that has shrunk, which it would otherwise keep for good.

// The most items that a collection has held since it last gave back its spare room.
pub type Peak { size: Size = 0 }

pub fn Peak.new() -> Peak { Peak {} }

// So little room isn't worth allocating again.
const few = 8

// Called each time an item is removed, with how many are left. Returns whether to give back the
// spare room now. That takes time for all that's left, so it waits until as many have gone.
pub fn Peak.falls_to(edit self, size: Size) -> Bool {
  @size = max(@size, size + 1)
  if @size <= few or size > @size / 2 { return false }
  @size = size
  true
}

// A set whose room depends on what it holds, and not on what it once held.
pub type SnugSet<T: Key + Copy + Owned> { pub readonly items: Set<T> = Set(), peak: Peak = Peak {} }

pub fn SnugSet.new() -> SnugSet<T> { SnugSet {} }

pub fn SnugSet.has(self, item: T) -> Bool { @items.has(item) }

pub fn SnugSet.is_empty(self) -> Bool { @items.is_empty() }

// Returns whether the item is new.
pub fn SnugSet.add(edit self, item: T) -> Bool { @items.add(item) }

// Returns whether the item was there.
pub fn SnugSet.remove(edit self, item: T) -> Bool {
  if not @items.swap_remove(item) { return false }
  if @peak.falls_to(@items.size) { @items.shrink_to_fit() }
  true
}
