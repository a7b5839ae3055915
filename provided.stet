// Finds the value that's provided to a group under a name.

part of positional

// What a provider gives to its own body and to all that's inside it. It's shared so that a group
// with none pays for only a pointer, and a lookup needn't copy the value.
type Offer<I: Equal + Copy + Owned> = Frozen<Named<I>>

type Named<I: Equal + Copy + Owned> { name: Text, given: I }

// Returns what a group would read for a name, or none if it has vanished. This isn't a read, so it
// makes nothing run.
pub fn Memory.provided(self, group: GroupId, name: Str) -> read I? {
  from self

  @nearest_offer(group, name)?.given
}

fn Memory.nearest_offer(self, group: GroupId, name: Str) -> read Offer<I>? {
  from self

  var current = group
  loop {
    found = try @groups.get(current.id)
    if found.offer is some(offer) and offer.name == name { return offer }
    current = try found.parent
  }
}
