// Why a pass knows each name's answer, and which answers have changed.

part of positional

// The innermost running provider of a name, once `hidden` has been put back.
spec fn Scope.running_after(self, hidden: Hidden<I>?, name: Text) -> I? {
  if hidden is some(was) and was.name == name {
    was.offer?.given
  } else {
    @running.get(name)?.given
  }
}

spec fn Scope.is_changed_after(self, hidden: Hidden<I>?, name: Text) -> Bool {
  if hidden is some(was) and was.name == name { was.is_changed } else { @changed.has(name) }
}

// Whether putting `hidden` back gives the scope `outer`.
spec fn Scope.returns_to(self, hidden: Hidden<I>?, outer: Scope<I>) -> Bool {
  @top == outer.top and every name: Text {
    identical(@running_after(hidden, name), outer.running_after(none, name))
      and @is_changed_after(hidden, name) == outer.changed.has(name)
  }
}

spec fn Scope.answer<I, K: Key + Copy + Owned, V: Owned>(
  self,
  memory: Memory<K, I, V>,
  hidden: Hidden<I>?,
  name: Text,
) -> I? {
  if @running_after(hidden, name) is some(value) { some(value) } else { memory.answer(@top, name) }
}

// Whether all that has been found around the top group is right.
spec fn Scope.has_found<I, K: Key + Copy + Owned, V: Owned>(self, memory: Memory<K, I, V>) -> Bool {
  every name: Text {
    if @around.get(name) is some(found) { identical(found?.given, memory.answer(@top, name)) }
  }
}

// Whether `now` isn't equal to `was`, or to some value that `was` is equal to. Unless `==` has a
// tolerance, that's just `now != was`.
spec fn may_differ<I: Equal + Copy + Owned>(now: I?, was: I?) -> Bool {
  now != was or any first: I { was == first and now != first }
}

// Whether an offer that follows `last` is right about having changed.
spec fn knows_change<I: Equal + Copy + Owned>(last: Offer<I>?, offer: Offer<I>?) -> Bool {
  if last is some(was) and offer is some(made) {
    if made.comparison is :changed {
      may_differ<I>(made.given, was.given)
    } else {
      made.given == was.given
    }
  }
}

// Whether, once `hidden` has been put back, the changed names are the right ones for this group.
spec fn Scope.knows_changes<I, K: Key + Copy + Owned, V: Owned>(
  self,
  memory: Memory<K, I, V>,
  hidden: Hidden<I>?,
  group: GroupId,
) -> Bool {
  every name: Text {
    now = @answer(memory, hidden, name)
    was = memory.answer(group, name)
    if memory.has(group) {
      if @is_changed_after(hidden, name) { may_differ(now, was) } else { is_unchanged(now, was) }
    }
  }
}

spec fn Scope.fits<I, K: Key + Copy + Owned, V: Owned>(
  self,
  memory: Memory<K, I, V>,
  group: GroupId,
) -> Bool {
  opaque

  memory.has_parents() and @has_found(memory) and @knows_changes(memory, none, group)
}

// The reads and the changed names together say whether anything in a child would read differently,
// unless `==` has a tolerance.
pub proof fn Pass.knows_new_answers(self, child: GroupId) {
  require @is_valid()
  require every now: I? {
    every was: I? { may_differ(now, was) == (now != was) }
  }

  claim if @memory.has(@current()) { @depends_on_change(child) == @has_new_answer(child) }

  prove every name: Text {
    @memory.depends_on(child, name) == @memory.has_reader(child, name)
  } by {
    @memory.depends_on_readers(child, name)
  }
}

// Whether this is `outer` with one more provider, if there's an offer.
spec fn Scope.adds_offer(self, outer: Scope<I>, offer: Offer<I>?) -> Bool {
  every name: Text {
    identical(
      @running_after(none, name),
      if value_for(offer, name) is some(value) {
        some(value)
      } else {
        outer.running_after(none, name)
      },
    )
  }
}
