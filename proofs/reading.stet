// Why each reader can be found from above.

part of positional

// Whether two memories differ only in their records of what's read.
spec fn Memory.keeps_all_but_reads(self, before: Memory<K, I, V>) -> Bool {
  @root == before.root
    and identical(@values, before.values)
    and (every id: arena.Id {
      @groups.future_position(id) == before.groups.future_position(id)
    })
    and every id: GroupId {
      if @groups.get(id.id) is some(group) {
        before.groups.get(id.id) is some(was) and group.keeps_all_but_reads(was)
      } else {
        not before.has(id)
      }
    }
}

spec fn Group.keeps_all_but_reads(self, before: Group<K, I>) -> Bool {
  identical(self, Group { ..before, reads: @reads })
}

spec fn Memory.lists(self, parent: GroupId, name: Text, id: GroupId) -> Bool {
  @groups.get(parent.id) is some(group) and group.lists(name, id)
}

spec fn Group.lists(self, name: Text, id: GroupId) -> Bool {
  @reads is some(reads) and reads.children.get(name) is some(children) and children.has(id)
}

spec fn Group.lists_any(self, name: Text) -> Bool {
  @reads is some(reads) and reads.children.has(name)
}

spec fn Group.has_read(self, name: Text) -> Bool { @reads is some(reads) and reads.own.has(name) }

// Whether a group is listed under a name by its parent if it needs that name, and by no other.
spec fn Memory.is_read_linked(self, id: GroupId, name: Text) -> Bool {
  every parent: GroupId {
    @lists(parent, name, id)
      == (@has(parent)
        and @parent(id) == parent
        and @depends_on(id, name)
        and @offer(id, name) is none)
  }
}

// Whether no group lists an empty set, or another's child.
spec fn Memory.are_reads_downward(self) -> Bool {
  (every id: GroupId {
    if @groups.get(id.id) is some(group) { group.lists_no_empty_set() }
  })
    and every parent: GroupId {
      every name: Text {
        every id: GroupId {
          if @lists(parent, name, id) and @has(id) { @parent(id) == parent }
        }
      }
    }
}

spec fn Group.lists_no_empty_set(self) -> Bool {
  every name: Text {
    if @reads is some(reads) and reads.children.get(name) is some(children) {
      not children.is_empty()
    }
  }
}

spec fn Memory.are_reads_linked(self) -> Bool {
  opaque

  @are_reads_downward() and every id: GroupId {
    every name: Text { @is_read_linked(id, name) }
  }
}

// Whether one group is now linked under a name, and so is all that was before, but for `next`.
spec fn Memory.relinks(
  self,
  before: Memory<K, I, V>,
  group: GroupId,
  name: Text,
  next: GroupId?,
) -> Bool {
  @are_reads_downward() and every id: GroupId {
    every other: Text {
      (if before.is_read_linked(id, other) or (id == group and other == name) {
        @is_read_linked(id, other) or (id == next and other == name)
      })
        and every parent: GroupId {
          if not @has(id) { @lists(parent, other, id) == before.lists(parent, other, id) }
        }
    }
  }
}

// Whether all that's wrong is that a group that has been removed is still listed by its parent.
spec fn Memory.lacks_only_link(self, removed: GroupId, group: Group<K, I>) -> Bool {
  not @has(removed) and @are_reads_downward() and every name: Text {
    (every id: GroupId { id == removed or @is_read_linked(id, name) }) and every parent: GroupId {
      if @lists(parent, name, removed) {
        group.parent == parent and (group.has_read(name) or group.lists_any(name))
      }
    }
  }
}

spec fn Memory.keeps_read_links(self, before: Memory<K, I, V>) -> Bool {
  if before.are_reads_linked() { @are_reads_linked() }
}

// Whether each group that's left has read the same names.
spec fn Memory.keeps_own_reads(self, before: Memory<K, I, V>) -> Bool {
  every id: GroupId {
    every name: Text {
      if @has(id) { @has_read(id, name) == before.has_read(id, name) }
    }
  }
}

// Whether two memories have the same groups, with the same parents, offers and reads.
spec fn Memory.has_reads_of(self, other: Memory<K, I, V>) -> Bool {
  every id: GroupId {
    if @groups.get(id.id) is some(group) {
      other.groups.get(id.id) is some(was)
        and group.parent == was.parent
        and identical(group.opening.offer(), was.opening.offer())
        and identical(group.reads, was.reads)
    } else {
      not other.has(id)
    }
  }
}

proof fn Memory.reads_stay_linked(self, before: Memory<K, I, V>) {
  require @has_reads_of(before)
  claim @keeps_read_links(before)
}

// A group depends on exactly the names that are read in it and answered from outside.
proof fn Memory.depends_on_readers(self, id: GroupId, name: Text) {
  require @is_valid()
  claim @depends_on(id, name) == @has_reader(id, name)

  prove every reader: GroupId {
    if @has_read(reader, name) and @reaches(reader, id, name) { @depends_on(id, name) }
  } by {
    @depends_upward(reader, id, name)
  }

  if @depends_on(id, name) { @has_reader_below(id, id, name) }
}

proof fn Memory.depends_upward(self, id: GroupId, above: GroupId, name: Text) {
  require @are_reads_linked(), @has_parents(), @depends_on(id, name), @reaches(id, above, name)
  decreases birth(id)
  claim @depends_on(above, name)

  if id != above and @parent(id) is some(parent) { @depends_upward(parent, above, name) }
}

proof fn Memory.has_reader_below(self, id: GroupId, above: GroupId, name: Text) {
  require @are_reads_linked(), @has_parents(), @depends_on(id, name), @reaches(id, above, name)
  decreases (1 << 56) - birth(id)
  claim @has_reader(above, name)

  if not @has_read(id, name) and @groups.get(id.id)?.reads is some(reads) {
    if reads.children.entries[name].sample() is some(child) {
      @has_reader_below(child, above, name)
    }
  }
}
