// Keeps the names that each group read when it last ran, and the way down to each reader from the
// provider that answers it, or else from the root.
//
// No answer is stored. A reader is never skipped when its answer changes, so unless `==` has a
// tolerance, what it was given is equal to what the memory provides to it now.

part of positional

type Reads {
  own: Set<Text> = Set(),
  // The children that need each name from outside themselves. None of these sets is empty.
  children: SnugMap<SnugSet<GroupId>> = SnugMap.new(),
}

// Whether the answer that the group gets for a name is read, by it or by a group inside it.
fn Reads.has(self, name: Str) -> Bool { @own.has(name) or @children.has(name) }

// This goes through the smaller side, so that a skip is quick however many names are read inside.
fn Reads.has_any(self, names: Set<Text>) -> Bool {
  claim result == any name: Text { names.has(name) and @has(name) }

  if names.size <= @own.size + @children.entries.size { return names.any(name => @has(name)) }
  @own.any(name => names.has(name)) or @children.entries.any((name, _) => names.has(name))
}

// Whether a group depends on what its parent is given for a name.
fn Group.needs(self, name: Str) -> Bool {
  @reads is some(reads)
    and reads.has(name)
    and not (@opening is :provider(offer) and offer.name == name)
}

fn Group.edit_reads(edit self) -> edit Reads {
  if @reads is none { @reads = Box.of(Reads {}) }
  edit reads = @reads else panic("the reads were just made")
  reads.value
}

// Whether these are the names that a group read when it last ran.
fn Memory.has_same_reads(self, group: GroupId, names: Set<Text>) -> Bool {
  claim if result {
    every name: Text { @has_read(group, name) == names.has(name) }
  }

  reads = @groups.get(group.id)?.reads else return names.is_empty()
  reads.own == names
}

fn Memory.store_reads(edit self, take all: List<NamesRead>) {
  claim @keeps_all_but_reads(old self) and @keeps_read_links(old self)
  claim @has_reads_from(old self, old all)

  for entry in take all { @store_own_reads(entry.group, take entry.names) }
}

fn Memory.store_own_reads(edit self, group: GroupId, take names: Set<Text>) {
  claim @keeps_all_but_reads(old self) and @keeps_read_links(old self)
  claim every id: GroupId {
    every name: Text {
      @has_read(id, name)
        == if id == group { (old names).has(name) } else { (old self).has_read(id, name) }
    }
  }

  edit own = @group(group).edit_reads().own
  either = own.keys() + names.keys()
  own = names
  for at, name in either {
    invariant if (old self).are_reads_linked() {
      @are_reads_downward() and every id: GroupId {
        every other: Text {
          @is_read_linked(id, other) or (id == group and either[at..].has(other))
        }
      }
    }

    @relink(group, name)
  }
}

// Called for a group that has just been removed.
fn Memory.forget_reads(edit self, id: GroupId, group: Group<K, I>) {
  spec fits = (old self).lacks_only_link(id, group)
  claim @keeps_all_but_reads(old self) and @keeps_own_reads(old self)
  claim if fits { @are_reads_linked() }

  reads = group.reads else return
  parent = group.parent else return
  if not @has(parent) { return }
  names = reads.own.keys() + reads.children.entries.keys()
  for at, name in names {
    invariant if fits {
      @lacks_only_link(id, group) and every other: Text {
        if @lists(parent, other, id) { names[at..].has(other) }
      }
    }

    if @group(parent).set_need(name, id, false) { @relink(parent, name) }
  }
}

// Tells the groups above this one whether it now needs a name.
fn Memory.relink(edit self, group: GroupId, name: Str) {
  claim @keeps_all_but_reads(old self) and @keeps_own_reads(old self)
  claim if (old self).are_reads_downward() and (old self).has(group) {
    @relinks(old self, group, name, none)
  }

  var current = group
  while @parent(current) is some(parent) {
    invariant if (old self).are_reads_downward() and (old self).has(group) {
      @has(current) and @relinks(old self, group, name, current)
    }

    is_needed = @group(current).needs(name)

    // If the parent knew already, so do all the groups above it.
    if not @group(parent).set_need(name, current, is_needed) { break }
    current = parent
  }
}

// Returns whether that changed anything.
fn Group.set_need(edit self, name: Str, child: GroupId, is_needed: Bool) -> Bool {
  claim @keeps_all_but_reads(old self)
  claim if (old self).lists_no_empty_set() { @lists_no_empty_set() }
  claim result == (is_needed != (old self).lists(name, child))
  claim every other: Text {
    @has_read(other) == (old self).has_read(other)
      and (if other != name or not result { @lists_any(other) == (old self).lists_any(other) })
      and every id: GroupId {
        @lists(other, id)
          == if other == name and id == child { is_needed } else { (old self).lists(other, id) }
      }
  }

  if is_needed {
    return @edit_reads().children.get_or_insert(name, SnugSet.new()).add(child)
  }

  edit reads = @reads else return false
  edit children = reads.children.get(name) else return false
  if not children.remove(child) { return false }
  if children.is_empty() { reads.children.remove(name) }
  true
}
