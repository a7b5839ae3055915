// Why each reader can be found from above, and why a pass knows which answers have changed.

part of positional

// Whether two memories differ only in their records of what's read.
spec fn Memory.keeps_all_but_reads(self, before: Memory<K, I, V>) -> Bool {
  @root == before.root
    and identical(@values, before.values)
    and (every id: arena.Id {
      @groups.future_position(id) == before.groups.future_position(id)
    })
    and every id: GroupId {
      if @groups.get(id.id) is some(group) {
        before.groups.get(id.id) is some(was) and group.keeps_all_but_reads(was)
      } else {
        not before.has(id)
      }
    }
}

spec fn Group.keeps_all_but_reads(self, before: Group<K, I>) -> Bool {
  identical(self, Group { ..before, reads: @reads })
}
