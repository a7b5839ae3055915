// The terms in which the package's claims are written. None of this is compiled.

part of positional

// One group's turn in a pass: how many groups were opened before it, and the calls that it made.
pub data Run<K: Key + Copy + Owned> {
  order: Size,
  children: ProofOnly<List<Child<K>>>,
  slots: ProofOnly<List<Call<K, Slot?>>>,
}

// The groups form one tree. Each is listed once by its parent and by no other group, and the same
// goes for each value and its owner.
pub spec fn Memory.is_tree(self) -> Bool {
  @has(@root)
    and (every id: GroupId {
      if @parent(id) is some(parent) {
        id != @root and birth(parent) < birth(id)
      } else {
        id == @root or not @has(id)
      }
    })
    and (every group: GroupId {
      every id: GroupId { times(@children(group), id) == Int(@parent(id) == group) }
    })
    and every group: GroupId {
      every slot: Slot {
        times(@slots(group), some(slot)) == Int(@owner(slot) == group)
      }
    }
}

// A group that was made later has a higher number.
pub spec fn birth(group: GroupId) -> Int { group.id.serial }

// The calls by which a group holds its values.
pub spec fn Memory.slots(self, group: GroupId) -> [Call<K, Slot?>] {
  if @groups.get(group.id) is some(found) { found.slots } else { [] }
}

// Returns none unless the memory holds this value.
pub spec fn Memory.owner(self, slot: Slot) -> GroupId? { @values.get(slot.id)?.owner }
