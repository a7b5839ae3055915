// Gives repeatedly run functions private remembered values according to where they're called.
//
// A pass only reads the memory, and writes what it finds in a draft (pass.stet). The draft is
// applied once the pass's body has returned (finish.stet), so there's never anything to undo.

pub module

part pass, finish

import ./arena { Arena }
import ./siblings { Arrangement, Call, Matcher }

// Identifies a group for as long as it lives, and never another one from the same Memory.
pub type GroupId { id: arena.Id }

GroupId is Equal

// A group as its parent sees it, with its `name`, its `key` and its `id`.
pub type Child<K: Key + Copy + Owned> = Call<K, GroupId>

pub type DuplicateKey<K: Key + Copy + Owned> = siblings.DuplicateKey<K>

type Group<K: Key + Copy + Owned> { parent: GroupId?, children: List<Child<K>> = [] }

// What the passes so far have left. K is the type of the keys.
pub type Memory<K: Key + Copy + Owned> { pub readonly root: GroupId, groups: Arena<Group<K>> }

pub fn Memory.new() -> Memory<K> {
  var groups = Arena<Group<K>>.new()
  root = GroupId { id: groups.add(Group { parent: none }) }
  Memory { root, groups }
}

// Runs a pass, in which `body` describes all that's in the root. If it fails, the pass is
// abandoned.
pub fn Memory.run<K, E>(edit self, body: fn(edit Pass<K>) fails E) -> Report<K> fails E {
  var pass = Pass.new(self, @root)
  body(edit pass) catch reason {
    @abandon(pass.into_draft())
    fail reason
  }

  @finish(pass.into_draft())
}

pub fn Memory.has(self, group: GroupId) -> Bool { @groups.get(group.id) is not none }

// Returns none for the root, and for a group that has vanished.
pub fn Memory.parent(self, group: GroupId) -> GroupId? { @groups.get(group.id)?.parent }

// Returns a group's children in the order they were called. A group that has vanished has none.
pub fn Memory.children(self, group: GroupId) -> [Child<K>] {
  found = @groups.get(group.id) else return []
  found.children
}

fn Memory.group(self, group: GroupId) -> edit Group<K> {
  @groups.get(group.id) else panic("a group that's linked into the tree is in the arena")
}
