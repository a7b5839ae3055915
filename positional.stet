// Gives repeatedly run functions private remembered values according to where they're called.
//
// A pass only reads the memory, and writes what it finds in a draft (pass.stet). The draft is
// applied once the pass's body has returned (finish.stet), so there's never anything to undo.
//
// rules.stet defines what the claims promise, and proofs/ has the reasons that they hold.

pub module

part pass
part finish
part revise
part invalid
part opening
part provided
part reads
part rules
part proofs/drafts
part proofs/applying
part proofs/order
part proofs/marks
part proofs/reading
part proofs/scopes
part proofs/visits
part proofs/answers

import ./arena { Arena }
import ./moves
import ./room { SnugMap, SnugSet }
import ./siblings { Arrangement, Call, Matcher, times }

// Identifies a group for as long as it lives, and never another one from the same Memory.
pub type GroupId { id: arena.Id }

GroupId is Equal

// Identifies a remembered value in the same way.
pub type Slot { id: arena.Id }

Slot is Equal

// A group as its parent sees it, with its `name`, its `key` and its `id`.
pub type Child<K: Key + Copy + Owned> = Call<K, GroupId>

// Two calls in one group had the same name and key. They're refused because only their order could
// tell them apart, so they could swap state unnoticed.
pub data DuplicateKey<K: Key + Copy + Owned> { name: Text, key: K }

// The key is left out, since it may be data that a log shouldn't hold.
DuplicateKey<K> is Shown {
  fn text(self) -> LogLine { "two calls named {@name} in one group have the same key" }
}

// What a pass fails with when its body does. The memory is as it was before the pass.
pub data Abandoned<V: Owned, E> {
  reason: E,
  // The values that the pass made, in the order that they'd have if their groups vanished, so
  // children's come first. The memory never held them.
  cleanup: List<V>,
}

// The values are left out for the same reason as a key is, so their type needn't be Shown.
Abandoned<V, E: Shown> is Shown {
  fn text(self) -> LogLine { "a pass was abandoned: {@reason}" }
}

// Each collection in a group has to give back its room as it shrinks. room.stet says how.
type Group<K: Key + Copy + Owned, I: Equal + Copy + Owned> {
  parent: GroupId?,
  // What the group was last opened with, less its input if its body failed.
  opening: Opening<I> = :ordinary(none),
  children: List<Child<K>> = [],
  // An unkeyed call whose `make` failed has no slot.
  slots: List<Call<K, Slot?>> = [],
  marks: Marks = Marks {},
  reads: Box<Reads>? = none,
}
  claim if @marks.has_passed_up { @opening.input() is none }

type Remembered<V: Owned> { owner: GroupId, value: V }

// What the passes so far have left. K is the type of the keys, I of the inputs and provided values,
// and V of the remembered values.
pub type Memory<K: Key + Copy + Owned, I: Equal + Copy + Owned, V: Owned> {
  pub readonly root: GroupId,
  groups: Arena<Group<K, I>>,
  values: Arena<Remembered<V>>,
  last_pass: ProofOnly<LastPass<K, I, V>> = proof_only(LastPass {}),
}
  claim every pub method { @keeps_mark_links(old self) }
  claim every pub method {
    if (old self).is_tree() { @is_tree() }
  }
  claim every pub method {
    if (old self).is_valid() { @is_valid() }
  }
  claim every pub method except [run, rerun, clear] { @only_adds_marks(old self) }

pub fn Memory.new() -> Memory<K, I, V> {
  claim result.is_valid()

  var groups = Arena<Group<K, I>>.new()
  root = GroupId { id: groups.add(Group { parent: none }) }
  Memory { root, groups, values: Arena.new() }
}

// Runs a pass, in which `body` describes all that's in the root. If it fails, the pass is
// abandoned.
pub fn Memory.run<K, I, V, E>(edit self, body: fn(edit Pass<K, I, V>) fails E) -> Report<K, V>
    fails Abandoned<V, E> {
  claim if fails { @is_same_as(old self) }
  claim if succeeds and (old self).is_valid() { @keeps_promises(old self, old @root, result) }

  @run_from(@root, (edit pass, _) => body(edit pass))
}

// Runs a pass over one group alone, in which `body` is given the group's input and describes all
// that's in it. The input is none only for the root.
//
// Returns none, and does nothing, if the group has vanished, or isn't the root and has no input.
// `has` tells those apart. To run one that has no input again, invalidate it, and rerun the groups
// that `invalid_groups` lists.
//
// The groups around it aren't running, so they can't catch a failure. If they should, follow an
// abandoned rerun with a whole pass.
pub fn Memory.rerun<K, I, V, E>(
  edit self,
  group: GroupId,
  body: fn(edit Pass<K, I, V>, I?) fails E,
) -> Report<K, V>? fails Abandoned<V, E> {
  claim if fails { @is_same_as(old self) }
  claim if succeeds { (result is not none) == (old self).can_rerun(group) }
  claim if succeeds and result is some(report) and (old self).is_valid() {
    @keeps_promises(old self, group, report)
  }

  if group != @root and @input(group) is none { return none }
  @run_from(group, body)
}

// Runs an empty pass, so that every group vanishes and every value is returned for cleanup.
pub fn Memory.clear(edit self) -> Report<K, V> {
  claim if (old self).is_valid() { @keeps_promises(old self, old @root, result) }
  claim if (old self).is_valid() { @is_empty() }

  report = @finish(@root, Pass.new(self, @root).into_draft())
  proof if (old self).is_valid() { @has_only_root() }
  report
}

fn Memory.run_from<K, I, V, E>(
  edit self,
  top: GroupId,
  body: fn(edit Pass<K, I, V>, I?) fails E,
) -> Report<K, V> fails Abandoned<V, E> {
  claim @keeps_mark_links(old self)
  claim if fails { @is_same_as(old self) }
  claim if (old self).is_tree() and (old self).has(top) {
    @is_tree() and @keeps_read_links(old self)
  }

  claim if succeeds and (old self).is_valid() and (old self).has(top) {
    @keeps_promises(old self, top, result)
  }

  input = if @group(top).opening is :ordinary(given) { given } else { none }
  var pass = Pass.new(self, top)
  spec start = pass
  body(edit pass, input) catch reason {
    prove pass.follows(start)
    fail Abandoned { reason, cleanup: @abandon(pass.into_draft()) }
  }

  prove pass.follows(start)
  draft = pass.into_draft()
  prove if @is_tree() and @has(top) { draft.fits(self) and draft.top == top }
  @finish(top, draft)
}

// Returns a remembered value, or none if it has been returned for cleanup.
pub fn Memory.get(self, slot: Slot) -> read V? { @values.get(slot.id)?.value }

pub fn Memory.has(self, group: GroupId) -> Bool { @groups.get(group.id) is not none }

// Returns none for the root, and for a group that has vanished.
pub fn Memory.parent(self, group: GroupId) -> GroupId? { @groups.get(group.id)?.parent }

// Returns the input that a group last ran with. It has none if it was opened without one, if its
// body failed, or if it has vanished.
pub fn Memory.input(self, group: GroupId) -> read I? {
  found = try @groups.get(group.id)
  found.opening.input()
}

// Returns a group's children in the order they were called. A group that has vanished has none.
pub fn Memory.children(self, group: GroupId) -> [Child<K>] {
  found = @groups.get(group.id) else return []
  found.children
}

// `changed` has the names whose answers are different for the group in this pass.
fn Memory.can_skip(self, group: GroupId, input: I, changed: Set<Text>) -> Bool {
  found = @groups.get(group.id) else return false
  not found.has_reason_to_run(changed) and found.opening is :ordinary(some(last)) and last == input
}

fn Memory.can_keep(self, group: GroupId, changed: Set<Text>) -> Bool {
  @groups.get(group.id) is some(found) and not found.has_reason_to_run(changed)
}

// Whether the group has to run whatever its input is, so that it can't be skipped or kept.
fn Group.has_reason_to_run(self, changed: Set<Text>) -> Bool {
  @marks.has_any() or (@reads is some(reads) and reads.has_any(changed))
}

fn Memory.group(self, group: GroupId) -> edit Group<K, I> {
  @groups.get(group.id) else panic("a group that's linked into the tree is in the arena")
}

fn Memory.remembered(self, slot: Slot) -> edit Remembered<V> {
  @values.get(slot.id) else panic("a value that a group holds is in the arena")
}
