// What a body can do during a pass.

part of positional

// A pass in progress. Its methods act on the innermost group that's running.
pub unique type Pass<K: Key + Copy + Owned> {
  memory: read Memory<K>,
  frame: Frame<K>,
  draft: Draft<K>,
  opened: Size,
}

// A group that's running.
type Frame<K: Key + Copy + Owned> {
  group: GroupId,
  // How many groups were opened before this one.
  order: Size,
  children: Matcher<K, GroupId>,
}

// All that a pass would change. New groups are in the order of their future ids.
type Draft<K: Key + Copy + Owned> {
  new_groups: List<Group<K>> = [],
  revisions: List<Revision<K>> = [],
}

// What has to change in a group that ran.
type Revision<K: Key + Copy + Owned> {
  group: GroupId,
  order: Size,
  children: Arrangement<K, GroupId>?,
}

// Returns the group that's running.
pub fn Pass.current(self) -> GroupId { @frame.group }

// Runs `body` in a child group. Siblings with the same name are told apart by their order.
pub fn Pass.group<K, E>(edit self, name: Literal, body: fn(edit Pass<K>) fails E) fails E {
  @enter(@unkeyed_child(name), body)
}

// Runs `body` in a child group that follows its key wherever that moves among its siblings.
pub fn Pass.keyed<K, E>(edit self, name: Literal, key: K, body: fn(edit Pass<K>) fails E)
    fails E | DuplicateKey<K> {
  @enter(@keyed_child(name, key), body)
}

fn Pass.new(memory: Memory<K>, top: GroupId) -> Pass<K> {
  Pass { memory, frame: Frame.new(memory, top, 0), draft: Draft {}, opened: 1 }
}

fn Frame.new(memory: Memory<K>, group: GroupId, order: Size) -> Frame<K> {
  Frame { group, order, children: Matcher.new(memory.children(group)) }
}

fn Pass.unkeyed_child(edit self, name: Literal) -> GroupId {
  @frame.children.match_unkeyed(name) else @add_child(name, none)
}

fn Pass.keyed_child(edit self, name: Literal, key: K) -> GroupId {
  @frame.children.match_keyed(name, key) else @add_child(name, key)
}

fn Pass.add_child(edit self, name: Literal, take key: K?) -> GroupId {
  id = GroupId { id: @memory.groups.future_id(@draft.new_groups.size) }
  @draft.new_groups.push(Group { parent: @frame.group })
  @frame.children.add(Call { name, key, id })
  id
}

// A body that fails ends its group there, since a caller may catch the failure and carry on.
fn Pass.enter<K, E>(edit self, group: GroupId, body: fn(edit Pass<K>) fails E) fails E {
  outer = replace(edit @frame, Frame.new(@memory, group, @opened))
  @opened += 1
  body(edit self) catch reason {
    @draft.close(replace(edit @frame, outer))
    fail reason
  }

  @draft.close(replace(edit @frame, outer))
}

fn Draft.close(edit self, take frame: Frame<K>) {
  Frame { group, order, children } = take frame
  revision = Revision { group, order, children: children.finish() }
  if revision.children is not none { @revisions.push(revision) }
}

fn Pass.into_draft(take self) -> Draft<K> {
  var draft = take @draft
  draft.close(take @frame)
  draft
}
