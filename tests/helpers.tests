// What the tests in this folder share.
import positional { GroupId, Memory, Pass, Report, Slot }

// A failure for a body or a `make` to fail with.
pub data Broken {}

pub fn first_child<K: Key + Copy + Owned, I: Equal + Copy + Owned, V: Owned>(
  memory: Memory<K, I, V>,
  group: GroupId,
) -> GroupId {
  memory.children(group)[0].id
}

// What the bodies of a test's passes did. A group is known by a title that the test gives it.
pub data Trace {
  // What happened in the latest pass, in order.
  lines: List<Text> = [],
  ids: Map<Text, GroupId> = Map(),
  slots: Map<Text, Slot> = Map(),
}

// Records that the running group has run.
pub fn Trace.note<I: Equal + Copy + Owned, V: Owned>(
  edit self,
  pass: Pass<Text, I, V>,
  title: Str,
) {
  @lines.push(title)
  @ids[title] = pass.current()
}

// A memory whose bodies are given a trace to write in.
pub data App<I: Equal + Copy + Owned, V: Owned> {
  memory: Memory<Text, I, V> = Memory.new(),
  trace: Trace = Trace {},
}

pub fn App.id(self, title: Str) -> GroupId { @trace.ids[title] }

pub fn App.run<I, V, E>(
  edit self,
  body: fn(edit Pass<Text, I, V>, edit Trace) fails E,
) -> ignorable Report<Text, V> {
  @trace.lines.clear()
  @memory.run((edit pass) => body(edit pass, edit @trace))
}

// Reruns a group that mustn't be refused.
pub fn App.rerun(
  edit self,
  title: Str,
  body: fn(edit Pass<Text, I, V>, edit Trace, I?),
) -> ignorable Report<Text, V> {
  @trace.lines.clear()
  report = @memory.rerun(@id(title), (edit pass, input) => body(edit pass, edit @trace, input))
  report else panic("the group can be rerun")
}
