// A group that isn't the root and has no input can't be rerun alone.
import positional { GroupId, Memory, Pass, Slot }
import ./helpers { Broken, first_child }

type Notes = Memory<Text, Text, Text>
type Ui = Pass<Text, Text, Text>

fn is_refused(edit memory: Notes, group: GroupId) -> Bool {
  var is_called = false
  report = memory.rerun(group, (edit _, _) => is_called = true)
  report is none and not is_called and memory.has(group)
}

// Reruns a group, and returns the input that each call of the body was given.
fn inputs_given(edit memory: Notes, group: GroupId, body: fn(edit Ui)) -> List<Text?> {
  var inputs = List<Text?>()
  report = memory.rerun(group, (edit pass, input) => {
    inputs.push(input)
    body(edit pass)
  })

  expect report is not none
  inputs
}

fn mail(edit pass: Ui, is_broken: Bool, edit slots: List<Slot>) {
  slots.push(pass.remember("draft", () => "half a letter"))
  if is_broken { fail Broken {} }
}

fn screen(edit pass: Ui, is_broken: Bool, edit slots: List<Slot>) {
  pass.memo("mail", "inbox", (edit inner) => mail(edit inner, is_broken, edit slots)) catch _ {}
}

test "a group whose body failed is refused, and keeps its state" {
  var memory = Notes.new(), slots = List<Slot>()
  _ = memory.run((edit pass) => screen(edit pass, true, edit slots))
  expect is_refused(edit memory, first_child(memory, memory.root))
  expect memory.get(slots[0]) == "half a letter" and memory.invalid_groups() == []
}

test "a refused group is retried by invalidating it, and can then be rerun alone" {
  var memory = Notes.new(), slots = List<Slot>()
  _ = memory.run((edit pass) => screen(edit pass, true, edit slots))
  root = memory.root
  group = first_child(memory, root)
  expect is_refused(edit memory, group)

  memory.invalidate(group)
  expect memory.invalid_groups() == [root]
  report = try memory.rerun(root, (edit pass, input) => {
    expect input is none
    screen(edit pass, false, edit slots)
  })

  expect report.cleanup == [] and report.changes == [:updated(group)]
  expect memory.get(slots[0]) == "half a letter"
  expect inputs_given(edit memory, group, (edit pass) => mail(edit pass, false, edit slots))
    == ["inbox"]
}

fn songs(edit pass: Ui, edit ran: List<Text>, edit slots: List<Slot>) {
  pass.keyed("row", "a", (edit row) => {
    ran.push("row")
    slots.push(row.remember("plays", () => "5"))
    row.group("label", (edit _) => ran.push("label"))
  }) catch _ {
    panic("there's only one row")
  }
}

test "groups opened by keyed and group are refused, and the one around them stays invalid" {
  var memory = Notes.new(), ran = List<Text>(), slots = List<Slot>()
  _ = memory.run((edit pass) => {
    pass.memo("list", "songs", (edit inner) => songs(edit inner, edit ran, edit slots))
  })

  list = first_child(memory, memory.root)
  row = first_child(memory, list)
  memory.update(slots[0], (edit plays) => plays = "6")
  expect is_refused(edit memory, row) and is_refused(edit memory, first_child(memory, row))
  expect memory.get(slots[0]) == "6" and memory.invalid_groups() == [list]

  ran.clear()
  expect inputs_given(edit memory, list, (edit pass) => songs(edit pass, edit ran, edit slots))
    == ["songs"]
  expect ran == ["row", "label"] and memory.invalid_groups() == []
}

test "whether a group is refused depends on how it was last opened" {
  var memory = Notes.new()
  _ = memory.run((edit pass) => pass.memo("panel", "x", (edit _) => {}))
  panel = first_child(memory, memory.root)
  _ = memory.run((edit pass) => pass.group("panel", (edit _) => {}))
  expect first_child(memory, memory.root) == panel and is_refused(edit memory, panel)

  _ = memory.run((edit pass) => pass.memo("panel", "y", (edit _) => {}))
  expect inputs_given(edit memory, panel, (edit _) => {}) == ["y"]
}

test "a group with an input is rerun, though its parent has none" {
  var memory = Notes.new()
  _ = memory.run((edit pass) => {
    pass.group("frame", (edit frame) => frame.memo("clock", "noon", (edit _) => {}))
  })

  clock = first_child(memory, first_child(memory, memory.root))
  expect inputs_given(edit memory, clock, (edit _) => {}) == ["noon"]
}

test "an input that's itself none is still an input" {
  var memory = Memory<Text, Text?, Text>.new()
  _ = memory.run((edit pass) => pass.memo("selection", none, (edit _) => {}))
  selection = first_child(memory, memory.root)
  expect memory.rerun(selection, (edit _, input) => expect input is some(none)) is not none
}
