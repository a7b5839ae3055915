import positional { GroupId, Memory, Pass, Slot }
import ./helpers { Broken }

type Ui = Pass<Int, Text, Int>

// Two panels, each with two buttons that count their clicks inside a group with no input.
type App { memory: Memory<Int, Text, Int> = Memory.new(), trace: Trace = Trace {} }

type Trace {
  ran: List<Text> = [],
  groups: Map<Text, GroupId> = Map(),
  slots: Map<Text, Slot> = Map(),
}

fn show(edit pass: Ui, view: Text, edit trace: Trace) {
  trace.ran.push(view)
  trace.groups[view] = pass.current()
  if view.size == 2 {
    pass.group("counter", (edit counter) => trace.slots[view] = counter.remember("clicks", () => 0))
    return
  }

  for part in ["a", "b"] {
    inner = view + part
    pass.memo("part", inner, (edit child) => show(edit child, inner, edit trace))
  }
}

// Runs a whole pass, and returns the views that ran.
fn App.draw(edit self) -> List<Text> {
  _ = @memory.run((edit pass) => show(edit pass, "", edit @trace))
  @trace.ran.take()
}

fn started() -> App {
  var app = App {}
  _ = app.draw()
  app
}

fn App.click(edit self, view: Text) {
  expect @memory.update(@trace.slots[view], (edit clicks) => clicks += 1)
}

fn App.invalid_views(self) -> List<Text> {
  @memory.invalid_groups().map(group => copy @memory.input(group) else "")
}

test "the groups above an invalid one run, once, and the others are skipped" {
  var app = started()
  app.click("ab")
  expect app.draw() == ["", "a", "ab"]
  expect app.draw() == [""] and app.invalid_views() == []
  expect app.memory.get(app.trace.slots["ab"]) == 1
}

test "only the outermost invalid groups are listed" {
  var app = started()
  app.click("bb")
  app.click("aa")
  app.click("aa")
  expect app.invalid_views() == ["aa", "bb"]
  app.memory.invalidate(app.trace.groups["b"])
  expect app.invalid_views() == ["aa", "b"]
  app.memory.invalidate(app.memory.root)
  expect app.invalid_views() == [""]
}

test "invalid groups are listed oldest first, in whatever order they were invalidated" {
  var app = started(), views: List<Text> = ["aa", "ab", "ba", "bb"]
  views.swap(each(0..4), each(0..4))
  for view in views { app.click(view) }
  expect app.invalid_views() == ["aa", "ab", "ba", "bb"]
}

test "a group is still invalid after a pass that ran it is abandoned" {
  var app = started()
  app.click("ba")
  expect app.memory.run((edit pass) => {
    show(edit pass, "", edit app.trace)
    fail Broken {}
  }) fails _

  app.trace.ran.clear()
  expect app.draw() == ["", "b", "ba"]
}

test "an update that fails partway still invalidates" {
  var app = started()
  expect app.memory.update(app.trace.slots["aa"], (edit clicks) => {
    clicks += 1
    fail Broken {}
  }) fails Broken {}

  expect app.invalid_views() == ["aa"]
}

test "what has vanished is no longer invalid, and can't be changed" {
  var app = started()
  app.click("aa")
  _ = app.memory.clear()
  expect not app.memory.invalidate(app.trace.groups["aa"])
  expect not app.memory.update(app.trace.slots["aa"], (edit _) => panic("not called"))
  expect app.invalid_views() == []
}

// Reruns one view's group from its stored input, and returns the views that ran.
fn App.redraw(edit self, view: Text) -> List<Text> {
  group = @trace.groups[view]
  _ = @memory.rerun(group, (edit pass, input) => show(edit pass, input else "", edit @trace))
  @trace.ran.take()
}

test "a group is rerun alone, and then the groups above it can be skipped" {
  var app = started()
  app.click("ab")
  expect app.redraw("ab") == ["ab"]
  expect app.invalid_views() == [] and app.draw() == [""]
}

test "a rerun runs the invalid groups inside it, and leaves the others invalid" {
  var app = started()
  for view in ["aa", "ab", "ba"] { app.click(view) }
  expect app.redraw("aa") == ["aa"]
  expect app.redraw("b") == ["b", "ba"]
  expect app.draw() == ["", "a", "ab"]
}

test "a rerun reports on its own group, and a group that has vanished isn't run" {
  var app = started()
  app.click("ab")
  report = try app.memory.rerun(app.trace.groups["a"], (edit _, _) => {})
  expect report.cleanup == [1, 0] and report.changes.size == 4
  expect app.memory.has(app.trace.groups["a"]) and app.memory.has(app.trace.groups["ba"])
  expect app.memory.rerun(app.trace.groups["ab"], (edit _, _) => panic("not called")) is none
}
