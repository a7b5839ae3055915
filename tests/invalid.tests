import positional { Pass }
import ./helpers { App, Broken, Trace }

type Ui = Pass<Text, Text, Int>

// Two panels, each with two buttons that count their clicks inside a group with no input.
type Panels = App<Text, Int>

fn show(edit pass: Ui, view: Text, edit trace: Trace) {
  trace.note(pass, view)
  if view.size == 2 {
    pass.group("counter", (edit counter) => trace.slots[view] = counter.remember("clicks", () => 0))
    return
  }

  for part in ["a", "b"] {
    inner = view + part
    pass.memo("part", inner, (edit child) => show(edit child, inner, edit trace))
  }
}

// Runs a whole pass, and returns the views that ran.
fn draw(edit app: Panels) -> List<Text> {
  app.run((edit pass, edit trace) => show(edit pass, "", edit trace))
  app.trace.lines
}

fn started() -> Panels {
  var app = Panels {}
  _ = draw(edit app)
  app
}

fn click(edit app: Panels, view: Text) {
  expect app.memory.update(app.trace.slots[view], (edit clicks) => clicks += 1)
}

fn invalid_views(app: Panels) -> List<Text> {
  app.memory.invalid_groups().map(group => copy app.memory.input(group) else "")
}

test "the groups above an invalid one run, once, and the others are skipped" {
  var app = started()
  click(edit app, "ab")
  expect draw(edit app) == ["", "a", "ab"]
  expect draw(edit app) == [""] and invalid_views(app) == []
  expect app.memory.get(app.trace.slots["ab"]) == 1
}

test "only the outermost invalid groups are listed" {
  var app = started()
  click(edit app, "bb")
  click(edit app, "aa")
  click(edit app, "aa")
  expect invalid_views(app) == ["aa", "bb"]
  app.memory.invalidate(app.id("b"))
  expect invalid_views(app) == ["aa", "b"]
  app.memory.invalidate(app.memory.root)
  expect invalid_views(app) == [""]
}

test "invalid groups are listed oldest first, in whatever order they were invalidated" {
  var app = started(), views: List<Text> = ["aa", "ab", "ba", "bb"]
  views.swap(each(0..4), each(0..4))
  for view in views { click(edit app, view) }
  expect invalid_views(app) == ["aa", "ab", "ba", "bb"]
}

test "a group is still invalid after a pass that ran it is abandoned" {
  var app = started()
  click(edit app, "ba")
  expect app.run((edit pass, edit trace) => {
    show(edit pass, "", edit trace)
    fail Broken {}
  }) fails _

  expect draw(edit app) == ["", "b", "ba"]
}

test "an update that fails partway still invalidates" {
  var app = started()
  expect app.memory.update(app.trace.slots["aa"], (edit clicks) => {
    clicks += 1
    fail Broken {}
  }) fails Broken {}

  expect invalid_views(app) == ["aa"]
}

test "what has vanished is no longer invalid, and can't be changed" {
  var app = started()
  click(edit app, "aa")
  _ = app.memory.clear()
  expect not app.memory.invalidate(app.id("aa"))
  expect not app.memory.update(app.trace.slots["aa"], (edit _) => panic("not called"))
  expect invalid_views(app) == []
}

// Reruns one view's group from its stored input, and returns the views that ran.
fn redraw(edit app: Panels, view: Text) -> List<Text> {
  app.rerun(view, (edit pass, edit trace, input) => show(edit pass, input else "", edit trace))
  app.trace.lines
}

test "a group is rerun alone, and then the groups above it can be skipped" {
  var app = started()
  click(edit app, "ab")
  expect redraw(edit app, "ab") == ["ab"]
  expect invalid_views(app) == [] and draw(edit app) == [""]
}

test "a rerun runs the invalid groups inside it, and leaves the others invalid" {
  var app = started()
  for view in ["aa", "ab", "ba"] { click(edit app, view) }
  expect redraw(edit app, "aa") == ["aa"]
  expect redraw(edit app, "b") == ["b", "ba"]
  expect draw(edit app) == ["", "a", "ab"]
}

test "a rerun reports on its own group, and a group that has vanished isn't run" {
  var app = started()
  click(edit app, "ab")
  report = try app.memory.rerun(app.id("a"), (edit _, _) => {})
  expect report.cleanup == [1, 0] and report.changes.size == 4
  expect app.memory.has(app.id("a")) and app.memory.has(app.id("ba"))
  expect app.memory.rerun(app.id("ab"), (edit _, _) => panic("not called")) is none
}
