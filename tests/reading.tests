// What a read is given, and which groups run when that changes.
import positional { GroupId, Memory, Pass, Report }

type Ui = Pass<Text, Text, Text>

data Broken {}

// The groups that a pass ran, in order, with what they read.
type Trace { lines: List<Text> = [], ids: Map<Text, GroupId> = Map() }

fn Trace.note(edit self, pass: Ui, title: Str) {
  @lines.push(title)
  @ids[title] = pass.current()
}

fn Trace.look(edit self, edit pass: Ui, name: Str) {
  @lines.push("read {pass.provided(name) else "none"}")
}

// Opens a group whose input never changes.
fn section<E>(edit pass: Ui, edit trace: Trace, title: Str, body: fn(edit Ui, edit Trace) fails E)
    fails E {
  pass.memo(title, "", (edit inner) => {
    trace.note(inner, title)
    body(edit inner, edit trace)
  })
}

// Opens a group that only reads one name.
fn reader(edit pass: Ui, edit trace: Trace, title: Str, name: Str) {
  section(edit pass, edit trace, title, (edit inner, edit seen) => seen.look(edit inner, name))
}

type App { memory: Memory<Text, Text, Text> = Memory.new(), trace: Trace = Trace {} }

fn App.run<E>(edit self, body: fn(edit Ui, edit Trace) fails E) -> ignorable Report<Text, Text> {
  @trace.lines.clear()
  @memory.run((edit pass) => body(edit pass, edit @trace))
}

fn App.rerun(edit self, title: Str, body: fn(edit Ui, edit Trace)) {
  @trace.lines.clear()
  expect @memory.rerun(@id(title), (edit pass, _) => body(edit pass, edit @trace)) is not none
}

fn App.id(self, title: Str) -> GroupId { @trace.ids[title] }

// The root's first child.
fn App.provider(self) -> GroupId { @memory.children(@memory.root)[0].id }

fn App.show_dialog(edit self, theme: Text) {
  @run((edit pass, edit trace) => pass.provide("theme", theme, (edit inner) => {
    section(edit inner, edit trace, "page", page)
  }))
}

fn page(edit pass: Ui, edit trace: Trace) {
  section(edit pass, edit trace, "dialog", (edit dialog, edit seen) => {
    dialog.provide(
      "theme",
      "contrast",
      (edit inner) => reader(edit inner, edit seen, "button", "theme"),
    )
  })

  reader(edit pass, edit trace, "title", "theme")
}

test "a read gets the nearest provider's value" {
  var app = App {}
  app.show_dialog("light")
  expect app.trace.lines == ["page", "dialog", "button", "read contrast", "title", "read light"]
}

test "a provider's own body reads its value, and the body around it doesn't, even after a failure" {
  var app = App {}
  app.run((edit pass, edit trace) => {
    trace.look(edit pass, "theme")
    pass.provide("theme", "light", (edit inner) => {
      trace.look(edit inner, "theme")
      fail Broken {}
    }) catch _ {}

    trace.look(edit pass, "theme")
  })

  expect app.trace.lines == ["read none", "read light", "read none"]
}

test "a group that's rerun alone reads what the provider was given, though its body then failed" {
  var app = App {}
  for rate in ["44100", "48000"] {
    app.run(
      (edit pass, edit trace) => pass.provide("rate", rate, (edit inner) => {
        reader(edit inner, edit trace, "voice", "rate")
        if rate == "48000" { fail Broken {} }
      }) catch _ {}
    )
  }

  app.rerun("voice", (edit pass, edit trace) => trace.look(edit pass, "rate"))
  expect app.trace.lines == ["read 48000"]
  expect app.memory.rerun(app.provider(), (edit _, _) => panic("it's refused")) is none
}
