// What a read is given, and which groups run when that changes.
import positional { GroupId, Memory, Pass, Report }
import ./helpers { Broken, first_child }

type Ui = Pass<Text, Text, Text>

// The groups that a pass ran, in order, with what they read.
type Trace { lines: List<Text> = [], ids: Map<Text, GroupId> = Map() }

fn Trace.note(edit self, pass: Ui, title: Str) {
  @lines.push(title)
  @ids[title] = pass.current()
}

fn Trace.look(edit self, edit pass: Ui, name: Str) {
  @lines.push("read {pass.provided(name) else "none"}")
}

// Opens a group whose input never changes.
fn section<E>(edit pass: Ui, edit trace: Trace, title: Str, body: fn(edit Ui, edit Trace) fails E)
    fails E {
  pass.memo(title, "", (edit inner) => {
    trace.note(inner, title)
    body(edit inner, edit trace)
  })
}

// Opens a group that only reads one name.
fn reader(edit pass: Ui, edit trace: Trace, title: Str, name: Str) {
  section(edit pass, edit trace, title, (edit inner, edit seen) => seen.look(edit inner, name))
}

type App { memory: Memory<Text, Text, Text> = Memory.new(), trace: Trace = Trace {} }

fn App.run<E>(edit self, body: fn(edit Ui, edit Trace) fails E) -> ignorable Report<Text, Text> {
  @trace.lines.clear()
  @memory.run((edit pass) => body(edit pass, edit @trace))
}

fn App.rerun(edit self, title: Str, body: fn(edit Ui, edit Trace)) {
  @trace.lines.clear()
  expect @memory.rerun(@id(title), (edit pass, _) => body(edit pass, edit @trace)) is not none
}

fn App.id(self, title: Str) -> GroupId { @trace.ids[title] }

// The root's first child.
fn App.provider(self) -> GroupId { first_child(@memory, @memory.root) }

fn App.show_dialog(edit self, theme: Text) {
  @run((edit pass, edit trace) => pass.provide("theme", theme, (edit inner) => {
    section(edit inner, edit trace, "page", page)
  }))
}

fn page(edit pass: Ui, edit trace: Trace) {
  reader(edit pass, edit trace, "title", "theme")
  section(edit pass, edit trace, "dialog", (edit dialog, edit seen) => {
    dialog.provide(
      "theme",
      "contrast",
      (edit inner) => reader(edit inner, edit seen, "button", "theme"),
    )
  })
}

test "a read gets the nearest provider's value" {
  var app = App {}
  app.show_dialog("light")
  expect app.trace.lines == ["page", "title", "read light", "dialog", "button", "read contrast"]
}

test "a provider's own body reads its value, and the body around it doesn't, even after a failure" {
  var app = App {}
  app.run((edit pass, edit trace) => {
    trace.look(edit pass, "theme")
    pass.provide("theme", "light", (edit inner) => {
      trace.look(edit inner, "theme")
      fail Broken {}
    }) catch _ {}

    trace.look(edit pass, "theme")
  })

  expect app.trace.lines == ["read none", "read light", "read none"]
}

test "a group that's rerun alone reads what the provider was given, though its body then failed" {
  var app = App {}
  for rate in ["44100", "48000"] {
    app.run(
      (edit pass, edit trace) => pass.provide("rate", rate, (edit inner) => {
        reader(edit inner, edit trace, "voice", "rate")
        if rate == "48000" { fail Broken {} }
      }) catch _ {}
    )
  }

  app.rerun("voice", (edit pass, edit trace) => trace.look(edit pass, "rate"))
  expect app.trace.lines == ["read 48000"]
  expect app.memory.rerun(app.provider(), (edit _, _) => panic("it's refused")) is none
}

test "a read that a nearer provider answers doesn't depend on one further out" {
  var app = App {}
  app.show_dialog("light")
  app.show_dialog("dark")
  expect app.trace.lines == ["page", "title", "read dark"]

  inner = first_child(app.memory, app.id("dialog"))
  groups = [app.id("title"), app.id("dialog"), inner, app.id("button"), app.memory.root]
  expect groups.map(group => app.memory.provided(group, "theme") else "none")
    == ["dark", "dark", "contrast", "contrast", "none"]

  // Asking for the dialog's theme wasn't a read.
  app.show_dialog("blue")
  expect app.trace.lines == ["page", "title", "read blue"]
}

// Only the row `reading` reads the theme.
fn screen(edit pass: Ui, edit trace: Trace, theme: Text, reading: Str) {
  pass.provide("theme", theme, (edit inner) => {
    section(edit inner, edit trace, "header", (edit _, edit _) => {})
    section(edit inner, edit trace, "list", (edit list, edit seen) => {
      for key in ["a", "b", "c"] {
        list.keyed_memo("row", key, "", (edit row) => {
          seen.note(row, key)
          if key == reading { seen.look(edit row, "theme") }
        })
      }
    })

    section(edit inner, edit trace, "footer", (edit _, edit _) => {})
  })
}

fn App.show(edit self, theme: Text, reading: Str = "b") -> ignorable Report<Text, Text> {
  @run((edit pass, edit trace) => screen(edit pass, edit trace, theme, reading))
}

fn dark_app() -> App {
  var app = App {}
  for theme in ["light", "light", "dark"] { app.show(theme) }
  app
}

test "a change runs its reader and the groups on the way down to it" {
  var app = App {}
  app.show("light")
  expect app.trace.lines == ["header", "list", "a", "b", "read light", "c", "footer"]
  expect app.show("light").changes == [] and app.trace.lines == []

  report = app.show("dark")
  expect app.trace.lines == ["list", "b", "read dark"]
  expect report.changes == [:updated(app.provider())] and report.cleanup == []
  expect app.memory.invalid_groups() == []
}

test "only a group's last run counts, even if it ran alone" {
  var app = dark_app()
  app.rerun("a", (edit pass, edit trace) => trace.look(edit pass, "theme"))
  expect app.trace.lines == ["read dark"]
  app.rerun("b", (edit _, edit _) => {})
  app.show("blue", reading: "a")
  expect app.trace.lines == ["list", "a", "read blue"]
}

test "a reader that has vanished makes nothing run" {
  var app = dark_app()
  app.rerun("list", (edit _, edit _) => {})
  app.show("blue")
  expect app.trace.lines == []
}

test "an abandoned pass doesn't change what's provided" {
  var app = dark_app()
  expect app.run((edit pass, edit trace) => {
    screen(edit pass, edit trace, "red", "b")
    fail Broken {}
  }) fails _

  expect app.trace.lines == ["list", "b", "read red"]
  expect app.memory.invalid_groups() == [] and app.memory.provided(app.id("b"), "theme") == "dark"
  app.show("dark")
  expect app.trace.lines == []
  app.show("red")
  expect app.trace.lines == ["list", "b", "read red"]
}

test "an abandoned rerun doesn't change what a group has read" {
  var app = dark_app()
  expect app.memory.rerun(app.id("b"), (edit _, _) => fail Broken {}) fails _
  expect app.memory.rerun(app.id("header"), (edit pass, _) => {
    _ = pass.provided("theme")
    fail Broken {}
  }) fails _

  app.show("red")
  expect app.trace.lines == ["list", "b", "read red"]
}

// Opens "locale" around a price, as a provider if there's a value for it, and else as a plain
// group.
fn locale(edit pass: Ui, edit trace: Trace, value: Text?, amount: Text) {
  if value is some(given) {
    pass.provide("locale", given, (edit inner) => price(edit inner, edit trace, amount))
  } else {
    pass.group("locale", (edit inner) => price(edit inner, edit trace, amount))
  }
}

fn price(edit pass: Ui, edit trace: Trace, amount: Text) {
  section(edit pass, edit trace, "price", (edit inner, edit seen) => {
    slot = inner.remember("amount", () => amount)
    seen.lines.push(inner.get(slot))
    seen.look(edit inner, "locale")
  })
}

test "a reader runs when a provider starts or stops, and keeps its values" {
  var app = App {}
  app.run((edit pass, edit trace) => locale(edit pass, edit trace, none, "5"))
  expect app.trace.lines == ["price", "5", "read none"]
  for value in [some("fr"), none] {
    report = app.run((edit pass, edit trace) => locale(edit pass, edit trace, value, "6"))
    expect app.trace.lines == ["price", "5", "read {value else "none"}"]
    expect report.changes == [:updated(app.provider())] and report.cleanup == []
  }
}

fn App.show_shop(edit self, outer: Text, inner: Text?) -> List<Text> {
  @run((edit pass, edit trace) => pass.provide("locale", outer, (edit provider) => {
    section(edit provider, edit trace, "shop", (edit shop, edit seen) => {
      locale(edit shop, edit seen, inner, "5")
    })
  }))

  @trace.lines
}

test "a reader that's skipped when its provider is swapped for an equal one follows the new one" {
  var app = App {}
  _ = app.show_shop("fr", none)
  app.rerun("shop", (edit pass, edit trace) => locale(edit pass, edit trace, "fr", "5"))
  expect app.trace.lines == [] and app.show_shop("de", "fr") == []

  _ = app.show_shop("fr", "fr")
  app.rerun("shop", (edit pass, edit trace) => locale(edit pass, edit trace, none, "5"))
  expect app.trace.lines == [] and app.show_shop("de", none) == ["shop", "price", "5", "read de"]

  // The outer value changes, but a nearer provider takes over the old one.
  expect app.show_shop("it", "de") == ["shop"]
}

fn App.show_rack(edit self, rate: Text) -> ignorable Report<Text, Text> {
  @run((edit pass, edit trace) => pass.provide("rate", rate, (edit inner) => {
    section(edit inner, edit trace, "rack", (edit rack, edit seen) => {
      section(edit rack, edit seen, "reverb", (edit reverb, edit _) => {
        if reverb.provided("rate") != "48000" { fail Broken {} }
      }) catch _ {
        seen.lines.push("failed")
      }
    })
  }))
}

test "a read that was made before a caught failure counts" {
  var app = App {}
  app.show_rack("44100")
  expect app.trace.lines == ["rack", "reverb", "failed"]
  app.show_rack("44100")
  expect app.trace.lines == []

  report = app.show_rack("48000")
  expect app.trace.lines == ["rack", "reverb"]
  expect report.changes == [:updated(app.id("reverb")), :updated(app.provider())]
}

// Runs a pass for each value, or with no provider for none, and returns what the reader got.
fn answers<I: Equal + Copy + Owned>(input: I, values: [I?]) -> List<I?> {
  var memory = Memory<Int, I, Int>.new(), got = List<I?>()
  for value in values {
    _ = memory.run((edit pass) => {
      if value is some(given) {
        pass.provide("gain", given, (edit inner) => {
          inner.memo("voice", input, (edit voice) => got.push(voice.provided("gain")))
        })
      } else {
        pass.group("gain", (edit inner) => {
          inner.memo("voice", input, (edit voice) => got.push(voice.provided("gain")))
        })
      }
    })
  }

  got
}

test "answers are compared as inputs are" {
  expect answers<Set<Int>>(Set(), [Set.of([1, 2]), Set.of([2, 1])]).size == 1
  expect answers<F64>(0.0, [0.0 / 0.0, 0.0 / 0.0, 1.0, 1.0]).size == 3
  expect answers<Int?>(0, [none, some(none), some(none), none]) == [none, some(none), none]
}
