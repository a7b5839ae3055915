// What a read is given, and which groups run when that changes.
import positional { GroupId, Memory, Pass, Report }
import ./helpers { App, Broken, Trace, first_child }

type Window = App<Text, Text>
type Ui = Pass<Text, Text, Text>

fn look(edit pass: Ui, edit trace: Trace, name: Str) {
  trace.lines.push("read {pass.provided(name) else "none"}")
}

// Opens a group whose input never changes.
fn section<E>(edit pass: Ui, edit trace: Trace, title: Str, body: fn(edit Ui, edit Trace) fails E)
    fails E {
  pass.memo(title, "", (edit inner) => {
    trace.note(inner, title)
    body(edit inner, edit trace)
  })
}

// Opens a group that only reads one name.
fn reader(edit pass: Ui, edit trace: Trace, title: Str, name: Str) {
  section(
    edit pass,
    edit trace,
    title,
    (edit inner, edit seen) => look(edit inner, edit seen, name),
  )
}

// The root's first child.
fn top_provider(app: Window) -> GroupId { first_child(app.memory, app.memory.root) }

fn show_dialog(edit app: Window, theme: Text) {
  app.run((edit pass, edit trace) => pass.provide("theme", theme, (edit inner) => {
    section(edit inner, edit trace, "page", page)
  }))
}

fn page(edit pass: Ui, edit trace: Trace) {
  reader(edit pass, edit trace, "title", "theme")
  section(edit pass, edit trace, "dialog", (edit dialog, edit seen) => {
    dialog.provide(
      "theme",
      "contrast",
      (edit inner) => reader(edit inner, edit seen, "button", "theme"),
    )
  })
}

test "a read gets the nearest provider's value" {
  var app = Window {}
  show_dialog(edit app, "light")
  expect app.trace.lines == ["page", "title", "read light", "dialog", "button", "read contrast"]
}

test "a provider's own body reads its value, and the body around it doesn't, even after a failure" {
  var app = Window {}
  app.run((edit pass, edit trace) => {
    look(edit pass, edit trace, "theme")
    pass.provide("theme", "light", (edit inner) => {
      look(edit inner, edit trace, "theme")
      fail Broken {}
    }) catch _ {}

    look(edit pass, edit trace, "theme")
  })

  expect app.trace.lines == ["read none", "read light", "read none"]
}

test "a group that's rerun alone reads what the provider was given, though its body then failed" {
  var app = Window {}
  for rate in ["44100", "48000"] {
    app.run(
      (edit pass, edit trace) => pass.provide("rate", rate, (edit inner) => {
        reader(edit inner, edit trace, "voice", "rate")
        if rate == "48000" { fail Broken {} }
      }) catch _ {}
    )
  }

  app.rerun("voice", (edit pass, edit trace, _) => look(edit pass, edit trace, "rate"))
  expect app.trace.lines == ["read 48000"]
  expect app.memory.rerun(top_provider(app), (edit _, _) => panic("it's refused")) is none
}

test "a read that a nearer provider answers doesn't depend on one further out" {
  var app = Window {}
  show_dialog(edit app, "light")
  show_dialog(edit app, "dark")
  expect app.trace.lines == ["page", "title", "read dark"]

  inner = first_child(app.memory, app.id("dialog"))
  groups = [app.id("title"), app.id("dialog"), inner, app.id("button"), app.memory.root]
  expect groups.map(group => app.memory.provided(group, "theme") else "none")
    == ["dark", "dark", "contrast", "contrast", "none"]

  // Asking for the dialog's theme wasn't a read.
  show_dialog(edit app, "blue")
  expect app.trace.lines == ["page", "title", "read blue"]
}

// Only the row `reading` reads the theme.
fn screen(edit pass: Ui, edit trace: Trace, theme: Text, reading: Str) {
  pass.provide("theme", theme, (edit inner) => {
    section(edit inner, edit trace, "header", (edit _, edit _) => {})
    section(edit inner, edit trace, "list", (edit list, edit seen) => {
      for key in ["a", "b", "c"] {
        list.keyed_memo("row", key, "", (edit row) => {
          seen.note(row, key)
          if key == reading { look(edit row, edit seen, "theme") }
        })
      }
    })

    section(edit inner, edit trace, "footer", (edit _, edit _) => {})
  })
}

fn show(edit app: Window, theme: Text, reading: Str = "b") -> ignorable Report<Text, Text> {
  app.run((edit pass, edit trace) => screen(edit pass, edit trace, theme, reading))
}

fn dark_app() -> Window {
  var app = Window {}
  for theme in ["light", "light", "dark"] { show(edit app, theme) }
  app
}

test "a change runs its reader and the groups on the way down to it" {
  var app = Window {}
  show(edit app, "light")
  expect app.trace.lines == ["header", "list", "a", "b", "read light", "c", "footer"]
  expect show(edit app, "light").changes == [] and app.trace.lines == []

  report = show(edit app, "dark")
  expect app.trace.lines == ["list", "b", "read dark"]
  expect report.changes == [:updated(top_provider(app))] and report.cleanup == []
  expect app.memory.invalid_groups() == []
}

test "only a group's last run counts, even if it ran alone" {
  var app = dark_app()
  app.rerun("a", (edit pass, edit trace, _) => look(edit pass, edit trace, "theme"))
  expect app.trace.lines == ["read dark"]
  app.rerun("b", (edit _, edit _, _) => {})
  show(edit app, "blue", reading: "a")
  expect app.trace.lines == ["list", "a", "read blue"]
}

test "a reader that has vanished makes nothing run" {
  var app = dark_app()
  app.rerun("list", (edit _, edit _, _) => {})
  show(edit app, "blue")
  expect app.trace.lines == []
}

test "an abandoned pass doesn't change what's provided" {
  var app = dark_app()
  expect app.run((edit pass, edit trace) => {
    screen(edit pass, edit trace, "red", "b")
    fail Broken {}
  }) fails _

  expect app.trace.lines == ["list", "b", "read red"]
  expect app.memory.invalid_groups() == [] and app.memory.provided(app.id("b"), "theme") == "dark"
  show(edit app, "dark")
  expect app.trace.lines == []
  show(edit app, "red")
  expect app.trace.lines == ["list", "b", "read red"]
}

test "an abandoned rerun doesn't change what a group has read" {
  var app = dark_app()
  expect app.memory.rerun(app.id("b"), (edit _, _) => fail Broken {}) fails _
  expect app.memory.rerun(app.id("header"), (edit pass, _) => {
    _ = pass.provided("theme")
    fail Broken {}
  }) fails _

  show(edit app, "red")
  expect app.trace.lines == ["list", "b", "read red"]
}

// Opens "locale" around a price, as a provider if there's a value for it, and else as a plain
// group.
fn locale(edit pass: Ui, edit trace: Trace, value: Text?, amount: Text) {
  if value is some(given) {
    pass.provide("locale", given, (edit inner) => price(edit inner, edit trace, amount))
  } else {
    pass.group("locale", (edit inner) => price(edit inner, edit trace, amount))
  }
}

fn price(edit pass: Ui, edit trace: Trace, amount: Text) {
  section(edit pass, edit trace, "price", (edit inner, edit seen) => {
    slot = inner.remember("amount", () => amount)
    seen.lines.push(inner.get(slot))
    look(edit inner, edit seen, "locale")
  })
}

test "a reader runs when a provider starts or stops, and keeps its values" {
  var app = Window {}
  app.run((edit pass, edit trace) => locale(edit pass, edit trace, none, "5"))
  expect app.trace.lines == ["price", "5", "read none"]
  for value in [some("fr"), none] {
    report = app.run((edit pass, edit trace) => locale(edit pass, edit trace, value, "6"))
    expect app.trace.lines == ["price", "5", "read {value else "none"}"]
    expect report.changes == [:updated(top_provider(app))] and report.cleanup == []
  }
}

fn show_shop(edit app: Window, outer: Text, inner: Text?) -> List<Text> {
  app.run((edit pass, edit trace) => pass.provide("locale", outer, (edit provider) => {
    section(edit provider, edit trace, "shop", (edit shop, edit seen) => {
      locale(edit shop, edit seen, inner, "5")
    })
  }))

  app.trace.lines
}

test "a reader that's skipped when its provider is swapped for an equal one follows the new one" {
  var app = Window {}
  _ = show_shop(edit app, "fr", none)
  app.rerun("shop", (edit pass, edit trace, _) => locale(edit pass, edit trace, "fr", "5"))
  expect app.trace.lines == [] and show_shop(edit app, "de", "fr") == []

  _ = show_shop(edit app, "fr", "fr")
  app.rerun("shop", (edit pass, edit trace, _) => locale(edit pass, edit trace, none, "5"))
  expect app.trace.lines == []
    and show_shop(edit app, "de", none) == ["shop", "price", "5", "read de"]

  // The outer value changes, but a nearer provider takes over the old one.
  expect show_shop(edit app, "it", "de") == ["shop"]
}

fn show_rack(edit app: Window, rate: Text) -> ignorable Report<Text, Text> {
  app.run((edit pass, edit trace) => pass.provide("rate", rate, (edit inner) => {
    section(edit inner, edit trace, "rack", (edit rack, edit seen) => {
      section(edit rack, edit seen, "reverb", (edit reverb, edit _) => {
        if reverb.provided("rate") != "48000" { fail Broken {} }
      }) catch _ {
        seen.lines.push("failed")
      }
    })
  }))
}

test "a read that was made before a caught failure counts" {
  var app = Window {}
  show_rack(edit app, "44100")
  expect app.trace.lines == ["rack", "reverb", "failed"]
  show_rack(edit app, "44100")
  expect app.trace.lines == []

  report = show_rack(edit app, "48000")
  expect app.trace.lines == ["rack", "reverb"]
  expect report.changes == [:updated(app.id("reverb")), :updated(top_provider(app))]
}

// Runs a pass for each value, or with no provider for none, and returns what the reader got.
fn answers<I: Equal + Copy + Owned>(input: I, values: [I?]) -> List<I?> {
  var memory = Memory<Int, I, Int>.new(), got = List<I?>()
  for value in values {
    _ = memory.run((edit pass) => {
      if value is some(given) {
        pass.provide("gain", given, (edit inner) => {
          inner.memo("voice", input, (edit voice) => got.push(voice.provided("gain")))
        })
      } else {
        pass.group("gain", (edit inner) => {
          inner.memo("voice", input, (edit voice) => got.push(voice.provided("gain")))
        })
      }
    })
  }

  got
}

test "answers are compared as inputs are" {
  expect answers<Set<Int>>(Set(), [Set.of([1, 2]), Set.of([2, 1])]).size == 1
  expect answers<F64>(0.0, [0.0 / 0.0, 0.0 / 0.0, 1.0, 1.0]).size == 3
  expect answers<Int?>(0, [none, some(none), some(none), none]) == [none, some(none), none]
}

fn noisy_rack(edit pass: Pass<Text, F64, Int>, edit trace: Trace) {
  pass.memo("rack", 0.0, (edit rack) => {
    trace.note(rack, "rack")
    rack.provide("gain", 0.0 / 0.0, (edit inner) => inner.memo("voice", 0.0, (edit voice) => {
      trace.note(voice, "voice")
      _ = voice.provided("gain")
    }))
  })
}

test "a NaN counts as changed when its provider is called, and at no other time" {
  var app = App<F64, Int> {}
  app.run(noisy_rack)
  expect app.run(noisy_rack).changes == [] and app.trace.lines == []

  app.memory.invalidate(app.id("rack"))
  report = app.run(noisy_rack)
  expect app.trace.lines == ["rack", "voice"]
  expect report.changes == [:updated(first_child(app.memory, app.id("rack")))]
}
