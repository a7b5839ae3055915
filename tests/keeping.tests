// Tabs that are kept without being described.
import positional { DuplicateKey, Memory, Pass, Place, Report }
import ./helpers { App, Broken, Trace }

type Browser = App<Int, Text>
type Ui = Pass<Text, Int, Text>

// A group remembers its title. One that has run before has to find the slot that it had.
fn visit(edit pass: Ui, edit trace: Trace, title: Str) {
  slot = pass.remember("title", () => "{title}")
  expect pass.get(slot) == title and trace.slots.get_or_insert(title, slot) == slot
  trace.note(pass, title)
}

fn tab(edit pass: Ui, edit trace: Trace, key: Text, input: Int) {
  pass.keyed_memo("tab", key, input, (edit inner) => {
    visit(edit inner, edit trace, key)
    inner.keyed_memo("row", "first", input, (edit row) => visit(edit row, edit trace, "{key} row"))
  })
}

fn keep_tabs(edit pass: Ui, keys: [Text]) {
  for key in keys {
    is_kept = pass.keep("tab", key)
    expect is_kept
  }
}

const tabs: List<Text> = ["mail", "chat", "news"]

fn with_tabs() -> Browser {
  var app = Browser {}
  app.run((edit pass, edit trace) => {
    for key in tabs { tab(edit pass, edit trace, key, 1) }
  })

  app
}

fn keys(app: Browser) -> List<Text> {
  app.memory.children(app.memory.root).filter_map(child => child.key)
}

fn has_every_value(app: Browser) -> Bool {
  app.trace.slots.all(
    (title, slot) => app.memory.has(app.id(title)) and app.memory.get(slot) == title
  )
}

fn is_quiet(report: Report<Text, Text>) -> Bool {
  report.changes.is_empty() and report.cleanup.is_empty()
}

test "a kept tab doesn't run, and is run or skipped as usual when it's next opened" {
  var app = with_tabs()
  first = app.run((edit pass, edit trace) => {
    tab(edit pass, edit trace, "mail", 2)
    keep_tabs(edit pass, ["chat", "news"])
  })

  expect app.trace.lines == ["mail", "mail row"]
  expect first.changes == [:updated(app.id("mail row")), :updated(app.id("mail"))]
  expect first.cleanup.is_empty() and app.memory.input(app.id("chat")) == 1

  second = app.run((edit pass, edit trace) => {
    keep_tabs(edit pass, ["mail"])
    tab(edit pass, edit trace, "chat", 1)
    tab(edit pass, edit trace, "news", 3)
  })

  expect app.trace.lines == ["news", "news row"]
  expect second.changes == [:updated(app.id("news row")), :updated(app.id("news"))]
  expect second.cleanup.is_empty() and has_every_value(app)
}

test "a kept tab moves as any sibling does, and vanishes once it isn't kept" {
  var app = with_tabs()
  root = app.memory.root
  first = app.run((edit pass, edit _) => keep_tabs(edit pass, ["news", "mail", "chat"]))
  expect first.changes == [:moved(app.id("news"), Place { parent: root, after: none })]
  expect first.cleanup.is_empty() and has_every_value(app)

  second = app.run((edit pass, edit _) => keep_tabs(edit pass, ["news", "chat"]))
  mail = app.id("mail")
  expect second.changes == [:vanished(app.id("mail row"), mail), :vanished(mail, root)]
  expect second.cleanup == ["mail row", "mail"]
}

test "a child that isn't there isn't kept, and can then be opened" {
  var app = with_tabs()
  report = app.run((edit pass, edit trace) => {
    keep_tabs(edit pass, tabs)
    expect not pass.keep("panel", "mail") and not pass.keep("tab", "help")
    tab(edit pass, edit trace, "help", 1)
  })

  root = app.memory.root
  help = app.memory.children(root)[3]
  expect help.key == "help"
    and report.changes == [
      :appeared(help, Place { parent: root, after: app.id("news") }),
      :appeared(app.memory.children(help.id)[0], Place { parent: help.id, after: none }),
    ]
}

test "keeping uses up a key as opening does" {
  var app = with_tabs()
  uses_keep = each([true, true], [false, true], [true, false])
  var calls = 0
  expect app.run((edit pass, edit trace) => {
    for is_keep in uses_keep {
      calls += 1
      if is_keep { keep_tabs(edit pass, ["mail"]) } else { tab(edit pass, edit trace, "mail", 2) }
    }
  }) fails positional.Abandoned { reason: DuplicateKey { name: "tab", key: "mail" }, cleanup: [] }

  expect calls == 2 and keys(app) == tabs and has_every_value(app)
  expect tabs.all(key => app.memory.input(app.id(key)) == 1)
}

test "a tab that's new in this pass can't be kept as well" {
  var app = Browser {}
  app.run((edit pass, edit trace) => {
    tab(edit pass, edit trace, "help", 1)
    expect pass.keep("tab", "help") fails DuplicateKey { name: "tab", key: "help" }
  })

  expect keys(app) == ["help"]
}

test "a tab with no input can be kept for several passes" {
  var memory = Memory<Text, Int, Int>.new(), found = List<Int>(), made = 0
  for is_shown in [true, false, false, true] {
    report = memory.run((edit pass) => {
      if not is_shown {
        expect pass.keep("tab", "settings")
        return
      }

      pass.keyed("tab", "settings", (edit inner) => {
        slot = inner.remember("volume", () => {
          made += 1
          5
        })

        found.push(inner.get(slot))
      })
    })

    if not is_shown { expect report.changes.is_empty() and found == [5] }
  }

  expect found == [5, 5] and made == 1
}

test "a tab that's rerun alone can keep its row" {
  var app = with_tabs()
  report = app.rerun("mail", (edit pass, edit trace, _) => {
    visit(edit pass, edit trace, "mail")
    expect pass.keep("row", "first")
  })

  expect is_quiet(report) and has_every_value(app)
}

test "a tab whose body failed can be kept, and runs when it's next opened" {
  var app = Browser {}
  app.run((edit pass, edit _) => {
    pass.keyed_memo("tab", "mail", 1, (edit _) => fail Broken {}) catch Broken {} {}
  })

  expect is_quiet(app.run((edit pass, edit _) => keep_tabs(edit pass, ["mail"])))
  app.run((edit pass, edit trace) => tab(edit pass, edit trace, "mail", 1))
  expect app.trace.lines == ["mail", "mail row"]
}

test "a tab with anything invalid in it isn't kept, and can then be opened with all its state" {
  var app = with_tabs()
  title = each("chat", "chat row")
  order = each(tabs, tabs.reversed())
  app.memory.invalidate(app.id(title))
  report = app.run((edit pass, edit trace) => {
    for key in order {
      if not pass.keep("tab", key) { tab(edit pass, edit trace, key, 1) }
    }
  })

  expect app.trace.lines == if title == "chat" { ["chat"] } else { ["chat", "chat row"] }
  expect report.cleanup.is_empty() and keys(app) == order and has_every_value(app)
  expect app.memory.invalid_groups().is_empty()
}

test "a tab that isn't kept, and then isn't opened, vanishes" {
  var app = with_tabs()
  app.memory.invalidate(app.id("chat row"))
  report = app.run((edit pass, edit _) => {
    expect not pass.keep("tab", "chat") and not pass.keep("tab", "chat")
    keep_tabs(edit pass, ["mail", "news"])
  })

  expect report.cleanup == ["chat row", "chat"] and app.memory.invalid_groups().is_empty()
}

test "a tab can be kept again once what was invalid in it has been rerun" {
  var app = with_tabs()
  app.memory.invalidate(app.id("chat row"))
  app.rerun("chat row", (edit pass, edit trace, _) => visit(edit pass, edit trace, "chat row"))
  expect is_quiet(app.run((edit pass, edit _) => keep_tabs(edit pass, tabs)))
}

// Keeps each tab that it can, and returns those that it had to open. Mail's row reads the theme,
// and chat's row reads one that chat provides.
fn show_theme(edit app: Browser, theme: Int) -> List<Text> {
  var opened = List<Text>()
  app.run((edit pass, edit _) => pass.provide("theme", theme, (edit themed) => {
    for key in tabs {
      if themed.keep("tab", key) { continue }
      opened.push(key)
      themed.keyed("tab", key, (edit inner) => match key {
        "mail" => inner.group("row", (edit row) => expect row.provided("theme") == theme)
        "chat" => inner.provide("theme", 0, (edit row) => expect row.provided("theme") == 0)
        else => {}
      })
    }
  }))

  opened
}

test "a tab isn't kept if anything in it would read something different" {
  var app = Browser {}
  expect show_theme(edit app, 1) == tabs
  expect show_theme(edit app, 1) == []
  expect show_theme(edit app, 2) == ["mail"]
  expect show_theme(edit app, 2) == []
}

// Keeps each tab that it can. A tab and its pane have no input, and the pane's row has one.
fn show_plain_tabs(edit app: Browser, is_broken: Bool = false) {
  app.run((edit pass, edit trace) => {
    for key in tabs {
      if pass.keep("tab", key) { continue }
      pass.keyed("tab", key, (edit inner) => {
        visit(edit inner, edit trace, key)
        inner.group("pane", (edit pane) => {
          visit(edit pane, edit trace, "{key} pane")
          pane.memo("row", 1, (edit row) => visit(edit row, edit trace, "{key} row"))
        })
      })
    }

    if is_broken { fail Broken {} }
  })
}

test "an invalidated tab with no input isn't kept until it has run, though the others are" {
  var app = Browser {}
  show_plain_tabs(edit app)
  app.memory.update(app.trace.slots[each("chat", "chat pane")], (edit _) => {})
  expect app.memory.invalid_groups() == [app.memory.root]

  // Neither an abandoned pass nor a rerun inside the tab counts as running it.
  expect show_plain_tabs(edit app, is_broken: true) fails _
  app.rerun("chat row", (edit pass, edit trace, _) => visit(edit pass, edit trace, "chat row"))
  show_plain_tabs(edit app)
  expect app.trace.lines == ["chat", "chat pane"] and has_every_value(app)
  show_plain_tabs(edit app)
  expect app.trace.lines == []
}

fn plain_chat(edit pass: Ui, edit trace: Trace) {
  pass.keyed("tab", "chat", (edit inner) => trace.note(inner, "chat"))
}

test "running an invalidated tab with no input changes nothing, but that it can be kept again" {
  var app = Browser {}
  app.run(plain_chat)
  app.memory.invalidate(app.id("chat"))
  report = app.run((edit pass, edit trace) => {
    expect not pass.keep("tab", "chat")
    plain_chat(edit pass, edit trace)
  })

  expect is_quiet(report) and app.memory.invalid_groups() == []
  app.run((edit pass, edit _) => keep_tabs(edit pass, ["chat"]))
}
