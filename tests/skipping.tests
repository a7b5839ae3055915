import positional { Memory, Pass }
import ./helpers { App, Broken, Trace, first_child }

type Notes = Memory<Int, Text, Text>
type Ui = Pass<Int, Text, Text>

// Runs a pass with a row for each key and title, and returns the keys of those that ran.
fn rows(edit memory: Notes, titles: [(Int, Text)]) -> List<Int> {
  var ran = List<Int>()
  _ = memory.run((edit pass) => {
    for (key, title) in titles {
      pass.keyed_memo("row", key, title, (edit row) => {
        ran.push(key)
        row.group("cell", (edit cell) => _ = cell.remember("note", () => "note {key}"))
      })
    }
  })

  ran
}

test "a group with the same input is skipped, even if it moves, and keeps all that it had" {
  var memory = Notes.new()
  expect rows(edit memory, [(1, "a"), (2, "b")]) == [1, 2]
  expect rows(edit memory, [(1, "a"), (2, "b")]) == []
  expect rows(edit memory, [(2, "b"), (1, "c")]) == [1]
  expect rows(edit memory, [(2, "b"), (1, "a")]) == [1]
  expect memory.clear().cleanup == ["note 1", "note 2"]
}

test "a changed input is reported, unless its pass is abandoned" {
  var memory = Notes.new()
  _ = memory.run((edit pass) => pass.memo("title", "a", (edit _) => {}))
  title = first_child(memory, memory.root)
  expect memory.run((edit pass) => {
    pass.memo("title", "b", (edit _) => {})
    fail Broken {}
  }) fails _

  expect memory.input(title) == "a"
  report = memory.run((edit pass) => pass.memo("title", "b", (edit _) => {}))
  expect report.changes == [:updated(title)] and memory.input(title) == "b"
}

fn try_title(edit pass: Ui, title: Text, is_broken: Bool) -> Text {
  var outcome: Text = "skipped"
  pass.memo("title", title, (edit _) => {
    if is_broken { fail Broken {} }
    outcome = "ran"
  }) catch _ {
    return "failed"
  }

  outcome
}

test "a group whose body failed isn't skipped, with its old input or its new one" {
  var memory = Notes.new(), outcomes = List<Text>()
  for (title, is_broken) in [("a", true), ("a", false), ("b", true), ("a", false), ("a", false)] {
    _ = memory.run((edit pass) => outcomes.push(try_title(edit pass, title, is_broken)))
  }

  expect outcomes == ["failed", "ran", "failed", "ran", "skipped"]
}

fn failing_inside(edit pass: Pass<Text, Int, Int>, edit trace: Trace) {
  pass.memo("outer", 0, (edit outer) => {
    trace.note(outer, "outer")
    outer.memo("inner", 0, (edit inner) => {
      trace.note(inner, "inner")
      fail Broken {}
    }) catch _ {}
  })
}

test "a failure isn't tried again while the group that caught it is skipped" {
  var app = App<Int, Int> {}
  runs: List<List<Text>> = [["outer", "inner"], [], []]
  for ran in runs {
    app.run(failing_inside)
    expect app.trace.lines == ran and app.memory.invalid_groups() == []
  }

  app.memory.invalidate(app.id("inner"))
  expect app.memory.invalid_groups() == [app.id("outer")]
  app.run(failing_inside)
  expect app.trace.lines == ["outer", "inner"]
}

test "a group that updates its own value in a pass is still skipped" {
  var memory = Memory<Int, Int, Int>.new(), seen = List<Int>()
  for _ in 0..3 {
    _ = memory.run((edit pass) => pass.memo("counter", 0, (edit counter) => {
      slot = counter.remember("runs", () => 0)
      seen.push(counter.get(slot))
      counter.update(slot, (edit runs) => runs += 1)
    }))
  }

  expect seen == [0] and memory.invalid_groups() == [] and memory.clear().cleanup == [1]
}

type Playlist = Memory<Text, Set<Text>, Int>

fn songs(edit pass: Pass<Text, Set<Text>, Int>, titles: Set<Text>) {
  for title in titles {
    pass.keyed("song", title, (edit _) => {})
  }
}

fn show_songs(edit memory: Playlist, titles: Set<Text>) {
  _ = memory.run((edit pass) => pass.memo("songs", titles, (edit list) => songs(edit list, titles)))
}

// Two sets are equal in any order, though a body can tell them apart.
test "a rerun is given the input that its group last ran with, and not an older one that's equal" {
  var memory = Playlist.new()
  show_songs(edit memory, Set.of(["a", "b"]))
  list = first_child(memory, memory.root)
  memory.invalidate(list)
  show_songs(edit memory, Set.of(["b", "a"]))

  report = try memory.rerun(list, (edit pass, titles) => songs(edit pass, titles else Set()))
  expect memory.children(list).map(song => song.key) == ["b", "a"]
  expect report.changes.is_empty()
}
