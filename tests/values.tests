import positional { Abandoned, DuplicateKey, Memory, Pass, Slot }
import ./helpers { Broken, first_child }

type Notes = Memory<Int, Int, Text>
type Ui = Pass<Int, Int, Text>

// Remembers `text`, and returns what's remembered here, which may be older.
fn note(edit pass: Ui, text: Str) -> Text {
  slot = pass.remember("note", () => "{text}")
  pass.get(slot)
}

fn rows(edit memory: Notes, keys: [Int], word: Str) -> List<Text> {
  var seen = List<Text>()
  _ = memory.run((edit pass) => {
    for key in keys {
      pass.keyed("row", key, (edit row) => seen.push(note(edit row, "{word} {key}")))
    }
  })

  seen
}

test "a helper that's called twice has two values, whatever else comes and goes" {
  var memory = Notes.new()
  _ = memory.run((edit pass) => {
    _ = pass.remember("extra", () => "extra")
    expect note(edit pass, "a") == "a" and note(edit pass, "b") == "b"
  })

  report = memory.run((edit pass) => {
    expect note(edit pass, "x") == "a" and note(edit pass, "y") == "b"
  })

  expect report.cleanup == ["extra"]
}

test "keyed siblings keep their values when they're reordered" {
  var memory = Notes.new()
  expect rows(edit memory, [1, 2, 3], "old") == ["old 1", "old 2", "old 3"]
  expect rows(edit memory, [3, 4, 1], "new") == ["old 3", "new 4", "old 1"]
  expect rows(edit memory, [1, 2, 3], "last") == ["old 1", "last 2", "old 3"]
}

test "cleanup has children's values first, even if they're older, and has each only once" {
  var memory = Notes.new()
  _ = memory.run((edit pass) => {
    pass.group("outer", (edit outer) => {
      _ = note(edit outer, "outer 1")
      outer.group("inner", (edit inner) => _ = note(edit inner, "inner 1"))
      outer.group("inner", (edit inner) => _ = note(edit inner, "inner 2"))
      _ = note(edit outer, "outer 2")
    })

    _ = note(edit pass, "root")
  })

  expect memory.clear().cleanup == ["inner 2", "inner 1", "outer 2", "outer 1", "root"]
  expect memory.clear().cleanup.is_empty()
}

test "a keyed value is replaced when its key changes" {
  var memory = Notes.new(), slots = List<Slot>(), cleanups = List<List<Text>>()
  for key in [1, 1, 2] {
    report = memory.run((edit pass) => {
      slots.push(pass.remember_keyed("texture", key, () => "texture {key}"))
      expect pass.remember_keyed("texture", key, () => "again") fails DuplicateKey { .. }
    })

    cleanups.push(report.cleanup)
  }

  expect cleanups == [[], [], ["texture 1"]]
  expect slots[0] == slots[1]
    and memory.get(slots[0]) is none
    and memory.get(slots[2]) == "texture 2"
}

fn texture(edit pass: Ui, size: Int) {
  _ = pass.remember_keyed("texture", size, () => "texture {size}")
}

test "a keyed value and its replacement each come back once, if the pass is abandoned" {
  var memory = Notes.new()
  _ = memory.run((edit pass) => texture(edit pass, 1))
  expect memory.run((edit pass) => {
    texture(edit pass, 2)
    fail Broken {}
  }) fails Abandoned { cleanup: ["texture 2"], .. }

  expect memory.clear().cleanup == ["texture 1"]
}

test "a value that couldn't be made is tried again" {
  var memory = Notes.new()
  _ = memory.run((edit pass) => expect pass.remember("note", () => fail Broken {}) fails Broken {})
  _ = memory.run((edit pass) => expect note(edit pass, "made") == "made")
  expect memory.clear().cleanup == ["made"]
}

test "a key whose value couldn't be made can be used again in the same pass" {
  var memory = Memory<Text, Int, Text>.new()
  _ = memory.run((edit pass) => {
    expect pass.remember_keyed("texture", "a", () => fail Broken {}) fails Broken {}
    _ = pass.remember_keyed("texture", "a", () => "second try")
  })

  report = memory.run((edit pass) => {
    slot = pass.remember_keyed("texture", "a", () => "third try")
    expect pass.get(slot) == "second try"
  })

  expect report.cleanup == [] and memory.clear().cleanup == ["second try"]
}

fn read_file(name: Text, missing: [Text]) -> Text {
  if missing.has(name) { fail Broken {} }
  name
}

// Asks for a value for each name, and returns what each call got.
fn load(edit memory: Notes, names: [Text], missing: [Text]) -> List<Text> {
  var seen = List<Text>()
  report = memory.run((edit pass) => {
    for name in names {
      slot = pass.remember("file", () => read_file(name, missing)) catch _ { continue }
      seen.push("{name} has {pass.get(slot)}")
    }
  })

  seen + report.cleanup.map(name => "{name} is released")
}

test "a call whose value couldn't be made doesn't take a later call's" {
  var memory = Notes.new()
  expect load(edit memory, ["a", "b", "c"], ["a", "b"]) == ["c has c"]
  expect load(edit memory, ["a", "b", "c"], ["a", "b"]) == ["c has c"]
  expect load(edit memory, ["a", "b", "c"], ["a"]) == ["b has b", "c has c"]
  expect load(edit memory, ["a", "b", "c"], []) == ["a has a", "b has b", "c has c"]
  expect memory.clear().cleanup == ["c", "b", "a"]
}

test "a call whose value couldn't be made leaves nothing to clean up" {
  var memory = Notes.new()
  expect load(edit memory, ["a", "b", "c"], ["b"]) == ["a has a", "c has c"]
  expect load(edit memory, [], []) == ["c is released", "a is released"]
}

fn append(edit pass: Ui, suffix: Str) -> Text {
  slot = pass.remember("log", () => "")
  pass.update(slot, (edit text) => text.add(suffix))
  pass.get(slot)
}

test "an abandoned pass gives back what it made, and its edits are forgotten" {
  var memory = Notes.new()
  _ = memory.run((edit pass) => expect append(edit pass, "a") == "a")
  expect memory.run((edit pass) => {
    expect append(edit pass, "b") == "ab"
    _ = note(edit pass, "first")
    pass.group("inner", (edit inner) => _ = note(edit inner, "second"))
    fail Broken {}
  }) fails Abandoned { reason: Broken {}, cleanup: ["second", "first"] }

  _ = memory.run((edit pass) => expect append(edit pass, "c") == "ac")
  expect memory.clear().cleanup == ["ac"]
}

test "updates in one pass add up, even those of a change that fails partway" {
  var memory = Notes.new()
  if each(false, true) { _ = memory.run((edit pass) => _ = append(edit pass, "")) }

  _ = memory.run((edit pass) => {
    slot = pass.remember("log", () => "")
    pass.update(slot, (edit text) => text.add("a"))
    expect pass.update(slot, (edit text) => {
      text.add("b")
      fail Broken {}
    }) fails Broken {}

    pass.update(slot, (edit text) => text.add("c"))
    expect pass.get(slot) == "abc"
  })

  expect memory.clear().cleanup == ["abc"]
}

unique type Texture { number: Int }

test "values needn't be copyable" {
  var memory = Memory<Int, Int, Texture>.new()
  _ = memory.run((edit pass) => {
    slot = pass.remember("texture", () => Texture { number: 7 })
    expect pass.get(slot).number == 7
  })

  expect memory.clear().cleanup.map(texture => texture.number) == [7]
}

fn hold(edit pass: Ui, name: Text) { _ = pass.remember(name, () => name) }

test "an abandoned pass cleans up a child before its parent" {
  var memory = Notes.new()
  expect memory.run((edit pass) => {
    pass.group("outer", (edit outer) => {
      outer.group("inner", (edit inner) => hold(edit inner, "child"))
      hold(edit outer, "parent")
    })

    fail Broken {}
  }) fails Abandoned { cleanup: ["child", "parent"], .. }
}

test "an abandoned pass gives back a value that it updated, and one whose group failed" {
  var memory = Notes.new()
  expect memory.run((edit pass) => {
    slot = pass.remember("draft", () => "draft")
    pass.update(slot, (edit text) => text = "edited")
    pass.group("inner", (edit inner) => {
      hold(edit inner, "child")
      fail Broken {}
    }) catch _ {}

    fail Broken {}
  }) fails Abandoned { cleanup: ["child", "edited"], .. }

  expect memory.clear().cleanup == []
}

fn interleaved(edit pass: Ui) {
  hold(edit pass, "r1")
  pass.group("a", (edit a) => {
    hold(edit a, "a1")
    a.group("x", (edit x) => hold(edit x, "x1"))
    hold(edit a, "a2")
  })

  hold(edit pass, "r2")
  pass.group("b", (edit b) => hold(edit b, "b1"))
  hold(edit pass, "r3")
}

test "an abandoned pass's values come in the order that they would if they vanished" {
  var memory = Notes.new()
  expect memory.run((edit pass) => {
    interleaved(edit pass)
    fail Broken {}
  }) fails Abandoned { cleanup: ["b1", "x1", "a2", "a1", "r3", "r2", "r1"], .. }

  _ = memory.run(interleaved)
  expect memory.clear().cleanup == ["b1", "x1", "a2", "a1", "r3", "r2", "r1"]
}

test "an abandoned rerun's values follow the order that it called its children in" {
  var memory = Memory<Text, Int, Text>.new()
  _ = memory.run((edit pass) => pass.memo("list", 0, (edit list) => {
    for key in ["a", "b"] {
      list.keyed("row", key, (edit row) => _ = row.remember("old", () => "old {key}"))
    }
  }))

  expect memory.rerun(first_child(memory, memory.root), (edit list, _) => {
    for key in ["b", "a"] {
      list.keyed("row", key, (edit row) => {
        _ = row.remember("old", () => "made again")
        _ = row.remember("new", () => "new {key}")
      })
    }

    _ = list.remember("total", () => "total")
    fail Broken {}
  }) fails Abandoned { cleanup: ["new a", "new b", "total"], .. }

  expect memory.clear().cleanup == ["old b", "old a"]
}
