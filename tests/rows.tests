// How a list's rows keep their drafts, or lose them, by where a catch or a provider is put.
import positional { DuplicateKey, Memory, Pass }
import ./helpers { Broken }

type Notes = Memory<Text, Text, Text>
type Ui = Pass<Text, Text, Text>

fn draft(edit pass: Ui, key: Text) { _ = pass.remember("draft", () => "draft {key}") }

fn row(edit pass: Ui, key: Text) {
  pass.keyed("row", key, (edit inner) => draft(edit inner, key))
}

fn list(edit pass: Ui, keys: [Text]) {
  pass.group("list", (edit inner) => {
    for key in keys { row(edit inner, key) }
  })
}

fn three_rows() -> Notes {
  var memory = Notes.new()
  _ = memory.run((edit pass) => list(edit pass, ["1", "2", "3"]))
  memory
}

const repeating: List<Text> = ["1", "1", "2", "3"]

test "a repeated key that's caught around each row loses nothing" {
  var memory = three_rows()
  report = memory.run((edit pass) => pass.group("list", (edit inner) => {
    for key in repeating {
      row(edit inner, key) catch DuplicateKey { .. } {}
    }
  }))

  expect report.changes == [] and report.cleanup == []
}

test "a repeated key that's caught outside the list loses the rows after it" {
  var memory = three_rows()
  report = memory.run((edit pass) => list(edit pass, repeating) catch DuplicateKey { .. } {})
  expect report.cleanup == ["draft 3", "draft 2"]
}

test "a row that fails loses the hidden ones after it, unless it's caught before they're kept" {
  is_caught = each(true, false)
  var memory = three_rows()
  report = memory.run((edit pass) => {
    pass.group("list", (edit inner) => {
      inner.keyed("row", "1", (edit _) => fail Broken {}) catch Broken {} {
        if not is_caught { fail Broken {} }
      }

      for key in ["2", "3"] { expect inner.keep("row", key) }
    }) catch Broken {} {}
  })

  expect report.cleanup == if is_caught { ["draft 1"] } else { ["draft 1", "draft 3", "draft 2"] }
}

fn providing_rows(edit pass: Ui, keys: [Text]) {
  for key in keys {
    pass.keyed("row", key, (edit outer) => {
      outer.provide("user", key, (edit inner) => draft(edit inner, key))
    })
  }
}

test "rows that each open a provider keep their drafts when they're swapped" {
  var memory = Notes.new()
  _ = memory.run((edit pass) => providing_rows(edit pass, ["a", "b"]))
  report = memory.run((edit pass) => providing_rows(edit pass, ["b", "a"]))
  expect report.changes is [:moved(_, _)] and report.cleanup == []
}

fn wrapped_rows(edit pass: Ui, keys: [Text]) {
  for key in keys {
    pass.provide("user", key, (edit inner) => row(edit inner, key))
  }
}

test "rows that are each wrapped in a provider lose their drafts when they're swapped" {
  var memory = Notes.new()
  _ = memory.run((edit pass) => wrapped_rows(edit pass, ["a", "b"]))
  report = memory.run((edit pass) => wrapped_rows(edit pass, ["b", "a"]))
  expect report.cleanup == ["draft b", "draft a"]
}
