import positional { DuplicateKey, GroupId, Memory, Pass, Place }
import ./helpers { Broken, first_child }
import ./model { fewest_moves }

fn names(memory: Memory<Int, Int, Int>, group: GroupId) -> List<Text> {
  memory.children(group).map(child => "{child.name}")
}

fn page(edit pass: Pass<Int, Int, Int>, has_banner: Bool) {
  if has_banner {
    pass.group("banner", (edit banner) => banner.group("icon", (edit _) => {}))
  }

  pass.group("body", (edit _) => {})
}

test "groups appear with parents first, and a repeated pass changes nothing" {
  var memory = Memory<Int, Int, Int>.new()
  report = memory.run((edit pass) => page(edit pass, true))
  [banner, body] = copy memory.children(memory.root) else panic("two groups")
  icon = memory.children(banner.id)[0]
  expect report.changes == [
    :appeared(banner, Place { parent: memory.root, after: none }),
    :appeared(body, Place { parent: memory.root, after: banner.id }),
    :appeared(icon, Place { parent: banner.id, after: none }),
  ]

  expect memory.parent(icon.id) == banner.id and memory.parent(memory.root) is none
  expect memory.run((edit pass) => page(edit pass, true)).changes.is_empty()
}

test "a group that isn't called vanishes, children first, and its sibling is left alone" {
  var memory = Memory<Int, Int, Int>.new()
  _ = memory.run((edit pass) => page(edit pass, true))
  [banner, body] = memory.children(memory.root).map(child => child.id) else panic("two groups")
  icon = first_child(memory, banner)

  report = memory.run((edit pass) => page(edit pass, false))
  expect report.changes == [:vanished(icon, banner), :vanished(banner, memory.root)]
  expect memory.children(memory.root).map(child => child.id) == [body]

  _ = memory.run((edit pass) => page(edit pass, true))
  expect not memory.has(banner) and not memory.has(icon) and memory.has(body)
}

test "a key can be used once for each name in each parent" {
  var memory = Memory<Int, Int, Int>.new()
  _ = memory.run((edit pass) => {
    pass.keyed("row", 1, (edit row) => row.keyed("row", 1, (edit _) => {}))
    pass.keyed("divider", 1, (edit _) => {})
    expect pass.keyed("row", 1, (edit _) => {}) fails DuplicateKey { name: "row", key: 1 }
  })

  expect names(memory, memory.root) == ["row", "divider"]
}

test "an abandoned pass leaves the tree alone, and its ids never find anything" {
  var memory = Memory<Int, Int, Int>.new(), leaked = memory.root
  _ = memory.run((edit pass) => page(edit pass, false))
  expect memory.run((edit pass) => {
    pass.group("banner", (edit banner) => leaked = banner.current())
    fail Broken {}
  }) fails _

  expect names(memory, memory.root) == ["body"]
  _ = memory.run((edit pass) => page(edit pass, true))
  expect not memory.has(leaked)
}

test "a failure that's caught ends only the groups that it left" {
  var memory = Memory<Int, Int, Int>.new()
  _ = memory.run((edit pass) => {
    pass.group("risky", (edit risky) => {
      risky.group("reached", (edit _) => {})
      fail Broken {}
    }) catch _ {
      pass.group("apology", (edit _) => {})
    }
  })

  expect names(memory, memory.root) == ["risky", "apology"]
  expect names(memory, first_child(memory, memory.root)) == ["reached"]
}

fn list(edit pass: Pass<Int, Int, Int>, keys: [Int]) {
  for key in keys {
    pass.keyed("row", key, (edit _) => {})
  }
}

test "sending the first row to the end is one move" {
  var memory = Memory<Int, Int, Int>.new()
  _ = memory.run((edit pass) => list(edit pass, [1, 2, 3, 4]))
  ids = memory.children(memory.root).map(child => child.id)
  report = memory.run((edit pass) => list(edit pass, [2, 3, 4, 1]))
  expect report.changes == [:moved(ids[0], Place { parent: memory.root, after: ids[3] })]
}

test "rows that only shift as others come and go haven't moved" {
  var memory = Memory<Int, Int, Int>.new()
  _ = memory.run((edit pass) => list(edit pass, [1, 2, 3]))
  report = memory.run((edit pass) => list(edit pass, [2, 5, 6, 3]))
  expect report.changes is [:vanished(_, _), :appeared(_, _), :appeared(_, _)]
}

test "dropping a row after the first few moves nothing" {
  var memory = Memory<Int, Int, Int>.new()
  _ = memory.run((edit pass) => list(edit pass, [1, 2, 3, 4]))
  expect memory.run((edit pass) => list(edit pass, [1, 2, 4])).changes is [:vanished(_, _)]
}

// Every order of every choice of the keys.
fn selections(keys: [Int]) -> List<List<Int>> {
  var found: List<List<Int>> = [[]]
  for first in keys {
    for rest in selections(keys.filter(key => key != first)) { found.push([first] + rest) }
  }

  found
}

test "every way to drop, reorder and add to five rows takes the fewest moves" {
  before: List<Int> = [1, 2, 3, 4, 5]
  for after in selections(before + [6]) {
    var memory = Memory<Int, Int, Int>.new()
    _ = memory.run((edit pass) => list(edit pass, before))
    changes = memory.run((edit pass) => list(edit pass, after)).changes
    expect changes.count(change => change is :moved(_, _)) == fewest_moves(before, after)
  }
}

test "a duplicate key's message names the call" {
  expect "{DuplicateKey { name: "row", key: 1 }}"
    == "two calls named row in one group have the same key"
}
