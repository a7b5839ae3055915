// What a provider holds, and how it's reported.
import positional { GroupId, Memory, Pass }
import ./helpers { Broken, first_child }

type Notes = Memory<Text, Text, Text>
type Ui = Pass<Text, Text, Text>

fn theme(edit pass: Ui, value: Text) {
  pass.provide("theme", value, (edit inner) => inner.memo("page", "", (edit _) => {}))
}

test "a provider offers its value to itself and what's inside it, until they vanish" {
  var memory = Notes.new()
  _ = memory.run((edit pass) => theme(edit pass, "light"))
  provider = first_child(memory, memory.root)
  page = first_child(memory, provider)
  expect memory.provided(provider, "theme") == "light" and memory.provided(page, "theme") == "light"
  expect memory.provided(memory.root, "theme") is none and memory.provided(page, "page") is none
  expect memory.input(provider) is none

  expect memory.clear().cleanup == []
  expect memory.provided(provider, "theme") is none and memory.provided(page, "theme") is none
}

type Opening = plain | memo(Text) | provider(Text)

fn open(edit pass: Ui, opening: Opening, body: fn(edit Ui)) {
  match opening {
    :plain => pass.group("locale", body)
    :memo(input) => pass.memo("locale", input, body)
    :provider(value) => pass.provide("locale", value, body)
  }
}

const openings: List<Opening> = [:plain, :memo("fr"), :memo("de"), :provider("fr"), :provider("de")]

test "a group that's opened another way keeps its state, and is listed as updated once" {
  first = each(openings)
  second = each(openings)
  var memory = Notes.new()
  _ = memory.run((edit pass) => {
    open(edit pass, first, (edit inner) => _ = inner.remember("note", () => "kept"))
  })

  group = first_child(memory, memory.root)
  report = memory.run((edit pass) => {
    open(edit pass, second, (edit inner) => _ = inner.remember("note", () => "made again"))
  })

  expect report.cleanup == []
  expect report.changes == if first == second { [] } else { [:updated(group)] }
  expect memory.provided(group, "locale") == if second is :provider(value) { value } else { none }
  expect memory.clear().cleanup == ["kept"]
}

test "a provider holds the value that it was last given, and not an older one that's equal" {
  var memory = Memory<Text, Set<Text>, Text>.new()
  _ = memory.run((edit pass) => pass.provide("fonts", Set.of(["a", "b"]), (edit _) => {}))
  report = memory.run((edit pass) => pass.provide("fonts", Set.of(["b", "a"]), (edit _) => {}))
  expect report.changes == []
  expect memory.provided(first_child(memory, memory.root), "fonts")?.keys() == ["b", "a"]
}

test "a provider whose body fails keeps its value, unless the pass is abandoned" {
  var memory = Notes.new()
  _ = memory.run(
    (edit pass) => pass.provide("theme", "light", (edit _) => fail Broken {}) catch _ {}
  )
  provider = first_child(memory, memory.root)
  expect memory.provided(provider, "theme") == "light"

  expect memory.run((edit pass) => pass.provide("theme", "red", (edit _) => fail Broken {})) fails _
  expect memory.provided(provider, "theme") == "light"
}
