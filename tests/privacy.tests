import positional { Memory, Pass, Slot }
import sim
import tasks
import ./helpers { Broken }

type Notes = Memory<Int, Int, Text>
type Ui = Pass<Int, Int, Text>

test "a group's values are private" {
  var memory = Notes.new()
  for _ in 0..2 {
    _ = memory.run((edit pass) => {
      slot = pass.remember("note", () => "mine")
      pass.group("inner", (edit inner) => expect not inner.owns(slot))
      expect pass.owns(slot)
    })
  }
}

type User = owner | parent | child | sibling
type Use = get | update

fn touch(edit pass: Ui, slot: Slot, use: Use) {
  match use {
    :get => _ = pass.get(slot)
    :update => pass.update(slot, (edit text) => text.add("!"))
  }
}

// Runs a pass in which one group remembers a value, and `user` uses its slot.
fn share(edit memory: Notes, user: User?, use: Use) {
  _ = memory.run((edit parent) => {
    var slots = List<Slot>()
    parent.group("owner", (edit owner) => {
      slots.push(owner.remember("note", () => "mine"))
      if user == :owner { touch(edit owner, slots[0], use) }
      owner.group("child", (edit child) => if user == :child { touch(edit child, slots[0], use) })
    })

    if user == :parent { touch(edit parent, slots[0], use) }
    parent.group("other", (edit other) => if user == :sibling { touch(edit other, slots[0], use) })
  })
}

test "using another group's slot panics, whether its value is new or old" {
  user = each(User.all)
  use = each(Use.all)
  is_old = each(false, true)
  sim.allow_panics(1)
  var has_panicked = false
  tasks.isolated(() => {
    var memory = Notes.new()
    if is_old { share(edit memory, none, use) }
    share(edit memory, user, use)
  }) catch tasks.StopReport(report) {
    has_panicked = report.reason is :panic
  }

  expect has_panicked == (user != :owner)
}

test "nobody owns a slot that was cleaned up, or that an abandoned pass made" {
  var memory = Notes.new(), slots = List<Slot>()
  _ = memory.run((edit pass) => slots.push(pass.remember("note", () => "cleaned up")))
  _ = memory.clear()
  expect memory.run((edit pass) => {
    for _ in 0..3 { slots.push(pass.remember("note", () => "abandoned")) }
    fail Broken {}
  }) fails _

  _ = memory.run((edit pass) => {
    expect pass.owns(pass.remember("note", () => "new"))
    expect not slots.any(slot => pass.owns(slot))
  })
}
