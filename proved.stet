// This file is only here for its proofs. A function that takes a closure is proved for the closures
// that it's given, so this gives a pass one that makes any calls, nested to any depth. It may fail
// anywhere, and may catch the failure.
import ./positional { Abandoned, Child, DuplicateKey, GroupId, Memory, Pass, Report, Slot }

pub type Action =
  | group(Text, List<Action>)
  | keyed(Text, Int, List<Action>)
  | memo(Text, Int, List<Action>)
  | keyed_memo(Text, Int, Int, List<Action>)
  | keep(Text, Int)
  | provide(Text, Int, List<Action>)
  | look(Text)
  // A value that's none can't be made.
  | remember(Text, Int?)
  | remember_keyed(Text, Int, Int?)
  | count(Text)
  | catching(List<Action>)
  | stop

pub data Stopped {}

pub fn run_actions(
  edit memory: Memory<Int, Int, Int>,
  group: GroupId,
  actions: [Action],
) -> Report<Int, Int>? {
  claim if fails { memory.is_same_as(old memory) }
  claim if (old memory).is_valid() { memory.is_valid() }
  claim if succeeds and (old memory).is_valid() and (old memory).can_rerun(group) {
    result is some(report) and memory.keeps_promises(old memory, group, report)
  }

  if group == memory.root { return memory.run((edit pass) => act(edit pass, actions)) }
  memory.rerun(group, (edit pass, _) => act(edit pass, actions))
}

fn act(edit pass: Pass<Int, Int, Int>, actions: [Action]) fails Stopped | DuplicateKey<Int> {
  claim pass.follows(old pass)

  for action in actions {
    match action {
      :group(name, body) => pass.group(name, (edit inner) => act(edit inner, body))
      :keyed(name, key, body) => pass.keyed(name, key, (edit inner) => act(edit inner, body))
      :memo(name, input, body) => pass.memo(name, input, (edit inner) => act(edit inner, body))
      :keyed_memo(name, key, input, body) => {
        pass.keyed_memo(name, key, input, (edit inner) => act(edit inner, body))
      }

      :keep(name, key) => _ = pass.keep(name, key)
      :provide(name, value, body) =>
        pass.provide(name, value, (edit inner) => act(edit inner, body))
      :look(name) => _ = pass.provided(name)
      :remember(name, value) => _ = pass.remember(name, () => value else fail Stopped {})
      :remember_keyed(name, key, value) => {
        _ = pass.remember_keyed(name, key, () => value else fail Stopped {})
      }

      :count(name) => count(edit pass, name)
      :catching(body) => act(edit pass, body) catch _ {}
      :stop => fail Stopped {}
    }
  }
}

fn count(edit pass: Pass<Int, Int, Int>, name: Str) {
  slot = pass.remember(name, () => 0)
  pass.update(slot, (edit runs) => runs += 1)
  if pass.get(slot) > 9 { fail Stopped {} }
}

// A rerun's body is told that there's no input only when it's running the root, even if it goes on
// to fail. `given` gets the input of each call of the body.
pub fn note_inputs(
  edit memory: Memory<Int, Int, Int>,
  group: GroupId,
  actions: [Action],
  edit given: List<Int?>,
) -> Report<Int, Int>? {
  claim every input in given {
    input == (old memory).input(group) and (input is not none or group == (old memory).root)
  }

  // A rerun that's refused calls nothing and changes nothing.
  claim if succeeds and result is none {
    given.is_empty() and identical(memory, old memory)
  } else {
    given.size == 1
  }

  given.clear()
  memory.rerun(group, (edit pass, input) => {
    given.push(input)
    act(edit pass, actions)
  })
}

// An update invalidates the value's group, even if it changes the value and then fails.
pub fn set_value(edit memory: Memory<Int, Int, Int>, slot: Slot, value: Int, is_broken: Bool) {
  claim if (old memory).is_valid() and (old memory).owner(slot) is some(owner) {
    memory.is_valid() and memory.invalidates(old memory, owner)
  }

  memory.update(slot, (edit held) => {
    held = value
    if is_broken { fail Stopped {} }
  })
}

// A body runs once, unless its group has the same input, and nothing in it is invalid or reads a
// name whose answer has changed. Then it doesn't run, and the group is still among the children.
// Returns how often the body ran.
pub fn run_memo(edit pass: Pass<Int, Int, Int>, name: Str, key: Int?, input: Int) -> Int {
  claim if succeeds {
    pass.child_calls().last() is some(call)
      and call.name == name
      and call.key == key
      and result
        == if (old pass).is_up_to_date(call.id, input)
            and not (old pass).depends_on_change(call.id) {
              0
            } else {
              1
            }
  }

  claim if succeeds and (old pass).is_valid() and pass.child_calls().last() is some(call) {
    (result == 0)
      == ((old pass).is_up_to_date(call.id, input) and not (old pass).has_new_answer(call.id))
  }

  var runs = 0
  if key is some(known) {
    pass.keyed_memo(name, known, input, (edit _) => runs += 1)
  } else {
    pass.memo(name, input, (edit _) => runs += 1)
  }

  proof if (old pass).is_valid() and pass.child_calls().last() is some(call) {
    (old pass).knows_new_answers(call.id)
  }

  runs
}

// A child is kept unless it isn't there, or something in it has been invalidated or would read
// something different.
pub fn try_keeping(edit pass: Pass<Int, Int, Int>, name: Str, key: Int) -> Bool {
  spec before = old pass
  claim if succeeds and before.is_valid() and result {
    pass.child_calls().last() is some(call)
      and call.name == name
      and call.key == key
      and before.last_children().has(call)
      and not before.has_mark(call.id)
      and not before.has_new_answer(call.id)
  }

  claim if succeeds and before.is_valid() and not result {
    (every call in before.last_children() { call.name != name or call.key != key })
      or any call in before.last_children() {
        call.name == name
          and call.key == key
          and (before.has_mark(call.id) or before.has_new_answer(call.id))
      }
  }

  prove every child: GroupId {
    if before.is_valid() and before.last_children().size > 0 {
      before.depends_on_change(child) == before.has_new_answer(child)
    }
  } by {
    before.knows_new_answers(child)
  }

  pass.keep(name, key)
}

// A group with no input is never skipped.
pub fn run_group(edit pass: Pass<Int, Int, Int>, name: Str, key: Int?) -> Int {
  claim if succeeds { result == 1 }

  var runs = 0
  if key is some(known) {
    pass.keyed(name, known, (edit _) => runs += 1)
  } else {
    pass.group(name, (edit _) => runs += 1)
  }

  runs
}

// Nor is a provider.
pub fn run_provider(edit pass: Pass<Int, Int, Int>, name: Str, value: Int) -> Int {
  claim result == 1

  var runs = 0
  pass.provide(name, value, (edit _) => runs += 1)
  runs
}

// A provider's body reads its value under its name, and under any other what's read around it.
// Nothing that a body has done before changes that, and the provider's value doesn't leak out.
pub fn read_in_provider(
  edit pass: Pass<Int, Int, Int>,
  provider: Str,
  value: Int,
  actions: [Action],
  name: Str,
) -> Int? {
  claim if (old pass).is_sound() {
    result == if name == provider { some(value) } else { (old pass).answer(name) }
  }

  claim pass.answer(name) == (old pass).answer(name)

  var answer: Int? = none
  pass.provide(provider, value, (edit inner) => {
    act(edit inner, actions) catch _ {}
    answer = inner.provided(name)
  })

  answer
}

// However rows are reordered, each one that had its key before is the same group as before. They're
// stored in their new order, for the next pass to match against.
pub fn show_rows(edit memory: Memory<Int, Int, Int>, keys: [Int], body: [Action]) {
  spec before = (old memory).children((old memory).root)
  claim if succeeds and (old memory).is_valid() {
    has_rows(memory.children(memory.root), keys, before)
  }

  _ = memory.run((edit pass) => call_rows(edit pass, keys, body))
}

fn call_rows(edit pass: Pass<Int, Int, Int>, keys: [Int], body: [Action]) {
  spec starts = (old pass).is_sound() and (old pass).child_calls().is_empty()
  claim pass.follows(old pass)
  claim if succeeds and starts {
    has_rows(pass.child_calls(), keys, (old pass).last_children())
  }

  for at, key in keys {
    invariant pass.follows(old pass)
    invariant if starts {
      has_rows(pass.child_calls(), keys[..at], (old pass).last_children())
    }

    pass.keyed("row", key, (edit row) => act(edit row, body))
  }
}

spec fn has_rows(rows: [Child<Int>], keys: [Int], before: [Child<Int>]) -> Bool {
  rows.size == keys.size and every at, row in rows {
    row.name == "row"
      and row.key == keys[at]
      and if (any was in before { was.name == "row" and was.key == keys[at] }) { before.has(row) }
  }
}

// After a pass that only keeps tabs, each one that's still there has all the groups and values that
// it had, at any depth.
pub fn keep_tabs(edit memory: Memory<Int, Int, Int>, keys: [Int]) -> Report<Int, Int> {
  spec before = old memory
  claim every tab: GroupId {
    every id: GroupId {
      if succeeds
          and before.is_valid()
          and before.has(tab)
          and memory.parent(tab) == memory.root
          and before.is_within(id, tab) {
        memory.keeps_group(before, id)
      }
    }
  } by {
    memory.keeps_contents(before, result.cleanup, tab, id)
  }

  report = memory.run((edit pass) => keep_each(edit pass, keys))
  prove memory.has_updated_nothing()
  prove every id: GroupId { id == memory.root or memory.last_run(id) is none }
  report
}

fn keep_each(edit pass: Pass<Int, Int, Int>, keys: [Int]) {
  claim pass.follows(old pass) and pass.has_same_draft(old pass)

  for key in keys { _ = pass.keep("tab", key) }
}

// An abandoned pass's message is the same whatever values it carries, so it gives none away.
pub proof fn hides_cleanup(
  a: Abandoned<Int, DuplicateKey<Int>>,
  b: Abandoned<Int, DuplicateKey<Int>>,
) {
  require a.reason == b.reason
  claim message(a) == message(b)
}

fn message(abandoned: Abandoned<Int, DuplicateKey<Int>>) -> Text { "{abandoned}" }
