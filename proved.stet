// This file is only here for its proofs. A function that takes a closure is proved for the closures
// that it's given, so this gives a pass one that uses every call, and may fail after any of them.
import ./positional { GroupId, Memory, Pass }

pub type Action =
  | group
  | keyed(Int)
  | memo(Int)
  | keyed_memo(Int, Int)
  | remember
  | keep(Int)
  | stop

pub data Stopped {}

pub fn run_actions(edit memory: Memory<Int, Int, Int>, group: GroupId, actions: [Action]) {
  claim if fails { memory.is_same_as(old memory) }

  if group == memory.root {
    _ = memory.run((edit pass) => act(edit pass, actions))
  } else {
    _ = memory.rerun(group, (edit pass, _) => act(edit pass, actions))
  }
}

fn act(edit pass: Pass<Int, Int, Int>, actions: [Action]) {
  for action in actions {
    match action {
      :group => pass.group("group", count)
      :keyed(key) => pass.keyed("keyed", key, count)
      :memo(input) => pass.memo("memo", input, count)
      :keyed_memo(key, input) => pass.keyed_memo("keyed memo", key, input, count)
      :remember => count(edit pass)
      :keep(key) => _ = pass.remember_keyed("kept", key, () => key)
      :stop => fail Stopped {}
    }
  }
}

fn count(edit pass: Pass<Int, Int, Int>) {
  slot = pass.remember("count", () => 0)
  pass.update(slot, (edit runs) => runs += 1)
  if pass.get(slot) > 9 { fail Stopped {} }
}
