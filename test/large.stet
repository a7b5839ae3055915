// Runs very wide and very deep trees, checks the reports, and prints how long each pass takes.
import positional { Memory, Pass, Report }
import random

type Tree = Memory<Int, Int, Int>
type Ui = Pass<Int, Int, Int>

const rows = 1_000_000
const depth = 200_000

fn check(is_right: Bool, what: Str) {
  if not is_right { panic("wrong: {what}") }
}

fn timed(title: Str, work: fn() -> Report<Int, Int>) -> Report<Int, Int> {
  start = Clock.monotonic()
  report = work()
  Console.print("{title}: {(Clock.monotonic() - start).ms()} ms")
  report
}

fn row(edit pass: Ui) { _ = pass.remember("count", () => 0) }

fn each_row(edit pass: Ui, keys: [Int], input: Int) {
  claim pass.follows(old pass)

  for key in keys { pass.keyed_memo("row", key, input, row) }
}

fn list(edit memory: Tree, keys: [Int], input: Int) -> Report<Int, Int> {
  memory.run((edit pass) => each_row(edit pass, keys, input)) catch _ {
    panic("the keys are distinct")
  }
}

fn wide() {
  var memory = Tree.new(), keys = List.filled_by(rows, key => key), rng = random.new(1)
  check(timed("make a million rows", () => list(edit memory, keys, 0)).changes.size == rows, "made")
  check(timed("skip each", () => list(edit memory, keys, 0)).changes.is_empty(), "skipped")
  check(timed("run each", () => list(edit memory, keys, 1)).changes.size == rows, "updated")

  keys.rotate_left(1)
  check(timed("move one", () => list(edit memory, keys, 1)).changes.size == 1, "moved")
  rng.shuffle(edit keys)
  check(timed("shuffle", () => list(edit memory, keys, 1)).cleanup.is_empty(), "shuffled")

  start = Clock.monotonic()
  for at in 0..rows {
    group = memory.children(memory.root)[at].id
    memory.invalidate(group)
    check(memory.invalid_groups() == [group], "listed")
    _ = memory.rerun(group, (edit pass, _) => row(edit pass))
  }

  Console.print("invalidate and rerun each alone: {(Clock.monotonic() - start).ms()} ms")
  check(timed("clear", () => memory.clear()).cleanup.size == rows, "cleared")
}

// Each rerun adds a level, so the tree gets far deeper than any stack would allow.
fn deep() {
  var memory = Tree.new(), lowest = memory.root
  for level in 0..depth {
    _ = memory.rerun(lowest, (edit pass, _) => {
      _ = pass.remember("level", () => level)
      pass.memo("next", level, (edit _) => {})
    }) catch _ {
      panic("a level can't fail")
    }

    lowest = memory.children(lowest)[0].id
  }

  memory.invalidate(lowest)
  check(memory.invalid_groups() == [lowest], "the lowest group is listed")
  cleanup = timed("clear 200,000 levels", () => memory.clear()).cleanup
  check(cleanup == List.filled_by(depth, at => depth - 1 - at), "children come first")
}

fn main() {
  wide()
  deep()
}
