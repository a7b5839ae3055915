// Runs very wide and very deep trees, checks the reports, and prints how long each pass takes.
import positional { Memory, Pass, Report }
import random

type Tree = Memory<Int, Int, Int>
type Ui = Pass<Int, Int, Int>

const rows = 1_000_000
const side = 1_000
const depth = 200_000

fn check(is_right: Bool, what: Str) {
  if not is_right { panic("wrong: {what}") }
}

data Timed<R: Owned> { result: R, time: Duration }

// Prints how long some work takes.
fn timed<R: Owned, E>(title: Str, work: fn() -> R fails E) -> ignorable Timed<R> fails E {
  start = Clock.monotonic()
  result = work()
  time = Clock.monotonic() - start
  Console.print("{title}: {time.micros()} µs")
  Timed { result, time }
}

// Times a pass that's expected to finish.
fn timed_pass<E>(
  edit memory: Tree,
  title: Str,
  body: fn(edit Ui) fails E,
) -> Timed<Report<Int, Int>> {
  timed(title, () => memory.run(body) catch _ { panic("the keys are distinct") })
}

fn row(edit pass: Ui) { _ = pass.remember("count", () => 0) }

fn each_row(edit pass: Ui, keys: [Int], input: Int) {
  claim pass.follows(old pass)

  for key in keys { pass.keyed_memo("row", key, input, row) }
}

fn list(edit memory: Tree, title: Str, keys: [Int], input: Int) -> Report<Int, Int> {
  timed_pass(edit memory, title, (edit pass) => each_row(edit pass, keys, input)).result
}

fn rerun_each(edit memory: Tree) {
  for at in 0..rows {
    group = memory.children(memory.root)[at].id
    memory.invalidate(group)
    check(memory.invalid_groups() == [group], "listed")
    _ = memory.rerun(group, (edit pass, _) => row(edit pass))
  }
}

fn wide() {
  var memory = Tree.new(), keys = List.filled_by(rows, key => key), rng = random.new(1)
  check(list(edit memory, "make a million rows", keys, 0).changes.size == rows, "made")
  check(list(edit memory, "skip each", keys, 0).changes.is_empty(), "skipped")
  _ = keep_all(edit memory, "keep each", "row", keys)
  check(list(edit memory, "run each", keys, 1).changes.size == rows, "updated")

  keys.rotate_left(1)
  check(list(edit memory, "move one", keys, 1).changes.size == 1, "moved")
  rng.shuffle(edit keys)
  check(list(edit memory, "shuffle", keys, 1).cleanup.is_empty(), "shuffled")

  timed("invalidate and rerun each alone", () => rerun_each(edit memory))
  check(timed("clear", () => memory.clear()).result.cleanup.size == rows, "cleared")
}

data Broken {}

// The root and its rows take turns to remember a number, and the rows' are the higher.
fn take_turns(edit pass: Ui) {
  claim pass.follows(old pass)

  for at in 0..rows {
    pass.group("row", (edit inner) => _ = inner.remember("number", () => rows + at))
    _ = pass.remember("number", () => at)
  }
}

// Returns the abandoned pass's cleanup.
fn abandon_rows(edit memory: Tree) -> List<Int> {
  _ = memory.run((edit pass) => {
    take_turns(edit pass)
    fail Broken {}
  }) catch abandoned {
    return abandoned.cleanup
  }

  panic("the pass is abandoned")
}

fn abandoning() {
  var memory = Tree.new()
  cleanup = timed("make a million rows and abandon them", () => abandon_rows(edit memory)).result
  check(cleanup == List.filled_by(2 * rows, at => 2 * rows - 1 - at), "the rows come first")
}

// Each rerun adds a level, so the tree gets far deeper than any stack would allow.
fn deep() {
  var memory = Tree.new(), lowest = memory.root
  for level in 0..depth {
    _ = memory.rerun(lowest, (edit pass, _) => {
      _ = pass.remember("level", () => level)
      pass.memo("next", level, (edit _) => {})
    }) catch _ {
      panic("a level can't fail")
    }

    lowest = memory.children(lowest)[0].id
  }

  memory.invalidate(lowest)
  check(memory.invalid_groups() == [lowest], "the lowest group is listed")
  cleanup = timed("clear 200,000 levels", () => memory.clear()).result.cleanup
  check(cleanup == List.filled_by(depth, at => depth - 1 - at), "children come first")
}

// A theme over 1,000 panels of 1,000 rows that have this input. The first `readers` rows read it.
data Screen { theme: Int, input: Int = 0, readers: Int }

fn panels(edit pass: Ui, screen: Screen, edit ran: Int) {
  claim pass.follows(old pass)

  for at in 0..side {
    pass.keyed_memo(
      "panel",
      at,
      screen.input,
      (edit inner) => panel(edit inner, at, screen, edit ran),
    )
  }
}

fn panel(edit pass: Ui, at: Int, screen: Screen, edit ran: Int) {
  claim pass.follows(old pass)

  ran += 1
  for key in at * side..(at + 1) * side {
    pass.keyed_memo("row", key, screen.input, (edit inner) => {
      ran += 1
      if key < screen.readers {
        check(inner.provided("theme") == screen.theme, "the theme is read")
      }
    })
  }
}

// Returns how many panels and rows ran, and how long the pass took.
fn themed(edit memory: Tree, title: Str, screen: Screen) -> (Int, Duration) {
  var ran = 0
  time = timed_pass(edit memory, title, (edit pass) => {
    pass.provide("theme", screen.theme, (edit inner) => panels(edit inner, screen, edit ran))
  }).time

  (ran, time)
}

fn one_reader() {
  var memory = Tree.new()
  (_, making) =
    themed(edit memory, "make a million rows under a theme", Screen { theme: 0, readers: 1 })
  times = List.filled_by(3, at => {
    (ran, time) =
      themed(edit memory, "change the theme for one reader", Screen { theme: at + 1, readers: 1 })
    check(ran == 2, "one panel and one row run")
    time
  })

  check(times.any(time => time < making / 100), "a change for one reader is quick")
}

// A time is compared with the one next to it, and has three tries, since the machine may be busy.
fn all_readers() {
  var plain = Tree.new(), reading = Tree.new(), is_quick = false
  _ = themed(edit plain, "make a million rows that don't read", Screen { theme: 0, readers: 0 })
  _ = themed(edit reading, "make a million readers", Screen { theme: 0, readers: rows })
  for turn in 1..=3 {
    (_, for_inputs) =
      themed(edit plain, "give each row a new input", Screen { theme: 0, input: turn, readers: 0 })
    (ran, for_theme) =
      themed(edit reading, "change the theme for every row", Screen { theme: turn, readers: rows })
    check(ran == side + rows, "every panel and row runs")
    if for_theme < for_inputs * 5 { is_quick = true }
  }

  check(is_quick, "a change for every row takes only a few times as long as new inputs")
}

fn read_names(edit pass: Ui) {
  claim pass.follows(old pass)

  for at in 0..100_000 {
    pass.group("row", (edit inner) => _ = inner.provided("name {at}"))
  }
}

// Skipping a group doesn't go through the names that are read inside it.
fn many_names() {
  var memory = Tree.new()
  times = List.filled_by(4, theme => {
    title = if theme == 0 { "read 100,000 names" } else { "change a theme over those names" }
    timed_pass(edit memory, title, (edit pass) => {
      pass.provide("theme", theme, (edit inner) => inner.memo("list", 0, read_names))
    }).time
  })

  check(times.any(time => time < times[0] / 1000), "a skip over many names is quick")
}

fn open_tabs(edit pass: Ui, keys: [Int]) {
  claim pass.follows(old pass)

  for key in keys {
    pass.keyed_memo("tab", key, 0, (edit tab) => each_row(edit tab, keys, 0))
  }
}

fn keep_each(edit pass: Ui, name: Str, keys: [Int]) {
  claim pass.follows(old pass)

  for key in keys { check(pass.keep(name, key), "each is kept") }
}

// Returns how long it took to keep the root's children.
fn keep_all(edit memory: Tree, title: Str, name: Str, keys: [Int]) -> Duration {
  Timed { result: report, time } =
    timed_pass(edit memory, title, (edit pass) => keep_each(edit pass, name, keys))
  check(report.changes.is_empty() and report.cleanup.is_empty(), "keeping changes nothing")
  time
}

fn hidden_tabs() {
  var memory = Tree.new()
  keys = List.filled_by(side, key => key)
  making = timed_pass(edit memory, "make 1,000 tabs of 1,000 rows", (edit pass) => {
    open_tabs(edit pass, keys)
  }).time

  times = List.filled_by(3, _ => keep_all(edit memory, "keep every tab", "tab", keys))
  check(times.any(time => time < making / 100), "keeping takes no time for what's inside")
  check(memory.clear().cleanup.size == rows, "every row was kept")
}

fn main() {
  wide()
  abandoning()
  deep()
  one_reader()
  all_readers()
  many_names()
  hidden_tabs()
}
