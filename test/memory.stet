// Opens folders one at a time, and checks that the closed ones don't go on costing memory.
import positional { Memory, Pass }
import unix { Process }

type Tree = Memory<Int, Int, Int>
type Ui = Pass<Int, Int, Int>

// What a folder holds many of. There's one for each thing that a group keeps a record of.
type Load =
  | rows
  | values
  // Rows that read the same name.
  | readers
  // Rows that are all invalidated, and then each rerun alone.
  | reruns
  // Names that the folder reads itself.
  | names
  // Names that one row reads, and that the groups above it know of.
  | inner_names
  | providers

data Browsing {
  load: Load,
  folders: Int,
  open_size: Int,
  closed_size: Int = 0,
  // How much of its size a folder that's closing keeps in each pass.
  percent_kept: Int = 0,
}

fn peak_bytes() -> Int {
  :ok(_, _, peak) = Process.resource_usage() else panic("the peak can be measured")
  peak
}

fn read_names(edit pass: Ui, count: Int) {
  claim pass.follows(old pass)

  for at in 0..count { _ = pass.provided("name {at}") }
}

fn fill(edit pass: Ui, load: Load, size: Int) {
  claim pass.follows(old pass)

  if load == :names { return read_names(edit pass, size) }
  if load == :inner_names {
    return pass.group("row", (edit row) => read_names(edit row, size))
  }

  for key in 0..size {
    match load {
      :values => _ = pass.remember_keyed("value", key, () => key)
      :readers => pass.keyed("row", key, (edit row) => _ = row.provided("theme"))
      :reruns => pass.keyed_memo("row", key, 0, (edit _) => {})
      :providers => pass.provide("theme", key, (edit row) => _ = row.provided("theme"))
      else => pass.keyed("row", key, (edit _) => {})
    }
  }
}

fn folders(edit pass: Ui, browsing: Browsing, open: Int, open_size: Int) {
  claim pass.follows(old pass)

  for folder in 0..browsing.folders {
    size = if folder == open { open_size } else { browsing.closed_size }
    pass.keyed_memo("folder", folder, size, (edit inner) => fill(edit inner, browsing.load, size))
  }
}

// Opens a folder, and shrinks it until the next pass would close it.
fn visit(edit memory: Tree, browsing: Browsing, open: Int) {
  var size = browsing.open_size
  while size > browsing.closed_size {
    _ = memory.run((edit pass) => folders(edit pass, browsing, open, size)) catch _ {
      panic("the keys are distinct")
    }

    if browsing.load == :reruns {
      rows = memory.children(memory.children(memory.root)[open].id).map(row => row.id)
      for row in rows { memory.invalidate(row) }
      for row in rows {
        _ = memory.rerun(row, (edit _, _) => {})
      }
    }

    size = size * browsing.percent_kept / 100
  }
}

// The first few turns reach the most that ever exists at once, so the rest mustn't raise the peak.
fn expect_steady<E>(title: Str, turns: Int, turn: fn(Int) fails E) fails E {
  for at in 0..10 { turn(at) }
  settled = peak_bytes()
  for at in 10..turns { turn(at) }
  growth = peak_bytes() - settled
  Console.print("{title}: the peak grew by {growth / 1_000} KB")
  if growth >= 2_000_000 { panic("the peak stops growing") }
}

// Every load is closed at once or by degrees, and down to nothing or to one.
fn small_folders() {
  for load in Load.all {
    for (closed_size, percent_kept) in [(0, 0), (1, 0), (0, 70), (1, 70)] {
      browsing = Browsing { load, folders: 300, open_size: 1_000, closed_size, percent_kept }
      var memory = Tree.new()
      title = "{load.name} that go down to {closed_size}, keeping {percent_kept}% in each pass"
      expect_steady(title, browsing.folders, open => visit(edit memory, browsing, open))
    }
  }
}

// Every row reads this turn's name, and the first goes on reading the earlier ones.
fn rows_that_move_on(edit pass: Ui, turn: Int) {
  claim pass.follows(old pass)

  pass.group("first", (edit row) => read_names(edit row, turn + 1))
  for _ in 0..1_000 {
    pass.group("row", (edit row) => _ = row.provided("name {turn}"))
  }
}

// Here no row vanishes, but a name loses nearly all of its readers.
fn passing_names() {
  var memory = Tree.new()
  expect_steady("readers that move on to another name", 300, turn => {
    _ = memory.run((edit pass) => rows_that_move_on(edit pass, turn))
  })
}

fn large_folders() {
  for load in [Load.rows, :values, :readers, :reruns] {
    closed_size = Int(load == :readers)
    browsing = Browsing { load, folders: 1_000, open_size: 10_000, closed_size }
    var memory = Tree.new()
    for open in 0..browsing.folders { visit(edit memory, browsing, open) }
    Console.print("1,000 folders of 10,000 {load.name}: a peak of {peak_bytes() / 1_000_000} MB")
    if peak_bytes() >= 40_000_000 { panic("the peak is under 40 MB") }
  }
}

// A peak never falls, so the small cases come before the large ones, which would hide their growth.
fn main() {
  small_folders()
  passing_names()
  large_folders()
}
