// Opens folders one at a time, and checks that the closed ones don't go on costing memory.
import positional { Memory, Pass }
import unix { Process }

type Tree = Memory<Int, Int, Int>
type Ui = Pass<Int, Int, Int>

// What a folder holds many of.
type Load =
  | rows
  | values
  // Rows that read the same name.
  | readers
  // Rows that are all invalidated, and then each rerun alone.
  | reruns

data Browsing { load: Load, folders: Int, open_size: Int, closed_size: Int = 0 }

fn peak_bytes() -> Int {
  :ok(_, _, peak) = Process.resource_usage() else panic("the peak can be measured")
  peak
}

fn fill(edit pass: Ui, load: Load, size: Int) {
  claim pass.follows(old pass)

  for key in 0..size {
    match load {
      :rows => pass.keyed("row", key, (edit _) => {})
      :values => _ = pass.remember_keyed("value", key, () => key)
      :readers => pass.keyed("row", key, (edit row) => _ = row.provided("theme"))
      :reruns => pass.keyed_memo("row", key, 0, (edit _) => {})
    }
  }
}

fn folders(edit pass: Ui, browsing: Browsing, open: Int) {
  claim pass.follows(old pass)

  for folder in 0..browsing.folders {
    size = if folder == open { browsing.open_size } else { browsing.closed_size }
    pass.keyed_memo("folder", folder, size, (edit inner) => fill(edit inner, browsing.load, size))
  }
}

fn show(edit memory: Tree, browsing: Browsing, open: Int) {
  _ = memory.run((edit pass) => folders(edit pass, browsing, open)) catch _ {
    panic("the keys are distinct")
  }

  if browsing.load != :reruns { return }
  rows = memory.children(memory.children(memory.root)[open].id).map(row => row.id)
  for row in rows { memory.invalidate(row) }
  for row in rows {
    _ = memory.rerun(row, (edit _, _) => {})
  }
}

fn large_folders() {
  for load in Load.all {
    browsing = Browsing {
      load,
      folders: 1_000,
      open_size: 10_000,
      closed_size: Int(load == :readers),
    }

    var memory = Tree.new()
    for open in 0..browsing.folders { show(edit memory, browsing, open) }
    Console.print("1,000 folders of 10,000 {load.name}: a peak of {peak_bytes() / 1_000_000} MB")
    if peak_bytes() >= 40_000_000 { panic("the peak is under 40 MB") }
  }
}

fn main() { large_folders() }
