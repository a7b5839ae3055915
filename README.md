# positional
Memory by call position, for code that describes a screen, a scene or a sound graph from scratch on every pass. The code opens nested groups, and asks for remembered values inside them. The package matches each pass against the last one, skips the groups whose inputs are unchanged, and reports what appeared, moved or vanished, and which values need cleanup.

Add it with `stet add PATH/TO/positional ui/positional`.

```stet
import ui/positional { Memory, Pass }

// The types of your keys, inputs and values. For several kinds of any of them, use a variant.
type Ui = Pass<Text, Text, Text>

fn row(edit pass: Ui, name: Text) {
  avatar = pass.remember("avatar", () => "{name}.png")
  Console.print("draw {pass.get(avatar)}")
}

fn release(values: [Text]) {
  for value in values { Console.print("release {value}") }
}

fn show(edit memory: Memory<Text, Text, Text>, names: [Text]) {
  report = memory.run((edit pass) => {
    // Here the name is both the key and the input.
    for name in names { pass.keyed_memo("row", name, name, (edit inner) => row(edit inner, name)) }
  }) catch abandoned {
    release(abandoned.cleanup)
    fail abandoned.reason
  }

  release(report.cleanup)
}

fn main() {
  var memory = Memory<Text, Text, Text>.new()
  show(edit memory, ["ann", "bo"])  // draw ann.png, draw bo.png
  show(edit memory, ["cy", "ann"])  // draw cy.png, release bo.png
  release(memory.clear().cleanup)   // release ann.png, release cy.png
}
```

demo/main.stet is a longer program. It applies the reported changes, changes a value between passes, and reruns one group alone.

## In a pass
Each call has a name, usually a string literal, that stands for its place in your code. Siblings with the same name are told apart by their keys, or else by their order, so give a key to any that can be reordered or left out. Using a name and a key twice in one group fails with `DuplicateKey`.

| Call | What it does |
|-|-|
| `group(name, body)` | Runs `body` in a child group. |
| `keyed(name, key, body)` | The same, for a group that follows its key among its siblings. |
| `memo(name, input, body)`, `keyed_memo(name, key, input, body)` | The same, but skips `body` if the input is `==` to the last one and nothing in the group is invalid. `body` must depend only on the input and the group's own values. |
| `remember(name, make)` | Returns the `Slot` of this call's value, and calls `make` only if there isn't one yet. |
| `remember_keyed(name, key, make)` | The same, but a new key gets a new value. |
| `get(slot)`, `update(slot, change)` | Reads or changes one of the running group's values. Any other slot panics (see `owns`), so pass a child the value. |
| `current()` | Returns the running group's `GroupId`. |

## Between passes
| Call | What it does |
|-|-|
| `run(body)` | Runs a whole pass, and returns its `Report`. |
| `get(slot)`, `update(slot, change)` | Reads a value, or changes it and invalidates its group. |
| `invalidate(group)` | Makes a group run again. If it has no input, that's done to the nearest group around it that has one, or else to the root. |
| `invalid_groups()` | Lists the outermost invalid groups. |
| `rerun(group, body)` | Runs one group alone, and returns its `Report`. `body` is given the group's stored input, so let an input say which function to call. The root's is none. |
| `clear()` | Removes everything, and returns its `Report`. Call it before you drop a memory whose values need cleanup. |
| `root`, `has(group)`, `parent(group)`, `children(group)`, `input(group)` | Read the tree. |

A report's `changes` are `vanished`, `appeared`, `moved` and `updated` (a new input). Applying them in order turns the last tree into the new one, with the fewest moves. Its `cleanup` has each value that's no longer asked for, with children's first.

To abandon a pass, fail in its body. `run` or `rerun` then fails with `Abandoned`, which has your failure as its `reason`, and the values that the pass made as its `cleanup`. What your body did outside the memory isn't undone.

## Speed
A pass takes time for the calls that it makes and for what it removes, and nothing for what's inside a skipped group. On one machine, with a million rows that each have a value, a row took about 25 ns to skip, 130 ns to run with a new input, and under 1 µs to make, to shuffle, or to invalidate and rerun alone. The peak was about 650 bytes a row. test/large.stet measures the times.

## What's proved
The proofs are checked for the types and bodies in the demo and in proved.stet, which use every call that opens a group or remembers a value.
- An abandoned pass or rerun leaves every group, value and invalidation as it was.
- A keyed call is matched with the last pass's sibling that had its name and key, wherever that was, and is only taken for new if there was none. No call is matched with one that had another name or key, or with one that's already been matched. Storing the matches for the next pass is only tested.
- Invalidating a group that has an input marks it, and while it's marked, it and every group above it fail the test for being skipped. That `memo` obeys that test, and that a mark stays until its group has run or vanished, are only tested.
- The siblings that are chosen to stay where they are were already in the right order.

## What's only tested
Everything else, including that each value is returned for cleanup exactly once and children first, that unchanged groups are skipped, that a rerun touches nothing outside its group, that a vanished id finds nothing, and that the changes rebuild the tree with the fewest moves. Besides examples, long random histories are compared with a plain model (tests/against_model.tests). That a group uses only its own slots is checked on every call.
