# positional
This package is for code that describes a screen, a scene or a sound graph from scratch on every pass, and needs somewhere to keep its state. Your code opens nested groups, and asks for remembered values inside them. The package matches each pass against the last one, so each call gets its own value back. It skips the groups whose inputs are unchanged, and reports what appeared, moved or vanished, and which values need cleanup.

## Running a pass
Add the package to your project with `stet add PATH/TO/positional ui/positional`. Then put this in src/main.stet, and run it with `stet run`. The comments show what it prints.

```stet
import ui/positional { Memory, Pass }

// The types of your keys, inputs and values. For several kinds of any of them, use a variant.
type Ui = Pass<Text, Text, Text>

fn row(edit pass: Ui, name: Text) {
  avatar = pass.remember("avatar", () => "{name}.png")
  Console.print("draw {pass.get(avatar)}")
}

fn release(values: [Text]) {
  for value in values { Console.print("release {value}") }
}

fn show(edit memory: Memory<Text, Text, Text>, names: [Text]) {
  report = memory.run((edit pass) => {
    // Here the name is both the key and the input.
    for name in names { pass.keyed_memo("row", name, name, (edit inner) => row(edit inner, name)) }
  }) catch abandoned {
    release(abandoned.cleanup)
    fail abandoned.reason
  }

  release(report.cleanup)
}

fn main() {
  var memory = Memory<Text, Text, Text>.new()
  show(edit memory, ["ann", "bo"])  // draw ann.png, draw bo.png
  show(edit memory, ["cy", "ann"])  // draw cy.png, release bo.png
  release(memory.clear().cleanup)   // release ann.png, release cy.png
}
```

Each `run` is one pass. In the second, Ann's row has moved but has the same input, so it's skipped and keeps its value. Bo's row isn't called, so it vanishes, and its value comes back for cleanup.

demo/main.stet is a longer program. It applies the reported changes, changes a value between passes, and reruns one group alone.

### In a pass
Each call has a name, usually a string literal, that stands for its place in your code. Siblings with the same name are told apart by their keys, or else by their order, so give a key to any that can be reordered or left out. Using a name and a key twice in one group fails with `DuplicateKey`.

| Call | What it does |
|-|-|
| `group(name, body)` | Runs `body` in a child group. |
| `keyed(name, key, body)` | Runs `body` in a child group that follows its key among its siblings. |
| `memo(name, input, body)`, `keyed_memo(name, key, input, body)` | Open a group in the same ways, but skip `body` if the input is `==` to the last one, and nothing in the group is invalid or would read something different. `body` must depend only on the input, the group's own values and what it reads by `provided`. |
| `remember(name, make)` | Returns the `Slot` of this call's value, and calls `make` only if there isn't one yet. |
| `remember_keyed(name, key, make)` | Does the same, but a new key gets a new value. |
| `get(slot)`, `update(slot, change)` | Read or change one of the running group's values. Any other slot panics (see `owns`), so pass a child the value. |
| `provide(name, value, body)` | Opens a group, and offers `value` under that name to `body` and to everything inside it. |
| `provided(name)` | Reads the value of the nearest provider of that name, or none if there isn't one. |
| `keep(name, key)` | Leaves a keyed child as it was, without running it, and returns whether it did. |
| `current()` | Returns the running group's `GroupId`. |

### Between passes
| Call | What it does |
|-|-|
| `run(body)` | Runs a whole pass, and returns its `Report`. |
| `get(slot)`, `update(slot, change)` | Read a value, or change it and invalidate its group. |
| `invalidate(group)` | Makes a group run again. If it has no input, that's done to the nearest group around it that has one, or else to the root. |
| `invalid_groups()` | Lists the outermost invalid groups. |
| `rerun(group, body)` | Runs one group alone, and returns its `Report`. `body` is given the group's stored input, which is none only for the root, so let an input say which function to call. |
| `clear()` | Removes everything, and returns its `Report`. Call it before you drop a memory whose values need cleanup. |
| `provided(group, name)` | Returns what a group would read for a name, or none if it has vanished. Asking doesn't count as a read. |
| `root`, `has(group)`, `parent(group)`, `children(group)`, `input(group)` | Read the tree. |

### The report
A report's `changes` are `vanished`, `appeared`, `moved` and `updated` (a new input or provided value, or the loss of one). Applying them in order turns the last tree into the new one, with the fewest moves.

Its `cleanup` has each value that's no longer asked for. A vanished group's children come first, starting with the last one called, and then its own values, last called first. Inputs and provided values never come back for cleanup.

To abandon a pass, fail in its body. The memory stays as it was, and `run` or `rerun` fails with `Abandoned`. That has your failure as its `reason`, and the values that the pass made as its `cleanup`, in a vanished group's order. What your body did outside the memory isn't undone.

## Providing a value
A value that's set near the top and needed far below, such as a theme, doesn't have to be passed through the inputs. Provide it, and a change runs only the groups that read it and those on the way down to them, in the same pass. To change one between passes, remember it in the group that opens the provider, `update` it, and rerun what's invalid.

```stet
import ui/positional { Memory, Pass, Slot }

type Ui = Pass<Text, Text, Text>

fn row(edit pass: Ui, name: Text) {
  if name == "bo" {
    Console.print("draw {name} in {pass.provided("theme") else "plain"}")
  } else {
    Console.print("draw {name}")
  }
}

fn rows(edit pass: Ui) {
  for name in ["ann", "bo"] { pass.memo("row", name, (edit inner) => row(edit inner, name)) }
}

// Returns the theme's slot, which is the same in every pass.
fn app(edit pass: Ui) -> Slot {
  theme = pass.remember("theme", () => "light")
  pass.provide("theme", pass.get(theme), rows)
  theme
}

fn main() {
  var memory = Memory<Text, Text, Text>.new(), theme: Slot? = none
  _ = memory.run((edit pass) => theme = app(edit pass))  // draw ann, draw bo in light

  memory.update(theme else panic("the app has run"), (edit value) => value = "dark")
  for group in memory.invalid_groups() {
    // Only the root remembers anything here, so no other group can be invalid.
    _ = memory.rerun(group, (edit pass, _) => _ = app(edit pass))  // draw bo in dark
  }
}
```

A provided value has the inputs' type, and is compared by `==` as they are. Only the reads of a group's last run count, including any that got none. A reader that runs again keeps its values, and isn't listed as updated just for running.

A provider has no input, so its body runs whenever it's called. It's matched as any unkeyed group is, and if it's next opened another way, it keeps its state and stops providing.

To give each row a value of its own, **open the provider inside the keyed group,** and not around it. A group never moves to another parent, so rows that are each wrapped in a provider start afresh when they're swapped, and their old values come back for cleanup.

```stet
import ui/positional { Memory, Pass }

fn editor(edit pass: Pass<Text, Text, Int>, turn: Int) {
  began = pass.remember("began", () => turn)
  user = pass.provided("user") else "nobody"
  Console.print("{user} since {pass.get(began)}")
}

fn show(edit memory: Memory<Text, Text, Int>, users: [Text], turn: Int) {
  _ = memory.run((edit pass) => {
    for user in users {
      pass.keyed("row", user, (edit row) => {
        row.provide("user", user, (edit inner) => editor(edit inner, turn))
      })
    }
  })
}

fn main() {
  var memory = Memory<Text, Text, Int>.new()
  show(edit memory, ["ann", "bo"], 1)  // ann since 1, bo since 1
  show(edit memory, ["bo", "ann"], 2)  // bo since 1, ann since 1
}
```

## Keeping a hidden tab
To hold on to a tab that isn't showing, `keep` it. It doesn't run, and keeps its input, its values and all that's inside it, for any number of passes. It takes its place among its siblings and uses up its key, as if it had been opened.

```stet
import ui/positional { Memory }

fn show(edit memory: Memory<Text, Int, Text>, showing: Text, data_version: Int) {
  _ = memory.run((edit pass) => {
    for tab in ["mail", "chat"] {
      if tab != showing and pass.keep("tab", tab) { continue }
      pass.keyed_memo("tab", tab, data_version, (edit _) => Console.print("draw {tab}"))
    }
  })
}

fn main() {
  var memory = Memory<Text, Int, Text>.new()
  show(edit memory, "mail", 1)  // draw mail, draw chat
  show(edit memory, "mail", 2)  // draw mail
  show(edit memory, "chat", 2)  // draw chat
}
```

`keep` answers no if there's no such child, or if the child or anything in it has been invalidated and hasn't run since, or would read something different. A no changes nothing, so **open the tab after a no, or it vanishes** with its state.

## Catching a failure
A failure that's caught inside a pass doesn't abandon it. But **a group that's left by a failure loses all that it hadn't reached.** Its later children vanish, hidden tabs included, and the values that it hadn't yet asked for come back for cleanup. So catch around each row or tab, inside the loop. If this `DuplicateKey` were caught outside the list, rows 2 and 3 would lose their drafts.

```stet
import ui/positional { Memory, Pass }

type Ui = Pass<Int, Int, Text>

fn row(edit pass: Ui, key: Int) { _ = pass.remember("draft", () => "draft {key}") }

fn rows(edit pass: Ui, keys: [Int]) {
  for key in keys {
    pass.keyed("row", key, (edit inner) => row(edit inner, key)) catch _ {
      Console.print("row {key} failed")
    }
  }
}

fn show(edit memory: Memory<Int, Int, Text>, keys: [Int]) {
  report = memory.run((edit pass) => pass.group("list", (edit list) => rows(edit list, keys)))
  Console.print("{report.cleanup.size} drafts lost")
}

fn main() {
  var memory = Memory<Int, Int, Text>.new()
  show(edit memory, [1, 2, 3])     // 0 drafts lost
  show(edit memory, [1, 1, 2, 3])  // row 1 failed, 0 drafts lost
}
```

A row whose own body fails still loses what it hadn't reached, so have it ask for its values before it does anything that can fail. To lose nothing at all, don't catch the failure in the pass, which is then abandoned.

## Warnings and limits
- **Don't release or acquire anything in `Pass.update`.** It works on a copy of an older value, which is dropped if the pass is abandoned. To replace a value that needs cleanup, give `remember_keyed` a new key.
- **Don't run one memory inside another's `Pass.update`.** If the outer pass is abandoned, one value can come back twice, and another never.
- **Don't mix memories.** An id or a slot is only for the memory that made it, and may find something unrelated in another. If a memory's values need cleanup, don't use both it and a copy, since each would return them. Neither mistake is refused.
- **Only the root or a group with an input can be rerun.** One that was opened by `group`, `keyed` or `provide`, or whose body failed, has no input. `rerun` then returns none without calling `body` or changing anything, as it does for a group that has vanished, and `has` tells the two apart. To run it again, `invalidate` it, and rerun what `invalid_groups()` lists.
- **Sets and Maps are `==` in any order,** so use a List as an input if the order matters.
- **Each read copies the provided value, so a large one should be a `Frozen`.** With a list of 80,000 items and as many readers, that made a pass more than ten times as fast.
- **If your `==` has a tolerance, a reader may run early or late.** A provider's value counts as changed when it isn't equal to the one before, or to the one at its last change, or at its start if it hasn't changed. Its readers then run, and it's listed as updated. Changed or not, it holds the value that it was last given. So if gains that differ by at most 1 are equal, providing 0, 1, 2, 3 and 4 runs a reader for 0, 2 and 4. What a reader got isn't stored, which matters if it ran between two changes, or if its provider started or stopped. One that ran for another reason at 1 runs again at 2, and doesn't if the gain goes back to 0 and then to -1. Without a tolerance, reading and skipping are exact.
- **One function can't pass on two kinds of `Abandoned`.** If it runs two passes whose bodies fail with different types, it has to catch one.
- **An `Abandoned` can't always be shown.** Its message is `a pass was abandoned: ` and then its reason, quoted as a log would quote it, with nothing from `cleanup`. Stet can't show that if any type that the body can fail with can't be shown, or if your values have a `secret` part. You can still catch it and read it, but uncaught it's logged as just `Abandoned`, and `stet check` warns of that.

## Speed and memory
A pass takes time for the calls that it makes and for what it removes, and none for what's inside a skipped or kept group, even if a provided value has changed. It also copies each older value that it updates. On one machine, with a million rows that each have a value, a row took about 25 ns to skip or keep, 130 ns to run with a new input, and under 1 µs to make, to shuffle, or to invalidate and rerun alone. Changing a theme over 1,000 panels of 1,000 rows took under 0.2 ms if one row read it, and about as long as giving each a new input if they all did.

A read is recorded in every group from the reader up to its provider, or to the root if it has none. So starting or ceasing to read a name can take time and memory for the reader's depth. A rerun's first read of a name, `Memory.provided`, and a group's starting to provide can each take time for the depth too.

The memory used depends on the most that existed at once, since a group gives back its room as it shrinks. The million rows peaked at under 660 bytes each. Opening 1,000 folders of 10,000 rows, one at a time, peaked at 10 MB, or 17 MB if the rows read a name.

## What's proved
These promises are proved for Int keys, inputs and values. Unless one says otherwise, the body may make any calls, at any depth, and may fail or catch a failure anywhere. The proofs don't rule out a panic. rules.stet and proved.stet state them exactly, and `stet prove` checks them.

- **Keys.** A keyed call finds the group or the value that had its name and key, wherever that was among its siblings, and is only new if there was none. No call gets one that had another name or key, or that's already been matched. **That an unkeyed call finds its state again is only tested,** and the promises below take it for granted.
- **The tree.** After a pass, each group that ran has exactly the children and values that it called for, in that order. Any other group that's left has those that it had, and the same input.
- **Cleanup.** A report has each value that left the memory exactly once, and nothing else, and none before one from a group inside its own. All of a vanished group's values leave, and none that's still asked for does. `clear` leaves only an empty root.
- **Skipping.** A `memo` or a `keyed_memo` is skipped exactly when its input is equal, and nothing in it is invalid or would read something different. Otherwise its body runs once, as any other group's always does. This is proved for a body that counts its runs.
- **Invalidating.** `invalidate` and `Memory.update` make just the nearest group with an input invalid, or else the root, even if `change` fails. It stays invalid until it has run or vanished, and no pass over it finishes before then. Meanwhile, neither it nor a group around it can be skipped or kept.
- **Rerunning.** `rerun` refuses exactly the groups that have vanished, or that aren't the root and have no input, and then changes nothing. Otherwise it calls its body once, with the stored input. `invalid_groups` lists only invalid groups, oldest first, and none that would be refused.
- **Reading.** A read gets the nearest provider's value. No pass skips a group if it changed the answer to one of that group's recorded reads.
- **Keeping.** Unless it fails, `keep` answers yes exactly when the child is there, no invalidation is marked on or inside it, and nothing in it would read something different. It runs nothing. After a pass that only keeps the root's children, each one that's left has all that it had.
- **Abandoning.** An abandoned pass leaves every group, value, invalidation, provided value and read as it was. Each value that it recorded as new is given back once, with children's first. With a `DuplicateKey` as the reason, its message doesn't depend on those values.

One rule is checked on every call instead: `Pass.get` and `Pass.update` panic unless the slot is the running group's own.

## What's only tested
`stet test --scripts` runs the tests, which include this guide's programs, and long random histories that are compared with a plain model. The rest of this guide is only tested, and above all that:
- An unkeyed call finds what it had, in order among those of its name, even after a failed `make`.
- A repeated key fails with `DuplicateKey`, and no other does.
- A report's changes turn the last tree into the new one with the fewest moves, and list just the right groups as updated. Cleanup has the order given above among siblings, and among one group's values.
- A slot holds what `make` and `update` put in it, a group holds the input that it last ran with, and a provider holds the value that it was last given.
- Every call of `provided` is recorded as a read, and a value that drifts within a tolerance runs its readers at each change.
- A kept child loses nothing in a pass that makes other calls too. It can be opened after a no, and kept again once what was invalidated in it has run.
- A rerun touches nothing outside its group, and the groups around it can then be skipped again. Rerunning all that `invalid_groups` lists leaves nothing invalid.
- A body's failure reaches the code that opened its group, and abandons the pass unless it's caught. The `Abandoned` then carries every value that the pass made, and its message gives the reason.
- The id of something that has vanished, or that an abandoned pass made, never finds anything again.
- A skip or a keep takes no time for what's inside the group (test/large.stet), and memory doesn't grow with what has come and gone (test/memory.stet).
