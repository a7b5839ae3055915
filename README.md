# positional
Memory by call position, for code that describes a screen, a scene or a sound graph from scratch on every pass. The code opens nested groups, and asks for remembered values inside them. The package matches each pass against the last one, skips the groups whose inputs are unchanged, and reports what appeared, moved or vanished, and which values need cleanup.

Add it with `stet add PATH/TO/positional ui/positional`.

```stet
import ui/positional { Memory, Pass }

// The types of your keys, inputs and values. For several kinds of any of them, use a variant.
type Ui = Pass<Text, Text, Text>

fn row(edit pass: Ui, name: Text) {
  avatar = pass.remember("avatar", () => "{name}.png")
  Console.print("draw {pass.get(avatar)}")
}

fn release(values: [Text]) {
  for value in values { Console.print("release {value}") }
}

fn show(edit memory: Memory<Text, Text, Text>, names: [Text]) {
  report = memory.run((edit pass) => {
    // Here the name is both the key and the input.
    for name in names { pass.keyed_memo("row", name, name, (edit inner) => row(edit inner, name)) }
  }) catch abandoned {
    release(abandoned.cleanup)
    fail abandoned.reason
  }

  release(report.cleanup)
}

fn main() {
  var memory = Memory<Text, Text, Text>.new()
  show(edit memory, ["ann", "bo"])  // draw ann.png, draw bo.png
  show(edit memory, ["cy", "ann"])  // draw cy.png, release bo.png
  release(memory.clear().cleanup)   // release ann.png, release cy.png
}
```

demo/main.stet is a longer program. It applies the reported changes, changes a value between passes, and reruns one group alone.

## In a pass
Each call has a name, usually a string literal, that stands for its place in your code. Siblings with the same name are told apart by their keys, or else by their order, so give a key to any that can be reordered or left out. Using a name and a key twice in one group fails with `DuplicateKey`. Before you catch that or any other failure in a pass, see Catching a failure.

| Call | What it does |
|-|-|
| `group(name, body)` | Runs `body` in a child group. |
| `keyed(name, key, body)` | The same, for a group that follows its key among its siblings. |
| `memo(name, input, body)`, `keyed_memo(name, key, input, body)` | The same, but skips `body` if the input is `==` to the last one and nothing in the group is invalid or would read something different. `body` must depend only on the input, the group's own values and what it reads by `provided`. Sets and Maps are `==` in any order, so use a List if the order matters. |
| `keep(name, key)` | Leaves a keyed child as it was, without running it, and returns whether it did. See Hidden tabs. |
| `provide(name, value, body)` | Like `group`, but offers `value` under that name to `body` and to everything inside it. The value has the inputs' type. |
| `provided(name)` | Reads a copy of the value of the nearest provider of that name, or none if there isn't one. |
| `remember(name, make)` | Returns the `Slot` of this call's value, and calls `make` only if there isn't one yet. |
| `remember_keyed(name, key, make)` | The same, but a new key gets a new value. |
| `get(slot)`, `update(slot, change)` | Reads or changes one of the running group's values. Any other slot panics (see `owns`), so pass a child the value. |
| `current()` | Returns the running group's `GroupId`. |

In a pass, `update` works on a copy of an older value, which is dropped if the pass is abandoned. So don't release or acquire anything in its `change`. To replace a value that needs cleanup, give `remember_keyed` a new key.

## Between passes
| Call | What it does |
|-|-|
| `run(body)` | Runs a whole pass, and returns its `Report`. |
| `get(slot)`, `update(slot, change)` | Reads a value, or changes it and invalidates its group. |
| `invalidate(group)` | Makes a group run again. If it has no input, that's done to the nearest group around it that has one, or else to the root. |
| `invalid_groups()` | Lists the outermost invalid groups. |
| `rerun(group, body)` | Runs one group alone, and returns its `Report`. `body` is given the group's stored input, so let an input say which function to call. That's none only for the root. |
| `clear()` | Removes everything, and returns its `Report`. Call it before you drop a memory whose values need cleanup. |
| `provided(group, name)` | Returns what a group would read for a name, or none if it has vanished. Asking doesn't count as a read. |
| `root`, `has(group)`, `parent(group)`, `children(group)`, `input(group)` | Read the tree. |

`rerun` refuses any other group that has no input, which is one that was opened by `group`, `keyed` or `provide`, or whose body failed. It then returns none without calling `body` or changing anything, as it does for a group that has vanished, and `has` tells the two apart. To run a refused group again, `invalidate` it, and rerun what `invalid_groups()` lists.

A memory doesn't refuse another's ids, or refuse to be copied. An id or a slot is only for the memory that made it, and may find something unrelated in another. Don't use a memory and a copy of it if its values need cleanup, since each would return them.

A report's `changes` are `vanished`, `appeared`, `moved` and `updated` (a new input or provided value, or the loss of one). Applying them in order turns the last tree into the new one, with the fewest moves. Its `cleanup` has each value that's no longer asked for, with children's first. Inputs and provided values never come back for cleanup.

To abandon a pass, fail in its body. `run` or `rerun` then fails with `Abandoned`, which has your failure as its `reason`, and the values that the pass made as its `cleanup`. They're in the order of a vanished group's: for each group, its children's come first, starting with the last child called, and then its own, last called first. What your body did outside the memory isn't undone.

An `Abandoned` is logged or shown as `a pass was abandoned: ` and then its reason, quoted as a log would quote it, with nothing from `cleanup`. Stet can't show one if any type that the body can fail with can't be shown, or if your values have a `secret` part. You can still catch it and read it, but uncaught it's logged as just `Abandoned`, and `stet check` warns of that.

## Providing a value
A value that's set near the top and needed far below, such as a theme, doesn't have to be passed through the inputs. Provide it, and a change runs only the groups that read it and those on the way down to them, in the same pass.

To change one between passes, remember it in the group that opens the provider, `update` it, and rerun what's invalid.

```stet
import ui/positional { Memory, Pass, Slot }

type Ui = Pass<Text, Text, Text>

fn row(edit pass: Ui, name: Text) {
  if name == "bo" {
    Console.print("draw {name} in {pass.provided("theme") else "plain"}")
  } else {
    Console.print("draw {name}")
  }
}

fn rows(edit pass: Ui) {
  for name in ["ann", "bo"] { pass.memo("row", name, (edit inner) => row(edit inner, name)) }
}

// Returns the theme's slot, which is the same in every pass.
fn app(edit pass: Ui) -> Slot {
  theme = pass.remember("theme", () => "light")
  pass.provide("theme", pass.get(theme), rows)
  theme
}

fn main() {
  var memory = Memory<Text, Text, Text>.new(), theme: Slot? = none
  _ = memory.run((edit pass) => theme = app(edit pass))  // draw ann, draw bo in light

  memory.update(theme else panic("the app has run"), (edit value) => value = "dark")
  for group in memory.invalid_groups() {
    // Only the root remembers anything here, so no other group can be invalid.
    _ = memory.rerun(group, (edit pass, _) => _ = app(edit pass))  // draw bo in dark
  }
}
```

Answers are compared by `==`, as inputs are. A read that got none counts, so its group runs when a provider appears above it. Only a group's last run counts. A reader that runs again keeps its values, and isn't listed as updated just for running.

If your `==` has a tolerance, small steps add up. A provider's value counts as changed when it isn't equal to the one before, or to the one that it had at its last change, or at its start if it hasn't changed. Its readers then run, and it's listed as updated. So if gains that differ by at most 1 are equal, providing 0, 1, 2, 3 and 4 runs a reader for 0, 2 and 4. The provider still holds the value that it was last given.

With such a tolerance, **a reader may run early or late** if it ran between two changes, or if its provider started or stopped, since what it read itself isn't stored. One that ran for another reason at 1 runs again at 2, and doesn't if the gain goes back to 0 and then to -1. Without a tolerance, the rules on reading and skipping are exact.

A provider is matched as any unkeyed group of its name is. If it's opened another way in the next pass, it keeps its state and stops providing. It has no input, so its body runs whenever it's called, and it can't be rerun alone.

To give each row a value of its own, **open the provider inside the keyed group,** and not around it. A provider has no key, so sibling providers are matched by their order, and a key only finds its group within one parent. If rows that are each wrapped in a provider are swapped, each is opened in the other's provider. It starts afresh there, and its old values come back for cleanup.

```stet
import ui/positional { Memory, Pass }

fn editor(edit pass: Pass<Text, Text, Int>, turn: Int) {
  began = pass.remember("began", () => turn)
  user = pass.provided("user") else "nobody"
  Console.print("{user} since {pass.get(began)}")
}

fn show(edit memory: Memory<Text, Text, Int>, users: [Text], turn: Int) {
  _ = memory.run((edit pass) => {
    for user in users {
      pass.keyed("row", user, (edit row) => {
        row.provide("user", user, (edit inner) => editor(edit inner, turn))
      })
    }
  })
}

fn main() {
  var memory = Memory<Text, Text, Int>.new()
  show(edit memory, ["ann", "bo"], 1)  // ann since 1, bo since 1
  show(edit memory, ["bo", "ann"], 2)  // bo since 1, ann since 1
}
```

## Hidden tabs
To hold on to a tab that isn't showing, `keep` it. It doesn't run, and keeps its input, its values and all that's inside it, for any number of passes. It takes its place among its siblings and uses up its key, as if it had been opened.

```stet
import ui/positional { Memory }

fn show(edit memory: Memory<Text, Int, Text>, showing: Text, data_version: Int) {
  _ = memory.run((edit pass) => {
    for tab in ["mail", "chat"] {
      if tab != showing and pass.keep("tab", tab) { continue }
      pass.keyed_memo("tab", tab, data_version, (edit _) => Console.print("draw {tab}"))
    }
  })
}

fn main() {
  var memory = Memory<Text, Int, Text>.new()
  show(edit memory, "mail", 1)  // draw mail, draw chat
  show(edit memory, "mail", 2)  // draw mail
  show(edit memory, "chat", 2)  // draw chat
}
```

`keep` answers no if there's no such child. It also does if the child, or anything in it, has been invalidated and hasn't run since, or would read a different provided value. A no changes nothing, so **open the tab after a no, or it vanishes** with its state.

If a tab can fail, catch that around each tab, or the hidden tabs after it vanish too. See Catching a failure.

## Catching a failure
A failure that's caught inside a pass doesn't abandon it. But **a group that's left by a failure loses all that it hadn't reached.** Its later children vanish, and their values come back for cleanup, as do its own that it hadn't yet asked for. Say that a list's keys are 1, 1, 2 and 3, and the `DuplicateKey` is caught outside the list's group. Rows 2 and 3 then lose their drafts. A tab that fails does the same to the hidden tabs after it, which haven't yet been kept.

So catch around each row or tab, inside the loop:

```stet
import ui/positional { Memory, Pass }

type Ui = Pass<Int, Int, Text>

fn row(edit pass: Ui, key: Int) { _ = pass.remember("draft", () => "draft {key}") }

fn rows(edit pass: Ui, keys: [Int]) {
  for key in keys {
    pass.keyed("row", key, (edit inner) => row(edit inner, key)) catch _ {
      Console.print("row {key} failed")
    }
  }
}

fn show(edit memory: Memory<Int, Int, Text>, keys: [Int]) {
  report = memory.run((edit pass) => pass.group("list", (edit list) => rows(edit list, keys)))
  Console.print("{report.cleanup.size} drafts lost")
}

fn main() {
  var memory = Memory<Int, Int, Text>.new()
  show(edit memory, [1, 2, 3])     // 0 drafts lost
  show(edit memory, [1, 1, 2, 3])  // row 1 failed, 0 drafts lost
}
```

A row whose own body fails still loses what it hadn't reached, so have it ask for its values before it does anything that can fail. To lose nothing at all, don't catch the failure in the pass, which is then abandoned.

## Speed
A pass takes time for the calls that it makes and for what it removes, and nothing for what's inside a skipped or kept group, whether or not a provided value has changed. It also copies each older value that it updates. On one machine, with a million rows that each have a value, a row took about 25 ns to skip or keep, 130 ns to run with a new input, and under 1 µs to make, to shuffle, or to invalidate and rerun alone. The peak was about 660 bytes a row. Changing a theme over 1,000 panels of 1,000 rows took under 0.2 ms if one row read it, and about as long as giving each a new input if they all did. test/large.stet measures the times.

Each name that's read is recorded in every group from the reader up to its provider, or to the root if it has none. So starting or ceasing to read one can take time and memory for the reader's depth. A rerun's first read of a name, `Memory.provided`, and a group's starting to provide can each take time for the depth too.

The memory used depends on the most that existed at once. A group gives back its room as it shrinks, and what's kept can be reused by any group. Opening 1,000 folders of 10,000 rows, one at a time, peaked at 11 MB, or 20 MB if the rows read a name.

## What's proved
These promises are proved for Int keys, inputs and values. Unless one says otherwise, the body may make any calls, nested to any depth, and may fail or catch a failure anywhere. The proofs don't rule out a panic. rules.stet defines the promises, proved.stet has that body, and proofs/ has the reasons that they hold.

**Only keyed calls are proved to find their state again.** That an unkeyed `group`, `memo`, `provide` or `remember` finds what it had in the last pass, and doesn't start afresh, is only tested. So where a promise says that a value stays or a group is skipped, it takes for granted that an unkeyed call has found it.

Of every `run`, `rerun` and `clear` that finishes:
- **Cleanup.** `cleanup` has each value that left the memory exactly once, and nothing else. That includes all of a vanished group's values, and a value that's still asked for never leaves. After `clear`, only the root is left, with no values.
- **Children first.** No value in `cleanup` comes before one from a group inside its own, at any depth.
- **Stored calls.** Each group that ran now has exactly the children and slots that it called for, in that order, and the next pass is matched against those. Any other group that's left has those that it had, and the same input. No group or value moves to another group.
- **Invalid groups.** Each invalid group has run or vanished, so nothing was skipped over it. After a rerun, that goes for the rerun group and those inside it. A group stays invalid until it has run or vanished, and no longer. An invalidated group with no input runs or vanishes when its parent next runs.
- **Reads.** Each group that ran would still get the answers that it read, even if it then failed. Any other group that's left would get answers equal to those that it would have got before this pass. So nothing was skipped over an answer that this pass changed. That covers the reads that `provided` recorded, and it's only tested that it records them all.

Of the calls:
- A keyed group or value is matched with the one that had its name and key in the last pass, wherever that was among its siblings, and is only new if there was none. No call is matched with one that had another name or key, or with one that's already been matched.
- `memo` and `keyed_memo` skip their body exactly when the stored input is equal, the group isn't marked as invalid or as holding an invalid one, and nothing in it would read something different. Otherwise they run it once, as `group`, `keyed` and `provide` always do. This is proved for a body that counts its runs.
- `keep` runs nothing. A yes only counts the child as called, and a no counts nothing. Unless it fails, it answers yes exactly when the running group had a child with that name and key, no invalidation is marked on or inside that child, and nothing in it would read something different.
- After a pass that only keeps children of the root, each that's left has all the groups, inputs and values that it had, at any depth, and none of those values is in `cleanup`. For a pass that makes other calls too, that's only tested.
- A provider's body reads its value under its name, and under any other name what's read around it. The value doesn't outlast the body. `Memory.provided` returns what the nearest provider holds, or none if there isn't one or the group has vanished.
- A `run` or `rerun` that fails with `Abandoned` leaves every group, value, invalidation, provided value and read as it was.
- Abandoning a pass returns each value that the pass recorded as new exactly once, and none before one from a group inside its own. It's only tested that the pass records all that it makes, and that the failure carries that list.
- `rerun` refuses exactly the groups that have vanished, or that aren't the root and have no input, and then calls nothing and changes nothing. Otherwise it calls its body once, with the stored input, so that's none only for the root.
- `invalidate` makes its group invalid, and `Memory.update` the value's group, even if `change` fails. If that has no input, it's the nearest around it that has one, or else the root. No other group becomes invalid, but neither the group nor any around it can then be skipped or kept. Neither call undoes an invalidation, or adds or removes a group or a value.
- `invalid_groups` lists only invalid groups, oldest first. Each invalid group is the root or has an input, so `rerun` never refuses one.
- An abandoned pass's message is the same whatever is in its `cleanup`. This is proved with a `DuplicateKey` as the reason.
- When siblings are reordered, those that are picked to stay put were already in the right order. The moves that are reported for the rest are only tested.

## What's checked at run time
`Pass.get` and `Pass.update` check on every call that the slot is the running group's own, and panic if it isn't (tests/privacy.tests).

## What's only tested
Besides examples, long random histories are compared with a plain model (tests/against_model.tests). They have providers, reads and keeps, and bodies and `make`s that fail, caught or not. Only tests check that:
- A report's changes turn the last tree into the new one, with the fewest moves.
- A group is listed as updated once if its input or provided value changed, and otherwise isn't.
- An unkeyed call finds the group or the value that it had. Those with the same name are matched in order, even after a failed `make`.
- A repeated key, whether opened or kept, fails with `DuplicateKey`, and no other does.
- If `==` has a tolerance, a value that drifts runs its readers at each change, and an abandoned pass doesn't move what it's compared with.
- Each call of `provided` counts as a read, even if it gets none.
- A body's failure reaches the code that opened its group, and abandons the pass unless it's caught.
- After a `keep` that answers no, the child can be opened as if that call hadn't been made. A child can be kept again once what was invalidated in it has run.
- A group's stored input is the one that it last ran to its end with, even if the one before was equal.
- Once an invalid group has been rerun, the groups around it can be skipped again.
- Between passes, a provider that nothing has read holds the value that it was last given.
- A slot holds what `make` returned and `update` made of it, and an abandoned pass's failure has each value that it made.
- `invalid_groups` lists all the outermost invalid groups and no others, so that rerunning them all to their end leaves nothing invalid.
- An abandoned pass's message gives its reason. test/uncaught.sh checks what a program in another project logs.
- A rerun touches nothing outside its group.
- The id of something that has vanished, or that an abandoned pass made, never finds anything again. What's proved is just that an id isn't given out again once it has been withdrawn.
- The times above, including that a skip or a keep takes none for what's inside the group (test/large.stet).
- The memory used doesn't grow with what has come and gone (test/memory.stet).
- Cleanup has the order that NOTES.md gives among siblings, and among one group's values, whether or not the pass is abandoned.
