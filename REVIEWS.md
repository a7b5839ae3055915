# Reviews

## 2027-01-07, of fac4c19

### Bugs
**1. A reader never runs again if its provided value changes in steps that each compare equal.** This needs an input type whose own `equals` has a tolerance, as a gain or a position might. Stet allows one but advises against it, so the bug is narrow. Nothing in this package ruled it out.

- Input: 11 passes, which provide the gains 0 to 10 to one reader.
  ```stet
  type Gain { x: Int }
  Gain is Equal { fn equals(self, other: Gain) -> Bool { (@x - other.x).abs() <= 1 } }

  var memory = Memory<Int, Gain, Int>.new(), reads = List<Int>()
  for x in 0..=10 {
    _ = memory.run((edit pass) => pass.provide("gain", Gain { x }, (edit rack) => {
      rack.memo("voice", Gain { x: 0 }, (edit voice) => reads.push(voice.provided("gain")?.x else -1))
    }))
  }
  ```
- Right answer: `reads` is `[0, 2, 4, 6, 8, 10]`. By rule 12 in NOTES.md, after any pass a group would still get an answer that's equal to what it read when it last ran. README.md says that answers are compared as inputs are, and a `memo` that's given these gains as its input does run for just those six.
- What it did: `reads` is `[0]`. The voice would now read 10, which isn't equal to its 0. No pass after the first reports a change, and nothing is invalid.

### For the owner to decide
README.md or NOTES.md describes each of these, so none is a bug. I ran each, and each could hurt a user.

1. **A hidden tab is lost if `keep` says no and the body doesn't open it.** Change a hidden tab's draft by `Memory.update`, and run a pass that only keeps the tab: the answer is no, and the edited draft comes back for cleanup. The same happens if the tab read a theme that has changed. The ticket's only no is for a child that isn't there, so a caller who follows it loses state. This is the open question in NOTES.md.
2. **One tab's failure can destroy the hidden tabs after it.** A group opens "mail", and then keeps "chat" and "news". Mail fails before it asks for its draft, and the failure is caught outside that group. The pass finishes with the cleanup `["mail draft", "news draft", "chat draft"]`. The guide's "Hidden tabs" doesn't say to catch around each tab.
3. **An abandoned pass can clean up a parent before its child.** A new group opens a child that remembers "child", and then remembers "parent". If the pass then fails, its cleanup is `["parent", "child"]`. That's "newest first", but rule 2 says children first, and names no exception.
4. **Rows that are each wrapped in a provider lose their state when they're reordered,** since a provider has no key. Swapping two such keyed rows returned both rows' values for cleanup. The guide doesn't say to put the provider inside the keyed group.
5. **What an `update` in a pass overwrites never comes back for cleanup,** and nor does what it wrote if the pass is abandoned. Only a warning in the guide prevents a leak.
6. **A group whose failure was caught isn't tried again** for as long as a `memo` around it is skipped, and `invalid_groups` lists nothing for it.
7. **Each read copies the provided value.** With one item for each row in a provided list, 20,000 readers took 44 ms, and 80,000 took 900 ms.

### Tried, and found right
- Optional keys, inputs, values and provided values that are none; tuple keys; empty and non-ASCII names; a provided NaN and -0.0; and values that can't be copied.
- Abandoned passes with reasons that can and can't be shown, alone and inside another failure. No message gave a value away.
- 6,000 more of the project's random histories, two thirds of them with keeps.
- Times at 50,000 and 400,000 rows, for reversing them, rerunning or abandoning each, starting and ceasing to read, keeps that miss, a provider for each, failing `make`s and updates. None was quadratic.
- Passes nested 100,000 groups deep, and 10,000 providers deep. At 100,000 providers the caller's recursion ran out of stack.

## 2027-01-07, of d9a23a5
A second look at the same code, from callers in projects of their own. The first review's findings aren't repeated.

### Bugs
**1. A group that has lost its rows holds on to memory for them, so browsing a tree can take gigabytes.** It takes many long-lived groups that are each large for a while, as in a file tree or a log viewer.

- Input: 1,000 folders, of which one at a time is open and shows 10,000 rows. Each is opened once.
  ```stet
  var memory = Memory<Int, Bool, Int>.new()
  for showing in 0..1_000 {
    _ = memory.run((edit pass) => {
      for folder in 0..1_000 {
        pass.keyed_memo("folder", folder, folder == showing, (edit inner) => {
          if folder != showing { return }
          for row in 0..10_000 { inner.keyed("row", row, (edit _) => {}) }
        })
      }
    })
  }
  ```
- Right answer: a peak of about 14 MB, however many folders have been opened. A closed folder's rows have vanished, so there are at most about 21,000 groups, even while one folder replaces another, and README.md gives about 660 bytes a row. Nothing says that a vanished row still costs anything. The program does peak at 14 MB if it switches between two folders 1,000 times, or if each open folder wraps its rows in one more `group`.
- What it did: its peak resident memory was 20 MB after 10 folders, 114 MB after 100, and **1,044 MB** after all 1,000, in a release too. With 50,000 rows in a folder it was 4,195 MB, against 63 MB with the rows wrapped. With `remember_keyed` values in place of the 10,000 rows, it was 1,039 MB.

### For the owner to decide
README.md or NOTES.md gives the rule behind each of the first six, and an earlier ticket settled those behind 2, 4 and 6. I ran each, and each could hurt a user.

1. **A memory inside another can return one value twice, and another never.** Remember a `Memory` as a value, and run it inside `Pass.update`, with `remember_keyed("v", turn, …)` for turns 0, 1 and 2. Abandon the outer pass of turn 1 after the inner one has finished. The inner reports return "v0" in turn 1 and again in turn 2, and "v1" never comes back. The guide warns against releasing in `update` and against copying a memory, but doesn't say that nesting does both.
2. **With two memories, one's slot silently changes the other's value.** If each has remembered one value, the second's `get` of the first's slot returns its own value, and its `update` overwrites that and returns true. Their roots' ids are equal too. And `windows.push(memory)` makes a copy with no warning if `memory` is used again, after which `clear` on each returned the same value.
3. **A repeated key that's caught outside its list destroys the later rows' state.** Rows 1, 2 and 3 each have a draft. A pass with the keys 1, 1, 2 and 3 then finishes with the cleanup `["draft 3", "draft 2"]`. This is the first review's second gap, but it needs only one repeated record in the data.
4. **A group that draws a value and then updates it goes on showing the old one.** A `memo` drew 0 and set it to 1. The next two passes skipped it, and nothing was invalid.
5. **Growing a remembered list by `Pass.update` is quadratic,** since each pass copies it. With one push in each, 50,000 passes took 0.3 s, and 200,000 took 11 s.
6. **Leaving out an unkeyed group gives its state to the next of that name.** With a name field and then a password field, dropping the first gave the password field the name's text, and returned the password for cleanup.
7. **One function can't pass on the failures of two passes whose bodies fail differently.** A `main` with a `run` that opens a keyed row, and then a `rerun` that opens nothing, doesn't build: "It can't have two failures from one declaration". The compiler says to catch one, and the guide doesn't mention it.

### Tried, and found right
- An app whose values and reads decide its tree, with reordering, providers that start and stop, hidden tabs and caught failures. After each of 100,000 batches of updates, I reran the invalid groups in a random order, and followed each of the 2,158 abandoned reruns with a whole pass. What was showing always equaled a first pass in a new memory, and as many values came back as were made. This shares nothing with the project's model.
- Values, inputs and provided values of 10 and of 500,000 items. Neither `get`, nor `Memory.update`, `input`, `Memory.provided` or a rerun slows with their size, and 2,000 updates in one pass cost about one copy.
- Times at 50,000 and 400,000 rows, for keys that differ only in their high bits, a new sibling before unkeyed rows, a name and a read of its own for each row, and invalidating every row at once. None was quadratic.
- A body that waits, is canceled and fails, which gets its values back. Values with a `cleanup` of their own, which were dropped once each, child first.
- The demo as another project, and `stet prove deps` from a caller's project.
