# Reviews

## 2027-01-07, of fac4c19

### Bugs
**1. A reader never runs again if its provided value changes in steps that each compare equal.** This needs an input type whose own `equals` has a tolerance, as a gain or a position might. Stet allows one but advises against it, so the bug is narrow. Nothing in this package ruled it out.

- Input: 11 passes, which provide the gains 0 to 10 to one reader.
  ```stet
  type Gain { x: Int }
  Gain is Equal { fn equals(self, other: Gain) -> Bool { (@x - other.x).abs() <= 1 } }

  var memory = Memory<Int, Gain, Int>.new(), reads = List<Int>()
  for x in 0..=10 {
    _ = memory.run((edit pass) => pass.provide("gain", Gain { x }, (edit rack) => {
      rack.memo("voice", Gain { x: 0 }, (edit voice) => reads.push(voice.provided("gain")?.x else -1))
    }))
  }
  ```
- Right answer: `reads` is `[0, 2, 4, 6, 8, 10]`. By rule 12 in NOTES.md, after any pass a group would still get an answer that's equal to what it read when it last ran. README.md says that answers are compared as inputs are, and a `memo` that's given these gains as its input does run for just those six.
- What it did: `reads` is `[0]`. The voice would now read 10, which isn't equal to its 0. No pass after the first reports a change, and nothing is invalid.

### For the owner to decide
README.md or NOTES.md describes each of these, so none is a bug. I ran each, and each could hurt a user.

1. **A hidden tab is lost if `keep` says no and the body doesn't open it.** Change a hidden tab's draft by `Memory.update`, and run a pass that only keeps the tab: the answer is no, and the edited draft comes back for cleanup. The same happens if the tab read a theme that has changed. The ticket's only no is for a child that isn't there, so a caller who follows it loses state. This is the open question in NOTES.md.
2. **One tab's failure can destroy the hidden tabs after it.** A group opens "mail", and then keeps "chat" and "news". Mail fails before it asks for its draft, and the failure is caught outside that group. The pass finishes with the cleanup `["mail draft", "news draft", "chat draft"]`. The guide's "Hidden tabs" doesn't say to catch around each tab.
3. **An abandoned pass can clean up a parent before its child.** A new group opens a child that remembers "child", and then remembers "parent". If the pass then fails, its cleanup is `["parent", "child"]`. That's "newest first", but rule 2 says children first, and names no exception.
4. **Rows that are each wrapped in a provider lose their state when they're reordered,** since a provider has no key. Swapping two such keyed rows returned both rows' values for cleanup. The guide doesn't say to put the provider inside the keyed group.
5. **What an `update` in a pass overwrites never comes back for cleanup,** and nor does what it wrote if the pass is abandoned. Only a warning in the guide prevents a leak.
6. **A group whose failure was caught isn't tried again** for as long as a `memo` around it is skipped, and `invalid_groups` lists nothing for it.
7. **Each read copies the provided value.** With one item for each row in a provided list, 20,000 readers took 44 ms, and 80,000 took 900 ms.

### Tried, and found right
- Optional keys, inputs, values and provided values that are none; tuple keys; empty and non-ASCII names; a provided NaN and -0.0; and values that can't be copied.
- Abandoned passes with reasons that can and can't be shown, alone and inside another failure. No message gave a value away.
- 6,000 more of the project's random histories, two thirds of them with keeps.
- Times at 50,000 and 400,000 rows, for reversing them, rerunning or abandoning each, starting and ceasing to read, keeps that miss, a provider for each, failing `make`s and updates. None was quadratic.
- Passes nested 100,000 groups deep, and 10,000 providers deep. At 100,000 providers the caller's recursion ran out of stack.
