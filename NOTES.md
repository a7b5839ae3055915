# Notes

## What must always hold
1. A group that's called at the same position gets the same values back, and never another group's. Keyed siblings keep theirs however they're reordered.
2. Every value comes back for cleanup exactly once, when it's no longer asked for, and a group's children's values come before its own. That goes for the values that an abandoned pass made too.
3. A group that's opened with an input is skipped exactly when that's unchanged, nothing in it is invalid, and nothing in it would read something different. A skipped group keeps all that it had.
4. An abandoned pass or rerun changes nothing, including what's provided, what a provider's next value is compared with, and what each group counts as having read.
5. Rerunning a group touches nothing outside it.
6. Applying a report's changes in order turns the last pass's tree into this pass's.
7. The id of something that has vanished never finds anything again.
8. In a pass, a group can only read or change its own values.
9. A rerun's body is told that there's no input only when it's running the root, and a refused rerun changes nothing.
10. No group that `invalid_groups` lists is ever refused, so rerunning them all to their end leaves nothing invalid.
11. The message of an abandoned pass never gives away one of the values that it carries for cleanup.
12. After any finished pass or rerun, every group would still get an equal answer to all that it read when it last ran. If `==` has a tolerance, this and rule 3 have a limit: a reader that ran between two of its provider's changes, or whose provider started or stopped, may run early or late. Without one, they're exact.
13. Keeping a child loses none of its state: nothing in it comes back for cleanup, and its ids and slots find what they did.
14. A keep that answers no changes nothing.
15. Keeping a child answers no if it, or a group inside it, would read something different, or has been invalidated and hasn't run since. That includes a group with no input, whose invalidation went to one around it.
16. The memory used depends on the most that existed at once, and not on how much has come and gone. A group that has shrunk costs about what it would if it had never been large.

## Other rules
- A call's position is its parent, its name, and either its key or how many unkeyed siblings of that name came before it. It has a name because Stet can't tell a function where it was called from.
- The second of two siblings with the same name and key fails with `DuplicateKey`. Matching them by order would let them swap state without anyone noticing.
- Keeping a key that's already been opened or kept fails with `DuplicateKey`, even if that child is new in this pass, or couldn't have been kept.
- A child whose body failed can be kept. It still has no input, so it runs when it's next opened.
- The values that an abandoned pass made come back in its failure, since the memory never holds them.
- Invalidating a group with no input invalidates the nearest group around it that has one, or else the root. Only those can be rerun alone.
- A failure that's caught inside a pass doesn't abandon it. Each group that the failure left keeps what it had reached, loses the rest, and forgets its input, so it isn't skipped when it's next called. The group that caught the failure, or one around that, can still be skipped, and then nothing is tried again. What a group read before it failed counts as read.
- If a rerun is abandoned, its group stays invalid. The groups around it can only catch the failure in a pass that runs them.
- A value that's changed by `update` is still the same value, and only its last state is returned for cleanup. So between passes, `change` has to release anything that it overwrites. In a pass it mustn't release or acquire anything, since an abandoned pass drops its changes to older values.
- `update` inside a pass invalidates nothing, or a group that counts its runs would never be skipped. So what a group drew from a value before it updated it stays until it next runs.
- `update` inside a pass needs values that can be copied. No other call does.
- There's no `Pass.replace`. A value that needs cleanup is replaced by giving `remember_keyed` a new key.
- A value whose `make` fails isn't remembered, and `make` is tried again when the call is next made. An unkeyed call still counts toward the order of those after it. A keyed one doesn't use up its key, so it can be tried again in the same pass.
- Among a vanished group's own values, and among its children, the last to be called is cleaned up first. An abandoned pass's values come in the same order, going by the calls that it made.
- A group never moves to another parent. It vanishes, and a new one appears.
- The ids that an abandoned pass handed out never find anything.
- A provider's value counts as changed when it isn't equal to the one before, or to the one that it had at its last change, or at its start if it hasn't changed. Its readers then run, and it's listed as updated.
- A provider holds the value that it was last given, even if that equals the one before, or its body failed and the failure was caught.
- Only a read's answer counts, and not which provider gave it. If a provider starts or stops and the answer is equal, the reader is skipped, and from then on depends on the provider that's now nearest.
- A provided value that isn't equal to itself, such as a NaN, counts as changed each time its provider is called, and at no other time.
- A group whose input and provided value both change in one pass, as when a `memo` becomes a provider, is listed as updated once.
