# Notes

## What must always hold
1. **Position.** A group that's called at the same position gets the same values back, and never another group's. Keyed siblings keep theirs however they're reordered. In a pass, a group can only read or change its own values.
2. **Cleanup.** Every value comes back for cleanup exactly once, when it's no longer asked for, and a group's children's values come before its own. That goes for the values that an abandoned pass made too.
3. **Skipping and reading.** A group that's opened with an input is skipped exactly when that's unchanged, nothing in it is invalid, and nothing in it would read something different. So after any finished pass or rerun, every group would still get an equal answer to all that it read when it last ran. A skipped group keeps all that it had. If `==` has a tolerance, this rule has a limit: a reader that ran between two of its provider's changes, or whose provider started or stopped, may run early or late. Without one, it's exact.
4. **Keeping.** A kept child loses none of its state: nothing in it comes back for cleanup, and its ids and slots find what they did. A keep answers no if the child, or a group inside it, would read something different, or has been invalidated and hasn't run since. That includes a group with no input, whose invalidation went to one around it. A no changes nothing.
5. **Abandoning.** An abandoned pass or rerun changes nothing, including what's invalid, what's provided, what a provider's next value is compared with, and what each group counts as having read. Its message never gives away one of the values that it carries for cleanup.
6. **Rerunning.** Rerunning a group touches nothing outside it, and a refused rerun changes nothing. The body is told that there's no input only when it's running the root. No group that `invalid_groups` lists is ever refused, so rerunning them all to their end leaves nothing invalid.
7. **Reports.** Applying a report's changes in order turns the last pass's tree into this pass's.
8. **Ids.** The id of something that has vanished, or that an abandoned pass handed out, never finds anything again.
9. **Memory.** The memory used depends on the most that existed at once, and not on how much has come and gone. A group that has shrunk costs about what it would if it had never been large.

## Other rules
- Keeping a key that's already been opened or kept fails with `DuplicateKey`, even if that child is new in this pass, or couldn't have been kept.
- A group whose body failed forgets its input, so it isn't skipped when it's next opened, though it can be kept. The group that caught the failure, or one around that, can still be skipped, and then nothing is tried again. What the group read before it failed counts as read.
- The groups around a rerun aren't running, so they can only catch its failure in a pass that runs them.
- A value whose `make` fails isn't remembered, and `make` is tried again when the call is next made. An unkeyed call still counts toward the order of those after it. A keyed one doesn't use up its key, so it can be tried again in the same pass.
- A value that's changed by `update` is still the same value, and only its last state is returned for cleanup. So between passes, `change` has to release anything that it overwrites.
- `update` inside a pass invalidates nothing, or a group that counts its runs would never be skipped. So what a group drew from a value before it updated it stays until it next runs. This is the only call that needs values that can be copied.
- Only a read's answer counts, and not which provider gave it. If a provider starts or stops and the answer is equal, the reader is skipped, and from then on depends on the provider that's now nearest.
- A provider holds the value that it was last given, even if its body failed and the failure was caught. A value that isn't equal to itself, such as a NaN, counts as changed each time its provider is called, and at no other time. A group whose input and provided value both change in one pass, as when a `memo` becomes a provider, is listed as updated once.
