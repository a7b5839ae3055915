# Notes

## Open questions
- **What is a call's position?** Stet can't tell a function where it was called from. So each group and value has a name, and its position is its parent, its name, and either its key or how many unkeyed siblings of that name came before it.
- **What if two siblings have the same name and key?** The second call fails with `DuplicateKey`. Matching them by order would let them swap state without anyone noticing.
- **Who cleans up the values that an abandoned pass made?** The memory never holds them, so the failure carries them back to the caller.
- **Should an `update` in a pass invalidate its group?** It doesn't, or a group that counts its runs would never be skipped. So what a group drew from a value before it updated it stays until it next runs.
- **Should a memory refuse another's ids, and refuse to be copied?** It does neither. Another memory's slot can find an unrelated value, and a memory and its copy each return the same values for cleanup. Telling memories apart needs a tag from the caller, or a port. A `unique` memory couldn't be kept for undo.
- **Should an `update` in a pass be able to replace something that needs cleanup?** It can't safely: if the pass is then abandoned, the old one is released twice and the new one never. Callers are told to use `remember_keyed`, and nothing enforces that. The alternative is a `Pass.replace` that returns whichever one loses for cleanup.

## What must always hold
1. A group that's called at the same position gets the same values back, and never another group's. Keyed siblings keep theirs however they're reordered.
2. Every value comes back for cleanup exactly once, when it's no longer asked for, and a group's children's values come before its own.
3. A group is skipped exactly when its input is unchanged and nothing in it is invalid. A skipped group keeps all that it had.
4. An abandoned pass changes nothing.
5. Rerunning a group touches nothing outside it.
6. Applying a report's changes in order turns the last pass's tree into this pass's.
7. The id of something that has vanished never finds anything again.
8. In a pass, a group can only read or change its own values.
9. A rerun's body is told that there's no input only when it's running the root, and a refused rerun changes nothing.
10. No group that `invalid_groups` lists is ever refused, so rerunning them all to their end leaves nothing invalid.
11. The message of an abandoned pass never gives away one of the values that it carries for cleanup.

## Other rules
- A failure that's caught inside a pass doesn't abandon it. Each group that the failure left keeps what it had reached, loses the rest, and forgets its input, so it isn't skipped when it's next called. The group that caught the failure, or one around that, can still be skipped, and then nothing is tried again.
- If a rerun is abandoned, its group stays invalid. The groups around it can only catch the failure in a pass that runs them.
- A value that's changed by `update` is still the same value, and only its last state is returned for cleanup. So between passes, `change` has to release anything that it overwrites. In a pass it mustn't release or acquire anything, since an abandoned pass drops its changes to older values.
- `update` inside a pass invalidates nothing, and needs values that can be copied. No other call does.
- A value whose `make` fails isn't remembered, and `make` is tried again when the call is next made. An unkeyed call still counts toward the order of those after it. A keyed one doesn't use up its key, so it can be tried again in the same pass.
- Among a vanished group's own values, and among its children, the last to be called is cleaned up first. An abandoned pass's values come newest first.
- A group never moves to another parent. It vanishes, and a new one appears.
- The ids that an abandoned pass handed out never find anything. An id is only for the memory that made it, and may find something unrelated in another.
