// What the tests in this folder share.
import positional { GroupId, Memory }

// A failure for a body or a `make` to fail with.
pub data Broken {}

pub fn first_child<K: Key + Copy + Owned, I: Equal + Copy + Owned, V: Owned>(
  memory: Memory<K, I, V>,
  group: GroupId,
) -> GroupId {
  memory.children(group)[0].id
}
