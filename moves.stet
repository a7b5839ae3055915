// Chooses the fewest siblings to move, since a move is often costly for whoever applies it.

// Given the old positions of some siblings in their new order, says which can stay where they are.
// That's a longest increasing subsequence, which this finds in O(n log n) time.
pub fn stationary(positions: [Size]) -> List<Bool> {
  // ends[n] is where the increasing run of n + 1 items with the lowest last position ends.
  var ends = List<Size>(), predecessors = List<Size?>()
  for at, position in positions {
    length = ends.partition_point(end => positions[end] < position)
    predecessors.push(if length > 0 { ends[length - 1] } else { none })
    if length == ends.size { ends.push(at) } else { ends[length] = at }
  }

  var stays = List.filled(positions.size, false), next = ends.last()
  while next is some(at) {
    stays[at] = true
    next = predecessors[at]
  }

  stays
}
