// Chooses the fewest siblings to move, since a move is often costly for whoever applies it.

// Given the old positions of some siblings in their new order, says which can stay where they are.
// That's a longest increasing subsequence, which this finds in O(n log n) time.
pub fn stationary(positions: [Size]) -> List<Bool> {
  // Those that stay are already in the right order.
  claim result.size == positions.size
  claim every j in 0..positions.size {
    every i in 0..j {
      if result[i] and result[j] { positions[i] < positions[j] }
    }
  }

  // ends[n] is where the increasing run of n + 1 items with the lowest last position ends.
  var ends = List<Size>(), predecessors = List<Size?>()
  for at, position in positions {
    invariant predecessors.size == at and every end in ends { end < at }
    invariant every j in 0..at {
      if predecessors[j] is some(i) { i < j and positions[i] < positions[j] }
    }

    length = ends.partition_point(end => positions[end] < position)
    predecessors.push(if length > 0 { ends[length - 1] } else { none })
    if length == ends.size { ends.push(at) } else { ends[length] = at }
  }

  var stays = List.filled(positions.size, false), next = ends.last()
  while next is some(at) {
    invariant if next is some(i) {
      i < positions.size and every j in 0..stays.size {
        if stays[j] { i < j and positions[i] < positions[j] }
      }
    }

    stays[at] = true
    next = predecessors[at]
  }

  stays
}
