expect stationary([]) == []
expect stationary([0, 1, 2]) == [true, true, true]
expect stationary([3, 0, 1, 2]) == [false, true, true, true]
expect stationary([1, 2, 3, 0]) == [true, true, true, false]

fn longest_increasing(positions: [Size]) -> Int {
  var longest_to = List<Int>()
  for at, position in positions {
    var best = 0
    for earlier in 0..at {
      if positions[earlier] < position { best = max(best, longest_to[earlier]) }
    }

    longest_to.push(best + 1)
  }

  longest_to.max() else 0
}

test "those that stay are in order, and no more could" (numbers: List<u8>) {
  positions: List<Size> = numbers.map(number => number)
  var staying = List<Size>()
  for at, stays in stationary(positions) {
    if stays { staying.push(positions[at]) }
  }

  for at in 1..staying.size { expect staying[at - 1] < staying[at] }
  expect staying.size == longest_increasing(positions)
}
