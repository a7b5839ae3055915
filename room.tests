test "a set has what was added and not removed" (steps: List<(Bool, u8)>) {
  var snug = SnugSet<Int>.new(), plain = Set<Int>()
  for item in 0..each(0, 1, 20) { expect snug.add(item) == plain.add(item) }
  for (is_added, item) in steps + List.filled_by(32, item => (false, u8(item))) {
    if is_added {
      expect snug.add(item % 32) == plain.add(item % 32)
    } else {
      expect snug.remove(item % 32) == plain.swap_remove(item % 32)
    }

    var items = List<Int>()
    snug.append_to(edit items)
    expect items.sorted() == plain.keys().sorted() and snug.is_empty() == plain.is_empty()
    expect snug.has(item % 32) == is_added
  }
}

test "a map has what was added and not removed" (steps: List<(Bool, u8)>) {
  var snug = SnugMap<Int>.new(), plain = Map<Text, Int>()
  for at in 0..20 {
    expect snug.get_or_insert("{at}", at) == plain.get_or_insert("{at}", at)
  }

  for (is_added, number) in steps + List.filled_by(32, at => (false, u8(at))) {
    name = "{number % 32}"
    if is_added {
      snug.get_or_insert(name, 0) += 1
      plain.get_or_insert(name, 0) += 1
    } else {
      snug.remove(name)
      plain.swap_remove(name)
    }

    expect snug.entries == plain and snug.get(name) == plain.get(name)
    expect snug.has(name) == is_added
  }
}

// A swing is a number of removals, and then a number of additions.
test "giving back room takes no longer than the removals did" (start: u8, swings: List<(u8, u8)>) {
  var peak = Peak {}, size = Int(start), room = size, removed = 0, moved = 0
  for (down, up) in swings {
    for _ in 0..min(Int(down), size) {
      size -= 1
      removed += 1
      if peak.falls_to(size) {
        moved += size
        room = size
      }

      expect moved <= removed and room <= max(2 * size, few)
    }

    size += up
    room = max(room, size)
  }
}
