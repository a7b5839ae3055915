// Stores items under ids that are never reused. It can say which ids the next items will get, so a
// pass can hand out ids while it only reads the arena.

// An index is reused once its item is removed, but a serial number never is.
pub type Id { index: Size, pub readonly serial: Size }

Id is Equal

type Cell<T: Owned> { serial: Size, item: T? }

pub type Arena<T: Owned> { cells: List<Cell<T>>, vacant: List<Size>, next_serial: Size }
  claim every cell in @cells { cell.serial < @next_serial }
  claim every index in @vacant { index < @cells.size and @cells[index].item is none }
  claim every j in 0..@vacant.size {
    every i in 0..j { @vacant[i] != @vacant[j] }
  }
  claim every pub method except [get] {
    every id: Id {
      if (old self).is_spent(id) { @is_spent(id) }
    }
  }

pub fn Arena.new() -> Arena<T> { Arena { cells: [], vacant: [], next_serial: 0 } }

pub fn Arena.get(self, id: Id) -> edit T? {
  edit cell = try @cells.get(id.index)
  if cell.serial == id.serial { try cell.item } else { none }
}

// Returns the id that `add` will give after `earlier` other items have been added, provided that
// nothing is removed in the meantime.
pub fn Arena.future_id(self, earlier: Size) -> Id {
  claim every id: Id { (@turn(id) == earlier) == (id == result) }

  index = if earlier < @vacant.size {
    @vacant[@vacant.size - 1 - earlier]
  } else {
    @cells.size + earlier - @vacant.size
  }

  Id { index, serial: @next_serial + earlier }
}

// The inverse of `future_id`. Returns none for an id from the past.
pub fn Arena.future_position(self, id: Id) -> Size? { Size.of(id.serial - @next_serial) }

// How many other items `add` will be given before it returns this id, or -1 if it never will.
pub spec fn Arena.turn(self, id: Id) -> Int {
  earlier = id.serial - @next_serial
  if earlier < 0 { return -1 }
  index = @vacant.get(@vacant.size - 1 - earlier) else (@cells.size + earlier - @vacant.size)
  if id.index == index { earlier } else { -1 }
}

// Whether an id finds nothing, and can't be given to a later item.
pub spec fn Arena.is_spent(self, id: Id) -> Bool { @get(id) is none and id.serial < @next_serial }

// Gives up the next `count` future ids, so that whoever kept one can't find a later item with it.
pub fn Arena.retire_future_ids(edit self, count: Size) {
  claim every id: Id { identical(@get(id), (old self).get(id)) }
  claim every id: Id {
    if 0 <= (old self).turn(id) < count { @is_spent(id) }
  }

  @next_serial += count
}

pub fn Arena.add(edit self, take item: T) -> Id {
  claim identical(@get(result), some(old item)) and (old self).get(result) is none
  claim every other: Id {
    other == result or identical(@get(other), (old self).get(other))
  }

  // A serial number says how old an item is.
  claim every other: Id {
    if (old self).get(other) is not none { other.serial < result.serial }
  }

  // Each promised id comes true in its turn.
  claim result == (old self).future_id(0)
  claim every id: Id { @turn(id) == max((old self).turn(id) - 1, -1) }
  claim every later: Size {
    // Past this, `future_id` panics because the numbers have run out.
    if max(@next_serial, @cells.size) + later < 1 << 56 {
      @future_id(later) == (old self).future_id(later + 1)
    }
  }

  id = @future_id(0)
  cell = Cell { serial: id.serial, item: some(item) }
  if @vacant.pop() is some(index) { @cells[index] = cell } else { @cells.push(cell) }
  @next_serial += 1
  id
}

pub fn Arena.remove(edit self, id: Id) -> T? {
  claim identical(result, (old self).get(id)) and @get(id) is none
  claim if result is not none { @is_spent(id) }
  claim every other: Id { other == id or identical(@get(other), (old self).get(other)) }

  edit cell = try @cells.get(id.index)
  if cell.serial != id.serial { return none }
  item = try cell.item.take()
  @vacant.push(id.index)
  item
}
