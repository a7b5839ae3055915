type Few = Int where 0 <= it <= 4
type Step = add(Few) | retire(Few) | remove(u8)

test "future ids come true, and each id finds its own item or nothing" (steps: List<Step>) {
  var arena = Arena<Int>.new(), model = List<(Id, Int?)>()
  for step in steps {
    match step {
      :add(count) => {
        promised = List.filled_by(count, earlier => arena.future_id(earlier))
        for earlier, id in promised { expect arena.future_position(id) == earlier }
        for id in promised {
          expect arena.add(model.size) == id
          model.push((id, model.size))
        }
      }

      :retire(count) => {
        for earlier in 0..count { model.push((arena.future_id(earlier), none)) }
        arena.retire_future_ids(count)
      }

      :remove(choice) => {
        if model.is_empty() { continue }
        edit entry = model[Int(choice) % model.size]
        expect arena.remove(entry.0) == entry.1.take()
      }
    }

    for (id, item) in model {
      expect arena.get(id) == item and arena.future_position(id) is none
    }
  }
}

test "a removed item's memory is reused" {
  var arena = Arena<Int>.new()
  for number in 0..100 { expect arena.remove(arena.add(number)) == number }
  expect arena.cells.size == 1
}
