type Few = Int where 0 <= it <= 2
type Request { is_left: Bool, key: Few? }

fn Request.name(self) -> Str {
  if @is_left { "left" } else { "right" }
}

fn ask(edit matcher: Matcher<Int, Int>, request: Request) -> Int? {
  if request.key is some(key) {
    matcher.match_keyed(request.name(), key)
  } else {
    matcher.match_unkeyed(request.name())
  }
}

fn answers(call: Call<Int, Int>, request: Request) -> Bool {
  call.name == request.name() and call.key == request.key.map(key => Int(key))
}

test "each call gets the earliest one like it that's left" (passes: List<List<Request>>) {
  var calls = List<Call<Int, Int>>(), next_id = 0
  for requests in passes {
    var matcher = Matcher.new(calls), left = copy calls, expected = List<Call<Int, Int>>()
    for request in requests {
      if request.key is not none and expected.any(call => answers(call, request)) {
        expect ask(edit matcher, request) fails DuplicateKey { .. }
      } else if left.find_where(call => answers(call, request)) is some(position) {
        expect ask(edit matcher, request) == left[position].id
        expected.push(left.remove(position))
      } else {
        expect ask(edit matcher, request) is none
        call = Call { name: request.name(), key: request.key.map(key => Int(key)), id: next_id }
        next_id += 1
        matcher.add(call)
        expected.push(call)
      }
    }

    if matcher.finish() is some(arrangement) { expect arrangement.apply(edit calls) == left }

    expect calls == expected
  }
}

test "calls that repeat in order need no index and no rearranging" {
  calls: List<Call<Int, Int>> = [
    Call { name: "a", key: none, id: 1 },
    Call { name: "b", key: 7, id: 2 },
  ]
  var matcher = Matcher.new(calls)
  expect matcher.match_unkeyed("a") == 1 and matcher.match_keyed("b", 7) == 2
  expect matcher.unmatched is none
  expect matcher.finish() is none
}

test "a call that isn't wanted is left to be matched, and needs no index if it's the next" {
  calls = List.filled_by(3, id => Call<Int, Int> { name: "a", key: id, id })
  var matcher = Matcher.new(calls)
  expect matcher.match_keyed_if("a", 0, id => id != 0) is none and matcher.match_keyed("a", 0) == 0
  expect matcher.unmatched is none
  expect matcher.match_keyed_if("a", 0, _ => false) fails DuplicateKey { name: "a", key: 0 }
  expect matcher.match_keyed_if("b", 2, _ => true) is none
  expect matcher.match_keyed_if("a", 2, id => id != 2) is none
  expect matcher.match_keyed_if("a", 2, id => id == 2) == 2
}

test "a new key isn't used up until its call is added" {
  var matcher = Matcher<Int, Int>.new([])
  expect matcher.match_keyed("a", 7) is none
  expect matcher.match_keyed("a", 7) is none
  matcher.add(Call { name: "a", key: 7, id: 1 })
  expect matcher.match_keyed("a", 7) fails DuplicateKey { name: "a", key: 7 }
}

test "a match that's taken back is replaced, and isn't matched again" {
  var calls = List.filled_by(3, id => Call<Int, Int> { name: "a", key: none, id })
  var matcher = Matcher.new(calls)
  for id in 0..3 {
    expect matcher.match_unkeyed("a") == id
    if id == 2 { continue }
    matcher.take_back()
    matcher.add(Call { name: "a", key: none, id: id + 10 })
  }

  expect matcher.match_unkeyed("a") is none
  arrangement = try matcher.finish()
  expect arrangement.apply(edit calls).map(call => call.id) == [0, 1]
  expect calls.map(call => call.id) == [10, 11, 2]
}
