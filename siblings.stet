// Matches the calls that a group makes in this pass against those that it made in the last one.
//
// Most passes repeat the last one's calls in order, and those are matched with one comparison each
// and no allocation. The first call that differs builds an index of the last pass's calls.

import ./positional { DuplicateKey }
import ./room

// One call: where it was made, and the id of the group or the value that it stands for.
pub data Call<K: Key + Copy + Owned, Id: Plain> { name: Text, key: K?, id: Id }

// A call that repeats the one at this position in the last pass, or a new call.
pub type Step<K: Key + Copy + Owned, Id: Plain> = matched(Size) | added(Call<K, Id>)

// A new list of calls, which has the last pass's first `prefix` calls and then the steps.
pub data Arrangement<K: Key + Copy + Owned, Id: Plain> { prefix: Size, steps: List<Step<K, Id>> }

// The positions of the last pass's calls that haven't been matched yet.
type Unmatched<K: Key + Copy + Owned> {
  // A key that has been used in this pass has none.
  keyed: Map<(Text, K), Size?>,
  // Each list is in reverse, so that its earliest position is popped first.
  unkeyed: Map<Text, List<Size>>,
}

pub type Matcher<K: Key + Copy + Owned, Id: Plain> {
  pub readonly previous: [Call<K, Id>],
  prefix: Size = 0,
  steps: List<Step<K, Id>> = [],
  unmatched: Box<Unmatched<K>>? = none,
  // The calls that have been made so far in this pass.
  pub readonly calls: ProofOnly<List<Call<K, Id>>> = proof_only([]),
}
  claim @prefix <= @previous.size
  claim arranges(@previous, @prefix, @steps, @calls)
  // The prefix can't grow once there's a step after it.
  claim @steps.is_empty() or @unmatched is not none or @prefix == @previous.size
  claim if @unmatched is some(index) { index.value.describes(@previous) }
  // No call is matched twice: it's in the prefix, or in one step, or waiting in the index.
  claim every step in @steps {
    if step is :matched(at) { @unmatched is not none and @prefix <= at < @previous.size }
  }
  claim every j in 0..@steps.size {
    every i in 0..j {
      not (@steps[i] is :matched(a) and @steps[j] is :matched(b) and a == b)
    }
  }
  claim if @unmatched is some(index) { index.value.leaves_out(@prefix, @steps) }

pub fn Matcher.new(previous: [Call<K, Id>]) -> Matcher<K, Id> { Matcher { previous } }

// Matches the earliest unkeyed call with this name that's left. If there's none, the caller makes
// an id and passes it to `add`.
pub fn Matcher.match_unkeyed(edit self, name: Str) -> Id? {
  claim if result is some(id) {
    any call in @previous { call.name == name and call.key is none and call.id == id }
  }

  claim @calls == old @calls + if result is some(id) { [Call { name, key: none, id }] } else { [] }

  claim if result is some(id) { (old self).is_unused(id) }

  if @unmatched is none {
    next = try @previous.get(@prefix)
    if next.name == name and next.key is none {
      @prefix += 1
      @calls = proof_only(@calls + [next])
      return next.id
    }
  }

  edit positions = try built(edit @unmatched, @previous, @prefix).unkeyed.get(name)
  position = try positions.pop()
  @steps.push(:matched(position))
  @calls = proof_only(@calls + [@previous[position]])
  @previous[position].id
}

// Matches the call with this name and key. If there's none, the caller makes an id and passes it to
// `add`.
pub fn Matcher.match_keyed(edit self, name: Str, key: K) -> Id? fails DuplicateKey<K> {
  claim if succeeds and result is none {
    every call in @previous { call.name != name or call.key != key }
  }

  @match_keyed_if(name, key, _ => true)
}

// The same, but a call whose id isn't wanted is left to be matched later.
pub fn Matcher.match_keyed_if(edit self, name: Str, key: K, is_wanted: pure fn(Id) -> Bool) -> Id?
    fails DuplicateKey<K> {
  // Wherever the call was in the last pass, it's found, and no other is.
  claim if succeeds and result is some(id) {
    is_wanted(id)
      and any call in @previous { call.name == name and call.key == key and call.id == id }
  }

  claim if succeeds and result is none {
    (every call in @previous { call.name != name or call.key != key }) or any call in @previous {
      call.name == name and call.key == key and not is_wanted(call.id)
    }
  }

  claim if succeeds and result is some(id) {
    @calls == old @calls + [Call { name, key, id }]
  } else {
    @calls == old @calls
  }

  claim if succeeds and result is some(id) { (old self).is_unused(id) }

  if @unmatched is none and @previous.get(@prefix) is some(next) {
    if next.name == name and next.key is some(next_key) and next_key == key {
      if not is_wanted(next.id) { return none }
      @prefix += 1
      @calls = proof_only(@calls + [next])
      return next.id
    }
  }

  edit waiting = try built(edit @unmatched, @previous, @prefix).keyed.get((name, key))
  position = waiting else fail DuplicateKey { name, key }
  if not is_wanted(@previous[position].id) { return none }
  waiting = none
  @steps.push(:matched(position))
  @calls = proof_only(@calls + [@previous[position]])
  @previous[position].id
}

// Takes back the last match, so that the caller can `add` a call in its place. The old call is
// dropped, and can't be matched again.
pub fn Matcher.take_back(edit self) {
  claim @calls.size + 1 == old @calls.size and @calls.is_prefix_of(old @calls)

  _ = built(edit @unmatched, @previous, @prefix)
  if @steps.pop() is none { @prefix -= 1 }
  @calls = proof_only(@calls[..@calls.size - 1])
}

// Records a call that had no match.
pub fn Matcher.add(edit self, take call: Call<K, Id>) {
  require @unmatched is not none or @prefix == @previous.size
  claim @calls == old @calls + [call]

  @calls = proof_only(@calls + [call])
  if call.key is some(key) {
    built(edit @unmatched, @previous, @prefix).keyed[(call.name, key)] = none
  }

  @steps.push(:added(call))
}

// Returns none if the calls were exactly the last pass's.
pub fn Matcher.finish(take self) -> Arrangement<K, Id>? {
  claim if result is some(found) { found.turns(@previous, @calls) } else { @calls == @previous }

  if @prefix == @previous.size and @steps.is_empty() { return none }
  Arrangement { prefix: @prefix, steps: take @steps }
}

// Returns the index, which is built the first time that it's needed.
fn built<K: Key + Copy + Owned, Id: Plain>(
  edit index: Box<Unmatched<K>>?,
  calls: [Call<K, Id>],
  prefix: Size,
) -> edit Unmatched<K> {
  if index is none { index = Box.of(unmatched_after(calls, prefix)) }
  edit unmatched = index else panic("the index was just built")
  unmatched.value
}

fn unmatched_after<K: Key + Copy + Owned, Id: Plain>(
  calls: [Call<K, Id>],
  prefix: Size,
) -> Unmatched<K> {
  claim result.describes(calls) and result.starts_from(prefix)

  var unmatched = Unmatched<K> { keyed: Map(), unkeyed: Map() }
  for position, call in reverse calls {
    invariant unmatched.points_into(calls) and unmatched.starts_from(max(prefix, position))
    invariant every at in position..calls.size {
      if calls[at].key is some(key) { unmatched.keyed.has((calls[at].name, key)) }
    }

    if call.key is some(key) {
      unmatched.keyed[(call.name, key)] = if position < prefix { none } else { position }
    } else if position >= prefix {
      unmatched.unkeyed.get_or_insert(call.name, []).push(position)
    }
  }

  unmatched
}

// Returns the old position of each call after the prefix that was matched, in their new order.
pub fn Arrangement.matched_positions(self) -> List<Size> {
  @steps.filter_map(step => if step is :matched(position) { position } else { none })
}

// Turns the last pass's calls into this one's, and returns those that weren't repeated, in their
// old order.
pub fn Arrangement.apply(take self, edit calls: List<Call<K, Id>>) -> List<Call<K, Id>> {
  claim @turns(old calls, calls)

  // No call is lost or repeated.
  claim every id: Id {
    times(calls, id) + times(result, id) == times(old calls, id) + @adds(id)
  }

  claim every id: Id { times(result, id) <= times(old calls, id) }

  spec previous = calls
  Arrangement { prefix, steps } = take self
  spec all = steps
  last_size = calls.size
  var rest = calls.split_off(prefix).map(call => some(call))

  for at, step in take steps {
    invariant every i, left in rest {
      if left is some(call) { call == previous[prefix + i] }
    }

    invariant every id: Id {
      times(calls, id) + times_left(rest, id) == times(previous, id) + times_added(all[..at], id)
    }

    invariant every id: Id { times_left(rest, id) <= times(previous, id) }

    calls.push(match take step {
      :matched(position) => rest[position - prefix].take() else panic("a call is matched only once")
      :added(call) => call
    })
  }

  room.trim(edit calls, last_size)

  spec unmatched = rest
  var dropped = List<Call<K, Id>>()
  for at, left in take rest {
    invariant every id: Id { times(dropped, id) == times_left(unmatched[..at], id) }

    if take left is some(call) { dropped.push(call) }
  }

  dropped
}

// How many of the calls have this id.
pub spec fn times<K: Key + Copy + Owned, Id: Plain>(calls: [Call<K, Id>], id: Id) -> Int {
  calls.count(call => call.id == id)
}

spec fn times_left<K: Key + Copy + Owned, Id: Plain>(calls: [Call<K, Id>?], id: Id) -> Int {
  calls.count(left => left is some(call) and call.id == id)
}

spec fn times_added<K: Key + Copy + Owned, Id: Plain>(steps: [Step<K, Id>], id: Id) -> Int {
  steps.count(step => step is :added(call) and call.id == id)
}

pub spec fn Matcher.adds(self, id: Id) -> Int { times_added(@steps, id) }

// Whether no call so far has this id, provided that ids aren't shared.
pub spec fn Matcher.is_unused(self, id: Id) -> Bool {
  if times(@previous, id) <= 1 and @adds(id) == 0 { times(@calls, id) == 0 }
}

pub spec fn Arrangement.adds(self, id: Id) -> Int { times_added(@steps, id) }

pub spec fn Arrangement.turns(self, previous: [Call<K, Id>], calls: [Call<K, Id>]) -> Bool {
  arranges(previous, @prefix, @steps, calls)
}

// Whether `calls` has the first `prefix` of `previous`, and then a call for each step.
spec fn arranges<K: Key + Copy + Owned, Id: Plain>(
  previous: [Call<K, Id>],
  prefix: Size,
  steps: [Step<K, Id>],
  calls: [Call<K, Id>],
) -> Bool {
  prefix <= previous.size
    and calls.size == prefix + steps.size
    and (every at in 0..prefix { calls[at] == previous[at] })
    and every at in prefix..calls.size {
      match steps[at - prefix] {
        :matched(position) => position < previous.size and calls[at] == previous[position]
        :added(call) => calls[at] == call
      }
    }
}

// Whether the index has every key that the calls have, and points only at the right calls.
spec fn Unmatched.describes<K, Id: Plain>(self, calls: [Call<K, Id>]) -> Bool {
  @points_into(calls) and every call in calls {
    if call.key is some(key) { @keyed.has((call.name, key)) }
  }
}

spec fn Unmatched.points_into<K, Id: Plain>(self, calls: [Call<K, Id>]) -> Bool {
  (every label, position in @keyed {
    if position is some(at) {
      at < calls.size and calls[at].name == label.0 and calls[at].key == label.1
    }
  })
    and every name, positions in @unkeyed {
      every at in positions {
        at < calls.size and calls[at].name == name and calls[at].key is none
      }
    }
}

// Whether no position is below `lowest`, and each list of them is in reverse order.
spec fn Unmatched.starts_from(self, lowest: Int) -> Bool {
  (every _, position in @keyed {
    if position is some(at) { at >= lowest }
  })
    and every _, positions in @unkeyed {
      every j in 0..positions.size {
        positions[j] >= lowest and every i in 0..j { positions[i] > positions[j] }
      }
    }
}

spec fn Unmatched.leaves_out<K, Id: Plain>(self, prefix: Size, steps: [Step<K, Id>]) -> Bool {
  @starts_from(prefix) and every step in steps {
    if step is :matched(at) {
      (every _, position in @keyed { position != at })
        and every _, positions in @unkeyed { not positions.has(at) }
    }
  }
}
