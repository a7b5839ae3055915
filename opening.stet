// What a group was opened with, which is an input, a value to provide, or neither.

part of positional

type Opening<I: Equal + Copy + Owned> =
  // `memo` and `keyed_memo` give an input, and `group` and `keyed` give none. These are one case so
  // that a rerun can lend its body the optional, and needn't copy the input.
  | ordinary(I?)
  | provider(Offer<I>)

// A group that has no input is never skipped.
fn Opening.input(self) -> read I? {
  :ordinary(input) = self else return none
  try input
}

fn Opening.offer(self) -> read Offer<I>? {
  if self is :provider(offer) { offer } else { none }
}

fn Opening.is_plain(self) -> Bool { self is :ordinary(none) }

// What's left of it if the group's body fails. The input is lost, or the next pass would skip the
// group as if it had succeeded. An offer stays, since the groups that it reached may have read it.
fn Opening.after_failure(take self) -> Opening<I> {
  if self is :provider(_) { self } else { :ordinary(none) }
}

// Whether a group that was last opened with `last` is to be listed as updated.
fn Opening.updates(self, last: Opening<I>) -> Bool {
  match (last, self) {
    (:ordinary(was), :ordinary(input)) => was != input
    (:provider(_), :provider(offer)) => offer.is_change()
    else => true
  }
}
