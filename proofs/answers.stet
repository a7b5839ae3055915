// Why every group would still get the answers that it read, once a pass has finished.

part of positional

// Whether each group that's left has the offer that it had.
spec fn Memory.keeps_offers(self, before: Memory<K, I, V>) -> Bool {
  every id: GroupId {
    if @has(id) { identical(@whole_offer(id), before.whole_offer(id)) }
  }
}

// Whether each group that ran has its visit's offer, and each other has the one that it had.
spec fn Memory.stores_offers(self, before: Memory<K, I, V>, visits: Visits<I>) -> Bool {
  every id: GroupId {
    if @has(id) and visits.get(id) is some(visit) {
      identical(@whole_offer(id), visit.offer)
    } else if @has(id) and before.has(id) {
      identical(@whole_offer(id), before.whole_offer(id))
    }
  }
}

// The same, for the names that each one read.
spec fn Memory.stores_reads(self, before: Memory<K, I, V>, visits: Visits<I>) -> Bool {
  every id: GroupId {
    every name: Text {
      if @has(id) {
        @has_read(id, name)
          == if visits.get(id) is some(visit) {
            visit.answers.has(name)
          } else {
            before.has_read(id, name)
          }
      }
    }
  }
}

// Whether this is the memory that a draft leads to.
spec fn Memory.has_applied(self, before: Memory<K, I, V>, draft: Draft<K, I, V>) -> Bool {
  opaque

  draft.fits(before)
    and before.is_valid()
    and @is_tree()
    and @stores_calls(before)
    and identical(@last_pass.runs, draft.runs)
    and @stores_offers(before, draft.visits)
}

// Nothing changes for the top group, or for those around it.
proof fn Memory.keeps_outer_answer(
  self,
  before: Memory<K, I, V>,
  draft: Draft<K, I, V>,
  id: GroupId,
  name: Text,
) {
  require @has_applied(before, draft), @has(id), before.has(id), birth(id) <= birth(draft.top)
  decreases birth(id)
  claim identical(@answer(id, name), before.answer(id, name))

  prove identical(@whole_offer(id), before.whole_offer(id))

  if before.parent(id) is some(parent) { @keeps_outer_answer(before, draft, parent, name) }
}

// A group that ran is now provided what it was in its visit.
proof fn Memory.has_visit_answer(
  self,
  before: Memory<K, I, V>,
  draft: Draft<K, I, V>,
  id: GroupId,
  name: Text,
) {
  require @has_applied(before, draft), draft.visits.has(id)
  decreases birth(id)
  claim identical(@answer(id, name), before.answer_in(draft.top, draft.visits[id], name))

  unfold draft.fits(before)
  unfold before.are_nested(draft.top, draft.visits)
  parent = draft.visits[id].parent
  prove @has(id) and identical(@whole_offer(id), draft.visits[id].offer)
  if id == draft.top {
    @keeps_outer_answer(before, draft, id, name)
  } else {
    prove times(@children(parent), id) > 0
    @has_visit_answer(before, draft, parent, name)
  }
}

// A group that didn't run is inside one that was skipped, or outside the pass.
proof fn Memory.keeps_answer(
  self,
  before: Memory<K, I, V>,
  draft: Draft<K, I, V>,
  id: GroupId,
  name: Text,
) {
  require @has_applied(before, draft),
    @has(id),
    not draft.visits.has(id),
    before.depends_on(id, name)
  decreases birth(id)
  claim is_unchanged(@answer(id, name), before.answer(id, name))

  prove @parent(id) == before.parent(id) and identical(@whole_offer(id), before.whole_offer(id))

  if before.offer(id, name) is none and before.parent(id) is some(parent) {
    if draft.visits.get(parent) is some(visit) {
      prove times(@children(parent), id) > 0

      // Its parent ran and called it, so it was skipped.
      prove before.may_skip(draft.top, parent, visit, id)
      @has_visit_answer(before, draft, parent, name)
    } else {
      prove before.is_read_linked(id, name) and before.lists(parent, name, id)
      @keeps_answer(before, draft, parent, name)
    }
  }
}

proof fn Memory.ends_with_answers(self, before: Memory<K, I, V>, draft: Draft<K, I, V>) {
  require @has_applied(before, draft), @stores_reads(before, draft.visits)
  require identical(@last_pass.visits, draft.visits)
  claim @keeps_answers(before)

  prove draft.has_answers(before) and identical(@last_pass.runs, draft.runs)

  prove every id: GroupId {
    every name: Text {
      if draft.visits.get(id) is some(visit) {
        identical(@answer(id, name), before.answer_in(draft.top, visit, name))
      }
    }
  } by {
    @has_visit_answer(before, draft, id, name)
  }

  prove every id: GroupId {
    every name: Text {
      if @has(id) and not draft.visits.has(id) and before.has_read(id, name) {
        is_unchanged(@answer(id, name), before.answer(id, name))
      }
    }
  } by {
    @keeps_answer(before, draft, id, name)
  }
}

// Whether the groups that are left have the offers and reads that they had, or the new ones'
// offers.
spec fn Memory.has_new_offers(self, before: Memory<K, I, V>, draft: Draft<K, I, V>) -> Bool {
  @keeps_own_reads(before) and every id: GroupId {
    if @has(id) {
      identical(
        @whole_offer(id),
        if draft.new_groups.get(before.groups.turn(id.id)) is some(new) {
          new.opening.offer()
        } else {
          before.whole_offer(id)
        },
      )
    }
  }
}

// Whether each group has the offer from one of its entries, or has no entry and is as it was.
spec fn Memory.has_offers_from(self, before: Memory<K, I, V>, reopened: [Reopened<I>]) -> Bool {
  every id: GroupId {
    if (every entry in reopened { entry.group != id }) {
      identical(@whole_offer(id), before.whole_offer(id))
    } else {
      any entry in reopened {
        entry.group == id and identical(@whole_offer(id), entry.opening.offer())
      }
    }
  }
}

// The same, for reads.
spec fn Memory.has_reads_from(self, before: Memory<K, I, V>, reads: [NamesRead]) -> Bool {
  every id: GroupId {
    every name: Text {
      if (every entry in reads { entry.group != id }) {
        @has_read(id, name) == before.has_read(id, name)
      } else {
        any entry in reads {
          entry.group == id and @has_read(id, name) == entry.names.has(name)
        }
      }
    }
  }
}

// `revised` is this memory before the draft's openings and reads were stored.
proof fn Memory.stores_visits(
  self,
  revised: Memory<K, I, V>,
  before: Memory<K, I, V>,
  draft: Draft<K, I, V>,
) {
  require draft.fits(before), revised.has_new_offers(before, draft)
  require @has_offers_from(revised, draft.reopened), @has_reads_from(revised, draft.reads)
  require every id: GroupId { @has(id) == revised.has(id) }
  claim @stores_offers(before, draft.visits) and @stores_reads(before, draft.visits)

  prove draft.has_answers(before)

  unfold draft.has_answers(before)
}
