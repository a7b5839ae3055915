// What a pass remembers, for the proofs, of what each group was provided and what it read.

part of positional

type Visits<I: Equal + Copy + Owned> = SpecMap<GroupId, Visit<I>>

type Visit<I: Equal + Copy + Owned> {
  // The top group has itself here.
  parent: GroupId,
  offer: Offer<I>?,
  // What the providers that ran in this pass offered to the group.
  given: ProofOnly<SpecMap<Text, I>> = proof_only(SpecMap()),
  // What each of its reads returned.
  answers: ProofOnly<SpecMap<Text, I?>> = proof_only(SpecMap()),
}

spec fn first_visits<K: Key + Copy + Owned, I: Equal + Copy + Owned, V: Owned>(
  memory: Memory<K, I, V>,
  top: GroupId,
) -> Visits<I> {
  SpecMap<GroupId, Visit<I>>()
    .with_entry(top, Visit { parent: top, offer: memory.whole_offer(top) })
}

spec fn with_offer<I: Equal + Copy + Owned>(
  given: SpecMap<Text, I>,
  offer: Offer<I>?,
) -> SpecMap<Text, I> {
  if offer is some(made) { given.with_entry(made.name, made.given) } else { given }
}

spec fn Pass.visits_with_child(self, child: GroupId, offer: Offer<I>?) -> Visits<I> {
  outer = @visits.get(@frame.group) else return @visits
  given = proof_only(with_offer(outer.given, offer))
  @visits.with_entry(child, Visit { parent: @frame.group, offer, given })
}

spec fn Pass.visits_with_answer(self, name: Text, answer: I?) -> Visits<I> {
  visit = @visits.get(@frame.group) else return @visits
  answers = proof_only(visit.answers.with_entry(name, answer))
  @visits.with_entry(@frame.group, Visit { ..visit, answers })
}

spec fn Memory.whole_offer(self, id: GroupId) -> Offer<I>? { @groups.get(id.id)?.opening.offer() }

// What a group would read in its visit, in a pass over `top`.
spec fn Memory.answer_in(self, top: GroupId, visit: Visit<I>, name: Text) -> I? {
  if visit.given.get(name) is some(value) { some(value) } else { @answer(top, name) }
}

// Whether each group was given what its parent was and its own offer, and its reads returned that.
spec fn Memory.are_nested(self, top: GroupId, visits: Visits<I>) -> Bool {
  opaque

  visits.has(top) and every id: GroupId {
    if visits.get(id) is some(visit) {
      (if id == top {
        visit.given.is_empty() and identical(visit.offer, @whole_offer(top))
      } else {
        visits.get(visit.parent) is some(above)
          and identical(visit.given, with_offer(above.given, visit.offer))
      })
        and every name: Text {
          if visit.answers.get(name) is some(answer) {
            identical(answer, @answer_in(top, visit, name))
          }
        }
    }
  }
}

// Whether the groups that ran have visits, and a child that was skipped, which `next` isn't yet,
// has no new answer.
spec fn Memory.has_run_changed(
  self,
  top: GroupId,
  visits: Visits<I>,
  runs: Runs<K>,
  next: GroupId?,
) -> Bool {
  (every id: GroupId {
    visits.has(id) == runs.has(id)
      and if visits.get(id) is some(visit) and id != top {
        runs.get(visit.parent) is some(above) and times(above.children, id) > 0
      }
  })
    and every group: GroupId {
      every id: GroupId {
        if runs.get(group) is some(run)
            and times(run.children, id) > 0
            and visits.get(group) is some(visit) {
          runs.has(id) or id == next or @may_skip(top, group, visit, id)
        }
      }
    }
}

spec fn Memory.may_skip(
  self,
  top: GroupId,
  group: GroupId,
  visit: Visit<I>,
  child: GroupId,
) -> Bool {
  opaque

  every name: Text {
    if @depends_on(child, name) {
      is_unchanged(@answer_in(top, visit, name), @answer(group, name))
    }
  }
}

spec fn Visit.has_names(self, names: Set<Text>) -> Bool {
  every name: Text { names.has(name) == @answers.has(name) }
}

spec fn Memory.has_names_of(self, id: GroupId, visit: Visit<I>) -> Bool {
  every name: Text { @has_read(id, name) == visit.answers.has(name) }
}

// Whether a frame, and the scope once `hidden` has been put back, agree with the frame's visit.
spec fn Pass.is_visiting(self, frame: Frame<K>, hidden: Hidden<I>?) -> Bool {
  @visits.get(frame.group) is some(visit) and visit.has_names(frame.reads) and every name: Text {
    identical(@scope.running_after(hidden, name), visit.given.get(name))
  }
}

// Whether the draft has the offer of each group that has closed, unless the memory has it already.
spec fn Memory.will_store_offers(
  self,
  visits: Visits<I>,
  closed: Runs<K>,
  reopened: [Reopened<I>],
  new_groups: [NewGroup<I>],
) -> Bool {
  opaque

  (every entry in reopened {
    visits.get(entry.group) is some(visit) and identical(entry.opening.offer(), visit.offer)
  })
    and every id: GroupId {
      if closed.has(id) {
        visits.get(id) is some(visit)
          and if @groups.turn(id.id) >= 0 {
            new_groups.get(@groups.turn(id.id)) is some(new)
              and identical(new.opening.offer(), visit.offer)
          } else {
            identical(@whole_offer(id), visit.offer) or any entry in reopened { entry.group == id }
          }
      }
    }
}

// The same, for the names that each one read.
spec fn Memory.will_store_reads(
  self,
  visits: Visits<I>,
  closed: Runs<K>,
  reads: [NamesRead],
) -> Bool {
  opaque

  (every entry in reads {
    closed.has(entry.group)
      and visits.get(entry.group) is some(visit)
      and visit.has_names(entry.names)
  })
    and every id: GroupId {
      if closed.has(id) {
        visits.get(id) is some(visit)
          and (@has_names_of(id, visit) or any entry in reads { entry.group == id })
      }
    }
}

spec fn Draft.has_visits(self, memory: Memory<K, I, V>, visits: Visits<I>) -> Bool {
  memory.are_nested(@top, visits)
    and memory.will_store_offers(visits, @runs, @reopened, @new_groups)
    and memory.will_store_reads(visits, @runs, @reads)
}

spec fn Pass.has_visits(self, next: GroupId?) -> Bool {
  @scope.top == @draft.top
    and @scope.fits(@memory, @frame.group)
    and @is_visiting(@frame, none)
    and @draft.has_visits(@memory, @visits)
    and @memory.has_run_changed(@draft.top, @visits, @runs(), next)
}

// Whether the visits are as they were, but that the running group may have read more.
spec fn Pass.keeps_visits(self, before: Pass<K, I, V>) -> Bool {
  every id: GroupId {
    if before.visits.get(id) is some(was) {
      @visits.get(id) is some(visit)
        and identical(visit.offer, was.offer)
        and if id != @frame.group { identical(visit, was) }
    }
  }
}

proof fn Pass.may_skip(self, child: GroupId) {
  require @can_enter(child)
  require @memory.groups.get(child.id) is some(stored)
    and not stored.has_reason_to_run(@scope.changed)
  claim @is_sound()

  prove @memory.has(@frame.group)

  unfold @scope.fits(@memory, @frame.group)
  prove @memory.may_skip(@draft.top, @frame.group, @visits[@frame.group], child)
  prove @memory.has_run_changed(@draft.top, @visits, @runs(), none)
}

proof fn Pass.may_read(self, before: Pass<K, I, V>, name: Text) {
  require before.is_sound(),
    @is_at(before),
    identical(@draft, before.draft),
    @opened == before.opened
  require identical(@frame, Frame { ..before.frame, reads: @frame.reads }),
    @scope.has_found(@memory)
  require every other: Text {
    @frame.reads.has(other) == (other == name or before.frame.reads.has(other))
  }

  require identical(@visits, before.visits_with_answer(name, before.answer(name)))
  claim @is_sound() and @keeps_visits(before)

  unfold before.is_sound()
  prove @is_consistent() and not @draft.runs.has(@frame.group)
  prove @scope.fits(@memory, @frame.group)
  prove @is_visiting(@frame, none)
  prove @memory.are_nested(@draft.top, @visits)
  prove @memory.will_store_offers(@visits, @draft.runs, @draft.reopened, @draft.new_groups)
  prove @memory.will_store_reads(@visits, @draft.runs, @draft.reads)
  prove @memory.has_run_changed(@draft.top, @visits, @runs(), none)
}

proof fn Pass.may_visit(self, before: Pass<K, I, V>, group: GroupId, offer: Offer<I>?) {
  require before.can_enter(group),
    identical(@memory, before.memory),
    identical(@draft, before.draft)
  require @frame.group == group, @frame.reads.is_empty(), @frame.children.calls.is_empty()
  require identical(
    @frame.above,
    before.frame.above.with_entry(before.frame.group, before.frame.run()),
  )
  require identical(@visits, before.visits_with_child(group, offer))
  require @scope.top == before.scope.top,
    @scope.adds_offer(before.scope, offer),
    @scope.fits(@memory, group)
  claim @has_visits(none)

  prove not before.visits.has(group)
  prove every id: GroupId {
    if id != group { identical(@runs().get(id), before.runs().get(id)) }
  }

  prove @is_visiting(@frame, none)
  prove @memory.are_nested(@draft.top, @visits)
  prove @memory.will_store_offers(@visits, @draft.runs, @draft.reopened, @draft.new_groups)
  prove @memory.will_store_reads(@visits, @draft.runs, @draft.reads)
}

// A body that leaves a pass as it should lets the group around it run again.
proof fn Pass.may_resume(
  self,
  opened: Pass<K, I, V>,
  outer: Frame<K>,
  hidden: Hidden<I>?,
  offer: Offer<I>?,
) {
  require opened.can_resume(outer, hidden, offer), @follows(opened)
  claim @can_resume(outer, hidden, offer)

  prove @is_visiting(outer, hidden)
}

// Whether a complete draft has what each group that ran provided and read.
spec fn Draft.has_answers(self, memory: Memory<K, I, V>) -> Bool {
  opaque

  @has_visits(memory, @visits) and memory.has_run_changed(@top, @visits, @runs, none)
}
