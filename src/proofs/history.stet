// The terms and lemmas that show each move to free at most one place.
part of history

// Whether the offers are in order, and none is made after this date.
spec fn are_made_by(offers: [Offer], date: Date) -> Bool {
  every offer in offers { offer.made <= date and offer.is_in_order() }
}

// The child's offers and moves are their own, and none of the moves frees two places.
spec fn is_sound(child: Child, student: Str, offers: [Offer]) -> Bool {
  every id in child.offers { id < offers.size and offers[id].student == student }
    and every stay in child.stays {
      is_move_by(student, stay.arrival, offers) and is_move_by(student, stay.move, offers)
    }
    and every id: OfferId { child.stays.count(stay => stay.move == id) <= 1 }
}

// No offer is dropped or changes hands, and no acceptance is undone.
spec fn grows(before: [Offer], after: [Offer]) -> Bool {
  before.size <= after.size and every id, offer in before {
    after[id].student == offer.student
      and (offer.outcome != :accepted or after[id].outcome == :accepted)
  }
}

spec fn is_by_date(all: [Record]) -> Bool {
  every later in 0..all.size {
    every earlier in 0..later { all[earlier].date <= all[later].date }
  }
}

proof fn runs_are_in_order(all: [Record], runs: [List<Record>]) {
  require is_by_date(all),
    identical(runs.flat_map(run => run), all),
    every run in runs { run.size > 0 }
  decreases runs.size
  claim every at in 1..runs.size { runs[at - 1][0].date <= runs[at][0].date }

  if runs.size < 2 { return }
  rest = runs[1..].flat_map(run => run)
  runs_are_in_order(rest, runs[1..])
}

// Each new id is the old one's position among those that are kept.
spec fn is_numbering(new_ids: [OfferId?], kept: [OfferId]) -> Bool {
  every id, it in new_ids {
    if it is some(at) { kept.get(at) == id }
  }
}

spec fn is_new_id(before: OfferId?, after: OfferId?, new_ids: [OfferId?]) -> Bool {
  if before is some(id) {
    id < new_ids.size and after is not none and new_ids[id] == after
  } else {
    after is none
  }
}

spec fn is_renumbered(before: Child, after: Child, new_ids: [OfferId?]) -> Bool {
  every id in after.offers {
    any was in before.offers { is_new_id(was, id, new_ids) }
  }
    and after.stays.size == before.stays.size
    and every at, stay in after.stays {
      is_new_id(before.stays[at].arrival, stay.arrival, new_ids)
        and is_new_id(before.stays[at].move, stay.move, new_ids)
    }
}

proof fn renumbering_is_sound(
  before: Child,
  after: Child,
  student: Str,
  old_offers: [Offer],
  offers: [Offer],
  new_ids: [OfferId?],
  kept: [OfferId],
) {
  require is_sound(before, student, old_offers), is_renumbered(before, after, new_ids)
  require is_numbering(new_ids, kept), offers.size == kept.size
  require every at, id in kept { old_offers.get(id) == offers[at] }
  claim is_sound(after, student, offers)

  prove every id: OfferId { after.stays.count(stay => stay.move == id) <= 1 } by {
    moves_stay_apart(before.stays, after.stays, new_ids, kept, id)
  }
}

proof fn moves_stay_apart(
  before: [Stay],
  after: [Stay],
  new_ids: [OfferId?],
  kept: [OfferId],
  id: OfferId,
) {
  require is_numbering(new_ids, kept), after.size == before.size
  require every at, stay in after { is_new_id(before[at].move, stay.move, new_ids) }
  decreases after.size
  claim after.count(stay => stay.move == id)
    <= if kept.get(id) is some(was) { before.count(stay => stay.move == was) } else { 0 }

  if after.size > 0 { moves_stay_apart(before[1..], after[1..], new_ids, kept, id) }
}
