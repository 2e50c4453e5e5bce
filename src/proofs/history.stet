// The terms and lemmas that show each move to free at most one place.
part of history

// Whether the offers are in order, and none is made after this date.
spec fn are_made_by(offers: [Offer], date: Date) -> Bool {
  every offer in offers { offer.made <= date and offer.is_in_order() }
}

// The child's offers and moves are their own, and none of the moves frees two places.
spec fn is_sound(child: Child, student: Str, offers: [Offer]) -> Bool {
  every id in child.offers { id < offers.size and offers[id].student == student }
    and every stay in child.stays {
      is_move_by(student, stay.arrival, offers) and is_move_by(student, stay.move, offers)
    }
    and every id: OfferId { child.stays.count(stay => stay.move == id) <= 1 }
}

// No offer is dropped or changes hands, and no acceptance is undone.
spec fn grows(before: [Offer], after: [Offer]) -> Bool {
  before.size <= after.size and every id, offer in before {
    after[id].student == offer.student
      and (offer.outcome != :accepted or after[id].outcome == :accepted)
  }
}

spec fn is_by_date(all: [Record]) -> Bool {
  every later in 0..all.size {
    every earlier in 0..later { all[earlier].date <= all[later].date }
  }
}

proof fn runs_are_in_order(all: [Record], runs: [List<Record>]) {
  require is_by_date(all),
    identical(runs.flat_map(run => run), all),
    every run in runs { run.size > 0 }
  decreases runs.size
  claim every at in 1..runs.size { runs[at - 1][0].date <= runs[at][0].date }

  if runs.size < 2 { return }
  rest = runs[1..].flat_map(run => run)
  runs_are_in_order(rest, runs[1..])
}
