// The terms and lemmas that show each move to be carried out once, on its day.
part of ledger

spec fn is_carried_out(id: OfferId, statuses: [Status], history: History) -> Bool {
  statuses.get(id) == Status.over and history.offers.get(id)?.outcome == Outcome.accepted
}

spec fn is_index(frees: Map<OfferId, LeavingId>, leavings: [Leaving]) -> Bool {
  every id, leaving in leavings {
    if leaving.move is some(move) { frees.get(move) == id }
  }
}

// Whether this is a move that has to be carried out today.
spec fn Ledger.is_due(self, id: OfferId) -> Bool {
  @history.offers[id].outcome == :accepted and @history.offers[id].ended == @today
}

// Whether this leaving has yet to be carried out, and its move, if it has one, has been.
spec fn Ledger.may_leave(self, id: LeavingId) -> Bool {
  @is_gone.get(id) == false
    and id < @history.leavings.size
    and if @history.leavings[id].move is some(move) {
      @statuses.get(move) == Status.over
    } else {
      true
    }
}

// Whether these are different moves, and none has been carried out.
spec fn Ledger.may_swap(self, moves: [OfferId]) -> Bool {
  every at, id in moves {
    id < @statuses.size
      and @is_move(id)
      and @statuses[id] != :over
      and every earlier in 0..at { moves[earlier] != id }
  }
}

// No offer has gone back to how it was, and no move that's due has been left holding its place.
spec fn Ledger.has_moved_on(self, before: [Status]) -> Bool {
  before.size == @statuses.size and every id, was in before {
    (was != :over or @statuses[id] == :over)
      and (was == :not_made or @statuses[id] != :not_made)
      and (was is :holding(_) or not @is_due(id) or @statuses[id] is not :holding(_))
  }
}

spec fn is_dated(entry: Entry, date: Date, history: History) -> Bool {
  match entry {
    :answer(id) => id < history.offers.size and history.offers[id].ended == date
    else => true
  }
}

spec fn is_by_date(entries: [(Date, Entry)]) -> Bool {
  every later in 0..entries.size {
    every earlier in 0..later {
      entries[earlier].0.day_number() <= entries[later].0.day_number()
    }
  }
}

// Each offer and each acceptance is listed on its day.
spec fn has_every_offer(entries: [(Date, Entry)], history: History) -> Bool {
  every id, offer in history.offers {
    entries.has((offer.made, :offer(id)))
      and (offer.outcome != :accepted or entries.has((offer.ended, :answer(id))))
  }
}

// Whether this date comes before all but the first `done` of the days.
spec fn is_past(date: Date, days: [List<(Date, Entry)>], done: Int) -> Bool {
  not (0 <= done < days.size
    and days[done].size > 0
    and days[done][0].0.day_number() <= date.day_number())
}

proof fn days_are_in_order(entries: [(Date, Entry)]) {
  require is_by_date(entries)
  decreases entries.size

  spec days = entries.chunks_by(entry => entry.0)
  claim every entry in entries {
    any day in days { day.has(entry) }
  }

  claim every day in days {
    day.size > 0 and every entry in day { entry.0 == day[0].0 and entries.has(entry) }
  }

  claim every later in 0..days.size {
    every earlier in 0..later {
      days[earlier][0].0.day_number() < days[later][0].0.day_number()
    }
  }

  if entries.size == 0 { return }
  rest = entries[days[0].size..]
  days_are_in_order(rest)
  prove identical(days[1..], rest.chunks_by(entry => entry.0))
  if rest.size == 0 { return }
  prove rest[0].0 != entries[0].0
  time.epoch_day_round_trip(entries[0].0)
  time.epoch_day_round_trip(rest[0].0)
  prove every entry in rest { entries[0].0.day_number() < entry.0.day_number() }
}

// Nothing falls between one day and the next, so whatever a day leaves in the past was on its list.
proof fn day_has_what_is_due(
  history: History,
  entries: [(Date, Entry)],
  days: [List<(Date, Entry)>],
  at: Int,
) {
  require is_by_date(entries), has_every_offer(entries, history)
  require identical(days, entries.chunks_by(entry => entry.0)), 0 <= at < days.size

  spec todays = days[at].map(entry => entry.1)
  claim every id, offer in history.offers {
    if is_past(offer.made, days, at + 1) and not is_past(offer.made, days, at) {
      todays.has(:offer(id))
    }
  }

  claim every id, offer in history.offers {
    if offer.outcome == :accepted
        and is_past(offer.ended, days, at + 1)
        and not is_past(offer.ended, days, at) {
      todays.has(:answer(id))
    }
  } by {
    prove days[at].has((offer.ended, :answer(id)))
  }

  days_are_in_order(entries)
}
