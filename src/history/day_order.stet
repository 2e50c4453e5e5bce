// Records have no time of day, so a child's are taken in the order that makes sense of them.
part of history

// Splits the records into runs that are about one child on one day.
fn split_into_days(all: [Record]) -> List<[Record]> {
  proved require is_by_date(all)
  claim every day in result {
    day.size > 0 and every record in day {
      record.date == day[0].date and record.student == day[0].student
    }
  }

  claim every at in 1..result.size { result[at - 1][0].date <= result[at][0].date }

  days = all.chunks_by(record => (record.date, record.student[..]))
  proof runs_are_in_order(all, days)
  days
}

// Puts a child's records for one day in an order that doesn't depend on where they were read.
fn tie_break(record: Record) -> (Int, Int, Int, Str) {
  (kind, detail) = match record.event {
    :refusal => (0, 0)
    :expiry => (1, 0)
    :offer(expires) => (2, expires.map(date => Int(date.day_number())) else Int.max_value())
    :acceptance(from) => (3, from.map(grade => Int(grade)) else Int.max_value())
    :withdrawal => (4, 0)
    :request(rank) => (5, -Int(rank else 0))  // The lowest rank comes last, and so stands.
    :cancellation => (6, 0)
  }

  (record.grade, kind, detail, record.family else "")
}

// Records have no time of day, so a child's are taken in the order that makes sense of them.
fn Tracer.turn(self, child: Child, record: Record) -> Int {
  match record.event {
    :refusal | :expiry if @offer_out(child, record) is not none => 0
    :request(_) => 1
    :offer(_) => 2
    :acceptance(_) => 3
    :refusal | :expiry => 4
    :withdrawal => 5
    :cancellation => 6
  }
}

// Returns the position of the record to take next. A move out of a place waits for a move into it
// on the same day. If the moves go round in a loop, it starts from a place that the child holds.
// Withdrawals start with the place that the child has had longest.
fn Child.next_of(self, pending: [Record]) -> Size {
  if pending[0].event == :withdrawal {
    withdrawals = pending[..pending.partition_point(it => it.event == :withdrawal)]
    return withdrawals.find_min_by(
      it => @stays.find_last_where(stay => stay.grade == it.grade) else -1
    ) else panic("there's a record")
  }

  moves = pending[..pending.find_where(it => it.event is not :acceptance(_)) else pending.size]
  if moves.size < 2 { return 0 }

  ahead = Set.of(moves.map(move => move.grade))
  moves.find_where(move => not (move.event is :acceptance(some(from)) and ahead.has(from)))
    else moves.find_where(move => move.event is :acceptance(some(from)) and @holds(from))
    else 0
}

// Both records are about one child on one day. `tie_break` puts such records side by side.
fn repeats_acceptance(record: Record, first: Record) -> Bool {
  first.event is :acceptance(_) and record.event == first.event and record.grade == first.grade
}
