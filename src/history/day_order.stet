// Records have no time of day, so a child's are taken in the order that makes sense of them. That
// order never depends on where they were read.
part of history

// A child's day goes through these turns in order. An ending is a refusal or an expiry.
type Turn =
  | ending_of_older_offer
  | request
  | offer
  | acceptance
  | other_ending
  | withdrawal
  | cancellation

// A record that has yet to be taken. A repeat is always taken after the record that it repeats.
data Pending { record: read Record, turn: Turn, is_repeat: Bool = false }

// Splits the records into runs that are about one child on one day.
fn split_into_days(all: [Record]) -> List<[Record]> {
  proved require is_by_date(all)
  claim every day in result {
    day.size > 0 and every record in day {
      record.date == day[0].date and record.student == day[0].student
    }
  }

  claim every at in 1..result.size { result[at - 1][0].date <= result[at][0].date }

  days = all.chunks_by(record => (record.date, record.student[..]))
  proof runs_are_in_order(all, days)
  days
}

// Puts one child's records for one day in order, as far as that's known at the start of the day,
// and marks the repeats. `next_of` does the rest.
fn Tracer.line_up(self, child: Child, day: [Record]) -> List<Pending> {
  from day
  claim every it in result { day.has(it.record) }

  var pending = day.map(record => Pending { record, turn: @turn_of(child, record) })
  pending.sort_by(it => (Int(it.turn), tie_break(it.record)))
  for at in 1..pending.size {
    pending[at].is_repeat = repeats(pending[at].record, pending[at - 1].record)
  }

  pending
}

fn Tracer.turn_of(self, child: Child, record: Record) -> Turn {
  match record.event {
    :refusal | :expiry if @offer_out(child, record) is not none => :ending_of_older_offer
    :request(_) => :request
    :offer(_) => :offer
    :acceptance(_) => :acceptance
    :refusal | :expiry => :other_ending
    :withdrawal => :withdrawal
    :cancellation => :cancellation
  }
}

// Within a turn, records go by their cells, which puts each repeat beside its original. A refusal
// comes before an expiry.
fn tie_break(record: Record) -> (GradeId, Bool, Int, Str) {
  blank = Int.max_value()
  detail = match record.event {
    :offer(expires) => expires.map(date => Int(date.day_number())) else blank
    :acceptance(from) => from.map(grade => Int(grade)) else blank
    :request(rank) => -Int(rank else 0)  // The lowest rank comes last, and so stands.
    :refusal | :expiry | :withdrawal | :cancellation => blank
  }

  (record.grade, record.event == :expiry, detail, record.family else "")
}

// Both records are about one child on one day. Only these kinds could count twice: a second ending
// finds no offer out, and a second request or cancellation changes nothing.
fn repeats(record: Record, earlier: Record) -> Bool {
  record.event is :offer(_) | :acceptance(_) | :withdrawal
    and record.event == earlier.event
    and record.grade == earlier.grade
}

// Returns the position of the record to take next, given where the last one was taken from. In two
// of the turns, that depends on what the day's earlier records have done.
fn Child.next_of(self, pending: [Pending], last: Size) -> Size {
  turn = pending[0].turn

  // An acceptance's repeats follow it at once, so that no other move waits for them.
  if turn == :acceptance and pending.get(last)?.is_repeat == true { return last }

  in_turn = pending[..pending.partition_point(it => it.turn == turn)]
  match turn {
    :acceptance if in_turn.size > 1 => @next_acceptance(in_turn)
    :withdrawal => @next_withdrawal(in_turn)
    else => 0
  }
}

// A move out of a place waits for a move into it. If the moves go round in a loop, it starts from a
// place that the child holds.
fn Child.next_acceptance(self, moves: [Pending]) -> Size {
  ahead = Set.of(moves.map(it => it.record.grade))
  moves.find_where(it => not (it.record.event is :acceptance(some(from)) and ahead.has(from)))
    else moves.find_where(it => it.record.event is :acceptance(some(from)) and @holds(from))
    else 0
}

// Withdrawals start with the place that the child has had longest. One that no record has shown yet
// was theirs from the start.
fn Child.next_withdrawal(self, withdrawals: [Pending]) -> Size {
  withdrawals.find_min_by(
    it => @stays.find_last_where(stay => stay.grade == it.record.grade) else -1
  ) else panic("there's a record")
}
