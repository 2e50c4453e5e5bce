// A plain version of the matching of records, written from NOTES.md. It follows one child through
// the calendar, and calls none of the program's code, so it can say what the report has to hold.
import ./chains { Outcome }
import ./history { Release }
import ./jumble { Ask, Child, Grade, Row }

pub data Offer {
  grade: Grade,
  made: Int,
  deadline: Int?,
  outcome: Outcome = :unanswered,
  ended: Int,
}

// The time for which the child had one place. `came_by` and `left_for` are positions in `offers`.
pub data Seat {
  grade: Grade,
  came_by: Size? = none,
  named: Grade? = none,  // the old place, if the acceptance gave one
  left_for: Size? = none,
  left: Int? = none,
  has_withdrawn: Bool = false,
}

pub data Life {
  child: Child,
  offers: List<Offer> = [],
  seats: List<Seat> = [],  // oldest first
  contradictions: Int = 0,
  newest: Map<Grade, Offer> = Map(),  // each grade's latest offer, as it was made
  owed: Set<Grade> = Set(),  // where an offer before that one still has no expiry on record
  unfiled: Set<Grade> = Set(),  // where that one reached its deadline with none
}

pub fn lives(rows: [Row], release: Release, as_of: Int) -> List<Life> {
  Child.all.map(child => {
    var life = Life { child }
    for day in 1..=as_of {
      life.expire(day)
      life.live(rows.filter(row => row.child == child and row.date() == day), release)
      life.expire(day)
    }

    for edit offer in life.offers {
      if offer.outcome == :unanswered { offer.ended = as_of }
    }

    life
  })
}

fn Life.expire(edit self, day: Int) {
  for edit offer in @offers {
    if offer.outcome == :unanswered and offer.deadline == day {
      offer.outcome = :expired
      offer.ended = day
      @unfiled.add(offer.grade)
    }
  }
}

fn Life.live(edit self, take rows: List<Row>, release: Release) {
  // Where the rules leave the order open, it goes by the grade and then by the other cells.
  rows.sort_by(
    row => (
      Int(row.grade),
      match row.event {
        :refusal => 0
        :offer(some(days)) => days
        else => row.from().map(grade => Int(grade)) else 99
      },
    )
  )

  refusals = rows.filter(row => row.event is :refusal | :expiry)
  of_new_offers = refusals.filter(row => @answerable(row) is none)
  @take_endings(refusals.filter(it => @answerable(it) is not none))
  for row in rows {
    if row.event is :offer(lasts) { @receive(row, lasts.map(days => row.date() + days)) }
  }

  var moves = List<Row>()
  for row in rows.filter(it => it.event is :acceptance(_) | :move(_)) {
    is_repeat = moves.any(it => it.grade == row.grade and it.from() == row.from())
    if is_repeat { @contradictions += 1 } else { moves.push(row) }
  }

  while not moves.is_empty() {
    first = moves.find_where(move => moves.all(other => move.from() != other.grade))
      else moves.find_where(move => move.from() is some(from) and @holds(from))
      else 0
    @accept(moves.remove(first), release)
  }

  @take_endings(of_new_offers)

  withdrawals = rows.filter(row => row.event == :withdrawal)
  ages =
    withdrawals.map(row => (@seats.find_last_where(seat => seat.grade == row.grade) else -1, row))
  for (_, row) in ages.sorted_by(it => it.0) { @withdraw(row) }
}

fn Life.holds(self, grade: Grade) -> Bool {
  @seats.any(seat => seat.grade == grade and seat.left is none)
}

fn Life.answerable(self, row: Row) -> Size? {
  at = try @offers.find_last_where(offer => offer.grade == row.grade)
  expires_today = @offers[at].outcome == :expired and @offers[at].ended == row.date()
  if @offers[at].outcome == :unanswered or expires_today { at } else { none }
}

fn Life.receive(edit self, row: Row, deadline: Int?) {
  here = @offers.filter(offer => offer.grade == row.grade)
  is_repeat =
    deadline == row.date() and here.any(it => (it.made, it.deadline) == (row.date(), deadline))
  if is_repeat or here.any(offer => offer.outcome == :unanswered) {
    @contradictions += 1
  } else {
    offer = Offer { grade: row.grade, made: row.date(), deadline, ended: row.date() }
    @offers.push(offer)
    @newest[row.grade] = offer
    if @unfiled.swap_remove(row.grade) and here.last()?.outcome == Outcome.expired {
      @owed.add(row.grade)
    }

    @expire(row.date())
  }
}

// A day's expiries from one grade are all the same offer's.
fn Life.take_endings(edit self, rows: [Row]) {
  owed = copy @owed
  for row in rows {
    if row.event == :expiry {
      _ = @owed.swap_remove(row.grade)
      if owed.has(row.grade) and @newest[row.grade].is_too_new_to_expire(row.date()) { continue }
      _ = @unfiled.swap_remove(row.grade)
    }

    @turn_down(row)
  }
}

fn Offer.is_too_new_to_expire(self, day: Int) -> Bool {
  day == @made or (@deadline is some(deadline) and day < deadline)
}

fn Life.turn_down(edit self, row: Row) {
  if @answerable(row) is some(at) {
    @offers[at].outcome = if row.event == :refusal { :declined } else { :expired }
    @offers[at].ended = row.date()
  } else if @offers.last_where(offer => offer.grade == row.grade)?.outcome != Outcome.expired {
    @contradictions += 1
  }
}

// A place that the records haven't shown the child taking was theirs from the start.
fn Life.seat_in(edit self, grade: Grade) -> Size {
  if not @seats.any(seat => seat.grade == grade) { @seats.insert(0, Seat { grade }) }
  @seats.find_last_where(seat => seat.grade == grade) else panic("there's one now")
}

fn Life.accept(edit self, row: Row, release: Release) {
  if @holds(row.grade) {
    @contradictions += 1
    return
  }

  if @answerable(row) is none { @receive(row, none) }
  move = @answerable(row) else panic("there's an offer now")
  @offers[move].outcome = :accepted
  @offers[move].ended = row.date()

  var named = row.from().map(grade => @seat_in(grade))
  if named is some(at) {
    @untie_if_backed_out(at)
    seat = copy @seats[at]
    is_second_choice = @seats.any(it => it.left is none and it.named == row.from())
    if seat.left_for is not none or (seat.left is some(day) and @out_on(day, move) is none) {
      named = none
      if not is_second_choice { @contradictions += 1 }
    }
  }

  freed = named else @seats.find_where(it => {
    it.left_for is none
      and it.grade != row.grade
      and it.left is some(day)
      and @out_on(day, move) is not none
  })

  @seats.push(Seat { grade: row.grade, came_by: move, named: row.from() })
  at = freed else return
  @seats[at].left_for = move
  if copy @seats[at].left is some(day) {
    @accept_as_of(day, move)
  } else if release == :on_acceptance {
    @seats[at].left = row.date()
  }
}

// The offer that was out on that day, if it's this one or was kept up by renewals until this one.
fn Life.out_on(self, day: Int, last: Size) -> Size? {
  offer = @offers[last]
  if offer.made <= day { return last }
  before = try @offers[..last].find_last_where(it => it.grade == offer.grade)
  if @offers[before].outcome != :expired or offer.made > @offers[before].ended + 1 { return none }
  @out_on(day, before)
}

// The child accepted the offer that was out on that day, so its renewals were never made.
fn Life.accept_as_of(edit self, day: Int, move: Size) {
  first = @out_on(day, move) else panic("an offer was out")
  @offers[first].outcome = :accepted
  @offers[first].ended = day
  for edit seat in @seats {
    if seat.came_by == move { seat.came_by = first }
    if seat.left_for == move { seat.left_for = first }
  }

  for at in reverse first + 1..@offers.size {
    if @offers[at].grade != @offers[first].grade { continue }
    @offers.remove(at)
    for edit seat in @seats {
      if seat.came_by is some(later) and later > at { seat.came_by = later - 1 }
      if seat.left_for is some(later) and later > at { seat.left_for = later - 1 }
    }
  }
}

fn Life.withdraw(edit self, row: Row) {
  at = @seats.find_where(it => it.grade == row.grade and it.left == row.date())
    else @seat_in(row.grade)
  if @seats[at].has_withdrawn {
    @contradictions += 1
    return
  }

  @untie_if_backed_out(at)
  moves_since = @seats[at + 1..].filter_map(seat => seat.came_by).filter(move => @stands(move))
  unused = moves_since.filter(move => @seats.all(seat => seat.left_for != move))
  if @seats[at].left_for is none { @seats[at].left_for = unused.first() }
  @seats[at].left = row.date()
  @seats[at].has_withdrawn = true
}

// Whether the child still has the seat that this move took, or left it by a move that stands.
fn Life.stands(self, move: Size) -> Bool {
  seat = @seats.first_where(it => it.came_by == move) else return true
  seat.left is none or (seat.left_for is some(next) and @stands(next))
}

// A record shows that the child still has this seat, so a move that fell through didn't free it.
fn Life.untie_if_backed_out(edit self, at: Size) {
  if not @seats[at].has_withdrawn and @seats[at].left_for is some(move) and not @stands(move) {
    @seats[at].left_for = none
    @seats[at].left = none
  }
}

// The seat that this move gave up, if the child has left it.
pub fn Life.freed_by(self, move: Size) -> Seat? {
  @seats.first_where(seat => seat.left_for == move and seat.left is not none)
}

// Whether the child has gained a place by this move, and still has one from before it.
pub fn Life.is_stuck(self, move: Size) -> Bool {
  at = @seats.find_where(seat => seat.came_by == move) else return false
  turns =
    List.filled_by(@seats.size, it => (@seats[it].came_by.map(by => @offers[by].ended) else 0, it))
  @freed_by(move) is none
    and @stands(move)
    and turns.any(turn => turn < turns[at] and @seats[turn.1].left is none)
}

// Whether the child has this seat at the end of the day.
pub fn Life.has_on(self, seat: Seat, day: Int) -> Bool {
  (seat.came_by.map(move => @offers[move].ended) else 0) <= day and day < (seat.left else (day + 1))
}

// The time for which the child was on one list. `offer` is the position of the one that ended it.
pub data Wait {
  child: Child,
  grade: Grade,
  asked: Int,
  rank: u32? = none,
  until: Int? = none,
  offer: Size? = none,
}

pub fn Life.waits(self, asks: [Ask]) -> List<Wait> {
  Grade.all.flat_map(grade => {
    @waits_for(grade, asks.filter(ask => ask.child == @child and ask.grade == grade))
  })
}

fn Life.waits_for(self, grade: Grade, asks: [Ask]) -> List<Wait> {
  var waits = List<Wait>(), is_waiting = false
  for day in 1..=30 {
    wishes = asks.filter(ask => ask.date == day).map(ask => ask.wish)
    has_place = @seats.any(seat => seat.grade == grade and @has_on(seat, day - 1))
    has_offer = @offers.any(it => {
      it.grade == grade
        and it.made < day
        and (it.outcome == :unanswered
          or day < it.ended
          or (day == it.ended and it.outcome == :accepted))
    })

    if wishes.any(wish => wish != :cancellation) and not has_place and not has_offer {
      if not is_waiting { waits.push(Wait { child: @child, grade, asked: day }) }
      is_waiting = true
    }

    if not is_waiting { continue }
    edit wait = waits[waits.size - 1]
    ranks = wishes.filter_map(wish => if wish is :request(some(rank)) { u32(rank) } else { none })
    wait.rank = ranks.min() else wait.rank
    wait.offer = @offers.find_where(it => it.grade == grade and it.made == day)
    accepts = @offers.any(it => it.grade == grade and it.outcome == :accepted and it.ended == day)
    if wait.offer is not none or accepts or wishes.has(:cancellation) {
      wait.until = day
      is_waiting = false
    }
  }

  waits
}
