// One grade's vacancies, with where each came from and who was offered it. The pool does the
// counting, and nothing else can change these lists, so they always agree with it.
import time { Date }
import ./district { Grade, GradeId }
import ./history { OfferId }
import ./pool { Pool }

pub type Cause = empty_at_start | added_capacity | withdrawal(student: Text) | move(OfferId)

// The time for which one offer kept a vacancy from everyone else.
pub data Hold {
  offer: OfferId,
  since: Date,
  until: Date,
  was_overtaken: Bool = false,  // another child accepted the same place first
  was_closed: Bool = false,     // a cut closed the place first
  unwanted_before: Int = 0,     // days since the place opened, or since the hold before this one
}

pub data Vacancy {
  grade: GradeId,
  opened: Date,
  cause: Cause,
  places: Int = 1,  // Places that opened together share a Vacancy until they're offered.
  holds: List<Hold> = [],
  filled_by: OfferId? = none,
  closed: Date? = none,     // by a cut
  unwanted_after: Int = 0,  // days since the last hold, if any, added up over its places

  // For a place that a child left: the day on which its grade had last stopped being overfull.
  overfull_until: Date? = none,
}

pub fn Vacancy.is_open(self) -> Bool { @filled_by is none and @closed is none }

// The days from when its grade last stopped being overfull until it opened.
pub fn Vacancy.days_since_overfull(self) -> u32? {
  u32(time.days_between(try @overfull_until, @opened))
}

pub type Stock {
  grade: GradeId,
  pub readonly pool: Pool,
  pub readonly offered: List<Vacancy> = [],  // by their numbers in the pool
  pub readonly never_offered: Deque<Vacancy> = Deque(),
  closed_unoffered: List<Vacancy> = [],  // in the order in which they closed
  last_changed: Date,  // the day of the latest change that `note_if_overfull` was called for
  pub readonly overfull_until: Date? = none,  // the day after the last one that it ended overfull
}
  claim @offered.size == @pool.states.size and every number, vacancy in @offered {
    vacancy.places == 1
      and (vacancy.filled_by is none) == (@pool.states[number] != :filled)
      and (vacancy.closed is none) == (@pool.states[number] != :closed)
  }

  claim @never_offered.items().sum(vacancy => vacancy.places) == @pool.never_offered
  claim every vacancy in @never_offered.items() { vacancy.places > 0 and vacancy.is_open() }
  claim every vacancy in @closed_unoffered {
    vacancy.places > 0 and vacancy.filled_by is none and vacancy.closed is not none
  }

// How many places this move fills.
pub spec fn fills(vacancies: [Vacancy], move: OfferId) -> Int {
  vacancies.count(vacancy => vacancy.filled_by == move)
}

// How many vacancies this move opened.
pub spec fn opens(vacancies: [Vacancy], move: OfferId) -> Int {
  vacancies.sum(vacancy => if vacancy.cause == :move(move) { vacancy.places } else { 0 })
}

pub spec fn Stock.opens(self, move: OfferId) -> Int {
  opens(@offered, move) + opens(@never_offered.items(), move) + opens(@closed_unoffered, move)
}

pub fn Stock.new(id: GradeId, grade: Grade, today: Date) -> Stock {
  claim result.pool.capacity == grade.capacity and result.pool.enrolled == grade.enrolled
  claim result.offered.is_empty()
  claim every move: OfferId { result.opens(move) == 0 }

  pool = Pool.new(grade.capacity, grade.enrolled)
  var never_offered = Deque<Vacancy>()
  if pool.never_offered > 0 {
    places = pool.never_offered
    never_offered.push_back(Vacancy { grade: id, opened: today, cause: :empty_at_start, places })
  }

  Stock { grade: id, pool, never_offered, last_changed: today }
}

// Records that the grade was overfull until today, if it ended yesterday so. It has to be called
// before any change that can make the grade overfull, or stop it being so. At the day's first such
// change, the grade is still as it was the evening before.
fn Stock.note_if_overfull(edit self, today: Date) {
  if @last_changed < today and @pool.is_overfull() { @overfull_until = today }
  @last_changed = today
}

// Returns whether any vacancy opens.
pub fn Stock.add_capacity(edit self, added: u32, today: Date) -> Bool {
  claim @pool.capacity == old @pool.capacity + added and @pool.enrolled == old @pool.enrolled
  claim @offered == old @offered
  claim every move: OfferId { @opens(move) == (old self).opens(move) }

  @note_if_overfull(today)
  places = @pool.add_capacity(added)
  if places == 0 { return false }
  @never_offered.push_back(Vacancy { grade: @grade, opened: today, cause: :added_capacity, places })
  true
}

// Returns the offers whose places it closes.
pub fn Stock.cut(edit self, places: Int, today: Date) -> List<OfferId> {
  claim @pool.capacity == old @pool.capacity - places and @pool.enrolled == old @pool.enrolled
  claim every move: OfferId { fills(@offered, move) == fills(old @offered, move) }
  claim every move: OfferId { @opens(move) == (old self).opens(move) }

  @note_if_overfull(today)
  closed = @pool.cut(places)
  var left = closed.never_offered
  while left > 0 {
    invariant left >= 0
      and @never_offered.items().sum(it => it.places) == @pool.never_offered + left
    invariant every move: OfferId { @opens(move) == (old self).opens(move) }

    var newest = @never_offered.pop_back() else panic("the pool counts the same vacancies")
    count = min(newest.places, left)
    @closed_unoffered.push(Vacancy { ..newest, places: count, closed: today })
    left -= count
    newest.places -= count
    if newest.places > 0 { @never_offered.push_back(newest) }
  }

  numbers = closed.free + closed.on_offer
  for done, number in numbers {
    invariant every at, vacancy in @offered {
      (vacancy.closed is none)
        == ((old @offered)[at].closed is none and not numbers[..done].has(at))
    }

    @offered[number].closed = today
  }

  var displaced = List<OfferId>()
  for number in closed.on_offer {
    edit hold = @offered[number].holds.last() else panic("the vacancy was on offer")
    hold.until = today
    hold.was_closed = true
    displaced.push(hold.offer)
  }

  displaced
}

// Takes one child off the roll, and returns whether that opens a vacancy.
pub fn Stock.withdraw(edit self, take cause: Cause, today: Date) -> Bool {
  claim @pool.enrolled == old @pool.enrolled - 1 and @pool.capacity == old @pool.capacity
  claim result == (@pool.enrolled < @pool.capacity)
  claim @offered == old @offered
  claim @never_offered.items()
    == old @never_offered.items()
      + if result {
        [
          Vacancy {
            grade: @grade,
            opened: today,
            cause: old cause,
            overfull_until: @overfull_until,
          },
        ]
      } else {
        []
      }

  claim every move: OfferId {
    @opens(move) == (old self).opens(move) + if result and old cause == :move(move) { 1 } else { 0 }
  }

  @note_if_overfull(today)
  if not @pool.withdraw() { return false }
  @never_offered.push_back(Vacancy {
    grade: @grade,
    opened: today,
    cause,
    overfull_until: @overfull_until,
  })

  true
}

// Puts the oldest free vacancy on offer, and returns its number.
pub fn Stock.reserve(edit self) -> Size? {
  claim @pool.enrolled == old @pool.enrolled and @pool.capacity == old @pool.capacity
  claim every move: OfferId { fills(@offered, move) == fills(old @offered, move) }
  claim every move: OfferId { @opens(move) == (old self).opens(move) }

  // While a vacancy that was turned down is free, no newer one is taken in its place.
  claim if (old @pool.states).has(:free) {
    result == (old @pool.states).find(:free) and @offered == old @offered
  }

  number = try @pool.reserve()
  if number == @offered.size {
    var oldest = @never_offered.pop_front() else panic("the pool counts the same vacancies")
    @offered.push(Vacancy { ..oldest, places: 1 })
    oldest.places -= 1
    if oldest.places > 0 { @never_offered.push_front(oldest) }
  }

  number
}

pub fn Stock.add_hold(edit self, number: Size, hold: Hold) {
  claim every move: OfferId { fills(@offered, move) == fills(old @offered, move) }
  claim every move: OfferId { @opens(move) == (old self).opens(move) }

  @offered[number].holds.push(hold)
}

// Another child has accepted the place, by an offer that was made on `made`. The days with both
// offers out are theirs, so the latest hold ends on the first of those, which is returned.
pub fn Stock.overtake(edit self, number: Size, made: Date) -> Date {
  claim every move: OfferId { fills(@offered, move) == fills(old @offered, move) }
  claim every move: OfferId { @opens(move) == (old self).opens(move) }

  edit hold = @offered[number].holds.last() else panic("the vacancy is on offer")
  hold.until = max(hold.since, made)
  hold.was_overtaken = true
  hold.until
}

// An offer was declined or has expired. The vacancy is free again, with the same date and cause,
// and no other opens or closes.
pub fn Stock.put_back(edit self, number: Size) {
  claim @offered == old @offered and @never_offered.items() == old @never_offered.items()
  claim @pool.states[number] == :free and @offered[number].filled_by is none
  claim every move: OfferId { @opens(move) == (old self).opens(move) }

  @pool.put_back(number)
}

// The move fills this vacancy, which no other move had filled.
pub fn Stock.fill(edit self, number: Size, move: OfferId) {
  claim @pool.enrolled == old @pool.enrolled + 1 and @pool.capacity == old @pool.capacity
  claim every other: OfferId {
    fills(@offered, other) == fills(old @offered, other) + if other == move { 1 } else { 0 }
  }

  claim every other: OfferId { @opens(other) == (old self).opens(other) }

  @pool.fill(number)
  @offered[number].filled_by = move
}

// A child accepted a place, though the grade has no vacancy.
pub fn Stock.overfill(edit self, today: Date) {
  claim @pool.enrolled == old @pool.enrolled + 1 and @pool.capacity == old @pool.capacity
  claim @offered == old @offered
  claim every move: OfferId { @opens(move) == (old self).opens(move) }

  @note_if_overfull(today)
  @pool.overfill()
}

// Of those that were ever free at the same time, the one that an offer would take comes first.
pub fn Stock.into_vacancies(take self) -> List<Vacancy> {
  // There's exactly one open vacancy for each empty place.
  claim result.sum(vacancy => if vacancy.is_open() { vacancy.places } else { 0 })
    == max(old @pool.capacity - old @pool.enrolled, 0)
  claim every vacancy in result { vacancy.closed is none or vacancy.filled_by is none }
  claim every move: OfferId { fills(result, move) == fills(old @offered, move) }
  claim every move: OfferId { opens(result, move) == (old self).opens(move) }

  prove @offered.sum(vacancy => if vacancy.is_open() { vacancy.places } else { 0 })
    == @pool.states.count_of(:free) + @pool.states.count_of(:on_offer)

  Stock { offered, never_offered, closed_unoffered, .. } = take self
  offered + never_offered.into_list() + closed_unoffered.reversed()
}
