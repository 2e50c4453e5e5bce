// Links vacancies into chains: an opening, the move that filled it, the place that this freed, and
// so on.
import json { Json }
import time { Date }
import ./blame
import ./carry
import ./days
import ./district { District, GradeId }
import ./history { History, Leaving, Offer, OfferId }
import ./ledger { Replay }
import ./stock { Cause, Hold, Vacancy }
import ./waiting { Lists }

pub data Place { school: Text, grade: Text }

pub Place is Json

pub Place is Shown {
  fn text(self) -> Text { "{@school} grade {@grade}" }
}

pub type Outcome = unanswered | declined | expired | accepted | overtaken | closed

// One offer of a step's place. `since` is later than `made` if the offer came before the vacancy.
// With waiting lists, no hurry here or earlier in the chain could have ended it before its request.
pub data Attempt {
  student: Text,
  made: Date,
  since: Date,
  until: Date,
  outcome: Outcome,
  idle_days_before: Int,  // With waiting lists, these start no sooner than the child asked.
  days_out: Int,
  days_over: Int,  // An offer is slow if this isn't 0.
  asked: Date?,
  limit: carry.Limit = carry.Limit {},  // on the days that earlier offers could have saved
}
  where limit.days_waited is none
    or days_over + (limit.days_waited else 0) <= time.days_between(asked else made, until)

pub Attempt is Json {
  skip limit
  writes_null = true
}

// A move that's pushed late would have been made by opening day, but for slow offers.
pub type Timing = on_time | late | pushed_late

pub data Move {
  id: OfferId = 0,  // JSON skips this, and so asks for a default.
  student: Text,
  family: Text?,
  accepted: Date,
  timing: Timing,
  to: Place,
  from: Place?,
  still_holds: Place?,
  left: Date?,  // when the old place was given up, which may be before the withdrawal
}

pub Move is Json {
  skip id
  writes_null = true
}

// One place, from when it opened until the child who took it gave up their old one.
pub data Step {
  place: Place,
  opened: Date,
  freed_by: OfferId?,  // none at the start of a chain
  offers: List<Attempt>,
  move: Move?,  // none if the place is still open, or was closed
  idle_days: Int,
  offer_days: Int,
  held_twice_days: Int,
  unwanted_days: Int,  // These aren't lost.
  closed: Date?,
}

pub Step is Json {
  skip freed_by
  writes_null = true
}

pub fn Step.days_lost(self) -> Int { @idle_days + @offer_days + @held_twice_days }

pub type Start = empty_at_start | added_capacity | withdrawal | over_capacity
pub type Ending = still_open | no_old_place | still_held | overfull | closed

pub data Opening {
  date: Date,
  place: Place,
  cause: Start,
  student: Text?,  // the child who withdrew
  places: Int,     // A chain starts from just one.
}

pub Opening is Json { writes_null = true }

pub data Chain {
  opening: Opening,
  moves: Int,
  families: Int,
  days_lost: Int,  // in the steps that were filled
  ending: Ending,
  steps: List<Step>,
}

// Each move is into the place that the next one leaves, and the last is into the first one's.
pub data Swap { moves: List<Move> }

pub data Calendar { first_record: Date, as_of: Date, opening_day: Date, slow_after: u32 }

// All that the earlier stages found, which it turns into the parts of a report.
pub type Linker {
  pub readonly district: read District,
  pub readonly history: read History,
  pub readonly replay: read Replay,
  pub readonly lists: read Lists?,  // none if no file has a request
  pub readonly calendar: Calendar,
  freed: Map<OfferId, Size>,  // the vacancy that each move opened
}
  claim every move, at in @freed { @replay.vacancies.get(at)?.cause == Cause.move(move) }
  claim every vacancy in @replay.vacancies {
    if vacancy.cause is :move(move) { @freed.has(move) }
  }

pub fn Linker.new(
  district: District,
  history: History,
  replay: Replay,
  lists: read Lists?,
  calendar: Calendar,
) -> Linker {
  var freed = Map<OfferId, Size>()
  for at, vacancy in replay.vacancies {
    if vacancy.cause is :move(move) { freed[move] = at }
  }

  Linker { district, history, replay, lists, calendar, freed }
}

// Returns none for a vacancy that a move freed, since that's in the middle of a chain.
pub fn Linker.opening(self, vacancy: Vacancy) -> Opening? {
  (cause, student): (Start, Text?) = match vacancy.cause {
    :empty_at_start => (:empty_at_start, none)
    :added_capacity => (:added_capacity, none)
    :withdrawal(student) => (:withdrawal, student)
    :move(_) => return none
  }

  Opening {
    date: vacancy.opened,
    place: @place(vacancy.grade),
    cause,
    student,
    places: vacancy.places,
  }
}

// Every opening that was ever offered, longest chain first.
pub fn Linker.chains(self) -> List<Chain> {
  var chains = List<Chain>()
  for vacancy in @replay.vacancies {
    if vacancy.holds.is_empty() { continue }
    opening = @opening(vacancy) else continue
    chains.push(@follow(opening, @step(vacancy), vacancy.filled_by))
  }

  for id in @replay.over_capacity {
    first = @step_over_capacity(id)
    opening = Opening {
      date: first.opened,
      place: first.place,
      cause: :over_capacity,
      student: none,
      places: 1,
    }

    chains.push(@follow(opening, first, id))
  }

  chains.sort_by(chain => (-chain.moves, chain.opening.date))
  chains
}

fn Linker.follow(self, take opening: Opening, take first: Step, by: OfferId?) -> Chain {
  proved require first.move?.id == by

  // Each step is the place that the move before it freed, and the chain goes on while there is one.
  claim result.steps.size > 0 and result.steps[0] == old first
  claim every at in 1..result.steps.size {
    result.steps[at - 1].move is some(move) and result.steps[at].freed_by == move.id
  }

  claim if result.steps[result.steps.size - 1].move is some(move) {
    every vacancy in @replay.vacancies { vacancy.cause != :move(move.id) }
  }

  // Only a move or a cut ends a chain, so a declined or expired offer leaves it open.
  spec last = result.steps[result.steps.size - 1]
  claim (result.ending == :closed) == (last.closed is not none)
  claim (result.ending == :still_open) == (last.move is none and last.closed is none)
  claim result.moves == result.steps.count(step => step.move is not none)

  var steps: List<Step> = [first], last_move = by
  while last_move is some(id) and @freed.get(id) is some(at) {
    invariant steps.size > 0
      and steps[0] == old first
      and steps[steps.size - 1].move?.id == last_move
    invariant every later in 1..steps.size {
      steps[later - 1].move is some(move) and steps[later].freed_by == move.id
    }

    steps.push(@step(@replay.vacancies[at]))
    last_move = @replay.vacancies[at].filled_by
  }

  moves = steps.filter_map(step => step.move)
  Chain {
    opening,
    moves: moves.size,
    families: count_families(moves),
    days_lost: steps.sum(step => if step.move is none { 0 } else { step.days_lost() }),
    ending: if steps[steps.size - 1].closed is none { @ending(last_move) } else { :closed },
    steps,
  }
}

fn Linker.ending(self, last_move: OfferId?) -> Ending {
  id = last_move else return :still_open
  if @replay.frees.has(id) {
    :overfull
  } else if @history.still_held.has(id) {
    :still_held
  } else {
    :no_old_place
  }
}

// A child with no family on record is a family of their own.
pub fn count_families(moves: [Move]) -> Int {
  Set.of(moves.map(move => (move.family is none, move.family else move.student))).size
}

pub fn Linker.place(self, id: GradeId) -> Place {
  Place { school: @district.grades[id].school, grade: @district.grades[id].grade }
}

pub fn Linker.move(self, id: OfferId) -> Move {
  offer = @history.offers[id]
  leaving: Leaving? = @replay.frees.get(id).map(at => @history.leavings[at])
  reclaimed: Date? = if @replay.frees.get(id) is some(at) {
    @replay.reclaimed.get(at)
  } else {
    none
  }

  Move {
    id,
    student: offer.student,
    family: @history.families.get(offer.student),
    accepted: offer.ended,
    timing: if offer.ended > @calendar.opening_day { :late } else { :on_time },
    to: @place(offer.grade),
    from: leaving.map(it => @place(it.grade)),
    left: reclaimed else leaving?.date,
    still_holds: @history.still_held.get(id).map(grade => @place(grade)),
  }
}

fn Linker.step(self, vacancy: Vacancy) -> Step {
  claim result.opened == vacancy.opened and result.move?.id == vacancy.filled_by
  claim every id: OfferId { (result.freed_by == id) == (vacancy.cause == :move(id)) }
  claim result.offers.size == vacancy.holds.size and result.closed == vacancy.closed

  // With waiting lists, an offer's days start when its child asked or when the place came free for
  // it, whichever is later. Any days from the first of those to the second are the child's wait.
  claim every at, offer in result.offers {
    free_since = if at == 0 { vacancy.opened } else { vacancy.holds[at - 1].until }
    days_free = time.days_between(free_since, offer.since)
    days_asked = time.days_between(offer.asked else offer.made, offer.since)
    if @lists is none {
      offer.idle_days_before == days_free and offer.limit.days_waited is none
    } else {
      offer.idle_days_before == min(days_free, days_asked)
        and offer.limit.days_waited is some(waited)
        and waited == max(days_asked - days_free, 0)
    }
  }

  // Each day counts once, from when the place opened until the old place was given up, or until the
  // report's date if it's still held. A closed place's days stop at its cut.
  claim result.idle_days >= 0 and result.offer_days == result.offers.sum(offer => offer.days_out)
  claim result.unwanted_days >= 0
  claim result.idle_days + result.unwanted_days + result.offer_days == time.days_between(
    result.opened,
    result.move?.accepted else result.closed else @calendar.as_of,
  )
  claim result.held_twice_days
    == if result.move is some(move) and move.left is some(left) {
      time.days_between(move.accepted, left)
    } else if result.move is some(move) and move.still_holds is not none {
      time.days_between(move.accepted, @calendar.as_of)
    } else {
      0
    }

  move = vacancy.filled_by.map(id => @move(id))
  end = move?.accepted else vacancy.closed else @calendar.as_of
  spans = vacancy.holds.map(hold => days.Span {
    since: hold.since.day_number(),
    until: hold.until.day_number(),
    unwanted_before: hold.unwanted_before,
  })

  counted = days.split(vacancy.opened.day_number(), spans, end.day_number(), vacancy.unwanted_after)

  var offers = List<Attempt>()
  for at, hold in vacancy.holds {
    invariant offers.sum(offer => offer.days_out)
      == spans[..at].sum(span => span.until - span.since)

    days_since_overfull = if at == 0 { vacancy.days_since_overfull() } else { none }
    offers.push(@attempt(hold, counted.by_offer[at], days_since_overfull))
  }

  Step {
    place: @place(vacancy.grade),
    opened: vacancy.opened,
    freed_by: if vacancy.cause is :move(id) { id } else { none },
    offers,
    idle_days: counted.idle,
    unwanted_days: counted.unwanted,
    offer_days: counted.on_offer,
    held_twice_days: if move?.left is some(left) {
      time.days_between(end, left)
    } else if move?.still_holds is not none {
      time.days_between(end, @calendar.as_of)
    } else {
      0
    },
    move,
    closed: vacancy.closed,
  }
}

// The place is made for the offer, so it was never idle.
fn Linker.step_over_capacity(self, id: OfferId) -> Step {
  // It loses every day from its offer to its acceptance, and they're all that offer's.
  claim result.opened == @history.offers[id].made and result.move?.id == id
  claim result.idle_days == 0 and result.unwanted_days == 0 and result.offers.size == 1
  claim result.offer_days == time.days_between(result.opened, @history.offers[id].ended)
  claim result.freed_by is none

  // There was no vacancy, so this one is made up for `step`, and nothing else sees it. Any cause
  // but a move would do, since `step` asks only which move freed the place. It's `chains` that
  // gives the chain its real cause.
  Offer { grade, made, ended, .. } = @history.offers[id]
  holds: List<Hold> = [Hold { offer: id, since: made, until: ended }]
  @step(Vacancy { grade, opened: made, cause: :added_capacity, holds, filled_by: id })
}

// A move in a swap waits for no vacancy, so all of its offer's days count, and none before them.
pub fn Linker.attempt_in_swap(self, id: OfferId) -> Attempt {
  claim result.idle_days_before == 0 and result.until == @history.offers[id].ended
  claim result.days_out == time.days_between(@history.offers[id].made, result.until)

  Offer { made, ended, .. } = @history.offers[id]
  own_days = days.OfferDays { idle: 0, on_offer: time.days_between(made, ended) }
  @attempt(Hold { offer: id, since: made, until: ended }, own_days, days_since_overfull: none)
}

fn Linker.attempt(
  self,
  hold: Hold,
  own_days: days.OfferDays,
  days_since_overfull: u32?,
) -> Attempt {
  offer = @history.offers[hold.offer]
  outcome: Outcome = match offer.outcome {
    _ if hold.was_overtaken => :overtaken
    _ if hold.was_closed => :closed
    :unanswered => :unanswered
    :declined => :declined
    :expired => :expired
    :accepted => :accepted
  }

  // An offer with no request counts as asked for on the day that it's made.
  asked: Date? = @lists?.asked.get(hold.offer)
  days_asked = @lists.map(_ => time.days_between(asked else offer.made, hold.since))
  days_free = own_days.idle + hold.unwanted_before
  days_to_offer = min(days_free, days_asked else days_free)
  Attempt {
    student: offer.student,
    made: offer.made,
    since: hold.since,
    until: hold.until,
    outcome,
    idle_days_before: days_to_offer,
    days_out: own_days.on_offer,
    days_over: blame.days_over(days_to_offer, own_days.on_offer, @calendar.slow_after),
    asked,
    limit: carry.Limit {
      was_unwanted: hold.unwanted_before > 0,
      days_waited: days_asked.map(count => u32(count - days_to_offer)),
      days_since_overfull,
    },
  }
}
