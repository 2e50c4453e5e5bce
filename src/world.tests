// A made-up district that lives through June a day at a time, and knows its own chains. It's
// written from SPEC.md and NOTES.md, and calls none of the program's code. Days are counted one
// night at a time, where the program subtracts dates.
import random
import ./chains { Ending, Outcome, Start }

pub const last_day = 30

// `room` is the capacity less the enrollment, in `helpers.seats`.
pub table Grade | word: Str | room: Int {
  ash    | "Ash"    | 0
  over   | "Over"   | -2
  spare  | "Spare"  | 2
  twin_1 | "Twin"   | 0
  twin_2 | "Twin/2" | 0
  vale_2 | "Vale/2" | -1
}

// An offer knows from the start how and when it will end.
data Offer { child: Text, family: Text?, grade: Grade, made: Int, ends: Int, outcome: Outcome }

pub data TrueOffer { child: Text, made: Int, since: Int, until: Int, outcome: Outcome }

pub data TrueStep {
  grade: Text,
  opened: Int,
  offers: List<TrueOffer> = [],
  mover: Text? = none,
  family: Text? = none,
  idle: Int = 0,
  on_offer: Int = 0,
}

pub data TrueChain { start: Start, steps: List<TrueStep> = [], ending: Ending = :still_open }

// An empty place, which is the last step of its chain.
data Seat { grade: Grade, chain: Size, offer: Offer? = none }

pub data World {
  rng: random.Rng,
  today: Int = 1,
  children: Int = 0,
  room: List<Int>,         // by grade
  seats: List<Seat> = [],  // oldest first

  // Records can't say which of a day's vacancies came first, so a grade has one cause a day.
  has_opening: Set<(Grade, Int)> = Set(),
  lines: List<Text> = [],
  chains: List<TrueChain> = [],
  opened_nothing: List<Text> = [],
}

pub fn live_through_june(seed: u64) -> World {
  var world = World { rng: random.new(seed), room: Grade.all.map(grade => min(grade.room, 0)) }
  for _ in 0..Grade.spare.room { _ = world.make_room(:spare, world.new_chain(:empty_at_start)) }
  world.has_opening.add((:spare, 1))
  world.open_places(:ash)
  for day in 1..=last_day {
    world.today = day
    world.run_day()
    if day < last_day { world.pass_night() }
  }

  world.chains.retain(chain => not chain.steps.is_empty())
  world
}

fn World.one_in(edit self, count: Int) -> Bool { @rng.below(count) == 0 }

fn World.any_grade(edit self) -> Grade { Grade.all[@rng.below(Grade.all.size)] }

fn World.new_child(edit self) -> Text {
  @children += 1
  "child{@children.zero_pad(3)}"
}

fn World.new_chain(edit self, start: Start) -> Size {
  @chains.push(TrueChain { start })
  @chains.size - 1
}

fn World.last_step(self, chain: Size) -> edit TrueStep {
  @chains[chain].steps[@chains[chain].steps.size - 1]
}

fn World.run_day(edit self) {
  for _ in 0..@rng.below(3) {
    if @one_in(3) { @open_places(@any_grade()) }
  }

  @take_answers()

  var grades = copy Grade.all
  @rng.shuffle(edit grades)
  for grade in grades { @make_offers(grade) }
}

fn World.pass_night(edit self) {
  for seat in copy @seats {
    edit step = @last_step(seat.chain)
    if seat.offer is none { step.idle += 1 } else { step.on_offer += 1 }
  }
}

fn World.open_places(edit self, grade: Grade) {
  if not @has_opening.add((grade, @today)) { return }
  if @one_in(3) {
    places = @rng.between(1, 3)
    @lines.push("{@today} capacity {places} {grade.word}")
    for _ in 0..places { _ = @make_room(grade, @new_chain(:added_capacity)) }
  } else {
    child = @new_child()
    @lines.push("{@today} withdrawal {child} {grade.word}")
    @leave(child, grade, @new_chain(:withdrawal))
  }
}

// Returns whether a vacancy opens.
fn World.make_room(edit self, grade: Grade, chain: Size) -> Bool {
  @room[Int(grade)] += 1
  if @room[Int(grade)] <= 0 { return false }
  @seats.push(Seat { grade, chain })
  @chains[chain].steps.push(TrueStep { grade: grade.word, opened: @today })
  @chains[chain].ending = :still_open
  true
}

fn World.leave(edit self, child: Str, grade: Grade, chain: Size) {
  if @make_room(grade, chain) { return }
  @chains[chain].ending = :overfull
  @opened_nothing.push("{@today} {child} {grade.word}")
}

fn World.free_seat(self, grade: Grade) -> Size? {
  @seats.find_where(seat => seat.grade == grade and seat.offer is none)
}

// Mostly answered soon, and mostly accepted, so that chains grow.
fn World.new_offer(edit self, grade: Grade) -> Offer {
  ends = @today + [0, 0, 1, 2, 3, 8][@rng.below(6)]
  outcome = [Outcome.declined, :expired, :accepted, :accepted, :accepted][@rng.below(5)]
  Offer {
    child: @new_child(),
    family: if @one_in(2) { "family{@rng.below(3)}" } else { none },
    grade,
    made: @today,
    ends: min(ends, last_day),
    outcome: if ends > last_day { :unanswered } else { outcome },
  }
}

// Writes the offer's record, and that of its answer unless it's accepted.
fn World.file_offer(edit self, offer: Offer) {
  who = "{offer.child}{offer.family.map(family => "@{family}") else ""} {offer.grade.word}"
  deadline = match offer.outcome {
    _ if @one_in(2) => none
    :expired => some(offer.ends)
    :unanswered => none
    else => some(min(offer.ends + @rng.below(3), last_day))
  }

  @lines.push("{offer.made} offer {who} {deadline.map(day => "{day}") else ""}")
  if offer.outcome == :declined { @lines.push("{offer.ends} refusal {who}") }
  if offer.outcome == :expired and deadline is none { @lines.push("{offer.ends} expiry {who}") }
}

// The order in which offers get their vacancies.
fn Offer.rank(self) -> (Int, Int, Bool, Bool, Str) {
  (@made, @ends, @outcome == :unanswered, @outcome == :accepted, @child[..])
}

fn World.make_offers(edit self, grade: Grade) {
  free = @seats.count(seat => seat.grade == grade and seat.offer is none)
  count = if @one_in(2) { @rng.between(0, free) } else { 0 }
  for offer in List.filled_by(count, _ => @new_offer(grade)).sorted_by(it => it.rank()) {
    @file_offer(offer)
    @put_on_offer(@free_seat(grade) else panic("there's one for each offer"), offer)
    @take_answers()
  }
}

fn World.put_on_offer(edit self, at: Size, take offer: Offer) {
  Offer { child, made, ends, outcome, .. } = offer
  shown = TrueOffer { child, made, since: @today, until: ends, outcome }
  @last_step(@seats[at].chain).offers.push(shown)
  @seats[at].offer = offer
}

fn Offer.ends_on(self, day: Int) -> Bool { @ends == day and @outcome != :unanswered }

fn World.take_answers(edit self) {
  while @seats.find_where(seat => seat.offer is some(it) and it.ends_on(@today)) is some(at) {
    offer = @seats[at].offer.take() else panic("it's on offer")
    if offer.outcome == :accepted { @accept(offer, @seats.remove(at).chain, @any_grade()) }
  }
}

// The child comes from outside the district instead, if `from` won't do.
fn World.accept(edit self, offer: Offer, chain: Size, from: Grade) {
  @room[Int(offer.grade)] -= 1
  @last_step(chain).mover = offer.child
  @last_step(chain).family = offer.family
  @chains[chain].ending = :no_old_place

  acceptance = "{@today} acceptance {offer.child} {offer.grade.word}"
  if from == offer.grade or not @has_opening.add((from, @today)) { return @lines.push(acceptance) }
  if @one_in(2) {
    @lines.push("{acceptance} {from.word}")
  } else {
    @lines.extend([acceptance, "{@today} withdrawal {offer.child} {from.word}"])
  }

  @leave(offer.child, from, chain)
}
