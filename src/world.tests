// A made-up district that lives through June a day at a time, and knows its own chains. It's
// written from SPEC.md and NOTES.md, and calls none of the program's code. Days are counted one
// night at a time, where the program subtracts dates.
import random
import ./chains { Ending, Outcome, Start }
import ./history { Release }

pub const last_day = 30

// `room` is the capacity less the enrollment, in `helpers.seats`.
pub table Grade | word: Str | room: Int {
  ash           | "Ash"     | 0
  over          | "Over"    | -2
  spare         | "Spare"   | 2
  twin_1        | "Twin"    | 0
  twin_2        | "Twin/2"  | 0
  vale_2        | "Vale/2"  | -1
}

// An offer knows from the start how and when it will end.
data Offer { child: Text, family: Text?, grade: Grade, made: Int, ends: Int, outcome: Outcome }

pub data TrueOffer { child: Text, made: Int, since: Int, until: Int, outcome: Outcome }

pub data TrueStep {
  grade: Text,
  opened: Int,
  offers: List<TrueOffer> = [],
  mover: Text? = none,
  family: Text? = none,
  idle: Int = 0,
  on_offer: Int = 0,
  held_twice: Int = 0,
  closed: Int? = none,
}

pub data TrueChain { start: Start, steps: List<TrueStep> = [], ending: Ending = :still_open }

pub data TrueTrade { child: Text, family: Text?, from: Text, to: Text, accepted: Int }

// An empty place, which is the last step of its chain.
data Seat { grade: Grade, chain: Size, offer: Offer? = none, turn: Int = 0 }

// A child who has taken a new place, and will withdraw from the old one on a later day.
data Lingerer { child: Text, grade: Grade, chain: Size, accepted: Int, leaves: Int }

pub data World {
  rng: random.Rng,
  release: Release,
  today: Int = 1,
  children: Int = 0,
  turns: Int = 0,             // how many times a seat has been put on offer
  room: List<Int>,            // by grade
  seats: List<Seat> = [],     // oldest first
  waiting: List<Offer> = [],  // offers that have no seat behind them
  lingerers: List<Lingerer> = [],

  // Records can't say which of a day's vacancies came first, so a grade has one cause a day.
  has_opening: Set<(Grade, Int)> = Set(),
  offered_today: Set<Grade> = Set(),
  reclaimed_today: Set<Grade> = Set(),  // Nobody else moves out of these, for the same reason.
  next_swap_day: Int = 1,
  places_to_cut: Int,        // in all, which is no more than any grade has
  cut_today: Grade? = none,  // Its places for today have already been added.
  lines: List<Text> = [],
  chains: List<TrueChain> = [],
  swaps: List<List<TrueTrade>> = [],
  offer_days: Map<Text, Int> = Map(),  // by child
  overfull: List<(Grade, Int)> = [],   // by the evening
  opened_nothing: List<Text> = [],
  held_twice: List<Text> = [],
  promised_twice: List<Text> = [],
}

pub fn live_through_june(seed: u64, release: Release, has_cuts: Bool = false) -> World {
  var world = World {
    rng: random.new(seed),
    release,
    room: Grade.all.map(grade => min(grade.room, 0)),
    places_to_cut: if has_cuts { 20 } else { 0 },
  }

  for _ in 0..Grade.spare.room {
    _ = world.make_room(:spare, world.new_chain(:empty_at_start))
  }

  world.has_opening.add((:spare, 1))
  world.open_places(:ash)
  for day in 1..=last_day {
    world.today = day
    world.run_day()
    if day < last_day { world.pass_night() }
  }

  world.chains.retain(chain => not chain.steps.is_empty())
  world
}

fn World.one_in(edit self, count: Int) -> Bool { @rng.below(count) == 0 }

fn World.any_grade(edit self) -> Grade { Grade.all[@rng.below(Grade.all.size)] }

fn World.new_child(edit self) -> Text {
  @children += 1
  "child{@children.zero_pad(3)}"
}

fn World.new_chain(edit self, start: Start) -> Size {
  @chains.push(TrueChain { start })
  @chains.size - 1
}

fn World.last_step(self, chain: Size) -> edit TrueStep {
  @chains[chain].steps[@chains[chain].steps.size - 1]
}

fn World.run_day(edit self) {
  @cut_today = none
  if @places_to_cut > 0 and @today > 1 and @one_in(3) { @cut(@any_grade()) }
  for _ in 0..@rng.below(3) {
    if @one_in(3) { @open_places(@any_grade()) }
  }

  for it in @lingerers.filter(it => it.leaves == @today) { @leave(it.child, it.grade, it.chain) }
  @lingerers.retain(it => it.leaves > @today)
  @waiting.retain(offer => not offer.is_turned_down_on(@today))
  @settle()

  var grades = copy Grade.all
  @rng.shuffle(edit grades)
  for grade in grades { @make_offers(grade) }
  if @release == :on_acceptance { @reclaim_places() }

  // By now, no more places can come free today.
  @waiting.sort_by(offer => (offer.made, offer.child[..]))
  for offer in @waiting.filter(it => it.ends == @today and it.outcome == :accepted) {
    @force_in(offer)
  }

  for offer in copy @waiting { @note_promise(offer) }
  @waiting.retain(offer => not offer.is_turned_down_on(@today))
  if @today >= @next_swap_day and @one_in(4) { @swap() }
  @offered_today = Set()
  @reclaimed_today = Set()
}

// A school that's short of a seat for an offer takes back a lingerer's, unless it's overfull.
fn World.reclaim_places(edit self) {
  loop {
    @lingerers.sort_by(it => (it.accepted, it.leaves, it.child[..]))
    at = @lingerers.find_where(it => {
      @room[Int(it.grade)] >= 0 and @waiting.any(offer => offer.grade == it.grade)
    }) else return

    Lingerer { child, grade, chain, .. } = @lingerers.remove(at)
    @reclaimed_today.add(grade)
    @leave(child, grade, chain)
    @settle()
  }
}

fn World.pass_night(edit self) {
  for grade in Grade.all {
    if @room[Int(grade)] < 0 { @overfull.push((grade, @today)) }
  }

  for seat in copy @seats {
    edit step = @last_step(seat.chain)
    if seat.offer is none { step.idle += 1 } else { step.on_offer += 1 }
  }

  for lingerer in copy @lingerers { @last_step(lingerer.chain).held_twice += 1 }
  for chain in 0..@chains.size {
    if @chains[chain].ending == :still_held { @last_step(chain).held_twice += 1 }
  }
}

fn World.open_places(edit self, grade: Grade) {
  if not @has_opening.add((grade, @today)) { return }
  if @one_in(3) and @cut_today != grade {
    @add_places(grade)
  } else {
    child = @new_child()
    @lines.push("{@today} withdrawal {child} {grade.word}")
    @leave(child, grade, @new_chain(:withdrawal))
  }
}

fn World.add_places(edit self, grade: Grade) {
  places = @rng.between(1, 3)
  @lines.push("{@today} capacity {places} {grade.word}")
  for _ in 0..places { _ = @make_room(grade, @new_chain(:added_capacity)) }
}

fn World.cut(edit self, grade: Grade) {
  places = @rng.between(1, 2)
  if places > @places_to_cut { return }
  if @one_in(4) and @has_opening.add((grade, @today)) { @add_places(grade) }
  @places_to_cut -= places
  @cut_today = grade
  @lines.push("{@today} capacity -{places} {grade.word}")
  for _ in 0..places {
    @room[Int(grade)] -= 1
    at = @seats.find_last_where(seat => seat.grade == grade and seat.offer is none)
      else @seats.find_last_where(seat => seat.grade == grade)
      else continue
    @close(@seats.remove(at))
  }
}

fn World.close(edit self, seat: Seat) {
  @chains[seat.chain].ending = :closed
  @last_step(seat.chain).closed = @today
  @waiting.push(seat.offer else return)
  edit lost = @last_step(seat.chain).offers.last() else panic("it was on offer")
  lost.until = @today
  lost.outcome = :closed
}

// Returns whether a vacancy opens.
fn World.make_room(edit self, grade: Grade, chain: Size) -> Bool {
  @room[Int(grade)] += 1
  if @room[Int(grade)] <= 0 { return false }
  @seats.push(Seat { grade, chain })
  @chains[chain].steps.push(TrueStep { grade: grade.word, opened: @today })
  @chains[chain].ending = :still_open
  true
}

fn World.leave(edit self, child: Str, grade: Grade, chain: Size) {
  if @make_room(grade, chain) { return }
  @chains[chain].ending = :overfull
  @opened_nothing.push("{@today} {child} {grade.word}")
}

fn World.free_seat(self, grade: Grade) -> Size? {
  @seats.find_where(seat => seat.grade == grade and seat.offer is none)
}

// Mostly answered soon, and mostly accepted, so that chains grow.
fn World.new_offer(edit self, grade: Grade) -> Offer {
  ends = @today + [0, 0, 1, 2, 3, 8][@rng.below(6)]
  outcome = [Outcome.declined, :expired, :accepted, :accepted, :accepted][@rng.below(5)]
  Offer {
    child: @new_child(),
    family: if @one_in(2) { "family{@rng.below(3)}" } else { none },
    grade,
    made: @today,
    ends: min(ends, last_day),
    outcome: if ends > last_day { :unanswered } else { outcome },
  }
}

// Writes the offer's record, and that of its answer unless it's accepted.
fn World.file_offer(edit self, offer: Offer) {
  who = "{offer.child}{offer.family.map(family => "@{family}") else ""} {offer.grade.word}"
  deadline = match offer.outcome {
    _ if @one_in(2) => none
    :expired => some(offer.ends)
    :unanswered => none
    else => some(min(offer.ends + @rng.below(3), last_day))
  }

  @offer_days[offer.child] = offer.made
  @lines.push("{offer.made} offer {who} {deadline.map(day => "{day}") else ""}")
  if offer.outcome == :declined { @lines.push("{offer.ends} refusal {who}") }
  if offer.outcome == :expired and deadline is none { @lines.push("{offer.ends} expiry {who}") }
}

// The order in which offers get their vacancies.
fn Offer.rank(self) -> (Int, Int, Bool, Bool, Str) {
  (@made, @ends, @outcome == :unanswered, @outcome == :accepted, @child[..])
}

// Now and then, a grade makes one offer more than it has places for.
fn World.make_offers(edit self, grade: Grade) {
  free = @seats.count(seat => seat.grade == grade and seat.offer is none)
  count = if @one_in(12) { free + 1 } else if @one_in(2) { @rng.between(0, free) } else { 0 }
  for _ in 0..count {
    offer = @new_offer(grade)
    @file_offer(offer)
    @waiting.push(offer)
    @offered_today.add(grade)
  }

  @settle()
}

// Takes today's answers and gives free seats to offers, until there's no more of either to do.
fn World.settle(edit self) {
  @waiting.sort_by(offer => offer.rank())
  loop {
    @take_answers()
    at = @waiting.find_where(offer => @free_seat(offer.grade) is not none) else return
    offer = @waiting.remove(at)
    @put_on_offer(@free_seat(offer.grade) else panic("it was just found"), offer)
  }
}

// The grade's seat that was most recently put on offer.
fn World.latest_seat(self, grade: Grade) -> Size? {
  turn = try @seats.filter(seat => seat.grade == grade).map(seat => seat.turn).max()
  @seats.find_where(seat => seat.turn == turn)
}

fn World.note_promise(edit self, offer: Offer) {
  if offer.made != @today { return }
  rival = if @latest_seat(offer.grade) is some(at) { @seats[at].offer?.child } else { none }
  @promised_twice.push("{@today} {offer.grade.word} {offer.child} {rival else "full"}")
}

// An offer with no seat is accepted. The child is from outside, so that this can't be a swap.
fn World.force_in(edit self, offer: Offer) {
  @note_promise(offer)
  @waiting.retain(it => it != offer)
  if @latest_seat(offer.grade) is some(at) {
    @waiting.push(@seats[at].offer.take() else panic("no seat is free"))
    edit lost = @last_step(@seats[at].chain).offers.last() else panic("it was on offer")
    var since = @today
    while since > lost.since and since > offer.made { since -= 1 }  // a night with both offers out
    lost.until = since
    lost.outcome = :overtaken
    @last_step(@seats[at].chain).offers.push(offer.shown_from(since))
    @accept(offer, @seats.remove(at).chain, is_from_outside: true)
  } else {
    chain = @new_chain(:over_capacity)
    @chains[chain].steps.push(TrueStep {
      grade: offer.grade.word,
      opened: offer.made,
      offers: [offer.shown_from(offer.made)],
      on_offer: @today - offer.made,
    })

    @accept(offer, chain, is_from_outside: true)
  }
}

fn Offer.shown_from(self, since: Int) -> TrueOffer {
  TrueOffer { child: @child, made: @made, since, until: @ends, outcome: @outcome }
}

fn World.put_on_offer(edit self, at: Size, take offer: Offer) {
  @last_step(@seats[at].chain).offers.push(offer.shown_from(@today))
  @turns += 1
  @seats[at].turn = @turns
  @seats[at].offer = offer
}

fn Offer.ends_on(self, day: Int) -> Bool { @ends == day and @outcome != :unanswered }

fn Offer.is_turned_down_on(self, day: Int) -> Bool { @ends_on(day) and @outcome != :accepted }

fn World.take_answers(edit self) {
  while @seats.find_where(seat => seat.offer is some(it) and it.ends_on(@today)) is some(at) {
    offer = @seats[at].offer.take() else panic("it's on offer")
    if offer.outcome == :accepted {
      @accept(offer, @seats.remove(at).chain, is_from_outside: @one_in(8))
    }
  }
}

fn World.accept(edit self, offer: Offer, chain: Size, is_from_outside: Bool) {
  @room[Int(offer.grade)] -= 1
  @last_step(chain).mover = offer.child
  @last_step(chain).family = offer.family
  @chains[chain].ending = :no_old_place

  leaves = if @one_in(3) { min(@today + @rng.between(1, 6), last_day) } else { @today }
  choices = Grade.all
    .filter(it => it != offer.grade and it != :ash)
    .filter(it => not @has_opening.has((it, leaves)) and not @reclaimed_today.has(it))
  from = (if is_from_outside { none } else { @rng.choice(choices) })
    else return @lines.push("{@today} acceptance {offer.child} {offer.grade.word}")
  @has_opening.add((from, leaves))

  both = "{offer.child} {from.word} {offer.grade.word} {@today}"
  if @release == :on_withdrawal and @one_in(8) {
    @lines.push("{@today} acceptance {offer.child} {offer.grade.word} {from.word}")
    @chains[chain].ending = :still_held
    return @held_twice.push("{both} still")
  }

  @file_move(offer, from, leaves)
  if leaves == @today { return @leave(offer.child, from, chain) }
  @lingerers.push(Lingerer { child: offer.child, grade: from, chain, accepted: @today, leaves })
  @held_twice.push("{both} {leaves}")
}

// The old place is named by the acceptance, or by a withdrawal, or by both.
fn World.file_move(edit self, offer: Offer, from: Grade, leaves: Int) {
  is_named = @one_in(2)
  acceptance = "{offer.ends} acceptance {offer.child} {offer.grade.word}"
  @lines.push(if is_named { "{acceptance} {from.word}" } else { acceptance })
  if is_named and leaves == offer.ends and @release == :on_acceptance and @one_in(2) { return }
  @lines.push("{leaves} withdrawal {offer.child} {from.word}")
}

// Whether an offer that's made here now would certainly have no vacancy, and no other offer ahead.
fn World.is_quiet(self, grade: Grade) -> Bool {
  @free_seat(grade) is none
    and not @offered_today.has(grade)
    and not @reclaimed_today.has(grade)
    and @waiting.all(offer => offer.grade != grade)
    and (@release == :on_withdrawal or @lingerers.all(it => it.grade != grade))
}

// Two or three children take each other's places, which changes no seat. So that the records can be
// read only one way, one of them leaves Ash, which no other mover does within a week.
fn World.swap(edit self) {
  others = Grade.all.filter(grade => grade != :ash and @is_quiet(grade))
  if not @is_quiet(:ash) or others.is_empty() { return }
  grades = [Grade.ash][..] + @rng.sample(others, min(@rng.between(1, 2), others.size))

  var trades = List<TrueTrade>()
  for at, grade in grades {
    from = grades[(at + grades.size - 1) % grades.size]
    made = min(@today + if from == :ash { @rng.below(8) } else { 0 }, last_day)
    ends = min(made + if at == 0 { 0 } else { @rng.below(10) }, last_day)
    leaves = min(ends + @rng.below(2), last_day)
    offer = Offer { ..@new_offer(grade), made, ends, outcome: :accepted }
    @file_offer(offer)
    @file_move(offer, from, leaves)
    if leaves > ends {
      @held_twice.push("{offer.child} {from.word} {grade.word} {ends} {leaves}")
    }

    Offer { child, family, .. } = offer
    trades.push(TrueTrade { child, family, from: from.word, to: grade.word, accepted: ends })
  }

  @swaps.push(trades)
  @next_swap_day = @today + 8
}
