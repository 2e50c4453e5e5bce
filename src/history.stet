// Follows each child through the records. It matches offers with their answers, and acceptances
// with the withdrawals that belong to the same move. It knows nothing about vacancies.
import time { Date }
import ./district { District, GradeId }
import ./records { Record }
import ./sheet { Source }

part renewals, proofs/history

// A position in `History.offers`. An offer that was accepted is a move.
pub type OfferId = Size

pub type Outcome = unanswered | declined | expired | accepted

pub data Offer {
  student: Text,
  grade: GradeId,
  made: Date,
  outcome: Outcome,
  ended: Date,  // For an unanswered offer, this is the report's date.
  source: Source,
  deadline: Date? = none,
}

// A child giving up a place.
pub data Leaving {
  student: Text,
  grade: GradeId,
  date: Date,
  arrival: OfferId?,  // the move that had brought the child here
  move: OfferId?,     // the move that frees this place, or none if the child just left
  source: Source,
}

// A child who had a new place while they still held another.
pub data Overlap { move: OfferId, kept: GradeId, since: Date, until: Date? }

pub data Request { student: Text, grade: GradeId, date: Date, rank: u32? }
pub data Cancellation { student: Text, grade: GradeId, date: Date }

// A record that contradicts the others, and what was done about it.
pub data Doubt { source: Source, message: Text }

pub data History {
  offers: List<Offer>,      // in the order in which they were made
  leavings: List<Leaving>,  // by date, and then by the child's name
  overlaps: List<Overlap>,
  kept: Map<OfferId, GradeId>,  // an old place that the mover still holds
  requests: List<Request>,  // by date, without those for a place that the child has or has on offer
  cancellations: List<Cancellation>,
  families: Map<Text, Text>,  // by student
  doubts: List<Doubt>,
  release: Release,
}

// Only an accepted offer frees a place, and the place is that same child's.
pub spec fn History.frees_by_moves(self) -> Bool {
  every leaving in @leavings { is_move_by(leaving.student, leaving.move, @offers) }
}

pub spec fn History.frees_at_most_one(self) -> Bool {
  every id: OfferId { @leavings.count(leaving => leaving.move == id) <= 1 }
}

// No offer is accepted before it's made.
pub spec fn History.is_in_order(self) -> Bool {
  every offer in @offers { offer.is_in_order() }
}

spec fn Offer.is_in_order(self) -> Bool { @outcome != :accepted or @made <= @ended }

// Whether a mover's old place can be free before a withdrawal says so. With `on_acceptance`, it's
// free at once if no withdrawal follows, and otherwise as soon as an offer needs it.
pub type Release = on_acceptance | on_withdrawal

// One child's time in one place. With no arrival, it began before the records did.
data Stay {
  grade: GradeId,
  arrival: OfferId? = none,
  named: GradeId? = none,  // the old place, if the arrival gave one
  move: OfferId? = none,
  end: End? = none,
}

data End { date: Date, source: Source, is_withdrawal: Bool }

// An expiry record, and the offer that it was about.
data Expiry { date: Date, offer: OfferId }

data Child { offers: List<OfferId> = [], stays: List<Stay> = [], expiries: List<Expiry> = [] }

type Tracer {
  district: read District,
  as_of: Date,
  release: Release,
  offers: List<Offer> = [],
  requests: List<Request> = [],
  cancellations: List<Cancellation> = [],
  families: Map<Text, Text> = Map(),
  doubts: List<Doubt> = [],
}

spec fn is_move_by(student: Str, move: OfferId?, offers: [Offer]) -> Bool {
  if move is some(id) {
    id < offers.size and offers[id].student == student and offers[id].outcome == :accepted
  } else {
    true
  }
}

// Splits the records into runs that are about one child on one day.
fn split_into_days(all: [Record]) -> List<[Record]> {
  proved require is_by_date(all)
  claim every day in result {
    day.size > 0 and every record in day {
      record.date == day[0].date and record.student == day[0].student
    }
  }

  claim every at in 1..result.size { result[at - 1][0].date <= result[at][0].date }

  days = all.chunks_by(record => (record.date, record.student[..]))
  proof runs_are_in_order(all, days)
  days
}

// No record may be dated after `as_of`.
pub fn trace(take all: List<Record>, district: District, as_of: Date, release: Release) -> History {
  claim result.frees_at_most_one() and result.frees_by_moves() and result.is_in_order()

  all.sort_by(record => (record.date, record.student[..], tie_break(record)))

  var tracer = Tracer { district, as_of, release }, children = Map<Text, Child>()
  days = split_into_days(all)
  for done, day in days {
    invariant every student, child in children { is_sound(child, student, tracer.offers) }
    invariant if done == 0 {
      tracer.offers.is_empty()
    } else {
      are_made_by(tracer.offers, days[done - 1][0].date)
    }

    edit child = children.get_or_insert(day[0].student, Child {})
    var pending = day.sorted_by(record => tracer.turn(child, record)), repeat: Size? = none
    spec before = tracer.offers
    while not pending.is_empty() {
      invariant every record in pending {
        record.student == day[0].student and record.date == day[0].date
      }

      invariant are_made_by(tracer.offers, day[0].date)
      invariant is_sound(child, day[0].student, tracer.offers) and grows(before, tracer.offers)

      at = repeat else child.next_of(pending)
      record = pending.remove(at)
      tracer.apply(edit child, record)

      // An acceptance's repeats come next, while the child still has the place, and so are set
      // aside.
      repeat = if pending.get(at) is some(it) and repeats_acceptance(it, record) {
        at
      } else {
        none
      }
    }
  }

  date_moves_by_withdrawals(edit children, edit tracer.offers)
  tracer.requests.retain(
    request => not is_needless(request, children[request.student], tracer.offers)
  )
  Tracer { offers, requests, cancellations, families, doubts, .. } = take tracer
  overlaps = list_overlaps(children, offers)
  kept = list_kept(children, offers)
  leavings = list_leavings(children, proof_only(offers))
  needless = list_needless_offers(children, offers, district)
  History {
    offers,
    leavings,
    overlaps,
    kept,
    requests,
    cancellations,
    families,
    doubts: doubts + needless,
    release,
  }
}

// Whether the child has the place, which only a later record may show, or has it on offer. A
// request comes after that day's refusals of older offers, and before all else.
fn is_needless(request: Request, child: Child, offers: [Offer]) -> Bool {
  Request { grade, date, .. } = request
  has_place = child.stays.any(stay => {
    stay.grade == grade
      and (stay.arrival.map(id => offers[id].made < date) else true)
      and date <= (stay.end?.date else date)
  })

  // Only the latest offer from a grade can still be out.
  earlier = child.offers[..child.offers.partition_point(id => offers[id].made < date)]
  latest = offers[earlier.last_where(id => offers[id].grade == grade) else return has_place]
  has_place or date < latest.ended or latest.outcome == :unanswered
}

// Offers of a place that the child already has, which only a later record may show. Nothing says
// which of the records is wrong, so none is set aside.
fn list_needless_offers(
  children: Map<Text, Child>,
  offers: [Offer],
  district: District,
) -> List<Doubt> {
  var doubts = List<Doubt>()
  for student, child in children {
    for id in child.offers {
      offer = offers[id]
      earlier = child.stays.last_where(
        stay => stay.grade == offer.grade and (stay.arrival else -1) < id
      ) else continue
      if earlier.end is some(end) and end.date <= offer.made { continue }

      message = "{student} is offered {district.name(offer.grade)}, "
        + "but other records show a place there, and all are counted"
      doubts.push(Doubt { source: offer.source, message })
    }
  }

  doubts
}

fn list_leavings(children: Map<Text, Child>, offers: ProofOnly<List<Offer>>) -> List<Leaving> {
  proved require every student, child in children { is_sound(child, student, offers) }
  claim every id: OfferId { result.count(leaving => leaving.move == id) <= 1 }
  claim every leaving in result { is_move_by(leaving.student, leaving.move, offers) }

  var leavings = List<Leaving>()
  for student, child in children {
    invariant every id: OfferId { leavings.count(leaving => leaving.move == id) <= 1 }
    invariant every leaving in leavings {
      is_move_by(leaving.student, leaving.move, offers) and not _rest.has(leaving.student)
    }

    spec earlier = leavings
    for done, Stay { grade, arrival, named: _, move, end } in child.stays {
      invariant every id: OfferId {
        leavings.count(leaving => leaving.move == id)
          <= earlier.count(leaving => leaving.move == id)
            + child.stays[..done].count(stay => stay.move == id)
      }

      invariant every leaving in leavings {
        is_move_by(leaving.student, leaving.move, offers)
          and (leaving.student == student or earlier.has(leaving))
      }

      End { date, source, .. } = end else continue
      leavings.push(Leaving { student, grade, date, arrival, move, source })
    }
  }

  leavings.sort_by(leaving => (leaving.date, leaving.student[..], leaving.grade))
  leavings
}

// A move that's dated by an early withdrawal may come before one that was accepted sooner.
fn Child.stays_by_date(self, offers: [Offer]) -> List<Stay> {
  @stays.sorted_by(
    stay => stay.arrival.map(id => Int(offers[id].ended.day_number())) else Int.min_value()
  )
}

// A child who moves on from a new place still owes the old one, unless that move has freed a place
// or has been given up.
fn list_kept(children: Map<Text, Child>, offers: [Offer]) -> Map<OfferId, GradeId> {
  var kept = Map<OfferId, GradeId>()
  for _, child in children {
    stays = child.stays_by_date(offers)
    for at, stay in stays {
      move = stay.arrival else continue
      oldest = stays[..at].first_where(it => it.end is none) else continue
      if stay.end is none {
        kept[move] = oldest.grade
      } else if not child.has_given_up(move) {
        owed = stays.first_where(it => it.move == move) else oldest
        if owed.end is none { kept[move] = owed.grade }
      }
    }
  }

  kept
}

// A move that overlaps several older places is listed once, with the one that was kept longest.
fn list_overlaps(children: Map<Text, Child>, offers: [Offer]) -> List<Overlap> {
  var overlaps = List<Overlap>()
  for _, child in children {
    stays = child.stays_by_date(offers)
    for at, stay in stays {
      found = stays[..at].filter_map(older => overlap_of(older, stay, offers))
      overlaps.push(
        found.max_by(overlap => (overlap.until is none, overlap.until else overlap.since))
          else continue
      )
    }
  }

  overlaps.sort_by(overlap => (overlap.since, overlap.move))
  overlaps
}

fn overlap_of(older: Stay, newer: Stay, offers: [Offer]) -> Overlap? {
  move = try newer.arrival
  since = offers[move].ended
  until = [older.end?.date, newer.end?.date].filter_map(date => date).min()
  if older.grade == newer.grade or (until is some(date) and date <= since) { return none }
  Overlap { move, kept: older.grade, since, until }
}

// Puts a child's records for one day in an order that doesn't depend on where they were read.
fn tie_break(record: Record) -> (Int, Int, Int, Str) {
  (kind, detail) = match record.event {
    :refusal => (0, 0)
    :expiry => (1, 0)
    :offer(expires) => (2, expires.map(date => Int(date.day_number())) else Int.max_value())
    :acceptance(from) => (3, from.map(grade => Int(grade)) else Int.max_value())
    :withdrawal => (4, 0)
    :request(rank) => (5, -Int(rank else 0))  // The lowest rank comes last, and so stands.
    :cancellation => (6, 0)
  }

  (record.grade, kind, detail, record.family else "")
}

// Records have no time of day, so a child's are taken in the order that makes sense of them.
fn Tracer.turn(self, child: Child, record: Record) -> Int {
  match record.event {
    :refusal | :expiry if @offer_out(child, record) is not none => 0
    :request(_) => 1
    :offer(_) => 2
    :acceptance(_) => 3
    :refusal | :expiry => 4
    :withdrawal => 5
    :cancellation => 6
  }
}

// Returns the position of the record to take next. A move out of a place waits for a move into it
// on the same day. If the moves go round in a loop, it starts from a place that the child holds.
// Withdrawals start with the place that the child has had longest.
fn Child.next_of(self, pending: [Record]) -> Size {
  if pending[0].event == :withdrawal {
    withdrawals = pending[..pending.partition_point(it => it.event == :withdrawal)]
    return withdrawals.find_min_by(
      it => @stays.find_last_where(stay => stay.grade == it.grade) else -1
    ) else panic("there's a record")
  }

  moves = pending[..pending.find_where(it => it.event is not :acceptance(_)) else pending.size]
  if moves.size < 2 { return 0 }

  ahead = Set.of(moves.map(move => move.grade))
  moves.find_where(move => not (move.event is :acceptance(some(from)) and ahead.has(from)))
    else moves.find_where(move => move.event is :acceptance(some(from)) and @holds(from))
    else 0
}

// Both records are about one child on one day. `tie_break` puts such records side by side.
fn repeats_acceptance(record: Record, first: Record) -> Bool {
  first.event is :acceptance(_) and record.event == first.event and record.grade == first.grade
}

fn Child.holds(self, grade: GradeId) -> Bool {
  @stays.any(stay => stay.grade == grade and stay.end is none)
}

fn Tracer.apply(edit self, edit child: Child, record: Record) {
  proved require is_sound(child, record.student, @offers)
  proved require are_made_by(@offers, record.date)
  claim is_sound(child, record.student, @offers) and grows(old @offers, @offers)
  claim are_made_by(@offers, record.date)

  // A request or a cancellation changes no offer, and none of the child's places.
  claim if record.event is :request(_) | :cancellation {
    @offers == old @offers and child == old child
  }

  if record.family is some(family) {
    known = copy @families.get_or_insert(record.student, family)
    if known != family {
      @doubt(record, "is in family {known}, so {family} is ignored")
    }
  }

  match record.event {
    :offer(expires) => @make_offer(edit child, record, expires)
    :refusal => @end_offer(child, record, :declined)
    :expiry => @expire(edit child, record)
    :acceptance(from) => @accept(edit child, record, from)
    :withdrawal => @withdraw(edit child, record)
    :request(rank) => @requests.push(Request {
      student: record.student,
      grade: record.grade,
      date: record.date,
      rank,
    })
    :cancellation => @cancellations.push(Cancellation {
      student: record.student,
      grade: record.grade,
      date: record.date,
    })
  }
}

fn Tracer.doubt(edit self, record: Record, message: Str) {
  @doubts.push(Doubt { source: record.source, message: "{record.student} {message}" })
}

fn Tracer.set_aside(edit self, record: Record, reason: Str) {
  @doubt(record, "{reason} {@district.name(record.grade)}, so this record is ignored")
}

fn Tracer.latest_offer(self, child: Child, grade: GradeId) -> OfferId? {
  child.offers[try child.offers.find_last_where(id => @offers[id].grade == grade)]
}

// The offer that this record could answer. One can still be answered on the day that it expires.
fn Tracer.offer_out(self, child: Child, record: Record) -> OfferId? {
  id = try @latest_offer(child, record.grade)
  offer = @offers[id]
  if offer.outcome is :unanswered | :expired and record.date <= offer.ended { id } else { none }
}

// An offer starts with the ending that it will have if nobody answers it.
fn Tracer.add_offer(edit self, edit child: Child, record: Record, expires: Date?) -> OfferId {
  (outcome, ended) = if expires is some(deadline) and deadline <= @as_of {
    (Outcome.expired, deadline)
  } else {
    (Outcome.unanswered, @as_of)
  }

  id = @offers.size
  @offers.push(Offer {
    student: record.student,
    grade: record.grade,
    made: record.date,
    outcome,
    ended,
    source: record.source,
    deadline: expires,
  })

  child.offers.push(id)
  id
}

fn Tracer.make_offer(edit self, edit child: Child, record: Record, expires: Date?) {
  if @offer_out(child, record) is some(id) {
    ends_today = @offers[id].outcome == :expired and @offers[id].ended == record.date
    is_repeat = @offers[id].made == record.date and expires == record.date
    if is_repeat or not ends_today { return @set_aside(record, "already has an offer from") }
  }

  _ = @add_offer(edit child, record, expires)
}

fn Tracer.expire(edit self, edit child: Child, record: Record) {
  if @latest_offer(child, record.grade) is some(latest) {
    lapsed = @lapsed_offer(child, record, latest)
    child.expiries.push(Expiry { date: record.date, offer: lapsed else latest })
    if lapsed is not none { return }
  }

  @end_offer(child, record, :expired)
}

// The older offer that this expiry is about, if the latest is too new to have expired, and one
// before it ran out with no expiry on record. A day's expiries are all about the same offer.
fn Tracer.lapsed_offer(self, child: Child, expiry: Record, latest: OfferId) -> OfferId? {
  Offer { grade, made, deadline, .. } = @offers[latest]
  if expiry.date != made and expiry.date >= (deadline else made) { return none }

  previous =
    child.expiries.last_where(it => it.date < expiry.date and @offers[it.offer].grade == grade)
  first_unfiled = child.offers.partition_point(id => id <= (previous?.offer else -1))
  child.offers[first_unfiled..].last_where(
    id => id < latest and @offers[id].grade == grade and @offers[id].outcome == :expired
  )
}

fn Tracer.end_offer(edit self, child: Child, record: Record, outcome: Outcome) {
  if @offer_out(child, record) is some(id) {
    @offers[id].outcome = outcome
    @offers[id].ended = record.date
    return
  }

  // A refusal that comes after the deadline changes nothing, and isn't a mistake.
  has_expired = @latest_offer(child, record.grade) is some(id) and @offers[id].outcome == :expired
  if not has_expired { @set_aside(record, "has no open offer from") }
}

fn Tracer.accept(edit self, edit child: Child, record: Record, from: GradeId?) {
  proved require is_sound(child, record.student, @offers)
  proved require are_made_by(@offers, record.date)
  claim is_sound(child, record.student, @offers) and grows(old @offers, @offers)
  claim are_made_by(@offers, record.date)

  if child.holds(record.grade) { return @set_aside(record, "already has a place at") }

  // With no offer on record, it counts as offered and accepted on the same day.
  id = @offer_out(child, record) else @add_offer(edit child, record, none)
  @offers[id].outcome = :accepted
  @offers[id].ended = record.date
  since = child.offered_since(id, @offers)
  has_left = from is some(grade) and @leave_named_place(edit child, record, id, grade, since)
  if not has_left
      and child.stays.find_where(it => it.was_left_for(record.grade, since)) is some(at) {
    child.stays[at].move = id
  }

  child.stays.push(Stay { grade: record.grade, arrival: id, named: from })
}

// Returns whether this move is the one that frees the place.
fn Tracer.leave_named_place(
  edit self,
  edit child: Child,
  record: Record,
  id: OfferId,
  from: GradeId,
  offered_since: Date,
) -> Bool {
  proved require is_sound(child, record.student, @offers)
    and is_move_by(record.student, id, @offers)
  proved require every stay in child.stays { stay.move != id }
  claim is_sound(child, record.student, @offers) and @offers == old @offers
  claim result or every stay in child.stays { stay.move != id }

  at = child.latest_stay(from)
  is_tied = child.is_tied_to_move(at)

  // A family that's holding one new place will name the same old one again for the next.
  is_second_choice = child.stays.any(held => held.end is none and held.named == from)
  edit stay = child.stays[at]
  if is_tied or (stay.is_withdrawn() and not stay.was_left_for(record.grade, offered_since)) {
    if not is_second_choice {
      @doubt(record, "had already moved out of {@district.name(from)}, so from_school is ignored")
    }

    return false
  }

  stay.move = id
  if @release == :on_acceptance and not stay.is_withdrawn() {
    stay.end = End { date: record.date, source: record.source, is_withdrawal: false }
  }

  true
}

fn Stay.is_withdrawn(self) -> Bool { @end is some(end) and end.is_withdrawal }

// Whether the child withdrew from here, for no other move, while an offer from `grade` was out.
fn Stay.was_left_for(self, grade: GradeId, offered_since: Date) -> Bool {
  @move is none and @grade != grade and @end is some(end) and end.date >= offered_since
}

fn Tracer.withdraw(edit self, edit child: Child, record: Record) {
  proved require is_sound(child, record.student, @offers)
  proved require are_made_by(@offers, record.date)
  claim is_sound(child, record.student, @offers) and grows(old @offers, @offers)
  claim are_made_by(@offers, record.date)

  // A child who has left and come back today is withdrawing from the first of those stays, however
  // many records say so.
  at = child.stays.find_where(stay => stay.grade == record.grade and stay.end?.date == record.date)
    else child.latest_stay(record.grade)
  if child.stays[at].is_withdrawn() { return @set_aside(record, "has already withdrawn from") }

  if not child.is_tied_to_move(at) { child.stays[at].move = child.move_out_of(at) }
  child.stays[at].end = End { date: record.date, source: record.source, is_withdrawal: true }
}

// Returns the position of the child's latest stay in this grade. If the records have shown none,
// the child must have been there from the start.
fn Child.latest_stay(edit self, grade: GradeId) -> Size {
  if @stays.find_last_where(stay => stay.grade == grade) is some(at) { return at }
  @stays.insert(0, Stay { grade })
  0
}

// The child's first move since this stay began that hasn't freed a place and hasn't been given up.
fn Child.move_out_of(self, at: Size) -> OfferId? {
  claim if result is some(id) {
    @stays.any(stay => stay.arrival == id) and every stay in @stays { stay.move != id }
  }

  for later in @stays[at + 1..] {
    id = later.arrival else continue
    if not @stays.any(stay => stay.move == id) and not @has_given_up(id) { return id }
  }

  none
}

// An acceptance that names an old place lets go of it if the child backs out before withdrawing.
fn Child.is_tied_to_move(self, at: Size) -> Bool {
  @stays[at].move is some(move) and (@stays[at].is_withdrawn() or not @has_given_up(move))
}

// Whether the child no longer has the place that this move took, or any that it led on to.
fn Child.has_given_up(self, move: OfferId) -> Bool {
  var latest = move
  for stay in @stays {
    if stay.arrival == latest and stay.end is not none { latest = stay.move else return true }
  }

  false
}
