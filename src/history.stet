// Follows each child through the records. It matches offers with their answers, and acceptances
// with the withdrawals that belong to the same move. It knows nothing about vacancies. This file
// has the types and the loop over the records, and each file in history/ does one of its jobs.
import time { Date }
import ./district { District, GradeId }
import ./records { Record }
import ./sheet { Source }

part history/day_order, history/offers, history/moves, history/renewals
part history/hindsight, history/held_twice, proofs/history

// A position in `History.offers`. An offer that was accepted is a move.
pub type OfferId = Size

pub type Outcome = unanswered | declined | expired | accepted

pub data Offer {
  student: Text,
  grade: GradeId,
  made: Date,
  outcome: Outcome,
  ended: Date,  // For an unanswered offer, this is the report's date.
  source: Source,
  deadline: Date? = none,
}

// A child giving up a place.
pub data Leaving {
  student: Text,
  grade: GradeId,
  date: Date,
  arrival: OfferId?,  // the move that had brought the child here
  move: OfferId?,     // the move that frees this place, or none if the child just left
  source: Source,
}

// A child who had a new place while they still held another.
pub data Overlap { move: OfferId, older: GradeId, since: Date, until: Date? }

pub data Request { student: Text, grade: GradeId, date: Date, rank: u32? }
pub data Cancellation { student: Text, grade: GradeId, date: Date }

// A record that contradicts the others, and what was done about it.
pub data Doubt { source: Source, message: Text }

pub data History {
  offers: List<Offer>,      // in the order in which they were made
  leavings: List<Leaving>,  // by date, and then by the child's name
  overlaps: List<Overlap>,
  still_held: Map<OfferId, GradeId>,  // by move, an old place that its child has yet to give up
  requests: List<Request>,  // by date, without those for a place that the child has or has on offer
  cancellations: List<Cancellation>,
  families: Map<Text, Text>,  // by student
  doubts: List<Doubt>,
  release: Release,
}

// Only an accepted offer frees a place, and the place is that same child's.
pub spec fn History.frees_by_moves(self) -> Bool {
  every leaving in @leavings { is_move_by(leaving.student, leaving.move, @offers) }
}

pub spec fn History.frees_at_most_one(self) -> Bool {
  every id: OfferId { @leavings.count(leaving => leaving.move == id) <= 1 }
}

// No offer is accepted before it's made.
pub spec fn History.is_in_order(self) -> Bool {
  every offer in @offers { offer.is_in_order() }
}

spec fn Offer.is_in_order(self) -> Bool { @outcome != :accepted or @made <= @ended }

// Whether a mover's old place can be free before a withdrawal says so. With `on_acceptance`, it's
// free at once if no withdrawal follows, and otherwise as soon as an offer needs it.
pub type Release = on_acceptance | on_withdrawal

data Child { offers: List<OfferId> = [], stays: List<Stay> = [], expiries: List<Expiry> = [] }

type Tracer {
  district: read District,
  as_of: Date,
  release: Release,
  offers: List<Offer> = [],
  requests: List<Request> = [],
  cancellations: List<Cancellation> = [],
  families: Map<Text, Text> = Map(),
  doubts: List<Doubt> = [],
}

spec fn is_move_by(student: Str, move: OfferId?, offers: [Offer]) -> Bool {
  if move is some(id) {
    id < offers.size and offers[id].student == student and offers[id].outcome == :accepted
  } else {
    true
  }
}

// No record may be dated after `as_of`.
pub fn trace(take all: List<Record>, district: District, as_of: Date, release: Release) -> History {
  claim result.frees_at_most_one() and result.frees_by_moves() and result.is_in_order()

  all.sort_by(record => (record.date, record.student[..]))

  var tracer = Tracer { district, as_of, release }, children = Map<Text, Child>()
  days = split_into_days(all)
  for done, day in days {
    invariant every student, child in children { is_sound(child, student, tracer.offers) }
    invariant if done == 0 {
      tracer.offers.is_empty()
    } else {
      are_made_by(tracer.offers, days[done - 1][0].date)
    }

    edit child = children.get_or_insert(day[0].student, Child {})
    var pending = tracer.line_up(child, day), at: Size = 0
    spec before = tracer.offers
    while not pending.is_empty() {
      invariant every it in pending {
        it.record.student == day[0].student and it.record.date == day[0].date
      }

      invariant are_made_by(tracer.offers, day[0].date)
      invariant is_sound(child, day[0].student, tracer.offers) and grows(before, tracer.offers)

      at = child.next_of(pending, last: at)
      next = pending.remove(at)
      tracer.apply(edit child, next.record, next.is_repeat)
    }
  }

  date_moves_by_withdrawals(edit children, edit tracer.offers)
  tracer.requests.retain(request => children[request.student].can_ask(request, tracer.offers))
  Tracer { offers, requests, cancellations, families, doubts, .. } = take tracer
  overlaps = list_overlaps(children, offers)
  still_held = list_still_held(children, offers)
  leavings = list_leavings(children, proof_only(offers))
  doubted_offers = doubt_offers_of_own_places(children, offers, district)
  History {
    offers,
    leavings,
    overlaps,
    still_held,
    requests,
    cancellations,
    families,
    doubts: doubts + doubted_offers,
    release,
  }
}

fn Tracer.apply(edit self, edit child: Child, record: Record, is_repeat: Bool) {
  proved require is_sound(child, record.student, @offers)
  proved require are_made_by(@offers, record.date)
  claim is_sound(child, record.student, @offers) and grows(old @offers, @offers)
  claim are_made_by(@offers, record.date)

  // A request or a cancellation changes no offer, and none of the child's places.
  claim if record.event is :request(_) | :cancellation {
    @offers == old @offers and child == old child
  }

  if record.family is some(family) {
    known = copy @families.get_or_insert(record.student, family)
    if known != family {
      @doubt(record, "is in family {known}, so {family} is ignored")
    }
  }

  if is_repeat { return @set_aside(record) }
  match record.event {
    :offer(expires) => @make_offer(edit child, record, expires)
    :refusal => @end_offer(child, record, :declined)
    :expiry => @expire(edit child, record)
    :acceptance(from) => @accept(edit child, record, from)
    :withdrawal => @withdraw(edit child, record)
    :request(rank) => @requests.push(Request {
      student: record.student,
      grade: record.grade,
      date: record.date,
      rank,
    })
    :cancellation => @cancellations.push(Cancellation {
      student: record.student,
      grade: record.grade,
      date: record.date,
    })
  }
}

fn Tracer.doubt(edit self, record: Record, message: Str) {
  @doubts.push(Doubt { source: record.source, message: "{record.student} {message}" })
}

fn Tracer.set_aside(edit self, record: Record) {
  reason = match record.event {
    :offer(_) => "already has an offer from"
    :refusal | :expiry => "has no open offer from"
    :acceptance(_) => "already has a place at"
    :withdrawal => "has already withdrawn from"
    :request(_) | :cancellation => panic("these are never listed as problems")
  }

  @doubt(record, "{reason} {@district.name(record.grade)}, so this record is ignored")
}
