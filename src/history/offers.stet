// Matches each offer with the refusal or the expiry that ends it.
part of history

// An expiry record, and the offer that it was about.
data Expiry { date: Date, offer: OfferId }

// An offer can be renewed on the day that it expires, but no sooner.
fn Tracer.make_offer(edit self, edit child: Child, record: Record, expires: Date?) {
  if @offer_out(child, record) is some(id) {
    ends_today = @offers[id].outcome == :expired and @offers[id].ended == record.date
    if not ends_today { return @set_aside(record) }
  }

  _ = @add_offer(edit child, record, expires)
}

// An offer starts with the ending that it will have if nobody answers it.
fn Tracer.add_offer(edit self, edit child: Child, record: Record, expires: Date?) -> OfferId {
  (outcome, ended) = if expires is some(deadline) and deadline <= @as_of {
    (Outcome.expired, deadline)
  } else {
    (Outcome.unanswered, @as_of)
  }

  id = @offers.size
  @offers.push(Offer {
    student: record.student,
    grade: record.grade,
    made: record.date,
    outcome,
    ended,
    source: record.source,
    deadline: expires,
  })

  child.offers.push(id)
  id
}

fn Tracer.latest_offer(self, child: Child, grade: GradeId) -> OfferId? {
  child.offers[try child.offers.find_last_where(id => @offers[id].grade == grade)]
}

// The offer that this record could answer. One can still be answered on the day that it expires.
fn Tracer.offer_out(self, child: Child, record: Record) -> OfferId? {
  id = try @latest_offer(child, record.grade)
  offer = @offers[id]
  if offer.outcome is :unanswered | :expired and record.date <= offer.ended { id } else { none }
}

fn Tracer.end_offer(edit self, child: Child, record: Record, outcome: Outcome) {
  if @offer_out(child, record) is some(id) {
    @offers[id].outcome = outcome
    @offers[id].ended = record.date
    return
  }

  // A refusal that comes after the deadline changes nothing, and isn't a mistake.
  has_expired = @latest_offer(child, record.grade) is some(id) and @offers[id].outcome == :expired
  if not has_expired { @set_aside(record) }
}

fn Tracer.expire(edit self, edit child: Child, record: Record) {
  if @latest_offer(child, record.grade) is some(latest) {
    lapsed = @lapsed_offer(child, record, latest)
    child.expiries.push(Expiry { date: record.date, offer: lapsed else latest })
    if lapsed is not none { return }
  }

  @end_offer(child, record, :expired)
}

// The older offer that this expiry is about, if the latest is too new to have expired, and one
// before it ran out with no expiry on record. A day's expiries are all about the same offer.
fn Tracer.lapsed_offer(self, child: Child, expiry: Record, latest: OfferId) -> OfferId? {
  Offer { grade, made, deadline, .. } = @offers[latest]
  if expiry.date != made and expiry.date >= (deadline else made) { return none }

  previous =
    child.expiries.last_where(it => it.date < expiry.date and @offers[it.offer].grade == grade)
  first_unfiled = child.offers.partition_point(id => id <= (previous?.offer else -1))
  child.offers[first_unfiled..].last_where(
    id => id < latest and @offers[id].grade == grade and @offers[id].outcome == :expired
  )
}
