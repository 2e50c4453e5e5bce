// Follows a child from place to place, and ties each place that they leave to the move that frees
// it.
part of history

// One child's time in one place. With no arrival, it began before the records did.
data Stay {
  grade: GradeId,
  arrival: OfferId? = none,
  named: GradeId? = none,  // the old place, if the arrival gave one
  move: OfferId? = none,
  end: End? = none,
}

data End { date: Date, source: Source, is_withdrawal: Bool }

fn Stay.is_withdrawn(self) -> Bool { @end is some(end) and end.is_withdrawal }

// Whether the child withdrew from here, for no other move, while an offer from `grade` was out.
fn Stay.was_left_for(self, grade: GradeId, offered_since: Date) -> Bool {
  @move is none and @grade != grade and @end is some(end) and end.date >= offered_since
}

fn Child.holds(self, grade: GradeId) -> Bool {
  @stays.any(stay => stay.grade == grade and stay.end is none)
}

fn Tracer.accept(edit self, edit child: Child, record: Record, from: GradeId?) {
  proved require is_sound(child, record.student, @offers)
  proved require are_made_by(@offers, record.date)
  claim is_sound(child, record.student, @offers) and grows(old @offers, @offers)
  claim are_made_by(@offers, record.date)

  if child.holds(record.grade) { return @set_aside(record) }

  // With no offer on record, it counts as offered and accepted on the same day.
  id = @offer_out(child, record) else @add_offer(edit child, record, none)
  @offers[id].outcome = :accepted
  @offers[id].ended = record.date
  since = child.offered_since(id, @offers)
  has_left = from is some(grade) and @leave_named_place(edit child, record, id, grade, since)
  if not has_left
      and child.stays.find_where(it => it.was_left_for(record.grade, since)) is some(at) {
    child.stays[at].move = id
  }

  child.stays.push(Stay { grade: record.grade, arrival: id, named: from })
}

// Returns whether this move is the one that frees the place.
fn Tracer.leave_named_place(
  edit self,
  edit child: Child,
  record: Record,
  id: OfferId,
  from: GradeId,
  offered_since: Date,
) -> Bool {
  proved require is_sound(child, record.student, @offers)
    and is_move_by(record.student, id, @offers)
  proved require every stay in child.stays { stay.move != id }
  claim is_sound(child, record.student, @offers) and @offers == old @offers
  claim result or every stay in child.stays { stay.move != id }

  at = child.latest_stay(from)
  is_tied = child.is_tied_to_move(at)

  // A family that's holding one new place will name the same old one again for the next.
  is_second_choice = child.stays.any(held => held.end is none and held.named == from)
  edit stay = child.stays[at]
  if is_tied or (stay.is_withdrawn() and not stay.was_left_for(record.grade, offered_since)) {
    if not is_second_choice {
      @doubt(record, "had already moved out of {@district.name(from)}, so from_school is ignored")
    }

    return false
  }

  stay.move = id
  if @release == :on_acceptance and not stay.is_withdrawn() {
    stay.end = End { date: record.date, source: record.source, is_withdrawal: false }
  }

  true
}

fn Tracer.withdraw(edit self, edit child: Child, record: Record) {
  proved require is_sound(child, record.student, @offers)
  proved require are_made_by(@offers, record.date)
  claim is_sound(child, record.student, @offers) and grows(old @offers, @offers)
  claim are_made_by(@offers, record.date)

  // A child who has left and come back today is withdrawing from the first of those stays.
  at = child.stays.find_where(stay => stay.grade == record.grade and stay.end?.date == record.date)
    else child.latest_stay(record.grade)
  if child.stays[at].is_withdrawn() { return @set_aside(record) }

  if not child.is_tied_to_move(at) { child.stays[at].move = child.move_out_of(at) }
  child.stays[at].end = End { date: record.date, source: record.source, is_withdrawal: true }
}

// Returns the position of the child's latest stay in this grade. If the records have shown none,
// the child must have been there from the start.
fn Child.latest_stay(edit self, grade: GradeId) -> Size {
  if @stays.find_last_where(stay => stay.grade == grade) is some(at) { return at }
  @stays.insert(0, Stay { grade })
  0
}

// The child's first move since this stay began that hasn't freed a place and hasn't been given up.
fn Child.move_out_of(self, at: Size) -> OfferId? {
  claim if result is some(id) {
    @stays.any(stay => stay.arrival == id) and every stay in @stays { stay.move != id }
  }

  for later in @stays[at + 1..] {
    id = later.arrival else continue
    if not @stays.any(stay => stay.move == id) and not @has_given_up(id) { return id }
  }

  none
}

// An acceptance that names an old place lets go of it if the child backs out before withdrawing.
fn Child.is_tied_to_move(self, at: Size) -> Bool {
  @stays[at].move is some(move) and (@stays[at].is_withdrawn() or not @has_given_up(move))
}

// Whether the child no longer has the place that this move took, or any that it led on to.
fn Child.has_given_up(self, move: OfferId) -> Bool {
  var latest = move
  for stay in @stays {
    if stay.arrival == latest and stay.end is not none { latest = stay.move else return true }
  }

  false
}

fn list_leavings(children: Map<Text, Child>, offers: ProofOnly<List<Offer>>) -> List<Leaving> {
  proved require every student, child in children { is_sound(child, student, offers) }
  claim every id: OfferId { result.count(leaving => leaving.move == id) <= 1 }
  claim every leaving in result { is_move_by(leaving.student, leaving.move, offers) }

  var leavings = List<Leaving>()
  for student, child in children {
    invariant every id: OfferId { leavings.count(leaving => leaving.move == id) <= 1 }
    invariant every leaving in leavings {
      is_move_by(leaving.student, leaving.move, offers) and not _rest.has(leaving.student)
    }

    spec earlier = leavings
    for done, Stay { grade, arrival, named: _, move, end } in child.stays {
      invariant every id: OfferId {
        leavings.count(leaving => leaving.move == id)
          <= earlier.count(leaving => leaving.move == id)
            + child.stays[..done].count(stay => stay.move == id)
      }

      invariant every leaving in leavings {
        is_move_by(leaving.student, leaving.move, offers)
          and (leaving.student == student or earlier.has(leaving))
      }

      End { date, source, .. } = end else continue
      leavings.push(Leaving { student, grade, date, arrival, move, source })
    }
  }

  leavings.sort_by(leaving => (leaving.date, leaving.student[..], leaving.grade))
  leavings
}
