// A family has decided by the time that it withdraws, so its move counts from then. It accepted the
// offer that was out that day, and any renewals of that offer are as if they'd never been made.
part of history

// The day since which this offer has been out, counting the offers that it renews. An offer renews
// one that expired that day or the day before.
fn Child.offered_since(self, last: OfferId, offers: [Offer]) -> Date {
  var since = offers[last].made
  for id in reverse @offers {
    offer = offers[id]
    if id >= last or offer.grade != offers[last].grade { continue }
    if offer.outcome != :expired or time.days_between(offer.ended, since) > 1 { break }
    since = offer.made
  }

  since
}

// This comes after all the records are matched, since those may still refer to the renewals.
fn date_moves_by_withdrawals(edit children: Map<Text, Child>, edit offers: List<Offer>) {
  proved require every student, child in children { is_sound(child, student, offers) }
  proved require every offer in offers { offer.is_in_order() }
  claim every student, child in children { is_sound(child, student, offers) }
  claim every offer in offers { offer.is_in_order() }

  var turns = List.filled_by(offers.size, id => some(OfferId(id)))
  for _, child in children { child.date_moves(edit offers, edit turns) }

  if turns.has(none) {
    keep_only(turns.filter_map(id => id), edit children, edit offers)
  }
}

// `turns` has the offers in the order in which they were made. A move takes the turn of the offer
// that it's dated back to, and the renewals lose theirs.
fn Child.date_moves(self, edit offers: [Offer], edit turns: [OfferId?]) {
  proved require every offer in offers { offer.is_in_order() }
  claim grows(old offers, offers) and every offer in offers { offer.is_in_order() }

  for stay in @stays {
    (some(move), some(end)) = (stay.move, stay.end) else continue
    if offers[move].ended <= end.date { continue }

    here = @offers.filter(id => id <= move and offers[id].grade == offers[move].grade)
    at = here.find_last_where(id => offers[id].made <= end.date) else panic("an offer was out")
    Offer { made, source, deadline, .. } = copy offers[here[at]]
    offers[move] = Offer { ..offers[move], made, source, deadline, ended: end.date }
    turns[here[at]] = move
    for renewal in here[at + 1..] { turns[renewal] = none }
  }
}

// Keeps these offers, which include every move, and numbers them in this order.
fn keep_only(kept: [OfferId], edit children: Map<Text, Child>, edit offers: List<Offer>) {
  proved require every student, child in children { is_sound(child, student, offers) }
  proved require every offer in offers { offer.is_in_order() }
  claim every student, child in children { is_sound(child, student, offers) }
  claim every offer in offers { offer.is_in_order() }

  var new_ids = List<OfferId?>.filled(offers.size, none)
  for at, id in kept { new_ids[id] = at }

  offers = kept.map(id => offers[id])
  for student, edit child in children {
    child.renumber(new_ids)
    proof renumbering_is_sound(
      (old children)[student],
      child,
      student,
      old offers,
      offers,
      new_ids,
      kept,
    )
  }
}

fn Child.renumber(edit self, new_ids: [OfferId?]) {
  claim is_renumbered(old self, self, new_ids)

  @offers = @offers.filter_map(id => new_ids[id]).sorted()
  @stays = @stays.map(stay => Stay {
    ..stay,
    arrival: new_id(stay.arrival, new_ids),
    move: new_id(stay.move, new_ids),
  })
}

fn new_id(move: OfferId?, new_ids: [OfferId?]) -> OfferId? {
  some(new_ids[try move] else panic("every move is kept"))
}
