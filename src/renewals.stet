// A family has decided by the time that it withdraws, so its move counts from then. It accepted the
// offer that was out that day, and any renewals of that offer are as if they'd never been made.
part of history

// The day since which this offer has been out, counting the offers that it renews. An offer renews
// one that expired that day or the day before.
fn Child.offered_since(self, last: OfferId, offers: [Offer]) -> Date {
  var since = offers[last].made
  for id in reverse @offers {
    offer = offers[id]
    if id >= last or offer.grade != offers[last].grade { continue }
    if offer.outcome != :expired or time.days_between(offer.ended, since) > 1 { break }
    since = offer.made
  }

  since
}

// This comes after all the records are matched, since those may still refer to the renewals.
fn date_moves_by_withdrawals(edit children: Map<Text, Child>, edit offers: List<Offer>) {
  proved require every student, child in children { is_sound(child, student, offers) }
  proved require every offer in offers { offer.is_in_order() }
  claim every student, child in children { is_sound(child, student, offers) }
  claim every offer in offers { offer.is_in_order() }

  // A move takes the first offer's turn, and the renewals lose theirs.
  var turns = List.filled_by(offers.size, id => some(OfferId(id)))
  for _, child in children {
    for stay in child.stays {
      (some(move), some(end)) = (stay.move, stay.end) else continue
      if offers[move].ended <= end.date { continue }

      here = child.offers.filter(id => id <= move and offers[id].grade == offers[move].grade)
      at = here.find_last_where(id => offers[id].made <= end.date) else panic("an offer was out")
      offers[move] = Offer { ..offers[here[at]], outcome: :accepted, ended: end.date }
      turns[here[at]] = move
      for renewal in here[at + 1..] { turns[renewal] = none }
    }
  }

  if turns.has(none) {
    keep_only(turns.filter_map(id => id), edit children, edit offers)
  }
}

// Keeps these offers, which include every move, and numbers them in this order.
fn keep_only(kept: [OfferId], edit children: Map<Text, Child>, edit offers: List<Offer>) {
  var new_ids = List<OfferId?>.filled(offers.size, none)
  for new_id, id in kept { new_ids[id] = new_id }

  offers = kept.map(id => offers[id])
  for _, edit child in children {
    child.offers = child.offers.filter_map(id => new_ids[id]).sorted()
    for edit stay in child.stays {
      stay.arrival = renumber(stay.arrival, new_ids)
      stay.move = renumber(stay.move, new_ids)
    }
  }
}

fn renumber(move: OfferId?, new_ids: [OfferId?]) -> OfferId? {
  some(new_ids[try move] else panic("every move is kept"))
}
