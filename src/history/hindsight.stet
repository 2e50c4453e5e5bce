// Judges requests and offers once all the records are matched, since only a later one may show that
// the child already had the place.
part of history

// A child can't ask for a place that they have, or have on offer. A request comes after that day's
// refusals of older offers, and before all else.
fn Child.can_ask(self, request: Request, offers: [Offer]) -> Bool {
  Request { grade, date, .. } = request
  has_place = @stays.any(stay => {
    stay.grade == grade
      and (stay.arrival.map(id => offers[id].made < date) else true)
      and date <= (stay.end?.date else date)
  })

  // Only the latest offer from a grade can still be out.
  earlier = @offers[..@offers.partition_point(id => offers[id].made < date)]
  has_offer = earlier.last_where(id => offers[id].grade == grade) is some(latest)
    and (date < offers[latest].ended or offers[latest].outcome == :unanswered)
  not has_place and not has_offer
}

// Lists each offer of a place that the child already has. Nothing says which of the records is
// wrong, so none is set aside.
fn doubt_offers_of_own_places(
  children: Map<Text, Child>,
  offers: [Offer],
  district: District,
) -> List<Doubt> {
  var doubts = List<Doubt>()
  for student, child in children {
    for id in child.offers {
      offer = offers[id]
      earlier = child.stays.last_where(
        stay => stay.grade == offer.grade and (stay.arrival else -1) < id
      ) else continue
      if earlier.end is some(end) and end.date <= offer.made { continue }

      message = "{student} is offered {district.name(offer.grade)}, "
        + "but other records show a place there, and all are counted"
      doubts.push(Doubt { source: offer.source, message })
    }
  }

  doubts
}
