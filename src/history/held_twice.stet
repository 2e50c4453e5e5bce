// Finds the children who had two places at once, and those who still do.
part of history

// A move that overlaps several older places is listed once, with the one that was kept longest.
fn list_overlaps(children: Map<Text, Child>, offers: [Offer]) -> List<Overlap> {
  var overlaps = List<Overlap>()
  for _, child in children {
    stays = child.stays_by_date(offers)
    for at, stay in stays {
      found = stays[..at].filter_map(older => overlap_of(older, stay, offers))
      overlaps.push(
        found.max_by(overlap => (overlap.until is none, overlap.until else overlap.since))
          else continue
      )
    }
  }

  overlaps.sort_by(overlap => (overlap.since, overlap.move))
  overlaps
}

fn overlap_of(older: Stay, newer: Stay, offers: [Offer]) -> Overlap? {
  move = try newer.arrival
  since = offers[move].ended
  until = [older.end?.date, newer.end?.date].filter_map(date => date).min()
  if older.grade == newer.grade or (until is some(date) and date <= since) { return none }
  Overlap { move, older: older.grade, since, until }
}

// A child who moves on from a new place still owes the old one, unless that move has freed a place
// or has been given up.
fn list_still_held(children: Map<Text, Child>, offers: [Offer]) -> Map<OfferId, GradeId> {
  var still_held = Map<OfferId, GradeId>()
  for _, child in children {
    stays = child.stays_by_date(offers)
    for at, stay in stays {
      move = stay.arrival else continue
      oldest = stays[..at].first_where(it => it.end is none) else continue
      if stay.end is none {
        still_held[move] = oldest.grade
      } else if not child.has_given_up(move) {
        owed = stays.first_where(it => it.move == move) else oldest
        if owed.end is none { still_held[move] = owed.grade }
      }
    }
  }

  still_held
}

// A move that's dated by an early withdrawal may come before one that was accepted sooner.
fn Child.stays_by_date(self, offers: [Offer]) -> List<Stay> {
  @stays.sorted_by(
    stay => stay.arrival.map(id => Int(offers[id].ended.day_number())) else Int.min_value()
  )
}
