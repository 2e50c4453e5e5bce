// Checks that a report accounts for each move separately. Equal totals wouldn't show that, since
// one move could be lost and another counted twice.
import ./history { Leaving, Offer, OfferId }

// `filling` names the move for each place that the report shows being filled.
pub spec fn fills_exactly_one(offers: [Offer], filling: [OfferId]) -> Bool {
  every id in filling { id < offers.size } and every id, offer in offers {
    filling.count_of(id) == if offer.outcome == :accepted { 1 } else { 0 }
  }
}

// `freeing` names the move for each place that the report shows a mover giving up.
pub spec fn frees_at_most_one(offers: [Offer], leavings: [Leaving], freeing: [OfferId]) -> Bool {
  every id in freeing { id < offers.size } and every id in 0..offers.size {
    freeing.count_of(id) == if leavings.any(leaving => leaving.move == id) { 1 } else { 0 }
  }
}

pub fn check_filled(offers: [Offer], filling: [OfferId]) -> Bool {
  claim result == fills_exactly_one(offers, filling)

  has_each_once(filling, offers.map(offer => offer.outcome == :accepted))
}

pub fn check_freed(offers: [Offer], leavings: [Leaving], freeing: [OfferId]) -> Bool {
  claim result == frees_at_most_one(offers, leavings, freeing)

  var frees = List.filled(offers.size, false)
  for done, leaving in leavings {
    invariant every id, it in frees { it == leavings[..done].any(each => each.move == id) }

    if leaving.move is some(move) { frees[move] = true }
  }

  has_each_once(freeing, frees)
}

// Whether `ids` has each position that's wanted once, and nothing else.
fn has_each_once(ids: [Size], wanted: [Bool]) -> Bool {
  claim result
    == (every id in ids { id < wanted.size } and every id, is_wanted in wanted {
      ids.count_of(id) == if is_wanted { 1 } else { 0 }
    })

  var counts = List.filled(wanted.size, 0)
  for done, id in ids {
    invariant every at, count in counts { count == ids[..done].count_of(at) }

    if id >= wanted.size { return false }
    counts[id] += 1
  }

  every id, count in counts {
    count == if wanted[id] { 1 } else { 0 }
  }
}
