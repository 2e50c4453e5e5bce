// Accounts for the days that a place waited.
import time { DayNumber }

// The time for which an offer was out. An offer that's answered on the day it's made takes 0 days.
// `unwanted_before` counts only the days since the offer before it.
pub data Span { since: DayNumber, until: DayNumber, unwanted_before: Int = 0 }

// One offer's part of a place's days: the idle days before it, and the days that it was out.
pub data OfferDays { idle: Int, on_offer: Int }

pub data PlaceDays { by_offer: List<OfferDays>, idle: Int, unwanted: Int, on_offer: Int }

// Splits the days from when a place opened until `end`, given its offers one after another.
pub fn split(
  opened: DayNumber,
  spans: [Span],
  end: DayNumber,
  unwanted_after: Int = 0,
) -> PlaceDays {
  require opened <= end
  require every at, span in spans {
    opened <= span.since <= span.until <= end and (at == 0 or spans[at - 1].until <= span.since)
  }

  require every at, span in spans {
    0 <= span.unwanted_before <= span.since - (if at == 0 { opened } else { spans[at - 1].until })
  }

  require 0 <= unwanted_after <= end - (spans.last()?.until else opened)

  claim result.idle + result.unwanted + result.on_offer == end - opened
  claim result.unwanted == spans.sum(span => span.unwanted_before) + unwanted_after
  claim result.on_offer == spans.sum(span => span.until - span.since)
  claim result.idle >= 0 and result.unwanted >= 0 and result.on_offer >= 0
  claim result.by_offer.size == spans.size
  claim every at, own in result.by_offer {
    own.on_offer == spans[at].until - spans[at].since
      and own.idle + spans[at].unwanted_before
        == spans[at].since - (if at == 0 { opened } else { spans[at - 1].until })
  }

  var by_offer = List<OfferDays>()
  var idle = 0
  var unwanted = unwanted_after
  var on_offer = 0
  var free_since = opened
  for span in spans {
    own = OfferDays {
      idle: span.since - free_since - span.unwanted_before,
      on_offer: span.until - span.since,
    }

    idle += own.idle
    unwanted += span.unwanted_before
    on_offer += own.on_offer
    by_offer.push(own)
    free_since = span.until
  }

  PlaceDays { by_offer, idle: idle + (end - free_since - unwanted_after), unwanted, on_offer }
}

test "the days before, between and after offers are idle" {
  expect split(10, [], 14) == PlaceDays { by_offer: [], idle: 4, unwanted: 0, on_offer: 0 }
  expect split(10, [Span { since: 12, until: 15 }, Span { since: 15, until: 15 }], 20)
    == PlaceDays {
      by_offer: [OfferDays { idle: 2, on_offer: 3 }, OfferDays { idle: 0, on_offer: 0 }],
      idle: 7,
      unwanted: 0,
      on_offer: 3,
    }
}

test "unwanted days aren't idle" {
  expect split(10, [Span { since: 15, until: 16, unwanted_before: 3 }], 20, unwanted_after: 4)
    == PlaceDays {
      by_offer: [OfferDays { idle: 2, on_offer: 1 }],
      idle: 2,
      unwanted: 7,
      on_offer: 1,
    }
}
