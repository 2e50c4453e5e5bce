// Decides which slow offers pushed a chain's moves past opening day. It supposes that if an offer
// had been quicker, all that came after it would have been as many days earlier, as far as
// each later offer's limit allows.
import time { DayNumber }

// One offer in a chain: the day that it ended, and how much longer it took than it should have.
// Of the days that earlier offers could have saved, no more than `limit` carry on to it. That
// comes from `carry.Limit`.
pub data Link { ended: DayNumber, days_over: u32, is_move: Bool, limit: u32? }

// Making an offer and answering it each have their own allowance.
pub fn days_over(days_to_offer: Int, days_to_answer: Int, allowance: u32) -> Int {
  require days_to_offer >= 0 and days_to_answer >= 0
  claim (result == 0) == (days_to_offer <= allowance and days_to_answer <= allowance)
  claim result + min(days_to_offer, allowance) + min(days_to_answer, allowance)
    == days_to_offer + days_to_answer

  max(days_to_offer - allowance, 0) + max(days_to_answer - allowance, 0)
}

// Whether this is a move after opening day that would have been on time, had it been `days`
// earlier.
pub spec fn is_rescued(link: Link, days: Int, opening_day: Int) -> Bool {
  link.is_move and link.ended - days <= opening_day < link.ended
}

// What's left at this offer of the days that earlier ones could have saved.
spec fn carried(days: Int, link: Link) -> Int {
  if link.limit is some(limit) and limit < days { limit } else { days }
}

// How much earlier the last of these offers would have ended, had none of them been slow.
pub spec fn saved_together(links: [Link]) -> Int {
  claim 0 <= result <= links.sum(link => link.days_over)
  claim if links.all(link => link.limit is none) { result == links.sum(link => link.days_over) }

  last = links.last() else return 0
  carried(saved_together(links[..links.size - 1]), last) + last.days_over
}

// How much earlier the offer `at` would have ended, had just the one at `slow` been prompt.
spec fn saved_alone(links: [Link], slow: Int, at: Int) -> Int {
  decreases at
  claim 0 <= result <= (links.get(slow)?.days_over else 0)

  if not (0 <= slow <= at < links.size) { return 0 }
  if at == slow {
    links[slow].days_over
  } else {
    carried(saved_alone(links, slow, at - 1), links[at])
  }
}

// How many of the days that earlier offers could have saved carry on to this one.
fn Link.carry(self, days: Int) -> Int { min(days, Int(@limit else return days)) }

// What made a move late: one slow offer that was enough by itself, or only several together.
pub type Push = not_pushed | by_one | by_several

pub fn find_pushes(links: [Link], opening_day: DayNumber) -> List<Push> {
  claim result.size == links.size
  claim every at, link in links {
    (result[at] != :not_pushed) == is_rescued(link, saved_together(links[..at + 1]), opening_day)
  }

  claim every at, link in links {
    (result[at] == :by_one)
      == any i in 0..at + 1 { is_rescued(link, saved_alone(links, i, at), opening_day) }
  }

  // A chain with no slow offer has nobody to blame.
  claim if links.all(link => link.days_over == 0) { result.all(push => push == :not_pushed) }

  var pushes = List<Push>(), total = 0, longest = 0
  for done, link in links {
    invariant pushes.size == done
    invariant every i in 0..done { saved_alone(links, i, done - 1) <= longest }
    invariant longest == 0 or any i in 0..done { saved_alone(links, i, done - 1) == longest }
    invariant total == saved_together(links[..done]) and total >= longest

    total = link.carry(total) + link.days_over
    longest = max(link.carry(longest), Int(link.days_over))
    days_late = link.ended - opening_day
    pushes.push(
      if not link.is_move or days_late <= 0 or days_late > total {
        :not_pushed
      } else if days_late <= longest {
        :by_one
      } else {
        :by_several
      }
    )
  }

  pushes
}

// How many moves an offer pushed late by itself, and how many only together with others.
pub data Share { alone: Int, with_others: Int }

// `pushes` comes from `find_pushes`.
pub fn share_of(links: [Link], pushes: [Push], slow: Size, opening_day: DayNumber) -> Share {
  require slow < links.size and pushes.size == links.size
  claim result.alone == range_list(slow, links.size)
    .count(at => is_rescued(links[at], saved_alone(links, slow, at), opening_day))

  // An offer whose saved days are all stopped before a move shares no blame for it.
  claim result.with_others == range_list(slow, links.size)
    .count(at => pushes[at] == :by_several and saved_alone(links, slow, at) > 0)

  // An offer that was prompt is never blamed.
  claim if links[slow].days_over == 0 { result.alone == 0 and result.with_others == 0 }

  var share = Share { alone: 0, with_others: 0 }, days = Int(links[slow].days_over)
  if days == 0 { return share }
  for at in slow..links.size {
    invariant days == saved_alone(links, slow, max(at - 1, slow))
    invariant share.alone == range_list(slow, at)
      .count(i => is_rescued(links[i], saved_alone(links, slow, i), opening_day))
    invariant share.with_others == range_list(slow, at)
      .count(i => pushes[i] == :by_several and saved_alone(links, slow, i) > 0)

    link = links[at]
    if at > slow { days = link.carry(days) }
    if link.is_move and opening_day < link.ended <= opening_day + days { share.alone += 1 }
    if pushes[at] == :by_several and days > 0 { share.with_others += 1 }
  }

  share
}
