// Decides which slow offers pushed a chain's moves past opening day. It supposes that if an offer
// had been quicker, all that came after it would have been as many days earlier.
import time { DayNumber }

// One offer in a chain: the day that it ended, and how much longer it took than it should have.
pub data Link { ended: DayNumber, days_over: u32, is_move: Bool }

// Making an offer and answering it each have their own allowance.
pub fn days_over(days_to_offer: Int, days_to_answer: Int, allowance: u32) -> Int {
  require days_to_offer >= 0 and days_to_answer >= 0
  claim (result == 0) == (days_to_offer <= allowance and days_to_answer <= allowance)
  claim result + min(days_to_offer, allowance) + min(days_to_answer, allowance)
    == days_to_offer + days_to_answer

  max(days_to_offer - allowance, 0) + max(days_to_answer - allowance, 0)
}

// Whether this is a move after opening day that would have been on time, had it been `days`
// earlier.
pub spec fn is_rescued(link: Link, days: Int, opening_day: Int) -> Bool {
  link.is_move and link.ended - days <= opening_day < link.ended
}

// What made a move late: one slow offer that was enough by itself, or only several together.
pub type Push = not_pushed | by_one | by_several

pub fn find_pushes(links: [Link], opening_day: DayNumber) -> List<Push> {
  claim result.size == links.size
  claim every at, link in links {
    (result[at] != :not_pushed)
      == is_rescued(link, links[..at + 1].sum(it => it.days_over), opening_day)
  }

  claim every at, link in links {
    (result[at] == :by_one)
      == any i in 0..at + 1 { is_rescued(link, links[i].days_over, opening_day) }
  }

  // A chain with no slow offer has nobody to blame.
  claim if links.all(link => link.days_over == 0) { result.all(push => push == :not_pushed) }

  var pushes = List<Push>(), total = 0, longest = 0
  for done, link in links {
    invariant pushes.size == done
    invariant every i in 0..done { links[i].days_over <= longest }
    invariant longest == 0 or any i in 0..done { links[i].days_over == longest }
    invariant total == links[..done].sum(it => it.days_over) and total >= longest

    total += link.days_over
    longest = max(longest, Int(link.days_over))
    days_late = link.ended - opening_day
    pushes.push(
      if not link.is_move or days_late <= 0 or days_late > total {
        :not_pushed
      } else if days_late <= longest {
        :by_one
      } else {
        :by_several
      }
    )
  }

  pushes
}

// How many moves an offer pushed late by itself, and how many only together with others.
pub data Share { alone: Int, with_others: Int }

// `pushes` comes from `find_pushes`.
pub fn share_of(links: [Link], pushes: [Push], at: Size, opening_day: DayNumber) -> Share {
  require at < links.size and pushes.size == links.size
  claim result.alone
    == links[at..].count(link => is_rescued(link, links[at].days_over, opening_day))
  claim if links[at].days_over > 0 {
    result.with_others == pushes[at..].count(push => push == :by_several)
  }

  // An offer that was prompt is never blamed.
  claim if links[at].days_over == 0 { result.alone == 0 and result.with_others == 0 }

  if links[at].days_over == 0 { return Share { alone: 0, with_others: 0 } }
  last_day = opening_day + links[at].days_over
  Share {
    alone: links[at..].count(link => link.is_move and opening_day < link.ended <= last_day),
    with_others: pushes[at..].count(push => push == :by_several),
  }
}
