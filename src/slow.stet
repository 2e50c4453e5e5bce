// Lists the slow offers that pushed moves past opening day.
import time { Date }
import ./blame { Link }
import ./chains { Attempt, Chain, Place }

pub data SlowOffer {
  chain: Int,  // This and `step` count from 1.
  step: Int,
  place: Place,
  offer: Attempt,
  pushed_alone: Int,
  pushed_with_others: Int,
}

// Also marks the moves that were pushed. The offers that did the most harm come first.
pub fn find(edit all: List<Chain>, opening_day: Date) -> List<SlowOffer> {
  var found = List<SlowOffer>()
  for at, edit chain in all { found.append(find_in(edit chain, at + 1, opening_day)) }
  found.sort_by(slow => (-slow.pushed_alone - slow.pushed_with_others, -slow.offer.days_over))
  found
}

fn link_of(offer: Attempt) -> Link {
  Link {
    ended: offer.until.day_number(),
    days_over: u32(offer.days_over),
    is_move: offer.outcome == :accepted,
  }
}

fn find_in(edit chain: Chain, number: Int, opening_day: Date) -> List<SlowOffer> {
  links = chain.steps.flat_map(step => step.offers.map(link_of))
  pushes = blame.find_pushes(links, opening_day.day_number())

  var found = List<SlowOffer>(), at = 0
  for step_at, edit step in chain.steps {
    for offer in step.offers {
      share = blame.share_of(links, pushes, at, opening_day.day_number())
      if share.alone + share.with_others > 0 {
        found.push(SlowOffer {
          chain: number,
          step: step_at + 1,
          place: step.place,
          offer,
          pushed_alone: share.alone,
          pushed_with_others: share.with_others,
        })
      }

      at += 1
    }

    // A step's move is its last offer.
    if edit step.move is some(move) and pushes[at - 1] != :not_pushed { move.timing = :pushed_late }
  }

  found
}
