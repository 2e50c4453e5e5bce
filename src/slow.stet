// Lists the slow offers that pushed moves past opening day.
import json { Json }
import time { Date }
import ./blame { Link }
import ./chains { Attempt, Chain, Linker, Place, Step, Swap }

// It's in either a chain or a swap. Those and `step` count from 1.
pub data SlowOffer {
  chain: Int?,
  swap: Int?,
  step: Int,
  place: Place,
  offer: Attempt,
  pushed_alone: Int,
  pushed_with_others: Int,
}

pub SlowOffer is Json { writes_null = true }

// Also marks the moves that were pushed. The offers that did the most harm come first.
pub fn find(edit all: List<Chain>, edit swaps: List<Swap>, linker: Linker) -> List<SlowOffer> {
  opening_day = linker.calendar.opening_day
  var found = List<SlowOffer>()
  for at, edit chain in all { found.append(find_in(edit chain, at + 1, opening_day)) }
  for at, edit swap in swaps {
    offers = swap.moves.map(move => linker.attempt_in_swap(move.id))
    found.append(find_in_swap(edit swap, at + 1, offers, opening_day))
  }

  found.sort_by(slow => (-slow.pushed_alone - slow.pushed_with_others, -slow.offer.days_over))
  found
}

fn link_of(offer: Attempt) -> Link {
  is_move = offer.outcome == :accepted
  Link {
    ended: offer.until.day_number(),
    days_over: u32(offer.days_over),
    is_move,
    limit: offer.limit.days(is_move),
  }
}

spec fn links_of(steps: [Step]) -> List<Link> { steps.flat_map(step => step.offers.map(link_of)) }

// Whether the last of these offers is a late move that the slow ones among them account for.
spec fn ends_pushed(links: [Link], opening_day: Date) -> Bool {
  links.last() is some(last)
    and blame.is_rescued(last, blame.saved_together(links), opening_day.day_number())
}

fn find_in(edit chain: Chain, number: Int, opening_day: Date) -> List<SlowOffer> {
  // A move is marked just when the days that carry to it from all the slow offers, blamed or not,
  // account for its lateness.
  claim chain.steps.size == (old chain.steps).size
  claim every at, step in old chain.steps {
    if step.move is some(move) {
      is_pushed = ends_pushed(links_of((old chain.steps)[..at + 1]), opening_day)
      chain.steps[at].move?.timing == if is_pushed { :pushed_late } else { move.timing }
    }
  }

  // With waiting lists, a move that was first requested after opening day is never pushed.
  claim every at, step in old chain.steps {
    if step.offers.last() is some(offer)
        and offer.limit.days_waited is not none
        and (offer.asked else offer.made).day_number() > opening_day.day_number() {
      chain.steps[at].move?.timing == step.move?.timing
    }
  }

  // Only a slow offer is blamed.
  claim every slow in result { slow.offer.days_over > 0 }

  spec steps = chain.steps
  links = chain.steps.flat_map(step => step.offers.map(link_of))
  pushes = blame.find_pushes(links, opening_day.day_number())

  var found = List<SlowOffer>(), at = 0
  for step_at, edit step in chain.steps {
    invariant chain.steps.size == steps.size and identical(chain.steps[step_at..], steps[step_at..])
    invariant at == links_of(steps[..step_at]).size
    invariant every slow in found { slow.offer.days_over > 0 }
    invariant every earlier in 0..step_at {
      if steps[earlier].move is some(move) {
        is_pushed = ends_pushed(links_of(steps[..earlier + 1]), opening_day)
        chain.steps[earlier].move?.timing == if is_pushed { :pushed_late } else { move.timing }
      }
    }

    spec so_far = links_of(steps[..step_at + 1])
    prove identical(so_far, links_of(steps[..step_at]) + step.offers.map(link_of))
    prove identical(links, so_far + links_of(steps[step_at + 1..]))
    prove identical(links[..so_far.size], so_far)
    for done, offer in step.offers {
      invariant at == links_of(steps[..step_at]).size + done
      invariant every slow in found { slow.offer.days_over > 0 }

      prove links[at] == link_of(offer)
      share = blame.share_of(links, pushes, at, opening_day.day_number())
      if share.alone + share.with_others > 0 {
        found.push(SlowOffer {
          chain: number,
          swap: none,
          step: step_at + 1,
          place: step.place,
          offer,
          pushed_alone: share.alone,
          pushed_with_others: share.with_others,
        })
      }

      at += 1
    }

    // A step's move is its last offer.
    if edit step.move is some(move) and pushes[at - 1] != :not_pushed { move.timing = :pushed_late }
  }

  found
}

// Each move is judged alone, by its own offer.
fn find_in_swap(
  edit swap: Swap,
  number: Int,
  offers: [Attempt],
  opening_day: Date,
) -> List<SlowOffer> {
  require offers.size == swap.moves.size
  claim swap.moves.size == offers.size
  claim every at, move in old swap.moves {
    is_pushed = ends_pushed([link_of(offers[at])], opening_day)
    swap.moves[at].timing == if is_pushed { :pushed_late } else { move.timing }
  }

  // No offer is blamed for a move that was on time, or that would have been late anyway.
  claim every slow in result {
    ended = slow.offer.until.day_number()
    ended - slow.offer.days_over <= opening_day.day_number() < ended
  }

  var found = List<SlowOffer>()
  for at, offer in offers {
    if blame.find_pushes([link_of(offer)], opening_day.day_number())[0] == :not_pushed { continue }
    swap.moves[at].timing = :pushed_late
    found.push(SlowOffer {
      chain: none,
      swap: number,
      step: at + 1,
      place: swap.moves[at].to,
      offer,
      pushed_alone: 1,
      pushed_with_others: 0,
    })
  }

  found
}
