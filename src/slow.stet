// Lists the slow offers that pushed moves past opening day.
import time { Date }
import ./blame { Link }
import ./chains { Attempt, Chain, Place, Step }

pub data SlowOffer {
  chain: Int,  // This and `step` count from 1.
  step: Int,
  place: Place,
  offer: Attempt,
  pushed_alone: Int,
  pushed_with_others: Int,
}

// Also marks the moves that were pushed. The offers that did the most harm come first.
pub fn find(edit all: List<Chain>, opening_day: Date) -> List<SlowOffer> {
  var found = List<SlowOffer>()
  for at, edit chain in all { found.append(find_in(edit chain, at + 1, opening_day)) }
  found.sort_by(slow => (-slow.pushed_alone - slow.pushed_with_others, -slow.offer.days_over))
  found
}

fn link_of(offer: Attempt) -> Link {
  Link {
    ended: offer.until.day_number(),
    days_over: u32(offer.days_over),
    is_move: offer.outcome == :accepted,
  }
}

spec fn links_of(steps: [Step]) -> List<Link> { steps.flat_map(step => step.offers.map(link_of)) }

// Whether the last of these offers is a late move that the slow ones among them account for.
spec fn ends_pushed(links: [Link], opening_day: Date) -> Bool {
  links.last() is some(last)
    and blame.is_rescued(last, links.sum(link => link.days_over), opening_day.day_number())
}

fn find_in(edit chain: Chain, number: Int, opening_day: Date) -> List<SlowOffer> {
  // A move is marked just when all the slow offers up to it, blamed or not, account for its
  // lateness.
  claim chain.steps.size == (old chain.steps).size
  claim every at, step in old chain.steps {
    if step.move is some(move) {
      is_pushed = ends_pushed(links_of((old chain.steps)[..at + 1]), opening_day)
      chain.steps[at].move?.timing == if is_pushed { :pushed_late } else { move.timing }
    }
  }

  // Only a slow offer is blamed.
  claim every slow in result { slow.offer.days_over > 0 }

  spec steps = chain.steps
  links = chain.steps.flat_map(step => step.offers.map(link_of))
  pushes = blame.find_pushes(links, opening_day.day_number())

  var found = List<SlowOffer>(), at = 0
  for step_at, edit step in chain.steps {
    invariant chain.steps.size == steps.size and identical(chain.steps[step_at..], steps[step_at..])
    invariant at == links_of(steps[..step_at]).size
    invariant every slow in found { slow.offer.days_over > 0 }
    invariant every earlier in 0..step_at {
      if steps[earlier].move is some(move) {
        is_pushed = ends_pushed(links_of(steps[..earlier + 1]), opening_day)
        chain.steps[earlier].move?.timing == if is_pushed { :pushed_late } else { move.timing }
      }
    }

    spec so_far = links_of(steps[..step_at + 1])
    prove identical(so_far, links_of(steps[..step_at]) + step.offers.map(link_of))
    prove identical(links, so_far + links_of(steps[step_at + 1..]))
    prove identical(links[..so_far.size], so_far)
    for done, offer in step.offers {
      invariant at == links_of(steps[..step_at]).size + done
      invariant every slow in found { slow.offer.days_over > 0 }

      prove links[at] == link_of(offer)
      share = blame.share_of(links, pushes, at, opening_day.day_number())
      if share.alone + share.with_others > 0 {
        found.push(SlowOffer {
          chain: number,
          step: step_at + 1,
          place: step.place,
          offer,
          pushed_alone: share.alone,
          pushed_with_others: share.with_others,
        })
      }

      at += 1
    }

    // A step's move is its last offer.
    if edit step.move is some(move) and pushes[at - 1] != :not_pushed { move.timing = :pushed_late }
  }

  found
}
