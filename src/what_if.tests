// Judges a report's blame by running each chain and swap again with quicker offers. It reads only
// the dates and the unwanted days, and not which offers the program called slow. The caller says
// when each grade was overfull.
import time { Date }
import ./carry
import ./chains { Attempt, Chain, Move, Place, Step, Swap, Timing }
import ./report { Report }

// A day that ended with more children in a grade than places.
pub data Overfull { place: Place, evening: Date }

// The last of those days before this step's place opened.
pub fn last_overfull(step: Step, overfull: [Overfull]) -> Date? {
  overfull
    .filter(it => it.place == step.place and it.evening < step.opened)
    .map(it => it.evening)
    .max()
}

// An offer, with the day on which its place came free for it.
data Turn { step: Int, offer: Attempt, free_since: Date, last_overfull: Date? }

fn turns_of(chain: Chain, overfull: [Overfull]) -> List<Turn> {
  var turns = List<Turn>()
  for at, step in chain.steps {
    var free_since = step.opened
    for offer in step.offers {
      turns.push(Turn {
        step: at + 1,
        offer,
        free_since,
        last_overfull: last_overfull(step, overfull),
      })

      free_since = offer.until
    }
  }

  turns
}

// The day on which the last of these turns would have ended, if the hurried ones had taken no more
// than the allowance. Any time between turns, when a place was held twice, stays as it was.
// With waiting lists, no child is offered a place before asking, so the days until then stay too.
fn rerun(turns: [Turn], found: Report, is_hurried: fn(Size) -> Bool) -> Int {
  allowance = Int(found.slow_after)
  var day = Int(turns[0].free_since.day_number())
  for at, turn in turns {
    if at > 0 {
      day += time.days_between(turns[at - 1].offer.until, turn.free_since)
    }

    // A child who had left any sooner would have opened no place.
    if turn.last_overfull is some(date) { day = max(day, date.day_number() + 1) }

    var start = turn.free_since
    if found.has_lists {
      asked = turn.offer.asked else turn.offer.made
      if turn.offer.limit.was_unwanted { day = turn.free_since.day_number() }
      if turn.offer.outcome == :accepted { day = max(day, Int(min(asked, start).day_number())) }
      start = max(start, asked)
      day += time.days_between(turn.free_since, start)
    }

    to_offer = time.days_between(start, turn.offer.since)
    to_answer = time.days_between(turn.offer.since, turn.offer.until)
    for days in [to_offer, to_answer] {
      day += if is_hurried(at) { min(days, allowance) } else { days }
    }
  }

  day
}

data Blame {
  chain: Int? = none,
  swap: Int? = none,
  step: Int,
  place: Place,
  offer: Attempt,
  alone: Int = 0,
  with_others: Int = 0,
}

// Checks the timing of each move, and returns the blame that each offer deserves.
fn judge(chain: Chain, number: Int, found: Report, overfull: [Overfull]) -> List<Blame> {
  turns = turns_of(chain, overfull)
  opening_day = found.opening_day.day_number()
  var blames = turns.map(turn => Blame {
    chain: number,
    step: turn.step,
    place: chain.steps[turn.step - 1].place,
    offer: turn.offer,
  })

  for last, turn in turns {
    if turn.offer.outcome != :accepted { continue }
    so_far = turns[..last + 1]
    actual = turn.offer.until.day_number()
    timing: Timing = if actual <= opening_day {
      :on_time
    } else if rerun(so_far, found, _ => true) <= opening_day {
      :pushed_late
    } else {
      :late
    }

    expect chain.steps[turn.step - 1].move?.timing == timing
    if timing != :pushed_late { continue }

    dates = List.filled_by(so_far.size, one => rerun(so_far, found, at => at == one))
    was_one_enough = dates.any(date => date <= opening_day)
    for at, date in dates {
      if date <= opening_day { blames[at].alone += 1 }
      if date < actual and not was_one_enough { blames[at].with_others += 1 }
    }
  }

  blames.filter(blame => blame.alone + blame.with_others > 0)
}

pub fn all_moves(found: Report) -> List<Move> {
  found.chains.flat_map(chain => chain.steps.filter_map(step => step.move))
    + found.swaps.flat_map(swap => swap.moves)
}

pub data Offered { made: Date, asked: Date? = none }

// A move in a swap waits for nothing but its own answer.
fn judge_swap(
  swap: Swap,
  number: Int,
  found: Report,
  dates_of: fn(Move) -> Offered,
) -> List<Blame> {
  var blames = List<Blame>()
  for at, move in swap.moves {
    Offered { made, asked } = dates_of(move)
    timing: Timing = if move.accepted <= found.opening_day {
      :on_time
    } else if made.day_number() + found.slow_after <= found.opening_day.day_number() {
      :pushed_late
    } else {
      :late
    }

    expect move.timing == timing
    if timing != :pushed_late { continue }

    days_out = time.days_between(made, move.accepted)
    days_waited = u32(time.days_between(asked else made, made))
    offer = Attempt {
      student: move.student,
      made,
      since: made,
      until: move.accepted,
      outcome: :accepted,
      idle_days_before: 0,
      days_out,
      days_over: days_out - found.slow_after,
      asked,
      limit: carry.Limit { days_waited: if found.has_lists { days_waited } else { none } },
    }

    blames.push(Blame { swap: number, step: at + 1, place: move.to, offer, alone: 1 })
  }

  blames
}

// The report doesn't show when a swap's offers were made, so `dates_of` has to say.
pub fn check_blame_by_rerun(found: Report, overfull: [Overfull], dates_of: fn(Move) -> Offered) {
  var deserved = List<Blame>()
  for at, chain in found.chains { deserved.append(judge(chain, at + 1, found, overfull)) }
  for at, swap in found.swaps { deserved.append(judge_swap(swap, at + 1, found, dates_of)) }

  given = found.slow_offers.map(slow => Blame {
    chain: slow.chain,
    swap: slow.swap,
    place: slow.place,
    step: slow.step,
    offer: slow.offer,
    alone: slow.pushed_alone,
    with_others: slow.pushed_with_others,
  })

  expect given == deserved.sorted_by(it => (-it.alone - it.with_others, -it.offer.days_over))

  moves = all_moves(found)
  expect found.totals.late_moves == moves.count(move => move.accepted > found.opening_day)
  expect found.totals.pushed_moves == moves.count(move => move.timing == :pushed_late)
}
