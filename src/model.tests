// Checks that all that the district in world.tests knows of itself can be rebuilt from nothing but
// its records.
import ./chains { Chain, Ending, Outcome, Start, Step }
import ./helpers { june, place, report_of, short_name }
import ./history { Release }
import ./idle { IdleGrade }
import ./report { Report, Settings }
import ./what_if { Offered, Overfull, check_blame_by_rerun }
import ./world { Grade, TrueChain, TrueOffer, TrueStep, TrueTrade, World }

fn as_true_step(step: Step) -> TrueStep {
  TrueStep {
    grade: short_name(step.place),
    opened: step.opened.day,
    offers: step.offers.map(offer => TrueOffer {
      child: offer.student,
      made: offer.made.day,
      since: offer.since.day,
      until: offer.until.day,
      outcome: offer.outcome,
    }),
    mover: step.move?.student,
    family: step.move?.family,
    idle: step.idle_days,
    on_offer: step.offer_days,
    held_twice: step.held_twice_days,
    closed: step.closed.map(date => Int(date.day)),
  }
}

fn as_true_chain(chain: Chain) -> TrueChain {
  TrueChain {
    start: chain.opening.cause,
    steps: chain.steps.map(as_true_step),
    ending: chain.ending,
  }
}

fn filled(steps: [TrueStep]) -> List<TrueStep> { steps.filter(step => step.mover is not none) }

fn days_lost(steps: [TrueStep]) -> Int {
  filled(steps).sum(step => step.idle + step.on_offer + step.held_twice)
}

fn families(steps: [TrueStep], trades: [TrueTrade] = []) -> Int {
  in_chains = filled(steps).map(step => step.family else step.mover else "")
  Set.of(in_chains + trades.map(trade => trade.family else trade.child)).size
}

fn check_chains(found: Report, truth: World) {
  offered = truth.chains.filter(chain => not chain.steps[0].offers.is_empty())
  expect found.chains.map(chain => "{as_true_chain(chain)}").sorted()
    == offered.map(chain => "{chain}").sorted()
  expect found.chains.map(chain => -chain.moves).is_sorted()
  for chain in found.chains {
    steps = as_true_chain(chain).steps
    expect (chain.moves, chain.families, chain.days_lost)
      == (filled(steps).size, families(steps), days_lost(steps))
  }

  never_offered =
    truth.chains.filter(chain => chain.steps[0].offers.is_empty() and chain.ending != :closed)
  expect found.never_offered
      .flat_map(it => List.filled(it.places, "{it.cause} {short_name(it.place)} {it.date.day}"))
      .sorted()
    == never_offered.map(it => "{it.start} {it.steps[0].grade} {it.steps[0].opened}").sorted()
  expect found.opened_nothing
      .map(it => "{it.date.day} {it.student} {short_name(it.place)}")
      .sorted()
    == truth.opened_nothing.sorted()
}

fn check_totals(found: Report, truth: World) {
  steps = truth.chains.flat_map(chain => chain.steps)
  trades = truth.swaps.flat_map(swap => swap)
  expect (found.totals.moves, found.totals.families, found.totals.days_lost)
    == (filled(steps).size + trades.size, families(steps, trades), days_lost(steps))

  // A place that was made by going over capacity never stood empty.
  vacancies = truth.chains.filter(it => it.start != :over_capacity).flat_map(it => it.steps)
  for grade in Grade.all {
    here = vacancies.filter(step => step.grade == grade.word)
    open = here.filter(step => step.mover is none and step.closed is none)
    closed = here.filter(step => step.closed is not none)
    expected = IdleGrade {
      place: place(grade.word),
      filled: filled(here).size,
      still_open: open.size,
      idle_days_until_filled: (filled(here) + closed).sum(step => step.idle),
      idle_days_still_open: open.sum(step => step.idle),
      offer_days: here.sum(step => step.on_offer),
    }

    expect found.idle.filter(row => row.place == expected.place)
      == if here.is_empty() { [] } else { [expected] }
  }
}

fn check_held_twice(found: Report, truth: World) {
  held = found.held_twice.map(it => {
    until = it.until.map(date => "{date.day}") else "still"
    "{it.student} {short_name(it.kept)} {short_name(it.taken)} {it.since.day} {until}"
  })

  promised = found.promised_twice.map(it => {
    "{it.date.day} {short_name(it.place)} {it.student} {it.rival else "full"}"
  })

  expect held.sorted() == truth.held_twice.sorted()
  expect promised.sorted() == truth.promised_twice.sorted()
}

fn check_swaps(found: Report, truth: World) {
  swaps = found.swaps.map(swap => swap.moves.map(move => TrueTrade {
    child: move.student,
    family: move.family,
    from: move.from.map(short_name) else "nowhere",
    to: short_name(move.to),
    accepted: move.accepted.day,
  }))

  expect swaps == truth.swaps
}

type OpeningDay = Int where 5 <= it <= 25
type Allowance = u32 where it <= 5

data Options { release: Release, opening_day: OpeningDay, slow_after: Allowance }

fn report_on(truth: World, options: Options) -> Report {
  report_of(truth.lines.reversed(), Settings {
    opening_day: june(options.opening_day),
    slow_after: options.slow_after,
    as_of: june(world.last_day),
    release: options.release,
  })
}

test "a district is rebuilt exactly" (seed: u64, options: Options) {
  truth = world.live_through_june(seed, options.release, has_cuts: each(false, true))
  found = report_on(truth, options)
  check_chains(found, truth)
  check_totals(found, truth)
  check_held_twice(found, truth)
  check_swaps(found, truth)
  overfull =
    truth.overfull.map(((grade, day)) => Overfull { place: place(grade.word), evening: june(day) })
  check_blame_by_rerun(found, overfull, move => Offered {
    made: june(truth.offer_days[move.student]),
  })

  expect found.doubts == []
}

// Otherwise the test above could go on passing while it tried very little.
test "a few districts are enough to have every kind of thing happen" {
  options = Options { release: :on_withdrawal, opening_day: 15, slow_after: 2 }
  reports = List.filled_by(45, seed => {
    report_on(world.live_through_june(u64(seed), options.release, has_cuts: seed >= 30), options)
  })

  all = reports.flat_map(found => found.chains)
  offers = all.flat_map(chain => chain.steps.flat_map(step => step.offers))
  slow_offers = reports.flat_map(found => found.slow_offers)
  expect Start.all.all(start => all.any(chain => chain.opening.cause == start))
  expect Ending.all.all(ending => all.any(chain => chain.ending == ending))
  expect Outcome.all.all(outcome => offers.any(offer => offer.outcome == outcome))
  expect all.any(chain => chain.moves >= 5) and all.any(chain => chain.families < chain.moves)
  expect all.any(chain => chain.moves >= 2 and chain.days_lost == 0)
  expect all.any(chain => chain.steps.any(step => step.held_twice_days > 0))
  expect slow_offers.any(slow => slow.pushed_alone > 0)
  expect slow_offers.any(slow => slow.pushed_with_others > 0)
  expect slow_offers.any(slow => slow.swap is not none)
  expect reports.any(found => found.swaps.any(swap => swap.moves.size == 3))
}

test "in a few districts, a place is refilled before its withdrawal is filed" {
  options = Options { release: :on_acceptance, opening_day: 15, slow_after: 2 }
  reports = List.filled_by(30, seed => {
    report_on(world.live_through_june(u64(seed), options.release), options)
  })

  expect reports.any(found => {
    what_if.all_moves(found).any(move => {
      found.held_twice.any(held => held.student == move.student and held.until != move.left)
    })
  })
}
