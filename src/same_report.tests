// Changes to the records that shouldn't matter. Each test makes a report with the change and one
// without it, and compares the two. order.tests does the same for the order of the records.
import random
import ./helpers { describe, june, report_of }
import ./history { Release }
import ./jumble { Day, Grade }
import ./report { Report, Settings }

// An offer's days until it expires, and then until it's renewed or accepted.
data Term { lasts: Day, has_expiry_row: Bool, is_next_day: Bool }

test "however an offer is renewed after a withdrawal, it's one offer that was accepted then" (
  seed: u64,
  release: Release,
  terms: [Term; 3],
  from: Grade,
  is_named: Bool,
) {
  var rng = random.new(seed)
  (rows, asks) = jumble.draw_with_lists(edit rng)
  to = if from == :spare { "Ash" } else { "Spare" }
  withdrawn = 2 + rng.below(terms[0].lasts + 1)

  var renewed = List<Text>(), day = 2
  for term in terms.first_items(1 + rng.below(3)) {
    // It lasts past the withdrawal, unless it's followed up on the next day.
    deadline = day + term.lasts + if term.is_next_day { 0 } else { 1 }
    renewed.push("{day} offer zed {to} {deadline}")
    if term.has_expiry_row { renewed.push("{deadline} expiry zed {to}") }
    day += term.lasts + 1
  }

  others = jumble.lines(rows, asks) + ["{withdrawn} withdraw zed {from.word}"]
  lines = others + renewed + ["{day} accept zed {to} {if is_named { from.word } else { "" }}"]
  simple = others + ["2 offer zed {to}", "{withdrawn} accept zed {to} {from.word}"]
  settings = Settings { opening_day: june(9), as_of: june(30), release }
  expect report_of(lines, settings) == report_of(simple, settings)
}

test "an expiry that's filed late, while the next offer still runs, changes nothing" (
  seed: u64,
  release: Release,
  lasts: [Day; 3],
) {
  var rng = random.new(seed)
  (rows, asks) = jumble.draw_with_lists(edit rng)
  var lines = jumble.lines(rows, asks)
  var expiries = List<Text>(), deadline = 1
  for at, days in lasts {
    made = deadline + 1 + rng.below(2)
    lines.push("{made} offer zed Spare {made + days}")
    if at > 0 and rng.below(4) > 0 {
      expiries.push(
        "{deadline + rng.below(max(made + days, made + 1) - deadline)} expiry zed Spare"
      )
    }

    deadline = made + days
  }

  answer = ["refusal", "accept", "cancellation"][rng.below(3)]
  lines.push("{deadline - rng.below(lasts[2] + 1)} {answer} zed Spare")
  settings = Settings { opening_day: june(9), as_of: june(30), release }
  expect report_of(lines + expiries, settings) == report_of(lines, settings)
}

// The moves of each chain, and of each swap.
fn groups(found: Report) -> (List<List<Text>>, List<List<Text>>) {
  (
    found.chains.map(chain => chain.steps.filter_map(step => step.move).map(describe)),
    found.swaps.map(swap => swap.moves.map(describe)),
  )
}

// With no --as-of, they may also move the report's date past some deadlines.
test "requests and cancellations never change the moves of a chain or a swap" (
  seed: u64,
  release: Release,
  has_cuts: Bool,
) {
  var rng = random.new(seed)
  var rows = jumble.draw(edit rng)
  if has_cuts { rows.append(jumble.draw_cuts(rows, edit rng)) }
  if jumble.cuts_too_much(rows) { return }
  asks = jumble.draw_asks(edit rng)
  settings = Settings { opening_day: june(9), release }
  expect groups(report_of(jumble.lines(rows, asks), settings))
    == groups(report_of(jumble.lines(rows), settings))
}

test "a record that's given twice is listed, or else changes nothing" (
  seed: u64,
  release: Release,
) {
  var rng = random.new(seed)
  rows = jumble.draw(edit rng)[..8]
  lines = jumble.lines(rows)
  settings = Settings { opening_day: june(9), as_of: june(18), release }
  once = report_of(lines, settings)
  for line in lines {
    twice = report_of(lines + [line], settings)
    expect twice.doubts.size > once.doubts.size or twice == once
  }
}

// Capacity records are left out, since equal ones both count.
test "exports that overlap give the same report, and each repeated acceptance is listed" (
  seed: u64,
  release: Release,
) {
  var rng = random.new(seed)
  rows = if each(false, true) { jumble.draw(edit rng) } else { jumble.draw_renewals(edit rng) }
  again = rows.filter(row => row.event != :capacity and rng.below(4) > 0)
  settings = Settings { opening_day: june(9), as_of: june(18), release }
  once = report_of(jumble.lines(rows), settings)
  twice = report_of(jumble.lines(rows + again), settings)
  expect Report { ..twice, doubts: [] } == Report { ..once, doubts: [] }
  for at, row in again {
    is_listed = twice.doubts.any(doubt => doubt.source.line == rows.size + at + 2)
    expect is_listed or row.event is not :acceptance(_) | :move(_)
  }
}
