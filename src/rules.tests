// The rules in NOTES.md, on records that are thrown together and often contradict each other.
import random
import time
import ./chains { Chain, Move }
import ./helpers { june, records_of, report_of, small_district }
import ./history { History, Release }
import ./jumble { Row }
import ./report { Report, Settings }

fn all_moves(found: Report) -> List<Move> {
  found.chains.flat_map(chain => chain.steps.filter_map(step => step.move))
    + found.swaps.flat_map(swap => swap.moves)
}

fn check_each_move_once(found: Report, past: History) {
  grades = small_district().grades
  accepted = past.offers.filter(offer => offer.outcome == :accepted)
  expect all_moves(found).map(move => (move.student, "{move.to}", move.accepted)).sorted()
    == accepted.map(offer => (offer.student, grades[offer.grade].name(), offer.ended)).sorted()

  freeing = past.leavings.filter_map(leaving => leaving.move)
  expect Set.of(freeing).size == freeing.size
}

fn check_empty_places(found: Report, past: History, lines: [Str]) {
  for id, grade in small_district().grades {
    room = Int(grade.capacity)
      - Int(grade.enrolled)
      + records_of(lines).added.filter(added => added.grade == id).sum(added => Int(added.places))
      + past.leavings.count(leaving => leaving.grade == id)
      - past.offers.count(offer => offer.grade == id and offer.outcome == :accepted)
    open = found.idle.filter(row => "{row.place}" == grade.name()).sum(row => row.still_open)
    expect open == max(room, 0)
  }
}

// Each step starts where and when the one before it ended, so the days add up to the whole.
fn check_links(chain: Chain, found: Report) {
  var place = some(chain.opening.place), date = chain.opening.date
  for step in chain.steps {
    expect step.place == place and step.opened == date
    expect step.offers.count(offer => offer.outcome == :accepted)
      == if step.move is none { 0 } else { 1 }
    place = step.move?.from
    date = if step.move is some(move) { move.left else move.accepted } else { found.as_of }
  }

  expect chain.steps.sum(step => step.days_lost()) == time.days_between(chain.opening.date, date)
}

// Some slow offer answers for each move that was pushed, and none answers for any other.
fn check_blame(chain: Chain, number: Int, found: Report) {
  blamed = found.slow_offers.filter(slow => slow.chain == number)
  for at, step in chain.steps {
    move = step.move else continue
    days_late = time.days_between(found.opening_day, move.accepted)
    days_blamed = blamed.filter(slow => slow.step <= at + 1).sum(slow => slow.offer.days_over)
    expect (move.timing == :on_time) == (days_late <= 0)
    expect (move.timing == :pushed_late) == (0 < days_late <= days_blamed)
  }

  for slow in blamed {
    pushed =
      chain.steps[slow.step - 1..].count(step => step.move?.timing == chains.Timing.pushed_late)
    expect slow.offer.days_over > 0 and 0 < slow.pushed_alone + slow.pushed_with_others <= pushed
  }
}

fn check_rules(rows: [Row], release: Release) {
  texts = rows.map(row => row.line())
  lines = texts.map(line => line[..])
  settings = Settings { opening_day: june(9), slow_after: 1, as_of: june(18), release }
  found = report_of(lines, settings)
  past = history.trace(records_of(lines).of_children, small_district(), june(18), release)

  check_each_move_once(found, past)
  check_empty_places(found, past, lines)
  for at, chain in found.chains {
    check_links(chain, found)
    check_blame(chain, at + 1, found)
  }

  for swap in found.swaps {
    for at, move in swap.moves {
      expect swap.moves[(at + 1) % swap.moves.size].from == move.to
    }
  }
}

test "the rules hold for a few records" (first: Row, rest: List<Row>, release: Release) {
  check_rules([first] + rest, release)
}

test "the rules hold for a crowd of records" (rows: [Row; 30], release: Release) {
  check_rules(rows, release)
}

test "the rules hold for evenly drawn records" (seed: u64, release: Release) {
  var rng = random.new(seed)
  check_rules(jumble.draw(edit rng), release)
}
