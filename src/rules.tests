// The rules in NOTES.md, on records that are thrown together and often contradict each other.
import random
import time
import ./chains { Chain, Move }
import ./helpers { june, records_of, report_of, small_district }
import ./history { History, Release }
import ./layout
import ./report { Report, Settings }

// With so few children, schools and days, the records keep running into each other.
type Child = ann | bo | cy | di | ed | flo
type School = ash | birch | cedar | over | spare
type Day = Int where 0 <= it <= 7

type Event =
  | offer(lasts: Day?)
  | refusal
  | expiry
  | acceptance(from: School?)
  | move(from: School)
  | withdrawal
  | capacity

data Row { day: Day, child: Child, school: School, event: Event }

fn Row.line(self) -> Text {
  day = 1 + 2 * @day
  rest = "{@child.name} {@school.name}"
  match @event {
    :offer(some(days)) => "{day} offer {rest} {day + days}"
    :offer(none) => "{day} offer {rest}"
    :refusal => "{day} refusal {rest}"
    :expiry => "{day} expiry {rest}"
    :acceptance(some(from)) | :move(from) if from != @school =>
      "{day} acceptance {rest} {from.name}"
    :acceptance(_) | :move(_) => "{day} acceptance {rest}"
    :withdrawal => "{day} withdrawal {rest}"
    :capacity => "{day} capacity 1 {@school.name}"
  }
}

fn all_moves(found: Report) -> List<Move> {
  found.chains.flat_map(chain => chain.steps.filter_map(step => step.move))
    + found.swaps.flat_map(swap => swap.moves)
}

fn check_each_move_once(found: Report, past: History) {
  grades = small_district().grades
  accepted = past.offers.filter(offer => offer.outcome == :accepted)
  expect all_moves(found).map(move => (move.student, move.to.school, move.accepted)).sorted()
    == accepted.map(offer => (offer.student, grades[offer.grade].school, offer.ended)).sorted()

  freeing = past.leavings.filter_map(leaving => leaving.move)
  expect Set.of(freeing).size == freeing.size
}

fn check_empty_places(found: Report, past: History, lines: [Str]) {
  for id, grade in small_district().grades {
    room = Int(grade.capacity)
      - Int(grade.enrolled)
      + records_of(lines).added.count(added => added.grade == id)
      + past.leavings.count(leaving => leaving.grade == id)
      - past.offers.count(offer => offer.grade == id and offer.outcome == :accepted)
    open = found.idle.filter(row => row.place.school == grade.school).sum(row => row.still_open)
    expect open == max(room, 0)
  }
}

// Each step starts where and when the one before it ended, so the days add up to the whole.
fn check_links(chain: Chain, found: Report) {
  var place = some(chain.opening.place), date = chain.opening.date
  for step in chain.steps {
    expect step.place == place and step.opened == date
    expect step.offers.count(offer => offer.outcome == :accepted)
      == if step.move is none { 0 } else { 1 }
    place = step.move?.from
    date = if step.move is some(move) { move.left else move.accepted } else { found.as_of }
  }

  expect chain.steps.sum(step => step.days_lost()) == time.days_between(chain.opening.date, date)
}

// Some slow offer answers for each move that was pushed, and none answers for any other.
fn check_blame(chain: Chain, number: Int, found: Report) {
  blamed = found.slow_offers.filter(slow => slow.chain == number)
  for at, step in chain.steps {
    move = step.move else continue
    days_late = time.days_between(found.opening_day, move.accepted)
    days_blamed = blamed.filter(slow => slow.step <= at + 1).sum(slow => slow.offer.days_over)
    expect (move.timing == :on_time) == (days_late <= 0)
    expect (move.timing == :pushed_late) == (0 < days_late <= days_blamed)
  }

  for slow in blamed {
    pushed =
      chain.steps[slow.step - 1..].count(step => step.move?.timing == chains.Timing.pushed_late)
    expect slow.offer.days_over > 0 and 0 < slow.pushed_alone + slow.pushed_with_others <= pushed
  }
}

fn check_rules(rows: [Row], release: Release) {
  texts = rows.map(row => row.line())
  lines = texts.map(line => line[..])
  settings = Settings { opening_day: june(9), slow_after: 1, as_of: june(18), release }
  found = report_of(lines, settings)
  past = history.trace(records_of(lines).of_children, small_district(), june(18), release)

  check_each_move_once(found, past)
  check_empty_places(found, past, lines)
  for at, chain in found.chains {
    check_links(chain, found)
    check_blame(chain, at + 1, found)
  }

  for swap in found.swaps {
    for at, move in swap.moves {
      expect swap.moves[(at + 1) % swap.moves.size].from == move.to
    }
  }

  // Doubts name their lines, so only they may differ.
  backward = report_of(lines.reversed(), settings)
  expect layout.to_text(Report { ..backward, doubts: [] })
    == layout.to_text(Report { ..found, doubts: [] })
}

test "the rules hold for a few records" (first: Row, rest: List<Row>, release: Release) {
  check_rules([first] + rest, release)
}

test "the rules hold for a crowd of records" (rows: [Row; 30], release: Release) {
  check_rules(rows, release)
}

fn random_row(edit rng: random.Rng) -> Row {
  event: Event = match rng.below(12) {
    0 | 1 => :offer(none)
    2 => :offer(rng.below(8))
    3 => :refusal
    4 => :withdrawal
    5 => :capacity
    6 => :acceptance(none)
    else => :move(School.all[rng.below(School.all.size)])
  }

  child = Child.all[rng.below(Child.all.size)]
  Row { day: rng.below(8), child, school: School.all[rng.below(School.all.size)], event }
}

// Generated values lean toward the first case of each type, and so seldom make a swap.
test "the rules hold for evenly drawn records" (seed: u64, release: Release) {
  var rng = random.new(seed)
  check_rules(List.filled_by(40, _ => random_row(edit rng)), release)
}
