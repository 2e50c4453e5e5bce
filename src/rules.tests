// The rules in NOTES.md, on records that are thrown together and often contradict each other.
// What the report should hold comes from plain.tests, and not from the program.
import random
import time
import ./chains { Attempt, Chain, Move, Outcome, Place, Step }
import ./helpers { describe, june, replay_of, report_of, short_name, small_district }
import ./history { Release }
import ./jumble { Ask, Day, Grade, Row }
import ./plain { Life, Wait }
import ./report { Report, Settings }
import ./sheet { BadInput }
import ./what_if { Offered, Overfull, all_moves, check_blame_by_rerun }

const last_day = 18

// A move whose withdrawal was filed after its acceptance. The report frees the place on `freed`.
data Late { child: Text, grade: Grade, accepted: Int, filed: Int, freed: Int, is_swap: Bool }

fn Late.rank(self) -> (Int, Int, Str) { (@accepted, @filed, @child[..]) }

// Gives each late withdrawal the date that the report does, for `check_late_withdrawals` to judge.
fn redate(edit lives: List<Life>, found: Report) -> List<Late> {
  moves = all_moves(found)
  swapped = found.swaps.flat_map(swap => swap.moves)
  var lates = List<Late>()
  for edit life in lives {
    for edit seat in life.seats {
      (some(by), some(filed)) = (seat.left_for, seat.left) else continue
      offer = life.offers[by]
      if filed == offer.ended { continue }
      move = moves
          .filter(it => it.student == life.child.name and it.accepted.day == offer.ended)
          .filter(it => it.from == seat.grade.place() and it.to == offer.grade.place())
          .max_by(it => it.left?.day else 0)
        else panic("the report has no such move")
      freed = Int(move.left?.day else panic("it frees a place"))
      seat.left = freed
      lates.push(Late {
        child: life.child.name,
        grade: seat.grade,
        accepted: offer.ended,
        filed,
        freed,
        is_swap: swapped.has(move),
      })
    }
  }

  lates
}

fn check_each_move_once(found: Report, lives: [Life]) {
  var expected = List<Text>()
  for life in lives {
    for at, offer in life.offers {
      if offer.outcome != :accepted { continue }
      old_place = life.freed_by(at).map(seat => "{seat.grade.word} {seat.left else 0}")
      new_place = "{offer.grade.word} {offer.ended}"
      expected.push("{life.child.name} fills {new_place}, frees {old_place else "nothing"}")
    }
  }

  expect all_moves(found).map(describe).sorted() == expected.sorted()
  expect found.totals.moves == expected.size
}

// A place that was closed before any offer, and that no move freed. The report shows only its days.
data Unlisted { place: Place, opened: Int, closed: Int, student: Text? }

fn find_unlisted(lines: [Text], found: Report, release: Release) -> List<Unlisted> {
  district = small_district()
  (_, replay) = replay_of(lines, release, found.as_of, start: found.first_record)
  var unlisted = List<Unlisted>()
  for it in replay.vacancies {
    closed = it.closed else continue
    if not it.holds.is_empty() or it.cause is :move(_) { continue }
    unlisted.grow_by(it.places, Unlisted {
      place: Place {
        school: district.grades[it.grade].school,
        grade: district.grades[it.grade].grade,
      },
      opened: it.opened.day,
      closed: closed.day,
      student: if it.cause is :withdrawal(student) { student } else { none },
    })
  }

  unlisted
}

// Each place that's given up opens one vacancy, or goes in a swap, or is in an overfull grade.
fn check_each_leaving_once(found: Report, unlisted: [Unlisted], lives: [Life]) {
  var listed = found.opened_nothing.map(it => (it.student, short_name(it.place), it.date.day))
  for opening in found.never_offered + found.chains.map(chain => chain.opening) {
    student = opening.student else continue
    for _ in 0..opening.places {
      listed.push((student, short_name(opening.place), opening.date.day))
    }
  }

  for it in unlisted {
    listed.push((it.student else continue, short_name(it.place), june(it.opened).day))
  }

  for chain in found.chains {
    for at, step in chain.steps[1..] {
      student = chain.steps[at].move?.student else panic("only a move leads to another step")
      listed.push((student, short_name(step.place), step.opened.day))
    }
  }

  for move in found.swaps.flat_map(swap => swap.moves) {
    (some(from), some(left)) = (move.from, move.left) else panic("a swap frees each place")
    listed.push((move.student, short_name(from), left.day))
  }

  expected = lives.flat_map(life => life.seats.filter_map(seat => {
    (copy life.child.name, copy seat.grade.word, try seat.left)
  }))

  expect listed.map(it => "{it}").sorted() == expected.map(it => "{it}").sorted()
}

// The capacity less the enrollment at the end of a day, if each move and leaving counts on its day.
fn room_on(day: Int, grade: Grade, rows: [Row], lives: [Life]) -> Int {
  so_far = rows.filter(row => row.grade == grade and row.date() <= day)
  var room = grade.room + so_far.sum(row => row.places())
  for life in lives {
    for seat in life.seats.filter(it => it.grade == grade) {
      if seat.came_by is none { room += 1 }
      if life.has_on(seat, day) { room -= 1 }
    }
  }

  room
}

fn check_empty_places(found: Report, rows: [Row], lives: [Life]) {
  for grade in Grade.all {
    open = found.idle.filter(row => row.place == grade.place()).sum(row => row.still_open)
    expect open == max(room_on(last_day, grade, rows, lives), 0)
  }
}

// One vacancy as the report shows it. A place that was made by going over capacity isn't one.
data Vacancy { opened: Int, offers: List<Attempt> = [], filled: Int? = none, closed: Int? = none }

fn vacancies_in(place: Place, found: Report) -> List<Vacancy> {
  steps = found.chains.flat_map(chain => {
    copy chain.steps[if chain.opening.cause == :over_capacity { 1 } else { 0 }..]
  })

  in_chains = steps.filter(step => step.place == place).map(step => Vacancy {
    opened: step.opened.day,
    offers: step.offers,
    filled: step.move.map(move => Int(move.accepted.day)),
    closed: step.closed.map(date => Int(date.day)),
  })

  in_chains
    + found.never_offered
      .filter(opening => opening.place == place)
      .flat_map(opening => List.filled(opening.places, Vacancy { opened: opening.date.day }))
}

// These two are about the end of the day.
fn Vacancy.is_open(self, day: Int) -> Bool {
  @opened <= day and day < (@filled else @closed else 99)
}

fn Vacancy.is_on_offer(self, day: Int) -> Bool {
  @offers.any(it => it.since.day <= day and (day < it.until.day or it.outcome == :unanswered))
}

// One grade at the end of a day, by the records. `change` is that day's, to its capacity.
data Evening { day: Int, room: Int, offers_out: Int, change: Int }

fn evenings_of(grade: Grade, found: Report, rows: [Row], lives: [Life]) -> List<Evening> {
  offers = lives.flat_map(life => life.offers.filter(offer => offer.grade == grade))
  var evenings = List<Evening>()
  for day in Int(found.first_record.day)..=last_day {
    var room = room_on(day, grade, rows, lives)
    var offers_out =
      offers.count(it => it.made <= day and (day < it.ended or it.outcome == :unanswered))

    // A swap neither uses up a vacancy nor makes one, and its first acceptance settles all of it.
    for swap in found.swaps.filter(it => it.moves[0].accepted.day <= day) {
      for move in swap.moves {
        if move.from == grade.place() and (move.left?.day else 99) <= day { room -= 1 }
        if move.to != grade.place() { continue }
        if move.accepted.day <= day {
          room += 1
        } else if day_offered(move, lives) <= day {
          offers_out -= 1
        }
      }
    }

    change = rows.filter(row => row.grade == grade and row.date() == day).sum(row => row.places())
    evenings.push(Evening { day, room, offers_out, change })
  }

  evenings
}

// Every evening, there's a vacancy for each empty place, and none is idle while an offer waits.
fn check_each_evening(vacancies: [Vacancy], evenings: [Evening]) {
  for Evening { day, room, offers_out, .. } in evenings {
    open = vacancies.filter(vacancy => vacancy.is_open(day))
    expect open.size == max(room, 0)
    expect open.count(vacancy => vacancy.is_on_offer(day)) == min(offers_out, open.size)
  }
}

// A day's cuts close the empty places that they take away: the free ones first, and the newest
// first.
fn check_cuts(grade: Grade, vacancies: [Vacancy], evenings: [Evening], rows: [Row]) {
  var room_before = grade.room
  for Evening { day, room, change, .. } in evenings {
    cuts = rows.filter(row => row.event == :cut and row.grade == grade and row.date() == day)
    places = -cuts.sum(row => row.places())
    closed = vacancies.filter(it => it.closed == day)
    expect closed.size == min(places, max(room_before + change + places, 0))
    for kept in vacancies.filter(it => it.is_open(day - 1) and it.closed != day) {
      expect closed.all(it => it.turn_to_close(day) >= kept.turn_to_close(day))
    }

    for it in closed {
      expect it.filled is none and it.opened <= day
      expect it.offers.all(offer => offer.since.day < day and offer.until.day <= day)
      expect it.is_on_offer(day - 1) == it.offers.any(offer => offer.outcome == :closed)
    }

    room_before = room
  }
}

// The highest goes first.
fn Vacancy.turn_to_close(self, day: Int) -> (Bool, Int) { (not @is_on_offer(day - 1), @opened) }

// No offer goes without a place for want of a late withdrawal, and no withdrawal is brought forward
// unless an offer needs it.
fn check_late_withdrawals(
  found: Report,
  grade: Grade,
  evenings: [Evening],
  lates: [Late],
  lives: [Life],
) {
  here = lates.filter(late => late.grade == grade and not late.is_swap)
  vacancies = vacancies_in(grade.place(), found)
  for at, Evening { day, room, offers_out, change } in evenings {
    kept = here.filter(late => late.accepted <= day < late.freed)
    expect kept.is_empty() or room < 0 or offers_out <= room

    // That goes for the offers that have ended by the evening too.
    if at > 0
        and evenings[at - 1].room + min(change, 0) >= 0
        and kept.any(late => late.accepted < day) {
      expect room >= 0
      expect not found.promised_twice.any(it => it.place == grade.place() and it.date.day == day)
    }

    early = here.filter(late => late.freed == day and day < late.filed)
    if early.is_empty() { continue }
    offered = vacancies.filter(it => it.opened == day and it.offers.first()?.since == june(day))
    expect offered.size >= early.size
    expect not found.opened_nothing.any(it => {
      it.place == grade.place()
        and early.any(late => late.child == it.student)
        and it.date.day == day
        and not is_passing_through(day, lives)
    })

    // A place that's taken and left in one day may come free only after it was needed.
    if is_passing_through(day, lives) { continue }
    expect early.all(late => kept.all(other => late.rank() < other.rank()))
    was_turned_down =
      offered.any(it => it.offers.any(offer => offer.until.day == day and offer.is_turned_down()))
    expect offers_out >= room or was_turned_down
  }
}

// Nobody in a swap had a vacancy to take on the day of its first acceptance. The day's other moves
// may free places after the swap has been judged.
fn check_no_vacancy_for_swaps(found: Report, grade: Grade, vacancies: [Vacancy], lives: [Life]) {
  for swap in found.swaps {
    day = Int(swap.moves.map(move => move.accepted).min()?.day else panic("a swap has moves"))
    if not swap.moves.any(move => move.to == grade.place()) { continue }
    free = vacancies.filter(it => it.is_open(day) and not it.is_on_offer(day))
    expect free.all(it => it.opened == day)

    left_by_movers = lives.sum(life => {
      has_moved = life.offers.any(offer => offer.outcome == :accepted and offer.ended <= day)
      life.seats.count(seat => has_moved and seat.grade == grade and seat.left == day)
    })

    expect free.size <= left_by_movers
  }
}

fn Attempt.is_turned_down(self) -> Bool { @outcome is :declined | :expired }

// Whether a child takes a place on this day, and also gives it up or accepts another for it.
fn is_passing_through(day: Int, lives: [Life]) -> Bool {
  lives.any(life => life.seats.any(seat => {
    seat.came_by is some(move)
      and life.offers[move].ended == day
      and (seat.left == day or seat.left_for.map(next => life.offers[next].ended) == day)
  }))
}

fn day_offered(move: Move, lives: [Life]) -> Int {
  offers = lives.filter(life => life.child.name == move.student).flat_map(life => life.offers)
  accepted = offers.filter(it => it.outcome == :accepted and it.ended == move.accepted.day)
  accepted.first_where(offer => offer.grade.place() == move.to)?.made else panic("it was accepted")
}

// A vacancy that was turned down stays open, and is offered again before any newer one.
fn check_same_vacancy(vacancies: [Vacancy]) {
  for vacancy in vacancies {
    for at, offer in vacancy.offers {
      is_last = at == vacancy.offers.size - 1
      expect (offer.outcome == :accepted) == (is_last and vacancy.filled is not none)
      expect offer.outcome != :unanswered or (is_last and vacancy.closed is none)
      expect offer.outcome != :closed or (is_last and vacancy.closed == Int(offer.until.day))

      // An older one may have been turned down later on the same day.
      day = Int(offer.since.day)
      for older in vacancies.filter(it => it.opened < vacancy.opened and it.is_open(day)) {
        expect older.is_on_offer(day) or older.offers.any(it => it.since.day == day)
      }
    }
  }
}

// Each day that a place waited is one offer's at most. While the child who got it and the one who
// lost it both had offers out, it's the first child's.
fn check_whose_days(step: Step, found: Report) {
  for day in Int(step.opened.day)..Int((step.move?.accepted else found.as_of).day) {
    owners = step.offers.filter(offer => offer.since.day <= day < offer.until.day)
    expect owners.size <= 1 and owners.all(offer => offer.made.day <= day)
    if owners.first()?.outcome == Outcome.overtaken {
      expect day < (step.offers.last()?.made.day else panic("the place was taken"))
    }
  }

  expect step.offer_days == step.offers.sum(offer => time.days_between(offer.since, offer.until))
}

fn Attempt.lost_its_place(self) -> Bool { @outcome is :overtaken | :closed }

// Each offer is shown once, as it ended, unless it had no vacancy behind it by then.
fn check_each_offer(found: Report, lives: [Life]) {
  var unseen = lives.flat_map(life => life.offers.map(offer => (life.child, offer)))
  for step in found.chains.flat_map(chain => chain.steps) {
    for shown in step.offers.filter(it => not it.lost_its_place()) {
      at = unseen.find_where(((child, offer)) => {
        (child.name, offer.grade.place(), offer.outcome)
            == (shown.student[..], step.place, shown.outcome)
          and (june(offer.made), june(offer.ended)) == (shown.made, shown.until)
      })

      unseen.remove(at else panic("the records have no such offer: {shown.student} {shown.made}"))
    }
  }

  for (child, offer) in unseen.filter(it => it.1.outcome != :accepted) {
    was_promised = found.promised_twice.any(it => {
      it.student == child.name and it.place == offer.grade.place() and it.date.day == offer.made
    })

    lost_its_place = vacancies_in(offer.grade.place(), found).flat_map(it => it.offers).any(it => {
      it.student == child.name and it.made.day == offer.made and it.lost_its_place()
    })

    expect was_promised or lost_its_place
  }
}

// A child is listed on just those days when they have places in two grades, and moved to one.
fn check_held_twice(found: Report, life: Life) {
  listed = found.held_twice.filter(held => held.student == life.child.name)
  for day in 1..=last_day {
    seats = life.seats.filter(seat => life.has_on(seat, day))
    has_two = seats.any(new => new.came_by is not none and seats.any(it => it.grade != new.grade))
    is_listed = listed.any(held => held.since.day <= day and day < (held.until?.day else 99))
    expect is_listed == has_two
  }
}

// A chain loses days to a place held twice only while its mover does hold two places.
fn check_days_held_twice(found: Report) {
  for move in all_moves(found) {
    listed = found.held_twice.filter(held => held.student == move.student)
    until = move.left else if move.still_holds is none { move.accepted } else { found.as_of }
    for day in move.accepted.day..until.day {
      expect listed.any(held => held.since.day <= day and day < (held.until?.day else 99))
    }
  }
}

// A chain is stuck just when its last mover has yet to give up an old place, and it names one.
fn check_stuck(found: Report, life: Life) {
  var shown = List<(Text, Int)>(), expected = List<(Text, Int)>()
  for chain in found.chains.filter(it => it.ending == :still_held) {
    move = chain.steps.last()?.move else panic("a stuck chain ends with a move")
    if move.student != life.child.name { continue }
    expect life.seats.any(seat => seat.left is none and seat.grade.place() == move.still_holds)
    shown.push((short_name(move.to), move.accepted.day))
  }

  for at, offer in life.offers {
    if life.is_stuck(at) { expected.push((offer.grade.word, offer.ended)) }
  }

  expect shown.sorted() == expected.sorted()
}

// The offers that are made to a child who ends the day with a seat there from before.
fn offers_of_own_places(life: Life) -> Int {
  var count = 0
  for at, offer in life.offers {
    earlier = life.seats.filter(seat => seat.grade == offer.grade and (seat.came_by else -1) < at)
    if earlier.any(seat => life.has_on(seat, offer.made)) { count += 1 }
  }

  count
}

fn repeated_capacity(rows: [Row]) -> Int {
  changes = jumble.lines(rows.filter(row => row.event is :capacity | :cut))
  changes.size - Set.of(changes).size
}

// Each step starts where and when the one before it ended, so the days add up to the whole.
fn check_links(chain: Chain, found: Report) {
  var place = some(chain.opening.place), date = chain.opening.date
  for step in chain.steps {
    expect step.place == place and step.opened == date
    expect step.offers.count(offer => offer.outcome == :accepted)
      == if step.move is none { 0 } else { 1 }
    place = step.move?.from
    date = if step.move is some(move) {
      move.left else move.accepted
    } else {
      step.closed else found.as_of
    }
  }

  expect (chain.ending is :still_open | :closed) == (chain.steps.last()?.move is none)
  expect (chain.ending == :closed) == (chain.steps.last()?.closed is not none)
  expect (chain.ending == :overfull) == (chain.steps.last()?.move?.from is not none)
  end = if chain.ending == :still_held { found.as_of } else { date }
  expect chain.steps.sum(step => step.days_lost() + step.unwanted_days)
    == time.days_between(chain.opening.date, end)
}

// Some slow offer answers for each move that was pushed, and none answers for any other.
fn check_blame(chain: Chain, number: Int, found: Report, overfull: [Overfull]) {
  blamed = found.slow_offers.filter(slow => slow.chain == number)
  for at, step in chain.steps {
    move = step.move else continue
    days_late = time.days_between(found.opening_day, move.accepted)
    days_blamed = blamed.filter(slow => slow.step <= at + 1).sum(slow => slow.offer.days_over)
    expect (move.timing == :on_time) == (days_late <= 0)
    was_overfull = chain.steps[1..at + 1].any(it => what_if.last_overfull(it, overfull) is not none)
    if not found.has_lists and not was_overfull {
      expect (move.timing == :pushed_late) == (0 < days_late <= days_blamed)
    } else if move.timing == :pushed_late {
      offer = step.offers[step.offers.size - 1]
      expect 0 < days_late <= days_blamed
      expect not found.has_lists or (offer.asked else offer.made) <= found.opening_day
    }
  }

  for slow in blamed {
    pushed =
      chain.steps[slow.step - 1..].count(step => step.move?.timing == chains.Timing.pushed_late)
    expect slow.offer.days_over > 0 and 0 < slow.pushed_alone + slow.pushed_with_others <= pushed
  }
}

// Each evening, as many free places are idle as there are children waiting, and the rest unwanted.
fn check_idle_days(found: Report, grade: Grade, vacancies: [Vacancy], waits: [Wait]) {
  var idle = 0, unwanted = 0
  for day in Int(found.first_record.day)..=last_day {
    free = vacancies.count(vacancy => vacancy.is_open(day) and not vacancy.is_on_offer(day))
    children = waits.filter(it => it.grade == grade and it.asked <= day < (it.until else 99))
    if day < last_day {
      idle += min(free, children.size)
      unwanted += max(free - children.size, 0)
      continue
    }

    listed = found.waiting_lists.filter(list => list.place == grade.place())
    expect listed.map(list => (Int(list.free), list.children.map(it => it.student).sorted()))
      == if children.is_empty() {
        []
      } else {
        [(Int(free), children.map(it => copy it.child.name).sorted())]
      }
  }

  rows = found.idle.filter(row => row.place == grade.place())
  expect rows.sum(row => row.idle_days_until_filled + row.idle_days_still_open) == idle
  expect rows.sum(row => row.unwanted_days) == unwanted
}

fn date_asked(student: Str, place: Place, made: Int, waits: [Wait]) -> time.Date? {
  waits
    .first_where(
      it => it.child.name == student
        and it.grade.place() == place
        and it.offer is not none
        and it.until == made
    )
    .map(wait => june(wait.asked))
}

// Each offer shows its request. Its days to offer are all idle ones, on which its child waited.
fn check_requests(found: Report, lives: [Life], waits: [Wait]) {
  for step in found.chains.flat_map(chain => chain.steps) {
    for offer in step.offers {
      // A child's second offer of a place in one day has no request.
      is_one_of_two = lives.any(
        life => life.child.name == offer.student
          and life.offers.count(it => it.grade.place() == step.place and it.made == offer.made.day)
            > 1
      )
      expect offer.asked == date_asked(offer.student, step.place, offer.made.day, waits)
        or (is_one_of_two and offer.asked is none)
      expect offer.idle_days_before <= time.days_between(offer.asked else offer.made, offer.made)
    }

    expect step.offers.sum(offer => offer.idle_days_before) <= step.idle_days
  }

  expect found.has_lists
  expect found.offers_with_no_request
    == lives.sum(life => life.offers.size) - waits.count(wait => wait.offer is not none)
}

type Allowance = u32 where it <= 3

data Options { release: Release, opening_day: Day, slow_after: Allowance }

fn check_rules(rows: [Row], options: Options, asks: [Ask] = []) {
  lines = jumble.lines(rows, asks)
  Options { release, opening_day, slow_after } = options
  settings = Settings {
    opening_day: june(5 + opening_day),
    slow_after,
    as_of: june(last_day),
    release,
  }

  if jumble.cuts_too_much(rows) {
    expect report_of(lines, settings) fails BadInput { .. }
    return
  }

  found = report_of(lines, settings)
  unlisted = find_unlisted(lines, found, release)
  as_filed = plain.lives(rows, release, last_day)
  waits = as_filed.flat_map(life => life.waits(asks))
  var lives = copy as_filed
  lates = redate(edit lives, found)
  for late in lates {
    expect late.accepted <= late.freed <= late.filed
    expect late.freed == late.filed or (release == :on_acceptance and not late.is_swap)
  }

  check_each_move_once(found, lives)
  check_each_leaving_once(found, unlisted, lives)
  check_empty_places(found, rows, lives)
  check_each_offer(found, lives)
  var overfull = List<Overfull>()
  for grade in Grade.all {
    evenings = evenings_of(grade, found, rows, lives)
    for it in evenings {
      if it.room < 0 {
        overfull.push(Overfull { place: grade.place(), evening: june(it.day) })
      }
    }

    vacancies = vacancies_in(grade.place(), found)
      + unlisted
        .filter(it => it.place == grade.place())
        .map(it => Vacancy { opened: it.opened, closed: it.closed })
    check_each_evening(vacancies, evenings)
    check_same_vacancy(vacancies)
    check_no_vacancy_for_swaps(found, grade, vacancies, lives)
    check_cuts(grade, vacancies, evenings, rows)
    if not asks.is_empty() { check_idle_days(found, grade, vacancies, waits) }
    if release == :on_acceptance { check_late_withdrawals(found, grade, evenings, lates, lives) }
  }

  if not asks.is_empty() { check_requests(found, as_filed, waits) }
  for life in as_filed {
    check_held_twice(found, life)
    check_stuck(found, life)
  }

  check_days_held_twice(found)
  expect found.doubts.count(doubt => not doubt.message.contains(" is in family "))
    == as_filed.sum(life => life.contradictions + offers_of_own_places(life))
      + repeated_capacity(rows)
  for at, chain in found.chains {
    check_links(chain, found)
    for step in chain.steps { check_whose_days(step, found) }
    check_blame(chain, at + 1, found, overfull)
  }

  expect found.chains.map(chain => (-chain.moves, chain.opening.date)).is_sorted()
  check_blame_by_rerun(found, overfull, move => {
    made = day_offered(move, lives)
    Offered { made: june(made), asked: date_asked(move.student, move.to, made, waits) }
  })

  for swap in found.swaps {
    for at, move in swap.moves {
      expect swap.moves[(at + 1) % swap.moves.size].from == move.to
    }
  }
}

test "the rules hold for a few records" (first: Row, rest: List<Row>, options: Options) {
  check_rules([first] + rest, options)
}

test "the rules hold for a crowd of records" (rows: [Row; 30], options: Options) {
  check_rules(rows, options)
}

test "the rules hold for evenly drawn records" (seed: u64, options: Options) {
  var rng = random.new(seed)
  check_rules(jumble.draw(edit rng), options)
}

test "the rules hold for drawn records with waiting lists" (seed: u64, options: Options) {
  var rng = random.new(seed)
  for _ in 0..5 {
    (rows, asks) = jumble.draw_with_lists(edit rng)
    check_rules(rows, options, asks)
  }
}

test "the rules hold for drawn records with cuts" (seed: u64, options: Options) {
  var rng = random.new(seed)
  (rows, asks) = if each(false, true) {
    jumble.draw_with_lists(edit rng)
  } else {
    (jumble.draw(edit rng), [])
  }

  check_rules(rows + jumble.draw_cuts(rows, edit rng), options, asks)
}

test "the rules hold for drawn records with renewals" (seed: u64, options: Options) {
  var rng = random.new(seed)
  for at in 0..6 {
    asks = if at % 2 == 0 { [] } else { jumble.draw_asks(edit rng) }
    check_rules(jumble.draw_renewals(edit rng), options, asks)
  }
}
