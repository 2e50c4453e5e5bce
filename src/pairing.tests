import random
import ./helpers { june, replay_of, report_of, small_district }
import ./history { Release }
import ./jumble
import ./plain

// The idle and unwanted days of each of Ash's places that was offered, oldest first.
fn days_at_ash(lines: [Text]) -> List<(Int, Int)> {
  steps = report_of(lines).chains.flat_map(chain => chain.steps)
  steps.sorted_by(step => step.opened).map(step => (step.idle_days, step.unwanted_days))
}

const two_places: List<Text> = ["1 withdraw zed Ash", "2 withdraw yan Ash"]
const both_filled: List<Text> = ["10 accept ann Ash", "12 accept bo Ash"]

test "a child is paired with the place that they'll be offered, or else with the oldest" {
  expect days_at_ash(two_places + both_filled + ["5 request bo Ash"]) == [(0, 9), (7, 3)]
  expect days_at_ash(two_places + both_filled + ["5 request cy Ash"]) == [(5, 4), (2, 8)]
}

test "that goes for a child who cancels, and asks again before the offer" {
  asks: List<Text> = ["3 request bo Ash", "5 cancellation bo Ash", "11 request bo Ash"]
  expect days_at_ash(two_places + both_filled + asks) == [(0, 9), (3, 7)]
}

test "a child who'll be offered two places is paired with only one" {
  expect days_at_ash(
    two_places + [
      "3 withdraw xia Ash",
      "3 request ann Ash",
      "3 request bo Ash",
      "10 offer ann Ash 11",
      "11 accept cy Ash",
      "12 accept ann Ash",
      "13 accept bo Ash",
    ]
  ) == [(7, 2), (0, 10), (10, 0)]
}

test "places that opened together and were never offered are paired one at a time" {
  found = report_of(["1 capacity 4000000000 Ash", "10 request ann Ash", "20 request bo Ash"])
  expect (found.idle[0].idle_days_still_open, found.idle[0].unwanted_days)
    == (30, 4_000_000_000 * 29 - 30)
}

// Goes through every evening, a place at a time and a child at a time.
fn mark_plainly(edit vacancies: [Vacancy], grade: GradeId, offers: [Offer], waits: [plain.Wait]) {
  for day in 1..20 {
    // Each place with no offer out, and the position of its next offer.
    var free = List<(Size, Size?)>()
    for at, vacancy in vacancies {
      is_filled = vacancy.filled_by is some(move) and offers[move].ended.day <= day
      is_on_offer = vacancy.holds.any(hold => hold.since.day <= day < hold.until.day)
      is_there = vacancy.opened.day <= day < (vacancy.closed?.day else 99)
      if vacancy.grade != grade or not is_there or is_filled or is_on_offer { continue }
      free.grow_by(vacancy.places, (at, vacancy.holds.find_where(hold => hold.since.day > day)))
    }

    free.sort_by(((at, _)) => vacancies[at].opened)

    var others = 0
    for wait in waits.filter(it => it.asked <= day < (it.until else 99)) {
      theirs = free.find_where(((at, next)) => {
        next is some(hold) and offers[vacancies[at].holds[hold].offer].student == wait.child.name
      })

      if theirs is some(position) { _ = free.remove(position) } else { others += 1 }
    }

    for (at, next) in free[min(others, free.size)..] {
      if next is some(hold) {
        vacancies[at].holds[hold].unwanted_before += 1
      } else {
        vacancies[at].unwanted_after += 1
      }
    }
  }
}

test "drawn records have the same unwanted days as the plain version" (
  seed: u64,
  release: Release,
) {
  var rng = random.new(seed)
  (drawn, asks) = jumble.draw_with_lists(edit rng)
  rows = drawn + if each(false, true) { jumble.draw_cuts(drawn, edit rng) } else { [] }
  if jumble.cuts_too_much(rows) { return }
  (past, replay) = replay_of(jumble.lines(rows, asks), release, as_of: june(20))

  var found = replay.vacancies
  var expected = copy found
  mark_unwanted(edit found, past.offers, waiting.follow(past).waits, june(20))

  waits = plain.lives(rows, release, 20).flat_map(life => life.waits(asks))
  for id, grade in small_district().grades {
    here = waits.filter(wait => "{wait.grade.place()}" == grade.name())
    mark_plainly(edit expected, id, past.offers, here)
  }

  expect found == expected
}

test "a place that will be closed is still paired in its turn" {
  lines: List<Text> = [
    "1 withdraw zed Ash",
    "2 accept ann Birch Ash",
    "3 accept bo Cedar Ash",
    "3 request cy Ash",
    "3 request di Ash",
    "6 capacity -1 Ash",
    "9 capacity -1 Ash",
  ]
  closed =
    report_of(lines).chains.flat_map(chain => chain.steps).filter(it => it.closed is not none)
  expect closed.map(step => (step.opened.day, step.idle_days, step.unwanted_days))
    == [(2, 6, 1), (3, 0, 3)]
}
