import random
import ./helpers { history_of, small_district }
import ./history { Release }
import ./jumble { Grade }
import ./plain

// "2-5 #1" is a wait from June 2 until June 5, with rank 1.
fn span(wait: Wait) -> Text {
  until = wait.until.map(date => "{date.day}") else ""
  "{wait.asked.day}-{until}{wait.rank.map(rank => " #{rank}") else ""}"
}

fn waits(lines: [Text]) -> List<Text> {
  past = history_of(lines)
  expect past.doubts == []
  follow(past).waits.map(span)
}

// The day on which each offer was asked for.
fn asked(lines: [Text]) -> List<Text> {
  past = history_of(lines)
  lists = follow(past)
  List.filled_by(past.offers.size, id => lists.asked.get(id).map(date => "{date.day}") else "none")
}

test "a child waits until an offer, an acceptance there or a cancellation" {
  end = each("offer", "accept", "cancellation")
  expect waits(["2 request ann Ash", "5 {end} ann Ash"]) == ["2-5"]
  expect waits(["2 request ann Ash", "2 {end} ann Ash"]) == ["2-2"]
  expect waits(["2 request ann Ash", "5 {end} ann Birch", "5 {end} bo Ash"]) == ["2-"]
}

test "after a refusal or an expiry they must ask again, which they can do that day" {
  offer: List<Text> = each(["3 offer ann Ash 6"], ["3 offer ann Ash", "6 refusal ann Ash"])
  expect waits(offer + ["2 request ann Ash"]) == ["2-3"]
  expect asked(offer + ["2 request ann Ash", "8 offer ann Ash"]) == ["2", "none"]
  expect asked(offer + ["6 request ann Ash", "8 offer ann Ash"]) == ["none", "6"]
}

test "a repeated request keeps the first date, and any rank in it replaces the old" {
  expect waits(["2 request ann Ash #3", "4 request ann Ash"]) == ["2- #3"]
  expect waits(["2 request ann Ash #3", "4 request ann Ash #7"]) == ["2- #7"]
  expect waits(["2 request ann Ash #3", "2 request ann Ash #7", "2 request ann Ash"]) == ["2- #3"]
  expect waits(["2 request ann Ash #3", "3 cancellation ann Ash", "4 request ann Ash"])
    == ["2-3 #3", "4-"]
}

test "a request for a place that the child has, or has on offer, changes nothing" {
  expect waits(["1 accept ann Ash", "2 request ann Ash"]) == []
  expect waits(["1 offer ann Ash", "30 request ann Ash"]) == []
  expect waits(["1 offer ann Ash", "2 request ann Ash", "3 refusal ann Ash"]) == []
  expect waits(["1 offer ann Ash 5", "5 request ann Ash", "5 accept ann Ash"]) == []
}

test "a child has a place until the day after leaving it, even if only that record shows it" {
  leaving = each("5 withdraw ann Ash", "5 accept ann Birch Ash")
  expect waits(["2 request ann Ash", leaving, "5 request ann Ash"]) == []
  expect waits([leaving, "6 request ann Ash"]) == ["6-"]
}

test "a cancellation by a child who isn't waiting changes nothing" {
  expect waits(["1 cancellation ann Ash", "2 request ann Ash"]) == ["2-"]
  expect asked(["1 request ann Ash", "2 cancellation ann Ash", "2 offer ann Ash"]) == ["1"]
}

test "drawn records give the same waits as the plain version" (seed: u64, release: Release) {
  var rng = random.new(seed)
  (rows, asks) = jumble.draw_with_lists(edit rng)
  found = follow(history_of(jumble.lines(rows, asks), release)).waits.map(wait => {
    "{wait.student} {small_district().name(wait.grade)} {span(wait)}"
  })

  expected = plain.lives(rows, release, 30).flat_map(life => life.waits(asks)).map(wait => {
    until = wait.until.map(day => "{day}") else ""
    rank = wait.rank.map(it => " #{it}") else ""
    "{wait.child.name} {wait.grade.place()} {wait.asked}-{until}{rank}"
  })

  expect found.sorted() == expected.sorted()
}
