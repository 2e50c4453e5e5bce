import ./helpers { june, replay_of, seats, small_district }
import ./history { Release }

// Each vacancy outside Spare with the offers that held it, and then whatever had no vacancy.
fn story(lines: [Text], release: Release = :on_acceptance) -> List<Text> {
  district = small_district()
  (past, result) = replay_of(lines, release)

  var told = List<Text>()
  for vacancy in result.vacancies {
    school = district.grades[vacancy.grade].school
    if school == "Spare" { continue }
    holds = vacancy.holds.map(hold => {
      mark = if hold.was_overtaken {
        " lost"
      } else if vacancy.filled_by == hold.offer {
        " in"
      } else {
        ""
      }

      ", {past.offers[hold.offer].student} {hold.since.day}-{hold.until.day}{mark}"
    })

    closed = vacancy.closed.map(date => ", closed {date.day}") else ""
    told.push("{vacancy.places} at {school} on {vacancy.opened.day}{holds.join("")}{closed}")
  }

  told
    + result.over_capacity.map(id => "{past.offers[id].student} overfills")
    + result.absorbed.map(id => "{past.leavings[id].student} opens nothing")
}

test "a declined or expired offer keeps the same vacancy alive" {
  expect story([
    "1 withdraw zed Ash",
    "2 offer ann Ash",
    "3 withdraw yan Ash",
    "4 refusal ann Ash",
    "4 offer bo Ash 9",
    "10 offer cy Ash",
    "11 accept cy Ash",
  ]) == ["1 at Ash on 1, ann 2-4, bo 4-9, cy 10-11 in", "1 at Ash on 3"]
}

test "a vacancy can be declined and accepted on the day that it opens" {
  expect story(["1 accept ann Ash", "1 offer bo Ash", "1 refusal bo Ash", "1 withdraw zed Ash"])
    == ["1 at Ash on 1, bo 1-1, ann 1-1 in"]
}

test "an overfull grade opens nothing until it's below capacity" {
  expect story(["1 withdraw ann Over", "2 accept bo Spare Over", "3 withdraw cy Over"])
    == ["1 at Over on 3", "ann opens nothing", "bo opens nothing"]
  expect story(["1 capacity 5 Over", "2 accept ann Over"])
    == ["1 at Over on 1, ann 2-2 in", "2 at Over on 1"]
}

test "an offer that's made early gets the next vacancy" {
  expect story(["1 offer ann Ash", "3 withdraw zed Ash", "6 accept ann Ash"])
    == ["1 at Ash on 3, ann 3-6 in"]
}

test "the first to accept gets a place that was promised twice" {
  lines: List<Text> = ["1 withdraw zed Ash", "2 offer ann Ash", "3 offer bo Ash", "5 accept bo Ash"]
  expect story(lines + ["8 accept ann Ash"])
    == ["1 at Ash on 1, ann 2-3 lost, bo 3-5 in", "ann overfills"]
  expect story(lines + ["6 withdraw yan Ash", "8 accept ann Ash"])
    == ["1 at Ash on 1, ann 2-3 lost, bo 3-5 in", "1 at Ash on 6, ann 6-8 in"]
}

test "the child who accepts gets no days from before the other's offer had the place" {
  both: List<Text> = ["3 offer ann Ash", "4 offer bo Ash", "20 accept bo Ash"]
  expect story(both + ["9 withdraw zed Ash"]) == ["1 at Ash on 9, ann 9-9 lost, bo 9-20 in"]
  expect story(both + ["1 withdraw zed Ash", "2 offer cy Ash 9"])
    == ["1 at Ash on 1, cy 2-9, ann 9-9 lost, bo 9-20 in"]
}

test "a whole chain can pass in one day, even if it starts over capacity" {
  moves: List<Text> = [
    "1 accept ann Cedar Dale",
    "1 accept bo Birch Cedar",
    "1 accept cy Ash Birch",
  ]
  rest: List<Text> = ["1 at Birch on 1, bo 1-1 in", "1 at Cedar on 1, ann 1-1 in", "1 at Dale on 1"]
  expect story(moves + ["1 withdraw zed Ash"]) == ["1 at Ash on 1, cy 1-1 in"] + rest
  expect story(moves) == rest + ["cy overfills"]
}

test "a move goes ahead of the day's others only if its old place can come free that day" {
  lines: List<Text> = [
    "1 withdraw zed Ash",
    "1 offer cy Ash",
    "2 accept ann Birch",
    "2 accept bo Ash",
    "2 accept di Ash Birch",
    "5 withdraw di Birch",
  ]
  kept: List<Text> = [
    "1 at Ash on 1, cy 1-2 lost, bo 2-2 in",
    "ann overfills",
    "di overfills",
    "di opens nothing",
  ]
  expect story(lines, :on_withdrawal) == kept

  expect story(lines.map(line => line.replace("Birch", "Over"))) == kept
  expect story(lines) == story(lines[..5] + ["2 withdraw di Birch"])
}

test "a child's second move in a day doesn't go ahead of the first, to free a place for it" {
  lines: List<Text> = ["1 accept ann Ash", "1 accept ann Birch", "2 withdraw ann Ash"]
  expect story(lines) == story(lines, :on_withdrawal)
}

test "a child who comes and goes in a day doesn't fill their own vacancy" {
  expect story(["1 accept ann Ash", "1 withdraw ann Ash"]) == ["ann overfills", "ann opens nothing"]
}

// bo moves on the 3rd, and withdraws from Ash much later.
const lingering: List<Text> = ["3 accept bo Spare", "25 withdraw bo Ash"]

test "a later withdrawal counts from the day that an offer needs the place, however that ends" {
  expect story(lingering) == ["1 at Ash on 25"]
  expect story(lingering + ["5 offer ann Ash"]) == ["1 at Ash on 5, ann 5-30"]
  expect story(lingering + ["1 offer ann Ash 9"]) == ["1 at Ash on 3, ann 3-9"]
  expect story(lingering + ["1 offer ann Ash 2"]) == ["1 at Ash on 25"]
  expect story(lingering + ["5 offer ann Ash", "5 refusal ann Ash"]) == ["1 at Ash on 5, ann 5-5"]
  expect story(lingering + ["5 accept ann Ash"]) == ["1 at Ash on 5, ann 5-5 in"]
  expect story(lingering + ["5 offer ann Ash"], :on_withdrawal) == ["1 at Ash on 25, ann 25-30"]
}

test "the day's other places come free first, even one whose child goes over capacity" {
  other: List<Text> = each(
    ["5 withdraw zed Ash"],
    ["5 capacity 1 Ash"],
    ["5 accept zed Spare Ash"],
    ["5 accept zed Over Ash"],
    ["5 accept zed Birch Ash", "2 accept yan Spare", "9 withdraw yan Birch"],
  )
  offer = each("5 offer ann Ash", "5 accept ann Ash")
  expect story(lingering + other + [offer]).has("1 at Ash on 25")
}

test "a place is reclaimed once its grade stops being overfull" {
  lines: List<Text> = ["3 accept bo Spare", "25 withdraw bo Over", "4 offer ann Over"]
  expect story(lines + ["6 capacity 2 Over"]) == ["1 at Over on 6, ann 6-30"]
  expect story(lines + ["6 withdraw yan Over", "8 withdraw zed Over"])
    == ["1 at Over on 8, ann 8-30", "yan opens nothing", "zed opens nothing"]
}

// The children whose places are reclaimed, in that order.
fn reclaimed(lines: [Text]) -> List<Text> {
  (past, result) = replay_of(lines)
  result.reclaimed.map((id, _) => past.leavings[id].student)
}

test "places are reclaimed by who accepted first, then who withdraws first, then by name" {
  // Those who accept on the 2nd may have to go over capacity first.
  (one, other) = each(("Spare", "Over"), ("Over", "Spare"))
  movers: List<Text> = [
    "1 accept zed Over",
    "25 withdraw zed Ash",
    "2 accept yan {one}",
    "20 withdraw yan Ash",
    "2 accept al {other}",
    "21 withdraw al Ash",
    "2 accept bo {one}",
    "21 withdraw bo Ash",
  ]
  event = each("offer", "accept")
  count = each(0..5)
  lines = movers + List.filled_by(count, at => "2 {event} ann{at} Ash")
  expect reclaimed(lines) == ["zed", "yan", "al", "bo"].map(it => copy it)[..count]
}

test "a child who passes through a grade in a day can have a reclaimed place" {
  expect story(lingering + ["5 accept ann Ash", "5 accept ann Spare Ash"])
    == ["1 at Ash on 5, ann 5-5 in", "1 at Ash on 5"]
}

test "nobody can leave an empty grade" {
  district = District.read("seats.csv", "school,grade,capacity,enrolled\nAsh,1,5,0\n")
  expect replay_of(["1 withdraw ann Ash"], as_of: june(1), district: district) fails BadInput {
    message: "ann leaves Ash grade 1, which has nobody enrolled",
    ..,
  }
}

// Replays these records in a district where Ash has this many places and children.
fn replay_with_ash_of(size: Int, lines: [Text]) -> Replay {
  district = District.read("seats.csv", seats.replace("Ash,1,20,20", "Ash,1,{size},{size}"))
  replay_of(lines, district: district).1
}

test "nobody can swap out of an empty grade" {
  expect replay_with_ash_of(0, ["1 accept ann Birch Ash", "1 accept bo Ash Birch"]) fails BadInput {
    message: "ann leaves Ash grade 1, which has nobody enrolled",
    ..,
  }
}

type Day = Int where 1 <= it <= 12

// One child leaves Ash on the first day, and up to three others move on round to Ash.
test "a child can leave a grade just when it has one, however they go" (
  days: [Day?; 3],
  is_first_by_name: Bool,
) {
  schools: List<Str> = ["Birch", "Cedar", "Dale"]
  var lines: List<Text> = ["1 accept {if is_first_by_name { "ann" } else { "zed" }} Birch Ash"]
  later = days.filter_map(day => day)
  for at, day in later {
    to = if at == later.size - 1 { "Ash" } else { schools[at + 1] }
    lines.push("{day} accept child{at} {to} {schools[at]}")
  }

  _ = replay_with_ash_of(1, lines)
  expect replay_with_ash_of(0, lines) fails BadInput { .. }
}

test "a cut comes after its day's added places, and before its withdrawals and offers" {
  expect story([
    "1 withdraw zed Ash",
    "2 accept ann Ash",
    "2 withdraw yan Ash",
    "2 capacity -3 Ash",
    "2 capacity 2 Ash",
  ]) == ["1 at Ash on 2, ann 2-2 in", "1 at Ash on 1, closed 2", "2 at Ash on 2, closed 2"]
}

test "a cut passes over a place on offer, even if that's answered the same day" {
  expect story([
    "1 capacity 2 Ash",
    "2 offer ann Ash 3",
    "2 offer bo Ash 5",
    "5 capacity -1 Ash",
    "6 accept cy Ash",
  ]) == ["1 at Ash on 1, ann 2-3, closed 5", "1 at Ash on 1, bo 2-5, cy 6-6 in"]
}

test "a cut to a full grade makes it overfull" {
  expect story(["1 capacity -1 Ash", "2 withdraw zed Ash", "3 withdraw yan Ash"])
    == ["1 at Ash on 3", "zed opens nothing"]
}

test "an offer whose place is cut goes on as one with no place behind it" {
  cut: List<Text> = ["1 withdraw zed Ash", "2 offer ann Ash", "5 capacity -1 Ash"]
  closed = "1 at Ash on 1, ann 2-5, closed 5"
  expect story(cut) == [closed]
  expect story(cut + ["{each(5, 7)} refusal ann Ash"]) == [closed]
  expect story(cut + ["{each(5, 7)} accept ann Ash"]) == [closed, "ann overfills"]
  expect story(cut + ["6 withdraw yan Ash", "7 accept ann Ash"])
    == [closed, "1 at Ash on 6, ann 6-7 in"]

  // It can have the place of a mover whose withdrawal is filed late.
  expect story(cut + ["3 accept bo Spare", "9 withdraw bo Ash", "7 accept ann Ash"])
    == [closed, "1 at Ash on 5, ann 5-7 in"]
}

test "capacity can be cut to zero, but no lower" {
  expect story(["1 capacity -21 Ash", "1 capacity 1 Ash"]) == ["1 at Ash on 1, closed 1"]
  expect story(["1 capacity -20 Ash", "1 capacity -2 Ash", "2 capacity 9 Ash"]) fails BadInput {
    source: sheet.Source { file: "log.csv", line: 2 },
    message: "this cut leaves Ash grade 1 with a capacity of -2",
  }
}
