import random
import ./helpers { history_of, small_district }

fn school(grade: GradeId) -> Text { small_district().grades[grade].school }

fn offers(lines: [Text]) -> List<Text> {
  history = history_of(lines)
  expect history.doubts == []
  history.offers.map(offer => "{offer.made.day}-{offer.ended.day} {offer.outcome.name}")
}

fn leavings(lines: [Text], release: Release = :on_acceptance) -> List<Text> {
  history = history_of(lines, release)
  history.leavings.map(leaving => {
    to = leaving.move.map(id => school(history.offers[id].grade)) else "nowhere"
    "{leaving.date.day} {school(leaving.grade)} to {to}"
  })
}

test "an offer is matched with its answer, or ends at its deadline" {
  expect offers(["1 offer ann Ash", "4 refusal ann Ash"]) == ["1-4 declined"]
  expect offers(["1 offer ann Ash 9", "9 accept ann Ash"]) == ["1-9 accepted"]
  expect offers(["1 offer ann Ash 9", "12 refusal ann Ash"]) == ["1-9 expired"]
  expect offers(["1 offer ann Ash", "6 expiry ann Ash"]) == ["1-6 expired"]
  expect offers(["1 offer ann Ash"]) == ["1-30 unanswered"]
}

test "an acceptance with no offer out counts as offered that day" {
  expect offers(["3 accept ann Ash"]) == ["3-3 accepted"]
  expect offers(["1 offer ann Ash 9", "10 accept ann Ash"]) == ["1-9 expired", "10-10 accepted"]
}

test "one day's records are taken in the order that makes sense" {
  expect offers(["1 refusal ann Ash", "1 offer ann Ash"]) == ["1-1 declined"]
  expect offers(["1 offer ann Ash", "4 offer ann Ash", "4 expiry ann Ash"])
    == ["1-4 expired", "4-30 unanswered"]
  expect offers(["1 offer ann Ash", "4 accept ann Ash", "4 expiry ann Ash"]) == ["1-4 accepted"]
  expect history_of(["1 accept ann Ash Birch", "1 accept ann Birch Cedar"]).leavings[0].arrival == 0
}

test "a child's moves in one day lead into each other, whatever the schools are called" {
  var schools: List<Str> = ["Ash", "Birch", "Cedar", "Dale"]
  route = List.filled_by(4, _ => schools.remove(each(0..schools.size)))
  lines = List.filled_by(3, at => "1 accept ann {route[at + 1]} {route[at]}")
  history = history_of(lines)
  expect history.offers.map(offer => school(offer.grade)).join(" ") == route[1..].join(" ")
  expect history.overlaps == [] and history.doubts == []
}

test "a child who moves and comes back in one day starts from the place that they held" {
  (home, away) = each(("Ash", "Birch"), ("Birch", "Ash"))
  lines: List<Text> = [
    "1 accept ann {home}",
    "4 accept ann {away} {home}",
    "4 accept ann {home} {away}",
  ]
  expect offers(lines) == ["1-1 accepted", "4-4 accepted", "4-4 accepted"]
  expect history_of(lines).overlaps == []
}

test "a withdrawal belongs to the move before it" {
  expect leavings(["1 accept ann Ash", "8 withdraw ann Birch"]) == ["8 Birch to Ash"]
  expect leavings(["1 accept ann Ash", "8 withdraw bo Birch"]) == ["8 Birch to nowhere"]
  expect leavings(["1 withdraw ann Birch", "8 accept ann Ash Birch"]) == ["1 Birch to nowhere"]
}

test "a named old school is free at once, unless a withdrawal says otherwise" {
  expect leavings(["1 accept ann Ash Birch"]) == ["1 Birch to Ash"]
  expect leavings(["1 accept ann Ash Birch", "8 withdraw ann Birch"]) == ["8 Birch to Ash"]
  expect leavings(["1 accept ann Ash Birch"], :on_withdrawal) == []
}

test "a withdrawal while the offer is out dates the move" {
  lines: List<Text> = [
    "1 offer ann Ash",
    "3 withdraw ann Birch",
    each("5 accept ann Ash", "5 accept ann Ash Birch"),
  ]
  expect leavings(lines) == ["3 Birch to Ash"]
  expect offers(lines) == ["1-3 accepted"]
}

test "each move frees at most one place" {
  expect leavings(["1 accept ann Ash", "2 withdraw ann Birch", "3 withdraw ann Cedar"])
    == ["2 Birch to Ash", "3 Cedar to nowhere"]
  expect leavings([
    "1 accept ann Ash",
    "2 accept ann Birch",
    "3 withdraw ann Ash",
    "4 withdraw ann Cedar",
  ]) == ["3 Ash to Birch", "4 Cedar to Ash"]
}

test "a move that was given up frees nothing" {
  expect leavings(["1 accept ann Ash", "2 withdraw ann Ash", "9 withdraw ann Birch"])
    == ["2 Ash to nowhere", "9 Birch to nowhere"]
}

test "a record that contradicts the others is named" {
  ignored = "Ash grade 1, so this record is ignored"
  (first, second, message) = each(
    ("1 offer ann Ash", "2 offer ann Ash", "ann already has an offer from {ignored}"),
    ("1 offer ann Ash 1", "1 offer ann Ash 1", "ann already has an offer from {ignored}"),
    ("1 accept ann Ash", "2 refusal ann Ash", "ann has no open offer from {ignored}"),
    ("1 accept ann Ash", "2 accept ann Ash", "ann already has a place at {ignored}"),
    ("1 withdraw ann Ash", "2 withdraw ann Ash", "ann has already withdrawn from {ignored}"),
  )
  expect history_of([first, second]).doubts
    == [Doubt { source: Source { file: "log.csv", line: 3 }, message }]
}

test "a child who holds one new place can name the same old school for another" {
  release = each(Release.all)
  both: List<Text> = ["1 accept ann Birch Ash", "3 accept ann Cedar Ash"]
  later: List<Text> =
    each([], ["2 withdraw ann Ash"], ["4 withdraw ann Birch", "5 accept ann Dale Ash"])
  expect history_of(both + later, release).doubts == []
  expect leavings(both + ["4 withdraw ann Birch"]) == ["1 Ash to Birch", "4 Birch to Cedar"]
}

test "otherwise, an old school that the child has moved out of is named" {
  earlier: List<Text> = each(
    ["1 accept ann Birch Ash", "2 accept ann Dale Birch"],
    ["1 accept ann Birch", "2 withdraw ann Ash"],
  )
  message = "ann had already moved out of Ash grade 1, so from_school is ignored"
  expect history_of(earlier + ["3 accept ann Cedar Ash"]).doubts
    == [Doubt { source: Source { file: "log.csv", line: 4 }, message }]
}

test "a child keeps the first family that's named" {
  history = history_of(["2 offer ann@Sato Ash", "1 offer ann@Lind Birch"])
  expect history.families.get("ann") == "Lind"
  expect history.doubts.map(doubt => doubt.message) == ["ann is in family Lind, so Sato is ignored"]
}

test "a child who backs out of a move doesn't leave the old school for it later" {
  release = each(Release.all)
  backs_out: List<Text> = ["1 accept ann Birch Ash", "2 withdraw ann Birch"]
  expect leavings(backs_out + ["20 withdraw ann Ash"], release)
    == ["2 Birch to nowhere", "20 Ash to nowhere"]

  moves_later = backs_out + ["10 accept ann Cedar Ash", "10 withdraw ann Ash"]
  expect leavings(moves_later, release) == ["2 Birch to nowhere", "10 Ash to Cedar"]
  expect history_of(moves_later, release).doubts == []
}

test "a move is given up once the place that it led on to is" {
  expect leavings([
    "1 accept ann Birch",
    "2 accept ann Cedar Birch",
    "3 withdraw ann Cedar",
    "20 withdraw ann Ash",
  ]) == ["2 Birch to Cedar", "3 Cedar to nowhere", "20 Ash to nowhere"]
}

test "a child who gives up two places in a day leaves the older one first" {
  (home, away) = each(("Ash", "Birch"), ("Birch", "Ash"))
  lines: List<Text> = ["1 accept ann {away}", "20 withdraw ann {away}", "20 withdraw ann {home}"]
  expect leavings(lines).sorted() == ["20 {home} to {away}", "20 {away} to nowhere"].sorted()
}

type Day = Int where 1 <= it <= 6

// What a child does about one school. The first school is the one that they start in.
data Visit { from: u8?, withdraws: Day? }

// The child accepts the other schools on a day each, so the records say which came first. Returns
// their leavings, with each school's number in place of its name.
fn journey(visits: [Visit], schools: [Str], release: Release) -> List<Text> {
  var lines = List<Text>()
  for at, visit in visits {
    if at > 0 {
      from = visit.from.map(number => schools[Int(number) % at]) else ""
      lines.push("{at} accept ann {schools[at]} {from}")
    }

    if visit.withdraws is some(day) { lines.push("{max(at, day)} withdraw ann {schools[at]}") }
  }

  var found = leavings(lines, release)
  for edit leaving in found {
    for at, name in schools { leaving = leaving.replace(name, "#{at}") }
  }

  found.sorted()
}

test "the schools' names don't decide which move frees which place" (
  visits: [Visit; 4],
  release: Release,
  seed: u64,
) {
  names: List<Str> = ["Ash", "Birch", "Cedar", "Dale"]
  var renamed = copy names, rng = random.new(seed)
  rng.shuffle(edit renamed)
  expect journey(visits, renamed, release) == journey(visits, names, release)
}

test "a transfer that's reversed on the same day leaves the child where they were" {
  expect leavings([
    "1 accept ann Ash",
    "4 accept ann Birch Ash",
    "4 withdraw ann Ash",
    "4 accept ann Ash Birch",
    "4 withdraw ann Birch",
  ]).sorted() == ["4 Ash to Birch", "4 Birch to Ash"]
}

type Skip = Int where 1 <= it <= 2

// A move to one of the two other schools.
data Hop { skip: Skip, is_next_day: Bool }

test "a withdrawal that only confirms a move on its day changes nothing" (hops: [Hop; 5]) {
  schools: List<Str> = ["Ash", "Birch", "Cedar"]
  var moves: List<Text> = ["1 accept ann Ash"], withdrawals = List<Text>()
  var day = 2, at = 0, moves_today = 0
  for hop in hops {
    // With more than two in a day, the records may not say which came first.
    if hop.is_next_day or moves_today == 2 {
      day += 1
      moves_today = 0
    }

    to = (at + hop.skip) % schools.size
    moves.push("{day} accept ann {schools[to]} {schools[at]}")
    withdrawals.push("{day} withdraw ann {schools[at]}")
    moves_today += 1
    at = to
  }

  both = moves + withdrawals
  expect leavings(both) == leavings(moves)
  expect history_of(both).doubts == []
}

test "an offer of a place that the child has is named, even if only a later record shows that" {
  other = each("1 accept ann Ash", "4 withdraw ann Ash", "4 accept ann Birch Ash")
  message = "ann is offered Ash grade 1, but other records show a place there, and all are counted"
  expect history_of([other, "2 offer ann Ash"]).doubts
    == [Doubt { source: Source { file: "log.csv", line: 3 }, message }]
}

test "a child can be offered a place that they've given up" {
  expect history_of(["2 withdraw ann Ash", each("2 offer ann Ash", "3 offer ann Ash")]).doubts == []
}

test "a withdrawal dates the move even if from_school names a place that's long gone" {
  lines: List<Text> = [
    "1 accept ann Ash Birch",
    "1 withdraw ann Birch",
    "5 offer ann Cedar",
    "7 withdraw ann Ash",
    "8 accept ann Cedar Birch",
  ]
  expect leavings(lines) == ["1 Birch to Ash", "7 Ash to Cedar"]
  expect history_of(lines).doubts.map(doubt => doubt.message)
    == ["ann had already moved out of Birch grade 1, so from_school is ignored"]
}

test "a withdrawal dates the offer that was out that day, and only its renewals are dropped" {
  lines: List<Text> = [
    "1 offer ann Ash 3",
    "4 offer ann Ash 6",
    "5 offer ann Cedar 7",
    "6 offer ann Ash 8",
    "9 accept ann Ash",
  ]
  expect offers(lines + ["3 withdraw ann Birch"]) == ["1-3 accepted", "5-7 expired"]
  expect offers(lines + ["5 withdraw ann Birch"]) == ["1-3 expired", "4-5 accepted", "5-7 expired"]
  expect offers(lines + ["6 withdraw ann Birch"])
    == ["1-3 expired", "4-6 expired", "5-7 expired", "6-6 accepted"]
}

test "an offer that's refused, or followed up two days after it expires, isn't renewed" {
  ending: List<Text> = each(
    ["6 accept ann Ash Birch"],
    ["6 offer ann Ash", "7 accept ann Ash Birch"],
    ["4 refusal ann Ash", "5 offer ann Ash", "7 accept ann Ash Birch"],
  )
  lines = ending + ["1 offer ann Ash 4", "2 withdraw ann Birch"]
  expect leavings(lines) == ["2 Birch to nowhere"]
  expect history_of(lines).doubts.map(doubt => doubt.message)
    == ["ann had already moved out of Birch grade 1, so from_school is ignored"]
}

test "the next expiry after a deadline is that offer's, if the new one is too new to expire" {
  lapsed: List<Text> = ["1 offer ann Ash 4", "6 offer ann Ash 20"]
  expect offers(lapsed + ["{each(5, 6, 19)} expiry ann Ash"]) == ["1-4 expired", "6-20 expired"]
  expect offers(lapsed + ["8 accept ann Ash", "9 expiry ann Ash"])
    == ["1-4 expired", "6-8 accepted"]
  expect offers(["1 offer ann Ash 4", "5 expiry ann Ash", "5 accept ann Ash"])
    == ["1-4 expired", "5-5 accepted"]
}

test "only one day's expiries are the old offer's" {
  lapsed: List<Text> = ["1 offer ann Ash 4", "6 offer ann Ash 20", "9 expiry ann Ash"]
  expect offers(lapsed + ["9 expiry ann Ash"]) == ["1-4 expired", "6-20 expired"]
  expect offers(lapsed + ["{each(4, 5, 6, 8)} expiry ann Ash"]) == ["1-4 expired", "6-9 expired"]
}

test "an offer that's answered on its deadline is owed no expiry" {
  expect offers([
    "1 offer ann Ash 4", "4 refusal ann Ash", "6 offer ann Ash 20", "9 expiry ann Ash",
  ]) == ["1-4 declined", "6-9 expired"]
}

test "a new offer with no deadline is ended by an expiry on any later day" {
  lapsed: List<Text> = ["1 offer ann Ash 4", "6 offer ann Ash"]
  expect offers(lapsed + ["6 expiry ann Ash"]) == ["1-4 expired", "6-30 unanswered"]
  expect offers(lapsed + ["7 expiry ann Ash"]) == ["1-4 expired", "6-7 expired"]
}

test "a repeated withdrawal doesn't end the place that the child came back to that day" {
  lines: List<Text> = [
    "4 accept ann Ash Birch",
    "4 accept ann Birch Ash",
    "1 accept ann Birch",
    "4 withdraw ann Birch",
    "4 withdraw ann Birch",
  ]
  expect leavings(lines).sorted() == ["4 Ash to Birch", "4 Birch to Ash"]
  expect history_of(lines).doubts.map(doubt => doubt.message)
    == ["ann has already withdrawn from Birch grade 1, so this record is ignored"]
}

test "a day's repeats are listed in the order in which its records are taken" {
  once: List<Text> = ["1 offer ann Dale 1", "1 accept ann Ash Birch", "1 accept ann Birch Cedar"]
  expect history_of(once + once).doubts.map(doubt => doubt.source.line) == [5, 7, 6]

  // The place that the records show last counts as the one that the child has had longest.
  withdrawals: List<Text> = ["1 withdraw ann Ash", "1 withdraw ann Birch"]
  expect history_of(withdrawals + withdrawals).doubts.map(doubt => doubt.source.line) == [5, 4]
}
