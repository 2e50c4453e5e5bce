import ../helpers { history_of }

test "one day's records are taken in the order that makes sense" {
  expect offers(["1 refusal ann Ash", "1 offer ann Ash"]) == ["1-1 declined"]
  expect offers(["1 offer ann Ash", "4 offer ann Ash", "4 expiry ann Ash"])
    == ["1-4 expired", "4-30 unanswered"]
  expect offers(["1 offer ann Ash", "4 accept ann Ash", "4 expiry ann Ash"]) == ["1-4 accepted"]
  expect history_of(["1 accept ann Ash Birch", "1 accept ann Birch Cedar"]).leavings[0].arrival == 0
}

test "a child's moves in one day lead into each other, whatever the schools are called" {
  var schools: List<Str> = ["Ash", "Birch", "Cedar", "Dale"]
  route = List.filled_by(4, _ => schools.remove(each(0..schools.size)))
  lines = List.filled_by(3, at => "1 accept ann {route[at + 1]} {route[at]}")
  history = history_of(lines)
  expect history.offers.map(offer => school(offer.grade)).join(" ") == route[1..].join(" ")
  expect history.overlaps == [] and history.doubts == []
}

test "a child who moves and comes back in one day starts from the place that they held" {
  (home, away) = each(("Ash", "Birch"), ("Birch", "Ash"))
  lines: List<Text> = [
    "1 accept ann {home}",
    "4 accept ann {away} {home}",
    "4 accept ann {home} {away}",
  ]
  expect offers(lines) == ["1-1 accepted", "4-4 accepted", "4-4 accepted"]
  expect history_of(lines).overlaps == []
}

test "a transfer that's reversed on the same day leaves the child where they were" {
  expect leavings([
    "1 accept ann Ash",
    "4 accept ann Birch Ash",
    "4 withdraw ann Ash",
    "4 accept ann Ash Birch",
    "4 withdraw ann Birch",
  ]).sorted() == ["4 Ash to Birch", "4 Birch to Ash"]
}

test "a child who gives up two places in a day leaves the older one first" {
  (home, away) = each(("Ash", "Birch"), ("Birch", "Ash"))
  lines: List<Text> = ["1 accept ann {away}", "20 withdraw ann {away}", "20 withdraw ann {home}"]
  expect leavings(lines).sorted() == ["20 {home} to {away}", "20 {away} to nowhere"].sorted()
}

test "a repeated withdrawal doesn't end the place that the child came back to that day" {
  lines: List<Text> = [
    "4 accept ann Ash Birch",
    "4 accept ann Birch Ash",
    "1 accept ann Birch",
    "4 withdraw ann Birch",
    "4 withdraw ann Birch",
  ]
  expect leavings(lines).sorted() == ["4 Ash to Birch", "4 Birch to Ash"]
  expect history_of(lines).doubts.map(doubt => doubt.message)
    == ["ann has already withdrawn from Birch grade 1, so this record is ignored"]
}

test "a day's repeats are listed in the order in which its records are taken" {
  once: List<Text> = ["1 offer ann Dale 1", "1 accept ann Ash Birch", "1 accept ann Birch Cedar"]
  expect history_of(once + once).doubts.map(doubt => doubt.source.line) == [5, 7, 6]

  // The place that the records show last counts as the one that the child has had longest.
  withdrawals: List<Text> = ["1 withdraw ann Ash", "1 withdraw ann Birch"]
  expect history_of(withdrawals + withdrawals).doubts.map(doubt => doubt.source.line) == [5, 4]
}
