import ../helpers { history_of }

test "a withdrawal while the offer is out dates the move" {
  lines: List<Text> = [
    "1 offer ann Ash",
    "3 withdraw ann Birch",
    each("5 accept ann Ash", "5 accept ann Ash Birch"),
  ]
  expect leavings(lines) == ["3 Birch to Ash"]
  expect offers(lines) == ["1-3 accepted"]
}

test "a withdrawal dates the move even if from_school names a place that's long gone" {
  lines: List<Text> = [
    "1 accept ann Ash Birch",
    "1 withdraw ann Birch",
    "5 offer ann Cedar",
    "7 withdraw ann Ash",
    "8 accept ann Cedar Birch",
  ]
  expect leavings(lines) == ["1 Birch to Ash", "7 Ash to Cedar"]
  expect history_of(lines).doubts.map(doubt => doubt.message)
    == ["ann had already moved out of Birch grade 1, so from_school is ignored"]
}

test "a withdrawal dates the offer that was out that day, and only its renewals are dropped" {
  lines: List<Text> = [
    "1 offer ann Ash 3",
    "4 offer ann Ash 6",
    "5 offer ann Cedar 7",
    "6 offer ann Ash 8",
    "9 accept ann Ash",
  ]
  expect offers(lines + ["3 withdraw ann Birch"]) == ["1-3 accepted", "5-7 expired"]
  expect offers(lines + ["5 withdraw ann Birch"]) == ["1-3 expired", "4-5 accepted", "5-7 expired"]
  expect offers(lines + ["6 withdraw ann Birch"])
    == ["1-3 expired", "4-6 expired", "5-7 expired", "6-6 accepted"]
}

test "an offer that's refused, or followed up two days after it expires, isn't renewed" {
  ending: List<Text> = each(
    ["6 accept ann Ash Birch"],
    ["6 offer ann Ash", "7 accept ann Ash Birch"],
    ["4 refusal ann Ash", "5 offer ann Ash", "7 accept ann Ash Birch"],
  )
  lines = ending + ["1 offer ann Ash 4", "2 withdraw ann Birch"]
  expect leavings(lines) == ["2 Birch to nowhere"]
  expect history_of(lines).doubts.map(doubt => doubt.message)
    == ["ann had already moved out of Birch grade 1, so from_school is ignored"]
}
