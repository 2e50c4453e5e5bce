import ./helpers { history_of, small_district }

fn school(grade: GradeId) -> Text { small_district().grades[grade].school }

fn offers(lines: [Text]) -> List<Text> {
  history = history_of(lines)
  expect history.doubts == []
  history.offers.map(offer => "{offer.made.day}-{offer.ended.day} {offer.outcome.name}")
}

fn leavings(lines: [Text], release: Release = :on_acceptance) -> List<Text> {
  history = history_of(lines, release)
  history.leavings.map(leaving => {
    to = leaving.move.map(id => school(history.offers[id].grade)) else "nowhere"
    "{leaving.date.day} {school(leaving.grade)} to {to}"
  })
}

test "a record that contradicts the others is named" {
  ignored = "Ash grade 1, so this record is ignored"
  (first, second, message) = each(
    ("1 offer ann Ash", "2 offer ann Ash", "ann already has an offer from {ignored}"),
    ("1 offer ann Ash 1", "1 offer ann Ash 1", "ann already has an offer from {ignored}"),
    ("1 accept ann Ash", "2 refusal ann Ash", "ann has no open offer from {ignored}"),
    ("1 accept ann Ash", "2 accept ann Ash", "ann already has a place at {ignored}"),
    ("1 withdraw ann Ash", "2 withdraw ann Ash", "ann has already withdrawn from {ignored}"),
  )
  expect history_of([first, second]).doubts
    == [Doubt { source: Source { file: "log.csv", line: 3 }, message }]
}

test "a child keeps the first family that's named" {
  history = history_of(["2 offer ann@Sato Ash", "1 offer ann@Lind Birch"])
  expect history.families.get("ann") == "Lind"
  expect history.doubts.map(doubt => doubt.message) == ["ann is in family Lind, so Sato is ignored"]
}
