import ./helpers { report_of }

// The children in each swap, and then those in each chain.
fn groups(lines: [Text]) -> List<Text> {
  found = report_of(lines)
  found.swaps.map(swap => "swap {swap.moves.map(move => move.student).join(" ")}")
    + found.chains.map(chain => {
      students = chain.steps.map(step => step.move?.student else "-")
      "{chain.opening.cause.name} {students.join(" ")}"
    })
}

test "two children trade places, even with an overfull grade" {
  other = each("Birch", "Over")
  (there, back) = ("1 accept ann {other} Ash", "1 accept bo Ash {other}")
  expect groups([there, back]) == ["swap ann bo"]
}

test "three children go round in a loop, on different days" {
  expect groups(["1 accept ann Birch Ash", "3 accept bo Ash Cedar", "8 accept cy Cedar Birch"])
    == ["swap ann cy bo"]
}

test "a swap is found from withdrawals alone" {
  expect groups([
    "1 accept ann Birch",
    "2 accept bo Ash",
    "9 withdraw ann Ash",
    "20 withdraw bo Birch",
  ]) == ["swap ann bo"]
}

test "offers that are out together are a swap however slowly one is answered" {
  expect groups([
    "1 offer ann Birch",
    "1 offer bo Ash",
    "2 accept ann Birch Ash",
    "25 accept bo Ash Birch",
  ]) == ["swap ann bo"]
}

test "a move more than a week later isn't part of a swap" {
  expect groups(["1 accept ann Birch Ash", "9 accept bo Ash Birch"]) == ["over_capacity ann bo"]
}

test "a swap leaves alone a vacancy that's on offer, and one that opens meanwhile" {
  swap: List<Text> = ["3 accept ann Birch Ash", "6 accept bo Ash Birch"]
  expect groups(swap + ["1 withdraw zed Birch", "2 offer cy Birch", "9 accept cy Birch"])
    == ["swap ann bo", "withdrawal cy"]
  expect groups(swap + ["4 withdraw zed Birch", "5 accept cy Birch"])
    == ["swap ann bo", "withdrawal cy"]
}

test "a chain that comes back to its first school isn't a swap" {
  expect groups(["1 withdraw zed Birch", "2 accept ann Birch Ash", "2 accept bo Ash Birch"])
    == ["withdrawal ann bo -"]
}

test "a child can't swap with themselves" {
  expect groups(["1 accept ann Birch Ash", "2 accept ann Ash Birch"]) == ["over_capacity ann ann"]
  expect groups(["1 accept ann Birch Ash", "2 accept bo Cedar Birch", "2 accept ann Ash Cedar"])
    == ["over_capacity ann ann bo"]
}

test "a swap is between grades, and not just between schools" {
  expect groups(["1 accept ann Twin/2 Twin", "1 accept bo Twin Twin/2"]) == ["swap ann bo"]
  expect groups(["1 accept ann Twin Vale", "1 accept bo Vale Twin/2"]) == ["over_capacity ann bo -"]
}

test "nobody can trade a place before they have it" {
  expect groups(["1 accept ann Birch Ash", "3 accept bo Birch Cedar", "4 accept bo Ash Birch"])
    == ["over_capacity ann bo", "over_capacity bo -"]
  expect groups(["1 accept ann Ash Cedar", "1 accept ann Birch Ash", "1 accept bo Ash Birch"])
    .all(group => not group.starts_with("swap"))
}

test "the shortest loop is the swap" {
  expect groups([
    "1 accept ann Birch Ash",
    "2 accept bo Cedar Birch",
    "2 accept cy Dale Birch",
    "3 accept di Ash Cedar",
    "3 accept ed Twin Dale",
    "4 accept flo Ash Twin",
  ])[0] == "swap ann bo di"
}

test "a place that came from a swap can be traded that day, even after a search for it has failed" {
  expect groups([
    "1 accept al Birch Cedar",
    "1 accept bo Ash Birch",
    "1 accept zed Birch Ash",
    "1 accept zed Cedar Birch",
  ]) == ["swap bo zed", "swap zed al"]
}

test "a place that came from a swap can be freed that day, before anyone goes over capacity there" {
  expect groups([
    "1 accept al Cedar",
    "1 accept bo Cedar Birch",
    "1 accept cy Birch Cedar",
    "1 accept bo Ash Cedar",
    "2 withdraw bo Cedar",
  ]) == ["swap bo cy", "over_capacity bo al"]
}

test "a place that a mover has left is a real vacancy, even if the withdrawal is filed later" {
  lingering: List<Text> = ["1 accept cy Spare", "25 withdraw cy Birch"]
  expect groups(lingering + ["3 accept ann Birch Ash", "6 accept bo Ash Birch"])
    == ["empty_at_start cy ann bo -"]

  // Here bo's place comes free on the same day, so cy's isn't needed.
  expect groups(lingering + ["3 accept ann Birch Ash", "3 accept bo Ash Birch"])
    == ["swap ann bo", "empty_at_start cy -"]
}

test "a place that goes in one swap doesn't keep a second child from a reclaimed one" {
  lines: List<Text> = [
    "1 accept cy Spare",
    "25 withdraw cy Birch",
    "3 accept ann Birch Ash",
    "6 accept bo Ash Birch",
    "3 accept di Dale Birch",
  ]
  expect groups(lines + ["6 accept ed Birch Dale"]) == ["swap di ed", "empty_at_start cy ann bo -"]

  // With no swap for di, her place comes free that day, and so cy's isn't reclaimed.
  expect groups(lines) == ["swap ann bo", "empty_at_start cy -", "over_capacity di -"]
}

test "a child whose offer comes later isn't in a swap if their new grade has a free place" {
  opening: List<Text> = each(
    ["1 withdraw zed Ash"],
    ["3 withdraw zed Ash"],
    ["3 capacity 1 Ash"],
    ["3 accept zed Spare Ash"],
    ["1 withdraw zed Ash", "2 offer cy Ash 3"],
  )
  expect report_of(opening + ["3 accept ann Birch Ash", "4 accept bo Ash Birch"]).swaps == []
  expect report_of(
    opening + ["3 accept ann Birch Ash", "4 accept bo Ash Cedar", "4 accept di Cedar Birch"]
  ).swaps == []
}

test "a place that's on offer, was cut or opens later doesn't keep that child out of a swap" {
  other: List<Text> = each(
    ["1 withdraw zed Ash", "3 offer cy Ash"],
    ["1 withdraw zed Ash", "3 capacity -1 Ash"],
    ["4 withdraw zed Ash"],
  )
  expect groups(other + ["3 accept ann Birch Ash", "6 accept bo Ash Birch"])[0] == "swap ann bo"
}

test "a swap is judged before anyone goes over capacity, whenever its other offer comes" {
  lines: List<Text> = ["3 accept ann Birch Ash", "3 accept cy Cedar Ash", "6 accept bo Ash Birch"]
  expect groups(lines + ["{each(3, 4)} offer bo Ash"]) == ["swap ann bo", "over_capacity cy -"]
}
