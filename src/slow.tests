import ./helpers { june, report_of }
import ./report { Settings }

// Each slow offer that's blamed, and then each move's timing.
fn verdicts(lines: [Text], opening_day: Int, slow_after: u32 = 5) -> List<Text> {
  found = report_of(lines, Settings { opening_day: june(opening_day), slow_after })
  found.slow_offers.map(slow => {
    "{slow.offer.student} +{slow.offer.days_over}: {slow.pushed_alone} alone, {slow.pushed_with_others} shared"
  })
    + found.chains[0].steps
      .filter_map(step => step.move)
      .map(move => "{move.student} {move.timing.name}")
}

// ann sits on her offer for 12 days, and everyone else is prompt.
const one_slow: List<Text> = [
  "1 withdraw zed Ash",
  "1 offer ann Ash",
  "13 refusal ann Ash",
  "14 accept bo Ash Birch",
  "18 accept cy Birch Cedar",
  "22 accept di Cedar",
]

test "a slow offer is blamed for the later moves that would have been on time" {
  expect verdicts(one_slow, 15)
    == ["ann +7: 2 alone, 0 shared", "bo on_time", "cy pushed_late", "di pushed_late"]
}

test "it isn't blamed for a move that would have been late anyway" {
  expect verdicts(one_slow, 14)
    == ["ann +7: 1 alone, 0 shared", "bo on_time", "cy pushed_late", "di late"]
  expect verdicts(one_slow, 6) == ["bo late", "cy late", "di late"]
}

test "a move on opening day is on time" {
  expect verdicts(one_slow, 22) == ["bo on_time", "cy on_time", "di on_time"]
}

test "an offer that takes just its allowance isn't slow" {
  expect verdicts(one_slow, 21, slow_after: 12) == ["bo on_time", "cy on_time", "di late"]
  expect verdicts(one_slow, 21, slow_after: 11)[0] == "ann +1: 1 alone, 0 shared"
}

test "a place that's slow to be offered counts, and two offers can share the blame" {
  lines: List<Text> = [
    "1 withdraw zed Ash",
    "9 accept ann Ash Birch",
    "9 offer bo Birch",
    "17 accept bo Birch",
  ]
  expect verdicts(lines, 12)
    == ["ann +3: 0 alone, 1 shared", "bo +3: 0 alone, 1 shared", "ann on_time", "bo pushed_late"]
}

test "a slightly slow offer doesn't share the blame with one that was enough by itself" {
  lines: List<Text> = ["1 withdraw zed Ash", "7 accept ann Ash Birch", "22 accept bo Birch"]
  expect verdicts(lines, 15) == ["bo +10: 1 alone, 0 shared", "ann on_time", "bo pushed_late"]
}

test "an offer's days count only while it has a vacancy behind it, unless it never gets one" {
  lines: List<Text> = ["1 offer ann Ash", "25 accept ann Ash"]
  expect verdicts(lines, 22) == ["ann +19: 1 alone, 0 shared", "ann pushed_late"]
  expect verdicts(lines, 5) == ["ann late"]
  expect verdicts(["1 offer bo Ash", "24 refusal bo Ash", "25 accept ann Ash"], 22) == ["ann late"]
  expect verdicts(lines + ["20 withdraw zed Ash"], 22) == ["ann late"]
  expect verdicts(lines + ["17 withdraw zed Ash"], 22)
    == ["ann +3: 1 alone, 0 shared", "ann pushed_late"]
}

test "days that a place was held twice aren't blamed on an offer" {
  lines: List<Text> = ["1 accept ann Spare", "20 withdraw ann Ash", "21 accept bo Ash"]
  expect verdicts(lines, 15) == ["ann on_time", "bo late"]
}

// These go with `one_slow`, where cy's place comes free on the 14th. ed keeps it from being
// unwanted.
const early: List<Text> = ["1 request bo Ash", "1 request ed Birch", "1 request di Cedar"]

test "a move that was first requested after opening day isn't pushed, though others were waiting" {
  expect verdicts(one_slow + early + ["15 request cy Birch"], 14)
    == ["bo on_time", "cy late", "di late"]
}

test "saved days are cut to those that the mover had waited" {
  expect verdicts(one_slow + early + ["11 request cy Birch"], 15)
    == ["ann +7: 1 alone, 0 shared", "bo on_time", "cy pushed_late", "di late"]
  expect verdicts(one_slow + early + ["12 request cy Birch"], 15)
    == ["bo on_time", "cy late", "di late"]
}

test "a child who asks late and doesn't accept cuts no days" {
  lines: List<Text> = ["1 request cy Birch", "15 request flo Birch", "15 offer flo Birch 15"]
  expect verdicts(one_slow + early + lines, 15)[0] == "ann +7: 2 alone, 0 shared"
}

test "one unwanted day stops all the days that were saved before it" {
  lines: List<Text> = [
    "1 withdraw zed Ash", "1 offer ann Ash 13", "14 offer bo Ash 18", "14 request cy Ash",
    "18 accept cy Ash",
  ]
  expect verdicts(lines + ["13 request bo Ash"], 15)
    == ["ann +7: 1 alone, 0 shared", "cy pushed_late"]
  expect verdicts(lines + ["14 request bo Ash"], 15) == ["cy late"]
}

test "a move over capacity is judged from its offer, however long its child had waited" {
  lines: List<Text> = ["1 request ann Ash", "10 offer ann Ash", "25 accept ann Ash"]
  expect verdicts(lines, 15) == ["ann +10: 1 alone, 0 shared", "ann pushed_late"]
  expect verdicts(lines, 14) == ["ann late"]
}

// These go with `one_slow`, where bo leaves Birch on the 14th.
fn birch_overfull(since: Int, until: Int) -> List<Text> {
  ["{since} capacity -1 Birch", "{until} capacity 1 Birch"]
}

test "saved days are cut to those since the next grade was overfull, and stay cut" {
  expect verdicts(one_slow + birch_overfull(2, 7), 15) == verdicts(one_slow, 15)
  expect verdicts(one_slow + birch_overfull(2, 11), 15)
    == ["ann +7: 1 alone, 0 shared", "bo on_time", "cy pushed_late", "di late"]
  expect verdicts(one_slow + birch_overfull(2, each(12, 14)), 15)
    == ["bo on_time", "cy late", "di late"]
  expect verdicts(one_slow + birch_overfull(2, 3) + birch_overfull(11, 12), 15)
    == ["bo on_time", "cy late", "di late"]
}

test "a grade that's overfull only within a day, or after its place opens, cuts no days" {
  other: List<Text> = each(
    ["12 capacity -1 Birch", "12 withdraw yan Birch"],
    ["14 capacity -1 Birch", "14 withdraw yan Birch"],
    birch_overfull(19, 20),
  )
  expect verdicts(one_slow + other, 15) == verdicts(one_slow, 15)
}

test "an overfull grade doesn't excuse the slow offers of the place that it opened" {
  lines: List<Text> = [
    "1 accept ann Spare",
    "2 capacity 2 Over",
    "2 withdraw ann Over",
    "2 offer bo Over 14",
    "14 accept cy Over",
  ]
  expect verdicts(lines, 7) == ["bo +7: 1 alone, 0 shared", "ann on_time", "cy pushed_late"]
}
