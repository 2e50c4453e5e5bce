import ./helpers { june, replay_of, short_name, small_district }

fn link(lines: [Text]) -> List<Chain> {
  (past, replay) = replay_of(lines)
  calendar = Calendar {
    first_record: june(1),
    as_of: june(30),
    opening_day: june(30),
    slow_after: 5,
  }

  Linker.new(small_district(), past, replay, none, calendar).chains()
}

fn outlines(lines: [Text]) -> List<Text> {
  link(lines).map(chain => {
    steps = chain.steps.map(step => "{short_name(step.place)}:{step.move?.student else "-"}")
    "{chain.opening.cause.name} {steps.join(" ")} {chain.ending.name}"
  })
}

test "each step's days add up to the chain's" {
  [chain] = link([
    "1 withdraw zed Ash",
    "3 offer ann Ash",
    "6 refusal ann Ash",
    "7 offer bo Ash",
    "9 accept bo Ash",
    "14 withdraw bo Birch",
    "15 accept cy Birch Cedar",
    "20 offer di Cedar",
  ]) else panic("there's one chain")
  expect chain.steps.map(step => (step.idle_days, step.offer_days, step.held_twice_days))
    == [(3, 5, 5), (1, 0, 0), (5, 10, 0)]
  expect (chain.moves, chain.families, chain.days_lost) == (2, 2, 14)
  expect chain.opening.student == "zed" and chain.ending == :still_open
}

test "each way for a chain to start and end" {
  expect outlines(["1 capacity 3 Ash", "2 accept ann Ash"])
    == ["added_capacity Ash:ann no_old_place"]
  expect outlines(["2 accept ann Spare Over"]) == ["empty_at_start Spare:ann overfull"]
  expect outlines(["2 accept ann Ash Birch"]) == ["over_capacity Ash:ann Birch:- still_open"]
  expect outlines(["1 withdraw zed Ash", "2 offer ann Ash 5"]) == ["withdrawal Ash:- still_open"]
}

test "two vacancies in one grade make two chains, and the longer comes first" {
  expect outlines([
    "1 withdraw zed Ash",
    "2 withdraw yan Ash",
    "3 accept ann Ash",
    "4 accept bo Ash Birch",
    "5 accept cy Birch",
  ]) == ["withdrawal Ash:bo Birch:cy no_old_place", "withdrawal Ash:ann no_old_place"]
}

test "a vacancy in one grade does nothing for the school's other grade" {
  expect outlines(["1 withdraw zed Twin/2", "2 accept ann Twin"])
    == ["over_capacity Twin:ann no_old_place"]
  expect outlines(["1 withdraw zed Twin/2", "2 withdraw yan Twin", "3 offer ann Twin"])
    == ["withdrawal Twin:- still_open"]
}

test "two chains pass through the same schools, each in its own grade" {
  expect outlines([
    "1 withdraw zed Twin",
    "2 withdraw yan Twin/2",
    "3 accept ann Twin/2 Vale/2",
    "4 accept bo Twin Vale",
    "5 accept cy Vale",
  ]) == ["withdrawal Twin:bo Vale:cy no_old_place", "withdrawal Twin/2:ann overfull"]
}

test "a chain follows a child into another grade, by from_grade or by a withdrawal" {
  ann: List<Text> = each(["2 accept ann Ash Twin/2"], ["2 accept ann Ash", "2 withdraw ann Twin/2"])
  others: List<Text> = ["1 withdraw zed Ash", "3 accept bo Twin/2 Twin", "4 accept cy Twin Vale"]
  expect outlines(ann + others) == ["withdrawal Ash:ann Twin/2:bo Twin:cy Vale:- still_open"]
}

test "a withdrawal from another grade of the old school isn't the place that was named" {
  expect outlines([
    "1 accept ann Spare Twin/2",
    "5 withdraw ann Twin",
    "6 accept bo Twin",
    "7 accept cy Twin/2",
  ]) == ["empty_at_start Spare:ann Twin/2:cy no_old_place", "withdrawal Twin:bo no_old_place"]
}

test "siblings are one family, and so is a child who moves twice" {
  linked = link([
    "1 accept ann@bo Spare Ash",
    "2 accept al@bo Ash Birch",
    "3 accept bo Birch Cedar",
    "4 accept ann Cedar Spare",
  ])
  expect linked.map(chain => (chain.moves, chain.families)) == [(4, 2)]
}
