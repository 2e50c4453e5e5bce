import ./helpers { june, records_of, small_district }
import ./records { Records }

fn link(all: Records) -> List<Chain> {
  district = small_district()
  past = history.trace(all.of_children, district, june(30), :on_acceptance)
  replay = ledger.replay(district, past, all.added, june(1))
  Linker.new(district, past, replay, Calendar {
    as_of: june(30),
    opening_day: june(30),
    slow_after: 5,
  }).chains()
}

fn outlines(lines: [Str]) -> List<Text> {
  link(records_of(lines)).map(chain => {
    steps = chain.steps.map(step => "{step.place.school}:{step.move?.student else "-"}")
    "{chain.opening.cause.name} {steps.join(" ")} {chain.ending.name}"
  })
}

test "each step's days add up to the chain's" {
  [chain] = link(records_of([
    "1 withdraw zed Ash",
    "3 offer ann Ash",
    "6 refusal ann Ash",
    "7 offer bo Ash",
    "9 accept bo Ash",
    "14 withdraw bo Birch",
    "15 accept cy Birch Cedar",
    "20 offer di Cedar",
  ])) else panic("there's one chain")
  expect chain.steps.map(step => (step.idle_days, step.offer_days, step.held_twice_days))
    == [(3, 5, 5), (1, 0, 0), (5, 10, 0)]
  expect (chain.moves, chain.families, chain.days_lost) == (2, 2, 14)
  expect chain.opening.student == "zed" and chain.ending == :still_open
}

test "each way for a chain to start and end" {
  expect outlines(["1 capacity 3 Ash", "2 accept ann Ash"])
    == ["added_capacity Ash:ann no_old_place"]
  expect outlines(["2 accept ann Spare Over"]) == ["empty_at_start Spare:ann overfull"]
  expect outlines(["2 accept ann Ash Birch"]) == ["over_capacity Ash:ann Birch:- still_open"]
  expect outlines(["1 withdraw zed Ash", "2 offer ann Ash 5"]) == ["withdrawal Ash:- still_open"]
}

test "two vacancies in one grade make two chains, and the longer comes first" {
  expect outlines([
    "1 withdraw zed Ash",
    "2 withdraw yan Ash",
    "3 accept ann Ash",
    "4 accept bo Ash Birch",
    "5 accept cy Birch",
  ]) == ["withdrawal Ash:bo Birch:cy no_old_place", "withdrawal Ash:ann no_old_place"]
}

test "siblings are one family, and so is a child who moves twice" {
  var all = Records {}
  text = """
    date,student,family,school,grade,from_school
    2026-06-01,ann,bo,Spare,1,Ash
    2026-06-02,al,bo,Ash,1,Birch
    2026-06-03,bo,,Birch,1,Cedar
    2026-06-04,ann,,Cedar,1,Spare
    """
  all.add_file("acceptances.csv", text, small_district())
  expect link(all).map(chain => (chain.moves, chain.families)) == [(4, 2)]
}
