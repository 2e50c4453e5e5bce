import sim
import tasks
import ./helpers { june, replay_of, report_of, short_name, small_district }
import ./ledger { Replay }

fn held(lines: [Text]) -> List<Text> {
  report_of(lines).held_twice.map(it => {
    "{it.kept.school} {it.taken.school} {it.days}{if it.until is none { "+" } else { "" }}"
  })
}

fn promised(lines: [Text]) -> List<Text> {
  report_of(lines).promised_twice.map(it => "{it.student} {it.rival else "full"}")
}

test "a child holds two places from an acceptance until either is given up" {
  expect held(["1 accept ann Ash", "8 withdraw ann Birch"]) == ["Birch Ash 7"]
  expect held(["1 accept ann Ash", "3 withdraw ann Ash", "8 withdraw ann Birch"]) == ["Birch Ash 2"]
  expect held(["1 accept ann Ash", "1 withdraw ann Birch"]) == []
  expect held(["1 accept ann Ash Birch"]) == []
}

test "a move that's dated by an early withdrawal holds its place from then" {
  lines: List<Text> = [
    "1 offer ann Ash",
    "2 withdraw ann Birch",
    "5 accept ann Spare",
    "9 accept ann Ash",
  ]
  expect held(lines) == ["Ash Spare 25+"]
  expect held(lines + ["7 withdraw ann Cedar"]) == ["Cedar Ash 5", "Ash Spare 25+"]
}

test "a second acceptance with no withdrawal stops its chain" {
  lines: List<Text> = ["1 accept ann Ash", "5 accept ann Spare"]
  expect held(lines) == ["Ash Spare 25+"]
  expect report_of(lines).chains.map(chain => "{chain.opening.place.school} {chain.ending.name}")
    == ["Spare still_held", "Ash no_old_place"]
}

test "a chain stays stuck when its mover moves on, with no from_school either" {
  found = report_of(["1 accept ann Ash", "5 accept ann Spare", "9 accept ann Cedar Spare"])
  expect found.chains.map(chain => "{chain.opening.place.school} {chain.ending.name}")
    == ["Spare still_held", "Ash no_old_place", "Cedar still_open"]
  expect found.chains[0].steps[0].held_twice_days == 25
}

test "a chain is stuck on the school that was named, until that's left or the move is given up" {
  settings = Settings { opening_day: june(20), as_of: june(30), release: :on_withdrawal }
  moves_on: List<Text> = ["1 accept ann Spare Birch", "5 accept ann Cedar", "5 withdraw ann Spare"]
  (later, ending, days): (List<Text>, chains.Ending, Int) = each(
    ([], :still_held, 29),
    (["7 accept ann Dale Cedar", "8 withdraw ann Cedar"], :still_held, 29),
    (["9 withdraw ann Birch"], :still_open, 8),
    (["9 withdraw ann Cedar"], :no_old_place, 0),
  )
  chain = report_of(moves_on + later, settings).chains
      .first_where(it => it.opening.place.school == "Spare")
    else panic("ann took that place")
  expect (chain.ending, chain.steps[0].held_twice_days) == (ending, days)
  expect chain.steps[0].move?.still_holds?.school == if days == 29 { some("Birch") } else { none }
}

test "a place is promised twice if it's on offer to another, or if the grade is full" {
  expect promised(["1 withdraw zed Ash", "2 offer ann Ash", "3 offer bo Ash"]) == ["bo ann"]
  expect promised(["1 withdraw zed Ash", "2 offer ann Ash", "3 accept bo Ash"]) == ["bo ann"]
  expect promised(["1 withdraw zed Over", "2 offer ann Over", "2 refusal ann Over"]) == ["ann full"]
}

test "a place isn't promised twice if it came free that day, or through a swap" {
  expect promised(["1 withdraw zed Ash", "2 offer bo Ash 4", "4 offer ann Ash"]) == []
  expect promised(["1 offer ann Ash", "1 accept bo Spare Ash"]) == []
  expect promised(["1 offer ann Ash", "3 accept ann Ash Birch", "3 accept bo Birch Ash"]) == []
}

test "a request or a cancellation can give a child's family" {
  lines: List<Text> = [
    "1 request ann@Sato Ash",
    "2 accept ann Ash",
    "3 accept bo Ash",
    "4 cancellation bo@Sato Dale",
  ]
  expect report_of(lines).totals.families == 1
}

test "cuts are listed by date, school, grade and size, whatever they close" {
  found = report_of([
    "2 capacity -1 Ash",
    "1 capacity -1 Twin/2",
    "1 capacity -10 Twin",
    "1 capacity -2 Twin",
    "1 capacity 2 Twin",
    "1 capacity -3 Over",
  ])
  expect found.cuts.map(cut => "{cut.date.day} {short_name(cut.place)} {cut.places}")
    == ["1 Over 3", "1 Twin 2", "1 Twin 10", "1 Twin/2 1", "2 Ash 1"]
  expect found.doubts == []
}

// Returns whether a report is made, after `spoil` has changed the replay of a chain and a swap.
fn is_reported(spoil: fn(edit Replay)) -> Bool {
  district = small_district()
  (past, unspoiled) = replay_of([
    "1 accept ann Ash Birch",
    "2 accept bo Birch Over",
    "3 accept cy Cedar Dale",
    "3 accept di Dale Cedar",
  ])

  var replay = unspoiled
  spoil(edit replay)
  calendar = Calendar {
    first_record: june(1),
    as_of: june(30),
    opening_day: june(20),
    slow_after: 5,
  }

  _ = tasks.isolated(
    () => assemble(Linker.new(district, past, replay, none, calendar), [])
  ) catch _ {
    return false
  }

  true
}

test "no report is made from a replay that loses one move and doubles another" {
  sim.allow_panics(1)
  expect is_reported(_ => {})
  expect not is_reported(replay => replay.swaps = [[2, 2]])
}

test "no report is made from a replay in which a move frees two places, or loses one" {
  sim.allow_panics(2)
  expect not is_reported(replay => replay.absorbed.push(0))
  expect not is_reported(replay => replay.absorbed.clear())
}
