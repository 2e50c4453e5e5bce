import random
import ../helpers { history_of }

test "a withdrawal belongs to the move before it" {
  expect leavings(["1 accept ann Ash", "8 withdraw ann Birch"]) == ["8 Birch to Ash"]
  expect leavings(["1 accept ann Ash", "8 withdraw bo Birch"]) == ["8 Birch to nowhere"]
  expect leavings(["1 withdraw ann Birch", "8 accept ann Ash Birch"]) == ["1 Birch to nowhere"]
}

test "a named old school is free at once, unless a withdrawal says otherwise" {
  expect leavings(["1 accept ann Ash Birch"]) == ["1 Birch to Ash"]
  expect leavings(["1 accept ann Ash Birch", "8 withdraw ann Birch"]) == ["8 Birch to Ash"]
  expect leavings(["1 accept ann Ash Birch"], :on_withdrawal) == []
}

test "each move frees at most one place" {
  expect leavings(["1 accept ann Ash", "2 withdraw ann Birch", "3 withdraw ann Cedar"])
    == ["2 Birch to Ash", "3 Cedar to nowhere"]
  expect leavings([
    "1 accept ann Ash",
    "2 accept ann Birch",
    "3 withdraw ann Ash",
    "4 withdraw ann Cedar",
  ]) == ["3 Ash to Birch", "4 Cedar to Ash"]
}

test "a move that was given up frees nothing" {
  expect leavings(["1 accept ann Ash", "2 withdraw ann Ash", "9 withdraw ann Birch"])
    == ["2 Ash to nowhere", "9 Birch to nowhere"]
}

test "a child who backs out of a move doesn't leave the old school for it later" {
  release = each(Release.all)
  backs_out: List<Text> = ["1 accept ann Birch Ash", "2 withdraw ann Birch"]
  expect leavings(backs_out + ["20 withdraw ann Ash"], release)
    == ["2 Birch to nowhere", "20 Ash to nowhere"]

  moves_later = backs_out + ["10 accept ann Cedar Ash", "10 withdraw ann Ash"]
  expect leavings(moves_later, release) == ["2 Birch to nowhere", "10 Ash to Cedar"]
  expect history_of(moves_later, release).doubts == []
}

test "a move is given up once the place that it led on to is" {
  expect leavings([
    "1 accept ann Birch",
    "2 accept ann Cedar Birch",
    "3 withdraw ann Cedar",
    "20 withdraw ann Ash",
  ]) == ["2 Birch to Cedar", "3 Cedar to nowhere", "20 Ash to nowhere"]
}

test "a child who holds one new place can name the same old school for another" {
  release = each(Release.all)
  both: List<Text> = ["1 accept ann Birch Ash", "3 accept ann Cedar Ash"]
  later: List<Text> =
    each([], ["2 withdraw ann Ash"], ["4 withdraw ann Birch", "5 accept ann Dale Ash"])
  expect history_of(both + later, release).doubts == []
  expect leavings(both + ["4 withdraw ann Birch"]) == ["1 Ash to Birch", "4 Birch to Cedar"]
}

test "otherwise, an old school that the child has moved out of is named" {
  earlier: List<Text> = each(
    ["1 accept ann Birch Ash", "2 accept ann Dale Birch"],
    ["1 accept ann Birch", "2 withdraw ann Ash"],
  )
  message = "ann had already moved out of Ash grade 1, so from_school is ignored"
  expect history_of(earlier + ["3 accept ann Cedar Ash"]).doubts
    == [Doubt { source: Source { file: "log.csv", line: 4 }, message }]
}

type Day = Int where 1 <= it <= 6

// What a child does about one school. The first school is the one that they start in.
data Visit { from: u8?, withdraws: Day? }

// The child accepts the other schools on a day each, so the records say which came first. Returns
// their leavings, with each school's number in place of its name.
fn journey(visits: [Visit], schools: [Str], release: Release) -> List<Text> {
  var lines = List<Text>()
  for at, visit in visits {
    if at > 0 {
      from = visit.from.map(number => schools[Int(number) % at]) else ""
      lines.push("{at} accept ann {schools[at]} {from}")
    }

    if visit.withdraws is some(day) { lines.push("{max(at, day)} withdraw ann {schools[at]}") }
  }

  var found = leavings(lines, release)
  for edit leaving in found {
    for at, name in schools { leaving = leaving.replace(name, "#{at}") }
  }

  found.sorted()
}

test "the schools' names don't decide which move frees which place" (
  visits: [Visit; 4],
  release: Release,
  seed: u64,
) {
  names: List<Str> = ["Ash", "Birch", "Cedar", "Dale"]
  var renamed = copy names, rng = random.new(seed)
  rng.shuffle(edit renamed)
  expect journey(visits, renamed, release) == journey(visits, names, release)
}

type Skip = Int where 1 <= it <= 2

// A move to one of the two other schools.
data Hop { skip: Skip, is_next_day: Bool }

test "a withdrawal that only confirms a move on its day changes nothing" (hops: [Hop; 5]) {
  schools: List<Str> = ["Ash", "Birch", "Cedar"]
  var moves: List<Text> = ["1 accept ann Ash"], withdrawals = List<Text>()
  var day = 2, at = 0, moves_today = 0
  for hop in hops {
    // With more than two in a day, the records may not say which came first.
    if hop.is_next_day or moves_today == 2 {
      day += 1
      moves_today = 0
    }

    to = (at + hop.skip) % schools.size
    moves.push("{day} accept ann {schools[to]} {schools[at]}")
    withdrawals.push("{day} withdraw ann {schools[at]}")
    moves_today += 1
    at = to
  }

  both = moves + withdrawals
  expect leavings(both) == leavings(moves)
  expect history_of(both).doubts == []
}
