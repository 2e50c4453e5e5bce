// Chains that stop because a mover still holds the old place.
import server/scenarios { CommandResult }
import ../helpers { to_csv }
import ../main { in_june, run_tool, season }

test "--wait-for-withdrawal leaves a chain stuck where a child hasn't withdrawn" with scenarios {
  log = to_csv(season)
  output = run_tool([("log.csv", log)], "--wait-for-withdrawal", in_june).stdout
  expect output.contains("Stuck here: cy still holds a place at Cedar grade 1.\n")
  expect output.contains("cy     Cedar grade 1  Birch grade 1  2026-06-15  still held     5\n")
  expect output.contains("2026-06-20  Cedar grade 1  di  the grade was full  unanswered\n")
}

test "a stuck chain loses days up to the report's date" with scenarios {
  log = """
    date,event,student,school,grade,from_school
    2026-07-01,withdrawal,Ada,Ash,3,
    2026-07-02,offer,Ben,Ash,3,
    2026-07-03,acceptance,Ben,Ash,3,Birch
    """
  expect run_tool([("log.csv", log)], "--wait-for-withdrawal --as-of 2026-09-01") == CommandResult {
    stdout: """
      Vacancy chains from 2026-07-01 to 2026-09-01
      1 move by 1 family, in 1 chain and 0 swaps, with 62 days lost.
      0 moves came after opening day, 2026-08-24.

      Where places sat idle, with no offer out
      ----------------------------------------
      Place        Filled  Idle days  Still open  Idle so far  Days on offer
      Ash grade 3       1          1           0            0              1

      Children holding two places
      ---------------------------
      Child  Kept           Took         Since       Until       Days
      Ben    Birch grade 3  Ash grade 3  2026-07-03  still held    60

      Chain 1: 1 move, 1 family helped, 62 days lost
      ----------------------------------------------
      Starts on 2026-07-01 at Ash grade 3: Ada withdrew.
      1. Ash grade 3: 62 days lost (1 idle, 1 on offer, 60 held twice)
         2026-07-02  offered to Ben, accepted after 1 day
         2026-07-03  Ben takes the place
      Stuck here: Ben still holds a place at Birch grade 3.

      """,
  }
}

test "a chain stays stuck when its mover moves on, and still hasn't withdrawn" with scenarios {
  log = """
    date,event,student,school,grade,from_school,expires,places
    2026-07-01,withdrawal,Ada,Ash,3,,,
    2026-07-01,withdrawal,Cy,Cedar,3,,,
    2026-07-03,acceptance,Ben,Ash,3,Birch,,
    2026-07-12,acceptance,Ben,Cedar,3,,,
    2026-07-12,withdrawal,Ben,Ash,3,,,
    """
  expect run_tool([("log.csv", log)], "--wait-for-withdrawal --as-of 2026-09-01") == CommandResult {
    stdout: """
      Vacancy chains from 2026-07-01 to 2026-09-01
      2 moves by 1 family, in 2 chains and 0 swaps, with 73 days lost.
      0 moves came after opening day, 2026-08-24.

      Where places sat idle, with no offer out
      ----------------------------------------
      Place          Filled  Idle days  Still open  Idle so far  Days on offer
      Ash grade 3         1          2           1           51              0
      Cedar grade 3       1         11           0            0              0

      Children holding two places
      ---------------------------
      Child  Kept           Took           Since       Until       Days
      Ben    Birch grade 3  Ash grade 3    2026-07-03  2026-07-12     9
      Ben    Birch grade 3  Cedar grade 3  2026-07-12  still held    51

      Chain 1: 1 move, 1 family helped, 62 days lost
      ----------------------------------------------
      Starts on 2026-07-01 at Ash grade 3: Ada withdrew.
      1. Ash grade 3: 62 days lost (2 idle, 60 held twice)
         2026-07-03  offered to Ben, accepted the same day
         2026-07-03  Ben takes the place
      Stuck here: Ben still holds a place at Birch grade 3.

      Chain 2: 1 move, 1 family helped, 11 days lost
      ----------------------------------------------
      Starts on 2026-07-01 at Cedar grade 3: Cy withdrew.
      1. Cedar grade 3: 11 days lost (11 idle)
         2026-07-12  offered to Ben, accepted the same day [slow by 6 days]
         2026-07-12  Ben moves from Ash grade 3
      2. Ash grade 3: open for 51 days (51 idle)
      Ends with this place still open.

      """,
  }
}
