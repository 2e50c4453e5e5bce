// Records that contradict or repeat each other. These are listed, and there's still a report.
import server/scenarios { CommandResult }
import ../helpers { to_csv }
import ../main { in_june, run_tool, summer_with }

test "records that don't add up are listed, and the exit code is 1" with scenarios {
  log = to_csv(["1 refusal ann Ash"])
  result = run_tool([("log.csv", log)], setup: in_june)
  expect result.exit_code == 1
  expect result.stdout.contains("log.csv:2  ann has no open offer from Ash grade 1")
  expect result.stderr == "one-seat: the report lists 1 problem with the records\n"
}

test "each kind of contradiction is listed with its line" with scenarios {
  log = """
    date,event,student,family,school,grade
    2026-07-01,withdrawal,Ada,,Ash,3
    2026-07-02,withdrawal,Ada,,Ash,3
    2026-07-03,offer,Ben,Lee,Ash,3
    2026-07-04,offer,Ben,,Ash,3
    2026-07-05,refusal,Cara,,Birch,3
    2026-07-06,acceptance,Ben,Roy,Ash,3
    2026-07-08,offer,Ben,,Ash,3
    """
  expect run_tool([("log.csv", log)]) == CommandResult {
    exit_code: 1,
    stderr: "one-seat: the report lists 5 problems with the records\n",
    stdout: """
      Vacancy chains from 2026-07-01 to 2026-07-08
      1 move by 1 family, in 1 chain and 0 swaps, with 5 days lost.
      0 moves came after opening day, 2026-08-24.

      Records that don't add up
      -------------------------
      Record     Problem
      log.csv:3  Ada has already withdrawn from Ash grade 3, so this record is ignored
      log.csv:5  Ben already has an offer from Ash grade 3, so this record is ignored
      log.csv:6  Cara has no open offer from Birch grade 3, so this record is ignored
      log.csv:7  Ben is in family Lee, so Roy is ignored
      log.csv:8  Ben is offered Ash grade 3, but other records show a place there, and all are counted

      Where places sat idle, with no offer out
      ----------------------------------------
      Place        Filled  Idle days  Still open  Idle so far  Days on offer
      Ash grade 3       1          2           0            0              3

      Places promised twice
      ---------------------
      Offered     Place        To   But                 Outcome
      2026-07-08  Ash grade 3  Ben  the grade was full  unanswered

      Chain 1: 1 move, 1 family helped, 5 days lost
      ---------------------------------------------
      Starts on 2026-07-01 at Ash grade 3: Ada withdrew.
      1. Ash grade 3: 5 days lost (2 idle, 3 on offer)
         2026-07-03  offered to Ben, accepted after 3 days
         2026-07-06  Ben takes the place
      Ends here: Ben gave up no other place.

      """,
  }
}

test "a transfer that's reversed on its day counts once, though two files have it" with scenarios {
  log = """
    date,event,student,school,grade,from_school,expires,places
    2026-07-08,withdrawal,Ada,Ash,3,,,
    2026-07-10,acceptance,Ann,Ash,3,Birch,,
    2026-07-10,acceptance,Ann,Birch,3,Ash,,
    """
  more = """
    date,event,student,school,grade,from_school,expires,places
    2026-07-10,acceptance,Ann,Ash,3,Birch,,
    2026-07-10,acceptance,Ann,Birch,3,Ash,,
    """
  expect run_tool([("log.csv", log), ("more.csv", more)]) == CommandResult {
    exit_code: 1,
    stderr: "one-seat: the report lists 2 problems with the records\n",
    stdout: """
      Vacancy chains from 2026-07-08 to 2026-07-10
      2 moves by 1 family, in 1 chain and 0 swaps, with 2 days lost.
      0 moves came after opening day, 2026-08-24.

      Records that don't add up
      -------------------------
      Record      Problem
      more.csv:2  Ann already has a place at Ash grade 3, so this record is ignored
      more.csv:3  Ann already has a place at Birch grade 3, so this record is ignored

      Where places sat idle, with no offer out
      ----------------------------------------
      Place          Filled  Idle days  Still open  Idle so far  Days on offer
      Ash grade 3         1          2           1            0              0
      Birch grade 3       1          0           0            0              0

      Chain 1: 2 moves, 1 family helped, 2 days lost
      ----------------------------------------------
      Starts on 2026-07-08 at Ash grade 3: Ada withdrew.
      1. Ash grade 3: 2 days lost (2 idle)
         2026-07-10  offered to Ann, accepted the same day
         2026-07-10  Ann moves from Birch grade 3
      2. Birch grade 3: 0 days lost
         2026-07-10  offered to Ann, accepted the same day
         2026-07-10  Ann moves from Ash grade 3
      3. Ash grade 3: open for 0 days
      Ends with this place still open.

      """,
  }
}

test "a repeated withdrawal opens no second place when its child goes and comes back"
    with scenarios {
  log = """
    date,event,student,school,grade,from_school
    2026-07-01,withdrawal,Ada,Birch,3,
    2026-07-02,acceptance,Ann,Birch,3,
    2026-07-03,withdrawal,Abe,Ash,3,
    2026-07-06,withdrawal,Ann,Birch,3,
    2026-07-06,acceptance,Ann,Birch,3,Ash
    2026-07-06,acceptance,Ann,Ash,3,Birch
    2026-07-06,withdrawal,Ann,Birch,3,
    """
  expect run_tool([("log.csv", log)]) == CommandResult {
    exit_code: 1,
    stderr: "one-seat: the report lists 1 problem with the records\n",
    stdout: """
      Vacancy chains from 2026-07-01 to 2026-07-06
      3 moves by 1 family, in 2 chains and 0 swaps, with 4 days lost.
      0 moves came after opening day, 2026-08-24.

      Records that don't add up
      -------------------------
      Record     Problem
      log.csv:8  Ann has already withdrawn from Birch grade 3, so this record is ignored

      Where places sat idle, with no offer out
      ----------------------------------------
      Place          Filled  Idle days  Still open  Idle so far  Days on offer
      Ash grade 3         1          3           1            0              0
      Birch grade 3       2          1           0            0              0

      Chain 1: 2 moves, 1 family helped, 3 days lost
      ----------------------------------------------
      Starts on 2026-07-03 at Ash grade 3: Abe withdrew.
      1. Ash grade 3: 3 days lost (3 idle)
         2026-07-06  offered to Ann, accepted the same day
         2026-07-06  Ann moves from Birch grade 3
      2. Birch grade 3: 0 days lost
         2026-07-06  offered to Ann, accepted the same day
         2026-07-06  Ann moves from Ash grade 3
      3. Ash grade 3: open for 0 days
      Ends with this place still open.

      Chain 2: 1 move, 1 family helped, 1 day lost
      --------------------------------------------
      Starts on 2026-07-01 at Birch grade 3: Ada withdrew.
      1. Birch grade 3: 1 day lost (1 idle)
         2026-07-02  offered to Ann, accepted the same day
         2026-07-02  Ann takes the place
      Ends here: Ann gave up no other place.

      """,
  }
}

test "added places that are read twice are listed" with scenarios {
  log = to_csv(["1 capacity 2 Ash"])
  second = each("log.csv", "copy.csv")
  result = run_tool([("log.csv", log), (second, log)], setup: in_june)
  expect result.exit_code == 1
  expect result.stdout.contains(
    "{second}:2  another record adds 2 places to Ash grade 1 that day, and both are counted\n"
  )
}

test "two equal cuts both count, and the second is listed" with scenarios {
  setup = summer_with(["Birch,3,20,15", "Ash,3,20,18"])
  log = """
    date,event,student,school,grade,from_school,places
    2026-07-01,capacity,,Birch,3,,-2
    2026-07-01,capacity,,Birch,3,,-2
    2026-07-01,capacity,,Ash,3,,-1
    """
  expect run_tool([("log.csv", log)], "--as-of 2026-07-04", setup) == CommandResult {
    exit_code: 1,
    stdout: """
      Vacancy chains from 2026-07-01 to 2026-07-04
      0 moves by 0 families, in 0 chains and 0 swaps, with 0 days lost.
      0 moves came after opening day, 2026-08-24.

      Records that don't add up
      -------------------------
      Record     Problem
      log.csv:3  another record cuts 2 places from Birch grade 3 that day, and both are counted

      Where places sat idle, with no offer out
      ----------------------------------------
      Place          Filled  Idle days  Still open  Idle so far  Days on offer
      Ash grade 3         0          0           1            3              0
      Birch grade 3       0          0           1            3              0

      Openings that were never offered
      --------------------------------
      Since       Place          Places  Cause
      2026-07-01  Ash grade 3         1  empty when the records began
      2026-07-01  Birch grade 3       1  empty when the records began

      Capacity cuts
      -------------
      Date        Place          Places
      2026-07-01  Ash grade 3         1
      2026-07-01  Birch grade 3       2
      2026-07-01  Birch grade 3       2

      """,
    stderr: "one-seat: the report lists 1 problem with the records\n",
  }
}
