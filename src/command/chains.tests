// How the records are joined into chains: where a mover's old place comes from, and when it's free.
import server/scenarios { CommandResult }
import ../main { run_tool, summer_with }

test "from-school is read, and a child can name it for two places" with scenarios {
  log = """
    date,event,student,school,grade,from-school
    2026-07-01,withdrawal,Ada,Ash,3,
    2026-07-01,withdrawal,Al,Cedar,3,
    2026-07-02,offer,Ben,Ash,3,
    2026-07-02,offer,Ben,Cedar,3,
    2026-07-03,acceptance,Ben,Ash,3,Birch
    2026-07-05,acceptance,Ben,Cedar,3,Birch
    2026-07-20,withdrawal,Ben,Ash,3,
    """
  expect run_tool([("log.csv", log)]) == CommandResult {
    stdout: """
      Vacancy chains from 2026-07-01 to 2026-07-20
      2 moves by 1 family, in 2 chains and 0 swaps, with 21 days lost.
      0 moves came after opening day, 2026-08-24.

      Where places sat idle, with no offer out
      ----------------------------------------
      Place          Filled  Idle days  Still open  Idle so far  Days on offer
      Birch grade 3       0          0           1           17              0
      Ash grade 3         1          1           1            0              1
      Cedar grade 3       1          1           0            0              3

      Children holding two places
      ---------------------------
      Child  Kept         Took           Since       Until       Days
      Ben    Ash grade 3  Cedar grade 3  2026-07-05  2026-07-20    15

      Chain 1: 1 move, 1 family helped, 2 days lost
      ---------------------------------------------
      Starts on 2026-07-01 at Ash grade 3: Ada withdrew.
      1. Ash grade 3: 2 days lost (1 idle, 1 on offer)
         2026-07-02  offered to Ben, accepted after 1 day
         2026-07-03  Ben moves from Birch grade 3
      2. Birch grade 3: open for 17 days (17 idle)
      Ends with this place still open.

      Chain 2: 1 move, 1 family helped, 19 days lost
      ----------------------------------------------
      Starts on 2026-07-01 at Cedar grade 3: Al withdrew.
      1. Cedar grade 3: 19 days lost (1 idle, 3 on offer, 15 held twice)
         2026-07-02  offered to Ben, accepted after 3 days
         2026-07-05  Ben moves from Ash grade 3
         2026-07-20  Ben gives up the old place
      2. Ash grade 3: open for 0 days
      Ends with this place still open.

      """,
  }
}

test "a from_school that's ignored doesn't keep the real withdrawal from the move" with scenarios {
  log = """
    date,event,student,school,grade,from_school
    2026-07-01,withdrawal,Cy,Cedar,3,
    2026-07-01,withdrawal,Ada,Ash,3,
    2026-07-03,acceptance,Ann,Ash,3,Birch
    2026-07-03,withdrawal,Ann,Birch,3,
    2026-07-05,offer,Ann,Cedar,3,
    2026-07-07,withdrawal,Ann,Ash,3,
    2026-07-08,acceptance,Ann,Cedar,3,Birch
    2026-07-10,acceptance,Dev,Ash,3,
    """
  expect run_tool([("log.csv", log)]) == CommandResult {
    exit_code: 1,
    stderr: "one-seat: the report lists 1 problem with the records\n",
    stdout: """
      Vacancy chains from 2026-07-01 to 2026-07-10
      3 moves by 2 families, in 2 chains and 0 swaps, with 11 days lost.
      0 moves came after opening day, 2026-08-24.

      Records that don't add up
      -------------------------
      Record     Problem
      log.csv:8  Ann had already moved out of Birch grade 3, so from_school is ignored

      Where places sat idle, with no offer out
      ----------------------------------------
      Place          Filled  Idle days  Still open  Idle so far  Days on offer
      Birch grade 3       0          0           1            7              0
      Ash grade 3         2          5           0            0              0
      Cedar grade 3       1          4           0            0              2

      Chain 1: 2 moves, 2 families helped, 9 days lost
      ------------------------------------------------
      Starts on 2026-07-01 at Cedar grade 3: Cy withdrew.
      1. Cedar grade 3: 6 days lost (4 idle, 2 on offer)
         2026-07-05  offered to Ann, accepted after 2 days
         2026-07-07  Ann moves from Ash grade 3
      2. Ash grade 3: 3 days lost (3 idle)
         2026-07-10  offered to Dev, accepted the same day
         2026-07-10  Dev takes the place
      Ends here: Dev gave up no other place.

      Chain 2: 1 move, 1 family helped, 2 days lost
      ---------------------------------------------
      Starts on 2026-07-01 at Ash grade 3: Ada withdrew.
      1. Ash grade 3: 2 days lost (2 idle)
         2026-07-03  offered to Ann, accepted the same day
         2026-07-03  Ann moves from Birch grade 3
      2. Birch grade 3: open for 7 days (7 idle)
      Ends with this place still open.

      """,
  }
}

test "an old school that no rule joins to the move is listed, and the chains stay apart"
    with scenarios {
  log = """
    date,event,student,school,grade,from_school,expires,places
    2026-07-01,withdrawal,Ada,Ash,3,,,
    2026-08-19,withdrawal,Ann,Birch,3,,,
    2026-08-21,acceptance,Ann,Ash,3,Birch,,
    2026-08-22,offer,Bob,Birch,3,,,
    2026-08-26,acceptance,Bob,Birch,3,,,
    """
  expect run_tool([("log.csv", log)]) == CommandResult {
    exit_code: 1,
    stderr: "one-seat: the report lists 1 problem with the records\n",
    stdout: """
      Vacancy chains from 2026-07-01 to 2026-08-26
      2 moves by 2 families, in 2 chains and 0 swaps, with 58 days lost.
      1 move came after opening day, 2026-08-24.
      0 would have been on time but for offers that took over 5 days to make or answer.

      Records that don't add up
      -------------------------
      Record     Problem
      log.csv:4  Ann had already moved out of Birch grade 3, so from_school is ignored

      Where places sat idle, with no offer out
      ----------------------------------------
      Place          Filled  Idle days  Still open  Idle so far  Days on offer
      Ash grade 3         1         51           0            0              0
      Birch grade 3       1          3           0            0              4

      Chain 1: 1 move, 1 family helped, 51 days lost
      ----------------------------------------------
      Starts on 2026-07-01 at Ash grade 3: Ada withdrew.
      1. Ash grade 3: 51 days lost (51 idle)
         2026-08-21  offered to Ann, accepted the same day [slow by 46 days]
         2026-08-21  Ann takes the place
      Ends here: Ann gave up no other place.

      Chain 2: 1 move, 1 family helped, 7 days lost
      ---------------------------------------------
      Starts on 2026-08-19 at Birch grade 3: Ann withdrew.
      1. Birch grade 3: 7 days lost (3 idle, 4 on offer)
         2026-08-22  offered to Bob, accepted after 4 days
         2026-08-26  Bob takes the place [after opening day]
      Ends here: Bob gave up no other place.

      """,
  }
}

test "a move that's given up frees nothing, though it named the old school" with scenarios {
  log = """
    date,event,student,school,grade,from_school
    2026-07-01,withdrawal,Ada,Ash,3,
    2026-07-03,acceptance,Ann,Ash,3,Birch
    2026-07-10,withdrawal,Ann,Ash,3,
    2026-07-20,withdrawal,Ann,Birch,3,
    """
  expect run_tool([("log.csv", log)]) == CommandResult {
    stdout: """
      Vacancy chains from 2026-07-01 to 2026-07-20
      1 move by 1 family, in 1 chain and 0 swaps, with 2 days lost.
      0 moves came after opening day, 2026-08-24.

      Where places sat idle, with no offer out
      ----------------------------------------
      Place          Filled  Idle days  Still open  Idle so far  Days on offer
      Ash grade 3         1          2           1           10              0
      Birch grade 3       0          0           1            0              0

      Children holding two places
      ---------------------------
      Child  Kept           Took         Since       Until       Days
      Ann    Birch grade 3  Ash grade 3  2026-07-03  2026-07-10     7

      Openings that were never offered
      --------------------------------
      Since       Place          Places  Cause
      2026-07-10  Ash grade 3         1  Ann withdrew
      2026-07-20  Birch grade 3       1  Ann withdrew

      Chain 1: 1 move, 1 family helped, 2 days lost
      ---------------------------------------------
      Starts on 2026-07-01 at Ash grade 3: Ada withdrew.
      1. Ash grade 3: 2 days lost (2 idle)
         2026-07-03  offered to Ann, accepted the same day
         2026-07-03  Ann takes the place
      Ends here: Ann gave up no other place.

      """,
  }
}

test "a withdrawal that's filed late doesn't split a chain" with scenarios {
  log = """
    date,event,student,school,grade,from_school
    2026-07-01,withdrawal,Ada,Ash,3,
    2026-07-02,offer,Ben,Ash,3,
    2026-07-03,acceptance,Ben,Ash,3,Birch
    2026-07-04,offer,Cara,Birch,3,
    2026-07-06,acceptance,Cara,Birch,3,Cedar
    2026-07-07,offer,Dev,Cedar,3,
    2026-07-08,acceptance,Dev,Cedar,3,
    2026-07-30,withdrawal,Ben,Birch,3,
    """
  expect run_tool([("log.csv", log)]) == CommandResult {
    stdout: """
      Vacancy chains from 2026-07-01 to 2026-07-30
      3 moves by 3 families, in 1 chain and 0 swaps, with 7 days lost.
      0 moves came after opening day, 2026-08-24.

      Where places sat idle, with no offer out
      ----------------------------------------
      Place          Filled  Idle days  Still open  Idle so far  Days on offer
      Ash grade 3         1          1           0            0              1
      Cedar grade 3       1          1           0            0              1
      Birch grade 3       1          0           0            0              2

      Children holding two places
      ---------------------------
      Child  Kept           Took         Since       Until       Days
      Ben    Birch grade 3  Ash grade 3  2026-07-03  2026-07-30    27

      Chain 1: 3 moves, 3 families helped, 7 days lost
      ------------------------------------------------
      Starts on 2026-07-01 at Ash grade 3: Ada withdrew.
      1. Ash grade 3: 3 days lost (1 idle, 1 on offer, 1 held twice)
         2026-07-02  offered to Ben, accepted after 1 day
         2026-07-03  Ben moves from Birch grade 3
         2026-07-04  Ben gives up the old place
      2. Birch grade 3: 2 days lost (2 on offer)
         2026-07-04  offered to Cara, accepted after 2 days
         2026-07-06  Cara moves from Cedar grade 3
      3. Cedar grade 3: 2 days lost (1 idle, 1 on offer)
         2026-07-07  offered to Dev, accepted after 1 day
         2026-07-08  Dev takes the place
      Ends here: Dev gave up no other place.

      """,
  }
}

test "one offer frees one place, that of the child who accepted first" with scenarios {
  log = """
    date,event,student,school,grade,from_school
    2026-07-01,withdrawal,Ada,Ash,3,
    2026-07-01,withdrawal,Al,Cedar,3,
    2026-07-02,offer,Zoe,Ash,3,
    2026-07-02,offer,Ben,Cedar,3,
    2026-07-03,acceptance,Zoe,Ash,3,
    2026-07-05,acceptance,Ben,Cedar,3,
    2026-07-08,offer,Cara,Birch,3,
    2026-07-10,refusal,Cara,Birch,3,
    2026-07-11,offer,Dev,Birch,3,
    2026-07-12,acceptance,Dev,Birch,3,
    2026-07-20,withdrawal,Ben,Birch,3,
    2026-07-30,withdrawal,Zoe,Birch,3,
    """
  expect run_tool([("log.csv", log)]) == CommandResult {
    stdout: """
      Vacancy chains from 2026-07-01 to 2026-07-30
      3 moves by 3 families, in 2 chains and 0 swaps, with 30 days lost.
      0 moves came after opening day, 2026-08-24.

      Where places sat idle, with no offer out
      ----------------------------------------
      Place          Filled  Idle days  Still open  Idle so far  Days on offer
      Birch grade 3       1          1           1           10              3
      Ash grade 3         1          1           0            0              1
      Cedar grade 3       1          1           0            0              3

      Children holding two places
      ---------------------------
      Child  Kept           Took           Since       Until       Days
      Zoe    Birch grade 3  Ash grade 3    2026-07-03  2026-07-30    27
      Ben    Birch grade 3  Cedar grade 3  2026-07-05  2026-07-20    15

      Chain 1: 2 moves, 2 families helped, 11 days lost
      -------------------------------------------------
      Starts on 2026-07-01 at Ash grade 3: Ada withdrew.
      1. Ash grade 3: 7 days lost (1 idle, 1 on offer, 5 held twice)
         2026-07-02  offered to Zoe, accepted after 1 day
         2026-07-03  Zoe moves from Birch grade 3
         2026-07-08  Zoe gives up the old place
      2. Birch grade 3: 4 days lost (1 idle, 3 on offer)
         2026-07-08  offered to Cara, declined after 2 days
         2026-07-11  offered to Dev, accepted after 1 day
         2026-07-12  Dev takes the place
      Ends here: Dev gave up no other place.

      Chain 2: 1 move, 1 family helped, 19 days lost
      ----------------------------------------------
      Starts on 2026-07-01 at Cedar grade 3: Al withdrew.
      1. Cedar grade 3: 19 days lost (1 idle, 3 on offer, 15 held twice)
         2026-07-02  offered to Ben, accepted after 3 days
         2026-07-05  Ben moves from Birch grade 3
         2026-07-20  Ben gives up the old place
      2. Birch grade 3: open for 10 days (10 idle)
      Ends with this place still open.

      """,
  }
}

test "an offer frees no place in an overfull grade" with scenarios {
  log = """
    date,event,student,school,grade,from_school
    2026-07-01,withdrawal,Ada,Ash,3,
    2026-07-02,offer,Ben,Ash,3,
    2026-07-03,acceptance,Ben,Ash,3,Birch
    2026-07-04,offer,Cara,Birch,3,
    2026-07-06,refusal,Cara,Birch,3,
    2026-07-30,withdrawal,Ben,Birch,3,
    """
  setup = summer_with(["Ash,3,20,20", "Birch,3,20,21", "Cedar,3,20,20"])
  expect run_tool([("log.csv", log)], setup: setup) == CommandResult {
    stdout: """
      Vacancy chains from 2026-07-01 to 2026-07-30
      1 move by 1 family, in 1 chain and 0 swaps, with 29 days lost.
      0 moves came after opening day, 2026-08-24.

      Where places sat idle, with no offer out
      ----------------------------------------
      Place        Filled  Idle days  Still open  Idle so far  Days on offer
      Ash grade 3       1          1           0            0              1

      Children holding two places
      ---------------------------
      Child  Kept           Took         Since       Until       Days
      Ben    Birch grade 3  Ash grade 3  2026-07-03  2026-07-30    27

      Places promised twice
      ---------------------
      Offered     Place          To    But                 Outcome
      2026-07-04  Birch grade 3  Cara  the grade was full  declined

      Left an overfull grade, so no place opened
      ------------------------------------------
      Date        Child  Place
      2026-07-30  Ben    Birch grade 3

      Chain 1: 1 move, 1 family helped, 29 days lost
      ----------------------------------------------
      Starts on 2026-07-01 at Ash grade 3: Ada withdrew.
      1. Ash grade 3: 29 days lost (1 idle, 1 on offer, 27 held twice)
         2026-07-02  offered to Ben, accepted after 1 day
         2026-07-03  Ben moves from Birch grade 3
         2026-07-30  Ben gives up the old place
      Ends here: Ben left an overfull grade, so no place opened.

      """,
  }
}
