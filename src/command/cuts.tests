// Capacity cuts, and the places that they close.
import server/scenarios { CommandResult }
import ../main { run_tool, summer_with }

test "a cut closes the newest places, and one after --as-of is left out" with scenarios {
  setup = summer_with(["Ash,3,20,17"])
  log = """
    date,event,student,school,grade,from_school,places
    2026-07-01,withdrawal,Ada,Ash,3,,
    2026-07-11,capacity,,Ash,3,,-2
    2026-07-25,capacity,,Ash,3,,-1
    """
  expect run_tool([("log.csv", log)], "--as-of 2026-07-21", setup) == CommandResult {
    stdout: """
      Vacancy chains from 2026-07-01 to 2026-07-21
      0 moves by 0 families, in 0 chains and 0 swaps, with 0 days lost.
      0 moves came after opening day, 2026-08-24.

      Where places sat idle, with no offer out
      ----------------------------------------
      Place        Filled  Idle days  Still open  Idle so far  Days on offer
      Ash grade 3       0         20           2           40              0

      Openings that were never offered
      --------------------------------
      Since       Place        Places  Cause
      2026-07-01  Ash grade 3       2  empty when the records began

      Capacity cuts
      -------------
      Date        Place        Places
      2026-07-11  Ash grade 3       2

      """,
  }
}

test "a chain that reaches a closed place ends there" with scenarios {
  setup = summer_with(["Ash,3,20,20", "Birch,3,20,20"])
  log = """
    date,event,student,school,grade,from_school,places
    2026-07-01,withdrawal,Ada,Ash,3,,
    2026-07-02,offer,Ben,Ash,3,,
    2026-07-03,acceptance,Ben,Ash,3,Birch,
    2026-07-05,offer,Cara,Birch,3,,
    2026-07-08,refusal,Cara,Birch,3,,
    2026-07-15,capacity,,Birch,3,,-1
    """
  expect run_tool([("log.csv", log)], "--as-of 2026-07-31", setup) == CommandResult {
    stdout: """
      Vacancy chains from 2026-07-01 to 2026-07-31
      1 move by 1 family, in 1 chain and 0 swaps, with 2 days lost.
      0 moves came after opening day, 2026-08-24.

      Where places sat idle, with no offer out
      ----------------------------------------
      Place          Filled  Idle days  Still open  Idle so far  Days on offer
      Birch grade 3       0          9           0            0              3
      Ash grade 3         1          1           0            0              1

      Capacity cuts
      -------------
      Date        Place          Places
      2026-07-15  Birch grade 3       1

      Chain 1: 1 move, 1 family helped, 2 days lost
      ---------------------------------------------
      Starts on 2026-07-01 at Ash grade 3: Ada withdrew.
      1. Ash grade 3: 2 days lost (1 idle, 1 on offer)
         2026-07-02  offered to Ben, accepted after 1 day
         2026-07-03  Ben moves from Birch grade 3
      2. Birch grade 3: closed after 12 days (9 idle, 3 on offer)
         2026-07-05  offered to Cara, declined after 3 days
      Ends here: this place was closed on 2026-07-15.

      """,
  }
}

test "a cut comes after its day's added places, and before its withdrawals" with scenarios {
  setup = summer_with(["Ash,3,20,20"])
  log = """
    date,event,student,school,grade,from_school,places
    2026-07-01,withdrawal,Ada,Ash,3,,
    2026-07-10,withdrawal,Bo,Ash,3,,
    2026-07-10,capacity,,Ash,3,,-1
    2026-07-10,capacity,,Ash,3,,3
    """
  expect run_tool([("log.csv", log)], "--as-of 2026-07-12", setup) == CommandResult {
    stdout: """
      Vacancy chains from 2026-07-01 to 2026-07-12
      0 moves by 0 families, in 0 chains and 0 swaps, with 0 days lost.
      0 moves came after opening day, 2026-08-24.

      Where places sat idle, with no offer out
      ----------------------------------------
      Place        Filled  Idle days  Still open  Idle so far  Days on offer
      Ash grade 3       0          0           4           17              0

      Openings that were never offered
      --------------------------------
      Since       Place        Places  Cause
      2026-07-01  Ash grade 3       1  Ada withdrew
      2026-07-10  Ash grade 3       2  capacity was added
      2026-07-10  Ash grade 3       1  Bo withdrew

      Capacity cuts
      -------------
      Date        Place        Places
      2026-07-10  Ash grade 3       1

      """,
  }
}

test "a cut comes before its day's offers" with scenarios {
  setup = summer_with(["Ash,3,20,20", "Birch,3,20,20"])
  log = """
    date,event,student,school,grade,from_school,places
    2026-07-01,withdrawal,Ada,Ash,3,,
    2026-07-02,withdrawal,Cy,Birch,3,,
    2026-07-03,offer,Ben,Birch,3,,
    2026-07-04,acceptance,Ben,Birch,3,Ash,
    2026-07-07,offer,Dev,Ash,3,,
    2026-07-07,capacity,,Ash,3,,-1
    2026-07-08,acceptance,Dev,Ash,3,,
    """
  expect run_tool([("log.csv", log)], setup: setup) == CommandResult {
    stdout: """
      Vacancy chains from 2026-07-01 to 2026-07-08
      2 moves by 2 families, in 2 chains and 0 swaps, with 9 days lost.
      0 moves came after opening day, 2026-08-24.

      Where places sat idle, with no offer out
      ----------------------------------------
      Place          Filled  Idle days  Still open  Idle so far  Days on offer
      Ash grade 3         1          9           0            0              1
      Birch grade 3       1          1           0            0              1

      Capacity cuts
      -------------
      Date        Place        Places
      2026-07-07  Ash grade 3       1

      Chain 1: 1 move, 1 family helped, 7 days lost
      ---------------------------------------------
      Starts on 2026-07-01 at Ash grade 3: Ada withdrew.
      1. Ash grade 3: 7 days lost (6 idle, 1 on offer)
         2026-07-07  offered to Dev, accepted after 1 day [slow by 1 day]
         2026-07-08  Dev takes the place
      Ends here: Dev gave up no other place.

      Chain 2: 1 move, 1 family helped, 2 days lost
      ---------------------------------------------
      Starts on 2026-07-02 at Birch grade 3: Cy withdrew.
      1. Birch grade 3: 2 days lost (1 idle, 1 on offer)
         2026-07-03  offered to Ben, accepted after 1 day
         2026-07-04  Ben moves from Ash grade 3
      2. Ash grade 3: closed after 3 days (3 idle)
      Ends here: this place was closed on 2026-07-07.

      """,
  }
}

test "a closed place isn't free, and is no longer idle or unwanted" with scenarios {
  setup = summer_with(["Ash,3,20,20"])
  log = """
    date,event,student,school,grade,from_school,places
    2026-07-01,capacity,,Ash,3,,2
    2026-07-05,request,Ann,Ash,3,,
    2026-07-11,capacity,,Ash,3,,-2
    """
  expect run_tool([("log.csv", log)], "--as-of 2026-07-20", setup) == CommandResult {
    stdout: """
      Vacancy chains from 2026-07-01 to 2026-07-20
      0 moves by 0 families, in 0 chains and 0 swaps, with 0 days lost.
      0 moves came after opening day, 2026-08-24.
      Waiting lists: 1 request still open, 0 offers with no request.

      Where places sat idle, with no offer out
      ----------------------------------------
      Place        Filled  Idle days  Still open  Idle so far  Days on offer  Unwanted
      Ash grade 3       0          6           0            0              0        14

      Waiting lists
      -------------
      Place        Waiting  Free  Next  Since
      Ash grade 3        1     0  Ann   2026-07-05

      Capacity cuts
      -------------
      Date        Place        Places
      2026-07-11  Ash grade 3       2

      """,
  }
}

test "a place that's cut while on offer is never filled, so its child goes over capacity"
    with scenarios {
  log = """
    date,event,student,school,grade,from_school,places
    2026-07-01,withdrawal,Ada,Ash,3,,
    2026-07-02,offer,Ben,Ash,3,,
    2026-07-05,capacity,,Ash,3,,-1
    2026-07-07,acceptance,Ben,Ash,3,,
    """
  expect run_tool([("log.csv", log)]) == CommandResult {
    stdout: """
      Vacancy chains from 2026-07-01 to 2026-07-07
      1 move by 1 family, in 2 chains and 0 swaps, with 5 days lost.
      0 moves came after opening day, 2026-08-24.

      Where places sat idle, with no offer out
      ----------------------------------------
      Place        Filled  Idle days  Still open  Idle so far  Days on offer
      Ash grade 3       0          1           0            0              3

      Capacity cuts
      -------------
      Date        Place        Places
      2026-07-05  Ash grade 3       1

      Chain 1: 1 move, 1 family helped, 5 days lost
      ---------------------------------------------
      Starts on 2026-07-02 at Ash grade 3: no vacancy, so the grade went over capacity.
      1. Ash grade 3: 5 days lost (5 on offer)
         2026-07-02  offered to Ben, accepted after 5 days
         2026-07-07  Ben takes the place
      Ends here: Ben gave up no other place.

      Chain 2: 0 moves, 0 families helped, 0 days lost
      ------------------------------------------------
      Starts on 2026-07-01 at Ash grade 3: Ada withdrew.
      1. Ash grade 3: closed after 4 days (1 idle, 3 on offer)
         2026-07-02  offered to Ben, cut short after 3 days
      Ends here: this place was closed on 2026-07-05.

      """,
  }
}
