// Which slow offers pushed a chain's moves past opening day, and what limits the days that they
// could have saved.
import server/scenarios { CommandResult }
import ../main { run_tool, summer_with }

test "two siblings' slow offers share the blame, in a chain that changes grade" with scenarios {
  setup = summer_with(["Ash,3,20,20", "Birch,3,20,20", "Cedar,3,20,20", "Birch,2,20,20"])
  capacity = """
    date,school,grade,places
    2026-08-13,Ash,3,1
    """
  offers = """
    date,student,family,school,grade
    2026-08-17,Ann,Lee,Ash,3
    2026-08-23,Bob,Lee,Birch,2
    """
  acceptances = """
    date,student,school,grade,from_school,from_grade
    2026-08-21,Ann,Ash,3,Birch,2
    2026-08-30,Bob,Birch,2,,
    """
  expect run_tool(
    [("capacity.csv", capacity), ("offers.csv", offers), ("acceptances.csv", acceptances)],
    "--slow-after 2",
    setup,
  )
    == CommandResult {
      stdout: """
        Vacancy chains from 2026-08-13 to 2026-08-30
        2 moves by 1 family, in 1 chain and 0 swaps, with 17 days lost.
        1 move came after opening day, 2026-08-24.
        1 would have been on time but for offers that took over 2 days to make or answer.

        Slow offers that pushed moves past opening day
        ----------------------------------------------
        Chain  Step  Place          Child  Outcome   Days to offer  Days out  Pushed alone  With others
            1     2  Birch grade 2  Bob    accepted              2         7             0            1
            1     1  Ash grade 3    Ann    accepted              4         4             0            1

        Where places sat idle, with no offer out
        ----------------------------------------
        Place          Filled  Idle days  Still open  Idle so far  Days on offer
        Ash grade 3         1          4           0            0              4
        Birch grade 2       1          2           0            0              7

        Chain 1: 2 moves, 1 family helped, 17 days lost
        -----------------------------------------------
        Starts on 2026-08-13 at Ash grade 3: capacity was added.
        1. Ash grade 3: 8 days lost (4 idle, 4 on offer)
           2026-08-17  offered to Ann, accepted after 4 days [slow by 4 days]
           2026-08-21  Ann moves from Birch grade 2
        2. Birch grade 2: 9 days lost (2 idle, 7 on offer)
           2026-08-23  offered to Bob, accepted after 7 days [slow by 5 days]
           2026-08-30  Bob takes the place [pushed past opening day]
        Ends here: Bob gave up no other place.

        """,
    }
}

test "a slow answer that takes a grade over capacity is blamed" with scenarios {
  log = """
    date,event,student,school,grade,from_school
    2026-07-01,offer,Gus,Ash,3,
    2026-08-26,acceptance,Gus,Ash,3,Birch
    2026-08-27,offer,Hana,Birch,3,
    2026-08-28,acceptance,Hana,Birch,3,
    """
  expect run_tool([("log.csv", log)]) == CommandResult {
    stdout: """
      Vacancy chains from 2026-07-01 to 2026-08-28
      2 moves by 2 families, in 1 chain and 0 swaps, with 58 days lost.
      2 moves came after opening day, 2026-08-24.
      2 would have been on time but for offers that took over 5 days to make or answer.

      Slow offers that pushed moves past opening day
      ----------------------------------------------
      Chain  Step  Place        Child  Outcome   Days to offer  Days out  Pushed alone  With others
          1     1  Ash grade 3  Gus    accepted              0        56             2            0

      Where places sat idle, with no offer out
      ----------------------------------------
      Place          Filled  Idle days  Still open  Idle so far  Days on offer
      Birch grade 3       1          1           0            0              1

      Places promised twice
      ---------------------
      Offered     Place        To   But                 Outcome
      2026-07-01  Ash grade 3  Gus  the grade was full  accepted

      Chain 1: 2 moves, 2 families helped, 58 days lost
      -------------------------------------------------
      Starts on 2026-07-01 at Ash grade 3: no vacancy, so the grade went over capacity.
      1. Ash grade 3: 56 days lost (56 on offer)
         2026-07-01  offered to Gus, accepted after 56 days [slow by 51 days]
         2026-08-26  Gus moves from Birch grade 3 [pushed past opening day]
      2. Birch grade 3: 2 days lost (1 idle, 1 on offer)
         2026-08-27  offered to Hana, accepted after 1 day
         2026-08-28  Hana takes the place [pushed past opening day]
      Ends here: Hana gave up no other place.

      """,
  }
}

test "a slow child who takes a place that's on offer to another gets the blame" with scenarios {
  log = """
    date,event,student,school,grade,from_school
    2026-07-01,withdrawal,Ada,Ash,3,
    2026-07-02,offer,Ben,Ash,3,
    2026-07-03,offer,Cara,Ash,3,
    2026-08-30,acceptance,Cara,Ash,3,
    """
  expect run_tool([("log.csv", log)]) == CommandResult {
    stdout: """
      Vacancy chains from 2026-07-01 to 2026-08-30
      1 move by 1 family, in 1 chain and 0 swaps, with 60 days lost.
      1 move came after opening day, 2026-08-24.
      1 would have been on time but for offers that took over 5 days to make or answer.

      Slow offers that pushed moves past opening day
      ----------------------------------------------
      Chain  Step  Place        Child  Outcome   Days to offer  Days out  Pushed alone  With others
          1     1  Ash grade 3  Cara   accepted              0        58             1            0

      Where places sat idle, with no offer out
      ----------------------------------------
      Place        Filled  Idle days  Still open  Idle so far  Days on offer
      Ash grade 3       1          1           0            0             59

      Places promised twice
      ---------------------
      Offered     Place        To    But                     Outcome
      2026-07-03  Ash grade 3  Cara  it was on offer to Ben  accepted

      Chain 1: 1 move, 1 family helped, 60 days lost
      ----------------------------------------------
      Starts on 2026-07-01 at Ash grade 3: Ada withdrew.
      1. Ash grade 3: 60 days lost (1 idle, 59 on offer)
         2026-07-02  offered to Ben, taken by another child after 1 day
         2026-07-03  offered to Cara, accepted after 58 days [slow by 53 days]
         2026-08-30  Cara takes the place [pushed past opening day]
      Ends here: Cara gave up no other place.

      """,
  }
}

test "days to offer start when the child asked" with scenarios {
  log = """
    date,event,student,school,grade,from_school,places
    2026-07-01,capacity,,Ash,3,,3
    2026-07-11,request,Ann,Ash,3,,
    2026-08-25,request,Bo,Ash,3,,
    2026-08-25,offer,Bo,Ash,3,,
    2026-08-26,acceptance,Bo,Ash,3,,
    2026-08-26,offer,Ann,Ash,3,,
    2026-08-27,acceptance,Ann,Ash,3,,
    """
  setup = summer_with(["Ash,3,20,20"])
  expect run_tool([("log.csv", log)], setup: setup) == CommandResult {
    stdout: """
      Vacancy chains from 2026-07-01 to 2026-08-27
      2 moves by 2 families, in 2 chains and 0 swaps, with 48 days lost.
      2 moves came after opening day, 2026-08-24.
      1 would have been on time but for offers that took over 5 days to make or answer.
      Waiting lists: 0 requests still open, 0 offers with no request.

      Slow offers that pushed moves past opening day
      ----------------------------------------------
      Chain  Step  Place        Child  Outcome   Days to offer  Days out  Pushed alone  With others
          2     1  Ash grade 3  Ann    accepted             46         1             1            0

      Where places sat idle, with no offer out
      ----------------------------------------
      Place        Filled  Idle days  Still open  Idle so far  Days on offer  Unwanted
      Ash grade 3       2         46           1            0              2       122

      Openings that were never offered
      --------------------------------
      Since       Place        Places  Cause
      2026-07-01  Ash grade 3       1  capacity was added

      Chain 1: 1 move, 1 family helped, 1 day lost
      --------------------------------------------
      Starts on 2026-07-01 at Ash grade 3: capacity was added.
      1. Ash grade 3: 1 day lost (1 on offer), 55 unwanted
         2026-08-25  offered to Bo (asked 2026-08-25), accepted after 1 day
         2026-08-26  Bo takes the place [after opening day]
      Ends here: Bo gave up no other place.

      Chain 2: 1 move, 1 family helped, 47 days lost
      ----------------------------------------------
      Starts on 2026-07-01 at Ash grade 3: capacity was added.
      1. Ash grade 3: 47 days lost (46 idle, 1 on offer), 10 unwanted
         2026-08-26  offered to Ann (asked 2026-07-11), accepted after 1 day [slow by 41 days]
         2026-08-27  Ann takes the place [pushed past opening day]
      Ends here: Ann gave up no other place.

      """,
  }
}

test "saved days are cut to those that the child had waited, and stay cut" with scenarios {
  log = """
    date,event,student,school,grade,from_school,places
    2026-06-01,request,Ben,Ash,3,,
    2026-06-01,request,Dev,Cedar,3,,
    2026-07-01,withdrawal,Ada,Ash,3,,
    2026-07-02,offer,Ben,Ash,3,,
    2026-08-19,request,Cara,Birch,3,,
    2026-08-22,acceptance,Ben,Ash,3,Birch,
    2026-08-23,offer,Cara,Birch,3,,
    2026-08-27,acceptance,Cara,Birch,3,Cedar,
    2026-08-27,offer,Dev,Cedar,3,,
    2026-08-28,acceptance,Dev,Cedar,3,,
    """
  expect run_tool([("log.csv", log)]) == CommandResult {
    stdout: """
      Vacancy chains from 2026-07-01 to 2026-08-28
      3 moves by 3 families, in 1 chain and 0 swaps, with 58 days lost.
      2 moves came after opening day, 2026-08-24.
      1 would have been on time but for offers that took over 5 days to make or answer.
      Waiting lists: 0 requests still open, 0 offers with no request.

      Slow offers that pushed moves past opening day
      ----------------------------------------------
      Chain  Step  Place        Child  Outcome   Days to offer  Days out  Pushed alone  With others
          1     1  Ash grade 3  Ben    accepted              1        51             1            0

      Where places sat idle, with no offer out
      ----------------------------------------
      Place          Filled  Idle days  Still open  Idle so far  Days on offer  Unwanted
      Ash grade 3         1          1           0            0             51         0
      Birch grade 3       1          1           0            0              4         0
      Cedar grade 3       1          0           0            0              1         0

      Chain 1: 3 moves, 3 families helped, 58 days lost
      -------------------------------------------------
      Starts on 2026-07-01 at Ash grade 3: Ada withdrew.
      1. Ash grade 3: 52 days lost (1 idle, 51 on offer)
         2026-07-02  offered to Ben (asked 2026-06-01), accepted after 51 days [slow by 46 days]
         2026-08-22  Ben moves from Birch grade 3
      2. Birch grade 3: 5 days lost (1 idle, 4 on offer)
         2026-08-23  offered to Cara (asked 2026-08-19), accepted after 4 days
         2026-08-27  Cara moves from Cedar grade 3 [pushed past opening day]
      3. Cedar grade 3: 1 day lost (1 on offer)
         2026-08-27  offered to Dev (asked 2026-06-01), accepted after 1 day
         2026-08-28  Dev takes the place [after opening day]
      Ends here: Dev gave up no other place.

      """,
  }
}

test "no saved days carry past a day on which the place was unwanted" with scenarios {
  log = """
    date,event,student,school,grade,from_school,places
    2026-06-01,request,Ben,Ash,3,,
    2026-07-01,withdrawal,Ada,Ash,3,,
    2026-07-02,offer,Ben,Ash,3,,
    2026-08-10,acceptance,Ben,Ash,3,Birch,
    2026-08-14,request,Cara,Birch,3,,
    2026-08-14,request,Dev,Birch,3,,
    2026-08-14,offer,Cara,Birch,3,,
    2026-08-21,refusal,Cara,Birch,3,,
    2026-08-21,offer,Dev,Birch,3,,
    2026-08-28,acceptance,Dev,Birch,3,,
    """
  expect run_tool([("log.csv", log)]) == CommandResult {
    stdout: """
      Vacancy chains from 2026-07-01 to 2026-08-28
      2 moves by 2 families, in 1 chain and 0 swaps, with 54 days lost.
      1 move came after opening day, 2026-08-24.
      1 would have been on time but for offers that took over 5 days to make or answer.
      Waiting lists: 0 requests still open, 0 offers with no request.

      Slow offers that pushed moves past opening day
      ----------------------------------------------
      Chain  Step  Place          Child  Outcome   Days to offer  Days out  Pushed alone  With others
          1     2  Birch grade 3  Cara   declined              0         7             0            1
          1     2  Birch grade 3  Dev    accepted              0         7             0            1

      Where places sat idle, with no offer out
      ----------------------------------------
      Place          Filled  Idle days  Still open  Idle so far  Days on offer  Unwanted
      Ash grade 3         1          1           0            0             39         0
      Birch grade 3       1          0           0            0             14         4

      Chain 1: 2 moves, 2 families helped, 54 days lost
      -------------------------------------------------
      Starts on 2026-07-01 at Ash grade 3: Ada withdrew.
      1. Ash grade 3: 40 days lost (1 idle, 39 on offer)
         2026-07-02  offered to Ben (asked 2026-06-01), accepted after 39 days [slow by 34 days]
         2026-08-10  Ben moves from Birch grade 3
      2. Birch grade 3: 14 days lost (14 on offer), 4 unwanted
         2026-08-14  offered to Cara (asked 2026-08-14), declined after 7 days [slow by 2 days]
         2026-08-21  offered to Dev (asked 2026-08-14), accepted after 7 days [slow by 2 days]
         2026-08-28  Dev takes the place [pushed past opening day]
      Ends here: Dev gave up no other place.

      """,
  }
}

test "saved days don't carry back to when the next grade was overfull" with scenarios {
  setup = summer_with([
    "Ash,3,20,20", "Birch,3,20,21", "Ash,4,20,20", "Birch,4,20,21", "Ash,5,20,20", "Birch,5,20,21",
  ])
  log = """
    date,event,student,school,grade,from_school,expires,places
    2026-07-01,withdrawal,Ada,Ash,3,,,
    2026-09-01,capacity,,Birch,3,,,1
    2026-09-01,offer,Ann,Ash,3,,,
    2026-09-02,acceptance,Ann,Ash,3,Birch,,
    2026-09-03,acceptance,Bob,Birch,3,,,
    2026-07-02,withdrawal,Cy,Ash,4,,,
    2026-08-24,capacity,,Birch,4,,,1
    2026-09-01,offer,Cara,Ash,4,,,
    2026-09-02,acceptance,Cara,Ash,4,Birch,,
    2026-09-03,acceptance,Dev,Birch,4,,,
    2026-07-03,withdrawal,Ed,Ash,5,,,
    2026-08-23,capacity,,Birch,5,,,1
    2026-09-01,offer,Eli,Ash,5,,,
    2026-09-02,acceptance,Eli,Ash,5,Birch,,
    2026-09-03,acceptance,Fay,Birch,5,,,
    """
  expect run_tool([("log.csv", log)], setup: setup) == CommandResult {
    stdout: """
      Vacancy chains from 2026-07-01 to 2026-09-03
      6 moves by 6 families, in 3 chains and 0 swaps, with 189 days lost.
      6 moves came after opening day, 2026-08-24.
      4 would have been on time but for offers that took over 5 days to make or answer.

      Slow offers that pushed moves past opening day
      ----------------------------------------------
      Chain  Step  Place        Child  Outcome   Days to offer  Days out  Pushed alone  With others
          3     1  Ash grade 5  Eli    accepted             60         1             2            0
          1     1  Ash grade 3  Ann    accepted             62         1             1            0
          2     1  Ash grade 4  Cara   accepted             61         1             1            0

      Where places sat idle, with no offer out
      ----------------------------------------
      Place          Filled  Idle days  Still open  Idle so far  Days on offer
      Ash grade 3         1         62           0            0              1
      Ash grade 4         1         61           0            0              1
      Ash grade 5         1         60           0            0              1
      Birch grade 3       1          1           0            0              0
      Birch grade 4       1          1           0            0              0
      Birch grade 5       1          1           0            0              0

      Chain 1: 2 moves, 2 families helped, 64 days lost
      -------------------------------------------------
      Starts on 2026-07-01 at Ash grade 3: Ada withdrew.
      1. Ash grade 3: 63 days lost (62 idle, 1 on offer)
         2026-09-01  offered to Ann, accepted after 1 day [slow by 57 days]
         2026-09-02  Ann moves from Birch grade 3 [pushed past opening day]
      2. Birch grade 3: 1 day lost (1 idle)
         2026-09-03  offered to Bob, accepted the same day
         2026-09-03  Bob takes the place [after opening day]
      Ends here: Bob gave up no other place.

      Chain 2: 2 moves, 2 families helped, 63 days lost
      -------------------------------------------------
      Starts on 2026-07-02 at Ash grade 4: Cy withdrew.
      1. Ash grade 4: 62 days lost (61 idle, 1 on offer)
         2026-09-01  offered to Cara, accepted after 1 day [slow by 56 days]
         2026-09-02  Cara moves from Birch grade 4 [pushed past opening day]
      2. Birch grade 4: 1 day lost (1 idle)
         2026-09-03  offered to Dev, accepted the same day
         2026-09-03  Dev takes the place [after opening day]
      Ends here: Dev gave up no other place.

      Chain 3: 2 moves, 2 families helped, 62 days lost
      -------------------------------------------------
      Starts on 2026-07-03 at Ash grade 5: Ed withdrew.
      1. Ash grade 5: 61 days lost (60 idle, 1 on offer)
         2026-09-01  offered to Eli, accepted after 1 day [slow by 55 days]
         2026-09-02  Eli moves from Birch grade 5 [pushed past opening day]
      2. Birch grade 5: 1 day lost (1 idle)
         2026-09-03  offered to Fay, accepted the same day
         2026-09-03  Fay takes the place [pushed past opening day]
      Ends here: Fay gave up no other place.

      """,
  }
}
