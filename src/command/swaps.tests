// Which moves count as a swap, and how those are judged.
import server/scenarios { CommandResult }
import ../main { run_tool }

test "a child who's offered a real vacancy the next day isn't in a swap" with scenarios {
  log = """
    date,event,student,school,grade,from_school,expires,places
    2026-07-01,withdrawal,Ada,Birch,3,,,
    2026-08-20,acceptance,Ann,Ash,3,Birch,,
    2026-08-21,offer,Bob,Birch,3,,,
    2026-08-25,acceptance,Bob,Birch,3,Ash,,
    """
  expect run_tool([("log.csv", log)]) == CommandResult {
    stdout: """
      Vacancy chains from 2026-07-01 to 2026-08-25
      2 moves by 2 families, in 2 chains and 0 swaps, with 55 days lost.
      1 move came after opening day, 2026-08-24.
      1 would have been on time but for offers that took over 5 days to make or answer.

      Slow offers that pushed moves past opening day
      ----------------------------------------------
      Chain  Step  Place          Child  Outcome   Days to offer  Days out  Pushed alone  With others
          1     1  Birch grade 3  Bob    accepted             51         4             1            0

      Where places sat idle, with no offer out
      ----------------------------------------
      Place          Filled  Idle days  Still open  Idle so far  Days on offer
      Birch grade 3       1         51           1            5              4

      Places promised twice
      ---------------------
      Offered     Place        To   But                 Outcome
      2026-08-20  Ash grade 3  Ann  the grade was full  accepted

      Left an overfull grade, so no place opened
      ------------------------------------------
      Date        Child  Place
      2026-08-25  Bob    Ash grade 3

      Chain 1: 1 move, 1 family helped, 55 days lost
      ----------------------------------------------
      Starts on 2026-07-01 at Birch grade 3: Ada withdrew.
      1. Birch grade 3: 55 days lost (51 idle, 4 on offer)
         2026-08-21  offered to Bob, accepted after 4 days [slow by 46 days]
         2026-08-25  Bob moves from Ash grade 3 [pushed past opening day]
      Ends here: Bob left an overfull grade, so no place opened.

      Chain 2: 1 move, 1 family helped, 0 days lost
      ---------------------------------------------
      Starts on 2026-08-20 at Ash grade 3: no vacancy, so the grade went over capacity.
      1. Ash grade 3: 0 days lost
         2026-08-20  offered to Ann, accepted the same day
         2026-08-20  Ann moves from Birch grade 3
      2. Birch grade 3: open for 5 days (5 idle)
      Ends with this place still open.

      """,
  }
}

test "a place that's left by a move over capacity doesn't count against that day's swap"
    with scenarios {
  log = """
    date,event,student,school,grade,from_school
    2026-07-10,acceptance,Ann,Ash,3,Birch
    2026-07-10,acceptance,Cy,Cedar,3,Birch
    2026-07-11,offer,Bob,Birch,3,
    2026-07-13,acceptance,Bob,Birch,3,Ash
    """
  expect run_tool([("log.csv", log)]) == CommandResult {
    stdout: """
      Vacancy chains from 2026-07-10 to 2026-07-13
      3 moves by 3 families, in 1 chain and 1 swap, with 0 days lost.
      0 moves came after opening day, 2026-08-24.

      Where places sat idle, with no offer out
      ----------------------------------------
      Place          Filled  Idle days  Still open  Idle so far  Days on offer
      Birch grade 3       0          0           1            3              0

      Places promised twice
      ---------------------
      Offered     Place          To  But                 Outcome
      2026-07-10  Cedar grade 3  Cy  the grade was full  accepted

      Swaps, which needed no vacancy
      ------------------------------
      Swap  Accepted    Child  From           To
         1  2026-07-10  Ann    Birch grade 3  Ash grade 3
         1  2026-07-13  Bob    Ash grade 3    Birch grade 3

      Chain 1: 1 move, 1 family helped, 0 days lost
      ---------------------------------------------
      Starts on 2026-07-10 at Cedar grade 3: no vacancy, so the grade went over capacity.
      1. Cedar grade 3: 0 days lost
         2026-07-10  offered to Cy, accepted the same day
         2026-07-10  Cy moves from Birch grade 3
      2. Birch grade 3: open for 3 days (3 idle)
      Ends with this place still open.

      """,
  }
}

test "a slow answer in a swap is blamed" with scenarios {
  log = """
    date,event,student,school,grade,from_school
    2026-07-01,offer,Gus,Ash,3,
    2026-07-01,offer,Hana,Birch,3,
    2026-08-30,acceptance,Gus,Ash,3,Birch
    2026-08-31,acceptance,Hana,Birch,3,Ash
    """
  expect run_tool([("log.csv", log)]) == CommandResult {
    stdout: """
      Vacancy chains from 2026-07-01 to 2026-08-31
      2 moves by 2 families, in 0 chains and 1 swap, with 0 days lost.
      2 moves came after opening day, 2026-08-24.
      2 would have been on time but for offers that took over 5 days to make or answer.

      Slow offers that pushed moves past opening day
      ----------------------------------------------
       Chain  Step  Place          Child  Outcome   Days to offer  Days out  Pushed alone  With others
      swap 1     2  Birch grade 3  Hana   accepted              0        61             1            0
      swap 1     1  Ash grade 3    Gus    accepted              0        60             1            0

      Swaps, which needed no vacancy
      ------------------------------
      Swap  Accepted    Child  From           To
         1  2026-08-30  Gus    Birch grade 3  Ash grade 3
         1  2026-08-31  Hana   Ash grade 3    Birch grade 3

      """,
  }
}
