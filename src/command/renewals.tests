// Offers that run out and are made again.
import server/scenarios { CommandResult }
import ../main { run_tool }

test "a withdrawal before an offer is renewed doesn't split a chain" with scenarios {
  log = """
    date,event,student,school,grade,from_school,expires,places
    2026-07-01,withdrawal,Ada,Ash,3,,,
    2026-08-10,offer,Ann,Ash,3,,2026-08-20,
    2026-08-19,withdrawal,Ann,Birch,3,,,
    2026-08-20,offer,Ann,Ash,3,,2026-08-25,
    2026-08-21,acceptance,Ann,Ash,3,Birch,,
    2026-08-22,offer,Bob,Birch,3,,,
    2026-08-26,acceptance,Bob,Birch,3,,,
    """
  expect run_tool([("log.csv", log)]) == CommandResult {
    stdout: """
      Vacancy chains from 2026-07-01 to 2026-08-26
      2 moves by 2 families, in 1 chain and 0 swaps, with 56 days lost.
      1 move came after opening day, 2026-08-24.
      1 would have been on time but for offers that took over 5 days to make or answer.

      Slow offers that pushed moves past opening day
      ----------------------------------------------
      Chain  Step  Place        Child  Outcome   Days to offer  Days out  Pushed alone  With others
          1     1  Ash grade 3  Ann    accepted             40         9             1            0

      Where places sat idle, with no offer out
      ----------------------------------------
      Place          Filled  Idle days  Still open  Idle so far  Days on offer
      Ash grade 3         1         40           0            0              9
      Birch grade 3       1          3           0            0              4

      Chain 1: 2 moves, 2 families helped, 56 days lost
      -------------------------------------------------
      Starts on 2026-07-01 at Ash grade 3: Ada withdrew.
      1. Ash grade 3: 49 days lost (40 idle, 9 on offer)
         2026-08-10  offered to Ann, accepted after 9 days [slow by 39 days]
         2026-08-19  Ann moves from Birch grade 3
      2. Birch grade 3: 7 days lost (3 idle, 4 on offer)
         2026-08-22  offered to Bob, accepted after 4 days
         2026-08-26  Bob takes the place [pushed past opening day]
      Ends here: Bob gave up no other place.

      """,
  }
}

test "renewals after a withdrawal aren't shown or counted, with no from_school either"
    with scenarios {
  log = """
    date,event,student,school,grade,from_school,expires,places
    2026-06-01,request,Ann,Ash,3,,,
    2026-06-01,request,Bob,Birch,3,,,
    2026-07-01,withdrawal,Ada,Ash,3,,,
    2026-08-10,offer,Ann,Ash,3,,2026-08-14,
    2026-08-13,withdrawal,Ann,Birch,3,,,
    2026-08-14,expiry,Ann,Ash,3,,,
    2026-08-15,offer,Ann,Ash,3,,2026-08-20,
    2026-08-21,acceptance,Ann,Ash,3,,,
    2026-08-22,offer,Bob,Birch,3,,,
    2026-08-26,acceptance,Bob,Birch,3,,,
    """
  expect run_tool([("log.csv", log)]) == CommandResult {
    stdout: """
      Vacancy chains from 2026-07-01 to 2026-08-26
      2 moves by 2 families, in 1 chain and 0 swaps, with 56 days lost.
      1 move came after opening day, 2026-08-24.
      1 would have been on time but for offers that took over 5 days to make or answer.
      Waiting lists: 0 requests still open, 0 offers with no request.

      Slow offers that pushed moves past opening day
      ----------------------------------------------
      Chain  Step  Place          Child  Outcome   Days to offer  Days out  Pushed alone  With others
          1     1  Ash grade 3    Ann    accepted             40         3             1            0
          1     2  Birch grade 3  Bob    accepted              9         4             1            0

      Where places sat idle, with no offer out
      ----------------------------------------
      Place          Filled  Idle days  Still open  Idle so far  Days on offer  Unwanted
      Ash grade 3         1         40           0            0              3         0
      Birch grade 3       1          9           0            0              4         0

      Chain 1: 2 moves, 2 families helped, 56 days lost
      -------------------------------------------------
      Starts on 2026-07-01 at Ash grade 3: Ada withdrew.
      1. Ash grade 3: 43 days lost (40 idle, 3 on offer)
         2026-08-10  offered to Ann (asked 2026-06-01), accepted after 3 days [slow by 35 days]
         2026-08-13  Ann moves from Birch grade 3
      2. Birch grade 3: 13 days lost (9 idle, 4 on offer)
         2026-08-22  offered to Bob (asked 2026-06-01), accepted after 4 days [slow by 4 days]
         2026-08-26  Bob takes the place [pushed past opening day]
      Ends here: Bob gave up no other place.

      """,
  }
}

test "an old offer's expiry, filed the next day, doesn't end the new offer" with scenarios {
  log = """
    date,event,student,school,grade,from_school,expires,places
    2026-08-01,request,Cara,Ash,3,,,
    2026-08-10,withdrawal,Ada,Ash,3,,,
    2026-08-11,offer,Ben,Ash,3,,2026-08-14,
    2026-08-15,expiry,Ben,Ash,3,,,
    2026-08-15,offer,Ben,Ash,3,,2026-08-28,
    """
  expect run_tool([("log.csv", log)], "--as-of 2026-08-22") == CommandResult {
    stdout: """
      Vacancy chains from 2026-08-10 to 2026-08-22
      0 moves by 0 families, in 1 chain and 0 swaps, with 0 days lost.
      0 moves came after opening day, 2026-08-24.
      Waiting lists: 1 request still open, 2 offers with no request.

      Where places sat idle, with no offer out
      ----------------------------------------
      Place        Filled  Idle days  Still open  Idle so far  Days on offer  Unwanted
      Ash grade 3       0          0           1            2             10         0

      Waiting lists
      -------------
      Place        Waiting  Free  Next  Since
      Ash grade 3        1     0  Cara  2026-08-01

      Chain 1: 0 moves, 0 families helped, 0 days lost
      ------------------------------------------------
      Starts on 2026-08-10 at Ash grade 3: Ada withdrew.
      1. Ash grade 3: open for 12 days (2 idle, 10 on offer)
         2026-08-11  offered to Ben (no request), expired after 3 days
         2026-08-15  offered to Ben (no request), no answer in 7 days [slow by 2 days]
      Ends with this place still open.

      """,
  }
}
