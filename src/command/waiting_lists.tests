// Requests and cancellations, and the days that a place is unwanted.
import server/scenarios { CommandResult }
import ../helpers { to_csv }
import ../main { in_june, run_tool, season, summer_with }

test "one request, even after --as-of, brings in the waiting lists" with scenarios {
  log = to_csv(["1 accept ann Ash", "9 request bo Ash"])
  output = run_tool([("log.csv", log)], "--as-of 2026-06-05", in_june).stdout
  expect output.contains("\nWaiting lists: 0 requests still open, 1 offer with no request.\n")
  expect output.contains("offered to ann (no request), accepted")
}

test "with no request, the text has nothing about lists, and JSON has them empty" with scenarios {
  log = to_csv(season)
  more = to_csv(["4 cancellation ann Ash"])
  expect run_tool([("log.csv", log), ("more.csv", more)], setup: in_june)
    == run_tool([("log.csv", log)], setup: in_june)
  output = run_tool([("log.csv", log)], "--json", in_june).stdout
  expect output.contains(`"days_over":0,"asked":null}`)
  expect output.ends_with(`,"waiting_lists":[],"cuts":[]}` + "\n")
}

test "an offer shows both when it was asked for and when it was promised" with scenarios {
  log = to_csv(["1 request ann Ash", "2 offer ann Ash", "3 withdraw zed Ash"])
  expect run_tool([("log.csv", log)], setup: in_june).stdout
    .contains("ann (asked 2026-06-01) (promised 2026-06-02), no")
}

test "a place that nobody has asked for is unwanted, and not idle" with scenarios {
  log = """
    date,event,student,school,grade,from_school,places
    2026-06-01,withdrawal,Ada,Ash,3,,
    2026-09-10,request,Ben,Ash,3,,
    2026-09-10,offer,Ben,Ash,3,,
    2026-09-10,acceptance,Ben,Ash,3,,
    """
  setup = summer_with(["Ash,3,20,18"])
  expect run_tool([("log.csv", log)], setup: setup) == CommandResult {
    stdout: """
      Vacancy chains from 2026-06-01 to 2026-09-10
      1 move by 1 family, in 1 chain and 0 swaps, with 0 days lost.
      1 move came after opening day, 2026-08-24.
      0 would have been on time but for offers that took over 5 days to make or answer.
      Waiting lists: 0 requests still open, 0 offers with no request.

      Where places sat idle, with no offer out
      ----------------------------------------
      Place        Filled  Idle days  Still open  Idle so far  Days on offer  Unwanted
      Ash grade 3       1          0           2            0              0       303

      Openings that were never offered
      --------------------------------
      Since       Place        Places  Cause
      2026-06-01  Ash grade 3       1  empty when the records began
      2026-06-01  Ash grade 3       1  Ada withdrew

      Chain 1: 1 move, 1 family helped, 0 days lost
      ---------------------------------------------
      Starts on 2026-06-01 at Ash grade 3: empty when the records began.
      1. Ash grade 3: 0 days lost, 101 unwanted
         2026-09-10  offered to Ben (asked 2026-09-10), accepted the same day
         2026-09-10  Ben takes the place [after opening day]
      Ends here: Ben gave up no other place.

      """,
  }
}

test "an offer with no request isn't slow to be made, and a child must ask again" with scenarios {
  log = """
    date,event,student,school,grade,from_school,places
    2026-07-01,withdrawal,Ada,Ash,3,,
    2026-07-11,offer,Ben,Ash,3,,
    2026-07-12,request,Ben,Ash,3,,
    2026-07-13,refusal,Ben,Ash,3,,
    2026-07-15,request,Cara,Ash,3,,
    2026-07-16,offer,Cara,Ash,3,,
    2026-07-18,request,Cara,Ash,3,,
    2026-07-18,refusal,Cara,Ash,3,,
    2026-07-22,cancellation,Cara,Ash,3,,
    2026-07-31,request,Dev,Ash,3,,
    """
  expect run_tool([("log.csv", log)]) == CommandResult {
    stdout: """
      Vacancy chains from 2026-07-01 to 2026-07-31
      0 moves by 0 families, in 1 chain and 0 swaps, with 0 days lost.
      0 moves came after opening day, 2026-08-24.
      Waiting lists: 1 request still open, 1 offer with no request.

      Where places sat idle, with no offer out
      ----------------------------------------
      Place        Filled  Idle days  Still open  Idle so far  Days on offer  Unwanted
      Ash grade 3       0          0           1            5              4        21

      Waiting lists
      -------------
      Place        Waiting  Free  Next  Since
      Ash grade 3        1     1  Dev   2026-07-31

      Chain 1: 0 moves, 0 families helped, 0 days lost
      ------------------------------------------------
      Starts on 2026-07-01 at Ash grade 3: Ada withdrew.
      1. Ash grade 3: open for 30 days (5 idle, 4 on offer, 21 unwanted)
         2026-07-11  offered to Ben (no request), declined after 2 days
         2026-07-16  offered to Cara (asked 2026-07-15), declined after 2 days
      Ends with this place still open.

      """,
  }
}

test "the waiting lists show who's next" with scenarios {
  requests = """
    date,student,school,grade,rank
    2026-06-01,Ben,Ash,3,1
    2026-06-01,Ben,Cedar,3,4
    2026-06-01,Cara,Ash,3,
    2026-06-02,Dev,Ash,3,7
    2026-06-03,Eli,Ash,3,5
    2026-06-04,Fay,Ash,3,2
    2026-06-20,Dev,Ash,3,3
    2026-07-05,Gus,Birch,3,
    2026-07-20,Hana,Birch,3,1
    """
  cancellations = """
    date,student,school,grade
    2026-06-25,Fay,Ash,3
    2026-06-25,Zoe,Ash,3
    """
  log = """
    date,event,student,school,grade,from_school,places
    2026-07-01,withdrawal,Ada,Ash,3,,
    2026-07-02,offer,Ben,Ash,3,,
    2026-07-03,acceptance,Ben,Ash,3,Birch,
    """
  expect run_tool(
    [("requests.csv", requests), ("cancellations.csv", cancellations), ("log.csv", log)],
    "--as-of 2026-07-15",
  )
    == CommandResult {
      stdout: """
        Vacancy chains from 2026-07-01 to 2026-07-15
        1 move by 1 family, in 1 chain and 0 swaps, with 2 days lost.
        0 moves came after opening day, 2026-08-24.
        Waiting lists: 5 requests still open, 0 offers with no request.

        Where places sat idle, with no offer out
        ----------------------------------------
        Place          Filled  Idle days  Still open  Idle so far  Days on offer  Unwanted
        Birch grade 3       0          0           1           10              0         2
        Ash grade 3         1          1           0            0              1         0

        Waiting lists
        -------------
        Place          Waiting  Free  Next  Since
        Birch grade 3        1     1  Gus   2026-07-05
        Ash grade 3          3     0  Dev   2026-06-02
        Cedar grade 3        1     0  Ben   2026-06-01

        Chain 1: 1 move, 1 family helped, 2 days lost
        ---------------------------------------------
        Starts on 2026-07-01 at Ash grade 3: Ada withdrew.
        1. Ash grade 3: 2 days lost (1 idle, 1 on offer)
           2026-07-02  offered to Ben (asked 2026-06-01), accepted after 1 day
           2026-07-03  Ben moves from Birch grade 3
        2. Birch grade 3: open for 12 days (10 idle, 2 unwanted)
        Ends with this place still open.

        """,
    }
}
