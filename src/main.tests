// How to run the command in a test, and its report as a whole. The files in command/ test it by
// subject.
import server/scenarios { CommandResult, run_command, start_command, write_file }
import ./helpers { to_csv }

// What the command is told besides the records.
pub data Setup { seats: Text, opening_day: Text? }

// Each grade is a row of the seats file.
pub fn summer_with(grades: [Str]) -> Setup {
  seats = "school,grade,capacity,enrolled\n{grades.join("\n")}\n"
  Setup { seats, opening_day: "2026-08-24" }
}

const summer = summer_with(["Ash,3,20,20", "Birch,3,20,20", "Cedar,3,20,20"])

// This one is for records that `helpers.to_csv` writes.
pub const in_june = Setup { seats: helpers.seats, opening_day: "2026-06-14" }

// Runs the real main on a simulated machine that has these files, and names them after the options.
pub fn run_tool(files: [(Str, Str)], options: Str = "", setup: Setup = summer) -> CommandResult {
  opening_day = setup.opening_day.map(date => "--opening-day {date}") else ""
  names = files.map(((name, _)) => name).join(" ")
  var result = CommandResult {}
  scenarios.run(main, autostart: false, files: [("seats.csv", setup.seats)], () => {
    for (name, text) in files { write_file(name, text) }
    result = run_command("--seats seats.csv {opening_day} {options} {names}")
  })

  result
}

// One chain, with something for most of the report's tables.
pub const season: List<Text> = [
  "1 withdraw zed Ash",
  "2 withdraw yan Over",
  "3 offer ann Ash",
  "6 refusal ann Ash",
  "7 offer bo Ash",
  "9 accept bo Ash",
  "14 withdraw bo Birch",
  "15 accept cy Birch Cedar",
  "20 offer di Cedar",
]

test "the whole report" with scenarios {
  log = to_csv(season)
  expect run_tool([("log.csv", log)], "--as-of 2026-06-22 --slow-after 2", in_june)
    == CommandResult {
      stdout: """
        Vacancy chains from 2026-06-01 to 2026-06-22
        2 moves by 2 families, in 1 chain and 0 swaps, with 14 days lost.
        1 move came after opening day, 2026-06-14.
        1 would have been on time but for offers that took over 2 days to make or answer.

        Slow offers that pushed moves past opening day
        ----------------------------------------------
        Chain  Step  Place        Child  Outcome   Days to offer  Days out  Pushed alone  With others
            1     1  Ash grade 1  ann    declined              2         3             1            0

        Where places sat idle, with no offer out
        ----------------------------------------
        Place          Filled  Idle days  Still open  Idle so far  Days on offer
        Spare grade 1       0          0           2           42              0
        Cedar grade 1       0          0           1            5              2
        Ash grade 1         1          3           0            0              5
        Birch grade 1       1          1           0            0              0

        Children holding two places
        ---------------------------
        Child  Kept           Took         Since       Until       Days
        bo     Birch grade 1  Ash grade 1  2026-06-09  2026-06-14     5

        Openings that were never offered
        --------------------------------
        Since       Place          Places  Cause
        2026-06-01  Spare grade 1       2  empty when the records began

        Left an overfull grade, so no place opened
        ------------------------------------------
        Date        Child  Place
        2026-06-02  yan    Over grade 1

        Chain 1: 2 moves, 2 families helped, 14 days lost
        -------------------------------------------------
        Starts on 2026-06-01 at Ash grade 1: zed withdrew.
        1. Ash grade 1: 13 days lost (3 idle, 5 on offer, 5 held twice)
           2026-06-03  offered to ann, declined after 3 days [slow by 1 day]
           2026-06-07  offered to bo, accepted after 2 days
           2026-06-09  bo moves from Birch grade 1
           2026-06-14  bo gives up the old place
        2. Birch grade 1: 1 day lost (1 idle)
           2026-06-15  offered to cy, accepted the same day
           2026-06-15  cy moves from Cedar grade 1 [pushed past opening day]
        3. Cedar grade 1: open for 7 days (5 idle, 2 on offer)
           2026-06-20  offered to di, no answer in 2 days [slow by 3 days]
        Ends with this place still open.

        """,
    }
}

test "the files can be named in any order" with scenarios {
  parts = season.chunks(3).map(lines => to_csv(lines))
  files = [("a.csv", parts[0][..]), ("b.csv", parts[1][..]), ("c.csv", parts[2][..])]
  order = each([0, 1, 2], [2, 1, 0], [1, 2, 0])
  expect run_tool(order.map(at => files[at]), setup: in_june)
    == run_tool([("log.csv", to_csv(season))], setup: in_june)
}

test "--as-of leaves later records out" with scenarios {
  log = to_csv(season)
  expect run_tool([("log.csv", log)], "--as-of 2026-06-08", in_june).stdout
    .contains("bo, no answer in 1 day\n")
  expect run_tool([("log.csv", log)], "--as-of 2026-05-31", in_june)
    == CommandResult { exit_code: 2, stderr: "one-seat: there are no records up to 2026-05-31\n" }
}

// This one needs the process while it's running, which `run_tool` doesn't give.
test "a reader that goes away ends the tool with 141" with scenarios {
  (seats, log) = (in_june.seats, to_csv(season))
  scenarios.run(main, autostart: false, files: [("seats.csv", seats), ("log.csv", log)], () => {
    process = start_command("--seats seats.csv --opening-day 2026-06-14 log.csv")
    process.close_output()
    expect process.wait_for_exit(1m) == 141
  })
}
