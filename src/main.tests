// These tests run the real main on a simulated machine.
import json
import random
import tasks
import server/scenarios { CommandResult, run_command, start_command, write_file }
import ./helpers { june, report_of, small_district, to_csv }
import ./jumble

// What the command is told besides the records.
pub data Setup { seats: Text, opening_day: Text? }

// Each grade is a row of the seats file.
pub fn summer_with(grades: [Str]) -> Setup {
  seats = "school,grade,capacity,enrolled\n{grades.join("\n")}\n"
  Setup { seats, opening_day: "2026-08-24" }
}

const summer = summer_with(["Ash,3,20,20", "Birch,3,20,20", "Cedar,3,20,20"])

// This one is for records that `helpers.to_csv` writes.
pub const in_june = Setup { seats: helpers.seats, opening_day: "2026-06-14" }

// Runs the real main on a simulated machine that has these files, and names them after the options.
pub fn run_tool(files: [(Str, Str)], options: Str = "", setup: Setup = summer) -> CommandResult {
  opening_day = setup.opening_day.map(date => "--opening-day {date}") else ""
  names = files.map(((name, _)) => name).join(" ")
  var result = CommandResult {}
  scenarios.run(main, autostart: false, files: [("seats.csv", setup.seats)], () => {
    for (name, text) in files { write_file(name, text) }
    result = run_command("--seats seats.csv {opening_day} {options} {names}")
  })

  result
}

pub const season: List<Text> = [
  "1 withdraw zed Ash",
  "2 withdraw yan Over",
  "3 offer ann Ash",
  "6 refusal ann Ash",
  "7 offer bo Ash",
  "9 accept bo Ash",
  "14 withdraw bo Birch",
  "15 accept cy Birch Cedar",
  "20 offer di Cedar",
]

test "the whole report" with scenarios {
  log = to_csv(season)
  expect run_tool([("log.csv", log)], "--as-of 2026-06-22 --slow-after 2", in_june)
    == CommandResult {
      stdout: """
        Vacancy chains from 2026-06-01 to 2026-06-22
        2 moves by 2 families, in 1 chain and 0 swaps, with 14 days lost.
        1 move came after opening day, 2026-06-14.
        1 would have been on time but for offers that took over 2 days to make or answer.

        Slow offers that pushed moves past opening day
        ----------------------------------------------
        Chain  Step  Place        Child  Outcome   Days to offer  Days out  Pushed alone  With others
            1     1  Ash grade 1  ann    declined              2         3             1            0

        Where places sat idle, with no offer out
        ----------------------------------------
        Place          Filled  Idle days  Still open  Idle so far  Days on offer
        Spare grade 1       0          0           2           42              0
        Cedar grade 1       0          0           1            5              2
        Ash grade 1         1          3           0            0              5
        Birch grade 1       1          1           0            0              0

        Children holding two places
        ---------------------------
        Child  Kept           Took         Since       Until       Days
        bo     Birch grade 1  Ash grade 1  2026-06-09  2026-06-14     5

        Openings that were never offered
        --------------------------------
        Since       Place          Places  Cause
        2026-06-01  Spare grade 1       2  empty when the records began

        Left an overfull grade, so no place opened
        ------------------------------------------
        Date        Child  Place
        2026-06-02  yan    Over grade 1

        Chain 1: 2 moves, 2 families helped, 14 days lost
        -------------------------------------------------
        Starts on 2026-06-01 at Ash grade 1: zed withdrew.
        1. Ash grade 1: 13 days lost (3 idle, 5 on offer, 5 held twice)
           2026-06-03  offered to ann, declined after 3 days [slow by 1 day]
           2026-06-07  offered to bo, accepted after 2 days
           2026-06-09  bo moves from Birch grade 1
           2026-06-14  bo gives up the old place
        2. Birch grade 1: 1 day lost (1 idle)
           2026-06-15  offered to cy, accepted the same day
           2026-06-15  cy moves from Cedar grade 1 [pushed past opening day]
        3. Cedar grade 1: open for 7 days (5 idle, 2 on offer)
           2026-06-20  offered to di, no answer in 2 days [slow by 3 days]
        Ends with this place still open.

        """,
    }
}

test "--json gives the same report to programs" with scenarios {
  log = to_csv(season)
  output = json.parse(run_tool([("log.csv", log)], "--slow-after 2 --json", in_june).stdout)
  chain = output.at("chains").item(0)
  expect output.at("totals").at("pushed_moves").int() == 1
  expect chain.at("opening").at("cause").text() == "withdrawal"
  expect chain.at("days_lost").int() == 14
  expect chain.at("steps").item(1).at("move").at("accepted").text() == "2026-06-15"
  expect output.at("slow_offers").item(0).at("offer").at("student").text() == "ann"
}

test "--json writes null for a step that has no move" with scenarios {
  log = to_csv(["1 capacity 1 Ash", "2 offer ann Ash"])
  output = run_tool([("log.csv", log)], "--json", in_june).stdout
  expect output.contains(`"move":null`) and output.contains(`"student":null`)
}

test "--json says which chain or swap each slow offer is in" with scenarios {
  swap: List<Text> = ["1 offer ed Twin", "20 accept ed Twin Dale", "20 accept flo Dale Twin"]
  log = to_csv(season + swap)
  output = run_tool([("log.csv", log)], "--slow-after 2 --json", in_june).stdout
  expect output.contains(`"chain":null,"swap":1,"step":1,`)
  expect output.contains(`"chain":1,"swap":null,"step":1,`)
}

test "the files can be named in any order" with scenarios {
  parts = season.chunks(3).map(lines => to_csv(lines))
  files = [("a.csv", parts[0][..]), ("b.csv", parts[1][..]), ("c.csv", parts[2][..])]
  order = each([0, 1, 2], [2, 1, 0], [1, 2, 0])
  expect run_tool(order.map(at => files[at]), setup: in_june)
    == run_tool([("log.csv", to_csv(season))], setup: in_june)
}

test "--as-of leaves later records out" with scenarios {
  log = to_csv(season)
  expect run_tool([("log.csv", log)], "--as-of 2026-06-08", in_june).stdout
    .contains("bo, no answer in 1 day\n")
  expect run_tool([("log.csv", log)], "--as-of 2026-05-31", in_june)
    == CommandResult { exit_code: 2, stderr: "one-seat: there are no records up to 2026-05-31\n" }
}

test "--wait-for-withdrawal leaves a chain stuck where a child hasn't withdrawn" with scenarios {
  log = to_csv(season)
  output = run_tool([("log.csv", log)], "--wait-for-withdrawal", in_june).stdout
  expect output.contains("Stuck here: cy still holds a place at Cedar grade 1.\n")
  expect output.contains("cy     Cedar grade 1  Birch grade 1  2026-06-15  still held     5\n")
  expect output.contains("2026-06-20  Cedar grade 1  di  the grade was full  unanswered\n")
}

test "records that don't add up are listed, and the exit code is 1" with scenarios {
  log = to_csv(["1 refusal ann Ash"])
  result = run_tool([("log.csv", log)], setup: in_june)
  expect result.exit_code == 1
  expect result.stdout.contains("log.csv:2  ann has no open offer from Ash grade 1")
  expect result.stderr == "one-seat: the report lists 1 problem with the records\n"
}

test "added places that are read twice are listed" with scenarios {
  log = to_csv(["1 capacity 2 Ash"])
  second = each("log.csv", "copy.csv")
  result = run_tool([("log.csv", log), (second, log)], setup: in_june)
  expect result.exit_code == 1
  expect result.stdout.contains(
    "{second}:2  another record adds 2 places to Ash grade 1 that day, and both are counted\n"
  )
}

test "input that can't be used gives no report, and the exit code is 2" with scenarios {
  log = to_csv(["1 offer ann Elm"])
  expect run_tool([("log.csv", log)], setup: in_june) == CommandResult {
    exit_code: 2,
    stderr: "one-seat: log.csv:2: Elm grade 1 isn't in the seats file\n",
  }

  expect run_tool([("log.csv", log)], "nothing.csv", in_june)
    == CommandResult { exit_code: 2, stderr: "one-seat: nothing.csv: no such file or folder\n" }
  expect run_tool([], setup: Setup { ..in_june, opening_day: none }).exit_code == 2
}

test "a name can't send commands to the terminal" with scenarios {
  log = to_csv(["1 accept a\u{1b}[2Jb Spare"])
  expect run_tool([("log.csv", log)], setup: in_june).stdout.contains("offered to a\u{fffd}[2Jb,")
}

// Changes one byte of a valid file, or cuts the file there.
test "damaged records never hang or crash the program" (position: u16, new_byte: u8?) {
  var input = copy to_csv(season).bytes
  index = Int(position) % input.size
  if new_byte is some(byte) { input[index] = byte } else { input.truncate(index) }
  _ = tasks.isolated(limits: tasks.Limits { cpu: :total(1s), memory: 1 << 28 }, () => {
    var all = Records {}
    all.add_file("log.csv", input.utf8_lossy(), small_district()) catch _ { return 0 }
    found = report.build(small_district(), all, Settings { opening_day: june(14) }) catch _ {
      return 0
    }

    layout.to_text(found).size
  })
}

// This one needs the process while it's running, which `run_tool` doesn't give.
test "a reader that goes away ends the tool with 141" with scenarios {
  (seats, log) = (in_june.seats, to_csv(season))
  scenarios.run(main, autostart: false, files: [("seats.csv", seats), ("log.csv", log)], () => {
    process = start_command("--seats seats.csv --opening-day 2026-06-14 log.csv")
    process.close_output()
    expect process.wait_for_exit(1m) == 141
  })
}

// Notes the names in each object, by where it is in the report, and compares them with the others'.
fn check_names(node: json.Node, path: Str, edit seen: Map<Text, List<Text>>) {
  if node.as_list() is some(items) {
    for item in items { check_names(item, path, edit seen) }
  }

  var names = List<Text>()
  for member in node.as_object() else return {
    names.push(member.name)
    check_names(member.value, "{path}.{member.name}", edit seen)
  }

  expect seen.get_or_insert(path, names) == names
}

test "in JSON, each kind of object always has the same fields" (seed: u64, has_lists: Bool) {
  var rng = random.new(seed), seen = Map<Text, List<Text>>()
  rows = jumble.draw(edit rng)
  cuts = jumble.draw_cuts(rows, edit rng)
  asks = if has_lists { jumble.draw_asks(edit rng) } else { [] }
  lines = jumble.lines(rows + cuts.first_items(each(0, 10)), asks)
  output = json.parse(json.encode(report_of(lines)))
  check_names(output.root(), "", edit seen)
}

test "a withdrawal that's filed late doesn't split a chain" with scenarios {
  log = """
    date,event,student,school,grade,from_school
    2026-07-01,withdrawal,Ada,Ash,3,
    2026-07-02,offer,Ben,Ash,3,
    2026-07-03,acceptance,Ben,Ash,3,Birch
    2026-07-04,offer,Cara,Birch,3,
    2026-07-06,acceptance,Cara,Birch,3,Cedar
    2026-07-07,offer,Dev,Cedar,3,
    2026-07-08,acceptance,Dev,Cedar,3,
    2026-07-30,withdrawal,Ben,Birch,3,
    """
  expect run_tool([("log.csv", log)]) == CommandResult {
    stdout: """
      Vacancy chains from 2026-07-01 to 2026-07-30
      3 moves by 3 families, in 1 chain and 0 swaps, with 7 days lost.
      0 moves came after opening day, 2026-08-24.

      Where places sat idle, with no offer out
      ----------------------------------------
      Place          Filled  Idle days  Still open  Idle so far  Days on offer
      Ash grade 3         1          1           0            0              1
      Cedar grade 3       1          1           0            0              1
      Birch grade 3       1          0           0            0              2

      Children holding two places
      ---------------------------
      Child  Kept           Took         Since       Until       Days
      Ben    Birch grade 3  Ash grade 3  2026-07-03  2026-07-30    27

      Chain 1: 3 moves, 3 families helped, 7 days lost
      ------------------------------------------------
      Starts on 2026-07-01 at Ash grade 3: Ada withdrew.
      1. Ash grade 3: 3 days lost (1 idle, 1 on offer, 1 held twice)
         2026-07-02  offered to Ben, accepted after 1 day
         2026-07-03  Ben moves from Birch grade 3
         2026-07-04  Ben gives up the old place
      2. Birch grade 3: 2 days lost (2 on offer)
         2026-07-04  offered to Cara, accepted after 2 days
         2026-07-06  Cara moves from Cedar grade 3
      3. Cedar grade 3: 2 days lost (1 idle, 1 on offer)
         2026-07-07  offered to Dev, accepted after 1 day
         2026-07-08  Dev takes the place
      Ends here: Dev gave up no other place.

      """,
  }
}

test "one offer frees one place, that of the child who accepted first" with scenarios {
  log = """
    date,event,student,school,grade,from_school
    2026-07-01,withdrawal,Ada,Ash,3,
    2026-07-01,withdrawal,Al,Cedar,3,
    2026-07-02,offer,Zoe,Ash,3,
    2026-07-02,offer,Ben,Cedar,3,
    2026-07-03,acceptance,Zoe,Ash,3,
    2026-07-05,acceptance,Ben,Cedar,3,
    2026-07-08,offer,Cara,Birch,3,
    2026-07-10,refusal,Cara,Birch,3,
    2026-07-11,offer,Dev,Birch,3,
    2026-07-12,acceptance,Dev,Birch,3,
    2026-07-20,withdrawal,Ben,Birch,3,
    2026-07-30,withdrawal,Zoe,Birch,3,
    """
  expect run_tool([("log.csv", log)]) == CommandResult {
    stdout: """
      Vacancy chains from 2026-07-01 to 2026-07-30
      3 moves by 3 families, in 2 chains and 0 swaps, with 30 days lost.
      0 moves came after opening day, 2026-08-24.

      Where places sat idle, with no offer out
      ----------------------------------------
      Place          Filled  Idle days  Still open  Idle so far  Days on offer
      Birch grade 3       1          1           1           10              3
      Ash grade 3         1          1           0            0              1
      Cedar grade 3       1          1           0            0              3

      Children holding two places
      ---------------------------
      Child  Kept           Took           Since       Until       Days
      Zoe    Birch grade 3  Ash grade 3    2026-07-03  2026-07-30    27
      Ben    Birch grade 3  Cedar grade 3  2026-07-05  2026-07-20    15

      Chain 1: 2 moves, 2 families helped, 11 days lost
      -------------------------------------------------
      Starts on 2026-07-01 at Ash grade 3: Ada withdrew.
      1. Ash grade 3: 7 days lost (1 idle, 1 on offer, 5 held twice)
         2026-07-02  offered to Zoe, accepted after 1 day
         2026-07-03  Zoe moves from Birch grade 3
         2026-07-08  Zoe gives up the old place
      2. Birch grade 3: 4 days lost (1 idle, 3 on offer)
         2026-07-08  offered to Cara, declined after 2 days
         2026-07-11  offered to Dev, accepted after 1 day
         2026-07-12  Dev takes the place
      Ends here: Dev gave up no other place.

      Chain 2: 1 move, 1 family helped, 19 days lost
      ----------------------------------------------
      Starts on 2026-07-01 at Cedar grade 3: Al withdrew.
      1. Cedar grade 3: 19 days lost (1 idle, 3 on offer, 15 held twice)
         2026-07-02  offered to Ben, accepted after 3 days
         2026-07-05  Ben moves from Birch grade 3
         2026-07-20  Ben gives up the old place
      2. Birch grade 3: open for 10 days (10 idle)
      Ends with this place still open.

      """,
  }
}

test "an offer frees no place in an overfull grade" with scenarios {
  log = """
    date,event,student,school,grade,from_school
    2026-07-01,withdrawal,Ada,Ash,3,
    2026-07-02,offer,Ben,Ash,3,
    2026-07-03,acceptance,Ben,Ash,3,Birch
    2026-07-04,offer,Cara,Birch,3,
    2026-07-06,refusal,Cara,Birch,3,
    2026-07-30,withdrawal,Ben,Birch,3,
    """
  setup = summer_with(["Ash,3,20,20", "Birch,3,20,21", "Cedar,3,20,20"])
  expect run_tool([("log.csv", log)], setup: setup) == CommandResult {
    stdout: """
      Vacancy chains from 2026-07-01 to 2026-07-30
      1 move by 1 family, in 1 chain and 0 swaps, with 29 days lost.
      0 moves came after opening day, 2026-08-24.

      Where places sat idle, with no offer out
      ----------------------------------------
      Place        Filled  Idle days  Still open  Idle so far  Days on offer
      Ash grade 3       1          1           0            0              1

      Children holding two places
      ---------------------------
      Child  Kept           Took         Since       Until       Days
      Ben    Birch grade 3  Ash grade 3  2026-07-03  2026-07-30    27

      Places promised twice
      ---------------------
      Offered     Place          To    But                 Outcome
      2026-07-04  Birch grade 3  Cara  the grade was full  declined

      Left an overfull grade, so no place opened
      ------------------------------------------
      Date        Child  Place
      2026-07-30  Ben    Birch grade 3

      Chain 1: 1 move, 1 family helped, 29 days lost
      ----------------------------------------------
      Starts on 2026-07-01 at Ash grade 3: Ada withdrew.
      1. Ash grade 3: 29 days lost (1 idle, 1 on offer, 27 held twice)
         2026-07-02  offered to Ben, accepted after 1 day
         2026-07-03  Ben moves from Birch grade 3
         2026-07-30  Ben gives up the old place
      Ends here: Ben left an overfull grade, so no place opened.

      """,
  }
}

test "a slow answer in a swap is blamed" with scenarios {
  log = """
    date,event,student,school,grade,from_school
    2026-07-01,offer,Gus,Ash,3,
    2026-07-01,offer,Hana,Birch,3,
    2026-08-30,acceptance,Gus,Ash,3,Birch
    2026-08-31,acceptance,Hana,Birch,3,Ash
    """
  expect run_tool([("log.csv", log)]) == CommandResult {
    stdout: """
      Vacancy chains from 2026-07-01 to 2026-08-31
      2 moves by 2 families, in 0 chains and 1 swap, with 0 days lost.
      2 moves came after opening day, 2026-08-24.
      2 would have been on time but for offers that took over 5 days to make or answer.

      Slow offers that pushed moves past opening day
      ----------------------------------------------
       Chain  Step  Place          Child  Outcome   Days to offer  Days out  Pushed alone  With others
      swap 1     2  Birch grade 3  Hana   accepted              0        61             1            0
      swap 1     1  Ash grade 3    Gus    accepted              0        60             1            0

      Swaps, which needed no vacancy
      ------------------------------
      Swap  Accepted    Child  From           To
         1  2026-08-30  Gus    Birch grade 3  Ash grade 3
         1  2026-08-31  Hana   Ash grade 3    Birch grade 3

      """,
  }
}

test "a slow answer that takes a grade over capacity is blamed" with scenarios {
  log = """
    date,event,student,school,grade,from_school
    2026-07-01,offer,Gus,Ash,3,
    2026-08-26,acceptance,Gus,Ash,3,Birch
    2026-08-27,offer,Hana,Birch,3,
    2026-08-28,acceptance,Hana,Birch,3,
    """
  expect run_tool([("log.csv", log)]) == CommandResult {
    stdout: """
      Vacancy chains from 2026-07-01 to 2026-08-28
      2 moves by 2 families, in 1 chain and 0 swaps, with 58 days lost.
      2 moves came after opening day, 2026-08-24.
      2 would have been on time but for offers that took over 5 days to make or answer.

      Slow offers that pushed moves past opening day
      ----------------------------------------------
      Chain  Step  Place        Child  Outcome   Days to offer  Days out  Pushed alone  With others
          1     1  Ash grade 3  Gus    accepted              0        56             2            0

      Where places sat idle, with no offer out
      ----------------------------------------
      Place          Filled  Idle days  Still open  Idle so far  Days on offer
      Birch grade 3       1          1           0            0              1

      Places promised twice
      ---------------------
      Offered     Place        To   But                 Outcome
      2026-07-01  Ash grade 3  Gus  the grade was full  accepted

      Chain 1: 2 moves, 2 families helped, 58 days lost
      -------------------------------------------------
      Starts on 2026-07-01 at Ash grade 3: no vacancy, so the grade went over capacity.
      1. Ash grade 3: 56 days lost (56 on offer)
         2026-07-01  offered to Gus, accepted after 56 days [slow by 51 days]
         2026-08-26  Gus moves from Birch grade 3 [pushed past opening day]
      2. Birch grade 3: 2 days lost (1 idle, 1 on offer)
         2026-08-27  offered to Hana, accepted after 1 day
         2026-08-28  Hana takes the place [pushed past opening day]
      Ends here: Hana gave up no other place.

      """,
  }
}

test "a slow child who takes a place that's on offer to another gets the blame" with scenarios {
  log = """
    date,event,student,school,grade,from_school
    2026-07-01,withdrawal,Ada,Ash,3,
    2026-07-02,offer,Ben,Ash,3,
    2026-07-03,offer,Cara,Ash,3,
    2026-08-30,acceptance,Cara,Ash,3,
    """
  expect run_tool([("log.csv", log)]) == CommandResult {
    stdout: """
      Vacancy chains from 2026-07-01 to 2026-08-30
      1 move by 1 family, in 1 chain and 0 swaps, with 60 days lost.
      1 move came after opening day, 2026-08-24.
      1 would have been on time but for offers that took over 5 days to make or answer.

      Slow offers that pushed moves past opening day
      ----------------------------------------------
      Chain  Step  Place        Child  Outcome   Days to offer  Days out  Pushed alone  With others
          1     1  Ash grade 3  Cara   accepted              0        58             1            0

      Where places sat idle, with no offer out
      ----------------------------------------
      Place        Filled  Idle days  Still open  Idle so far  Days on offer
      Ash grade 3       1          1           0            0             59

      Places promised twice
      ---------------------
      Offered     Place        To    But                     Outcome
      2026-07-03  Ash grade 3  Cara  it was on offer to Ben  accepted

      Chain 1: 1 move, 1 family helped, 60 days lost
      ----------------------------------------------
      Starts on 2026-07-01 at Ash grade 3: Ada withdrew.
      1. Ash grade 3: 60 days lost (1 idle, 59 on offer)
         2026-07-02  offered to Ben, taken by another child after 1 day
         2026-07-03  offered to Cara, accepted after 58 days [slow by 53 days]
         2026-08-30  Cara takes the place [pushed past opening day]
      Ends here: Cara gave up no other place.

      """,
  }
}

test "a stuck chain loses days up to the report's date" with scenarios {
  log = """
    date,event,student,school,grade,from_school
    2026-07-01,withdrawal,Ada,Ash,3,
    2026-07-02,offer,Ben,Ash,3,
    2026-07-03,acceptance,Ben,Ash,3,Birch
    """
  expect run_tool([("log.csv", log)], "--wait-for-withdrawal --as-of 2026-09-01") == CommandResult {
    stdout: """
      Vacancy chains from 2026-07-01 to 2026-09-01
      1 move by 1 family, in 1 chain and 0 swaps, with 62 days lost.
      0 moves came after opening day, 2026-08-24.

      Where places sat idle, with no offer out
      ----------------------------------------
      Place        Filled  Idle days  Still open  Idle so far  Days on offer
      Ash grade 3       1          1           0            0              1

      Children holding two places
      ---------------------------
      Child  Kept           Took         Since       Until       Days
      Ben    Birch grade 3  Ash grade 3  2026-07-03  still held    60

      Chain 1: 1 move, 1 family helped, 62 days lost
      ----------------------------------------------
      Starts on 2026-07-01 at Ash grade 3: Ada withdrew.
      1. Ash grade 3: 62 days lost (1 idle, 1 on offer, 60 held twice)
         2026-07-02  offered to Ben, accepted after 1 day
         2026-07-03  Ben takes the place
      Stuck here: Ben still holds a place at Birch grade 3.

      """,
  }
}

test "from-school is read, and a child can name it for two places" with scenarios {
  log = """
    date,event,student,school,grade,from-school
    2026-07-01,withdrawal,Ada,Ash,3,
    2026-07-01,withdrawal,Al,Cedar,3,
    2026-07-02,offer,Ben,Ash,3,
    2026-07-02,offer,Ben,Cedar,3,
    2026-07-03,acceptance,Ben,Ash,3,Birch
    2026-07-05,acceptance,Ben,Cedar,3,Birch
    2026-07-20,withdrawal,Ben,Ash,3,
    """
  expect run_tool([("log.csv", log)]) == CommandResult {
    stdout: """
      Vacancy chains from 2026-07-01 to 2026-07-20
      2 moves by 1 family, in 2 chains and 0 swaps, with 21 days lost.
      0 moves came after opening day, 2026-08-24.

      Where places sat idle, with no offer out
      ----------------------------------------
      Place          Filled  Idle days  Still open  Idle so far  Days on offer
      Birch grade 3       0          0           1           17              0
      Ash grade 3         1          1           1            0              1
      Cedar grade 3       1          1           0            0              3

      Children holding two places
      ---------------------------
      Child  Kept         Took           Since       Until       Days
      Ben    Ash grade 3  Cedar grade 3  2026-07-05  2026-07-20    15

      Chain 1: 1 move, 1 family helped, 2 days lost
      ---------------------------------------------
      Starts on 2026-07-01 at Ash grade 3: Ada withdrew.
      1. Ash grade 3: 2 days lost (1 idle, 1 on offer)
         2026-07-02  offered to Ben, accepted after 1 day
         2026-07-03  Ben moves from Birch grade 3
      2. Birch grade 3: open for 17 days (17 idle)
      Ends with this place still open.

      Chain 2: 1 move, 1 family helped, 19 days lost
      ----------------------------------------------
      Starts on 2026-07-01 at Cedar grade 3: Al withdrew.
      1. Cedar grade 3: 19 days lost (1 idle, 3 on offer, 15 held twice)
         2026-07-02  offered to Ben, accepted after 3 days
         2026-07-05  Ben moves from Ash grade 3
         2026-07-20  Ben gives up the old place
      2. Ash grade 3: open for 0 days
      Ends with this place still open.

      """,
  }
}

test "one request, even after --as-of, brings in the waiting lists" with scenarios {
  log = to_csv(["1 accept ann Ash", "9 request bo Ash"])
  output = run_tool([("log.csv", log)], "--as-of 2026-06-05", in_june).stdout
  expect output.contains("\nWaiting lists: 0 requests still open, 1 offer with no request.\n")
  expect output.contains("offered to ann (no request), accepted")
}

test "with no request, the text has nothing about lists, and JSON has them empty" with scenarios {
  log = to_csv(season)
  more = to_csv(["4 cancellation ann Ash"])
  expect run_tool([("log.csv", log), ("more.csv", more)], setup: in_june)
    == run_tool([("log.csv", log)], setup: in_june)
  output = run_tool([("log.csv", log)], "--json", in_june).stdout
  expect output.contains(`"days_over":0,"asked":null}`)
  expect output.ends_with(`,"waiting_lists":[],"cuts":[]}` + "\n")
}

test "an offer shows both when it was asked for and when it was promised" with scenarios {
  log = to_csv(["1 request ann Ash", "2 offer ann Ash", "3 withdraw zed Ash"])
  expect run_tool([("log.csv", log)], setup: in_june).stdout
    .contains("ann (asked 2026-06-01) (promised 2026-06-02), no")
}

test "a name on a waiting list can't send commands to the terminal" with scenarios {
  log = to_csv(["1 request a\u{1b}[2Jb Spare"])
  expect run_tool([("log.csv", log)], setup: in_june).stdout
    .contains("Spare grade 1        1     2  a\u{fffd}[2Jb  2026-06-01\n")
}

test "a place that nobody has asked for is unwanted, and not idle" with scenarios {
  log = """
    date,event,student,school,grade,from_school,places
    2026-06-01,withdrawal,Ada,Ash,3,,
    2026-09-10,request,Ben,Ash,3,,
    2026-09-10,offer,Ben,Ash,3,,
    2026-09-10,acceptance,Ben,Ash,3,,
    """
  setup = summer_with(["Ash,3,20,18"])
  expect run_tool([("log.csv", log)], setup: setup) == CommandResult {
    stdout: """
      Vacancy chains from 2026-06-01 to 2026-09-10
      1 move by 1 family, in 1 chain and 0 swaps, with 0 days lost.
      1 move came after opening day, 2026-08-24.
      0 would have been on time but for offers that took over 5 days to make or answer.
      Waiting lists: 0 requests still open, 0 offers with no request.

      Where places sat idle, with no offer out
      ----------------------------------------
      Place        Filled  Idle days  Still open  Idle so far  Days on offer  Unwanted
      Ash grade 3       1          0           2            0              0       303

      Openings that were never offered
      --------------------------------
      Since       Place        Places  Cause
      2026-06-01  Ash grade 3       1  empty when the records began
      2026-06-01  Ash grade 3       1  Ada withdrew

      Chain 1: 1 move, 1 family helped, 0 days lost
      ---------------------------------------------
      Starts on 2026-06-01 at Ash grade 3: empty when the records began.
      1. Ash grade 3: 0 days lost, 101 unwanted
         2026-09-10  offered to Ben (asked 2026-09-10), accepted the same day
         2026-09-10  Ben takes the place [after opening day]
      Ends here: Ben gave up no other place.

      """,
  }
}

test "the waiting lists show who's next" with scenarios {
  requests = """
    date,student,school,grade,rank
    2026-06-01,Ben,Ash,3,1
    2026-06-01,Ben,Cedar,3,4
    2026-06-01,Cara,Ash,3,
    2026-06-02,Dev,Ash,3,7
    2026-06-03,Eli,Ash,3,5
    2026-06-04,Fay,Ash,3,2
    2026-06-20,Dev,Ash,3,3
    2026-07-05,Gus,Birch,3,
    2026-07-20,Hana,Birch,3,1
    """
  cancellations = """
    date,student,school,grade
    2026-06-25,Fay,Ash,3
    2026-06-25,Zoe,Ash,3
    """
  log = """
    date,event,student,school,grade,from_school,places
    2026-07-01,withdrawal,Ada,Ash,3,,
    2026-07-02,offer,Ben,Ash,3,,
    2026-07-03,acceptance,Ben,Ash,3,Birch,
    """
  expect run_tool(
    [("requests.csv", requests), ("cancellations.csv", cancellations), ("log.csv", log)],
    "--as-of 2026-07-15",
  )
    == CommandResult {
      stdout: """
        Vacancy chains from 2026-07-01 to 2026-07-15
        1 move by 1 family, in 1 chain and 0 swaps, with 2 days lost.
        0 moves came after opening day, 2026-08-24.
        Waiting lists: 5 requests still open, 0 offers with no request.

        Where places sat idle, with no offer out
        ----------------------------------------
        Place          Filled  Idle days  Still open  Idle so far  Days on offer  Unwanted
        Birch grade 3       0          0           1           10              0         2
        Ash grade 3         1          1           0            0              1         0

        Waiting lists
        -------------
        Place          Waiting  Free  Next  Since
        Birch grade 3        1     1  Gus   2026-07-05
        Ash grade 3          3     0  Dev   2026-06-02
        Cedar grade 3        1     0  Ben   2026-06-01

        Chain 1: 1 move, 1 family helped, 2 days lost
        ---------------------------------------------
        Starts on 2026-07-01 at Ash grade 3: Ada withdrew.
        1. Ash grade 3: 2 days lost (1 idle, 1 on offer)
           2026-07-02  offered to Ben (asked 2026-06-01), accepted after 1 day
           2026-07-03  Ben moves from Birch grade 3
        2. Birch grade 3: open for 12 days (10 idle, 2 unwanted)
        Ends with this place still open.

        """,
    }
}

test "a rank that isn't a count gives no report" with scenarios {
  requests = "date,student,school,grade,rank\n2026-07-04,Cara,Ash,3,first\n"
  expect run_tool([("requests.csv", requests)]) == CommandResult {
    exit_code: 2,
    stderr: "one-seat: requests.csv:2: rank is \"first\", not a count such as 25\n",
  }
}

test "days to offer start when the child asked" with scenarios {
  log = """
    date,event,student,school,grade,from_school,places
    2026-07-01,capacity,,Ash,3,,3
    2026-07-11,request,Ann,Ash,3,,
    2026-08-25,request,Bo,Ash,3,,
    2026-08-25,offer,Bo,Ash,3,,
    2026-08-26,acceptance,Bo,Ash,3,,
    2026-08-26,offer,Ann,Ash,3,,
    2026-08-27,acceptance,Ann,Ash,3,,
    """
  setup = summer_with(["Ash,3,20,20"])
  expect run_tool([("log.csv", log)], setup: setup) == CommandResult {
    stdout: """
      Vacancy chains from 2026-07-01 to 2026-08-27
      2 moves by 2 families, in 2 chains and 0 swaps, with 48 days lost.
      2 moves came after opening day, 2026-08-24.
      1 would have been on time but for offers that took over 5 days to make or answer.
      Waiting lists: 0 requests still open, 0 offers with no request.

      Slow offers that pushed moves past opening day
      ----------------------------------------------
      Chain  Step  Place        Child  Outcome   Days to offer  Days out  Pushed alone  With others
          2     1  Ash grade 3  Ann    accepted             46         1             1            0

      Where places sat idle, with no offer out
      ----------------------------------------
      Place        Filled  Idle days  Still open  Idle so far  Days on offer  Unwanted
      Ash grade 3       2         46           1            0              2       122

      Openings that were never offered
      --------------------------------
      Since       Place        Places  Cause
      2026-07-01  Ash grade 3       1  capacity was added

      Chain 1: 1 move, 1 family helped, 1 day lost
      --------------------------------------------
      Starts on 2026-07-01 at Ash grade 3: capacity was added.
      1. Ash grade 3: 1 day lost (1 on offer), 55 unwanted
         2026-08-25  offered to Bo (asked 2026-08-25), accepted after 1 day
         2026-08-26  Bo takes the place [after opening day]
      Ends here: Bo gave up no other place.

      Chain 2: 1 move, 1 family helped, 47 days lost
      ----------------------------------------------
      Starts on 2026-07-01 at Ash grade 3: capacity was added.
      1. Ash grade 3: 47 days lost (46 idle, 1 on offer), 10 unwanted
         2026-08-26  offered to Ann (asked 2026-07-11), accepted after 1 day [slow by 41 days]
         2026-08-27  Ann takes the place [pushed past opening day]
      Ends here: Ann gave up no other place.

      """,
  }
}

test "saved days are cut to those that the child had waited, and stay cut" with scenarios {
  log = """
    date,event,student,school,grade,from_school,places
    2026-06-01,request,Ben,Ash,3,,
    2026-06-01,request,Dev,Cedar,3,,
    2026-07-01,withdrawal,Ada,Ash,3,,
    2026-07-02,offer,Ben,Ash,3,,
    2026-08-19,request,Cara,Birch,3,,
    2026-08-22,acceptance,Ben,Ash,3,Birch,
    2026-08-23,offer,Cara,Birch,3,,
    2026-08-27,acceptance,Cara,Birch,3,Cedar,
    2026-08-27,offer,Dev,Cedar,3,,
    2026-08-28,acceptance,Dev,Cedar,3,,
    """
  expect run_tool([("log.csv", log)]) == CommandResult {
    stdout: """
      Vacancy chains from 2026-07-01 to 2026-08-28
      3 moves by 3 families, in 1 chain and 0 swaps, with 58 days lost.
      2 moves came after opening day, 2026-08-24.
      1 would have been on time but for offers that took over 5 days to make or answer.
      Waiting lists: 0 requests still open, 0 offers with no request.

      Slow offers that pushed moves past opening day
      ----------------------------------------------
      Chain  Step  Place        Child  Outcome   Days to offer  Days out  Pushed alone  With others
          1     1  Ash grade 3  Ben    accepted              1        51             1            0

      Where places sat idle, with no offer out
      ----------------------------------------
      Place          Filled  Idle days  Still open  Idle so far  Days on offer  Unwanted
      Ash grade 3         1          1           0            0             51         0
      Birch grade 3       1          1           0            0              4         0
      Cedar grade 3       1          0           0            0              1         0

      Chain 1: 3 moves, 3 families helped, 58 days lost
      -------------------------------------------------
      Starts on 2026-07-01 at Ash grade 3: Ada withdrew.
      1. Ash grade 3: 52 days lost (1 idle, 51 on offer)
         2026-07-02  offered to Ben (asked 2026-06-01), accepted after 51 days [slow by 46 days]
         2026-08-22  Ben moves from Birch grade 3
      2. Birch grade 3: 5 days lost (1 idle, 4 on offer)
         2026-08-23  offered to Cara (asked 2026-08-19), accepted after 4 days
         2026-08-27  Cara moves from Cedar grade 3 [pushed past opening day]
      3. Cedar grade 3: 1 day lost (1 on offer)
         2026-08-27  offered to Dev (asked 2026-06-01), accepted after 1 day
         2026-08-28  Dev takes the place [after opening day]
      Ends here: Dev gave up no other place.

      """,
  }
}

test "no saved days carry past a day on which the place was unwanted" with scenarios {
  log = """
    date,event,student,school,grade,from_school,places
    2026-06-01,request,Ben,Ash,3,,
    2026-07-01,withdrawal,Ada,Ash,3,,
    2026-07-02,offer,Ben,Ash,3,,
    2026-08-10,acceptance,Ben,Ash,3,Birch,
    2026-08-14,request,Cara,Birch,3,,
    2026-08-14,request,Dev,Birch,3,,
    2026-08-14,offer,Cara,Birch,3,,
    2026-08-21,refusal,Cara,Birch,3,,
    2026-08-21,offer,Dev,Birch,3,,
    2026-08-28,acceptance,Dev,Birch,3,,
    """
  expect run_tool([("log.csv", log)]) == CommandResult {
    stdout: """
      Vacancy chains from 2026-07-01 to 2026-08-28
      2 moves by 2 families, in 1 chain and 0 swaps, with 54 days lost.
      1 move came after opening day, 2026-08-24.
      1 would have been on time but for offers that took over 5 days to make or answer.
      Waiting lists: 0 requests still open, 0 offers with no request.

      Slow offers that pushed moves past opening day
      ----------------------------------------------
      Chain  Step  Place          Child  Outcome   Days to offer  Days out  Pushed alone  With others
          1     2  Birch grade 3  Cara   declined              0         7             0            1
          1     2  Birch grade 3  Dev    accepted              0         7             0            1

      Where places sat idle, with no offer out
      ----------------------------------------
      Place          Filled  Idle days  Still open  Idle so far  Days on offer  Unwanted
      Ash grade 3         1          1           0            0             39         0
      Birch grade 3       1          0           0            0             14         4

      Chain 1: 2 moves, 2 families helped, 54 days lost
      -------------------------------------------------
      Starts on 2026-07-01 at Ash grade 3: Ada withdrew.
      1. Ash grade 3: 40 days lost (1 idle, 39 on offer)
         2026-07-02  offered to Ben (asked 2026-06-01), accepted after 39 days [slow by 34 days]
         2026-08-10  Ben moves from Birch grade 3
      2. Birch grade 3: 14 days lost (14 on offer), 4 unwanted
         2026-08-14  offered to Cara (asked 2026-08-14), declined after 7 days [slow by 2 days]
         2026-08-21  offered to Dev (asked 2026-08-14), accepted after 7 days [slow by 2 days]
         2026-08-28  Dev takes the place [pushed past opening day]
      Ends here: Dev gave up no other place.

      """,
  }
}

test "an offer with no request isn't slow to be made, and a child must ask again" with scenarios {
  log = """
    date,event,student,school,grade,from_school,places
    2026-07-01,withdrawal,Ada,Ash,3,,
    2026-07-11,offer,Ben,Ash,3,,
    2026-07-12,request,Ben,Ash,3,,
    2026-07-13,refusal,Ben,Ash,3,,
    2026-07-15,request,Cara,Ash,3,,
    2026-07-16,offer,Cara,Ash,3,,
    2026-07-18,request,Cara,Ash,3,,
    2026-07-18,refusal,Cara,Ash,3,,
    2026-07-22,cancellation,Cara,Ash,3,,
    2026-07-31,request,Dev,Ash,3,,
    """
  expect run_tool([("log.csv", log)]) == CommandResult {
    stdout: """
      Vacancy chains from 2026-07-01 to 2026-07-31
      0 moves by 0 families, in 1 chain and 0 swaps, with 0 days lost.
      0 moves came after opening day, 2026-08-24.
      Waiting lists: 1 request still open, 1 offer with no request.

      Where places sat idle, with no offer out
      ----------------------------------------
      Place        Filled  Idle days  Still open  Idle so far  Days on offer  Unwanted
      Ash grade 3       0          0           1            5              4        21

      Waiting lists
      -------------
      Place        Waiting  Free  Next  Since
      Ash grade 3        1     1  Dev   2026-07-31

      Chain 1: 0 moves, 0 families helped, 0 days lost
      ------------------------------------------------
      Starts on 2026-07-01 at Ash grade 3: Ada withdrew.
      1. Ash grade 3: open for 30 days (5 idle, 4 on offer, 21 unwanted)
         2026-07-11  offered to Ben (no request), declined after 2 days
         2026-07-16  offered to Cara (asked 2026-07-15), declined after 2 days
      Ends with this place still open.

      """,
  }
}

test "--json has the requests, the unwanted days and the waiting lists" with scenarios {
  requests = """
    date,student,school,grade,rank
    2026-07-04,Cara,Ash,3,
    2026-07-10,Ben,Ash,3,1
    2026-07-11,Dev,Ash,3,2
    """
  log = """
    date,event,student,school,grade,from_school,places
    2026-07-01,withdrawal,Ada,Ash,3,,
    2026-07-12,offer,Ben,Ash,3,,
    2026-07-13,acceptance,Ben,Ash,3,,
    """
  output = [
    `{"first_record":"2026-07-01","as_of":"2026-07-13","opening_day":"2026-08-24","slow_after":5,`,
    `"totals":{"moves":1,"families":1,"days_lost":9,"late_moves":0,"pushed_moves":0},"doubts":[],`,
    `"slow_offers":[],"idle":[{"place":{"school":"Ash","grade":"3"},"filled":1,"still_open":0,`,
    `"idle_days_until_filled":8,"idle_days_still_open":0,"offer_days":1,"unwanted_days":3}],`,
    `"held_twice":[],"promised_twice":[],"swaps":[],"never_offered":[],"opened_nothing":[],`,
    `"chains":[{"opening":{"date":"2026-07-01","place":{"school":"Ash","grade":"3"},`,
    `"cause":"withdrawal","student":"Ada","places":1},"moves":1,"families":1,"days_lost":9,`,
    `"ending":"no_old_place","steps":[{"place":{"school":"Ash","grade":"3"},`,
    `"opened":"2026-07-01","offers":[{"student":"Ben","made":"2026-07-12","since":"2026-07-12",`,
    `"until":"2026-07-13","outcome":"accepted","idle_days_before":2,"days_out":1,"days_over":0,`,
    `"asked":"2026-07-10"}],"move":{"student":"Ben","family":null,"accepted":"2026-07-13",`,
    `"timing":"on_time","to":{"school":"Ash","grade":"3"},"from":null,"still_holds":null,`,
    `"left":null},"idle_days":8,"offer_days":1,"held_twice_days":0,"unwanted_days":3,"closed":null}]}],`,
    `"waiting_lists":[{"place":{"school":"Ash","grade":"3"},"free":0,`,
    `"children":[{"student":"Dev","asked":"2026-07-11","rank":2},{"student":"Cara",`,
    `"asked":"2026-07-04","rank":null}]}],"cuts":[]}`,
    "\n",
  ].join("")
  expect run_tool([("requests.csv", requests), ("log.csv", log)], "--json")
    == CommandResult { stdout: output }
}

test "a cut closes the newest places, and one after --as-of is left out" with scenarios {
  setup = summer_with(["Ash,3,20,17"])
  log = """
    date,event,student,school,grade,from_school,places
    2026-07-01,withdrawal,Ada,Ash,3,,
    2026-07-11,capacity,,Ash,3,,-2
    2026-07-25,capacity,,Ash,3,,-1
    """
  expect run_tool([("log.csv", log)], "--as-of 2026-07-21", setup) == CommandResult {
    stdout: """
      Vacancy chains from 2026-07-01 to 2026-07-21
      0 moves by 0 families, in 0 chains and 0 swaps, with 0 days lost.
      0 moves came after opening day, 2026-08-24.

      Where places sat idle, with no offer out
      ----------------------------------------
      Place        Filled  Idle days  Still open  Idle so far  Days on offer
      Ash grade 3       0         20           2           40              0

      Openings that were never offered
      --------------------------------
      Since       Place        Places  Cause
      2026-07-01  Ash grade 3       2  empty when the records began

      Capacity cuts
      -------------
      Date        Place        Places
      2026-07-11  Ash grade 3       2

      """,
  }
}

test "a chain that reaches a closed place ends there" with scenarios {
  setup = summer_with(["Ash,3,20,20", "Birch,3,20,20"])
  log = """
    date,event,student,school,grade,from_school,places
    2026-07-01,withdrawal,Ada,Ash,3,,
    2026-07-02,offer,Ben,Ash,3,,
    2026-07-03,acceptance,Ben,Ash,3,Birch,
    2026-07-05,offer,Cara,Birch,3,,
    2026-07-08,refusal,Cara,Birch,3,,
    2026-07-15,capacity,,Birch,3,,-1
    """
  expect run_tool([("log.csv", log)], "--as-of 2026-07-31", setup) == CommandResult {
    stdout: """
      Vacancy chains from 2026-07-01 to 2026-07-31
      1 move by 1 family, in 1 chain and 0 swaps, with 2 days lost.
      0 moves came after opening day, 2026-08-24.

      Where places sat idle, with no offer out
      ----------------------------------------
      Place          Filled  Idle days  Still open  Idle so far  Days on offer
      Birch grade 3       0          9           0            0              3
      Ash grade 3         1          1           0            0              1

      Capacity cuts
      -------------
      Date        Place          Places
      2026-07-15  Birch grade 3       1

      Chain 1: 1 move, 1 family helped, 2 days lost
      ---------------------------------------------
      Starts on 2026-07-01 at Ash grade 3: Ada withdrew.
      1. Ash grade 3: 2 days lost (1 idle, 1 on offer)
         2026-07-02  offered to Ben, accepted after 1 day
         2026-07-03  Ben moves from Birch grade 3
      2. Birch grade 3: closed after 12 days (9 idle, 3 on offer)
         2026-07-05  offered to Cara, declined after 3 days
      Ends here: this place was closed on 2026-07-15.

      """,
  }
}

test "a cut comes before its day's offers" with scenarios {
  setup = summer_with(["Ash,3,20,20", "Birch,3,20,20"])
  log = """
    date,event,student,school,grade,from_school,places
    2026-07-01,withdrawal,Ada,Ash,3,,
    2026-07-02,withdrawal,Cy,Birch,3,,
    2026-07-03,offer,Ben,Birch,3,,
    2026-07-04,acceptance,Ben,Birch,3,Ash,
    2026-07-07,offer,Dev,Ash,3,,
    2026-07-07,capacity,,Ash,3,,-1
    2026-07-08,acceptance,Dev,Ash,3,,
    """
  expect run_tool([("log.csv", log)], setup: setup) == CommandResult {
    stdout: """
      Vacancy chains from 2026-07-01 to 2026-07-08
      2 moves by 2 families, in 2 chains and 0 swaps, with 9 days lost.
      0 moves came after opening day, 2026-08-24.

      Where places sat idle, with no offer out
      ----------------------------------------
      Place          Filled  Idle days  Still open  Idle so far  Days on offer
      Ash grade 3         1          9           0            0              1
      Birch grade 3       1          1           0            0              1

      Capacity cuts
      -------------
      Date        Place        Places
      2026-07-07  Ash grade 3       1

      Chain 1: 1 move, 1 family helped, 7 days lost
      ---------------------------------------------
      Starts on 2026-07-01 at Ash grade 3: Ada withdrew.
      1. Ash grade 3: 7 days lost (6 idle, 1 on offer)
         2026-07-07  offered to Dev, accepted after 1 day [slow by 1 day]
         2026-07-08  Dev takes the place
      Ends here: Dev gave up no other place.

      Chain 2: 1 move, 1 family helped, 2 days lost
      ---------------------------------------------
      Starts on 2026-07-02 at Birch grade 3: Cy withdrew.
      1. Birch grade 3: 2 days lost (1 idle, 1 on offer)
         2026-07-03  offered to Ben, accepted after 1 day
         2026-07-04  Ben moves from Ash grade 3
      2. Ash grade 3: closed after 3 days (3 idle)
      Ends here: this place was closed on 2026-07-07.

      """,
  }
}

test "a cut comes after its day's added places, and before its withdrawals" with scenarios {
  setup = summer_with(["Ash,3,20,20"])
  log = """
    date,event,student,school,grade,from_school,places
    2026-07-01,withdrawal,Ada,Ash,3,,
    2026-07-10,withdrawal,Bo,Ash,3,,
    2026-07-10,capacity,,Ash,3,,-1
    2026-07-10,capacity,,Ash,3,,3
    """
  expect run_tool([("log.csv", log)], "--as-of 2026-07-12", setup) == CommandResult {
    stdout: """
      Vacancy chains from 2026-07-01 to 2026-07-12
      0 moves by 0 families, in 0 chains and 0 swaps, with 0 days lost.
      0 moves came after opening day, 2026-08-24.

      Where places sat idle, with no offer out
      ----------------------------------------
      Place        Filled  Idle days  Still open  Idle so far  Days on offer
      Ash grade 3       0          0           4           17              0

      Openings that were never offered
      --------------------------------
      Since       Place        Places  Cause
      2026-07-01  Ash grade 3       1  Ada withdrew
      2026-07-10  Ash grade 3       2  capacity was added
      2026-07-10  Ash grade 3       1  Bo withdrew

      Capacity cuts
      -------------
      Date        Place        Places
      2026-07-10  Ash grade 3       1

      """,
  }
}

test "a closed place isn't free, and is no longer idle or unwanted" with scenarios {
  setup = summer_with(["Ash,3,20,20"])
  log = """
    date,event,student,school,grade,from_school,places
    2026-07-01,capacity,,Ash,3,,2
    2026-07-05,request,Ann,Ash,3,,
    2026-07-11,capacity,,Ash,3,,-2
    """
  expect run_tool([("log.csv", log)], "--as-of 2026-07-20", setup) == CommandResult {
    stdout: """
      Vacancy chains from 2026-07-01 to 2026-07-20
      0 moves by 0 families, in 0 chains and 0 swaps, with 0 days lost.
      0 moves came after opening day, 2026-08-24.
      Waiting lists: 1 request still open, 0 offers with no request.

      Where places sat idle, with no offer out
      ----------------------------------------
      Place        Filled  Idle days  Still open  Idle so far  Days on offer  Unwanted
      Ash grade 3       0          6           0            0              0        14

      Waiting lists
      -------------
      Place        Waiting  Free  Next  Since
      Ash grade 3        1     0  Ann   2026-07-05

      Capacity cuts
      -------------
      Date        Place        Places
      2026-07-11  Ash grade 3       2

      """,
  }
}

test "--json has the closed place and the cuts" with scenarios {
  setup = summer_with(["Ash,3,20,20", "Birch,3,20,20"])
  log = """
    date,event,student,school,grade,from_school,places
    2026-07-01,withdrawal,Ada,Ash,3,,
    2026-07-02,offer,Ben,Ash,3,,
    2026-07-03,acceptance,Ben,Ash,3,Birch,
    2026-07-05,offer,Cara,Birch,3,,
    2026-07-08,refusal,Cara,Birch,3,,
    2026-07-15,capacity,,Birch,3,,-1
    """
  output = [
    `{"first_record":"2026-07-01","as_of":"2026-07-15","opening_day":"2026-08-24","slow_after":5,`,
    `"totals":{"moves":1,"families":1,"days_lost":2,"late_moves":0,"pushed_moves":0},"doubts":[],`,
    `"slow_offers":[],"idle":[{"place":{"school":"Birch","grade":"3"},"filled":0,"still_open":0,`,
    `"idle_days_until_filled":9,"idle_days_still_open":0,"offer_days":3,"unwanted_days":0},`,
    `{"place":{"school":"Ash","grade":"3"},"filled":1,"still_open":0,"idle_days_until_filled":1,`,
    `"idle_days_still_open":0,"offer_days":1,"unwanted_days":0}],"held_twice":[],`,
    `"promised_twice":[],"swaps":[],"never_offered":[],"opened_nothing":[],`,
    `"chains":[{"opening":{"date":"2026-07-01","place":{"school":"Ash","grade":"3"},`,
    `"cause":"withdrawal","student":"Ada","places":1},"moves":1,"families":1,"days_lost":2,`,
    `"ending":"closed","steps":[{"place":{"school":"Ash","grade":"3"},"opened":"2026-07-01",`,
    `"offers":[{"student":"Ben","made":"2026-07-02","since":"2026-07-02","until":"2026-07-03",`,
    `"outcome":"accepted","idle_days_before":1,"days_out":1,"days_over":0,"asked":null}],`,
    `"move":{"student":"Ben","family":null,"accepted":"2026-07-03","timing":"on_time",`,
    `"to":{"school":"Ash","grade":"3"},"from":{"school":"Birch","grade":"3"},"still_holds":null,`,
    `"left":"2026-07-03"},"idle_days":1,"offer_days":1,"held_twice_days":0,"unwanted_days":0,`,
    `"closed":null},{"place":{"school":"Birch","grade":"3"},"opened":"2026-07-03",`,
    `"offers":[{"student":"Cara","made":"2026-07-05","since":"2026-07-05","until":"2026-07-08",`,
    `"outcome":"declined","idle_days_before":2,"days_out":3,"days_over":0,"asked":null}],`,
    `"move":null,"idle_days":9,"offer_days":3,"held_twice_days":0,"unwanted_days":0,`,
    `"closed":"2026-07-15"}]}],"waiting_lists":[],"cuts":[{"date":"2026-07-15",`,
    `"place":{"school":"Birch","grade":"3"},"places":1}]}`,
    "\n",
  ].join("")
  expect run_tool([("log.csv", log)], "--json", setup) == CommandResult { stdout: output }
}

test "two equal cuts both count, and the second is listed" with scenarios {
  setup = summer_with(["Birch,3,20,15", "Ash,3,20,18"])
  log = """
    date,event,student,school,grade,from_school,places
    2026-07-01,capacity,,Birch,3,,-2
    2026-07-01,capacity,,Birch,3,,-2
    2026-07-01,capacity,,Ash,3,,-1
    """
  expect run_tool([("log.csv", log)], "--as-of 2026-07-04", setup) == CommandResult {
    exit_code: 1,
    stdout: """
      Vacancy chains from 2026-07-01 to 2026-07-04
      0 moves by 0 families, in 0 chains and 0 swaps, with 0 days lost.
      0 moves came after opening day, 2026-08-24.

      Records that don't add up
      -------------------------
      Record     Problem
      log.csv:3  another record cuts 2 places from Birch grade 3 that day, and both are counted

      Where places sat idle, with no offer out
      ----------------------------------------
      Place          Filled  Idle days  Still open  Idle so far  Days on offer
      Ash grade 3         0          0           1            3              0
      Birch grade 3       0          0           1            3              0

      Openings that were never offered
      --------------------------------
      Since       Place          Places  Cause
      2026-07-01  Ash grade 3         1  empty when the records began
      2026-07-01  Birch grade 3       1  empty when the records began

      Capacity cuts
      -------------
      Date        Place          Places
      2026-07-01  Ash grade 3         1
      2026-07-01  Birch grade 3       2
      2026-07-01  Birch grade 3       2

      """,
    stderr: "one-seat: the report lists 1 problem with the records\n",
  }
}

test "a cut that takes capacity below zero gives no report" with scenarios {
  setup = summer_with(["Ash,3,2,0"])
  log = """
    date,event,student,school,grade,from_school,places
    2026-07-01,capacity,,Ash,3,,1
    2026-07-02,capacity,,Ash,3,,-4
    """
  expect run_tool([("log.csv", log)], setup: setup) == CommandResult {
    exit_code: 2,
    stderr: "one-seat: log.csv:3: this cut leaves Ash grade 3 with a capacity of -1\n",
  }
}

test "a place that's cut while on offer is never filled, so its child goes over capacity"
    with scenarios {
  log = """
    date,event,student,school,grade,from_school,places
    2026-07-01,withdrawal,Ada,Ash,3,,
    2026-07-02,offer,Ben,Ash,3,,
    2026-07-05,capacity,,Ash,3,,-1
    2026-07-07,acceptance,Ben,Ash,3,,
    """
  expect run_tool([("log.csv", log)]) == CommandResult {
    stdout: """
      Vacancy chains from 2026-07-01 to 2026-07-07
      1 move by 1 family, in 2 chains and 0 swaps, with 5 days lost.
      0 moves came after opening day, 2026-08-24.

      Where places sat idle, with no offer out
      ----------------------------------------
      Place        Filled  Idle days  Still open  Idle so far  Days on offer
      Ash grade 3       0          1           0            0              3

      Capacity cuts
      -------------
      Date        Place        Places
      2026-07-05  Ash grade 3       1

      Chain 1: 1 move, 1 family helped, 5 days lost
      ---------------------------------------------
      Starts on 2026-07-02 at Ash grade 3: no vacancy, so the grade went over capacity.
      1. Ash grade 3: 5 days lost (5 on offer)
         2026-07-02  offered to Ben, accepted after 5 days
         2026-07-07  Ben takes the place
      Ends here: Ben gave up no other place.

      Chain 2: 0 moves, 0 families helped, 0 days lost
      ------------------------------------------------
      Starts on 2026-07-01 at Ash grade 3: Ada withdrew.
      1. Ash grade 3: closed after 4 days (1 idle, 3 on offer)
         2026-07-02  offered to Ben, cut short after 3 days
      Ends here: this place was closed on 2026-07-05.

      """,
  }
}

test "a withdrawal before an offer is renewed doesn't split a chain" with scenarios {
  log = """
    date,event,student,school,grade,from_school,expires,places
    2026-07-01,withdrawal,Ada,Ash,3,,,
    2026-08-10,offer,Ann,Ash,3,,2026-08-20,
    2026-08-19,withdrawal,Ann,Birch,3,,,
    2026-08-20,offer,Ann,Ash,3,,2026-08-25,
    2026-08-21,acceptance,Ann,Ash,3,Birch,,
    2026-08-22,offer,Bob,Birch,3,,,
    2026-08-26,acceptance,Bob,Birch,3,,,
    """
  expect run_tool([("log.csv", log)]) == CommandResult {
    stdout: """
      Vacancy chains from 2026-07-01 to 2026-08-26
      2 moves by 2 families, in 1 chain and 0 swaps, with 56 days lost.
      1 move came after opening day, 2026-08-24.
      1 would have been on time but for offers that took over 5 days to make or answer.

      Slow offers that pushed moves past opening day
      ----------------------------------------------
      Chain  Step  Place        Child  Outcome   Days to offer  Days out  Pushed alone  With others
          1     1  Ash grade 3  Ann    accepted             40         9             1            0

      Where places sat idle, with no offer out
      ----------------------------------------
      Place          Filled  Idle days  Still open  Idle so far  Days on offer
      Ash grade 3         1         40           0            0              9
      Birch grade 3       1          3           0            0              4

      Chain 1: 2 moves, 2 families helped, 56 days lost
      -------------------------------------------------
      Starts on 2026-07-01 at Ash grade 3: Ada withdrew.
      1. Ash grade 3: 49 days lost (40 idle, 9 on offer)
         2026-08-10  offered to Ann, accepted after 9 days [slow by 39 days]
         2026-08-19  Ann moves from Birch grade 3
      2. Birch grade 3: 7 days lost (3 idle, 4 on offer)
         2026-08-22  offered to Bob, accepted after 4 days
         2026-08-26  Bob takes the place [pushed past opening day]
      Ends here: Bob gave up no other place.

      """,
  }
}

test "renewals after a withdrawal aren't shown or counted, with no from_school either"
    with scenarios {
  log = """
    date,event,student,school,grade,from_school,expires,places
    2026-06-01,request,Ann,Ash,3,,,
    2026-06-01,request,Bob,Birch,3,,,
    2026-07-01,withdrawal,Ada,Ash,3,,,
    2026-08-10,offer,Ann,Ash,3,,2026-08-14,
    2026-08-13,withdrawal,Ann,Birch,3,,,
    2026-08-14,expiry,Ann,Ash,3,,,
    2026-08-15,offer,Ann,Ash,3,,2026-08-20,
    2026-08-21,acceptance,Ann,Ash,3,,,
    2026-08-22,offer,Bob,Birch,3,,,
    2026-08-26,acceptance,Bob,Birch,3,,,
    """
  expect run_tool([("log.csv", log)]) == CommandResult {
    stdout: """
      Vacancy chains from 2026-07-01 to 2026-08-26
      2 moves by 2 families, in 1 chain and 0 swaps, with 56 days lost.
      1 move came after opening day, 2026-08-24.
      1 would have been on time but for offers that took over 5 days to make or answer.
      Waiting lists: 0 requests still open, 0 offers with no request.

      Slow offers that pushed moves past opening day
      ----------------------------------------------
      Chain  Step  Place          Child  Outcome   Days to offer  Days out  Pushed alone  With others
          1     1  Ash grade 3    Ann    accepted             40         3             1            0
          1     2  Birch grade 3  Bob    accepted              9         4             1            0

      Where places sat idle, with no offer out
      ----------------------------------------
      Place          Filled  Idle days  Still open  Idle so far  Days on offer  Unwanted
      Ash grade 3         1         40           0            0              3         0
      Birch grade 3       1          9           0            0              4         0

      Chain 1: 2 moves, 2 families helped, 56 days lost
      -------------------------------------------------
      Starts on 2026-07-01 at Ash grade 3: Ada withdrew.
      1. Ash grade 3: 43 days lost (40 idle, 3 on offer)
         2026-08-10  offered to Ann (asked 2026-06-01), accepted after 3 days [slow by 35 days]
         2026-08-13  Ann moves from Birch grade 3
      2. Birch grade 3: 13 days lost (9 idle, 4 on offer)
         2026-08-22  offered to Bob (asked 2026-06-01), accepted after 4 days [slow by 4 days]
         2026-08-26  Bob takes the place [pushed past opening day]
      Ends here: Bob gave up no other place.

      """,
  }
}

test "an old school that no rule joins to the move is listed, and the chains stay apart"
    with scenarios {
  log = """
    date,event,student,school,grade,from_school,expires,places
    2026-07-01,withdrawal,Ada,Ash,3,,,
    2026-08-19,withdrawal,Ann,Birch,3,,,
    2026-08-21,acceptance,Ann,Ash,3,Birch,,
    2026-08-22,offer,Bob,Birch,3,,,
    2026-08-26,acceptance,Bob,Birch,3,,,
    """
  expect run_tool([("log.csv", log)]) == CommandResult {
    exit_code: 1,
    stderr: "one-seat: the report lists 1 problem with the records\n",
    stdout: """
      Vacancy chains from 2026-07-01 to 2026-08-26
      2 moves by 2 families, in 2 chains and 0 swaps, with 58 days lost.
      1 move came after opening day, 2026-08-24.
      0 would have been on time but for offers that took over 5 days to make or answer.

      Records that don't add up
      -------------------------
      Record     Problem
      log.csv:4  Ann had already moved out of Birch grade 3, so from_school is ignored

      Where places sat idle, with no offer out
      ----------------------------------------
      Place          Filled  Idle days  Still open  Idle so far  Days on offer
      Ash grade 3         1         51           0            0              0
      Birch grade 3       1          3           0            0              4

      Chain 1: 1 move, 1 family helped, 51 days lost
      ----------------------------------------------
      Starts on 2026-07-01 at Ash grade 3: Ada withdrew.
      1. Ash grade 3: 51 days lost (51 idle)
         2026-08-21  offered to Ann, accepted the same day [slow by 46 days]
         2026-08-21  Ann takes the place
      Ends here: Ann gave up no other place.

      Chain 2: 1 move, 1 family helped, 7 days lost
      ---------------------------------------------
      Starts on 2026-08-19 at Birch grade 3: Ann withdrew.
      1. Birch grade 3: 7 days lost (3 idle, 4 on offer)
         2026-08-22  offered to Bob, accepted after 4 days
         2026-08-26  Bob takes the place [after opening day]
      Ends here: Bob gave up no other place.

      """,
  }
}

test "an old offer's expiry, filed the next day, doesn't end the new offer" with scenarios {
  log = """
    date,event,student,school,grade,from_school,expires,places
    2026-08-01,request,Cara,Ash,3,,,
    2026-08-10,withdrawal,Ada,Ash,3,,,
    2026-08-11,offer,Ben,Ash,3,,2026-08-14,
    2026-08-15,expiry,Ben,Ash,3,,,
    2026-08-15,offer,Ben,Ash,3,,2026-08-28,
    """
  expect run_tool([("log.csv", log)], "--as-of 2026-08-22") == CommandResult {
    stdout: """
      Vacancy chains from 2026-08-10 to 2026-08-22
      0 moves by 0 families, in 1 chain and 0 swaps, with 0 days lost.
      0 moves came after opening day, 2026-08-24.
      Waiting lists: 1 request still open, 2 offers with no request.

      Where places sat idle, with no offer out
      ----------------------------------------
      Place        Filled  Idle days  Still open  Idle so far  Days on offer  Unwanted
      Ash grade 3       0          0           1            2             10         0

      Waiting lists
      -------------
      Place        Waiting  Free  Next  Since
      Ash grade 3        1     0  Cara  2026-08-01

      Chain 1: 0 moves, 0 families helped, 0 days lost
      ------------------------------------------------
      Starts on 2026-08-10 at Ash grade 3: Ada withdrew.
      1. Ash grade 3: open for 12 days (2 idle, 10 on offer)
         2026-08-11  offered to Ben (no request), expired after 3 days
         2026-08-15  offered to Ben (no request), no answer in 7 days [slow by 2 days]
      Ends with this place still open.

      """,
  }
}

test "a child who's offered a real vacancy the next day isn't in a swap" with scenarios {
  log = """
    date,event,student,school,grade,from_school,expires,places
    2026-07-01,withdrawal,Ada,Birch,3,,,
    2026-08-20,acceptance,Ann,Ash,3,Birch,,
    2026-08-21,offer,Bob,Birch,3,,,
    2026-08-25,acceptance,Bob,Birch,3,Ash,,
    """
  expect run_tool([("log.csv", log)]) == CommandResult {
    stdout: """
      Vacancy chains from 2026-07-01 to 2026-08-25
      2 moves by 2 families, in 2 chains and 0 swaps, with 55 days lost.
      1 move came after opening day, 2026-08-24.
      1 would have been on time but for offers that took over 5 days to make or answer.

      Slow offers that pushed moves past opening day
      ----------------------------------------------
      Chain  Step  Place          Child  Outcome   Days to offer  Days out  Pushed alone  With others
          1     1  Birch grade 3  Bob    accepted             51         4             1            0

      Where places sat idle, with no offer out
      ----------------------------------------
      Place          Filled  Idle days  Still open  Idle so far  Days on offer
      Birch grade 3       1         51           1            5              4

      Places promised twice
      ---------------------
      Offered     Place        To   But                 Outcome
      2026-08-20  Ash grade 3  Ann  the grade was full  accepted

      Left an overfull grade, so no place opened
      ------------------------------------------
      Date        Child  Place
      2026-08-25  Bob    Ash grade 3

      Chain 1: 1 move, 1 family helped, 55 days lost
      ----------------------------------------------
      Starts on 2026-07-01 at Birch grade 3: Ada withdrew.
      1. Birch grade 3: 55 days lost (51 idle, 4 on offer)
         2026-08-21  offered to Bob, accepted after 4 days [slow by 46 days]
         2026-08-25  Bob moves from Ash grade 3 [pushed past opening day]
      Ends here: Bob left an overfull grade, so no place opened.

      Chain 2: 1 move, 1 family helped, 0 days lost
      ---------------------------------------------
      Starts on 2026-08-20 at Ash grade 3: no vacancy, so the grade went over capacity.
      1. Ash grade 3: 0 days lost
         2026-08-20  offered to Ann, accepted the same day
         2026-08-20  Ann moves from Birch grade 3
      2. Birch grade 3: open for 5 days (5 idle)
      Ends with this place still open.

      """,
  }
}

test "saved days don't carry back to when the next grade was overfull" with scenarios {
  setup = summer_with([
    "Ash,3,20,20", "Birch,3,20,21", "Ash,4,20,20", "Birch,4,20,21", "Ash,5,20,20", "Birch,5,20,21",
  ])
  log = """
    date,event,student,school,grade,from_school,expires,places
    2026-07-01,withdrawal,Ada,Ash,3,,,
    2026-09-01,capacity,,Birch,3,,,1
    2026-09-01,offer,Ann,Ash,3,,,
    2026-09-02,acceptance,Ann,Ash,3,Birch,,
    2026-09-03,acceptance,Bob,Birch,3,,,
    2026-07-02,withdrawal,Cy,Ash,4,,,
    2026-08-24,capacity,,Birch,4,,,1
    2026-09-01,offer,Cara,Ash,4,,,
    2026-09-02,acceptance,Cara,Ash,4,Birch,,
    2026-09-03,acceptance,Dev,Birch,4,,,
    2026-07-03,withdrawal,Ed,Ash,5,,,
    2026-08-23,capacity,,Birch,5,,,1
    2026-09-01,offer,Eli,Ash,5,,,
    2026-09-02,acceptance,Eli,Ash,5,Birch,,
    2026-09-03,acceptance,Fay,Birch,5,,,
    """
  expect run_tool([("log.csv", log)], setup: setup) == CommandResult {
    stdout: """
      Vacancy chains from 2026-07-01 to 2026-09-03
      6 moves by 6 families, in 3 chains and 0 swaps, with 189 days lost.
      6 moves came after opening day, 2026-08-24.
      4 would have been on time but for offers that took over 5 days to make or answer.

      Slow offers that pushed moves past opening day
      ----------------------------------------------
      Chain  Step  Place        Child  Outcome   Days to offer  Days out  Pushed alone  With others
          3     1  Ash grade 5  Eli    accepted             60         1             2            0
          1     1  Ash grade 3  Ann    accepted             62         1             1            0
          2     1  Ash grade 4  Cara   accepted             61         1             1            0

      Where places sat idle, with no offer out
      ----------------------------------------
      Place          Filled  Idle days  Still open  Idle so far  Days on offer
      Ash grade 3         1         62           0            0              1
      Ash grade 4         1         61           0            0              1
      Ash grade 5         1         60           0            0              1
      Birch grade 3       1          1           0            0              0
      Birch grade 4       1          1           0            0              0
      Birch grade 5       1          1           0            0              0

      Chain 1: 2 moves, 2 families helped, 64 days lost
      -------------------------------------------------
      Starts on 2026-07-01 at Ash grade 3: Ada withdrew.
      1. Ash grade 3: 63 days lost (62 idle, 1 on offer)
         2026-09-01  offered to Ann, accepted after 1 day [slow by 57 days]
         2026-09-02  Ann moves from Birch grade 3 [pushed past opening day]
      2. Birch grade 3: 1 day lost (1 idle)
         2026-09-03  offered to Bob, accepted the same day
         2026-09-03  Bob takes the place [after opening day]
      Ends here: Bob gave up no other place.

      Chain 2: 2 moves, 2 families helped, 63 days lost
      -------------------------------------------------
      Starts on 2026-07-02 at Ash grade 4: Cy withdrew.
      1. Ash grade 4: 62 days lost (61 idle, 1 on offer)
         2026-09-01  offered to Cara, accepted after 1 day [slow by 56 days]
         2026-09-02  Cara moves from Birch grade 4 [pushed past opening day]
      2. Birch grade 4: 1 day lost (1 idle)
         2026-09-03  offered to Dev, accepted the same day
         2026-09-03  Dev takes the place [after opening day]
      Ends here: Dev gave up no other place.

      Chain 3: 2 moves, 2 families helped, 62 days lost
      -------------------------------------------------
      Starts on 2026-07-03 at Ash grade 5: Ed withdrew.
      1. Ash grade 5: 61 days lost (60 idle, 1 on offer)
         2026-09-01  offered to Eli, accepted after 1 day [slow by 55 days]
         2026-09-02  Eli moves from Birch grade 5 [pushed past opening day]
      2. Birch grade 5: 1 day lost (1 idle)
         2026-09-03  offered to Fay, accepted the same day
         2026-09-03  Fay takes the place [pushed past opening day]
      Ends here: Fay gave up no other place.

      """,
  }
}

test "a transfer that's reversed on its day counts once, though two files have it" with scenarios {
  log = """
    date,event,student,school,grade,from_school,expires,places
    2026-07-08,withdrawal,Ada,Ash,3,,,
    2026-07-10,acceptance,Ann,Ash,3,Birch,,
    2026-07-10,acceptance,Ann,Birch,3,Ash,,
    """
  more = """
    date,event,student,school,grade,from_school,expires,places
    2026-07-10,acceptance,Ann,Ash,3,Birch,,
    2026-07-10,acceptance,Ann,Birch,3,Ash,,
    """
  expect run_tool([("log.csv", log), ("more.csv", more)]) == CommandResult {
    exit_code: 1,
    stderr: "one-seat: the report lists 2 problems with the records\n",
    stdout: """
      Vacancy chains from 2026-07-08 to 2026-07-10
      2 moves by 1 family, in 1 chain and 0 swaps, with 2 days lost.
      0 moves came after opening day, 2026-08-24.

      Records that don't add up
      -------------------------
      Record      Problem
      more.csv:2  Ann already has a place at Ash grade 3, so this record is ignored
      more.csv:3  Ann already has a place at Birch grade 3, so this record is ignored

      Where places sat idle, with no offer out
      ----------------------------------------
      Place          Filled  Idle days  Still open  Idle so far  Days on offer
      Ash grade 3         1          2           1            0              0
      Birch grade 3       1          0           0            0              0

      Chain 1: 2 moves, 1 family helped, 2 days lost
      ----------------------------------------------
      Starts on 2026-07-08 at Ash grade 3: Ada withdrew.
      1. Ash grade 3: 2 days lost (2 idle)
         2026-07-10  offered to Ann, accepted the same day
         2026-07-10  Ann moves from Birch grade 3
      2. Birch grade 3: 0 days lost
         2026-07-10  offered to Ann, accepted the same day
         2026-07-10  Ann moves from Ash grade 3
      3. Ash grade 3: open for 0 days
      Ends with this place still open.

      """,
  }
}

test "a chain stays stuck when its mover moves on, and still hasn't withdrawn" with scenarios {
  log = """
    date,event,student,school,grade,from_school,expires,places
    2026-07-01,withdrawal,Ada,Ash,3,,,
    2026-07-01,withdrawal,Cy,Cedar,3,,,
    2026-07-03,acceptance,Ben,Ash,3,Birch,,
    2026-07-12,acceptance,Ben,Cedar,3,,,
    2026-07-12,withdrawal,Ben,Ash,3,,,
    """
  expect run_tool([("log.csv", log)], "--wait-for-withdrawal --as-of 2026-09-01") == CommandResult {
    stdout: """
      Vacancy chains from 2026-07-01 to 2026-09-01
      2 moves by 1 family, in 2 chains and 0 swaps, with 73 days lost.
      0 moves came after opening day, 2026-08-24.

      Where places sat idle, with no offer out
      ----------------------------------------
      Place          Filled  Idle days  Still open  Idle so far  Days on offer
      Ash grade 3         1          2           1           51              0
      Cedar grade 3       1         11           0            0              0

      Children holding two places
      ---------------------------
      Child  Kept           Took           Since       Until       Days
      Ben    Birch grade 3  Ash grade 3    2026-07-03  2026-07-12     9
      Ben    Birch grade 3  Cedar grade 3  2026-07-12  still held    51

      Chain 1: 1 move, 1 family helped, 62 days lost
      ----------------------------------------------
      Starts on 2026-07-01 at Ash grade 3: Ada withdrew.
      1. Ash grade 3: 62 days lost (2 idle, 60 held twice)
         2026-07-03  offered to Ben, accepted the same day
         2026-07-03  Ben takes the place
      Stuck here: Ben still holds a place at Birch grade 3.

      Chain 2: 1 move, 1 family helped, 11 days lost
      ----------------------------------------------
      Starts on 2026-07-01 at Cedar grade 3: Cy withdrew.
      1. Cedar grade 3: 11 days lost (11 idle)
         2026-07-12  offered to Ben, accepted the same day [slow by 6 days]
         2026-07-12  Ben moves from Ash grade 3
      2. Ash grade 3: open for 51 days (51 idle)
      Ends with this place still open.

      """,
  }
}

test "two siblings' slow offers share the blame, in a chain that changes grade" with scenarios {
  setup = summer_with(["Ash,3,20,20", "Birch,3,20,20", "Cedar,3,20,20", "Birch,2,20,20"])
  capacity = """
    date,school,grade,places
    2026-08-13,Ash,3,1
    """
  offers = """
    date,student,family,school,grade
    2026-08-17,Ann,Lee,Ash,3
    2026-08-23,Bob,Lee,Birch,2
    """
  acceptances = """
    date,student,school,grade,from_school,from_grade
    2026-08-21,Ann,Ash,3,Birch,2
    2026-08-30,Bob,Birch,2,,
    """
  expect run_tool(
    [("capacity.csv", capacity), ("offers.csv", offers), ("acceptances.csv", acceptances)],
    "--slow-after 2",
    setup,
  )
    == CommandResult {
      stdout: """
        Vacancy chains from 2026-08-13 to 2026-08-30
        2 moves by 1 family, in 1 chain and 0 swaps, with 17 days lost.
        1 move came after opening day, 2026-08-24.
        1 would have been on time but for offers that took over 2 days to make or answer.

        Slow offers that pushed moves past opening day
        ----------------------------------------------
        Chain  Step  Place          Child  Outcome   Days to offer  Days out  Pushed alone  With others
            1     2  Birch grade 2  Bob    accepted              2         7             0            1
            1     1  Ash grade 3    Ann    accepted              4         4             0            1

        Where places sat idle, with no offer out
        ----------------------------------------
        Place          Filled  Idle days  Still open  Idle so far  Days on offer
        Ash grade 3         1          4           0            0              4
        Birch grade 2       1          2           0            0              7

        Chain 1: 2 moves, 1 family helped, 17 days lost
        -----------------------------------------------
        Starts on 2026-08-13 at Ash grade 3: capacity was added.
        1. Ash grade 3: 8 days lost (4 idle, 4 on offer)
           2026-08-17  offered to Ann, accepted after 4 days [slow by 4 days]
           2026-08-21  Ann moves from Birch grade 2
        2. Birch grade 2: 9 days lost (2 idle, 7 on offer)
           2026-08-23  offered to Bob, accepted after 7 days [slow by 5 days]
           2026-08-30  Bob takes the place [pushed past opening day]
        Ends here: Bob gave up no other place.

        """,
    }
}

test "--json has a swap of three, and the places that were held or promised twice" with scenarios {
  setup = summer_with(["Ash,3,20,20", "Birch,3,20,20", "Cedar,3,20,20", "Dale,3,20,21"])
  log = """
    date,event,student,school,grade,from_school
    2026-08-10,offer,Ann,Ash,3,
    2026-08-10,offer,Bob,Birch,3,
    2026-08-10,offer,Cy,Cedar,3,
    2026-08-12,acceptance,Ann,Ash,3,Birch
    2026-08-13,acceptance,Bob,Birch,3,Cedar
    2026-08-17,withdrawal,Bob,Cedar,3,
    2026-08-26,acceptance,Cy,Cedar,3,Ash
    2026-08-14,withdrawal,Dev,Dale,3,
    2026-08-15,offer,Eli,Dale,3,
    2026-08-16,refusal,Eli,Dale,3,
    """
  output = [
    `{"first_record":"2026-08-10","as_of":"2026-08-26","opening_day":"2026-08-24","slow_after":5,`,
    `"totals":{"moves":3,"families":3,"days_lost":0,"late_moves":1,"pushed_moves":1},"doubts":[],`,
    `"slow_offers":[{"chain":null,"swap":1,"step":2,"place":{"school":"Cedar","grade":"3"},`,
    `"offer":{"student":"Cy","made":"2026-08-10","since":"2026-08-10","until":"2026-08-26",`,
    `"outcome":"accepted","idle_days_before":0,"days_out":16,"days_over":11,"asked":null},`,
    `"pushed_alone":1,"pushed_with_others":0}],"idle":[],"held_twice":[{"student":"Bob",`,
    `"kept":{"school":"Cedar","grade":"3"},"taken":{"school":"Birch","grade":"3"},`,
    `"since":"2026-08-13","until":"2026-08-17","days":4}],"promised_twice":[{"date":"2026-08-15",`,
    `"place":{"school":"Dale","grade":"3"},"student":"Eli","rival":null,"outcome":"declined"}],`,
    `"swaps":[{"moves":[{"student":"Ann","family":null,"accepted":"2026-08-12",`,
    `"timing":"on_time","to":{"school":"Ash","grade":"3"},"from":{"school":"Birch","grade":"3"},`,
    `"still_holds":null,"left":"2026-08-12"},{"student":"Cy","family":null,`,
    `"accepted":"2026-08-26","timing":"pushed_late","to":{"school":"Cedar","grade":"3"},`,
    `"from":{"school":"Ash","grade":"3"},"still_holds":null,"left":"2026-08-26"},`,
    `{"student":"Bob","family":null,"accepted":"2026-08-13","timing":"on_time",`,
    `"to":{"school":"Birch","grade":"3"},"from":{"school":"Cedar","grade":"3"},`,
    `"still_holds":null,"left":"2026-08-17"}]}],"never_offered":[],`,
    `"opened_nothing":[{"date":"2026-08-14","student":"Dev","place":{"school":"Dale",`,
    `"grade":"3"}}],"chains":[],"waiting_lists":[],"cuts":[]}`,
    "\n",
  ].join("")
  expect run_tool([("log.csv", log)], "--json", setup) == CommandResult { stdout: output }
}

test "a place that's left by a move over capacity doesn't count against that day's swap"
    with scenarios {
  log = """
    date,event,student,school,grade,from_school
    2026-07-10,acceptance,Ann,Ash,3,Birch
    2026-07-10,acceptance,Cy,Cedar,3,Birch
    2026-07-11,offer,Bob,Birch,3,
    2026-07-13,acceptance,Bob,Birch,3,Ash
    """
  expect run_tool([("log.csv", log)]) == CommandResult {
    stdout: """
      Vacancy chains from 2026-07-10 to 2026-07-13
      3 moves by 3 families, in 1 chain and 1 swap, with 0 days lost.
      0 moves came after opening day, 2026-08-24.

      Where places sat idle, with no offer out
      ----------------------------------------
      Place          Filled  Idle days  Still open  Idle so far  Days on offer
      Birch grade 3       0          0           1            3              0

      Places promised twice
      ---------------------
      Offered     Place          To  But                 Outcome
      2026-07-10  Cedar grade 3  Cy  the grade was full  accepted

      Swaps, which needed no vacancy
      ------------------------------
      Swap  Accepted    Child  From           To
         1  2026-07-10  Ann    Birch grade 3  Ash grade 3
         1  2026-07-13  Bob    Ash grade 3    Birch grade 3

      Chain 1: 1 move, 1 family helped, 0 days lost
      ---------------------------------------------
      Starts on 2026-07-10 at Cedar grade 3: no vacancy, so the grade went over capacity.
      1. Cedar grade 3: 0 days lost
         2026-07-10  offered to Cy, accepted the same day
         2026-07-10  Cy moves from Birch grade 3
      2. Birch grade 3: open for 3 days (3 idle)
      Ends with this place still open.

      """,
  }
}

test "each kind of contradiction is listed with its line" with scenarios {
  log = """
    date,event,student,family,school,grade
    2026-07-01,withdrawal,Ada,,Ash,3
    2026-07-02,withdrawal,Ada,,Ash,3
    2026-07-03,offer,Ben,Lee,Ash,3
    2026-07-04,offer,Ben,,Ash,3
    2026-07-05,refusal,Cara,,Birch,3
    2026-07-06,acceptance,Ben,Roy,Ash,3
    2026-07-08,offer,Ben,,Ash,3
    """
  expect run_tool([("log.csv", log)]) == CommandResult {
    exit_code: 1,
    stderr: "one-seat: the report lists 5 problems with the records\n",
    stdout: """
      Vacancy chains from 2026-07-01 to 2026-07-08
      1 move by 1 family, in 1 chain and 0 swaps, with 5 days lost.
      0 moves came after opening day, 2026-08-24.

      Records that don't add up
      -------------------------
      Record     Problem
      log.csv:3  Ada has already withdrawn from Ash grade 3, so this record is ignored
      log.csv:5  Ben already has an offer from Ash grade 3, so this record is ignored
      log.csv:6  Cara has no open offer from Birch grade 3, so this record is ignored
      log.csv:7  Ben is in family Lee, so Roy is ignored
      log.csv:8  Ben is offered Ash grade 3, but other records show a place there, and all are counted

      Where places sat idle, with no offer out
      ----------------------------------------
      Place        Filled  Idle days  Still open  Idle so far  Days on offer
      Ash grade 3       1          2           0            0              3

      Places promised twice
      ---------------------
      Offered     Place        To   But                 Outcome
      2026-07-08  Ash grade 3  Ben  the grade was full  unanswered

      Chain 1: 1 move, 1 family helped, 5 days lost
      ---------------------------------------------
      Starts on 2026-07-01 at Ash grade 3: Ada withdrew.
      1. Ash grade 3: 5 days lost (2 idle, 3 on offer)
         2026-07-03  offered to Ben, accepted after 3 days
         2026-07-06  Ben takes the place
      Ends here: Ben gave up no other place.

      """,
  }
}

test "a from_school that's ignored doesn't keep the real withdrawal from the move" with scenarios {
  log = """
    date,event,student,school,grade,from_school
    2026-07-01,withdrawal,Cy,Cedar,3,
    2026-07-01,withdrawal,Ada,Ash,3,
    2026-07-03,acceptance,Ann,Ash,3,Birch
    2026-07-03,withdrawal,Ann,Birch,3,
    2026-07-05,offer,Ann,Cedar,3,
    2026-07-07,withdrawal,Ann,Ash,3,
    2026-07-08,acceptance,Ann,Cedar,3,Birch
    2026-07-10,acceptance,Dev,Ash,3,
    """
  expect run_tool([("log.csv", log)]) == CommandResult {
    exit_code: 1,
    stderr: "one-seat: the report lists 1 problem with the records\n",
    stdout: """
      Vacancy chains from 2026-07-01 to 2026-07-10
      3 moves by 2 families, in 2 chains and 0 swaps, with 11 days lost.
      0 moves came after opening day, 2026-08-24.

      Records that don't add up
      -------------------------
      Record     Problem
      log.csv:8  Ann had already moved out of Birch grade 3, so from_school is ignored

      Where places sat idle, with no offer out
      ----------------------------------------
      Place          Filled  Idle days  Still open  Idle so far  Days on offer
      Birch grade 3       0          0           1            7              0
      Ash grade 3         2          5           0            0              0
      Cedar grade 3       1          4           0            0              2

      Chain 1: 2 moves, 2 families helped, 9 days lost
      ------------------------------------------------
      Starts on 2026-07-01 at Cedar grade 3: Cy withdrew.
      1. Cedar grade 3: 6 days lost (4 idle, 2 on offer)
         2026-07-05  offered to Ann, accepted after 2 days
         2026-07-07  Ann moves from Ash grade 3
      2. Ash grade 3: 3 days lost (3 idle)
         2026-07-10  offered to Dev, accepted the same day
         2026-07-10  Dev takes the place
      Ends here: Dev gave up no other place.

      Chain 2: 1 move, 1 family helped, 2 days lost
      ---------------------------------------------
      Starts on 2026-07-01 at Ash grade 3: Ada withdrew.
      1. Ash grade 3: 2 days lost (2 idle)
         2026-07-03  offered to Ann, accepted the same day
         2026-07-03  Ann moves from Birch grade 3
      2. Birch grade 3: open for 7 days (7 idle)
      Ends with this place still open.

      """,
  }
}

test "a move that's given up frees nothing, though it named the old school" with scenarios {
  log = """
    date,event,student,school,grade,from_school
    2026-07-01,withdrawal,Ada,Ash,3,
    2026-07-03,acceptance,Ann,Ash,3,Birch
    2026-07-10,withdrawal,Ann,Ash,3,
    2026-07-20,withdrawal,Ann,Birch,3,
    """
  expect run_tool([("log.csv", log)]) == CommandResult {
    stdout: """
      Vacancy chains from 2026-07-01 to 2026-07-20
      1 move by 1 family, in 1 chain and 0 swaps, with 2 days lost.
      0 moves came after opening day, 2026-08-24.

      Where places sat idle, with no offer out
      ----------------------------------------
      Place          Filled  Idle days  Still open  Idle so far  Days on offer
      Ash grade 3         1          2           1           10              0
      Birch grade 3       0          0           1            0              0

      Children holding two places
      ---------------------------
      Child  Kept           Took         Since       Until       Days
      Ann    Birch grade 3  Ash grade 3  2026-07-03  2026-07-10     7

      Openings that were never offered
      --------------------------------
      Since       Place          Places  Cause
      2026-07-10  Ash grade 3         1  Ann withdrew
      2026-07-20  Birch grade 3       1  Ann withdrew

      Chain 1: 1 move, 1 family helped, 2 days lost
      ---------------------------------------------
      Starts on 2026-07-01 at Ash grade 3: Ada withdrew.
      1. Ash grade 3: 2 days lost (2 idle)
         2026-07-03  offered to Ann, accepted the same day
         2026-07-03  Ann takes the place
      Ends here: Ann gave up no other place.

      """,
  }
}

test "a repeated withdrawal opens no second place when its child goes and comes back"
    with scenarios {
  log = """
    date,event,student,school,grade,from_school
    2026-07-01,withdrawal,Ada,Birch,3,
    2026-07-02,acceptance,Ann,Birch,3,
    2026-07-03,withdrawal,Abe,Ash,3,
    2026-07-06,withdrawal,Ann,Birch,3,
    2026-07-06,acceptance,Ann,Birch,3,Ash
    2026-07-06,acceptance,Ann,Ash,3,Birch
    2026-07-06,withdrawal,Ann,Birch,3,
    """
  expect run_tool([("log.csv", log)]) == CommandResult {
    exit_code: 1,
    stderr: "one-seat: the report lists 1 problem with the records\n",
    stdout: """
      Vacancy chains from 2026-07-01 to 2026-07-06
      3 moves by 1 family, in 2 chains and 0 swaps, with 4 days lost.
      0 moves came after opening day, 2026-08-24.

      Records that don't add up
      -------------------------
      Record     Problem
      log.csv:8  Ann has already withdrawn from Birch grade 3, so this record is ignored

      Where places sat idle, with no offer out
      ----------------------------------------
      Place          Filled  Idle days  Still open  Idle so far  Days on offer
      Ash grade 3         1          3           1            0              0
      Birch grade 3       2          1           0            0              0

      Chain 1: 2 moves, 1 family helped, 3 days lost
      ----------------------------------------------
      Starts on 2026-07-03 at Ash grade 3: Abe withdrew.
      1. Ash grade 3: 3 days lost (3 idle)
         2026-07-06  offered to Ann, accepted the same day
         2026-07-06  Ann moves from Birch grade 3
      2. Birch grade 3: 0 days lost
         2026-07-06  offered to Ann, accepted the same day
         2026-07-06  Ann moves from Ash grade 3
      3. Ash grade 3: open for 0 days
      Ends with this place still open.

      Chain 2: 1 move, 1 family helped, 1 day lost
      --------------------------------------------
      Starts on 2026-07-01 at Birch grade 3: Ada withdrew.
      1. Birch grade 3: 1 day lost (1 idle)
         2026-07-02  offered to Ann, accepted the same day
         2026-07-02  Ann takes the place
      Ends here: Ann gave up no other place.

      """,
  }
}

test "leaving a grade that has nobody enrolled gives no report" with scenarios {
  setup = summer_with(["Ash,3,20,20", "Birch,3,20,20", "Cedar,3,20,20", "Dale,3,20,1"])
  log = """
    date,event,student,school,grade,from_school
    2026-07-01,withdrawal,Ada,Dale,3,
    2026-07-02,acceptance,Ann,Ash,3,Dale
    """
  expect run_tool([("log.csv", log)], setup: setup) == CommandResult {
    exit_code: 2,
    stderr: "one-seat: log.csv:3: Ann leaves Dale grade 3, which has nobody enrolled\n",
  }
}
