// Input that no report can be made from, or that could do harm.
import tasks
import server/scenarios { CommandResult }
import ../helpers { june, small_district, to_csv }
import ../layout
import ../main { Setup, in_june, run_tool, season, summer_with }
import ../records { Records }
import ../report { Settings }

test "input that can't be used gives no report, and the exit code is 2" with scenarios {
  log = to_csv(["1 offer ann Elm"])
  expect run_tool([("log.csv", log)], setup: in_june) == CommandResult {
    exit_code: 2,
    stderr: "one-seat: log.csv:2: Elm grade 1 isn't in the seats file\n",
  }

  expect run_tool([("log.csv", log)], "nothing.csv", in_june)
    == CommandResult { exit_code: 2, stderr: "one-seat: nothing.csv: no such file or folder\n" }
  expect run_tool([], setup: Setup { ..in_june, opening_day: none }).exit_code == 2
}

test "a rank that isn't a count gives no report" with scenarios {
  requests = "date,student,school,grade,rank\n2026-07-04,Cara,Ash,3,first\n"
  expect run_tool([("requests.csv", requests)]) == CommandResult {
    exit_code: 2,
    stderr: "one-seat: requests.csv:2: rank is \"first\", not a count such as 25\n",
  }
}

test "a cut that takes capacity below zero gives no report" with scenarios {
  setup = summer_with(["Ash,3,2,0"])
  log = """
    date,event,student,school,grade,from_school,places
    2026-07-01,capacity,,Ash,3,,1
    2026-07-02,capacity,,Ash,3,,-4
    """
  expect run_tool([("log.csv", log)], setup: setup) == CommandResult {
    exit_code: 2,
    stderr: "one-seat: log.csv:3: this cut leaves Ash grade 3 with a capacity of -1\n",
  }
}

test "leaving a grade that has nobody enrolled gives no report" with scenarios {
  setup = summer_with(["Ash,3,20,20", "Birch,3,20,20", "Cedar,3,20,20", "Dale,3,20,1"])
  log = """
    date,event,student,school,grade,from_school
    2026-07-01,withdrawal,Ada,Dale,3,
    2026-07-02,acceptance,Ann,Ash,3,Dale
    """
  expect run_tool([("log.csv", log)], setup: setup) == CommandResult {
    exit_code: 2,
    stderr: "one-seat: log.csv:3: Ann leaves Dale grade 3, which has nobody enrolled\n",
  }
}

test "a name can't send commands to the terminal" with scenarios {
  log = to_csv(["1 accept a\u{1b}[2Jb Spare"])
  expect run_tool([("log.csv", log)], setup: in_june).stdout.contains("offered to a\u{fffd}[2Jb,")
}

test "a name on a waiting list can't send commands to the terminal" with scenarios {
  log = to_csv(["1 request a\u{1b}[2Jb Spare"])
  expect run_tool([("log.csv", log)], setup: in_june).stdout
    .contains("Spare grade 1        1     2  a\u{fffd}[2Jb  2026-06-01\n")
}

// Changes one byte of a valid file, or cuts the file there.
test "damaged records never hang or crash the program" (position: u16, new_byte: u8?) {
  var input = copy to_csv(season).bytes
  index = Int(position) % input.size
  if new_byte is some(byte) { input[index] = byte } else { input.truncate(index) }
  _ = tasks.isolated(limits: tasks.Limits { cpu: :total(1s), memory: 1 << 28 }, () => {
    var all = Records {}
    all.add_file("log.csv", input.utf8_lossy(), small_district()) catch _ { return 0 }
    found = report.build(small_district(), all, Settings { opening_day: june(14) }) catch _ {
      return 0
    }

    layout.to_text(found).size
  })
}
