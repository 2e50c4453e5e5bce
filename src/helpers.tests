// Short ways to write a district and its records, and to take those through each of the program's
// stages.
import time { Date }
import ./chains { Move, Place }
import ./district { District }
import ./history { History, Release }
import ./ledger { Replay }
import ./records { Records }
import ./report { Report, Settings }

pub fn june(day: Int) -> Date { Date.of(2026, 6, day) else panic("June has no such day") }

// Ash, Birch, Cedar and Dale are full, Over has two children too many, and Spare has two places.
// Twin and Vale have two grades each, which are full, except that Vale's second has one too many.
pub const seats = """
  school,grade,capacity,enrolled
  Ash,1,20,20
  Birch,1,20,20
  Cedar,1,20,20
  Dale,1,20,20
  Over,1,20,22
  Spare,1,20,18
  Twin,1,20,20
  Twin,2,20,20
  Vale,1,20,20
  Vale,2,20,21
  """

pub fn small_district() -> District { District.read("seats.csv", seats) }

// "Twin/2" is Twin's grade 2, and a school by itself stands for its grade 1.
pub fn place(name: Str) -> Place {
  (school, grade) = name.cut('/')
  Place { school, grade: grade else "1" }
}

// The opposite of `place`.
pub fn short_name(at: Place) -> Text {
  if at.grade == "1" { at.school } else { "{at.school}/{at.grade}" }
}

pub fn describe(move: Move) -> Text {
  old_place = if move.from is some(from) and move.left is some(left) {
    "{short_name(from)} {left.day}"
  } else {
    "nothing"
  }

  "{move.student} fills {short_name(move.to)} {move.accepted.day}, frees {old_place}"
}

// Turns lines such as "3 accept ann Ash Twin/2" into CSV. The number is a day in June. The fifth
// word is an acceptance's old place, the day that an offer expires, or a rank such as "#2".
// "3 capacity 2 Ash" adds places, -2 cuts them, and "ann@Sato" is ann of the Sato family.
pub fn to_csv(lines: [Text]) -> Text {
  var text = "date,event,student,family,places,school,grade,from_school,from_grade,expires,rank\n"
  for line in lines {
    words = line.words().list()
    date = june(words[0].to_int() else panic("a line starts with its day"))
    (student, family) = words[2].cut('@')
    who = if words[1] == "capacity" { ",,{words[2]}" } else { "{student},{family else ""}," }
    to = place(words[3])
    text.add("{date},{words[1]},{who},{to.school},{to.grade},{last_cells(words.get(4), to)}\n")
  }

  text
}

fn last_cells(extra: Str?, to: Place) -> Text {
  word = extra else return ",,,"
  if word.strip_prefix("#") is some(rank) { return ",,,{rank}" }
  if word.to_int() is some(day) { return ",,{june(day)}," }
  from = place(word)
  "{from.school},{if from.grade == to.grade { "" } else { from.grade[..] }},,"
}

pub fn records_of(lines: [Text]) -> Records {
  var all = Records {}
  all.add_file("log.csv", to_csv(lines), small_district())
  all
}

pub fn history_of(
  lines: [Text],
  release: Release = :on_acceptance,
  as_of: Date = june(30),
) -> History {
  history.trace(records_of(lines).of_children, small_district(), as_of, release)
}

// Also returns the history, which the replay's ids refer to. Another `district` has to number the
// lines' grades as `small_district` does.
pub fn replay_of(
  lines: [Text],
  release: Release = :on_acceptance,
  as_of: Date = june(30),
  start: Date = june(1),
  district: District = small_district(),
) -> (History, Replay) {
  past = history_of(lines, release, as_of)
  replay = ledger.replay(district, past, records_of(lines).capacity_changes, start)
  (past, replay)
}

// The report as it stands on June 30.
pub fn report_of(
  lines: [Text],
  settings: Settings = Settings { opening_day: june(20), as_of: june(30) },
) -> Report {
  report.build(small_district(), records_of(lines), settings)
}
