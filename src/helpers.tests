// Short ways to write a district and its records.
import time { Date }
import ./district { District }
import ./records { Records }
import ./report { Report, Settings }

pub fn june(day: Int) -> Date { Date.of(2026, 6, day) else panic("June has no such day") }

// Ash, Birch, Cedar and Dale are full, Over has two children too many, and Spare has two places.
pub const seats = """
  school,grade,capacity,enrolled
  Ash,1,20,20
  Birch,1,20,20
  Cedar,1,20,20
  Dale,1,20,20
  Over,1,20,22
  Spare,1,20,18
  """

pub fn small_district() -> District { District.read("seats.csv", seats) }

// Turns lines such as "3 accept ann Ash Birch" into CSV. The number is a day in June. The fifth
// word is an acceptance's old school or the day that an offer expires. "3 capacity 2 Ash" adds
// places.
pub fn to_csv(lines: [Str]) -> Text {
  var text = "date,event,student,places,school,grade,from_school,expires\n"
  for line in lines {
    words = line.words().list()
    extra = words.get(4) else ""
    who = if words[1] == "capacity" { ",{words[2]}" } else { "{words[2]}," }
    last_cells = if extra.to_int() is some(day) { ",{june(day)}" } else { "{extra}," }
    date = june(words[0].to_int() else panic("a line starts with its day"))
    text.add("{date},{words[1]},{who},{words[3]},1,{last_cells}\n")
  }

  text
}

pub fn records_of(lines: [Str]) -> Records {
  var all = Records {}
  all.add_file("log.csv", to_csv(lines), small_district())
  all
}

// The report as it stands on June 30.
pub fn report_of(
  lines: [Str],
  settings: Settings = Settings { opening_day: june(20), as_of: june(30) },
) -> Report {
  report.build(small_district(), records_of(lines), settings)
}
