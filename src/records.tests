import ./helpers { june, records_of, seats, small_district, to_csv }

fn complaint(file: Str, text: Str) -> Text {
  var all = Records {}
  all.add_file(file, text, small_district()) catch e { return "{e.source}: {e.message}" }
  "accepted"
}

test "one file can hold every kind of record" {
  all = records_of([
    "2 offer ann Ash 9",
    "3 Declined ann Ash",
    "4 expired bo Ash",
    "5 accept cy Ash Birch",
    "6 withdraw cy Birch",
    "1 capacity 3 Cedar",
  ])
  expect all.of_children.map(record => record.event)
    == [Event.offer(june(9)), :refusal, :expiry, :acceptance(1), :withdrawal]
  source = Source { file: "log.csv", line: 7 }
  expect all.capacity_changes == [CapacityChange { date: june(1), grade: 2, places: 3, source }]
  expect all.period() == (june(1), june(6))
}

test "a file with no event column is named for its records" {
  var all = Records {}
  text = "date,student,school,grade\n2026-06-01,ann,Ash,1\n"
  all.add_file("v1.2/Withdrawals.june.csv", text, small_district())
  expect all.of_children.map(record => record.event) == [Event.withdrawal]
  expect complaint("log.csv", text).starts_with("log.csv:1: there's no column named event")
}

test "records after a date can be left out" {
  var all = records_of(["2 offer ann Ash", "3 accept ann Ash", "3 capacity 1 Ash"])
  all.forget_after(june(2))
  expect all.period() == (june(2), june(2))
  all.forget_after(june(1))
  expect all.period() is none
}

test "requests and cancellations are read, by an event column or by a file's name" {
  var all = records_of(["1 request ann Ash #0", "2 Requests bo Ash", "3 cancellation ann Ash #x"])
  text = "date,student,school,grade,Rank\n2026-06-01,ann,Ash,1,7\n"
  for name in ["requests.csv", "cancellations.csv"] { all.add_file(name, text, small_district()) }
  expect all.of_children.map(record => record.event)
    == [Event.request(0), :request(none), :cancellation, :request(7), :cancellation]
}

test "a rank has to be a count" {
  rank = each("first", "-1", "+1", "1.5")
  expect complaint("log.csv", to_csv(["1 request ann Ash #{rank}"]))
    == "log.csv:2: rank is \"{rank}\", not a count such as 25"
}

test "places can be negative" {
  (cell, places) = each(("-2", -2), ("-0", 0), ("-4294967295", -4_294_967_295))
  expect records_of(["1 capacity {cell} Ash"]).capacity_changes.map(it => it.places) == [places]
  expect complaint("log.csv", to_csv(["1 capacity -4294967296 Ash"]))
    == "log.csv:2: places is too large"
}

test "places have no other sign" {
  cell = each("-", "--2", "+2", "-+2", "2-", "-1.5")
  expect complaint("log.csv", to_csv(["1 capacity {cell} Ash"]))
    == "log.csv:2: places is \"{cell}\", not a count such as 25"
}

test "a request or a cancellation needs a student" {
  file = each("requests.csv", "cancellations.csv")
  expect complaint(file, "date,school,grade\n2026-06-01,Ash,1\n")
    == "{file}:2: this row has no student"
}

test "a request or a cancellation can set the last date, but the first only by itself" {
  kind = each("request", "cancellation")
  (early, late) = ("2 {kind} ann Ash", "9 {kind} bo Ash")
  other = each("5 offer cy Ash", "5 capacity 1 Ash")
  expect records_of([early, late]).period() == (june(2), june(9))
  expect records_of([early, other, late]).period() == (june(5), june(9))
  expect records_of([early, other]).period() == (june(5), june(5))
}

test "a row that can't be understood is refused" {
  (row, message) = each(
    ("6/1/2026,offer,ann,Ash,1", `date is "6/1/2026", not a date such as 2026-08-31`),
    ("2026-02-30,offer,ann,Ash,1", `date is "2026-02-30", not a date such as 2026-08-31`),
    ("2026-06-01,,ann,Ash,1", "this row has no event"),
    (
      "2026-06-01,move,ann,Ash,1",
      `event is "move", not request, cancellation, offer, refusal, expiry, acceptance, withdrawal or capacity`,
    ),
    ("2026-06-01,offer,,Ash,1", "this row has no student"),
    ("2026-06-01,offer,ann,Ash,2", "Ash grade 2 isn't in the seats file"),
    ("2026-06-02,offer,ann,Ash,1,2026-06-01", "this offer expires before it's made"),
    ("2026-06-01,accept,ann,Ash,1,,Elm", "Elm grade 1 isn't in the seats file"),
    ("2026-06-01,accept,ann,Ash,1,,Ash,K", "Ash grade K isn't in the seats file"),
    ("2026-06-01,accept,ann,Ash,1,,ash", "this move ends where it starts"),
    ("2026-06-01,capacity,,Ash,1", "this row has no places"),
  )
  header = "date,event,student,school,grade,expires,from_school,from_grade"
  expect complaint("log.csv", "{header}\n{row}\n") == "log.csv:2: {message}"
}

test "two columns can have one name if it isn't one that's read" {
  row = "2026-06-01,ann,Ash,1,a,b\n"
  expect complaint("offers.csv", "date,student,school,grade,Name,name\n{row}") == "accepted"
  expect complaint("offers.csv", "date,student,school,grade,family,Family\n{row}")
    == "offers.csv:1: two columns are named family"
}

type Other = name | notes | phone

test "other columns change nothing, wherever they are" (others: List<(u8, Other)>) {
  plain = to_csv(["1 offer ann@Sato Ash 9", "2 accept ann Ash Twin/2", "3 capacity 2 Birch"])
  var rows = plain.lines().map(line => line.split(',').list())
  for (position, other) in others {
    for edit row in rows { row.insert(Int(position) % (row.size + 1), other.name) }
  }

  var expected = Records {}, found = Records {}
  expected.add_file("log.csv", plain, small_district())
  found.add_file("log.csv", rows.map(row => row.join(",")).join("\n"), small_district())
  expect found == expected
}

table Mark    | text: Str {
  space       | " "
  hard_space  | "\u{a0}"
  hyphen      | "-"
  hard_hyphen | "\u{2011}"
  underscore  | "_"
}

// How one letter of a heading is written.
data Letter { is_capital: Bool, before: Mark? }

// Drops the underscores, and then writes each letter in the next of these ways.
fn respell(heading: Str, ways: [Letter]) -> Text {
  var spelled = ""
  for at, letter in heading.replace("_", "").char_list() {
    Letter { is_capital, before } = ways[at % ways.size]
    spelled.add(before?.text else "")
    spelled.add(if is_capital { "{letter}".upper_ascii() } else { "{letter}" })
  }

  spelled
}

fn respell_headings(file: Str, ways: [Letter]) -> Text {
  (headings, rows) = file.cut('\n')
  "{headings.split(',').map(heading => respell(heading, ways)).join(",")}\n{rows else ""}"
}

test "every heading matches whatever its case, spaces, hyphens and underscores" (
  ways: [Letter; 5],
) {
  district = District.read("seats.csv", respell_headings(seats, ways))
  expect district.grades == small_district().grades

  lines: List<Text> = ["1 offer ann@Sato Ash 9", "2 accept ann Ash Twin/2", "3 capacity 2 Birch"]
  var found = Records {}
  found.add_file("log.csv", respell_headings(to_csv(lines), ways), district)
  expect found == records_of(lines)
}

test "two spellings of a column that's read are refused" (ways: [Letter; 5]) {
  column = each("date", "from_school", "from_grade")
  text = to_csv(["2 accept ann Ash Twin/2"]).replace("expires", respell(column, ways))
  expect complaint("log.csv", text) == "log.csv:1: two columns are named {column}"
}
