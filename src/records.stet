// The enrollment center's records, one for each row of its files.
import time { Date }
import unicode
import ./district { District, GradeId }
import ./sheet { Sheet, Source }

// Each kind of record, with the words that name it in an event column or as a file's name.
pub table Kind | words: Str {
  refusal      | "refusal refusals refuse refused decline declines declined"
  expiry       | "expiry expiries expire expired"
  offer        | "offer offers offered"
  acceptance   | "acceptance acceptances accept accepted"
  withdrawal   | "withdrawal withdrawals withdraw withdrawn"
  capacity     | "capacity added_capacity"
  request      | "request requests"
  cancellation | "cancellation cancellations"
}

pub type Event =
  | refusal
  | expiry
  | offer(expires: Date?)
  | acceptance(from: GradeId?)
  | withdrawal
  | request(rank: u32?)
  | cancellation

// Something that happened to one child, about a place in one grade.
pub data Record {
  date: Date,
  event: Event,
  student: Text,
  family: Text?,
  grade: GradeId,
  source: Source,
}

pub fn Record.is_about_waiting(self) -> Bool { @event is :request(_) | :cancellation }

pub data CapacityChange { date: Date, grade: GradeId, places: Int, source: Source }

pub fn CapacityChange.is_cut(self) -> Bool { @places < 0 }

// A grade's added places for one day come before its cuts, and the smallest of each come first.
pub fn in_order(changes: [CapacityChange]) -> List<CapacityChange> {
  changes.sorted_by(it => (it.date, it.grade, it.is_cut(), it.places.abs()))
}

pub data Records { of_children: List<Record> = [], capacity_changes: List<CapacityChange> = [] }

fn kind_named(name: Str) -> Kind? {
  word = unicode.name_key(name).replace(" ", "_").replace("-", "_")
  for kind in Kind.all {
    if kind.words.split(' ').has(word) { return kind }
  }

  none
}

// "2026/offers.csv" holds offers.
fn kind_of_file(file: Str) -> Kind? {
  (before_slash, after_slash) = file.cut_last('/')
  kind_named((after_slash else before_slash).cut('.').0)
}

fn read_kind(row: Sheet) -> Kind {
  name = row.required("event")
  kind_named(name) else fail row.error(
    "event is \"{name}\", not request, cancellation, "
      + "offer, refusal, expiry, acceptance, withdrawal or capacity"
  )
}

fn find_grade(row: Sheet, district: District, school: Str, grade: Str) -> GradeId {
  district.find(school, grade) else fail row.error("{school} grade {grade} isn't in the seats file")
}

fn read_deadline(row: Sheet, made: Date) -> Date? {
  _ = try row.optional("expires")
  deadline = row.date("expires")
  if deadline < made { fail row.error("this offer expires before it's made") }
  deadline
}

fn read_old_grade(row: Sheet, district: District, new_grade: GradeId) -> GradeId? {
  school = try row.optional("from_school")
  grade = row.optional("from_grade") else row.required("grade")
  old_grade = find_grade(row, district, school, grade)
  if old_grade == new_grade { fail row.error("this move ends where it starts") }
  old_grade
}

fn read_rank(row: Sheet) -> u32? {
  _ = try row.optional("rank")
  row.count("rank")
}

fn Records.add_row(edit self, row: Sheet, kind: Kind, district: District) {
  date = row.date("date")
  grade = find_grade(row, district, row.required("school"), row.required("grade"))
  event: Event = match kind {
    :refusal => :refusal
    :expiry => :expiry
    :offer => :offer(read_deadline(row, date))
    :acceptance => :acceptance(read_old_grade(row, district, grade))
    :withdrawal => :withdrawal
    :request => :request(read_rank(row))
    :cancellation => :cancellation
    :capacity => {
      places = row.signed_count("places")
      return @capacity_changes.push(CapacityChange { date, grade, places, source: row.source() })
    }
  }

  student = row.required("student")
  family = row.optional("family")
  @of_children.push(Record { date, event, student, family, grade, source: row.source() })
}

// A file has an event column, or else holds one kind of record and is named for it.
pub fn Records.add_file(edit self, file: Str, text: Str, district: District) {
  var rows = Sheet.open(file, text, ["date", "school", "grade"])
  only_kind: Kind? = if rows.has_column("event") {
    none
  } else {
    kind_of_file(file) else fail rows.error(
      "there's no column named event, and the file's name isn't one such as offers.csv"
    )
  }

  while rows.next_row() { @add_row(rows, only_kind else read_kind(rows), district) }
}

// The dates of the first record and the last. Empty places count as open from the first, so a
// request or a cancellation sets that only if there's nothing else.
pub fn Records.period(self) -> (Date, Date)? {
  dates = @of_children.map(record => (record.is_about_waiting(), record.date))
    + @capacity_changes.map(change => (false, change.date))
  ((try dates.min()).1, (try dates.max_by(it => it.1)).1)
}

pub fn Records.has_request(self) -> Bool { @of_children.any(record => record.event is :request(_)) }

pub fn Records.forget_after(edit self, last: Date) {
  @of_children.retain(record => record.date <= last)
  @capacity_changes.retain(change => change.date <= last)
}
