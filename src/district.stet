// The district's schools and grades, as they stood before the first record.
import unicode
import ./sheet { Sheet, Source }

// A position in `District.grades`.
pub type GradeId = Size

// One grade of one school.
pub data Grade { school: Text, grade: Text, capacity: u32, enrolled: u32, source: Source }

pub fn Grade.name(self) -> Text { "{@school} grade {@grade}" }

pub type District { pub readonly grades: List<Grade>, ids: Map<(Text, Text), GradeId> }

fn key(school: Str, grade: Str) -> (Text, Text) {
  (unicode.name_key(school), unicode.name_key(grade))
}

pub fn District.read(file: Str, text: Str) -> District {
  var rows = Sheet.open(file, text, ["school", "grade", "capacity", "enrolled"])
  var grades = List<Grade>()
  while rows.next_row() {
    grades.push(Grade {
      school: rows.required("school"),
      grade: rows.required("grade"),
      capacity: rows.count("capacity"),
      enrolled: rows.count("enrolled"),
      source: rows.source(),
    })
  }

  // Ids break ties later on, so they mustn't depend on the order of the rows.
  grades.sort_by(grade => key(grade.school, grade.grade))

  var ids = Map<(Text, Text), GradeId>()
  for id, grade in grades {
    if ids.get(key(grade.school, grade.grade)) is some(first) {
      message = "{grade.name()} is already on line {grades[first].source.line}"
      fail sheet.BadInput { source: grade.source, message }
    }

    ids[key(grade.school, grade.grade)] = id
  }

  District { grades, ids }
}

pub fn District.find(self, school: Str, grade: Str) -> GradeId? { @ids.get(key(school, grade)) }

pub fn District.name(self, id: GradeId) -> Text { @grades[id].name() }
