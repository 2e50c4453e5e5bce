fn complaint(text: Str) -> Text {
  _ = District.read("seats.csv", text) catch e { return "{e.source}: {e.message}" }
  "accepted"
}

test "a spreadsheet's export is read, and names match in any case" {
  text = "\u{feff}School; Grade;Capacity;Enrolled;Notes;;\r\nOak ;K;20;21;\r\n;;;;\r\nÉcole;1;9;0;new\r\n"
  district = District.read("seats.csv", text)
  expect district.grades.map(grade => (grade.name(), grade.capacity, grade.enrolled))
    == [("Oak grade K", 20, 21), ("École grade 1", 9, 0)]
  expect district.find("OAK", "k") == 0 and district.find("école", "1") == 1
  expect district.find("Oak", "1") is none
}

test "a mistake is reported with its line" {
  header = "school,grade,capacity,enrolled\n"
  expect complaint("") == "seats.csv:1: the file is empty"
  expect complaint("school,School\n") == "seats.csv:1: two columns are named school"
  expect complaint("{header}Oak,1,1,1,200\n")
    == "seats.csv:2: this row has more cells than there are columns"
  expect complaint("school,grade,capacity\n") == "seats.csv:1: there's no column named enrolled"
  expect complaint("{header}Oak,,1,1\n") == "seats.csv:2: this row has no grade"
  expect complaint("{header}Oak,1,-1,1\n")
    == `seats.csv:2: capacity is "-1", not a count such as 25`
  expect complaint("{header}Oak,1,1,4294967296\n") == "seats.csv:2: enrolled is too large"
  expect complaint("{header}\"Oak,1,1,1\n") == "seats.csv:2: a quote isn't closed"
  expect complaint("{header}Oak,1,1,1\noak,1,2,2\n")
    == "seats.csv:3: oak grade 1 is already on line 2"
}
