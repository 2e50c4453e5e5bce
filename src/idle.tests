import ./helpers { place, report_of }

test "idle days are added up by grade, worst first" {
  found = report_of([
    "1 capacity 3 Ash",
    "3 offer ann Ash",
    "7 accept ann Ash",
    "20 offer bo Ash 25",
    "28 accept cy Birch Cedar",
  ])
  expect found.idle == [
    IdleGrade { place: place("Spare"), still_open: 2, idle_days_still_open: 2 * 29 },
    IdleGrade {
      place: place("Ash"),
      filled: 1,
      still_open: 2,
      idle_days_until_filled: 2,
      idle_days_still_open: 24 + 29,
      offer_days: 4 + 5,
    },
    IdleGrade { place: place("Cedar"), still_open: 1, idle_days_still_open: 2 },
  ]
}

test "a school's grades are added up separately" {
  found = report_of(["1 withdraw zed Twin", "11 withdraw yan Twin/2", "14 accept ann Twin/2"])
  expect found.idle.filter(grade => grade.place.school == "Twin") == [
    IdleGrade { place: place("Twin"), still_open: 1, idle_days_still_open: 29 },
    IdleGrade { place: place("Twin/2"), filled: 1, idle_days_until_filled: 3 },
  ]
}

test "a total that's too large to count is refused" {
  date = Date.of(0, 1, 1) else panic("that's a date")
  opening = Opening {
    date,
    place: place("Ash"),
    cause: :added_capacity,
    student: none,
    places: 4_000_000_000,
  }

  as_of = Date.of(9999, 12, 31) else panic("that's a date")
  unwanted_days = each(0, opening.places * time.days_between(date, as_of))
  closed = each(none, some(as_of))
  expect by_grade(
    [],
    List.filled(1000, NeverOffered { opening, unwanted_days, closed }),
    as_of,
  ) fails TooManyDays {}
}

test "a closed place is neither filled nor open, and its days stop at the cut" {
  found = report_of(["1 capacity 3 Ash", "3 offer ann Ash 7", "11 capacity -3 Ash"])
  expect found.idle.filter(grade => grade.place.school == "Ash")
    == [IdleGrade { place: place("Ash"), idle_days_until_filled: 3 * 10 - 4, offer_days: 4 }]
  expect found.never_offered.map(it => it.place) == [place("Spare")]
}
