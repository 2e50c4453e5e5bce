// Adds up, for each school and grade, the days that its places stood empty.
import time { Date }
import ./chains { Chain, Opening, Place, Step }

// Two places that wait for a day count as two days.
pub data IdleGrade {
  place: Place,
  filled: Int = 0,
  still_open: Int = 0,
  idle_days_until_filled: Int = 0,  // or until closed
  idle_days_still_open: Int = 0,
  offer_days: Int = 0,
  unwanted_days: Int = 0,
}

pub data NeverOffered { opening: Opening, unwanted_days: Int, closed: Date? = none }

pub data TooManyDays {}

// The grades with the most idle days come first.
pub fn by_grade(all: [Chain], never_offered: [NeverOffered], as_of: Date) -> List<IdleGrade> {
  var grades = Map<Place, IdleGrade>()
  for chain in all {
    // A place that was made by going over capacity never stood empty.
    first = if chain.opening.cause == :over_capacity { 1 } else { 0 }
    for step in chain.steps[first..] {
      grades.get_or_insert(step.place, IdleGrade { place: step.place }).add_step(step)
    }
  }

  for NeverOffered { opening, unwanted_days, closed } in never_offered {
    edit grade = grades.get_or_insert(opening.place, IdleGrade { place: opening.place })
    days = opening.places * time.days_between(opening.date, closed else as_of) - unwanted_days
    if closed is none { grade.still_open += opening.places }
    edit idle_days = if closed is none {
      grade.idle_days_still_open
    } else {
      grade.idle_days_until_filled
    }

    idle_days = idle_days.checked_add(days) else fail TooManyDays {}
    grade.unwanted_days = grade.unwanted_days.checked_add(unwanted_days) else fail TooManyDays {}
  }

  grades.values().sorted_by(
    grade => (
      -(i128(grade.idle_days_until_filled) + i128(grade.idle_days_still_open)),
      grade.place.school[..],
      grade.place.grade[..],
    )
  )
}

fn IdleGrade.add_step(edit self, step: Step) {
  @offer_days += step.offer_days
  @unwanted_days += step.unwanted_days
  if step.move is not none { @filled += 1 }
  if step.move is none and step.closed is none {
    @still_open += 1
    @idle_days_still_open += step.idle_days
  } else {
    @idle_days_until_filled += step.idle_days
  }
}
