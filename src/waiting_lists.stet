// The waiting lists as they stand on the report's date.
import json { Json }
import time { Date }
import ./chains { Linker, Place }
import ./district { GradeId }
import ./waiting { Wait }

pub data WaitingChild { student: Text, asked: Date, rank: u32? }

pub WaitingChild is Json { writes_null = true }

// `free` counts the places with no offer out. The child who's next comes first.
pub data WaitingList { place: Place, free: Int, children: List<WaitingChild> }

// Each grade that has children waiting. Those that could make the most offers now come first.
pub fn by_grade(waits: [Wait], linker: Linker) -> List<WaitingList> {
  var children = Map<GradeId, List<WaitingChild>>(), free = Map<GradeId, Int>()
  for Wait { student, grade, asked, rank, until } in waits {
    if until is none {
      children.get_or_insert(grade, []).push(WaitingChild { student, asked, rank })
    }
  }

  offers = linker.history.offers
  for vacancy in linker.replay.vacancies {
    is_on_offer = vacancy.holds.last() is some(hold) and offers[hold.offer].outcome == :unanswered
    if vacancy.is_open() and not is_on_offer {
      free.get_or_insert(vacancy.grade, 0) += vacancy.places
    }
  }

  var lists = children.map((grade, here) => WaitingList {
    place: linker.place(grade),
    free: free.get(grade) else 0,
    children: here.sorted_by(it => (it.rank is none, it.rank else 0, it.asked, it.student[..])),
  })

  lists.sort_by(it => (-min(it.free, it.children.size), it.place.school[..], it.place.grade[..]))
  lists
}
