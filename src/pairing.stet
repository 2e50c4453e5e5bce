// Tells idle places from unwanted ones. Each evening, a grade's places with no offer out are paired
// with its waiting children, and those that are left over are unwanted until the next.
import time { Date, DayNumber }
import ./district { GradeId }
import ./history { Offer }
import ./stock { Vacancy }
import ./waiting { Wait }

type Places = Int where it > 0

// A time for which a vacancy had no offer out.
data Gap {
  vacancy: Size,
  places: Places,
  until: DayNumber,
  hold: Size?,  // the position of the offer that ends it
  child: Str?,  // whose offer that is
}

// Returns how many of each gap's places are paired. They're in the order that offers would take
// them.
fn pair(free: [Gap], waiting: Set<Str>) -> List<Int> {
  claim result.size == free.size and every at, gap in free { 0 <= result[at] <= gap.places }

  // There are never more idle places than children waiting, and none is unwanted while a child is
  // left over.
  claim result.sum() <= waiting.size
  claim result.sum() == waiting.size or every at, gap in free { result[at] == gap.places }

  var paired = List.filled(free.size, 0), left = Int(waiting.size), served = Set<Str>()
  for at, gap in free {
    invariant paired.size == free.size and left >= 0 and paired.sum() + left == waiting.size
    invariant every i, count in paired { 0 <= count <= 1 and (i < at or count == 0) }

    if left > 0 and gap.child is some(child) and waiting.has(child) and served.add(child) {
      paired[at] = 1
      left -= 1
    }
  }

  for at, gap in free {
    invariant paired.size == free.size and left >= 0 and paired.sum() + left == waiting.size
    invariant left == 0 or every i in 0..at { paired[i] == free[i].places }

    more = min(gap.places - paired[at], left)
    paired[at] += more
    left -= more
  }

  paired
}

type Change = opens(Gap) | closes | joins(Str) | leaves(Str)

// One grade's changes, in any order of days.
type Diary { changes: List<(DayNumber, Change)> = [] }

fn Diary.add_gap(edit self, since: Date, gap: Gap) {
  from gap

  if since.day_number() == gap.until { return }
  @changes.push((since.day_number(), :opens(gap)))
  @changes.push((gap.until, :closes))
}

// Counts the unwanted days in each vacancy. A grade's vacancies are listed oldest first.
pub fn mark_unwanted(edit vacancies: [Vacancy], offers: [Offer], waits: [Wait], as_of: Date) {
  var diaries = Map<GradeId, Diary>()
  for at, vacancy in vacancies {
    edit diary = diaries.get_or_insert(vacancy.grade, Diary {})
    last = Gap {
      vacancy: at,
      places: vacancy.places,
      until: (vacancy.closed else as_of).day_number(),
      hold: none,
      child: none,
    }

    var free_since = vacancy.opened
    for number, hold in vacancy.holds {
      child = offers[hold.offer].student[..]
      diary.add_gap(free_since, Gap { ..last, until: hold.since.day_number(), hold: number, child })
      free_since = hold.until
    }

    if vacancy.filled_by is none { diary.add_gap(free_since, last) }
  }

  for wait in waits {
    edit diary = diaries.get(wait.grade) else continue
    diary.changes.push((wait.asked.day_number(), :joins(wait.student)))
    if wait.until is some(date) {
      diary.changes.push((date.day_number(), :leaves(wait.student)))
    }
  }

  for _, edit diary in diaries { diary.mark(edit vacancies) }
}

// The pairs stay as they are until something changes, so only those days are visited.
fn Diary.mark(edit self, edit vacancies: [Vacancy]) {
  @changes.sort_by_int(change => change.0)
  days = @changes.chunks_by(change => change.0)

  var free = List<Gap>(), waiting = Set<Str>()
  for at, day in days {
    next = days.get(at + 1) else break
    for (_, change) in day {
      match change {
        :opens(gap) => free.push(gap)
        :closes => {}
        :joins(child) => _ = waiting.add(child)
        :leaves(child) => _ = waiting.swap_remove(child)
      }
    }

    today = day[0].0
    free.retain(gap => today < gap.until)
    free.sort_by_int(gap => gap.vacancy)
    for position, paired in pair(free, waiting) {
      gap = free[position]
      unwanted = (gap.places - paired) * (next[0].0 - today)
      if unwanted == 0 { continue }
      edit vacancy = vacancies[gap.vacancy]
      if gap.hold is some(number) {
        vacancy.holds[number].unwanted_before += unwanted
      } else {
        vacancy.unwanted_after += unwanted
      }
    }
  }
}
