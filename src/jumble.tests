// Records that are thrown together, and so often contradict each other.
import random
import ./chains { Place }
import ./helpers { place }

// With so few children, places and days, the records keep running into each other.
pub type Child = ann | bo | cy | di | ed | flo
pub type Family = lind | sato
pub type Day = Int where 0 <= it <= 7

// `room` is the capacity less the enrollment, in `helpers.seats`.
pub table Grade | word: Str | room: Int {
  ash           | "Ash"     | 0
  over          | "Over"    | -2
  spare         | "Spare"   | 2
  twin_1        | "Twin"    | 0
  twin_2        | "Twin/2"  | 0
}

pub fn Grade.place(self) -> Place { place(@word) }

pub type Event =
  | offer(lasts: Day?)
  | refusal
  | expiry
  | acceptance(from: Grade?)
  | move(from: Grade)
  | withdrawal
  | capacity
  | cut

pub data Row { day: Day, child: Child, family: Family?, grade: Grade, event: Event }

// The day in June. Records are two days apart, so that some deadlines fall between them.
pub fn Row.date(self) -> Int { 1 + 2 * @day }

// The old place that an acceptance names.
pub fn Row.from(self) -> Grade? {
  match @event {
    :acceptance(some(from)) | :move(from) if from != @grade => from
    else => none
  }
}

// How many places the record adds, which is negative for a cut.
pub fn Row.places(self) -> Int {
  size = 1 + Int(@child) % 2
  match @event {
    :capacity => size
    :cut => -size
    else => 0
  }
}

// Whether a day ends with some grade's capacity, which starts at 20, below zero.
pub fn cuts_too_much(rows: [Row]) -> Bool {
  rows.any(last => {
    rows.filter(row => row.grade == last.grade and row.day <= last.day).sum(row => row.places())
      < -20
  })
}

fn Row.line(self) -> Text {
  day = @date()
  rest = "{@child.name}{@family.map(family => "@{family.name}") else ""} {@grade.word}"
  match @event {
    :offer(some(days)) => "{day} offer {rest} {day + days}"
    :offer(none) => "{day} offer {rest}"
    :refusal => "{day} refusal {rest}"
    :expiry => "{day} expiry {rest}"
    :acceptance(_) | :move(_) => "{day} acceptance {rest} {@from().map(it => it.word) else ""}"
    :withdrawal => "{day} withdrawal {rest}"
    :capacity | :cut => "{day} capacity {@places()} {@grade.word}"
  }
}

fn any_of<T: Copy>(items: [T], edit rng: random.Rng) -> T { items[rng.below(items.size)] }

fn random_row(edit rng: random.Rng, children: [Child], days: Int) -> Row {
  event: Event = match rng.below(16) {
    0 | 1 => :offer(none)
    2 | 3 => :offer(rng.below(8))
    4 => :refusal
    5 => :expiry
    6 | 7 => :withdrawal
    8 => :capacity
    9 | 10 => :acceptance(none)
    else => :move(any_of(Grade.all, edit rng))
  }

  Row {
    day: rng.below(days),
    child: any_of(children, edit rng),
    family: if rng.below(8) == 0 { any_of(Family.all, edit rng) } else { none },
    grade: any_of(Grade.all, edit rng),
    event,
  }
}

// Generated values lean toward the first case of each type, and so seldom make a swap. These are
// drawn evenly. Some draws crowd the records into a few days, or share them among a few children.
pub fn draw(edit rng: random.Rng) -> List<Row> {
  children = Child.all.first_items(any_of([2, 6, 6, 6], edit rng))
  days = any_of([2, 8, 8, 8], edit rng)
  List.filled_by(40, _ => random_row(edit rng, children, days))
}

// The draw above seldom renews an offer. Here a few children get one short offer after another from
// two grades, and withdraw from the others meanwhile.
pub fn draw_renewals(edit rng: random.Rng) -> List<Row> {
  children = Child.all.first_items(any_of([1, 3], edit rng))
  List.filled_by(children.size * (4 + rng.below(10)), _ => {
    day = rng.below(8)
    new = any_of([Grade.ash, :ash, :ash, :spare], edit rng)
    former = any_of([Grade.over, :spare, :twin_1, :twin_2], edit rng)
    (grade, event): (Grade, Event) = match rng.below(14) {
      0 => (new, :offer(none))
      1 => (new, :refusal)
      2 | 3 => (new, :expiry)
      4 | 5 => (former, :withdrawal)
      6 | 7 if day > 2 => (new, :acceptance(any_of([none, some(former)], edit rng)))
      else => (new, :offer(any_of([0, 1, 1, 1, 2, 2, 5], edit rng)))
    }

    Row { day, child: any_of(children, edit rng), family: none, grade, event }
  })
}

// Cuts to the grades that these rows are about, with some added places so that they don't all end
// up overfull.
pub fn draw_cuts(rows: [Row], edit rng: random.Rng) -> List<Row> {
  if rows.is_empty() { return [] }
  List.filled_by(any_of([2, 5, 12], edit rng), _ => {
    near = any_of(rows, edit rng)
    if rng.below(3) == 0 {
      return Row { ..near, day: rng.below(near.day + 1), event: :capacity }
    }

    Row { ..near, day: min(near.day + rng.below(3), 7), event: :cut }
  })
}

pub type Rank = u32 where it <= 2
pub type Wish = request(rank: Rank?) | cancellation

// A request or a cancellation. Its day in June may fall between the other records, or after them.
pub data Ask { date: Int, child: Child, grade: Grade, wish: Wish }

fn Ask.line(self) -> Text {
  rest = "{@child.name} {@grade.word}"
  match @wish {
    :request(some(rank)) => "{@date} request {rest} #{rank}"
    :request(none) => "{@date} request {rest}"
    :cancellation => "{@date} cancellation {rest}"
  }
}

// These records as `helpers.to_csv` takes them.
pub fn lines(rows: [Row], asks: [Ask] = []) -> List<Text> {
  rows.map(row => row.line()) + asks.map(ask => ask.line())
}

// There's always a request. Some draws leave most places unwanted, and some have long lists.
pub fn draw_asks(edit rng: random.Rng) -> List<Ask> {
  List.filled_by(any_of([6, 25, 60], edit rng), at => Ask {
    date: 1 + rng.below(any_of([3, 18], edit rng)),
    child: any_of(Child.all, edit rng),
    grade: any_of(Grade.all, edit rng),
    wish: match rng.below(4) {
      0 if at > 0 => :cancellation
      1 => :request(none)
      else => :request(u32(rng.below(3)))
    },
  })
}

// The draws above seldom pass a place through several offers while its list comes and goes. These
// keep to Spare, where most offers soon expire, and to Ash, which the children move from.
pub fn draw_with_lists(edit rng: random.Rng) -> (List<Row>, List<Ask>) {
  if rng.below(3) == 0 {
    return (copy draw(edit rng)[..rng.below(41)], draw_asks(edit rng))
  }

  children = Child.all.first_items(any_of([3, 6], edit rng))
  grades = [Grade.spare, :spare, :spare, :ash]
  rows = List.filled_by(4 + rng.below(12), _ => {
    day = rng.below(8)
    event: Event = if rng.below(12) < day - 2 { :move(:ash) } else { :offer(rng.below(5)) }
    Row {
      day,
      child: any_of(children, edit rng),
      family: none,
      grade: any_of(grades, edit rng),
      event,
    }
  })

  asks = draw_asks(edit rng).first_items(4 + rng.below(12)).map(ask => {
    Ask { ..ask, child: any_of(children, edit rng), grade: any_of(grades, edit rng) }
  })

  (rows, asks)
}
