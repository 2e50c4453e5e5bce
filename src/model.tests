// Runs a made-up district that knows its own chains, and checks that they can be rebuilt from
// nothing but its records. It's written from the spec, and calls none of the program's code.
import random
import ./helpers { report_of }

table School | title: Str | empty_at_start: Int {
  ash        | "Ash"      | 0
  birch      | "Birch"    | 0
  over       | "Over"     | -2
  spare      | "Spare"    | 2
}

type Action =
  | withdraw(School)
  | add_place(School)
  | offer(School)
  | turn_down(School, is_expiry: Bool)
  | accept(School, from: School?, is_named: Bool)

data Seat { school: School, chain: Size, opened: Int, offered_to: Text? = none }
data TrueChain { movers: List<Text> = [], days_lost: Int = 0, was_offered: Bool = false }

data World {
  room: List<Int>,         // capacity less enrollment, by school
  seats: List<Seat> = [],  // oldest first
  chains: List<TrueChain> = [],
  lines: List<Text> = [],
}

fn World.make_room(edit self, school: School, day: Int, chain: Size?) {
  @room[Int(school)] += 1
  if @room[Int(school)] <= 0 { return }
  if chain is none { @chains.push(TrueChain {}) }
  @seats.push(Seat { school, chain: chain else (@chains.size - 1), opened: day })
}

fn World.find_seat(self, school: School, is_on_offer: Bool) -> Size? {
  @seats.find_where(seat => seat.school == school and (seat.offered_to is not none) == is_on_offer)
}

fn World.act(edit self, day: Int, action: Action) {
  match action {
    :withdraw(school) => {
      @lines.push("{day} withdrawal left{day} {school.title}")
      @make_room(school, day, none)
    }
    :add_place(school) => {
      @lines.push("{day} capacity 1 {school.title}")
      @make_room(school, day, none)
    }
    :offer(school) => {
      at = @find_seat(school, false) else return
      @lines.push("{day} offer child{day} {school.title}")
      @seats[at].offered_to = "child{day}"
      @chains[@seats[at].chain].was_offered = true
    }
    :turn_down(school, is_expiry) => {
      at = @find_seat(school, true) else return
      child = @seats[at].offered_to.take() else panic("it's on offer")
      @lines.push("{day} {if is_expiry { "expiry" } else { "refusal" }} {child} {school.title}")
    }
    :accept(school, from, is_named) => if from != school { @accept(day, school, from, is_named) }
  }
}

fn World.accept(edit self, day: Int, school: School, from: School?, is_named: Bool) {
  seat = @seats.remove(@find_seat(school, true) else return)
  child = seat.offered_to else panic("it's on offer")
  @room[Int(school)] -= 1
  @chains[seat.chain].movers.push(child)
  @chains[seat.chain].days_lost += day - seat.opened

  acceptance = "{day} acceptance {child} {school.title}"
  old_school = from else return @lines.push(acceptance)
  if is_named {
    @lines.push("{acceptance} {old_school.title}")
  } else {
    @lines.extend([acceptance, "{day} withdrawal {child} {old_school.title}"])
  }

  @make_room(old_school, day, seat.chain)
}

// Mostly picks a school that has a vacancy, and mostly accepts, so that chains grow.
fn World.choose(self, edit rng: random.Rng) -> Action {
  anywhere = School.all[rng.below(School.all.size)]
  if @seats.is_empty() { return :withdraw(anywhere) }
  seat = @seats[rng.below(@seats.size)]
  match rng.below(12) {
    0 => :withdraw(anywhere)
    1 => :add_place(anywhere)
    _ if seat.offered_to is none => :offer(seat.school)
    2..=4 => :turn_down(seat.school, rng.below(2) == 0)
    5 => :accept(seat.school, none, false)
    else => :accept(seat.school, anywhere, rng.below(2) == 0)
  }
}

test "the chains of an orderly district are rebuilt exactly" (seed: u64) {
  var rng = random.new(seed)
  var world = World { room: School.all.map(school => min(school.empty_at_start, 0)) }
  for _ in 0..School.spare.empty_at_start { world.make_room(:spare, 1, none) }
  world.act(1, :withdraw(:ash))
  for day in 2..=30 { world.act(day, world.choose(edit rng)) }

  found = report_of(world.lines.map(line => line[..]).reversed())
  rebuilt =
    found.chains.map(chain => (chain.steps.filter_map(step => step.move?.student), chain.days_lost))
  expected =
    world.chains.filter(chain => chain.was_offered).map(chain => (chain.movers, chain.days_lost))
  expect rebuilt.sorted() == expected.sorted()
  expect found.idle.sum(grade => grade.still_open) == world.seats.size
  expect found.doubts == [] and found.swaps == [] and found.promised_twice == []
}
