// The places in one grade of one school: how many there are, how many are taken, and what has
// become of each vacancy. Vacancies are numbered from 0 in the order in which they opened.

pub type State = free | on_offer | filled | closed

// What a cut closed. Those that had ever been offered go by number, and by the state they were in.
pub data Closed { never_offered: Int, free: List<Size>, on_offer: List<Size> }

pub type Pool {
  pub readonly capacity: Int,
  pub readonly enrolled: Int,

  // The vacancies that have ever been offered, by number.
  pub readonly states: List<State>,

  // The newer ones are only counted, since a school can have a great many empty places.
  pub readonly never_offered: Int,

  // The search for a free vacancy starts here.
  search_from: Size,
}
  // There's exactly one vacancy for each empty place, and none in a full or overfull grade.
  claim @never_offered + @states.count_of(:free) + @states.count_of(:on_offer)
    == max(@capacity - @enrolled, 0)
  claim @capacity >= 0 and @enrolled >= 0 and @never_offered >= 0
  claim @search_from <= @states.size and every at in 0..@search_from { @states[at] != :free }

pub fn Pool.new(capacity: u32, enrolled: u32) -> Pool {
  claim result.capacity == capacity and result.enrolled == enrolled and result.states.is_empty()

  never_offered = max(Int(capacity) - Int(enrolled), 0)
  Pool { capacity, enrolled, states: [], never_offered, search_from: 0 }
}

pub fn Pool.has_room(self) -> Bool { @enrolled < @capacity }

pub fn Pool.is_overfull(self) -> Bool { @enrolled > @capacity }

// Whether there's a vacancy with no offer out.
pub fn Pool.has_free_place(self) -> Bool {
  claim result == (@never_offered > 0 or @states.has(:free))

  @has_room() and (@never_offered > 0 or @states[@search_from..].has(:free))
}

// Returns how many vacancies the new places open. An overfull grade uses some of them up.
pub fn Pool.add_capacity(edit self, places: u32) -> Int {
  claim @capacity == old @capacity + places and @enrolled == old @enrolled
  claim @states == old @states and @never_offered == old @never_offered + result
  claim 0 <= result <= places

  excess = max(@enrolled - @capacity, 0)
  opened = max(Int(places) - excess, 0)
  @capacity += places
  @never_offered += opened
  opened
}

// Closes a vacancy for each empty place that's lost, newest first. One that's on offer goes only if
// the free ones aren't enough.
pub fn Pool.cut(edit self, places: Int) -> Closed {
  require 0 <= places <= @capacity
  claim @capacity == old @capacity - places and @enrolled == old @enrolled
  claim result.never_offered >= 0 and @never_offered == old @never_offered - result.never_offered
  claim @states.size == (old @states).size and every at, state in @states {
    state
      == if result.free.has(at) or result.on_offer.has(at) { :closed } else { (old @states)[at] }
  }

  // No vacancy is closed while one is left that an offer would take after it.
  claim every number in result.free {
    (old @states).get(number) == State.free
      and @never_offered == 0
      and every later in number..@states.size { @states[later] != :free }
  }

  // And no offer loses its place while another is free.
  claim every number in result.on_offer {
    (old @states).get(number) == State.on_offer
      and @never_offered == 0
      and not @states.has(:free)
      and every later in number..@states.size { @states[later] != :on_offer }
  }

  lost = min(places, max(@capacity - @enrolled, 0))
  never_offered = min(lost, @never_offered)
  @capacity -= places
  @never_offered -= never_offered
  free = close_newest(edit @states, :free, lost - never_offered)
  on_offer = close_newest(edit @states, :on_offer, lost - never_offered - free.size)
  Closed { never_offered, free, on_offer }
}

// Closes up to `count` of the vacancies that are in this state, and returns their numbers.
fn close_newest(edit states: [State], state: State, count: Int) -> List<Size> {
  proved require state != :closed and count >= 0
  claim result.size == min(count, (old states).count_of(state))
  claim states.count_of(state) == (old states).count_of(state) - result.size
  claim every other: State {
    other == state or other == :closed or states.count_of(other) == (old states).count_of(other)
  }

  claim states.size == (old states).size and every at, it in states {
    it == if result.has(at) { :closed } else { (old states)[at] }
  }

  claim every closed in result {
    (old states).get(closed) == state
      and every later in closed..states.size { states[later] != state }
  }

  var numbers = List<Size>()
  for number in reverse 0..states.size {
    if numbers.size == count { break }
    if states[number] == state {
      states[number] = :closed
      numbers.push(number)
    }
  }

  numbers
}

// Takes one child off the roll, and returns whether that opens a vacancy.
pub fn Pool.withdraw(edit self) -> Bool {
  require @enrolled > 0
  claim @enrolled == old @enrolled - 1 and @capacity == old @capacity
  claim result == (@enrolled < @capacity)
  claim @states == old @states
  claim @never_offered == old @never_offered + (if result { 1 } else { 0 })

  opens = @enrolled <= @capacity
  @enrolled -= 1
  if opens { @never_offered += 1 }
  opens
}

// Puts the oldest free vacancy on offer, and returns its number.
pub fn Pool.reserve(edit self) -> Size? {
  claim @capacity == old @capacity and @enrolled == old @enrolled
  claim (result is none) == (old @never_offered == 0 and not (old @states).has(:free))
  claim if result is none { @states == old @states }
  claim if result is some(number) {
    number < @states.size
      and @states[number] == :on_offer
      and (number == (old @states).size or (old @states)[number] == :free)
      and every at in 0..number { (old @states)[at] != :free }
  }

  claim every at, state in old @states {
    at < @states.size and (result == at or @states[at] == state)
  }

  if @states[@search_from..].find(:free) is some(offset) {
    number = @search_from + offset
    @states[number] = :on_offer
    @search_from = number + 1
    return number
  }

  @search_from = @states.size
  if @never_offered == 0 { return none }
  @never_offered -= 1
  @states.push(:on_offer)
  @states.size - 1
}

// An offer was declined or has expired, so the same vacancy is free again.
pub fn Pool.put_back(edit self, number: Size) {
  require number < @states.size and @states[number] == :on_offer
  claim @capacity == old @capacity and @enrolled == old @enrolled
  claim @never_offered == old @never_offered and @states.size == (old @states).size
  claim every at, state in @states {
    state == if at == number { :free } else { (old @states)[at] }
  }

  @states[number] = :free
  @search_from = min(@search_from, number)
}

// An offer was accepted, which fills this vacancy and no other.
pub fn Pool.fill(edit self, number: Size) {
  require number < @states.size and @states[number] == :on_offer
  claim @capacity == old @capacity and @enrolled == old @enrolled + 1
  claim @never_offered == old @never_offered and @states.size == (old @states).size
  claim every at, state in @states {
    state == if at == number { :filled } else { (old @states)[at] }
  }

  // Filling a vacancy never overfills a grade.
  claim @enrolled <= @capacity

  @states[number] = :filled
  @enrolled += 1
}

// A child accepted a place in a grade that has no vacancy.
pub fn Pool.overfill(edit self) {
  require @enrolled >= @capacity
  claim @capacity == old @capacity and @enrolled == old @enrolled + 1 and @states == old @states

  @enrolled += 1
}
