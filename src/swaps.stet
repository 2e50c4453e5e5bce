// Looks for children who take each other's places, two or more in a loop.
import graph
import time { Date }
import ./district { GradeId }
import ./history { History, OfferId }

// The other offers in a swap are out when the first is accepted, or are made within this many days.
const days_to_arrange = 7

// A move that frees a place.
pub data Transfer { move: OfferId, from: GradeId, to: GradeId, arrival: OfferId? }

pub type Finder {
  history: read History,
  upcoming: Deque<Transfer>,      // in the order in which they're offered
  leavers: List<List<Transfer>>,  // by the grade that they leave

  // A loop stays among grades with the same label, which saves most searches that would fail.
  components: List<u32> = [],
}

pub fn Finder.new(history: History, grade_count: Size) -> Finder {
  var transfers = history.leavings.filter_map(leaving => {
    move = try leaving.move
    Transfer { move, from: leaving.grade, to: history.offers[move].grade, arrival: leaving.arrival }
  })

  transfers.sort_by_int(transfer => transfer.move)
  Finder { history, upcoming: Deque.of(transfers), leavers: List.filled(grade_count, []) }
}

// Brings the candidates up to date. It has to be called before each day's searches.
pub fn Finder.advance(edit self, today: Date, is_over: fn(OfferId) -> Bool) {
  while copy @upcoming.first() is some(next) {
    if time.days_between(today, @history.offers[next.move].made) > days_to_arrange { break }
    @upcoming.pop_front()
    @leavers[next.from].push(next)
  }

  for edit transfers in @leavers { transfers.retain(transfer => not is_over(transfer.move)) }
  routes = graph.Graph.of(@leavers, (edges, transfers) => {
    for transfer in transfers { edges.add(transfer.to) }
  })

  @components = routes.strongly_connected_components().labels
}

// Returns the shortest loop that begins with this move out of `from`. Each move in it goes to the
// grade that the next one leaves.
pub fn Finder.find_loop(
  self,
  first: OfferId,
  from: GradeId,
  can_join: fn(Transfer) -> Bool,
) -> List<OfferId>? {
  start = @history.offers[first].grade
  if @components[start] != @components[from] { return none }

  var reached_by = Map<GradeId, Transfer>(), queue = Deque.of([start])
  while queue.pop_front() is some(grade) {
    for transfer in @leavers[grade] {
      if @components[transfer.to] != @components[from] { continue }
      if transfer.to == start or reached_by.has(transfer.to) or not can_join(transfer) { continue }
      if @history.offers[transfer.move].student == @history.offers[first].student { continue }
      reached_by[transfer.to] = transfer
      if transfer.to == from { return [first] + route_to(from, reached_by) }
      queue.push_back(transfer.to)
    }
  }

  none
}

fn route_to(end: GradeId, reached_by: Map<GradeId, Transfer>) -> List<OfferId> {
  var moves = List<OfferId>(), grade = end
  while reached_by.get(grade) is some(transfer) {
    moves.push(transfer.move)
    grade = transfer.from
  }

  moves.reversed()
}
