// Looks for children who take each other's places, two or more in a loop.
import graph
import time { Date }
import ./district { GradeId }
import ./history { History, OfferId }

// The other offers in a swap are out when the first is accepted, or are made within this many days.
const days_to_arrange = 7

// A move that frees a place.
pub data Transfer { move: OfferId, from: GradeId, to: GradeId, arrival: OfferId? }

// Whether the transfer is an accepted offer, and goes where that offer does.
pub spec fn is_real(transfer: Transfer, history: History) -> Bool {
  transfer.move < history.offers.size
    and history.offers[transfer.move].outcome == :accepted
    and history.offers[transfer.move].grade == transfer.to
}

// Whether the transfers lead from `start` to `end`, without coming to any grade twice.
pub spec fn is_route(route: [Transfer], start: GradeId, end: GradeId) -> Bool {
  route.size > 0
    and route[0].from == start
    and route[route.size - 1].to == end
    and every at in 1..route.size { route[at - 1].to == route[at].from }
    and every at, transfer in route {
      transfer.to != start and every earlier in 0..at { route[earlier].to != transfer.to }
    }
}

pub type Finder {
  pub readonly history: read History,
  upcoming: Deque<Transfer>,      // in the order in which they're offered
  leavers: List<List<Transfer>>,  // by the grade that they leave

  // A loop stays among grades with the same label, which saves most searches that would fail. The
  // labels start each day as the components, and are split up as searches do fail.
  components: List<Int> = [],
  labels: List<Int> = [],
  unused_label: Int = 0,
}
  claim every transfer in @upcoming.items() { is_real(transfer, @history) }
  claim every grade, transfers in @leavers {
    every transfer in transfers { transfer.from == grade and is_real(transfer, @history) }
  }

pub fn Finder.new(history: History, grade_count: Size) -> Finder {
  proved require history.frees_by_moves()
  claim identical(result.history, history)

  var transfers = history.leavings.filter_map(leaving => {
    move = try leaving.move
    Transfer { move, from: leaving.grade, to: history.offers[move].grade, arrival: leaving.arrival }
  })

  transfers.sort_by_int(transfer => transfer.move)
  Finder { history, upcoming: Deque.of(transfers), leavers: List.filled(grade_count, []) }
}

// Brings the candidates up to date. It has to be called before each day's searches.
pub fn Finder.advance(edit self, today: Date, is_over: fn(OfferId) -> Bool) {
  while copy @upcoming.first() is some(next) {
    if time.days_between(today, @history.offers[next.move].made) > days_to_arrange { break }
    @upcoming.pop_front()
    @leavers[next.from].push(next)
  }

  for edit transfers in @leavers { transfers.retain(transfer => not is_over(transfer.move)) }
  routes = graph.Graph.of(@leavers, (edges, transfers) => {
    for transfer in transfers { edges.add(transfer.to) }
  })

  @components = routes.strongly_connected_components().labels.map(label => Int(label))
  @forget_dead_ends()
}

// Saves later searches from repeating one that has failed. No loop can leave the grades that this
// move leads on to, so they get a label of their own.
pub fn Finder.note_dead_end(
  edit self,
  first: OfferId,
  from: GradeId,
  can_join: fn(Transfer) -> Bool,
) {
  start = @history.offers[first].grade
  label = @labels[start]
  if label != @labels[from] { return }

  var pending: List<GradeId> = [start]
  @labels[start] = @unused_label
  while pending.pop() is some(grade) {
    for transfer in @leavers[grade] {
      if @labels[transfer.to] != label or not can_join(transfer) { continue }
      @labels[transfer.to] = @unused_label
      pending.push(transfer.to)
    }
  }

  @unused_label += 1
}

// It has to be called once a transfer that couldn't join a loop may have become able to.
pub fn Finder.forget_dead_ends(edit self) {
  @labels = @components
  @unused_label = @components.size
}

// Returns the rest of the shortest loop that begins with this move out of `from`.
pub fn Finder.find_loop(
  self,
  first: OfferId,
  from: GradeId,
  can_join: fn(Transfer) -> Bool,
) -> List<Transfer>? {
  // The loop closes, so each grade in it loses one child and gains one.
  claim if result is some(rest) { is_route(rest, @history.offers[first].grade, from) }
  claim if result is some(rest) {
    every transfer in rest { is_real(transfer, @history) and can_join(transfer) }
  }

  start = @history.offers[first].grade
  if @labels[start] != @labels[from] { return none }

  var reached_by = Map<GradeId, Transfer>(), queue = Deque.of([start])
  while queue.pop_front() is some(grade) {
    invariant is_tree(reached_by, start)
    invariant every each_grade in queue.items() {
      each_grade == start or reached_by.has(each_grade)
    }

    invariant every _, each_transfer in reached_by {
      is_real(each_transfer, @history) and can_join(each_transfer)
    }

    for transfer in @leavers[grade] {
      invariant is_tree(reached_by, start)
      invariant every each_grade in queue.items() {
        each_grade == start or reached_by.has(each_grade)
      }

      invariant every _, each_transfer in reached_by {
        is_real(each_transfer, @history) and can_join(each_transfer)
      }

      invariant grade == start or reached_by.has(grade)

      if @labels[transfer.to] != @labels[from] { continue }
      if transfer.to == start or reached_by.has(transfer.to) or not can_join(transfer) { continue }
      if @history.offers[transfer.move].student == @history.offers[first].student { continue }
      reached_by[transfer.to] = transfer
      if transfer.to == from { return route_to(from, reached_by, proof_only(start)) }
      queue.push_back(transfer.to)
    }
  }

  none
}

// How many grades the search had reached before this one, or -1 if it hasn't reached it.
spec fn rank(reached_by: Map<GradeId, Transfer>, grade: GradeId) -> Int {
  reached_by.keys().find(grade) else -1
}

// Each grade was reached from the start, or from a grade that was reached before it.
spec fn is_tree(reached_by: Map<GradeId, Transfer>, start: GradeId) -> Bool {
  not reached_by.has(start) and every grade, transfer in reached_by {
    transfer.to == grade
      and (transfer.from == start or reached_by.has(transfer.from))
      and rank(reached_by, transfer.from) < rank(reached_by, grade)
  }
}

fn route_to(
  end: GradeId,
  reached_by: Map<GradeId, Transfer>,
  start: ProofOnly<GradeId>,
) -> List<Transfer> {
  proved require is_tree(reached_by, start) and reached_by.has(end)
  claim is_route(result, start, end)
  claim every transfer in result { reached_by.get(transfer.to) == transfer }

  var back = List<Transfer>(), grade = end
  while reached_by.get(grade) is some(transfer) {
    invariant if back.is_empty() {
      grade == end
    } else {
      back[0].to == end and back[back.size - 1].from == grade
    }

    invariant every at in 1..back.size { back[at].to == back[at - 1].from }
    invariant every it in back {
      reached_by.get(it.to) == it and rank(reached_by, grade) < rank(reached_by, it.to)
    }

    back.push(transfer)
    grade = transfer.from
  }

  back.reversed()
}
