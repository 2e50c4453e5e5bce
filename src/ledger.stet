// Replays the history a day at a time, and works out which vacancy each offer was for.
import time { Date }
import ./district { District, GradeId }
import ./history { History, Leaving, OfferId, Outcome }
import ./records { CapacityChange }
import ./sheet { BadInput }
import ./stock { Cause, Hold, Stock, Vacancy, fills, opens }
import ./swaps { Finder, Transfer }

part proofs/ledger

// A position in `History.leavings`.
pub type LeavingId = Size

// An offer that had no free place behind it when it was made. With no rival, the grade was full.
pub data Promise { offer: OfferId, rival: OfferId? }

pub data Replay {
  vacancies: List<Vacancy> = [],
  swaps: List<List<OfferId>> = [],
  empty_promises: List<Promise> = [],
  over_capacity: List<OfferId> = [],  // moves into a grade that had no vacancy
  absorbed: List<LeavingId> = [],     // leavings that opened nothing, as the grade was overfull

  // The withdrawals that count from before their own dates, because an offer needed the place.
  reclaimed: Map<LeavingId, Date> = Map(),
  frees: Map<OfferId, LeavingId> = Map(),  // the old place that a move gives up
}

// How many places this move fills: vacancies, places in a swap, and places over capacity.
pub spec fn Replay.places_filled(self, move: OfferId) -> Int {
  fills(@vacancies, move)
    + @swaps.sum(moves => moves.count_of(move))
    + @over_capacity.count_of(move)
}

// How many places this move frees: vacancies, places in a swap, and places in an overfull grade.
pub spec fn Replay.places_freed(self, move: OfferId, history: History) -> Int {
  opens(@vacancies, move)
    + @swaps.sum(moves => moves.count_of(move))
    + @absorbed.count(id => history.leavings.get(id)?.move == move)
}

// An unbacked offer is out, but has no vacancy behind it.
type Status = not_made | unbacked | holding(number: Size) | over

// One grade's offers, and its children who have moved but withdraw on a later day. Each of these
// may hold some that have moved on.
type Desk {
  unbacked: Heap<OfferId> = Heap(),
  holders: List<OfferId> = [],
  lingerers: Heap<LeavingId> = Heap(),
}

// Moves by the grade that they leave. In each list, the one that should leave first is last.
type Leavers = Map<GradeId, List<OfferId>>

type Ledger {
  district: read District,
  history: read History,
  today: Date,
  stocks: List<Stock>,
  desks: List<Desk>,
  finder: Finder,
  statuses: List<Status>,
  is_gone: List<Bool>,                       // by leaving
  frees: Map<OfferId, LeavingId>,            // the old place that a move gives up
  ends_in: Map<OfferId, LeavingId> = Map(),  // how the child leaves the new place
  changed: Deque<GradeId> = Deque(),         // where an unbacked offer may now find a vacancy
  to_review: Deque<GradeId> = Deque(),       // where one may now need a lingerer's place
  expected: Leavers = Map(),                 // today's unplaced moves that may yet free a place
  replay: Replay = Replay {},
}
  claim @statuses.size == @history.offers.size and identical(@finder.history, @history)

  // An accepted offer fills one place as it's carried out, and nothing else ever fills one.
  claim every id: OfferId {
    @stocks.sum(each_stock => fills(each_stock.offered, id)) + @replay.places_filled(id)
      == if is_carried_out(id, @statuses, @history) { 1 } else { 0 }
  }

  // A move frees a place only as its one leaving is carried out, which can't happen twice.
  claim is_index(@frees, @history.leavings)
  claim every id: OfferId {
    freed = @stocks.sum(each_stock => each_stock.opens(id)) + @replay.places_freed(id, @history)
    freed == 0
      or (freed == 1
        and @statuses.get(id) == Status.over
        and @frees.get(id) is some(leaving)
        and @is_gone.get(leaving) == true)
  }

fn index_by_move(history: History) -> Map<OfferId, LeavingId> {
  proved require history.frees_at_most_one()
  claim is_index(result, history.leavings)

  var frees = Map<OfferId, LeavingId>()
  for id, leaving in history.leavings {
    move = leaving.move else continue
    frees[move] = id
  }

  frees
}

// Within a day, capacity changes first, and places come free before they're offered.
type Entry =
  | added_places(CapacityChange)
  | cuts(List<CapacityChange>)  // all of one grade's, so that its vacancies are searched once
  | leaving(LeavingId)
  | answer(OfferId)
  | offer(OfferId)

fn agenda(history: History, changes: [CapacityChange]) -> List<(Date, Entry)> {
  claim is_by_date(result)
  claim every (date, entry) in result { is_dated(entry, date, history) }
  claim has_every_offer(result, history)

  var entries = List<(Date, Entry)>()
  in_order = records.in_order(changes)
  for added in in_order.filter(it => not it.is_cut()) {
    entries.push((added.date, :added_places(added)))
  }

  for cuts in in_order.filter(it => it.is_cut()).chunks_by(it => (it.date, it.grade)) {
    entries.push((cuts[0].date, :cuts(cuts)))
  }

  for id, leaving in history.leavings { entries.push((leaving.date, :leaving(id))) }
  for id, offer in history.offers {
    invariant every earlier in 0..id {
      history.offers[earlier].outcome != :accepted
        or entries.has((history.offers[earlier].ended, :answer(earlier)))
    }

    if offer.outcome != :unanswered { entries.push((offer.ended, :answer(id))) }
  }

  spec answers = entries
  for id, offer in history.offers {
    invariant every entry in answers { entries.has(entry) }

    entries.push((offer.made, :offer(id)))
  }

  entries.sort_by_int(entry => entry.0.day_number())
  entries
}

// `start` is the date of the first record.
pub fn replay(
  district: District,
  history: History,
  changes: [CapacityChange],
  start: Date,
) -> Replay {
  proved require history.frees_at_most_one() and history.frees_by_moves() and history.is_in_order()

  // Each accepted move fills exactly one place, and no other offer fills any.
  claim if succeeds {
    every id, offer in history.offers {
      result.places_filled(id) == if offer.outcome == :accepted { 1 } else { 0 }
    }
  }

  // And it frees at most one.
  claim if succeeds {
    every id: OfferId { result.places_freed(id, history) <= 1 }
  }

  // A closed place is never filled.
  claim if succeeds {
    every vacancy in result.vacancies { vacancy.closed is none or vacancy.filled_by is none }
  }

  var ledger = Ledger {
    district,
    history,
    today: start,
    stocks: List.filled_by(district.grades.size, id => Stock.new(id, district.grades[id], start)),
    desks: district.grades.map(_ => Desk {}),
    finder: Finder.new(history, district.grades.size),
    statuses: List.filled(history.offers.size, Status.not_made),
    is_gone: List.filled(history.leavings.size, false),
    frees: index_by_move(history),
  }

  for id, leaving in history.leavings {
    if leaving.arrival is some(arrival) { ledger.ends_in[arrival] = id }
  }

  for grade in 0..district.grades.size {
    if ledger.stocks[grade].pool.has_room() { ledger.changed.push_back(grade) }
  }

  entries = agenda(history, changes)
  days = entries.chunks_by(entry => entry.0)
  proof days_are_in_order(entries)
  prove every offer in history.offers {
    offer.outcome != :accepted or offer.made.day_number() <= offer.ended.day_number()
  } by {
    time.epoch_day_is_monotonic(offer.ended, offer.made)
  }

  for done, day in days {
    invariant identical(ledger.history, history)
    invariant every id, offer in history.offers {
      if is_past(offer.made, days, done) { ledger.statuses[id] != :not_made }
    }

    invariant every id, offer in history.offers {
      if offer.outcome == :accepted and is_past(offer.ended, days, done) {
        ledger.statuses[id] == :over
      }
    }

    proof day_has_what_is_due(history, entries, days, done)
    ledger.today = day[0].0
    ledger.run_day(day.map(entry => entry.1))
  }

  Ledger { stocks, frees, replay: found, .. } = take ledger
  var result = Replay { ..found, frees }

  // An offer that turned out to be part of a swap had a place behind it after all.
  swapped = Set.of(result.swaps.flat_map(moves => moves))
  result.empty_promises.retain(promise => not swapped.has(promise.offer))
  spec all = stocks
  spec before = result
  for done, each_stock in take stocks {
    invariant every id: OfferId {
      result.places_filled(id)
        == before.places_filled(id) + all[..done].sum(it => fills(it.offered, id))
    }

    invariant every id: OfferId {
      result.places_freed(id, history)
        == before.places_freed(id, history) + all[..done].sum(it => it.opens(id))
    }

    result.vacancies.append(each_stock.into_vacancies())
  }

  result
}

// Finds a place for each of the day's offers, trying the plainest explanation first. An acceptance
// is unplaced until one of them fits, and the last always does.
fn Ledger.run_day(edit self, entries: [Entry]) {
  proved require every entry in entries { is_dated(entry, @today, @history) }
  claim @has_moved_on(old @statuses)
  claim if succeeds {
    every id, was in old @statuses {
      is_made = was != :not_made or entries.has(:offer(id))
      if is_made {
        @statuses[id] != :not_made
          and (not @is_move(id) or not entries.has(:answer(id)) or @statuses[id] == :over)
      }
    }
  }

  // 1. The vacancies that the records themselves show.
  answered = @enter(entries)
  @serve_unbacked_offers()

  // 2. The places of movers who withdraw later. These are real vacancies, so they come before
  // swaps.
  unplaced = answered.filter(id => @statuses[id] == :unbacked and @is_move(id))
  @expected = @leavers_among(unplaced)
  @reclaim_places()

  // 3. Swaps. One that might have had a lingerer's place is put off until the others are settled,
  // since only then is it known whether an expected move frees a place first.
  put_off = @settle_clear_swaps(unplaced)
  @settle_put_off_swaps(put_off)

  // 4. Another offer's place, or one over capacity. Doing this any sooner would break up the swaps.
  @force_in(unplaced)

  @close_day(entries, answered)
}

// Applies each entry, and returns the offers that are answered today.
fn Ledger.enter(edit self, entries: [Entry]) -> List<OfferId> {
  proved require every entry in entries { is_dated(entry, @today, @history) }
  claim @has_moved_on(old @statuses)
  claim if succeeds {
    every id in result { entries.has(:answer(id)) }
  }

  claim if succeeds {
    every id, status in @statuses {
      (not entries.has(:offer(id)) or status != :not_made)
        and (not entries.has(:answer(id))
          or (result.has(id) and (not @is_move(id) or status is not :holding(_))))
    }
  }

  var answered = List<OfferId>()
  for done, entry in entries {
    invariant @has_moved_on(old @statuses)
    invariant every id in answered { entries.has(:answer(id)) }
    invariant every id, status in @statuses {
      (not entries[..done].has(:offer(id)) or status != :not_made)
        and (not entries[..done].has(:answer(id))
          or (answered.has(id) and (not @is_move(id) or status is not :holding(_))))
    }

    match entry {
      :added_places(added) => {
        @to_review.push_back(added.grade)
        if @stocks[added.grade].add_capacity(u32(added.places), @today) {
          @changed.push_back(added.grade)
        }
      }
      :cuts(cuts) => @cut(cuts)
      :leaving(id) => @leave_if_due(id)
      :answer(id) => {
        answered.push(id)
        @answer(id)
      }
      :offer(id) => if @statuses[id] == :not_made { @queue(id) }
    }
  }

  answered
}

// Notes today's offers that got no place, and ends those that were also turned down today.
fn Ledger.close_day(edit self, entries: [Entry], answered: [OfferId]) {
  claim @has_moved_on(old @statuses)

  for entry in entries {
    if entry is :offer(id) and @statuses[id] == :unbacked { @note_empty_promise(id) }
  }

  for id in answered {
    invariant @has_moved_on(old @statuses)

    @answer(id)
  }
}

// An offer whose place is closed stays out, and queues for another.
fn Ledger.cut(edit self, cuts: [CapacityChange]) {
  claim @has_moved_on(old @statuses)

  grade = cuts[0].grade
  var places = 0
  for cut in cuts {
    places -= cut.places
    capacity = @stocks[grade].pool.capacity - places
    if capacity < 0 {
      message = "this cut leaves {@district.name(grade)} with a capacity of {capacity}"
      fail BadInput { source: cut.source, message }
    }
  }

  for id in @stocks[grade].cut(places, @today) {
    :holding(_) = @statuses[id] else panic("the offer held that place")
    @queue(id)
  }
}

fn Ledger.note_empty_promise(edit self, id: OfferId) {
  rival = @latest_holder(@history.offers[id].grade)
  @replay.empty_promises.push(Promise { offer: id, rival })
}

fn Ledger.latest_holder(edit self, grade: GradeId) -> OfferId? {
  loop {
    id = copy try @desks[grade].holders.last()
    if @statuses[id] is :holding(_) { return id }
    @desks[grade].holders.pop()
  }
}

fn Ledger.is_move(self, id: OfferId) -> Bool { @history.offers[id].outcome == :accepted }

// A child can't leave before the moves that lead to it, which may be later in the same day.
fn Ledger.is_ready(self, id: LeavingId) -> Bool {
  leaving = @history.leavings[id]
  not @is_gone[id] and @is_over(leaving.arrival) and @is_over(leaving.move)
}

fn Ledger.leave_if_due(edit self, id: LeavingId) {
  history = @history
  leaving = history.leavings[id]
  @to_review.push_back(leaving.grade)
  if not @is_ready(id) { return }
  if leaving.date == @today {
    @leave(id)
  } else if leaving.move is not none and history.release == :on_acceptance {
    @desks[leaving.grade].lingerers.push(id, (a, b) => leaves_first(history, a, b))
  }
}

fn Ledger.leave(edit self, id: LeavingId) {
  proved require @may_leave(id)

  leaving = @history.leavings[id]
  @is_gone[id] = true
  @check_can_leave(id)
  cause: Cause = if leaving.move is some(move) { :move(move) } else { :withdrawal(leaving.student) }
  if @stocks[leaving.grade].withdraw(cause, @today) {
    @changed.push_back(leaving.grade)
  } else {
    @replay.absorbed.push(id)
  }
}

fn Ledger.check_can_leave(self, id: LeavingId) {
  leaving = @history.leavings[id]
  if @stocks[leaving.grade].pool.enrolled == 0 {
    message = "{leaving.student} leaves {@district.name(leaving.grade)}, which has nobody enrolled"
    fail BadInput { source: leaving.source, message }
  }
}

fn Ledger.is_over(self, offer: OfferId?) -> Bool { @statuses[offer else return true] == :over }

// The oldest offer is served first. Among one day's, it's the one that's answered first, and a
// refusal comes before an acceptance so that both can be for the same vacancy.
fn comes_first(history: History, a: OfferId, b: OfferId) -> Bool {
  rank(history, a) < rank(history, b)
}

fn rank(history: History, id: OfferId) -> (Date, Date, Bool, Bool, OfferId) {
  offer = history.offers[id]
  (offer.made, offer.ended, offer.outcome == :unanswered, offer.outcome == :accepted, id)
}

// Puts an offer in line for its grade's next free vacancy.
fn Ledger.queue(edit self, id: OfferId) {
  proved require id < @statuses.size and @statuses[id] != :over
  claim @has_moved_on(old @statuses)

  history = @history
  grade = history.offers[id].grade
  @statuses[id] = :unbacked
  @desks[grade].unbacked.push(id, (a, b) => comes_first(history, a, b))
  @changed.push_back(grade)
  @to_review.push_back(grade)
}

// A move that's accepted today may free a place for another, so a whole chain can pass in a day.
fn Ledger.serve_unbacked_offers(edit self) {
  claim @has_moved_on(old @statuses)

  history = @history
  while @changed.pop_front() is some(grade) {
    invariant @has_moved_on(old @statuses)

    while copy @desks[grade].unbacked.peek() is some(id) {
      invariant @has_moved_on(old @statuses)

      number = if @statuses[id] == :unbacked {
        some(@stocks[grade].reserve() else break)
      } else {
        none
      }

      @desks[grade].unbacked.pop((a, b) => comes_first(history, a, b))
      if number is some(reserved) { @hold(id, reserved, @today) }
    }
  }
}

fn Ledger.hold(edit self, id: OfferId, number: Size, since: Date) {
  proved require id < @statuses.size and @statuses[id] == :unbacked
  claim @has_moved_on(old @statuses)
  claim if @is_due(id) { @statuses[id] == :over }

  offer = @history.offers[id]
  @statuses[id] = :holding(number)
  @desks[offer.grade].holders.push(id)
  @stocks[offer.grade].add_hold(number, Hold { offer: id, since, until: offer.ended })
  if offer.ended == @today and offer.outcome != :unanswered { @answer(id) }
}

// Carries out today's answer, except that an acceptance stays unbacked if it has no vacancy yet.
fn Ledger.answer(edit self, id: OfferId) {
  claim @has_moved_on(old @statuses)
  claim if succeeds { @statuses[id] is not :holding(_) }

  grade = @history.offers[id].grade
  match @statuses[id] {
    :holding(number) if @is_move(id) => {
      @stocks[grade].fill(number, id)
      @statuses[id] = :over
      @leave_after(id)
    }
    :holding(number) => {
      @stocks[grade].put_back(number)
      @statuses[id] = :over
      @changed.push_back(grade)
    }
    :unbacked => if not @is_move(id) { @statuses[id] = :over }
    :not_made | :over => {}
  }
}

// Carries out today's leavings that had to follow this move.
fn Ledger.leave_after(edit self, id: OfferId) {
  if copy @frees.get(id) is some(leaving) { @leave_if_due(leaving) }
  if copy @ends_in.get(id) is some(leaving) { @leave_if_due(leaving) }
}

fn leaves_first(history: History, a: LeavingId, b: LeavingId) -> Bool {
  turn_to_leave(history, a) < turn_to_leave(history, b)
}

// Movers who leave on the day that they accept come first, in the order of their offers. The rest
// go by when they accepted, then by when they withdraw and by name, which is the order of the
// leavings.
fn turn_to_leave(history: History, id: LeavingId) -> (Bool, Date, Size) {
  leaving = history.leavings[id]
  move = leaving.move else panic("the child is a mover")
  accepted = history.offers[move].ended
  lingers = leaving.date != accepted
  (lingers, accepted, if lingers { id } else { move })
}

// Those of today's moves that may free a place today, once they have one themselves.
fn Ledger.leavers_among(self, moves: [OfferId]) -> Leavers {
  claim every _, ids in result {
    every leaver in ids { moves.has(leaver) }
  }

  in_turn = moves.filter(id => @frees.has(id)).sorted_by(id => turn_to_leave(@history, @frees[id]))

  var leavers: Leavers = Map()
  for id in reverse in_turn {
    leaving = @history.leavings[@frees[id]]
    can_reclaim = @history.release == :on_acceptance and @is_over(leaving.arrival)
    if leaving.date == @today or can_reclaim { leavers.get_or_insert(leaving.grade, []).push(id) }
  }

  leavers
}

// A school that offers a place that it doesn't have must know that a lingerer has gone. But a grade
// first waits for any move that's still expected today, and whose turn to leave comes sooner.
fn Ledger.reclaim_places(edit self) {
  claim @has_moved_on(old @statuses)

  while @to_review.pop_front() is some(grade) {
    lingerer = @needed_lingerer(grade) else continue
    edit moves = @expected.get_or_insert(grade, [])
    while copy moves.last() is some(move) and @statuses[move] == :over { moves.pop() }
    if moves.last() is some(move) and leaves_first(@history, @frees[move], lingerer) { continue }
    @reclaim(lingerer)
  }
}

// The lingerer whose turn it is, if the grade has an offer with no vacancy and isn't overfull.
fn Ledger.needed_lingerer(edit self, grade: GradeId) -> LeavingId? {
  claim if result is some(id) { @may_leave(id) }

  history = @history
  if @desks[grade].lingerers.is_empty() or @is_overfull(grade) { return none }
  while @statuses[try @desks[grade].unbacked.peek()] != :unbacked {
    @desks[grade].unbacked.pop((a, b) => comes_first(history, a, b))
  }

  loop {
    id = copy try @desks[grade].lingerers.peek()
    if @is_ready(id) { return id }
    @desks[grade].lingerers.pop((a, b) => leaves_first(history, a, b))
  }
}

fn Ledger.is_overfull(self, grade: GradeId) -> Bool { @stocks[grade].pool.is_overfull() }

// Carries out a later withdrawal today.
fn Ledger.reclaim(edit self, id: LeavingId) {
  proved require @may_leave(id)
  claim @has_moved_on(old @statuses)

  @replay.reclaimed[id] = @today
  @leave(id)
  @to_review.push_back(@history.leavings[id].grade)
  @serve_unbacked_offers()
}

// A swap or a forced move can free places, and leave a grade with one less move to expect. So after
// either, the first two steps of `run_day` get another turn.
fn Ledger.pass_on_places(edit self) {
  claim @has_moved_on(old @statuses)

  @serve_unbacked_offers()
  @reclaim_places()
}

// Carries out the swaps that pass over no lingerer, and returns the first move of each other one.
fn Ledger.settle_clear_swaps(edit self, unplaced: [OfferId]) -> List<OfferId> {
  proved require every id in unplaced { id < @statuses.size and @is_move(id) }
  claim @has_moved_on(old @statuses)
  claim if succeeds {
    every id in result { unplaced.has(id) }
  }

  if unplaced.is_empty() { return [] }

  var put_off = List<OfferId>()
  has_free_place = @start_searches()
  for id in unplaced {
    moves = @find_swap(id, has_free_place) else continue
    if @passes_over_lingerer(moves) { put_off.push(id) } else { @swap(moves) }
  }

  @pass_on_places()
  put_off
}

// Any of these that no lingerer's place has gone to by now is a swap after all.
fn Ledger.settle_put_off_swaps(edit self, put_off: [OfferId]) {
  proved require every id in put_off { id < @statuses.size and @is_move(id) }
  claim @has_moved_on(old @statuses)

  if put_off.is_empty() { return }
  has_free_place = @start_searches()
  for id in put_off {
    if @find_swap(id, has_free_place) is some(moves) { @swap(moves) }
  }

  @pass_on_places()
}

// Readies the finder for a round of searches, and returns whether each grade has a free place.
fn Ledger.start_searches(edit self) -> List<Bool> {
  statuses = @statuses
  @finder.advance(@today, id => statuses[id] == :over)
  @stocks.map(it => it.pool.has_free_place())
}

// The moves of the shortest swap that begins with this one, if it's still unplaced.
fn Ledger.find_swap(edit self, id: OfferId, has_free_place: [Bool]) -> List<OfferId>? {
  proved require id < @statuses.size and @is_move(id)
  claim if result is some(moves) { @may_swap(moves) }

  if @statuses[id] != :unbacked { return none }
  leaving = @history.leavings[try @frees.get(id)]
  if not @is_over(leaving.arrival) { return none }

  now = @statuses
  rest = @finder.find_loop(id, leaving.grade, it => can_swap(it, now, has_free_place)) else {
    @finder.note_dead_end(id, leaving.grade, it => can_swap(it, now, has_free_place))
    return none
  }

  [id] + rest.map(transfer => transfer.move)
}

// Whether a swap trades a place that isn't left today, in a grade that could reclaim another.
fn Ledger.passes_over_lingerer(edit self, moves: [OfferId]) -> Bool {
  for id in moves {
    leaving = @history.leavings[@frees[id]]
    if leaving.date != @today and @needed_lingerer(leaving.grade) is not none { return true }
  }

  false
}

// A child who has a vacancy on offer fills that, and so can one whose new grade has a place free
// for a later offer. Nobody can trade a place before they have it.
fn can_swap(transfer: Transfer, statuses: [Status], has_free_place: [Bool]) -> Bool {
  statuses[transfer.move] is :not_made | :unbacked
    and not has_free_place[transfer.to]
    and (transfer.arrival.map(id => statuses[id] == :over) else true)
}

// Each grade in the loop loses one child and gains one, so its pool doesn't hear of either.
fn Ledger.swap(edit self, moves: [OfferId]) {
  proved require @may_swap(moves)
  claim @has_moved_on(old @statuses)

  for id in moves {
    @check_can_leave(@frees.get(id) else panic("each move frees a place"))
  }

  for done, id in moves {
    invariant every other, status in @statuses {
      status == if moves[..done].has(other) { :over } else { (old @statuses)[other] }
    }

    invariant every other: OfferId { moves[..done].count_of(other) <= 1 }

    invariant @is_gone.size == (old @is_gone).size
      and every at, was_gone in old @is_gone { @is_gone[at] or not was_gone }
    invariant every other in moves[..done] {
      @frees.get(other) is some(at) and @is_gone.get(at) == true
    }

    @statuses[id] = :over
    @is_gone[@frees.get(id) else panic("each move in a loop frees a place")] = true
  }

  @replay.swaps.push(moves)
  for id in moves { @leave_after(id) }

  // A child who has just got a place can now trade it.
  if moves.any(move => @ends_in.has(move)) { @finder.forget_dead_ends() }
}

// Finds places for today's acceptances that have no vacancy. A move out of a grade goes before a
// move into it, since that may be all that the second one needs.
fn Ledger.force_in(edit self, unplaced: [OfferId]) {
  proved require every id in unplaced { id < @statuses.size and @is_move(id) }
  proved require every id in unplaced { @is_due(id) and @statuses[id] is :unbacked | :over }
  claim @has_moved_on(old @statuses)
  claim if succeeds {
    every id in unplaced { @statuses[id] == :over }
  }

  // This isn't `@expected`. A move leaves this list once it's tried, which ends any loop, but is
  // expected until it has a place. And a child who has arrived since then may now be a leaver.
  var untried = @leavers_among(unplaced), pending = unplaced.reversed()
  while pending.pop() is some(id) {
    invariant every _, ids in untried {
      every leaver in ids { unplaced.has(leaver) }
    }

    invariant every each_id in pending { unplaced.has(each_id) }
    invariant @has_moved_on(old @statuses)
    invariant every each_id in unplaced { @statuses[each_id] == :over or pending.has(each_id) }

    if @statuses[id] != :unbacked { continue }
    grade = @history.offers[id].grade
    if untried.get_or_insert(grade, []).pop() is some(leaver) {
      pending.push(id)
      leaves_today = @history.leavings[@frees[leaver]].date == @today
      if leaves_today or not @is_overfull(grade) { pending.push(leaver) }
    } else if @needed_lingerer(grade) is some(lingerer) {
      // The move that this grade was waiting for has to wait for this one.
      pending.push(id)
      @reclaim(lingerer)
    } else {
      @force_one_in(id)
    }

    @pass_on_places()
  }
}

// The first child to accept gets the place, even if it's on offer to another.
fn Ledger.force_one_in(edit self, id: OfferId) {
  proved require id < @statuses.size and @statuses[id] == :unbacked and @is_move(id)
  proved require @is_due(id)
  claim @has_moved_on(old @statuses)
  claim if succeeds { @statuses[id] == :over }

  grade = @history.offers[id].grade
  if @history.offers[id].made == @today { @note_empty_promise(id) }
  if not @stocks[grade].pool.has_room() {
    @stocks[grade].overfill(@today)
    @replay.over_capacity.push(id)
    @statuses[id] = :over
    return @leave_after(id)
  }

  rival = @latest_holder(grade) else panic("a vacancy that isn't free is on offer")
  :holding(number) = @statuses[rival] else panic("the rival holds it")
  since = @stocks[grade].overtake(number, @history.offers[id].made)
  @queue(rival)
  @hold(id, number, since)
}
