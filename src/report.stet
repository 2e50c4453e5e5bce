// Works out everything that the command reports.
import json { Json }
import time { Date }
import ./audit
import ./chains { Calendar, Chain, Linker, Move, Opening, Place, Swap }
import ./district { District }
import ./history { Doubt, History, Leaving, OfferId, Overlap, Release }
import ./idle { IdleGrade, NeverOffered }
import ./ledger { Promise }
import ./pairing
import ./records { CapacityChange, Records }
import ./slow { SlowOffer }
import ./waiting { Lists }
import ./waiting_lists { WaitingList }

pub const usual_slow_after: u32 = 5

pub data Settings {
  opening_day: Date,
  slow_after: u32 = usual_slow_after,
  as_of: Date? = none,  // With none, it's the date of the last record.
  release: Release = :on_acceptance,
}

// A child left an overfull grade.
pub data Absorbed { date: Date, student: Text, place: Place, move: OfferId? }

pub Absorbed is Json { skip move }

// One child in two places. With no `until`, it's still so.
pub data HeldTwice {
  student: Text,
  kept: Place,
  taken: Place,
  since: Date,
  until: Date?,
  days: Int,
}

pub HeldTwice is Json { writes_null = true }

// An offer of a place that was on offer to a rival or, with no rival, of one in a full grade.
pub data PromisedTwice {
  date: Date,
  place: Place,
  student: Text,
  rival: Text?,
  outcome: history.Outcome,
}

pub PromisedTwice is Json { writes_null = true }

pub data Cut { date: Date, place: Place, places: Int }

pub data Totals { moves: Int, families: Int, days_lost: Int, late_moves: Int, pushed_moves: Int }

pub data Report {
  first_record: Date,
  as_of: Date,
  opening_day: Date,
  slow_after: u32,
  totals: Totals,
  has_lists: Bool = false,          // whether any file has a request
  offers_with_no_request: Int = 0,  // These are only counted with lists.
  doubts: List<Doubt>,
  slow_offers: List<SlowOffer>,
  idle: List<IdleGrade>,
  held_twice: List<HeldTwice>,
  promised_twice: List<PromisedTwice>,
  swaps: List<Swap>,
  never_offered: List<Opening>,
  opened_nothing: List<Absorbed>,
  chains: List<Chain>,  // numbered from 1
  waiting_lists: List<WaitingList>,
  cuts: List<Cut>,
}

pub Report is Json { skip has_lists, offers_with_no_request }

pub type Problem = no_records

pub fn build(district: District, take all: Records, settings: Settings) -> Report {
  has_lists = all.has_request()  // A request after the report's date counts here.
  if settings.as_of is some(date) { all.forget_after(date) }
  (first_record, last_record) = all.period() else fail Problem.no_records
  as_of = settings.as_of else last_record

  past = history.trace(take all.of_children, district, as_of, settings.release)
  var replay = ledger.replay(district, past, all.capacity_changes, first_record)
  lists: Lists? = if has_lists { waiting.follow(past) } else { none }
  if lists is some(it) {
    pairing.mark_unwanted(edit replay.vacancies, past.offers, it.waits, as_of)
  }

  Settings { opening_day, slow_after, .. } = settings
  calendar = Calendar { first_record, as_of, opening_day, slow_after }
  assemble(Linker.new(district, past, replay, lists, calendar), all.capacity_changes)
}

fn assemble(linker: Linker, changes: [CapacityChange]) -> Report {
  // These hold because of `check_moves`, which panics rather than give a wrong report.
  claim if succeeds {
    audit.fills_exactly_one(linker.history.offers, result.filling())
  }

  claim if succeeds {
    audit.frees_at_most_one(linker.history.offers, linker.history.leavings, result.freeing())
  }

  found = tabulate(link(linker), linker, changes)
  found.check_moves(linker.history)
  found
}

// Every move in its chain or swap, with the blame worked out.
data Linked { chains: List<Chain>, swaps: List<Swap>, slow_offers: List<SlowOffer> }

fn link(linker: Linker) -> Linked {
  var all = linker.chains()
  var swaps = linker.replay.swaps.map(ids => Swap { moves: ids.map(id => linker.move(id)) })
  slow_offers = slow.find(edit all, edit swaps, linker)
  Linked { chains: all, swaps, slow_offers }
}

fn Linked.totals(self) -> Totals {
  moves = @chains.flat_map(chain => chain.steps.filter_map(step => step.move))
    + @swaps.flat_map(swap => swap.moves)
  Totals {
    moves: moves.size,
    families: chains.count_families(moves),
    days_lost: @chains.sum(chain => chain.days_lost),
    late_moves: moves.count(move => move.timing != :on_time),
    pushed_moves: moves.count(move => move.timing == :pushed_late),
  }
}

fn tabulate(take linked: Linked, linker: Linker, changes: [CapacityChange]) -> Report {
  Calendar { first_record, as_of, opening_day, slow_after } = linker.calendar
  past = linker.history
  replay = linker.replay
  never_offered = list_never_offered(linker)
  Report {
    first_record,
    as_of,
    opening_day,
    slow_after,
    totals: linked.totals(),
    has_lists: linker.lists is not none,
    offers_with_no_request: linker.lists.map(it => past.offers.size - it.asked.size) else 0,
    doubts: past.doubts + list_repeats(changes, linker.district),
    idle: idle.by_grade(linked.chains, never_offered, as_of),
    held_twice: past.overlaps.map(overlap => held_twice(overlap, linker)),
    promised_twice: replay.empty_promises.map(promise => promised_twice(promise, linker)),
    never_offered: never_offered.filter(it => it.closed is none).map(it => it.opening),
    opened_nothing: replay.absorbed.map(id => absorbed(past.leavings[id], linker)),
    waiting_lists: linker.lists.map(it => waiting_lists.by_grade(it.waits, linker)) else [],
    cuts: list_cuts(changes, linker),
    slow_offers: take linked.slow_offers,
    swaps: take linked.swaps,
    chains: take linked.chains,
  }
}

fn list_never_offered(linker: Linker) -> List<NeverOffered> {
  linker.replay.vacancies
    .filter_map(vacancy => {
      if not vacancy.holds.is_empty() { return none }
      NeverOffered {
        opening: try linker.opening(vacancy),
        unwanted_days: vacancy.unwanted_after,
        closed: vacancy.closed,
      }
    })
    .sorted_by(it => it.opening.date)
}

// Two records that add or cut the same places may be one that was read twice, or may both be real.
fn list_repeats(changes: [CapacityChange], district: District) -> List<Doubt> {
  in_order = records.in_order(changes)
  var doubts = List<Doubt>()
  for same in in_order.chunks_by(it => (it.date, it.grade, it.places)) {
    for repeat in same[1..] {
      places = repeat.places.abs().with_noun("place")
      change = if repeat.is_cut() { "cuts {places} from" } else { "adds {places} to" }
      message =
        "another record {change} {district.name(repeat.grade)} that day, and both are counted"
      doubts.push(Doubt { source: repeat.source, message })
    }
  }

  doubts
}

fn list_cuts(changes: [CapacityChange], linker: Linker) -> List<Cut> {
  changes
    .filter(it => it.is_cut())
    .map(it => Cut { date: it.date, place: linker.place(it.grade), places: -it.places })
    .sorted_by(cut => (cut.date, cut.place.school[..], cut.place.grade[..], cut.places))
}

fn held_twice(overlap: Overlap, linker: Linker) -> HeldTwice {
  offer = linker.history.offers[overlap.move]
  HeldTwice {
    student: offer.student,
    kept: linker.place(overlap.older),
    taken: linker.place(offer.grade),
    since: overlap.since,
    until: overlap.until,
    days: time.days_between(overlap.since, overlap.until else linker.calendar.as_of),
  }
}

fn promised_twice(promise: Promise, linker: Linker) -> PromisedTwice {
  offer = linker.history.offers[promise.offer]
  PromisedTwice {
    date: offer.made,
    place: linker.place(offer.grade),
    student: offer.student,
    rival: promise.rival.map(id => linker.history.offers[id].student),
    outcome: offer.outcome,
  }
}

fn absorbed(leaving: Leaving, linker: Linker) -> Absorbed {
  place = linker.place(leaving.grade)
  Absorbed { date: leaving.date, student: leaving.student, place, move: leaving.move }
}

fn Report.check_moves(self, past: History) {
  claim audit.fills_exactly_one(past.offers, @filling())
  claim audit.frees_at_most_one(past.offers, past.leavings, @freeing())

  if not audit.check_filled(past.offers, @filling()) { panic("a move was lost or counted twice") }
  if not audit.check_freed(past.offers, past.leavings, @freeing()) {
    panic("a place that a move freed was lost or counted twice")
  }
}

// The move for each place that's shown being filled.
fn Report.filling(self) -> List<OfferId> {
  @chains.flat_map(chain => chain.steps.filter_map(step => step.move?.id)) + @swapping()
}

// The move for each place that's shown being given up by a mover.
fn Report.freeing(self) -> List<OfferId> {
  @chains.flat_map(chain => chain.steps.filter_map(step => step.freed_by))
    + @opened_nothing.filter_map(absorbed => absorbed.move)
    + @swapping()
}

fn Report.swapping(self) -> List<OfferId> {
  @swaps.flat_map(swap => swap.moves.map(move => move.id))
}
