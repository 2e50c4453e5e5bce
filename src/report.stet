// Works out everything that the command reports.
import time { Date }
import ./chains { Chain, Linker, Move, Opening, Place }
import ./district { District }
import ./history { Doubt, Release }
import ./ledger
import ./records { Records }

pub data Settings {
  as_of: Date? = none,  // With none, it's the date of the last record.
  release: Release = :on_acceptance,
}

// A child left an overfull grade.
pub data Absorbed { date: Date, student: Text, place: Place }

// Each move is into the place that the next one leaves, and the last is into the first one's.
pub data Swap { moves: List<Move> }

pub data Totals { moves: Int, families: Int, days_lost: Int }

pub data Report {
  first_record: Date,
  as_of: Date,
  totals: Totals,
  doubts: List<Doubt>,
  swaps: List<Swap>,
  never_offered: List<Opening>,
  opened_nothing: List<Absorbed>,
  chains: List<Chain>,  // numbered from 1
}

pub type Problem = no_records

pub fn build(district: District, take all: Records, settings: Settings) -> Report {
  if settings.as_of is some(date) { all.forget_after(date) }
  (first_record, last_record) = all.period() else fail Problem.no_records
  as_of = settings.as_of else last_record

  past = history.trace(take all.of_children, district, as_of, settings.release)
  replay = ledger.replay(district, past, all.added, first_record)
  linker = Linker.new(district, past, replay, as_of)
  linked = linker.chains()
  swaps = replay.swaps.map(ids => Swap { moves: ids.map(id => linker.move(id)) })

  moves = linked.flat_map(chain => chain.steps.filter_map(step => step.move))
    + swaps.flat_map(swap => swap.moves)
  if moves.size != past.offers.count(offer => offer.outcome == :accepted) {
    panic("a move was lost or counted twice")
  }

  Report {
    first_record,
    as_of,
    totals: Totals {
      moves: moves.size,
      families: chains.count_families(moves),
      days_lost: linked.sum(chain => chain.days_lost),
    },
    doubts: past.doubts,
    swaps,
    never_offered: replay.vacancies
      .filter_map(vacancy => if vacancy.holds.is_empty() { linker.opening(vacancy) } else { none })
      .sorted_by(opening => opening.date),
    opened_nothing: replay.absorbed.map(id => {
      leaving = past.leavings[id]
      Absorbed { date: leaving.date, student: leaving.student, place: linker.place(leaving.grade) }
    }),
    chains: linked,
  }
}
