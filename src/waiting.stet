// Works out who was waiting for each grade, and when. The replay never sees any of this, so it
// can't change which moves make up a chain or a swap.
import time { Date }
import ./district { GradeId }
import ./history { History, OfferId, Request }

// One child's time on one grade's list. With no `until`, they're still waiting.
pub data Wait { student: Text, grade: GradeId, asked: Date, rank: u32?, until: Date? = none }

pub data Lists {
  waits: List<Wait> = [],             // in the order in which they began
  asked: Map<OfferId, Date> = Map(),  // An offer with no request isn't here.
}

// Each holds a position in one of the history's lists.
type Entry = request(Size) | offer(OfferId) | cancellation(Size)

// Within a day, requests come before offers, and cancellations are last.
fn agenda(history: History) -> List<(Date, Entry)> {
  var entries = List<(Date, Entry)>()
  for at, request in history.requests { entries.push((request.date, :request(at))) }
  for id, offer in history.offers { entries.push((offer.made, :offer(id))) }
  for at, it in history.cancellations { entries.push((it.date, :cancellation(at))) }
  entries.sort_by_int(entry => entry.0.day_number())
  entries
}

// An acceptance needs no entry: its offer has ended the wait, and no request counts in between.
pub fn follow(history: History) -> Lists {
  var lists = Lists {}, open = Map<(Text, GradeId), Size>()
  for (date, entry) in agenda(history) {
    match entry {
      :request(number) => {
        Request { student, grade, rank, .. } = history.requests[number]
        at = copy open.get_or_insert((student, grade), lists.waits.size)
        if at == lists.waits.size {
          lists.waits.push(Wait { student, grade, asked: date, rank })
        } else if rank is not none {
          lists.waits[at].rank = rank
        }
      }
      :offer(id) => {
        offer = history.offers[id]
        at = open.swap_remove((offer.student, offer.grade)) else continue
        lists.waits[at].until = date
        lists.asked[id] = lists.waits[at].asked
      }
      :cancellation(number) => {
        cancellation = history.cancellations[number]
        at = open.swap_remove((cancellation.student, cancellation.grade)) else continue
        lists.waits[at].until = date
      }
    }
  }

  lists
}
