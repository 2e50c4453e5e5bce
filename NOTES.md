# Notes

## Rules that must always hold

1. Each accepted move fills exactly one place and frees at most one, so no move is lost or counted
   twice, even if its record is read twice.
2. A declined or expired offer keeps the same vacancy alive. It neither ends a chain nor starts one.
3. A grade never has more vacancies than empty places, or fewer. So a withdrawal from an overfull
   grade opens nothing until enrollment falls below capacity, however late it's filed.
4. A swap neither uses up a vacancy nor makes one.
5. Every day that a place waited is counted once, as idle, unwanted or on offer, and belongs to one
   offer at most. With waiting lists, a grade never has more idle places than children waiting.
6. No offer is blamed for a move that was on time, or that would have been late anyway, such as one
   first requested after opening day.
7. The order of the files, and of the rows in them, doesn't change the chains.
8. Requests and cancellations never change which moves make up a chain or a swap.
9. A closed place is never filled, and gathers no days after its cut.

## Other rules that a user would notice

These are the ones that neither SPEC.md nor README.md gives.

### A child's records

- A child's records for one day are taken in this order: refusals and expiries of older offers,
  requests, new offers, acceptances, other refusals and expiries, withdrawals, and cancellations. A
  move out of a place comes after the move into it. Withdrawals start with the place that the child
  has had longest.
- A child who goes and comes back in a day starts from the place that they held, and a withdrawal
  from it that day is part of going. If no earlier record shows which they held, the schools' names
  decide.
- A withdrawal is a repeat if it has another's date, child and place, and an acceptance is if it has
  the same old place too. That holds even if the child has moved on in between. Of equal `capacity`
  records, it's the later ones that are listed. To avoid that, give their total in one record.
- If a child leaves a grade that has nobody enrolled, the seats file is wrong, and there's no
  report.

### Offers

- An offer can be answered on the day that it expires, and its place can be offered again that day.
  One with no deadline stays out until it's answered. A refusal after the deadline changes nothing.
  An acceptance with no offer out, even one after the deadline, counts as offered that day, unless a
  withdrawal dates it.
- An expiry that's filed late for an older offer isn't a problem, even if it's given twice. A new
  offer with no deadline is ended by an expiry on any later day.
- An offer of a place that the child already has is listed as a problem, but still counts, since the
  mistake may be in another record. A withdrawal from a place on offer shows that the child had it,
  so that offer is listed too, unless it was made on the very day of the withdrawal.
- Within a day, places come free before they're offered, so a whole chain can pass in one day.
- An offer takes its grade's oldest free vacancy, so a chain that reaches a school with older empty
  places usually ends there. Of the offers that a grade makes on one day, the one that's answered
  first gets the oldest. On a tie, one that's turned down goes before one that's accepted.
- An offer with no free place behind it gets the next vacancy. If it's accepted first, it takes the
  place that was most recently put on offer to another child, but gets no days from before that
  offer had it. The other offer then waits for the next vacancy.
- If there's no such place either, the grade goes over capacity, and the move starts a chain of its
  own. If that offer first lost a place to another child or to a cut, the days for which it had that
  place count in both chains, once for each.

### Moves and old places

- A withdrawal belongs to the child's earliest move that hasn't freed a place and hasn't itself been
  given up. With no such move, the child has left, and a new chain starts.
- A move is given up once the child has neither its place nor any that they moved on to from there.
  It still counts as a move, and as a family helped. If it named their old school, and a later
  withdrawal or acceptance shows them leaving that school, they were there until then, and the first
  move frees nothing.
- When a withdrawal dates a move, the child accepted the offer that was out that day, or the newer
  if it was renewed that very day.
- Each offer that brings a late withdrawal forward frees one place: that of the child who accepted
  first, then who withdraws first, then by name. A child who accepts elsewhere on that very day
  counts, and one who's in a swap doesn't.
- An acceptance that names an old school which the child has already moved out of doesn't free it
  again, and is read as if it named none. It's listed as a problem, unless the child still holds a
  place for which they named it too.
- A chain is stuck while its last move has freed no place, and the child still has one from before
  it. That lasts when they move on from the new place, unless the move is given up. The chain then
  names the old school that the acceptance did, or else the one that they've had longest.
- A child who gives up two places that they had before the first record isn't listed as holding
  both, since no record says when that began.

### Swaps

- The other offers in a swap are out when the first is accepted, or are made within 7 days after. It
  counts as done all at once, so it never makes a grade overfull, even for a few days.
- A child who has a real vacancy on offer is in that vacancy's chain, and not in a swap. That
  includes a mover's place whose late withdrawal can be brought forward, unless the place that the
  swap trades is left that very day. Neither the traded place nor one that's left that day by a move
  over capacity counts as a vacancy, since swaps are judged before anyone goes over capacity.

### Cuts

- A cut closes a place for each empty one that the grade loses, on the cut's own date, and doesn't
  wait for answers. A place is still on offer at the cut if its offer is answered, or expires, that
  day. That offer isn't listed as promised twice, since it had a place when it was made. Adding
  places later opens new ones, and reopens none.
- A cut after the report's date isn't refused for going below zero. A grade's cuts on one day are
  taken smallest first, and the first to go below zero is named. A `places` of `-0` isn't a cut.

### Days and blame

- Places that are empty in the seats file count as open from the report's first date. Requests and
  cancellations can set its last date, but its first only if there are no other records. A
  cancellation can do so even if no file has a request.
- The days allowed to make an offer, and to answer it, are calendar days.
- A chain's days lost leave out a last place that's still open, whose days are shown by themselves.
- A move is blamed on each slow offer that was enough by itself to make it late. If none was, all
  the slow offers that led to it share the blame, except any whose saved days were all stopped
  before it. Days that a place was held twice aren't an offer's.
- The limits on saved days apply to one offer's days, and to several together. Days that a limit
  stops are lost to the rest of the chain too. Whether a grade was overfull is judged at the end of
  each day before its place opened. A child whose offer came before its place did counts as having
  waited until the place came free, though they left the list at the offer.

### Waiting lists

- Accepting elsewhere doesn't end a child's wait. They can ask again on the day of a refusal or an
  expiry. But if the offer was made that day too, they can't ask again until the next.
- A repeated request keeps the first date, and any rank in it replaces the old. Of several ranks on
  one day, the lowest stands.
- A request for a place that the child has, or has on offer, changes nothing. Nor does a
  cancellation by a child who isn't waiting. Neither is listed as a problem. A child has a place
  until their withdrawal's own date, even if that's brought forward. They have it even if only a
  later record shows that, as when their first other record there is a withdrawal or a move out, on
  the request's day or later.
- The summary counts every offer with no request, even one that's in no chain or that only an
  acceptance shows.
- Places are paired with waiting children each evening. First come places whose next offer goes to
  one of those children, even after they've asked again. A child with several such places takes the
  oldest. Then come the rest, in the order that offers would take them.
