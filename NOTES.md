# Notes

## Rules that must always hold

1. Each accepted move fills exactly one place and frees at most one, so no move is lost or counted
   twice, even if its record is read twice.
2. A declined or expired offer keeps the same vacancy alive. It neither ends a chain nor starts one.
3. A grade never has more vacancies than empty places, or fewer. So a withdrawal from an overfull
   grade opens nothing until enrollment falls below capacity, however late it's filed.
4. A swap neither uses up a vacancy nor makes one.
5. Every day that a place waited is counted once, as idle, unwanted or on offer, and belongs to one
   offer at most. With waiting lists, a grade never has more idle places than children waiting.
6. No offer is blamed for a move that was on time, or that would have been late anyway, such as one
   first requested after opening day.
7. The order of the files, and of the rows in them, doesn't change the chains.
8. Requests and cancellations never change which moves make up a chain or a swap.
9. A closed place is never filled, and gathers no days after its cut.

## Other rules that a user would notice

- A mover's old place is free on the day of their withdrawal from it. If there's no withdrawal, but
  the acceptance names the old school, it's free on the day of the acceptance, unless
  `--wait-for-withdrawal` is given.
- A late withdrawal is brought forward for an offer as README.md says. Each such offer frees one
  place: that of the child who accepted first, then who withdraws first, then by name. A child who
  accepts elsewhere on that very day counts, and one who's in a swap doesn't.
- A late withdrawal is brought forward before a swap is looked for. So a child who could have
  swapped, but whose offer can have a place that a mover has left, is in that mover's chain. A swap
  still stands if the place that it trades is left that very day.
- A withdrawal is never a refusal. The child is taken to have had a place there, so it frees one.
  An offer of that place stays out, and is listed as a problem unless it was made that very day.
- A child who withdraws while an offer from elsewhere is out, and then accepts it, moved on the day
  of the withdrawal. That holds if it expired, but was renewed or accepted by the next day, any
  number of times. They accepted the offer that was out when they withdrew, or the newer if it was
  renewed that very day. Its later renewals aren't shown or counted.
- `student` has to match exactly, so `Ann` and `ann` are two children, with no warning.
- A place is held twice when one child has two places, or when one place is promised to two
  children. Both are reported.
- The days allowed to make an offer, and to answer it, are calendar days. If no file has a
  request, a place that nobody had asked for also counts as idle, and as slow to be offered.
- An offer takes its grade's oldest free vacancy, so a chain that reaches a school with older empty
  places usually ends there.
- A swap is children taking each other's places when there was no vacancy for them. The other offers
  are out when the first is accepted, or are made within 7 days after. A child who has a real
  vacancy on offer is part of that vacancy's chain instead.
- A swap is judged on the day of its first acceptance. A child whose offer comes later can't be in
  it if their new grade has a free place that day, other than the one to be traded. A place
  that's left that day by a move over capacity doesn't count, since swaps are judged first.
- A withdrawal belongs to the child's earliest move that hasn't freed a place and hasn't itself been
  given up. With no such move, the child has left, and a new chain starts. A move is given up once
  the child has neither its place nor any that they moved on to from there.
- If a child gives up a move that named their old school, and a later withdrawal or acceptance shows
  them leaving that school, they were there until then. The first move frees nothing.
- An acceptance that names an old school which the child has already moved out of doesn't free it
  again, and is read as if it named none. It's listed as a problem, unless the child still holds a
  place for which they named it too.
- A child's records for one day are taken in this order: refusals and expiries of older offers,
  requests, new offers, acceptances, other refusals and expiries, withdrawals, and cancellations. A
  move out of a place comes after the move into it. Withdrawals start with the place that the child
  has had longest.
- A child who goes and comes back in a day starts from the place that they held, and a withdrawal
  from it that day is part of going. If no earlier record shows which they held, the schools' names
  decide.
- An acceptance that repeats another's date, child, place and old place is ignored, and listed as a
  problem, even if the child has moved on in between. So is a withdrawal that repeats another's
  date, child and place.
- A child who takes a place and later gives it up still counts as a move, and as a family helped.
- A chain is stuck while its last move has freed no place, and the child still has one from before
  it. That lasts when they move on from the new place, unless the move is given up. The chain then
  names the old school that the acceptance did, or else the one that they've had longest.
- A child who gives up two places that they had before the first record isn't listed as holding
  both, since no record says when that began.
- An acceptance with no offer out, even one after the deadline, counts as offered that day,
  unless a withdrawal dates it. A refusal after the deadline changes nothing.
- Once an offer has run past its deadline with no expiry on record, the child's next expiry there is
  that offer's, if it's dated on the day of their latest offer there or before that one's deadline.
  It changes nothing, and isn't a problem, even if it's given twice. A new offer with no deadline is
  ended by an expiry on any later day.
- An offer of a place that the child already has is listed as a problem, but still counts, since the
  mistake may be in another record.
- If two records add the same number of places to a grade on one day, both count, and the second is
  listed as a problem. To add those places with no warning, give their total in one record.
- Two equal cuts to a grade on one day also both count, and the second is listed as a problem.
- A cut lowers capacity from its date, and closes a place for each empty one that the grade loses.
  Free places go first, newest first, and then places on offer, newest first. What's left of the cut
  makes the grade overfull. Adding places later opens new ones, and reopens none.
- A cut that's larger than the grade's free places closes places on offer on the cut's own date, and
  doesn't wait for their answers. That keeps rules 2 and 3.
- A day's cuts come after its added places, and before its other records. So a place is still on
  offer at the cut if its offer is answered, or expires, that day.
- An offer whose place is closed stays out, and goes on as one with no free place behind it. The
  closed place shows it as cut short. It isn't listed as promised twice, since it had a place when
  it was made.
- A cut that takes capacity below zero is refused, unless it's after the report's date. A grade's
  cuts on one day are taken smallest first, and the first to go below zero is named.
- A `places` of `-0` adds no places, as `0` does, and isn't a cut.
- The table of cuts gives each cut's own size, even if it closed fewer places.
- An offer can be answered on the day that it expires, and its place can be offered again that day.
  One with no deadline stays out until it's answered.
- Within a day, places come free before they're offered, so a whole chain can pass in one day.
- Of the offers that a grade makes on one day, the one that's answered first gets the oldest
  vacancy. On a tie, one that's turned down goes before one that's accepted.
- An offer with no free place behind it gets the next vacancy. If it's accepted first, it takes the
  place that was most recently put on offer to another child. If there's none, the grade goes over
  capacity, and the move starts a chain of its own.
- A chain over capacity starts on the day of its offer, even if that offer first lost a place to
  another child or to a cut. The days for which it had the first place count in both chains, once
  for each.
- A child who takes a place from another's offer gets no days from before that offer had it. The
  other offer then waits for the next vacancy.
- A swap counts as done all at once, so it never makes a grade overfull, even for a few days.
- Places that are empty in the seats file count as open from the report's first date. Requests and
  cancellations can set its last date, but its first only if there are no other records. A
  cancellation can do so even if no file has a request.
- A chain's days lost leave out a last place that's still open or was closed, whose days are shown
  by themselves.
- A move is blamed on each slow offer that was enough by itself to make it late. If none was, all
  the slow offers that led to it share the blame, except any whose saved days were all stopped
  before it. Days that a place was held twice aren't an offer's.
- Where a move frees a place, the days that earlier offers could have saved are cut to the days from
  when that grade last stopped being overfull until the place opened, and stay cut. Overfull is
  judged at the end of each earlier day. That goes with or without waiting lists, for one offer's
  days and for several together.
- If a child leaves a grade that has nobody enrolled, the seats file is wrong, and there's no
  report.
- A child waits for a grade from their request until its offer, their acceptance there, or their
  cancellation. Accepting elsewhere doesn't end that. After a refusal or expiry they must ask again,
  which they can do on that same day, unless the offer was made that day too.
- A repeated request keeps the first date, and any rank in it replaces the old. Of several ranks on
  one day, the lowest stands.
- A request for a place that the child has, or has on offer, changes nothing. Nor does a
  cancellation by a child who isn't waiting. Neither is listed as a problem. A child has a place
  until their withdrawal's own date, even if that's brought forward.
- A child has a place even if only a later record shows it. So a request changes nothing if the
  child's first other record there is a withdrawal, or a move out, on that day or later.
- An offer to a child who isn't waiting has no request, and counts as asked for that day. The
  summary counts every such offer, even one that's in no chain or that only an acceptance shows.
- Each evening, a grade's places with no offer out are paired with its waiting children, one each.
  First come places whose next offer goes to one of those children, even after they've asked again.
  A child with several such places takes the oldest. Then come the rest, in the order that offers
  would take them. A paired place is idle that day, and the others are unwanted.
- With waiting lists, an offer's days to offer start when its child asked or when the place came
  free for it, whichever is later.
- Days that earlier offers could have saved don't carry past a day on which the chain's place was
  unwanted. At an accepted offer, they're cut to the days that its child had already waited when the
  place came free for it, and stay cut. That goes for one offer's days, and for several together.
- For blame, a child whose offer came before its place did has gone on waiting until the place came
  free, though they left the list at the offer.
