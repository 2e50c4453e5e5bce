# Notes

## Open questions about the spec

- **Does a late withdrawal come before a swap?** We say so, as it would if it had been filed on
  time. So a child who could have swapped, but whose offer can have a place that a mover has left,
  is in that mover's chain. A swap still stands if the place that it trades is left that very day.
  We could look for swaps first.
- **When does a chain over capacity start, if the offer first lost a place to another child?** On
  the day of the offer, like any other. So the days for which that offer had the first place are
  lost in both chains, once for each place. We could start it on the day that the offer lost them.

## Rules that must always hold

1. Each accepted move fills exactly one place and frees at most one, so no move is lost or counted
   twice.
2. A declined or expired offer keeps the same vacancy alive. It neither ends a chain nor starts one.
3. A grade never has more vacancies than empty places, or fewer. So a withdrawal from an overfull
   grade opens nothing until enrollment falls below capacity, however late it's filed.
4. A swap neither uses up a vacancy nor makes one.
5. Every day that a place waited is counted once, as idle or as on offer, and belongs to one offer
   at most.
6. No offer is blamed for a move that was on time, or that would have been late anyway.
7. The order of the files, and of the rows in them, doesn't change the chains.

## Other rules that a user would notice

- A mover's old place is free on the day of their withdrawal from it. If there's no withdrawal, but
  the acceptance names the old school, it's free on the day of the acceptance, unless
  `--wait-for-withdrawal` is given.
- A late withdrawal is brought forward for an offer as README.md says. Each such offer frees one
  place: that of the child who accepted first, then who withdraws first, then by name. A child who
  accepts elsewhere on that very day counts, and one who's in a swap doesn't.
- A withdrawal is never a refusal. The child is taken to have had a place there, so it frees one.
  An offer of that place stays out, and is listed as a problem.
- A child who withdraws while an offer from elsewhere is out, and then accepts it, moved on the day
  of the withdrawal.
- `student` has to match exactly, so `Ann` and `ann` are two children, with no warning.
- A place is held twice when one child has two places, or when one place is promised to two
  children. Both are reported.
- The days allowed to make an offer, and to answer it, are calendar days. The records don't show
  waiting lists, so a place that nobody had asked for also counts as idle, and as slow to be
  offered.
- An offer takes its grade's oldest free vacancy, so a chain that reaches a school with older empty
  places usually ends there.
- A swap is children taking each other's places when there was no vacancy for them. The other offers
  are out when the first is accepted, or are made within 7 days after. A child who has a real
  vacancy on offer is part of that vacancy's chain instead.
- A withdrawal belongs to the child's earliest move that hasn't freed a place and hasn't itself been
  given up. With no such move, the child has left, and a new chain starts. A move is given up once
  the child has neither its place nor any that they moved on to from there.
- If a child gives up a move that named their old school, and a later withdrawal or acceptance shows
  them leaving that school, they were there until then. The first move frees nothing.
- An acceptance that names an old school which the child has already moved out of doesn't free it
  again. It's listed as a problem, unless the child still holds a place for which they named it too.
- A child's records for one day are taken in this order: refusals and expiries of older offers, new
  offers, acceptances, other refusals and expiries, and withdrawals. A move out of a place comes
  after the move into it. Withdrawals start with the place that the child has had longest.
- A child who goes and comes back in a day starts from the place that they held, and a withdrawal
  from it that day is part of going. If no earlier record shows which they held, the schools' names
  decide.
- A child who takes a place and later gives it up still counts as a move, and as a family helped.
- A child who gives up two places that they had before the first record isn't listed as holding
  both, since no record says when that began.
- An acceptance with no offer out, even one after the deadline, counts as offered that day. A
  refusal after the deadline changes nothing.
- An offer of a place that the child already has is listed as a problem, but still counts, since the
  mistake may be in another record.
- If two records add the same number of places to a grade on one day, both count, and the second is
  listed as a problem. To add those places with no warning, give their total in one record.
- An offer can be answered on the day that it expires, and its place can be offered again that day.
  One with no deadline stays out until it's answered.
- Within a day, places come free before they're offered, so a whole chain can pass in one day.
- Of the offers that a grade makes on one day, the one that's answered first gets the oldest
  vacancy. On a tie, one that's turned down goes before one that's accepted.
- An offer with no free place behind it gets the next vacancy. If it's accepted first, it takes the
  place that was most recently put on offer to another child. If there's none, the grade goes over
  capacity, and the move starts a chain of its own.
- A child who takes a place from another's offer gets no days from before that offer had it. The
  other offer then waits for the next vacancy.
- A swap counts as done all at once, so it never makes a grade overfull, even for a few days.
- Places that are empty in the seats file count as open from the date of the first record.
- A chain's days lost leave out a last place that's still open, whose days are shown by themselves.
- A move is blamed on each slow offer that was enough by itself to make it late. If none was, all
  the slow offers that led to it share the blame. Days that a place was held twice aren't an
  offer's.
- If a child leaves a grade that has nobody enrolled, the seats file is wrong, and there's no
  report.
