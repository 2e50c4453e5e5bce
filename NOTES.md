# Notes

## Open questions about the spec

- **What do the records look like?** The spec names five kinds and no format. We read CSV, and we
  also ask for each grade's capacity and starting enrollment, without which nobody can tell that a
  grade is overfull. The program has seen only made-up records. Two slips in real ones would cut
  chains short with no warning: a heading such as `from-school` is ignored as another column, and
  `Ann` and `ann` are two children. We could refuse near misses instead.
- **When did a child move, if they withdrew before accepting?** On the day of the withdrawal, if the
  offer was out by then. So a family that withdraws on the 2nd and accepts on the 25th is shown as
  accepting on the 2nd, and is neither slow nor late. We could keep the acceptance's own date.
- **What is a place held twice?** It could be one child in two places, or one place promised to two
  children. We report both.
- **What is a slow offer?** The spec gives no number. We allow 5 calendar days to make an offer and
  5 to answer it. The records don't show waiting lists, so a place that nobody had asked for also
  counts as idle, and as slow to be offered.
- **Can a withdrawal mean that an offer was turned down?** We take it that the child had a place
  there, so it opens a vacancy and the offer stays out, and we list the offer as a problem. If the
  center records refusals that way, they should be read as refusals.
- **Which vacancy does an offer belong to, when a grade has several?** The records don't say. We
  take the oldest that's free, so a chain that reaches a school with older empty places usually ends
  there.
- **What is a swap?** Children who take each other's places when there was no vacancy for them. We
  ask that the other offers are out when the first is accepted, or are made within 7 days after. A
  child who has a real vacancy on offer is part of that vacancy's chain instead.

## Rules that must always hold

1. Each accepted move fills exactly one place and frees at most one, so no move is lost or counted
   twice.
2. A declined or expired offer keeps the same vacancy alive. It neither ends a chain nor starts one.
3. A grade never has more vacancies than empty places, or fewer. So a withdrawal from an overfull
   grade opens nothing until enrollment falls below capacity, however late it's filed.
4. A swap neither uses up a vacancy nor makes one.
5. Every day that a place waited is counted once, as idle or as on offer, and belongs to one offer at
   most.
6. No offer is blamed for a move that was on time, or that would have been late anyway.
7. The order of the files, and of the rows in them, doesn't change the chains.

## Other rules that a user would notice

- A mover's old place is free on the day of their withdrawal from it. If there's no withdrawal, but
  the acceptance names the old school, it's free on the day of the acceptance, unless
  `--wait-for-withdrawal` is given.
- A late withdrawal is brought forward for an offer as README.md says. Each such offer frees one
  place: that of the child who accepted first, then who withdraws first, then by name. A child who
  accepts elsewhere on that very day counts, and one who's in a swap doesn't.
- A withdrawal belongs to the child's earliest move that hasn't freed a place and hasn't itself been
  given up. With no such move, the child has left, and a new chain starts. A move is given up once
  the child has neither its place nor any that they moved on to from there.
- If a child gives up a move that named their old school, and a later withdrawal or acceptance shows
  them leaving that school, they were there until then. The first move frees nothing.
- An acceptance that names an old school which the child has already moved out of doesn't free it
  again. It's listed as a problem, unless the child still holds a place for which they named it too.
- A child's records for one day are taken in this order: refusals and expiries of older offers, new
  offers, acceptances, other refusals and expiries, and withdrawals. A move out of a place comes
  after the move into it. Withdrawals start with the place that the child has had longest.
- A child who goes and comes back in a day starts from the place that they held, and a withdrawal
  from it that day is part of going. If no earlier record shows which they held, the schools' names
  decide.
- A child who takes a place and later gives it up still counts as a move, and as a family helped.
- A child who gives up two places that they had before the first record isn't listed as holding
  both, since no record says when that began.
- An acceptance with no offer out, even one after the deadline, counts as offered that day. A
  refusal after the deadline changes nothing.
- An offer of a place that the child already has is listed as a problem, but still counts, since the
  mistake may be in another record.
- If two records add the same number of places to a grade on one day, both count, and the second is
  listed as a problem. To add those places with no warning, give their total in one record.
- An offer can be answered on the day that it expires, and its place can be offered again that day.
  One with no deadline stays out until it's answered.
- Within a day, places come free before they're offered, so a whole chain can pass in one day.
- Of the offers that a grade makes on one day, the one that's answered first gets the oldest
  vacancy. On a tie, one that's turned down goes before one that's accepted.
- An offer with no free place behind it gets the next vacancy. If it's accepted first, it takes the
  place that was most recently put on offer to another child. If there's none, the grade goes over
  capacity, and the move starts a chain of its own.
- A child who takes a place from another's offer gets no days from before that offer had it. The
  other offer then waits for the next vacancy. If it goes over capacity, its chain still starts on
  the day that it was made.
- A swap counts as done all at once, so it never makes a grade overfull, even for a few days.
- Places that are empty in the seats file count as open from the date of the first record.
- A chain's days lost leave out a last place that's still open, whose days are shown by themselves.
- A move is blamed on each slow offer that was enough by itself to make it late. If none was, all
  the slow offers that led to it share the blame. Days that a place was held twice aren't an
  offer's.
- If a child leaves a grade that has nobody enrolled, the seats file is wrong, and there's no
  report.
