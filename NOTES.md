# Notes

## Open questions about the spec

- **What do the records look like?** The spec names five kinds and no format. We read CSV, and we
  also ask for each grade's capacity and starting enrollment, without which nobody can tell that a
  grade is overfull.
- **When is a mover's old place free?** On the day of the child's withdrawal from it. If there's no
  withdrawal, but the acceptance names the old school, we take it to be free on the day of the
  acceptance.
- **What is a place held twice?** It could be one child in two places, or one place promised to two
  children. We report both.
- **What is a slow offer?** The spec gives no number. We allow 5 calendar days to make an offer and
  5 to answer it.
- **What is a swap?** Children who take each other's places when there was no vacancy for them. We
  ask that the other offers are out when the first is accepted, or are made within 7 days after. A
  child who has a real vacancy on offer is part of that vacancy's chain instead.

## Rules that must always hold

1. Each accepted move fills exactly one place and frees at most one, so no move is lost or counted
   twice.
2. A declined or expired offer keeps the same vacancy alive. It neither ends a chain nor starts one.
3. A grade never has more vacancies than empty places, or fewer. So a withdrawal from an overfull
   grade opens nothing until enrollment falls below capacity.
4. A swap neither uses up a vacancy nor makes one.
5. Every day that a place waited is counted once, as idle or as on offer.
6. No offer is blamed for a move that was on time, or that would have been late anyway.
7. The order of the files, and of the rows in them, doesn't change the chains.
