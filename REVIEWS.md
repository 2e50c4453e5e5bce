# Reviews

## 2027-01-09, at 95dce2d

Three bugs, and some deliberate rules for the owner to decide on.

Tried, with nothing found:

- 60,000 random logs with cuts, requests and contradictions, under each option. None panicked, gave
  a negative count, filled a closed place or ran its offers past its cut. Shuffling the rows
  changed no chain or total, and dropping the requests changed no move.
- A byte-order mark, semicolons, stray quotes, control characters, bad UTF-8, the years 0 and 9999,
  odd spellings of `places`, cuts to zero and below, the same file twice through a link, a pipe, the
  program's own output, and a full disk.
- A million records over five years, with 200,000 capacity changes, took 8.5 s. 8,000 records under
  one child's name took 1.4 s.

### Bugs

Each is run as `tmp/main --seats seats.csv --opening-day 2026-08-24 log.csv`, with these seats:

    school,grade,capacity,enrolled
    Ash,3,20,20
    Birch,3,20,20
    Cedar,3,20,20

#### 1. An old offer's expiry, filed the next day, ends that day's new offer

Ben's offer runs out on the 14th. The next morning the office records that, and renews the offer
until the 28th. Add `--as-of 2026-08-22`.

    date,event,student,school,grade,expires
    2026-08-01,request,Cara,Ash,3,
    2026-08-10,withdrawal,Ada,Ash,3,
    2026-08-11,offer,Ben,Ash,3,2026-08-14
    2026-08-15,expiry,Ben,Ash,3,
    2026-08-15,offer,Ben,Ash,3,2026-08-28

**Right:** the second offer is still out, so the place has 2 idle days and 10 on offer, and isn't
free. NOTES.md takes a day's "refusals and expiries of older offers" before its new offers, and an
offer with 13 days to run can't have expired. That's the report without the expiry row, or with it
dated the 14th.

**Seen:** `2026-08-15  offered to Ben (no request), expired the same day`, with 9 idle days and 3 on
offer. The waiting list shows 1 place free and Cara next, which invites the office to promise Ben's
place twice. No problem is listed, and the exit code is 0. If Ben accepts on the 25th, the report
shows a third offer, made that day.

#### 2. A child who's offered a real vacancy is reported as half of a swap

Birch has had an empty place since July, and at last offers it to Bob.

    date,event,student,school,grade,from_school
    2026-07-01,withdrawal,Ada,Birch,3,
    2026-08-20,acceptance,Ann,Ash,3,Birch
    2026-08-21,offer,Bob,Birch,3,
    2026-08-25,acceptance,Bob,Birch,3,Ash

**Right:** Bob fills Ada's place after 51 idle days, and that slow offer pushed him past opening
day. Ann takes Ash over capacity. By NOTES.md, a swap is for "when there was no vacancy for them",
and "a child who has a real vacancy on offer is part of that vacancy's chain instead". With Bob's
offer a day earlier, the program does report it that way, with 55 days lost.

**Seen:** `0 chains and 1 swap, with 0 days lost`, and `0 would have been on time`. Ada's place is
under "Openings that were never offered", no slow offer is listed, and nothing says that Ash was
promised a place that it didn't have. The exit code is 0. It's also a swap if Birch has ten empty
places.

#### 3. A `from_school` that's said to be ignored still breaks the chain

Ann moves from Birch to Ash, and then on to Cedar. Her second acceptance still names Birch.

    date,event,student,school,grade,from_school
    2026-07-01,withdrawal,Cy,Cedar,3,
    2026-07-01,withdrawal,Ada,Ash,3,
    2026-07-03,acceptance,Ann,Ash,3,Birch
    2026-07-03,withdrawal,Ann,Birch,3,
    2026-07-05,offer,Ann,Cedar,3,
    2026-07-07,withdrawal,Ann,Ash,3,
    2026-07-08,acceptance,Ann,Cedar,3,Birch
    2026-07-10,acceptance,Dev,Ash,3,

**Right:** Ann moves from Ash to Cedar on the 7th, so Cy's chain has 2 moves and helps 2 families.
The report says that `from_school is ignored`, and that's the answer when the cell is blank. By
NOTES.md, a child who withdraws while an offer is out, and then accepts it, moved on that day.

**Seen:** the problem is listed, with exit code 1. But Cy's chain ends after 1 move with `Ann gave
up no other place`, and her withdrawal from Ash starts a separate chain.

### For the owner to decide

README.md or NOTES.md allows each of these, but they could mislead. All exit with 0.

1. **A cut closes a place that's on offer,** though the ticket closes only those with no offer out.
   This is NOTES.md's open question. Say that Ada leaves on 07-01, Ben is offered her place on
   08-20, and both the cut and his acceptance are on 08-25. Her chain ends closed, his starts over
   capacity, and the 50 idle days that made him late are neither lost nor blamed.
2. **After such a cut, two offers can be out for one place with no warning.** With two places on
   offer and one cut, nothing is under "Places promised twice". The offer that lost its place reads
   `cut short`, as if it had ended, though the family can still accept.
3. **An offer's days don't count while it has no place, so another gets the blame.** Ben is offered
   a place on 07-02, it's cut on 07-03, a slow chain frees another on 08-22, and he accepts on
   08-26. His 55 days show as 4, and the other chain's offer is said to have pushed him.
4. **A late withdrawal takes a child off a waiting list.** Ann moves out of Ash on 07-02, asks to
   come back on 07-05, and Ash files her withdrawal on 07-10. As of 07-09 she's next for Ash. As of
   07-20 she's on no list, and the place is "unwanted".
5. **One child can free two old places.** If Ann's acceptance names Ash and no `from_grade`, but her
   withdrawal is from Ash grade 2, places open in both grades. She's shown as holding two places for
   a day, but no problem is listed.
6. **An early withdrawal hides a late acceptance.** Withdrawing on 08-02 and accepting on 08-25
   gives `0 moves came after opening day`.
7. **`Ben` and `ben` are two children,** so his own acceptance shows as a place promised twice.
