# Reviews

## 2027-01-09, at 95dce2d

Three bugs, and some deliberate rules for the owner to decide on.

Tried, with nothing found:

- 60,000 random logs with cuts, requests and contradictions, under each option. None panicked, gave
  a negative count, filled a closed place or ran its offers past its cut. Shuffling the rows
  changed no chain or total, and dropping the requests changed no move.
- A byte-order mark, semicolons, stray quotes, control characters, bad UTF-8, the years 0 and 9999,
  odd spellings of `places`, cuts to zero and below, the same file twice through a link, a pipe, the
  program's own output, and a full disk.
- A million records over five years, with 200,000 capacity changes, took 8.5 s. 8,000 records under
  one child's name took 1.4 s.

### Bugs

Each is run as `tmp/main --seats seats.csv --opening-day 2026-08-24 log.csv`, with these seats:

    school,grade,capacity,enrolled
    Ash,3,20,20
    Birch,3,20,20
    Cedar,3,20,20

#### 1. An old offer's expiry, filed the next day, ends that day's new offer

Ben's offer runs out on the 14th. The next morning the office records that, and renews the offer
until the 28th. Add `--as-of 2026-08-22`.

    date,event,student,school,grade,expires
    2026-08-01,request,Cara,Ash,3,
    2026-08-10,withdrawal,Ada,Ash,3,
    2026-08-11,offer,Ben,Ash,3,2026-08-14
    2026-08-15,expiry,Ben,Ash,3,
    2026-08-15,offer,Ben,Ash,3,2026-08-28

**Right:** the second offer is still out, so the place has 2 idle days and 10 on offer, and isn't
free. NOTES.md takes a day's "refusals and expiries of older offers" before its new offers, and an
offer with 13 days to run can't have expired. That's the report without the expiry row, or with it
dated the 14th.

**Seen:** `2026-08-15  offered to Ben (no request), expired the same day`, with 9 idle days and 3 on
offer. The waiting list shows 1 place free and Cara next, which invites the office to promise Ben's
place twice. No problem is listed, and the exit code is 0. If Ben accepts on the 25th, the report
shows a third offer, made that day.

#### 2. A child who's offered a real vacancy is reported as half of a swap

Birch has had an empty place since July, and at last offers it to Bob.

    date,event,student,school,grade,from_school
    2026-07-01,withdrawal,Ada,Birch,3,
    2026-08-20,acceptance,Ann,Ash,3,Birch
    2026-08-21,offer,Bob,Birch,3,
    2026-08-25,acceptance,Bob,Birch,3,Ash

**Right:** Bob fills Ada's place after 51 idle days, and that slow offer pushed him past opening
day. Ann takes Ash over capacity. By NOTES.md, a swap is for "when there was no vacancy for them",
and "a child who has a real vacancy on offer is part of that vacancy's chain instead". With Bob's
offer a day earlier, the program does report it that way, with 55 days lost.

**Seen:** `0 chains and 1 swap, with 0 days lost`, and `0 would have been on time`. Ada's place is
under "Openings that were never offered", no slow offer is listed, and nothing says that Ash was
promised a place that it didn't have. The exit code is 0. It's also a swap if Birch has ten empty
places.

#### 3. A `from_school` that's said to be ignored still breaks the chain

Ann moves from Birch to Ash, and then on to Cedar. Her second acceptance still names Birch.

    date,event,student,school,grade,from_school
    2026-07-01,withdrawal,Cy,Cedar,3,
    2026-07-01,withdrawal,Ada,Ash,3,
    2026-07-03,acceptance,Ann,Ash,3,Birch
    2026-07-03,withdrawal,Ann,Birch,3,
    2026-07-05,offer,Ann,Cedar,3,
    2026-07-07,withdrawal,Ann,Ash,3,
    2026-07-08,acceptance,Ann,Cedar,3,Birch
    2026-07-10,acceptance,Dev,Ash,3,

**Right:** Ann moves from Ash to Cedar on the 7th, so Cy's chain has 2 moves and helps 2 families.
The report says that `from_school is ignored`, and that's the answer when the cell is blank. By
NOTES.md, a child who withdraws while an offer is out, and then accepts it, moved on that day.

**Seen:** the problem is listed, with exit code 1. But Cy's chain ends after 1 move with `Ann gave
up no other place`, and her withdrawal from Ash starts a separate chain.

### For the owner to decide

README.md or NOTES.md allows each of these, but they could mislead. All exit with 0.

1. **A cut closes a place that's on offer,** though the ticket closes only those with no offer out.
   This is NOTES.md's open question. Say that Ada leaves on 07-01, Ben is offered her place on
   08-20, and both the cut and his acceptance are on 08-25. Her chain ends closed, his starts over
   capacity, and the 50 idle days that made him late are neither lost nor blamed.
2. **After such a cut, two offers can be out for one place with no warning.** With two places on
   offer and one cut, nothing is under "Places promised twice". The offer that lost its place reads
   `cut short`, as if it had ended, though the family can still accept.
3. **An offer's days don't count while it has no place, so another gets the blame.** Ben is offered
   a place on 07-02, it's cut on 07-03, a slow chain frees another on 08-22, and he accepts on
   08-26. His 55 days show as 4, and the other chain's offer is said to have pushed him.
4. **A late withdrawal takes a child off a waiting list.** Ann moves out of Ash on 07-02, asks to
   come back on 07-05, and Ash files her withdrawal on 07-10. As of 07-09 she's next for Ash. As of
   07-20 she's on no list, and the place is "unwanted".
5. **One child can free two old places.** If Ann's acceptance names Ash and no `from_grade`, but her
   withdrawal is from Ash grade 2, places open in both grades. She's shown as holding two places for
   a day, but no problem is listed.
6. **An early withdrawal hides a late acceptance.** Withdrawing on 08-02 and accepting on 08-25
   gives `0 moves came after opening day`.
7. **`Ben` and `ben` are two children,** so his own acceptance shows as a place promised twice.

## 2027-01-09, second review, at 534bc89

Three more bugs, and more rules for the owner to decide on. The code hasn't changed since the review
above, so all that it lists is still open.

Tried, with nothing else found:

- 20,000 random logs of plausible journeys. Each was run again without the records said to be
  ignored, beside an unrelated district, and with equal places added and cut on one day, and kept
  its chains. Their free places agreed with the waiting lists and the places promised twice.
  Doubling the rows found bug 3, and adding expiry rows found more of bug 1 above. In one log, where
  a child moves three times in a day, a move went over capacity in a grade that ended that day with
  a free place. That wasn't followed up.
- 10,000 logs with no cut gave the same text and exit code as the program before the ticket did.
- Tabs, other separators inside cells, CR line ends, a second row of headings, and a file cut short.
- 800,000 records with slow answers and late withdrawals took about 6 s, whether the district was
  full, overfull or half empty.

### Bugs

Each is run as in the review above, with the same seats.

#### 1. A `from_school` is dropped without a word if the withdrawal came before the latest offer

Ann withdraws from Birch while Ash's offer is out. Ash renews that offer on its last day, and she
accepts, naming Birch.

    date,event,student,school,grade,from_school,expires
    2026-07-01,withdrawal,Ada,Ash,3,,
    2026-08-10,offer,Ann,Ash,3,,2026-08-20
    2026-08-19,withdrawal,Ann,Birch,3,,
    2026-08-20,offer,Ann,Ash,3,,2026-08-25
    2026-08-21,acceptance,Ann,Ash,3,Birch,
    2026-08-22,offer,Bob,Birch,3,,
    2026-08-26,acceptance,Bob,Birch,3,,

**Right:** one chain of 2 moves, in which Ash's slow offer pushed Bob past opening day. README.md
says that "a mover's old place comes from `from_school`", and that's the report with a single offer
that runs to the 25th. If she counts as having left already, then NOTES.md says that naming a school
"which the child has already moved out of" is listed as a problem. The program does neither.

**Seen:** two chains of 1 move, `Ann gave up no other place`, and `0 would have been on time`. No
slow offer or problem is listed, and the exit code is 0. The chain also splits if the offer isn't
renewed and she accepts a day late, or if there's no offer row and she withdraws the day before she
accepts.

#### 2. An offer that's renewed and refused on the day that the old one expires stays out

Add `--as-of 2026-08-22`.

    date,event,student,school,grade,expires
    2026-08-01,request,Cara,Ash,3,
    2026-08-03,withdrawal,Ada,Ash,3,
    2026-08-04,offer,Ben,Ash,3,2026-08-10
    2026-08-10,expiry,Ben,Ash,3,
    2026-08-10,offer,Ben,Ash,3,2026-08-28
    2026-08-10,refusal,Ben,Ash,3,

**Right:** the first offer expired and the second was declined, so the place is free for Cara. Two
offers have two endings, and nothing contradicts. NOTES.md takes a day's endings of older offers,
then its new offers, and then "other refusals and expiries". With the refusal a day later, the
program does match them that way.

**Seen:** the first offer is `declined`, and the second has `no answer in 12 days [slow by 7 days]`.
The waiting list shows 0 places free. The expiry, which is on its offer's own deadline, is listed as
a problem (`Ben has no open offer`), with exit code 1.

#### 3. A transfer that's reversed on its day counts twice if its rows are read twice

Give this file and a copy of it, as with two exports that overlap.

    date,event,student,school,grade,from_school
    2026-07-10,acceptance,Ann,Ash,3,Birch
    2026-07-10,acceptance,Ann,Birch,3,Ash

**Right:** 2 moves, with the repeats listed as problems, as a repeat of the first row alone is. By
rule 1 in NOTES.md, no move is counted twice.

**Seen:** `4 moves by 1 family, in 4 chains`, with four places promised twice. No problem is listed,
and the exit code is 0.

### For the owner to decide

README.md or NOTES.md allows each of these, at least in part, but they could mislead. All but 6 exit
with 0.

1. **An offer is blamed for a move that would have been late anyway, if an overfull grade is in
   between.** Birch has 21 children in 20 places until a place is added on 09-01. Ann leaves it on
   09-02, after a slow offer from Ash, and Bob takes her place on 09-03. He "would have been on
   time". But with Ann's move on 07-02, the program itself shows no place at Birch until 09-01.
   README.md supposes that every day saved carries on, while rule 6 in NOTES.md forbids this.
2. **With waiting lists, accepting a day after the deadline clears a slow offer.** Ben asks on
   07-01, when the place opens, is offered it on 08-15, and accepts on 08-26. If the deadline is
   08-26, he's pushed. If it's 08-25, he has "no request", the day between is "unwanted", and
   nothing is blamed.
3. **A `withdrawal` that means "take us off the list" invents a place.** In a full grade, Ben asks
   on 07-01 and withdraws on 07-10. His request is dropped, and the list shows 1 place free for the
   next child. No problem is listed.
4. **So does a withdrawal on the day of an offer of that same place.** The offer stays out too.
   NOTES.md says that this is listed as a problem, and a day later it is. A test expects none on the
   same day, so either the note or the test should change.
5. **A cut that's entered ahead of time moves the report's date.** With records up to 08-11 and a
   cut for 12-01 at another school, an offer that's out until 08-20 shows as expired, and its place
   as free, with 104 idle days. Only `--as-of` prevents that.
6. **A record that's "ignored" still sets the first date.** A stray refusal at Birch on 02-22 takes
   a place that was empty at Ash from 3 days lost to 184, and gets its offer blamed.
7. **A child who asks again is on no list, if they were offered a place and refused it that same
   day.** That follows the order of a day's records, but NOTES.md also says that they can ask again
   "on that same day".
8. **A cancellation after an offer leaves the offer out.** With no deadline, the place is never free
   for the next child, and no problem is listed.
9. **Two children with one name are one child.** One accepts a place in grade 1, and the other
   leaves grade 5 elsewhere 50 days later. That's shown as one move, with 50 days held twice.
   README.md's limits don't say that `student` has to be unique.
