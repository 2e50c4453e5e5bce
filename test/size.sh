#!/bin/sh
set -eu
# Runs the built program on more records than the largest district has in a year, and on the shapes
# that are hardest for it. Each case checks the totals and prints its time. None needs more
# than a few seconds, so one that uses 20 s of processor time has work that's growing too fast.

check() {
  start=$(date +%s)
  (ulimit -t 20; "$PROGRAM" --seats seats.csv --opening-day 2026-08-24 log.csv > out) ||
    { echo "$1: failed, or took too long"; exit 1; }
  grep -qF -- "$2" out || { echo "$1: expected '$2', but got: $(head -n 4 out)"; exit 1; }
  echo "$1: $(( $(wc -l < log.csv) - 1 )) records in $(( $(date +%s) - start )) s"
}

# Writes seats.csv with this many schools and grades, all full.
seats() {
  awk -v schools="$1" -v grades="$2" -v size="$3" 'BEGIN {
    print "school,grade,capacity,enrolled"
    for (s = 0; s < schools; s++) for (g = 0; g < grades; g++) print "S" s "," g "," size "," size
  }' > seats.csv
}

# Writes log.csv by an awk program, which can call row, cut and pick.
log() {
  awk '
    function row(day, event, child, school, grade, from) {
      printf "2026-%02d-%02d,%s,%s,S%d,%d,%s\n", 3 + int(day / 28), 1 + day % 28, event, child, school, grade, from
    }
    function cut(day, school, grade, places) { row(day, "capacity", "", school, grade, "," (-places)) }
    function pick(count) { return int(rand() * count) }
    BEGIN { print "date,event,student,school,grade,from_school,places" }
  '"$1" > log.csv
}

seats 1800 13 100
log 'BEGIN {
  for (chain = 0; chain < 50000; chain++) {
    day = pick(120); school = pick(1800); grade = pick(13)
    row(day, "withdrawal", "w" chain, school, grade)
    for (step = 0; step < 4; step++) {
      child = chain "-" step
      row(day += pick(8), "offer", "r" child, school, grade)
      row(day += pick(8), "refusal", "r" child, school, grade)
      row(day += pick(3), "offer", child, school, grade)
      row(day += pick(8), "acceptance", child, school, grade)
      school = (school + 1 + pick(1799)) % 1800
      row(day += pick(3), "withdrawal", child, school, grade)
    }
  }
}'
check "a large district" "200,000 moves by 200,000 families"

# Where two chains cross, the older vacancy is offered, so some withdrawals are never taken up.
[ "$(grep -c ' withdrew' out)" = 50000 ] || { echo "expected 50,000 openings"; exit 1; }

# Each child asks on the first day, or on the day of their offer, and for one other grade too.
awk -F, -v OFS=, '{ print } $2 == "offer" {
  $2 = "request"; if (NR % 2) $1 = "2026-03-01"; print
  $5 = ($5 + 1) % 13; print
}' log.csv > lists.csv
mv lists.csv log.csv
check "a large district with waiting lists" "400,000 requests still open, 0 offers with no request"

# Each offer lasts a day, and its expiry is filed with the next morning's renewal.
awk 'BEGIN {
  print "date,event,student,school,grade,expires"
  for (n = 0; n < 100000; n++) {
    school = n % 1799; grade = n % 13
    for (day = 1; day <= 4; day++) {
      printf "2026-07-0%d,offer,%d,S%d,%d,2026-07-0%d\n", day, n, school, grade, day
      printf "2026-07-0%d,expiry,%d,S%d,%d,\n", day + 1, n, school, grade
    }
    printf "2026-07-01,withdrawal,%d,S%d,%d,\n", n, school + 1, grade
    printf "2026-07-05,acceptance,%d,S%d,%d,\n", n, school, grade
  }
}' > log.csv
check "every offer renewed after its child's withdrawal" "100,000 moves by 100,000 families"
! grep -q expired out || { echo "expected no renewed offer to be shown"; exit 1; }

seats 1 1 100000
log 'BEGIN {
  for (n = 0; n < 100000; n++) {
    row(pick(28), "withdrawal", "w" n, 0, 0); row(pick(250), "request", n, 0, 0); row(250 + pick(28), "acceptance", n, 0, 0)
  }
}'
check "every place in one grade free for months, as its list grows" "in 100,000 chains"

log 'BEGIN {
  split("request offer refusal", events)
  for (n = 0; n < 100000; n++) for (e = 1; e <= 3; e++) printf "%d-01-%02d,%s,ann,S0,0\n", 2026 + int(n / 25), 1 + n % 25, events[e]
}'
check "one child who asks again and again" "0 requests still open, 0 offers with no request"

# A day's cuts to a grade all differ in size, since equal ones would be listed as problems.
seats 1 1 300000
log 'BEGIN {
  for (n = 0; n < 300000; n++) {
    row(0, "withdrawal", "w" n, 0, 0)
    if (n < 200000) row(1, "offer", n, 0, 0)
    if (n < 100000) row(2, "refusal", n, 0, 0); else if (n < 150000) row(270, "acceptance", n, 0, 0)
  }
  for (day = 3; day < 253; day++) for (places = 1; places <= 15; places++) cut(day, 0, 0, 10 * places)
}'
check "every place in one grade cut, whether free or on offer" "50,000 moves by 50,000 families, in 250,000 chains"
[ "$(grep -c 'cut short' out)" = 100000 ] || { echo "expected 100,000 offers to lose places"; exit 1; }

seats 100001 1 20
log 'BEGIN { for (n = 0; n < 100000; n++) row(0, "acceptance", n, n, 0, "S" n + 1) }'
check "one long chain in a day, from over capacity" "Chain 1: 100,000 moves"

log 'BEGIN {
  for (n = 0; n < 100000; n++) { row(0, "acceptance", n, n, 0); row(9, "withdrawal", n, n + 1, 0) }
}'
check "one long chain in a day, with every withdrawal filed late" "Chain 1: 100,000 moves"

seats 500 1 100000
log 'BEGIN {
  for (n = 0; n < 100000; n++) {
    row(pick(2), "acceptance", n, 1, 0); row(9 + pick(50), "withdrawal", n, 0, 0); row(1, "acceptance", "a" n, 0, 0)
  }
}'
check "every place in one grade refilled before its withdrawal" "in 100,000 chains"

log 'BEGIN {
  for (n = 0; n < 100000; n++) { to = pick(499); row(0, "acceptance", n, to, 0, "S" to + 1 + pick(499 - to)) }
}'
check "moves into full grades that never form a loop" "and 0 swaps"

log 'BEGIN {
  for (n = 0; n < 100000; n++) { to = pick(500); row(0, "acceptance", n, to, 0, "S" (to + 1 + pick(499)) % 500) }
}'
check "moves into full grades that form many loops" "100,000 moves by"

log 'BEGIN {
  for (n = 0; n < 100000; n++) {
    row(0, "withdrawal", "w" n, 0, 0); row(1, "offer", "o" n, 0, 0); row(2, "acceptance", n, 0, 0)
  }
}'
check "every place in one grade promised twice" "in 100,000 chains"

seats 1800 1 100000
log 'BEGIN {
  for (n = 0; n < 150000; n++) {
    low = pick(1799); high = low + 1 + pick(1799 - low)
    if (pick(20)) row(0, "acceptance", n, low, 0, "S" high); else row(0, "acceptance", n, high, 0, "S" low)
  }
}'
check "moves into full grades whose few loops are soon used up" "150,000 moves by"

# Most moves go down the order of the schools. The few that lead back often can't join a swap.
for way_back in "has a vacancy" "follows another move" "is a mix"; do
  log 'BEGIN {
    way = "'"$way_back"'"
    for (n = 0; n < 100000; n++) {
      low = pick(1799); high = low + 1 + pick(1799 - low)
      kind = way == "is a mix" ? pick(3) : way == "has a vacancy" ? 0 : 1
      if (pick(20)) {
        row(2, "acceptance", n, low, 0, "S" high)
      } else if (kind == 0) {
        row(0, "withdrawal", "w" n, high, 0); row(0, "offer", n, high, 0); row(20, "acceptance", n, high, 0, "S" low)
      } else if (kind == 1) {
        row(2, "acceptance", n, low, 0, "S" high); row(4, "acceptance", n, (low + 1 + pick(1799)) % 1800, 0, "S" low)
      } else {
        row(2, "acceptance", n, high, 0, "S" low)
      }
    }
  }'
  check "moves into full grades where the way back $way_back" "by 100,000 families"
done
