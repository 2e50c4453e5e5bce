// Lays a report out as text for a terminal. A section with nothing in it is left out.
import printf
import unicode { Align }
import ./chains { Attempt, Chain, Move, Opening, Step }
import ./idle { IdleGrade }
import ./report { HeldTwice, PromisedTwice, Report }
import ./slow { SlowOffer }
import ./waiting_lists { WaitingList }

type Page { has_lists: Bool, text: Text = "" }

// Names come from the records, so they may hold anything.
fn Page.line(edit self, line: Str) { @text.add("{printf.replace_control_chars(line)}\n") }

fn Page.heading(edit self, title: Str) { @text.add("\n{title}\n{"-".repeat(title.size)}\n") }

// `columns` has a | between headings, and a # before each one that heads numbers.
fn Page.table(edit self, title: Str, columns: Str, take rows: List<List<Text>>) {
  if rows.is_empty() { return }
  @heading(title)
  headings = columns.split('|').list()
  rows.insert(0, headings.map(heading => copy heading.trim_prefix("#")))
  alignments =
    headings.map(heading => if heading.starts_with("#") { Align.right } else { Align.left })
  @text.add(unicode.format_table(rows, alignments))
}

fn days(count: Int) -> Text { count.with_noun("day") }
fn families(count: Int) -> Text { count.with_noun("family", "families") }

pub fn to_text(report: Report) -> Text {
  var page = Page { has_lists: report.has_lists }
  page.summary(report)
  page.table("Records that don't add up", "Record|Problem", report.doubts.map(doubt => [
    "{doubt.source}",
    doubt.message,
  ]))
  page.table(
    "Slow offers that pushed moves past opening day",
    "#Chain|#Step|Place|Child|Outcome|#Days to offer|#Days out|#Pushed alone|#With others",
    report.slow_offers.map(slow_offer_row),
  )
  unwanted = if report.has_lists { "|#Unwanted" } else { "" }
  page.table(
    "Where places sat idle, with no offer out",
    "Place|#Filled|#Idle days|#Still open|#Idle so far|#Days on offer{unwanted}",
    report.idle.map(grade => idle_row(grade, report.has_lists)),
  )
  page.table(
    "Waiting lists",
    "Place|#Waiting|#Free|Next|Since",
    report.waiting_lists.map(waiting_row),
  )
  page.table(
    "Children holding two places",
    "Child|Kept|Took|Since|Until|#Days",
    report.held_twice.map(held_twice_row),
  )
  page.table(
    "Places promised twice",
    "Offered|Place|To|But|Outcome",
    report.promised_twice.map(promised_twice_row),
  )
  page.table("Swaps, which needed no vacancy", "#Swap|Accepted|Child|From|To", swap_rows(report))
  page.table(
    "Openings that were never offered",
    "Since|Place|#Places|Cause",
    report.never_offered.map(it => ["{it.date}", "{it.place}", it.places.with_commas(), cause(it)]),
  )
  page.table("Capacity cuts", "Date|Place|#Places", report.cuts.map(it => [
    "{it.date}",
    "{it.place}",
    it.places.with_commas(),
  ]))
  page.table(
    "Left an overfull grade, so no place opened",
    "Date|Child|Place",
    report.opened_nothing.map(it => ["{it.date}", it.student, "{it.place}"]),
  )
  for at, chain in report.chains { page.chain(at + 1, chain) }
  page.text
}

fn Page.summary(edit self, report: Report) {
  totals = report.totals
  moves = "{totals.moves.with_noun("move")} by {families(totals.families)}"
  groups = "{report.chains.size.with_noun("chain")} and {report.swaps.size.with_noun("swap")}"
  @line("Vacancy chains from {report.first_record} to {report.as_of}")
  @line("{moves}, in {groups}, with {days(totals.days_lost)} lost.")
  @line("{totals.late_moves.with_noun("move")} came after opening day, {report.opening_day}.")
  if totals.late_moves > 0 {
    slow = "offers that took over {days(report.slow_after)} to make or answer"
    @line("{totals.pushed_moves.with_commas()} would have been on time but for {slow}.")
  }

  if report.has_lists {
    open = report.waiting_lists.sum(list => list.children.size).with_noun("request")
    unasked = report.offers_with_no_request.with_noun("offer")
    @line("Waiting lists: {open} still open, {unasked} with no request.")
  }
}

fn slow_offer_row(slow: SlowOffer) -> List<Text> {
  offer = slow.offer
  counts = [offer.idle_days_before, offer.days_out, slow.pushed_alone, slow.pushed_with_others]
  names: List<Text> = [
    if slow.swap is some(swap) { "swap {swap}" } else { "{slow.chain else panic("it's in one")}" },
    "{slow.step}",
    "{slow.place}",
    offer.student,
    offer.outcome.name,
  ]
  names + counts.map(count => count.with_commas())
}

fn idle_row(grade: IdleGrade, has_lists: Bool) -> List<Text> {
  var counts: List<Int> = [
    grade.filled,
    grade.idle_days_until_filled,
    grade.still_open,
    grade.idle_days_still_open,
    grade.offer_days,
  ]
  if has_lists { counts.push(grade.unwanted_days) }
  ["{grade.place}"] + counts.map(count => count.with_commas())
}

fn waiting_row(list: WaitingList) -> List<Text> {
  next = list.children[0]
  [
    "{list.place}",
    list.children.size.with_commas(),
    list.free.with_commas(),
    next.student,
    "{next.asked}",
  ]
}

fn held_twice_row(held: HeldTwice) -> List<Text> {
  until = held.until.map(date => "{date}") else "still held"
  [held.student, "{held.kept}", "{held.taken}", "{held.since}", until, held.days.with_commas()]
}

fn promised_twice_row(promise: PromisedTwice) -> List<Text> {
  obstacle = promise.rival.map(rival => "it was on offer to {rival}") else "the grade was full"
  ["{promise.date}", "{promise.place}", promise.student, obstacle, promise.outcome.name]
}

fn swap_rows(report: Report) -> List<List<Text>> {
  var rows = List<List<Text>>()
  for at, swap in report.swaps {
    for move in swap.moves {
      from = move.from else panic("each move in a swap frees a place")
      rows.push(["{at + 1}", "{move.accepted}", move.student, "{from}", "{move.to}"])
    }
  }

  rows
}

fn cause(opening: Opening) -> Text {
  match opening.cause {
    :empty_at_start => "empty when the records began"
    :added_capacity => "capacity was added"
    :withdrawal => "{opening.student else panic("a withdrawal names its child")} withdrew"
    :over_capacity => "no vacancy, so the grade went over capacity"
  }
}

fn Page.chain(edit self, number: Int, chain: Chain) {
  @heading(
    "Chain {number}: {chain.moves.with_noun("move")}, {families(chain.families)} helped, "
      + "{days(chain.days_lost)} lost"
  )
  @line("Starts on {chain.opening.date} at {chain.opening.place}: {cause(chain.opening)}.")
  for at, step in chain.steps {
    @line("{at + 1}. {step.place}: {cost(step)}")
    for attempt in step.offers { @line("   {attempt.since}  {offer(attempt, @has_lists)}") }
    if step.move is some(move) { @move(move, step.held_twice_days) }
  }

  last = chain.steps[chain.steps.size - 1]
  @line(match chain.ending {
    :still_open => "Ends with this place still open."
    :no_old_place => "Ends here: {mover(last)} gave up no other place."
    :still_held => {
      place = last.move?.still_holds else panic("the ending says so")
      "Stuck here: {mover(last)} still holds a place at {place}."
    }
    :overfull => "Ends here: {mover(last)} left an overfull grade, so no place opened."
    :closed => "Ends here: this place was closed on {last.closed else panic("the ending says so")}."
  })
}

fn mover(step: Step) -> Str { step.move?.student else panic("this step was filled") }

fn cost(step: Step) -> Text {
  shares = [
    (step.idle_days, "idle"),
    (step.offer_days, "on offer"),
    (step.held_twice_days, "held twice"),
  ]
  if step.move is none {
    total = days(step.days_lost() + step.unwanted_days)
    state = if step.closed is none { "open for" } else { "closed after" }
    return "{state} {total}{breakdown(shares[..] + [(step.unwanted_days, "unwanted")])}"
  }

  unwanted = if step.unwanted_days > 0 {
    ", {step.unwanted_days.with_commas()} unwanted"
  } else {
    ""
  }

  "{days(step.days_lost())} lost{breakdown(shares)}{unwanted}"
}

fn breakdown(shares: [(Int, Str)]) -> Text {
  parts = shares
    .filter(((count, _)) => count > 0)
    .map(((count, label)) => "{count.with_commas()} {label}")

  if parts.is_empty() { "" } else { " ({parts.join(", ")})" }
}

fn offer(attempt: Attempt, has_lists: Bool) -> Text {
  after = if attempt.days_out == 0 { "the same day" } else { "after {days(attempt.days_out)}" }
  outcome = match attempt.outcome {
    :unanswered => "no answer in {days(attempt.days_out)}"
    :overtaken => "taken by another child {after}"
    :closed => "cut short {after}"
    :declined | :expired | :accepted => "{attempt.outcome.name} {after}"
  }

  asked = match attempt.asked {
    some(date) => " (asked {date})"
    none => if has_lists { " (no request)" } else { "" }
  }

  promised = if attempt.made < attempt.since { " (promised {attempt.made})" } else { "" }
  slow = if attempt.days_over > 0 { " [slow by {days(attempt.days_over)}]" } else { "" }
  "offered to {attempt.student}{asked}{promised}, {outcome}{slow}"
}

fn Page.move(edit self, move: Move, held_twice_days: Int) {
  action = if move.from is some(from) { "moves from {from}" } else { "takes the place" }
  timing = match move.timing {
    :on_time => ""
    :late => " [after opening day]"
    :pushed_late => " [pushed past opening day]"
  }

  @line("   {move.accepted}  {move.student} {action}{timing}")
  if held_twice_days > 0 and move.left is some(left) {
    @line("   {left}  {move.student} gives up the old place")
  }
}
