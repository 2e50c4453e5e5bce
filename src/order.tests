// The order of the files, and of the rows in them, doesn't change the report.
import random
import ./district { District }
import ./helpers { june, report_of, seats, to_csv }
import ./history { Doubt, Release }
import ./jumble { Ask, Row }
import ./records { Records }
import ./report { Report, Settings }
import ./sheet { BadInput, Source }

fn shuffled_district(edit rng: random.Rng) -> District {
  var rows = seats.lines()
  rng.shuffle(edit rows[1..])
  District.read("seats.csv", rows.join("\n"))
}

// Deals the lines into two logs, and into files that are named for their kind of record.
fn deal(take lines: List<Text>, edit rng: random.Rng) -> List<(Text, Text)> {
  rng.shuffle(edit lines)

  var piles = Map<Text, List<Text>>()
  for line in lines {
    kind = line.words().get(1) else panic("a line has a kind")
    piles.get_or_insert(["log1", "log2", kind, kind][rng.below(4)], []).push(line)
  }

  var files = piles.map((name, pile) => {
    text = to_csv(pile)
    ("{name}.csv", if name.starts_with("log") { text } else { text.replace(",event,", ",note,") })
  })

  rng.shuffle(edit files)
  files
}

// A doubt says where its record was read, and that's all that may differ.
fn without_sources(found: Report) -> Report {
  nowhere = Source { file: "", line: 0 }
  Report { ..found, doubts: found.doubts.map(doubt => Doubt { ..doubt, source: nowhere }) }
}

fn check_any_order(rows: [Row], release: Release, edit rng: random.Rng, asks: [Ask] = []) {
  lines = jumble.lines(rows, asks)
  settings = Settings { opening_day: june(9), slow_after: 1, as_of: june(18), release }
  if jumble.cuts_too_much(rows) {
    expect report_of(lines, settings) fails BadInput { .. }
    expect report_of(lines.reversed(), settings) fails BadInput { .. }
    return
  }

  expected = without_sources(report_of(lines, settings))
  expect without_sources(report_of(lines.reversed(), settings)) == expected

  district = shuffled_district(edit rng)
  var all = Records {}
  for (name, text) in deal(lines, edit rng) { all.add_file(name, text, district) }
  expect without_sources(report.build(district, all, settings)) == expected
}

test "a few records, in any order" (first: Row, rest: List<Row>, release: Release, seed: u64) {
  var rng = random.new(seed)
  check_any_order([first] + rest, release, edit rng)
}

test "a crowd of records, in any order" (rows: [Row; 30], release: Release, seed: u64) {
  var rng = random.new(seed)
  check_any_order(rows, release, edit rng)
}

test "evenly drawn records, in any order" (release: Release, seed: u64) {
  var rng = random.new(seed)
  check_any_order(jumble.draw(edit rng), release, edit rng)
}

test "records with waiting lists, in any order" (release: Release, seed: u64) {
  var rng = random.new(seed)
  asks = jumble.draw_asks(edit rng)
  check_any_order(jumble.draw(edit rng), release, edit rng, asks)
}

test "records with cuts, in any order" (release: Release, seed: u64) {
  var rng = random.new(seed)
  (rows, asks) = jumble.draw_with_lists(edit rng)
  check_any_order(rows + jumble.draw_cuts(rows, edit rng), release, edit rng, asks)
}

test "records with renewals, in any order" (release: Release, seed: u64) {
  var rng = random.new(seed)
  check_any_order(jumble.draw_renewals(edit rng), release, edit rng)
}
