// one-seat --seats FILE --opening-day DATE RECORDS...
//
// Reads the files and prints the report. No other module reaches the outside world.
import cli
import io
import json
import system
import time { Date }
import ./district { District }
import ./idle { TooManyDays }
import ./layout
import ./records { Records }
import ./report { Problem, Report, Settings }
import ./sheet { BadInput }

// Reconstructs the chains of school transfers that each vacancy set off. RECORDS are CSV files with
// the columns date, event, student, school and grade. A file with a name such as offers.csv needs
// no event column.
data Options {
  records: RecordFiles,
  seats: cli.File,  // CSV of school, grade, capacity and enrolled, before the first record
  opening_day: Date,  // the first day of school, as YYYY-MM-DD
  slow_after: u32 = report.usual_slow_after,  // days allowed to make an offer, and to answer it
  as_of: Date?,  // report as of this day, and not that of the last record
  wait_for_withdrawal: Bool,  // an old place is free only once a withdrawal says so
  json: Bool,  // print the report as JSON
}

type RecordFiles = List<cli.File> where it.size > 0

Options is cli.Cli {
  records as "RECORDS",
  seats as "--seats FILE",
  opening_day as "--opening-day DATE",
  slow_after as "--slow-after DAYS",
  as_of as "--as-of DATE"
}

fn make_report(options: Options) -> Report {
  district = District.read(options.seats.text(), io.read_text(options.seats.path()))
  var all = Records {}
  for file in options.records {
    all.add_file(file.text(), io.read_text(file.path()), district)
  }

  settings = Settings {
    opening_day: options.opening_day,
    slow_after: options.slow_after,
    as_of: options.as_of,
    release: if options.wait_for_withdrawal { :on_withdrawal } else { :on_acceptance },
  }

  report.build(district, all, settings)
}

// Prints the message on standard error, with any control characters escaped, and returns the code.
fn complain(exit_code: u8, message: Str) -> u8 {
  io.report(exit_code, "one-seat: {system.unquoted_line(message)}")
}

fn main() -> u8 {
  options = cli.read<Options>("one-seat") catch e { return cli.report(e) }
  found = make_report(options) catch e {
    return complain(2, match e {
      io.Error(error) => "{error.unquoted()}"
      BadInput(bad) => "{bad.source}: {bad.message}"
      TooManyDays(_) => "there are too many idle days to add up"
      Problem(:no_records) =>
        "there are no records{options.as_of.map(date => " up to {date}") else ""}"
    })
  }

  output = if options.json { json.encode(found) + "\n" } else { layout.to_text(found) }
  io.with_stdout(print => print(output)) catch e {
    return complain(3, "the report is incomplete: {e}")
  }

  if found.doubts.is_empty() { return 0 }
  complain(1, "the report lists {found.doubts.size.with_noun("problem")} with the records")
}
