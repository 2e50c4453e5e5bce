// Reads a CSV file as an office would export it, and says where it's wrong.
import csv
import json { Json }
import time
import unicode

// Where a row came from.
pub data Source { file: Text, line: Int }

pub Source is Json

pub Source is Shown {
  fn text(self) -> Text { "{@file}:{@line}" }
}

// Input that no report can be made from.
pub data BadInput { source: Source, message: Text }

pub type Sheet {
  file: Str,
  reader: csv.Reader,
  headings: List<Text> = [],
  headings_line: Int = 1,
  repeated: List<Text> = [],  // headings that name several columns
}

// Headings match whatever their case, spaces, hyphens and underscores.
fn heading_key(heading: Str) -> Text {
  var key = ""
  for char in unicode.name_key(heading).chars {
    if not char.is_space() and char is not '_' | '-' | '\u{2010}' | '\u{2011}' {
      key.push_char(char)
    }
  }

  key
}

pub fn Sheet.open(file: Str, text: Str, columns: [Str]) -> Sheet {
  var sheet = Sheet { file, reader: csv.reader(text, csv.guess_separator(text)) }
  if not sheet.skip_blank_rows() { fail sheet.error("the file is empty") }
  sheet.headings = sheet.reader.row.map(cell => heading_key(cell))
  sheet.headings_line = sheet.reader.line

  var seen = Set<Text>()
  for heading in sheet.headings {
    if not seen.add(heading) { sheet.repeated.push_unique(heading) }
  }

  for column in columns {
    if not sheet.has_column(column) { fail sheet.error("there's no column named {column}") }
  }

  sheet
}

pub fn Sheet.has_column(self, column: Str) -> Bool { @position(column) is not none }

// Columns may share a name, as long as nothing reads them.
fn Sheet.position(self, column: Str) -> Size? {
  key = column.replace("_", "")
  if @repeated.has(key) {
    source = Source { file: @file, line: @headings_line }
    fail BadInput { source, message: "two columns are named {column}" }
  }

  @headings.find(key)
}

fn has_content(cells: [Text]) -> Bool { cells.any(cell => not unicode.trim(cell).is_empty()) }

fn Sheet.skip_blank_rows(edit self) -> Bool {
  loop {
    has_row = @reader.next() catch e {
      fail BadInput { source: Source { file: @file, line: e.line }, message: "{e.kind.message()}" }
    }

    if not has_row { return false }
    if has_content(@reader.row) { return true }
  }
}

// Moves to the next row, or returns false at the end. A row may leave off its last cells.
pub fn Sheet.next_row(edit self) -> Bool {
  if not @skip_blank_rows() { return false }
  if @reader.row.size > @headings.size and has_content(@reader.row[@headings.size..]) {
    fail @error("this row has more cells than there are columns")
  }

  true
}

pub fn Sheet.source(self) -> Source { Source { file: @file, line: @reader.line } }

pub fn Sheet.error(self, message: Str) -> BadInput { BadInput { source: @source(), message } }

// Returns none for a blank cell, or if there's no such column.
pub fn Sheet.optional(self, column: Str) -> Str? {
  cell = unicode.trim(try @reader.row.get(try @position(column)))
  if cell.is_empty() { none } else { cell }
}

pub fn Sheet.required(self, column: Str) -> Str {
  @optional(column) else fail @error("this row has no {column}")
}

pub fn Sheet.date(self, column: Str) -> time.Date {
  cell = @required(column)
  time.Date.parse(cell) else fail @error("{column} is \"{cell}\", not a date such as 2026-08-31")
}

pub fn Sheet.count(self, column: Str) -> u32 { @read_digits(column, @required(column)) }

// A count that may have a minus sign before it.
pub fn Sheet.signed_count(self, column: Str) -> Int {
  digits = @required(column).strip_prefix("-") else return @count(column)
  -Int(@read_digits(column, digits))
}

fn Sheet.read_digits(self, column: Str, digits: Str) -> u32 {
  if digits.is_empty() or not digits.bytes.all(byte => byte.is_digit()) {
    fail @error("{column} is \"{@required(column)}\", not a count such as 25")
  }

  if digits.to_int() is some(number) and u32.of(number) is some(count) { return count }
  fail @error("{column} is too large")
}
