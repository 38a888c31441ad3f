// Reads a deployments file, which is CSV as a spreadsheet saves it. README.md describes it.
import csv
import time { Timestamp }
import unicode
import ./deployments { Deployment, Deployments, Overlap }
import ./field { billion }
import ./position { Time }

pub data DeploymentsError { line: Int, message: Text }

// `line` is where the row begins, since a quoted cell may hold line breaks.
data Row { line: Int, cells: List<Text> }

// Where each of the four columns is, and how many there are in all.
data Columns { animal: Size, collar: Size, start: Size, end: Size, count: Size }

pub fn parse(bytes: [u8]) -> Deployments {
  rows = split(text_of(bytes))
  header = rows.first() else fail DeploymentsError {
    line: 1,
    message: "expected a header with `animal`, `collar`, `start` and `end`",
  }

  columns = Columns {
    animal: header.column("animal"),
    collar: header.column("collar"),
    start: header.column("start"),
    end: header.column("end"),
    count: header.cells.size,
  }

  body = rows[1..]
  listed = body.map(row => row.deployment(columns))
  Deployments.of(listed) catch overlap { fail overlap_error(overlap, listed, body) }
}

// Ends each line with LF, however it ended, and drops any byte-order mark.
fn text_of(bytes: [u8]) -> Text {
  lines = (bytes.strip_prefix("\u{feff}") else bytes).replace("\r\n", "\n").replace("\r", "\n")
  var text = ""
  for index, line in lines.split('\n') {
    text.add(line.utf8()
      else fail DeploymentsError { line: index + 1, message: "this isn't UTF-8" })
    text.push('\n')
  }

  text
}

// Trims the cells, and leaves out the rows that then hold nothing.
fn split(text: Str) -> List<Row> {
  strict = csv.repair(with_plain_padding(text), ',', csv.Leniency { trim_around_quotes: true })
  var reader = csv.reader(strict, ','), rows = List<Row>()
  while (reader.next() catch e {
    fail DeploymentsError { line: e.line, message: "{e.kind.message()}" }
  }) {
    cells: List<Text> = reader.row.map(cell => "{unicode.trim_where(cell, is_space)}")
    if cells.any(cell => not cell.is_empty()) { rows.push(Row { line: reader.line, cells }) }
  }

  rows
}

fn is_space(c: Char) -> Bool { unicode.category(c) is :space_separator }

// `csv.repair` only skips plain spaces and tabs around a cell's quotes, so this makes the other
// spaces there plain.
fn with_plain_padding(text: Str) -> Text {
  var pieces = List<Text>()
  for index, piece in text.split('"') {
    is_quoted = index % 2 == 1
    pieces.push(if is_quoted { piece } else { with_plain_ends(piece) })
  }

  pieces.join(`"`)
}

fn with_plain_ends(text: Str) -> Text {
  chars = text.char_list()
  first = chars.find_where(c => not is_space(c) and c != '\t') else chars.size
  last = chars.find_last_where(c => not is_space(c) and c != '\t') else chars.size
  var plain = ""
  for at, c in chars {
    plain.push_char(if is_space(c) and not (first <= at <= last) { ' ' } else { c })
  }

  plain
}

fn Row.error(self, message: Str) -> DeploymentsError { DeploymentsError { line: @line, message } }

fn Row.column(self, name: Str) -> Size {
  if @cells.count(cell => cell == name) > 1 { fail @error("the column `{name}` is named twice") }
  @cells.find_where(cell => cell == name) else fail @error("the column `{name}` is missing")
}

fn Row.deployment(self, columns: Columns) -> Deployment {
  if @cells.size != columns.count {
    fail @error("expected {columns.count} cells, but found {@cells.size}")
  }

  animal = @cells[columns.animal]
  if animal.is_empty() { fail @error("the animal has no name") }
  if animal.has_controls() { fail @error("the animal's name has a control character") }

  digits = @cells[columns.collar]
  collar = i128.parse(digits) catch _ {
    fail @error("expected a collar's number, but found `{digits}`")
  }

  start = @time(columns.start)
  if @cells[columns.end].is_empty() { return Deployment { animal, collar, start, end: none } }
  end = @time(columns.end)
  if end <= start { fail @error("the end isn't after the start") }
  Deployment { animal, collar, start, end }
}

fn Row.time(self, column: Size) -> Time {
  cell = @cells[column]
  parse_time(cell)
    else fail @error("expected a time such as 2026-05-01T06:00:00Z, but found `{cell}`")
}

fn parse_time(text: Str) -> Time? {
  // `Timestamp.parse` takes a space for the T, but in receptions a time is one word.
  if text.has(' ') { return none }
  (seconds, nanoseconds) = (Timestamp.parse(text) catch _ { return none }).to_parts()
  i128(seconds) * billion + nanoseconds
}

// `listed` has what each of the rows holds. The two that overlap may be just alike.
fn overlap_error(overlap: Overlap, listed: [Deployment], rows: [Row]) -> DeploymentsError {
  Overlap { first, second } = overlap
  one = rows[listed.find(first) else panic("it's one of the rows")].line
  other = rows[listed.find_last_where(row => row == second) else panic("so is this")].line
  shared = if first.collar == second.collar {
    "collar {first.collar}"
  } else {
    "animal {first.animal}"
  }

  DeploymentsError {
    line: max(one, other),
    message: "lines {min(one, other)} and {max(one, other)} overlap in time, and both have {shared}",
  }
}
