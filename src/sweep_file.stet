// Reads a sweep from an uploaded CSV file.
import csv
import error
import ./sweep { Celsius, Point, Sweep, min_points }

pub const max_points = 1_000
const max_columns = 1_000
const separators: List<csv.Separator> = [',', ';', '\t', '|']
const byte_order_mark = "\u{feff}"

// A quoted cell below the header that holds a line break, and the line on which it begins.
type SpanningCell { line: Size }

// The columns that each kind of file is read from, in the order that `read_point` takes them.
table Kind    | columns: [Str]                   | in_words: Literal {
  one_modulus | ["frequency", "modulus"]         | "frequency and modulus"
  two_moduli  | ["frequency", "storage", "loss"] | "frequency, storage and loss"
}

// What comes of reading a file with one separator.
type Attempt =
  | without_loss(List<Point>)
  | with_loss(List<Point>)
  | spanning_cell(error.Error)
  | other_fault(error.Error)  // The header has the columns, but something else is wrong.
  | no_header(error.Error)

// More than one separator may split the header into the names, so the rows decide. The lowest rank
// gives the file's points or names its fault, and of two that tie, the earlier separator does.
table rank(attempt: Attempt) -> Int {
  :without_loss(_)  => 1
  :with_loss(_)     => 2
  :spanning_cell(_) => 3
  :other_fault(_)   => 4
  :no_header(_)     => 5
}

// Fails with 422 and a message for the technician if the file isn't a sweep.
pub fn parse(temperature: Celsius, contents: [u8]) -> Sweep {
  // Only the columns that are used have to be ASCII. Instruments often write a "°C" in another
  // encoding.
  points = match best_attempt(contents.utf8_lossy()) {
    :without_loss(found) | :with_loss(found) => found
    :spanning_cell(fault) | :other_fault(fault) | :no_header(fault) => fail fault
  }

  Sweep(temperature, points) catch e {
    fail match e {
      :too_few => error.new(
        422,
        "a sweep needs at least {min_points} points, and this has {points.size}",
        code: "too_few_points",
      )
      :repeated_frequency => bad_file("two rows have the same frequency")
    }
  }
}

fn best_attempt(text: Str) -> Attempt {
  var attempts = List<Attempt>()
  for separator in separators {
    attempt = attempt_with(separator, text)
    if attempt is :without_loss(_) { return attempt }  // No later one could beat it.
    attempts.push(attempt)
  }

  best = attempts.min_by(rank) else panic("there are separators")
  if best is not :no_header(_) { return best }

  // No separator finds the columns, so the one that the file seems to use says what's wrong.
  attempts[separators.find(csv.guess_separator(text)) else panic("a guess is one of the four")]
}

fn attempt_with(separator: csv.Separator, text: Str) -> Attempt {
  readable = hide_bare_quotes(text, separator)
  var reader = open(readable, separator)
  names = read_names(edit reader) catch e { return :no_header(bad_csv(e)) }
  kind: Kind = if names.has("modulus") { :one_modulus } else { :two_moduli }
  has_header = kind.columns.all(column => names.has(column))

  points = read_rows(edit reader, names, kind) catch failure {
    fault = match failure {
      SpanningCell(cell) => return :spanning_cell(spanning_fault(cell))
      csv.ParseError(e) => bad_csv(e)
      error.Error(e) => e
    }

    return if has_header { :other_fault(fault) } else { :no_header(fault) }
  }

  if points.all(point => point.log_loss is none) {
    :without_loss(points)
  } else {
    :with_loss(points)
  }
}

// Reads all that's below the header, and fails at the first fault.
fn read_rows(edit reader: csv.Reader, names: [Text], kind: Kind) -> List<Point> {
  columns = kind.columns.map(column => column_of(column, names, reader.line))
  var points = List<Point>()
  while next_line(edit reader) {
    if is_blank(reader.row) { continue }
    if reader.row.size != names.size {
      fail csv.ParseError { line: reader.line, kind: :wrong_cell_count }
    }

    if points.size == max_points {
      fail bad_file("a sweep may have at most {max_points} points")
    }

    point = read_point(reader.row, columns)
      else fail bad_file("line {reader.line}: {kind.in_words} have to be positive numbers")
    points.push(point)
  }

  points
}

// A doubled quote leaves a quoted cell and enters it again, so it's an `edge` in between.
type Place = edge | in_quotes | in_plain_cell

// A quote in a cell that doesn't begin with one is ordinary text, but the reader refuses it, and
// `csv.repair` leaves one that only spaces come before. Such a cell is neither a column's name nor
// a number, and still isn't once those quotes are apostrophes.
fn hide_bare_quotes(text: Str, separator: csv.Separator) -> Text {
  var bytes = copy text.bytes, place = Place.edge
  for edit byte in bytes[text.size - text.trim_prefix(byte_order_mark).size..] {
    if byte == '"' and place is :in_plain_cell { byte = '\'' }
    place = match place {
      :in_quotes => if byte == '"' { :edge } else { :in_quotes }
      :edge if byte == '"' => :in_quotes
      else => if byte == separator or byte == '\n' { :edge } else { :in_plain_cell }
    }
  }

  bytes.into_text() else panic("only ASCII was changed")
}

// `csv.named_reader` would refuse a blank row of another width, and any name that comes twice.
fn open(text: Str, separator: csv.Separator) -> csv.Reader {
  var reader = csv.reader(text, separator)
  reader.max_cells = max_columns
  reader
}

// The header is the first row that isn't blank, and its cells may span lines.
fn read_names(edit reader: csv.Reader) -> List<Text> {
  while reader.next() {
    if not is_blank(reader.row) { return reader.row.map(name => name.trim().lower_ascii()) }
  }

  []
}

fn column_of(name: Str, names: [Text], line: Size) -> Size {
  if names.count(each => each == name) > 1 { fail csv.ParseError { line, kind: :duplicate_column } }
  names.find(name) else fail bad_file(
    "the first row has to name the columns frequency and modulus, or frequency, storage and loss"
  )
}

// Reads a row that has to be one line, since a cell that spans lines could hide a reading. Returns
// false if there are no more. A row's first such cell begins on the line where the row does.
fn next_line(edit reader: csv.Reader) -> Bool {
  has_row = reader.next() catch e {
    // The row went past its first line before it broke.
    if e.line > reader.line { fail SpanningCell { line: reader.line } }
    fail e
  }

  if has_row and reader.row.any(cell => cell.has('\n') or cell.has('\r')) {
    fail SpanningCell { line: reader.line }
  }

  has_row
}

fn is_blank(row: [Text]) -> Bool { row.all(cell => cell.is_blank()) }

// Returns none unless each of those columns has a positive number.
fn read_point(row: [Text], columns: [Size]) -> Point? {
  point = try Point.measured(try number_in(row[columns[0]]), try number_in(row[columns[1]]))
  loss_at = columns.get(2) else return point
  point.with_loss(try number_in(row[loss_at]))
}

fn number_in(cell: Str) -> F64? { cell.trim().to_float() }

fn spanning_fault(cell: SpanningCell) -> error.Error {
  bad_file("line {cell.line}: a quoted cell can't span lines, and a ditto mark begins one")
}

fn bad_csv(e: csv.ParseError) -> error.Error { bad_file("line {e.line}: {e.kind.message()}") }

fn bad_file(take reason: error.Sentence) -> error.Error { error.new(422, reason, code: "bad_file") }
