// Reads a sweep from an uploaded CSV file.
import csv
import error
import ./sweep { Celsius, Point, Sweep, min_points }

pub const max_points = 1_000
const max_columns = 1_000
const separators: List<csv.Separator> = [',', ';', '\t', '|']
const byte_order_mark = "\u{feff}"

// A quoted cell below the header that holds a line break, and the line on which it begins.
type SpanningCell { line: Size }

// Fails with 422 and a message for the technician if the file isn't a sweep.
pub fn parse(temperature: Celsius, contents: [u8]) -> Sweep {
  // Only the columns that are used have to be ASCII. Instruments often write a "°C" in another
  // encoding.
  points = read_points(contents.utf8_lossy()) catch failure {
    fail match failure {
      csv.ParseError(e) => bad_file("line {e.line}: {e.kind.message()}")
      SpanningCell(cell) =>
        bad_file("line {cell.line}: a quoted cell can't span lines, and a ditto mark begins one")
      error.Error(e) => e
    }
  }

  Sweep(temperature, points) catch e {
    fail match e {
      :too_few => error.new(
        422,
        "a sweep needs at least {min_points} points, and this has {points.size}",
        code: "too_few_points",
      )
      :repeated_frequency => bad_file("two rows have the same frequency")
    }
  }
}

// More than one separator may split the header into the names, so the rows decide. A file that can
// be read with a `modulus` column always is, whatever another separator would make of it.
fn read_points(text: Str) -> List<Point> {
  var with_loss: List<Point>? = none, spanning: SpanningCell? = none
  for separator in separators {
    points = read_separated(text, separator) catch e {
      if spanning is none and e is SpanningCell(cell) { spanning = cell }
      continue
    }

    if points.all(point => point.log_loss is none) { return points }
    if with_loss is none { with_loss = points }
  }

  if with_loss is some(points) { return points }
  if spanning is some(cell) { fail cell }

  // None of them works, so the likeliest is used to say what's wrong.
  likeliest = separators.first_where(each => has_header(text, each)) else csv.guess_separator(text)
  read_separated(text, likeliest)
}

fn read_separated(text: Str, separator: csv.Separator) -> List<Point> {
  readable = hide_bare_quotes(text, separator)
  var reader = open(readable, separator)
  names = read_names(edit reader)
  has_loss = not names.has("modulus")
  frequency_at = column_of("frequency", names, reader.line)
  modulus_at = column_of(if has_loss { "storage" } else { "modulus" }, names, reader.line)
  loss_at = if has_loss { column_of("loss", names, reader.line) } else { none }

  var points = List<Point>()
  while next_line(edit reader) {
    if is_blank(reader.row) { continue }
    if reader.row.size != names.size {
      fail csv.ParseError { line: reader.line, kind: :wrong_cell_count }
    }

    if points.size == max_points {
      fail bad_file("a sweep may have at most {max_points} points")
    }

    point = read_point(reader.row[frequency_at], reader.row[modulus_at])
      else fail not_positive(reader.line, has_loss)
    points.push(match loss_at {
      some(at) => add_loss(point, reader.row[at]) else fail not_positive(reader.line, has_loss)
      none => point
    })
  }

  points
}

fn has_header(text: Str, separator: csv.Separator) -> Bool {
  readable = hide_bare_quotes(text, separator)
  var reader = open(readable, separator)
  names = read_names(edit reader) catch _ { return false }
  names.has("frequency") and (names.has("modulus") or (names.has("storage") and names.has("loss")))
}

// A doubled quote leaves a quoted cell and enters it again, so it's an `edge` in between.
type Place = edge | in_quotes | in_plain_cell

// A quote in a cell that doesn't begin with one is ordinary text, but the reader refuses it, and
// `csv.repair` leaves one that only spaces come before. Such a cell is neither a column's name nor
// a number, and still isn't once those quotes are apostrophes.
fn hide_bare_quotes(text: Str, separator: csv.Separator) -> Text {
  var bytes = copy text.bytes, place = Place.edge
  for edit byte in bytes[text.size - text.trim_prefix(byte_order_mark).size..] {
    if byte == '"' and place is :in_plain_cell { byte = '\'' }
    place = match place {
      :in_quotes => if byte == '"' { :edge } else { :in_quotes }
      :edge if byte == '"' => :in_quotes
      else => if byte == separator or byte == '\n' { :edge } else { :in_plain_cell }
    }
  }

  bytes.into_text() else panic("only ASCII was changed")
}

// `csv.named_reader` would refuse a blank row of another width, and any name that comes twice.
fn open(text: Str, separator: csv.Separator) -> csv.Reader {
  var reader = csv.reader(text, separator)
  reader.max_cells = max_columns
  reader
}

// The header is the first row that isn't blank, and its cells may span lines.
fn read_names(edit reader: csv.Reader) -> List<Text> {
  while reader.next() {
    if not is_blank(reader.row) { return reader.row.map(name => name.trim().lower_ascii()) }
  }

  []
}

fn column_of(name: Str, names: [Text], line: Size) -> Size {
  if names.count(each => each == name) > 1 { fail csv.ParseError { line, kind: :duplicate_column } }
  names.find(name) else fail bad_file(
    "the first row has to name the columns frequency and modulus, or frequency, storage and loss"
  )
}

// Reads a row that has to be one line, since a cell that spans lines could hide a reading. Returns
// false if there are no more. A row's first such cell begins on the line where the row does.
fn next_line(edit reader: csv.Reader) -> Bool {
  has_row = reader.next() catch e {
    // The row went past its first line before it broke.
    if e.line > reader.line { fail SpanningCell { line: reader.line } }
    fail e
  }

  if has_row and reader.row.any(cell => cell.has('\n') or cell.has('\r')) {
    fail SpanningCell { line: reader.line }
  }

  has_row
}

fn is_blank(row: [Text]) -> Bool { row.all(cell => cell.is_blank()) }

fn read_point(frequency: Str, modulus: Str) -> Point? {
  Point.measured(try frequency.trim().to_float(), try modulus.trim().to_float())
}

fn add_loss(point: Point, loss: Str) -> Point? { point.with_loss(try loss.trim().to_float()) }

fn not_positive(line: Size, has_loss: Bool) -> error.Error {
  columns: Literal = if has_loss { "frequency, storage and loss" } else { "frequency and modulus" }
  bad_file("line {line}: {columns} have to be positive numbers")
}

fn bad_file(take reason: error.Sentence) -> error.Error { error.new(422, reason, code: "bad_file") }
