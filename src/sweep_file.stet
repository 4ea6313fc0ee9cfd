// Reads a sweep from an uploaded CSV file.
import csv
import error
import ./sweep { Celsius, Point, Sweep, min_points }

pub const max_points = 1_000
const max_columns = 1_000

// Fails with 422 and a message for the technician if the file isn't a sweep.
pub fn parse(temperature: Celsius, contents: [u8]) -> Sweep {
  // Only the two columns have to be ASCII. Instruments often write a "°C" in another encoding.
  points = read_points(contents.utf8_lossy()) catch csv.ParseError(e) {
    fail bad_file("line {e.line}: {e.kind.message()}")
  }

  Sweep(temperature, points) catch e {
    fail match e {
      :too_few => error.new(
        422,
        "a sweep needs at least {min_points} points, and this has {points.size}",
        code: "too_few_points",
      )
      :repeated_frequency => bad_file("two rows have the same frequency")
    }
  }
}

fn read_points(text: Str) -> List<Point> {
  var reader = csv.named_reader(text, csv.guess_separator(text), max_columns)
  reader.rename_columns(name => name.trim().lower_ascii())
  (some(frequency_at), some(modulus_at)) = (
    reader.names.find("frequency"),
    reader.names.find("modulus"),
  ) else fail bad_file("the first row has to name the columns frequency and modulus")

  var points = List<Point>()
  while reader.next() {
    if reader.row.all(cell => cell.is_blank()) { continue }
    if points.size == max_points {
      fail bad_file("a sweep may have at most {max_points} points")
    }

    point = read_point(reader.row[frequency_at], reader.row[modulus_at])
      else fail bad_file("line {reader.line}: frequency and modulus have to be positive numbers")
    points.push(point)
  }

  points
}

fn read_point(frequency: Str, modulus: Str) -> Point? {
  Point.measured(try frequency.trim().to_float(), try modulus.trim().to_float())
}

fn bad_file(take reason: error.Sentence) -> error.Error { error.new(422, reason, code: "bad_file") }
