// Reads the tables and numbers that people write, and checks their ranges.
import csv
import decimal
import ./units { Coordinate, Depth, Distance, GridSpeed, Position, Time, depth_per_mm }

// A mistake in the input, in words for whoever wrote it.
pub data Mistake { message: Text }

pub fn mistake(message: Str) -> Mistake { Mistake { message } }

pub fn Mistake.in_file(self, name: Str) -> Mistake { mistake("{name}: {@message}") }

pub fn Mistake.on_line(self, line: Int) -> Mistake { mistake("line {line}: {@message}") }

// Calls `handle` with each row of a CSV table whose first line names its columns.
pub fn each_row<Row: csv.Csv + Owned>(text: Str, handle: fn(Row) fails Mistake) fails Mistake {
  {
    var reader = csv.named_reader(text, ',')

    // Decoding only looks for the columns if there's a row, and a lone row passes for a heading.
    for column in csv.column_names<Row>() {
      if not reader.names.any(name => name.trim() == column) {
        fail mistake("the first line must name the columns, and it has no \"{column}\"")
      }
    }

    while reader.next() {
      row = reader.decode<Row>(csv.RecordOptions { trim_cells: true })
      handle(row) catch e { fail e.on_line(reader.line) }
    }
  } catch e {
    fail match e {
      Mistake(found) => found
      csv.ParseError(problem) => mistake("{problem}")
      csv.RecordError(problem) => mistake("{problem}")
    }
  }
}

pub fn read_position(x: Str, y: Str) -> Position {
  Position { x: read_coordinate("x", x), y: read_coordinate("y", y) }
}

fn read_coordinate(name: Str, text: Str) -> Coordinate {
  if text.trim().to_float() is some(meters) and nearest_coordinate(meters) is some(coordinate) {
    return coordinate
  }

  fail mistake("{name} must be a number of meters within 1,000,000,000 of 0, not \"{text}\"")
}

pub fn nearest_coordinate(meters: F64) -> Coordinate? {
  Coordinate.of(try (meters * 1e3).round().to_int())
}

pub fn read_time(name: Str, text: Str) -> Time {
  if scaled(text, 1e6) is some(ns) and Time.of(ns) is some(time) { return time }
  fail mistake("{name} must be from 0 to 200,000 ms, not \"{text}\"")
}

pub fn read_distance(name: Str, text: Str) -> Distance {
  if scaled(text, 1e3) is some(mm) and Distance.of(mm) is some(distance) { return distance }
  fail mistake("{name} must be from 0 to 4,000,000 m, not \"{text}\"")
}

pub fn read_depth(name: Str, text: Str) -> Depth { read_distance(name, text) * depth_per_mm }

// Whether this number of meters is read without being rounded. It goes by the digits, since a float
// would lose those that are far from the point.
pub fn is_whole_mm(text: Str) -> Bool {
  number = decimal.split(text.trim()) else return false
  (_, last_place) = number.significant()
  last_place >= -3
}

pub fn read_speed(text: Str) -> GridSpeed {
  if scaled(text, 1e3) is some(count) and GridSpeed.of(count) is some(speed) { return speed }
  fail mistake("speed must be from 10 to 20,000 m/s, not \"{text}\"")
}

// Reads a decimal number, as the nearest count of a unit that's `scale` times smaller.
fn scaled(text: Str, scale: F64) -> Int? { ((try text.trim().to_float()) * scale).round().to_int() }
