// Reads the numbers that people write, in meters and milliseconds, and checks their ranges.
import ./units { Coordinate, Position, Time }

// A mistake in the input, in words for whoever wrote it.
pub data Mistake { message: Text }

pub fn mistake(message: Str) -> Mistake { Mistake { message } }

pub fn read_position(x: Str, y: Str) -> Position {
  Position { x: read_coordinate("x", x), y: read_coordinate("y", y) }
}

fn read_coordinate(name: Str, text: Str) -> Coordinate {
  if scaled(text, 1e3) is some(mm) and Coordinate.of(mm) is some(coordinate) { return coordinate }
  fail mistake("{name} must be a number of meters within 1,000,000,000 of 0, not \"{text}\"")
}

pub fn read_time(name: Str, text: Str) -> Time {
  if scaled(text, 1e6) is some(ns) and Time.of(ns) is some(time) { return time }
  fail mistake("{name} must be from 0 to 200,000 ms, not \"{text}\"")
}

// Reads a decimal number, as the nearest count of a unit that's `scale` times smaller.
fn scaled(text: Str, scale: F64) -> Int? { ((try text.trim().to_float()) * scale).round().to_int() }

test "numbers are rounded to the unit, and may have spaces or an exponent" {
  expect read_position(" -12.3456", "6.5e6 ") == Position { x: -12_346, y: 6_500_000_000 }
  expect read_time("t", "0.0625") == 62_500
  expect read_time("t", "200000") == units.max_time
}

test "anything else is a mistake" {
  expect read_time("t", each("", "abc", "nan", "inf", "-1", "200000.001", "1e999")) fails Mistake {
    ..,
  }

  expect read_position("0", each("1000000001", "-1e30")) fails Mistake { .. }
}
