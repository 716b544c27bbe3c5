// Times, speeds and depths are whole numbers of small units. That makes a conversion exact, so
// rounding can never give two echoes the same depth. The ranges are as wide as 64 bits allow.

pub const max_time = 200_000_000_000  // 200 s
pub const max_speed = 40_000_000      // 40 km/s

// A round-trip time, in nanoseconds.
pub type Time = Int where 0 <= it <= max_time

// A sound speed, in millimeters per second.
pub type Speed = Int where 1 <= it <= max_speed

// A speed that a grid may give. The range holds every rock, leaves out speeds that were written in
// km/s, and has room for a well to halve or double it.
pub type GridSpeed = Int where 10_000 <= it <= max_speed / 2

// A depth below the surface, in the unit that makes it a Time times a Speed. That's half a
// picometer, since the sound goes down and comes back.
pub type Depth = Int where 0 <= it <= max_time * max_speed

pub const depth_per_mm = 2_000_000_000
pub const depth_per_meter = 1000 * depth_per_mm

// A length in millimeters, up to the greatest Depth.
pub type Distance = Int where 0 <= it <= max_time * max_speed / depth_per_mm

// A distance east or north on the survey's map, in millimeters.
pub type Coordinate = Int where -max_coordinate <= it <= max_coordinate

const max_coordinate = 1_000_000_000_000

pub data Position { x: Coordinate, y: Coordinate }

pub fn Position.text(self) -> Text { "({thousandths_text(@x)}, {thousandths_text(@y)})" }

// Writes a depth in meters, to the nearest millimeter.
pub fn depth_text(depth: Depth) -> Text {
  claim not result.has(',') and not result.has('\n')

  thousandths_text((depth + depth_per_mm / 2) / depth_per_mm)
}

// Writes a time in milliseconds.
pub fn time_text(time: Time) -> Text { Millionths.units(time).text().without_trailing_zeros() }

type Thousandths = Decimal(3)
type Millionths = Decimal(6)

// Writes millimeters as meters, or millimeters per second as meters per second.
pub fn thousandths_text(count: Int) -> Text {
  Thousandths.units(count).text().without_trailing_zeros()
}

expect depth_text(1200 * 1000 * depth_per_mm) == "1200"
expect depth_text(2500 * depth_per_mm - 1) == "2.5"
