// Reads the headers and traces of SEG-Y. Bytes count from 1, as they do in its standard.
import ./input { mistake }
import ./resample { Recording }
import ./samples { Format }
import ./traces { Trace }
import ./units { Coordinate, Position, Time }

pub const file_header_size = 3600
pub const further_header_size = 3200
pub const trace_header_size = 240

pub type TraceHeader = List<u8> where it.size == trace_header_size

// Where the fields of the file's header begin.
pub const file_step_at = 3217
pub const file_count_at = 3221
pub const format_at = 3225
pub const length_unit_at = 3255
const revision_at = 3501
const further_count_at = 3505

// Where the fields of a trace's header begin.
const xy_scalar_at = 71
const xy_unit_at = 89
pub const start_at = 109
pub const count_at = 115
pub const step_at = 117
const inline_at = 189
const crossline_at = 193
const time_scalar_at = 215

// Where x and y begin in a trace's header.
pub data XyBytes { x: XyByte = 181, y: XyByte = 185 }
pub type XyByte = Int where 1 <= it <= trace_header_size - 3

// What the file's header says about the rest of the file.
pub type Layout {
  format: Format,
  is_revision_1: Bool,
  pub readonly further_headers: u16,
  count: u16,
  step_us: u16,
  xy_bytes: XyBytes,
}

pub fn read_layout(header: [u8], xy_bytes: XyBytes) -> Layout {
  require header.size == file_header_size

  code = signed16(header, format_at)
  format = Format.all.first_where(known => known.code == code)
    else fail mistake("the sample format must be 1, 2, 3, 5 or 8, not {code}")

  revision = header[revision_at - 1]
  if revision > 1 {
    fail mistake("the SEG-Y revision must be 0 or 1, not {revision}")
  }

  further = if revision == 1 { signed16(header, further_count_at) } else { 0 }
  if further < 0 {
    fail mistake("the count of further headers is negative: {further}")
  }

  if signed16(header, length_unit_at) == 2 { fail mistake("lengths must be in meters, not feet") }

  Layout {
    format,
    is_revision_1: revision == 1,
    further_headers: u16(further),
    count: unsigned16(header, file_count_at),
    step_us: unsigned16(header, file_step_at),
    xy_bytes,
  }
}

// How many bytes of samples follow this header of a trace.
pub fn Layout.samples_size(self, header: TraceHeader) -> Size {
  Int(own_or(header, count_at, @count)) * @format.width
}

// `number` is the trace's place in the file, from 1.
pub fn Layout.read_trace(self, header: TraceHeader, body: [u8], number: Int) -> Trace {
  (in_line, crossline) = (signed32(header, inline_at), signed32(header, crossline_at))
  id = if in_line == 0 and crossline == 0 { "{number}" } else { "{in_line}:{crossline}" }
  Trace.new(id, @read_position(header), @read_recording(header, body))
}

fn Layout.read_position(self, header: TraceHeader) -> Position {
  if signed16(header, xy_unit_at) is 2..=4 {
    fail mistake("the position must be in meters, not angles")
  }

  scalar = signed16(header, xy_scalar_at)
  Position {
    x: coordinate("x", signed32(header, @xy_bytes.x), scalar),
    y: coordinate("y", signed32(header, @xy_bytes.y), scalar),
  }
}

// This goes through a float, as text does, so that a position is rounded alike in both forms.
fn coordinate(name: Str, stored: i32, scalar: i16) -> Coordinate {
  var meters = F64(stored)
  if scalar > 0 { meters *= F64(scalar) }
  if scalar < 0 { meters /= -F64(scalar) }
  input.nearest_coordinate(meters)
    else fail mistake("{name} must be within 1,000,000,000 m of 0, not {meters}")
}

fn Layout.read_recording(self, header: TraceHeader, body: [u8]) -> Recording {
  time_scalar = signed16(header, time_scalar_at)
  if @is_revision_1 and not (-1 <= time_scalar <= 1) {
    fail mistake("the time scalar must be 0, 1 or -1, not {time_scalar}")
  }

  start_ms = Int(signed16(header, start_at))
  start = Time.of(start_ms * 1_000_000)
    else fail mistake("the start must be at least 0 ms, not {start_ms}")
  step = Int(own_or(header, step_at, @step_us)) * 1000
  if step == 0 { fail mistake("the step must be at least 1 microsecond") }

  width = @format.width
  var strengths = List<F32>()
  for i in 0..body.size / width {
    strength = @format.read(body[i * width..][..width])
      else fail mistake("sample {i + 1} is NaN, infinite or too large for a 32-bit float")
    strengths.push(strength)
  }

  traces.checked_recording(start, step, strengths)
}

// A field of a trace's header, or the file's value if that's 0.
fn own_or(header: [u8], at: Int, of_file: u16) -> u16 {
  require 1 <= at < header.size

  own = unsigned16(header, at)
  if own == 0 { of_file } else { own }
}

fn unsigned16(header: [u8], at: Int) -> u16 {
  require 1 <= at < header.size

  header.load_be16(at - 1)
}

fn signed16(header: [u8], at: Int) -> i16 {
  require 1 <= at < header.size

  i16.wrap(header.load_be16(at - 1))
}

fn signed32(header: [u8], at: Int) -> i32 {
  require 1 <= at <= header.size - 3

  i32.wrap(header.load_be32(at - 1))
}
