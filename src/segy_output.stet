// Writes SEG-Y in depth, under the input's own headers.
import ./empty { Marker }
import ./resample { DepthAxis, Recording, are_samples_for, is_recorded }
import ./samples { Format }
import ./segy { TraceHeader, file_header_size }
import ./stack { Stack }
import ./units { depth_per_meter, depth_per_mm }

// Many readers take a header's two bytes as signed.
pub const max_field = 32_767

const meters_code = 1
const empty_bits: u32 = 0x7fc0_0000

pub type Axis = DepthAxis where can_describe(it)

// Whether the headers can say exactly what these depths are. `depths.check_for_segy` is proved
// against this, so it spells out its own limits.
pub fn can_describe(axis: DepthAxis) -> Bool {
  axis.step % depth_per_mm == 0
    and axis.step <= 32_767 * depth_per_mm
    and axis.first % (1000 * depth_per_mm) == 0
    and axis.first <= 32_767_000 * depth_per_mm
    and axis.count() <= 32_767
}

// Whether the two bytes that begin at `at`, counting from 1, hold this number.
spec fn holds(bytes: [u8], at: Int, value: Int) -> Bool {
  1 <= at < bytes.size and 256 * Int(bytes[at - 1]) + bytes[at] == value
}

// What has to be true of the bytes that are written in place of the input's file headers.
pub spec fn are_headers_for(bytes: [u8], headers: [u8], axis: DepthAxis) -> Bool {
  bytes.size == headers.size
    and holds(bytes, 3217, axis.step / depth_per_mm)
    and holds(bytes, 3221, axis.count())
    and holds(bytes, 3225, 5)
    and holds(bytes, 3255, 1)
    and every i in 0..headers.size {
      bytes[i] == headers[i] or i + 1 is 3217 | 3218 | 3221 | 3222 | 3225 | 3226 | 3255 | 3256
    }
}

// `headers` is all that comes before the input's first trace.
pub fn file_headers(headers: [u8], axis: Axis) -> List<u8> {
  require headers.size >= file_header_size
  claim are_headers_for(result, headers, axis)

  var bytes = copy headers
  set_field(edit bytes, segy.file_step_at, axis.step / depth_per_mm)
  set_field(edit bytes, segy.file_count_at, axis.count())
  set_field(edit bytes, segy.format_at, Format.ieee_float.code)
  set_field(edit bytes, segy.length_unit_at, meters_code)
  bytes
}

spec fn starts_with_header(bytes: [u8], header: [u8], axis: DepthAxis) -> Bool {
  bytes.size >= header.size
    and holds(bytes, 109, axis.first / (1000 * depth_per_mm))
    and holds(bytes, 115, axis.count())
    and holds(bytes, 117, axis.step / depth_per_mm)
    and every i in 0..header.size { bytes[i] == header[i] or i + 1 is 109 | 110 | 115..=118 }
}

// What has to be true of the bytes that are written for a trace. They keep its header, and have a
// sample for each depth of the axis, which is the marker, or else NaN, if the recording doesn't
// cover it. No other sample is the marker.
pub spec fn is_in_depth(
  bytes: [u8],
  header: [u8],
  recording: Recording,
  stack: Stack,
  axis: DepthAxis,
  marker: Marker?,
) -> Bool {
  bytes.size == 240 + 4 * axis.count()
    and starts_with_header(bytes, header, axis)
    and every i in 0..axis.count() {
      if is_recorded(recording, stack, axis.first + i * axis.step) {
        bytes.be32(240 + 4 * i) is some(bits) and F32.from_bits(bits) != marker
      } else {
        bytes.be32(240 + 4 * i) == (marker?.bits() else 0x7fc0_0000)
      }
    }
}

// The bytes that are written for a trace, with its samples in depth.
pub fn depth_trace(header: TraceHeader, axis: Axis, strengths: [F32?]) -> List<u8> {
  claim result.size == 240 + 4 * strengths.size and starts_with_header(result, header, axis)
  claim every i, strength in strengths {
    result.be32(240 + 4 * i) == (strength?.bits() else 0x7fc0_0000)
  }

  claim every recording: Recording, stack: Stack, marker: Marker? {
    if are_samples_for(strengths, recording, stack, axis, marker) {
      is_in_depth(result, header, recording, stack, axis, marker)
    }
  }

  var bytes = copy header
  set_field(edit bytes, segy.start_at, axis.first / depth_per_meter)
  set_field(edit bytes, segy.count_at, axis.count())
  set_field(edit bytes, segy.step_at, axis.step / depth_per_mm)
  bytes.reserve(4 * strengths.size)
  for strength in strengths { bytes.put_be32(strength?.bits() else empty_bits) }
  bytes
}

fn set_field(edit header: [u8], at: Int, value: Int) {
  require 1 <= at < header.size, 0 <= value <= max_field

  header.store_be16(at - 1, u16(value))
}
