// Writes SEG-Y in depth, under the input's own headers.
import ./input { mistake }
import ./resample { DepthAxis, Recording }
import ./samples { Format }
import ./segy { file_header_size, trace_header_size }
import ./stack { Stack }
import ./units { depth_per_mm }

// Many readers take a header's two bytes as signed.
const max_field = 32_767

const depth_per_meter = 1000 * depth_per_mm
const meters_code = 1
const empty_bits: u32 = 0x7fc0_0000

pub const step_rule =
  "with --out segy, --step must be a whole number of millimeters, up to 32.767 m"

pub const from_rule = "with --out segy, --from must be a whole number of meters, up to 32,767"

// Whether the headers can say exactly what these depths are.
pub spec fn can_describe(axis: DepthAxis) -> Bool {
  axis.step % depth_per_mm == 0
    and axis.step <= 32_767 * depth_per_mm
    and axis.first % (1000 * depth_per_mm) == 0
    and axis.first <= 32_767_000 * depth_per_mm
    and axis.count() <= 32_767
}

pub fn check_axis(axis: DepthAxis) {
  claim succeeds == can_describe(axis)

  if axis.step % depth_per_mm != 0 or axis.step / depth_per_mm > max_field {
    fail mistake(step_rule)
  }

  if axis.first % depth_per_meter != 0 or axis.first / depth_per_meter > max_field {
    fail mistake(from_rule)
  }

  if axis.count() > max_field {
    fail mistake(
      "--out segy holds up to 32,767 depths, not {axis.count().with_commas()}, "
        + "so use a larger --step or a smaller --to"
    )
  }
}

// `headers` is all that comes before the input's first trace.
pub fn file_headers(headers: [u8], axis: DepthAxis) -> List<u8> {
  proved require headers.size >= file_header_size and can_describe(axis)

  var bytes = copy headers
  set_field(edit bytes, segy.file_step_at, axis.step / depth_per_mm)
  set_field(edit bytes, segy.file_count_at, axis.count())
  set_field(edit bytes, segy.format_at, Format.ieee_float.code)
  set_field(edit bytes, segy.length_unit_at, meters_code)
  bytes
}

// Returns the bytes for this trace, stretched through the stack, and whether the axis is too coarse
// for it.
pub fn in_depth(
  header: [u8],
  recording: Recording,
  stack: Stack,
  axis: DepthAxis,
) -> (List<u8>, Bool) {
  proved require header.size == trace_header_size and can_describe(axis)

  resampled = resample.resample(recording, stack, axis)
  (depth_trace(header, axis, resampled.samples), resampled.is_coarse)
}

fn depth_trace(header: [u8], axis: DepthAxis, strengths: [F32?]) -> List<u8> {
  proved require header.size == trace_header_size and can_describe(axis)

  var bytes = copy header
  set_field(edit bytes, segy.start_at, axis.first / depth_per_meter)
  set_field(edit bytes, segy.count_at, axis.count())
  set_field(edit bytes, segy.step_at, axis.step / depth_per_mm)
  for strength in strengths { bytes.put_be32(strength?.bits() else empty_bits) }
  bytes
}

fn set_field(edit header: [u8], at: Int, value: Int) {
  require 1 <= at < header.size, 0 <= value <= max_field

  header.store_be16(at - 1, u16(value))
}
