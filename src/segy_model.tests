// Builds SEG-Y for the tests. Like the slow model, it's written from README.md, and has to stay
// free of the tool's own code.

// A number in a header: its first and last byte, counting from 1, and its value.
pub type Entry = (Int, Int, Int)

pub fn big_endian(values: [Int], width: Int) -> List<u8> {
  values.flat_map(value => List.filled_by(width, i => u8.wrap(value >> (8 * (width - 1 - i)))))
}

pub fn floats(values: [F32]) -> List<u8> { big_endian(values.map(value => Int(value.bits())), 4) }

// Small whole numbers, as samples of the format that has this code.
pub fn samples_in(format: Int, values: [i8]) -> List<u8> {
  numbers = values.map(value => Int(value))
  match format {
    1 => big_endian(numbers.map(number => ibm_bits(number)), 4)
    2 => big_endian(numbers, 4)
    3 => big_endian(numbers, 2)
    5 => floats(values.map(value => F32(value)))
    8 => big_endian(numbers, 1)
    else => panic("there's no such format")
  }
}

// The number is written as a fraction of 256, which is 16 squared.
fn ibm_bits(number: Int) -> Int {
  (if number < 0 { 0xc200_0000 } else { 0x4200_0000 }) + number.abs() * 0x1_0000
}

pub fn with_entries(take header: List<u8>, entries: [Entry]) -> List<u8> {
  for (first, last, value) in entries {
    header[first - 1..last].copy_from(big_endian([value], last - first + 1))
  }

  header
}

pub fn text_header(words: Str) -> List<u8> { words.pad_end(3200).into_bytes() }

// The file's step is 8 ms, unless an entry gives another.
pub fn file_header(format: Int, count: Int, entries: [Entry] = []) -> List<u8> {
  blank = text_header("C 1 SURVEY") + List.filled(400, u8(0))
  with_entries(blank, file_sampled(format, count, 8000) + entries)
}

// What a `file_header` with no other entries becomes in the output.
pub fn output_header(count: Int, step_mm: Int) -> List<u8> {
  file_header(0, 0, output_entries(count, step_mm))
}

// The fields of the file's header that the output rewrites. It has IEEE floats, and is in meters.
pub fn output_entries(count: Int, step_mm: Int) -> List<Entry> {
  file_sampled(5, count, step_mm) + length_unit(1)
}

pub fn file_sampled(format: Int, count: Int, step: Int) -> List<Entry> {
  sample_format(format) + [(3221, 3222, count)] + file_step(step)
}

pub fn sample_format(code: Int) -> List<Entry> { [(3225, 3226, code)] }

pub fn file_step(step: Int) -> List<Entry> { [(3217, 3218, step)] }

pub fn length_unit(code: Int) -> List<Entry> { [(3255, 3256, code)] }

// Only revision 1 can have further headers.
pub fn further_headers(count: Int) -> List<Entry> { [(3501, 3501, 1), (3505, 3506, count)] }

pub fn trace_header(entries: [Entry] = []) -> List<u8> {
  with_entries(List.filled(240, u8(0)), entries)
}

pub fn numbered(in_line: Int, crossline: Int) -> List<Entry> {
  [(189, 192, in_line), (193, 196, crossline)]
}

pub fn placed(x: Int, y: Int, scalar: Int = 0) -> List<Entry> {
  [(181, 184, x), (185, 188, y), (71, 72, scalar)]
}

pub fn sampled(count: Int, step: Int = 0, start: Int = 0) -> List<Entry> {
  [(115, 116, count), (117, 118, step), (109, 110, start)]
}

pub fn position_unit(code: Int) -> List<Entry> { [(89, 90, code)] }

pub fn time_scalar(scalar: Int) -> List<Entry> { [(215, 216, scalar)] }
