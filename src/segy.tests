import ./segy_model { Entry, file_header, floats, numbered, placed, sampled, trace_header }

const revision_1 = (3501, 3501, 1)

fn layout_of(entries: [Entry]) -> Layout { read_layout(file_header(8, 2, entries), XyBytes {}) }

// Reads the seventh trace of a file, whose samples are all 1.
fn trace_of(entries: [Entry], of_file: [Entry] = []) -> Trace {
  (layout, header) = (layout_of(of_file), trace_header(entries))
  layout.read_trace(header, List.filled(layout.samples_size(header), u8(1)), 7)
}

test "a file that can't be understood is refused" {
  for (entry, message) in [
    ((3225, 3226, 4), "the sample format must be 1, 2, 3, 5 or 8, not 4"),
    ((3225, 3226, 0x0500), "the sample format must be 1, 2, 3, 5 or 8, not 1280"),
    ((3501, 3501, 2), "the SEG-Y revision must be 0 or 1, not 2"),
    ((3501, 3501, 255), "the SEG-Y revision must be 0 or 1, not 255"),
    ((3505, 3506, -1), "the count of further headers is negative: -1"),
    ((3255, 3256, 2), "lengths must be in meters, not feet"),
  ] {
    expect ("{layout_of([revision_1, entry]).format}" catch e { e.message }) == message
  }
}

test "only revision 1 has further headers and a time scalar" {
  expect layout_of([(3505, 3506, each(5, -1))]).further_headers == 0
  expect layout_of([(3501, 3502, 0x01ff), (3505, 3506, 32_767)]).further_headers == 32_767
  expect trace_of([(215, 216, 10)]) succeeds
  expect trace_of([(215, 216, each(-1, 0, 1))], [revision_1]) succeeds
}

test "a trace's count and step are unsigned, and each is the file's if it's 0" {
  for (entries, count, step) in [
    (sampled(0, 0), 50_000, 3000),
    (sampled(40_000, 0), 40_000, 3000),
    (sampled(0, 1), 50_000, 1),
    (sampled(3, 65_535), 3, 65_535),
  ] {
    recording = trace_of(entries, [(3217, 3218, 3000), (3221, 3222, 50_000)]).recording
    expect recording.strengths.size == count and recording.step == step * 1000
  }
}

test "a trace is named by its lines or its number, and placed to the millimeter" {
  for (entries, header) in [
    (numbered(12, 34) + placed(12, -7, 100), "12:34,1200,-700"),
    (numbered(0, -9) + placed(5, 6), "0:-9,5,6"),
    (numbered(-1, 0) + placed(150, -25, -100), "-1:0,1.5,-0.25"),
    (placed(2, -1, -3), "7,0.667,-0.333"),
    (placed(1, -1, -16), "7,0.063,-0.063"),
    (placed(-1, -2_147_483_648, -32_768), "7,0,-65536"),
    (placed(100_000, -100_000, 10_000), "7,1000000000,-1000000000"),
  ] {
    expect trace_of(entries).header == header
  }
}

test "half a millimeter is rounded as it is in text" {
  for tenths in 5..20_000 by 10 {
    written = "{tenths / 10_000}.{(tenths % 10_000).zero_pad(4)}"
    expect coordinate("x", i32(tenths), -10_000) == input.read_position(written, "0").x
  }
}

test "each kind of bad trace is named" {
  for (entries, message) in [
    (sampled(0, 1), "the trace has no samples"),
    (sampled(1, 0), "the step must be at least 1 microsecond"),
    (sampled(1, 1, -4), "the start must be at least 0 ms, not -4"),
    (sampled(4001, 50_000, 1), "the recording must end by 200,000 ms"),
    (placed(1_000_000_001, 0), "x must be within 1,000,000,000 m of 0, not 1000000001"),
    (placed(0, -100_001, 10_000), "y must be within 1,000,000,000 m of 0, not -1000010000"),
    ([(89, 90, each(2, 3, 4))], "the position must be in meters, not angles"),
    ([(215, 216, 2)], "the time scalar must be 0, 1 or -1, not 2"),
    ([(215, 216, -10)], "the time scalar must be 0, 1 or -1, not -10"),
  ] {
    of_file = [revision_1, (3217, 3218, 0), (3221, 3222, 0)]
    expect (trace_of(entries, of_file).id catch e { e.message }) == message
  }
}

test "a SEG-Y recording may end at the latest time" {
  expect trace_of(sampled(4001, 50_000)).recording.end() == units.max_time
}

test "a bad sample is named by its number" {
  layout = layout_of([(3225, 3226, 5)])
  body = floats([1.0, each(F32.nan(), F32.infinity())])
  expect (layout.read_trace(trace_header(), body, 1).id catch e { e.message })
    == "sample 2 is NaN, infinite or too large for a 32-bit float"
}
