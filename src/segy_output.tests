import ./segy_model { big_endian, output_entries, sampled, with_entries }

// 8 m, 10.5 m and 13 m.
const three_depths = DepthAxis {
  first: 8 * depth_per_meter,
  step: 2500 * depth_per_mm,
  limit: 14 * depth_per_meter,
}

fn any_bytes(size: Int) -> List<u8> { List.filled_by(size, i => u8(255 - i % 251)) }

test "the file's headers change in four fields" {
  headers = any_bytes(each(3600, 6800))
  expect file_headers(headers, three_depths)
    == with_entries(headers, output_entries(count: 3, step_mm: 2500))
}

test "a trace's header changes in three fields, and an empty depth is NaN" {
  expect depth_trace(any_bytes(240), three_depths, [none, -2.5, 0.0])
    == with_entries(any_bytes(240), sampled(3, 2500, 8))
      + big_endian([0x7fc0_0000, 0xc020_0000, 0], 4)
}
