import ./units { depth_per_mm }

test "a trace is read" {
  trace = read("L1 é, 10.50,-2e1,8,0.5,1, -2.5,3e-7")
  expect trace.id == "L1 é"
  expect trace.position == Position { x: 10_500, y: -20_000 }
  expect trace.recording
    == Recording { start: 8_000_000, step: 500_000, strengths: [1.0, -2.5, 3e-7] }
}

test "the header is written as it was read, and empty samples keep their cells" {
  axis = DepthAxis { first: 0, step: 2500 * depth_per_mm, limit: 7500 * depth_per_mm }
  expect depth_line(read("007, 10.50,-2e1,0,4,1"), axis, [none, 0.1, -3.0, none])
    == "007, 10.50,-2e1,0,2.5,,0.1,-3,\n"
}

test "each mistake is named" {
  (line, message) = each(
    ("a,0,0,0,4", "expected id,x,y,start,step and at least one sample"),
    (" ,0,0,0,4,1", "the trace has no id"),
    ("a,east,0,0,4,1", `x must be a number of meters within 1,000,000,000 of 0, not "east"`),
    ("a,0,0,-4,4,1", `the start must be from 0 to 200,000 ms, not "-4"`),
    ("a,0,0,0,0,1", "the step must be at least 0.000001 ms"),
    ("a,0,0,0,4,1,,2", `sample 2 must be a 32-bit float, not ""`),
    ("a,0,0,0,4,nan", `sample 1 must be a 32-bit float, not "nan"`),
    ("a,0,0,0,4,1e39", `sample 1 must be a 32-bit float, not "1e39"`),
    ("a,0,0,1,100000,1,2,3", "the recording must end by 200,000 ms"),
  )

  expect (read(line).id catch e { e.message }) == message
}

test "a recording may end at the latest time" {
  expect read("a,0,0,0,100000,1,2,3").recording.end() == max_time
}
