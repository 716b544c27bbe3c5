import ./stack { Layer }
import ./units { depth_per_mm }

const ms = 1_000_000
const meter = 1000 * depth_per_mm

// An echo goes 1 m deeper each ms for the first 8 ms, and then 2 m.
fn two_layers() -> Stack {
  Stack.new([Layer { top: 0, speed: 2_000_000 }, Layer { top: 8 * ms, speed: 4_000_000 }])
}

fn meters(first: Int, step: Int, limit: Int) -> DepthAxis {
  DepthAxis { first: first * meter, step: step * meter, limit: limit * meter }
}

test "a faster layer stretches the trace, and depths past its end are empty" {
  recording = Recording { start: 0, step: 4 * ms, strengths: [0.0, 8.0, -8.0, 0.0] }
  expect resample(recording, two_layers(), meters(0, 2, 19))
    == [0.0, 4.0, 8.0, 0.0, -8.0, -6.0, -4.0, -2.0, 0.0, none]
}

test "depths above a recording that starts late are empty" {
  recording = Recording { start: 3 * ms, step: 2 * ms, strengths: [1.0, 3.0] }
  expect resample(recording, two_layers(), meters(2, 1, 6)) == [none, 1.0, 2.0, 3.0, none]
}

test "a single sample covers a single depth" {
  recording = Recording { start: 4 * ms, step: 4 * ms, strengths: [7.0] }
  expect resample(recording, two_layers(), meters(3, 1, 5)) == [none, 7.0, none]
}

test "the strongest echoes don't overflow" {
  recording = Recording { start: 0, step: 2 * ms, strengths: [F32.max_value(), F32.min_value()] }
  expect resample(recording, two_layers(), meters(1, 1, 1)) == [0.0]
}
