import ./model { meter, ms }
import ./stack { Layer }
import ./units { depth_per_mm }

// An echo goes 1 m deeper each ms for the first 8 ms, and then 2 m.
fn two_layers() -> Stack {
  Stack.new([Layer { top: 0, speed: 2_000_000 }, Layer { top: 8 * ms, speed: 4_000_000 }])
}

fn meters(first: Int, step: Int, limit: Int) -> DepthAxis {
  DepthAxis { first: first * meter, step: step * meter, limit: limit * meter }
}

test "a faster layer stretches the trace, and depths past its end are empty" {
  recording = Recording { start: 0, step: 4 * ms, strengths: [0.0, 8.0, -8.0, 0.0] }
  expect resample(recording, two_layers(), meters(0, 2, 19)).samples
    == [0.0, 4.0, 8.0, 0.0, -8.0, -6.0, -4.0, -2.0, 0.0, none]
}

test "depths above a recording that starts late are empty" {
  recording = Recording { start: 3 * ms, step: 2 * ms, strengths: [1.0, 3.0] }
  expect resample(recording, two_layers(), meters(2, 1, 6)).samples == [none, 1.0, 2.0, 3.0, none]
}

test "a single sample covers a single depth" {
  recording = Recording { start: 4 * ms, step: 4 * ms, strengths: [7.0] }
  expect resample(recording, two_layers(), meters(3, 1, 5)).samples == [none, 7.0, none]
}

test "the strongest echoes don't overflow" {
  recording = Recording { start: 0, step: 2 * ms, strengths: [F32.max_value(), F32.min_value()] }
  expect resample(recording, two_layers(), meters(1, 1, 1)).samples == [0.0]
}

test "an axis is too coarse once two filled neighbors are two time steps apart" {
  // The recording reaches 24 m, and its samples are 2 m apart above 8 m and 4 m apart below.
  recording = Recording { start: 0, step: 2 * ms, strengths: List.filled(9, F32(0.0)) }
  for (axis, is_coarse) in [
    (meters(0, 4, 24), true),
    (DepthAxis { ..meters(0, 4, 24), step: 3999 * depth_per_mm }, false),
    (meters(5, 5, 24), true),  // 5 m and 10 m are 4 ms apart, across the top.
    (meters(6, 5, 24), false),
    (meters(8, 8, 24), true),
    (meters(8, 7, 24), false),   // The slow layer wasn't asked for.
    (meters(0, 25, 99), false),  // Only one depth is filled.
    (meters(0, 9, 8), false),
  ] {
    expect resample(recording, two_layers(), axis).is_coarse == is_coarse
  }
}

test "a sample that's only skipped because times are rounded still makes the axis coarse" {
  // The depths are 1.6 ns apart, at 4.8 ns and 6.4 ns, so nothing is read from 5 ns.
  stack = Stack.new([Layer { top: 0, speed: 10 }])
  recording = Recording { start: 4, step: 1, strengths: [0.0, 9.0, 0.0, 0.0] }
  expect resample(recording, stack, DepthAxis { first: 48, step: 16, limit: 64 })
    == Resampled { samples: [0.0, 0.0], is_coarse: true }
}
