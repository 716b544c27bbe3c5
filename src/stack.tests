import ./model { meter, ms }
import ./units { max_speed, max_time }

// Each layer is its top in ms and its speed in m/s.
fn stack_of(layers: [(Int, Int)]) -> Stack {
  Stack.new(layers.map(((top, speed)) => Layer { top: top * ms, speed: speed * 1000 }))
}

test "a round trip covers the depth twice, at each layer's speed" {
  stack = stack_of([(0, 1500), (200, 2000), (500, 4000)])
  for (time, depth) in [(0, 0), (100, 75), (200, 150), (300, 250), (500, 450), (1000, 1450)] {
    expect stack.depth_at(time * ms) == depth * meter
    expect stack.time_at(depth * meter) == time * ms
  }
}

test "layers that have thinned to nothing change nothing" (time: Time) {
  thinned = stack_of([(0, 300), (0, 1500), (200, 6000), (200, 10), (200, 2000)])
  depth = stack_of([(0, 1500), (200, 2000)]).depth_at(time)
  expect thinned.depth_at(time) == depth
  expect thinned.time_at(depth) == time
}

test "the latest time fits at the highest speed, and the greatest depth at the lowest" {
  deepest = Stack.new([Layer { top: 0, speed: max_speed }]).depth_at(max_time)
  expect deepest == 4_000_000 * meter
  expect Stack.new([Layer { top: 0, speed: 1 }]).time_at(deepest) == deepest
}
