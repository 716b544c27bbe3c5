// The layers under one surface position, and the conversion between time and depth through them.
import ./units { Depth, GridSpeed, Speed, Time, max_speed }

// A layer reaches from its top to the next layer's top, and the last one has no end.
pub data Layer { top: Time, speed: Speed }

// The first layer starts at the surface, and no top is above the one before it. A layer that has
// thinned to nothing has the same top as the next.
pub spec fn is_stacked(layers: [Layer]) -> Bool {
  layers.size > 0
    and layers[0].top == 0
    and every i in 0..layers.size, j in i..layers.size { layers[i].top <= layers[j].top }
}

pub spec fn has_grid_speeds(layers: [Layer]) -> Bool {
  every layer in layers { GridSpeed.of(layer.speed) is not none }
}

// How much of a round trip that lasts `time` is spent in one layer.
spec fn time_inside(layers: [Layer], index: Int, time: Int) -> Int {
  if not (0 <= index < layers.size) { return 0 }
  leaves = if index + 1 < layers.size { min(time, Int(layers[index + 1].top)) } else { time }
  max(leaves - layers[index].top, 0)
}

// The definition of depth: the time in each of the first `count` layers, times its speed.
pub spec fn depth_through(layers: [Layer], count: Int, time: Int) -> Int {
  if not (1 <= count <= layers.size) { return 0 }
  depth_through(layers, count - 1, time)
    + time_inside(layers, count - 1, time) * layers[count - 1].speed
}

pub type Stack { pub readonly layers: List<Layer>, pub readonly top_depths: List<Depth> }
  claim is_stacked(@layers) and @top_depths.size == @layers.size and @top_depths[0] == 0
  claim every i in 1..@layers.size {
    @top_depths[i]
      == @top_depths[i - 1] + (@layers[i].top - @layers[i - 1].top) * @layers[i - 1].speed
  }
  claim every i in 0..@layers.size { @top_depths[i] <= @layers[i].top * max_speed }

pub fn Stack.new(take layers: List<Layer>) -> Stack {
  proved require is_stacked(layers)
  claim result.layers == old layers

  var top_depths: List<Depth> = [0]
  for i in 1..layers.size {
    above = layers[i - 1]
    top_depths.push(top_depths[i - 1] + (layers[i].top - above.top) * above.speed)
  }

  Stack { layers, top_depths }
}

pub spec fn Stack.true_depth(self, time: Int) -> Int { depth_through(@layers, @layers.size, time) }

pub fn Stack.depth_at(self, time: Time) -> Depth {
  claim result == @true_depth(time)
  claim never panics

  // Of several layers with the same top, this finds the last, which is the one with any thickness.
  index = @layers.partition_point(layer => layer.top <= time) - 1
  layer = @layers[index]
  proof depth_in_layer(self, index, @layers.size, time)
  @top_depths[index] + (time - layer.top) * layer.speed
}

// Returns the time of an echo from this depth, rounded down. It may be later than any Time.
pub fn Stack.time_at(self, depth: Depth) -> Int {
  claim result >= 0 and @true_depth(result) <= depth < @true_depth(result + 1)
  claim never panics

  index = @top_depths.partition_point(top => top <= depth) - 1
  layer = @layers[index]
  time = layer.top + (depth - @top_depths[index]) / layer.speed
  proof depth_in_layer(self, index, @layers.size, time)
  proof depth_in_layer(self, index, @layers.size, time + 1)
  time
}

pub proof fn a_later_echo_is_deeper(stack: Stack, earlier: Time, later: Time) {
  require earlier < later
  claim stack.depth_at(earlier) < stack.depth_at(later)

  depth_grows(stack.layers, stack.layers.size, earlier, later)
}

// Depth grows with time, until the echo has passed the first `count` layers.
pub proof fn depth_grows(layers: [Layer], count: Int, earlier: Int, later: Int) {
  require is_stacked(layers), 0 <= count <= layers.size, 0 <= earlier <= later
  claim depth_through(layers, count, earlier) <= depth_through(layers, count, later)
  claim if earlier < later and (count == layers.size or earlier < layers[count].top) {
    depth_through(layers, count, earlier) < depth_through(layers, count, later)
  }

  if count > 0 { depth_grows(layers, count - 1, earlier, later) }
}

// For a time inside layer `index`, the layers above add up to its top, and those below add nothing.
proof fn depth_in_layer(stack: Stack, index: Int, count: Int, time: Int) {
  require 0 <= index < stack.layers.size, 0 <= count <= stack.layers.size
  require stack.layers[index].top <= time
  require index + 1 == stack.layers.size or time <= stack.layers[index + 1].top
  claim depth_through(stack.layers, count, time)
    == if count <= index {
      Int(stack.top_depths[count])
    } else {
      stack.top_depths[index] + (time - stack.layers[index].top) * stack.layers[index].speed
    }

  if count > 0 { depth_in_layer(stack, index, count - 1, time) }
}
