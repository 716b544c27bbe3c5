// Stretches one recording from even times to even depths.
import ./empty { Marker }
import ./stack { Stack, depth_grows }
import ./units { Depth, Time, max_time }

// Echo strengths at the times start, start + step, and so on.
pub data Recording { start: Time, step: Time, strengths: List<F32> }
  where step > 0 and strengths.size > 0 and strengths.size - 1 <= (max_time - start) / step

pub fn Recording.end(self) -> Time { @start + (@strengths.size - 1) * @step }

// A whole output trace is held in memory.
pub const max_depths = 10_000_000

// The depths of the output: first, first + step, and so on, as far as limit.
pub data DepthAxis { first: Depth, step: Depth, limit: Depth }
  where step > 0 and first <= limit and (limit - first) / step < max_depths

pub fn DepthAxis.count(self) -> Int {
  claim @first + (result - 1) * @step <= @limit < @first + result * @step

  (@limit - @first) / @step + 1
}

// `samples` has the strength at each depth of the axis, or none where that's left empty.
// `is_coarse` says that two neighbors are far enough apart in time to lose an echo between them.
pub data Resampled { samples: List<F32?>, is_coarse: Bool }

// Whether there's a sample for each depth. One that the recording doesn't cover is the marker, or
// is none if there's no marker, and no other sample is either of those.
pub spec fn are_samples_for(
  samples: [F32?],
  recording: Recording,
  stack: Stack,
  axis: DepthAxis,
  marker: Marker?,
) -> Bool {
  samples.size == axis.count() and every i, sample in samples {
    if is_recorded(recording, stack, axis.first + i * axis.step) {
      sample is some(strength) and strength != marker
    } else {
      sample?.bits() == marker?.bits()
    }
  }
}

// Returns the samples that are written for a recording, in either form.
pub fn stretch(recording: Recording, stack: Stack, axis: DepthAxis, marker: Marker?) -> Resampled {
  claim are_samples_for(result.samples, recording, stack, axis, marker)
  claim result.is_coarse == has_gap(recording, stack, axis, axis.count())

  var resampled = resample(recording, stack, axis)
  if marker is some(number) { empty.mark(edit resampled.samples, number) }
  resampled
}

fn resample(recording: Recording, stack: Stack, axis: DepthAxis) -> Resampled {
  claim result.samples.size == axis.count()
  claim every i in 0..result.samples.size {
    (result.samples[i] is not none) == is_recorded(recording, stack, axis.first + i * axis.step)
  }

  claim result.is_coarse == has_gap(recording, stack, axis, axis.count())

  shallowest = stack.depth_at(recording.start)
  deepest = stack.depth_at(recording.end())
  var samples = List<F32?>(), is_coarse = false, time_above: Int? = none
  samples.reserve(axis.count())
  for i in 0..axis.count() {
    invariant time_above == if i == 0 { none } else { read_time(recording, stack, axis, i - 1) }
    invariant is_coarse == has_gap(recording, stack, axis, i)

    depth = axis.first + i * axis.step
    if shallowest <= depth <= deepest {
      time = stack.time_at(depth)
      spec (layers, count) = (stack.layers, stack.layers.size)
      proof if time < recording.start { depth_grows(layers, count, time + 1, recording.start) }
      proof if time > recording.end() { depth_grows(layers, count, recording.end(), time) }
      samples.push(recording.strength_at(time))
      if time_above is some(above) and time - above >= 2 * recording.step { is_coarse = true }
      time_above = time
    } else {
      samples.push(none)
      time_above = none
    }
  }

  Resampled { samples, is_coarse }
}

pub spec fn is_recorded(recording: Recording, stack: Stack, depth: Int) -> Bool {
  last_time = recording.start + (recording.strengths.size - 1) * recording.step
  stack.true_depth(recording.start) <= depth <= stack.true_depth(last_time)
}

// The echo time of one of the axis's depths, if it gets a value.
spec fn read_time(recording: Recording, stack: Stack, axis: DepthAxis, index: Int) -> Int? {
  depth = try Depth.of(axis.first + index * axis.step)
  if is_recorded(recording, stack, depth) { stack.time_at(depth) } else { none }
}

// Whether two neighbors among the first `count` depths both get a value, and are at least two time
// steps apart.
pub spec fn has_gap(recording: Recording, stack: Stack, axis: DepthAxis, count: Int) -> Bool {
  any i in 1..count {
    read_time(recording, stack, axis, i - 1) is some(upper)
      and read_time(recording, stack, axis, i) is some(lower)
      and lower - upper >= 2 * recording.step
  }
}

// With no gap, an echo from between two filled depths is less than a time step from one of them,
// which is near enough to count toward it.
pub proof fn no_echo_is_passed_over(
  recording: Recording,
  stack: Stack,
  axis: DepthAxis,
  index: Int,
  echo: Time,
) {
  require not has_gap(recording, stack, axis, axis.count()), 1 <= index < axis.count()

  spec (above, below) = (axis.first + (index - 1) * axis.step, axis.first + index * axis.step)

  require is_recorded(recording, stack, above), is_recorded(recording, stack, below)
  require above <= stack.true_depth(echo) <= below

  claim (stack.time_at(above) - echo).abs() < recording.step
    or (stack.time_at(below) - echo).abs() < recording.step

  (upper, lower) = (stack.time_at(above), stack.time_at(below))
  if echo < upper { depth_grows(stack.layers, stack.layers.size, echo, upper) }
  if echo > lower {
    depth_grows(stack.layers, stack.layers.size, lower + 1, echo)
  }
}

// Reads the straight line between the two samples around this time.
fn Recording.strength_at(self, time: Int) -> F32 {
  require @start <= time <= @end()

  index = (time - @start) / @step
  past = (time - @start) % @step
  if past == 0 { return @strengths[index] }

  // The difference of two F32s may not fit in one.
  (before, after) = (F64(@strengths[index]), F64(@strengths[index + 1]))
  F32(before + (after - before) * F64(past) / F64(@step))
}
