// The text of a trace, which is one line: id,x,y,start,step, and then its samples.
import ./empty { Marker }
import ./input { Mistake, mistake }
import ./resample { DepthAxis, Recording, are_samples_for, is_recorded }
import ./stack { Stack }
import ./units { Position, Time, max_time, thousandths_text }

// `header` is the id, x and y that begin the trace's line. If it was read as text, they're exactly
// as they were written.
pub type Trace {
  pub readonly header: Text,
  pub readonly id: Text,
  pub readonly position: Position,
  pub readonly recording: Recording,
}
  claim @header.parts(',').size == 3

pub fn Trace.new(id: Str, position: Position, take recording: Recording) -> Trace {
  proved require not id.has(',')

  header = "{id},{thousandths_text(position.x)},{thousandths_text(position.y)}"
  Trace { header, id, position, recording }
}

pub fn read(line: Str) -> Trace {
  spec cells = line.parts(',')
  claim if succeeds { line.starts_with(result.header) }
  claim if succeeds { cells.size == 5 + result.recording.strengths.size }
  claim if succeeds {
    result.header.parts(',') == cells[..3] and result.id == cells[0]
  }

  (id, after_id) = cut_cell(line)
  (x, after_x) = cut_cell(after_id)
  (y, after_y) = cut_cell(after_x)
  (start, after_start) = cut_cell(after_y)
  (step, strengths) = cut_cell(after_start)
  if id.is_blank() { fail mistake("the trace has no id") }

  Trace {
    header: line[..line.size - after_y.size - 1],
    id,
    position: input.read_position(x, y),
    recording: read_recording(start, step, strengths),
  }
}

fn cut_cell(text: Str) -> (Str, Str) {
  claim if succeeds {
    text == result.0 + "," + result.1 and text.parts(',') == [result.0.bytes] + result.1.parts(',')
  }

  (cell, some(rest)) =
    text.cut(',') else fail mistake("expected id,x,y,start,step and at least one sample")
  (cell, rest)
}

fn read_recording(start_cell: Str, step_cell: Str, cells: Str) -> Recording {
  claim if succeeds { result.strengths.size == cells.parts(',').size }

  start = input.read_time("the start", start_cell)
  step = input.read_time("the step", step_cell)
  if step == 0 { fail mistake("the step must be at least 0.000001 ms") }

  var strengths = List<F32>()
  for cell in cells.split(',') {
    strength = cell.trim().to_f32()
      else fail mistake("sample {strengths.size + 1} must be a 32-bit float, not \"{cell}\"")
    strengths.push(strength)
  }

  checked_recording(start, step, strengths)
}

pub fn checked_recording(start: Time, step: Time, take strengths: List<F32>) -> Recording {
  require step > 0

  if strengths.is_empty() { fail mistake("the trace has no samples") }
  if strengths.size - 1 > (max_time - start) / step {
    fail mistake("the recording must end by 200,000 ms")
  }

  Recording { start, step, strengths }
}

// The cells of a line of output, which ends with a line break.
spec fn cells_of(line: [u8]) -> [[u8]] {
  if line.last() == '\n' { line[..line.size - 1].parts(',') } else { [] }
}

// What has to be true of the line that's printed for a trace. It keeps the header, has a cell for
// each depth of the axis, and leaves blank exactly the depths that the recording doesn't cover, or
// none if there's a marker.
pub spec fn is_in_depth(
  line: [u8],
  trace: Trace,
  stack: Stack,
  axis: DepthAxis,
  marker: Marker?,
) -> Bool {
  cells = cells_of(line)
  cells.size == 5 + axis.count()
    and cells[..3] == trace.header.parts(',')
    and every i in 0..axis.count() {
      (cells[5 + i].size > 0)
        == (marker is not none or is_recorded(trace.recording, stack, axis.first + i * axis.step))
    }
}

// Whether there's a cell for each sample after the first five, which is empty if the sample is
// none.
spec fn has_samples(cells: [[u8]], samples: [F32?]) -> Bool {
  cells.size == 5 + samples.size
    and every i in 0..samples.size { (cells[5 + i].size == 0) == (samples[i] is none) }
}

// The line that's printed for a trace, with its samples in depth.
pub fn depth_line(trace: Trace, axis: DepthAxis, samples: [F32?]) -> Text {
  spec heading = trace.header.parts(',')
    + [units.depth_text(axis.first).bytes, units.depth_text(axis.step).bytes]
  claim result.starts_with(trace.header)
  claim has_samples(cells_of(result), samples) and cells_of(result)[..5] == heading
  claim result.count_of('\n') == trace.header.count_of('\n') + 1
  claim every stack: Stack, marker: Marker? {
    if are_samples_for(samples, trace.recording, stack, axis, marker) {
      is_in_depth(result, trace, stack, axis, marker)
    }
  }

  var line = "{trace.header},{units.depth_text(axis.first)},{units.depth_text(axis.step)}"
  for done, sample in samples {
    invariant has_samples(line.parts(','), samples[..done]) and line.parts(',')[..5] == heading
    invariant line.count_of('\n') == trace.header.count_of('\n')

    add_cell(edit line, sample)
  }

  line.push('\n')
  line
}

fn add_cell(edit line: Text, sample: F32?) {
  claim line.parts(',').size == (old line).parts(',').size + 1
  claim (old line).parts(',').is_prefix_of(line.parts(','))
  claim (line.parts(',')[(old line).parts(',').size].size == 0) == (sample is none)
  claim line.count_of('\n') == (old line).count_of('\n')

  spec before = line
  line.push(',')
  if sample is some(strength) { line.add("{strength}") }
  spec cell = line.bytes[before.size + 1..]
  prove line == before.bytes + [','] + cell
  prove not cell.has(',') and not cell.has('\n') and (cell.size == 0) == (sample is none)
  proof parts_join(before, ',', cell)
}
