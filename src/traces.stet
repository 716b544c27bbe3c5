// The text of a trace, which is one line: id,x,y,start,step, and then its samples.
import ./input { Mistake, mistake }
import ./resample { DepthAxis, Recording }
import ./units { Position, max_time }

// `header` is the line's id, x and y, exactly as they were written.
pub data Trace { header: Str, id: Str, position: Position, recording: Recording }

pub fn read(line: Str) -> Trace {
  claim if succeeds { line.starts_with(result.header) }

  (id, after_id) = cut_cell(line)
  (x, after_x) = cut_cell(after_id)
  (y, after_y) = cut_cell(after_x)
  (start, after_start) = cut_cell(after_y)
  (step, strengths) = cut_cell(after_start)
  if id.is_blank() { fail mistake("the trace has no id") }

  Trace {
    header: line[..line.size - after_y.size - 1],
    id,
    position: input.read_position(x, y),
    recording: read_recording(start, step, strengths),
  }
}

fn cut_cell(text: Str) -> (Str, Str) {
  (cell, some(rest)) =
    text.cut(',') else fail mistake("expected id,x,y,start,step and at least one sample")
  (cell, rest)
}

fn read_recording(start_cell: Str, step_cell: Str, cells: Str) -> Recording {
  start = input.read_time("the start", start_cell)
  step = input.read_time("the step", step_cell)
  if step == 0 { fail mistake("the step must be at least 0.000001 ms") }

  var strengths = List<F32>()
  for cell in cells.split(',') {
    strength = cell.trim().to_f32()
      else fail mistake("sample {strengths.size + 1} must be a 32-bit float, not \"{cell}\"")
    strengths.push(strength)
  }

  if strengths.size - 1 > (max_time - start) / step {
    fail mistake("the recording must end by 200,000 ms")
  }

  Recording { start, step, strengths }
}

// Returns the line for a trace in depth. A sample that wasn't recorded is an empty cell.
pub fn depth_line(trace: Trace, axis: DepthAxis, samples: [F32?]) -> Text {
  claim result.starts_with(trace.header)

  var line = "{trace.header},{units.depth_text(axis.first)},{units.depth_text(axis.step)}"
  for sample in samples {
    line.push(',')
    if sample is some(strength) { line.add("{strength}") }
  }

  line.push('\n')
  line
}
