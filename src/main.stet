// The command: it reads the grid, and then converts the traces one line at a time.
import cli
import io
import system
import ./crossing
import ./grid { Grid }
import ./input { Mistake, mistake }
import ./resample { DepthAxis }
import ./stack { Stack }
import ./traces { Trace }
import ./warnings { Tally }

// Stretches seismic traces from echo time to depth, and writes them to standard output.
// Each line of TRACES, or of standard input, is id,x,y,start_ms,step_ms and then the samples.
// The exit code is 1 if the output is complete but there were warnings, and 2 if it's incomplete.
data Options {
  traces: cli.FileOrDash?,
  grid: cli.File,    // the layers, as CSV with the columns x, y, layer, top_ms and speed
  step: Text,        // the distance between output samples
  from: Text = "0",  // the first depth
  to: Text,          // the greatest depth
}

Options is cli.Cli {
  traces as "TRACES"
  step as "--step METERS"
  from as "--from METERS"
  to as "--to METERS"
}

fn Options.axis(self) -> DepthAxis {
  first = input.read_depth("--from", @from)
  step = input.read_depth("--step", @step)
  limit = input.read_depth("--to", @to)
  if step == 0 { fail mistake("--step must be at least 0.001 m") }
  if limit < first { fail mistake("--to is above --from") }
  DepthAxis { first, step, limit }
}

fn read_grid(file: cli.File) -> Grid {
  text = io.read_text(file.path())
  grid.read(text) catch e { fail e.in_file(file.text()) }
}

// Holds only one trace at a time, so a survey can be larger than memory.
fn each_trace(file: cli.FileOrDash?, handle: fn(Trace) fails io.Error) {
  var line_number = 0
  io.reader_or_stdin(file?.path()).each_line(bytes => {
    line_number += 1
    line = bytes.utf8() else fail mistake("the line isn't UTF-8")
    if not line.is_blank() { handle(traces.read(line)) }
  }) catch Mistake(e) {
    fail e.on_line(line_number).in_file(file?.file()?.text() else "standard input")
  }
}

// Returns how many warnings it gave.
fn run(options: Options) -> Int {
  axis = options.axis()
  layers = read_grid(options.grid)
  before_traces = warnings.about_grid(layers)
  for warning in before_traces { report("warning: {warning}") }

  var tally = Tally.new("trace")
  io.with_stdout(print => each_trace(options.traces, trace => {
    tally.inspect(layers, trace.position, trace.id)
    stack = Stack.new(crossing.settle(layers.column_at(trace.position)))
    print(traces.depth_line(trace, axis, resample.resample(trace.recording, stack, axis)))
  }))

  after_traces = tally.lines(layers)
  for warning in after_traces { report("warning: {warning}") }
  before_traces.size + after_traces.size
}

fn report(message: Str) { Log.line("time2depth: {system.unquoted_line(message)}") }

fn main() -> u8 {
  options = cli.read<Options>("time2depth") catch e { return cli.report(e) }
  warning_count = run(options) catch e {
    match e {
      Mistake(found) => report(found.message)
      io.Error(problem) => report("{problem.unquoted()}")
    }

    return 2
  }

  if warning_count > 0 { 1 } else { 0 }
}
