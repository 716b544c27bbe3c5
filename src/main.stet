// The command: it reads the grid and the wells, and then converts the traces one at a time.
must only panic explicitly

import cli
import io
import system
import ./boundaries
import ./grid { Grid }
import ./input { Mistake, mistake }
import ./resample { DepthAxis, max_depths }
import ./segy { XyByte, XyBytes }
import ./segy_input
import ./segy_output
import ./stack { Stack }
import ./survey { Survey }
import ./traces { Trace }
import ./warnings { Tally }
import ./wells

type Form = text | segy

// Stretches seismic traces from echo time to depth, and writes them to standard output.
// As text, each line of TRACES, or of standard input, is id,x,y,start_ms,step_ms and then the
// samples. The exit code is 1 if the output is complete but there were warnings, and 2 if it's
// incomplete.
data Options {
  traces: cli.FileOrDash?,
  grid: cli.File,             // the layers, as CSV with the columns x, y, layer, top_ms and speed
  step: Text,                 // the distance between output samples
  from: Text = "0",           // the first depth
  to: Text,                   // the greatest depth
  wells: cli.File?,           // known depths, as CSV with the columns well, x, y, layer and top_m
  radius: Text?,              // how far from a well its depths have an effect
  boundaries: cli.File?,      // where to write the layer tops under each trace, as CSV
  input_form: Form = :text,   // the form that the traces are read in
  output_form: Form = :text,  // the form that they're written in
  xy_bytes: Text?,            // where x and y begin in a SEG-Y trace's header, if not at 181,185
}
  where (wells is none) == (radius is none), "--wells and --radius go together",
    xy_bytes is none or input_form is :segy, "--xy-bytes needs --in segy",
    output_form is :text or input_form is :segy, "--out segy needs --in segy"

Options is cli.Cli {
  traces as "TRACES"
  step as "--step METERS"
  from as "--from METERS"
  to as "--to METERS"
  radius as "--radius METERS"
  input_form as "--in"
  output_form as "--out"
  xy_bytes as "--xy-bytes X,Y"
}

fn Options.axis(self) -> DepthAxis {
  first = input.read_depth("--from", @from)
  step = input.read_depth("--step", @step)
  limit = input.read_depth("--to", @to)
  if step == 0 { fail mistake("--step must be at least 0.001 m") }
  if limit < first { fail mistake("--to is above --from") }

  count = (limit - first) / step + 1
  if count > max_depths {
    fail mistake(
      "--from, --to and --step ask for {count.with_commas()} depths, "
        + "and the limit is {max_depths.with_commas()}"
    )
  }

  axis = DepthAxis { first, step, limit }
  if @output_form is :segy {
    // The axis has been rounded to 1 mm, so only the options' text can show a finer part.
    if not input.is_whole_mm(@step) { fail mistake(segy_output.step_rule) }
    if not input.is_whole_mm(@from) { fail mistake(segy_output.from_rule) }
    segy_output.check_axis(axis)
  }

  axis
}

fn read_survey(options: Options) -> Survey {
  layers = read_grid(options.grid)
  (some(file), some(meters)) = (options.wells, options.radius) else return Survey.new(layers, [], 0)

  radius = input.read_distance("--radius", meters)
  if radius == 0 { fail mistake("--radius must be at least 0.001 m") }
  text = io.read_text(file.path())
  drilled = wells.read(text, layers.names) catch e { fail e.in_file(file.text()) }
  Survey.new(layers, drilled, radius)
}

fn read_grid(file: cli.File) -> Grid {
  text = io.read_text(file.path())
  grid.read(text) catch e { fail e.in_file(file.text()) }
}

fn name_of(file: cli.FileOrDash?) -> Text { file?.file()?.text() else "standard input" }

// Reads SEG-Y as far as its first trace. Returns none if the input is text.
fn open_segy(options: Options) -> segy_input.Reader? {
  if options.input_form is :text { return none }

  xy_bytes = if options.xy_bytes is some(places) { read_xy_bytes(places) } else { XyBytes {} }
  stream = io.reader_or_stdin(options.traces?.path())
  segy_input.Reader.open(stream, xy_bytes) catch Mistake(e) {
    fail e.in_file(name_of(options.traces))
  }
}

fn read_xy_bytes(text: Str) -> XyBytes {
  [some(x), some(y)] = text.split(',').map(place => XyByte.of(try place.trim().to_int()))
    else fail mistake("--xy-bytes must be two numbers from 1 to 237, such as 73,77, not \"{text}\"")
  XyBytes { x, y }
}

// What a trace was read from.
type Origin = line | line_without_feed | segy(header: List<u8>)

// Holds only one trace at a time, so a survey can be larger than memory.
fn each_trace(
  file: cli.FileOrDash?,
  edit from_segy: segy_input.Reader?,
  handle: fn(Trace, Origin) fails io.Error,
) {
  {
    if edit from_segy is some(reader) {
      while reader.read_trace() is some((trace, header)) { handle(trace, :segy(header)) }
    } else {
      each_text_trace(file, handle)
    }
  } catch Mistake(e) {
    fail e.in_file(name_of(file))
  }
}

fn each_text_trace(file: cli.FileOrDash?, handle: fn(Trace, Origin) fails io.Error) {
  var reader = io.reader_or_stdin(file?.path()), line_number = 0
  {
    while read_line(edit reader) is some((bytes, has_line_feed)) {
      line_number += 1
      line = bytes.utf8() else fail mistake("the line isn't UTF-8")
      if not line.is_blank() {
        handle(traces.read(line), if has_line_feed { :line } else { :line_without_feed })
      }
    }
  } catch Mistake(e) {
    fail e.on_line(line_number)
  }
}

// Returns the next line, and whether it ended with a line feed, which the library doesn't say.
fn read_line(edit reader: io.Reader) -> (List<u8>, Bool)? {
  start = reader.position()
  bytes = try reader.read_line()

  // The reader drops a byte-order mark, which has three bytes, and an LF or a CR LF.
  dropped = reader.position() - start - bytes.size
  (bytes, dropped != 0 and dropped != 3)
}

// Prints each trace in depth, and passes it to `note` with its layers. Returns how many warnings
// it gave.
fn convert_traces(
  options: Options,
  edit from_segy: segy_input.Reader?,
  model: Survey,
  axis: DepthAxis,
  note: fn(Trace, Grid, Stack) fails io.Error,
) -> Size {
  // Each line that's printed is for the trace that was just read, through the layers under it.
  claim before Stdout.write(line) {
    last traces.read(_) returned trace
      and traces.is_in_depth(line, trace, model.stack_at(trace.position), axis)
  } except [note]

  // No trace is skipped, or printed twice.
  claim before traces.read(_) { Stdout.write.calls.size == traces.read.calls.size } except [note]
  claim if succeeds { Stdout.write.calls.size == traces.read.calls.size } except [note]

  // Even if the run fails, the tally's warnings are given after the last trace that was printed.
  claim after Stdout.write(_) returned _ {
    any Tally.lines(_) returned lines { are_given(lines) }
  } except [note]

  var tally = Tally.new("trace", model.grid)
  io.with_stdout(print => {
    if options.output_form is :segy and from_segy is some(reader) {
      print(segy_output.file_headers(reader.headers, axis))
    }

    each_trace(options.traces, edit from_segy, (trace, origin) => {
      tally.inspect(trace.position, trace.id)
      if origin is :line_without_feed { tally.note_cut_off(trace.id) }
      stack = model.stack_at(trace.position)
      (bytes, is_coarse) = if options.output_form is :segy and origin is :segy(header) {
        segy_output.in_depth(header, trace.recording, stack, axis)
      } else {
        (line, is_line_coarse) = trace.in_depth(stack, axis)
        (line.into_bytes(), is_line_coarse)
      }

      if is_coarse { tally.note_coarse(trace.id) }
      print(bytes)
      note(trace, model.grid, stack)
    })
  }) catch e {
    warn_of(tally.lines())
    fail e
  }

  lines = tally.lines()
  warn_of(lines)
  lines.size
}

spec fn are_given(lines: [Text]) -> Bool {
  every warning in lines {
    any warn(told) returned _ { told == warning }
  }
}

fn refuse_to_overwrite(options: Options, out: cli.File) {
  for file in [options.grid, options.wells, options.traces?.file()] {
    if file is some(named) and io.is_same_file(named.path(), out.path()) {
      fail mistake("--boundaries would overwrite {named.text()}")
    }
  }

  // A terminal or a pipe can be shared, but saving over a redirected file would lose traces or
  // warnings.
  if io.stat(out.path())?.kind == :file
      and (io.is_same_file("/dev/stdin", out.path())
        or io.is_same_file("/dev/stdout", out.path())
        or io.is_same_file("/dev/stderr", out.path())) {
    fail mistake("--boundaries would overwrite standard input, output or error")
  }
}

fn refuse_to_mix(options: Options) {
  if options.output_form is :segy
      and options.boundaries is some(out)
      and io.is_same_file("/dev/stdout", out.path()) {
    fail mistake("--boundaries would mix its table into the SEG-Y on standard output")
  }
}

// Returns how many warnings it gave.
fn run(options: Options) -> Int {
  claim never uses Stdout except [convert_traces, io.save_or_print]

  // The warnings about the grid and the wells are all given before the first trace is converted.
  claim before convert_traces(model: used) { are_given(used.warnings) }

  axis = options.axis()
  refuse_to_mix(options)
  model = read_survey(options)
  var from_segy = open_segy(options)
  warn_of(model.warnings)

  var about_traces: Size = 0
  if options.boundaries is some(out) {
    refuse_to_overwrite(options, out)
    io.save_or_print(out.path(), add => {
      add(boundaries.header)
      about_traces = convert_traces(
        options,
        edit from_segy,
        model,
        axis,
        (trace, layers, stack) => { add(boundaries.rows(trace, layers, stack)) },
      )
    })
  } else {
    about_traces = convert_traces(options, edit from_segy, model, axis, (_, _, _) => {})
  }

  model.warnings.size + about_traces
}

fn warn_of(lines: [Text]) {
  claim are_given(lines)

  for warning in lines { warn(warning) }
}

fn warn(warning: Str) { report("warning: {warning}") }

fn report(message: Str) { Log.line("time2depth: {system.unquoted_line(message)}") }

fn main() -> u8 {
  options = cli.read<Options>("time2depth") catch e { return cli.report(e) }
  warning_count = run(options) catch e {
    match e {
      Mistake(found) => report(found.message)
      io.Error(problem) => report("{problem.unquoted()}")
    }

    return 2
  }

  if warning_count > 0 { 1 } else { 0 }
}
