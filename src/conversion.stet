// Takes each trace from the input, stretches it and prints it. Only one trace is held at a time, so
// a survey can be larger than memory.
import cli
import io
import ./depths { WholeAxis }
import ./empty { Marker }
import ./grid { Grid }
import ./input { Mistake }
import ./messages { are_given, warn_of }
import ./options { Options }
import ./resample { DepthAxis }
import ./segy
import ./segy_input
import ./segy_output
import ./stack { Stack }
import ./survey { Survey }
import ./text_input { TraceLine }
import ./trace_warnings { TraceTally }
import ./traces { Trace }

// What a run does, whatever the forms of its input and output.
pub data Job { file: cli.FileOrDash?, survey: Survey, axis: DepthAxis, marker: Marker? }

// The forms that a run can read and write. A SEG-Y reader has read as far as its first trace.
pub type Route =
  | text_to_text
  | segy_to_text(segy_input.Reader)
  | segy_to_segy(segy_input.Reader, segy_output.Axis)

// SEG-Y is opened here, so that it can be refused before anything is printed.
pub fn open_route(options: Options, axis: WholeAxis) -> Route {
  claim if succeeds { (result is :text_to_text) == (options.input_form is :text) }
  claim if succeeds {
    (result is :segy_to_segy(_, _)) == (options.output_form is :segy)
  }

  claim if succeeds and result is :segy_to_segy(_, checked) { checked == axis }

  if options.input_form is :text { return :text_to_text }
  if options.output_form is :text { return :segy_to_text(open_segy(options)) }

  segy_axis = depths.check_for_segy(axis)
  :segy_to_segy(open_segy(options), segy_axis)
}

fn open_segy(options: Options) -> segy_input.Reader {
  xy_bytes = options.position_bytes()
  stream = io.reader_or_stdin(options.traces?.path())
  segy_input.Reader.open(stream, xy_bytes) catch Mistake(e) {
    fail e.in_file(name_of(options.traces))
  }
}

fn name_of(file: cli.FileOrDash?) -> Text { file?.file()?.text() else "standard input" }

// Prints each trace in depth, and passes it to `note` with its layers. Returns how many warnings
// it gave.
pub fn convert_traces(
  job: Job,
  edit route: Route,
  note: fn(Trace, Grid, Stack) fails io.Error,
) -> Size {
  spec reads_segy = (old route) is not :text_to_text
  spec writes_segy = (old route) is :segy_to_segy(_, _)

  // Each line that's printed is for the trace that was just read, through the layers under it.
  claim before Stdout.write(line) {
    if not reads_segy {
      last traces.read(_) returned trace
        and traces.is_in_depth(
          line,
          trace,
          job.survey.stack_at(trace.position),
          job.axis,
          job.marker,
        )
    } else if not writes_segy {
      last segy.Layout.read_trace returned trace
        and traces.is_in_depth(
          line,
          trace,
          job.survey.stack_at(trace.position),
          job.axis,
          job.marker,
        )
    }
  } except [note]

  // So is each trace of SEG-Y, and only the file's headers come before them.
  claim before Stdout.write(bytes) {
    if old route is :segy_to_segy(reader, segy_axis) {
      if Stdout.write.calls.size == 0 {
        segy_output.are_headers_for(bytes, reader.headers, segy_axis)
      } else {
        last segy.Layout.read_trace(_, header, _, _) returned trace
          and segy_output.is_in_depth(
            bytes,
            header,
            trace.recording,
            job.survey.stack_at(trace.position),
            segy_axis,
            job.marker,
          )
      }
    }
  } except [note]

  // No trace is skipped, or printed twice.
  claim before traces.read(_) { Stdout.write.calls.size == traces.read.calls.size } except [note]
  claim if succeeds and not reads_segy {
    Stdout.write.calls.size == traces.read.calls.size
  } except [note]

  claim before segy.Layout.read_trace(_, _, _, _) { is_all_segy_printed(writes_segy) } except [note]
  claim if succeeds and reads_segy { is_all_segy_printed(writes_segy) } except [note]

  // A run on SEG-Y only finishes if the input ends between traces.
  claim if succeeds and reads_segy { last segy_input.Reader.read_trace returned none } except [note]

  // Even if the run fails, the tally's warnings are given after the last trace that was printed.
  claim after Stdout.write(_) returned _ {
    any TraceTally.lines(_) returned lines { are_given(lines) }
  } except [note]

  var tally = TraceTally.new(job.survey, is_from_segy: route is not :text_to_text)
  io.with_stdout(print => job.print_traces(edit route, edit tally, print, note)) catch e {
    warn_of(tally.lines())
    match e {
      Mistake(found) => fail found.in_file(name_of(job.file))
      io.Error(problem) => fail problem
    }
  }

  prove if reads_segy and not writes_segy { is_all_segy_printed(false) }
  prove if writes_segy { is_all_segy_printed(true) }

  lines = tally.lines()
  warn_of(lines)
  lines.size
}

fn Job.print_traces(
  self,
  edit route: Route,
  edit tally: TraceTally,
  print: fn([u8]) fails io.Error,
  note: fn(Trace, Grid, Stack) fails io.Error,
) {
  match edit route {
    :text_to_text => {
      var reader = text_input.Reader.new(io.reader_or_stdin(@file?.path()))
      while reader.read_trace() is some(TraceLine { trace, has_line_feed }) {
        if not has_line_feed { tally.note_cut_off(trace.id) }
        (stack, samples) = @stretch(trace, @axis, edit tally)
        print(traces.depth_line(trace, @axis, samples))
        note(trace, @survey.grid, stack)
      }
    }
    :segy_to_text(reader) => while reader.read_trace() is some((trace, _)) {
      (stack, samples) = @stretch(trace, @axis, edit tally)
      print(traces.depth_line(trace, @axis, samples))
      note(trace, @survey.grid, stack)
    }
    :segy_to_segy(reader, segy_axis) => {
      print(segy_output.file_headers(reader.headers, segy_axis))
      spec checked = segy_axis
      while reader.read_trace() is some((trace, header)) {
        invariant segy_axis == checked

        (stack, samples) = @stretch(trace, segy_axis, edit tally)
        print(segy_output.depth_trace(header, segy_axis, samples))
        note(trace, @survey.grid, stack)
      }
    }
  }
}

// Returns the layers under a trace and its samples in depth, and tallies what's doubtful about it.
fn Job.stretch(self, trace: Trace, axis: DepthAxis, edit tally: TraceTally) -> (Stack, List<F32?>) {
  tally.inspect(trace)
  stack = @survey.stack_at(trace.position)
  stretched = resample.stretch(trace.recording, stack, axis, @marker)
  if stretched.is_coarse { tally.note_coarse(trace.id) }
  (stack, stretched.samples)
}

// Whether there has been one write for each SEG-Y trace that was read, and one for any file
// headers.
spec fn is_all_segy_printed(has_headers: Bool) -> Bool {
  Stdout.write.calls.size == segy.Layout.read_trace.calls.size + if has_headers { 1 } else { 0 }
}
