// The command: it reads the grid and the wells, and then converts the traces one at a time.
must only panic explicitly

import cli
import io
import ./boundaries
import ./boundaries_guard
import ./depths { WholeAxis }
import ./empty { Marker }
import ./grid { Grid }
import ./input { Mistake, mistake }
import ./messages { are_given, report, warn_of }
import ./options { Options }
import ./resample { DepthAxis }
import ./segy { TraceHeader }
import ./segy_input
import ./segy_output
import ./stack { Stack }
import ./survey { Survey }
import ./text_input
import ./trace_warnings { TraceTally }
import ./traces { Trace }

fn name_of(file: cli.FileOrDash?) -> Text { file?.file()?.text() else "standard input" }

// A run on SEG-Y. `output_axis` is none if its traces are written as text.
data SegyJob { reader: segy_input.Reader, output_axis: segy_output.Axis? }

// Reads SEG-Y as far as its first trace. Returns none if the input is text.
fn open_segy(options: Options, axis: WholeAxis) -> SegyJob? {
  claim if succeeds { (result is none) == (options.input_form is :text) }
  claim if succeeds {
    (result?.output_axis is none) == (options.output_form is :text)
  }

  claim if succeeds and result?.output_axis is some(checked) { checked == axis }

  if options.input_form is :text { return none }

  output_axis = if options.output_form is :segy { some(depths.check_for_segy(axis)) } else { none }
  xy_bytes = options.position_bytes()
  stream = io.reader_or_stdin(options.traces?.path())
  reader = segy_input.Reader.open(stream, xy_bytes) catch Mistake(e) {
    fail e.in_file(name_of(options.traces))
  }

  SegyJob { reader, output_axis }
}

// What a trace was read from.
type Origin = line | line_without_feed | segy(TraceHeader)

// Holds only one trace at a time, so a survey can be larger than memory.
fn each_trace(
  file: cli.FileOrDash?,
  edit segy_job: SegyJob?,
  handle: fn(Trace, Origin) fails io.Error,
) {
  {
    if edit segy_job is some(job) {
      while job.reader.read_trace() is some((trace, header)) { handle(trace, :segy(header)) }
    } else {
      var reader = text_input.Reader.new(io.reader_or_stdin(file?.path()))
      while reader.read_trace() is some(line) {
        handle(line.trace, if line.has_line_feed { :line } else { :line_without_feed })
      }
    }
  } catch Mistake(e) {
    fail e.in_file(name_of(file))
  }
}

// Prints each trace in depth, and passes it to `note` with its layers. Returns how many warnings
// it gave.
fn convert_traces(
  file: cli.FileOrDash?,
  edit segy_job: SegyJob?,
  survey: Survey,
  axis: DepthAxis,
  marker: Marker?,
  note: fn(Trace, Grid, Stack) fails io.Error,
) -> Size {
  spec reads_segy = (old segy_job) is not none
  spec writes_segy = (old segy_job)?.output_axis is not none

  // Each line that's printed is for the trace that was just read, through the layers under it.
  claim before Stdout.write(line) {
    if not reads_segy {
      last traces.read(_) returned trace
        and traces.is_in_depth(line, trace, survey.stack_at(trace.position), axis, marker)
    } else if not writes_segy {
      last segy.Layout.read_trace returned trace
        and traces.is_in_depth(line, trace, survey.stack_at(trace.position), axis, marker)
    }
  } except [note]

  // So is each trace of SEG-Y, and only the file's headers come before them.
  claim before Stdout.write(bytes) {
    if old segy_job is some(job) and job.output_axis is some(segy_depths) {
      if Stdout.write.calls.size == 0 {
        segy_output.are_headers_for(bytes, job.reader.headers, segy_depths)
      } else {
        last segy.Layout.read_trace(_, header, _, _) returned trace
          and segy_output.is_in_depth(
            bytes,
            header,
            trace.recording,
            survey.stack_at(trace.position),
            segy_depths,
            marker,
          )
      }
    }
  } except [note]

  // No trace is skipped, or printed twice.
  claim before traces.read(_) { Stdout.write.calls.size == traces.read.calls.size } except [note]
  claim if succeeds and not reads_segy {
    Stdout.write.calls.size == traces.read.calls.size
  } except [note]

  claim before segy.Layout.read_trace(_, _, _, _) { is_all_segy_printed(writes_segy) } except [note]
  claim if succeeds and reads_segy { is_all_segy_printed(writes_segy) } except [note]

  // A run on SEG-Y only finishes if the input ends between traces.
  claim if succeeds and reads_segy { last segy_input.Reader.read_trace returned none } except [note]

  // Even if the run fails, the tally's warnings are given after the last trace that was printed.
  claim after Stdout.write(_) returned _ {
    any TraceTally.lines(_) returned lines { are_given(lines) }
  } except [note]

  segy_axis = segy_job?.output_axis
  var tally = TraceTally.new(survey, is_from_segy: segy_job is not none)
  io.with_stdout(print => {
    if segy_axis is some(segy_depths) and segy_job is some(job) {
      print(segy_output.file_headers(job.reader.headers, segy_depths))
    }

    each_trace(file, edit segy_job, (trace, origin) => {
      tally.inspect(trace)
      if origin is :line_without_feed { tally.note_cut_off(trace.id) }
      stack = survey.stack_at(trace.position)
      stretched = resample.stretch(trace.recording, stack, axis, marker)
      if stretched.is_coarse { tally.note_coarse(trace.id) }
      if segy_axis is some(segy_depths) and origin is :segy(header) {
        print(segy_output.depth_trace(header, segy_depths, stretched.samples))
      } else {
        print(traces.depth_line(trace, axis, stretched.samples))
      }

      note(trace, survey.grid, stack)
    })
  }) catch e {
    warn_of(tally.lines())
    fail e
  }

  lines = tally.lines()
  warn_of(lines)
  lines.size
}

// Whether there has been one write for each SEG-Y trace that was read, and one for any file
// headers.
spec fn is_all_segy_printed(has_headers: Bool) -> Bool {
  Stdout.write.calls.size == segy.Layout.read_trace.calls.size + if has_headers { 1 } else { 0 }
}

// Returns how many warnings it gave.
fn run(options: Options) -> Int {
  claim never uses Stdout except [convert_traces, io.save_or_print]

  // The warnings about the grid and the wells are all given before the first trace is converted.
  claim before convert_traces(survey: used) { are_given(used.warnings) }

  // Traces get a marker exactly when --empty is given.
  claim before convert_traces(marker: used) { (used is none) == (options.empty is none) }

  axis = depths.read(options)
  marker = options.marker()
  survey = options.read_survey()
  boundaries_guard.check_apart_from_segy(options)
  var segy_job = open_segy(options, axis)
  boundaries_guard.check_destination(options)
  warn_of(survey.warnings)

  var about_traces: Size = 0
  if options.boundaries is some(out) {
    io.save_or_print(out.path(), add => {
      add("{boundaries.heading}\n")
      about_traces = convert_traces(
        options.traces,
        edit segy_job,
        survey,
        axis,
        marker,
        (trace, layers, stack) => { add(boundaries.rows(trace, layers, stack)) },
      )

      // The file is replaced next, and something else may have been put there during the run.
      boundaries_guard.check_replaceable(out)
    })
  } else {
    about_traces =
      convert_traces(options.traces, edit segy_job, survey, axis, marker, (_, _, _) => {})
  }

  survey.warnings.size + about_traces
}

fn main() -> u8 {
  options = cli.read<Options>("time2depth", reject_repeats: true) catch e { return cli.report(e) }
  warning_count = run(options) catch e {
    match e {
      Mistake(found) => report(found.message)
      io.Error(problem) => report("{problem.unquoted()}")
    }

    return 2
  }

  if warning_count > 0 { 1 } else { 0 }
}
