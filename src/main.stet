// The command: it reads the grid and the wells, and then converts the traces one at a time.
must only panic explicitly

import cli
import io
import ./boundaries
import ./boundaries_guard
import ./conversion { Job, convert_traces }
import ./depths
import ./input { Mistake }
import ./messages { are_given, report, warn_of }
import ./options { Options }

// Returns how many warnings it gave.
fn run(options: Options) -> Int {
  claim never uses Stdout except [convert_traces, io.save_or_print]

  // The warnings about the grid and the wells are all given before the first trace is converted.
  claim before convert_traces(job: used) { are_given(used.survey.warnings) }

  // Traces get a marker exactly when --empty is given.
  claim before convert_traces(job: used) { (used.marker is none) == (options.empty is none) }

  // Each of these steps can refuse the run, so their order decides which refusal wins.
  axis = depths.read(options)
  marker = options.marker()
  survey = options.read_survey()
  boundaries_guard.check_apart_from_segy(options)
  var route = conversion.open_route(options, axis)
  boundaries_guard.check_destination(options)

  job = Job { file: options.traces, survey, axis, marker }
  warn_of(job.survey.warnings)
  var about_traces: Size = 0
  if options.boundaries is some(out) {
    io.save_or_print(out.path(), add => {
      add("{boundaries.heading}\n")
      about_traces = convert_traces(job, edit route, (trace, layers, stack) => {
        add(boundaries.rows(trace, layers, stack))
      })

      // The file is replaced next, and something else may have been put there during the run.
      boundaries_guard.check_replaceable(out)
    })
  } else {
    about_traces = convert_traces(job, edit route, (_, _, _) => {})
  }

  job.survey.warnings.size + about_traces
}

fn main() -> u8 {
  options = cli.read<Options>("time2depth", reject_repeats: true) catch e { return cli.report(e) }
  warning_count = run(options) catch e {
    match e {
      Mistake(found) => report(found.message)
      io.Error(problem) => report("{problem.unquoted()}")
    }

    return 2
  }

  if warning_count > 0 { 1 } else { 0 }
}
