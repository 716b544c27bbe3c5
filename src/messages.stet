// Writes errors and warnings to standard error.
import system

pub fn warn_of(lines: [Text]) {
  claim are_given(lines)

  for warning in lines { warn(warning) }
}

fn warn(warning: Str) { report("warning: {warning}") }

pub fn report(message: Str) { Log.line("time2depth: {system.unquoted_line(message)}") }

// Whether each of these warnings has been written.
pub spec fn are_given(lines: [Text]) -> Bool {
  every warning in lines {
    any warn(told) returned _ { told == warning }
  }
}
