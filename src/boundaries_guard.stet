// Refuses a --boundaries whose table would spoil the output, block the input or destroy a file.
import cli
import io
import ./boundaries { heading }
import ./input { mistake }
import ./options { Options }

// Text can share standard output with the table, but SEG-Y can't. This isn't part of
// `check_destination`, since it wins over a refusal of the SEG-Y itself, and those checks don't.
pub fn check_apart_from_segy(options: Options) {
  out = options.boundaries else return
  if options.output_form is :segy and io.is_same_file("/dev/stdout", out.path()) {
    fail mistake("--boundaries would mix its table into the SEG-Y on standard output")
  }
}

pub fn check_destination(options: Options) {
  out = options.boundaries else return
  check_apart_from_inputs(out, options)
  check_apart_from_streams(out)
  check_replaceable(out)
}

fn check_apart_from_inputs(out: cli.File, options: Options) {
  for file in [options.grid, options.wells, options.traces?.file()] {
    if file is some(named) and io.is_same_file(named.path(), out.path()) {
      fail mistake("--boundaries would overwrite {named.text()}")
    }
  }
}

fn check_apart_from_streams(out: cli.File) {
  kind = io.stat(out.path())?.kind

  // While the table held this pipe open, the input could never end.
  if kind == :pipe and io.is_same_file("/dev/stdin", out.path()) {
    fail mistake("--boundaries would write into standard input's pipe")
  }

  // A terminal or any other pipe can be shared, but saving over a redirected file would lose traces
  // or warnings.
  if kind == :file
      and (io.is_same_file("/dev/stdin", out.path())
        or io.is_same_file("/dev/stdout", out.path())
        or io.is_same_file("/dev/stderr", out.path())) {
    fail mistake("--boundaries would overwrite standard input, output or error")
  }
}

// Only an empty file or an earlier table may be replaced. A pipe or a device is just written to.
pub fn check_replaceable(out: cli.File) {
  if io.stat(out.path())?.kind != :file { return }

  var reader = io.reader(out.path())
  is_empty = reader.fill(heading.size) == 0
  if not is_empty and not reader.buffered().starts_with(heading) {
    fail mistake("--boundaries won't replace {out.text()}, since it isn't an earlier table")
  }
}
