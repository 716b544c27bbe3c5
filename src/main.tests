// The tests in runs/ run the real main on a simulated machine. This file has what they share.
import server/scenarios { CommandResult, start_command, write_file }
import ./model { Field }
import ./segy_model { big_endian, floats }

// A fast wedge of chalk, which thins to nothing at x = 0.
pub const wedge = """
  x,y,layer,top_ms,speed
  0,0,clay,0,2000
  0,0,chalk,8,4000
  0,0,shale,8,2000
  100,0,clay,0,2000
  100,0,chalk,4,4000
  100,0,shale,12,2000
  """

// The same, but the shale's top rises to 0 ms at x = 0, so it's above the chalk's wherever x < 50.
// This grid gets a warning before any trace is read.
pub const crossed_wedge = """
  x,y,layer,top_ms,speed
  0,0,clay,0,2000
  0,0,chalk,8,4000
  0,0,shale,0,2000
  100,0,clay,0,2000
  100,0,chalk,4,4000
  100,0,shale,12,2000
  """

// An echo goes 1 m deeper each ms.
pub const flat = "x,y,layer,top_ms,speed\n0,0,rock,0,2000\n"

// The options that most commands begin with.
pub const convert = "--grid wedge.csv --step 4 --to 24"
pub const from_segy = "--grid flat.csv --in segy"
pub const to_segy = "{from_segy} --out segy"

// On the flat grid, `--step 4 --to 8` gives this trace back unchanged.
pub const one_trace = "a,0,0,0,4,1,2,3\n"

pub type QuarterMeters = Int where 1 <= it <= 200

// Like a CommandResult, for output that isn't text.
pub data BinaryResult { exit_code: Int = 0, stdout: List<u8> = [], stderr: Text = "" }

// Runs `scene` on a machine that has the tool, and the grids wedge.csv and flat.csv.
pub fn with_tool(scene: fn()) {
  scenarios.run(main, autostart: false, files: [("wedge.csv", wedge), ("flat.csv", flat)], scene)
}

// Writes a generated grid and its wells, and returns the options that use them.
pub fn write_field(field: Field) -> Text {
  write_file("grid.csv", field.ground.text())
  write_file("wells.csv", field.wells_text())
  "--grid grid.csv --wells wells.csv --radius {field.radius}"
}

pub fn run_binary(arguments: Str, input: [u8]) -> BinaryResult {
  process = start_command(arguments, piped_input: input)
  exit_code = process.wait_for_exit(1m) else panic("the tool didn't end")
  BinaryResult { exit_code, stdout: process.stdout_bytes(), stderr: process.stderr() }
}

// Each sample is its own time, so the output shows the time that each depth came from.
pub fn ramp(header: Str) -> Text { "{header},0,4,0,4,8,12,16\n" }

pub fn empty_option(marker: i8?) -> Text { marker.map(number => " --empty {number}") else "" }

pub fn filled_cells(line: Str) -> List<F64> {
  line.split(',').list()[5..].filter_map(cell => cell.to_float())
}

// The samples in a line of text output, as SEG-Y has to hold them.
pub fn as_segy_samples(line: Str) -> List<u8> {
  line.split(',').list()[5..].flat_map(cell => {
    if cell == "" { return big_endian([0x7fc0_0000], 4) }
    floats([cell.to_f32() else panic("a cell is empty or a number")])
  })
}

pub fn refusal(message: Str) -> CommandResult {
  CommandResult { exit_code: 2, stderr: "time2depth: {message}\n" }
}

pub fn coarse_warning(traces: Str, first: Str) -> Text {
  "time2depth: warning: echoes may have been lost between the output's depths in {traces}, "
    + "starting with {first}, so use a smaller --step\n"
}

pub fn no_positions_warning(count: Int) -> Text {
  "time2depth: warning: all {count} traces are at (0, 0), so x and y may be at other bytes of "
    + "their headers, which --xy-bytes can name\n"
}
