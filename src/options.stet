// The command line, and the values and files that it gives.
import cli
import io
import ./empty { Marker }
import ./grid { Grid }
import ./input { mistake }
import ./segy { XyByte, XyBytes }
import ./survey { Survey }
import ./wells

pub type Form = text | segy

// Stretches seismic traces from echo time to depth, and writes them to standard output.
// As text, each line of TRACES, or of standard input, is id,x,y,start_ms,step_ms and then the
// samples. The exit code is 1 if the output is complete but there were warnings, and 2 if it's
// incomplete.
// A recorded value that equals --empty's number is moved by a tiny amount, to tell the two apart.
pub data Options {
  traces: cli.FileOrDash?,
  grid: cli.File,             // the layers, as CSV with the columns x, y, layer, top_ms and speed
  step: Text,                 // the distance between output samples
  from: Text = "0",           // the first depth
  to: Text,                   // the greatest depth
  wells: cli.File?,           // known depths, as CSV with the columns well, x, y, layer and top_m
  radius: Text?,              // how far from a well its depths have an effect
  boundaries: cli.File?,      // where to write the layer tops under each trace, as CSV
  input_form: Form = :text,   // the form that the traces are read in
  output_form: Form = :text,  // the form that they're written in
  xy_bytes: Text?,            // where x and y begin in a SEG-Y trace's header, if not at 181,185
  empty: Text?,               // what to write for an empty depth, in place of a blank cell or a NaN
}
  where (wells is none) == (radius is none), "--wells and --radius go together",
    xy_bytes is none or input_form is :segy, "--xy-bytes needs --in segy",
    output_form is :text or input_form is :segy, "--out segy needs --in segy"

pub Options is cli.Cli {
  traces as "TRACES"
  step as "--step METERS"
  from as "--from METERS"
  to as "--to METERS"
  radius as "--radius METERS"
  input_form as "--in"
  output_form as "--out"
  xy_bytes as "--xy-bytes X,Y"
  empty as "--empty NUMBER"
}

pub fn Options.marker(self) -> Marker? { empty.read_marker(try @empty) }

pub fn Options.position_bytes(self) -> XyBytes {
  text = @xy_bytes else return XyBytes {}
  [some(x), some(y)] = text.split(',').map(place => XyByte.of(try place.trim().to_int()))
    else fail mistake("--xy-bytes must be two numbers from 1 to 237, such as 73,77, not \"{text}\"")
  XyBytes { x, y }
}

pub fn Options.read_survey(self) -> Survey {
  layers = read_grid(@grid)
  (some(file), some(meters)) = (@wells, @radius) else return Survey.new(layers, [], 0)

  radius = input.read_distance("--radius", meters)
  if radius == 0 { fail mistake("--radius must be at least 0.001 m") }
  text = io.read_text(file.path())
  drilled = wells.read(text, layers.names) catch e { fail e.in_file(file.text()) }
  Survey.new(layers, drilled, radius)
}

fn read_grid(file: cli.File) -> Grid {
  text = io.read_text(file.path())
  grid.read(text) catch e { fail e.in_file(file.text()) }
}
