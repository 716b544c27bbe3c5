// These tests run the real main on a simulated machine.
import random
import server/scenarios { CommandResult, read_file, run_command, start_command, write_file }
import ./model { Bed, Field, Place, Shot, layer_count, mm }
import ./segy_model {
  big_endian, file_header, file_step, floats, further_headers, length_unit, numbered,
  output_entries, output_header, placed, position_unit, sample_format, sampled, samples_in,
  time_scalar, trace_header, with_entries,
}

// A fast wedge of chalk, which thins to nothing at x = 0.
pub const wedge = """
  x,y,layer,top_ms,speed
  0,0,clay,0,2000
  0,0,chalk,8,4000
  0,0,shale,8,2000
  100,0,clay,0,2000
  100,0,chalk,4,4000
  100,0,shale,12,2000
  """

// The same, but the shale's top rises to 0 ms at x = 0, so it's above the chalk's wherever x < 50.
// This grid gets a warning before any trace is read.
pub const crossed_wedge = """
  x,y,layer,top_ms,speed
  0,0,clay,0,2000
  0,0,chalk,8,4000
  0,0,shale,0,2000
  100,0,clay,0,2000
  100,0,chalk,4,4000
  100,0,shale,12,2000
  """

// An echo goes 1 m deeper each ms.
pub const flat = "x,y,layer,top_ms,speed\n0,0,rock,0,2000\n"
pub const convert = "--grid wedge.csv --step 4 --to 24"
pub const from_segy = "--grid flat.csv --in segy"
pub const to_segy = "{from_segy} --out segy"
pub const one_trace = "a,0,0,0,4,1,2,3\n"

pub type QuarterMeters = Int where 1 <= it <= 200

// Like a CommandResult, for output that isn't text.
pub data BinaryResult { exit_code: Int = 0, stdout: List<u8> = [], stderr: Text = "" }

pub fn with_tool(scene: fn()) {
  scenarios.run(main, autostart: false, files: [("wedge.csv", wedge), ("flat.csv", flat)], scene)
}

// Writes a generated grid and its wells, and returns the options that use them.
pub fn write_field(field: Field) -> Text {
  write_file("grid.csv", field.ground.text())
  write_file("wells.csv", field.wells_text())
  "--grid grid.csv --wells wells.csv --radius {field.radius}"
}

pub fn run_binary(arguments: Str, input: [u8]) -> BinaryResult {
  process = start_command(arguments, piped_input: input)
  exit_code = process.wait_for_exit(1m) else panic("the tool didn't end")
  BinaryResult { exit_code, stdout: process.stdout_bytes(), stderr: process.stderr() }
}

// Each sample is its own time, so the output shows the time that each depth came from.
pub fn ramp(header: Str) -> Text { "{header},0,4,0,4,8,12,16\n" }

pub fn empty_option(marker: i8?) -> Text { marker.map(number => " --empty {number}") else "" }

pub fn filled_cells(line: Str) -> List<F64> {
  line.split(',').list()[5..].filter_map(cell => cell.to_float())
}

// The samples in a line of text output, as SEG-Y has to hold them.
pub fn as_segy_samples(line: Str) -> List<u8> {
  line.split(',').list()[5..].flat_map(cell => {
    if cell == "" { return big_endian([0x7fc0_0000], 4) }
    floats([cell.to_f32() else panic("a cell is empty or a number")])
  })
}

pub fn refusal(message: Str) -> CommandResult {
  CommandResult { exit_code: 2, stderr: "time2depth: {message}\n" }
}

pub fn coarse_warning(traces: Str, first: Str) -> Text {
  "time2depth: warning: echoes may have been lost between the output's depths in {traces}, "
    + "starting with {first}, so use a smaller --step\n"
}

pub fn no_positions_warning(count: Int) -> Text {
  "time2depth: warning: all {count} traces are at (0, 0), so x and y may be at other bytes of "
    + "their headers, which --xy-bytes can name\n"
}

// A speed that's half way between two can be rounded either way. So the model takes its speeds from
// a trace's rows in the table of tops, once they're known to be its own, rounded.
fn tied_beds(field: Field, shot: Shot, rows: [Str]) -> List<Bed> {
  var beds = field.ground.beds(shot.spot)
  for layer, row in rows {
    speed = (row.split(',').get(6)?.to_float() else panic("the row has no speed")) * 1e3
    expect speed.is_near(field.speed(shot.spot, layer), 0.501)
    beds[layer].speed = model.nearest(speed)
  }

  beds
}

fn sorted_warnings(warnings: [Text]) -> List<Text> {
  warnings.map(warning => "time2depth: warning: {warning}").sorted()
}

test "a whole run agrees with the slow model" (
  field: Field,
  shots: List<Shot>,
  step: QuarterMeters,
  has_last_line_feed: Bool,
  marker: i8?,
) with scenarios {
  with_tool(() => {
    field_options = write_field(field)
    meters = F64(step) / 4.0
    places = List.filled_by(shots.size, i => Place { name: "t{i}", spot: shots[i].spot })
    outcome = run_command(
      "{field_options} --boundaries tops.csv --from 0.5 --step {meters} --to 60{empty_option(marker)}",
      input: List.filled_by(shots.size, i => shots[i].line("t{i}")).join("\n")
        + if has_last_line_feed { "\n" } else { "" },
    )

    table = read_file("tops.csv") else panic("the table of tops wasn't saved")
    (lines, all_rows) = (outcome.stdout.lines(), table.lines())
    expect lines.size == shots.size and all_rows.size == 1 + layer_count * shots.size
    var depths = List<Int>(), coarse = List<Place>()
    for millimeters in 500..=60_000 by 250 * step { depths.push(millimeters * mm) }
    for i, shot in shots {
      rows = all_rows[1 + layer_count * i..][..layer_count]
      beds = tied_beds(field, shot, rows)
      expect rows.join("\n") == shot.rows("t{i}", beds).join("\n")

      cells = lines[i].split(',').list()
      expect lines[i].starts_with("t{i},{shot.spot.x},{shot.spot.y},0.5,{meters},")
      expect cells.size == 5 + depths.size
      for k, cell in cells[5..] {
        expect model.is_cell_for(cell, shot.sample(beds, depths[k]), marker)
      }

      if shot.is_coarse(beds, depths) { coarse.push(places[i]) }
    }

    early = field.warnings()
    late = field.ground.warnings(places, "trace")
      + model.coarse_warnings(coarse)
      + model.cut_off_warnings(places, has_last_line_feed)
    warnings = outcome.stderr.lines().map(line => "{line}")
    expect warnings.size == early.size + late.size
    expect warnings[..early.size].sorted() == sorted_warnings(early)
    expect warnings[early.size..].sorted() == sorted_warnings(late)
    expect outcome.exit_code == if warnings.is_empty() { 0 } else { 1 }
  })
}

fn noise(edit rng: random.Rng, size: Int) -> List<u8> {
  List.filled_by(size, _ => u8(rng.below(256)))
}

// Runs on text are compared with the slow model above, so this ties SEG-Y to it too.
test "a survey gives the same samples, warnings and tops in each form, and keeps its headers" (
  field: Field,
  shots: List<Shot>,
  step: QuarterMeters,
  seed: u32,
  marker: i8?,
) with scenarios {
  var rng = random.new(seed)
  format = [1, 2, 3, 5, 8][rng.below(5)]
  further = rng.below(3)
  (step_mm, count) = (125 * step, 59_000 / (125 * step) + 1)

  file = with_entries(noise(edit rng, 3600 + 3200 * further), further_headers(further))
  var text = "", input = with_entries(file, sample_format(format) + length_unit(0))
  var headers = List<List<u8>>()
  for i, shot in shots {
    header = with_entries(
      noise(edit rng, 240),
      numbered(-4, i)
        + placed(10 * shot.spot.x, 10 * shot.spot.y, -10)
        + sampled(shot.strengths.size, 1000 * shot.step_ms, shot.start_ms)
        + position_unit(1)
        + time_scalar(-1),
    )
    text += shot.line("-4:{i}") + "\n"
    input += header + samples_in(format, shot.strengths)
    headers.push(header)
  }

  with_tool(() => {
    field_options = write_field(field)
    command = "{field_options} --from 1 --step {step_mm}e-3 --to 60{empty_option(marker)}"
    on_text = run_command("{command} --boundaries text.csv", input: text)
    lines = on_text.stdout.lines()
    expect lines.size == shots.size

    (exit_code, stderr) = if field.doubts_positions(shots) {
      (1, on_text.stderr + no_positions_warning(shots.size))
    } else {
      (on_text.exit_code, on_text.stderr)
    }

    expect run_command("{command} --in segy --boundaries in.csv", input: input)
      == CommandResult { exit_code, stdout: on_text.stdout, stderr }

    var stdout = with_entries(file, output_entries(count, step_mm))
    for i, header in headers {
      stdout += with_entries(header, sampled(count, step_mm, 1)) + as_segy_samples(lines[i])
    }

    expect run_binary("{command} --in segy --out segy --boundaries out.csv", input)
      == BinaryResult { exit_code, stdout, stderr }
    for name in ["in.csv", "out.csv"] { expect read_file(name) == read_file("text.csv") }
  })
}

test "--empty fills the depths above, below and wholly outside a recording" with scenarios {
  with_tool(() => {
    write_file(
      "grid.csv",
      """
        x,y,layer,top_ms,speed
        0,0,clay,0,2000
        0,0,chalk,8,4000
        100,0,clay,0,2000
        100,0,chalk,0,4000
        """,
    )

    for (arguments, input, stdout) in [
      (
        "--grid grid.csv --from 0 --step 4 --to 20 --empty -999.25",
        "west,0,0,4,4,1,0,-2\neast,100,0,0,4,4,2\n",
        "west,0,0,0,4,-999.25,1,0,-1,-2,-999.25\neast,100,0,0,4,4,3,2,-999.25,-999.25,-999.25\n",
      ),
      (
        "--grid flat.csv --from 4 --step 4 --to 12 --empty -9.999e3",
        "late,0,0,100,4,1,2\nfull,0,0,0,4,1,2,3,4\n",
        "late,0,0,4,4,-9999,-9999,-9999\nfull,0,0,4,4,2,3,4\n",
      ),
      (
        "--grid flat.csv --from 0 --step 2 --to 10 --empty -0",
        "a,0,0,4,4,1,3\n",
        "a,0,0,0,2,0,0,1,2,3,0\n",
      ),
    ] {
      expect run_command(arguments, input: input) == CommandResult { stdout }
    }
  })
}

test "--empty fills the empty depths of SEG-Y, in either form of output" with scenarios {
  command = "{from_segy} --step 2.048 --to 5 --empty 9999"
  input = file_header(3, 2, file_step(2048))
    + trace_header(numbered(12, 34) + sampled(3, 1024, 1))
    + big_endian([2, 2, 2], 2)
    + trace_header(numbered(12, 35) + sampled(2))
    + big_endian([3, 8], 2)
  stdout = output_header(count: 3, step_mm: 2048)
    + trace_header(numbered(12, 34) + sampled(3, 2048))
    + floats([9999.0, 2.0, 9999.0])
    + trace_header(numbered(12, 35) + sampled(3, 2048))
    + floats([3.0, 8.0, 9999.0])

  with_tool(() => {
    expect run_binary("{command} --out segy", input) == BinaryResult { stdout }
    expect run_command(command, input: input)
      == CommandResult { stdout: "12:34,0,0,0,2.048,9999,2,9999\n12:35,0,0,0,2.048,3,8,9999\n" }
  })
}

test "a bad --empty is refused before anything is printed or saved" with scenarios {
  number = each("none", "", "1,5", "nan", "inf", "-inf", "1e39", "-3.4028236e38")
  (forms, input) = each(
    ("", ramp("a,0,0").into_bytes()),
    ("--in segy --out segy", file_header(5, 1) + trace_header() + floats([2.0])),
  )

  with_tool(() => {
    write_file("wedge.csv", crossed_wedge)
    expect run_command("{convert} --boundaries tops.csv --empty={number} {forms}", input: input)
      == refusal("--empty must be a number that fits a 32-bit float, not \"{number}\"")
    expect read_file("tops.csv") is none
  })
}

test "a recorded value never passes for empty, even one between two samples" with scenarios {
  (number, first, last, cells) = each(
    ("9999", F32(9999.0), F32(1.0), "9998.999,5000,1,9999"),
    ("-999.25", -999.0, -999.5, "-999,-999.24994,-999.5,-999.25"),
    ("0", -1.0, 1.0, "-1,1.1754944e-38,1,0"),
    ("-0", 0.0, -0.0, "1.1754944e-38,1.1754944e-38,1.1754944e-38,0"),
  )
  options = "--step 4 --to 12 --empty {number}"
  input = file_header(5, 2) + trace_header() + floats([first, last])
  line = "1,0,0,0,4,{cells}"

  with_tool(() => {
    on_text = run_command("--grid flat.csv {options}", input: "1,0,0,0,8,{first},{last}\n")
    expect on_text == CommandResult { stdout: "{line}\n" }
    expect run_command("{from_segy} {options}", input: input) == on_text
    expect run_binary("{to_segy} {options}", input) == BinaryResult {
      stdout: output_header(count: 4, step_mm: 4000)
        + trace_header(sampled(4, 4000))
        + as_segy_samples(line),
    }
  })
}

// The number is one of the values that are recorded, if there are any, so that the two always meet.
test "--empty's number is at just the empty depths, and all else is as it is without it" (
  field: Field,
  shots: List<Shot>,
  step: QuarterMeters,
  seed: u32,
) with scenarios {
  var rng = random.new(seed)
  input = shots.map(shot => shot.line("t") + "\n").join("")

  with_tool(() => {
    field_options = write_field(field)
    command = "{field_options} --step {F64(step) / 4.0} --to 60"
    plain = run_command("{command} --boundaries plain.csv", input: input)
    plain_lines = plain.stdout.lines()
    number = rng.choice(plain_lines.flat_map(filled_cells)) else -999.25
    marked = run_command("{command} --boundaries marked.csv --empty {number}", input: input)
    expect marked == CommandResult { ..plain, stdout: marked.stdout }
    expect read_file("marked.csv") == read_file("plain.csv")
    expect marked.stdout.lines().size == shots.size

    for i, line in marked.stdout.lines() {
      (cells, plain_cells) = (line.split(',').list(), plain_lines[i].split(',').list())
      expect cells.size == plain_cells.size and cells[..5] == plain_cells[..5]
      for k in 5..cells.size {
        value = cells[k].to_float() else panic("a sample is blank or isn't a number")
        expect (value == number) == (plain_cells[k] == "")
        if plain_cells[k].to_float() == number {
          expect value.is_near(number, number.abs() * 3e-7 + 2e-38)
        } else if plain_cells[k] != "" {
          expect cells[k] == plain_cells[k]
        }
      }
    }
  })
}
