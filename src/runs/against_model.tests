// Runs on generated surveys, which are compared with the slow model, and then between the forms.
import random
import server/scenarios { CommandResult, read_file, run_command }
import ../main {
  BinaryResult, QuarterMeters, as_segy_samples, empty_option, no_positions_warning, run_binary,
  with_tool, write_field,
}
import ../model { Bed, Field, Place, Shot, layer_count, mm }
import ../segy_model {
  further_headers, length_unit, numbered, output_entries, placed, position_unit, sample_format,
  sampled, samples_in, time_scalar, with_entries,
}

// A speed that's half way between two can be rounded either way. So the model takes its speeds from
// a trace's rows in the table of tops, once they're known to be its own, rounded.
fn tied_beds(field: Field, shot: Shot, rows: [Str]) -> List<Bed> {
  var beds = field.ground.beds(shot.spot)
  for layer, row in rows {
    speed = (row.split(',').get(6)?.to_float() else panic("the row has no speed")) * 1e3
    expect speed.is_near(field.speed(shot.spot, layer), 0.501)
    beds[layer].speed = model.nearest(speed)
  }

  beds
}

fn sorted_warnings(warnings: [Text]) -> List<Text> {
  warnings.map(warning => "time2depth: warning: {warning}").sorted()
}

fn noise(edit rng: random.Rng, size: Int) -> List<u8> {
  List.filled_by(size, _ => u8(rng.below(256)))
}

test "a whole run agrees with the slow model" (
  field: Field,
  shots: List<Shot>,
  step: QuarterMeters,
  has_last_line_feed: Bool,
  marker: i8?,
) with scenarios {
  with_tool(() => {
    field_options = write_field(field)
    meters = F64(step) / 4.0
    places = List.filled_by(shots.size, i => Place { name: "t{i}", spot: shots[i].spot })
    outcome = run_command(
      "{field_options} --boundaries tops.csv --from 0.5 --step {meters} --to 60{empty_option(marker)}",
      input: List.filled_by(shots.size, i => shots[i].line("t{i}")).join("\n")
        + if has_last_line_feed { "\n" } else { "" },
    )

    table = read_file("tops.csv") else panic("the table of tops wasn't saved")
    (lines, all_rows) = (outcome.stdout.lines(), table.lines())
    expect lines.size == shots.size and all_rows.size == 1 + layer_count * shots.size
    var depths = List<Int>(), coarse = List<Place>()
    for millimeters in 500..=60_000 by 250 * step { depths.push(millimeters * mm) }
    for i, shot in shots {
      rows = all_rows[1 + layer_count * i..][..layer_count]
      beds = tied_beds(field, shot, rows)
      expect rows.join("\n") == shot.rows("t{i}", beds).join("\n")

      cells = lines[i].split(',').list()
      expect lines[i].starts_with("t{i},{shot.spot.x},{shot.spot.y},0.5,{meters},")
      expect cells.size == 5 + depths.size
      for k, cell in cells[5..] {
        expect model.is_cell_for(cell, shot.sample(beds, depths[k]), marker)
      }

      if shot.is_coarse(beds, depths) { coarse.push(places[i]) }
    }

    early = field.warnings()
    late = field.ground.warnings(places, "trace")
      + model.coarse_warnings(coarse)
      + model.cut_off_warnings(places, has_last_line_feed)
    warnings = outcome.stderr.lines().map(line => "{line}")
    expect warnings.size == early.size + late.size
    expect warnings[..early.size].sorted() == sorted_warnings(early)
    expect warnings[early.size..].sorted() == sorted_warnings(late)
    expect outcome.exit_code == if warnings.is_empty() { 0 } else { 1 }
  })
}

// Runs on text are compared with the slow model above, so this ties SEG-Y to it too.
test "a survey gives the same samples, warnings and tops in each form, and keeps its headers" (
  field: Field,
  shots: List<Shot>,
  step: QuarterMeters,
  seed: u32,
  marker: i8?,
) with scenarios {
  var rng = random.new(seed)
  format = [1, 2, 3, 5, 8][rng.below(5)]
  further = rng.below(3)
  (step_mm, count) = (125 * step, 59_000 / (125 * step) + 1)

  file = with_entries(noise(edit rng, 3600 + 3200 * further), further_headers(further))
  var text = "", input = with_entries(file, sample_format(format) + length_unit(0))
  var headers = List<List<u8>>()
  for i, shot in shots {
    header = with_entries(
      noise(edit rng, 240),
      numbered(-4, i)
        + placed(10 * shot.spot.x, 10 * shot.spot.y, -10)
        + sampled(shot.strengths.size, 1000 * shot.step_ms, shot.start_ms)
        + position_unit(1)
        + time_scalar(-1),
    )
    text += shot.line("-4:{i}") + "\n"
    input += header + samples_in(format, shot.strengths)
    headers.push(header)
  }

  with_tool(() => {
    field_options = write_field(field)
    command = "{field_options} --from 1 --step {step_mm}e-3 --to 60{empty_option(marker)}"
    on_text = run_command("{command} --boundaries text.csv", input: text)
    lines = on_text.stdout.lines()
    expect lines.size == shots.size

    (exit_code, stderr) = if field.doubts_positions(shots) {
      (1, on_text.stderr + no_positions_warning(shots.size))
    } else {
      (on_text.exit_code, on_text.stderr)
    }

    expect run_command("{command} --in segy --boundaries in.csv", input: input)
      == CommandResult { exit_code, stdout: on_text.stdout, stderr }

    var stdout = with_entries(file, output_entries(count, step_mm))
    for i, header in headers {
      stdout += with_entries(header, sampled(count, step_mm, 1)) + as_segy_samples(lines[i])
    }

    expect run_binary("{command} --in segy --out segy --boundaries out.csv", input)
      == BinaryResult { exit_code, stdout, stderr }
    for name in ["in.csv", "out.csv"] { expect read_file(name) == read_file("text.csv") }
  })
}
