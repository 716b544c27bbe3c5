// Runs with --empty.
import random
import server/scenarios { CommandResult, read_file, run_command, write_file }
import ../main {
  BinaryResult, QuarterMeters, as_segy_samples, convert, crossed_wedge, filled_cells, from_segy,
  ramp, refusal, run_binary, to_segy, with_tool, write_field,
}
import ../model { Field, Shot }
import ../segy_model {
  big_endian, file_header, file_step, floats, numbered, output_header, sampled, trace_header,
}

test "--empty fills the depths above, below and wholly outside a recording" with scenarios {
  with_tool(() => {
    write_file(
      "grid.csv",
      """
        x,y,layer,top_ms,speed
        0,0,clay,0,2000
        0,0,chalk,8,4000
        100,0,clay,0,2000
        100,0,chalk,0,4000
        """,
    )

    for (arguments, input, stdout) in [
      (
        "--grid grid.csv --from 0 --step 4 --to 20 --empty -999.25",
        "west,0,0,4,4,1,0,-2\neast,100,0,0,4,4,2\n",
        "west,0,0,0,4,-999.25,1,0,-1,-2,-999.25\neast,100,0,0,4,4,3,2,-999.25,-999.25,-999.25\n",
      ),
      (
        "--grid flat.csv --from 4 --step 4 --to 12 --empty -9.999e3",
        "late,0,0,100,4,1,2\nfull,0,0,0,4,1,2,3,4\n",
        "late,0,0,4,4,-9999,-9999,-9999\nfull,0,0,4,4,2,3,4\n",
      ),
      (
        "--grid flat.csv --from 0 --step 2 --to 10 --empty -0",
        "a,0,0,4,4,1,3\n",
        "a,0,0,0,2,0,0,1,2,3,0\n",
      ),
    ] {
      expect run_command(arguments, input: input) == CommandResult { stdout }
    }
  })
}

test "--empty fills the empty depths of SEG-Y, in either form of output" with scenarios {
  command = "{from_segy} --step 2.048 --to 5 --empty 9999"
  input = file_header(3, 2, file_step(2048))
    + trace_header(numbered(12, 34) + sampled(3, 1024, 1))
    + big_endian([2, 2, 2], 2)
    + trace_header(numbered(12, 35) + sampled(2))
    + big_endian([3, 8], 2)
  stdout = output_header(count: 3, step_mm: 2048)
    + trace_header(numbered(12, 34) + sampled(3, 2048))
    + floats([9999.0, 2.0, 9999.0])
    + trace_header(numbered(12, 35) + sampled(3, 2048))
    + floats([3.0, 8.0, 9999.0])

  with_tool(() => {
    expect run_binary("{command} --out segy", input) == BinaryResult { stdout }
    expect run_command(command, input: input)
      == CommandResult { stdout: "12:34,0,0,0,2.048,9999,2,9999\n12:35,0,0,0,2.048,3,8,9999\n" }
  })
}

test "a bad --empty is refused before anything is printed or saved" with scenarios {
  number = each("none", "", "1,5", "nan", "inf", "-inf", "1e39", "-3.4028236e38")
  (forms, input) = each(
    ("", ramp("a,0,0").into_bytes()),
    ("--in segy --out segy", file_header(5, 1) + trace_header() + floats([2.0])),
  )

  with_tool(() => {
    write_file("wedge.csv", crossed_wedge)
    expect run_command("{convert} --boundaries tops.csv --empty={number} {forms}", input: input)
      == refusal("--empty must be a number that fits a 32-bit float, not \"{number}\"")
    expect read_file("tops.csv") is none
  })
}

test "a recorded value never passes for empty, even one between two samples" with scenarios {
  (number, first, last, cells) = each(
    ("9999", F32(9999.0), F32(1.0), "9998.999,5000,1,9999"),
    ("-999.25", -999.0, -999.5, "-999,-999.24994,-999.5,-999.25"),
    ("0", -1.0, 1.0, "-1,1.1754944e-38,1,0"),
    ("-0", 0.0, -0.0, "1.1754944e-38,1.1754944e-38,1.1754944e-38,0"),
  )
  options = "--step 4 --to 12 --empty {number}"
  input = file_header(5, 2) + trace_header() + floats([first, last])
  line = "1,0,0,0,4,{cells}"

  with_tool(() => {
    on_text = run_command("--grid flat.csv {options}", input: "1,0,0,0,8,{first},{last}\n")
    expect on_text == CommandResult { stdout: "{line}\n" }
    expect run_command("{from_segy} {options}", input: input) == on_text
    expect run_binary("{to_segy} {options}", input) == BinaryResult {
      stdout: output_header(count: 4, step_mm: 4000)
        + trace_header(sampled(4, 4000))
        + as_segy_samples(line),
    }
  })
}

// The number is one of the values that are recorded, if there are any, so that the two always meet.
test "--empty's number is at just the empty depths, and all else is as it is without it" (
  field: Field,
  shots: List<Shot>,
  step: QuarterMeters,
  seed: u32,
) with scenarios {
  var rng = random.new(seed)
  input = shots.map(shot => shot.line("t") + "\n").join("")

  with_tool(() => {
    field_options = write_field(field)
    command = "{field_options} --step {F64(step) / 4.0} --to 60"
    plain = run_command("{command} --boundaries plain.csv", input: input)
    plain_lines = plain.stdout.lines()
    number = rng.choice(plain_lines.flat_map(filled_cells)) else -999.25
    marked = run_command("{command} --boundaries marked.csv --empty {number}", input: input)
    expect marked == CommandResult { ..plain, stdout: marked.stdout }
    expect read_file("marked.csv") == read_file("plain.csv")
    expect marked.stdout.lines().size == shots.size

    for i, line in marked.stdout.lines() {
      (cells, plain_cells) = (line.split(',').list(), plain_lines[i].split(',').list())
      expect cells.size == plain_cells.size and cells[..5] == plain_cells[..5]
      for k in 5..cells.size {
        value = cells[k].to_float() else panic("a sample is blank or isn't a number")
        expect (value == number) == (plain_cells[k] == "")
        if plain_cells[k].to_float() == number {
          expect value.is_near(number, number.abs() * 3e-7 + 2e-38)
        } else if plain_cells[k] != "" {
          expect cells[k] == plain_cells[k]
        }
      }
    }
  })
}
