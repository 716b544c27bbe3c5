// Runs with a --step that's large enough to lose echoes.
import server/scenarios { CommandResult, run_command, write_file }
import ../main {
  QuarterMeters, coarse_warning, convert, filled_cells, ramp, with_tool, write_field,
}
import ../model { Field, Shot }

type SampleCount = Int where 3 <= it <= 12

test "a step that can pass over an echo gets a warning" with scenarios {
  with_tool(() => {
    input = "a,0,0,0,4,0,0,0,0,0,0,0,9,0,0,0\n"
    expect run_command("--grid flat.csv --step 20 --to 40", input: input) == CommandResult {
      exit_code: 1,
      stdout: "a,0,0,0,20,0,0,0\n",
      stderr: coarse_warning("1 trace", "a"),
    }

    mixed = "fine,0,0,0,8,1,2,3\ndense2,0,0,0,4,0,9,0,9,0\n"
    expect run_command("--grid flat.csv --step 8 --to 16", input: mixed) == CommandResult {
      exit_code: 1,
      stdout: "fine,0,0,0,8,1,2,3\ndense2,0,0,0,8,0,0,0\n",
      stderr: coarse_warning("1 trace", "dense2"),
    }
  })
}

test "coarse traces get one warning, even if the run then fails" with scenarios {
  with_tool(() => {
    input = "fine,0,0,0,8,1,2\n" + ramp("b,0,0") + ramp("c,0,0") + "d,0,0,0,4,?"
    expect run_command("--grid flat.csv --step 8 --to 8", input: input) == CommandResult {
      exit_code: 2,
      stdout: "fine,0,0,0,8,1,2\nb,0,0,0,8,0,8\nc,0,0,0,8,0,8\n",
      stderr: coarse_warning("2 traces", "b")
        + "time2depth: standard input: line 4: sample 1 must be a 32-bit float, not \"?\"\n",
    }
  })
}

test "a well that slows a layer can make a step too coarse near it" with scenarios {
  with_tool(() => {
    write_file("wells.csv", "well,x,y,layer,top_m\nW,0,0,chalk,4\n")
    input = ramp("far,50,0") + ramp("at,0,0")
    expect run_command("{convert} --wells wells.csv --radius 50", input: input) == CommandResult {
      exit_code: 1,
      stdout: "far,50,0,0,4,0,4,7,9,12,16,\nat,0,0,0,4,0,8,12,16,,,\n",
      stderr: coarse_warning("1 trace", "at"),
    }
  })
}

test "a slow layer that the recording doesn't cover can't make a step too coarse" with scenarios {
  with_tool(() => {
    write_file("soil.csv", "x,y,layer,top_ms,speed\n0,0,soil,0,500\n0,0,rock,40,4000\n")
    expect run_command("--grid soil.csv --step 10 --to 40", input: "a,0,0,40,4,0,4,8,12\n")
      == CommandResult { stdout: "a,0,0,0,10,,0,5,10,\n" }
  })
}

// This only looks at what comes out, so it can't share a mistake with the rule for the warning.
test "each sample between two filled depths counts toward one, or else there's a warning" (
  field: Field,
  shot: Shot,
  count: SampleCount,
  step: QuarterMeters,
) with scenarios {
  // The first trace numbers its samples. Each of the others has a single echo.
  var input = Shot { ..shot, strengths: List.filled_by(count, i => i8(i)) }.line("numbered") + "\n"
  for echo in 0..count {
    strengths = List.filled_by(count, i => i8(if i == echo { 1 } else { 0 }))
    input.add(Shot { ..shot, strengths }.line("echo{echo}") + "\n")
  }

  with_tool(() => {
    field_options = write_field(field)
    outcome = run_command("{field_options} --step {F64(step) / 4.0} --to {step * 10}", input: input)

    lines = outcome.stdout.lines()
    expect lines.size == 1 + count
    is_warned = outcome.exit_code == 1 and outcome.stderr.contains("smaller --step")
    numbers = filled_cells(lines[0])
    for echo in 0..count {
      if numbers.any(number => number <= F64(echo)) and numbers.any(number => number >= F64(echo)) {
        expect is_warned or filled_cells(lines[1 + echo]).any(strength => strength > 0.0)
      }
    }
  })
}
