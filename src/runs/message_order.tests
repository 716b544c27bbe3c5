// Runs with several things wrong, which show which refusal wins and in what order warnings come.
import server/scenarios { run_command, write_file }
import ../main { convert, crossed_wedge, ramp, with_tool }
import ../segy_model { file_header }

// Expects one line of standard error for each phrase, in the same order.
fn expect_lines(stderr: Str, phrases: [Str]) {
  lines = stderr.lines()
  expect lines.size == phrases.size
  for i, phrase in phrases { expect lines[i].contains(phrase) }
}

fn segy_command(options: Map<Text, Text>) -> Text {
  "--in segy --out segy " + options.map((name, value) => "{name} {value}").join(" ")
}

test "of several refusals, the first in this list wins" with scenarios {
  var options: Map<Text, Text> = Map.of_pairs([
    ("--step", "40.0001"),
    ("--from", "0.5001"),
    ("--to", "far"),
    ("--empty", "nan"),
    ("--grid", "missing.csv"),
    ("--radius", "0"),
    ("--wells", "flat.csv"),
    ("--xy-bytes", "0,0"),
    ("--boundaries", "flat.csv"),
  ])

  with_tool(() => {
    write_file("wells.csv", "well,x,y,layer,top_m\n")

    // Each row is a refusal, and then the option and the value that mend it.
    for (phrase, option, mended) in [
      ("--to must be from 0", "--to", "0"),
      ("--step must be a whole number", "--step", "40"),
      ("--from must be a whole number", "--from", "0.5"),
      ("--to is above --from", "--to", "40000"),
      ("--empty must be", "--empty", "0"),
      ("missing.csv: no such file", "--grid", "flat.csv"),
      ("--radius must be", "--radius", "9"),
      ("must name the columns", "--wells", "wells.csv"),
      ("--step must be a whole number", "--step", "1"),
      ("--from must be a whole number", "--from", "0"),
      ("holds up to 32,767 depths", "--to", "8"),
      ("--xy-bytes must be", "--xy-bytes", "73,77"),
    ] {
      expect_lines(run_command(segy_command(options)).stderr, [phrase])
      options[option] = mended
    }

    command = segy_command(options)
    expect_lines(run_command(command).stderr, ["cut off in the file's header"])
    expect_lines(run_command(command, input: file_header(5, 1)).stderr, [
      "would overwrite flat.csv",
    ])
  })
}

test "a text file is only found missing after the grid's warnings, and SEG-Y before them"
    with scenarios {
  with_tool(() => {
    write_file("wedge.csv", crossed_wedge)
    expect_lines(run_command("{convert} missing").stderr, ["at 1 grid node", "no such file"])
    expect_lines(run_command("{convert} --in segy missing").stderr, ["no such file"])
  })
}

test "the warnings about a trace come in a fixed order, after the grid's" with scenarios {
  with_tool(() => {
    write_file("wedge.csv", crossed_wedge)
    outcome = run_command("--grid wedge.csv --step 8 --to 8", input: ramp("a,-1,0").trim_end())
    expect_lines(outcome.stderr, [
      "at 1 grid node", "at 1 trace", "nearest edge", "smaller --step", "cut off",
    ])
  })
}
