// Runs that are refused for a bad option, or for a bad file that one names.
import server/scenarios { CommandResult, read_file, run_command, write_file }
import ../main { convert, flat, one_trace, ramp, refusal, with_tool }
import ../segy_model { file_header, floats, trace_header }

fn given_twice(option: Str) -> CommandResult { refusal("{option} was given twice (see --help)") }

test "bad options and files are refused" with scenarios {
  with_tool(() => {
    write_file("empty.csv", "x,y,layer,top_ms,speed")
    for (arguments, message) in [
      ("--grid wedge.csv --step 0 --to 5", "--step must be at least 0.001 m"),
      ("--grid wedge.csv --step 1 --to 5km", `--to must be from 0 to 4,000,000 m, not "5km"`),
      ("{convert} --from 25", "--to is above --from"),
      ("{convert} --wells wedge.csv --radius 0", "--radius must be at least 0.001 m"),
      (
        "{convert} --wells wedge.csv --radius 9",
        `wedge.csv: the first line must name the columns, and it has no "well"`,
      ),
      ("{convert} missing.csv", "missing.csv: no such file or folder"),
      ("--grid empty.csv --step 1 --to 5", "empty.csv: the grid has no layers"),
    ] {
      expect run_command(arguments) == refusal(message)
    }

    lone = run_command("{convert} --wells wedge.csv")
    expect lone.exit_code == 2 and lone.stderr.contains("--wells and --radius go together")
  })
}

test "a grid that lacks a node is refused" with scenarios {
  with_tool(() => {
    write_file("grid.csv", flat + "100,0,rock,0,2000\n0,50,rock,0,2000\n")
    expect run_command("--grid grid.csv --step 4 --to 8", input: "a,0,0,0,4,1,2\n")
      == refusal("grid.csv: rock has no row at (100, 50)")
  })
}

test "a wells file with no heading is refused" with scenarios {
  with_tool(() => {
    write_file("wells.csv", each("W,100,0,chalk,8\n", ""))
    expect run_command("{convert} --wells wells.csv --radius 50", input: ramp("at,100,0"))
      == refusal(`wells.csv: the first line must name the columns, and it has no "well"`)
  })
}

test "a second --wells is refused" with scenarios {
  with_tool(() => {
    write_file("grid.csv", flat + "0,0,chalk,4,4000\n")
    write_file("wells.csv", "well,x,y,layer,top_m\nA,0,0,chalk,5\n")
    write_file("more.csv", "well,x,y,layer,top_m\nB,900,0,chalk,3\n")
    expect run_command(
      "--grid grid.csv --step 4 --to 8 --wells wells.csv --radius 50 --wells more.csv",
      input: one_trace,
    ) == given_twice("--wells")
  })
}

test "each option is refused if it's given twice, even with the same value" with scenarios {
  options = [
    ("--grid", "flat.csv"),
    ("--step", "4"),
    ("--from", "0"),
    ("--to", "8"),
    ("--wells", "wells.csv"),
    ("--radius", "50"),
    ("--boundaries", "tops.csv"),
    ("--in", "segy"),
    ("--out", "text"),
    ("--xy-bytes", "73,77"),
    ("--empty", "0"),
  ]
  command = options.map(((name, value)) => "{name} {value}").join(" ")
  joiner = each(" ", "=")
  input = file_header(5, 1) + trace_header() + floats([2.0])

  with_tool(() => {
    write_file("wells.csv", "well,x,y,layer,top_m\n")
    listed = run_command("--help").stdout.lines().count(line => line.starts_with("  --"))
    expect listed == options.size

    for (name, value) in options {
      expect run_command("{command} {name}{joiner}{value}", input: input) == given_twice(name)
    }

    expect read_file("tops.csv") is none
    expect run_command(command, input: input) == CommandResult { stdout: "1,0,0,0,4,2,0,0\n" }
  })
}
