// Runs with --boundaries: what the table holds, and which files it may replace.
import file_details
import server/scenarios {
  CommandResult, check_all_or_nothing, main_host, read_file, read_file_bytes, run_command,
  start_command, write_file,
}
import ../main { convert, crossed_wedge, one_trace, ramp, refusal, with_tool }
import ../segy_model { file_header, floats, trace_header }

const heading = "trace,x,y,layer,top_ms,top_m,speed,recorded,crosses"
const older_table = "{heading}\nz,5,5,rock,0,0,1800,yes,\n"

// This command saves `one_table` for `one_trace`.
const save_tops = "--grid flat.csv --step 4 --to 8 --boundaries"
const one_table = "{heading}\na,0,0,rock,0,0,2000,yes,\n"

type HeadingPart = Int where 0 <= it <= heading.size

fn not_a_table(name: Str) -> CommandResult {
  refusal("--boundaries won't replace {name}, since it isn't an earlier table")
}

test "--boundaries lists the tops under each trace" with scenarios {
  with_tool(() => {
    write_file("wedge.csv", crossed_wedge)
    input = ramp("a,25,0") + "b,1e2,0.5,2,4,1,1,1\n"
    expect run_command("{convert} --boundaries tops.csv", input: input)
      == run_command(convert, input: input)
    expect read_file("tops.csv") == """
      trace,x,y,layer,top_ms,top_m,speed,recorded,crosses
      a,25,0,clay,0,0,2000,yes,
      a,25,0,chalk,7,7,4000,yes,
      a,25,0,shale,7,7,2000,yes,chalk
      b,100,0.5,clay,0,0,2000,no,
      b,100,0.5,chalk,4,4,4000,yes,
      b,100,0.5,shale,12,20,2000,no,

      """
  })
}

test "--boundaries quotes the names that need it, and the traces don't" with scenarios {
  with_tool(() => {
    write_file("wedge.csv", "x,y,layer,top_ms,speed\n0,0,\"sand, wet\",0,2000")
    expect run_command("{convert} --boundaries tops.csv", input: ramp(`"a,0,0`))
      == CommandResult { stdout: "\"a,0,0,0,4,0,4,8,12,16,,\n" }
    expect read_file("tops.csv") == "{heading}\n" + `"""a",0,0,"sand, wet",0,0,2000,yes,` + "\n"
  })
}

test "--boundaries never replaces an input, or an older table by a partial one" with scenarios {
  with_tool(() => {
    write_file("in.csv", ramp("a,0,0"))
    for name in ["wedge.csv", "in.csv"] {
      expect run_command("{convert} in.csv --boundaries ./{name}")
        == refusal("--boundaries would overwrite {name}")
    }

    write_file("tops.csv", older_table)
    expect run_command("{convert} --boundaries tops.csv", input: ramp("a,0,0") + "b").exit_code == 2
    expect read_file("tops.csv") == older_table
  })
}

test "--boundaries replaces an earlier table, but not a survey" with scenarios {
  with_tool(() => {
    write_file("v.csv", one_trace)
    write_file("old.csv", older_table)
    expect run_command("{save_tops} v.csv", input: one_trace) == not_a_table("v.csv")
    expect read_file("v.csv") == one_trace
    expect run_command("{save_tops} old.csv v.csv") == CommandResult { stdout: one_trace }
    expect read_file("old.csv") == one_table

    survey = file_header(5, 1) + trace_header() + floats([2.0])
    for name in ["a.sgy", "b.sgy"] { write_file(name, survey) }
    expect run_command("--in segy {save_tops} a.sgy b.sgy") == not_a_table("a.sgy")
    expect read_file_bytes("a.sgy") == survey
  })
}

// The file's bytes are drawn close to the heading: all or part of it, with anything on each side.
test "a file is replaced if it's empty or begins with the heading, and is left alone if not" (
  lead: u8?,
  part: HeadingPart?,
  rest: List<u8>,
) with scenarios {
  var contents = concat([heading[..part else heading.size], rest])
  if lead is some(byte) { contents.insert(0, byte) }
  name = each("file", "link")

  with_tool(() => {
    write_file("file", contents)
    main_host().run_function(() => file_details.make_symlink("file", "link"))
    outcome = run_command("{save_tops} {name}", input: one_trace)
    if contents.is_empty() or contents.starts_with(heading) {
      expect outcome == CommandResult { stdout: one_trace }
      expect read_file("file") == one_table
    } else {
      expect outcome == not_a_table(name)
      expect read_file_bytes("file") == contents
    }
  })
}

test "a file that can't be read is left alone, whatever it holds" with scenarios {
  contents = each("", older_table, one_trace)
  with_tool(() => {
    write_file("tops.csv", contents)
    main_host().run_function(() => file_details.chmod("tops.csv", 0o200))
    expect run_command("{save_tops} tops.csv", input: one_trace)
      == refusal("tops.csv: access is denied")
    expect read_file("tops.csv") == contents
  })
}

// As in `… | tee v.csv | time2depth --boundaries v.csv`.
test "a file that's filled during the run is left alone" with scenarios {
  with_tool(() => {
    if each(false, true) { write_file("v.csv", "") }
    process = start_command("{save_tops} v.csv")
    process.type_text(one_trace)
    expect process.wait_for_exit(1s) is none and process.stdout() == one_trace

    write_file("v.csv", one_trace)
    process.close_input()
    expect process.wait_for_exit(1m) == 2 and process.stderr() == not_a_table("v.csv").stderr
    expect read_file("v.csv") == one_trace
  })
}

test "a --boundaries is refused before even the grid's warnings are printed" with scenarios {
  with_tool(() => {
    write_file("wedge.csv", crossed_wedge)
    expect run_command("{convert} --boundaries flat.csv") == not_a_table("flat.csv")
    expect run_command("{convert} --boundaries wedge.csv")
      == refusal("--boundaries would overwrite wedge.csv")
  })
}

test "whatever fails, the table of tops is the old one or the new one" with scenarios {
  with_tool(() => check_all_or_nothing("{convert} --boundaries tops.csv", input: ramp("a,0,0")))
}
