// Runs on text that is bad or cut off, or whose reader goes away.
import server/scenarios { CommandResult, read_file, run_command, start_command, write_file }
import ../main { convert, flat, ramp, refusal, with_tool }

const byte_order_mark = "\u{feff}"

fn cut_off_warning(id: Str) -> Text {
  "time2depth: warning: the input may have been cut off, since its last trace, {id}, doesn't end "
    + "with a line break\n"
}

test "a bad trace stops the run, after the traces before it" with scenarios {
  with_tool(() => {
    expect run_command(convert, input: ramp("a,0,0") + "\nb,0,0,0,4,?\n" + ramp("c,0,0"))
      == CommandResult {
        ..refusal(`standard input: line 3: sample 1 must be a 32-bit float, not "?"`),
        stdout: "a,0,0,0,4,0,4,8,12,16,,\n",
      }

    expect run_command(convert, input: [0xff])
      == refusal("standard input: line 1: the line isn't UTF-8")
  })
}

test "an empty sample stops the run, and the header before it stays as it was written"
    with scenarios {
  with_tool(() => {
    input = "007, 1.50,-2e1,0,4,1,2\n\nb,0,0,0,4,1,,3\nc,0,0,0,4,1,2\n"
    expect run_command("--grid flat.csv --step 4 --to 8", input: input) == CommandResult {
      ..refusal(`standard input: line 3: sample 2 must be a 32-bit float, not ""`),
      stdout: "007, 1.50,-2e1,0,4,1,2,\n",
    }
  })
}

test "a bad trace doesn't hide the warnings about the traces before it" with scenarios {
  with_tool(() => {
    expect run_command(convert, input: ramp("a,-900,0") + "b,0,0,0,4,?") == CommandResult {
      exit_code: 2,
      stdout: "a,-900,0,0,4,0,4,8,12,16,,\n",
      stderr: """
        time2depth: warning: the grid's nearest edge was used for 1 trace outside it, starting with a
        time2depth: standard input: line 2: sample 1 must be a 32-bit float, not "?"

        """,
    }
  })
}

test "a last trace with no line feed is converted, with a warning" with scenarios {
  with_tool(() => {
    input = "a,0,0,0,4,0.25,0.5,0.125,0.25\nb,0,0,0,4,0.25,0.5,1.5"
    expect run_command("--grid flat.csv --step 4 --to 12", input: input) == CommandResult {
      exit_code: 1,
      stdout: "a,0,0,0,4,0.25,0.5,0.125,0.25\nb,0,0,0,4,0.25,0.5,1.5,\n",
      stderr: cut_off_warning("b"),
    }

    write_file("in.csv", "first,0,0,0,4,1,2,3\r\nlast7,0,0,0,4,4,5\r")
    expect run_command("--grid flat.csv --step 4 --to 8 in.csv") == CommandResult {
      exit_code: 1,
      stdout: "first,0,0,0,4,1,2,3\nlast7,0,0,0,4,4,5,\n",
      stderr: cut_off_warning("last7"),
    }
  })
}

test "wherever the input stops, it's only taken as whole between traces" with scenarios {
  lines = ["{byte_order_mark}a,0,0,0,4,1,-2.5e-03 ", "", "é,0,0,0,4,30,4", " \t", "c,0,0,0,4,5", ""]
  whole = lines.join(each("\n", "\r\n"))
  input = whole.bytes[..each(0..=whole.size)]
  last_line = input.split('\n').last()?.utf8_lossy() else never
  command = "--grid flat.csv --step 4 --to 8 --boundaries tops.csv {each("-", "in.csv")}"
  with_tool(() => {
    write_file("in.csv", concat([input, "\n"]))
    ended = run_command(command, input: concat([input, "\n"]))
    table = read_file("tops.csv")
    expect ended.exit_code == 2 or ended == CommandResult { stdout: ended.stdout }

    write_file("in.csv", input)
    outcome = run_command(command, input: input)
    expect read_file("tops.csv") == table
    if last_line.is_blank() or ended.exit_code == 2 {
      expect outcome == ended
    } else {
      id = last_line.trim_prefix(byte_order_mark).cut(',').0
      expect outcome == CommandResult { ..ended, exit_code: 1, stderr: cut_off_warning(id) }
    }
  })
}

test "blanks after the last line feed, and a grid without one, get no warning" with scenarios {
  with_tool(() => {
    write_file("flat.csv", flat.trim_end())
    expect run_command("--grid flat.csv --step 4 --to 8", input: "a,0,0,0,4,1,2,3\r\n  ")
      == CommandResult { stdout: "a,0,0,0,4,1,2,3\n" }
  })
}

test "a reader that goes away ends the tool with 141" with scenarios {
  with_tool(() => {
    write_file("in.csv", ramp("a,0,0"))
    process = start_command("{convert} in.csv")
    process.close_output()
    expect process.wait_for_exit(1m) == 141
  })
}
