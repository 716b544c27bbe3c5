// Runs that read SEG-Y, which may be bad or cut off.
import server/scenarios { CommandResult, read_file, run_command, write_file }
import ../main { convert, crossed_wedge, from_segy, refusal, with_tool }
import ../segy_model {
  big_endian, file_header, file_step, further_headers, length_unit, numbered, placed, position_unit,
  sampled, text_header, trace_header,
}

// The sizes at which to stop a survey whose file headers take 6,800 bytes.
fn places_to_stop(size: Int) -> List<Int> {
  [0, 1, 3199, 3200, 3599, 3600, 3601, 6799] + List.filled_by(size - 6799, i => 6800 + i)
}

test "SEG-Y traces may differ, and come out as text" with scenarios {
  // Revision 0 has no further headers, whatever their count says.
  input = file_header(1, 3, [(3505, 3506, 5)])
    + trace_header(numbered(12, 34) + placed(12, 7, 100) + sampled(3, 8000, 8))
    + big_endian([0x4120_0000, 0x4130_0000, 0x4040_0000], 4)
    + trace_header(placed(5, 6))
    + big_endian([0x4110_0000, 0x4211_0000, 0x4150_0000], 4)
    + trace_header(numbered(0, 9) + sampled(2, 10_000))
    + big_endian([0, 0x4150_0000], 4)

  with_tool(() => {
    expect run_command("{from_segy} --step 4 --to 20", input: input) == CommandResult {
      stdout: "12:34,1200,700,0,4,,,2,2.5,3,1.625\n2,5,6,0,4,1,9,17,11,5,\n0:9,0,0,0,4,0,2,4,,,\n",
    }
  })
}

test "a bad SEG-Y trace stops the run, and is named by its number" with scenarios {
  with_tool(() => {
    var input = file_header(1, 2)
    for i, last in [0x4120_0000, 0x6110_0000, 0x4120_0000] {
      input += trace_header(numbered(5, 6 + i) + sampled(2)) + big_endian([0x4110_0000, last], 4)
    }

    expect run_command("{from_segy} --step 8 --to 8", input: input) == CommandResult {
      ..refusal(
        "standard input: trace 2: sample 2 is NaN, infinite or too large for a 32-bit float"
      ),
      stdout: "5:6,0,0,0,8,1,2\n",
    }

    input = file_header(2, 2)
    for (unit, first, last) in [(0, 65_536, 2), (0, 3, 4), (3, 1, 2)] {
      input += trace_header(sampled(2) + position_unit(unit)) + big_endian([first, last], 4)
    }

    write_file("in.sgy", input)
    expect run_command("{from_segy} --out text --step 4 --to 8 in.sgy") == CommandResult {
      ..refusal("in.sgy: trace 3: the position must be in meters, not angles"),
      stdout: "1,0,0,0,4,65536,32769,2\n2,0,0,0,4,3,3.5,4\n",
    }
  })
}

test "a SEG-Y file is refused before anything is printed or saved" with scenarios {
  with_tool(() => {
    write_file("wedge.csv", crossed_wedge)
    input = file_header(4, 2) + trace_header(sampled(2)) + big_endian([1, 2], 4)
    expect run_command(
      "{convert} --in segy --out {each("text", "segy")} --boundaries {each("tops.csv", "/dev/stdout")}",
      input: input,
    ) == refusal("standard input: the sample format must be 1, 2, 3, 5 or 8, not 4")
    expect read_file("tops.csv") is none
  })
}

test "SEG-Y in feet is refused" with scenarios {
  input = file_header(3, 2, file_step(4096) + length_unit(2))
    + trace_header(sampled(2))
    + big_endian([1, 2], 2)
  with_tool(() => {
    expect run_command("{from_segy} --step 4 --to 8", input: input)
      == refusal("standard input: lengths must be in meters, not feet")
  })
}

test "wherever SEG-Y stops, it's only taken as whole between traces" with scenarios {
  whole = file_header(3, 2, further_headers(1))
    + text_header("((MORE))")
    + trace_header()
    + big_endian([1, 2], 2)
    + trace_header(sampled(1))
    + big_endian([3], 2)
  ends = [6800, 7044, 7286]
  lines = ["", "1,0,0,0,8,1,2\n", "2,0,0,0,8,3,\n"]
  command = "{from_segy} --step 8 --to 8 {each("-", "in.sgy")}"
  input = whole[..each(places_to_stop(whole.size))]
  finished = ends.count(end => end <= input.size)

  with_tool(() => {
    write_file("in.sgy", input)
    outcome = run_command("{command} --boundaries tops.csv", input: input)
    expect outcome.stdout == lines[..finished].join("")
    expect (read_file("tops.csv") is not none) == ends.has(input.size)
    if ends.has(input.size) {
      expect outcome.exit_code == 0 and outcome.stderr == ""
    } else {
      expect outcome.exit_code == 2 and outcome.stderr.contains("cut off")
    }
  })
}
