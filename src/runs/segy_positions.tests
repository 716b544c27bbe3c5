// Runs with --xy-bytes, and on SEG-Y that has no positions at the bytes that are read.
import server/scenarios { CommandResult, run_command, write_file }
import ../main {
  coarse_warning, convert, flat, from_segy, no_positions_warning, refusal, run_binary, with_tool,
  write_field,
}
import ../model { Field, Shot }
import ../segy_model {
  big_endian, file_header, file_step, floats, length_unit, numbered, placed, position_unit, sampled,
  samples_in, trace_header,
}

// Ground that's the same everywhere, but for a second node or a well.
table Setting | more_nodes: Str     | wells: Str       | varies: Bool {
  one_node    | ""                  | ""               | false
  nodes_east  | "9,0,rock,0,4000\n" | ""               | true
  nodes_north | "0,9,rock,0,2000\n" | ""               | true
  with_a_well | ""                  | "W,9,0,rock,0\n" | true
}

type Millimeters = Int where 0 <= it <= 1

test "--xy-bytes says where the position is" with scenarios {
  with_tool(() => {
    write_file("wells.csv", "well,x,y,layer,top_m\nW,50,3,rock,20\n")
    write_file(
      "grid.csv",
      """
        x,y,layer,top_ms,speed
        0,0,clay,0,1000
        0,0,rock,16,4000
        100,0,clay,0,3000
        100,0,rock,16,4000
        """,
    )

    both = placed(100, 0) + sampled(4) + [(77, 80, 3)]
    input = file_header(3, 4, length_unit(1))
      + trace_header(both + numbered(7, 1) + position_unit(1) + [(73, 76, 50)])
      + big_endian([0, 256, 512, 768], 2)
      + trace_header(both + numbered(7, 2))
      + big_endian([0, 8, 16, 24], 2)
    write_file("in.sgy", input)

    command = "--grid grid.csv --in segy --wells wells.csv --radius 20 --step 10 --to 40 in.sgy"
    expect run_command("{command} --xy-bytes 73,77") == CommandResult {
      exit_code: 1,
      stdout: "7:1,50,3,0,10,0,256,512,672,\n7:2,0,3,0,10,0,17,22,,\n",
      stderr: coarse_warning("1 trace", "7:2"),
    }
  })
}

test "--xy-bytes takes two places from 1 to 237, and needs --in segy" with scenarios {
  with_tool(() => {
    command = "{from_segy} --step 8 --to 0 --xy-bytes"
    input = file_header(8, 1) + trace_header([(1, 4, -3), (237, 240, 4)]) + big_endian([9], 1)
    expect run_command("{command} 237,1", input: input)
      == CommandResult { stdout: "1,4,-3,0,8,9\n" }

    for places in ["0,77", "73,238", "73", "73,", "73,77,81", "73.5,77"] {
      expect run_command("{command} {places}", input: input)
        == refusal("--xy-bytes must be two numbers from 1 to 237, such as 73,77, not \"{places}\"")
    }

    on_text = run_command("{convert} --xy-bytes 181,185")
    expect on_text.exit_code == 2 and on_text.stderr.contains("--xy-bytes needs --in segy")
  })
}

test "SEG-Y with no positions at the bytes that are read gets a warning" with scenarios {
  command = "--grid grid.csv --step 4 --to 8 --in segy"
  input = file_header(3, 0, file_step(0))
    + trace_header(numbered(1, 1) + sampled(3, 8000))
    + big_endian([2, 4, 6], 2)
    + trace_header(numbered(1, 2) + sampled(3, 8000) + [(73, 76, 100)])
    + big_endian([2, 4, 6], 2)
  warned = CommandResult {
    exit_code: 1,
    stdout: "1:1,0,0,0,4,2,3,4\n1:2,0,0,0,4,2,3,4\n",
    stderr: no_positions_warning(2),
  }

  with_tool(() => {
    write_file("grid.csv", flat + "100,0,rock,0,4000\n")
    expect run_command(command, input: input) == warned
    expect run_command("{command} --xy-bytes 73,77", input: input)
      == CommandResult { stdout: "1:1,0,0,0,4,2,3,4\n1:2,100,0,0,4,2,2.5,3\n" }

    // A trace that isn't converted doesn't count, wherever it is.
    cut = refusal("standard input: trace 3: the input is cut off in the trace's samples")
    expect run_command(command, input: input + trace_header(placed(5, 0) + sampled(3, 8000)))
      == CommandResult { ..cut, stdout: warned.stdout, stderr: warned.stderr + cut.stderr }
  })
}

test "just the surveys that are all at (0, 0) are warned of, if the ground varies" (
  places: List<(Millimeters, Millimeters)?>,
) with scenarios {
  setting = each(Setting.all)
  var input = file_header(5, 1)
  for place in places {
    (x, y) = place else (0, 0)
    input += trace_header(placed(x, y, -1000)) + floats([2.0])
  }

  is_lost = places.size >= 2 and places.all(place => (place else (0, 0)) == (0, 0))
  with_tool(() => {
    write_file("grid.csv", flat + setting.more_nodes)
    write_file("wells.csv", "well,x,y,layer,top_m\n{setting.wells}")
    outcome = run_binary(
      "--grid grid.csv --wells wells.csv --radius 5 --step 4 --to 8 "
        + "--in segy --out {each("text", "segy")}",
      input,
    )

    expect (outcome.exit_code, outcome.stderr)
      == if is_lost and setting.varies { (1, no_positions_warning(places.size)) } else { (0, "") }
  })
}

// This only looks at what comes out, so it can't share a mistake with the rule for the warning.
test "a survey whose positions are missed comes out right, or else there's a warning" (
  field: Field,
  pair: [Shot; 2],
  more: List<Shot>,
) with scenarios {
  var input = file_header(8, 0)
  for shot in [pair[0], pair[1]] + more {
    input += trace_header(
      placed(shot.spot.x, shot.spot.y)
        + sampled(shot.strengths.size, 1000 * shot.step_ms, shot.start_ms)
    )
    input += samples_in(8, shot.strengths)
  }

  with_tool(() => {
    field_options = write_field(field)
    command = "{field_options} --step 1 --to 60 --in segy --out segy"
    missed = run_binary("{command} --xy-bytes 73,77", input)
    expect missed.stdout == run_binary(command, input).stdout
      or (missed.exit_code == 1 and missed.stderr.contains("--xy-bytes"))
  })
}
