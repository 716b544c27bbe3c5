// Runs that stretch text traces through the grid and the wells.
import server/scenarios { CommandResult, run_command, write_file }
import ../main { convert, crossed_wedge, ramp, with_tool }

fn write_grid(rows: [Str]) {
  write_file("grid.csv", "x,y,layer,top_ms,speed\n" + rows.join("\n") + "\n")
}

test "each trace is stretched through the layers at its own position" with scenarios {
  input = ramp("a,0,0") + "\n" + ramp("b,50.0,0") + ramp("c,1e2,0") + "short,0,0,4,4,7,9\n"
  expected = """
    a,0,0,0,4,0,4,8,12,16,,
    b,50.0,0,0,4,0,4,7,9,12,16,
    c,1e2,0,0,4,0,4,6,8,10,12,16
    short,0,0,0,4,,7,9,,,,

    """

  with_tool(() => {
    write_file("in.csv", input.replace("\n", "\r\n"))
    expect run_command(convert, input: input) == CommandResult { stdout: expected }
    expect run_command("{convert} in.csv") == CommandResult { stdout: expected }
    expect run_command(convert) == CommandResult {}
  })
}

test "crossed tops are reported, and the layer between them thins to nothing" with scenarios {
  with_tool(() => {
    write_file("wedge.csv", crossed_wedge)
    input = ramp("a,25,0") + ramp("b,10,0") + ramp("touching,50,0")
    expect run_command(convert, input: input) == CommandResult {
      exit_code: 1,
      stdout: """
        a,25,0,0,4,0,4,8,12,16,,
        b,10,0,0,4,0,4,8,12,16,,
        touching,50,0,0,4,0,4,8,12,16,,

        """,
      stderr: """
        time2depth: warning: the top of shale crosses above the top of chalk at 1 grid node, by up to 8 ms at (0, 0)
        time2depth: warning: the top of shale crosses above the top of chalk at 2 traces, by up to 6.4 ms at b

        """,
    }
  })
}

test "a crossed top is moved down to the top that it crosses" with scenarios {
  with_tool(() => {
    write_grid(["0,0,clay,0,2000", "0,0,chalk,8,6000", "0,0,shale,4,4000"])
    expect run_command("--grid grid.csv --step 4 --to 28", input: "a,0,0,0,16,0,16\n")
      == CommandResult {
        exit_code: 1,
        stdout: "a,0,0,0,4,0,4,8,10,12,14,16,\n",
        stderr: """
          time2depth: warning: the top of shale crosses above the top of chalk at 1 grid node, by up to 4 ms at (0, 0)
          time2depth: warning: the top of shale crosses above the top of chalk at 1 trace, by up to 4 ms at a

          """,
      }
  })
}

test "a trace gets a blend of the four nodes around it, or else the nearest edge" with scenarios {
  with_tool(() => {
    write_grid([
      "0,0,rock,0,1000", "100,0,rock,0,2000", "0,100,rock,0,3000", "100,100,rock,0,10000",
    ])
    input = "mid,50,50,0,16,0,16\nfar9,-30,50,0,16,0,16\n"
    expect run_command("--grid grid.csv --step 8 --to 32", input: input) == CommandResult {
      exit_code: 1,
      stdout: "mid,50,50,0,8,0,4,8,12,16\nfar9,-30,50,0,8,0,8,16,,\n",
      stderr: "time2depth: warning: the grid's nearest edge was used for 1 trace outside it, "
        + "starting with far9\n",
    }
  })
}

test "traces outside the grid are reported" with scenarios {
  with_tool(() => {
    // The wedge has only one y, so it has no outside in that direction.
    input = ramp("a,100,77") + ramp("b,100.001,0") + ramp("c,-1,0")
    expect run_command(convert, input: input) == CommandResult {
      exit_code: 1,
      stdout: """
        a,100,77,0,4,0,4,6,8,10,12,16
        b,100.001,0,0,4,0,4,6,8,10,12,16
        c,-1,0,0,4,0,4,8,12,16,,

        """,
      stderr: "time2depth: warning: the grid's nearest edge was used for 2 traces outside it, "
        + "starting with b\n",
    }
  })
}

test "a well moves the traces near it, and a top that it can't fit is reported" with scenarios {
  with_tool(() => {
    wells = "well,x,y,layer,top_m\nW,100,0,chalk,8\n"
    command = "{convert} --wells wells.csv --radius 50"
    input = ramp("at,100,0") + ramp("far,50,0")
    stdout = "at,100,0,0,4,0,2,4,6,8,10,12\nfar,50,0,0,4,0,4,7,9,12,16,\n"
    write_file("wells.csv", wells)
    expect run_command(command, input: input) == CommandResult { stdout }

    write_file("wells.csv", wells + "W,100,0,shale,7.5\nV,300,0,chalk,4")
    expect run_command(command, input: input) == CommandResult {
      exit_code: 1,
      stdout,
      stderr: """
        time2depth: warning: the top of shale in well W was left out: it's at 7.5 m where the grid has 20 m, and half to twice the speeds above it can't fit that
        time2depth: warning: the grid's nearest edge was used for 1 well outside it, starting with V

        """,
    }
  })
}

test "a well has its full effect at the well, less further off, and none at its radius"
    with scenarios {
  with_tool(() => {
    write_grid(["0,0,clay,0,1800", "0,0,rock,400,4000"])
    write_file("wells.csv", "well,x,y,layer,top_m\nA,0,0,rock,520\n")
    command = "--grid grid.csv --step 117 --to 468 --wells wells.csv --radius 100"
    input = "at,0,0,0,400,0,400\nhalf,30,40,0,400,0,400\nedge,60,80,0,400,0,400\n"
    expect run_command(command, input: input) == CommandResult {
      stdout: """
        at,0,0,0,117,0,90,180,270,360
        half,30,40,0,117,0,104,208,312,
        edge,60,80,0,117,0,130,260,390,

        """,
    }
  })
}

test "a well's top still counts when the one above it is left out" with scenarios {
  with_tool(() => {
    write_grid(["0,0,clay,0,2000", "0,0,chalk,8,2000", "0,0,shale,16,4000"])
    write_file("wells.csv", "well,x,y,layer,top_m\nBea-2,0,0,chalk,17\nBea-2,0,0,shale,32\n")
    command = "--grid grid.csv --step 8 --to 48 --wells wells.csv --radius 50"
    expect run_command(command, input: "a,0,0,0,20,0,20\n") == CommandResult {
      exit_code: 1,
      stdout: "a,0,0,0,8,0,4,8,12,16,20,\n",
      stderr: "time2depth: warning: the top of chalk in well Bea-2 was left out: it's at 17 m "
        + "where the grid has 8 m, and half to twice the speeds above it can't fit that\n",
    }
  })
}
