// Runs that show which depths each form of output accepts.
import server/scenarios { CommandResult, read_file, run_command, write_file }
import ../main {
  BinaryResult, convert, from_segy, one_trace, ramp, refusal, run_binary, to_segy, with_tool,
}
import ../model { mm }
import ../segy_model {
  big_endian, file_header, file_step, floats, output_header, sampled, trace_header,
}

type Length = Int where 1 <= it <= 4_000_000_000
type Zeros = Int where 0 <= it <= 30
type Digit = Int where 0 <= it <= 9

// A number of meters: some millimeters, and then zeros and a last digit, which may be 0 too.
data Written { millimeters: Length, zeros: Zeros, last: Digit, has_exponent: Bool }

fn Written.text(self) -> Text {
  finer = "{"0".repeat(@zeros)}{@last}"
  if @has_exponent {
    return "{@millimeters}{finer}e-{(3 + finer.size).zero_pad(4)}"
  }

  "{@millimeters / 1000}.{(@millimeters % 1000).zero_pad(3)}{finer}"
}

fn not_whole(option: Str) -> CommandResult {
  refusal("{option} must be a whole number of millimeters")
}

test "the output can begin below the surface" with scenarios {
  with_tool(() => {
    expect run_command("--grid wedge.csv --from 15 --step 0.5 --to 16.7", input: ramp("a,0,0"))
      == CommandResult { stdout: "a,0,0,15,0.5,15,15.5,16,\n" }
  })
}

test "a --step or --from is never rounded, but --to and --radius are" with scenarios {
  with_tool(() => {
    expect run_command("--grid flat.csv --step 0.3048 --to 1", input: one_trace)
      == not_whole("--step")
    expect run_command(
      "--grid flat.csv --step 4 --to 8 --from {each("0.3048", "-0.0004", "1e-400")}"
    ) == not_whole("--from")

    write_file("wells.csv", "well,x,y,layer,top_m\n")
    expect run_command(
      "--grid flat.csv --from 1.5000 --step 25e-1 --to 9.0004 --empty 0"
        + each("", " --wells wells.csv --radius 0.3048"),
      input: "a,0,0,0,4,5,0,8\n",
    ) == CommandResult { stdout: "a,0,0,1.5,2.5,3.125,1.1754944e-38,5,0\n" }
  })
}

test "the output's first depth and step are just as they were written, or the run is refused" (
  length: Written,
) with scenarios {
  meters = model.meters_text(length.millimeters * mm)
  (option, others, header) = each(
    ("--step", "--to 0", "a,0,0,0,{meters},"),
    ("--from", "--step 1 --to {meters}", "a,0,0,{meters},1,"),
  )

  with_tool(() => {
    outcome = run_command("--grid flat.csv {option} {length.text()} {others}", input: one_trace)
    if length.last == 0 {
      expect outcome.exit_code == 0 and outcome.stdout.starts_with(header)
    } else {
      expect outcome.exit_code == 2 and outcome.stdout == "" and outcome.stderr.contains(option)
    }
  })
}

test "more than 10,000,000 depths are refused, before anything is printed or saved" with scenarios {
  with_tool(() => {
    expect run_command("--grid flat.csv --step 0.001 --to 10000 --from 0.001") == CommandResult {}
    expect run_command("--grid flat.csv --step 0.002 --to 19999.999") == CommandResult {}

    for (to, count, input) in [
      ("400000", "400,000,001", ""),
      ("4000000", "4,000,000,001", ""),
      ("10000", "10,000,001", "a,0,0,0,4,1,2\n"),
    ] {
      command = "--grid flat.csv --step 0.001 --to {to} --boundaries tops.csv"
      expect run_command(command, input: input)
        == refusal("--from, --to and --step ask for {count} depths, and the limit is 10,000,000")
      expect read_file("tops.csv") is none
    }
  })
}

test "depths that SEG-Y's headers can't describe are refused" with scenarios {
  bad_step = "with --out segy, --step must be a whole number of millimeters, up to 32.767 m"
  bad_from = "with --out segy, --from must be a whole number of meters, up to 32,767"
  too_many =
    "--out segy holds up to 32,767 depths, not 32,768, so use a larger --step or a smaller --to"
  input = file_header(5, 2) + trace_header(sampled(2)) + floats([2.0, 3.0])

  with_tool(() => {
    for (depths, message, code_as_text) in [
      ("--step 32.768 --to 100", bad_step, 0),
      ("--step 2.0004 --to 100", bad_step, 2),
      ("--step 2.00000000000000000004 --to 100", bad_step, 2),
      ("--step 1 --from 0.5 --to 100", bad_from, 0),
      ("--step 1 --from 7.9999 --to 100", bad_from, 2),
      ("--step 1 --from 32768 --to 32768", bad_from, 0),
      ("--step 1 --to 32767", too_many, 0),
    ] {
      expect run_command("{to_segy} {depths} --boundaries tops.csv", input: input)
        == refusal(message)
      expect read_file("tops.csv") is none
      expect run_command("{from_segy} {depths}", input: input).exit_code == code_as_text
    }

    on_text = run_command("{convert} --out segy", input: ramp("a,0,0"))
    expect on_text.exit_code == 2 and on_text.stderr.contains("--out segy needs --in segy")
  })
}

test "a --from that would round to whole meters is still refused for SEG-Y" with scenarios {
  input = file_header(3, 2, file_step(4096)) + trace_header(sampled(2)) + big_endian([1, 2], 2)
  with_tool(() => {
    expect run_command("{to_segy} --from 7.9999 --step 4 --to 16", input: input)
      == refusal("with --out segy, --from must be a whole number of meters, up to 32,767")
  })
}

test "SEG-Y's count, step and start may each be 32,767" with scenarios {
  with_tool(() => {
    input = file_header(5, 1) + trace_header() + floats([2.0])
    stdout = output_header(count: 32_767, step_mm: 32_767)
      + trace_header(sampled(32_767, 32_767, 32_767))
      + big_endian([0x7fc0_0000], 4).repeat(32_767)
    expect run_binary("{to_segy} --from 32767 --step 32.767 --to 1106420", input)
      == BinaryResult { stdout }
  })
}
