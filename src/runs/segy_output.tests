// Runs that write SEG-Y.
import server/scenarios
import ../main { BinaryResult, run_binary, to_segy, with_tool }
import ../segy_model {
  Entry, big_endian, file_header, file_sampled, floats, further_headers, length_unit, numbered,
  output_entries, output_header, placed, position_unit, sampled, text_header, time_scalar,
  trace_header, with_entries,
}

// Fills a header with letters, so that a byte that's lost or moved shows.
fn lettered(size: Int, letter_a: u8, offset: Int, entries: [Entry]) -> List<u8> {
  with_entries(List.filled_by(size, i => letter_a + u8((offset + i) % 26)), entries)
}

test "SEG-Y output keeps the input's headers" with scenarios {
  file = with_entries(
    text_header("C 1 SURVEY") + lettered(400, 'a', 0, []) + text_header("((MORE))"),
    further_headers(1) + [(3502, 3504, 0)],
  )
  both = position_unit(1) + time_scalar(1)
  first = lettered(240, 'A', 1, numbered(1, 1) + placed(10, 3, 1) + both)
  second = lettered(240, 'A', 2, numbered(1, 2) + placed(20, 3, 1) + both)

  input = with_entries(file, file_sampled(8, 4, 8000) + length_unit(0))
    + with_entries(first, sampled(4, 8000, 0))
    + big_endian([0, 8, 12, 8], 1)
    + with_entries(second, sampled(2, 20_000, 4))
    + big_endian([32, 52], 1)
  stdout = with_entries(file, output_entries(count: 3, step_mm: 6000))
    + with_entries(first, sampled(3, 6000, 8))
    + floats([8.0, 11.0, 10.0])
    + with_entries(second, sampled(3, 6000, 8))
    + floats([36.0, 42.0, 48.0])

  with_tool(() => {
    expect run_binary("{to_segy} --from 8 --step 6 --to 21", input) == BinaryResult { stdout }
    expect run_binary("{to_segy} --from 8 --step 6 --to 21", input[..6800])
      == BinaryResult { stdout: stdout[..6800] }
  })
}

test "SEG-Y output has only whole traces if the input is cut off or bad" with scenarios {
  with_tool(() => {
    good = file_header(5, 3)
      + trace_header(numbered(1, 1) + sampled(3, 8000))
      + floats([2.0, 3.0, 2.0])
      + trace_header(numbered(1, 2) + sampled(3, 8000))
    stdout = output_header(count: 2, step_mm: 6000)
      + trace_header(numbered(1, 1) + sampled(2, 6000))
      + floats([2.0, 2.75])

    for (rest, reason) in [
      (floats([8.0, 9.0]), "the input is cut off in the trace's samples"),
      (floats([8.0, 9.0, F32.nan()]), "sample 3 is NaN, infinite or too large for a 32-bit float"),
    ] {
      expect run_binary("{to_segy} --step 6 --to 6", good + rest) == BinaryResult {
        exit_code: 2,
        stdout,
        stderr: "time2depth: standard input: trace 2: {reason}\n",
      }
    }
  })
}
