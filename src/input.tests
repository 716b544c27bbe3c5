data Pair { left: Text, right: Text }
Pair is csv.Csv

type Heading = left | right | other
type RowCount = Int where 0 <= it <= 2

test "a table gives all its rows if its first line names every column, and is refused if not" (
  headings: Set<Heading>,
  row_count: RowCount,
) {
  names = headings.map(heading => "{heading.name}")
  var text = names.join(each(",", " ,\t")) + "\n", rows = List<Pair>()
  for i in 0..row_count { text.add(names.map(name => "{name}{i}").join(",") + "\n") }

  if headings.has(:left) and headings.has(:right) {
    each_row<Pair>(text, row => rows.push(row))
    expect rows == List.filled_by(row_count, i => Pair { left: "left{i}", right: "right{i}" })
  } else {
    expect each_row<Pair>(text, _ => {}) fails Mistake { .. }
  }
}

test "numbers are rounded to the unit, and may have spaces or an exponent" {
  expect read_position(" -12.3456", "6.5e6 ") == Position { x: -12_346, y: 6_500_000_000 }
  expect read_time("t", "0.0625") == 62_500
  expect read_time("t", "200000") == units.max_time
}

test "anything else is a mistake" {
  expect read_time("t", each("", "abc", "nan", "inf", "-1", "200000.001", "1e999")) fails Mistake {
    ..,
  }

  expect read_position("0", each("1000000001", "-1e30")) fails Mistake { .. }
}

test "each step that SEG-Y can hold is whole, and a finer one isn't" {
  for mm in 1..=32_767 {
    meters = "{mm / 1000}.{(mm % 1000).zero_pad(3)}"
    expect is_whole_mm(meters) and is_whole_mm(" {mm}e-3") and not is_whole_mm("{meters}001")
  }
}
