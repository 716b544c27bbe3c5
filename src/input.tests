data Pair { left: Text, right: Text }
Pair is csv.Csv

type Heading = left | right | other
type RowCount = Int where 0 <= it <= 2

test "a table gives all its rows if its first line names every column, and is refused if not" (
  headings: Set<Heading>,
  row_count: RowCount,
) {
  names = headings.map(heading => "{heading.name}")
  var text = names.join(each(",", " ,\t")) + "\n", rows = List<Pair>()
  for i in 0..row_count { text.add(names.map(name => "{name}{i}").join(",") + "\n") }

  if headings.has(:left) and headings.has(:right) {
    each_row<Pair>(text, row => rows.push(row))
    expect rows == List.filled_by(row_count, i => Pair { left: "left{i}", right: "right{i}" })
  } else {
    expect each_row<Pair>(text, _ => {}) fails Mistake { .. }
  }
}

test "each step that SEG-Y can hold is whole, and a finer one isn't" {
  for mm in 1..=32_767 {
    meters = "{mm / 1000}.{(mm % 1000).zero_pad(3)}"
    expect is_whole_mm(meters) and is_whole_mm(" {mm}e-3") and not is_whole_mm("{meters}001")
  }
}
