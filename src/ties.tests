import ./model { meter }

// At 2,000 m/s, a top's depth in meters is its time in ms.
fn stack_of(tops: [Int]) -> Stack {
  Stack.new(tops.map(top => Layer { top: top * 1_000_000, speed: 2_000_000 }))
}

fn at(x: Int) -> Position { Position { x: x * 1000, y: 0 } }

fn tie_at(x: Int, grid_tops: [Int], drilled: [Int?]) -> Tie {
  tops: List<Depth?> = drilled.map(top => top.map(depth => depth * meter))
  Tie.new(Well { name: "W", position: at(x), tops }, stack_of(grid_tops))
}

// The depths of the tops at x, with wells that reach 1,000 m.
fn tops_at(x: Int, grid_tops: [Int], all: [Tie]) -> Text {
  adjusted = Ties { all, radius: 1_000_000 }.adjust(stack_of(grid_tops), at(x))
  adjusted.top_depths.map(depth => units.depth_text(depth)).join(" ")
}

test "a correction is whole at the well, and fades to nothing at the radius" {
  tops = [0, 100, 200, 300, 400]
  tie = tie_at(0, tops, [0, none, 232, 316, none])
  expect tie.misfits.is_empty()
  expect tops_at(0, tops, [tie]) == "0 116 232 316 416"
  expect tops_at(500, tops, [tie]) == "0 109 218 309 409"
  expect tops_at(999, tops, [tie]) == "0 100 200 300 400"
  expect tops_at(-1000, tops, [tie]) == "0 100 200 300 400"
}

test "two wells each keep their own depth, and share the ground between" {
  all = [tie_at(0, [0, 100], [none, 110]), tie_at(200, [0, 100], [none, 90])]
  expect [0, 100, 200].map(x => tops_at(x, [0, 100], all)) == ["0 110", "0 100", "0 90"]
}

test "a well on a wedge's thin end doesn't blow up its thick end" {
  tie = tie_at(0, [0, 100, 102], [none, 100, 104])
  expect tops_at(500, [0, 100, 600], [tie]) == "0 100 601.125"
  expect tops_at(500, [0, 100, 100], [tie]) == "0 100 100"
}

test "a well says nothing about a layer that's absent there" {
  tie = tie_at(0, [0, 100, 100, 200], [none, 100, each(none, 100), 216])
  expect tie.misfits.is_empty()
  expect tops_at(500, [0, 100, 150, 250], [tie]) == "0 100 150 259"
}

test "a top that no likely speed fits is left out, and the next is still used" {
  tops = [0, 100, 200, 400]
  tie = tie_at(0, tops, [none, 100, each(90, 100, 149, 301), 430])
  expect tie.misfits == [2]
  expect tops_at(0, tops, [tie]) == "0 100 210 430"
  expect tie_at(0, tops, [none, 50, 250, none]).misfits.is_empty()
  expect tie_at(0, [0, 100, 100], [5, 100, 101]).misfits == [0, 2]
}

test "speeds are whole mm/s, so a very late top is met less closely" {
  tops = [0, 200_000]
  expect tops_at(0, tops, [tie_at(0, tops, [none, 200_001])]) == "0 200001"

  drilled: List<Depth?> = [none, 200_000 * meter + 49 * depth_per_mm]
  tie = Tie.new(Well { name: "W", position: at(0), tops: drilled }, stack_of(tops))
  expect tie.misfits.is_empty() and tops_at(0, tops, [tie]) == "0 200000"
}

test "just inside the largest radius, a well has no effect" {
  all = [tie_at(0, [0, 100], [none, 200])]
  edge = Position { x: 3_999_999_999, y: 89_442 }
  expect Ties { all, radius: 4_000_000_000 }.adjust(stack_of([0, 100]), edge) == stack_of([0, 100])
}
