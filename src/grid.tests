const header = "x,y,layer,top_ms,speed\n"

// The nodes are in no order, and aren't evenly spaced.
const six_nodes = """
  x,y,layer,top_ms,speed
  400,50,sea,0,1500
  400,50,sand,700,2000
  0,0,sea,0,1500
  0,0,sand,100,2000
  100,0,sea,0,1500
  100,0,sand,200,3000
  0,50,sea,0,1500
  0,50,sand,300,2000
  100,50,sea,0,1500
  100,50,sand,400,2600
  400,0,sea,0,1500
  400,0,sand,500,3000
  """

fn sand_at(x: Int, y: Int) -> (Int, Int) {
  sand = read(six_nodes).column_at(Position { x: x * 1000, y: y * 1000 })[1]
  (sand.top / 1_000_000, sand.speed / 1000)
}

test "a node gives its own layers, and a position between nodes a blend" {
  expect read(six_nodes).names == ["sea", "sand"]
  expect sand_at(0, 0) == (100, 2000)
  expect sand_at(400, 50) == (700, 2000)
  expect sand_at(25, 0) == (125, 2250)
  expect sand_at(50, 25) == (250, 2400)
  expect sand_at(200, 50) == (500, 2400)
}

test "a position outside the grid gets the nearest edge" {
  expect sand_at(-500, 25) == (200, 2000)
  expect sand_at(900, 900) == (700, 2000)
}

test "columns are found by name, and spaces, quotes and other columns are allowed" {
  grid = read("layer, note, speed, top_ms, y, x\r\n\"sand, wet\",?, 1500, 0, 2, 1\r\n")
  expect grid.names == ["sand, wet"]
  expect grid.column_at(Position { x: 0, y: 0 }) == [Layer { top: 0, speed: 1_500_000 }]
}

test "each mistake is named" {
  (rows, message) = each(
    ("", "the grid has no layers"),
    ("0,0,,0,1500", "line 2: the layer has no name"),
    ("0,0,sea,0,1.5", `line 2: speed must be from 10 to 20,000 m/s, not "1.5"`),
    ("0,0,sea,-999,1500", `line 2: top_ms must be from 0 to 200,000 ms, not "-999"`),
    ("0,0,sea,0,1500\n0.0,0,sea,0,1600", "line 3: sea is given twice at (0, 0)"),
    ("0,0,sea,0,1500\n5,2.5,sea,0,1500", "sea has no row at (0, 2.5)"),
    ("0,0,sea,4,1500", "sea is the first layer, so its top_ms must be 0 at (0, 0)"),
    ("0,0,sea,0", "a row has a different number of cells than the header, on line 2"),
  )

  expect (read(header + rows).names[0] catch e { e.message }) == message
}

test "a missing column is named" {
  expect (read("x,y,layer,speed\n0,0,sea,1500").names[0] catch e { e.message })
    == `the first line must name the columns, and it has no "top_ms"`
}
