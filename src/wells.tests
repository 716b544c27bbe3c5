import ./model { meter }

const header = "well,x,y,layer,top_m\n"

test "rows are gathered by well, in any order" {
  expect read(header + "A,1,2,shale,90\nB,0,0,sand,7\nA,1,2,sand,8", ["sea", "sand", "shale"]) == [
    Well {
      name: "A",
      position: Position { x: 1000, y: 2000 },
      tops: [none, 8 * meter, 90 * meter],
    },
    Well { name: "B", position: Position { x: 0, y: 0 }, tops: [none, 7 * meter, none] },
  ]
}

test "each mistake is named" {
  (row, message) = each(
    ("B,5,5,salt,9", `the grid has no layer "salt"`),
    (",5,5,sand,9", "the well has no name"),
    ("B,0,0,sand,9", "B is at the same position as A"),
    ("A,5,5,sea,0", "A is already at (0, 0)"),
    ("A,0,0,sand,9", "A gives sand twice"),
    ("B,5,5,sand,-9", `top_m must be from 0 to 4,000,000 m, not "-9"`),
  )

  outcome = read("{header}A,0,0,sand,8\n{row}", ["sea", "sand"])[0].name catch e { e.message }
  expect outcome == "line 3: {message}"
}
