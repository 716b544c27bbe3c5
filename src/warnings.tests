// A grid with a node at x = 0, 1, and so on, and with these tops in ms at each.
fn grid_of(nodes: [[Int; 4]]) -> Grid {
  var text = "x,y,layer,top_ms,speed\n"
  for x, tops in nodes {
    for i, name in ["sea", "clay", "sand", "salt"] { text.add("{x},0,{name},{tops[i]},2000\n") }
  }

  grid.read(text)
}

test "a top that crosses several others counts for each of them" {
  expect about_grid(grid_of([[0, 50, 80, 10], [0, 50, 49, 48]])) == [
    "the top of salt crosses above the top of clay at 2 grid nodes, by up to 40 ms at (0, 0)",
    "the top of salt crosses above the top of sand at 2 grid nodes, by up to 70 ms at (0, 0)",
    "the top of sand crosses above the top of clay at 1 grid node, by up to 1 ms at (1, 0)",
  ]
}

test "of several places that are as bad, the first is named" {
  expect about_grid(grid_of([[0, 5, 4, 9], [0, 5, 2, 9], [0, 6, 3, 9], [0, 5, 3, 9]]))
    == ["the top of sand crosses above the top of clay at 4 grid nodes, by up to 3 ms at (1, 0)"]
}
