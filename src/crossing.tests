fn column_of(tops: [Time]) -> Column { tops.map(top => Layer { top, speed: 1 }) }

test "tops that only touch don't cross" {
  column = column_of([0, 0, 5, 5, 9])
  expect find(column).all(found => found is none)
  expect settle(column) == column
}

test "a top that cuts through several layers crosses each of them" {
  column = column_of([0, 8, 3, 5, 9])
  expect find(column) == [none, none, 1, 1, none]
  expect settle(column) == column_of([0, 8, 8, 8, 9])
}
