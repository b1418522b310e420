import /test/grids

// A one-way ring of three places, and a fourth that has no links. With more, it's kept as a table.
fn confirms(outward: [Time], inward: [Time], as_table: Bool) -> Bool {
  size = if as_table { 12 } else { 4 }
  var grid = List.filled(size, List<u16?>.filled(size, none))
  (grid[0][1], grid[1][2], grid[2][0]) = (5, 7, 1440)
  for from in 4..size {
    for to in 4..size { grid[from][to] = 1 }
  }

  open = grids.to_links(grid)
  expect (open.form is :many(_)) == as_table
  others = List<Time>.filled(size - 4, no_road)
  confirm(open, outward + others, inward + others)
}

test "the right times are confirmed, and one that's too long isn't" {
  as_table = each(false, true)
  expect confirms([0, 5, 12, no_road], [0, over_a_day, 1440, no_road], as_table)
  expect not confirms([0, 5, 13, no_road], [0, over_a_day, 1440, no_road], as_table)
  expect not confirms([0, 5, no_road, no_road], [0, over_a_day, 1440, no_road], as_table)
  expect not confirms([0, 5, 12, no_road], [0, no_road, 1440, no_road], as_table)
  expect not confirms([0, 5, 12, no_road], [0, over_a_day, over_a_day, no_road], as_table)
  expect not confirms([1, 5, 12, no_road], [0, over_a_day, 1440, no_road], as_table)
}
