// What the two searches for quickest times share: a class's table, and how its rows are combined.
import ./lanes { padded, tile }
import ./links { Time, no_road, over_a_day }

// A class's table has one side with a row of times from each place. Unless its links are all
// two-way, a second side has the times to each place.
pub data Shape { count: Size, stride: Size, height: Size, side_count: Size }

pub fn Shape.new(count: Size, is_two_way: Bool) -> Shape {
  Shape {
    count,
    stride: padded(count),
    height: count.round_up(tile),
    side_count: if is_two_way { 1 } else { 2 },
  }
}

pub fn Shape.size(self) -> Size { @side_count * @height * @stride }

pub inline fn Shape.row(self, side: Size, place: Size) -> Size {
  (side * @height + place) * @stride
}

// The side that has the same drives in the other direction.
pub inline fn Shape.other(self, side: Size) -> Size { @side_count - 1 - side }

// Two drives, one after the other.
pub inline fn then(first: Time, second: Time) -> Time {
  max(min(first + second, over_a_day), max(first, second))
}

// Turns the least of some sums of two times back into a time.
pub inline fn as_time(sum: Time) -> Time {
  if sum < no_road { min(sum, over_a_day) } else { no_road }
}

// A first drive, and where the row of times from its end begins.
pub data Via { minutes: Time, row: Size }

// Sets the first `width` times of a row to the quickest by way of `vias`. If it's `afresh`, what
// the row had doesn't count.
pub inline fn combine(edit times: [Time], row: Size, width: Size, vias: [Via], afresh: Bool) {
  var left: Size = 0
  while left + 4 * tile <= width {
    combine_columns<128>(edit times, row, left, vias, afresh)
    left += 4 * tile
  }

  while left < width {
    combine_columns<32>(edit times, row, left, vias, afresh)
    left += tile
  }
}

pub inline fn combine_columns<n>(
  edit times: [Time],
  row: Size,
  left: Size,
  vias: [Via],
  afresh: Bool,
) {
  var least: [Time; n] = [no_road; n]
  if not afresh {
    known = times[row + left..][..n]
    for k in 0..n { least[k] = known[k] }
  }

  for via in vias {
    onward = times[via.row + left..][..n]
    for k in 0..n { least[k] = min(least[k], via.minutes + onward[k]) }
  }

  edit out = times[row + left..][..n]
  for k in 0..n { out[k] = as_time(least[k]) }
}
