import random
import /test/grids

test "each row serves both directions, unless the way back has its own" (seed: u64, size: u8) {
  set_time_limit(120s)
  var rng = random.new(seed)
  count = Int(size % 40) + 1
  (percent_listed, is_half) = ([5, 50, 100][rng.below(3)], rng.below(2) == 0)
  var batches = [Batch(1), Batch(1)], rows = Map<(Int, Int), Int>()
  for from in 0..count {
    for to in from * Int(is_half)..count {
      if rng.below(100) >= percent_listed { continue }
      minutes = [0, 7, over_a_day, no_road][rng.below(4)]
      rows[(from, to)] = minutes
      edit batch = batches[from % 2]
      batch.add_row(u32(from), u32(to))
      batch.minutes[0].push(i16(minutes))
    }
  }

  built = from_rows(count, 1, batches) else panic("no link is listed twice")
  grid = grids.of(built[0])
  var is_two_way = true
  for from, row in grid {
    for to, link in row {
      expect (link.map(minutes => Int(minutes)) else no_road)
        == (rows.get((from, to)) else rows.get((to, from)) else no_road)
      if link != grid[to][from] { is_two_way = false }
    }
  }

  expect built[0].is_two_way == is_two_way

  repeated = batches[0].runs.last() else return
  batches[1].add_row(repeated.from, repeated.to + repeated.count - 1)
  batches[1].minutes[0].push(1)
  expect from_rows(count, 1, batches) is none
}
