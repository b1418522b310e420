import random
import ./links { no_road }
import /test/districts
import /test/extremes
import /test/grids
import /test/plain

test "the times are the plain version's" (seed: u64, size: u8) {
  expect_plain_times(districts.awkward(seed, size % 70))
  expect_plain_times(extremes.district(seed, size % 40))
}

test "so are a road map's, with links that are one-way, instant or endless" (seed: u64, size: u8) {
  var rng = random.new(seed), problem = districts.road_map(seed, size % 40)
  var grid = grids.of(problem.classes[1].links)
  for edit row in grid {
    for edit link in row {
      if link is none or rng.below(3) > 0 { continue }
      link = if rng.below(4) == 0 { none } else { some(u16([0, 700, 65_535][rng.below(3)])) }
    }
  }

  problem.classes[1].links = grids.to_links(grid)
  expect_plain_times(problem)
}

fn expect_plain_times(problem: Problem) {
  travel = Travel(problem)
  for number, class in problem.classes {
    grid = grids.of(class.links)
    for from in 0..problem.places.size {
      for to, quickest in plain.quickest_from(grid, from) {
        expected = quickest.map(minutes => min(minutes, over_a_day)) else no_road
        expect travel.minutes(number, from, to) == expected
        expect travel.from(number, from)[to] == expected and travel.to(number, to)[from] == expected
      }
    }
  }
}

test "a way keeps to open links, and takes the quickest time" (seed: u64, size: u8) {
  problem = districts.awkward(seed, size % 12)
  grid = grids.of(problem.classes[0].links)
  travel = Travel(problem)
  for from in 0..problem.places.size {
    for to in 0..problem.places.size {
      if travel.minutes(0, from, to) >= over_a_day { continue }
      var at = from, total = 0
      for place in travel.way(problem, 0, from, to) {
        total += grid[at][place] else panic("that link is closed")
        at = place
      }

      expect at == to and total == travel.minutes(0, from, to)
    }
  }
}

test "a direct link is preferred to a way that's just as quick" {
  var problem = districts.awkward(0, 2)
  problem.classes[0].links = grids.to_links([[none, 4, 10], [11, none, 6], [20, 6, none]])
  travel = Travel(problem)
  expect travel.way(problem, 0, 0, 2) == [2]
  expect travel.way(problem, 0, 2, 0) == [1, 0]
}
