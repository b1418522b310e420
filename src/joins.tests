import ./fixtures
import ./problem { Truck }
import /test/districts
import /test/extremes
import /test/plain

fn join(problem: Problem, travel: Travel, limits: Limits, loads: [Stop]) -> List<List<Stop>> {
  var joiner = Joiner(problem)
  trips = joiner.join(problem, travel, limits, loads)
  trips.map(trip => joiner.stops_of(trip))
}

// Asha and Bori are neighbors, as are Cole and Dara, but Dara to Cole is the quicker way round.
fn joined(capacity: Capacity, minutes: Minutes) -> List<List<Int>> {
  problem = fixtures.district(
    "Asha,1,1,5\nBori,1,1,5\nCole,1,1,5\nDara,1,1,5\n",
    "T1,Ann,any,9\n",
    "from,to,any\ndepot,Asha,30\ndepot,Bori,30\nAsha,Bori,10\n"
      + "depot,Cole,50\ndepot,Dara,50\nCole,Dara,10\nDara,Cole,8\n",
    deadline: 600,
    loading: 10,
  )

  loads = [1, 2, 3, 4].map(place => Stop { place, kg: 1 })
  join(problem, Travel(problem), Limits { class: 0, capacity, minutes }, loads)
    .map(trip => trip.map(stop => Int(stop.place)))
}

test joined {
  1, 600 => [[1], [2], [3], [4]]
  3, 600 => [[1, 2], [4, 3]]
  4, 207 => [[1, 2], [4, 3]]
  4, 208 => [[2, 1, 4, 3]]
  4, 127 => [[1, 2], [3], [4]]
}

test "the joins are the plain version's" (seed: u64, size: u8) {
  expect_plain_joins(districts.awkward(seed, size % 40))
  expect_plain_joins(districts.road_map(seed, size % 40))
  expect_plain_joins(extremes.district(seed, size % 40))
}

fn expect_plain_joins(problem: Problem) {
  model = plain.Planner(problem)
  Truck { class, capacity, .. } = problem.trucks.first() else return
  minutes = problem.day.length()
  loads = List
    .filled_by(problem.places.size, place => {
      Stop { place, kg: min(problem.places[place].need, capacity) }
    })
    .filter(stop => stop.kg > 0 and model.minutes(class, [stop]) <= minutes)

  expect join(problem, Travel(problem), Limits { class, capacity, minutes }, loads)
    == model.join(class, capacity, minutes, loads)
}
