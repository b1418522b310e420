// Districts that nobody would call typical, but that the files can describe. Each part is drawn by
// itself from the ends of its range, so that odd shapes also meet each other.
import random
import /src/problem { Class, Day, Place, Problem, Truck, depot, max_kg, minutes_per_day }
import ./districts { one_of }
import ./grids { Grid }

// With the depot, these fall on either side of a whole tile, a pair of tiles and a wide step.
const edge_sizes: List<Size> = [0, 1, 2, 3, 30, 31, 32, 62, 63, 64, 95, 126, 127, 128]

pub fn size_for(number: Size) -> Size {
  if number % 2 == 0 { edge_sizes[number / 2 % edge_sizes.size] } else { number % 40 }
}

pub fn district(seed: u64, village_count: Size) -> Problem {
  var rng = random.new(seed)
  weights = Weights.all[rng.below(Weights.all.size)]
  places = places_for(edit rng, village_count, weights)
  class_count = if rng.below(20) == 0 { 0 } else { one_of(edit rng, [1, 1, 2, 2, 3, 7]) }
  classes = List.filled_by(class_count, number => {
    Class { name: "C{number}", links: grids.to_links(roads(edit rng, places.size)) }
  })

  truck_count = if class_count == 0 { 0 } else { one_of(edit rng, [1, 1, 2, 3, 5, 14, 40]) }
  trucks = List.filled_by(truck_count, number => Truck {
    name: "T{number}",
    driver: "D{number}",
    class: rng.below(class_count),
    capacity: max(weights.draw(edit rng), 1),
  })

  length = one_of(edit rng, [1, 10, 60, 255, 256, 512, 720, 720, 1024, 1440, 1440, 1440])
  start = one_of(edit rng, [0, minutes_per_day - length])
  loadings: List<Int> = if rng.below(6) == 0 {
    [length / 2, length - 1, minutes_per_day]
  } else {
    [0, 1, length / 10]
  }

  loading = one_of(edit rng, loadings)
  Problem { places, classes, trucks, day: Day { start, deadline: start + length, loading } }
}

// What needs and capacities are like.
type Weights = tiny | ordinary | all_alike | near_the_limit | any_size

fn Weights.draw(self, edit rng: random.Rng) -> Int {
  match self {
    :tiny => rng.below(4)
    :ordinary => rng.between(0, 5000)
    :all_alike => 1000
    :near_the_limit => max_kg - rng.below(one_of(edit rng, [1, 3, 1000]))
    :any_size => min(rng.between(0, 1 << rng.below(32)), max_kg)
  }
}

fn places_for(edit rng: random.Rng, village_count: Size, weights: Weights) -> List<Place> {
  percent_needy = if rng.below(6) == 0 { one_of(edit rng, [0, 5, 50]) } else { 100 }
  truckloads = one_of(edit rng, [1, 3, 20, 1000])
  slowest = one_of(edit rng, [1, 1, 10, 10, 200, minutes_per_day])
  lowest_priority = one_of(edit rng, [1, 2, 5, Int.max_value()])
  var places: List<Place> = [Place { name: "depot", need: 0, priority: 1, unloading: 0 }]
  for number in 1..=village_count {
    need = weights.draw(edit rng).ceil_div(truckloads) * one_of(edit rng, [1, 1, 1, 2])
    places.push(Place {
      name: "V{number}",
      need: if rng.below(100) < percent_needy { min(need, max_kg) } else { 0 },
      priority: rng.between(1, lowest_priority),
      unloading: one_of(edit rng, [1, rng.between(1, slowest), slowest]),
    })
  }

  places
}

// A `tangle` has few links, but so many shortcuts that the search for road maps gives up on it.
type Layout = no_links | star | line | ring | tree | islands | tangle | every_pair
type Directions = two_way | uneven | one_way | all_but_one_two_way

fn roads(edit rng: random.Rng, size: Size) -> Grid {
  layout = Layout.all[if rng.below(20) == 0 { 0 } else { rng.between(1, Layout.all.size - 1) }]
  directions = Directions.all[rng.below(Directions.all.size)]
  (shortest, longest) =
    [(0, 0), (0, 1), (1, 1), (1, 10), (1, 10), (0, 60), (0, 300), (0, 730), (1, 1442)][rng.below(9)]
  var grid = List.filled(size, List<u16?>.filled(size, none))
  pairs = pairs_of(edit rng, layout, size)
  for nth, (from, to) in pairs {
    (there, other) = (u16(rng.between(shortest, longest)), u16(rng.between(shortest, longest)))
    grid[to][from] = match directions {
      :two_way => there
      :uneven => other
      :one_way => if rng.below(4) == 0 { none } else { some(other) }
      :all_but_one_two_way => if nth == pairs.size / 2 { none } else { some(there) }
    }

    grid[from][to] = there
  }

  grid
}

fn pairs_of(edit rng: random.Rng, layout: Layout, size: Size) -> List<(Size, Size)> {
  // The depot may be anywhere along the roads.
  var order = List<Size>.filled_by(size, place => place), pairs = List<(Size, Size)>()
  rng.shuffle(edit order)
  for nth, place in order {
    match layout {
      :no_links => {}
      :star => pairs.push((depot, place))
      :line => pairs.push((order[max(nth - 1, 0)], place))
      :ring => pairs.push((place, order[(nth + 1) % size]))
      :tree => pairs.push((order[rng.below(nth + 1)], place))
      :islands => for other in order[nth - nth % 20..nth] { pairs.push((other, place)) }
      :tangle => for _ in 0..max(size / 40, 2) { pairs.push((order[rng.below(size)], place)) }
      :every_pair => for other in order[..=nth] { pairs.push((other, place)) }
    }
  }

  pairs
}
