// Problems for the tests to plan.
import random
import /src/problem { Class, Day, Place, Problem, Truck, max_kg }

fn one_of(edit rng: random.Rng, choices: [Int]) -> Int { choices[rng.below(choices.size)] }

// A district that's full of ties, one-way and closed links, and numbers at the ends of their
// ranges.
pub fn awkward(seed: u64, village_count: Size) -> Problem {
  var rng = random.new(seed)
  heaviest = one_of(edit rng, [3, 10, 1000, max_kg])
  lowest_priority = one_of(edit rng, [1, 2, 3, 20])
  var places: List<Place> = [Place { name: "depot", need: 0, priority: 1, unloading: 0 }]
  for number in 1..=village_count {
    need = if rng.below(8) == 0 { heaviest } else { rng.between(0, heaviest / 3) }
    priority = rng.between(1, lowest_priority)
    places.push(Place { name: "V{number}", need, priority, unloading: rng.between(1, 12) })
  }

  classes = List.filled_by(rng.between(1, 3), number => {
    Class { name: "C{number}", links: awkward_links(edit rng, places.size) }
  })

  trucks = List.filled_by(rng.between(1, 6), number => Truck {
    name: "T{number}",
    driver: "D{number}",
    class: rng.below(classes.size),
    capacity: one_of(edit rng, [heaviest / 3, heaviest / 2, heaviest, heaviest]),
  })

  length = one_of(edit rng, [30, 90, 200, 400, 1440])
  start = rng.between(0, 1440 - length)
  day = Day { start, deadline: start + length, loading: one_of(edit rng, [0, 5, 20]) }
  Problem { places, classes, trucks, day }
}

fn awkward_links(edit rng: random.Rng, size: Size) -> List<List<u16?>> {
  longest = one_of(edit rng, [3, 40, 100, 900])
  percent_open = one_of(edit rng, [10, 30, 60, 100])
  is_two_way = rng.below(2) == 0
  var links = List.filled(size, List<u16?>.filled(size, none))
  for from in 0..size {
    for to in 0..size {
      if is_two_way and to < from {
        links[from][to] = links[to][from]
      } else if rng.below(100) < percent_open {
        links[from][to] = u16(if rng.below(30) == 0 { 65_535 } else { rng.between(0, longest) })
      }
    }
  }

  links
}
