// Problems for the tests to plan.
import random
import /src/planner
import /src/problem { Class, Day, Place, Problem, Truck, max_kg }
import /src/travel { Travel }
import ./grids

pub fn one_of(edit rng: random.Rng, choices: [Int]) -> Int { choices[rng.below(choices.size)] }

// A district that's full of ties, one-way and closed links, and numbers at the ends of their
// ranges.
pub fn awkward(seed: u64, village_count: Size) -> Problem {
  var rng = random.new(seed)
  heaviest = one_of(edit rng, [3, 10, 1000, max_kg])
  lowest_priority = one_of(edit rng, [1, 2, 3, 20])
  var places: List<Place> = [Place { name: "depot", need: 0, priority: 1, unloading: 0 }]
  for number in 1..=village_count {
    need = if rng.below(8) == 0 { heaviest } else { rng.between(0, heaviest / 3) }
    priority = rng.between(1, lowest_priority)
    places.push(Place { name: "V{number}", need, priority, unloading: rng.between(1, 12) })
  }

  classes = List.filled_by(rng.between(1, 3), number => {
    Class { name: "C{number}", links: grids.to_links(awkward_links(edit rng, places.size)) }
  })

  trucks = List.filled_by(rng.between(1, 6), number => Truck {
    name: "T{number}",
    driver: "D{number}",
    class: rng.below(classes.size),
    capacity: one_of(edit rng, [heaviest / 3, heaviest / 2, heaviest, heaviest]),
  })

  length = one_of(edit rng, [30, 90, 200, 400, 1440])
  start = rng.between(0, 1440 - length)
  day = Day { start, deadline: start + length, loading: one_of(edit rng, [0, 5, 20]) }
  Problem { places, classes, trucks, day }
}

fn awkward_links(edit rng: random.Rng, size: Size) -> List<List<u16?>> {
  longest = one_of(edit rng, [3, 40, 100, 900])
  percent_open = one_of(edit rng, [10, 30, 60, 100])
  is_two_way = rng.below(2) == 0
  var links = List.filled(size, List<u16?>.filled(size, none))
  for from in 0..size {
    for to in 0..size {
      if is_two_way and to < from {
        links[from][to] = links[to][from]
      } else if rng.below(100) < percent_open {
        links[from][to] = u16(if rng.below(30) == 0 { 65_535 } else { rng.between(0, longest) })
      }
    }
  }

  links
}

// Villages scattered around the depot, with a river in the east that heavy trucks can't cross.
pub fn scattered(seed: u64, village_count: Size, truck_count: Size) -> Problem {
  var rng = random.new(seed)
  var places: List<Place> = [Place { name: "depot", need: 0, priority: 1, unloading: 0 }]
  var spots: List<(Int, Int)> = [(0, 0)]
  for number in 1..=village_count {
    (need, priority, unloading) = (rng.between(50, 1500), rng.between(1, 3), rng.between(5, 15))
    places.push(Place { name: "V{number}", need, priority, unloading })
    spots.push((rng.between(-90, 90), rng.between(-90, 90)))
  }

  var classes = List<Class>()
  for name in ["heavy", "light"] {
    var links = List.filled(spots.size, List<u16?>.filled(spots.size, none))
    for from, (x, y) in spots {
      for to, (to_x, to_y) in spots {
        distance = ((x - to_x).pow(2) + (y - to_y).pow(2)).isqrt()
        if distance > 45 or (name == "heavy" and (x > 50) != (to_x > 50)) { continue }
        links[from][to] = u16(distance + rng.between(1, 5))
      }
    }

    classes.push(Class { name, links: grids.to_links(links) })
  }

  trucks = List.filled_by(truck_count, number => Truck {
    name: "T{number}",
    driver: "D{number}",
    class: Int(number % 3 > 0),
    capacity: [9000, 4000, 1200][number % 3],
  })

  Problem { places, classes, trucks, day: Day { start: 360, deadline: 1080, loading: 30 } }
}

// Few roads, so that a round passes through its own stops, and too few trucks. Each village is
// linked to the nearest earlier place, and some to the next nearest too, which makes a loop.
pub fn road_map(seed: u64, village_count: Size) -> Problem {
  var rng = random.new(seed)
  lowest_priority = one_of(edit rng, [1, 2, 3, 5, 100])
  var places: List<Place> = [Place { name: "depot", need: 0, priority: 1, unloading: 0 }]
  var spots: List<(Int, Int)> = [(0, 0)]
  var light = List.filled(village_count + 1, List<u16?>.filled(village_count + 1, none))
  var heavy = copy light
  for number in 1..=village_count {
    (need, priority) = (rng.between(50, 900), rng.between(1, lowest_priority))
    places.push(Place { name: "V{number}", need, priority, unloading: rng.between(1, 10) })
    (x, y) = (rng.between(-40, 40), rng.between(-40, 40))
    distances = spots.map(((to_x, to_y)) => ((x - to_x).pow(2) + (y - to_y).pow(2)).isqrt())
    nearest = List.filled_by(number, place => place).sorted_by(place => distances[place])
    for to in nearest.first_items(rng.between(1, 2)) {
      minutes = u16(distances[to])
      (light[number][to], light[to][number]) = (minutes, minutes)
      if rng.below(10) > 0 { (heavy[number][to], heavy[to][number]) = (minutes, minutes) }
    }

    spots.push((x, y))
  }

  trucks = List.filled_by(rng.between(1, 2) + village_count / 20, number => Truck {
    name: "T{number}",
    driver: "D{number}",
    class: number % 2,
    capacity: one_of(edit rng, [1000, 3000, 9000]),
  })

  Problem {
    places,
    classes: [
      Class { name: "light", links: grids.to_links(light) },
      Class { name: "heavy", links: grids.to_links(heavy) },
    ],
    trucks,
    day: Day { start: 360, deadline: rng.between(480, 720), loading: 30 },
  }
}

// A road map with a quarter of its links closed to road trucks, and too few trucks. A third of them
// are 4x4s, which are listed first, and all carry the same.
pub fn weak_bridges(seed: u64, village_count: Size) -> Problem {
  var problem = road_map(seed, village_count), rng = random.new(seed)
  for edit place in problem.places[1..] { place.priority = rng.between(1, 3) }
  var open = grids.of(problem.classes[0].links)
  problem.classes[0].name = "4x4"
  for from in 0..open.size {
    for to in 0..from {
      if open[from][to] is not none and rng.below(4) == 0 {
        (open[from][to], open[to][from]) = (none, none)
      }
    }
  }

  problem.classes[1] = Class { name: "road", links: grids.to_links(open) }
  count = max(village_count / 10, 3)
  problem.trucks = List.filled_by(count, number => Truck {
    name: "T{number}",
    driver: "D{number}",
    class: Int(number >= count / 3),
    capacity: 4000,
  })

  problem
}

// Each village has one road to it, which may be closed to three of the four classes. The trucks
// carry much the same, so about a third of these districts need a takeover, where few others do.
pub fn many_bridges(seed: u64, village_count: Size) -> Problem {
  var rng = random.new(seed)
  var places: List<Place> = [Place { name: "depot", need: 0, priority: 1, unloading: 0 }]
  var links =
    List.filled(4, List.filled(village_count + 1, List<u16?>.filled(village_count + 1, none)))
  for number in 1..=village_count {
    (need, priority) = (one_of(edit rng, [300, 1000, 1000, 2000]), rng.between(1, 4))
    places.push(Place { name: "V{number}", need, priority, unloading: 10 })
    (to, distance) = (if rng.below(4) == 0 { rng.below(number) } else { 0 }, rng.between(2, 12))
    for class, edit grid in links {
      minutes = u16(5 * (distance + rng.below(2)))
      if rng.below(5) >= class { (grid[number][to], grid[to][number]) = (minutes, minutes) }
    }
  }

  trucks = List.filled_by(2 + village_count / 2, number => Truck {
    name: "T{number}",
    driver: "D{number}",
    class: one_of(edit rng, [0, 1, 2, 2, 3, 3, 3, 3]),
    capacity: one_of(edit rng, [1000, 1000, 1200]),
  })

  classes = List.filled_by(links.size, class => {
    Class { name: "C{class}", links: grids.to_links(links[class]) }
  })

  Problem {
    places,
    classes,
    trucks,
    day: Day { start: 360, deadline: 60 * rng.between(9, 12), loading: 30 },
  }
}

// Adds as many villages again, which are the least urgent. Each has just a road from the depot,
// which is open to one class.
pub fn with_outposts(take problem: Problem, open_to: Size) -> Problem {
  count = problem.places.size
  for number in count..2 * count {
    problem.places.push(Place {
      name: "V{number}",
      need: 1,
      priority: Int.max_value(),
      unloading: 1,
    })
  }

  for number, edit class in problem.classes {
    var links = grids.of(class.links)
    links.grow_to(2 * count, [])
    for edit row in links { row.grow_to(2 * count, none) }
    if number == open_to {
      for outpost in count..2 * count { (links[0][outpost], links[outpost][0]) = (1, 1) }
    }

    class.links = grids.to_links(links)
  }

  problem
}

// The same roads and needs, with a longer day and enough trucks to serve nearly everyone.
pub fn well_served(take problem: Problem) -> Problem {
  problem.trucks = problem.trucks.repeat(2)
  problem.day.deadline = 1080
  problem
}

// The same roads, with carts that bring each village many loads. A stock that's nearly enough then
// takes many passes to even out, as in few other districts.
pub fn by_cart(take problem: Problem) -> Problem {
  for edit place in problem.places { place.need *= 100 }
  for edit truck in problem.trucks { truck.capacity = 100 + truck.capacity / 100 }
  problem.trucks = problem.trucks.repeat(10)
  problem.day = Day { start: 0, deadline: 1440, loading: 10 }
  problem.stock = planner.plan(problem, Travel(problem)).delivered().sum() * 95 / 100
  problem
}

// Makes about half of the links a little slower one way, and closes a few one way.
pub fn with_hills(take problem: Problem, seed: u64) -> Problem {
  var rng = random.new(seed +% 1)
  steepest = one_of(edit rng, [1, 5, 20])
  for edit class in problem.classes {
    var links = grids.of(class.links)
    for edit row in links {
      for edit link in row {
        minutes = link else continue
        if rng.below(4) == 0 { link = minutes + u16(rng.between(1, steepest)) }
        if rng.below(60) == 0 { link = none }
      }
    }

    class.links = grids.to_links(links)
  }

  problem
}

// A few rounds of a few stops for each truck, in a short day, on links that differ a little by
// direction. A minute more or less often decides whether another call or a takeover fits.
pub fn close_calls(seed: u64) -> Problem {
  var rng = random.new(seed)
  var places: List<Place> = [Place { name: "depot", need: 0, priority: 1, unloading: 0 }]
  for number in 1..=rng.between(4, 14) {
    (need, priority, unloading) = (rng.between(3, 6), rng.between(1, 4), rng.between(1, 6))
    places.push(Place { name: "V{number}", need, priority, unloading })
  }

  classes = List.filled_by(2, class => {
    var links = List.filled(places.size, List<u16?>.filled(places.size, none))
    for from in 0..places.size {
      if from > 0 and rng.below(5) == 0 { continue }
      for to in 0..places.size {
        if rng.below(2) == 0 { links[from][to] = u16(rng.between(1, 8)) }
      }
    }

    Class { name: "C{class}", links: grids.to_links(links) }
  })

  trucks = List.filled_by(rng.between(1, 3), number => Truck {
    name: "T{number}",
    driver: "D{number}",
    class: number % 2,
    capacity: one_of(edit rng, [8, 10, 14]),
  })

  day = Day { start: 0, deadline: rng.between(25, 80), loading: rng.below(6) }
  Problem { places, classes, trucks, day }
}

// Gives the depot a stock of a few kilograms, of part of what the trucks would load, or of just
// about all of that.
pub fn with_stock(take problem: Problem, seed: u64) -> Problem {
  var rng = random.new(~seed)
  loaded = planner.plan(problem, Travel(problem)).delivered().sum()
  kg = match rng.below(8) {
    0 => rng.below(2 * problem.places.size)
    1 => rng.between(max(loaded - 1, 0), loaded + 1)
    2 | 3 => rng.between(loaded * 4 / 5, loaded)
    else => rng.between(0, min(loaded, max_kg))
  }

  problem.stock = min(kg, max_kg)
  problem
}
