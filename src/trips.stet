// A trip leaves the depot loaded, makes its stops and comes back.
import ./problem { Kg, Problem, depot }
import ./travel { Travel }

pub data Stop { place: Size, kg: Kg }

pub fn load_of(stops: [Stop]) -> Int { stops.sum(stop => stop.kg) }

pub spec fn exact_minutes(problem: Problem, travel: Travel, class: Int, stops: [Stop]) -> Int {
  problem.day.loading
    + minutes_until(problem, travel, class, stops)
    + travel.drive_from(class, stops.last()?.place else depot, depot)
}

// From leaving the depot until leaving the last of these stops.
pub spec fn minutes_until(problem: Problem, travel: Travel, class: Int, stops: [Stop]) -> Int {
  last = stops.last() else return 0
  earlier = stops[..stops.size - 1]
  minutes_until(problem, travel, class, earlier)
    + travel.drive_from(class, earlier.last()?.place else depot, last.place)
    + (problem.places.get(last.place)?.unloading else 0)
}

// Loading, driving and unloading. It's more than a day if the class can't drive some part.
pub fn minutes_of(problem: Problem, travel: Travel, class: Size, stops: [Stop]) -> Int {
  claim result == exact_minutes(problem, travel, class, stops)

  var minutes: Int = problem.day.loading, at: Size = depot
  for stop in stops {
    minutes += travel.minutes(class, at, stop.place) + problem.places[stop.place].unloading
    at = stop.place
  }

  minutes + travel.minutes(class, at, depot)
}

// A trip is as urgent as its most urgent stop.
pub fn priority_of(problem: Problem, stops: [Stop]) -> Int {
  stops.map(stop => problem.places[stop.place].priority).min() else panic("a trip has a stop")
}

// The order in which the stops are printed. A trip may pass one of its stops on the way to another.
// It unloads there the first time, which takes no longer in all, and doesn't leave a village
// watching its supplies go by.
pub fn in_passing_order(
  problem: Problem,
  travel: Travel,
  class: Size,
  take stops: List<Stop>,
) -> List<Stop> {
  var ordered = List<Stop>(), at: Size = depot
  while stops.first()?.place is some(target) {
    // Finding the way is slow, and seldom needed.
    var next: Size = 0
    if stops[1..].any(later => travel.is_between(class, at, later.place, target)) {
      way = travel.way(problem, class, at, target)
      next = way.filter_map(place => stops.find_where(stop => stop.place == place))[0]
    }

    at = stops[next].place
    ordered.push(stops.remove(next))
  }

  ordered
}
