// A trip leaves the depot loaded, makes its stops and comes back.
import ./problem { Kg, Problem, depot }
import ./travel { Travel }

pub data Stop { place: Size, kg: Kg }

pub fn load_of(stops: [Stop]) -> Int { stops.sum(stop => stop.kg) }

// Loading, driving and unloading. It's more than a day if the class can't drive some part.
pub fn minutes_of(problem: Problem, travel: Travel, class: Size, stops: [Stop]) -> Int {
  var minutes: Int = problem.day.loading, at: Size = depot
  for stop in stops {
    minutes += travel.minutes(class, at, stop.place) + problem.places[stop.place].unloading
    at = stop.place
  }

  minutes + travel.minutes(class, at, depot)
}

// A trip is as urgent as its most urgent stop.
pub fn priority_of(problem: Problem, stops: [Stop]) -> Int {
  stops.map(stop => problem.places[stop.place].priority).min() else panic("a trip has a stop")
}
