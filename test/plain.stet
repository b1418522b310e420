// The plain version of the planner, which the tests compare the real one with. It's slow and
// obvious on purpose, and calls none of the real one's code.
import /src/problem { Class, Problem }
import /src/trips { Stop }

// The quickest times from one place to each other, or none where there's no way.
pub fn quickest_from(class: Class, start: Size) -> List<Int?> {
  var times = List<Int?>.filled(class.links.size, none), has_changed = true
  times[start] = 0
  while has_changed {
    has_changed = false
    for from, row in class.links {
      so_far = times[from] else continue
      for to, link in row {
        minutes = link else continue
        if times[to] is some(known) and known <= so_far + minutes { continue }
        times[to] = so_far + minutes
        has_changed = true
      }
    }
  }

  times
}

pub type Planner { problem: Problem, times: List<List<List<Int?>>> }

pub fn Planner.new(problem: Problem) -> Planner {
  times = problem.classes.map(class => {
    List.filled_by(problem.places.size, from => quickest_from(class, from))
  })

  Planner { problem, times }
}

// Stands for the time that it takes to drive where there's no road.
const endless = 1_000_000

pub fn Planner.minutes(self, class: Size, stops: [Stop]) -> Int {
  if stops.is_empty() { return 0 }
  var minutes: Int = @problem.day.loading, at: Size = 0
  for stop in stops {
    minutes += @times[class][at][stop.place] else endless
    minutes += @problem.places[stop.place].unloading
    at = stop.place
  }

  minutes + (@times[class][at][0] else endless)
}

fn weight(stops: [Stop]) -> Int { stops.sum(stop => stop.kg) }

fn both_ways(trip: List<Stop>) -> List<List<Stop>> {
  if trip.size == 1 { [trip] } else { [trip, trip.reversed()] }
}

data Join { first: Size, second: Size, stops: List<Stop>, rank: (Int, Int, Int) }

// Tries every pair of trips, each in both directions, before each join.
pub fn Planner.join(
  self,
  class: Size,
  capacity: Int,
  time_limit: Int,
  loads: [Stop],
) -> List<List<Stop>> {
  var trips = List<List<Stop>>()
  for stop in loads { trips.push([stop]) }
  loop {
    var best: Join? = none
    directions = trips.map(trip => both_ways(trip))
    for first, one in trips {
      for second, other in trips {
        if first == second or weight(one) + weight(other) > capacity { continue }
        apart = @minutes(class, one) + @minutes(class, other)
        for head in directions[first] {
          for tail in directions[second] {
            stops = head + tail
            together = @minutes(class, stops)
            if together > time_limit or together >= apart { continue }
            rank: (Int, Int, Int) = (together - apart, head[head.size - 1].place, tail[0].place)
            if best is some(known) and known.rank < rank { continue }
            best = Join { first, second, stops, rank }
          }
        }
      }
    }

    chosen = best else return trips.sorted_by(trip => trip[trip.size - 1].place)
    trips[chosen.first] = chosen.stops
    _ = trips.remove(chosen.second)
  }
}
