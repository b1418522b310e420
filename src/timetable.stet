// Spells a plan out as the links to drive and the times to drive them.
import ./plan { Round }
import ./problem { Problem, depot }
import ./schedule { Journey, Leg }
import ./travel { Travel }
import ./trips { priority_of }

// Returns each truck's journeys. A truck makes its most urgent rounds first, with no pauses.
pub fn sheets(problem: Problem, travel: Travel, rounds: [Round]) -> List<List<Journey>> {
  var sheets = List.filled(problem.trucks.size, List<Journey>())
  for round in rounds.sorted_by(round => priority_of(problem, round.stops)) {
    loads_at = sheets[round.truck].last()?.legs.last()?.arrives else problem.day.start
    sheets[round.truck].push(journey(problem, travel, round, loads_at))
  }

  sheets
}

// A round may pass one of its stops on the way to another. It unloads there the first time, which
// takes no longer in all, and doesn't leave a village watching its supplies go by.
fn journey(problem: Problem, travel: Travel, round: Round, loads_at: Int) -> Journey {
  class = problem.trucks[round.truck].class
  var on_board = Map.of(round.stops, stop => (stop.place, stop.kg))
  var legs = List<Leg>(), at: Size = depot, now = loads_at + problem.day.loading
  for target in round.stops.map(stop => stop.place) + [depot] {
    for to in travel.way(problem, class, at, target) {
      arrives = now + travel.minutes(class, at, to)
      kg = on_board.swap_remove(to) else 0
      legs.push(Leg { from: at, to, departs: now, arrives, kg })
      (at, now) = (to, arrives + if kg > 0 { problem.places[to].unloading } else { 0 })
    }
  }

  Journey { loads_at, legs }
}
