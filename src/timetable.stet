// Spells a plan out as the links to drive and the times to drive them.
import ./plan { Round }
import ./problem { Problem, depot }
import ./schedule { Journey, Leg }
import ./travel { Travel }
import ./trips { Stop, priority_of }

// Returns each truck's journeys. A truck makes its most urgent rounds first, with no pauses.
pub fn sheets(problem: Problem, travel: Travel, rounds: [Round]) -> List<List<Journey>> {
  var sheets = List.filled(problem.trucks.size, List<Journey>())
  for round in rounds.sorted_by(round => priority_of(problem, round.stops)) {
    loads_at = sheets[round.truck].last()?.legs.last()?.arrives else problem.day.start
    sheets[round.truck].push(journey(problem, travel, round, loads_at))
  }

  sheets
}

fn journey(problem: Problem, travel: Travel, round: Round, loads_at: Int) -> Journey {
  class = problem.trucks[round.truck].class
  var legs = List<Leg>(), at: Size = depot, now = loads_at + problem.day.loading
  for stop in round.stops + [Stop { place: depot, kg: 0 }] {
    for to in travel.way(problem, class, at, stop.place) {
      arrives = now + travel.minutes(class, at, to)
      legs.push(Leg {
        from: at,
        to,
        departs: now,
        arrives,
        kg: if to == stop.place { stop.kg } else { 0 },
      })

      (at, now) = (to, arrives)
    }

    now += problem.places[stop.place].unloading
  }

  Journey { loads_at, legs }
}
