// Spells a plan out as the links to drive and the times to drive them.
import parallel
import ./plan { Round }
import ./problem { Problem, depot }
import ./schedule { Journey, Leg }
import ./travel { Travel }
import ./trips { Stop, priority_of }

// Returns each truck's journeys. A truck makes its most urgent rounds first, with no pauses.
pub fn sheets(problem: Problem, travel: Travel, rounds: [Round]) -> List<List<Journey>> {
  var numbers_of = List.filled(problem.trucks.size, List<Size>())
  for number, round in rounds { numbers_of[round.truck].push(number) }
  parallel.map(numbers_of, numbers => {
    var sheet = List<Journey>()
    for number in numbers.sorted_by(number => priority_of(problem, rounds[number].stops)) {
      loads_at = sheet.last()?.legs.last()?.arrives else problem.day.start
      sheet.push(journey(problem, travel, rounds[number], loads_at))
    }

    sheet
  })
}

// The drops keep the round's order, since that's the order by which needs and reasons were judged.
fn journey(problem: Problem, travel: Travel, round: Round, loads_at: Int) -> Journey {
  class = problem.trucks[round.truck].class
  var legs = List<Leg>(), at: Size = depot, now = loads_at + problem.day.loading
  for stop in round.stops + [Stop { place: depot, kg: 0 }] {
    for to in travel.way(problem, class, at, stop.place) {
      arrives = now + travel.minutes(class, at, to)
      kg = if to == stop.place { stop.kg } else { 0 }
      legs.push(Leg { from: at, to, departs: now, arrives, kg })
      (at, now) = (to, arrives + if kg > 0 { problem.places[to].unloading } else { 0 })
    }
  }

  Journey { loads_at, legs }
}
