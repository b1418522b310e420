// The rounds that are planned so far, and the time and needs that they leave.
import ./problem { Kg, Priority, Problem }
import ./travel { Travel }
import ./trips { Stop, minutes_of }

// A trip that has been given to a truck.
pub data Round { truck: Size, stops: List<Stop> }

pub type Plan {
  pub readonly rounds: List<Round>,
  pub readonly waiting: List<Kg>,     // for each place
  pub readonly time_left: List<Int>,  // for each truck
}

pub fn Plan.new(problem: Problem) -> Plan {
  Plan {
    rounds: [],
    waiting: problem.places.map(place => place.need),
    time_left: List.filled(problem.trucks.size, problem.day.length()),
  }
}

pub fn Plan.add_round(edit self, problem: Problem, travel: Travel, take round: Round) {
  @time_left[round.truck] -= minutes_of(
    problem,
    travel,
    problem.trucks[round.truck].class,
    round.stops,
  )
  for stop in round.stops { @waiting[stop.place] -= stop.kg }
  @rounds.push(round)
}

// The places that still need something, leaving out those that are less urgent than `lowest`.
pub fn Plan.waiting_places(self, problem: Problem, lowest: Priority) -> List<Size> {
  var places = List<Size>()
  for place, kg in @waiting {
    if kg > 0 and problem.places[place].priority <= lowest { places.push(place) }
  }

  places
}
