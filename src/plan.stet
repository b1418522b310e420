// The rounds that are planned so far, and the time and needs that they leave.
import ./problem { Kg, Priority, Problem }
import ./travel { Travel }
import ./trips { Stop, in_passing_order, minutes_of }

// A trip that has been given to a truck.
pub data Round { truck: Size, stops: List<Stop> }

pub type Plan {
  pub readonly rounds: List<Round>,
  pub readonly waiting: List<Kg>,      // for each place
  pub readonly time_left: List<Int>,   // for each truck
  pub readonly version: Int,           // counts the changes
  pub readonly changed_in: List<Int>,  // for each truck, the last version that changed its rounds
}

pub fn Plan.new(problem: Problem) -> Plan {
  Plan {
    rounds: [],
    waiting: problem.places.map(place => place.need),
    time_left: List.filled(problem.trucks.size, problem.day.length()),
    version: 0,
    changed_in: List.filled(problem.trucks.size, 0),
  }
}

pub fn Plan.add_round(edit self, problem: Problem, travel: Travel, take round: Round) {
  @rounds.push(Round { truck: round.truck, stops: [] })
  @change(problem, travel, [Change { round: @rounds.size - 1, stops: take round.stops }])
}

pub fn Plan.replace_rounds(
  edit self,
  problem: Problem,
  travel: Travel,
  truck: Size,
  trips: [List<Stop>],
) {
  var dropped = List<Change>()
  for number, round in @rounds {
    if round.truck == truck { dropped.push(Change { round: number, stops: [] }) }
  }

  @change(problem, travel, dropped)
  for stops in trips { @add_round(problem, travel, Round { truck, stops }) }
}

pub fn Plan.put_in_passing_order(edit self, problem: Problem, travel: Travel) {
  changes = List.filled_by(@rounds.size, number => {
    round = @rounds[number]
    class = problem.trucks[round.truck].class
    Change { round: number, stops: in_passing_order(problem, travel, class, round.stops) }
  })

  @change(problem, travel, changes)
}

pub data Change { round: Size, stops: List<Stop> }

// Gives rounds new stops. A second stop at one place is folded into the first, which never takes
// longer, and a round that's left with no stops is dropped.
pub fn Plan.change(edit self, problem: Problem, travel: Travel, changes: [Change]) {
  @version += 1
  for change in changes {
    edit round = @rounds[change.round]
    @changed_in[round.truck] = @version
    @time_left[round.truck] += round.minutes(problem, travel)
    for stop in round.stops { @waiting[stop.place] += stop.kg }
    round.stops.clear()
  }

  for change in changes {
    edit round = @rounds[change.round]
    for stop in change.stops {
      @waiting[stop.place] -= stop.kg
      match round.stops.find_where(earlier => earlier.place == stop.place) {
        some(at) => round.stops[at].kg += stop.kg
        none => round.stops.push(stop)
      }
    }

    @time_left[round.truck] -= round.minutes(problem, travel)
  }

  if changes.any(change => change.stops.is_empty()) {
    @rounds.retain(round => not round.stops.is_empty())
  }
}

fn Round.minutes(self, problem: Problem, travel: Travel) -> Int {
  if @stops.is_empty() {
    0
  } else {
    minutes_of(problem, travel, problem.trucks[@truck].class, @stops)
  }
}

// The places that still need something, leaving out those that are less urgent than `lowest`.
pub fn Plan.waiting_places(self, problem: Problem, lowest: Priority) -> List<Size> {
  var places = List<Size>()
  for place, kg in @waiting {
    if kg > 0 and problem.places[place].priority <= lowest { places.push(place) }
  }

  places
}
