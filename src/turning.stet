// Drives a round the other way, where that reaches its most urgent stops sooner.
import ./demand { Demand }
import ./plan { Plan, Round }
import ./problem { Problem, depot }
import ./travel { Travel }
import ./trips { Stop, minutes_of, priority_of }
import ./turn_limits

// The plan as `--urgent-first` prints it.
pub fn urgent_first(problem: Problem, travel: Travel, plan: Plan) -> Plan {
  Plan.of(problem, travel, Demand(problem), turn(problem, travel, plan.rounds()))
}

fn turn(problem: Problem, travel: Travel, rounds: [Round]) -> List<Round> {
  is_wanted = rounds.map(round => is_better_turned(problem, travel, round))
  refused = turn_limits.refused(problem, travel, rounds, is_wanted)
  List.filled_by(rounds.size, number => {
    Round { truck, stops } = rounds[number]
    is_turned = is_wanted[number] and not refused.has(number)
    Round { truck, stops: if is_turned { stops.reversed() } else { stops } }
  })
}

// Either way it has the same urgent stops, so their totals compare as their averages do.
fn is_better_turned(problem: Problem, travel: Travel, round: Round) -> Bool {
  (class, priority) = (problem.trucks[round.truck].class, priority_of(problem, round.stops))
  if round.stops.all(stop => problem.places[stop.place].priority == priority) { return false }

  // The times are only exact for a round that fits in a day.
  turned = round.stops.reversed()
  minutes_of(problem, travel, class, turned) <= problem.day.length()
    and total_wait(problem, travel, class, turned, priority)
      < total_wait(problem, travel, class, round.stops, priority)
}

// The minutes from leaving the depot until arriving, added up over the stops of this priority.
fn total_wait(problem: Problem, travel: Travel, class: Size, stops: [Stop], priority: Int) -> Int {
  var total = 0, now = 0, at: Size = depot
  for stop in stops {
    now += travel.minutes(class, at, stop.place)
    if problem.places[stop.place].priority == priority { total += now }
    now += problem.places[stop.place].unloading
    at = stop.place
  }

  total
}
