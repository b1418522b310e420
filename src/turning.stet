// Drives a round the other way, where that reaches its most urgent stops sooner.
import ./demand { Demand }
import ./plan { Plan, Round }
import ./problem { Problem, depot }
import ./travel { Travel }
import ./trips { Stop, minutes_of, minutes_until, priority_of }
import ./turn_limits

// The plan as `--urgent-first` prints it.
pub fn urgent_first(problem: Problem, travel: Travel, plan: Plan) -> Plan {
  Plan.of(problem, travel, Demand(problem), turn(problem, travel, plan.rounds()))
}

fn turn(problem: Problem, travel: Travel, rounds: [Round]) -> List<Round> {
  // Each truck makes the same drops on the same rounds.
  claim result.size == rounds.size
  claim every number, round in rounds {
    result[number].truck == round.truck
      and (result[number].stops == round.stops or result[number].stops == round.stops.reversed())
  }

  // A round only changes if that shortens the wait at its most urgent stops.
  claim every number, round in rounds {
    result[number].stops == round.stops or is_sooner(problem, travel, round, result[number].stops)
  }

  is_wanted = rounds.map(round => is_better_turned(problem, travel, round))
  refused = turn_limits.refused(problem, travel, rounds, is_wanted)
  List.filled_by(rounds.size, number => {
    Round { truck, stops } = rounds[number]
    is_turned = is_wanted[number] and not refused.has(number)
    Round { truck, stops: if is_turned { stops.reversed() } else { stops } }
  })
}

// Either way it has the same urgent stops, so their totals compare as their averages do.
fn is_better_turned(problem: Problem, travel: Travel, round: Round) -> Bool {
  (class, priority) = (problem.trucks[round.truck].class, priority_of(problem, round.stops))
  if round.stops.all(stop => problem.places[stop.place].priority == priority) { return false }

  // The times are only exact for a round that fits in a day.
  turned = round.stops.reversed()
  minutes_of(problem, travel, class, turned) <= problem.day.length()
    and total_wait(problem, travel, class, turned, priority)
      < total_wait(problem, travel, class, round.stops, priority)
}

// The minutes from leaving the depot until arriving, added up over the stops of this priority.
fn total_wait(problem: Problem, travel: Travel, class: Size, stops: [Stop], priority: Int) -> Int {
  claim result == exact_wait(problem, travel, class, stops, priority)

  var total = 0, now = 0, at: Size = depot
  for stop in stops {
    now += travel.minutes(class, at, stop.place)
    if problem.places[stop.place].priority == priority { total += now }
    now += problem.places[stop.place].unloading
    at = stop.place
  }

  total
}

spec fn is_sooner(problem: Problem, travel: Travel, round: Round, instead: [Stop]) -> Bool {
  class = problem.trucks.get(round.truck)?.class else return false
  every stop in round.stops {
    priority = priority_at(problem, stop)
    if round.stops.all(other => priority <= priority_at(problem, other)) {
      exact_wait(problem, travel, class, instead, priority)
        < exact_wait(problem, travel, class, round.stops, priority)
    }
  }
}

spec fn exact_wait(
  problem: Problem,
  travel: Travel,
  class: Int,
  stops: [Stop],
  priority: Int,
) -> Int {
  last = stops.last() else return 0
  earlier = stops[..stops.size - 1]
  arrival = minutes_until(problem, travel, class, earlier)
    + travel.drive_from(class, earlier.last()?.place else depot, last.place)
  exact_wait(problem, travel, class, earlier, priority)
    + if priority_at(problem, last) == priority { arrival } else { 0 }
}

spec fn priority_at(problem: Problem, stop: Stop) -> Int {
  problem.places.get(stop.place)?.priority else 0
}
