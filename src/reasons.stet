// Why a need is unmet, once the planner has found nothing more to deliver.
import ./links { no_road }
import ./plan { Plan }
import ./problem { Problem, depot }
import ./top_ups { Detours }
import ./travel { Travel }
import ./trips { Stop, minutes_of }

// The first that applies is the one that's given.
pub table Reason | words: Str {
  no_trucks      | "no trucks: the fleet is empty"
  no_road        | "no road: no truck has open links there and back"
  too_far        | "too far: even a trip of its own is longer than the day"
  closed_links   | "closed links: a truck has time left, but no open road there and back"
  load           | "load: the rounds that have time to call are full"
  daylight       | "daylight: no truck that can get there has the time left"
}

// Returns a reason for each place that's still waiting, and none for the others.
pub fn explain(problem: Problem, travel: Travel, plan: Plan) -> List<Reason?> {
  var could_be_called_at = List.filled(problem.places.size, false)
  for round in plan.rounds() {
    detours = Detours(problem, travel, problem.trucks[round.truck].class, round.stops)
    for place, edit could in could_be_called_at {
      if detours.minutes[place] <= plan.time_left[round.truck] { could = true }
    }
  }

  List.filled_by(problem.places.size, place => {
    if plan.waiting[place] == 0 { return none }
    reason(problem, travel, plan, place, could_be_called_at[place])
  })
}

fn reason(
  problem: Problem,
  travel: Travel,
  plan: Plan,
  place: Size,
  could_be_called_at: Bool,
) -> Reason {
  if problem.trucks.is_empty() { return :no_trucks }

  var trip_minutes = List<Int>(), spare_minutes = List<Int>()
  for number, truck in problem.trucks {
    if has_road(travel, truck.class, place) {
      trip_minutes.push(minutes_of(problem, travel, truck.class, [Stop { place, kg: 0 }]))
    } else {
      spare_minutes.push(plan.time_left[number])
    }
  }

  quickest = trip_minutes.min() else return :no_road
  if quickest > problem.day.length() { return :too_far }
  if spare_minutes.any(spare => spare >= quickest) { return :closed_links }
  if could_be_called_at { :load } else { :daylight }
}

fn has_road(travel: Travel, class: Size, place: Size) -> Bool {
  travel.minutes(class, depot, place) != no_road and travel.minutes(class, place, depot) != no_road
}
