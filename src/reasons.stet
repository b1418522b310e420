// Why a need is unmet, once the planner has found nothing more to deliver.
import ./calls
import ./demand { not_wanted }
import ./links { no_road }
import ./plan { Plan, Round }
import ./problem { Problem, depot }
import ./travel { Travel }

// The first that applies is the one that's given.
pub table Reason | words: Str {
  no_trucks      | "no trucks: the fleet is empty"
  no_road        | "no road: no truck has open links there and back"
  too_far        | "too far: even a trip of its own is longer than the day"
  closed_links   | "closed links: a truck has time left, but no open road there and back"
  load           | "load: the rounds that have time to call are full"
  daylight       | "daylight: no truck that can get there has the time left"
}

// Returns a reason for each place that's still waiting, and none for the others.
pub fn explain(problem: Problem, travel: Travel, plan: Plan) -> List<Reason?> {
  // A village is struck from `unloading` once some round is found to have time to call there.
  var unloading = copy plan.demand.unloading
  for number in plan.numbers {
    Round { truck, stops } = plan.by_number[number]
    for stop in stops { unloading[stop.place] = not_wanted }
    class = problem.trucks[truck].class
    for place in calls.places_within(travel, class, stops, plan.time_left[truck], unloading) {
      unloading[place] = not_wanted
    }
  }

  var most_left = List<Int?>.filled(problem.classes.size, none)
  for number, truck in problem.trucks {
    most_left[truck.class] = max(most_left[truck.class] else 0, plan.time_left[number])
  }

  List.filled_by(problem.places.size, place => {
    if plan.demand.waiting[place] == 0 { return none }
    reason(problem, travel, most_left, place, could_be_called_at: unloading[place] == not_wanted)
  })
}

// `most_left` has the most time that a truck of each class has left, if there is such a truck.
fn reason(
  problem: Problem,
  travel: Travel,
  most_left: [Int?],
  place: Size,
  could_be_called_at: Bool,
) -> Reason {
  if problem.trucks.is_empty() { return :no_trucks }

  var least_driving: Int? = none, most_spare = 0
  for class, time_left in most_left {
    left = time_left else continue
    if has_road(travel, class, place) {
      driving = travel.round_trip(class, place)
      least_driving = min(least_driving else driving, driving)
    } else {
      most_spare = max(most_spare, left)
    }
  }

  driving = least_driving else return :no_road
  quickest = problem.day.loading + driving + problem.places[place].unloading
  if quickest > problem.day.length() { return :too_far }
  if most_spare >= quickest { return :closed_links }
  if could_be_called_at { :load } else { :daylight }
}

fn has_road(travel: Travel, class: Size, place: Size) -> Bool {
  travel.minutes(class, depot, place) != no_road and travel.to(class, depot)[place] != no_road
}
