// Why a need is unmet, once the planner has found nothing more to deliver.
import parallel
import ./calls
import ./demand { not_wanted }
import ./links { no_road }
import ./plan { Plan, Round }
import ./problem { Problem, Truck, depot }
import ./reach
import ./shares
import ./travel { Travel }

// The first that applies is the one that's given.
pub table Reason | words: Str {
  no_trucks      | "no trucks: the fleet is empty"
  no_road        | "no road: no truck has open links there and back"
  too_far        | "too far: even a trip of its own is longer than the day"
  stock          | "stock: the depot has no more for it"
  closed_links   | "closed links: a truck has time left, but no open road there and back"
  load           | "load: the rounds that have time to call are full"
  daylight       | "daylight: no truck that can get there has the time left"
}

// Returns a reason for each place that's still waiting, and none for the others.
pub fn explain(problem: Problem, travel: Travel, plan: Plan) -> List<Reason?> {
  claim result.size == problem.places.size
  claim every place, why in result {
    (why is none) == (plan.demand.waiting[place] == 0)
      and if why is some(given) { is_borne_out(problem, place, given) }
  }

  confirm_depot_times(problem, travel)

  // A village is struck from `unloading` once some round is found to have time to call there.
  var unloading = copy plan.demand.unloading
  for number in plan.numbers {
    Round { truck, stops } = plan.by_number[number]
    for stop in stops { unloading[stop.place] = not_wanted }
    class = problem.trucks[truck].class
    for place in calls.places_within(travel, class, stops, plan.time_left[truck], unloading) {
      unloading[place] = not_wanted
    }
  }

  var most_left = List<Int?>.filled(problem.classes.size, none)
  for number, truck in problem.trucks {
    most_left[truck.class] = max(most_left[truck.class] else 0, plan.time_left[number])
  }

  rationed = limited_by_stock(problem, travel, plan)
  List.filled_by(problem.places.size, place => {
    if plan.demand.waiting[place] == 0 { return none }
    reason(
      problem,
      travel,
      most_left,
      place,
      could_be_called_at: unloading[place] == not_wanted,
      is_rationed: rationed[place],
    )
  })
}

// For each place, whether no stock is left and it gets at least its share.
fn limited_by_stock(problem: Problem, travel: Travel, plan: Plan) -> List<Bool> {
  if problem.stock is some(stock) and plan.delivered().sum() == stock {
    (got, due) = (plan.delivered(), shares.of(problem, travel, stock))
    return List.filled_by(problem.places.size, place => got[place] >= due[place])
  }

  List.filled(problem.places.size, false)
}

// What a reason says of the fleet and its links. What it says of the sheets is only tested.
spec fn is_borne_out(problem: Problem, place: Int, reason: Reason) -> Bool {
  count = problem.places.size
  village = problem.places.get(place) else return false
  most_driving = problem.day.length() - problem.day.loading - village.unloading
  match reason {
    :no_trucks => problem.trucks.is_empty()
    :no_road => every truck in problem.trucks {
      problem.classes.get(truck.class) is some(class)
        and reach.is_cut_off(class.links, count, place)
    }
    :too_far => every truck in problem.trucks {
      problem.classes.get(truck.class) is some(class)
        and (reach.is_cut_off(class.links, count, place)
          or reach.takes_at_least(class.links, count, place, most_driving + 1))
    }
    :closed_links => any truck in problem.trucks {
      problem.classes.get(truck.class) is some(class)
        and reach.is_cut_off(class.links, count, place)
    }
    :stock => not problem.trucks.is_empty() and problem.stock is not none
    :load | :daylight => not problem.trucks.is_empty()
  }
}

spec fn are_confirmed(problem: Problem, travel: Travel, class: Size) -> Bool {
  own = problem.classes.get(class) else return false
  (open, count) = (own.links, problem.places.size)
  every place in 0..count {
    (there, back) = (travel.drive_from(class, depot, place), travel.drive_to(class, depot, place))
    reach.takes_at_least(open, count, place, there + back)
      and if there == no_road or back == no_road { reach.is_cut_off(open, count, place) }
  }
}

fn confirm_depot_times(problem: Problem, travel: Travel) {
  claim every class in 0..problem.classes.size { are_confirmed(problem, travel, class) }

  verdicts =
    parallel.filled_by(problem.classes.size, class => confirm_class(problem, travel, class))
  if verdicts.has(false) {
    panic("the search for quickest times has a bug, and missed a way")
  }
}

fn confirm_class(problem: Problem, travel: Travel, class: Size) -> Bool {
  claim if result { are_confirmed(problem, travel, class) }

  count = problem.places.size
  (outward, inward) = (travel.from(class, depot)[..count], travel.to(class, depot)[..count])
  reach.confirm(problem.classes[class].links, outward, inward)
}

spec fn has_each_class(most_left: [Int?], trucks: [Truck]) -> Bool {
  every truck in trucks {
    truck.class < most_left.size and most_left[truck.class] is not none
  }
}

// `most_left` has the most time that a truck of each class has left, if there is such a truck.
fn reason(
  problem: Problem,
  travel: Travel,
  most_left: [Int?],
  place: Size,
  could_be_called_at: Bool,
  is_rationed: Bool,
) -> Reason {
  proved require most_left.size == problem.classes.size, has_each_class(most_left, problem.trucks)
  proved require every class, left in most_left {
    if left is not none { problem.trucks.any(other => other.class == class) }
  }

  proved require every class in 0..problem.classes.size { are_confirmed(problem, travel, class) }
  proved require place < problem.places.size, if is_rationed { problem.stock is not none }
  claim is_borne_out(problem, place, result)

  if problem.trucks.is_empty() { return :no_trucks }

  var least_driving: Int? = none, most_spare: Int? = none
  for class, time_left in most_left {
    invariant every done in 0..class {
      (open, count) = (problem.classes[done].links, problem.places.size)
      if most_left[done] is not none {
        reach.is_cut_off(open, count, place)
          or (least_driving is some(least) and reach.takes_at_least(open, count, place, least))
      }
    }

    invariant if most_spare is not none { is_borne_out(problem, place, :closed_links) }

    left = time_left else continue
    if has_road(travel, class, place) {
      driving = travel.round_trip(class, place)
      least_driving = min(least_driving else driving, driving)
    } else {
      most_spare = max(most_spare else left, left)
    }
  }

  driving = least_driving else return :no_road
  quickest = problem.day.loading + driving + problem.places[place].unloading
  if quickest > problem.day.length() { return :too_far }
  if is_rationed { return :stock }
  if most_spare is some(spare) and spare >= quickest { return :closed_links }
  if could_be_called_at { :load } else { :daylight }
}

fn has_road(travel: Travel, class: Size, place: Size) -> Bool {
  travel.minutes(class, depot, place) != no_road and travel.to(class, depot)[place] != no_road
}
