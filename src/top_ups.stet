// Fills the room that's left on a round with all or part of what other villages are waiting for.
import ./plan { Plan, Spot }
import ./problem { Priority, Problem, depot }
import ./travel { Travel }
import ./trips { Stop, load_of }

// For each place, the fewest minutes that a stop there would add to a round, and the
// earliest position that does so.
pub type Detours { pub readonly minutes: List<i32>, pub readonly position: List<i32> }

// Each round in turn takes the most urgent village that it has time for, and of those the one that
// adds the least time, until it's full. Returns false if nothing was added.
pub fn top_up(problem: Problem, travel: Travel, lowest: Priority, edit plan: Plan) -> Bool {
  var has_added = false, waiting = plan.waiting_places(problem, lowest)
  for number in copy plan.numbers {
    while topped_up(problem, travel, plan, number, waiting) is some((position, stop)) {
      plan.add_stop(problem, travel, Spot { round: number, position }, stop)
      waiting.retain(place => plan.waiting[place] > 0)
      has_added = true
    }
  }

  has_added
}

fn topped_up(
  problem: Problem,
  travel: Travel,
  plan: Plan,
  number: Size,
  waiting: [Size],
) -> (Size, Stop)? {
  round = plan.by_number[number]
  truck = problem.trucks[round.truck]
  room = truck.capacity - load_of(round.stops)
  if room == 0 or waiting.is_empty() { return none }

  detours = Detours(problem, travel, truck.class, round.stops)
  place = try waiting
    .filter(place => detours.minutes[place] <= plan.time_left[round.truck])
    .min_by(place => (problem.places[place].priority, detours.minutes[place]))
  position: Size = detours.position[place]
  (position, Stop { place, kg: min(room, plan.waiting[place]) })
}

pub fn Detours.new(problem: Problem, travel: Travel, class: Size, stops: [Stop]) -> Detours {
  var minutes = List.filled(travel.stride, i32.max_value())
  var position = List.filled(travel.stride, i32(0))
  var before: Size = depot
  for at in 0..=stops.size {
    after = stops.get(at)?.place else depot
    direct = i32(travel.minutes(class, before, after))
    try_gap(
      travel.from(class, before),
      travel.to(class, after),
      direct,
      i32(at),
      edit minutes,
      edit position,
    )
    before = after
  }

  for number, place in problem.places { minutes[number] += i32(place.unloading) }

  // More for a village that's on the round already is unloaded with the rest.
  for at, stop in stops {
    (minutes[stop.place], position[stop.place]) = (0, i32(at + 1))
  }

  Detours { minutes, position }
}

// Travel's times are at most a little over a day, so nothing here wraps.
simd fn try_gap(
  arrive: [i16],
  leave: [i16],
  direct: i32,
  at: i32,
  edit minutes: [i32],
  edit position: [i32],
) {
  require arrive.size == minutes.size, leave.size == minutes.size, position.size == minutes.size

  for k in 0..minutes.size {
    added = i32(arrive[k]) +% i32(leave[k]) -% direct
    position[k] = if added < minutes[k] { at } else { position[k] }
    minutes[k] = min(minutes[k], added)
  }
}
