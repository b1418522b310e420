// Fills the room that's left on a round with all or part of what other villages are waiting for.
import ./calls
import ./plan { Plan, Round, Spot }
import ./problem { Problem }
import ./travel { Travel }
import ./trips { Stop, load_of }

// Each round in turn takes the most urgent village that it has time for, and of those the one that
// adds the least time, until it's full. Returns false if nothing was added.
pub fn top_up(problem: Problem, travel: Travel, edit plan: Plan) -> Bool {
  before = plan.version
  if not plan.demand.is_anyone_wanted() { return false }
  for number in copy plan.numbers {
    while topping_up(problem, travel, plan, number) is some((spot, stop)) {
      plan.add_stop(problem, travel, spot, stop)
    }
  }

  plan.version > before
}

fn topping_up(problem: Problem, travel: Travel, plan: Plan, number: Size) -> (Spot, Stop)? {
  Round { truck, stops } = plan.by_number[number]
  room = problem.trucks[truck].capacity - load_of(stops)
  if room == 0 { return none }
  call =
    try calls.best(travel, problem.trucks[truck].class, stops, plan.time_left[truck], plan.demand)
  stop = Stop { place: call.place, kg: min(room, plan.demand.waiting[call.place]) }
  (Spot { round: number, position: call.position }, stop)
}
