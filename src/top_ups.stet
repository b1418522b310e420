// Fills the room that's left on a round with all or part of what other villages are waiting for.
import ./calls { Call, Opening }
import ./plan { Plan, Round }
import ./problem { Problem, Truck }
import ./travel { Travel }
import ./trips { load_of }

// Each round in turn takes the most urgent village that it has time for, and of those the one that
// adds the least time, until it's full. Returns false if nothing was added.
pub fn top_up(problem: Problem, travel: Travel, edit plan: Plan) -> Bool {
  before = plan.version
  if not plan.demand.is_anyone_wanted() { return false }
  for number in copy plan.numbers {
    while topping_up(problem, travel, plan, number) is some(call) {
      plan.add_stop(problem, travel, call.spot, call.stop)
    }
  }

  plan.version > before
}

fn topping_up(problem: Problem, travel: Travel, plan: Plan, number: Size) -> Call? {
  Round { truck, stops } = plan.by_number[number]
  Truck { class, capacity, .. } = problem.trucks[truck]
  room = capacity - load_of(stops)
  if room == 0 { return none }
  opening = Opening { round: number, class, stops, room, spare: plan.time_left[truck] }
  calls.best(travel, opening, plan.demand)
}
