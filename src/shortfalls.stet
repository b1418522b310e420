// Has the last word on who is left short. The searches keep a round's stops in whichever order they
// found, but this goes by each truck's sheet as it will be printed.
import ./demand { Demand }
import ./fleet
import ./plan { Plan }
import ./problem { Problem, Truck }
import ./sheets { Sheet, could_bring_more, printed_sheet, struck }
import ./travel { Travel }
import ./trips { Stop }

// Gives each truck in turn more calls, until it could bring no more to any village that's wanted,
// even by striking its less urgent drops. Returns false if there were none. That comes in the end,
// since each call delivers more at some priority and no less at those above it.
pub fn make_up(problem: Problem, travel: Travel, order: [Size], edit plan: Plan) -> Bool {
  proved require fleet.has_every_truck(problem, order)
  claim if not result { are_made_up(problem, travel, plan) }

  var has_added = false
  for nth, truck in order {
    invariant has_added or every done in order[..nth] { is_made_up(problem, travel, plan, done) }

    if make_up_truck(problem, travel, truck, edit plan) { has_added = true }
  }

  has_added
}

pub fn make_up_truck(problem: Problem, travel: Travel, truck: Size, edit plan: Plan) -> Bool {
  claim if not result {
    identical(plan, old plan) and is_made_up(problem, travel, plan, truck)
  }

  var has_added = false
  while better_sheet(problem, travel, plan, truck) is some(sheet) {
    fill_sheet(problem, travel, truck, sheet, edit plan)
    has_added = true
  }

  has_added
}

// Gives the truck this sheet, and every further call that fits it. The stops aren't put in their
// printed order after each, since that may take a search of the whole map for every stop.
fn fill_sheet(problem: Problem, travel: Travel, truck: Size, take sheet: Sheet, edit plan: Plan) {
  loop {
    plan.replace_rounds(problem, travel, truck, sheet)
    sheet =
      with_one_more_call(problem, travel, plan.demand, problem.trucks[truck], sheet) else return
  }
}

// No truck could bring more to a village that's wanted, even by striking less urgent drops.
pub spec fn are_made_up(problem: Problem, travel: Travel, plan: Plan) -> Bool {
  every truck in 0..problem.trucks.size { is_made_up(problem, travel, plan, truck) }
}

spec fn is_made_up(problem: Problem, travel: Travel, plan: Plan, number: Size) -> Bool {
  plan.demand.wants_nobody()
    or (problem.trucks.get(number) is some(truck)
      and can_do_no_more(
        problem,
        travel,
        plan.demand,
        truck,
        printed_sheet(problem, travel, plan, number),
      ))
}

spec fn can_do_no_more(
  problem: Problem,
  travel: Travel,
  demand: Demand,
  truck: Truck,
  sheet: [List<Stop>],
) -> Bool {
  every place, rank in demand.ranks {
    not could_bring_more(problem, travel, demand, truck, struck(sheet, demand.ranks, rank), place)
  }
}

fn better_sheet(problem: Problem, travel: Travel, plan: Plan, number: Size) -> Sheet? {
  claim if result is none { is_made_up(problem, travel, plan, number) }

  if not plan.demand.is_anyone_wanted() { return none }
  sheet = printed_sheet(problem, travel, plan, number)
  with_one_more_call(problem, travel, plan.demand, problem.trucks[number], sheet)
}

// The truck's sheet with one more call, at the most urgent village that it can serve, and with no
// drop that's less urgent than that. Later calls fill whatever room and time this leaves.
pub fn with_one_more_call(
  problem: Problem,
  travel: Travel,
  demand: Demand,
  truck: Truck,
  sheet: Sheet,
) -> Sheet? {
  claim if result is none { can_do_no_more(problem, travel, demand, truck, sheet) }

  var rank = try demand.first_wanted_rank(from: 0)

  // Ranks that would strike the same drops are tried together.
  loop {
    invariant every place, own in demand.ranks {
      if own < rank {
        not could_bring_more(
          problem,
          travel,
          demand,
          truck,
          struck(sheet, demand.ranks, own),
          place,
        )
      }
    }

    (kept, first_struck) = sheets.strike(copy sheet, demand, rank)
    if sheets.best_call(problem, travel, demand, truck, kept) is some(call)
        and call.rank < first_struck {
      return sheets.with_call(kept, call)
    }

    rank = try demand.first_wanted_rank(from: first_struck)
  }
}
