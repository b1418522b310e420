// Chooses the plan for a day on which the depot may run out. This is rule 12 of NOTES.md.
import parallel
import ./claims
import ./demand { Demand }
import ./evening_out
import ./hubs { Hubs }
import ./plan { Plan }
import ./planner
import ./problem { Kg, Problem, max_kg }
import ./shares
import ./travel { Travel }

// Whatever the stock, the plan's demand goes by each village's whole need.
pub fn plan(problem: Problem, travel: Travel) -> Plan {
  stock = problem.stock else return planner.plan(problem, travel)
  (hubs, needs) = (Hubs(problem, travel), Demand(problem))
  unlimited = planner.plan_for(problem, travel, hubs, needs)
  if stock > unlimited.delivered().sum() { return unlimited }

  due = shares.of(problem, travel, stock)
  for_shares = planner.plan_for(problem, travel, hubs, Demand.of(problem, due))
  if for_shares.delivered() == due { return Plan.of(problem, travel, needs, for_shares.rounds()) }

  // The rounds for the shares usually end nearer to them. But only the others are sure to serve the
  // more urgent as well as they would be without a limit.
  var plans = parallel.map([for_shares.rounds(), unlimited.rounds()], rounds => {
    Plan.of(problem, travel, needs, evening_out.settle(problem, travel, hubs, stock, rounds))
  })

  most_unmet = unmet_if_cut(unlimited, needs, stock)
  plans.retain(plan => plan.demand.unmet() <= most_unmet)
  best = plans.find_min_by(plan => Shortcomings(problem, due, plan))
    else panic("settling never serves the more urgent worse")
  plans.swap_remove(best)
}

// What's unmet at each rank, if the plan is cut down to the stock from the least urgent up.
fn unmet_if_cut(plan: Plan, needs: Demand, stock: Kg) -> List<Int> {
  var unmet = needs.unmet(), left = Int(stock)
  for rank, kg in plan.demand.unmet() {
    kept = min(unmet[rank] - kg, left)
    unmet[rank] -= kept
    left -= kept
  }

  unmet
}

// Plans are compared by these fields in order, and the least is kept.
data Shortcomings {
  kg_below_shares: Int,
  unmet: List<Int>,              // at each priority, most urgent first
  weakest_claims_fraction: Int,  // of its need, in billionths
  minutes_worked: Int,
}

Shortcomings is Ordered

fn Shortcomings.new(problem: Problem, due: [Kg], plan: Plan) -> Shortcomings {
  got = plan.delivered()
  weakest = claims.weakest_of_all(problem, got)
  Shortcomings {
    kg_below_shares: List.filled_by(due.size, place => max(due[place] - got[place], 0)).sum(),
    unmet: plan.demand.unmet(),
    weakest_claims_fraction: weakest.map(last => last.kg * max_kg / last.need) else 0,
    minutes_worked: plan.minutes_worked(problem),
  }
}
