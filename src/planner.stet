// Chooses the rounds. It plans the day in a few ways, and keeps the plan that leaves least unmet.
import parallel
import ./demand { Demand }
import ./handouts { Handout }
import ./hubs { Hubs }
import ./plan { Plan }
import ./problem { Problem }
import ./search { Search }
import ./travel { Travel }

// `in_stages` plans each priority before it looks at the next. With `all_at_once` they share trips
// from the start, which is quicker if there are trucks enough for everyone.
type Approach = in_stages(Handout) | all_at_once

// Of equally good plans, the earlier approach's is kept.
const approaches: List<Approach> = [
  :in_stages(:most_per_minute),
  :in_stages(:long_trips),
  :in_stages(:small_trucks),
  :all_at_once,
  :in_stages(:open_classes),
]

// For a search that has only one stage, whether it begins with no rounds or with a finished plan.
const usual_handout = Handout.long_trips

pub fn approach_count() -> Size { approaches.size }

// The plan for the whole needs, if the depot never runs out.
pub fn plan(problem: Problem, travel: Travel) -> Plan {
  plan_for(problem, travel, Hubs(problem, travel), Demand(problem))
}

// The plan's stops are in their printed order.
pub fn plan_for(problem: Problem, travel: Travel, hubs: Hubs, needs: Demand) -> Plan {
  // The last approach repeats another, unless two classes have trucks that carry the same.
  is_repeat =
    Handout.open_classes.order(problem, travel, []) == Handout.long_trips.order(problem, travel, [])
  tried = approaches[..approaches.size - Int(is_repeat)]
  var plans = parallel.map(tried, approach => {
    search = Search(problem, travel, hubs, Plan(problem, needs))
    match approach {
      :in_stages(handout) => plan_in_stages(search, handout)
      :all_at_once => deliver_the_rest(search)
    }
  })

  best = plans.find_min_by(plan => (plan.demand.unmet(), plan.minutes_worked(problem)))
    else panic("there's an approach")
  chosen = plans.swap_remove(best)
  match tried[best] {
    :in_stages(_) => chosen

    // With too few trucks, this plan needs many trades and is seldom kept. So it only makes them
    // once it has been chosen.
    :all_at_once => deliver_the_rest_and_trade(Search(problem, travel, hubs, chosen))
  }
}

fn plan_in_stages(take search: Search, handout: Handout) -> Plan {
  claim Search.finish_traded called

  last_stage = search.plan.demand.rank_count()
  order = search.truck_order(handout, last_stage)

  // The most urgent villages get the very plan that they would alone, before the others are seen.
  if last_stage > 1 {
    first_order = search.truck_order(handout, 1)
    search.begin_stage(1)
    search.fill(handout, first_order)
    search.make_up_and_trade(first_order)
  }

  for stage in 2..last_stage {
    search.begin_stage(stage)
    search.fill(handout, order)
  }

  search.begin_stage(last_stage)
  search.fill(handout, order)
  search.make_up_and_trade(order)
  search.finish_traded()
}

// Delivers what more it can. If that's nothing, no village's kilograms change. Otherwise the
// villages of the most urgent priority that changes only gain. So it trades no drops, which would
// undo the sharing of a stock.
pub fn deliver_the_rest(take search: Search) -> Plan {
  claim Search.finish called

  rank_count = search.plan.demand.rank_count()
  order = search.truck_order(usual_handout, rank_count)
  search.begin_stage(rank_count)
  search.fill(usual_handout, order)
  search.make_up(order)
  search.finish()
}

fn deliver_the_rest_and_trade(take search: Search) -> Plan {
  claim Search.finish_traded called

  rank_count = search.plan.demand.rank_count()
  order = search.truck_order(usual_handout, rank_count)
  search.begin_stage(rank_count)
  search.fill(usual_handout, order)
  search.make_up_and_trade(order)
  search.finish_traded()
}
