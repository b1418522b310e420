// Frees a truck for a village that's left short, by having another take over one of its rounds.
// Like shortfalls, this goes by the sheets as they will be printed.
import ./calls { Call }
import ./demand { Demand }
import ./fleet
import ./plan { Plan }
import ./problem { Problem, Truck }
import ./sheets { Duty, best_call, could_bring_more, printed_sheet }
import ./shortfalls
import ./travel { Travel }
import ./trips { Stop, exact_minutes, load_of, minutes_of }

// Once `taker` has a truck's `round`, the truck can make `call` with the rounds that it keeps.
data Takeover { round: Size, taker: Size, call: Call }

// Makes takeovers until none would help, and those for the most urgent villages first, since they
// use up the takers' time. Returns false if there were none. That comes in the end, since each one
// delivers more at some priority and no less at those above it.
pub fn free_trucks(problem: Problem, travel: Travel, order: [Size], edit plan: Plan) -> Bool {
  proved require fleet.has_every_truck(problem, order)
  claim if not result {
    identical(plan, old plan) and none_would_help(problem, travel, plan)
  }

  if not free_for_most_urgent(problem, travel, order, edit plan) { return false }
  while free_for_most_urgent(problem, travel, order, edit plan) {}
  true
}

// No truck could bring more to a village that's wanted, if another took over one of its rounds.
pub spec fn none_would_help(problem: Problem, travel: Travel, plan: Plan) -> Bool {
  plan.demand.wants_nobody() or every giver, truck in problem.trucks {
    sheet = printed_sheet(problem, travel, plan, giver)
    every round, stops in sheet {
      is_in_nobodys_way(problem, travel, plan.demand, truck, sheet, round)
        or every taker, other in problem.trucks {
          taker == giver
            or not can_take_over(
              problem,
              travel,
              other,
              printed_sheet(problem, travel, plan, taker),
              stops,
            )
        }
    }
  }
}

// The truck could bring no village more, even without this round.
spec fn is_in_nobodys_way(
  problem: Problem,
  travel: Travel,
  demand: Demand,
  truck: Truck,
  sheet: [[Stop]],
  round: Int,
) -> Bool {
  not 0 <= round < sheet.size or every place in 0..demand.ranks.size {
    not could_bring_more(problem, travel, demand, truck, sheet[..round] + sheet[round + 1..], place)
  }
}

// The truck can carry the round's whole load, and has time for it after those on its own sheet.
spec fn can_take_over(
  problem: Problem,
  travel: Travel,
  truck: Truck,
  sheet: [[Stop]],
  round: [Stop],
) -> Bool {
  round.sum(stop => stop.kg) <= truck.capacity
    and sheet.sum(stops => exact_minutes(problem, travel, truck.class, stops))
        + exact_minutes(problem, travel, truck.class, round)
      <= problem.day.length()
}

// Finds the most urgent rank that a takeover would help, and frees each truck that could serve it.
fn free_for_most_urgent(problem: Problem, travel: Travel, order: [Size], edit plan: Plan) -> Bool {
  proved require fleet.has_every_truck(problem, order)
  claim if not result {
    identical(plan, old plan) and none_would_help(problem, travel, plan)
  }

  top_rank = plan.demand.first_wanted_rank(from: 0) else return false
  var duties = List.filled_by(problem.trucks.size, truck => duty_of(problem, travel, plan, truck))
  ranks = List.filled_by(problem.trucks.size, giver => {
    best_takeover(problem, travel, plan.demand, order, duties, giver, top_rank)?.call.rank
  })

  most_urgent = ranks.filter_map(rank => rank).min() else return false
  for giver in order {
    if ranks[giver] != most_urgent { continue }
    while best_takeover(problem, travel, plan.demand, order, duties, giver, most_urgent)
          is some(takeover)
        and takeover.call.rank <= most_urgent {
      hand_over(problem, travel, duties, giver, takeover, edit plan)
      for truck in [giver, takeover.taker] { duties[truck] = duty_of(problem, travel, plan, truck) }
    }
  }

  true
}

fn duty_of(problem: Problem, travel: Travel, plan: Plan, truck: Size) -> Duty {
  claim result.sheet == printed_sheet(problem, travel, plan, truck)
  claim result.time_left
    == problem.day.length() - result.sheet.sum(
      stops => exact_minutes(problem, travel, problem.trucks[truck].class, stops)
    )

  Duty(problem, travel, problem.trucks[truck].class, printed_sheet(problem, travel, plan, truck))
}

// Whether this truck could bring a village more, if another took over one of its rounds.
pub fn could_be_freed(
  problem: Problem,
  travel: Travel,
  demand: Demand,
  order: [Size],
  duties: [Duty],
  giver: Size,
) -> Bool {
  proved require fleet.has_every_truck(problem, order)

  best_takeover(problem, travel, demand, order, duties, giver, demand.rank_count()) is not none
}

// The takeover that frees this truck for its most urgent call, and then that of its earliest round.
// It looks no further once it has a call whose rank is urgent `enough`.
fn best_takeover(
  problem: Problem,
  travel: Travel,
  demand: Demand,
  order: [Size],
  duties: [Duty],
  giver: Size,
  enough: Int,
) -> Takeover? {
  require duties.size == problem.trucks.size
  proved require fleet.has_every_truck(problem, order)
  claim if result is none {
    every round, stops in duties[giver].sheet {
      has_no_taker(problem, travel, duties, giver, stops)
        or is_in_nobodys_way(
          problem,
          travel,
          demand,
          problem.trucks[giver],
          duties[giver].sheet,
          round,
        )
    }
  }

  sheet = duties[giver].sheet
  var best: Takeover? = none
  for round, stops in sheet {
    taker = quickest_taker(problem, travel, order, duties, giver, stops) else continue
    kept = sheet[..round] + sheet[round + 1..]
    call = best_call(problem, travel, demand, problem.trucks[giver], kept) else continue
    if best is some(known) and known.call.rank <= call.rank { continue }
    best = Takeover { round, taker, call }
    if call.rank <= enough { break }
  }

  best
}

spec fn has_no_taker(
  problem: Problem,
  travel: Travel,
  duties: [Duty],
  giver: Int,
  stops: [Stop],
) -> Bool {
  every taker, truck in problem.trucks {
    taker == giver
      or stops.sum(stop => stop.kg) > truck.capacity
      or exact_minutes(problem, travel, truck.class, stops) > (duties.get(taker)?.time_left else 0)
  }
}

// Of the other trucks that can take the round over, the quickest at it, and then the first in
// order.
fn quickest_taker(
  problem: Problem,
  travel: Travel,
  order: [Size],
  duties: [Duty],
  giver: Size,
  stops: [Stop],
) -> Size? {
  proved require fleet.has_every_truck(problem, order)
  claim if result is none { has_no_taker(problem, travel, duties, giver, stops) }

  load = load_of(stops)
  minutes = List.filled_by(problem.classes.size, class => minutes_of(problem, travel, class, stops))
  order
    .filter(taker => {
      Truck { class, capacity, .. } = problem.trucks[taker]
      taker != giver and load <= capacity and minutes[class] <= duties[taker].time_left
    })
    .min_by(taker => minutes[problem.trucks[taker].class])
}

// The giver fills all the time that it has gained, before it's asked to give up another round.
fn hand_over(
  problem: Problem,
  travel: Travel,
  duties: [Duty],
  giver: Size,
  takeover: Takeover,
  edit plan: Plan,
) {
  Takeover { round, taker, call } = takeover
  var kept = copy duties[giver].sheet
  given = kept.remove(round)
  plan.replace_rounds(problem, travel, giver, sheets.with_call(kept, call))
  plan.replace_rounds(problem, travel, taker, duties[taker].sheet + [given])
  _ = shortfalls.make_up_truck(problem, travel, giver, edit plan)
}
