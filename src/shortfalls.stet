// Has the last word on who is left short. The searches keep a round's stops in whichever order they
// found, but this goes by each truck's sheet as it will be printed.
import ./calls { Call }
import ./demand { Demand }
import ./plan { Plan, fold }
import ./problem { Problem, Truck }
import ./travel { Travel }
import ./trips { Stop, in_passing_order, load_of, minutes_of }

// One truck's rounds, each with its stops in their printed order.
type Sheet = List<List<Stop>>

// Gives each truck in turn more calls, until it could bring no more to any village that's wanted,
// even by striking its less urgent drops. Returns false if there were none. That comes in the end,
// since each call delivers more at some priority and no less at those above it.
pub fn make_up(problem: Problem, travel: Travel, edit plan: Plan) -> Bool {
  before = plan.version
  for truck in 0..problem.trucks.size {
    while better_sheet(problem, travel, plan, truck) is some(sheet) {
      plan.replace_rounds(problem, travel, truck, sheet)
    }
  }

  plan.version > before
}

// The truck's sheet with one more call, at the most urgent village that it can serve, and with no
// drop that's less urgent than that. Later calls fill whatever room and time this leaves.
fn better_sheet(problem: Problem, travel: Travel, plan: Plan, number: Size) -> Sheet? {
  demand = plan.demand
  var rank = try demand.wanted_at.find_where(count => count > 0)
  truck = problem.trucks[number]
  sheet = plan.numbers_of[number].map(round => {
    in_passing_order(problem, travel, truck.class, plan.by_number[round].stops)
  })

  // Ranks that would strike the same drops are tried together.
  loop {
    var kept = copy sheet, first_struck = demand.rank_count()
    for edit stops in kept {
      stops.retain(stop => {
        own = demand.ranks[stop.place]
        if own > rank { first_struck = min(first_struck, own) }
        own <= rank
      })
    }

    kept.retain(stops => not stops.is_empty())
    if best_call(problem, travel, demand, truck, kept) is some((round, call))
        and call.rank < first_struck {
      if round == kept.size { kept.push([]) }
      kg = min(truck.capacity - load_of(kept[round]), demand.waiting[call.place])
      kept[round].insert(call.position, Stop { place: call.place, kg })
      fold(edit kept[round], call.place)
      return kept
    }

    rank = first_struck + try demand.wanted_at[first_struck..].find_where(count => count > 0)
  }
}

// The most urgent call that the truck has room and time for, on one of these rounds or on a new one
// after them. Of such calls, it's the quickest, and then the one on the earliest round.
fn best_call(
  problem: Problem,
  travel: Travel,
  demand: Demand,
  truck: Truck,
  sheet: Sheet,
) -> (Size, Call)? {
  time_left =
    problem.day.length() - sheet.sum(stops => minutes_of(problem, travel, truck.class, stops))
  var best: (Size, Call)? = none
  for round in 0..=sheet.size {
    stops: [Stop] = if round < sheet.size { sheet[round] } else { [] }
    if load_of(stops) == truck.capacity { continue }
    loading = if stops.is_empty() { problem.day.loading } else { 0 }
    var call = calls.best(travel, truck.class, stops, time_left - loading, demand) else continue
    call.minutes += loading
    if best is some((_, known)) and (known.rank, known.minutes) <= (call.rank, call.minutes) {
      continue
    }

    best = (round, call)
  }

  best
}
