// One truck's sheet as it will be printed, and how calls are added to it and drops struck from it.
// Shortfalls, takeovers and trades all work on these.
import ./calls { Call, Opening }
import ./demand { Demand, Rank }
import ./plan { Plan, Spot, fold }
import ./problem { Problem, Truck }
import ./travel { Travel }
import ./trips { Stop, exact_minutes, in_passing_order, load_of, minutes_of }

// One truck's rounds, each with its stops in their printed order.
pub type Sheet = List<List<Stop>>

pub fn printed_sheet(problem: Problem, travel: Travel, plan: Plan, number: Size) -> Sheet {
  plan.numbers_of[number].map(round => {
    in_passing_order(problem, travel, problem.trucks[number].class, plan.by_number[round].stops)
  })
}

pub fn time_left(problem: Problem, travel: Travel, class: Size, sheet: Sheet) -> Int {
  claim result
    == problem.day.length() - sheet.sum(stops => exact_minutes(problem, travel, class, stops))

  problem.day.length() - sheet.sum(stops => minutes_of(problem, travel, class, stops))
}

// A truck's printed rounds, and the time that they leave it.
pub data Duty { sheet: Sheet, time_left: Int }

pub fn Duty.new(problem: Problem, travel: Travel, class: Size, take sheet: Sheet) -> Duty {
  Duty { time_left: time_left(problem, travel, class, sheet), sheet }
}

// The truck has room and time to call at the village, on this one of its rounds or, if it's the
// number of rounds, on a new one.
pub spec fn could_call_on(
  problem: Problem,
  travel: Travel,
  demand: Demand,
  truck: Truck,
  sheet: [[Stop]],
  round: Int,
  place: Int,
) -> Bool {
  minutes_left =
    problem.day.length() - sheet.sum(stops => exact_minutes(problem, travel, truck.class, stops))
  stops: [Stop] = sheet.get(round) else []
  spare = if stops.size == 0 { minutes_left - problem.day.loading } else { minutes_left }
  stops.sum(stop => stop.kg) < truck.capacity
    and calls.could_call(travel, truck.class, stops, spare, demand, place)
    and not calls.has_shortcut(travel, truck.class, stops, place)
}

pub spec fn could_bring_more(
  problem: Problem,
  travel: Travel,
  demand: Demand,
  truck: Truck,
  sheet: [[Stop]],
  place: Int,
) -> Bool {
  any round in 0..sheet.size + 1 {
    could_call_on(problem, travel, demand, truck, sheet, round, place)
  }
}

// An opening for each of the sheet's rounds, and then one for a new round.
pub fn openings(problem: Problem, travel: Travel, truck: Truck, sheet: Sheet) -> List<Opening> {
  spare = time_left(problem, travel, truck.class, sheet)
  List.filled_by(sheet.size + 1, round => {
    stops: [Stop] = if round < sheet.size { sheet[round] } else { [] }
    loading = if stops.is_empty() { problem.day.loading } else { 0 }
    room = truck.capacity - load_of(stops)
    Opening { round, class: truck.class, stops, room, spare: spare - loading, loading }
  })
}

// The most urgent call that the truck has room and time for, on one of these rounds or on a new one
// after them. Of such calls, it's the quickest, and then the one on the earliest round.
pub fn best_call(
  problem: Problem,
  travel: Travel,
  demand: Demand,
  truck: Truck,
  sheet: Sheet,
) -> Call? {
  claim every place, rank in demand.ranks {
    if could_bring_more(problem, travel, demand, truck, sheet, place) {
      result is some(call) and call.rank <= rank
    }
  }

  var best: Call? = none
  for round, opening in openings(problem, travel, truck, sheet) {
    invariant every done in 0..round {
      every place, rank in demand.ranks {
        if could_call_on(problem, travel, demand, truck, sheet, done, place) {
          best is some(known) and known.rank <= rank
        }
      }
    }

    if opening.room == 0 { continue }
    call = calls.best(travel, opening, demand) else continue
    if best is some(known) and (known.rank, known.minutes) <= (call.rank, call.minutes) { continue }
    best = call
  }

  best
}

pub fn with_call(take sheet: Sheet, call: Call) -> Sheet {
  Spot { round, position } = call.spot
  if round == sheet.size { sheet.push([]) }
  sheet[round].insert(position, call.stop)
  fold(edit sheet[round], call.stop.place)
  sheet
}

// The sheet without its drops of a later rank than this, or any round that this empties.
pub spec fn struck(sheet: [List<Stop>], ranks: [Rank], rank: Int) -> [[Stop]] {
  sheet
    .map(stops => stops.filter(stop => (ranks.get(stop.place) else 0) <= rank))
    .filter(stops => stops.size > 0)
}

// Returns the sheet as it's struck for this rank, and the first rank that would keep more of it.
pub fn strike(take sheet: Sheet, demand: Demand, rank: Size) -> (Sheet, Size) {
  claim every later in rank..result.1 { result.0 == struck(old sheet, demand.ranks, later) }
  claim if rank < demand.rank_count() { rank < result.1 }

  var first_struck = demand.rank_count()
  for nth, stops in sheet {
    invariant every done in sheet[..nth] {
      every stop in done { is_outside(demand.ranks, stop, rank, first_struck) }
    }

    for stop in stops {
      own = demand.ranks[stop.place]
      if own > rank { first_struck = min(first_struck, own) }
    }
  }

  spec given = sheet
  for nth, edit stops in sheet {
    invariant sheet.size == given.size and every at, now in sheet {
      now
        == if at < nth {
          given[at].filter(stop => (demand.ranks.get(stop.place) else 0) <= rank)
        } else {
          given[at]
        }
    }

    stops.retain(stop => demand.ranks[stop.place] <= rank)
  }

  prove every later in rank..first_struck {
    sheet
      == given.map(stops => stops.filter(stop => (demand.ranks.get(stop.place) else 0) <= later))
  } by {
    prove every nth, stops in given {
      sheet[nth] == stops.filter(stop => (demand.ranks.get(stop.place) else 0) <= later)
    }
  }

  sheet.retain(stops => stops.size > 0)
  (sheet, first_struck)
}

spec fn is_outside(ranks: [Rank], stop: Stop, low: Int, high: Int) -> Bool {
  ranks.get(stop.place) is some(rank) and not low < rank < high
}
