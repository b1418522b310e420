// Has a truck give up one drop, where it can then bring an equally urgent village more than that
// drop held. Like shortfalls, this goes by the sheets as they will be printed.
import ./calls { Call, Opening }
import ./demand { Demand }
import ./fleet
import ./plan { Plan, Spot }
import ./problem { Problem, Truck }
import ./sheets { Sheet, could_call_on, printed_sheet, struck }
import ./travel { Travel }
import ./trips { Stop }

// Drops are offered in the order of their ranks, and then of their kilograms.
type DropKey = (Int, Int)

// A truck's sheet after a trade, and the key of the drop that it gave up.
data Trade { sheet: Sheet, key: DropKey }

// Each truck in turn trades until it can't. Returns false if none could. That comes in the end,
// since each trade delivers more at some priority and no less at those above it.
pub fn trade_up(problem: Problem, travel: Travel, order: [Size], edit plan: Plan) -> Bool {
  proved require fleet.has_every_truck(problem, order)
  claim if not result {
    identical(plan, old plan) and none_would_help(problem, travel, plan)
  }

  if not plan.demand.is_anyone_wanted() { return false }
  var has_traded = false
  for nth, truck in order {
    invariant has_traded or identical(plan, old plan)
    invariant has_traded or every done in order[..nth] { has_no_trade(problem, travel, plan, done) }

    if trade_up_truck(problem, travel, truck, edit plan) { has_traded = true }
  }

  has_traded
}

fn trade_up_truck(problem: Problem, travel: Travel, number: Size, edit plan: Plan) -> Bool {
  claim if not result {
    identical(plan, old plan) and has_no_trade(problem, travel, plan, number)
  }

  truck = problem.trucks[number]
  printed = printed_sheet(problem, travel, plan, number)
  var trade = next_trade(problem, travel, plan.demand, truck, printed, (0, 0)) else return false
  loop {
    plan.replace_rounds(problem, travel, number, trade.sheet)
    trade = next_trade(problem, travel, plan.demand, truck, trade.sheet, trade.key) else return true
  }
}

// No truck could give up one drop, and bring an equally urgent village more in its place.
pub spec fn none_would_help(problem: Problem, travel: Travel, plan: Plan) -> Bool {
  plan.demand.wants_nobody()
    or every truck in 0..problem.trucks.size { has_no_trade(problem, travel, plan, truck) }
}

spec fn has_no_trade(problem: Problem, travel: Travel, plan: Plan, number: Size) -> Bool {
  problem.trucks.get(number) is some(truck)
    and blocks_nobody(
      problem,
      travel,
      plan.demand,
      truck,
      printed_sheet(problem, travel, plan, number),
    )
}

spec fn blocks_nobody(
  problem: Problem,
  travel: Travel,
  demand: Demand,
  truck: Truck,
  sheet: [List<Stop>],
) -> Bool {
  every round, stops in sheet {
    every position in 0..stops.size {
      not could_trade(problem, travel, demand, truck, sheet, round, position)
    }
  }
}

spec fn could_trade(
  problem: Problem,
  travel: Travel,
  demand: Demand,
  truck: Truck,
  sheet: [List<Stop>],
  round: Int,
  position: Int,
) -> Bool {
  drop = sheet.get(round)?.get(position) else return false
  rank = demand.ranks.get(drop.place) else return false
  kept = struck(without(sheet, round, position), demand.ranks, rank)
  could_outdo(problem, travel, demand, truck, kept, drop)
}

spec fn without(sheet: [List<Stop>], round: Int, position: Int) -> [List<Stop>] {
  stops = sheet.get(round) else return sheet
  if not 0 <= position < stops.size { return sheet }
  sheet[..round] + [stops[..position] + stops[position + 1..]] + sheet[round + 1..]
}

// With these rounds, the truck could bring an equally urgent village more than the drop held.
spec fn could_outdo(
  problem: Problem,
  travel: Travel,
  demand: Demand,
  truck: Truck,
  kept: [[Stop]],
  drop: Stop,
) -> Bool {
  any round in 0..kept.size + 1 {
    could_outdo_on(problem, travel, demand, truck, kept, round, drop)
  }
}

spec fn could_outdo_on(
  problem: Problem,
  travel: Travel,
  demand: Demand,
  truck: Truck,
  kept: [[Stop]],
  round: Int,
  drop: Stop,
) -> Bool {
  stops: [Stop] = kept.get(round) else []
  truck.capacity - stops.sum(stop => stop.kg) > drop.kg and any place in 0..demand.waiting.size {
    needs_more_than(demand, place, drop)
      and could_call_on(problem, travel, demand, truck, kept, round, place)
  }
}

// The village is as urgent as the drop's, and would be short of more than it if it were struck.
spec fn needs_more_than(demand: Demand, place: Int, drop: Stop) -> Bool {
  demand.waiting.get(place) is some(kg)
    and demand.ranks.get(place) == demand.ranks.get(drop.place)
    and (kg > drop.kg or (kg > 0 and place == drop.place))
}

// Trades the first drop that it can. Those before `start` have just been tried, so they come last.
// Later calls fill whatever room and time this leaves.
fn next_trade(
  problem: Problem,
  travel: Travel,
  demand: Demand,
  truck: Truck,
  sheet: Sheet,
  start: DropKey,
) -> Trade? {
  claim if result is none { blocks_nobody(problem, travel, demand, truck, sheet) }

  var spots = List<Spot>()
  for round, stops in sheet {
    invariant every done, earlier in sheet[..round] {
      every position in 0..earlier.size { spots.has(Spot { round: done, position }) }
    }

    spots.append(List.filled_by(stops.size, position => Spot { round, position }))
  }

  spots.sort_by(spot => {
    drop = sheet[spot.round][spot.position]
    key: DropKey = (demand.ranks[drop.place], drop.kg)
    (key < start, key)
  })

  for nth, spot in spots {
    invariant every done in spots[..nth] {
      not could_trade(problem, travel, demand, truck, sheet, done.round, done.position)
    }

    better = in_place_of(problem, travel, demand, truck, sheet, spot) else continue
    drop = sheet[spot.round][spot.position]
    return Trade { sheet: better, key: (demand.ranks[drop.place], drop.kg) }
  }

  none
}

fn in_place_of(
  problem: Problem,
  travel: Travel,
  demand: Demand,
  truck: Truck,
  sheet: Sheet,
  spot: Spot,
) -> Sheet? {
  claim if result is none {
    not could_trade(problem, travel, demand, truck, sheet, spot.round, spot.position)
  }

  drop = sheet[spot.round][spot.position]
  rank = demand.ranks[drop.place]
  if drop.kg == truck.capacity or not demand.is_anyone_wanted_at(rank) { return none }
  var rest = copy sheet
  _ = rest[spot.round].remove(spot.position)
  prove rest == without(sheet, spot.round, spot.position)
  (kept, _) = sheets.strike(rest, demand, rank)
  call = try larger_call(problem, travel, demand, truck, kept, drop)
  sheets.with_call(kept, call)
}

// The best call that brings an equally urgent village more than the drop held.
fn larger_call(
  problem: Problem,
  travel: Travel,
  demand: Demand,
  truck: Truck,
  kept: Sheet,
  drop: Stop,
) -> Call? {
  claim if result is none { not could_outdo(problem, travel, demand, truck, kept, drop) }

  var best: Call? = none
  for round, opening in sheets.openings(problem, travel, truck, kept) {
    invariant best is not none or every done in 0..round {
      not could_outdo_on(problem, travel, demand, truck, kept, done, drop)
    }

    Opening { class, stops, room, spare, .. } = opening
    if room <= drop.kg or (best is some(known) and known.stop.kg > room) { continue }
    near = calls.wanted_within(travel, class, stops, spare, demand)
    spec had_none = best is none
    for nth, place in near {
      invariant best is not none
        or (had_none and every done in near[..nth] { not needs_more_than(demand, done, drop) })

      kg = min(room, demand.waiting[place] + if place == drop.place { drop.kg } else { 0 })
      if demand.ranks[place] != demand.ranks[drop.place] or kg <= drop.kg { continue }
      if best is some(known) and known.stop.kg > kg { continue }
      call = opening.call_for(travel, demand, Stop { place, kg })
      if best is some(known) and preference(known) < preference(call) { continue }
      best = call
    }
  }

  best
}

// The largest call wins, then the quickest, and then the earliest round and place.
fn preference(call: Call) -> (Int, Int, Int, Int) {
  (-call.stop.kg, call.minutes, call.spot.round, call.stop.place)
}
