// Has a truck give up one drop, where it can then bring an equally urgent village more than that
// drop held. Like shortfalls, this goes by the sheets as they will be printed.
import ./calls
import ./demand { Demand }
import ./plan { Plan, Spot, fold }
import ./problem { Problem, Truck }
import ./shortfalls { Sheet, printed_sheet }
import ./travel { Travel }
import ./trips { Stop, load_of, minutes_of }

// Each truck in turn trades until it can't. Returns false if none could. That comes in the end,
// since each trade delivers more at some priority and no less at those above it.
pub fn trade_up(problem: Problem, travel: Travel, order: [Size], edit plan: Plan) -> Bool {
  var has_traded = false
  for number in order {
    if plan.demand.wanted_at.all(count => count == 0) { break }
    var sheet = printed_sheet(problem, travel, plan, number)
    while with_a_trade(problem, travel, plan.demand, problem.trucks[number], sheet)
        is some(better) {
      plan.replace_rounds(problem, travel, number, better)
      (sheet, has_traded) = (better, true)
    }
  }

  has_traded
}

// Trades the most urgent drop that it can, then the smallest, and then the earliest. Later calls
// fill whatever room and time this leaves.
fn with_a_trade(
  problem: Problem,
  travel: Travel,
  demand: Demand,
  truck: Truck,
  sheet: Sheet,
) -> Sheet? {
  var spots = List<Spot>()
  for round, stops in sheet {
    for position, drop in stops {
      if drop.kg < truck.capacity and demand.wanted_at[demand.ranks[drop.place]] > 0 {
        spots.push(Spot { round, position })
      }
    }
  }

  spots.sort_by(spot => {
    drop = sheet[spot.round][spot.position]
    (demand.ranks[drop.place], drop.kg)
  })

  for spot in spots {
    var rest = copy sheet
    drop = rest[spot.round].remove(spot.position)
    (kept, _) = shortfalls.strike(rest, demand, demand.ranks[drop.place])
    if with_larger_call(problem, travel, demand, truck, kept, drop) is some(better) {
      return better
    }
  }

  none
}

// Adds the largest call that can take the drop's place, then the quickest, and then the one on the
// earliest round and at the earliest place.
fn with_larger_call(
  problem: Problem,
  travel: Travel,
  demand: Demand,
  truck: Truck,
  take kept: Sheet,
  drop: Stop,
) -> Sheet? {
  time_left =
    problem.day.length() - kept.sum(stops => minutes_of(problem, travel, truck.class, stops))
  var best: ((Int, Int, Size, Size), List<Stop>)? = none
  for round in 0..kept.size + 1 {
    stops: [Stop] = if round < kept.size { kept[round] } else { [] }
    room = truck.capacity - load_of(stops)
    if room <= drop.kg { continue }
    spare = if stops.is_empty() { time_left - problem.day.loading } else { time_left }
    for place in calls.wanted_within(travel, truck.class, stops, spare, demand) {
      kg = min(room, demand.waiting[place] + if place == drop.place { drop.kg } else { 0 })
      if demand.ranks[place] != demand.ranks[drop.place] or kg <= drop.kg { continue }
      if best is some((known, _)) and -known.0 > kg { continue }
      var longer = copy stops
      longer.insert(calls.best_position(travel, truck.class, stops, place), Stop { place, kg })
      fold(edit longer, place)
      var added = minutes_of(problem, travel, truck.class, longer)
      if not stops.is_empty() { added -= minutes_of(problem, travel, truck.class, stops) }
      key: (Int, Int, Size, Size) = (-kg, added, round, place)
      if best is some((known, _)) and known < key { continue }
      best = (key, longer)
    }
  }

  ((_, _, on, _), chosen) = try best
  if on == kept.size { kept.push(chosen) } else { kept[on] = chosen }
  kept
}
