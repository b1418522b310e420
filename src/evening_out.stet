// Fits a plan's rounds to the stock, and changes them until it's shared fairly.
import ./calls
import ./claims
import ./demand { Demand }
import ./hubs { Hubs }
import ./loads
import ./plan { Plan, Round, Spot, delivered_by }
import ./planner
import ./problem { Kg, Problem }
import ./search { Search }
import ./shares
import ./travel { Travel }
import ./trips { Stop, load_of, minutes_of }

// Cutting the loads down leaves much to merge at first, so this many passes begin with exchanges.
const passes_that_shorten = 8

// Most days are settled in this many passes. One that isn't may be moving a single load on each, so
// later passes also redirect whole drops.
const passes_before_redirecting = 8

// Stock aside, each pass brings more to the villages that are entitled to it, and the next shares
// the stock out again. That comes to an end, since a kilogram is only ever given up for one with a
// better claim.
pub fn settle(
  problem: Problem,
  travel: Travel,
  hubs: Hubs,
  stock: Kg,
  take rounds: List<Round>,
) -> List<Round> {
  var passes = 0
  loop {
    passes += 1
    rounds = loads.share_out(problem, rounds, stock)
    before = delivered_by(rounds, problem.places.size)
    entitled = Demand.of(problem, claims.entitlements(problem, before, stock))
    var search = Search(problem, travel, hubs, Plan.of(problem, travel, entitled, rounds))
    if passes <= passes_that_shorten { search.shorten() }
    var plan = planner.deliver_the_rest(search)
    for number in copy plan.numbers {
      while pass_on(problem, travel, number, edit plan) {}
      if passes > passes_before_redirecting { redirect(problem, travel, number, edit plan) }
    }

    rounds = plan.rounds()
    if plan.delivered() == before { return rounds }
  }
}

// Passes part of a round's load from the weakest claim on it to the best that it has time to call
// at. Returns true only if that adds a call. Among the calls that it makes already, going on in
// pairs could take a step for each kilogram, so the rest is left to `loads.share_out`.
fn pass_on(problem: Problem, travel: Travel, number: Size, edit plan: Plan) -> Bool {
  Round { truck, stops } = plan.by_number[number]
  (class, spare) = (problem.trucks[truck].class, plan.time_left[truck])
  (giver, taker) =
    claims.rivals(problem, travel, plan.demand, class, stops, spare) else return false
  is_new_call = stops.all(stop => stop.place != taker.place)
  on_board = stops.sum(stop => if stop.place == giver.place { stop.kg } else { 0 })
  kg = min(taker.kg_to_level(giver), min(on_board, plan.demand.waiting[taker.place]))
  spot = Spot { round: number, position: calls.best_position(travel, class, stops, taker.place) }
  move_kg(problem, travel, giver.place, spot, Stop { place: taker.place, kg }, edit plan)
  is_new_call
}

// Sends the whole drop of a round's weakest claim elsewhere. It goes to the best claim of those
// that beat it for every kilogram, and that the round has time to call at without it.
fn redirect(problem: Problem, travel: Travel, number: Size, edit plan: Plan) {
  Round { truck, stops } = plan.by_number[number]
  (class, giver) = (problem.trucks[truck].class, claims.weakest_on(problem, plan.demand, stops))
  others = stops.filter(stop => stop.place != giver.place)
  kg = load_of(stops) - load_of(others)
  saved = minutes_of(problem, travel, class, stops) - minutes_of(problem, travel, class, others)
  rivals = calls.wanted_within(travel, class, others, plan.time_left[truck] + saved, plan.demand)
    .filter(place => plan.demand.waiting[place] >= kg)
    .map(place => claims.to_more(problem, plan.demand, place))
    .filter(rival => rival.beats(giver) and rival.kg_to_level(giver) >= kg)
  taker = shares.best(rivals) else return
  among_others = calls.best_position(travel, class, others, taker.place)
  is_after_giver = stops[..among_others].any(stop => stop.place == giver.place)
  spot = Spot { round: number, position: among_others + Int(is_after_giver) }
  move_kg(problem, travel, giver.place, spot, Stop { place: taker.place, kg }, edit plan)
}

// Adds a stop to a round, with kilograms that the round was bringing to `giver`. The stop is added
// first, since a round that's left with none is dropped.
fn move_kg(problem: Problem, travel: Travel, giver: Size, spot: Spot, stop: Stop, edit plan: Plan) {
  plan.add_stop(problem, travel, spot, stop)
  plan.take_back(problem, travel, spot.round, Stop { place: giver, kg: stop.kg })
}
