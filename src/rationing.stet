// Plans a day on which the depot may run out.
import parallel
import ./calls
import ./demand { Demand }
import ./hubs { Hubs }
import ./loads
import ./plan { Plan, Round, Spot, delivered_by }
import ./planner
import ./problem { Kg, Problem, max_kg }
import ./search { Search }
import ./shares { Claim }
import ./travel { Travel }
import ./trips { Stop, load_of, minutes_of }

// Whatever the stock, the plan's demand goes by each village's whole need.
pub fn plan(problem: Problem, travel: Travel) -> Plan {
  stock = problem.stock else return planner.plan(problem, travel)
  (hubs, needs) = (Hubs(problem, travel), Demand(problem))
  unlimited = planner.plan_for(problem, travel, hubs, needs)
  if stock > unlimited.delivered().sum() { return unlimited }

  due = shares.of(problem, travel, stock)
  for_shares = planner.plan_for(problem, travel, hubs, Demand.of(problem, due))
  if for_shares.delivered() == due { return Plan.of(problem, travel, needs, for_shares.rounds()) }

  // The rounds for the shares usually end nearer to them. But only the others are sure to serve the
  // more urgent as well as they would be without a limit.
  var plans = parallel.map([for_shares.rounds(), unlimited.rounds()], rounds => {
    Plan.of(problem, travel, needs, settle(problem, travel, hubs, stock, rounds))
  })

  most_unmet = unmet_if_cut(unlimited, needs, stock)
  plans.retain(plan => plan.demand.unmet() <= most_unmet)
  best = plans.find_min_by(plan => shortcomings(problem, due, plan))
    else panic("settling never serves the more urgent worse")
  plans.swap_remove(best)
}

// What's unmet at each rank, if the plan is cut down to the stock from the least urgent up.
fn unmet_if_cut(plan: Plan, needs: Demand, stock: Kg) -> List<Int> {
  var unmet = needs.unmet(), left = Int(stock)
  for rank, kg in plan.demand.unmet() {
    kept = min(unmet[rank] - kg, left)
    unmet[rank] -= kept
    left -= kept
  }

  unmet
}

// The kilograms by which villages fall short of their shares, those unmet at each priority, the
// billionths of its need that the weakest claim has, and the minutes that are worked.
fn shortcomings(problem: Problem, due: [Kg], plan: Plan) -> (Int, List<Int>, Int, Int) {
  got = plan.delivered()
  below_shares = List.filled_by(due.size, place => max(due[place] - got[place], 0)).sum()
  fullest = weakest_of_all(problem, got).map(last => last.kg * max_kg / last.need) else 0
  (below_shares, plan.demand.unmet(), fullest, plan.minutes_worked(problem))
}

// Cutting the loads down leaves much to merge at first, and most days are settled in this many
// passes. One that isn't may be moving a single load on each, so later passes redirect drops
// instead.
const passes_that_shorten = 8

// Fits the rounds to the stock, and changes them until it's shared fairly. Stock aside, each pass
// brings more to the villages that are entitled to it, and the next shares the stock out again.
// That comes to an end, since a kilogram is only ever given up for one with a better claim.
fn settle(
  problem: Problem,
  travel: Travel,
  hubs: Hubs,
  stock: Kg,
  take rounds: List<Round>,
) -> List<Round> {
  var passes = 0
  loop {
    passes += 1
    rounds = loads.share_out(problem, rounds, stock)
    got = delivered_by(rounds, problem.places.size)
    entitled = Demand.of(problem, entitlements(problem, got, stock))
    var search = Search(problem, travel, hubs, Plan.of(problem, travel, entitled, rounds))
    is_early = passes <= passes_that_shorten
    if is_early { search.shorten() }
    var plan = planner.deliver_the_rest(search)
    for number in copy plan.numbers {
      while pass_on(problem, travel, number, edit plan) {}
      if not is_early { redirect(problem, travel, number, edit plan) }
    }

    rounds = plan.rounds()
    if plan.delivered() == got { return rounds }
  }
}

// How much each place has to get, before it has no better claim than any kilogram that's delivered.
pub fn entitlements(problem: Problem, got: [Kg], stock: Kg) -> List<Kg> {
  if got.sum() < stock { return problem.places.map(place => place.need) }
  last = weakest_of_all(problem, got) else return got
  List.filled_by(got.size, place => Claim(problem.places, place, 0).kg_to_match(last))
}

fn weakest_of_all(problem: Problem, got: [Kg]) -> Claim? {
  served = List<Size>.filled_by(got.size, place => place).filter(place => got[place] > 0)
  shares.weakest(served.map(place => Claim(problem.places, place, got[place] - 1)))
}

fn weakest_on(problem: Problem, demand: Demand, stops: [Stop]) -> Claim {
  shares.weakest(stops.map(stop => Claim(problem.places, stop.place, demand.got(stop.place) - 1)))
    else panic("a round has a stop")
}

// The weakest claim on a round and the best that it has time to call at, if that one is the better.
pub fn rival_claims(
  problem: Problem,
  travel: Travel,
  entitled: Demand,
  class: Size,
  stops: [Stop],
  time_left: Int,
) -> (Claim, Claim)? {
  giver = weakest_on(problem, entitled, stops)
  wanted = calls.wanted_within(travel, class, stops, time_left, entitled)
  taker = try shares.best(wanted.map(place => Claim(problem.places, place, entitled.got(place))))
  if taker.beats(giver) { (giver, taker) } else { none }
}

// Passes part of a round's load from the weakest claim on it to the best that it has time to call
// at. Returns true only if that adds a call. Among the calls that it makes already, going on in
// pairs could take a step for each kilogram, so the rest is left to `loads.share_out`.
fn pass_on(problem: Problem, travel: Travel, number: Size, edit plan: Plan) -> Bool {
  Round { truck, stops } = plan.by_number[number]
  class = problem.trucks[truck].class
  (giver, taker) = rival_claims(problem, travel, plan.demand, class, stops, plan.time_left[truck])
    else return false
  is_new_call = stops.all(stop => stop.place != taker.place)
  on_board = stops.sum(stop => if stop.place == giver.place { stop.kg } else { 0 })
  kg = min(taker.kg_to_level(giver), min(on_board, plan.demand.waiting[taker.place]))
  spot = Spot { round: number, position: calls.best_position(travel, class, stops, taker.place) }
  move_kg(problem, travel, giver.place, spot, Stop { place: taker.place, kg }, edit plan)
  is_new_call
}

// Sends the whole drop of a round's weakest claim elsewhere. It goes to the best claim of those
// that beat it for every kilogram, and that the round has time to call at without it.
fn redirect(problem: Problem, travel: Travel, number: Size, edit plan: Plan) {
  Round { truck, stops } = plan.by_number[number]
  (class, giver) = (problem.trucks[truck].class, weakest_on(problem, plan.demand, stops))
  others = stops.filter(stop => stop.place != giver.place)
  kg = load_of(stops) - load_of(others)
  saved = minutes_of(problem, travel, class, stops) - minutes_of(problem, travel, class, others)
  rivals = calls.wanted_within(travel, class, others, plan.time_left[truck] + saved, plan.demand)
    .filter(place => plan.demand.waiting[place] >= kg)
    .map(place => Claim(problem.places, place, plan.demand.got(place)))
    .filter(rival => rival.beats(giver) and rival.kg_to_level(giver) >= kg)
  taker = shares.best(rivals) else return
  among_others = calls.best_position(travel, class, others, taker.place)
  is_after_giver = stops[..among_others].any(stop => stop.place == giver.place)
  spot = Spot { round: number, position: among_others + Int(is_after_giver) }
  move_kg(problem, travel, giver.place, spot, Stop { place: taker.place, kg }, edit plan)
}

// Adds a stop to a round, with kilograms that the round was bringing to `giver`.
fn move_kg(problem: Problem, travel: Travel, giver: Size, spot: Spot, stop: Stop, edit plan: Plan) {
  plan.add_stop(problem, travel, spot, stop)
  plan.take_back(problem, travel, spot.round, Stop { place: giver, kg: stop.kg })
}
