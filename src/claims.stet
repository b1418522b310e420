// Judges the villages' claims to the stock, by what the rounds bring them so far. This is rule 13
// of NOTES.md, which evening out a stock brings about, and which no turn may break.
import ./calls
import ./demand { Demand }
import ./problem { Kg, Problem }
import ./shares { Claim }
import ./travel { Travel }
import ./trips { Stop }

// How much each place has to get, before it has no better claim than any kilogram that's delivered.
pub fn entitlements(problem: Problem, got: [Kg], stock: Kg) -> List<Kg> {
  if got.sum() < stock { return problem.places.map(place => place.need) }
  last = weakest_of_all(problem, got) else return got
  List.filled_by(got.size, place => Claim(problem.places, place, 0).kg_to_match(last))
}

// The weakest claim that any village has to the last kilogram that it gets.
pub fn weakest_of_all(problem: Problem, got: [Kg]) -> Claim? {
  served = List<Size>.filled_by(got.size, place => place).filter(place => got[place] > 0)
  shares.weakest(served.map(place => Claim(problem.places, place, got[place] - 1)))
}

// The same, of the villages on one round.
pub fn weakest_on(problem: Problem, entitled: Demand, stops: [Stop]) -> Claim {
  shares.weakest(stops.map(stop => Claim(problem.places, stop.place, entitled.got(stop.place) - 1)))
    else panic("a round has a stop")
}

// The village's claim to one more kilogram.
pub fn to_more(problem: Problem, entitled: Demand, place: Size) -> Claim {
  Claim(problem.places, place, entitled.got(place))
}

// The weakest claim on a round and the best that it has time to call at, if that one is the better.
pub fn rivals(
  problem: Problem,
  travel: Travel,
  entitled: Demand,
  class: Size,
  stops: [Stop],
  spare: Int,
) -> (Claim, Claim)? {
  giver = weakest_on(problem, entitled, stops)
  wanted = calls.wanted_within(travel, class, stops, spare, entitled)
  taker = try shares.best(wanted.map(place => to_more(problem, entitled, place)))
  if taker.beats(giver) { (giver, taker) } else { none }
}
