// Joins what's waiting into trips, and hands them out to the trucks as new rounds.
import ./calls
import ./fleet
import ./joins { Joiner, Trip }
import ./plan { Plan, Round }
import ./problem { Minutes, Problem, Truck }
import ./travel { Travel }
import ./trips { Stop }

// Which trucks choose first, and which trips they choose.
// - `small_first` has the small trucks choose first, so that a parcel can't tie up a large one.
// - `long_first` hands out long trips first, which packs the day better. Otherwise it's those that
//   deliver the most in a minute.
// - `open_first` has the class with more access choose first, of trucks that carry the same. It's
//   quicker to the most urgent, but is then missed where nothing else can go.
pub table Handout | small_first: Bool | long_first: Bool | open_first: Bool {
  most_per_minute | false             | false            | false
  long_trips      | false             | true             | false
  small_trucks    | true              | false            | true
  open_classes    | false             | true             | true
}

// The order in which the trucks choose, when it's these villages that are waiting.
pub fn Handout.order(self, problem: Problem, travel: Travel, villages: [Size]) -> List<Size> {
  claim fleet.has_every_truck(problem, result)

  fleet.in_order(problem, travel, villages, @small_first, @open_first)
}

// Joins what's waiting into trips for one kind of truck, and hands out those that there's time for.
// Each goes to the truck that's free first. Returns false if there were none.
pub fn add_rounds(
  handout: Handout,
  problem: Problem,
  travel: Travel,
  kind: [Size],
  edit joiner: Joiner,
  edit plan: Plan,
) -> Bool {
  Truck { class, capacity, .. } = problem.trucks[kind[0]]
  var truck = free_first(kind, plan)
  time_limit: Minutes = plan.time_left[truck]
  loads = calls.places_within(
    travel,
    class,
    [],
    time_limit - problem.day.loading,
    plan.demand.unloading,
  ).map(place => Stop { place, kg: min(plan.demand.waiting[place], capacity) })
  if loads.is_empty() { return false }

  var trips =
    joiner.join(problem, travel, joins.Limits { class, capacity, minutes: time_limit }, loads)
  trips.sort_by_int(trip => -merit(handout, trip))
  trips.sort_by_int(trip => trip.priority)
  for trip in trips {
    if trip.minutes > plan.time_left[truck] { continue }
    plan.add_round(problem, travel, Round { truck, stops: joiner.stops_of(trip) })
    truck = free_first(kind, plan)
  }

  true
}

// Two different rates of kilograms a minute are more than 1 in 1,440 squared apart, so this many
// parts of a kilogram tell them apart.
const parts_of_a_kg = 1 << 21

fn merit(handout: Handout, trip: Trip) -> Int {
  if handout.long_first { trip.minutes } else { trip.kg * parts_of_a_kg / trip.minutes }
}

fn free_first(kind: [Size], plan: Plan) -> Size {
  kind.min_by(truck => -plan.time_left[truck]) else panic("a kind has a truck")
}
