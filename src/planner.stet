// Chooses the rounds, one priority after another.
import ./exchanges
import ./joins
import ./plan { Plan, Round }
import ./problem { Minutes, Priority, Problem, Truck }
import ./top_ups
import ./travel { Travel }
import ./trips { Stop, load_of, minutes_of, priority_of }

pub fn plan(problem: Problem, travel: Travel) -> Plan {
  var plan = Plan(problem)
  kinds = kinds_of_truck(problem)
  for lowest in priorities(problem) {
    // Exchanges save time, which may be enough to deliver more.
    while deliver_more(problem, travel, kinds, lowest, edit plan) {
      exchanges.improve(problem, travel, edit plan)
    }
  }

  plan
}

// Returns false if nothing more could be delivered.
fn deliver_more(
  problem: Problem,
  travel: Travel,
  kinds: [List<Size>],
  lowest: Priority,
  edit plan: Plan,
) -> Bool {
  round_count = plan.rounds.size
  for kind in kinds {
    while add_rounds(problem, travel, kind, lowest, edit plan) {}
  }

  // Topping up splits needs and leaves no room for exchanges, so it's the last resort.
  plan.rounds.size > round_count or top_ups.top_up(problem, travel, lowest, edit plan)
}

// The priorities of the villages that need anything, most urgent first.
fn priorities(problem: Problem) -> List<Priority> {
  var priorities = problem.places.filter(place => place.need > 0).map(place => place.priority)
  priorities.sort()
  priorities.dedup()
  priorities
}

// Groups the trucks that have the same class and capacity, largest first.
fn kinds_of_truck(problem: Problem) -> List<List<Size>> {
  var kinds = Map<(Int, Int), List<Size>>()
  for number, truck in problem.trucks {
    kinds.get_or_insert((truck.class, truck.capacity), []).push(number)
  }

  kinds.values().sorted_by(kind => -problem.trucks[kind[0]].capacity)
}

// Joins what's waiting into trips for one kind of truck, and hands out those that there's time for.
// Each goes to the truck that's free first. Returns false if there were none.
fn add_rounds(
  problem: Problem,
  travel: Travel,
  kind: [Size],
  lowest: Priority,
  edit plan: Plan,
) -> Bool {
  Truck { class, capacity, .. } = problem.trucks[kind[0]]
  time_limit: Minutes = plan.time_left[free_first(kind, plan)]
  loads = plan.waiting_places(problem, lowest)
    .map(place => Stop { place, kg: min(plan.waiting[place], capacity) })
    .filter(stop => minutes_of(problem, travel, class, [stop]) <= time_limit)
  if loads.is_empty() { return false }

  var trips =
    joins.join(problem, travel, joins.Limits { class, capacity, minutes: time_limit }, loads)
  trips.sort_by(stops => {
    kg_per_minute = F64(load_of(stops)) / F64(minutes_of(problem, travel, class, stops))
    (priority_of(problem, stops), -kg_per_minute)
  })

  for stops in take trips {
    truck = free_first(kind, plan)
    if minutes_of(problem, travel, class, stops) <= plan.time_left[truck] {
      plan.add_round(problem, travel, Round { truck, stops })
    }
  }

  true
}

fn free_first(kind: [Size], plan: Plan) -> Size {
  kind.min_by(truck => -plan.time_left[truck]) else panic("a kind has a truck")
}
