// Chooses the rounds. It plans the day in a few ways, and keeps the plan that leaves least unmet.
import parallel
import ./board { Board }
import ./calls
import ./demand { Demand }
import ./exchanges
import ./fleet
import ./hubs { Hubs }
import ./joins { Joiner, Trip }
import ./plan { Plan, Round }
import ./problem { Minutes, Problem, Truck }
import ./shortfalls
import ./takeovers
import ./top_ups
import ./trades
import ./travel { Travel }
import ./trips { Stop }

// - `is_staged` plans each priority before it looks at the next. Otherwise they share trips from
//   the start, which is quicker if there are trucks enough for everyone.
// - `small_first` has the small trucks choose first, so that a parcel can't tie up a large one.
// - `long_first` hands out long trips first, which packs the day better. Otherwise it's those that
//   deliver the most in a minute.
// - `open_first` has the class with more access choose first, of trucks that carry the same. It's
//   quicker to the most urgent, but is then missed where nothing else can go.
table Approach      | is_staged: Bool | small_first: Bool | long_first: Bool | open_first: Bool {
  short_of_time     | true            | false             | false            | false
  just_enough_time  | true            | false             | true             | false
  short_of_capacity | true            | true              | false            | true
  plenty            | false           | false             | true             | false
  long_detours      | true            | false             | true             | true
}

fn Approach.order(self, problem: Problem, travel: Travel, villages: [Size]) -> List<Size> {
  fleet.in_order(problem, travel, villages, @small_first, @open_first)
}

pub fn approach_count() -> Size { Approach.all.size }

// The plan for the whole needs, if the depot never runs out.
pub fn plan(problem: Problem, travel: Travel) -> Plan {
  plan_for(problem, travel, Hubs(problem, travel), Demand(problem))
}

// Of equally good plans, the earlier approach's is kept. Its stops are in their printed order.
pub fn plan_for(problem: Problem, travel: Travel, hubs: Hubs, needs: Demand) -> Plan {
  // The last approach repeats another, unless two classes have trucks that carry the same.
  is_repeat = Approach.long_detours.order(problem, travel, [])
    == Approach.just_enough_time.order(problem, travel, [])
  approaches = Approach.all.filter(approach => approach != :long_detours or not is_repeat)
  var plans = parallel.map(approaches, approach => {
    plan_by(
      approach,
      problem,
      travel,
      hubs,
      Plan(problem, needs),
      Board(problem),
      may_trade: approach.is_staged,
    )
  })

  best = plans.find_min_by(plan => shortcomings(problem, plan)) else panic("there's an approach")
  if approaches[best].is_staged { return plans.swap_remove(best) }

  // With too few trucks, the unstaged plan needs many trades and is seldom kept. So it only makes
  // them once it has been chosen.
  plan_by(:plenty, problem, travel, hubs, plans.swap_remove(best), Board(problem), may_trade: true)
}

// Delivers what more it can, and may shorten the rounds first. If that's nothing, no village's
// kilograms change. Otherwise the villages of the most urgent priority that changes only gain.
// So it trades no drops, which would undo the sharing of a stock.
pub fn carry_on(
  problem: Problem,
  travel: Travel,
  hubs: Hubs,
  take plan: Plan,
  shortens_first: Bool,
) -> Plan {
  var board = Board(problem)
  if shortens_first {
    exchanges.improve(problem, travel, hubs, edit board, edit plan)
  }

  plan_by(:plenty, problem, travel, hubs, plan, board, may_trade: false)
}

// The unmet kilograms at each priority, most urgent first, and then the minutes that are worked.
pub fn shortcomings(problem: Problem, plan: Plan) -> (List<Int>, Int) {
  (plan.demand.unmet(), plan.time_left.sum(left => problem.day.length() - left))
}

// A search for exchanges can move a tiny truck's load onto a large one, which frees the tiny one to
// fetch as little again. That could go on a billion times, so a stage makes only this many searches
// and then just fills the room that's left. Ordinary districts seldom need more than 25.
const max_searches = 200

fn plan_by(
  approach: Approach,
  problem: Problem,
  travel: Travel,
  hubs: Hubs,
  take plan: Plan,
  take board: Board,
  may_trade: Bool,
) -> Plan {
  claim if (old plan).demand.rank_count() > 0 { finish called }

  var joiner = Joiner(problem)
  last_stage = plan.demand.rank_count()

  // The first stage goes by the most urgent villages alone, or the others could change what they
  // get.
  first_order = approach.order(problem, travel, plan.demand.waiting_below(1))
  later_order = approach.order(problem, travel, plan.demand.waiting_below(last_stage))
  for stage in 1..last_stage + 1 {
    invariant last_stage == 0 or stage <= last_stage or is_settled(problem, travel, plan, may_trade)

    if stage < last_stage and not approach.is_staged { continue }
    plan.admit(problem, stage)
    order = if stage == 1 { first_order } else { later_order }
    kinds = fleet.kinds(problem.trucks, order)
    var searches = 0

    // Exchanges save time, which may be enough to deliver more.
    loop {
      round_count = plan.numbers.size
      for kind in kinds {
        while add_rounds(approach, problem, travel, kind, edit joiner, edit plan) {}
      }

      // Topping up splits needs and leaves no room for exchanges, so it's the last resort.
      has_added = plan.numbers.size > round_count or top_ups.top_up(problem, travel, edit plan)
      if not has_added { break }
      searches += 1
      if searches <= max_searches {
        exchanges.improve(problem, travel, hubs, edit board, edit plan)
      }
    }

    // The first stage needs this too, or the most urgent could get less than they would alone.
    if stage == 1 or stage == last_stage {
      while shortfalls.make_up(problem, travel, order, edit plan)
          or takeovers.free_trucks(problem, travel, order, edit plan)
          or (may_trade and trades.trade_up(problem, travel, order, edit plan)) {
        searches += 1
        if searches <= max_searches {
          exchanges.improve(problem, travel, hubs, edit board, edit plan)
        }
      }
    }
  }

  if last_stage == 0 { plan } else { finish(problem, travel, plan, may_trade) }
}

spec fn is_settled(problem: Problem, travel: Travel, plan: Plan, may_trade: Bool) -> Bool {
  shortfalls.are_made_up(problem, travel, plan)
    and takeovers.none_would_help(problem, travel, plan)
    and (not may_trade or trades.none_would_help(problem, travel, plan))
}

// Whatever the searches did, and however soon they were stopped, shortfalls, takeovers and any
// trades had the last word.
fn finish(problem: Problem, travel: Travel, take plan: Plan, may_trade: Bool) -> Plan {
  proved require is_settled(problem, travel, plan, may_trade)

  plan.put_in_passing_order(problem, travel)
  plan
}

// Joins what's waiting into trips for one kind of truck, and hands out those that there's time for.
// Each goes to the truck that's free first. Returns false if there were none.
fn add_rounds(
  approach: Approach,
  problem: Problem,
  travel: Travel,
  kind: [Size],
  edit joiner: Joiner,
  edit plan: Plan,
) -> Bool {
  Truck { class, capacity, .. } = problem.trucks[kind[0]]
  var truck = free_first(kind, plan)
  time_limit: Minutes = plan.time_left[truck]
  loads = calls.places_within(
    travel,
    class,
    [],
    time_limit - problem.day.loading,
    plan.demand.unloading,
  ).map(place => Stop { place, kg: min(plan.demand.waiting[place], capacity) })
  if loads.is_empty() { return false }

  var trips =
    joiner.join(problem, travel, joins.Limits { class, capacity, minutes: time_limit }, loads)
  trips.sort_by_int(trip => -merit(approach, trip))
  trips.sort_by_int(trip => trip.priority)
  for trip in trips {
    if trip.minutes > plan.time_left[truck] { continue }
    plan.add_round(problem, travel, Round { truck, stops: joiner.stops_of(trip) })
    truck = free_first(kind, plan)
  }

  true
}

// Two different rates of kilograms a minute are more than 1 in 1,440 squared apart, so this many
// parts of a kilogram tell them apart.
const parts_of_a_kg = 1 << 21

fn merit(approach: Approach, trip: Trip) -> Int {
  if approach.long_first { trip.minutes } else { trip.kg * parts_of_a_kg / trip.minutes }
}

fn free_first(kind: [Size], plan: Plan) -> Size {
  kind.min_by(truck => -plan.time_left[truck]) else panic("a kind has a truck")
}
