// Improves the rounds by moving a stop elsewhere, or by swapping two. Each stop in turn is scored
// against every position in every round, and makes the exchange that saves the most time.
import ./hubs { Hubs }
import ./plan { Plan, Spot }
import ./problem { Problem, depot }
import ./sieve { Lane, Sieve }
import ./travel { Travel }
import ./trips { load_of }

// The plan, with a lane for each stop and one for each return to the depot. A stop can be moved to
// just before any lane's place. It's kept from one search to the next, and catches up with the
// plan.
pub type Board {
  sieve: Sieve,
  slots_of: List<List<u32>>,  // for each truck, where the sieve has its lanes, in order
  first_of: List<Size>,       // for each round, where its lanes begin among its truck's
  scored_in: List<Int>,       // for each slot, the plan's version when it last had no exchange
  version: Int,
}

pub fn Board.new(problem: Problem) -> Board {
  Board {
    sieve: Sieve(problem),
    slots_of: List.filled(problem.trucks.size, List<u32>()),
    first_of: [],
    scored_in: [],
    version: 0,
  }
}

// An exchange's score depends only on its two trucks. So once a stop has been found to have no
// exchange, it's only scored against trucks that have changed since, until its own truck changes.
pub fn Board.improve(edit self, problem: Problem, travel: Travel, hubs: Hubs, edit plan: Plan) {
  @first_of.grow_to(plan.by_number.size, 0)
  for truck, version in plan.changed_in {
    if version > @version { @lay_out(problem, travel, hubs, plan, truck) }
  }

  // The search goes on from the next lane, counting along the rounds as they are after an exchange.
  // That may skip stops in two rounds, so it ends only when it has passed those again.
  var nth: Size = 0, position = 0, rounds_unimproved = 0
  while rounds_unimproved < plan.numbers.size + 2 and not plan.numbers.is_empty() {
    if nth == plan.numbers.size { (nth, position) = (0, 0) }
    number = plan.numbers[nth]
    (truck, stop_count) = (plan.by_number[number].truck, plan.by_number[number].stops.size)
    if position >= stop_count {
      (nth, position) = (nth + 1, max(position - stop_count - 1, 0))
      rounds_unimproved += 1
      continue
    }

    slot = @slots_of[truck][@first_of[number] + position]
    own = Spot { round: number, position }
    position += 1
    since = replace(edit @scored_in[slot], plan.version)
    if since == plan.version { continue }
    best = @best_exchange(problem, travel, hubs, slot, since)
    if best.saving == 0 { continue }

    size_before = plan.by_number[best.spot.round].stops.size
    if best.is_swap {
      plan.swap_stops(problem, travel, own, best.spot)
    } else {
      plan.move_stop(problem, travel, own, best.spot)
    }

    other = plan.by_number[best.spot.round]
    if best.spot.round < number { position += size_before - other.stops.size }
    @lay_out(problem, travel, hubs, plan, truck)
    if other.truck != truck { @lay_out(problem, travel, hubs, plan, other.truck) }
    rounds_unimproved = 0
  }

  @version = plan.version
}

// Stands for the version in which a new lane was scored.
const unscored = -1

// Replaces one truck's lanes.
fn Board.lay_out(edit self, problem: Problem, travel: Travel, hubs: Hubs, plan: Plan, truck: Size) {
  edit slots = @slots_of[truck]
  for slot in slots { @sieve.remove(slot) }
  slots.clear()
  (class, capacity) = (problem.trucks[truck].class, problem.trucks[truck].capacity)
  for number in plan.numbers_of[truck] {
    stops = plan.by_number[number].stops
    room = i32(capacity - load_of(stops))
    @first_of[number] = slots.size
    var before: Size = depot, here = stops[0].place
    var drive_in = travel.minutes(class, depot, here)
    for position in 0..=stops.size {
      after = stops.get(position + 1)?.place else depot
      drive_out = travel.minutes(class, here, after)
      unloading = problem.places[here].unloading
      slot = @sieve.add(hubs, plan.version, Lane {
        class: u32(class),
        truck: u32(truck),
        round: u32(number),
        position: u32(position),
        before: u32(before),
        place: u32(here),
        after: u32(after),
        kg: i32(stops.get(position)?.kg else 0),
        room,
        unloading: i16(unloading),
        drive_in: i16(drive_in),
        visit: i16(drive_in + unloading + drive_out),
        time_left: i16(plan.time_left[truck]),
      })

      slots.push(slot)
      if slot >= @scored_in.size { @scored_in.grow_to(@sieve.lanes.size, unscored) }
      @scored_in[slot] = unscored
      (before, here, drive_in) = (here, after, drive_out)
    }
  }
}

data Exchange { saving: Int, is_swap: Bool, spot: Spot }

// Of exchanges that save the same, a move wins over a swap, and then the earliest lane.
fn Exchange.rank(self) -> (Int, Bool, Int, Int) {
  (-@saving, @is_swap, @spot.round, @spot.position)
}

inline fn Exchange.consider(edit self, saving: Int, is_swap: Bool, lane: Lane) {
  if saving <= 0 { return }
  other = Exchange { saving, is_swap, spot: Spot { round: lane.round, position: lane.position } }

  if other.rank() < @rank() { self = other }
}

// Looks at the lanes that were laid out after version `since`. The saving is 0 if there's none.
fn Board.best_exchange(
  edit self,
  problem: Problem,
  travel: Travel,
  hubs: Hubs,
  slot: u32,
  since: Int,
) -> Exchange {
  own = @sieve.lanes[slot]
  freed_loading = if own.is_only_stop() { problem.day.loading } else { 0 }
  freed = Int(own.visit) + freed_loading - travel.minutes(own.class, own.before, own.after)
  var best = Exchange { saving: 0, is_swap: false, spot: Spot { round: 0, position: 0 } }
  @sieve.sift(problem, hubs, own, freed, since)
  lanes = @sieve.lanes[..]
  @sieve.moves.each(other => {
    best.consider(move_saving(travel, own, freed, lanes[other]), false, lanes[other])
  })

  @sieve.swaps.each(other => {
    best.consider(swap_saving(travel, own, lanes[other]), true, lanes[other])
  })

  // The sieve tests room and time, which may not matter within the stop's own truck.
  if since == unscored {
    for other in @slots_of[own.truck] {
      best.consider(move_saving(travel, own, freed, lanes[other]), false, lanes[other])
      best.consider(swap_saving(travel, own, lanes[other]), true, lanes[other])
    }
  }

  best
}

// The minutes that it saves to move a stop to just before the other lane, or 0 if it doesn't fit.
inline fn move_saving(travel: Travel, own: Lane, freed: Int, other: Lane) -> Int {
  added = travel.through(other.class, other.before, own.place, other.place)
    + Int(own.unloading)
    - Int(other.drive_in)
  apart = Int(other.position) - Int(own.position)
  is_same_round = other.round == own.round
  is_in_place = is_same_round & (apart >= 0) & (apart <= 1)

  // A saving within one truck's day can't make it late.
  has_room = is_same_round | (own.kg <= other.room)
  has_time = (other.truck == own.truck) | (added <= other.time_left)
  (freed - added) * Int(has_room & has_time & (not is_in_place))
}

// The same for a swap. A swap with a neighbor is one of the moves.
inline fn swap_saving(travel: Travel, own: Lane, other: Lane) -> Int {
  added_there = travel.through(other.class, other.before, own.place, other.after)
    + Int(own.unloading)
    - Int(other.visit)
  added_here = Int(travel.from(own.class, own.before)[other.place])
    + Int(travel.to(own.class, own.after)[other.place])
    + Int(other.unloading)
    - Int(own.visit)
  is_same_round = other.round == own.round
  is_apart = (not is_same_round) | ((Int(other.position) - Int(own.position)).abs() > 1)
  heavier_by = Int(own.kg) - Int(other.kg)
  has_room = is_same_round | ((heavier_by <= other.room) & (-heavier_by <= own.room))
  has_time =
    (other.truck == own.truck) | ((added_there <= other.time_left) & (added_here <= own.time_left))
  -(added_there + added_here) * Int((other.kg > 0) & is_apart & has_room & has_time)
}
