// Improves the rounds by moving a stop elsewhere, or by swapping two. Each stop in turn is scored
// against every position in every round, and makes the exchange that saves the most time.
import hint
import cpu/simd512
import ./hubs { Hubs }
import ./plan { Plan, Round, Spot }
import ./problem { Problem, depot }
import ./sieve { Finds, Lane, Sieve }
import ./travel { Travel }
import ./trips { load_of }

// The plan, with a lane for each stop and one for each return to the depot. A stop can be moved to
// just before any lane's place. It's kept from one search to the next, and catches up with the
// plan.
pub type Board {
  sieve: Sieve,
  slots_of: List<List<u32>>,  // for each truck, where the sieve has its lanes, in order
  first_of: List<Size>,       // for each round, where its lanes begin among its truck's
  scored_in: List<Int>,       // for each slot, the plan's version when it last had no exchange
  version: Int,
}

pub fn Board.new(problem: Problem) -> Board {
  Board {
    sieve: Sieve(problem),
    slots_of: List.filled(problem.trucks.size, List<u32>()),
    first_of: [],
    scored_in: [],
    version: 0,
  }
}

// An exchange's score depends only on its two trucks. So once a stop has been found to have no
// exchange, it's only scored against trucks that have changed since, until its own truck changes.
pub fn Board.improve(edit self, problem: Problem, travel: Travel, hubs: Hubs, edit plan: Plan) {
  @first_of.grow_to(plan.by_number.size, 0)
  for truck, version in plan.changed_in {
    if version > @version { @lay_out(problem, travel, hubs, plan, truck) }
  }

  var cursor = Cursor {}, batch = Batch.new()
  while @fill_batch(travel, hubs, plan, edit cursor, edit batch) {
    best = batch.best_exchange(travel, @sieve.lanes)
    for turn in batch.turns.first_items(best.turn) { @scored_in[turn.slot] = plan.version }
    turn = batch.turns.get(best.turn) else continue
    own = @sieve.lanes[turn.slot]
    from = Spot { round: own.round, position: own.position }
    size_before = plan.by_number[best.spot.round].stops.size
    if best.is_swap {
      plan.swap_stops(problem, travel, from, best.spot)
    } else {
      plan.move_stop(problem, travel, from, best.spot)
    }

    // The search goes on from the next lane, counting along the rounds as they are now.
    other = plan.by_number[best.spot.round]
    shift = if best.spot.round < from.round { size_before - other.stops.size } else { 0 }
    cursor = Cursor { nth: turn.nth, position: from.position + 1 + shift }
    @lay_out(problem, travel, hubs, plan, own.truck)
    if other.truck != own.truck { @lay_out(problem, travel, hubs, plan, other.truck) }
  }

  @version = plan.version
}

// The next stop to score. A position past a round's return counts on into the next round.
type Cursor { nth: Size = 0, position: Size = 0, rounds_passed: Int = 0 }

// Most stops have no exchange, and scoring one mostly waits for memory. So a few are scored at
// once, and if one has an exchange, those after it are scored again.
type Batch {
  turns: List<Turn> = [],
  moves: List<Pair> = [],
  swaps: List<Pair> = [],
  found_moves: Finds,
  found_swaps: Finds,
}

fn Batch.new() -> Batch { Batch { found_moves: Finds(), found_swaps: Finds() } }

data Turn { slot: u32, nth: Size }
data Pair { own: u32, other: u32 }

// A batch takes more stops until it has about this many pairs.
const batch_pairs = 24
const batch_turns = 16

// Returns false if every stop has had its turn since the last exchange. The cursor may have begun
// partway through its second round, so that takes two rounds more than there are.
simd fn Board.fill_batch(
  self,
  travel: Travel,
  hubs: Hubs,
  plan: Plan,
  edit cursor: Cursor,
  edit batch: Batch,
) -> Bool {
  simd512.enable()
  batch.turns.clear()
  batch.moves.clear()
  batch.swaps.clear()
  lanes = @sieve.lanes[..]
  while cursor.rounds_passed < plan.numbers.size + 2
      and batch.turns.size < batch_turns
      and batch.moves.size + batch.swaps.size < batch_pairs {
    if cursor.nth == plan.numbers.size { (cursor.nth, cursor.position) = (0, 0) }
    number = plan.numbers.get(cursor.nth) else break
    Round { truck, stops } = plan.by_number[number]
    if cursor.position >= stops.size {
      (cursor.nth, cursor.position) = (cursor.nth + 1, max(cursor.position - stops.size - 1, 0))
      cursor.rounds_passed += 1
      continue
    }

    slot = @slots_of[truck][@first_of[number] + cursor.position]
    cursor.position += 1
    since = @scored_in[slot]
    if since == plan.version { continue }
    batch.turns.push(Turn { slot, nth: cursor.nth })
    @sieve.sift(hubs, slot, since, edit batch.found_moves, edit batch.found_swaps)

    own = lanes[slot]
    batch.found_moves.drain((_, other) => {
      lane = lanes[other]
      travel.prefetch_through(lane.class, lane.before, own.place, lane.place)
      batch.moves.push(Pair { own: slot, other })
    })

    batch.found_swaps.drain((_, other) => {
      lane = lanes[other]
      travel.prefetch_through(lane.class, lane.before, own.place, lane.after)
      travel.prefetch_around(own.class, own.before, lane.place, own.after)
      batch.swaps.push(Pair { own: slot, other })
    })

    // The sieve tests room and time, which may not matter within the stop's own truck.
    if since == unscored {
      for other in @slots_of[truck] {
        lane = lanes[other]
        travel.prefetch_through(lane.class, lane.before, own.place, lane.place)
        travel.prefetch_around(own.class, own.before, lane.place, own.after)
        batch.moves.push(Pair { own: slot, other })
        batch.swaps.push(Pair { own: slot, other })
      }
    }
  }

  not batch.turns.is_empty()
}

// Stands for the version in which a new lane was scored.
const unscored = -1

// Replaces one truck's lanes.
fn Board.lay_out(edit self, problem: Problem, travel: Travel, hubs: Hubs, plan: Plan, truck: Size) {
  edit slots = @slots_of[truck]
  for slot in slots { @sieve.remove(slot) }
  slots.clear()
  (class, capacity) = (problem.trucks[truck].class, problem.trucks[truck].capacity)
  for number in plan.numbers_of[truck] {
    stops = plan.by_number[number].stops
    room = i32(capacity - load_of(stops))
    @first_of[number] = slots.size
    var before: Size = depot, here = stops[0].place
    var drive_in = travel.minutes(class, depot, here)
    for position in 0..=stops.size {
      after = stops.get(position + 1)?.place else depot
      drive_out = travel.minutes(class, here, after)
      unloading = problem.places[here].unloading
      visit = drive_in + unloading + drive_out
      freed_loading = if stops.size == 1 { problem.day.loading } else { 0 }
      slot = @sieve.add(problem, hubs, plan.version, Lane {
        class: u32(class),
        truck: u32(truck),
        round: u32(number),
        position: u32(position),
        before: u32(before),
        place: u32(here),
        after: u32(after),
        kg: i32(stops.get(position)?.kg else 0),
        room,
        unloading: i16(unloading),
        drive_in: i16(drive_in),
        visit: i16(visit),
        time_left: i16(plan.time_left[truck]),
        freed: i16(visit + freed_loading - travel.minutes(class, before, after)),
      })

      slots.push(slot)
      if slot >= @scored_in.size { @scored_in.grow_to(@sieve.lanes.size, unscored) }
      @scored_in[slot] = unscored
      (before, here, drive_in) = (here, after, drive_out)
    }
  }
}

data Exchange { turn: Size, saving: Int, is_swap: Bool, spot: Spot }

// Of a stop's exchanges that save the same, a move wins over a swap, and then the earliest lane.
fn Exchange.rank(self) -> (Int, Int, Bool, Int, Int) {
  (@turn, -@saving, @is_swap, @spot.round, @spot.position)
}

// The best exchange of the first stop that has one. If none has, its turn is past the last.
fn Batch.best_exchange(self, travel: Travel, lanes: [Lane]) -> Exchange {
  hint.no_inline()
  var best = Exchange {
    turn: @turns.size,
    saving: 0,
    is_swap: false,
    spot: Spot { round: 0, position: 0 },
  }

  for pair in @moves {
    saving = move_saving(travel, lanes[pair.own], lanes[pair.other])
    if saving > 0 { @consider(edit best, pair, lanes, saving, is_swap: false) }
  }

  for pair in @swaps {
    saving = swap_saving(travel, lanes[pair.own], lanes[pair.other])
    if saving > 0 { @consider(edit best, pair, lanes, saving, is_swap: true) }
  }

  best
}

fn Batch.consider(
  self,
  edit best: Exchange,
  pair: Pair,
  lanes: [Lane],
  saving: Int,
  is_swap: Bool,
) {
  hint.no_inline()
  turn = @turns.find_where(turn => turn.slot == pair.own) else panic("a pair is from some turn")
  spot = Spot { round: lanes[pair.other].round, position: lanes[pair.other].position }
  exchange = Exchange { turn, saving, is_swap, spot }
  if exchange.rank() < best.rank() { best = exchange }
}

// The minutes that it saves to move a stop to just before the other lane, or 0 if it doesn't fit.
inline fn move_saving(travel: Travel, own: Lane, other: Lane) -> Int {
  added = travel.through(other.class, other.before, own.place, other.place)
    + Int(own.unloading)
    - Int(other.drive_in)
  apart = Int(other.position) - Int(own.position)
  is_same_round = other.round == own.round
  is_in_place = is_same_round & (apart >= 0) & (apart <= 1)

  // A saving within one truck's day can't make it late.
  has_room = is_same_round | (own.kg <= other.room)
  has_time = (other.truck == own.truck) | (added <= other.time_left)
  (Int(own.freed) - added) * Int(has_room & has_time & (not is_in_place))
}

// The same for a swap. A swap with a neighbor is one of the moves.
inline fn swap_saving(travel: Travel, own: Lane, other: Lane) -> Int {
  added_there = travel.through(other.class, other.before, own.place, other.after)
    + Int(own.unloading)
    - Int(other.visit)
  added_here = Int(travel.from(own.class, own.before)[other.place])
    + Int(travel.to(own.class, own.after)[other.place])
    + Int(other.unloading)
    - Int(own.visit)
  is_same_round = other.round == own.round
  is_apart = (not is_same_round) | ((Int(other.position) - Int(own.position)).abs() > 1)
  heavier_by = Int(own.kg) - Int(other.kg)
  has_room = is_same_round | ((heavier_by <= other.room) & (-heavier_by <= own.room))
  has_time =
    (other.truck == own.truck) | ((added_there <= other.time_left) & (added_here <= own.time_left))
  -(added_there + added_here) * Int((other.kg > 0) & is_apart & has_room & has_time)
}
