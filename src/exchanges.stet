// Improves the rounds by moving a stop elsewhere, or by swapping two. Each stop in turn is scored
// against every position in every round, and makes the exchange that saves the most time.
import hint
import cpu/simd512
import ./board { Board, Drives, Pair }
import ./hubs { Hubs }
import ./plan { Plan, Round, Spot }
import ./problem { Problem, depot }
import ./sieve { Finds, Lane }
import ./travel { Travel }

// A stop that has been found to have no exchange is only scored against lanes that are new since.
pub fn improve(problem: Problem, travel: Travel, hubs: Hubs, edit board: Board, edit plan: Plan) {
  board.catch_up(problem, travel, hubs, plan)
  var cursor = Cursor {}, batch = Batch { found_moves: Finds(), found_swaps: Finds() }
  while batch.score(travel, hubs, board, plan, edit cursor) is some(best) {
    for turn in batch.turns.first_items(best.turn) { board.scored_in[turn.slot] = plan.version }
    if best.saving == 0 {
      batch.turns.remove_range(0, batch.scored)
      continue
    }

    turn = batch.turns[best.turn]
    batch.turns.clear()
    own = board.lanes[turn.slot]
    from = Spot { round: own.round, position: own.position }
    size_before = plan.by_number[best.spot.round].stops.size
    if best.is_swap {
      plan.swap_stops(problem, travel, from, best.spot)
    } else {
      plan.move_stop(problem, travel, from, best.spot)
    }

    // The search goes on from the next lane, counting along the rounds as they are now.
    other = plan.by_number[best.spot.round]
    shift = if best.spot.round < from.round { size_before - other.stops.size } else { 0 }
    cursor = Cursor { nth: turn.nth, position: from.position + 1 + shift }
    board.lay_out(problem, travel, hubs, plan, own.truck)
    if other.truck != own.truck { board.lay_out(problem, travel, hubs, plan, other.truck) }
  }
}

// The next stop to score. A position past a round's return counts on into the next round.
type Cursor { nth: Size = 0, position: Size = 0, rounds_passed: Int = 0 }

// Returns none if every stop has had its turn since the last exchange. The cursor may have begun
// partway through its second round, so it passes two more than there are.
inline fn Cursor.next(edit self, board: Board, plan: Plan) -> Turn? {
  while @rounds_passed < plan.numbers.size + 2 {
    if @nth == plan.numbers.size { (@nth, @position) = (0, 0) }
    number = try plan.numbers.get(@nth)
    Round { truck, stops } = plan.by_number[number]
    if @position >= stops.size {
      (@nth, @position) = (@nth + 1, max(@position - stops.size - 1, 0))
      @rounds_passed += 1
      continue
    }

    (index, place) = (board.first_of[number] + @position, u32(stops[@position].place))
    slot = board.slots_of[truck][index]
    @position += 1
    since = board.scored_in[slot]
    if since < plan.version {
      return Turn {
        slot,
        place,
        index,
        nth: @nth,
        since,
        has_truck_changed: plan.changed_in[truck] > since,
      }
    }
  }

  none
}

// Most stops have no exchange, and working one out mostly waits for memory. So a few are scored at
// once, and if one has an exchange, those after it are scored again.
type Batch {
  turns: List<Turn> = [],
  scored: Size = 0,
  found_moves: Finds,
  found_swaps: Finds,
  moves: List<Move> = [],
  swaps: List<Swap> = [],
}

// An exchange that the sieve has kept. It shortens the driving if its drives take less than
// `limit`.
data Move { moved: Pair, limit: Int, own: u32, other: u32 }
data Swap { there: Pair, here: Pair, limit: Int, own: u32, other: u32 }

// `index` is the stop's among its truck's slots, and `nth` is its round's among all.
data Turn { slot: u32, place: u32, index: Int, nth: Size, since: Int, has_truck_changed: Bool }

// A batch takes more stops until it has this many, or the sieve has kept lanes of this many tiles.
const batch_turns = 12
const batch_finds = 1
const look_ahead = 3
const batch_trials = 12

data Exchange { turn: Size, saving: Int, is_swap: Bool, spot: Spot }

// Of a stop's exchanges that save the same, a move wins over a swap, and then the earliest lane.
fn Exchange.rank(self) -> (Int, Int, Bool, Int, Int) {
  (@turn, -@saving, @is_swap, @spot.round, @spot.position)
}

// Scores the next few stops, and returns the best exchange of the first that has one. If none has,
// its turn is past the last. Returns none if every stop has had its turn since the last exchange.
simd fn Batch.score(
  edit self,
  travel: Travel,
  hubs: Hubs,
  board: Board,
  plan: Plan,
  edit cursor: Cursor,
) -> Exchange? {
  simd512.enable()
  var scored: Size = 0
  @moves.clear()
  @swaps.clear()
  (times, drives) = (travel.times[..], board.drives[..])

  while scored < batch_turns and @moves.size + @swaps.size < batch_trials {
    while @turns.size < scored + look_ahead and cursor.next(board, plan) is some(turn) {
      hubs.prefetch(turn.place)
      board.lanes.prefetch(turn.slot)
      drives.prefetch(turn.slot)
      @turns.push(turn)
    }

    Turn { slot, since, has_truck_changed, .. } = @turns.get(scored) else break
    scored += 1
    own = board.lanes[slot]
    if has_truck_changed {
      for other in board.slots_of[own.truck] {
        times.prefetch(drives[slot].moved(drives[other]).second)
        times.prefetch(drives[slot].here(drives[other]).second)
      }
    }

    board.sieve.sift(hubs, slot, own, since, edit @found_moves, edit @found_swaps)
    if @found_moves.count + @found_swaps.count >= batch_finds { @add_trials(times, drives) }
  }

  if @turns.is_empty() { return none }
  @add_trials(times, drives)
  @scored = scored
  @best_exchange(travel, board)
}

// Asks for the times that each trial will need. A stop's own truck is tried separately, so its
// lanes get a limit of 0 here.
inline fn Batch.add_trials(edit self, times: [i16], drives: [Drives]) {
  edit moves = @moves
  @found_moves.drain((own, other) => {
    (a, b) = (drives[own], drives[other])
    moved = a.moved(b)
    moved.prefetch(times)
    moves.push(Move { moved, limit: a.move_limit(b) * Int(a.truck != b.truck), own, other })
  })

  edit swaps = @swaps
  @found_swaps.drain((own, other) => {
    (a, b) = (drives[own], drives[other])
    (there, here) = (a.there(b), a.here(b))
    there.prefetch(times)
    here.prefetch(times)
    swaps.push(Swap { there, here, limit: a.swap_limit(b) * Int(a.truck != b.truck), own, other })
  })
}

fn Batch.best_exchange(self, travel: Travel, board: Board) -> Exchange {
  hint.no_inline()
  (turns, times, drives) = (@turns[..@scored], travel.times[..], board.drives[..])
  var best = Exchange {
    turn: turns.size,
    saving: 0,
    is_swap: false,
    spot: Spot { round: 0, position: 0 },
  }

  // The sieve tests room and time, which may not matter within a stop's own truck.
  for turn in turns {
    if not turn.has_truck_changed { continue }
    a = drives[turn.slot]
    for index, other in board.slots_of[a.truck] {
      (b, ahead) = (drives[other], index - turn.index)
      if a.moved(b).minutes(times) < a.move_limit(b) * Int((ahead < 0) | (ahead > 1)) {
        consider(edit best, turns, travel, board, turn.slot, other, is_swap: false)
      }

      can_swap = (ahead.abs() > 1) & (b.place != depot)
      if a.there(b).minutes(times) + a.here(b).minutes(times) < a.swap_limit(b) * Int(can_swap) {
        consider(edit best, turns, travel, board, turn.slot, other, is_swap: true)
      }
    }
  }

  for move in @moves {
    if move.moved.minutes(times) < move.limit {
      consider(edit best, turns, travel, board, move.own, move.other, is_swap: false)
    }
  }

  for trial in @swaps {
    if trial.there.minutes(times) + trial.here.minutes(times) < trial.limit {
      consider(edit best, turns, travel, board, trial.own, trial.other, is_swap: true)
    }
  }

  best
}

// Keeps an exchange that shortens the driving, if it fits and is the best so far.
fn consider(
  edit best: Exchange,
  turns: [Turn],
  travel: Travel,
  board: Board,
  own_slot: u32,
  other_slot: u32,
  is_swap: Bool,
) {
  hint.no_inline()
  (own, other) = (board.lanes[own_slot], board.lanes[other_slot])
  saving = if is_swap { swap_saving(travel, own, other) } else { move_saving(travel, own, other) }
  if saving <= 0 { return }
  turn = turns.find_where(turn => turn.slot == own_slot) else panic("a pair is from some turn")
  spot = Spot { round: other.round, position: other.position }
  exchange = Exchange { turn, saving, is_swap, spot }
  if exchange.rank() < best.rank() { best = exchange }
}

// The minutes that it saves to move a stop to just before the other lane, or 0 if it doesn't fit.
inline fn move_saving(travel: Travel, own: Lane, other: Lane) -> Int {
  added = travel.through(other.class, other.before, own.place, other.place)
    + Int(own.unloading)
    - Int(other.drive_in)

  // A saving within one truck's day can't make it late.
  has_room = (other.round == own.round) | (own.kg <= other.room)
  has_time = (other.truck == own.truck) | (added <= other.time_left)
  (Int(own.freed) - added) * Int(has_room & has_time)
}

// The same for a swap of two stops that aren't neighbors. A swap with a neighbor is a move.
inline fn swap_saving(travel: Travel, own: Lane, other: Lane) -> Int {
  added_there = travel.through(other.class, other.before, own.place, other.after)
    + Int(own.unloading)
    - Int(other.visit)
  added_here = Int(travel.from(own.class, own.before)[other.place])
    + Int(travel.to(own.class, own.after)[other.place])
    + Int(other.unloading)
    - Int(own.visit)
  heavier_by = Int(own.kg) - Int(other.kg)
  has_room = (other.round == own.round) | ((heavier_by <= other.room) & (-heavier_by <= own.room))
  has_time =
    (other.truck == own.truck) | ((added_there <= other.time_left) & (added_here <= own.time_left))
  -(added_there + added_here) * Int(has_room & has_time)
}
