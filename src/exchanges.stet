// Improves the rounds by moving a stop elsewhere, or by swapping two. Each stop in turn is scored
// against every position in every round, and makes the exchange that saves the most time.
import cpu/simd512
import ./board { Board }
import ./hubs { Hubs }
import ./plan { Plan, Round, Spot }
import ./problem { Problem, depot }
import ./sieve { Finds, Lane }
import ./travel { Drives, Travel }

// A stop that has been found to have no exchange is only scored against lanes that are new since.
pub fn improve(problem: Problem, travel: Travel, hubs: Hubs, edit board: Board, edit plan: Plan) {
  board.catch_up(problem, travel, hubs, plan)
  var cursor = Cursor {}, batch = Batch { found_moves: Finds(), found_swaps: Finds() }
  while batch.score(travel, hubs, board, plan, edit cursor) is some(best) {
    for turn in batch.turns.first_items(best.turn) { board.scored_in[turn.slot] = plan.version }
    if best.saving == 0 {
      batch.turns.remove_range(0, batch.scored)
      continue
    }

    turn = batch.turns[best.turn]
    batch.turns.clear()
    own = board.lanes[turn.slot]
    from = Spot { round: own.round, position: own.position }
    size_before = plan.by_number[best.spot.round].stops.size
    if best.is_swap {
      plan.swap_stops(problem, travel, from, best.spot)
    } else {
      plan.move_stop(problem, travel, from, best.spot)
    }

    // The search goes on from the next lane, counting along the rounds as they are now.
    other = plan.by_number[best.spot.round]
    shift = if best.spot.round < from.round { size_before - other.stops.size } else { 0 }
    cursor = Cursor { nth: turn.nth, position: from.position + 1 + shift }
    board.lay_out(problem, travel, hubs, plan, own.truck)
    if other.truck != own.truck { board.lay_out(problem, travel, hubs, plan, other.truck) }
  }
}

// The next stop to score. A position past a round's return counts on into the next round.
type Cursor { nth: Size = 0, position: Size = 0, rounds_passed: Int = 0 }

// Returns none if every stop has had its turn since the last exchange. The cursor may have begun
// partway through its second round, so it passes two more than there are.
inline fn Cursor.next(edit self, board: Board, plan: Plan) -> Turn? {
  while @rounds_passed < plan.numbers.size + 2 {
    if @nth == plan.numbers.size { (@nth, @position) = (0, 0) }
    number = try plan.numbers.get(@nth)
    Round { truck, stops } = plan.by_number[number]
    if @position >= stops.size {
      (@nth, @position) = (@nth + 1, max(@position - stops.size - 1, 0))
      @rounds_passed += 1
      continue
    }

    (index, place) = (board.first_of[number] + @position, u32(stops[@position].place))
    slot = board.slots_of[truck][index]
    @position += 1
    since = board.scored_in[slot]
    if since < plan.version {
      return Turn {
        slot,
        place,
        index,
        nth: @nth,
        since,
        has_truck_changed: plan.changed_in[truck] > since,
      }
    }
  }

  none
}

// A stop to be scored. `index` is its own among its truck's slots, and `nth` is its round's among
// all.
data Turn { slot: u32, place: u32, index: Int, nth: Size, since: Int, has_truck_changed: Bool }

// Exchanges that the sieve has kept. One is worth working out if its drives take less than its
// limits. `there` is the stop's drives in the other round, and `here` is the other stop's in this.
data Move { there: Drives, limit: Int, turn: u32, other: u32 }

data Swap {
  there: Drives,
  here: Drives,
  limit: Int,
  there_limit: Int,
  here_limit: Int,
  turn: u32,
  other: u32,
}

// Most stops have no exchange, and working one out mostly waits for memory. So a few are scored at
// once, and if one has an exchange, those after it are scored again.
type Batch {
  turns: List<Turn> = [],  // the first `scored` of these are the batch, and the rest come next
  scored: Size = 0,
  moves: List<Move> = [],
  swaps: List<Swap> = [],
  found_moves: Finds,
  found_swaps: Finds,
}

// A batch takes more stops until it has this many, or this many exchanges to try.
const batch_turns = 12
const batch_trials = 12

// How many turns ahead a stop's memory is asked for.
const look_ahead = 3

data Exchange { turn: Size, saving: Int, is_swap: Bool, spot: Spot }

// Of a stop's exchanges that save the same, a move wins over a swap, and then the earliest lane.
fn Exchange.rank(self) -> (Int, Int, Bool, Int, Int) {
  (@turn, -@saving, @is_swap, @spot.round, @spot.position)
}

fn Exchange.consider(edit self, turn: Size, saving: Int, is_swap: Bool, other: Lane) {
  spot = Spot { round: other.round, position: other.position }
  exchange = Exchange { turn, saving, is_swap, spot }
  if exchange.rank() < @rank() { self = exchange }
}

// Scores the next few stops, and returns the best exchange of the first that has one. If none has,
// it saves 0. Returns none if every stop has had its turn since the last exchange.
simd fn Batch.score(
  edit self,
  travel: Travel,
  hubs: Hubs,
  board: Board,
  plan: Plan,
  edit cursor: Cursor,
) -> Exchange? {
  simd512.enable()
  @moves.clear()
  @swaps.clear()
  lanes = board.lanes[..]
  var scored: Size = 0
  while scored < batch_turns and @moves.size + @swaps.size < batch_trials {
    while @turns.size < scored + look_ahead and cursor.next(board, plan) is some(turn) {
      hubs.prefetch(turn.place)
      lanes.prefetch(turn.slot)
      @turns.push(turn)
    }

    Turn { slot, since, has_truck_changed, .. } = @turns.get(scored) else break
    own = lanes[slot]
    if has_truck_changed {
      for other in board.slots_of[own.truck] {
        travel.prefetch(travel.between(own.class, own.place, lanes[other].place, own.after))
      }
    }

    board.sieve.sift(hubs, slot, own, since, edit @found_moves, edit @found_swaps)
    @add_trials(travel, lanes, own, u32(scored))
    scored += 1
  }

  @scored = scored
  if scored == 0 { none } else { @best_exchange(travel, board) }
}

// Asks for the times that each trial will need. The stop's own truck is tried separately, so its
// lanes get a limit of 0 here.
inline fn Batch.add_trials(edit self, travel: Travel, lanes: [Lane], own: Lane, turn: u32) {
  edit moves = @moves
  @found_moves.drain(slot => {
    other = lanes[slot]
    there = travel.through(other.class, other.before, own.place, other.place)
    travel.prefetch(there)
    limit = Int(other.drive_in) - Int(own.unloading) + min(Int(own.freed), Int(other.time_left) + 1)
    moves.push(Move { there, limit: limit * Int(other.truck != own.truck), turn, other: slot })
  })

  edit swaps = @swaps
  @found_swaps.drain(slot => {
    other = lanes[slot]
    there = travel.through(other.class, other.before, own.place, other.after)
    here = travel.between(own.class, own.before, other.place, own.after)
    travel.prefetch(there)
    travel.prefetch(here)
    (as_there, as_here) =
      (Int(other.visit) - Int(own.unloading), Int(own.visit) - Int(other.unloading))
    swaps.push(Swap {
      there,
      here,
      limit: (as_there + as_here) * Int(other.truck != own.truck),
      there_limit: as_there + Int(other.time_left) + 1,
      here_limit: as_here + Int(own.time_left) + 1,
      turn,
      other: slot,
    })
  })
}

fn Batch.best_exchange(self, travel: Travel, board: Board) -> Exchange {
  lanes = board.lanes[..]
  var best = Exchange {
    turn: @scored,
    saving: 0,
    is_swap: false,
    spot: Spot { round: 0, position: 0 },
  }

  for number, turn in @turns[..@scored] {
    if turn.has_truck_changed { try_own_truck(travel, board, number, turn, edit best) }
  }

  for move in @moves {
    there = travel.minutes_of(move.there)
    if there >= move.limit { continue }
    (own, other) = (lanes[@turns[move.turn].slot], lanes[move.other])
    if own.kg <= other.room {
      best.consider(move.turn, move_saving(own, other, there), is_swap: false, other)
    }
  }

  for trial in @swaps {
    (there, here) = (travel.minutes_of(trial.there), travel.minutes_of(trial.here))
    if (there + here < trial.limit) & (there < trial.there_limit) & (here < trial.here_limit) {
      (own, other) = (lanes[@turns[trial.turn].slot], lanes[trial.other])
      if have_room_to_swap(own, other) {
        best.consider(trial.turn, trial.limit - there - here, is_swap: true, other)
      }
    }
  }

  best
}

// A saving within one truck's day can't make it late, nor can one within a round overload it. A
// stop isn't moved to where it is, and a swap with a neighbor is one of the moves.
inline fn try_own_truck(
  travel: Travel,
  board: Board,
  number: Size,
  turn: Turn,
  edit best: Exchange,
) {
  own = board.lanes[turn.slot]
  for index, slot in board.slots_of[own.truck] {
    (other, ahead) = (board.lanes[slot], index - turn.index)
    is_same_round = other.round == own.round
    moved = travel.minutes_of(travel.through(own.class, other.before, own.place, other.place))
    can_move = ((ahead < 0) | (ahead > 1)) & (is_same_round | (own.kg <= other.room))
    if can_move & (move_saving(own, other, moved) > 0) {
      best.consider(number, move_saving(own, other, moved), is_swap: false, other)
    }

    there = travel.minutes_of(travel.through(own.class, other.before, own.place, other.after))
    here = travel.minutes_of(travel.between(own.class, own.before, other.place, own.after))
    saving =
      Int(own.visit) + Int(other.visit) - Int(own.unloading) - Int(other.unloading) - there - here
    if (saving > 0) & (ahead.abs() > 1) & (other.place != depot)
        and (is_same_round or have_room_to_swap(own, other)) {
      best.consider(number, saving, is_swap: true, other)
    }
  }
}

// The minutes that it saves to move a stop to just before the other lane, by these drives.
inline fn move_saving(own: Lane, other: Lane, drives: Int) -> Int {
  Int(own.freed) + Int(other.drive_in) - Int(own.unloading) - drives
}

inline fn have_room_to_swap(a: Lane, b: Lane) -> Bool {
  heavier_by = Int(a.kg) - Int(b.kg)
  (heavier_by <= b.room) & (-heavier_by <= a.room)
}
