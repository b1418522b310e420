// Improves the rounds by moving a stop elsewhere, or by swapping two. Each stop in turn is scored
// against every position in every round, and makes the exchange that saves the most time.
import cpu/simd
import ./lanes { gather, load, padded, tile }
import ./plan { Change, Plan }
import ./problem { Problem, depot }
import ./travel { Travel }
import ./trips { load_of }

// The rounds laid end to end, with a lane for each stop and one for each return to the depot. A
// stop can be moved to just before any lane's place. The padding has no room for anything.
type Board {
  count: Size,
  round: List<i32>,
  truck: List<i32>,
  position: List<i32>,
  place: List<i32>,
  key_before: List<i32>,  // Travel's keys, in this truck's class, for three places in a row
  key_here: List<i32>,
  key_after: List<i32>,
  kg: List<i32>,  // 0 for a return
  unloading: List<i32>,
  drive_in: List<i32>,    // minutes from the place before to here
  visit: List<i32>,       // minutes from the place before to the place after
  room: List<i32>,        // kilograms more that the round could take
  time_left: List<i32>,   // minutes more that the truck could work
  nth: List<Size>,        // counts the lanes of each truck
  changed_in: List<Int>,  // for each tile, the last version that changed one of its trucks
}

// Of exchanges that save the same, a move wins over a swap, and then the earliest lane.
//
// An exchange's score depends only on its two trucks. So once a stop has been found to have no
// exchange, it's only scored against trucks that have changed since, until its own truck changes.
// `settled` is a version of the plan in which no stop had one, such as 0.
pub fn improve(problem: Problem, travel: Travel, settled: Int, edit plan: Plan) {
  var scored_in = List.filled(problem.trucks.size, List<Int>())  // by truck, and its nth lane
  var board = Board(problem, travel, plan)
  var moves = List.filled(board.round.size, i32(0)), swaps = copy moves
  var lane: Size = 0, unimproved = 0
  while unimproved < board.count {
    unimproved += 1
    if board.kg[lane] > 0 {
      truck = board.truck[lane]
      scored_in[truck].grow_to(max(scored_in[truck].size, board.nth[lane] + 1), settled)
      last_scored = replace(edit scored_in[truck][board.nth[lane]], plan.version)
      since = if plan.changed_in[truck] > last_scored { 0 } else { last_scored }
      could_save = board.score(lane, since, problem, travel, plan, edit moves, edit swaps)
      if could_save and best_exchange(board, plan, lane, moves, swaps) is some(changes) {
        plan.change(problem, travel, changes)
        board = Board(problem, travel, plan)
        moves.truncate(board.round.size)
        swaps.truncate(board.round.size)
        unimproved = 0
      }
    }

    lane = if lane + 1 < board.count { lane + 1 } else { 0 }
  }
}

fn best_exchange(
  board: Board,
  plan: Plan,
  lane: Size,
  moves: [i32],
  swaps: [i32],
) -> List<Change>? {
  best_move = lanes.best(moves)
  if lanes.best(swaps) is some(found) and found.saving > (best_move?.saving else 0) {
    return board.swapped(plan, lane, found.lane)
  }

  board.moved(plan, lane, (try best_move).lane)
}

fn Board.unchanged(self, plan: Plan, lane: Size) -> Change {
  Change { round: @round[lane], stops: plan.rounds[@round[lane]].stops }
}

fn Board.moved(self, plan: Plan, from: Size, to: Size) -> List<Change> {
  var source = @unchanged(plan, from)
  stop = source.stops.remove(@position[from])
  if @round[from] == @round[to] {
    source.stops.insert(@position[to] - Int(to > from), stop)
    return [source]
  }

  var target = @unchanged(plan, to)
  target.stops.insert(@position[to], stop)
  [source, target]
}

fn Board.swapped(self, plan: Plan, a: Size, b: Size) -> List<Change> {
  var one = @unchanged(plan, a)
  if @round[a] == @round[b] {
    one.stops.swap(@position[a], @position[b])
    return [one]
  }

  var other = @unchanged(plan, b)
  swap(edit one.stops[@position[a]], edit other.stops[@position[b]])
  [one, other]
}

fn Board.new(problem: Problem, travel: Travel, plan: Plan) -> Board {
  count = plan.rounds.sum(round => round.stops.size + 1)
  blank = List.filled(padded(count), i32(0))
  var board = Board {
    count,
    round: List.filled(blank.size, i32(-1)),
    truck: blank,
    position: blank,
    place: blank,
    key_before: blank,
    key_here: blank,
    key_after: blank,
    kg: blank,
    unloading: blank,
    drive_in: blank,
    visit: blank,
    room: blank,
    time_left: blank,
    nth: List.filled(blank.size, 0),
    changed_in: List.filled(blank.size / tile, 0),
  }

  var lane: Size = 0, lane_counts = List<Size>.filled(problem.trucks.size, 0)
  for number, round in plan.rounds {
    truck = problem.trucks[round.truck]
    room = i32(truck.capacity - load_of(round.stops))
    var before: Size = depot
    for position in 0..=round.stops.size {
      here = round.stops.get(position)?.place else depot
      after = round.stops.get(position + 1)?.place else depot
      board.round[lane] = i32(number)
      board.truck[lane] = i32(round.truck)
      board.position[lane] = i32(position)
      board.place[lane] = i32(here)
      board.key_before[lane] = travel.key(truck.class, before)
      board.key_here[lane] = travel.key(truck.class, here)
      board.key_after[lane] = travel.key(truck.class, after)
      board.kg[lane] = i32(round.stops.get(position)?.kg else 0)
      board.unloading[lane] = i32(problem.places[here].unloading)
      board.drive_in[lane] = i32(travel.minutes(truck.class, before, here))
      board.visit[lane] =
        board.drive_in[lane] + board.unloading[lane] + i32(travel.minutes(truck.class, here, after))
      board.room[lane] = room
      board.time_left[lane] = i32(plan.time_left[round.truck])
      board.nth[lane] = lane_counts[round.truck]
      board.changed_in[lane / tile] =
        max(board.changed_in[lane / tile], plan.changed_in[round.truck])
      lane_counts[round.truck] += 1
      before = here
      lane += 1
    }
  }

  board
}

// Scores moving one stop to each lane, and swapping it with each, with 0 for what doesn't fit.
// Tiles that haven't changed after version `since` get 0 too. Returns false if nothing can save.
// Times are at most a few days and loads at most `max_kg`, so nothing here wraps.
simd fn Board.score(
  self,
  own: Size,
  since: Int,
  problem: Problem,
  travel: Travel,
  plan: Plan,
  edit moves: [i32],
  edit swaps: [i32],
) -> Bool {
  simd.enable_gathers()
  (round, truck, kg, unloading) = (@round[own], @truck[own], @kg[own], @unloading[own])
  (visit, room, time_left) = (@visit[own], @room[own], @time_left[own])
  class = problem.trucks[truck].class
  before: Size = if @position[own] == 0 { depot } else { @place[own - 1] }
  after: Size = @place[own + 1]
  freed_loading = if plan.rounds[round].stops.size == 1 { problem.day.loading } else { 0 }
  freed = i32(visit + freed_loading - travel.minutes(class, before, after))
  (to_stop, from_stop) = (travel.all_to(@place[own]), travel.all_from(@place[own]))
  (from_before, to_after) = (travel.from(class, before), travel.to(class, after))

  // A gather waits for each cache miss in turn, so ask for these rows ahead of it.
  if since == 0 {
    for at in 0..to_stop.size by tile {
      to_stop.prefetch(at)
      from_stop.prefetch(at)
    }
  }

  var highest = [i32(0); tile]
  for number, changed_in in @changed_in {
    at = number * tile
    if changed_in <= since {
      lanes.store(edit moves, at, [i32(0); tile])
      lanes.store(edit swaps, at, [i32(0); tile])
      continue
    }

    // This stop, in the other round.
    arrive = gather(to_stop, @key_before, at)
    leave_if_moved = gather(from_stop, @key_here, at)
    leave_if_swapped = gather(from_stop, @key_after, at)

    // The other stop, in this round.
    other_arrive = gather(from_before, @place, at)
    other_leave = gather(to_after, @place, at)

    (other_round, other_truck, other_kg) = (load(@round, at), load(@truck, at), load(@kg, at))
    (other_unloading, other_drive_in) = (load(@unloading, at), load(@drive_in, at))
    (other_visit, other_room) = (load(@visit, at), load(@room, at))
    other_time_left = load(@time_left, at)
    var if_moved = [i32(0); tile], if_swapped = [i32(0); tile]
    for k in 0..tile {
      // A saving within one truck's day can't make it late.
      (is_same_round, is_same_truck) = (other_round[k] == round, other_truck[k] == truck)

      added = arrive[k] +% unloading +% leave_if_moved[k] -% other_drive_in[k]
      can_move =
        (is_same_round | (kg <= other_room[k])) & (is_same_truck | (added <= other_time_left[k]))
      if_moved[k] = if can_move { freed -% added } else { 0 }

      added_there = arrive[k] +% unloading +% leave_if_swapped[k] -% other_visit[k]
      added_here = other_arrive[k] +% other_unloading[k] +% other_leave[k] -% visit
      has_room = (kg -% other_kg[k] <= other_room[k]) & (other_kg[k] -% kg <= room)
      has_time = (added_there <= other_time_left[k]) & (added_here <= time_left)
      can_swap = (other_kg[k] > 0) & (is_same_round | has_room) & (is_same_truck | has_time)
      if_swapped[k] = if can_swap { 0 -% added_there -% added_here } else { 0 }
    }

    lanes.store(edit moves, at, if_moved)
    lanes.store(edit swaps, at, if_swapped)
    for k in 0..tile {
      highest[k] = max(highest[k], max(if_moved[k], if_swapped[k]))
    }
  }

  // The sums above don't hold beside the stop itself. A swap with a neighbor is one of the moves.
  moves[own..=own + 1].fill(0)
  swaps[max(own - 1, 0)..=own + 1].fill(0)
  highest.any(saving => saving > 0)
}
