import ./board { Board }
import ./demand { Demand }
import ./exchanges
import ./plan { Plan, Round }
import ./planner
import ./trips
import /test/districts

test "more kilograms never get a lower grade" (capacity: u32, a: u32, b: u32) {
  var problem = districts.awkward(0, 0)
  problem.trucks.truncate(1)
  problem.trucks[0].capacity = capacity % 1_000_000_000 + 1
  sieve = Sieve(problem)
  loads = [a, b].map(kg => i32(Int(kg) % (problem.trucks[0].capacity + 1))).sorted()
  expect sieve.grade(loads[0]) <= sieve.grade(loads[1])
}

data Search { problem: Problem, travel: Travel, hubs: Hubs, board: Board }

// Hands out a plan's stops as rounds of their own, and searches for exchanges after each.
fn searched(seed: u64, size: u8) -> Search {
  // What the proof of `sift` takes for granted is true of the real board.
  tested claim every class in 0..result.problem.classes.size {
    result.travel.is_consistent(class, result.problem.places.size)
  }

  tested claim every slots in result.board.slots_of {
    every slot in slots {
      Search { problem, travel, hubs, board } = result
      board.lanes[slot].is_true(problem, travel)
        and board.sieve.holds(problem, hubs, slot, board.lanes[slot])
        and any change in board.sieve.newest_first {
          change.tile == slot / width and change.class == board.lanes[slot].class
        }
    }
  }

  problem = districts.awkward(seed, size % 16)
  travel = Travel(problem)
  hubs = Hubs(problem, travel)
  var plan = Plan(problem, Demand(problem)), board = Board(problem)
  for round in planner.plan(problem, travel).rounds() {
    for stop in round.stops {
      class = problem.trucks[round.truck].class
      if trips.minutes_of(problem, travel, class, [stop]) > plan.time_left[round.truck] { continue }
      plan.add_round(problem, travel, Round { truck: round.truck, stops: [stop] })
      exchanges.improve(problem, travel, hubs, edit board, edit plan)
    }
  }

  Search { problem, travel, hubs, board }
}

test "the sieve holds every lane of the board, after many exchanges" (seed: u64, size: u8) {
  board = searched(seed, size).board
  slots = board.slots_of.flatten()
  expect Set.of(slots).size == slots.size
}
