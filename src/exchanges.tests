import ./demand { Demand }
import ./fixtures
import ./plan { Round }
import ./trips { Stop }

// Two valleys, with Asha and Bori in one and Cole and Dara in the other. Each stop is for 10 kg.
// The road up to Dara is closed to the heavy truck. The first truck's round is dropped and added
// again `reissues` times, after the board has seen it.
fn improved(
  trucks: Str,
  rounds: [List<Size>],
  deadline: Int = 600,
  reissues: Int = 0,
) -> List<List<Int>> {
  problem = fixtures.district(
    "Asha,20,1,5\nBori,20,1,5\nCole,20,1,5\nDara,20,1,5\n",
    trucks,
    "from,to,light,heavy\ndepot,Asha,30,30\nAsha,Bori,10,10\ndepot,Cole,50,50\nCole,Dara,10,closed\n",
    deadline,
    loading: 10,
  )

  travel = Travel(problem)
  var plan = Plan(problem, Demand(problem))
  for truck, places in rounds {
    plan.add_round(problem, travel, Round {
      truck,
      stops: places.map(place => Stop { place, kg: 10 }),
    })
  }

  waiting = copy plan.demand.waiting
  hubs = Hubs(problem, travel)
  var board = Board(problem)
  board.catch_up(problem, travel, hubs, plan)
  first = copy plan.by_number[0].stops
  for _ in 0..reissues { plan.replace_rounds(problem, travel, 0, [first]) }
  improve(problem, travel, hubs, edit board, edit plan)
  expect plan.by_number.size < 100
  expect plan.demand.waiting == waiting
  plan.rounds().map(round => round.stops.map(stop => Int(stop.place)).sorted())
}

test "two full trucks swap stops, so that each keeps to one valley" {
  expect improved("T1,Ann,light,20\nT2,Bo,light,20", [[1, 3], [4, 2]]) == [[3, 4], [1, 2]]
}

test "rounds that were dropped are forgotten, and the board follows the new numbers" {
  trucks = "T1,Ann,light,20\nT2,Bo,light,20"
  expect improved(trucks, [[1, 3], [4, 2]], reissues: 1000)
    == improved(trucks, [[1, 3], [4, 2]], reissues: 1)
}

test "a swap doesn't send a truck over a closed link" {
  expect improved("T1,Ann,heavy,20\nT2,Bo,light,20", [[1, 3], [4, 2]]) == [[1, 2], [3, 4]]
}

test "a round is dropped if its stop fits another's load and time exactly" {
  expect improved("T1,Ann,light,10\nT2,Bo,light,20", [[1], [2]], 100) == [[1, 2]]
  expect improved("T1,Ann,light,10\nT2,Bo,light,20", [[1], [2]], 99) == [[1], [2]]
  expect improved("T1,Ann,light,10\nT2,Bo,light,19", [[1], [2]], 100) == [[1], [2]]
}

test "two stops at one village become one" {
  expect improved("T1,Ann,light,10\nT2,Bo,light,20", [[1], [1]]) == [[1]]
}
