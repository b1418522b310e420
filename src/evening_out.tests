import ./fixtures

// The cart has four rounds to Asha, which take 80 minutes. One to Bori takes 2 minutes longer.
fn redirected(deadline: Int) -> List<Kg> {
  problem = fixtures.district(
    "Asha,1000,1,10\nBori,1000,1,10\n",
    "T1,Ann,cart,100\n",
    "from,to,cart\ndepot,Asha,5\ndepot,Bori,6\n",
    deadline,
  )

  travel = Travel(problem)
  rounds = List.filled(4, Round { truck: 0, stops: [Stop { place: 1, kg: 100 }] })
  var plan = Plan.of(problem, travel, Demand(problem), rounds)
  for number in 0..4 { redirect(problem, travel, number, edit plan) }
  got = List.filled_by(problem.places.size, place => plan.demand.got(place))
  expect got == plan.delivered()
  got
}

test "whole drops are redirected until the claims are level, or the time runs out" {
  expect redirected(81) == [0, 400, 0]
  expect redirected(82) == [0, 300, 100]
  expect redirected(99) == [0, 200, 200]
}
