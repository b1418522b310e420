import ./fixtures
import /test/audit { Audit }
import /test/districts
import /test/plain
import /test/replans

test "a limited stock is shared fairly, and none is left that could go" (seed: u64, size: u8) {
  for district in [districts.awkward(seed, size % 16), districts.many_bridges(seed, size % 16)] {
    sheets = Audit(districts.with_stock(district, seed))
    expect replans.broken_share_rule(sheets) == none
    expect sheets.broken_call_rule() == none
    expect sheets.broken_priority_rule() == none
    expect sheets.broken_takeover_rule() == none
    expect sheets.broken_claim_rule() == none
    expect sheets.broken_reason_rule() == none
  }
}

test "with a stock, the rounds are the plain version's" (seed: u64, size: u8) {
  for district in [districts.awkward(seed, size % 16), districts.road_map(seed, size % 16)] {
    problem = districts.with_stock(district, seed)
    expect plan(problem, Travel(problem)).rounds() == plain.rounds(problem)
  }
}

// The cart has four rounds to Asha, which take 80 minutes. One to Bori takes 2 minutes longer.
fn redirected(deadline: Int) -> List<Kg> {
  problem = fixtures.district(
    "Asha,1000,1,10\nBori,1000,1,10\n",
    "T1,Ann,cart,100\n",
    "from,to,cart\ndepot,Asha,5\ndepot,Bori,6\n",
    deadline,
  )

  travel = Travel(problem)
  rounds = List.filled(4, Round { truck: 0, stops: [Stop { place: 1, kg: 100 }] })
  var plan = Plan.of(problem, travel, Demand(problem), rounds)
  for number in 0..4 { redirect(problem, travel, number, edit plan) }
  got = List.filled_by(problem.places.size, place => plan.demand.got(place))
  expect got == plan.delivered()
  got
}

test "whole drops are redirected until the claims are level, or the time runs out" {
  expect redirected(81) == [0, 400, 0]
  expect redirected(82) == [0, 300, 100]
  expect redirected(99) == [0, 200, 200]
}
