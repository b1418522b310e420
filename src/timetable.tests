import ./demand { Demand }
import ./fixtures
import ./plan { Plan }
import ./planner
import /test/districts

// The only road to Bori runs through Asha.
fn journeys(rounds: [Round]) -> List<Journey> {
  problem = fixtures.district(
    "Asha,9,2,10\nBori,9,1,20\n",
    "T1,Ann,light,100\n",
    "from,to,light\ndepot,Asha,30\nAsha,Bori,5\n",
    deadline: 600,
  )

  travel = Travel(problem)
  var plan = Plan(problem, Demand(problem))
  for round in rounds { plan.add_round(problem, travel, round) }
  plan.put_in_passing_order(problem, travel)
  sheets(problem, travel, plan.rounds())[0]
}

const asha = Stop { place: 1, kg: 3 }
const bori = Stop { place: 2, kg: 4 }

test "a truck unloads the first time that it passes a stop" {
  stops: List<Stop> = each([asha, bori], [bori, asha])
  expect journeys([Round { truck: 0, stops }])[0].legs == [
    Leg { from: 0, to: 1, departs: 0, arrives: 30, kg: 3 },
    Leg { from: 1, to: 2, departs: 40, arrives: 45, kg: 4 },
    Leg { from: 2, to: 1, departs: 65, arrives: 70, kg: 0 },
    Leg { from: 1, to: 0, departs: 70, arrives: 100, kg: 0 },
  ]
}

test "a truck makes its more urgent round first" {
  sheet = journeys([Round { truck: 0, stops: [asha] }, Round { truck: 0, stops: [bori] }])
  expect sheet.map(journey => (Int(journey.loads_at), journey.load())) == [(0, 4), (90, 3)]
}

test "no sheet has a truck drive through a village that it unloads at later" (seed: u64, size: u8) {
  for problem in [districts.awkward(seed, size % 30), districts.road_map(seed, size % 30)] {
    travel = Travel(problem)
    for journey in sheets(problem, travel, planner.plan(problem, travel).rounds()).join([]) {
      for at, leg in journey.legs {
        expect leg.kg == 0 or journey.legs[..at].all(earlier => earlier.to != leg.to)
      }
    }
  }
}
