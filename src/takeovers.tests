import ./fixtures
import ./plan { Round }

// Each truck has time for one round. Only the pickup can reach Bori, and only the 4x4 Cole. A trip
// takes 130 minutes, but the road truck's to Asha takes 140. The first trucks are given these loads
// for Asha, who needs no more.
fn freed(trucks: Str, loads: [Int], deadline: Int = 140) -> List<Text> {
  problem = fixtures.district(
    "Asha,{loads.sum()},1,10\nBori,5,3,10\nCole,7,2,10\n",
    trucks,
    "from,to,pickup,4x4,road\ndepot,Asha,60,60,65\n"
      + "depot,Bori,60,closed,closed\ndepot,Cole,closed,60,closed\n",
    deadline,
  )

  travel = Travel(problem)
  var plan = Plan(problem, Demand(problem))
  plan.admit(problem, 3)
  for truck, kg in loads {
    plan.add_round(problem, travel, Round { truck, stops: [Stop { place: 1, kg }] })
  }

  order = List<Size>.filled_by(problem.trucks.size, number => number)
  _ = free_trucks(problem, travel, order, edit plan)
  fixtures.in_words(problem, plan.rounds().sorted_by(round => round.truck))
}

test "a round is taken over if it fits the other truck's load and time exactly" {
  expect freed("P,Ann,pickup,99\nR,Bo,road,50", [50]) == ["P: Bori 5", "R: Asha 50"]
  expect freed("P,Ann,pickup,99\nR,Bo,road,49", [50]) == ["P: Asha 50"]
  expect freed("P,Ann,pickup,99\nR,Bo,road,50", [50], deadline: 139) == ["P: Asha 50"]
}

test "a round stays where it is if its truck would have nothing else to do" {
  expect freed("R1,Ann,road,99\nR2,Bo,road,99", [50]) == ["R1: Asha 50"]
}

test "a spare truck frees the one that can serve the more urgent village" {
  expect freed("P,Ann,pickup,50\nX,Cy,4x4,50\nR,Bo,road,50", [50, 40])
    == ["P: Asha 50", "X: Cole 7", "R: Asha 40"]
}

test "two spare trucks free two" {
  expect freed("P,Ann,pickup,50\nX,Cy,4x4,50\nR1,Bo,road,50\nR2,Di,road,50", [50, 40])
    == ["P: Bori 5", "X: Cole 7", "R1: Asha 40", "R2: Asha 50"]
}
