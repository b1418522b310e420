import ./fixtures { district }
import /test/audit
import /test/districts
import /test/plain_turns
import /test/replans

// Takes each round as its truck's number and the initials of its stops, which get 10 kg each.
// Returns the initials as they are afterward.
fn after_turning(problem: Problem, given: [(Int, Str)]) -> List<Text> {
  rounds = given.map(((truck, initials)) => Round {
    truck,
    stops: initials.chars.map(initial => {
      place = problem.places.find_where(place => place.name.starts_with("{initial}"))
      Stop { place: place else panic("there's such a village"), kg: 10 }
    }),
  })

  turn(problem, Travel(problem), rounds).map(round => {
    round.stops.map(stop => problem.places[stop.place].name[..1]).join("")
  })
}

const one_truck = "T1,Ann,light,20"
const asha_and_bori = "Asha,10,2,10\nBori,10,1,10\n"

// Bori is reached after 30 minutes by way of Asha, and the round takes 50.
const loop_links = "from,to,light\ndepot,Asha,10\nAsha,Bori,10\nBori,depot,10\n"

// Bori waits 40 minutes either way, unless the road from Cole is a minute shorter.
test "a round is turned if that's a minute sooner, and not if it's a tie" {
  (minutes, expected) = each((9, "CBA"), (10, "ABC"))
  links = "from,to,light\ndepot,Asha,20\nAsha,Bori,10\nBori,Cole,{minutes}\nCole,depot,20\n"
  problem = district(asha_and_bori + "Cole,10,2,10\n", "T1,Ann,light,30", links, 600)
  expect after_turning(problem, [(0, "ABC")]) == [expected]
}

test "a round isn't turned if its truck would be a minute late" {
  (deadline, expected) = each((55, "BA"), (54, "AB"))
  problem = district(asha_and_bori, one_truck, loop_links + "Asha,depot,15\n", deadline)
  expect after_turning(problem, [(0, "AB")]) == [expected]
}

test "a round isn't turned if one-way roads would make it longer than the day" {
  links = "from,to,light\ndepot,Asha,400\nAsha,Bori,400\nBori,depot,400\n"
    + "Asha,depot,closed\nBori,Asha,65535\ndepot,Bori,1\n"
  expect after_turning(district(asha_and_bori, one_truck, links, 1440), [(0, "AB")]) == ["AB"]
}

// Each of three loops takes 50 minutes. Turned, Asha's and Esk's take 55, and Cole's 45.
fn three_loops(deadline: Int) -> Problem {
  district(
    asha_and_bori + "Cole,10,4,10\nDara,10,2,10\nEsk,10,4,10\nFarr,10,3,10\n",
    one_truck,
    loop_links
      + "Asha,depot,15\n"
      + "depot,Cole,10\nCole,Dara,10\nDara,depot,10\nCole,depot,5\n"
      + "depot,Esk,10\nEsk,Farr,10\nFarr,depot,10\nEsk,depot,15\n",
    deadline,
  )
}

test "time that one turn saves goes to the most urgent of the others" {
  rounds: List<(Int, Str)> = [(0, "EF"), (0, "AB"), (0, "CD")]
  expect after_turning(three_loops(154), rounds) == ["EF", "BA", "DC"]
  expect after_turning(three_loops(155), rounds) == ["FE", "BA", "DC"]
}

// Turned, the round takes 45 minutes in place of 50. A round for Cole alone takes 20.
const quicker_links = loop_links + "Asha,depot,5\ndepot,Cole,5\n"

test "a round isn't turned if its truck would then have time for a short village" {
  (deadline, expected) = each((64, "BA"), (65, "AB"))
  problem = district(asha_and_bori + "Cole,10,3,10\n", one_truck, quicker_links, deadline)
  expect after_turning(problem, [(0, "AB")]) == [expected]
}

test "a village that has no claim to the stock doesn't stop a turn" {
  (stock, expected) = each((20, "BA"), (21, "AB"))
  problem = district(asha_and_bori + "Cole,10,3,10\n", one_truck, quicker_links, 65)
  expect after_turning(Problem { ..problem, stock }, [(0, "AB")]) == [expected]
}

// Once the first round is turned, only Dara's 15 minutes are in the way of a round for Cole.
test "a round isn't turned if striking a less urgent drop would then serve a short village" {
  (priority, expected) = each((3, "BA"), (4, "AB"))
  villages = asha_and_bori + "Cole,10,3,10\nDara,10,{priority},5\n"
  problem = district(villages, one_truck, quicker_links + "depot,Dara,5\n", 65)
  expect after_turning(problem, [(0, "AB"), (0, "D")]) == [expected, "D"]
}

// Alone, one would leave time for Cole, and the other would make the truck late.
test "turns that each break a rule are made if together they keep them all" {
  links = loop_links
    + "Asha,depot,5\ndepot,Cole,0\n"
    + "depot,Dara,10\nDara,Esk,10\nEsk,depot,10\nDara,depot,20\n"
  villages = asha_and_bori + "Cole,10,3,10\nDara,10,2,10\nEsk,10,1,10\n"
  problem = district(villages, one_truck, links, 109)
  expect after_turning(problem, [(0, "AB"), (0, "DE")]) == ["BA", "ED"]
}

// The first turn would leave time for Cole, until the second has used some. The third never fits.
test "a turn that was refused is tried again once another is made" {
  links = loop_links
    + "Asha,depot,5\ndepot,Cole,0\n"
    + "depot,Dara,10\nDara,Esk,10\nEsk,depot,10\nDara,depot,15\n"
    + "depot,Farr,10\nFarr,Gul,10\nGul,depot,10\nFarr,depot,30\nGul,Farr,20\n"
  villages = asha_and_bori + "Cole,10,3,10\nDara,10,2,10\nEsk,10,1,10\nFarr,10,2,10\nGul,10,1,10\n"
  rounds: List<(Int, Str)> = [(0, "AB"), (0, "DE"), (0, "FG")]
  expect after_turning(district(villages, one_truck, links, 159), rounds) == ["BA", "ED", "FG"]
}

// Only the 4x4 can reach Cole, which takes it 60 minutes.
fn two_classes(links: Str, deadline: Int) -> Problem {
  district(
    asha_and_bori + "Cole,10,3,10\nDara,10,3,10\n",
    "X,Ann,4x4,20\nR,Bo,road,20",
    "from,to,4x4,road\ndepot,Cole,25,closed\ndepot,Asha,10,10\nAsha,Bori,10,10\nBori,depot,10,10\n"
      + links,
    deadline,
  )
}

test "a round isn't turned if another truck could then take it over" {
  (minutes, expected) = each((6, "BA"), (5, "AB"))
  problem = two_classes("depot,Dara,closed,15\nAsha,depot,10,{minutes}\n", 85)
  expect after_turning(problem, [(0, "AB"), (1, "D")]) == [expected, "D"]
}

test "a round isn't turned if its truck could then take over another's" {
  (deadline, expected) = each((84, "BA"), (85, "AB"))
  problem = two_classes("depot,Dara,15,15\nAsha,depot,closed,5\n", deadline)
  expect after_turning(problem, [(0, "D"), (1, "AB")]) == ["D", expected]
}

// Each truck has 50 minutes left. Turned, a round takes its own truck 10 more, but the other truck
// 45 in place of 55. So either turn alone lets a truck be freed, for Cole or for Farr.
test "two trucks' turns that each break a rule are made if together they keep them all" {
  links = "from,to,4x4,road\ndepot,Cole,25,closed\ndepot,Farr,closed,25\n"
    + "depot,Asha,10,15\nAsha,Bori,10,10\nBori,depot,10,10\nAsha,depot,20,5\n"
    + "depot,Dara,15,10\nDara,Esk,10,10\nEsk,depot,10,10\nDara,depot,5,20\n"
  villages = asha_and_bori + "Cole,10,3,10\nDara,10,2,10\nEsk,10,1,10\nFarr,10,3,10\n"
  problem = district(villages, "X,Ann,4x4,20\nR,Bo,road,20", links, 100)
  expect after_turning(problem, [(0, "AB"), (1, "DE")]) == ["BA", "ED"]
}

// Cole has a better claim than Asha, and lies on the road from Bori to Asha only.
test "a full round isn't turned if it would then pass over a better claim" {
  (stock, expected) = each((21, "BA"), (20, "AB"))
  links = loop_links + "Bori,Cole,5\nCole,Bori,closed\nCole,Asha,5\nAsha,Cole,closed\n"
  problem = district(asha_and_bori + "Cole,10,2,10\n", one_truck, links, 60)
  expect after_turning(Problem { ..problem, stock }, [(0, "AB")]) == [expected]
}

test "the turns are the plain version's, and keep their promises" (seed: u64, size: u8) {
  hilly = districts.with_hills(districts.road_map(seed, size % 16), seed)
  for problem in [districts.awkward(seed, size % 16), districts.with_stock(hilly, seed)] {
    rounds = audit.plan_of(problem, Travel(problem), urgent_first: true).rounds()
    expect rounds == plain_turns.rounds(problem, :obvious)
    expect replans.broken_turn_rule(problem) == none
  }
}
