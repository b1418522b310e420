import ./fixtures
import ./plan { Round }
import ./problem { Minutes }
import ./schedule
import ./timetable
import ./trips { Stop }
import /test/audit { Audit }
import /test/districts
import /test/plain
import /test/replans

// Every village is an hour from the depot, by a road of its own, counting half of its unloading.
fn two_roads(villages: Str, trucks: Str, hours: Int, loading: Minutes) -> Problem {
  fixtures.district(
    villages,
    trucks,
    "from,to,heavy,light\ndepot,Asha,55,55\ndepot,Bori,closed,55\n",
    deadline: 60 * hours,
    loading,
  )
}

fn rounds_for(villages: Str, trucks: Str, hours: Int, loading: Minutes = 0) -> List<Text> {
  problem = two_roads(villages, trucks, hours, loading)
  fixtures.in_words(problem, plan(problem, Travel(problem)).rounds())
}

test "a large need is split between rounds, and the trucks take turns" {
  expect rounds_for("Asha,250,1,10\nBori,0,1,10", "L1,Ann,light,100\nL2,Bo,light,100", 4)
    == ["L1: Asha 100", "L2: Asha 100", "L1: Asha 50"]
}

test "when time is short, the urgent village gets it, however little it needs" {
  expect rounds_for("Asha,100,2,10\nBori,1,1,10", "L1,Ann,light,100", 2) == ["L1: Bori 1"]
}

test "the light truck is kept for the village behind the weak bridge" {
  expect rounds_for("Asha,100,1,10\nBori,50,1,10", "L1,Ann,light,100\nH1,Bo,heavy,900", 2)
    == ["H1: Asha 100", "L1: Bori 50"]
}

test "an urgent parcel doesn't tie up the only truck that can carry the bulk" {
  expect rounds_for("Asha,5,1,10\nBori,900,2,10", "L1,Ann,light,100\nL2,Bo,light,900", 2)
    == ["L1: Asha 5", "L2: Bori 900"]
}

test "room that's left goes to part of a less urgent need, if there's time" {
  villages = "Asha,30,1,10\nBori,100,2,10"
  expect rounds_for(villages, "L1,Ann,light,100", 3, loading: 60) == ["L1: Asha 30"]
  expect rounds_for(villages, "L1,Ann,light,100", 5, loading: 60) == ["L1: Bori 70, Asha 30"]
}

// Each kilogram that L2 is given for Bori is moved onto L1's round, which frees L2 for the next.
test "a tiny truck doesn't fill a huge one a kilogram at a time" {
  (villages, trucks) =
    ("Asha,1,1,10\nBori,1000000000,2,10", "L1,Ann,light,1000000000\nL2,Bo,light,1")
  problem = two_roads(villages, trucks, 5, loading: 60)
  chosen = plan(problem, Travel(problem))
  expect chosen.demand.waiting == [0, 0, 0]
  expect chosen.rounds() == plain.rounds(problem)
}

test "carrying on merges light rounds, and uses the time that this frees" {
  problem = two_roads("Asha,30,1,10\nBori,100,2,10", "L1,Ann,light,100", 4, loading: 0)
  travel = Travel(problem)
  light = Round { truck: 0, stops: [Stop { place: 1, kg: 15 }] }
  begun = Plan.of(problem, travel, Demand(problem), [light, light])
  expect begun.time_left == [0]
  hubs = Hubs(problem, travel)
  var search = Search(problem, travel, hubs, begun)
  search.shorten()
  expect deliver_the_rest(search).demand.waiting == [0, 0, 0]
}

test "there may be no trucks, no needs or no time" {
  expect rounds_for("Asha,1,1,10\nBori,1,1,10", "", 9) == []
  expect rounds_for("Asha,0,1,10\nBori,0,1,10", "L1,Ann,light,100", 9) == []
  expect rounds_for("Asha,1,1,10\nBori,1,1,10", "L1,Ann,light,100", 1) == []
}

test "a district of several tiles may have no trucks, and so no classes" {
  var problem = districts.road_map(1, 100)
  (problem.trucks, problem.classes) = ([], [])
  expect plan(problem, Travel(problem)).rounds() == []
}

test "the rounds are the plain version's" (seed: u64, size: u8) {
  count = size % 24
  for problem in [
    districts.awkward(seed, count),
    districts.road_map(seed, count),
    districts.weak_bridges(seed, count),
  ] {
    expect plan(problem, Travel(problem)).rounds() == plain.rounds(problem)
  }
}

test "every plan passes the check" (seed: u64, size: u8) {
  problem = districts.awkward(seed, size % 50)
  travel = Travel(problem)
  chosen = plan(problem, travel)
  approved = schedule.approve(problem, timetable.sheets(problem, travel, chosen.rounds()))
  expect approved.unmet == chosen.demand.waiting.map(kg => Int(kg))
}

test "the order of the trucks changes nothing that a village gets" (seed: u64, size: u8) {
  expect not replans.depends_on_order(districts.awkward(seed, size % 30), seed)
  expect not replans.depends_on_order(districts.weak_bridges(seed, size % 30), seed)
}

test "less urgent needs never take from the most urgent" (seed: u64, size: u8) {
  expect replans.loss_to_most_urgent(districts.awkward(seed, size % 40)) == 0
  expect replans.loss_to_most_urgent(districts.road_map(seed, size % 40)) == 0
}

// Such districts are rare. This one fails if only the last stage makes up shortfalls.
test "the most urgent get their last call before the less urgent are planned" {
  expect replans.loss_to_most_urgent(districts.road_map(110_434, 34)) == 0
}

test "no village is left short while a truck's sheet could take more" (seed: u64, size: u8) {
  expect Audit(districts.awkward(seed, size % 30)).broken_call_rule() == none
  expect Audit(districts.road_map(seed, size % 30)).broken_call_rule() == none
}

test "no truck could bring a village more by striking less urgent drops" (seed: u64, size: u8) {
  expect Audit(districts.awkward(seed, size % 30)).broken_priority_rule() == none
  expect Audit(districts.road_map(seed, size % 30)).broken_priority_rule() == none
}

test "no truck could bring a village more if another took over a round" (seed: u64, size: u8) {
  expect Audit(districts.awkward(seed, size % 30)).broken_takeover_rule() == none
  expect Audit(districts.many_bridges(seed, size % 30)).broken_takeover_rule() == none
  expect Audit(districts.weak_bridges(seed, size % 60)).broken_takeover_rule() == none
}

test "no truck could bring a village more in place of one drop" (seed: u64, size: u8) {
  expect Audit(districts.awkward(seed, size % 30)).broken_trade_rule() == none
  expect Audit(districts.road_map(seed, size % 30)).broken_trade_rule() == none
  expect Audit(districts.many_bridges(seed, size % 30)).broken_trade_rule() == none
}
