import ./fixtures
import ./planner
import /test/audit { Audit }
import /test/districts

// A trip to Asha takes 70 minutes. A weak bridge keeps the heavy truck from Bori, which takes 130.
// There's a way down to Cole, but none back up.
fn reasons_for(trucks: Str, deadline: Int) -> List<Reason?> {
  problem = fixtures.district(
    "Asha,150,1,10\nBori,50,2,10\nCole,1,1,10\n",
    trucks,
    "from,to,heavy,light\ndepot,Asha,30,30\ndepot,Bori,closed,60\n"
      + "depot,Cole,5,5\nCole,depot,closed,closed\n",
    deadline,
  )

  travel = Travel(problem)
  copy explain(problem, travel, planner.plan(problem, travel))[1..]
}

test reasons_for {
  "", 600                               => [:no_trucks, :no_trucks, :no_trucks]
  "H,Ann,heavy,999", 600                => [none, :no_road, :no_road]
  "L,Bo,light,100", 129                 => [:load, :too_far, :no_road]
  "L,Bo,light,100", 130                 => [:load, :daylight, :no_road]
  "L,Bo,light,100", 270                 => [none, none, :no_road]
  "H,Ann,heavy,999\nL,Bo,light,40", 199 => [none, :load, :no_road]
  "H,Ann,heavy,999\nL,Bo,light,40", 200 => [none, :closed_links, :no_road]
}

test "each unmet need has a reason, and its words are true of the sheets" (seed: u64, size: u8) {
  expect Audit(districts.awkward(seed, size % 24)).broken_reason_rule() == none
  expect Audit(districts.road_map(seed, size % 24)).broken_reason_rule() == none
}
