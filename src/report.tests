import random
import ./rationing
import ./reasons
import ./schedule
import ./timetable
import ./travel { Travel }
import /test/districts
import /test/plain_report

const odd_names: List<Str> = [
  "\u{200e}",
  "Asha \u{200e}",
  "\u{301}a",
  "a\u{7f}\t\n\u{202e}b",
  "村落",
  "गाउँ",
  "A village with a very long name",
]

test "the report is the plain version's" (seed: u64, size: u8) {
  var rng = random.new(seed), problem = districts.awkward(seed, size % 20)
  for edit place in problem.places[1..] {
    if rng.below(4) == 0 { place.name = odd_names[rng.below(odd_names.size)] }
    if rng.below(20) == 0 { place.priority = Int.max_value() }
  }

  problem.trucks = problem.trucks.repeat(rng.between(0, 5))
  if rng.below(2) == 0 { problem.stock = rng.below(1 << rng.below(30)) }
  travel = Travel(problem)
  plan = rationing.plan(problem, travel)
  approved = schedule.approve(problem, timetable.sheets(problem, travel, plan.rounds()))
  why = reasons.explain(problem, travel, plan)
  expect pieces(problem, approved, why).flatten().utf8_lossy()
    == plain_report.text(problem, approved, why)
}
