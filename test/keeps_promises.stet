// Audits the sheets of many small road maps, and of a few at real size. A missed delivery takes a
// close call, which the few districts that a test draws seldom have.
import /src/problem { Problem }
import ./audit { Audit }
import ./districts

fn check(name: Str, problem: Problem) {
  audit = Audit(problem)
  if audit.missed_village() is some(village) {
    panic("in {name}, a truck could bring {village} more")
  }

  if audit.passed_over_village() is some(village) {
    panic("in {name}, less urgent villages take what {village} needs")
  }

  if audit.misreported_village() is some(village) {
    panic("in {name}, the reason for {village} is wrong")
  }
}

fn main() {
  for seed in 0..5000 {
    check("road map {seed}", districts.road_map(u64(seed), seed % 40))
  }

  for seed in 0..2000 {
    check("awkward district {seed}", districts.awkward(u64(seed), seed % 40))
  }

  for seed in 0..10 {
    check("large road map {seed}", districts.road_map(u64(seed), 400))
  }
}
