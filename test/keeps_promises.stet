// Audits the sheets of many small road maps, and of a few at real size. A missed delivery takes a
// close call, which the few districts that a test draws seldom have.
import /src/problem { Problem }
import ./audit { Audit }
import ./districts
import ./extremes

// The slowest of these districts takes a few seconds.
const patience = 60s

fn check(name: Str, problem: Problem) {
  began = Clock.monotonic()
  sheets = Audit(problem)
  if Clock.monotonic() - began > patience { panic("in {name}, the search takes too long") }
  if audit.loss_to_most_urgent(problem) > 0 {
    panic("in {name}, the most urgent get less because others are waiting")
  }

  if sheets.missed_village() is some(village) {
    panic("in {name}, a truck could bring {village} more")
  }

  if sheets.passed_over_village() is some(village) {
    panic("in {name}, less urgent villages take what {village} needs")
  }

  if sheets.misreported_village() is some(village) {
    panic("in {name}, the reason for {village} is wrong")
  }
}

fn main() {
  for seed in 0..5000 {
    check("road map {seed}", districts.road_map(u64(seed), seed % 40))
  }

  for seed in 0..2000 {
    check("awkward district {seed}", districts.awkward(u64(seed), seed % 40))
  }

  for seed in 0..700 {
    check("extreme district {seed}", extremes.district(u64(seed), extremes.size_for(seed)))
  }

  for seed in 0..10 {
    check("large road map {seed}", districts.road_map(u64(seed), 400))
  }
}
