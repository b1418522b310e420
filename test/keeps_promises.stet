// Audits the sheets of many small road maps, and of a few at real size. A missed delivery takes a
// close call, which the few districts that a test draws seldom have.
import ./districts
import ./extremes
import ./replans
import ./verdicts { check_promises }

fn main() {
  for seed in 0..5000 {
    check_promises("road map {seed}", districts.road_map(u64(seed), seed % 40))
  }

  for seed in 0..2000 {
    check_promises("awkward district {seed}", districts.awkward(u64(seed), seed % 40))
  }

  for seed in 0..500 {
    check_promises("map with weak bridges {seed}", districts.weak_bridges(u64(seed), seed % 100))
    check_promises("map with many bridges {seed}", districts.many_bridges(u64(seed), seed % 60))
  }

  for seed in 0..2000 {
    if replans.loses_to_outposts(districts.awkward(u64(seed), seed % 40), seed % 2) {
      panic("in awkward district {seed}, the most urgent get less because others are on the map")
    }
  }

  for seed in 0..700 {
    check_promises("extreme district {seed}", extremes.district(u64(seed), extremes.size_for(seed)))
  }

  for seed in 0..10 {
    check_promises("large road map {seed}", districts.road_map(u64(seed), 400))
  }
}
