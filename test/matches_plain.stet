// Compares the compiled vector code's rounds with the plain version's. The other tests run that
// code a lane at a time, and on districts of only a few tiles.
import /src/problem { Problem }
import ./districts
import ./verdicts { check_rounds }

// This also shows that the plain version's two paces agree.
fn compare(name: Str, problem: Problem) {
  check_rounds(name, problem, :obvious)
  check_rounds(name, problem, :brisk)
}

fn main() {
  compare("500 villages and too few trucks", districts.scattered(1, 500, 21))
  compare("300 villages and plenty of trucks", districts.scattered(2, 300, 45))
  compare("a road map of 300 villages", districts.road_map(3, 300))
  for seed in 0..10 {
    compare("300 villages with weak bridges {seed}", districts.weak_bridges(u64(seed), 300))
  }

  for seed in 0..300 {
    compare("road map {seed}", districts.road_map(u64(seed), seed % 70))
    compare("map with many bridges {seed}", districts.many_bridges(u64(seed), seed % 40))
    compare("awkward district {seed}", districts.awkward(u64(seed), seed % 70))
    stocked = districts.with_stock(districts.road_map(u64(seed), seed % 70), u64(seed))
    compare("road map {seed} with a stock", stocked)
  }
}
