// Audits the sheets that `--urgent-first` gives, and compares their rounds with the plain
// version's. Only links that differ by direction can put another rule in a turn's way, so most maps
// have them.
import /src/problem { Problem }
import ./districts { with_hills, with_stock }
import ./extremes
import ./verdicts { check_turns }

fn check(kind: Str, seed: u64, problem: Problem) {
  check_turns("{kind} {seed}", problem, seed)
  check_turns("{kind} {seed} with a stock", with_stock(problem, seed), seed)
}

fn main() {
  for number in 0..2000 {
    check("close calls", u64(number), districts.close_calls(u64(number)))
  }

  for number in 0..1000 {
    seed = u64(number)
    check("hilly road map", seed, with_hills(districts.road_map(seed, number % 70), seed))
    check("awkward district", seed, districts.awkward(seed, number % 40))
  }

  for number in 0..300 {
    seed = u64(number)
    check("road map", seed, districts.road_map(seed, number % 70))
    check("hilly weak bridges", seed, with_hills(districts.weak_bridges(seed, number % 100), seed))
    check("hilly many bridges", seed, with_hills(districts.many_bridges(seed, number % 60), seed))
    check("extreme district", seed, extremes.district(seed, extremes.size_for(number)))
  }

  check("700 scattered villages", 3, districts.scattered(3, 700, 30))
  check("hilly road map of 900", 1, with_hills(districts.road_map(1, 900), 1))
}
