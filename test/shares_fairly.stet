// Audits districts that have a limited stock, and compares their rounds with the plain version's.
import /src/problem { Problem }
import ./districts
import ./extremes
import ./replans
import ./verdicts { check_all }

fn check(kind: Str, seed: Size, district: Problem) {
  check_stocked("{kind} {seed} with a stock", seed, districts.with_stock(district, u64(seed)))
}

fn check_stocked(name: Str, seed: Size, problem: Problem) {
  check_all(name, problem)
  if replans.depends_on_order(problem, u64(seed)) {
    panic("in {name}, the order of the trucks changes the plan")
  }
}

fn main() {
  for seed in 0..1000 {
    check("road map", seed, districts.road_map(u64(seed), seed % 70))
    check("awkward district", seed, districts.awkward(u64(seed), seed % 40))
  }

  for seed in 0..400 {
    check("map with weak bridges", seed, districts.weak_bridges(u64(seed), seed % 100))
    check("map with many bridges", seed, districts.many_bridges(u64(seed), seed % 60))
    check("extreme district", seed, extremes.district(u64(seed), extremes.size_for(seed)))
  }

  for seed in 0..60 {
    problem = districts.by_cart(districts.road_map(u64(seed), seed % 30))
    check_stocked("road map {seed} with carts", seed, problem)
  }

  for seed in 0..5 {
    check("road map of 900", seed, districts.road_map(u64(seed), 900))
  }
}
