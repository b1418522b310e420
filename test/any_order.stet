// Plans each district again with its trucks shuffled.
import /src/problem { Problem }
import ./audit
import ./districts
import ./extremes

fn compare(name: Str, seed: Size, problem: Problem) {
  if audit.depends_on_order(problem, u64(seed)) {
    panic("in {name} {seed}, the order of the trucks changes the plan")
  }
}

fn main() {
  for seed in 0..1000 {
    compare("awkward district", seed, districts.awkward(u64(seed), seed % 40))
    compare("road map", seed, districts.road_map(u64(seed), seed % 100))
  }

  for seed in 0..300 {
    compare("extreme district", seed, extremes.district(u64(seed), extremes.size_for(seed)))
  }

  for seed in 0..40 {
    compare("map with weak bridges", seed, districts.weak_bridges(u64(seed), 300))
  }
}
