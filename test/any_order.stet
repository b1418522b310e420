// Plans each district again with its trucks shuffled, and checks that a fixed order costs the
// villages nothing.
import /src/planner
import /src/problem { Problem }
import /src/travel { Travel }
import ./districts
import ./extremes
import ./replans

fn compare(name: Str, seed: Size, problem: Problem) {
  if replans.depends_on_order(problem, u64(seed)) {
    panic("in {name} {seed}, the order of the trucks changes the plan")
  }
}

// The kilograms that the 40 maps with weak bridges leave unmet at each priority, if the trucks
// choose in the order of their rows, and each map has the better of the 4x4s first and the 4x4s
// last.
const unmet_by_better_order: List<Int> = [98_978, 443_453, 993_978]

fn main() {
  for seed in 0..1000 {
    compare("awkward district", seed, districts.awkward(u64(seed), seed % 40))
    compare("map with many bridges", seed, districts.many_bridges(u64(seed), seed % 60))
    compare("road map", seed, districts.road_map(u64(seed), seed % 100))
  }

  for seed in 0..300 {
    compare("extreme district", seed, extremes.district(u64(seed), extremes.size_for(seed)))
  }

  var unmet = List.filled(3, 0)
  for seed in 0..40 {
    problem = districts.weak_bridges(u64(seed), 300)
    compare("map with weak bridges", seed, problem)
    for rank, kg in planner.plan(problem, Travel(problem)).demand.unmet() { unmet[rank] += kg }
  }

  if unmet > unmet_by_better_order { panic("maps with weak bridges are served worse: {unmet}") }
}
