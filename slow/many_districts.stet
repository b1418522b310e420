// More and larger districts than the gate has time for. Build it with `stet build`, since
// `stet run` is several times slower.
import /test/districts
import /test/extremes
import /test/verdicts { check_all, check_promises, check_rounds, check_turns }

fn main() {
  check_rounds("a road map of 900, by the obvious way", districts.road_map(1, 900), :obvious)
  check_all("3,000 scattered villages and plenty of trucks", districts.scattered(1, 3000, 500))
  check_all("3,000 scattered villages and too few trucks", districts.scattered(2, 3000, 120))
  for seed in 0..5 {
    problem = districts.road_map(u64(seed), 600 * (seed + 1))
    check_all("large road map {seed}", problem)
    check_all("well served road map {seed}", districts.well_served(problem))
  }

  for seed in 0..3 {
    check_all("large map with weak bridges {seed}", districts.weak_bridges(u64(seed), 900))
    check_all("large map with many bridges {seed}", districts.many_bridges(u64(seed), 600))
  }

  for seed in 0..40 {
    check_promises("large extreme district {seed}", extremes.district(u64(seed), 600 + 10 * seed))
  }

  for seed in 700..4000 {
    check_promises("extreme district {seed}", extremes.district(u64(seed), extremes.size_for(seed)))
  }

  for seed in 1000..4000 {
    for kind, district in [
      districts.road_map(u64(seed), seed % 150),
      districts.awkward(u64(seed), seed % 40),
      districts.many_bridges(u64(seed), seed % 60),
    ] {
      check_all(
        "district {seed} of kind {kind}, with a stock",
        districts.with_stock(district, u64(seed)),
      )
    }

    extreme = extremes.district(u64(seed), extremes.size_for(seed))
    check_promises("extreme district {seed} with a stock", districts.with_stock(extreme, u64(seed)))
  }

  for seed in 2000..20_000 {
    problem = districts.close_calls(u64(seed))
    stocked = districts.with_stock(problem, u64(seed))
    check_turns("close calls {seed}", problem, u64(seed))
    check_turns("close calls {seed} with a stock", stocked, u64(seed))
  }
}
