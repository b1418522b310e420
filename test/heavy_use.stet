// Audits districts of 600 to 1,000 villages, and compares their rounds with the plain version's.
import ./districts
import ./extremes
import ./verdicts { check_all }

fn main() {
  check_all("600 awkward villages", districts.awkward(1, 600))
  check_all("700 scattered villages and too few trucks", districts.scattered(3, 700, 30))
  check_all("900 scattered villages and plenty of trucks", districts.scattered(1, 900, 150))
  check_all("a well served road map of 900", districts.well_served(districts.road_map(1, 900)))

  // These seeds have many rounds, and yet don't keep the plain version for long.
  for seed in [2, 4, 14, 24, 39] {
    check_all("large extreme district {seed}", extremes.district(u64(seed), 600 + 10 * seed))
  }
}
