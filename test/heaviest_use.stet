// Audits a district of 3,000 villages, and compares its rounds with the plain version's.
import ./districts
import ./verdicts { check_all }

fn main() {
  check_all("a road map of 3,000 villages", districts.road_map(2, 3000))
}
