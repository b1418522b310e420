// Compares the rounds with the plain version's on extreme districts.
import ./extremes
import ./verdicts { check_rounds }

fn main() {
  for seed in 0..700 {
    problem = extremes.district(u64(seed), extremes.size_for(seed))
    check_rounds("extreme district {seed}", problem, :brisk)
  }
}
