// Small districts that are written out by hand, for the other .tests files.
import ./input
import ./plan { Round }
import ./problem { Day, Minutes, Problem }

pub const village_headings = "village,need_kg,priority,unload_minutes"
pub const truck_headings = "truck,driver,class,capacity_kg"

// Takes just the rows of the villages and the trucks. The links have their headings too, since
// those depend on the classes.
pub fn district(
  villages: Str,
  trucks: Str,
  links: Str,
  deadline: Minutes,
  loading: Minutes = 0,
  start: Minutes = 0,
) -> Problem {
  day = Day { start, deadline, loading }
  input.parse("{village_headings}\n{villages}", "{truck_headings}\n{trucks}", links, day)
}

// Each round as its truck and its drops, as in "L1: Bori 70, Asha 30".
pub fn in_words(problem: Problem, rounds: [Round]) -> List<Text> {
  rounds.map(round => {
    stops = round.stops.map(stop => "{problem.places[stop.place].name} {stop.kg}")
    "{problem.trucks[round.truck].name}: {stops.join(", ")}"
  })
}
