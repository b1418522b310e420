// The plain version of `--urgent-first`. It audits all the sheets afresh for each turn that it
// tries.
import /src/plan { Round }
import /src/problem { Problem }
import /src/trips { Stop }
import ./audit { Audit }
import ./plain { Pace, Planner }

pub fn rounds(problem: Problem, pace: Pace) -> List<Round> {
  (usual, planner) = (plain.rounds(problem, pace), Planner(problem, pace))
  var sheets = Audit(problem), rounds = copy usual
  wanted = List<Size>
    .filled_by(usual.size, number => number)
    .filter(number => is_wanted(problem, planner, usual[number]))
    .sorted_by(number => {
      Round { truck, stops } = usual[number]
      class = problem.trucks[truck].class
      (
        planner.minutes(class, stops.reversed()) > planner.minutes(class, stops),
        top(problem, stops),
      )
    })

  if try_turning(edit sheets, edit rounds, wanted) { return rounds }
  trucks = List<Size>.filled_by(problem.trucks.size, number => number).sorted_by(number => {
    truck = problem.trucks[number]
    (-truck.capacity, problem.classes[truck.class].name[..])
  })

  loop {
    before = copy rounds
    for truck in trucks {
      own = wanted.filter(
        number => usual[number].truck == truck and rounds[number] == usual[number]
      )
      if own.is_empty() or try_turning(edit sheets, edit rounds, own) { continue }
      for number in own { _ = try_turning(edit sheets, edit rounds, [number]) }
    }

    if rounds == before { return rounds }
  }
}

fn try_turning(edit sheets: Audit, edit rounds: List<Round>, numbers: [Size]) -> Bool {
  var turned = copy rounds
  for number in numbers { turned[number].stops.reverse() }
  sheets.replace_sheets(turned)
  if not sheets.keeps_rules_that_limit_turns() { return false }
  rounds = turned
  true
}

fn top(problem: Problem, stops: [Stop]) -> Int {
  stops.map(stop => problem.places[stop.place].priority).sorted()[0]
}

fn is_wanted(problem: Problem, planner: Planner, round: Round) -> Bool {
  (class, turned) = (problem.trucks[round.truck].class, round.stops.reversed())
  Set.of(turned.map(stop => Int(problem.places[stop.place].priority))).size > 1
    and planner.minutes(class, turned) <= problem.day.length()
    and average_wait(problem, planner, class, turned)
      < average_wait(problem, planner, class, round.stops)
}

fn average_wait(problem: Problem, planner: Planner, class: Size, stops: [Stop]) -> F64 {
  var waits = List<Int>()
  for nth, stop in stops {
    village = problem.places[stop.place]
    if village.priority != top(problem, stops) { continue }

    // A round that ended here, less what comes before leaving and after arriving.
    home = planner.quickest(class, stop.place, 0) else plain.endless
    waits.push(
      planner.minutes(class, stops[..=nth]) - problem.day.loading - village.unloading - home
    )
  }

  F64(waits.sum()) / F64(waits.size)
}
