// Has the last word on who is left short. The searches keep a round's stops in whichever order they
// found, but this goes by each truck's sheet as it will be printed.
import ./plan { Plan, fold }
import ./problem { Priority, Problem, Truck }
import ./top_ups { Detours }
import ./travel { Travel }
import ./trips { Stop, in_passing_order, load_of, minutes_of }

// One truck's rounds, each with its stops in their printed order.
type Sheet = List<List<Stop>>

// Gives each truck in turn more calls, until it could bring no more to any village that's as urgent
// as `lowest`, even by striking its less urgent drops. Returns false if there were none. That comes
// in the end, since each call delivers more at some priority and no less at those above it.
pub fn make_up(problem: Problem, travel: Travel, lowest: Priority, edit plan: Plan) -> Bool {
  before = plan.version
  for truck in 0..problem.trucks.size {
    while better_sheet(problem, travel, lowest, plan, truck) is some(sheet) {
      plan.replace_rounds(problem, travel, truck, sheet)
    }
  }

  plan.version > before
}

// The truck's sheet with one more call, at the most urgent village that it can serve, and with no
// drop that's less urgent than that. Later calls fill whatever room and time this leaves.
fn better_sheet(
  problem: Problem,
  travel: Travel,
  lowest: Priority,
  plan: Plan,
  number: Size,
) -> Sheet? {
  waiting = plan.waiting_places(problem, lowest).sorted_by(place => problem.places[place].priority)
  if waiting.is_empty() { return none }

  truck = problem.trucks[number]
  sheet = plan.numbers_of[number].map(round => {
    in_passing_order(problem, travel, truck.class, plan.by_number[round].stops)
  })

  // Villages that would strike the same drops are tried together.
  served = sheet.flat_map(stops => stops.map(stop => problem.places[stop.place].priority)).sorted()
  groups = waiting.chunks_by(place => {
    served.partition_point(priority => priority <= problem.places[place].priority)
  })

  for group in groups {
    kept = without_less_urgent(problem, sheet, problem.places[group[0]].priority)
    if with_call(problem, travel, plan, truck, kept, group) is some(better) { return better }
  }

  none
}

fn without_less_urgent(problem: Problem, sheet: Sheet, priority: Priority) -> Sheet {
  sheet
    .map(stops => stops.filter(stop => problem.places[stop.place].priority <= priority))
    .filter(stops => not stops.is_empty())
}

data Call { round: Size, position: Size, stop: Stop, minutes: Int }

// Adds a call at the most urgent of `waiting` that the truck has room and time for, on one of these
// rounds or a new one. Of such calls, it's the quickest, and then the one on the earliest round.
fn with_call(
  problem: Problem,
  travel: Travel,
  plan: Plan,
  truck: Truck,
  take sheet: Sheet,
  waiting: [Size],
) -> Sheet? {
  time_left =
    problem.day.length() - sheet.sum(stops => minutes_of(problem, travel, truck.class, stops))
  sheet.push([])
  var calls = List<Call>()
  for round, stops in sheet {
    room = truck.capacity - load_of(stops)
    if room == 0 { continue }
    loading = if stops.is_empty() { problem.day.loading } else { 0 }
    detours = Detours(problem, travel, truck.class, stops)
    for place in waiting {
      minutes = loading + detours.minutes[place]
      if minutes > time_left { continue }
      stop = Stop { place, kg: min(room, plan.waiting[place]) }
      calls.push(Call { round, position: detours.position[place], stop, minutes })
    }
  }

  call = try calls.min_by(call => (problem.places[call.stop.place].priority, call.minutes))
  sheet[call.round].insert(call.position, call.stop)
  fold(edit sheet[call.round], call.stop.place)
  sheet.retain(stops => not stops.is_empty())
  sheet
}
