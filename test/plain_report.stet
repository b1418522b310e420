// The plain version of the report, which leaves its layout to `unicode.format_table`.
import printf { replace_control_chars }
import unicode
import /src/clock { ClockTime }
import /src/problem { Minutes, Problem, Truck }
import /src/reasons { Reason }
import /src/schedule { Journey, Schedule }

pub fn text(problem: Problem, schedule: Schedule, reasons: [Reason?]) -> Text {
  var out = ""
  for number, truck in problem.trucks { out.add(sheet(problem, truck, schedule.sheets[number])) }
  out + unmet_needs(problem, schedule, reasons) + totals(problem, schedule)
}

fn heading(title: Str) -> Text { "== {replace_control_chars(title)} ==\n\n" }
fn time(minutes: Minutes) -> Text { "{ClockTime { minutes }}" }

fn sheet(problem: Problem, truck: Truck, journeys: [Journey]) -> Text {
  class = problem.classes[truck.class].name
  var out =
    heading("{truck.driver}: truck {truck.name}, {class}, {truck.capacity.with_commas()} kg")
  if journeys.is_empty() { out.add("No rounds today.\n\n") }
  for number, journey in journeys {
    out.add(
      "Round {number + 1}: load {journey.load().with_commas()} kg at {time(journey.loads_at)}\n"
    )
    out.add("{route(problem, journey)}\n")
  }

  out
}

// Has a line for every place on the way, since the straight road may be closed to this truck.
fn route(problem: Problem, journey: Journey) -> Text {
  legs = journey.legs
  var rows: List<List<Text>> = [
    ["Arrive", "Leave", "Unload", "Place"],
    ["", time(legs[0].departs), "", problem.places[legs[0].from].name],
  ]

  for at, leg in legs {
    name = problem.places[leg.to].name
    rows.push(
      if at == legs.size - 1 {
        [time(leg.arrives), "", "", name]
      } else if leg.kg == 0 {
        [time(leg.arrives), "", "", "  via {name}"]
      } else {
        [time(leg.arrives), time(legs[at + 1].departs), "{leg.kg.with_commas()} kg", name]
      }
    )
  }

  unicode.format_table(rows, [:left, :left, :right])
}

fn unmet_needs(problem: Problem, schedule: Schedule, reasons: [Reason?]) -> Text {
  var rows: List<List<Text>> = [["Village", "Priority", "Need kg", "Unmet kg", "Reason"]]
  numbers = List.filled_by(problem.places.size, number => number)
  for number in numbers.sorted_by(number => problem.places[number].priority) {
    (place, unmet) = (problem.places[number], schedule.unmet[number])
    if unmet == 0 { continue }
    reason = reasons[number] else panic("every unmet need has a reason")
    rows.push([
      place.name,
      "{place.priority}",
      place.need.with_commas(),
      unmet.with_commas(),
      reason.words,
    ])
  }

  list = if rows.size == 1 {
    "None.\n"
  } else {
    unicode.format_table(rows, [:left, :right, :right, :right])
  }

  "{heading("Unmet needs")}{list}\n"
}

fn totals(problem: Problem, schedule: Schedule) -> Text {
  delivered = schedule.sheets.sum(journeys => journeys.sum(journey => journey.load()))
  minutes = schedule.sheets.sum(journeys => journeys.sum(journey => {
    journey.legs[journey.legs.size - 1].arrives - journey.loads_at
  }))

  var rows: List<List<Text>> = [
    ["Needed kg", problem.places.sum(place => place.need).with_commas()],
    ["Delivered kg", delivered.with_commas()],
    ["Unmet kg", schedule.unmet.sum().with_commas()],
    ["Rounds", schedule.sheets.sum(journeys => journeys.size).with_commas()],
    ["Truck minutes", minutes.with_commas()],
  ]

  if problem.stock is some(stock) {
    rows.insert(3, ["Stock left kg", (stock - delivered).with_commas()])
  }

  heading("Totals") + unicode.format_table(rows, [:left, :right])
}
