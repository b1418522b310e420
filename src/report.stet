// The drivers' sheets and the planners' list of unmet needs.
import parallel
import printf { replace_control_chars }
import unicode
import ./problem { Minutes, Place, Problem, Truck }
import ./reasons { Reason }
import ./schedule { Journey, Schedule }

// The number of trucks whose sheets are written together.
const trucks_per_piece = 12

// Returns the report in pieces, to be printed in order.
pub fn pieces(problem: Problem, schedule: Schedule, reasons: [Reason?]) -> List<List<u8>> {
  names = problem.places.map(place => shown(place.name))
  sheet_pieces = problem.trucks.size.ceil_div(trucks_per_piece)
  parallel.filled_by(sheet_pieces + 1, piece => {
    var out = List<u8>()
    if piece == sheet_pieces {
      add_unmet_needs(edit out, problem, names, schedule, reasons)
      out.extend(totals(problem, schedule))
      return out
    }

    sheets = schedule.sheets.chunk_up_to(piece, trucks_per_piece)
    out.reserve(sheets.sum(journeys => 100 + journeys.sum(journey => 150 + 48 * journey.legs.size)))
    for nth, truck in problem.trucks.chunk_up_to(piece, trucks_per_piece) {
      add_sheet(edit out, problem, names, truck, sheets[nth])
    }

    out
  })
}

fn is_plain(text: Str) -> Bool { text.bytes.all(byte => byte is ' '..='~') }

fn width(text: Str) -> Size {
  if is_plain(text) { text.size } else { unicode.display_width(text) }
}

// A name as a table shows it, with nothing that could upset a terminal.
fn shown(name: Str) -> Text {
  if is_plain(name) { name } else { unicode.format_table([[name]], []).trim_suffix("\n") }
}

fn heading(title: Str) -> Text { "== {replace_control_chars(title)} ==\n\n" }

inline fn add_spaces(edit out: List<u8>, count: Size) { out.grow_by(count, ' ') }

// The time as HH:MM.
inline fn clock(minutes: Minutes) -> [u8; 5] {
  (hour, minute) = (u8(minutes / 60), u8(minutes % 60))
  ['0' + hour / 10, '0' + hour % 10, ':', '0' + minute / 10, '0' + minute % 10]
}

fn width_with_commas(number: Size) -> Size {
  digits = max(number, 1).ilog10() + 1
  digits + (digits - 1) / 3
}

// Adds a number with commas, after enough spaces to fill `width`.
fn add_number(edit out: List<u8>, number: Size, width: Size) {
  add_spaces(edit out, width)
  var at = out.size, left = number, digits = 0
  while digits == 0 or left > 0 {
    if digits > 0 and digits % 3 == 0 {
      at -= 1
      out[at] = ','
    }

    at -= 1
    out[at] = '0' + u8(left % 10)
    (left, digits) = (left / 10, digits + 1)
  }
}

fn add_sheet(
  edit out: List<u8>,
  problem: Problem,
  names: [Text],
  truck: Truck,
  journeys: [Journey],
) {
  class = problem.classes[truck.class].name
  out.extend(
    heading("{truck.driver}: truck {truck.name}, {class}, {truck.capacity.with_commas()} kg")
  )
  if journeys.is_empty() { out.extend("No rounds today.\n\n") }
  for number, journey in journeys {
    load = journey.load()
    out.extend("Round ")
    out.extend_number(number + 1, 10)
    out.extend(": load ")
    add_number(edit out, load, width_with_commas(load))
    out.extend(" kg at ")
    out.extend(clock(journey.loads_at))
    out.push('\n')
    add_route(edit out, names, journey)
    out.push('\n')
  }
}

// Has a line for every place on the way, since the straight road may be closed to this truck.
fn add_route(edit out: List<u8>, names: [Text], journey: Journey) {
  legs = journey.legs
  var heaviest = 0
  for leg in legs[..legs.size - 1] { heaviest = max(heaviest, leg.kg) }
  kg_width = max(width_with_commas(heaviest), "Unload".size - " kg".size)
  to_place = "Arrive  Leave  ".size + kg_width + " kg  ".size
  out.extend("Arrive  Leave")
  add_spaces(edit out, kg_width - 1)
  out.extend("Unload  Place\n        ")
  out.extend(clock(legs[0].departs))
  add_spaces(edit out, to_place - "Arrive  Leave".size)
  end_line(edit out, names[legs[0].from])
  for at, leg in legs {
    out.extend(clock(leg.arrives))
    if at == legs.size - 1 {
      add_spaces(edit out, to_place - "HH:MM".size)
      end_line(edit out, names[leg.to])
    } else if leg.kg == 0 {
      add_spaces(edit out, to_place - "HH:MM".size)
      out.extend("  via ")
      out.extend(names[leg.to])
      out.push('\n')
    } else {
      out.extend("   ")
      out.extend(clock(legs[at + 1].departs))
      add_number(edit out, leg.kg, 2 + kg_width)
      out.extend(" kg  ")
      end_line(edit out, names[leg.to])
    }
  }
}

// A name of nothing but invisible marks is shown as nothing, and gets no spaces before it.
fn end_line(edit out: List<u8>, name: Str) {
  if name.is_empty() { out.truncate(out.trim_end().size) }
  out.extend(name)
  out.push('\n')
}

fn add_unmet_needs(
  edit out: List<u8>,
  problem: Problem,
  names: [Text],
  schedule: Schedule,
  reasons: [Reason?],
) {
  out.extend(heading("Unmet needs"))
  var short = List.filled_by(problem.places.size, number => number)
  short.retain(number => schedule.unmet[number] != 0)
  if short.is_empty() { return out.extend("None.\n\n") }

  short.sort_by_int(number => problem.places[number].priority)
  var name_width = "Village".size, priority_width = "Priority".size
  var need_width = "Need kg".size, unmet_width = "Unmet kg".size
  for number in short {
    Place { priority, need, .. } = problem.places[number]
    name_width = max(name_width, width(names[number]))
    priority_width = max(priority_width, priority.ilog10() + 1)
    need_width = max(need_width, width_with_commas(need))
    unmet_width = max(unmet_width, width_with_commas(schedule.unmet[number]))
  }

  out.reserve(short.size * (name_width + priority_width + need_width + unmet_width + 80))
  out.extend("{"Village".pad_end(name_width)}  {"Priority".pad_start(priority_width)}  ")
  out.extend("{"Need kg".pad_start(need_width)}  {"Unmet kg".pad_start(unmet_width)}  Reason\n")
  for number in short {
    Place { priority, need, .. } = problem.places[number]
    reason = reasons[number] else panic("every unmet need has a reason")
    out.extend(names[number])
    add_spaces(
      edit out,
      name_width - width(names[number]) + 2 + priority_width - priority.ilog10() - 1,
    )
    out.extend_number(priority, 10)
    add_number(edit out, need, 2 + need_width)
    add_number(edit out, schedule.unmet[number], 2 + unmet_width)
    out.extend("  ")
    out.extend(reason.words)
    out.push('\n')
  }

  out.push('\n')
}

fn totals(problem: Problem, schedule: Schedule) -> Text {
  delivered = schedule.sheets.sum(journeys => journeys.sum(journey => journey.load()))
  minutes = schedule.sheets.sum(journeys => journeys.sum(journey => {
    journey.legs[journey.legs.size - 1].arrives - journey.loads_at
  }))

  var rows: List<List<Text>> = [
    ["Needed kg", problem.places.sum(place => place.need).with_commas()],
    ["Delivered kg", delivered.with_commas()],
    ["Unmet kg", schedule.unmet.sum().with_commas()],
  ]

  if schedule.stock_left is some(kg) { rows.push(["Stock left kg", kg.with_commas()]) }
  rows.push(["Rounds", schedule.sheets.sum(journeys => journeys.size).with_commas()])
  rows.push(["Truck minutes", minutes.with_commas()])
  heading("Totals") + unicode.format_table(rows, [:left, :right])
}
