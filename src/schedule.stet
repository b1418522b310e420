// The check that stands between the planner and the drivers. It reads the links as they were given,
// and trusts nothing that the planner worked out. Only `approve` can make a Schedule.
import ./links { Links, over_a_day }
import ./problem { Day, Kg, Minutes, Problem, Truck, depot }

// One link of a journey. The truck leaves `kg` at `to`, or drives on if that's 0.
pub data Leg { from: Size, to: Size, departs: Minutes, arrives: Minutes, kg: Kg }

// One round, as it's driven.
pub data Journey { loads_at: Minutes, legs: List<Leg> }

pub type Schedule {
  pub readonly sheets: List<List<Journey>>,  // for each truck
  pub readonly unmet: List<Int>,             // for each place, in kilograms
  pub readonly stock_left: Int?,             // none if the depot never runs out
}

pub type Breach = wrong_trucks | overloaded | closed_link | bad_timing | oversupplied | out_of_stock

pub fn approve(problem: Problem, take sheets: List<List<Journey>>) -> Schedule {
  claim if succeeds {
    result.sheets == old sheets and result.sheets.size == problem.trucks.size
  }

  // No truck exceeds its load, uses a link that's closed to its class or returns late.
  claim if succeeds {
    every number, sheet in result.sheets {
      is_within_load(problem.trucks[number], sheet)
        and is_on_open_links(problem, problem.trucks[number], sheet)
        and is_home_in_time(problem, sheet)
    }
  }

  // A schedule that keeps the rules is never refused.
  claim if keeps_the_rules(problem, old sheets) { succeeds }

  // No sheet runs backward in time, or has a truck on the road outside the day's hours.
  claim if succeeds {
    every sheet in result.sheets {
      every journey in sheet { runs_forward(problem.day, journey) }
    }
  }

  // Delivered and unmet kilograms add up to each need, and no village gets more than it needs.
  claim if succeeds {
    result.unmet.size == problem.places.size and every number, place in problem.places {
      result.unmet[number] >= 0
        and delivered(result.sheets, number) + result.unmet[number] == place.need
    }
  }

  // The trucks load no more than the stock, and what they load and what's left add up to it.
  claim if succeeds {
    match problem.stock {
      some(stock) =>
        result.stock_left is some(left) and left >= 0 and loaded(result.sheets) + left == stock
      none => result.stock_left is none
    }
  }

  if sheets.size != problem.trucks.size { fail Breach.wrong_trucks }
  for number, sheet in sheets { check_sheet(problem, problem.trucks[number], sheet) }
  var unmet = problem.places.map(place => Int(place.need))
  for number, sheet in sheets {
    invariant unmet.size == problem.places.size and every place, kg in unmet {
      delivered(sheets[..number], place) + kg == problem.places[place].need
    }

    deduct_sheet(sheet, edit unmet)
  }

  if unmet.any(kg => kg < 0) { fail Breach.oversupplied }
  stock_left =
    problem.stock.map(stock => stock - sheets.sum(sheet => sheet.sum(journey => journey.load())))
  if stock_left is some(left) and left < 0 { fail Breach.out_of_stock }
  Schedule { sheets, unmet, stock_left }
}

spec fn keeps_the_rules(problem: Problem, sheets: [List<Journey>]) -> Bool {
  sheets.size == problem.trucks.size
    and (every number, sheet in sheets { can_be_driven(problem, problem.trucks[number], sheet) })
    and (every number, place in problem.places { delivered(sheets, number) <= place.need })
    and if problem.stock is some(stock) { loaded(sheets) <= stock }
}

spec fn loaded(sheets: [List<Journey>]) -> Int {
  sheets.sum(sheet => sheet.sum(journey => journey.legs.sum(leg => leg.kg)))
}

spec fn can_be_driven(problem: Problem, truck: Truck, sheet: [Journey]) -> Bool {
  is_within_load(truck, sheet)
    and is_on_open_links(problem, truck, sheet)
    and is_home_in_time(problem, sheet)
}

spec fn is_within_load(truck: Truck, sheet: [Journey]) -> Bool {
  every journey in sheet { journey.legs.sum(leg => leg.kg) <= truck.capacity }
}

// Each leg is a link that's open to the truck's class, and is given the time that it takes.
spec fn is_on_open_links(problem: Problem, truck: Truck, sheet: [Journey]) -> Bool {
  every journey in sheet {
    every leg in journey.legs {
      problem.classes.get(truck.class) is some(class)
        and has_link(class.links, leg.from, leg.to, leg.arrives - leg.departs)
    }
  }
}

spec fn has_link(links: Links, from: Int, to: Int, minutes: Int) -> Bool {
  0 <= minutes < over_a_day and links.says(from, to, minutes)
}

// Each journey runs unbroken from the depot to the depot within the day, begins after the one
// before it has ended, and leaves time to load and unload.
spec fn is_home_in_time(problem: Problem, sheet: [Journey]) -> Bool {
  (every journey in sheet { is_round_trip(problem, journey) }) and every at in 1..sheet.size {
    sheet[at - 1].legs.last() is some(last) and last.arrives <= sheet[at].loads_at
  }
}

spec fn is_round_trip(problem: Problem, journey: Journey) -> Bool {
  legs = journey.legs
  legs.first() is some(first)
    and legs.last() is some(last)
    and first.from == depot
    and last.to == depot
    and journey.loads_at >= problem.day.start
    and first.departs >= journey.loads_at + problem.day.loading
    and last.arrives <= problem.day.deadline
    and every at in 1..legs.size {
      legs[at].from == legs[at - 1].to
        and problem.places.get(legs[at].from) is some(place)
        and legs[at].departs
          >= legs[at - 1].arrives + if legs[at - 1].kg > 0 { place.unloading } else { 0 }
    }
}

spec fn runs_forward(day: Day, journey: Journey) -> Bool {
  every leg in journey.legs {
    day.start <= journey.loads_at <= leg.departs <= leg.arrives <= day.deadline
  }
}

proof fn round_trips_run_forward(problem: Problem, journey: Journey) {
  require is_round_trip(problem, journey), every leg in journey.legs { leg.departs <= leg.arrives }
  claim runs_forward(problem.day, journey)

  legs = journey.legs
  prove every at in 0..legs.size { journey.loads_at <= legs[at].departs }
}

spec fn delivered(sheets: [List<Journey>], place: Int) -> Int {
  sheets.sum(sheet => sheet.sum(journey => left_at(journey.legs, place)))
}

spec fn left_at(legs: [Leg], place: Int) -> Int {
  legs.sum(leg => if leg.to == place { leg.kg } else { 0 })
}

fn deduct_sheet(sheet: [Journey], edit unmet: [Int]) {
  claim every place, kg in unmet {
    sheet.sum(journey => left_at(journey.legs, place)) + kg == (old unmet)[place]
  }

  for journey in sheet { deduct_legs(journey.legs, edit unmet) }
}

fn deduct_legs(legs: [Leg], edit unmet: [Int]) {
  claim every place, kg in unmet { left_at(legs, place) + kg == (old unmet)[place] }

  for leg in legs { unmet[leg.to] -= leg.kg }
}

pub fn Journey.load(self) -> Int { @legs.sum(leg => leg.kg) }

// Only says which breach a bad leg is.
fn is_open(links: Links, from: Size, to: Size) -> Bool {
  any minutes in 0..over_a_day { is_link(links, from, to, minutes) }
}

fn is_link(links: Links, from: Size, to: Size, minutes: Int) -> Bool {
  claim result == has_link(links, from, to, minutes)

  0 <= minutes < over_a_day and match links.form {
    :few(lists) => lists.from(from).any(link => link.to == to and link.minutes == minutes)
    :many(table) => table.from(from)[to] == minutes
  }
}

fn check_sheet(problem: Problem, truck: Truck, sheet: [Journey]) {
  claim succeeds == can_be_driven(problem, truck, sheet)
  claim if succeeds {
    every journey in sheet { runs_forward(problem.day, journey) }
  }

  for nth, journey in sheet {
    // The journeys so far keep the rules. Saying so spares the prover a long search.
    invariant is_within_load(truck, sheet[..nth]),
      is_on_open_links(problem, truck, sheet[..nth]),
      every done in sheet[..nth] {
        is_round_trip(problem, done) and runs_forward(problem.day, done)
      }

    if journey.load() > truck.capacity { fail Breach.overloaded }
    for leg in journey.legs {
      links = problem.classes[truck.class].links
      if is_link(links, leg.from, leg.to, leg.arrives - leg.departs) { continue }
      fail if is_open(links, leg.from, leg.to) { Breach.bad_timing } else { Breach.closed_link }
    }

    check_round_trip(problem, journey)
    proof round_trips_run_forward(problem, journey)
  }

  for at in 1..sheet.size {
    // They follow one another, up to here.
    invariant is_home_in_time(problem, sheet[..min(at, sheet.size)])

    legs = sheet[at - 1].legs
    if sheet[at].loads_at < legs[legs.size - 1].arrives { fail Breach.bad_timing }
  }
}

fn check_round_trip(problem: Problem, journey: Journey) {
  claim succeeds == is_round_trip(problem, journey)

  if journey.loads_at < problem.day.start { fail Breach.bad_timing }
  legs = journey.legs
  first = legs.first() else fail Breach.bad_timing
  last = legs[legs.size - 1]
  if first.from != depot or first.departs < journey.loads_at + problem.day.loading {
    fail Breach.bad_timing
  }

  if last.to != depot or last.arrives > problem.day.deadline { fail Breach.bad_timing }
  for at in 1..legs.size {
    before = legs[at - 1]
    place = problem.places[before.to]
    unloading = if before.kg > 0 { place.unloading } else { 0 }
    if legs[at].from != before.to or legs[at].departs < before.arrives + unloading {
      fail Breach.bad_timing
    }
  }
}
