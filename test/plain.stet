// The plain version of the planner, which the tests compare the real one with. It's slow and
// obvious on purpose, and calls none of the real one's code.
part brisk, plain_stock

import parallel
import /src/plan { Round }
import /src/problem { Kg, Problem, Truck }
import /src/trips { Stop }
import ./grids { Grid }

// The quickest times from one place to each other, or none where there's no way.
pub fn quickest_from(links: Grid, start: Size) -> List<Int?> {
  var times = List<Int?>.filled(links.size, none), has_changed = true
  times[start] = 0
  while has_changed {
    has_changed = false
    for from, row in links {
      so_far = times[from] else continue
      for to, link in row {
        minutes = link else continue
        if times[to] is some(known) and known <= so_far + minutes { continue }
        times[to] = so_far + minutes
        has_changed = true
      }
    }
  }

  times
}

// The obvious way would take days on thousands of villages. At a brisk pace, four of its steps are
// replaced by those in brisk.stet.
pub type Pace = obvious | brisk

pub type Planner {
  problem: Problem,
  pace: Pace,
  links: Frozen<List<Grid>>,
  times: Frozen<List<List<List<Int?>>>>,
  rounds: List<Round> = [],
  searches: Int = 0,  // for exchanges, in this stage
}

pub fn Planner.new(problem: Problem, pace: Pace = :obvious) -> Planner {
  links = problem.classes.map(class => grids.of(class.links))
  times = links.map(grid => match pace {
    :obvious => List.filled_by(grid.size, from => quickest_from(grid, from))
    :brisk => brisk_times(grid)
  })

  Planner { problem, pace, links: Frozen.of(links), times: Frozen.of(times) }
}

pub fn Planner.quickest(self, class: Size, from: Size, to: Size) -> Int? { @times[class][from][to] }

// Stands for the time that it takes to drive where there's no road.
pub const endless = 1_000_000

pub fn Planner.minutes(self, class: Size, stops: [Stop]) -> Int {
  if stops.is_empty() { return 0 }
  var minutes: Int = @problem.day.loading, at: Size = 0
  for stop in stops {
    minutes += @times[class][at][stop.place] else endless
    minutes += @problem.places[stop.place].unloading
    at = stop.place
  }

  minutes + (@times[class][at][0] else endless)
}

fn weight(stops: [Stop]) -> Int { stops.sum(stop => stop.kg) }

fn both_ways(trip: List<Stop>) -> List<List<Stop>> {
  if trip.size == 1 { [trip] } else { [trip, trip.reversed()] }
}

data Join { first: Size, second: Size, stops: List<Stop>, rank: (Int, Int, Int) }

// Tries every pair of trips, each in both directions, before each join.
pub fn Planner.join(
  self,
  class: Size,
  capacity: Int,
  time_limit: Int,
  loads: [Stop],
) -> List<List<Stop>> {
  if @pace is :brisk { return @join_briskly(class, capacity, time_limit, loads) }
  var trips = List<List<Stop>>()
  for stop in loads { trips.push([stop]) }
  loop {
    var best: Join? = none
    directions = trips.map(trip => both_ways(trip))
    for first, one in trips {
      for second, other in trips {
        if first == second or weight(one) + weight(other) > capacity { continue }
        apart = @minutes(class, one) + @minutes(class, other)
        for head in directions[first] {
          for tail in directions[second] {
            stops = head + tail
            together = @minutes(class, stops)
            if together > time_limit or together >= apart { continue }
            rank: (Int, Int, Int) = (together - apart, head[head.size - 1].place, tail[0].place)
            if best is some(known) and known.rank < rank { continue }
            best = Join { first, second, stops, rank }
          }
        }
      }
    }

    chosen = best else return trips.sorted_by(trip => trip[trip.size - 1].place)
    trips[chosen.first] = chosen.stops
    _ = trips.remove(chosen.second)
  }
}

// The kilograms that each place is still waiting for.
fn Planner.waiting(self) -> List<Int> {
  var waiting = @problem.places.map(place => Int(place.need))
  for round in @rounds {
    for stop in round.stops { waiting[stop.place] -= stop.kg }
  }

  waiting
}

fn Planner.time_left(self, truck: Size) -> Int {
  var left = @problem.day.deadline - @problem.day.start
  for round in @rounds {
    if round.truck == truck { left -= @minutes(@problem.trucks[truck].class, round.stops) }
  }

  left
}

// Of the trucks that are just like this one, the first that has the most time left.
fn Planner.free_first(self, like: Size) -> Size {
  var best = like
  for number in like..@problem.trucks.size {
    if @are_alike(number, like) and @time_left(number) > @time_left(best) { best = number }
  }

  best
}

fn Planner.are_alike(self, a: Size, b: Size) -> Bool {
  (one, other) = (@problem.trucks[a], @problem.trucks[b])
  one.class == other.class and one.capacity == other.capacity
}

fn Planner.add_rounds(edit self, like: Size, lowest: Int, long_first: Bool) {
  (class, capacity) = (@problem.trucks[like].class, @problem.trucks[like].capacity)
  loop {
    time_limit = @time_left(@free_first(like))
    waiting = @waiting()
    var loads = List<Stop>()
    for place, village in @problem.places {
      stop = Stop { place, kg: min(waiting[place], capacity) }
      if stop.kg > 0 and village.priority <= lowest and @minutes(class, [stop]) <= time_limit {
        loads.push(stop)
      }
    }

    if loads.is_empty() { return }
    trips = @join(class, capacity, time_limit, loads).sorted_by(stops => {
      priority = stops.map(stop => @problem.places[stop.place].priority).sorted()[0]
      if long_first { return (priority, -F64(@minutes(class, stops))) }
      (priority, -F64(weight(stops)) / F64(@minutes(class, stops)))
    })

    for stops in trips {
      truck = @free_first(like)
      if @minutes(class, stops) <= @time_left(truck) { @rounds.push(Round { truck, stops }) }
    }
  }
}

// Every position in every round, including the one after its last stop.
fn Planner.positions(self) -> List<(Int, Int)> {
  var positions = List<(Int, Int)>()
  for number, round in @rounds {
    for position in 0..=round.stops.size { positions.push((number, position)) }
  }

  positions
}

// New stops for one or two rounds, by their numbers.
type Proposal = List<(Int, List<Stop>)>

fn Planner.moved(self, from: (Int, Int), to: (Int, Int)) -> Proposal {
  var source = copy @rounds[from.0].stops, target = copy @rounds[to.0].stops
  stop = source.remove(from.1)
  if from.0 == to.0 {
    source.insert(if to.1 > from.1 { to.1 - 1 } else { to.1 }, stop)
    return [(from.0, source)]
  }

  target.insert(to.1, stop)
  [(from.0, source), (to.0, target)]
}

// Neighbors aren't swapped, since that's one of the moves.
fn Planner.swapped(self, a: (Int, Int), b: (Int, Int)) -> Proposal {
  var one = copy @rounds[a.0].stops, other = copy @rounds[b.0].stops
  if b.1 == other.size or (a.0 == b.0 and (a.1 - b.1).abs() <= 1) { return [] }
  if a.0 == b.0 {
    one.swap(a.1, b.1)
    return [(a.0, one)]
  }

  swap(edit one[a.1], edit other[b.1])
  [(a.0, one), (b.0, other)]
}

// The minutes that a proposal saves, or 0 if it overloads a truck or brings one home late.
fn Planner.saving(self, proposal: Proposal) -> Int {
  var savings = List<(Int, Int)>()
  for (number, stops) in proposal {
    round = @rounds[number]
    truck = @problem.trucks[round.truck]
    if weight(stops) > truck.capacity { return 0 }
    savings.push((round.truck, @minutes(truck.class, round.stops) - @minutes(truck.class, stops)))
  }

  total = savings.sum(((_, saved)) => saved)
  if total <= 0 { return 0 }
  for (truck, _) in savings {
    if @time_left(truck) + savings.sum(((by, saved)) => if by == truck { saved } else { 0 }) < 0 {
      return 0
    }
  }

  total
}

fn Planner.accept(edit self, proposal: Proposal) {
  for (number, stops) in proposal {
    var kg_by_place = Map<Int, Int>()
    for stop in stops { kg_by_place.get_or_insert(stop.place, 0) += stop.kg }
    @rounds[number].stops = kg_by_place.map((place, kg) => Stop { place, kg })
  }

  @rounds.retain(round => not round.stops.is_empty())
}

// Goes along the positions, making the best exchange for the stop at each, until none is left.
// A stage does that at most 200 times.
fn Planner.improve(edit self) {
  @searches += 1
  if @searches > 200 { return }
  if @pace is :brisk { return @improve_briskly() }
  loop {
    before = copy @rounds
    var at = 0
    while @positions().get(at) is some(here) {
      at += 1
      if here.1 == @rounds[here.0].stops.size { continue }
      proposals = @positions().map(there => @moved(here, there))
        + @positions().map(there => @swapped(here, there))
      best = proposals.min_by(proposal => -@saving(proposal)) else panic("there's a position")
      if @saving(best) > 0 { @accept(best) }
    }

    if @rounds == before { return }
  }
}

// If the round stops at that village already, it unloads more there instead.
fn with_stop(take stops: List<Stop>, position: Size, added: Stop) -> List<Stop> {
  match stops.find_where(stop => stop.place == added.place) {
    some(at) => stops[at].kg += added.kg
    none => stops.insert(position, added)
  }

  stops
}

// Every way of adding a waiting village to a round that has the room and the time, with the
// village's priority and the minutes that it adds.
fn Planner.top_ups(self, number: Size) -> List<((Int, Int), List<Stop>)> {
  round = @rounds[number]
  truck = @problem.trucks[round.truck]
  room = truck.capacity - weight(round.stops)
  var options = List<((Int, Int), List<Stop>)>()
  if room == 0 { return options }
  (time_left, waiting) = (@time_left(round.truck), @waiting())
  for place, village in @problem.places {
    kg = min(room, waiting[place])
    if kg == 0 or @is_out_of_reach(truck.class, round.stops, place, time_left) { continue }
    for position in 0..=round.stops.size {
      stops = with_stop(round.stops, position, Stop { place, kg })
      added = @minutes(truck.class, stops) - @minutes(truck.class, round.stops)
      if added <= time_left { options.push(((village.priority, added), stops)) }
    }
  }

  options
}

fn Planner.top_up(edit self, number: Size, lowest: Int) {
  while @top_ups(number).min_by(((rank, _)) => rank) is some(((priority, _), stops))
      and priority <= lowest {
    @rounds[number].stops = stops
  }
}

// The places after `from` on the quickest way that has the fewest links, and then the earliest
// rows.
fn Planner.way(self, class: Size, from: Size, to: Size) -> List<Size> {
  times = @times[class]
  var ways: List<List<Size>> = [[]], reached = Set.of([from])
  loop {
    way = ways.remove(0)
    at = way.last() else from
    if at == to { return way }
    for next, link in @links[class][at] {
      minutes = link else continue
      if minutes + (times[next][to] else endless) == times[at][to] and not reached.has(next) {
        reached.add(next)
        ways.push(way + [next])
      }
    }
  }
}

// Sets off for the first stop that's left, and unloads at whichever one it comes to first.
fn Planner.as_printed(self, round: Round) -> List<Stop> {
  var printed = List<Stop>(), left = copy round.stops
  while not left.is_empty() {
    way = @way(@problem.trucks[round.truck].class, printed.last()?.place else 0, left[0].place)
    next = left.find_min_by(stop => way.find(stop.place) else endless) else panic("a stop is left")
    printed.push(left.remove(next))
  }

  printed
}

// Every way of bringing more to a village of this priority, on one of a truck's rounds or a new
// one. Each is the truck's rounds as they would be, with the minutes that they'd take.
fn Planner.calls(
  self,
  truck: Truck,
  sheet: [List<Stop>],
  priority: Int,
  waiting: [Int],
) -> List<(Int, List<List<Stop>>)> {
  var options = List<(Int, List<List<Stop>>)>()
  time_left = @problem.day.length() - sheet.sum(each => @minutes(truck.class, each))
  for number in 0..=sheet.size {
    stops: List<Stop> = sheet.get(number) else []
    for place, village in @problem.places {
      if village.priority != priority { continue }
      kg = min(truck.capacity - weight(stops), waiting[place])
      if kg == 0 or @is_out_of_reach(truck.class, stops, place, time_left) { continue }
      for position in 0..=stops.size {
        longer = with_stop(stops, position, Stop { place, kg })
        rounds = sheet[..number] + [longer] + sheet[min(number + 1, sheet.size)..]
        minutes = rounds.sum(each => @minutes(truck.class, each))
        if minutes <= @problem.day.deadline - @problem.day.start { options.push((minutes, rounds)) }
      }
    }
  }

  options
}

fn Planner.sheet(self, truck: Size) -> List<List<Stop>> {
  @rounds.filter(round => round.truck == truck).map(round => @as_printed(round))
}

fn Planner.set_sheet(edit self, truck: Size, sheet: [List<Stop>]) {
  @rounds.retain(round => round.truck != truck)
  for stops in sheet { @rounds.push(Round { truck, stops }) }
}

fn Planner.struck(self, sheet: [List<Stop>], priority: Int) -> List<List<Stop>> {
  sheet
    .map(stops => stops.filter(stop => @problem.places[stop.place].priority <= priority))
    .filter(stops => not stops.is_empty())
}

// Finds the most urgent village that this truck could bring more to if it struck every less urgent
// drop, and any round that this empties. If there is one, it does that, by the quickest call.
fn Planner.with_one_more_call(
  self,
  truck: Truck,
  sheet: [List<Stop>],
  priorities: [Int],
) -> List<List<Stop>>? {
  for priority in priorities {
    options = @calls(truck, @struck(sheet, priority), priority, @waiting())
    if options.min_by(((minutes, _)) => minutes) is some((_, rounds)) { return rounds }
  }

  none
}

// Adds every call that fits the truck's printed sheet. It's printed again only after the last.
fn Planner.add_calls(edit self, truck: Size, priorities: [Int]) -> Bool {
  var sheet = @sheet(truck), has_added = false
  while @with_one_more_call(@problem.trucks[truck], sheet, priorities) is some(longer) {
    @set_sheet(truck, longer)
    (sheet, has_added) = (longer, true)
  }

  has_added
}

// New sheets for a truck that gives up a round, and for the one that takes it over.
data Takeover {
  priority: Int,
  givers_sheet: List<List<Stop>>,
  taker: Size,
  takers_sheet: List<List<Stop>>,
}

// Each round of this truck's that another could take over, and so let it bring a village more. The
// quickest such truck takes it, and the freed one makes its most urgent call, by the quickest way.
fn Planner.takeovers(
  self,
  order: [Size],
  sheets: [List<List<Stop>>],
  giver: Size,
  priorities: [Int],
) -> List<Takeover> {
  var takeovers = List<Takeover>()
  for number, stops in sheets[giver] {
    takers = order.filter(other => {
      Truck { class, capacity, .. } = @problem.trucks[other]
      minutes = sheets[other].sum(each => @minutes(class, each)) + @minutes(class, stops)
      other != giver and weight(stops) <= capacity and minutes <= @problem.day.length()
    })

    taker = takers.min_by(other => @minutes(@problem.trucks[other].class, stops)) else continue
    var kept = copy sheets[giver]
    _ = kept.remove(number)
    for priority in priorities {
      options = @calls(@problem.trucks[giver], kept, priority, @waiting())
      (_, givers_sheet) = options.min_by(((minutes, _)) => minutes) else continue
      takeovers.push(Takeover {
        priority,
        givers_sheet,
        taker,
        takers_sheet: sheets[taker] + [stops],
      })

      break
    }
  }

  takeovers
}

// Finds the most urgent priority that a takeover would help. Each truck that it would free for that
// priority gives up rounds while that helps, and makes every call that it can after each.
fn Planner.free_trucks(edit self, order: [Size], priorities: [Int]) -> Bool {
  var sheets = List.filled_by(order.size, truck => @sheet(truck))
  offers = order.map(giver => @takeovers(order, sheets, giver, priorities))
  most_urgent = offers.join([]).map(offer => offer.priority).min() else return false
  for nth, giver in order {
    if not offers[nth].any(offer => offer.priority == most_urgent) { continue }
    loop {
      options = @takeovers(order, sheets, giver, priorities)
      best = options.first_where(option => option.priority <= most_urgent) else break
      @set_sheet(giver, best.givers_sheet)
      @set_sheet(best.taker, best.takers_sheet)
      while @add_calls(giver, priorities) {}
      for truck in [giver, best.taker] { sheets[truck] = @sheet(truck) }
    }
  }

  true
}

// Finds the most urgent drop, and then the smallest, that the truck could give up for a call that
// brings more at the same priority. It makes the largest such call, and then the quickest. It goes
// on from the priority and kilograms of the `last` drop that was traded, and then starts again.
fn Planner.traded(
  self,
  truck: Truck,
  sheet: List<List<Stop>>,
  edit last: (Int, Int),
) -> List<List<Stop>>? {
  var drops = List<(Int, Int, Size, Size)>(), waiting = @waiting()
  for number, stops in sheet {
    for position, stop in stops {
      drops.push((@problem.places[stop.place].priority, stop.kg, number, position))
    }
  }

  drops.sort_by(drop => ((drop.0, drop.1) < last, drop))
  for (priority, kg, number, position) in drops {
    if kg == truck.capacity { continue }
    var rest = copy sheet
    place = rest[number].remove(position).place
    kept = @struck(rest, priority)
    waiting[place] += kg
    options = @calls(truck, kept, priority, waiting)
    waiting[place] -= kg
    (_, best) = options.min_by(((minutes, rounds)) => (-rounds.sum(weight), minutes)) else continue
    if best.sum(weight) > kept.sum(weight) + kg {
      last = (priority, kg)
      return best
    }
  }

  none
}

fn Planner.trade(edit self, truck: Size) {
  var sheet = @sheet(truck), last = (0, 0)
  loop {
    sheet = @traded(@problem.trucks[truck], sheet, edit last) else return
    @set_sheet(truck, sheet)
  }
}

fn Planner.make_up_shortfalls(edit self, order: [Size], priorities: [Int], may_trade: Bool) {
  loop {
    before = copy @rounds
    for truck in order {
      while @add_calls(truck, priorities) {}
    }

    if @rounds == before {
      while @free_trucks(order, priorities) {}
    }

    if @rounds == before and may_trade {
      for truck in order { @trade(truck) }
    }

    if @rounds == before { return }
    @improve()
  }
}

fn priorities_in(problem: Problem) -> List<Int> {
  needy = problem.places.filter(place => place.need > 0)
  Set.of(needy.map(place => Int(place.priority))).keys().sorted()
}

// The minutes to each village that's `waiting`, down to this priority, and back. One counts for at
// most the whole day.
fn Planner.all_round_trips(self, class: Size, waiting: [Int], lowest: Int) -> Int {
  var total = 0
  for place, village in @problem.places {
    if waiting[place] == 0 or village.priority > lowest { continue }
    minutes = (@times[class][0][place] else endless) + (@times[class][place][0] else endless)
    total += min(minutes, @problem.day.length())
  }

  total
}

// The order in which the trucks choose. Of those that carry the same, the class whose round
// trips are longest is first, and then the one whose name is earlier. `open_first` reverses both.
fn Planner.truck_order(
  self,
  waiting: [Int],
  lowest: Int,
  small_first: Bool,
  open_first: Bool,
) -> List<Size> {
  totals = List.filled_by(@problem.classes.size, class => @all_round_trips(class, waiting, lowest))
  var order = List<Size>.filled_by(@problem.trucks.size, number => number)
  order.sort_with((a, b) => {
    (one, other) = (@problem.trucks[a], @problem.trucks[b])
    if one.capacity != other.capacity { return (one.capacity < other.capacity) == small_first }
    if one.class == other.class { return a < b }
    (own, others) = (totals[one.class], totals[other.class])
    if own != others { return (own < others) == open_first }
    (@problem.classes[one.class].name > @problem.classes[other.class].name) == open_first
  })

  order
}

fn attempt(
  take planner: Planner,
  stages: [Int],
  small_first: Bool,
  long_first: Bool,
  open_first: Bool,
  may_trade: Bool = true,
) -> Planner {
  (problem, waiting_at_first) = (copy planner.problem, planner.waiting())
  for lowest in stages {
    // In the first stage, only its own villages count toward the order.
    order = planner.truck_order(
      waiting_at_first,
      if lowest == stages[0] { lowest } else { Int.max_value() },
      small_first,
      open_first,
    )
    var first_of_kinds = List<Size>()
    for truck in order {
      if not first_of_kinds.any(first => planner.are_alike(first, truck)) {
        first_of_kinds.push(truck)
      }
    }

    planner.searches = 0
    loop {
      before = copy planner.rounds
      for first in first_of_kinds { planner.add_rounds(first, lowest, long_first) }
      if planner.rounds == before {
        for number in 0..planner.rounds.size { planner.top_up(number, lowest) }
      }

      if planner.rounds == before { break }
      planner.improve()
    }

    if lowest == stages[0] or lowest == stages[stages.size - 1] {
      planner.make_up_shortfalls(
        order,
        priorities_in(problem).filter(priority => priority <= lowest),
        may_trade,
      )
    }
  }

  planner.rounds = planner.rounds.map(round => Round { ..round, stops: planner.as_printed(round) })
  planner
}

fn all_at_once(take planner: Planner, may_trade: Bool) -> Planner {
  attempt(
    planner,
    [Int.max_value()],
    small_first: false,
    long_first: true,
    open_first: false,
    may_trade,
  )
}

fn Planner.unmet_at(self, priority: Int) -> Int {
  waiting = @waiting()
  var unmet = 0
  for place, village in @problem.places {
    if village.priority == priority { unmet += waiting[place] }
  }

  unmet
}

fn Planner.minutes_worked(self) -> Int {
  @rounds.sum(round => @minutes(@problem.trucks[round.truck].class, round.stops))
}

// Of equally good attempts, the earlier is kept.
type Attempt = fullest_first | longest_first | small_trucks_first | all_at_once | open_classes_first

fn best_attempt(empty: Planner) -> Planner {
  priorities = priorities_in(empty.problem)
  attempts = parallel.map(Attempt.all, kind => match kind {
    :fullest_first =>
      attempt(empty, priorities, small_first: false, long_first: false, open_first: false)
    :longest_first =>
      attempt(empty, priorities, small_first: false, long_first: true, open_first: false)
    :small_trucks_first =>
      attempt(empty, priorities, small_first: true, long_first: false, open_first: true)
    :all_at_once => all_at_once(empty, may_trade: false)
    :open_classes_first =>
      attempt(empty, priorities, small_first: false, long_first: true, open_first: true)
  })

  best = attempts.find_min_by(planner => {
    priorities.map(priority => planner.unmet_at(priority)) + [planner.minutes_worked()]
  }) else panic("there's an attempt")

  has_yet_to_trade = Attempt.all[best] == :all_at_once
  if has_yet_to_trade { all_at_once(attempts[best], may_trade: true) } else { attempts[best] }
}

pub fn rounds(problem: Problem, pace: Pace = :obvious) -> List<Round> {
  empty = Planner(problem, pace)
  stock = problem.stock else return best_attempt(empty).rounds
  rationed_rounds(empty, stock)
}
