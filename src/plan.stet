// The rounds that are planned so far, and the time and needs that they leave.
import ./demand { Demand }
import ./problem { Kg, Problem }
import ./travel { Travel }
import ./trips { Stop, in_passing_order, minutes_of }

// A trip that has been given to a truck.
pub data Round { truck: Size, stops: List<Stop> }

// A position among the stops of the round with this number.
pub data Spot { round: Size, position: Size }

// Rounds are numbered as they're added, and keep their numbers when others are dropped. Adding one
// may number them all afresh, which counts as a change to every truck.
pub type Plan {
  pub readonly by_number: List<Round>,        // a round that was dropped has no stops
  minutes: List<Int>,                         // for each number
  pub readonly numbers: List<Size>,           // those that weren't dropped, in order
  pub readonly numbers_of: List<List<Size>>,  // the same, for each truck
  pub readonly demand: Demand,
  pub readonly time_left: List<Int>,   // for each truck
  pub readonly version: Int,           // counts the changes
  pub readonly changed_in: List<Int>,  // for each truck, the last version that changed its rounds
}

pub fn Plan.new(problem: Problem, take demand: Demand) -> Plan {
  Plan {
    by_number: [],
    minutes: [],
    numbers: [],
    numbers_of: List.filled(problem.trucks.size, List<Size>()),
    demand,
    time_left: List.filled(problem.trucks.size, problem.day.length()),
    version: 0,
    changed_in: List.filled(problem.trucks.size, 0),
  }
}

// A plan that has these rounds already, and in which every rank is admitted.
pub fn Plan.of(
  problem: Problem,
  travel: Travel,
  take needs: Demand,
  take rounds: List<Round>,
) -> Plan {
  var plan = Plan(problem, needs)
  for round in take rounds { plan.add_round(problem, travel, round) }
  plan.admit(problem, plan.demand.rank_count())
  plan
}

pub fn Plan.rounds(self) -> List<Round> { @numbers.map(number => copy @by_number[number]) }

pub fn Plan.minutes_worked(self, problem: Problem) -> Int {
  @time_left.sum(left => problem.day.length() - left)
}

// The kilograms for each place.
pub fn Plan.delivered(self) -> List<Kg> { delivered_by(@by_number, @demand.waiting.size) }

pub fn delivered_by(rounds: [Round], place_count: Size) -> List<Kg> {
  var got = List<Kg>.filled(place_count, 0)
  for round in rounds {
    for stop in round.stops { got[stop.place] += stop.kg }
  }

  got
}

pub fn Plan.admit(edit self, problem: Problem, rank_count: Size) {
  @demand.admit(problem, rank_count)
}

pub fn Plan.add_round(edit self, problem: Problem, travel: Travel, take round: Round) {
  if @by_number.size > 8 * (@numbers.size + 8) { @forget_dropped_rounds() }
  number = @by_number.size
  for stop in round.stops { @demand.deliver(problem, stop.place, stop.kg) }
  @numbers.push(number)
  @numbers_of[round.truck].push(number)
  @by_number.push(round)
  @minutes.push(0)
  @retime(problem, travel, number)
}

// A long search can drop millions of rounds, and they mustn't fill the memory.
fn Plan.forget_dropped_rounds(edit self) {
  for edit own in @numbers_of { own.clear() }
  @minutes = @numbers.map(number => @minutes[number])
  @by_number.retain(round => not round.stops.is_empty())
  @numbers = List.filled_by(@by_number.size, number => number)
  for number, round in @by_number { @numbers_of[round.truck].push(number) }
  @version += 1
  @changed_in.fill(@version)
}

pub fn Plan.replace_rounds(
  edit self,
  problem: Problem,
  travel: Travel,
  truck: Size,
  take trips: List<List<Stop>>,
) {
  while @numbers_of[truck].last() is some(number) {
    for stop in replace(edit @by_number[number].stops, []) {
      @demand.deliver(problem, stop.place, -stop.kg)
    }

    @retime(problem, travel, number)
  }

  for stops in take trips { @add_round(problem, travel, Round { truck, stops }) }
}

pub fn Plan.put_in_passing_order(edit self, problem: Problem, travel: Travel) {
  for number in copy @numbers {
    edit round = @by_number[number]
    class = problem.trucks[round.truck].class
    round.stops = in_passing_order(problem, travel, class, round.stops.take())
    @retime(problem, travel, number)
  }
}

pub fn Plan.add_stop(edit self, problem: Problem, travel: Travel, at: Spot, stop: Stop) {
  @demand.deliver(problem, stop.place, stop.kg)
  @by_number[at.round].stops.insert(at.position, stop)
  fold(edit @by_number[at.round].stops, stop.place)
  @retime(problem, travel, at.round)
}

// A stop that's left with nothing to unload is struck.
pub fn Plan.take_back(edit self, problem: Problem, travel: Travel, number: Size, part: Stop) {
  @demand.deliver(problem, part.place, -part.kg)
  edit stops = @by_number[number].stops
  at = stops.find_where(stop => stop.place == part.place) else panic("the round stops there")
  stops[at].kg -= part.kg
  if stops[at].kg == 0 { _ = stops.remove(at) }
  @retime(problem, travel, number)
}

// Moves a stop to just before whatever is at `to` now.
pub fn Plan.move_stop(edit self, problem: Problem, travel: Travel, from: Spot, to: Spot) {
  stop = @by_number[from.round].stops.remove(from.position)
  has_shifted = to.round == from.round and to.position > from.position
  @by_number[to.round].stops.insert(to.position - Int(has_shifted), stop)
  fold(edit @by_number[to.round].stops, stop.place)
  for spot in [from, to] { @retime(problem, travel, spot.round) }
}

pub fn Plan.swap_stops(edit self, problem: Problem, travel: Travel, a: Spot, b: Spot) {
  (one, other) = (@by_number[a.round].stops[a.position], @by_number[b.round].stops[b.position])
  @by_number[a.round].stops[a.position] = other
  @by_number[b.round].stops[b.position] = one
  fold(edit @by_number[a.round].stops, other.place)
  fold(edit @by_number[b.round].stops, one.place)
  for spot in [a, b] { @retime(problem, travel, spot.round) }
}

// A second stop at one place is folded into the first, which never takes longer.
pub fn fold(edit stops: List<Stop>, place: Size) {
  first = stops.find_where(stop => stop.place == place) else panic("the round stops there")
  if stops.find_last_where(stop => stop.place == place) is some(last) and last != first {
    second = stops.remove(last)
    stops[first].kg += second.kg
  }
}

// Follows each change to a round's stops. A round that's left with none is dropped.
fn Plan.retime(edit self, problem: Problem, travel: Travel, number: Size) {
  Round { truck, stops } = @by_number[number]
  var minutes = 0
  if stops.is_empty() {
    _ = @numbers.remove(@numbers.partition_point(other => other < number))
    @numbers_of[truck].retain(other => other != number)
  } else {
    minutes = minutes_of(problem, travel, problem.trucks[truck].class, stops)
  }

  @time_left[truck] += replace(edit @minutes[number], minutes) - minutes
  @version += 1
  @changed_in[truck] = @version
}
