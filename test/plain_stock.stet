// The plain version of sharing out a stock.
part of plain

// Whether one village, with `kg` so far, has a better claim than another with `others_kg`.
pub fn Planner.beats(self, place: Size, kg: Int, other: Size, others_kg: Int) -> Bool {
  (own, others) = (@problem.places[place], @problem.places[other])
  if own.priority != others.priority { return own.priority < others.priority }
  if kg * others.need != others_kg * own.need { return kg * others.need < others_kg * own.need }
  place < other
}

fn Planner.best_claim(self, villages: [Size], got: [Int]) -> Size? {
  var best = try villages.first()
  for place in villages {
    if @beats(place, got[place], best, got[best]) { best = place }
  }

  best
}

// Deals a kilogram at a time. So as not to take a billion steps, a priority's villages begin with
// their parts of a little less than is left, which they would be sure to get.
fn Planner.deal(self, villages: [Size], stock: Int) -> List<Int> {
  places = @problem.places
  var dealt = List.filled(places.size, 0), left = stock
  in_order = villages.sorted_by(place => places[place].priority)
  for equals in in_order.chunks_by(place => places[place].priority) {
    needed = equals.sum(place => places[place].need)
    sure = (left - equals.size).clamp(0, needed)
    for place in equals {
      dealt[place] = sure * places[place].need / needed
      left -= dealt[place]
    }

    while left > 0 {
      short = equals.filter(place => dealt[place] < places[place].need)
      best = @best_claim(short, dealt) else break
      dealt[best] += 1
      left -= 1
    }
  }

  dealt
}

fn Planner.every_place(self) -> List<Size> { List.filled_by(@problem.places.size, place => place) }

pub fn Planner.shares(self, stock: Int) -> List<Int> {
  in_reach = @every_place().filter(place => {
    @problem.places[place].need > 0 and @problem.trucks.any(truck => {
      @minutes(truck.class, [Stop { place, kg: 1 }]) <= @problem.day.length()
    })
  })

  @deal(in_reach, stock)
}

fn Planner.got(self) -> List<Int> {
  waiting = @waiting()
  @every_place().map(place => @problem.places[place].need - waiting[place])
}

// What a round unloads at a place, or none if it doesn't call there.
fn Planner.drop(self, round: Size, place: Size) -> Kg? {
  @rounds[round].stops.first_where(stop => stop.place == place)?.kg
}

fn Planner.add_kg(edit self, round: Size, place: Size, kg: Int) {
  for edit stop in @rounds[round].stops {
    if stop.place == place { stop.kg += kg }
  }
}

fn Planner.room(self, round: Size) -> Int {
  @problem.trucks[@rounds[round].truck].capacity - weight(@rounds[round].stops)
}

fn Planner.rounds_at(self, place: Size) -> List<Size> {
  List<Size>
    .filled_by(@rounds.size, round => round)
    .filter(round => @drop(round, place) is not none)
}

// A round could unload less at one place, and more at another.
data Shift { round: Size, from: Size, to: Size }

// The shortest chain of shifts by which each village could give way to this one. It looks no
// further once it has come to one that a round has room for, which is then the last.
fn Planner.chains(self, place: Size) -> List<(Size, List<Shift>)> {
  var chains: List<(Size, List<Shift>)> = [(place, [])], seen = Set.of([place]), at = 0
  while at < chains.size {
    (to, chain) = copy chains[at]
    at += 1
    if @rounds_at(to).any(round => @room(round) > 0) { return chains[..at] }
    for round in @rounds_at(to) {
      for stop in @rounds[round].stops {
        if stop.kg > 0 and seen.add(stop.place) {
          chains.push((stop.place, chain + [Shift { round, from: stop.place, to }]))
        }
      }
    }
  }

  chains
}

// Brings a village `kg` more. If it can't, it returns that village and those that are in its way.
fn Planner.bring(edit self, place: Size, kg: Int) -> List<Size> {
  var owed = kg
  while owed > 0 {
    chains = @chains(place)
    (end, chain) = chains[chains.size - 1]
    roomy = @rounds_at(end).filter(round => @room(round) > 0)
    if roomy.is_empty() { return chains.map(((other, _)) => other) }
    for round in roomy {
      var part = min(owed, @room(round))
      for shift in chain { part = min(part, @drop(shift.round, shift.from) else 0) }
      for shift in chain {
        @add_kg(shift.round, shift.from, -part)
        @add_kg(shift.round, shift.to, part)
      }

      @add_kg(round, end, part)
      owed -= part
    }
  }

  []
}

// Loads what these villages are dealt. Those for which the rounds are too full share what they got,
// and the others share the rest.
fn Planner.share_out(edit self, villages: [Size], kg: Int) {
  for edit round in @rounds {
    for edit stop in round.stops {
      if villages.has(stop.place) { stop.kg = 0 }
    }
  }

  dealt = @deal(villages, kg)
  var stuck = Set<Size>()
  for place in villages.sorted_by(place => @problem.places[place].priority) {
    stuck.extend(@bring(place, dealt[place]))
  }

  if stuck.size == 0 { return }
  (got, full) = (@got(), villages.filter(place => stuck.has(place)))
  carried = full.sum(place => got[place])
  @share_out(full, carried)
  @share_out(villages.filter(place => not stuck.has(place)), kg - carried)
}

// Of these villages, the one with the weakest claim to its last kilogram.
fn Planner.weakest_claim(self, villages: [Size], got: [Int]) -> Size? {
  var served = villages.filter(place => got[place] > 0)
  served.sort_with((a, b) => @beats(a, got[a] - 1, b, got[b] - 1))
  served.pop()
}

// Counts from 0 up to at most `limit`, for as long as the test holds. It does that by halving.
fn count_while(limit: Int, holds: fn(Int) -> Bool) -> Int {
  var low = 0, high = limit
  while low < high {
    middle = (low + high) / 2
    if holds(middle) { low = middle + 1 } else { high = middle }
  }

  low
}

// What each village has, and every further kilogram that's in stock or that it could claim.
fn Planner.entitlements(self, stock: Int) -> List<Int> {
  (got, waiting) = (@got(), @waiting())
  (has_stock, weakest) = (got.sum() < stock, @weakest_claim(@every_place(), got))
  @every_place().map(
    place => got[place] + count_while(waiting[place], more => {
      has_stock
        or (weakest is some(other) and @beats(place, got[place] + more, other, got[other] - 1))
    })
  )
}

// These stops with more for the village, by the quickest call, if they then take at most `limit`.
fn Planner.with_call(self, class: Size, stops: [Stop], limit: Int, added: Stop) -> List<Stop>? {
  if @is_out_of_reach(class, stops, added.place, limit - @minutes(class, stops)) { return none }
  options = List.filled_by(stops.size + 1, position => with_stop(stops, position, added))
  quickest = try options.min_by(longer => @minutes(class, longer))
  if @minutes(class, quickest) > limit { return none }
  quickest
}

// The class of the round's truck, and the most minutes that the round could take.
fn Planner.allowance(self, number: Size) -> (Size, Int) {
  Round { truck, stops } = @rounds[number]
  class = @problem.trucks[truck].class
  (class, @minutes(class, stops) + @time_left(truck))
}

// Moves kilograms from the round's weakest claim to the best that it has time to call at, for as
// long as that one is the better. Returns true if that adds a call.
fn Planner.pass_on(edit self, number: Size, entitled: [Int]) -> Bool {
  (got, stops) = (@got(), copy @rounds[number].stops)
  (class, limit) = @allowance(number)
  giver = @weakest_claim(stops.map(stop => stop.place), got) else return false
  rivals = @every_place().filter(place => {
    got[place] < entitled[place]
      and @beats(place, got[place], giver, got[giver] - 1)
      and @with_call(class, stops, limit, Stop { place, kg: 0 }) is not none
  })

  taker = @best_claim(rivals, got) else return false
  most = min(@drop(number, giver) else 0, entitled[taker] - got[taker])
  kg = count_while(most, moved => @beats(taker, got[taker] + moved, giver, got[giver] - moved - 1))
  is_new = @drop(number, taker) is none
  @rounds[number].stops =
    @with_call(class, stops, limit, Stop { place: taker, kg }) else panic("it has time")
  @add_kg(number, giver, -kg)
  @rounds[number].stops.retain(stop => stop.kg > 0)
  is_new
}

// Strikes the drop of the round's weakest claim, if it can then call at a village that has a better
// claim to all of it. Of those, the best claim gets it.
fn Planner.redirect(edit self, number: Size, entitled: [Int]) {
  var stops = copy @rounds[number].stops
  (got, (class, limit)) = (@got(), @allowance(number))
  giver = @weakest_claim(stops.map(stop => stop.place), got) else return
  kg = @drop(number, giver) else 0
  stops.retain(stop => stop.place != giver)
  rivals = @every_place().filter(place => {
    got[place] + kg <= entitled[place]
      and @beats(place, got[place] + kg - 1, giver, got[giver] - kg)
      and @with_call(class, stops, limit, Stop { place, kg }) is not none
  })

  taker = @best_claim(rivals, got) else return
  @rounds[number].stops =
    @with_call(class, stops, limit, Stop { place: taker, kg }) else panic("it has time")
}

fn Planner.with_needs(self, needs: [Int]) -> Planner {
  var other = copy self
  for number, edit place in other.problem.places { place.need = needs[number] }
  other
}

fn Planner.settle(edit self, stock: Int) {
  var passes = 0
  loop {
    passes += 1
    @share_out(@every_place().filter(place => not @rounds_at(place).is_empty()), stock)
    for edit round in @rounds { round.stops.retain(stop => stop.kg > 0) }
    @rounds.retain(round => not round.stops.is_empty())
    (before, entitled) = (@got(), @entitlements(stock))
    @searches = 0
    if passes <= 8 { @improve() }
    @rounds = all_at_once(@with_needs(entitled), may_trade: false).rounds
    for number in 0..@rounds.size {
      while @pass_on(number, entitled) {}
      if passes > 8 { @redirect(number, entitled) }
    }

    if @got() == before { return }
  }
}

fn Planner.got_by_priority(self) -> List<Int> {
  got = @got()
  priorities_in(@problem).map(priority => {
    @every_place().filter(at => @problem.places[at].priority == priority).sum(at => got[at])
  })
}

fn Planner.shortcomings(self, shares: [Int]) -> (Int, List<Int>, Int, Int) {
  got = @got()
  billionths = @weakest_claim(@every_place(), got).map(place => {
    (got[place] - 1) * 1_000_000_000 / @problem.places[place].need
  })

  below_shares = @every_place().sum(place => max(shares[place] - got[place], 0))
  (below_shares, @got_by_priority().map(kg => -kg), billionths else 0, @minutes_worked())
}

fn rationed_rounds(empty: Planner, stock: Int) -> List<Round> {
  unlimited = best_attempt(empty)
  if stock > unlimited.got().sum() { return unlimited.rounds }
  shares = empty.shares(stock)
  for_shares = best_attempt(empty.with_needs(shares))
  if for_shares.waiting().sum() == 0 { return for_shares.rounds }

  var least = List<Int>()
  for kg in unlimited.got_by_priority() { least.push(min(kg, stock - least.sum())) }
  var plans = [Planner { ..empty, rounds: for_shares.rounds }, unlimited]
  for edit planner in plans { planner.settle(stock) }
  plans
    .filter(planner => planner.got_by_priority() >= least)
    .sorted_by(planner => planner.shortcomings(shares))[0].rounds
}
