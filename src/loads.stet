// Decides what each call unloads, given where the rounds call. The result is that of dealing the
// stock a kilogram at a time, each to the best claim that the rounds could still make room for.
import ./plan { Round, Spot }
import ./problem { Kg, Problem }
import ./shares

// What the rounds unloaded before doesn't count. A call that gets nothing is struck, and so is any
// round that this empties.
pub fn share_out(problem: Problem, take rounds: List<Round>, stock: Kg) -> List<Round> {
  var loader = Loader(problem, rounds)
  called_at = List<Size>
    .filled_by(problem.places.size, place => place)
    .filter(place => not loader.calls_at[place].is_empty())

  // If some of a group can't be brought what they're dealt, they share what their full rounds
  // carry, and the others share the rest.
  var groups: List<(List<Size>, Kg)> = [(called_at, stock)]
  while groups.pop() is some((villages, kg)) {
    loader.load(problem, villages, kg)
    stuck = villages.filter(place => not loader.is_open[place])
    if stuck.is_empty() { continue }
    carried = stuck.sum(place => loader.calls_at[place].sum(spot => loader.kg_at(spot)))
    groups.push((villages.filter(place => loader.is_open[place]), kg - carried))
    groups.push((stuck, carried))
  }

  var loaded = take loader.rounds
  for edit round in loaded { round.stops.retain(stop => stop.kg > 0) }
  loaded.retain(round => not round.stops.is_empty())
  loaded
}

type Loader {
  rounds: List<Round>,
  room: List<Int>,             // for each round
  calls_at: List<List<Spot>>,  // for each place
  is_open: List<Bool>,         // for each place, until it's found that no room can be made for it
  searches: Int = 0,
  place_seen_in: List<Int>,  // the last search that came to each
  round_seen_in: List<Int>,
}

fn Loader.new(problem: Problem, take rounds: List<Round>) -> Loader {
  var calls_at = List.filled(problem.places.size, List<Spot>())
  for number, edit round in rounds {
    for position, edit stop in round.stops {
      calls_at[stop.place].push(Spot { round: number, position })
      stop.kg = 0
    }
  }

  room = rounds.map(round => Int(problem.trucks[round.truck].capacity))
  round_seen_in = List.filled(rounds.size, 0)
  Loader {
    rounds,
    room,
    calls_at,
    is_open: List.filled(problem.places.size, false),
    place_seen_in: List.filled(problem.places.size, 0),
    round_seen_in,
  }
}

fn Loader.kg_at(self, spot: Spot) -> Int { @rounds[spot.round].stops[spot.position].kg }

fn Loader.add(edit self, spot: Spot, kg: Int) {
  @rounds[spot.round].stops[spot.position].kg += kg
  @room[spot.round] -= kg
}

// Starts these villages afresh, and brings each as much as it can of what it's dealt from `kg`.
fn Loader.load(edit self, problem: Problem, villages: [Size], kg: Kg) {
  for place in villages {
    @is_open[place] = true
    for spot in copy @calls_at[place] { @add(spot, -@kg_at(spot)) }
  }

  for village in shares.deal(problem.places, villages, kg) {
    var owed = Int(village.kg)
    while owed > 0 and @is_open[village.place] { owed -= @bring(village.place, owed) }
  }
}

// If another round brought a village what it gets at `gives`, that would leave room at `gains` for
// the village of an earlier step.
data Relief { step: Size, gives: Spot, gains: Spot }

data Step { place: Size, relief: Relief? }

// Brings the village up to `owed` more, by the shortest chain of drops that can move to other
// rounds, and returns how much. If there's none, every village that it came to is stuck.
fn Loader.bring(edit self, place: Size, owed: Int) -> Int {
  var steps: List<Step> = [Step { place, relief: none }], at: Size = 0
  @searches += 1
  @place_seen_in[place] = @searches
  while steps.get(at)?.place is some(here) {
    if @calls_at[here].any(spot => @room[spot.round] > 0) { return @shift(steps, at, owed) }
    for gains in @calls_at[here] {
      if replace(edit @round_seen_in[gains.round], @searches) == @searches { continue }
      for position, stop in @rounds[gains.round].stops {
        if stop.kg == 0 or not @is_open[stop.place] { continue }
        if replace(edit @place_seen_in[stop.place], @searches) == @searches { continue }
        gives = Spot { round: gains.round, position }
        steps.push(Step { place: stop.place, relief: Relief { step: at, gives, gains } })
      }
    }

    at += 1
  }

  for step in steps { @is_open[step.place] = false }
  0
}

// Moves drops along the chain that ends with step `last`, whose village has rounds with room.
fn Loader.shift(edit self, steps: [Step], last: Size, owed: Int) -> Int {
  calls = copy @calls_at[steps[last].place]
  var chain = List<Relief>(), kg = min(owed, calls.sum(spot => @room[spot.round]))
  while steps[chain.last()?.step else last].relief is some(relief) {
    kg = min(kg, @kg_at(relief.gives))
    chain.push(relief)
  }

  for relief in chain {
    @add(relief.gives, -kg)
    @add(relief.gains, kg)
  }

  var left = kg
  for spot in calls {
    part = min(left, @room[spot.round])
    @add(spot, part)
    left -= part
  }

  kg
}
