// Stand-ins for the plain version's slowest steps. They still look at every pair, in exact minutes
// and one at a time, but don't build a candidate that plainly can't be chosen.
part of plain

// Dijkstra's search, from each place in turn.
fn brisk_times(grid: Grid) -> List<List<Int?>> {
  var roads = List.filled(grid.size, List<(Size, u16)>())
  for from, row in grid {
    for to, link in row {
      if link is some(minutes) { roads[from].push((to, minutes)) }
    }
  }

  parallel.filled_by(grid.size, start => {
    var times = List<Int?>.filled(grid.size, none), queue = Heap<(Int, Int)>()
    times[start] = 0
    queue.push((0, start), (a, b) => a < b)
    while queue.pop((a, b) => a < b) is some((so_far, from)) {
      if times[from] != so_far { continue }
      for (to, link) in roads[from] {
        minutes = so_far + link
        if times[to] is some(known) and known <= minutes { continue }
        times[to] = minutes
        queue.push((minutes, to), (a, b) => a < b)
      }
    }

    times
  })
}

fn Planner.drive(self, class: Size, from: Size, to: Size) -> Int {
  @times[class][from][to] else endless
}

// Whether a new stop at the place would add more than `spare` minutes, wherever it came. At the
// obvious pace, nothing is ruled out.
fn Planner.is_out_of_reach(self, class: Size, stops: [Stop], place: Size, spare: Int) -> Bool {
  if @pace is :obvious or stops.any(stop => stop.place == place) { return false }
  every at in 0..=stops.size {
    (before, after) = (stops.get(at - 1)?.place else 0, stops.get(at)?.place else 0)
    @drive(class, before, place) + @problem.places[place].unloading + @drive(class, place, after)
      > @drive(class, before, after) + spare
  }
}

// A trip in one of its directions. `trip` is the same for both, as is `chosen_minutes`, which is
// what it takes in the direction that it was joined in.
data Way {
  trip: Size,
  stops: List<Stop>,
  first: Size,
  last: Size,
  kg: Int,
  minutes: Int,
  chosen_minutes: Int,
}

data Sequel { rank: (Int, Int, Int), way: Size }

// Each way remembers the best other to go on with. If that one has been joined to something else by
// its turn, it looks again.
fn Planner.join_briskly(
  self,
  class: Size,
  capacity: Int,
  time_limit: Int,
  loads: [Stop],
) -> List<List<Stop>> {
  var trips = List<List<Stop>?>(), new_trips = List<List<Stop>>()
  var ways = List<Way>(), sequels = List<Sequel?>(), current = List<Size>()
  for stop in loads { new_trips.push([stop]) }
  loop {
    while new_trips.pop() is some(trip) {
      for stops in both_ways(trip) {
        current.push(ways.size)
        ways.push(@as_way(class, trips.size, trip, stops))
        sequels.push(none)
        for other in current {
          for (head, tail) in [(ways.size - 1, other), (other, ways.size - 1)] {
            @consider(class, capacity, time_limit, ways, head, tail, edit sequels[head])
          }
        }
      }

      trips.push(trip)
    }

    head = current.min_by(way => sequels[way]?.rank else (0, 0, 0)) else break
    tail = sequels[head]?.way else break
    if trips[ways[tail].trip] is none {
      sequels[head] = none
      for other in current {
        @consider(class, capacity, time_limit, ways, head, other, edit sequels[head])
      }

      continue
    }

    (trips[ways[head].trip], trips[ways[tail].trip]) = (none, none)
    new_trips.push(ways[head].stops + ways[tail].stops)
    current = current.filter(way => trips[ways[way].trip] is not none)
  }

  trips.filter_map(trip => copy trip).sorted_by(trip => trip[trip.size - 1].place)
}

fn Planner.as_way(self, class: Size, trip: Size, as_chosen: [Stop], stops: [Stop]) -> Way {
  Way {
    trip,
    stops,
    first: stops[0].place,
    last: stops[stops.size - 1].place,
    kg: weight(stops),
    minutes: @minutes(class, stops),
    chosen_minutes: @minutes(class, as_chosen),
  }
}

// Makes the way `tail` the best sequel to `head`, if it fits and beats the one that's known.
fn Planner.consider(
  self,
  class: Size,
  capacity: Int,
  time_limit: Int,
  ways: [Way],
  head: Size,
  tail: Size,
  edit best: Sequel?,
) {
  (one, other) = (ways[head], ways[tail])
  if one.trip == other.trip or one.kg + other.kg > capacity { return }
  by_depot = @drive(class, one.last, 0) + @problem.day.loading + @drive(class, 0, other.first)
  together = one.minutes + other.minutes - by_depot + @drive(class, one.last, other.first)
  apart = one.chosen_minutes + other.chosen_minutes
  if together > time_limit or together >= apart { return }
  rank: (Int, Int, Int) = (together - apart, one.last, other.first)
  if best is some(known) and known.rank < rank { return }
  best = Sequel { rank, way: tail }
}

// A position in a round, and what's around it. `kg` is 0 after the last stop.
data Position {
  at: (Int, Int),
  class: Size,
  before: Size,
  place: Size,
  after: Size,
  drive_in: Int,
  drive_on: Int,
  kg: Int,
  room: Int,
}

fn Planner.survey(self) -> List<Position> {
  loads = @rounds.map(round => weight(round.stops))
  @positions().map(((number, at)) => {
    Round { truck, stops } = @rounds[number]
    Truck { class, capacity, .. } = @problem.trucks[truck]
    before = stops.get(at - 1)?.place else 0
    (place, after) = (stops.get(at)?.place else 0, stops.get(at + 1)?.place else 0)
    Position {
      at: (number, at),
      class,
      before,
      place,
      after,
      drive_in: @drive(class, before, place),
      drive_on: @drive(class, place, after),
      kg: stops.get(at)?.kg else 0,
      room: capacity - loads[number],
    }
  })
}

fn Planner.improve_briskly(edit self) {
  loop {
    before = copy @rounds
    var positions = @survey(), at = 0
    while at < positions.size {
      proposals = if positions[at].kg > 0 { @promising(positions, positions[at]) } else { [] }
      at += 1
      best = proposals.min_by(proposal => -@saving(proposal)) else continue
      if @saving(best) == 0 { continue }
      @accept(best)
      positions = @survey()
    }

    if @rounds == before { return }
  }
}

// Leaves out the exchanges with other rounds that overload one, or that shorten no driving.
fn Planner.promising(self, positions: [Position], own: Position) -> List<Proposal> {
  var freed = own.drive_in + own.drive_on - @drive(own.class, own.before, own.after)
  if @rounds[own.at.0].stops.size == 1 { freed += @problem.day.loading }
  var moves = List<Proposal>(), swaps = List<Proposal>()
  for other in positions {
    if other.at.0 == own.at.0 {
      moves.push(@moved(own.at, other.at))
      swaps.push(@swapped(own.at, other.at))
      continue
    }

    if own.kg - other.kg > other.room { continue }
    arriving = @drive(other.class, other.before, own.place)
    if own.kg <= other.room
        and arriving + @drive(other.class, own.place, other.place) < other.drive_in + freed {
      moves.push(@moved(own.at, other.at))
    }

    if other.kg == 0 or other.kg - own.kg > own.room { continue }
    there = arriving + @drive(other.class, own.place, other.after)
    here = @drive(own.class, own.before, other.place) + @drive(own.class, other.place, own.after)
    if there + here < own.drive_in + own.drive_on + other.drive_in + other.drive_on {
      swaps.push(@swapped(own.at, other.at))
    }
  }

  moves + swaps
}
