// Clarke and Wright's savings. Every load starts as a trip of its own, and the two trips whose
// joining saves the most time are joined, until no join that fits saves any.
//
// A join drives from an end of one trip to an end of another, and turns either around if it must.
// There's a lane for each place, so all the joins from one end are scored from one row of times.
import masks
import cpu/simd512
import ./lanes { Best, tile }
import ./links { Time, over_a_day }
import ./problem { Capacity, Minutes, Problem, depot, max_kg }
import ./travel { Travel }
import ./trips { Stop }

// What every trip has to fit.
pub data Limits { class: Size, capacity: Capacity, minutes: Minutes }

// A joined trip, whose stops are those that lead back from `last`.
pub data Trip { last: Size, kg: Int, minutes: Int, priority: Int }

// The load in a lane that isn't the end of a trip, which is too much for any join.
const not_an_end = i32(max_kg + 1)

// For each place that's the end of a trip, that trip. Times of over a day aren't exact.
data Tile {
  kg: [i32; tile],
  whole: [Time; tile],  // its minutes, in the direction that it's driven now
  head: [Time; tile],   // from the start of loading until it leaves here, if this end is last
  tail: [Time; tile],   // from arriving here until it's home, if this end is first
}

// A load. All but the first two fields count only while it's the end of a trip.
data Node {
  kg: i32,
  neighbors: u32,  // the places on either side of it, xored, which gives either from the other
  other_end: u32,
  is_last: Bool,
  finishing_here: Int,  // the trip's minutes, if it's turned to finish at this end
  priority: Int,
  best: Best?,  // its best join when it was last scored
}

// Space for joining, which is used again and again.
pub type Joiner {
  tiles: List<Tile>,
  nodes: List<Node>,
  in_use: List<u32> = [],  // the tiles that have a load
  limits: Limits = Limits { class: 0, capacity: 1, minutes: 0 },
  lightest: Int = 0,
}

pub fn Joiner.new(problem: Problem) -> Joiner {
  blank: [Time; tile] = [0; tile]
  unused = Tile { kg: [not_an_end; tile], whole: blank, head: blank, tail: blank }
  Joiner {
    tiles: List.filled(problem.places.size.ceil_div(tile), unused),
    nodes: List.filled(problem.places.size, lone_node(0, 0, 0, 0)),
  }
}

inline fn lone_node(place: Size, kg: Int, minutes: Int, priority: Int) -> Node {
  Node {
    kg: i32(kg),
    neighbors: 0,
    other_end: u32(place),
    is_last: true,
    finishing_here: minutes,
    priority,
    best: Best { lane: depot, saving: i16.max_value() },
  }
}

// The loads have to be in the order of their places, and each has to fit the limits by itself. Of
// joins that save the same, the one from the earliest place wins, and then the one to the earliest
// place. Returns the trips in the order of their last places.
pub fn Joiner.join(
  edit self,
  problem: Problem,
  travel: Travel,
  limits: Limits,
  loads: [Stop],
) -> List<Trip> {
  (@limits, @lightest) = (limits, max_kg)
  @in_use.clear()
  for stop in loads {
    place = problem.places[stop.place]
    minutes = problem.day.loading + place.unloading + travel.round_trip(limits.class, stop.place)
    @nodes[stop.place] = lone_node(stop.place, stop.kg, minutes, place.priority)
    @set_end(problem, travel, stop.place, i32(stop.kg), minutes)
    @lightest = min(@lightest, stop.kg)
    if @in_use.last() != u32(stop.place / tile) { @in_use.push(u32(stop.place / tile)) }
  }

  if problem.classes[limits.class].links.is_two_way {
    @join_mutual_bests(problem, travel, loads)
  } else {
    @join_best_first(problem, travel, loads)
  }

  var trips = List<Trip>()
  for stop in loads {
    Node { is_last, finishing_here, priority, .. } = @nodes[stop.place]
    kg = replace(edit @tiles[stop.place / tile].kg[stop.place % tile], not_an_end)
    if kg != not_an_end and is_last {
      trips.push(Trip { last: stop.place, kg, minutes: finishing_here, priority })
    }
  }

  trips
}

// The trip has to be from the latest joining.
pub fn Joiner.stops_of(self, trip: Trip) -> List<Stop> {
  var stops = List<Stop>(), before: u32 = depot, here = @nodes[trip.last].other_end
  while here != depot {
    stops.push(Stop { place: here, kg: @nodes[here].kg })
    (before, here) = (here, @nodes[here].neighbors ^ before)
  }

  stops
}

// With two-way links a join's saving never changes, and a join that doesn't fit never will. So two
// trips that are each other's best are joined sooner or later, and that may as well be now. Going
// from any trip to its best, and on to that one's best, leads to such a pair.
fn Joiner.join_mutual_bests(edit self, problem: Problem, travel: Travel, loads: [Stop]) {
  var chain = List<Size>()  // an end of each trip
  for number, stop in loads {
    if loads.get(number + 1) is some(next) { travel.prefetch_from(@limits.class, next.place) }
    if @kg(stop.place) != not_an_end { chain.push(stop.place) }
    while chain.last() is some(end) {
      if @best_of_trip(travel, end) is some((from, to)) {
        if chain.size < 2 or not @is_one_trip(to, chain[chain.size - 2]) {
          chain.push(to)
          continue
        }

        // The trips before these lead on as they did. The first is followed until it's finished.
        chain.truncate(chain.size - 2)
        if chain.is_empty() { chain.push(@nodes[to].other_end) }
        @link(problem, travel, min(from, to), max(from, to))
      } else {
        _ = chain.pop()
      }
    }
  }
}

inline fn Joiner.is_one_trip(self, a: Size, b: Size) -> Bool { a == b or @nodes[a].other_end == b }
inline fn Joiner.kg(self, end: Size) -> i32 { @tiles[end / tile].kg[end % tile] }

// The ends that the trip's best join links, its own first. An end is scored again only if the join
// that it had is gone, and was the better of the two.
simd fn Joiner.best_of_trip(edit self, travel: Travel, end: Size) -> (Size, Size)? {
  simd512.enable()
  other_end: Size = @nodes[end].other_end
  loop {
    from = if @rank(other_end) < @rank(end) { other_end } else { end }
    best = try @nodes[from].best
    if @still_fits(from, best) { return (from, best.lane) }
    @nodes[from].best = @best_from(travel, from)
  }
}

inline fn Joiner.rank(self, end: Size) -> (Int, Int, Int) {
  best = @nodes[end].best else return (0, 0, 0)
  (-Int(best.saving), min(end, best.lane), max(end, best.lane))
}

inline fn Joiner.still_fits(self, end: Size, best: Best) -> Bool {
  together = @nodes[end].finishing_here + @nodes[best.lane].finishing_here - Int(best.saving)
  @kg(end) + @kg(best.lane) <= @limits.capacity
    and together <= @limits.minutes
    and not @is_one_trip(end, best.lane)
}

// No join from a place saves more than its bound. A bound goes stale as other trips are joined, and
// is only put right when it's the highest, so a join takes a few rows and not all of them.
simd fn Joiner.join_best_first(edit self, problem: Problem, travel: Travel, loads: [Stop]) {
  simd512.enable()
  var bounds = List.filled(@tiles.size * tile, i16(0))
  for stop in loads {
    bounds[stop.place] = @best_from(travel, stop.place)?.saving else 0
  }

  while lanes.best(bounds) is some(highest) {
    from = highest.lane
    found = @best_from(travel, from)
    bounds[from] = found?.saving else 0
    if found is some(to) and to.saving == highest.saving {
      ends: [Size; 2] = [@nodes[from].other_end, @nodes[to.lane].other_end]
      @link(problem, travel, from, to.lane)
      (bounds[from], bounds[to.lane]) = (0, 0)
      for end in ends {
        bounds[end] = @best_from(travel, end)?.saving else 0
        @raise_for_joins_to(travel, end, edit bounds)
      }
    }
  }
}

// Makes one trip, which comes to the end `from` and goes on from the end `to`.
fn Joiner.link(edit self, problem: Problem, travel: Travel, from: Size, to: Size) {
  (first, last) = (@nodes[from].other_end, @nodes[to].other_end)
  forward =
    @nodes[from].finishing_here + @nodes[last].finishing_here - @saved_by(problem, travel, from, to)
  backward =
    @nodes[to].finishing_here + @nodes[first].finishing_here - @saved_by(problem, travel, to, from)
  kg = @kg(from) + @kg(to)
  priority = min(@nodes[from].priority, @nodes[to].priority)
  for (inner, beside) in [(from, to), (to, from)] {
    @nodes[inner].neighbors ^= u32(beside)
    @tiles[inner / tile].kg[inner % tile] = not_an_end
  }

  @nodes[first] = Node {
    ..@nodes[first],
    other_end: last,
    is_last: false,
    finishing_here: backward,
    priority,
  }

  @nodes[last] = Node {
    ..@nodes[last],
    other_end: first,
    is_last: true,
    finishing_here: forward,
    priority,
  }

  for end in [first, last] { @set_end(problem, travel, end, kg, forward) }
}

inline fn Joiner.saved_by(self, problem: Problem, travel: Travel, from: Size, to: Size) -> Int {
  class = @limits.class
  problem.day.loading
    + Int(travel.to(class, depot)[from])
    + Int(travel.from(class, depot)[to])
    - travel.minutes(class, from, to)
}

inline fn Joiner.set_end(
  edit self,
  problem: Problem,
  travel: Travel,
  end: Size,
  kg: i32,
  whole: Int,
) {
  class = @limits.class
  head = @nodes[end].finishing_here - Int(travel.to(class, depot)[end])
  tail = @nodes[@nodes[end].other_end].finishing_here
    - problem.day.loading
    - Int(travel.from(class, depot)[end])
  edit ends = @tiles[end / tile]
  k = end % tile
  (ends.kg[k], ends.whole[k]) = (kg, i16(whole))
  (ends.head[k], ends.tail[k]) = (i16(min(head, over_a_day)), i16(min(tail, over_a_day)))
}

// A trip can't be joined to itself, so its ends look too heavy while `score` runs. That's given the
// kilograms that the trip has room for.
inline fn Joiner.with_trip_hidden(edit self, end: Size, score: fn(Joiner, i32)) {
  (kg, ends) = (@kg(end), [end, @nodes[end].other_end])
  room = i32(@limits.capacity) - kg
  if room < @lightest { return }
  for place in ends { @tiles[place / tile].kg[place % tile] = not_an_end }
  score(self, room)
  for place in ends { @tiles[place / tile].kg[place % tile] = kg }
}

// A joined trip takes one trip's head, the drive between them and the other's tail.
inline fn Joiner.best_from(edit self, travel: Travel, end: Size) -> Best? {
  (head, whole) = (@tiles[end / tile].head[end % tile], @tiles[end / tile].whole[end % tile])
  (drives, time_left) = (travel.from(@limits.class, end), i16(@limits.minutes) - head)
  var found: Best? = none
  @with_trip_hidden(end, (joiner, room) => {
    // Each of the 32 columns keeps its best gain, and the first tile that has it.
    no_gain = head - whole
    var gains = [no_gain; tile], found_in = [u16(0); tile]
    tiles = joiner.tiles[..]
    for number in joiner.in_use { drives.prefetch(Int(number) * tile) }
    for number in joiner.in_use {
      (others, drive, label) = (tiles[number], drives[Int(number) * tile..][..tile], u16(number))
      for k in 0..tile {
        rest = drive[k] + others.tail[k]
        fits = (others.kg[k] <= room) & (rest <= time_left)
        gain = if fits { others.whole[k] - rest } else { no_gain }
        found_in[k] = if gain > gains[k] { label } else { found_in[k] }
        gains[k] = max(gains[k], gain)
      }
    }

    var most = no_gain, first = u16.max_value()
    for k in 0..tile { most = max(most, gains[k]) }
    if most == no_gain { return }
    for k in 0..tile {
      found_in[k] = if gains[k] == most { found_in[k] } else { u16.max_value() }
    }

    for k in 0..tile { first = min(first, found_in[k]) }
    column = masks.bitmask_x32(k => found_in[k] == first).trailing_zeros()
    found = Best { lane: Int(first) * tile + column, saving: most - no_gain }
  })

  found
}

// Every other trip has a new join, to this end.
inline fn Joiner.raise_for_joins_to(edit self, travel: Travel, end: Size, edit bounds: [i16]) {
  (tail, whole) = (@tiles[end / tile].tail[end % tile], @tiles[end / tile].whole[end % tile])
  (drives, time_limit) = (travel.to(@limits.class, end), i16(@limits.minutes))
  @with_trip_hidden(end, (joiner, room) => {
    for number in joiner.in_use {
      (others, drive) = (joiner.tiles[number], drives[Int(number) * tile..][..tile])
      edit bound = bounds[Int(number) * tile..][..tile]
      var savings = [i16(0); tile]
      for k in 0..tile {
        joined = others.head[k] + drive[k] + tail
        fits = (others.kg[k] <= room) & (joined <= time_limit)
        savings[k] = if fits { whole + others.whole[k] - joined } else { 0 }
      }

      for k in 0..tile { bound[k] = max(bound[k], savings[k]) }
    }
  })
}
