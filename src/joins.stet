// Clarke and Wright's savings. Every load starts as a trip of its own, and the two trips whose
// joining saves the most time are joined, until no join that fits saves any.
//
// A join drives from an end of one trip to an end of another, and turns either around if it must.
// There's a lane for each place, so all the joins from one end are scored from one row of times.
import cpu/simd512
import ./join_tiles { End, Load, Tile, best_join, not_an_end, raise_bounds }
import ./lanes { Best, tile }
import ./links { Time, over_a_day }
import ./problem { Capacity, Minutes, Problem, depot, max_kg }
import ./travel { Travel }
import ./trips { Stop }

// What every trip has to fit.
pub data Limits { class: Size, capacity: Capacity, minutes: Minutes }

// A joined trip, whose stops are those that lead back from `last`.
pub data Trip { last: Size, kg: Int, minutes: Int, priority: Int }

// A load. All but the first two fields count only while it's the end of a trip.
data Node {
  kg: i32,
  neighbors: u32,  // the places on either side of it, xored, which gives either from the other
  other_end: u32,
  is_last: Bool,
  finishing_here: Int,  // the trip's minutes, if it's turned to finish at this end
  priority: Int,
  best: Best?,  // its best join when it was last scored
}

// Space for joining, which is used again and again.
pub type Joiner {
  tiles: List<Tile>,
  nodes: List<Node>,
  in_use: List<u32> = [],  // the tiles that have a load
  limits: Limits = Limits { class: 0, capacity: 1, minutes: 0 },
  lightest: Int = 0,
}

pub fn Joiner.new(problem: Problem) -> Joiner {
  blank: [Time; tile] = [0; tile]
  unused = Tile { kg: [not_an_end; tile], whole: blank, head: blank, tail: blank }
  Joiner {
    tiles: List.filled(problem.places.size.ceil_div(tile), unused),
    nodes: List.filled(problem.places.size, lone_node(0, 0, 0, 0)),
  }
}

inline fn lone_node(place: Size, kg: Int, minutes: Int, priority: Int) -> Node {
  Node {
    kg: i32(kg),
    neighbors: 0,
    other_end: u32(place),
    is_last: true,
    finishing_here: minutes,
    priority,
    best: Best { lane: depot, saving: i16.max_value() },
  }
}

// The loads have to be in the order of their places, and each has to fit the limits by itself. Of
// joins that save the same, the one from the earliest place wins, and then the one to the earliest
// place. Returns the trips in the order of their last places.
pub fn Joiner.join(
  edit self,
  problem: Problem,
  travel: Travel,
  limits: Limits,
  loads: [Stop],
) -> List<Trip> {
  (@limits, @lightest) = (limits, max_kg)
  @in_use.clear()
  for stop in loads {
    place = problem.places[stop.place]
    minutes = problem.day.loading + place.unloading + travel.round_trip(limits.class, stop.place)
    @nodes[stop.place] = lone_node(stop.place, stop.kg, minutes, place.priority)
    @set_end(problem, travel, stop.place, i32(stop.kg), minutes)
    @lightest = min(@lightest, stop.kg)
    if @in_use.last() != u32(stop.place / tile) { @in_use.push(u32(stop.place / tile)) }
  }

  if problem.classes[limits.class].links.is_two_way {
    @join_mutual_bests(problem, travel, loads)
  } else {
    @join_best_first(problem, travel, loads)
  }

  var trips = List<Trip>()
  for stop in loads {
    Node { is_last, finishing_here, priority, .. } = @nodes[stop.place]
    kg = replace(edit @tiles[stop.place / tile].kg[stop.place % tile], not_an_end)
    if kg != not_an_end and is_last {
      trips.push(Trip { last: stop.place, kg, minutes: finishing_here, priority })
    }
  }

  trips
}

// The trip has to be from the latest joining.
pub fn Joiner.stops_of(self, trip: Trip) -> List<Stop> {
  var stops = List<Stop>(), before: u32 = depot, here = @nodes[trip.last].other_end
  while here != depot {
    stops.push(Stop { place: here, kg: @nodes[here].kg })
    (before, here) = (here, @nodes[here].neighbors ^ before)
  }

  stops
}

// With two-way links a join's saving never changes, and a join that doesn't fit never will. So two
// trips that are each other's best are joined sooner or later, and that may as well be now. Going
// from any trip to its best, and on to that one's best, leads to such a pair.
fn Joiner.join_mutual_bests(edit self, problem: Problem, travel: Travel, loads: [Stop]) {
  var chain = List<Size>()  // an end of each trip
  for number, stop in loads {
    if loads.get(number + 1) is some(next) { travel.prefetch_from(@limits.class, next.place) }
    if @kg(stop.place) != not_an_end { chain.push(stop.place) }
    while chain.last() is some(end) {
      if @best_of_trip(travel, end) is some((from, to)) {
        if chain.size < 2 or not @is_one_trip(to, chain[chain.size - 2]) {
          chain.push(to)
          continue
        }

        // The trips before these lead on as they did. The first is followed until it's finished.
        chain.truncate(chain.size - 2)
        if chain.is_empty() { chain.push(@nodes[to].other_end) }
        @link(problem, travel, min(from, to), max(from, to))
      } else {
        _ = chain.pop()
      }
    }
  }
}

inline fn Joiner.is_one_trip(self, a: Size, b: Size) -> Bool { a == b or @nodes[a].other_end == b }
inline fn Joiner.kg(self, end: Size) -> Load { @tiles[end / tile].kg[end % tile] }

// The ends that the trip's best join links, its own first. An end is scored again only if the join
// that it had is gone, and was the better of the two.
simd fn Joiner.best_of_trip(edit self, travel: Travel, end: Size) -> (Size, Size)? {
  simd512.enable()
  other_end: Size = @nodes[end].other_end
  loop {
    from = if @rank(other_end) < @rank(end) { other_end } else { end }
    best = try @nodes[from].best
    if @still_fits(from, best) { return (from, best.lane) }
    @nodes[from].best = @best_from(travel, from)
  }
}

inline fn Joiner.rank(self, end: Size) -> (Int, Int, Int) {
  best = @nodes[end].best else return (0, 0, 0)
  (-Int(best.saving), min(end, best.lane), max(end, best.lane))
}

inline fn Joiner.still_fits(self, end: Size, best: Best) -> Bool {
  together = @nodes[end].finishing_here + @nodes[best.lane].finishing_here - Int(best.saving)
  @kg(end) + @kg(best.lane) <= @limits.capacity
    and together <= @limits.minutes
    and not @is_one_trip(end, best.lane)
}

// No join from a place saves more than its bound. A bound goes stale as other trips are joined, and
// is only put right when it's the highest, so a join takes a few rows and not all of them.
simd fn Joiner.join_best_first(edit self, problem: Problem, travel: Travel, loads: [Stop]) {
  simd512.enable()
  var bounds = List.filled(@tiles.size * tile, i16(0))
  for stop in loads {
    bounds[stop.place] = @best_from(travel, stop.place)?.saving else 0
  }

  while lanes.best(bounds) is some(highest) {
    from = highest.lane
    found = @best_from(travel, from)
    bounds[from] = found?.saving else 0
    if found is some(to) and to.saving == highest.saving {
      ends: [Size; 2] = [@nodes[from].other_end, @nodes[to.lane].other_end]
      @link(problem, travel, from, to.lane)
      (bounds[from], bounds[to.lane]) = (0, 0)
      for end in ends {
        bounds[end] = @best_from(travel, end)?.saving else 0
        @raise_for_joins_to(travel, end, edit bounds)
      }
    }
  }
}

// Makes one trip, which comes to the end `from` and goes on from the end `to`.
fn Joiner.link(edit self, problem: Problem, travel: Travel, from: Size, to: Size) {
  (first, last) = (@nodes[from].other_end, @nodes[to].other_end)
  forward =
    @nodes[from].finishing_here + @nodes[last].finishing_here - @saved_by(problem, travel, from, to)
  backward =
    @nodes[to].finishing_here + @nodes[first].finishing_here - @saved_by(problem, travel, to, from)
  kg = @kg(from) + @kg(to)
  priority = min(@nodes[from].priority, @nodes[to].priority)
  for (inner, beside) in [(from, to), (to, from)] {
    @nodes[inner].neighbors ^= u32(beside)
    @tiles[inner / tile].kg[inner % tile] = not_an_end
  }

  @nodes[first] = Node {
    ..@nodes[first],
    other_end: last,
    is_last: false,
    finishing_here: backward,
    priority,
  }

  @nodes[last] = Node {
    ..@nodes[last],
    other_end: first,
    is_last: true,
    finishing_here: forward,
    priority,
  }

  for end in [first, last] { @set_end(problem, travel, end, kg, forward) }
}

inline fn Joiner.saved_by(self, problem: Problem, travel: Travel, from: Size, to: Size) -> Int {
  class = @limits.class
  problem.day.loading
    + Int(travel.to(class, depot)[from])
    + Int(travel.from(class, depot)[to])
    - travel.minutes(class, from, to)
}

inline fn Joiner.set_end(
  edit self,
  problem: Problem,
  travel: Travel,
  end: Size,
  kg: i32,
  whole: Int,
) {
  class = @limits.class
  head = @nodes[end].finishing_here - Int(travel.to(class, depot)[end])
  tail = @nodes[@nodes[end].other_end].finishing_here
    - problem.day.loading
    - Int(travel.from(class, depot)[end])
  edit ends = @tiles[end / tile]
  k = end % tile
  (ends.kg[k], ends.whole[k]) = (kg, i16(whole))
  (ends.head[k], ends.tail[k]) = (i16(min(head, over_a_day)), i16(min(tail, over_a_day)))
}

// The minutes that it saves to drive on from the end `from` to the end `to`, or 0 if that's too
// heavy or too long, or they're the ends of one trip.
spec fn Joiner.saving(self, from: Int, to: Int, drive: Int) -> Int {
  one = @tiles.get(from / tile) else return 0
  other = @tiles.get(to / tile) else return 0
  node = @nodes.get(from) else return 0
  if from < 0 or to < 0 or to == from or to == node.other_end { return 0 }
  joined = one.head[from % tile] + drive + other.tail[to % tile]
  fits = one.kg[from % tile] + other.kg[to % tile] <= @limits.capacity and joined <= @limits.minutes
  if fits { one.whole[from % tile] + other.whole[to % tile] - joined } else { 0 }
}

// The place is in a tile that has a load, and is no lighter than the lightest.
spec fn Joiner.is_in_play(self, place: Int) -> Bool {
  place >= 0
    and (any number in @in_use { number == place / tile })
    and @tiles.get(place / tile) is some(own)
    and own.kg[place % tile] >= @lightest
}

// A trip can't be joined to itself, so its ends are made to look too heavy while it's scored.
inline fn Joiner.set_load(edit self, end: Size, kg: Load) {
  for place in [end, @nodes[end].other_end] { @tiles[place / tile].kg[place % tile] = kg }
}

inline fn Joiner.best_from(edit self, travel: Travel, end: Size) -> Best? {
  // The join that's found saves just what it says, and no join from this end saves more.
  claim if result is some(best) {
    0 < best.saving
      and best.saving
        == (old self).saving(end, best.lane, travel.drive_from(@limits.class, end, best.lane))
  }

  claim every to in 0..@tiles.size * tile {
    if (old self).is_in_play(to) {
      (old self).saving(end, to, travel.drive_from(@limits.class, end, to))
        <= (result?.saving else 0)
    }
  }

  scored = @scored_end(end)
  if scored.room < @lightest { return none }
  kg = @kg(end)
  @set_load(end, not_an_end)
  found = best_join(@tiles, @in_use, travel.from(@limits.class, end), scored)
  @set_load(end, kg)
  found
}

// Every other trip has a new join, to this end.
inline fn Joiner.raise_for_joins_to(edit self, travel: Travel, end: Size, edit bounds: [i16]) {
  scored = @scored_end(end)
  if scored.room < @lightest { return }
  kg = @kg(end)
  @set_load(end, not_an_end)
  raise_bounds(@tiles, @in_use, travel.to(@limits.class, end), scored, edit bounds)
  @set_load(end, kg)
}

inline fn Joiner.scored_end(self, end: Size) -> End {
  (own, k) = (@tiles[end / tile], end % tile)
  End {
    room: i32(@limits.capacity) - own.kg[k],
    whole: own.whole[k],
    head: own.head[k],
    tail: own.tail[k],
    time_limit: i16(@limits.minutes),
  }
}
