// Clarke and Wright's savings. Every load starts as a trip of its own, and the two trips whose
// joining saves the most time are joined, until no join that fits saves any.
//
// A join drives from an end of one trip to an end of another, and turns either around if it must.
// There's a lane for each place, so all the joins from one end are scored from one row of times.
import ./lanes { load, tile }
import ./problem { Capacity, Minutes, Problem, depot, max_kg }
import ./travel { Travel }
import ./trips { Stop, load_of, minutes_of }

// What every trip has to fit.
pub data Limits { class: Size, capacity: Capacity, minutes: Minutes }

// The load in a lane that isn't the end of a trip, which is too much for any join.
const not_an_end = i32(max_kg + 1)

// The trips, by the places at their ends. `stops[end]` is the trip, turned to finish at `end`.
type Ends {
  stops: List<List<Stop>>,
  kg: List<i32>,
  whole: List<i32>,  // the trip's minutes, in the direction that it's driven now
  head: List<i32>,   // from the start of loading until it leaves here, if this end is last
  tail: List<i32>,   // from arriving here until it's home, if this end is first
  is_last: List<Bool>,
}

// Each load has to be for a different place, and to fit the limits by itself. Of joins that save
// the same, the one from the earliest place wins, and then the one to the earliest place.
pub fn join(problem: Problem, travel: Travel, limits: Limits, loads: [Stop]) -> List<List<Stop>> {
  var ends = Ends(travel.stride)
  for stop in loads { ends.add(problem, travel, limits.class, [stop]) }

  // No join from a place saves more than its bound. A bound goes stale as other trips are joined,
  // and is only put right when it's the highest, so a join takes a few rows and not all of them.
  var bounds = List.filled(travel.stride, i32(0)), savings = copy bounds
  for stop in loads {
    bounds[stop.place] = ends.best_from(stop.place, travel, limits, edit savings)?.saving else 0
  }

  while lanes.best(bounds) is some(highest) {
    from = highest.lane
    found = ends.best_from(from, travel, limits, edit savings)
    bounds[from] = found?.saving else 0
    if found is some(to) and to.saving == highest.saving {
      joined = ends.remove(from) + ends.remove(to.lane).reversed()
      (bounds[from], bounds[to.lane]) = (0, 0)
      ends.add(problem, travel, limits.class, joined)
      for end in [joined[0].place, joined[joined.size - 1].place] {
        bounds[end] = ends.best_from(end, travel, limits, edit savings)?.saving else 0

        // Every other trip has a new join, to this end.
        drives = travel.to(limits.class, end)
        ends.score(end, ends.tail[end], drives, ends.head, limits, edit savings)
        raise(edit bounds, savings)
      }
    }
  }

  loads.filter(stop => ends.is_last[stop.place]).map(stop => copy ends.stops[stop.place])
}

fn Ends.new(lane_count: Size) -> Ends {
  Ends {
    stops: List.filled(lane_count, List<Stop>()),
    kg: List.filled(lane_count, not_an_end),
    whole: List.filled(lane_count, i32(0)),
    head: List.filled(lane_count, i32(0)),
    tail: List.filled(lane_count, i32(0)),
    is_last: List.filled(lane_count, false),
  }
}

fn Ends.add(edit self, problem: Problem, travel: Travel, class: Size, stops: [Stop]) {
  whole = i32(minutes_of(problem, travel, class, stops))
  for turned in [stops.reversed(), copy stops] {
    minutes = minutes_of(problem, travel, class, turned)
    (first, last) = (turned[0].place, turned[turned.size - 1].place)
    @kg[last] = i32(load_of(stops))
    @whole[last] = whole
    @head[last] = i32(minutes - travel.minutes(class, last, depot))
    @tail[first] = i32(minutes - problem.day.loading - travel.minutes(class, depot, first))
    @stops[last] = turned
  }

  @is_last[stops[stops.size - 1].place] = true
}

// Takes out the trip that has this end, and returns it turned to finish there.
fn Ends.remove(edit self, end: Size) -> List<Stop> {
  stops = replace(edit @stops[end], [])
  for place in [stops[0].place, end] {
    @kg[place] = not_an_end
    @is_last[place] = false
  }

  stops
}

fn Ends.best_from(
  self,
  end: Size,
  travel: Travel,
  limits: Limits,
  edit savings: [i32],
) -> lanes.Best? {
  @score(end, @head[end], travel.from(limits.class, end), @tail, limits, edit savings)
  lanes.best(savings)
}

// Scores the joins between `end` and every other place, with 0 for one that doesn't fit. A joined
// trip takes this end's part, the drive between them and the other end's part. One part is a head
// and the other a tail. Each is a sum of at most a day's stops, so nothing here wraps.
simd fn Ends.score(
  self,
  end: Size,
  part: i32,
  drives: [i16],
  other_parts: [i32],
  limits: Limits,
  edit savings: [i32],
) {
  (kg, whole) = (@kg[..], @whole[..])
  count = savings.size
  if drives.size != count or other_parts.size != count or kg.size != count or whole.size != count {
    panic("every row has a lane for each place")
  }

  (room, time_limit, own_whole) = (i32(limits.capacity) - kg[end], i32(limits.minutes), whole[end])
  var at: Size = 0
  while at + tile <= count {
    (drive, other_part) = (load(drives, at), load(other_parts, at))
    (other_kg, other_whole) = (load(kg, at), load(whole, at))
    var saving = [i32(0); tile]
    for k in 0..tile {
      joined = part +% i32(drive[k]) +% other_part[k]
      fits = (joined <= time_limit) & (other_kg[k] <= room)
      saving[k] = if fits { own_whole +% other_whole[k] -% joined } else { 0 }
    }

    lanes.store(edit savings, at, saving)
    at += tile
  }

  // A trip can't be joined to itself.
  savings[end] = 0
  savings[@stops[end][0].place] = 0
}

simd fn raise(edit bounds: [i32], savings: [i32]) {
  require bounds.size == savings.size

  for k in 0..bounds.size { bounds[k] = max(bounds[k], savings[k]) }
}
