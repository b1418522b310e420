// The quickest way between any two places for each class, over the links that are open to it.
import masks
import parallel
import ./dense_times
import ./lanes { padded, tile }
import ./links { Time, no_road, over_a_day }
import ./problem { Problem, depot }
import ./sparse_times
import ./time_rows { Shape }

// Where a class's rows of times from and to each place begin. They're the same rows if it can.
data Sides { outward: Size, inward: Size }

// The number of places, padded with ones that have no road. No memory holds the square of more.
type Stride = Int where 0 <= it < 1 << 28

pub type Travel { stride: Stride, sides: List<Sides>, times: List<Time> }

pub fn Travel.new(problem: Problem) -> Travel {
  shapes = problem.classes.map(class => Shape(problem.places.size, class.links.is_two_way))
  var sides = List<Sides>(), bounds: List<Int> = [0]
  for class, shape in shapes {
    sides.push(Sides {
      outward: bounds[class],
      inward: bounds[class] + shape.row(shape.other(0), 0),
    })

    bounds.push(bounds[class] + shape.size())
  }

  var times = List<Time>.filled(bounds[shapes.size], 0)
  parallel.parts(edit times, bounds, (class, edit table) => {
    open = problem.classes[class].links
    if open.form is :few(lists) and sparse_times.fill(edit table, shapes[class], lists) { return }
    dense_times.fill(edit table, shapes[class], open)
  })

  Travel { stride: padded(problem.places.size), sides, times }
}

pub inline fn Travel.minutes(self, class: Size, from: Size, to: Size) -> Int {
  @times[@sides[class].outward + from * @stride + to]
}

// The same drives as `from(class, place)[other]` and `to(class, place)[other]`, for claims.
pub spec fn Travel.drive_from(self, class: Int, place: Int, other: Int) -> Int {
  side = @sides.get(class) else return no_road
  @times.get(side.outward + place * @stride + other) else no_road
}

pub spec fn Travel.drive_to(self, class: Int, place: Int, other: Int) -> Int {
  side = @sides.get(class) else return no_road
  @times.get(side.inward + place * @stride + other) else no_road
}

// What's true of any quickest times: a drive is the same seen from either end, and going by way of
// another place is never quicker. The hubs and the sieve rely on it, and it's only tested.
pub spec fn Travel.is_consistent(self, class: Int, count: Int) -> Bool {
  every from in 0..count {
    every to in 0..count {
      @drive_to(class, to, from) == @drive_from(class, from, to) and every via in 0..count {
        @drive_from(class, from, to) <= @drive_from(class, from, via) + @drive_from(class, via, to)
      }
    }
  }
}

// The times from `place` to every place.
pub inline fn Travel.from(self, class: Size, place: Size) -> [Time] {
  @times[@sides[class].outward + place * @stride..][..@stride]
}

// The times from every place to `place`.
pub inline fn Travel.to(self, class: Size, place: Size) -> [Time] {
  @times[@sides[class].inward + place * @stride..][..@stride]
}

// Two drives by way of one place, as positions in the times, so that they can be fetched ahead.
pub type Drives { there: Int, onward: Int }

// From `before` to `place` and on to `after`, in the rows of `place`.
pub inline fn Travel.through(self, class: Size, before: u32, place: u32, after: u32) -> Drives {
  (sides, row) = (@sides[class], Int(place) * @stride)
  Drives { there: sides.inward + row + before, onward: sides.outward + row + after }
}

// The same drives, in the rows of `before` and `after`.
pub inline fn Travel.between(self, class: Size, before: u32, place: u32, after: u32) -> Drives {
  sides = @sides[class]
  Drives {
    there: sides.outward + Int(before) * @stride + place,
    onward: sides.inward + Int(after) * @stride + place,
  }
}

pub inline fn Travel.minutes_of(self, drives: Drives) -> Int {
  Int(@times[drives.there]) + Int(@times[drives.onward])
}

pub inline fn Travel.prefetch(self, drives: Drives) {
  @times.prefetch(drives.there)
  @times.prefetch(drives.onward)
}

// The drives from the depot and back.
pub inline fn Travel.round_trip(self, class: Size, place: Size) -> Int {
  Int(@from(class, depot)[place]) + Int(@to(class, depot)[place])
}

pub inline fn Travel.prefetch_from(self, class: Size, place: Size) {
  row = @from(class, place)
  for at in 0..min(row.size, 8 * tile) by tile { row.prefetch(at) }
}

// Whether some quickest way from `from` to `to` runs through `place`.
pub inline fn Travel.is_between(self, class: Size, from: Size, place: Size, to: Size) -> Bool {
  @from(class, from)[place] + @to(class, to)[place] == @minutes(class, from, to)
}

// The places after `from` on the quickest way to `to`. Of equally quick ways, it has fewest links.
pub fn Travel.way(self, problem: Problem, class: Size, from: Size, to: Size) -> List<Size> {
  require @minutes(class, from, to) < over_a_day

  (so_far, to_go) = (@from(class, from), @to(class, to))
  match problem.classes[class].links.form {
    :few(lists) => {
      // Each step would wait for the one before it to come from memory.
      for at in 0..to_go.size by tile { to_go.prefetch(at) }
      var is_seen = List.filled(to_go.size, false)
      is_seen[from] = true
      search(from, to, (place, edit queue) => {
        for link in lists.from(place) {
          loses_no_time = Int(link.minutes) + Int(to_go[link.to]) == to_go[place]
          if loses_no_time and not replace(edit is_seen[link.to], true) { queue.push(link.to) }
        }
      })
    }
    :many(table) => {
      if from != to and table.from(from)[to] == so_far[to] { return [to] }
      var unseen = places_between(so_far, to_go, to_go[from])
      unseen[from / tile] &= ~(u32(1) << (from % tile))
      search(from, to, (place, edit queue) => {
        queue_next(table.from(place), to_go, to_go[place], edit unseen, edit queue)
      })
    }
  }
}

// For each tile, a bit for each place that's on any way that takes just `minutes`.
simd fn places_between(so_far: [Time], to_go: [Time], minutes: i16) -> List<u32> {
  require so_far.size == to_go.size

  var places = List<u32>(), at: Size = 0
  while at + tile <= so_far.size {
    places.push(masks.bitmask_x32(k => so_far[at + k] + to_go[at + k] == minutes))
    at += tile
  }

  places
}

// Queues the unseen places that a row of links reaches with no time lost, from `minutes` away. If
// links take no time, nearly every place may be on some quickest way.
simd fn queue_next(
  row: [i16],
  to_go: [Time],
  minutes: Time,
  edit unseen: [u32],
  edit queue: List<u32>,
) {
  for number, edit places in unseen {
    if places == 0 { continue }
    at = number * tile
    (links, onward) = (row[at..][..tile], to_go[at..][..tile])
    reached = places & masks.bitmask_x32(k => links[k] == minutes - onward[k])
    places ^= reached
    lanes.push_lanes(edit queue, at, reached)
  }
}

// A breadth-first search. `add_next` queues the new places that a place's links reach with no time
// lost.
inline fn search(from: Size, to: Size, add_next: fn(Size, edit List<u32>)) -> List<Size> {
  var queue: List<u32> = [u32(from)], came_from: List<u32> = [0], head: Size = 0, newest: Size = 0
  while not queue[newest..].has(u32(to)) {
    place = queue[head]
    newest = queue.size
    add_next(place, edit queue)
    came_from.grow_to(queue.size, u32(head))
    head += 1
  }

  var places = List<Size>(), at = queue.find(u32(to)) else panic("it has just been queued")
  while at != 0 {
    places.push(queue[at])
    at = came_from[at]
  }

  places.reverse()
  places
}
