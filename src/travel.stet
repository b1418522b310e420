// The quickest way between any two places for each class, over the links that are open to it.
import masks
import parallel
import ./lanes { padded, tile }
import ./links { Links, no_road, over_a_day }
import ./problem { Problem }

// Both tables are laid out as [place][class][other place], so that the times from or to one place
// are side by side. `stride` is the number of places, padded with ones that have no road.
pub type Travel {
  pub readonly stride: Size,
  class_count: Size,
  outward: List<i32>,
  inward: List<i32>,
}

pub fn Travel.new(problem: Problem) -> Travel {
  count = problem.places.size
  stride = padded(count)
  tables = parallel.map(problem.classes, class => quickest_times(class.links, count, stride))
  var outward = List.filled(count * tables.size * stride, i32(no_road))
  var inward = copy outward
  for class, times in tables {
    for from in 0..count {
      for to in 0..count {
        minutes = times[from * stride + to]
        outward[(from * tables.size + class) * stride + to] = minutes
        inward[(to * tables.size + class) * stride + from] = minutes
      }
    }
  }

  Travel { stride, class_count: tables.size, outward, inward }
}

pub inline fn Travel.minutes(self, class: Size, from: Size, to: Size) -> Int {
  @outward[(from * @class_count + class) * @stride + to]
}

// The times from `place` to every place.
pub fn Travel.from(self, class: Size, place: Size) -> [i32] {
  at = (place * @class_count + class) * @stride
  @outward[at..at + @stride]
}

// The times from every place to `place`.
pub fn Travel.to(self, class: Size, place: Size) -> [i32] {
  at = (place * @class_count + class) * @stride
  @inward[at..at + @stride]
}

// The drives from `before` to `place` and on to `after`. It reads only the rows of `place`.
pub inline fn Travel.through(self, class: Size, before: Size, place: Size, after: Size) -> Int {
  at = (place * @class_count + class) * @stride
  Int(@inward[at + before]) + Int(@outward[at + after])
}

// Whether some quickest way from `from` to `to` runs through `place`.
pub inline fn Travel.is_between(self, class: Size, from: Size, place: Size, to: Size) -> Bool {
  @from(class, from)[place] + @to(class, to)[place] == @minutes(class, from, to)
}

// The places after `from` on the quickest way to `to`. Of equally quick ways, it has fewest links.
pub fn Travel.way(self, problem: Problem, class: Size, from: Size, to: Size) -> List<Size> {
  require @minutes(class, from, to) < over_a_day

  (so_far, to_go) = (@from(class, from), @to(class, to))
  match problem.classes[class].links.form {
    :few(lists) => search(from, to, (place, edit next) => {
      for link in lists.from(place) {
        if Int(link.minutes) + Int(to_go[link.to]) == to_go[place] { next.push(link.to) }
      }
    })
    :many(table) => {
      if from != to and table.from(from)[to] == so_far[to] { return [to] }
      between = places_between(so_far, to_go, to_go[from])
      search(from, to, (place, edit next) => {
        row = table.from(place)
        for other in between {
          if Int(row[other]) + Int(to_go[other]) == to_go[place] { next.push(other) }
        }
      })
    }
  }
}

simd fn places_between(so_far: [i32], to_go: [i32], minutes: i32) -> List<u32> {
  require so_far.size == to_go.size

  var places = List<u32>(), at: Size = 0
  while at + tile <= so_far.size {
    var found = u64(masks.bitmask_x32(k => so_far[at + k] +% to_go[at + k] == minutes))
    while found != 0 {
      places.push(u32(at + masks.first_set_bit(found)))
      found = masks.clear_first_set_bit(found)
    }

    at += tile
  }

  places
}

// A breadth-first search. `add_next` pushes the ends of a place's links that lose no time.
inline fn search(from: Size, to: Size, add_next: fn(Size, edit List<u32>)) -> List<Size> {
  var queue: List<u32> = [u32(from)], came_from: List<u32> = [0], next = List<u32>()
  var head: Size = 0
  while queue[head] != to {
    add_next(queue[head], edit next)
    for place in next {
      if queue.has(place) { continue }
      queue.push(place)
      came_from.push(u32(head))
    }

    next.clear()
    head += 1
  }

  var places = List<Size>()
  while head != 0 {
    places.push(queue[head])
    head = came_from[head]
  }

  places.reverse()
  places
}

// Floyd and Warshall's algorithm, in 16-bit lanes. Returns a row of `stride` times for each place.
simd fn quickest_times(links: Links, count: Size, stride: Size) -> List<i16> {
  var times = List.filled(count * stride, i16(no_road))
  for from in 0..count {
    match links.form {
      :few(lists) => for link in lists.from(from) { times[from * stride + link.to] = link.minutes }
      :many(table) => times.chunk(from, stride).copy_from(table.from(from))
    }

    times[from * stride + from] = 0
  }

  var onward = List.filled(stride, i16(0))
  for via in 0..count {
    onward.copy_from(times[via * stride..(via + 1) * stride])
    for from in 0..count {
      first = times[from * stride + via]
      if first != no_road {
        shorten(edit times[from * stride..(from + 1) * stride], first, onward)
      }
    }
  }

  times
}

// Lowers each time to `first` and then `onward`, if that's quicker. No time is above `no_road`, so
// the sum can't wrap, and the `max` keeps a missing road missing.
inline fn shorten(edit times: [i16], first: i16, onward: [i16]) {
  require times.size == onward.size

  var at: Size = 0
  while at + tile <= times.size {
    var through = [i16(0); tile]
    for k in 0..tile {
      through[k] = max(min(first +% onward[at + k], over_a_day), onward[at + k])
    }

    for k in 0..tile { times[at + k] = min(times[at + k], through[k]) }
    at += tile
  }
}
