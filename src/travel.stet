// The quickest way between any two places for each class, over the links that are open to it.
import parallel
import ./lanes { padded, tile }
import ./problem { Class, Problem, minutes_per_day }

// A journey of more than a day can't be driven, so its exact length isn't kept.
pub const over_a_day = minutes_per_day + 1
pub const no_road = minutes_per_day + 2

// Both tables are laid out as [place][class][other place], so that the times from or to one place
// are side by side. `stride` is the number of places, padded with ones that have no road.
pub type Travel {
  pub readonly stride: Size,
  class_count: Size,
  outward: List<i32>,
  inward: List<i32>,
}

pub fn Travel.new(problem: Problem) -> Travel {
  count = problem.places.size
  stride = padded(count)
  tables = parallel.map(problem.classes, class => quickest_times(class, stride))
  var outward = List.filled(count * tables.size * stride, i32(no_road))
  var inward = copy outward
  for class, times in tables {
    for from in 0..count {
      for to in 0..count {
        minutes = times[from * stride + to]
        outward[(from * tables.size + class) * stride + to] = minutes
        inward[(to * tables.size + class) * stride + from] = minutes
      }
    }
  }

  Travel { stride, class_count: tables.size, outward, inward }
}

pub inline fn Travel.minutes(self, class: Size, from: Size, to: Size) -> Int {
  @outward[(from * @class_count + class) * @stride + to]
}

// The times from `place` to every place.
pub fn Travel.from(self, class: Size, place: Size) -> [i32] {
  at = (place * @class_count + class) * @stride
  @outward[at..at + @stride]
}

// The times from every place to `place`.
pub fn Travel.to(self, class: Size, place: Size) -> [i32] {
  at = (place * @class_count + class) * @stride
  @inward[at..at + @stride]
}

// The drives from `before` to `place` and on to `after`. It reads only the rows of `place`.
pub inline fn Travel.through(self, class: Size, before: Size, place: Size, after: Size) -> Int {
  at = (place * @class_count + class) * @stride
  Int(@inward[at + before]) + Int(@outward[at + after])
}

// Whether some quickest way from `from` to `to` runs through `place`.
pub inline fn Travel.is_between(self, class: Size, from: Size, place: Size, to: Size) -> Bool {
  @from(class, from)[place] + @to(class, to)[place] == @minutes(class, from, to)
}

// The places after `from` on the quickest way to `to`. Of equally quick ways, it has fewest links.
pub fn Travel.way(self, problem: Problem, class: Size, from: Size, to: Size) -> List<Size> {
  require @minutes(class, from, to) < over_a_day

  // This is a breadth-first search over the links that lose no time.
  links = problem.classes[class].links
  so_far = @from(class, from)
  var unvisited = List<Size>()
  for place in 0..links.size {
    if place != from and @is_between(class, from, place, to) { unvisited.push(place) }
  }

  var previous = List<Size?>.filled(links.size, none)
  var queue: List<Size> = [from], head = 0
  while queue[head] != to {
    reached = queue[head]
    head += 1
    for place in unvisited {
      minutes = links[reached][place] else continue
      if so_far[reached] + Int(minutes) == so_far[place] {
        previous[place] = reached
        queue.push(place)
      }
    }

    unvisited.retain(place => previous[place] is none)
  }

  var places = List<Size>(), at = to
  while previous[at] is some(place) {
    places.push(at)
    at = place
  }

  places.reversed()
}

// Floyd and Warshall's algorithm, in 16-bit lanes. Returns a row of `stride` times for each place.
simd fn quickest_times(class: Class, stride: Size) -> List<i16> {
  count = class.links.size
  var times = List.filled(count * stride, i16(no_road))
  for from, row in class.links {
    for to, link in row {
      if link is some(minutes) { times[from * stride + to] = i16(min(minutes, over_a_day)) }
    }

    times[from * stride + from] = 0
  }

  var onward = List.filled(stride, i16(0))
  for via in 0..count {
    onward.copy_from(times[via * stride..(via + 1) * stride])
    for from in 0..count {
      first = times[from * stride + via]
      if first != no_road {
        shorten(edit times[from * stride..(from + 1) * stride], first, onward)
      }
    }
  }

  times
}

// Lowers each time to `first` and then `onward`, if that's quicker. No time is above `no_road`, so
// the sum can't wrap, and the `max` keeps a missing road missing.
inline fn shorten(edit times: [i16], first: i16, onward: [i16]) {
  require times.size == onward.size

  var at: Size = 0
  while at + tile <= times.size {
    var through = [i16(0); tile]
    for k in 0..tile {
      through[k] = max(min(first +% onward[at + k], over_a_day), onward[at + k])
    }

    for k in 0..tile { times[at + k] = min(times[at + k], through[k]) }
    at += tile
  }
}
