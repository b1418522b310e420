// A coarse map that's small enough for vector registers. Each place belongs to the nearest of up to
// 64 hubs, and no drive to it is shorter than the drive to its hub less its offset from that hub.
import parallel
import ./problem { Problem, depot }
import ./travel { Travel }

pub const max_hubs = 64

// One place's times from and to each of one class's hubs, in whole ticks. `arrive` counts its
// unloading too.
pub data Times { arrive: [u8; max_hubs], leave: [u8; max_hubs] }

// Where one place lies, for one class. The depot is a hub, so its own times are exact.
pub data Site {
  hub: u8,
  offset: i16,            // minutes from or to the hub, whichever is more
  offset_ticks: [u8; 2],  // once and twice that, rounded up
  depot_ticks: [u8; 2],   // the shorter of the drives from and to the depot, and both, rounded down
}

// Both lists are laid out as [place][class].
pub type Hubs { tick: Tick, class_count: Size, times: List<Times>, sites: List<Site> }

// A tick is 2 to this power minutes, so that most sums of a few drives fit a byte.
type Tick = Int where 0 <= it <= 4

pub fn Hubs.new(problem: Problem, travel: Travel) -> Hubs {
  class_count = problem.classes.size
  choices = parallel.filled_by(class_count, class => choose(problem, travel, class))
  longest_trip = choices.map(choice => choice.longest_trip).max() else 0
  tick: Tick = (longest_trip / 256).bit_width()
  blank = Times { arrive: [0; max_hubs], leave: [0; max_hubs] }
  var times = List.filled(problem.places.size * class_count, blank)
  times.parallel_chunks(max(batch * class_count, 1), (start, edit chunk) => {
    fill_times(problem, travel, choices, tick, start / class_count, edit chunk)
  })

  var sites = List<Site>()
  sites.reserve(times.size)
  for place in 0..problem.places.size {
    for class, choice in choices {
      offset = max(choice.offsets[place], 0)
      to_depot = min(travel.from(class, depot)[place], travel.to(class, depot)[place])
      sites.push(Site {
        hub: choice.hub_of[place],
        offset,
        offset_ticks: [ticks_up(offset, tick), ticks_up(2 * offset, tick)],
        depot_ticks: [
          ticks_down(to_depot, tick),
          ticks_down(travel.round_trip(class, place), tick),
        ],
      })
    }
  }

  Hubs { tick, class_count, times, sites }
}

// Each of these has an item for each class.
pub inline fn Hubs.times_of(self, place: Size) -> [Times] { @times.chunk(place, @class_count) }
pub inline fn Hubs.sites_of(self, place: Size) -> [Site] { @sites.chunk(place, @class_count) }

pub inline fn Hubs.prefetch(self, place: Size) {
  for times in @times_of(place) {
    times.arrive.prefetch(0)
    times.leave.prefetch(0)
  }
}

// 255 stands for that many ticks or more.
pub inline fn Hubs.down(self, minutes: Size) -> u8 { ticks_down(minutes, @tick) }
pub inline fn Hubs.up(self, minutes: Size) -> u8 { ticks_up(minutes, @tick) }

inline fn ticks_down(minutes: Size, tick: Tick) -> u8 { u8(min(minutes >> tick, 255)) }
inline fn ticks_up(minutes: Size, tick: Tick) -> u8 { ticks_down(minutes + (1 << tick) - 1, tick) }

data Choice { hubs: List<Size>, hub_of: List<u8>, offsets: List<i16>, longest_trip: Int }

// Each new hub is the place that's farthest from those so far. A place that the class can't serve
// in a day has an offset of -1 and keeps the depot as its hub, since no bound can wrong it.
simd fn choose(problem: Problem, travel: Travel, class: Size) -> Choice {
  count = problem.places.size
  var offsets = List.filled(count, i16(-1)), longest_trip = 0
  for place in 0..count {
    (there, back) = (travel.from(class, depot)[place], travel.to(class, depot)[place])
    if Int(there) + Int(back) <= problem.day.length() {
      offsets[place] = max(there, back)
      longest_trip = max(longest_trip, Int(there) + Int(back))
    }
  }

  var hubs: List<Size> = [depot], hub_of = List.filled(count, u8(0))
  while hubs.size < min(max_hubs, count / 4) {
    var farthest: i16 = 0
    for offset in offsets { farthest = max(farthest, offset) }
    hub = offsets.find(farthest) else break
    (from, to, number) =
      (travel.from(class, hub)[..count], travel.to(class, hub)[..count], u8(hubs.size))
    for place in 0..count {
      offset = max(from[place], to[place])
      hub_of[place] = if offset < offsets[place] { number } else { hub_of[place] }
      offsets[place] = min(offsets[place], offset)
    }

    hubs.push(hub)
  }

  Choice { hubs, hub_of, offsets, longest_trip }
}

// The number of places whose times are filled in together.
const batch = 64

fn fill_times(
  problem: Problem,
  travel: Travel,
  choices: [Choice],
  tick: Tick,
  first: Size,
  edit times: [Times],
) {
  places = problem.places[first..first + times.size / choices.size]
  for class, choice in choices {
    for number, hub in choice.hubs {
      (from, to) = (travel.from(class, hub)[first..], travel.to(class, hub)[first..])
      for at, place in places {
        edit row = times[at * choices.size + class]
        row.arrive[number] = ticks_down(Int(from[at]) + place.unloading, tick)
        row.leave[number] = ticks_down(to[at], tick)
      }
    }
  }
}
