// A coarse map that's small enough for vector registers. Each place belongs to the nearest of up to
// 64 hubs, and no drive to it is shorter than the drive to its hub less its offset from that hub.
import parallel
import cpu/simd512
import ./lanes { Square, tile }
import ./links { Time }
import ./problem { Problem, depot }
import ./travel { Travel }

pub const max_hubs = 64

// One place's times from and to each of one class's hubs, in whole ticks. `arrive` counts its
// unloading too.
pub data Times { arrive: [u8; max_hubs], leave: [u8; max_hubs] }

// Where one place lies, for one class. The depot is a hub, so its own times are exact.
pub data Site {
  hub: u8,
  offset: i16,            // minutes from or to the hub, whichever is more
  offset_ticks: [u8; 2],  // once and twice that, rounded up
  depot_ticks: [u8; 2],   // the shorter of the drives from and to the depot, and both, rounded down
}

// Both lists are laid out as [place][class].
pub type Hubs { tick: Tick, class_count: Size, times: List<Times>, sites: List<Site> }

// A tick is 2 to this power minutes, so that most sums of a few drives fit a byte.
type Tick = Int where 0 <= it <= 4

pub fn Hubs.new(problem: Problem, travel: Travel) -> Hubs {
  class_count = problem.classes.size
  choices = parallel.filled_by(class_count, class => choose(problem, travel, class))
  longest_trip = choices.map(choice => choice.longest_trip).max() else 0
  tick: Tick = (longest_trip / 256).bit_width()
  blank = Times { arrive: [0; max_hubs], leave: [0; max_hubs] }
  count = problem.places.size * class_count
  var times = List.filled(count, blank)
  var sites =
    List.filled(count, Site { hub: 0, offset: 0, offset_ticks: [0; 2], depot_ticks: [0; 2] })
  tile_count = if class_count == 0 { 0 } else { problem.places.size.ceil_div(tile) }
  parallel.each_index(tile_count, number => {
    edit own_times = times.chunk_up_to(number, tile * class_count)
    edit own_sites = sites.chunk_up_to(number, tile * class_count)
    fill(problem, travel, choices, tick, number * tile, edit own_times, edit own_sites)
  })

  Hubs { tick, class_count, times, sites }
}

// Each of these has an item for each class.
pub inline fn Hubs.times_of(self, place: Size) -> [Times] { @times.chunk(place, @class_count) }
pub inline fn Hubs.sites_of(self, place: Size) -> [Site] { @sites.chunk(place, @class_count) }

pub inline fn Hubs.prefetch(self, place: Size) {
  for times in @times_of(place) {
    times.arrive.prefetch(0)
    times.leave.prefetch(0)
  }
}

// 255 stands for that many ticks or more.
pub inline fn Hubs.down(self, minutes: Size) -> u8 { ticks_down(minutes, @tick) }
pub inline fn Hubs.up(self, minutes: Size) -> u8 { ticks_up(minutes, @tick) }

inline fn ticks_down(minutes: Size, tick: Tick) -> u8 { u8(min(minutes >> tick, 255)) }
inline fn ticks_up(minutes: Size, tick: Tick) -> u8 { ticks_down(minutes + (1 << tick) - 1, tick) }

data Choice { hubs: List<Size>, hub_of: List<u8>, offsets: List<i16>, longest_trip: Int }

// Each new hub is the place that's farthest from those so far. A place that the class can't serve
// in a day has an offset of -1 and keeps the depot as its hub, since no bound can wrong it.
simd fn choose(problem: Problem, travel: Travel, class: Size) -> Choice {
  count = problem.places.size
  var offsets = List.filled(count, i16(-1)), longest_trip = 0
  for place in 0..count {
    (there, back) = (travel.from(class, depot)[place], travel.to(class, depot)[place])
    if Int(there) + Int(back) <= problem.day.length() {
      offsets[place] = max(there, back)
      longest_trip = max(longest_trip, Int(there) + Int(back))
    }
  }

  var hubs: List<Size> = [depot], hub_of = List.filled(count, u8(0))
  while hubs.size < min(max_hubs, count / 4) {
    var farthest: i16 = 0
    for offset in offsets { farthest = max(farthest, offset) }
    hub = offsets.find(farthest) else break
    (from, to, number) =
      (travel.from(class, hub)[..count], travel.to(class, hub)[..count], u8(hubs.size))
    for place in 0..count {
      offset = max(from[place], to[place])
      hub_of[place] = if offset < offsets[place] { number } else { hub_of[place] }
      offsets[place] = min(offsets[place], offset)
    }

    hubs.push(hub)
  }

  Choice { hubs, hub_of, offsets, longest_trip }
}

// Fills in the tile of places that begins at `first`.
simd fn fill(
  problem: Problem,
  travel: Travel,
  choices: [Choice],
  tick: Tick,
  first: Size,
  edit times: [Times],
  edit sites: [Site],
) {
  simd512.enable()
  places = problem.places[first..].first_items(tile)
  var unloading: [Time; tile] = [0; tile]
  for at, place in places { unloading[at] = i16(place.unloading) }
  for class, choice in choices {
    for half in 0..max_hubs / tile {
      // These have a row for each hub, and are turned to have one for each place.
      var arrive: Square<i16> = [[0; tile]; tile], leave: Square<i16> = [[0; tile]; tile]
      skipped = min(half * tile, choice.hubs.size)
      for y, hub in choice.hubs[skipped..].first_items(tile) {
        (from, to) =
          (travel.from(class, hub)[first..][..tile], travel.to(class, hub)[first..][..tile])
        for x in 0..tile {
          arrive[y][x] = min((from[x] + unloading[x]) >> tick, 255)
          leave[y][x] = min(to[x] >> tick, 255)
        }
      }

      (arrive, leave) = (lanes.transposed(arrive), lanes.transposed(leave))
      for at in 0..places.size {
        edit own = times[at * choices.size + class]
        for x in 0..tile {
          own.arrive[half * tile + x] = u8(arrive[at][x])
          own.leave[half * tile + x] = u8(leave[at][x])
        }
      }
    }

    (there, back) = (travel.from(class, depot)[first..], travel.to(class, depot)[first..])
    for at in 0..places.size {
      offset = max(choice.offsets[first + at], 0)
      sites[at * choices.size + class] = Site {
        hub: choice.hub_of[first + at],
        offset,
        offset_ticks: [ticks_up(offset, tick), ticks_up(2 * offset, tick)],
        depot_ticks: [
          ticks_down(min(there[at], back[at]), tick),
          ticks_down(there[at] + back[at], tick),
        ],
      }
    }
  }
}
