// A coarse map that's small enough for vector registers. Each place belongs to the nearest of up to
// 64 hubs, and no drive to it is shorter than the drive to its hub less its offset from that hub.
import parallel
import cpu/simd512
import ./lanes { Square, tile }
import ./links { Time }
import ./problem { Problem, depot }
import ./travel { Travel }

pub const max_hubs = 64

// One place's times from and to each of one class's hubs, in whole ticks. `arrive` counts its
// unloading too.
pub data Times { arrive: [u8; max_hubs], leave: [u8; max_hubs] }

// Where one place lies, for one class. The depot is a hub, so its own times are exact.
pub data Site {
  hub: u8,
  offset: i16,            // minutes from or to the hub, whichever is more
  offset_ticks: [u8; 2],  // once and twice that, rounded up
  depot_ticks: [u8; 2],   // the shorter of the drives from and to the depot, and both, rounded down
}

// Both lists are laid out as [place][class].
pub type Hubs {
  pub readonly tick: Tick,
  pub readonly class_count: Size,
  times: List<Times>,
  sites: List<Site>,
}

// A tick is 2 to this power minutes, so that most sums of a few drives fit a byte.
pub type Tick = Int where 0 <= it <= 4

pub fn Hubs.new(problem: Problem, travel: Travel) -> Hubs {
  claim result.class_count == problem.classes.size
  claim every class in 0..problem.classes.size {
    if travel.is_consistent(class, problem.places.size) { result.errs_low(problem, travel, class) }
  }

  class_count = problem.classes.size
  choices = parallel.filled_by(class_count, class => choose(problem, travel, class))
  longest_trip = choices.map(choice => choice.longest_trip).max() else 0
  tick: Tick = (longest_trip / 256).bit_width()
  blank = Times { arrive: [0; max_hubs], leave: [0; max_hubs] }
  count = problem.places.size * class_count
  var times = List.filled(count, blank)
  var sites =
    List.filled(count, Site { hub: 0, offset: 0, offset_ticks: [0; 2], depot_ticks: [0; 2] })
  tile_count = if class_count == 0 { 0 } else { problem.places.size.ceil_div(tile) }
  parallel.each_index(tile_count, number => {
    invariant every place in 0..min(number * tile, problem.places.size) {
      every class, choice in choices {
        at = place * class_count + class
        are_times_of(times.get(at), problem, travel, choice.hubs, tick, class, place, max_hubs)
          and is_site_of(sites.get(at), travel, choice, tick, class, place)
      }
    }

    edit own_times = times.chunk_up_to(number, tile * class_count)
    edit own_sites = sites.chunk_up_to(number, tile * class_count)
    fill(problem, travel, choices, tick, number * tile, edit own_times, edit own_sites)
  })

  hubs = Hubs { tick, class_count, times, sites }
  prove every class, choice in choices {
    if travel.is_consistent(class, problem.places.size) { hubs.errs_low(problem, travel, class) }
  } by {
    errs_low_by_choice(hubs, problem, travel, choice, class)
  }

  hubs
}

// Whole ticks, of which 255 stands for that many or more.
pub spec fn in_ticks(minutes: Int, tick: Tick) -> Int { min(max(minutes, 0) >> tick, 255) }

pub spec fn in_ticks_up(minutes: Int, tick: Tick) -> Int {
  in_ticks(minutes + (1 << tick) - 1, tick)
}

pub spec fn Hubs.times_at(self, class: Int, place: Int) -> Times? {
  @times.get(place * @class_count + class)
}

pub spec fn Hubs.site_at(self, class: Int, place: Int) -> Site? {
  @sites.get(place * @class_count + class)
}

// The class can drive to the place and back in a day.
pub spec fn is_in_range(problem: Problem, travel: Travel, class: Int, place: Int) -> Bool {
  0 <= place < problem.places.size
    and travel.drive_from(class, depot, place) + travel.drive_to(class, depot, place)
      <= problem.day.length()
}

// No drive between a place that's in range and any other looks longer by the first one's hub than
// it is, once that place's offset is allowed for.
pub spec fn Hubs.errs_low(self, problem: Problem, travel: Travel, class: Int) -> Bool {
  every place in 0..problem.places.size {
    @site_at(class, place) is some(site)
      and has_true_ticks(site, travel, @tick, class, place)
      and if is_in_range(problem, travel, class, place) {
        site.hub < max_hubs and every other, village in problem.places {
          @times_at(class, other) is some(times)
            and times.arrive[site.hub] <= in_ticks(
              travel.drive_from(class, place, other) + village.unloading + site.offset,
              @tick,
            )
            and times.leave[site.hub]
              <= in_ticks(travel.drive_from(class, other, place) + site.offset, @tick)
        }
      }
  }
}

pub spec fn has_true_ticks(site: Site, travel: Travel, tick: Tick, class: Int, place: Int) -> Bool {
  (there, back) = (travel.drive_from(class, depot, place), travel.drive_to(class, depot, place))
  site.offset >= 0
    and site.offset_ticks[0] == in_ticks_up(site.offset, tick)
    and site.offset_ticks[1] == in_ticks_up(2 * site.offset, tick)
    and site.depot_ticks[0] == in_ticks(min(there, back), tick)
    and site.depot_ticks[1] == in_ticks(there + back, tick)
}

proof fn errs_low_by_choice(
  hubs: Hubs,
  problem: Problem,
  travel: Travel,
  choice: Choice,
  class: Int,
) {
  require travel.is_consistent(class, problem.places.size), choice.covers(problem, travel, class)
  require every place in 0..problem.places.size {
    are_times_of(
      hubs.times_at(class, place),
      problem,
      travel,
      choice.hubs,
      hubs.tick,
      class,
      place,
      max_hubs,
    ) and is_site_of(hubs.site_at(class, place), travel, choice, hubs.tick, class, place)
  }

  claim hubs.errs_low(problem, travel, class)
}

// Each of these has an item for each class.
pub inline fn Hubs.times_of(self, place: Size) -> [Times] { @times.chunk(place, @class_count) }
pub inline fn Hubs.sites_of(self, place: Size) -> [Site] { @sites.chunk(place, @class_count) }

pub inline fn Hubs.prefetch(self, place: Size) {
  for times in @times_of(place) {
    times.arrive.prefetch(0)
    times.leave.prefetch(0)
  }
}

// 255 stands for that many ticks or more.
pub inline fn Hubs.down(self, minutes: Size) -> u8 { ticks_down(minutes, @tick) }
pub inline fn Hubs.up(self, minutes: Size) -> u8 { ticks_up(minutes, @tick) }

inline fn ticks_down(minutes: Size, tick: Tick) -> u8 { u8(min(minutes >> tick, 255)) }
inline fn ticks_up(minutes: Size, tick: Tick) -> u8 { ticks_down(minutes + (1 << tick) - 1, tick) }

data Choice { hubs: List<Size>, hub_of: List<u8>, offsets: List<i16>, longest_trip: Int }

// Each place that's in range is within its offset of its hub, in both directions.
spec fn Choice.covers(self, problem: Problem, travel: Travel, class: Int) -> Bool {
  count = problem.places.size
  @hubs.size <= max_hubs
    and @hub_of.size == count
    and @offsets.size == count
    and every place in 0..count {
      if is_in_range(problem, travel, class, place) {
        is_near_hub(travel, class, count, @hubs, @hub_of[place], place, @offsets[place])
      }
    }
}

spec fn is_near_hub(
  travel: Travel,
  class: Int,
  count: Int,
  hubs: [Size],
  number: Int,
  place: Int,
  offset: Int,
) -> Bool {
  hubs.get(number) is some(hub)
    and hub < count
    and max(travel.drive_from(class, hub, place), travel.drive_to(class, hub, place)) <= offset
}

// Each new hub is the place that's farthest from those so far. A place that the class can't serve
// in a day has an offset of -1 and keeps the depot as its hub, since no bound can wrong it.
simd fn choose(problem: Problem, travel: Travel, class: Size) -> Choice {
  claim result.covers(problem, travel, class)

  count = problem.places.size
  var offsets = List.filled(count, i16(-1)), longest_trip = 0
  for place in 0..count {
    (there, back) = (travel.from(class, depot)[place], travel.to(class, depot)[place])
    if Int(there) + Int(back) <= problem.day.length() {
      offsets[place] = max(there, back)
      longest_trip = max(longest_trip, Int(there) + Int(back))
    }
  }

  var hubs: List<Size> = [depot], hub_of = List.filled(count, u8(0))
  while hubs.size < min(max_hubs, count / 4) {
    invariant Choice { hubs, hub_of, offsets, longest_trip: 0 }.covers(problem, travel, class)

    var farthest: i16 = 0
    for offset in offsets { farthest = max(farthest, offset) }
    hub = offsets.find(farthest) else panic("the depot has an offset of 0")
    (from, to, number) =
      (travel.from(class, hub)[..count], travel.to(class, hub)[..count], u8(hubs.size))
    for place in 0..count {
      invariant hub_of.size == count and offsets.size == count and every other in 0..count {
        if is_in_range(problem, travel, class, other) {
          is_near_hub(travel, class, count, hubs + [hub], hub_of[other], other, offsets[other])
        }
      }

      offset = max(from[place], to[place])
      hub_of[place] = if offset < offsets[place] { number } else { hub_of[place] }
      offsets[place] = min(offsets[place], offset)
    }

    hubs.push(hub)
  }

  Choice { hubs, hub_of, offsets, longest_trip }
}

// These are the place's times from and to the first `count` hubs.
spec fn are_times_of(
  found: Times?,
  problem: Problem,
  travel: Travel,
  hubs: [Size],
  tick: Tick,
  class: Int,
  place: Int,
  count: Int,
) -> Bool {
  found is some(times)
    and problem.places.get(place) is some(village)
    and every number in 0..min(min(count, max_hubs), hubs.size) {
      times.arrive[number]
          == in_ticks(travel.drive_from(class, hubs[number], place) + village.unloading, tick)
        and times.leave[number] == in_ticks(travel.drive_to(class, hubs[number], place), tick)
    }
}

spec fn is_site_of(
  found: Site?,
  travel: Travel,
  choice: Choice,
  tick: Tick,
  class: Int,
  place: Int,
) -> Bool {
  found is some(site)
    and choice.hub_of.get(place) == site.hub
    and choice.offsets.get(place) is some(offset)
    and site.offset >= offset
    and has_true_ticks(site, travel, tick, class, place)
}

// Fills in the tile of places that begins at `first`.
simd fn fill(
  problem: Problem,
  travel: Travel,
  choices: [Choice],
  tick: Tick,
  first: Size,
  edit times: [Times],
  edit sites: [Site],
) {
  require first <= problem.places.size
  require times.size == min(problem.places.size - first, tile) * choices.size,
    sites.size == times.size
  claim is_filled(problem, travel, choices, tick, first, times, sites, choices.size)

  simd512.enable()
  places = problem.places[first..].first_items(tile)
  var unloading: [Time; tile] = [0; tile]
  for at, place in places { unloading[at] = i16(place.unloading) }
  for class, choice in choices {
    invariant is_filled(problem, travel, choices, tick, first, times, sites, class)

    spec before = times
    for half in 0..max_hubs / tile {
      invariant differs_only_in(class, choices.size, places.size, times, before)
      invariant every at in 0..places.size {
        are_times_of(
          times.get(at * choices.size + class),
          problem,
          travel,
          choice.hubs,
          tick,
          class,
          first + at,
          half * tile,
        )
      }

      hubs = choice.hubs[min(half * tile, choice.hubs.size)..].first_items(tile)
      (arrive, leave) = ticks_to_hubs(travel, class, hubs, tick, first, unloading)
      store_half(edit times, choices.size, class, places.size, half, arrive, leave)
    }

    fill_sites(travel, choice, tick, first, edit sites, choices.size, class, places.size)
  }
}

spec fn is_filled(
  problem: Problem,
  travel: Travel,
  choices: [Choice],
  tick: Tick,
  first: Int,
  times: [Times],
  sites: [Site],
  class_count: Int,
) -> Bool {
  every at in 0..min(problem.places.size - first, tile) {
    every class in 0..min(class_count, choices.size) {
      index = at * choices.size + class
      are_times_of(
        times.get(index),
        problem,
        travel,
        choices[class].hubs,
        tick,
        class,
        first + at,
        max_hubs,
      ) and is_site_of(sites.get(index), travel, choices[class], tick, class, first + at)
    }
  }
}

// Of two lists that are laid out as [place][class].
spec fn differs_only_in<T: Exact>(
  class: Int,
  class_count: Int,
  count: Int,
  items: [T],
  before: [T],
) -> Bool {
  items.size == before.size and every at in 0..count {
    every other in 0..class_count {
      if other != class {
        identical(items.get(at * class_count + other), before.get(at * class_count + other))
      }
    }
  }
}

// Returns the ticks to arrive from and to leave for each hub, with a row for each place.
inline fn ticks_to_hubs(
  travel: Travel,
  class: Size,
  hubs: [Size],
  tick: Tick,
  first: Size,
  unloading: [Time; tile],
) -> (Square<Ticks>, Square<Ticks>) {
  require hubs.size <= tile
  claim every x in 0..tile {
    every y, hub in hubs {
      result.0[x][y] == in_ticks(travel.drive_from(class, hub, first + x) + unloading[x], tick)
        and result.1[x][y] == in_ticks(travel.drive_to(class, hub, first + x), tick)
    }
  }

  var arrive: Square<Ticks> = [[0; tile]; tile], leave: Square<Ticks> = [[0; tile]; tile]
  for y, hub in hubs {
    invariant every done in 0..y {
      every x in 0..tile {
        arrive[done][x]
            == in_ticks(travel.drive_from(class, hubs[done], first + x) + unloading[x], tick)
          and leave[done][x] == in_ticks(travel.drive_to(class, hubs[done], first + x), tick)
      }
    }

    (from, to) = (travel.from(class, hub)[first..][..tile], travel.to(class, hub)[first..][..tile])
    var arriving: [Ticks; tile] = [0; tile], leaving: [Ticks; tile] = [0; tile]
    for x in 0..tile {
      arriving[x] = min((from[x] + unloading[x]) >> tick, 255)
      leaving[x] = min(to[x] >> tick, 255)
    }

    (arrive[y], leave[y]) = (arriving, leaving)
  }

  (lanes.transposed(arrive), lanes.transposed(leave))
}

type Ticks = i16 where 0 <= it <= 255

// Sets one class's times to the first or the second half of the hubs.
inline fn store_half(
  edit times: [Times],
  class_count: Size,
  class: Size,
  count: Size,
  half: Size,
  arrive: Square<Ticks>,
  leave: Square<Ticks>,
) {
  require class < class_count, count <= tile, half < 2, times.size == count * class_count
  claim differs_only_in(class, class_count, count, times, old times)
  claim every at in 0..count {
    index = at * class_count + class
    has_half(times.get(index), (old times).get(index), half, arrive[at], leave[at])
  }

  for at in 0..count {
    set_half(edit times[at * class_count + class], half, arrive[at], leave[at])
  }
}

inline fn set_half(edit own: Times, half: Size, arrive: [Ticks; tile], leave: [Ticks; tile]) {
  require half < 2
  claim has_half(own, old own, half, arrive, leave)

  for x in 0..tile {
    own.arrive[half * tile + x] = u8(arrive[x])
    own.leave[half * tile + x] = u8(leave[x])
  }
}

spec fn has_half(
  now: Times?,
  before: Times?,
  half: Int,
  arrive: [Ticks; tile],
  leave: [Ticks; tile],
) -> Bool {
  now is some(times) and before is some(was) and every number in 0..max_hubs {
    x = number - half * tile
    if 0 <= x < tile {
      times.arrive[number] == arrive[x] and times.leave[number] == leave[x]
    } else {
      times.arrive[number] == was.arrive[number] and times.leave[number] == was.leave[number]
    }
  }
}

inline fn fill_sites(
  travel: Travel,
  choice: Choice,
  tick: Tick,
  first: Size,
  edit sites: [Site],
  class_count: Size,
  class: Size,
  count: Size,
) {
  require class < class_count, sites.size == count * class_count
  claim differs_only_in(class, class_count, count, sites, old sites)
  claim every at in 0..count {
    is_site_of(sites.get(at * class_count + class), travel, choice, tick, class, first + at)
  }

  (there, back) = (travel.from(class, depot)[first..], travel.to(class, depot)[first..])
  for at in 0..count {
    offset = max(choice.offsets[first + at], 0)
    sites[at * class_count + class] = Site {
      hub: choice.hub_of[first + at],
      offset,
      offset_ticks: [ticks_up(offset, tick), ticks_up(2 * offset, tick)],
      depot_ticks: [
        ticks_down(min(there[at], back[at]), tick),
        ticks_down(there[at] + back[at], tick),
      ],
    }
  }
}
