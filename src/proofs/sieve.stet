// Why the sieve's bytes let every good exchange through.
part of sieve

spec fn grade_of(kg: Int, dropped_bits: DroppedBits) -> Int {
  units = max(kg >> dropped_bits, Int(kg > 0))
  if units < 64 { return units }
  if units < 128 { return 32 + units / 2 }
  if units < 256 { return 64 + units / 4 }
  if units < 512 { return 96 + units / 8 }
  if units < 1024 { return 128 + units / 16 }
  if units < 2048 { return 160 + units / 32 }
  192 + units / 64
}

proof fn grades_rise(less: Int, more: Int, dropped_bits: DroppedBits) {
  require 0 <= less <= more
  claim grade_of(less, dropped_bits) <= grade_of(more, dropped_bits)
}

// The slot has the bytes that stand for this lane. They may allow it more room and time than it
// has, since the board doesn't set a lane again when those shrink.
spec fn Sieve.holds(self, problem: Problem, hubs: Hubs, slot: Int, lane: Lane) -> Bool {
  @shows_lane(hubs, slot, lane)
    and @shows_probe(problem, hubs, slot, lane)
    and every class in 0..problem.classes.size { @shows_site(hubs, slot, lane, class) }
}

spec fn Sieve.shows_lane(self, hubs: Hubs, slot: Int, lane: Lane) -> Bool {
  if slot < 0 { return false }
  tile = @tiles.get(slot / width) else return false
  before = hubs.site_at(lane.class, lane.before) else return false
  here = hubs.site_at(lane.class, lane.place) else return false
  after = hubs.site_at(lane.class, lane.after) else return false
  k = slot % width
  move_limit = before.offset + here.offset + lane.drive_in
  swap_limit = before.offset + after.offset + lane.visit
  tile.hub_before[k] == before.hub
    and tile.hub_here[k] == here.hub
    and tile.hub_after[k] == after.hub
    and tile.move_saves[k] == in_ticks(move_limit, hubs.tick)
    and tile.move_fits[k] >= in_ticks(move_limit + lane.time_left, hubs.tick)
    and tile.swap_saves[k] == in_ticks(swap_limit - lane.unloading, hubs.tick)
    and tile.swap_fits[k] >= in_ticks(swap_limit + lane.time_left, hubs.tick)
    and tile.kg[k] == grade_of(lane.kg, @dropped_bits)
    and tile.room[k] >= grade_of(lane.room, @dropped_bits)
    and if lane.kg > 0 {
      tile.kg_and_room[k] >= grade_of(lane.kg + lane.room, @dropped_bits)
    }
}

spec fn Sieve.shows_probe(self, problem: Problem, hubs: Hubs, slot: Int, lane: Lane) -> Bool {
  probe = @probes.get(slot) else return false
  after = problem.places.get(lane.after) else return false
  probe.kg == grade_of(lane.kg, @dropped_bits)
    and probe.move_allowance == in_ticks_up(max(lane.freed - 1, 0), hubs.tick)
    and probe.swap_allowance == in_ticks_up(max(lane.visit + after.unloading - 1, 0), hubs.tick)
    and if lane.kg > 0 {
      probe.kg_and_room >= grade_of(lane.kg + lane.room, @dropped_bits)
    }
}

spec fn Sieve.sites_at(self, class: Int, number: Int) -> Sites? {
  (try @sites.get(class)).get(number)
}

spec fn Sieve.shows_site(self, hubs: Hubs, slot: Int, lane: Lane, class: Int) -> Bool {
  if slot < 0 { return false }
  seen = @sites_at(class, slot / width) else return false
  site = hubs.site_at(class, lane.place) else return false
  k = slot % width
  is_alone_in_class = lane.before == depot and lane.after == depot and lane.class == class
  seen.hub[k] == site.hub
    and seen.depot_ticks[0][k] == 0
    and seen.depot_ticks[1][k] == site.depot_ticks[0]
    and (seen.depot_ticks[2][k] == site.depot_ticks[1] or is_alone_in_class)
    and seen.offset_ticks[1][k] == site.offset_ticks[0]
    and seen.offset_ticks[0][k] == site.offset_ticks[1]
}

// Every other slot has the bytes that it had.
spec fn Sieve.is_as_before(self, before: Sieve, except: Int) -> Bool {
  @dropped_bits == before.dropped_bits
    and (every slot, probe in before.probes { slot == except or @probes.get(slot) == probe })
    and (every number, was in before.tiles {
      @tiles.get(number) is some(now)
        and every k in 0..width { number * width + k == except or is_same_lane(now, was, k) }
    })
    and every class, own in before.sites {
      every number, was in own {
        @sites_at(class, number) is some(now)
          and every k in 0..width { number * width + k == except or is_same_site(now, was, k) }
      }
    }
}

spec fn is_same_lane(a: Tile, b: Tile, k: masks.Lane64) -> Bool {
  a.hub_before[k] == b.hub_before[k]
    and a.hub_here[k] == b.hub_here[k]
    and a.hub_after[k] == b.hub_after[k]
    and a.move_saves[k] == b.move_saves[k]
    and a.move_fits[k] == b.move_fits[k]
    and a.swap_saves[k] == b.swap_saves[k]
    and a.swap_fits[k] == b.swap_fits[k]
    and a.kg[k] == b.kg[k]
    and a.room[k] == b.room[k]
    and a.kg_and_room[k] == b.kg_and_room[k]
}

spec fn is_same_site(a: Sites, b: Sites, k: masks.Lane64) -> Bool {
  a.hub[k] == b.hub[k] and every row in 0..3 {
    a.depot_ticks[row][k] == b.depot_ticks[row][k]
      and a.offset_ticks[row][k] == b.offset_ticks[row][k]
  }
}

// This change and all those before it in the list are after version `since`.
spec fn Sieve.is_recent(self, nth: Int, since: Int) -> Bool {
  every at, change in @newest_first {
    if at <= nth { change.version > since }
  }
}

// What `sift` works out for one lane.
spec fn Sieve.lets_move(
  self,
  hubs: Hubs,
  slot: Int,
  own: Lane,
  change: Change,
  k: masks.Lane64,
) -> Bool {
  @tiles.get(change.tile) is some(tile)
    and hubs.times_at(change.class, own.place) is some(times)
    and @probes.get(slot) is some(probe)
    and passes_for_move(tile, k, times, probe)
}

spec fn Sieve.lets_swap(
  self,
  hubs: Hubs,
  slot: Int,
  own: Lane,
  change: Change,
  k: masks.Lane64,
) -> Bool {
  at_depot = Int(own.before == depot) + Int(own.after == depot)
  @tiles.get(change.tile) is some(tile)
    and @sites_at(own.class, change.tile) is some(sites)
    and hubs.times_at(change.class, own.place) is some(times)
    and @probes.get(slot) is some(probe)
    and passes_for_swap(tile, sites, k, times, via(hubs, own, hub(sites.hub[k])), at_depot, probe)
}

spec fn via(hubs: Hubs, own: Lane, number: masks.Lane64) -> Int {
  before = hubs.times_at(own.class, own.before) else return 0
  after = hubs.times_at(own.class, own.after) else return 0
  leaving = if own.before == depot { 0 } else { Int(before.leave[number]) }
  arriving = if own.after == depot { 0 } else { Int(after.arrive[number]) }
  min(leaving + arriving, 255)
}

spec fn passes_for_move(tile: Tile, k: masks.Lane64, times: Times, probe: Probe) -> Bool {
  ticks = min(times.arrive[hub(tile.hub_before[k])] + times.leave[hub(tile.hub_here[k])], 255)
  probe.kg <= tile.room[k]
    and ticks <= tile.move_fits[k]
    and ticks <= tile.move_saves[k] + probe.move_allowance
}

spec fn passes_for_swap(
  tile: Tile,
  sites: Sites,
  k: masks.Lane64,
  times: Times,
  via_hub: Int,
  at_depot: Int,
  probe: Probe,
) -> Bool {
  there = min(times.arrive[hub(tile.hub_before[k])] + times.leave[hub(tile.hub_after[k])], 255)
  0 <= at_depot <= 2
    and probe.kg <= tile.kg_and_room[k]
    and tile.kg[k] <= probe.kg_and_room
    and there <= tile.swap_fits[k]
    and min(there + via_hub + sites.depot_ticks[at_depot][k], 255)
      <= tile.swap_saves[k] + probe.swap_allowance + sites.offset_ticks[at_depot][k]
}

// Setting or removing one slot leaves each other slot holding the lane that it held.
pub proof fn other_lanes_are_kept(
  now: Sieve,
  before: Sieve,
  changed: Int,
  problem: Problem,
  hubs: Hubs,
  slot: Int,
  lane: Lane,
) {
  require now.is_as_before(before, except: changed),
    slot != changed,
    before.holds(problem, hubs, slot, lane)
  claim now.holds(problem, hubs, slot, lane)
}

proof fn ticks_add_up(a: Int, b: Int, total: Int, tick: Tick) {
  require 0 <= a, 0 <= b, a + b <= total
  claim min(in_ticks(a, tick) + in_ticks(b, tick), 255) <= in_ticks(total, tick)
}

proof fn ticks_split(total: Int, a: Int, b: Int, tick: Tick) {
  require 0 <= a, 0 <= b, total <= a + b
  claim in_ticks(total, tick) <= in_ticks(a, tick) + in_ticks_up(b, tick)
}

// A place that's called at on a way from the depot and back, within the day, is in range.
proof fn stays_in_range(
  problem: Problem,
  travel: Travel,
  class: Int,
  before: Int,
  place: Int,
  after: Int,
) {
  require travel.is_consistent(class, problem.places.size)
  require 0 <= before < problem.places.size,
    0 <= place < problem.places.size,
    0 <= after < problem.places.size
  require travel.drive_from(class, depot, before)
      + travel.drive_from(class, before, place)
      + travel.drive_from(class, place, after)
      + travel.drive_from(class, after, depot)
    <= problem.day.length()
  claim is_in_range(problem, travel, class, before),
    is_in_range(problem, travel, class, place),
    is_in_range(problem, travel, class, after)
}

spec fn offset_of(hubs: Hubs, class: Int, place: Int) -> Int {
  hubs.site_at(class, place)?.offset else 0
}

// The ticks to call at a lane's place between two others, by their hubs, are at most the true ones
// with both offsets.
proof fn visit_errs_low(
  problem: Problem,
  travel: Travel,
  hubs: Hubs,
  class: Int,
  lane: Lane,
  before: Int,
  after: Int,
) {
  require hubs.errs_low(problem, travel, class), lane.is_true(problem, travel)
  require is_in_range(problem, travel, class, before), is_in_range(problem, travel, class, after)
  claim hubs.times_at(class, lane.place) is some(times)
    and hubs.site_at(class, before) is some(first)
    and first.offset >= 0
    and hubs.site_at(class, after) is some(second)
    and second.offset >= 0
    and min(times.arrive[hub(first.hub)] + times.leave[hub(second.hub)], 255) <= in_ticks(
      lane.visit_between(travel, class, before, after) + first.offset + second.offset,
      hubs.tick,
    )

  arriving =
    travel.drive_from(class, before, lane.place) + lane.unloading + offset_of(hubs, class, before)
  leaving = travel.drive_from(class, lane.place, after) + offset_of(hubs, class, after)
  ticks_add_up(arriving, leaving, arriving + leaving, hubs.tick)
}

proof fn good_moves_pass(
  sieve: Sieve,
  problem: Problem,
  travel: Travel,
  hubs: Hubs,
  slot: Int,
  own: Lane,
  change: Change,
  k: masks.Lane64,
  other: Lane,
) {
  require sieve.has_pair(problem, travel, hubs, slot, own, change, k, other)
  claim if is_good_move(travel, own, other) { sieve.lets_move(hubs, slot, own, change, k) }

  if is_good_move(travel, own, other) {
    stays_in_range(problem, travel, other.class, other.before, other.place, other.after)
    visit_errs_low(problem, travel, hubs, other.class, own, other.before, other.place)
    grades_rise(own.kg, other.room, sieve.dropped_bits)
    offsets = offset_of(hubs, other.class, other.before) + offset_of(hubs, other.class, other.place)
    seeming = own.visit_between(travel, other.class, other.before, other.place) + offsets
    ticks_add_up(seeming, 0, offsets + other.drive_in + other.time_left, hubs.tick)
    ticks_split(seeming, offsets + other.drive_in, max(own.freed - 1, 0), hubs.tick)
  }
}

// The other lane's place, as it looks from between this lane's neighbors. A drive from or to the
// depot is exact, and each other one is off by at most the place's offset.
proof fn swap_here_errs_low(
  sieve: Sieve,
  problem: Problem,
  travel: Travel,
  hubs: Hubs,
  own: Lane,
  slot: Int,
  other: Lane,
) {
  require travel.is_consistent(own.class, problem.places.size),
    hubs.errs_low(problem, travel, own.class)
  require own.is_true(problem, travel),
    other.is_true(problem, travel),
    is_in_range(problem, travel, own.class, other.place)
  require sieve.shows_site(hubs, slot, other, own.class)
  require not (own.before == depot
    and own.after == depot
    and other.before == depot
    and other.after == depot
    and own.class == other.class)
  claim sieve.sites_at(own.class, slot / width) is some(sites) and {
    (k, at_depot) = (slot % width, Int(own.before == depot) + Int(own.after == depot))
    slack = (2 - at_depot) * offset_of(hubs, own.class, other.place)
    drives = other.visit_between(travel, own.class, own.before, own.after) - other.unloading
    slack >= 0
      and min(via(hubs, own, hub(sites.hub[k])) + sites.depot_ticks[at_depot][k], 255)
        <= in_ticks(drives + problem.places[own.after].unloading + slack, hubs.tick)
      and in_ticks_up(slack, hubs.tick) <= sites.offset_ticks[at_depot][k]
  }

  offset = offset_of(hubs, own.class, other.place)
  leaving = travel.drive_from(own.class, own.before, other.place)
    + if own.before == depot { 0 } else { offset }
  arriving = travel.drive_from(own.class, other.place, own.after)
    + if own.after == depot { 0 } else { offset }
  unloading = problem.places[own.after].unloading
  (there, back) = (
    travel.drive_from(own.class, depot, other.place),
    travel.drive_to(own.class, depot, other.place),
  )
  total = leaving + arriving + unloading

  // Each case rounds down the two parts that `sift` adds up.
  if own.before == depot and own.after == depot {
    ticks_add_up(there + back, 0, total, hubs.tick)
  } else if own.before == depot {
    ticks_add_up(min(there, back), arriving + unloading, total, hubs.tick)
  } else if own.after == depot {
    ticks_add_up(leaving, min(there, back), total, hubs.tick)
  } else {
    ticks_add_up(leaving, arriving + unloading, total, hubs.tick)
  }
}

proof fn good_swaps_pass(
  sieve: Sieve,
  problem: Problem,
  travel: Travel,
  hubs: Hubs,
  slot: Int,
  own: Lane,
  change: Change,
  k: masks.Lane64,
  other: Lane,
) {
  require sieve.has_pair(problem, travel, hubs, slot, own, change, k, other)
  claim if is_good_swap(travel, own, other) { sieve.lets_swap(hubs, slot, own, change, k) }

  if is_good_swap(travel, own, other) {
    stays_in_range(problem, travel, other.class, other.before, other.place, other.after)
    stays_in_range(problem, travel, own.class, own.before, other.place, own.after)
    visit_errs_low(problem, travel, hubs, other.class, own, other.before, other.after)
    swap_here_errs_low(sieve, problem, travel, hubs, own, change.tile * width + k, other)
    grades_rise(own.kg, other.kg + other.room, sieve.dropped_bits)
    grades_rise(other.kg, own.kg + own.room, sieve.dropped_bits)
    offsets = offset_of(hubs, other.class, other.before) + offset_of(hubs, other.class, other.after)
    slack = (2 - Int(own.before == depot) - Int(own.after == depot))
      * offset_of(hubs, own.class, other.place)
    unloading = problem.places[own.after].unloading
    there = own.visit_between(travel, other.class, other.before, other.after) + offsets
    here = other.visit_between(travel, own.class, own.before, own.after)
      - other.unloading
      + unloading
      + slack
    (limit, allowance) =
      (offsets + other.visit - other.unloading, max(own.visit + unloading - 1, 0))
    ticks_add_up(there, 0, offsets + other.visit + other.time_left, hubs.tick)
    ticks_add_up(there, here, there + here, hubs.tick)
    ticks_split(there + here, limit + allowance, slack, hubs.tick)
    ticks_split(limit + allowance, limit, allowance, hubs.tick)
  }
}
