// Scores a stop against a tile of 64 lanes at once, in bytes, and keeps the few lanes with which an
// exchange might fit and save time. Every rounding is in the exchange's favor, so none is missed.
part proofs/sieve

import masks
import ./hubs { Hubs, Site, Tick, Times, in_ticks, in_ticks_up, is_in_range, max_hubs }
import ./problem { Problem, depot }
import ./travel { Travel }

// A stop, or a round's return to the depot.
pub data Lane {
  class: u32 = 0,
  truck: u32 = 0,
  round: u32 = 0,
  position: u32 = 0,
  before: u32 = 0,  // three places in a row
  place: u32 = 0,
  after: u32 = 0,
  kg: i32 = 0,    // 0 for a return
  room: i32 = 0,  // kilograms more that the round could take
  unloading: i16 = 0,
  drive_in: i16 = 0,   // minutes from the place before to here
  visit: i16 = 0,      // minutes from the place before to the place after
  time_left: i16 = 0,  // minutes more that the truck could work
  freed: i16 = 0,      // minutes that the truck saves if this stop is moved away
}

pub inline fn Lane.is_only_stop(self) -> Bool { (@before | @after) == depot }

// The lane's minutes are those of its places, and its truck's day has room for them.
spec fn Lane.is_true(self, problem: Problem, travel: Travel) -> Bool {
  count = problem.places.size
  village = problem.places.get(@place) else return false
  (out, home) =
    (travel.drive_from(@class, depot, @before), travel.drive_from(@class, @after, depot))
  @class < problem.classes.size
    and @before < count
    and @after < count
    and @unloading == village.unloading
    and @drive_in == travel.drive_from(@class, @before, @place)
    and @visit == @drive_in + @unloading + travel.drive_from(@class, @place, @after)
    and @time_left >= 0
    and @room >= 0
    and out + @visit + home + @time_left <= problem.day.length()
}

// The minutes to call at a lane's place instead, on the way from `before` to `after`.
spec fn Lane.visit_between(self, travel: Travel, class: Int, before: Int, after: Int) -> Int {
  travel.drive_from(class, before, @place) + @unloading + travel.drive_from(class, @place, after)
}

// The stop fits just before the other truck's lane, in load and in time, and moving it saves time.
spec fn is_good_move(travel: Travel, own: Lane, other: Lane) -> Bool {
  added = own.visit_between(travel, other.class, other.before, other.place) - other.drive_in
  0 < own.kg <= other.room and added <= other.time_left and added < own.freed
}

// Each stop fits in place of the other, in load and in time, and swapping them saves time.
spec fn is_good_swap(travel: Travel, own: Lane, other: Lane) -> Bool {
  added_there = own.visit_between(travel, other.class, other.before, other.after) - other.visit
  added_here = other.visit_between(travel, own.class, own.before, own.after) - own.visit
  0 < own.kg <= other.kg + other.room
    and 0 < other.kg <= own.kg + own.room
    and added_there <= other.time_left
    and added_here <= own.time_left
    and added_there + added_here < 0
}

const width = 64
type Row = [u8; width]

// Lanes of one class. A stop's times to the hubs may add up to at most the limits, which are ticks.
data Tile {
  hub_before: Row,
  hub_here: Row,
  hub_after: Row,
  move_saves: Row,  // the limit for a move to save time, apart from what the stop's leaving frees
  move_fits: Row,   // the limit for this truck to be home in time
  swap_saves: Row,
  swap_fits: Row,
  kg: Row,  // these three are graded
  room: Row,
  kg_and_room: Row,
}

// The places of a tile's lanes, as a truck of any one class would find them. Its drives to and from
// one are exact at the depot, and otherwise go by the hub. Both arrays have a row for each number
// of those two drives that are at the depot.
data Sites { hub: Row, depot_ticks: [Row; 3], offset_ticks: [Row; 3] }

// What a stop brings to a sifting. The allowances are its share of the limits for saving time.
data Probe { kg: u8, kg_and_room: u8, move_allowance: u8, swap_allowance: u8 }

data Usage { class: Size, used: u64 }  // a bit for each lane
data Change { tile: u32, class: u32, version: Int }

// There are 64 slots for each tile. New lanes fill one tile of their class at a time, so that the
// recent changes lie in few tiles.
pub type Sieve {
  probes: List<Probe> = [],  // for each slot
  tiles: List<Tile> = [],
  usage: List<Usage> = [],
  sites: List<List<Sites>>,         // by class, and then by tile
  newest_first: List<Change> = [],  // each tile's last
  filling: List<Size?>,             // a tile for each class
  dropped_bits: DroppedBits,
}
  claim every own in @sites {
    every seen in own { seen.depot_ticks[0] == [0; width] }
  }

type DroppedBits = Int where 0 <= it <= 18

pub fn Sieve.new(problem: Problem) -> Sieve {
  largest = problem.trucks.map(truck => Int(truck.capacity)).max() else 0
  Sieve {
    sites: List.filled(problem.classes.size, List<Sites>()),
    filling: List<Size?>.filled(problem.classes.size, none),
    dropped_bits: max(largest.bit_width() - 12, 0),
  }
}

// Grades up to a truckload on a scale whose steps are about 3%. More never gets a lower grade, and
// only nothing gets 0.
inline fn Sieve.grade(self, kg: i32) -> u8 {
  claim result == grade_of(kg, @dropped_bits)

  units = max(Int(kg) >> @dropped_bits, Int(kg > 0))
  exponent = (units | 63).bit_width() - 6
  u8(32 * exponent + (units >> exponent))
}

pub fn Sieve.slot_count(self) -> Size { @probes.size }

// A lane that's not in use has no room for anything.
pub inline fn Sieve.remove(edit self, slot: u32) {
  claim @is_as_before(old self, except: slot)

  (number, k) = (slot / width, Int(slot % width))
  @usage[number].used &= ~(u64(1) << k)
  (@tiles[number].room[k], @tiles[number].kg_and_room[k]) = (0, 0)
}

// The caller has to `set` it. Versions never go down.
pub inline fn Sieve.new_slot(edit self, class: Size, version: Int) -> u32 {
  claim @is_as_before(old self, except: result)

  number = match @filling[class] {
    some(open) if ~@usage[open].used != 0 => open
    else => @open_tile(class)
  }

  if @newest_first[0].tile != number {
    at = @newest_first.find_where(change => change.tile == number)
      else panic("every tile is listed")
    @newest_first.copy_items(0, 1, at)
  }

  @newest_first[0] = Change { tile: u32(number), class: u32(class), version }
  k = (~@usage[number].used).trailing_zeros()
  @usage[number].used |= u64(1) << k
  u32(number * width + k)
}

pub inline fn Sieve.set(edit self, problem: Problem, hubs: Hubs, slot: u32, lane: Lane) {
  claim if hubs.class_count == problem.classes.size { @holds(problem, hubs, slot, lane) }
  claim @is_as_before(old self, except: slot)

  (number, k) = (slot / width, Int(slot % width))
  sites = hubs.sites_of(lane.place)
  for class, site in sites {
    invariant @is_as_before(old self, except: slot)
    invariant every own in @sites {
      every seen in own { seen.depot_ticks[0] == [0; width] }
    }

    invariant every done in 0..class { @shows_site(hubs, slot, lane, done) }

    edit seen = @sites[class][number]
    seen.hub[k] = site.hub
    (seen.depot_ticks[1][k], seen.depot_ticks[2][k]) = (site.depot_ticks[0], site.depot_ticks[1])
    (seen.offset_ticks[1][k], seen.offset_ticks[0][k]) =
      (site.offset_ticks[0], site.offset_ticks[1])
  }

  // Two rounds of one stop and one class save exactly nothing by a swap.
  if lane.is_only_stop() { @sites[lane.class][number].depot_ticks[2][k] = 255 }

  (before, after) = (hubs.sites_of(lane.before)[lane.class], hubs.sites_of(lane.after)[lane.class])
  here = sites[lane.class]
  move_limit = Int(before.offset) + Int(here.offset) + Int(lane.drive_in)
  swap_limit = Int(before.offset) + Int(after.offset) + Int(lane.visit)
  grades = (@grade(lane.kg), @grade(lane.room), @grade((lane.kg + lane.room) * i32(lane.kg > 0)))
  edit tile = @tiles[number]
  (tile.hub_before[k], tile.hub_here[k], tile.hub_after[k]) = (before.hub, here.hub, after.hub)
  tile.move_saves[k] = hubs.down(move_limit)
  tile.move_fits[k] = hubs.down(move_limit + Int(lane.time_left))
  tile.swap_saves[k] = hubs.down(swap_limit - Int(lane.unloading))
  tile.swap_fits[k] = hubs.down(swap_limit + Int(lane.time_left))
  (tile.kg[k], tile.room[k], tile.kg_and_room[k]) = grades
  @probes[slot] = Probe {
    kg: grades.0,
    kg_and_room: grades.2,
    move_allowance: hubs.up(max(Int(lane.freed) - 1, 0)),
    swap_allowance: hubs.up(max(Int(lane.visit) + problem.places[lane.after].unloading - 1, 0)),
  }
}

// Goes on to the class's emptiest tile, or to a new one if none has a fair share of room.
fn Sieve.open_tile(edit self, class: Size) -> Size {
  claim @is_as_before(old self, except: -1)

  var emptiest = @tiles.size, fewest = width * 3 / 4
  for number, usage in @usage {
    if usage.class == class and usage.used.count_ones() < fewest {
      (emptiest, fewest) = (number, usage.used.count_ones())
    }
  }

  if emptiest == @tiles.size { @add_tile(class) }
  @filling[class] = emptiest
  emptiest
}

fn Sieve.add_tile(edit self, class: Size) {
  claim @is_as_before(old self, except: -1)

  blank: Row = [0; width]
  @newest_first.push(Change { tile: u32(@tiles.size), class: u32(class), version: 0 })
  @usage.push(Usage { class, used: 0 })
  @tiles.push(Tile {
    hub_before: blank,
    hub_here: blank,
    hub_after: blank,
    move_saves: blank,
    move_fits: blank,
    swap_saves: blank,
    swap_fits: blank,
    kg: blank,
    room: blank,
    kg_and_room: blank,
  })

  for edit sites in @sites {
    sites.push(Sites { hub: blank, depot_ticks: [blank; 3], offset_ticks: [blank; 3] })
  }

  @probes.grow_by(width, Probe { kg: 0, kg_and_room: 0, move_allowance: 0, swap_allowance: 0 })
}

// The slot holds `own`, and lane k of the changed tile holds `other`. Both are true to the times,
// which are quickest times, and the hubs were made from those.
spec fn Sieve.has_pair(
  self,
  problem: Problem,
  travel: Travel,
  hubs: Hubs,
  slot: Int,
  own: Lane,
  change: Change,
  k: Int,
  other: Lane,
) -> Bool {
  (every class in 0..problem.classes.size {
    travel.is_consistent(class, problem.places.size) and hubs.errs_low(problem, travel, class)
  })
    and own.is_true(problem, travel)
    and @holds(problem, hubs, slot, own)
    and other.is_true(problem, travel)
    and @holds(problem, hubs, change.tile * width + k, other)
    and other.class == change.class
}

// Finds the lanes that one stop might move to or swap with, from the tiles that have changed after
// version `since`. Those of its own truck may be left out.
pub inline fn Sieve.sift(
  self,
  hubs: Hubs,
  slot: u32,
  own: Lane,
  since: Int,
  edit moves: Finds,
  edit swaps: Finds,
) {
  // No move or swap is missed, with any lane that's in a recent tile.
  claim every problem: Problem {
    every travel: Travel {
      every other: Lane {
        every nth, change in @newest_first {
          every k in 0..width {
            if @is_recent(nth, since)
                and @has_pair(problem, travel, hubs, slot, own, change, k, other) {
              (if is_good_move(travel, own, other) { moves.has(change.tile, k) })
                and if is_good_swap(travel, own, other) { swaps.has(change.tile, k) }
            }
          }
        }
      }
    }
  } by {
    if @has_pair(problem, travel, hubs, slot, own, change, k, other) {
      good_moves_pass(self, problem, travel, hubs, slot, own, change, k, other)
      good_swaps_pass(self, problem, travel, hubs, slot, own, change, k, other)
    }
  }

  (times, probe) = (hubs.times_of(own.place), @probes[slot])
  at_depot = Int(own.before == depot) + Int(own.after == depot)
  via_hub = ticks_via_hubs(hubs, own)
  tiles = @tiles[..]
  all_sites = @sites[own.class][..tiles.size]
  moves.make_room(tiles.size)
  swaps.make_room(tiles.size)
  edit found_moves = moves.found[..]
  edit found_swaps = swaps.found[..]
  var move_count: Size = 0, swap_count: Size = 0
  for nth, change in @newest_first {
    invariant move_count <= found_moves.size, swap_count <= found_swaps.size
    invariant every done in @newest_first[..nth] {
      every k in 0..width {
        (if @lets_move(hubs, slot, own, done, k) {
          has_lane(found_moves[..move_count], done.tile, k)
        })
          and if @lets_swap(hubs, slot, own, done, k) {
            has_lane(found_swaps[..swap_count], done.tile, k)
          }
      }
    }

    if change.version <= since { break }
    (can_move, can_swap) = sift_tile(
      tiles[change.tile],
      all_sites[change.tile],
      times[change.class],
      via_hub,
      at_depot,
      probe,
    )

    found_moves[move_count] = Found { tile: change.tile, mask: can_move }
    found_swaps[swap_count] = Found { tile: change.tile, mask: can_swap }
    move_count += Int(can_move != 0)
    swap_count += Int(can_swap != 0)
  }

  (moves.count, swaps.count) = (move_count, swap_count)
}

// For each hub, the drives from the place before a stop and on to the place after it, by that hub.
// A drive from or to the depot is left out.
inline fn ticks_via_hubs(hubs: Hubs, own: Lane) -> Row {
  claim every number in 0..width { result[number] == via(hubs, own, number) }

  leave_before = hubs.times_of(own.before)[own.class].leave
  arrive_after = hubs.times_of(own.after)[own.class].arrive
  keep_leave: u8 = if own.before == depot { 0 } else { 255 }
  keep_arrive: u8 = if own.after == depot { 0 } else { 255 }
  var via_hub: Row = [0; width]
  for k in 0..width {
    via_hub[k] = (leave_before[k] & keep_leave).saturating_add(arrive_after[k] & keep_arrive)
  }

  via_hub
}

// Returns masks of the lanes that a stop might move to, and of those that it might swap with.
inline fn sift_tile(
  tile: Tile,
  sites: Sites,
  times: Times,
  via_hub: Row,
  at_depot: Size,
  probe: Probe,
) -> (u64, u64) {
  require at_depot <= 2
  claim every k in 0..width {
    has_bit(result.0, k) == passes_for_move(tile, k, times, probe)
      and has_bit(result.1, k)
        == passes_for_swap(tile, sites, k, times, via_hub[hub(sites.hub[k])], at_depot, probe)
  }

  Probe { kg, kg_and_room, move_allowance, swap_allowance } = probe
  Times { arrive, leave } = times
  var if_moved: Row = [0; width], move_limit: Row = [0; width], there: Row = [0; width]
  var if_swapped: Row = [0; width], swap_limit: Row = [0; width]
  for k in 0..width {
    arriving = arrive[hub(tile.hub_before[k])]
    if_moved[k] = arriving.saturating_add(leave[hub(tile.hub_here[k])])
    move_limit[k] = min(tile.move_fits[k], tile.move_saves[k].saturating_add(move_allowance))
    there[k] = arriving.saturating_add(leave[hub(tile.hub_after[k])])
    if_swapped[k] = there[k]
      .saturating_add(via_hub[hub(sites.hub[k])])
      .saturating_add(sites.depot_ticks[at_depot][k])
    swap_limit[k] = tile.swap_saves[k]
      .saturating_add(swap_allowance)
      .saturating_add(sites.offset_ticks[at_depot][k])
  }

  can_move = masks.bitmask_x64(k => (kg <= tile.room[k]) & (if_moved[k] <= move_limit[k]))
  can_swap = masks.bitmask_x64(k => {
    (kg <= tile.kg_and_room[k])
      & (tile.kg[k] <= kg_and_room)
      & (there[k] <= tile.swap_fits[k])
      & (if_swapped[k] <= swap_limit[k])
  })

  (can_move, can_swap)
}

inline fn hub(number: u8) -> Int { Int(number % max_hubs) }

data Found { tile: u32, mask: u64 }

// The slots that were kept, a tile at a time. No mask that counts is 0.
pub type Finds { found: List<Found> = [], count: Size = 0 }

spec fn Finds.has(self, tile: Int, k: Int) -> Bool { has_lane(@found.first_items(@count), tile, k) }

spec fn has_lane(found: [Found], tile: Int, k: Int) -> Bool {
  any each in found { each.tile == tile and has_bit(each.mask, k) }
}

pub fn Finds.new() -> Finds { Finds {} }

inline fn Finds.make_room(edit self, size: Size) {
  if @found.size < size { @found.grow_to(size, Found { tile: 0, mask: 0 }) }
}

// Takes out each slot. One loop serves all the masks, so the processor has only its end to guess.
pub inline fn Finds.drain(edit self, visit: fn(u32)) {
  edit found = @found[..replace(edit @count, 0)]
  var at: Size = 0
  while at < found.size {
    Found { tile, mask } = found[at]
    rest = masks.clear_first_set_bit(mask)
    found[at].mask = rest
    at += Int(rest == 0)
    visit(tile * width + u32(masks.first_set_bit(mask)))
  }
}
