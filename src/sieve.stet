// Scores a stop against a tile of 64 lanes at once, in bytes, and keeps the few lanes with which an
// exchange might fit and save time. Every rounding is in the exchange's favor, so none is missed.
import masks
import ./hubs { Hubs, Times, max_hubs }
import ./problem { Problem, depot }

// A stop, or a round's return to the depot.
pub data Lane {
  class: u32,
  truck: u32,
  round: u32,
  position: u32,
  before: u32,  // three places in a row
  place: u32,
  after: u32,
  kg: i32,    // 0 for a return
  room: i32,  // kilograms more that the round could take
  unloading: i16,
  drive_in: i16,   // minutes from the place before to here
  visit: i16,      // minutes from the place before to the place after
  time_left: i16,  // minutes more that the truck could work
  freed: i16,      // minutes that the truck saves if this stop is moved away
}

pub inline fn Lane.is_only_stop(self) -> Bool { (@before | @after) == depot }

const width = 64
type Row = [u8; width]

// Lanes of one class. A stop's times to the hubs may add up to at most the limits, which are ticks.
data Tile {
  hub_before: Row,
  hub_here: Row,
  hub_after: Row,
  move_saves: Row,  // the limit for a move to save time, apart from what the stop's leaving frees
  move_fits: Row,   // the limit for this truck to be home in time
  swap_saves: Row,
  swap_fits: Row,
  kg: Row,  // these three are graded
  room: Row,
  kg_and_room: Row,
}

// The places of a tile's lanes, as a truck of any one class would find them.
data Sites { hub: Row, offset: Row, from_depot: Row }

// What a stop brings to a sifting. The allowances are its share of the limits for saving time.
data Probe { kg: u8, kg_and_room: u8, move_allowance: u8, swap_allowance: u8 }

// Each mask has a bit for each of a tile's lanes.
data Summary { class: Size, changed_in: Int, used: u64, stops: u64, only_stops: u64 }

// A lane's slot is its place in `lanes`, which has 64 for each tile. New lanes fill one tile of
// their class at a time, so that the recent changes lie in few tiles.
pub type Sieve {
  pub readonly lanes: List<Lane> = [],
  probes: List<Probe> = [],  // for each slot
  tiles: List<Tile> = [],
  summaries: List<Summary> = [],
  sites: List<Sites> = [],        // laid out as [tile][class]
  newest_first: List<Size> = [],  // the tiles
  filling: List<Size?>,           // a tile for each class
  dropped_bits: Int where 0 <= it <= 18,
}

pub fn Sieve.new(problem: Problem) -> Sieve {
  largest = problem.trucks.map(truck => Int(truck.capacity)).max() else 0
  Sieve {
    filling: List<Size?>.filled(problem.classes.size, none),
    dropped_bits: max(largest.bit_width() - 12, 0),
  }
}

// Grades up to a truckload on a scale whose steps are about 3%. More never gets a lower grade.
inline fn Sieve.grade(self, kg: i32) -> u8 {
  units = Int(kg) >> @dropped_bits
  exponent = (units | 63).bit_width() - 6
  u8(32 * exponent + (units >> exponent))
}

pub inline fn Sieve.remove(edit self, slot: u32) {
  @summaries[slot / width].used &= ~(u64(1) << Int(slot % width))
}

// Returns the lane's slot. Versions never go down.
pub inline fn Sieve.add(edit self, problem: Problem, hubs: Hubs, version: Int, lane: Lane) -> u32 {
  number = match @filling[lane.class] {
    some(open) if ~@summaries[open].used != 0 => open
    else => @open_tile(lane.class)
  }

  if @newest_first[0] != number {
    at = @newest_first.find(number) else panic("every tile is listed")
    @newest_first.copy_items(0, 1, at)
    @newest_first[0] = number
  }

  edit summary = @summaries[number]
  k = (~summary.used).trailing_zeros()
  bit = u64(1) << k
  summary.changed_in = version
  summary.used |= bit
  summary.stops = (summary.stops & ~bit) | (u64(lane.kg > 0) << k)
  summary.only_stops = (summary.only_stops & ~bit) | (u64(lane.is_only_stop()) << k)

  sites = hubs.sites_of(lane.place)
  for class, edit seen in @sites.chunk(number, sites.size) {
    site = sites[class]
    (seen.hub[k], seen.offset[k], seen.from_depot[k]) =
      (site.hub, site.offset_ticks, site.depot_ticks)
  }

  (before, after) = (hubs.sites_of(lane.before)[lane.class], hubs.sites_of(lane.after)[lane.class])
  here = sites[lane.class]
  move_limit = Int(before.offset) + Int(here.offset) + Int(lane.drive_in)
  swap_limit = Int(before.offset) + Int(after.offset) + Int(lane.visit)
  grades = (@grade(lane.kg), @grade(lane.room), @grade(lane.kg + lane.room))
  edit tile = @tiles[number]
  (tile.hub_before[k], tile.hub_here[k], tile.hub_after[k]) = (before.hub, here.hub, after.hub)
  tile.move_saves[k] = hubs.down(move_limit)
  tile.move_fits[k] = hubs.down(move_limit + Int(lane.time_left))
  tile.swap_saves[k] = hubs.down(swap_limit - Int(lane.unloading))
  tile.swap_fits[k] = hubs.down(swap_limit + Int(lane.time_left))
  (tile.kg[k], tile.room[k], tile.kg_and_room[k]) = grades
  @probes[number * width + k] = Probe {
    kg: grades.0,
    kg_and_room: grades.2,
    move_allowance: hubs.up(max(Int(lane.freed) - 1, 0)),
    swap_allowance: hubs.up(max(Int(lane.visit) + problem.places[lane.after].unloading - 1, 0)),
  }

  @lanes[number * width + k] = lane
  u32(number * width + k)
}

// Goes on to the class's emptiest tile, or to a new one if none has a fair share of room.
fn Sieve.open_tile(edit self, class: Size) -> Size {
  var emptiest = @tiles.size, fewest = width * 5 / 8
  for number, summary in @summaries {
    if summary.class == class and summary.used.count_ones() < fewest {
      (emptiest, fewest) = (number, summary.used.count_ones())
    }
  }

  if emptiest == @tiles.size { @add_tile(class) }
  @filling[class] = emptiest
  emptiest
}

fn Sieve.add_tile(edit self, class: Size) {
  blank: Row = [0; width]
  @newest_first.push(@tiles.size)
  @summaries.push(Summary { class, changed_in: 0, used: 0, stops: 0, only_stops: 0 })
  @tiles.push(Tile {
    hub_before: blank,
    hub_here: blank,
    hub_after: blank,
    move_saves: blank,
    move_fits: blank,
    swap_saves: blank,
    swap_fits: blank,
    kg: blank,
    room: blank,
    kg_and_room: blank,
  })

  @sites.grow_by(@filling.size, Sites { hub: blank, offset: blank, from_depot: blank })
  @lanes.grow_by(width, Lane {
    class: 0,
    truck: 0,
    round: 0,
    position: 0,
    before: 0,
    place: 0,
    after: 0,
    kg: 0,
    room: 0,
    unloading: 0,
    drive_in: 0,
    visit: 0,
    time_left: 0,
    freed: 0,
  })

  @probes.grow_by(width, Probe { kg: 0, kg_and_room: 0, move_allowance: 0, swap_allowance: 0 })
}

// Adds the lanes that one stop might move to or swap with, from the tiles that have changed after
// version `since`. Those of its own truck may be left out.
pub inline fn Sieve.sift(
  self,
  hubs: Hubs,
  slot: u32,
  since: Int,
  edit moves: Finds,
  edit swaps: Finds,
) {
  own = @lanes[slot]
  times = hubs.times_of(own.place)
  Probe { kg, kg_and_room, move_allowance, swap_allowance } = @probes[slot]

  // The other stop's drives in this round are exact at the depot, and otherwise go by its hub.
  (is_first, is_last) = (all_or_none(own.before == depot), all_or_none(own.after == depot))
  leave_before = hubs.times_of(own.before)[own.class].leave
  arrive_after = hubs.times_of(own.after)[own.class].arrive
  var via_hub: Row = [0; width]
  for k in 0..width {
    via_hub[k] = (leave_before[k] & ~is_first).saturating_add(arrive_after[k] & ~is_last)
  }

  (one_end, both_ends) = (is_first | is_last, is_first & is_last)
  (tiles, summaries, all_sites) = (@tiles[..], @summaries[..], @sites[..])
  moves.make_room(tiles.size)
  swaps.make_room(tiles.size)
  edit found_moves = moves.found[..]
  edit found_swaps = swaps.found[..]
  var move_count = moves.count, swap_count = swaps.count
  for number in @newest_first {
    summary = summaries[number]
    if summary.changed_in <= since { break }
    tile = tiles[number]
    sites = all_sites[number * times.size + own.class]
    Times { arrive, leave } = times[summary.class]
    var if_moved: Row = [0; width], move_limit: Row = [0; width], there: Row = [0; width]
    var if_swapped: Row = [0; width], swap_limit: Row = [0; width]
    for k in 0..width {
      arriving = arrive[hub(tile.hub_before[k])]
      if_moved[k] = arriving.saturating_add(leave[hub(tile.hub_here[k])])
      move_limit[k] = min(tile.move_fits[k], tile.move_saves[k].saturating_add(move_allowance))
      there[k] = arriving.saturating_add(leave[hub(tile.hub_after[k])])
      if_swapped[k] = there[k]
        .saturating_add(via_hub[hub(sites.hub[k])])
        .saturating_add(sites.from_depot[k] & one_end)
        .saturating_add(sites.from_depot[k] & both_ends)
      swap_limit[k] = tile.swap_saves[k]
        .saturating_add(swap_allowance)
        .saturating_add(sites.offset[k] & ~one_end)
        .saturating_add(sites.offset[k] & ~both_ends)
    }

    can_move =
      summary.used & masks.bitmask_x64(k => (kg <= tile.room[k]) & (if_moved[k] <= move_limit[k]))

    // Two rounds of one stop and one class save exactly nothing by a swap.
    alike = summary.only_stops * u64((both_ends != 0) & (summary.class == own.class))
    can_swap = summary.used & summary.stops & ~alike & masks.bitmask_x64(k => {
      (kg <= tile.kg_and_room[k])
        & (tile.kg[k] <= kg_and_room)
        & (there[k] <= tile.swap_fits[k])
        & (if_swapped[k] <= swap_limit[k])
    })

    found_moves[move_count] = Found { own: slot, first: u32(number * width), mask: can_move }
    found_swaps[swap_count] = Found { own: slot, first: u32(number * width), mask: can_swap }
    move_count += Int(can_move != 0)
    swap_count += Int(can_swap != 0)
  }

  (moves.count, swaps.count) = (move_count, swap_count)
}

inline fn all_or_none(is_all: Bool) -> u8 {
  if is_all { 255 } else { 0 }
}

inline fn hub(number: u8) -> Int { Int(number % max_hubs) }

data Found { own: u32, first: u32, mask: u64 }

// Pairs of slots that were kept, a tile at a time. No mask that counts is 0.
pub type Finds { found: List<Found> = [], pub readonly count: Size = 0 }

pub fn Finds.new() -> Finds { Finds {} }

inline fn Finds.make_room(edit self, more: Size) {
  if @found.size < @count + more { @found.grow_by(more, Found { own: 0, first: 0, mask: 0 }) }
}

// Takes out each pair. One loop serves all the masks, so the processor has only its end to guess.
pub inline fn Finds.drain(edit self, visit: fn(u32, u32)) {
  edit found = @found[..replace(edit @count, 0)]
  var at: Size = 0
  while at < found.size {
    Found { own, first, mask } = found[at]
    rest = masks.clear_first_set_bit(mask)
    found[at].mask = rest
    at += Int(rest == 0)
    visit(own, first + u32(masks.first_set_bit(mask)))
  }
}
