// Finds the villages at which a round has time for one more call, a tile of villages at once.
import masks
import cpu/simd512
import ./demand { Demand, Unloading }
import ./lanes { tile }
import ./links { Time, no_road }
import ./problem { depot, minutes_per_day }
import ./travel { Travel }
import ./trips { Stop }

// A call adds `minutes` to its round, if it comes just before the stop that's now at `position`.
pub data Call { place: Size, position: Size, rank: Int, minutes: Int }

// Orders calls by rank and then by minutes.
const rank_weight = minutes_per_day + 1

// The most urgent call that adds at most `spare` minutes. Of those it's the quickest, and then the
// one at the earliest place and position.
pub simd fn best(travel: Travel, class: Size, stops: [Stop], spare: Int, demand: Demand) -> Call? {
  simd512.enable()
  if spare < 0 { return none }

  // More for a village that's on the round already is unloaded with the rest.
  var least = Int(i32.max_value()), place: Size = 0
  for stop in stops {
    key = Int(demand.ranks[stop.place]) * rank_weight
    if demand.is_wanted(stop.place) and (key, stop.place) < (least, place) {
      (least, place) = (key, stop.place)
    }
  }

  // A call anywhere else takes at least a minute, so it can't tie with that.
  each_tile_within(travel, class, stops, spare, demand.unloading, (at, minutes, _) => {
    ranks = demand.ranks[at..][..tile]
    var keys = [i32(0); tile], lowest = i32.max_value()
    for k in 0..tile {
      key = ranks[k] * rank_weight + i32(minutes[k])
      keys[k] = if minutes[k] <= i16(spare) { key } else { i32.max_value() }
    }

    if masks.bitmask_x32(k => keys[k] < i32(least)) == 0 { return }
    for k in 0..tile { lowest = min(lowest, keys[k]) }
    (least, place) = (lowest, at + masks.bitmask_x32(k => keys[k] == lowest).trailing_zeros())
  })

  if least == i32.max_value() { return none }
  position = best_position(travel, class, stops, place)
  Call { place, position, rank: least / rank_weight, minutes: least % rank_weight }
}

fn best_position(travel: Travel, class: Size, stops: [Stop], place: Size) -> Size {
  if stops.find_where(stop => stop.place == place) is some(at) { return at + 1 }
  var before: Size = depot, position: Size = 0, least = Int.max_value()
  for at in 0..=stops.size {
    after = stops.get(at)?.place else depot
    added = travel.minutes(class, before, place)
      + Int(travel.to(class, after)[place])
      - travel.minutes(class, before, after)
    if added < least { (position, least) = (at, added) }
    before = after
  }

  position
}

// The places at which a new stop adds at most `spare` minutes, in order. `unloading` is as
// Demand's.
pub simd fn places_within(
  travel: Travel,
  class: Size,
  stops: [Stop],
  spare: Int,
  unloading: [Unloading],
) -> List<u32> {
  simd512.enable()
  var places = List<u32>()
  each_tile_within(travel, class, stops, spare, unloading, (at, _, fitting) => {
    var left = u64(fitting)
    while left != 0 {
      places.push(u32(at + masks.first_set_bit(left)))
      left = masks.clear_first_set_bit(left)
    }
  })

  places
}

// Two drives, less the one that they replace.
type Detour = i16 where -no_road <= it <= 2 * no_road

// Between two stops: the times from the first, the times to the second, and the drive as it is.
data Gap { from: [Time], to: [Time], direct: Time }

// Visits each tile in which some new stop fits, with its first place, the minutes that a stop adds
// at each, and a mask of those that fit.
inline fn each_tile_within(
  travel: Travel,
  class: Size,
  stops: [Stop],
  spare: Int,
  unloading: [Unloading],
  visit: fn(Size, [i16; tile], u32),
) {
  limit = i16(spare)
  var gaps = List<Gap>(), at: Size = 0
  while at + tile <= unloading.size {
    if masks.bitmask_x32(k => unloading[at + k] <= limit) != 0 {
      if gaps.is_empty() { gaps = gaps_of(travel, class, stops) }
      var detours: [Detour; tile] = [2 * no_road; tile]
      for gap in gaps {
        (from, to) = (gap.from[at..][..tile], gap.to[at..][..tile])
        for k in 0..tile { detours[k] = min(detours[k], from[k] + to[k] - gap.direct) }
      }

      var minutes = [i16(0); tile]
      for k in 0..tile { minutes[k] = detours[k] + unloading[at + k] }
      fitting = masks.bitmask_x32(k => minutes[k] <= limit)
      if fitting != 0 { visit(at, minutes, fitting) }
    }

    at += tile
  }
}

fn gaps_of(travel: Travel, class: Size, stops: [Stop]) -> List<Gap> {
  List.filled_by(stops.size + 1, at => {
    (before, after) = (stops.get(at - 1)?.place else depot, stops.get(at)?.place else depot)
    from = travel.from(class, before)
    Gap { from, to: travel.to(class, after), direct: from[after] }
  })
}
