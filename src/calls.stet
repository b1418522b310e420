// Finds the villages at which a round has time for one more call, a tile of villages at once.
import masks
import cpu/simd512
import ./demand { Demand, Rank, Unloading, not_wanted }
import ./lanes { tile }
import ./links { Time, no_road }
import ./plan { Spot }
import ./problem { depot, minutes_per_day }
import ./travel { Travel }
import ./trips { Stop }

// The round with this number has `room` for more kilograms, and `spare` minutes for one more call.
// If it's a new round, its `loading` has been taken from those already.
pub data Opening {
  round: Size,
  class: Size,
  stops: [Stop],
  room: Int,
  spare: Int,
  loading: Int = 0,
}

// A stop that comes just before whatever is at `spot` now, and adds `minutes` to its truck's day.
pub data Call { spot: Spot, stop: Stop, rank: Int, minutes: Int }

// The quickest call that makes this drop, at a village that's wanted.
pub fn Opening.call_for(self, travel: Travel, demand: Demand, stop: Stop) -> Call {
  (position, added) = match just_after(@stops, stop.place) {
    some(position) => (position, 0)
    none => {
      (position, driving) = shortest_detour(travel, @class, @stops, stop.place)
      (position, driving + demand.unloading[stop.place])
    }
  }

  Call {
    spot: Spot { round: @round, position },
    stop,
    rank: demand.ranks[stop.place],
    minutes: @loading + added,
  }
}

// Orders calls by rank and then by minutes.
const rank_weight = minutes_per_day + 1

// The driving that a new stop adds, if it comes just before the one that's now at `position`.
spec fn detour(travel: Travel, class: Int, stops: [Stop], position: Int, place: Int) -> Int {
  (before, after) =
    (stops.get(position - 1)?.place else depot, stops.get(position)?.place else depot)
  travel.drive_from(class, before, place)
    + travel.drive_to(class, after, place)
    - travel.drive_from(class, before, after)
}

// A new stop at the place drives no more than `spare` minutes further, at some position.
pub spec fn is_within(travel: Travel, class: Int, stops: [Stop], place: Int, spare: Int) -> Bool {
  any position in 0..stops.size + 1 { detour(travel, class, stops, position, place) <= spare }
}

// Going by way of the place would be quicker than a quickest way, which true times rule out.
pub spec fn has_shortcut(travel: Travel, class: Int, stops: [Stop], place: Int) -> Bool {
  is_within(travel, class, stops, place, -1)
}

// The village is wanted, and the round stops there already or has the time to.
pub spec fn could_call(
  travel: Travel,
  class: Int,
  stops: [Stop],
  spare: Int,
  demand: Demand,
  place: Int,
) -> Bool {
  demand.unloading.get(place) is some(unloading)
    and unloading != not_wanted
    and spare >= 0
    and ((any stop in stops { stop.place == place })
      or is_within(travel, class, stops, place, spare - unloading))
}

// The most urgent call that there's time for, with as much as the village needs and the round has
// room for. Of those it's the quickest, and then the one at the earliest place and position.
pub simd fn best(travel: Travel, opening: Opening, demand: Demand) -> Call? {
  require opening.spare <= minutes_per_day,
    demand.unloading.size % tile == 0,
    demand.ranks.size == demand.unloading.size

  claim if result is some(call) {
    could_call(travel, opening.class, opening.stops, opening.spare, demand, call.stop.place)
  }

  // No village that the round could call at is overlooked, or passed over for a less urgent one.
  claim every place, rank in demand.ranks {
    if could_call(travel, opening.class, opening.stops, opening.spare, demand, place)
        and not has_shortcut(travel, opening.class, opening.stops, place) {
      result is some(call) and call.rank <= rank
    }
  }

  simd512.enable()
  Opening { class, stops, spare, .. } = opening
  if spare < 0 { return none }

  // More for a village that's on the round already is unloaded with the rest.
  var least = Int(i32.max_value()), place: Size = 0
  for nth, stop in stops {
    invariant least <= i32.max_value() and every done in stops[..nth] {
      done.place < demand.ranks.size
        and if demand.unloading[done.place] != not_wanted {
          least <= demand.ranks[done.place] * rank_weight
        }
    }

    key = Int(demand.ranks[stop.place]) * rank_weight
    if demand.is_wanted(stop.place) and (key, stop.place) < (least, place) {
      (least, place) = (key, stop.place)
    }
  }

  // A call anywhere else takes at least a minute, so it can't tie with that.
  spec on_the_round = least
  var gaps = List<Gap>()
  for number in 0..demand.unloading.size / tile {
    invariant least == i32.max_value() or could_call(travel, class, stops, spare, demand, place)
    invariant least <= on_the_round, gaps.is_empty() or are_gaps_of(gaps, travel, class, stops)
    invariant every done, unloading in demand.unloading[..number * tile] {
      if unloading <= spare and is_within(travel, class, stops, done, spare - unloading) {
        least <= demand.ranks[done] * rank_weight + spare
      }
    }

    at = number * tile
    minutes =
      added_in_tile(travel, class, stops, i16(spare), demand.unloading, at, edit gaps) else continue
    (key, lane) =
      least_key(demand.ranks[at..][..tile], minutes, i16(spare), i32(least)) else continue
    (least, place) = (key, at + lane)
  }

  if least == i32.max_value() { return none }
  drop = Stop { place, kg: min(opening.room, demand.waiting[place]) }

  // This is the village's own rank, but the claim is proved from the key.
  Call { ..opening.call_for(travel, demand, drop), rank: least / rank_weight }
}

// The least key of a call that fits, and the first lane that has it, if it's below `to_beat`.
inline fn least_key(
  ranks: [Rank],
  minutes: [Added; tile],
  spare: i16,
  to_beat: i32,
) -> (i32, Int)? {
  require ranks.size == tile
  claim if result is some((key, lane)) {
    key < to_beat and 0 <= lane < tile and minutes[lane] <= spare
  }

  claim every k in 0..tile {
    if minutes[k] <= spare {
      (result?.0 else to_beat) <= ranks[k] * rank_weight + minutes[k]
    }
  }

  if masks.bitmask_x32(k => minutes[k] <= spare) == 0 { return none }
  var keys = [i32(0); tile], lowest = i32.max_value()
  for k in 0..tile {
    key = ranks[k] * rank_weight + i32(minutes[k])
    keys[k] = if minutes[k] <= spare { key } else { i32.max_value() }
  }

  if masks.bitmask_x32(k => keys[k] < to_beat) == 0 { return none }
  for k in 0..tile { lowest = min(lowest, keys[k]) }
  (lowest, masks.bitmask_x32(k => keys[k] == lowest).trailing_zeros())
}

pub fn best_position(travel: Travel, class: Size, stops: [Stop], place: Size) -> Size {
  just_after(stops, place) else shortest_detour(travel, class, stops, place).0
}

// A call at a place where the round stops already goes just after that stop, and is folded into it.
fn just_after(stops: [Stop], place: Size) -> Size? {
  1 + try stops.find_where(stop => stop.place == place)
}

// The position at which a new stop adds the least driving, and the minutes of that.
fn shortest_detour(travel: Travel, class: Size, stops: [Stop], place: Size) -> (Size, Int) {
  var before: Size = depot, position: Size = 0, least = Int.max_value()
  for at in 0..=stops.size {
    after = stops.get(at)?.place else depot
    added = travel.minutes(class, before, place)
      + Int(travel.to(class, after)[place])
      - travel.minutes(class, before, after)
    if added < least { (position, least) = (at, added) }
    before = after
  }

  (position, least)
}

// The places at which a new stop adds at most `spare` minutes, in order. `unloading` is as
// Demand's.
pub simd fn places_within(
  travel: Travel,
  class: Size,
  stops: [Stop],
  spare: Int,
  unloading: [Unloading],
) -> List<u32> {
  require unloading.size % tile == 0, spare <= minutes_per_day
  claim every place in result {
    place < unloading.size and is_within(travel, class, stops, place, spare - unloading[place])
  }

  claim every place, minutes in unloading {
    if minutes <= spare and is_within(travel, class, stops, place, spare - minutes) {
      any found in result { found == place }
    }
  }

  simd512.enable()
  var places = List<u32>(), gaps = List<Gap>()
  for number in 0..unloading.size / tile {
    invariant every place, minutes in unloading[..number * tile] {
      if minutes <= spare and is_within(travel, class, stops, place, spare - minutes) {
        any found in places { found == place }
      }
    }

    at = number * tile
    added = added_in_tile(travel, class, stops, i16(spare), unloading, at, edit gaps) else continue
    lanes.push_lanes(edit places, at, masks.bitmask_x32(k => added[k] <= i16(spare)))
  }

  places
}

// The villages that are wanted, and that the round stops at already or has `spare` minutes for.
pub fn wanted_within(
  travel: Travel,
  class: Size,
  stops: [Stop],
  spare: Int,
  demand: Demand,
) -> List<Size> {
  claim every place in 0..demand.unloading.size {
    if could_call(travel, class, stops, spare, demand, place)
        and not has_shortcut(travel, class, stops, place) {
      any found in result { found == place }
    }
  }

  stops.map(stop => stop.place).filter(place => demand.is_wanted(place))
    + places_within(travel, class, stops, spare, demand.unloading).map(place => Size(place))
}

// Two drives, less the one that they replace.
type Detour = i16 where -no_road <= it <= 2 * no_road

// A detour and the unloading.
type Added = i16 where -no_road <= it <= 2 * no_road + not_wanted

// Between two stops: the times from the first, the times to the second, and the drive as it is.
data Gap { from: [Time], to: [Time], direct: Time }

spec fn are_gaps_of(gaps: [Gap], travel: Travel, class: Int, stops: [Stop]) -> Bool {
  gaps.size == stops.size + 1 and every position, gap in gaps {
    gap.from.size == gap.to.size and every place in 0..gap.from.size {
      gap.from[place] + gap.to[place] - gap.direct == detour(travel, class, stops, position, place)
    }
  }
}

// The minutes that a new stop adds at each of the tile of places from `at`. Returns none if the
// unloading alone is too long at them all. `gaps` is filled in when it's first needed.
inline fn added_in_tile(
  travel: Travel,
  class: Size,
  stops: [Stop],
  spare: i16,
  unloading: [Unloading],
  at: Size,
  edit gaps: List<Gap>,
) -> [Added; tile]? {
  from travel, stops
  require at + tile <= unloading.size
  proved require spare <= minutes_per_day,
    gaps.is_empty() or are_gaps_of(gaps, travel, class, stops)
  claim gaps.is_empty() or are_gaps_of(gaps, travel, class, stops)
  claim every k in 0..tile {
    match result {
      some(added) =>
        (added[k] <= spare) == is_within(travel, class, stops, at + k, spare - unloading[at + k])
      none => unloading[at + k] > spare
    }
  }

  if masks.bitmask_x32(k => unloading[at + k] <= spare) == 0 { return none }
  if gaps.is_empty() { gaps = gaps_of(travel, class, stops) }
  var detours: [Detour; tile] = [2 * no_road; tile], added: [Added; tile] = [0; tile]
  for nth, gap in gaps {
    invariant every k in 0..tile {
      (detours[k] <= spare - unloading[at + k]) == any position in 0..nth {
        detour(travel, class, stops, position, at + k) <= spare - unloading[at + k]
      }
    }

    (from, to) = (gap.from[at..][..tile], gap.to[at..][..tile])
    for k in 0..tile { detours[k] = min(detours[k], from[k] + to[k] - gap.direct) }
  }

  for k in 0..tile { added[k] = detours[k] + unloading[at + k] }
  added
}

fn gaps_of(travel: Travel, class: Size, stops: [Stop]) -> List<Gap> {
  claim are_gaps_of(result, travel, class, stops)

  List.filled_by(stops.size + 1, at => {
    (before, after) = (stops.get(at - 1)?.place else depot, stops.get(at)?.place else depot)
    from = travel.from(class, before)
    Gap { from, to: travel.to(class, after), direct: from[after] }
  })
}
