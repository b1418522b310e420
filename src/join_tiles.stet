// Scores every join at one end of a trip, a tile of other ends at once.
import masks
import ./lanes { Best, tile }
import ./links { Time }
import ./problem { max_kg }

// The load in a lane that isn't the end of a trip, which is too much for any join.
pub const not_an_end = i32(max_kg + 1)

pub type Load = i32 where 0 <= it <= not_an_end

// For each place that's the end of a trip, that trip. Times of over a day aren't exact.
pub data Tile {
  kg: [Load; tile],
  whole: [Time; tile],  // its minutes, in the direction that it's driven now
  head: [Time; tile],   // from the start of loading until it leaves here, if this end is last
  tail: [Time; tile],   // from arriving here until it's home, if this end is first
}

// The end that's being scored, and the kilograms that its trip has room for.
pub data End { room: i32, whole: Time, head: Time, tail: Time, time_limit: Time }

// The minutes that a join saves, or 0 if it's too heavy or too long. A joined trip takes one trip's
// head, the drive between them and the other's tail.
pub spec fn saving_from(end: End, tiles: [Tile], drives: [Time], number: Int, k: Int) -> Int {
  others = tiles.get(number) else return 0
  drive = drives.get(number * tile + k) else return 0
  if not 0 <= k < tile { return 0 }
  joined = end.head + drive + others.tail[k]
  if others.kg[k] <= end.room and joined <= end.time_limit {
    end.whole + others.whole[k] - joined
  } else {
    0
  }
}

spec fn saving_to(end: End, tiles: [Tile], drives: [Time], number: Int, k: Int) -> Int {
  others = tiles.get(number) else return 0
  drive = drives.get(number * tile + k) else return 0
  if not 0 <= k < tile { return 0 }
  joined = others.head[k] + drive + end.tail
  if others.kg[k] <= end.room and joined <= end.time_limit {
    end.whole + others.whole[k] - joined
  } else {
    0
  }
}

spec fn is_rising(numbers: [u32]) -> Bool {
  every j in 0..numbers.size {
    every i in 0..j { numbers[i] < numbers[j] }
  }
}

// What a join saves, less a part that's the same for all of those from one end.
type Gain = i16 where -2 * links.no_road <= it <= links.no_road

// The best join from `end`, to a place in one of the tiles that are `in_use`.
pub inline fn best_join(tiles: [Tile], in_use: [u32], drives: [Time], end: End) -> Best? {
  claim if result is some(best) {
    0 < best.saving
      and best.saving == saving_from(end, tiles, drives, best.lane / tile, best.lane % tile)
  }

  claim every number in in_use {
    (number + 1) * tile <= drives.size and every k in 0..tile {
      saving_from(end, tiles, drives, number, k) <= (result?.saving else 0)
    }
  }

  // Of joins that save the same, the one to the earliest place wins.
  claim if is_rising(in_use) and result is some(best) {
    every number in in_use {
      every k in 0..tile {
        if saving_from(end, tiles, drives, number, k) == best.saving {
          best.lane <= number * tile + k
        }
      }
    }
  }

  // Each of the 32 columns keeps its best gain, and the first tile that has it.
  no_gain: Gain = end.head - end.whole
  time_left = end.time_limit - end.head
  var gains: [Gain; tile] = [no_gain; tile], found_in = [u16(0); tile]
  for number in in_use { drives.prefetch(Int(number) * tile) }
  for nth, number in in_use {
    invariant every done in in_use[..nth] { (done + 1) * tile <= drives.size }
    invariant every k in 0..tile {
      is_best_in_column(end, tiles, drives, in_use[..nth], k, gains[k] - no_gain, found_in[k])
    }

    (others, drive, label) = (tiles[number], drives[Int(number) * tile..][..tile], u16(number))
    for k in 0..tile {
      rest = drive[k] + others.tail[k]
      fits = (others.kg[k] <= end.room) & (rest <= time_left)
      gain = if fits { others.whole[k] - rest } else { no_gain }
      found_in[k] = if gain > gains[k] { label } else { found_in[k] }
      gains[k] = max(gains[k], gain)
    }
  }

  var most = no_gain
  for k in 0..tile { most = max(most, gains[k]) }
  if most == no_gain { return none }
  column = first_column_with(gains, found_in, most)
  Best { lane: Int(found_in[column]) * tile + column, saving: most - no_gain }
}

spec fn is_best_in_column(
  end: End,
  tiles: [Tile],
  drives: [Time],
  numbers: [u32],
  k: Int,
  best: Int,
  found_in: Int,
) -> Bool {
  best >= 0
    and (best == 0
      or (saving_from(end, tiles, drives, found_in, k) == best
        and any number in numbers { number == found_in }))
    and every number in numbers {
      saving = saving_from(end, tiles, drives, number, k)
      saving <= best and if is_rising(numbers) and 0 < best == saving { found_in <= number }
    }
}

// Of the columns that have the most gain, the one with the earliest tile, and then the first.
inline fn first_column_with(gains: [Gain; tile], found_in: [u16; tile], most: i16) -> Int {
  proved require any k in 0..tile { gains[k] == most }
  claim 0 <= result < tile and gains[result] == most
  claim every k in 0..tile {
    if gains[k] == most { found_in[result] * tile + result <= found_in[k] * tile + k }
  }

  var first = u16.max_value()
  for k in 0..tile {
    first = min(first, if gains[k] == most { found_in[k] } else { u16.max_value() })
  }

  masks.bitmask_x32(k => (gains[k] == most) & (found_in[k] == first)).trailing_zeros()
}

// Raises each place's bound to what a join from there to `end` would save.
pub inline fn raise_bounds(
  tiles: [Tile],
  in_use: [u32],
  drives: [Time],
  end: End,
  edit bounds: [i16],
) {
  claim every place, bound in bounds { bound >= (old bounds)[place] }
  claim every number in in_use {
    every k in 0..tile {
      bounds.get(number * tile + k) is some(bound)
        and bound >= saving_to(end, tiles, drives, number, k)
    }
  }

  for nth, number in in_use {
    invariant every place, bound in bounds { bound >= (old bounds)[place] }
    invariant every done in in_use[..nth] {
      every k in 0..tile {
        bounds.get(done * tile + k) is some(bound)
          and bound >= saving_to(end, tiles, drives, done, k)
      }
    }

    (others, drive) = (tiles[number], drives[Int(number) * tile..][..tile])
    var savings = [i16(0); tile]
    for k in 0..tile {
      invariant every lane in 0..k { savings[lane] == saving_to(end, tiles, drives, number, lane) }

      joined = others.head[k] + drive[k] + end.tail
      fits = (others.kg[k] <= end.room) & (joined <= end.time_limit)
      savings[k] = if fits { end.whole + others.whole[k] - joined } else { 0 }
    }

    edit bound = bounds[Int(number) * tile..][..tile]
    for k in 0..tile { bound[k] = max(bound[k], savings[k]) }
  }
}
