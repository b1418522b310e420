// The plan as the search for exchanges sees it, with a lane for each stop and one for each return
// to the depot. A stop can be moved to just before any lane's place.
import ./hubs { Hubs }
import ./plan { Plan }
import ./problem { Problem, depot }
import ./sieve { Lane, Sieve }
import ./travel { Offset, Travel }
import ./trips { load_of }

// What it takes to tell whether an exchange shortens the driving. A lane's row and another's column
// add up to a position in Travel's times.
pub data Drives {
  row: Offset,          // of this place, in any class
  from_before: Offset,  // columns, in this lane's class
  to_place: Offset,
  to_after: Offset,
  before_row: Offset,  // rows, in this lane's class
  after_row: Offset,
  place: u32,
  truck: u32,
  drive_in: i16,
  span: i16,    // the drives in and out
  detour: i16,  // what the truck saves if this stop is moved away, apart from its unloading
}

// Two drives, as positions in Travel's times.
pub data Pair { first: Int, second: Int }

pub inline fn Pair.minutes(self, times: [i16]) -> Int { Int(times[@first]) + Int(times[@second]) }

pub inline fn Pair.prefetch(self, times: [i16]) {
  times.prefetch(@first)
  times.prefetch(@second)
}

// The drives to this stop and on, if it's moved to just before the other.
pub inline fn Drives.moved(self, other: Drives) -> Pair {
  Pair { first: @row + other.from_before, second: @row + other.to_place }
}

// The same if it takes the other's place.
pub inline fn Drives.there(self, other: Drives) -> Pair {
  Pair { first: @row + other.from_before, second: @row + other.to_after }
}

// The drives to the other stop and on, if it takes this one's place.
pub inline fn Drives.here(self, other: Drives) -> Pair {
  Pair { first: @before_row + other.place, second: @after_row + other.place }
}

// An exchange shortens the driving if its drives take less than this.
pub inline fn Drives.move_limit(self, other: Drives) -> Int { Int(@detour) + Int(other.drive_in) }
pub inline fn Drives.swap_limit(self, other: Drives) -> Int { Int(@span) + Int(other.span) }

// Each lane has a slot in the sieve. The board is kept from one search to the next.
pub type Board {
  pub readonly sieve: Sieve,
  pub readonly lanes: List<Lane> = [],  // for each slot
  pub readonly drives: List<Drives> = [],  // for each slot
  pub scored_in: List<Int> = [],  // for each slot, the version when it last had no exchange
  pub readonly slots_of: List<List<u32>>,  // for each truck, in order
  // for each round, where it begins among its truck's slots
  pub readonly first_of: List<Size> = [],
  laid_out_in: List<Int>,  // for each truck
  spare: List<u32> = [],
}

pub fn Board.new(problem: Problem) -> Board {
  Board {
    sieve: Sieve(problem),
    slots_of: List.filled(problem.trucks.size, List<u32>()),
    laid_out_in: List.filled(problem.trucks.size, 0),
  }
}

pub fn Board.catch_up(edit self, problem: Problem, travel: Travel, hubs: Hubs, plan: Plan) {
  @first_of.grow_to(plan.by_number.size, 0)
  for truck, version in plan.changed_in {
    if version > @laid_out_in[truck] { @lay_out(problem, travel, hubs, plan, truck) }
  }
}

// How many of a truck's old lanes a change may have upset in a row.
const most_upset = 4

// Brings one truck's lanes up to date. A lane that's as it was, with no more room or time, can't be
// part of any new exchange with another truck. So it keeps its slot, and doesn't count as new.
pub simd fn Board.lay_out(
  edit self,
  problem: Problem,
  travel: Travel,
  hubs: Hubs,
  plan: Plan,
  truck: Size,
) {
  @laid_out_in[truck] = plan.version
  swap(edit @spare, edit @slots_of[truck])
  (class, capacity) = (problem.trucks[truck].class, problem.trucks[truck].capacity)
  time_left = i16(plan.time_left[truck])
  var passed: Size = 0
  for number in plan.numbers_of[truck] {
    stops = plan.by_number[number].stops
    room = i32(capacity - load_of(stops))
    @first_of[number] = @slots_of[truck].size
    var before: u32 = depot, place = u32(stops[0].place)
    for position in 0..=stops.size {
      (after, kg) =
        (u32(stops.get(position + 1)?.place else depot), i32(stops.get(position)?.kg else 0))
      same = @spare[passed..].first_items(most_upset + 1).find_where(slot => {
        old_lane = @lanes[slot]
        (old_lane.before == before)
          & (old_lane.place == place)
          & (old_lane.after == after)
          & (old_lane.kg == kg)
          & (old_lane.round == number)
      })

      var slot: u32 = 0
      if same is some(skipped) {
        for gone in @spare[passed..passed + skipped] { @sieve.remove(gone) }
        slot = @spare[passed + skipped]
        passed += skipped + 1
        edit lane = @lanes[slot]
        has_gained = (room > lane.room) | (time_left > lane.time_left)
        (lane.position, lane.room, lane.time_left) = (u32(position), room, time_left)
        if has_gained {
          @sieve.remove(slot)
          slot = @add(problem, hubs, plan.version, copy lane, copy @drives[slot])
        }
      } else {
        (drive_in, drive_out) =
          (travel.minutes(class, before, place), travel.minutes(class, place, after))
        unloading = problem.places[place].unloading
        freed_loading = if stops.size == 1 { problem.day.loading } else { 0 }
        detour = drive_in + drive_out + freed_loading - travel.minutes(class, before, after)
        lane = Lane {
          class: u32(class),
          truck: u32(truck),
          round: u32(number),
          position: u32(position),
          before,
          place,
          after,
          kg,
          room,
          unloading: i16(unloading),
          drive_in: i16(drive_in),
          visit: i16(drive_in + unloading + drive_out),
          time_left,
          freed: i16(detour + unloading),
        }

        slot = @add(problem, hubs, plan.version, lane, drives_of(travel, lane))
      }

      @slots_of[truck].push(slot)
      (before, place) = (place, after)
    }
  }

  for gone in @spare[passed..] { @sieve.remove(gone) }
  @spare.clear()
}

inline fn drives_of(travel: Travel, lane: Lane) -> Drives {
  sides = travel.sides[lane.class]
  Drives {
    row: lane.place * travel.stride,
    from_before: sides.inward + lane.before,
    to_place: sides.outward + lane.place,
    to_after: sides.outward + lane.after,
    before_row: sides.outward + lane.before * travel.stride,
    after_row: sides.inward + lane.after * travel.stride,
    place: lane.place,
    truck: lane.truck,
    drive_in: lane.drive_in,
    span: lane.visit - lane.unloading,
    detour: lane.freed - lane.unloading,
  }
}

// Stands for the version in which a new lane was scored.
const unscored = -1

inline fn Board.add(
  edit self,
  problem: Problem,
  hubs: Hubs,
  version: Int,
  lane: Lane,
  drives: Drives,
) -> u32 {
  slot = @sieve.add(problem, hubs, version, lane)
  if slot >= @lanes.size {
    @lanes.grow_to(@sieve.slot_count(), lane)
    @drives.grow_to(@sieve.slot_count(), drives)
    @scored_in.grow_to(@sieve.slot_count(), unscored)
  }

  (@lanes[slot], @drives[slot], @scored_in[slot]) = (lane, drives, unscored)
  slot
}
