// The plan as the search for exchanges sees it, with a lane for each stop and one for each return
// to the depot. A stop can be moved to just before any lane's place.
import ./hubs { Hubs }
import ./plan { Plan }
import ./problem { Problem, depot }
import ./sieve { Lane, Sieve }
import ./travel { Travel }
import ./trips { Stop, load_of }

// Each lane has a slot in the sieve. The board is kept from one search to the next.
pub type Board {
  pub readonly sieve: Sieve,
  pub readonly lanes: List<Lane> = [],  // for each slot
  pub scored_in: List<Int> = [],  // for each slot, the version when it last had no exchange
  pub readonly slots_of: List<List<u32>>,  // for each truck, in order
  // for each round, where it begins among its truck's slots
  pub readonly first_of: List<Size> = [],
  laid_out_in: List<Int>,     // for each truck
  old_slots: List<u32> = [],  // scratch space
}

pub fn Board.new(problem: Problem) -> Board {
  Board {
    sieve: Sieve(problem),
    slots_of: List.filled(problem.trucks.size, List<u32>()),
    laid_out_in: List.filled(problem.trucks.size, 0),
  }
}

pub fn Board.catch_up(edit self, problem: Problem, travel: Travel, hubs: Hubs, plan: Plan) {
  @first_of.grow_to(plan.by_number.size, 0)
  for truck, version in plan.changed_in {
    if version > @laid_out_in[truck] { @lay_out(problem, travel, hubs, plan, truck) }
  }
}

// Stands for the version in which a new lane was scored.
const unscored = -1

// How many of a truck's old lanes an exchange may have upset in a row.
const most_upset = 4

// Brings one truck's lanes up to date. A lane that's as it was, with no more room or time, can't be
// part of any new exchange with another truck. So it keeps its slot, and doesn't count as new.
pub simd fn Board.lay_out(
  edit self,
  problem: Problem,
  travel: Travel,
  hubs: Hubs,
  plan: Plan,
  truck: Size,
) {
  @laid_out_in[truck] = plan.version
  swap(edit @old_slots, edit @slots_of[truck])
  (class, time_left) = (problem.trucks[truck].class, i16(plan.time_left[truck]))
  var passed: Size = 0
  for number in plan.numbers_of[truck] {
    stops = plan.by_number[number].stops
    room = i32(problem.trucks[truck].capacity - load_of(stops))
    @first_of[number] = @slots_of[truck].size
    for position in 0..=stops.size {
      (before, place, after) = places_around(stops, position)
      kg = stops.get(position)?.kg else 0
      same = @old_slots[passed..].first_items(most_upset + 1).find_where(slot => {
        known = @lanes[slot]
        (known.before == before)
          & (known.place == place)
          & (known.after == after)
          & (known.kg == kg)
          & (known.round == number)
      })

      var slot: u32 = 0, is_new = true
      if same is some(skipped) {
        for gone in @old_slots[passed..passed + skipped] { @sieve.remove(gone) }
        slot = @old_slots[passed + skipped]
        passed += skipped + 1
        is_new = (room > @lanes[slot].room) | (time_left > @lanes[slot].time_left)
        if is_new {
          @sieve.remove(slot)
          old_slot = replace(edit slot, @new_slot(class, plan.version))
          @lanes[slot] = @lanes[old_slot]
        }
      } else {
        slot = @new_slot(class, plan.version)
        @lanes[slot] = new_lane(problem, travel, truck, number, stops, position)
      }

      edit lane = @lanes[slot]
      (lane.position, lane.room, lane.time_left) = (u32(position), room, time_left)
      if is_new { @sieve.set(problem, hubs, slot, lane) }
      @slots_of[truck].push(slot)
    }
  }

  for gone in @old_slots[passed..] { @sieve.remove(gone) }
  @old_slots.clear()
}

inline fn Board.new_slot(edit self, class: Size, version: Int) -> u32 {
  slot = @sieve.new_slot(class, version)
  if slot >= @lanes.size {
    @lanes.grow_to(@sieve.slot_count(), Lane {})
    @scored_in.grow_to(@sieve.slot_count(), unscored)
  }

  @scored_in[slot] = unscored
  slot
}

inline fn places_around(stops: [Stop], position: Size) -> (Size, Size, Size) {
  (
    stops.get(position - 1)?.place else depot,
    stops.get(position)?.place else depot,
    stops.get(position + 1)?.place else depot,
  )
}

// Has all but its position, room and time left, which change more often.
inline fn new_lane(
  problem: Problem,
  travel: Travel,
  truck: Size,
  round: Size,
  stops: [Stop],
  position: Size,
) -> Lane {
  class = problem.trucks[truck].class
  (before, place, after) = places_around(stops, position)
  (drive_in, unloading) = (travel.minutes(class, before, place), problem.places[place].unloading)
  visit = drive_in + unloading + travel.minutes(class, place, after)
  freed_loading = if stops.size == 1 { problem.day.loading } else { 0 }
  Lane {
    class: u32(class),
    truck: u32(truck),
    round: u32(round),
    before: u32(before),
    place: u32(place),
    after: u32(after),
    kg: i32(stops.get(position)?.kg else 0),
    unloading: i16(unloading),
    drive_in: i16(drive_in),
    visit: i16(visit),
    freed: i16(visit + freed_loading - travel.minutes(class, before, after)),
  }
}
