// What the planners provide: places, trucks, links, the hours of daylight and the depot's stock.
import ./links { Links }

// A thousand times more than any truck carries. The sum of two still fits a 32-bit lane.
pub const max_kg = 1_000_000_000
pub const minutes_per_day = 1440

pub type Kg = Int where 0 <= it <= max_kg
pub type Capacity = Int where 1 <= it <= max_kg
pub type Priority = Int where it >= 1  // 1 is the most urgent.
pub type Minutes = Int where 0 <= it <= minutes_per_day

// The depot is the first place, and needs nothing. The others are villages.
pub const depot = 0

pub data Place { name: Text, need: Kg, priority: Priority, unloading: Minutes }

pub data Class { name: Text, links: Links }

pub data Truck { name: Text, driver: Text, class: Size, capacity: Capacity }

// `start` and `deadline` are minutes after midnight. Every round begins with `loading`.
pub data Day { start: Minutes, deadline: Minutes, loading: Minutes }

pub fn Day.length(self) -> Int { @deadline - @start }

pub data Problem {
  places: List<Place>,
  classes: List<Class>,
  trucks: List<Truck>,
  day: Day,
  stock: Kg? = none,  // none if the depot never runs out
}
