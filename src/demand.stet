// What the villages are still waiting for.
import ./lanes { padded }
import ./problem { Kg, Problem }

// Stands for the unloading at a village that isn't wanted, and is too long for any day.
pub const not_wanted = 8000

pub type Unloading = i16 where 0 <= it <= not_wanted

// Calls are ordered by rank and minutes in one 32-bit lane. No memory holds the times between more
// villages than this.
pub type Rank = i32 where 0 <= it < 1 << 20

// A village is wanted while it's waiting for something, once its rank has been admitted. Ranks
// number the priorities of the villages that need anything, from 0 for the most urgent.
pub type Demand {
  needs: List<Kg>,                 // for each place
  pub readonly waiting: List<Kg>,  // for each place
  pub readonly ranks: List<Rank>,  // a lane for each place
  // a lane for each place, which is `not_wanted` if it isn't
  pub readonly unloading: List<Unloading>,
  wanted_at: List<Size>,        // for each rank, the number of villages that are wanted
  pub readonly admitted: Size,  // the number of ranks
}
  claim @unloading.size == @ranks.size, @waiting.size <= @ranks.size

  // A rank that has a village that's wanted is never counted as having none.
  claim every rank, count in @wanted_at { count >= wanted_count(@ranks, @unloading, rank) }
  claim every place, minutes in @unloading {
    minutes == not_wanted or (place < @waiting.size and @ranks[place] < @wanted_at.size)
  }

spec fn wanted_count(ranks: [Rank], unloading: [Unloading], rank: Int) -> Int {
  range_list(0, min(ranks.size, unloading.size))
    .count(place => ranks[place] == rank and unloading[place] != not_wanted)
}

proof fn wanted_are_counted(demand: Demand) {
  claim every place, minutes in demand.unloading {
    if minutes != not_wanted { demand.wanted_at[demand.ranks[place]] > 0 }
  }
}

pub fn Demand.new(problem: Problem) -> Demand {
  Demand.of(problem, problem.places.map(place => place.need))
}

// As if these were the places' needs.
pub fn Demand.of(problem: Problem, take needs: List<Kg>) -> Demand {
  require needs.size == problem.places.size

  var needy = List.filled_by(problem.places.size, place => place)
  needy.retain(place => needs[place] > 0)
  needy.sort_by_int(place => problem.places[place].priority)
  groups = needy.chunks_by(place => problem.places[place].priority)
  var ranks = List<Rank>.filled(padded(problem.places.size), 0)
  for rank, group in groups {
    for place in group { ranks[place] = i32(rank) }
  }

  Demand {
    waiting: copy needs,
    needs,
    ranks,
    unloading: List<Unloading>.filled(ranks.size, not_wanted),
    wanted_at: List.filled(groups.size, 0),
    admitted: 0,
  }
}

pub fn Demand.rank_count(self) -> Size { @wanted_at.size }
pub inline fn Demand.is_wanted(self, place: Size) -> Bool { @unloading[place] != not_wanted }

// The kilograms that have been delivered to the place.
pub fn Demand.got(self, place: Size) -> Kg { @needs[place] - @waiting[place] }

pub fn Demand.is_anyone_wanted(self) -> Bool {
  claim if not result { @wants_nobody() }

  @first_wanted_rank(from: 0) is not none
}

pub spec fn Demand.wants_nobody(self) -> Bool {
  every minutes in @unloading { minutes == not_wanted }
}

pub fn Demand.is_anyone_wanted_at(self, rank: Size) -> Bool {
  claim if not result {
    every place, minutes in @unloading { minutes == not_wanted or @ranks[place] != rank }
  }

  @wanted_at[rank] > 0
}

// The most urgent rank at which a village is wanted, from this one on.
pub fn Demand.first_wanted_rank(self, from: Size) -> Size? {
  claim every place, minutes in @unloading {
    if minutes != not_wanted and @ranks[place] >= from {
      result is some(rank) and rank <= @ranks[place]
    }
  }

  proof wanted_are_counted(self)
  from + try @wanted_at[from..].find_where(count => count > 0)
}

// The villages that are waiting for something, and whose ranks are below `count`.
pub fn Demand.waiting_below(self, count: Size) -> List<Size> {
  List<Size>
    .filled_by(@waiting.size, place => place)
    .filter(place => @waiting[place] > 0 and @ranks[place] < count)
}

// Admits the ranks below `count`.
pub fn Demand.admit(edit self, problem: Problem, count: Size) {
  before = replace(edit @admitted, count)
  for place, rank in @ranks[..@waiting.size] {
    invariant @unloading.size == @ranks.size, @wanted_at.size == old @wanted_at.size
    invariant every other, wanted in @wanted_at {
      wanted >= wanted_count(@ranks, @unloading, other)
    }

    invariant every other, minutes in @unloading {
      minutes == not_wanted or (other < @waiting.size and @ranks[other] < @wanted_at.size)
    }

    if before <= rank < count and @waiting[place] > 0 {
      @unloading[place] = i16(problem.places[place].unloading)
      @wanted_at[rank] += 1
    }
  }
}

// `kg` is less than 0 for a drop that's taken back.
pub inline fn Demand.deliver(edit self, problem: Problem, place: Size, kg: Int) {
  @waiting[place] -= kg
  is_wanted = @waiting[place] > 0 and @ranks[place] < @admitted
  @wanted_at[@ranks[place]] += Int(is_wanted) - Int(@is_wanted(place))
  @unloading[place] = i16(if is_wanted { problem.places[place].unloading } else { not_wanted })
  prove every rank in 0..@wanted_at.size {
    wanted_count(@ranks, @unloading, rank) - wanted_count(@ranks, old @unloading, rank)
      == if rank == @ranks[place] {
        Int(is_wanted) - Int((old @unloading)[place] != not_wanted)
      } else {
        0
      }
  }
}

// For each rank, the kilograms that are unmet.
pub fn Demand.unmet(self) -> List<Int> {
  var unmet = List.filled(@rank_count(), 0)
  for place, kg in @waiting {
    if kg > 0 { unmet[@ranks[place]] += kg }
  }

  unmet
}
