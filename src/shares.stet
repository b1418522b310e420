// Deals a stock out as if a kilogram at a time, each to the short village with the best claim.
import ./problem { Kg, Place, Priority, Problem }
import ./travel { Travel }

// A village's claim to one more kilogram, when it has `kg` so far.
pub data Claim { place: Size, priority: Priority, kg: Kg, need: Kg } where kg <= need

pub fn Claim.new(places: [Place], place: Size, kg: Kg) -> Claim {
  Claim { place, priority: places[place].priority, kg, need: places[place].need }
}

// The more urgent wins, then the one with the smaller fraction of its need, then the earlier row.
pub fn Claim.beats(self, other: Claim) -> Bool {
  (@priority, @kg * other.need, @place) < (other.priority, other.kg * @need, other.place)
}

// The claim that it would have if a kilogram were taken back.
fn Claim.less_one(self) -> Claim { Claim { ..self, kg: @kg - 1 } }

pub fn best(claims: [Claim]) -> Claim? {
  var found = try claims.first()
  for other in claims {
    if other.beats(found) { found = other }
  }

  found
}

pub fn weakest(claims: [Claim]) -> Claim? {
  var found = try claims.first()
  for other in claims {
    if found.beats(other) { found = other }
  }

  found
}

// The kilograms that it can be given, before its need is met or the other claim beats it.
pub fn Claim.kg_to_match(self, other: Claim) -> Kg {
  require other.need > 0
  claim every so_far in @kg..@need {
    if @place != other.place {
      (so_far < @kg + result) == Claim { ..self, kg: so_far }.beats(other)
    }
  }

  claim @kg + result <= @need

  @kg_to_close_gap(other, other.need)
}

// The same, if each one is taken from the other village.
pub fn Claim.kg_to_level(self, other: Claim) -> Kg { @kg_to_close_gap(other, other.need + @need) }

// The gap is between the two fractions, each multiplied by both needs.
fn Claim.kg_to_close_gap(self, other: Claim, closed_by_a_kg: Int) -> Kg {
  if @priority != other.priority {
    return if @priority < other.priority { @need - @kg } else { 0 }
  }

  gap = other.kg * @need - @kg * other.need + Int(@place <= other.place)
  min(gap.ceil_div(closed_by_a_kg), @need - @kg)
}

// Each place's share of the stock.
pub fn of(problem: Problem, travel: Travel, stock: Kg) -> List<Kg> {
  villages = List<Size>
    .filled_by(problem.places.size, place => place)
    .filter(place => problem.places[place].need > 0 and is_in_reach(problem, travel, place))
  var kg = List<Kg>.filled(problem.places.size, 0)
  for village in deal(problem.places, villages, stock) { kg[village.place] = village.kg }
  kg
}

fn is_in_reach(problem: Problem, travel: Travel, place: Size) -> Bool {
  most_driving = problem.day.length() - problem.day.loading - problem.places[place].unloading
  problem.trucks.any(truck => travel.round_trip(truck.class, place) <= most_driving)
}

// Returns what each of these villages is dealt, most urgent first. They all need something.
pub fn deal(places: [Place], villages: [Size], stock: Kg) -> List<Claim> {
  claim result.sum(village => village.kg) <= stock

  var claims = villages.map(place => Claim(places, place, 0)), dealt = List<Claim>(), left = stock
  claims.sort_by_int(village => village.priority)
  for equals in claims.chunks_by(village => village.priority) {
    invariant dealt.sum(village => village.kg) + left == stock

    kg = min(left, equals.sum(village => village.need))
    dealt.append(in_proportion(equals, kg))
    left -= kg
  }

  dealt
}

// Rounding each part up deals every kilogram whose claim is below one fraction. That's too many by
// less than one for each village, so those that would have been dealt last are taken back.
fn in_proportion(equals: [Claim], kg: Kg) -> List<Claim> {
  require kg <= equals.sum(village => village.need)
  claim result.sum(village => village.kg) == kg

  needed = equals.sum(village => village.need)
  parts = equals.map(village => Claim { ..village, kg: (kg * village.need).ceil_div(needed) })
  excess = parts.sum(village => village.kg) - kg
  prove every count in 0..equals.size + 1 {
    parts[..count].sum(village => village.kg) * needed
      >= kg * equals[..count].sum(village => village.need)
  }

  if excess == 0 { return parts }

  var served = Heap.of(parts, was_dealt_later)
  var emptied = List<Claim>()
  for taken in 0..excess {
    invariant served.items().sum(village => village.kg) + emptied.sum(village => village.kg) + taken
      == kg + excess

    last = (served.pop(was_dealt_later) else panic("somebody has the excess")).less_one()
    if last.kg == 0 { emptied.push(last) } else { served.push(last, was_dealt_later) }
  }

  (served.into_list() + emptied).sorted_by(village => village.place)
}

fn was_dealt_later(one: Claim, other: Claim) -> Bool { other.less_one().beats(one.less_one()) }
