import /test/districts

// Each village is a need and a priority.
fn shares_of(villages: [(Kg, Priority)], stock: Kg) -> List<Int> {
  places = villages.map(((need, priority)) => Place { name: "", need, priority, unloading: 1 })
  deal(places, List<Size>.filled_by(places.size, place => place), stock)
    .sorted_by(village => village.place)
    .map(village => Int(village.kg))
}

test shares_of {
  [], 5                                     => []
  [(3, 1), (4, 2)], 0                       => [0, 0]
  [(3, 1), (4, 2)], 8                       => [3, 4]
  [(1000, 2), (600, 1), (3000, 2), (500, 3)], 1600 => [250, 600, 750, 0]
  [(100, 1), (100, 1), (1000, 1)], 121      => [11, 10, 100]
  [(1000, 1), (1, 1), (1, 1), (1, 1)], 5    => [2, 1, 1, 1]
  [(999_999_999, 1), (1_000_000_000, 1)], 3 => [1, 2]
  [(1_000_000_000, 1), (250_000_000, 1)], 1_000_000_000 => [800_000_000, 200_000_000]
}

test "the shares are those of dealing a kilogram at a time" (seed: u64, size: u8, stock: u8) {
  places = districts.awkward(seed, size % 12).places.filter(place => place.need > 0)
  var dealt = List.filled(places.size, 0)
  for _ in 0..stock {
    var short = List.filled_by(places.size, at => at).filter(at => dealt[at] < places[at].need)
    short.sort_with((a, b) => dealt[a] * places[b].need < dealt[b] * places[a].need)
    best = short.min_by(at => places[at].priority) else break
    dealt[best] += 1
  }

  expect shares_of(places.map(place => (place.need, place.priority)), stock) == dealt
}

test "a claim takes kilograms for just as long as it's the better" (needs: [u8; 2], kg: u8) {
  other = Claim { place: 1, priority: 2, kg: min(kg, needs[1]), need: Int(needs[1]) + 1 }
  own = Claim { place: each(0, 2), priority: each(1, 2, 3), kg: 0, need: needs[0] }
  amounts = List<Kg>.filled_by(own.need, so_far => so_far)
  expect own.kg_to_match(other) == amounts.count(so_far => Claim { ..own, kg: so_far }.beats(other))
  expect min(own.kg_to_level(other), other.kg + 1) == amounts.count(moved => {
    moved <= other.kg and Claim { ..own, kg: moved }.beats(Claim { ..other, kg: other.kg - moved })
  })
}
