import random
import ./problem { Day, Place, Priority, Truck }
import ./trips { Stop, load_of }

// Each village is a need and a priority, and each round a capacity and where it calls.
fn delivered(villages: [(Kg, Priority)], calls: [(Int, List<Size>)], stock: Kg) -> List<Int> {
  problem = Problem {
    places: villages.map(((need, priority)) => Place { name: "", need, priority, unloading: 1 }),
    classes: [],
    trucks: calls.map(((capacity, _)) => Truck { name: "", driver: "", class: 0, capacity }),
    day: Day { start: 0, deadline: 1, loading: 0 },
  }

  rounds = List.filled_by(calls.size, truck => {
    Round { truck, stops: calls[truck].1.map(place => Stop { place, kg: 1 }) }
  })

  var got = List.filled(villages.size, 0)
  for round in share_out(problem, rounds, stock) {
    expect 0 < load_of(round.stops) <= calls[round.truck].0
    expect round.stops.all(stop => stop.kg > 0)
    for stop in round.stops { got[stop.place] += stop.kg }
  }

  got
}

test "what a full round can't bring passes to the others" {
  expect delivered([(1000, 1), (2000, 1), (1000, 1)], [(200, [1]), (5000, [0, 2])], 1200)
    == [500, 200, 500]
}

test "stock is left only if the rounds can take no more" {
  expect delivered([(90, 1), (7, 2)], [(50, [0]), (50, [1])], 100) == [50, 7]
}

test "a long chain of rounds is leveled exactly, however large the needs" {
  calls = List<(Int, List<Size>)>.filled_by(40, at => (20_500_000, [at, at + 1]))
  villages = List<(Kg, Priority)>.filled(41, (1_000_000_000, 1))
  expect delivered(villages, calls, 1_000_000_000) == List.filled(41, 20_000_000)
}

// No set of villages gets more than the rounds that call at them can carry.
fn can_be_carried(got: [Int], calls: [(Int, List<Size>)]) -> Bool {
  every set in 0..1 << got.size {
    members = List<Size>.filled_by(got.size, at => at).filter(at => ((set >> at) & 1) == 1)
    members.sum(at => got[at])
      <= calls.sum(((capacity, places)) => capacity * Int(places.any(at => members.has(at))))
  }
}

test "the loads are those of dealing a kilogram at a time" (seed: u64) {
  var rng = random.new(seed)
  villages = List<(Kg, Priority)>.filled_by(5, _ => (rng.between(1, 12), rng.between(1, 2)))
  everyone = List<Size>.filled_by(5, at => at)
  calls = List<(Int, List<Size>)>.filled_by(4, _ => {
    (rng.between(1, 9), everyone.filter(_ => rng.below(5) < 2))
  })

  stock = rng.below(30)
  var got = List.filled(5, 0), open = copy everyone
  while got.sum() < stock {
    nth = open.find_min_by(at => (villages[at].1, F64(got[at]) / F64(villages[at].0))) else break
    best = open[nth]
    got[best] += 1
    if got[best] > villages[best].0 or not can_be_carried(got, calls) { got[open.remove(nth)] -= 1 }
  }

  expect delivered(villages, calls, stock) == got
}
