// The plain version of sharing out a stock.
part of plain

// Whether one village, with `kg` so far, has a better claim than another with `others_kg`.
pub fn Planner.beats(self, place: Size, kg: Int, other: Size, others_kg: Int) -> Bool {
  (own, others) = (@problem.places[place], @problem.places[other])
  if own.priority != others.priority { return own.priority < others.priority }
  if kg * others.need != others_kg * own.need { return kg * others.need < others_kg * own.need }
  place < other
}

fn Planner.best_claim(self, villages: [Size], got: [Int]) -> Size? {
  var best = try villages.first()
  for place in villages {
    if @beats(place, got[place], best, got[best]) { best = place }
  }

  best
}

// Deals a kilogram at a time. So as not to take a billion steps, a priority's villages begin with
// their parts of a little less than is left, which they would be sure to get.
fn Planner.deal(self, villages: [Size], stock: Int) -> List<Int> {
  places = @problem.places
  var dealt = List.filled(places.size, 0), left = stock
  in_order = villages.sorted_by(place => places[place].priority)
  for equals in in_order.chunks_by(place => places[place].priority) {
    needed = equals.sum(place => places[place].need)
    sure = (left - equals.size).clamp(0, needed)
    for place in equals {
      dealt[place] = sure * places[place].need / needed
      left -= dealt[place]
    }

    while left > 0 {
      short = equals.filter(place => dealt[place] < places[place].need)
      best = @best_claim(short, dealt) else break
      dealt[best] += 1
      left -= 1
    }
  }

  dealt
}

fn Planner.every_place(self) -> List<Size> { List.filled_by(@problem.places.size, place => place) }

pub fn Planner.shares(self, stock: Int) -> List<Int> {
  in_reach = @every_place().filter(place => {
    @problem.places[place].need > 0 and @problem.trucks.any(truck => {
      @minutes(truck.class, [Stop { place, kg: 1 }]) <= @problem.day.length()
    })
  })

  @deal(in_reach, stock)
}
