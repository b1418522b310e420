// The order in which the trucks choose. It goes by what they are and never by their rows, except
// among trucks of one class and capacity.
import ./problem { Problem, Truck }
import ./travel { Travel }

// The trucks' numbers, by capacity and then by access to these villages. The large come first
// unless it's `small_first`, and those with the least access unless it's `open_first`.
pub fn in_order(
  problem: Problem,
  travel: Travel,
  villages: [Size],
  small_first: Bool,
  open_first: Bool,
) -> List<Size> {
  claim has_every_truck(problem, result)

  var classes = List<Size>.filled_by(problem.classes.size, class => class)

  // The minutes to each village and back, counting at most the whole day for one.
  remoteness = classes.map(class => {
    villages.sum(place => min(travel.round_trip(class, place), problem.day.length()))
  })

  classes.sort_by(class => (-remoteness[class], problem.classes[class].name[..]))
  if open_first { classes.reverse() }
  keys = problem.trucks.map(truck => {
    nth = classes.find(truck.class) else panic("a truck has a class")
    (if small_first { Int(truck.capacity) } else { -truck.capacity }, nth)
  })

  List<Size>.filled_by(problem.trucks.size, number => number).sorted_by(number => keys[number])
}

pub spec fn has_every_truck(problem: Problem, order: [Size]) -> Bool {
  every truck in 0..problem.trucks.size {
    any number in order { number == truck }
  }
}

// Groups the trucks that have the same class and capacity, which `in_order` has put side by side.
pub fn kinds(trucks: [Truck], order: [Size]) -> List<List<Size>> {
  order.chunks_by(number => (trucks[number].class, trucks[number].capacity)).map(kind => copy kind)
}
