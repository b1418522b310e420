import /test/districts

test "a place's hub never makes a drive seem longer than it is" (seed: u64, size: u8) {
  for problem in [districts.awkward(seed, size % 30), districts.road_map(seed, size % 30)] {
    travel = Travel(problem)
    hubs = Hubs(problem, travel)
    for class in 0..problem.classes.size {
      for place in 0..problem.places.size {
        trip = travel.minutes(class, depot, place) + travel.minutes(class, place, depot)
        if trip > problem.day.length() { continue }
        site = hubs.sites_of(place)[class]
        for other, village in problem.places {
          times = hubs.times_of(other)[class]
          arriving = travel.minutes(class, place, other) + village.unloading
          expect times.arrive[site.hub] <= hubs.down(arriving + site.offset)
          expect times.leave[site.hub]
            <= hubs.down(travel.minutes(class, other, place) + site.offset)
        }
      }
    }
  }
}
