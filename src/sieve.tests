import /test/districts

test "more kilograms never get a lower grade" (capacity: u32, a: u32, b: u32) {
  var problem = districts.awkward(0, 0)
  problem.trucks.truncate(1)
  problem.trucks[0].capacity = capacity % 1_000_000_000 + 1
  sieve = Sieve(problem)
  loads = [a, b].map(kg => i32(Int(kg) % (problem.trucks[0].capacity + 1))).sorted()
  expect sieve.grade(loads[0]) <= sieve.grade(loads[1])
}
