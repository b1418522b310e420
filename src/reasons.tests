import ./input
import ./planner
import ./problem { Day }
import /test/districts
import /test/plain

// A trip to Asha takes 70 minutes. A weak bridge keeps the heavy truck from Bori, which takes 130.
// There's a way down to Cole, but none back up.
fn reasons_for(trucks: Str, deadline: Int) -> List<Reason?> {
  problem = input.parse(
    "village,need_kg,priority,unload_minutes\nAsha,150,1,10\nBori,50,2,10\nCole,1,1,10\n",
    "truck,driver,class,capacity_kg\n{trucks}",
    "from,to,heavy,light\ndepot,Asha,30,30\ndepot,Bori,closed,60\n"
      + "depot,Cole,5,5\nCole,depot,closed,closed\n",
    Day { start: 0, deadline, loading: 0 },
  )

  travel = Travel(problem)
  copy explain(problem, travel, planner.plan(problem, travel))[1..]
}

test reasons_for {
  "", 600                               => [:no_trucks, :no_trucks, :no_trucks]
  "H,Ann,heavy,999", 600                => [none, :no_road, :no_road]
  "L,Bo,light,100", 129                 => [:load, :too_far, :no_road]
  "L,Bo,light,100", 130                 => [:load, :daylight, :no_road]
  "L,Bo,light,100", 270                 => [none, none, :no_road]
  "H,Ann,heavy,999\nL,Bo,light,40", 199 => [none, :load, :no_road]
  "H,Ann,heavy,999\nL,Bo,light,40", 200 => [none, :closed_links, :no_road]
}

test "each unmet need has a reason, and its words are true" (seed: u64, size: u8) {
  problem = districts.awkward(seed, size % 24)
  travel = Travel(problem)
  plan = planner.plan(problem, travel)
  clock = plain.Planner(problem)
  for place, given in explain(problem, travel, plan) {
    expect (given is none) == (plan.waiting[place] == 0)
    stop = Stop { place, kg: 1 }
    alone = problem.trucks.map(truck => clock.minutes(truck.class, [stop]))
    quickest = alone.min() else panic("these districts have trucks")
    calling = plan.rounds.filter(round => {
      class = problem.trucks[round.truck].class
      limit = clock.minutes(class, round.stops) + plan.time_left[round.truck]
      round.stops.any(other => other.place == place) or any at in 0..=round.stops.size {
        clock.minutes(class, round.stops[..at] + [stop] + round.stops[at..]) <= limit
      }
    })

    expect match given else continue {
      :no_trucks => false
      :no_road => quickest >= plain.endless
      :too_far => problem.day.length() < quickest < plain.endless
      :closed_links => any truck, minutes in alone {
        minutes >= plain.endless and plan.time_left[truck] >= quickest
      }
      :load => not calling.is_empty() and calling.all(round => {
        round.stops.sum(each => each.kg) == problem.trucks[round.truck].capacity
      })
      :daylight => quickest <= problem.day.length()
        and calling.is_empty()
        and every truck, minutes in alone { minutes > plan.time_left[truck] }
    }
  }
}
