// Finds the turns that can't be made. Where a link is slower or closed one way, a turned round may
// take longer, and bring its truck home late. Or it may leave time to bring a short village more,
// which a turn isn't allowed to add. The rules are those of NOTES.md.
import ./claims
import ./demand { Demand }
import ./fleet
import ./plan { Round, delivered_by }
import ./problem { Problem, Truck }
import ./sheets { Duty, Sheet }
import ./shortfalls
import ./takeovers
import ./travel { Travel }
import ./trips { load_of, minutes_of, priority_of }

// The round with this number is the `nth` of its truck's, and takes `added` minutes more if turned.
data Turn { number: Size, nth: Size, added: Int }

// Each truck's rounds, with the turns that have been made so far.
type Draft {
  problem: read Problem,
  travel: read Travel,
  order: List<Size>,  // of the trucks, which their rows mustn't decide
  duties: List<Duty>,
  owed: Demand,  // what the villages are short of, and have a claim to
  has_run_out: Bool,
}
  claim fleet.has_every_truck(@problem, @order)

// Returns the numbers of the rounds that have to stay as they are, though a turn is wanted. The
// rounds keep the rules as they're given.
pub fn refused(problem: Problem, travel: Travel, rounds: [Round], is_wanted: [Bool]) -> Set<Size> {
  if not is_wanted.has(true) { return Set() }
  var draft = Draft(problem, travel, rounds)
  var pending = turns_by_truck(problem, travel, rounds, is_wanted)
  if draft.try_all(pending) { return Set() }

  // One turn may make way for another that was refused before.
  loop {
    count = pending.sum(turns => turns.size)
    for truck in copy draft.order {
      edit turns = pending[truck]
      if turns.is_empty() or draft.try_turns(truck, turns) {
        turns.clear()
      } else if turns.size > 1 {
        turns.retain(turn => not draft.try_turns(truck, [turn]))
      }
    }

    if pending.sum(turns => turns.size) == count { break }
  }

  Set.of(pending.join([]).map(turn => turn.number))
}

// Those that add no time come first, so that the most urgent of the others can use what they save.
fn turns_by_truck(
  problem: Problem,
  travel: Travel,
  rounds: [Round],
  is_wanted: [Bool],
) -> List<List<Turn>> {
  var turns = List.filled(problem.trucks.size, List<Turn>())
  var counts = List<Size>.filled(problem.trucks.size, 0)
  for number, Round { truck, stops } in rounds {
    if is_wanted[number] {
      class = problem.trucks[truck].class
      added = minutes_of(problem, travel, class, stops.reversed())
        - minutes_of(problem, travel, class, stops)
      turns[truck].push(Turn { number, nth: counts[truck], added })
    }

    counts[truck] += 1
  }

  for edit own in turns {
    own.sort_by(turn => (turn.added > 0, priority_of(problem, rounds[turn.number].stops)))
  }

  turns
}

fn Draft.new(problem: Problem, travel: Travel, rounds: [Round]) -> Draft {
  var sheet_of = List<Sheet>.filled(problem.trucks.size, []), duties = List<Duty>()
  for Round { truck, stops } in rounds { sheet_of[truck].push(stops) }
  for truck, sheet in take sheet_of {
    duties.push(Duty(problem, travel, problem.trucks[truck].class, sheet))
  }

  got = delivered_by(rounds, problem.places.size)
  var owed = match problem.stock {
    some(stock) => Demand.of(problem, claims.entitlements(problem, got, stock))
    none => Demand(problem)
  }

  for place, kg in got {
    if kg > 0 { owed.deliver(problem, place, kg) }
  }

  owed.admit(problem, owed.rank_count())
  Draft {
    problem,
    travel,
    order: fleet.in_order(problem, travel, [], small_first: false, open_first: false),
    duties,
    has_run_out: problem.stock is some(stock) and got.sum() == stock,
    owed,
  }
}

// Makes every truck's turns, or none if that would break a rule.
fn Draft.try_all(edit self, pending: [List<Turn>]) -> Bool {
  if not every truck, turns in pending { @has_time_for(truck, turns) } { return false }
  for truck, turns in pending { @reverse_rounds(truck, turns) }
  if @order.all(truck => @slights_nobody(truck) and not @could_be_freed(truck)) { return true }
  for truck, turns in pending { @reverse_rounds(truck, turns) }
  false
}

// Makes all of these turns of one truck's, or none if that would break a rule.
fn Draft.try_turns(edit self, truck: Size, turns: [Turn]) -> Bool {
  if not @has_time_for(truck, turns) { return false }
  had_left = @duties[truck].time_left
  @reverse_rounds(truck, turns)
  if @slights_nobody(truck) and not @could_be_freed(truck) and not @frees_another(truck, had_left) {
    return true
  }

  @reverse_rounds(truck, turns)
  false
}

// Rule 3.
fn Draft.has_time_for(self, truck: Size, turns: [Turn]) -> Bool {
  turns.sum(turn => turn.added) <= @duties[truck].time_left
}

// Rule 6, and the end of rule 13.
fn Draft.slights_nobody(self, number: Size) -> Bool {
  truck = @problem.trucks[number]
  Duty { sheet, time_left } = @duties[number]
  shortfalls.with_one_more_call(@problem, @travel, @owed, truck, sheet) is none
    and not (@has_run_out and sheet.any(stops => {
      claims.rivals(@problem, @travel, @owed, truck.class, stops, time_left) is not none
    }))
}

// Rule 8, for the truck that would give a round up.
fn Draft.could_be_freed(self, giver: Size) -> Bool {
  @owed.is_anyone_wanted()
    and takeovers.could_be_freed(@problem, @travel, @owed, @order, @duties, giver)
}

// Rule 8, for the rounds that this truck has gained the time to take over.
fn Draft.frees_another(self, taker: Size, had_left: Int) -> Bool {
  Truck { class, capacity, .. } = @problem.trucks[taker]
  time_left = @duties[taker].time_left
  time_left > had_left and @order.any(giver => {
    @duties[giver].sheet.any(stops => {
      load_of(stops) <= capacity
        and had_left < minutes_of(@problem, @travel, class, stops) <= time_left
    }) and @could_be_freed(giver)
  })
}

// Doing this again undoes it.
fn Draft.reverse_rounds(edit self, truck: Size, turns: [Turn]) {
  class = @problem.trucks[truck].class
  edit duty = @duties[truck]
  for turn in turns {
    edit stops = duty.sheet[turn.nth]
    duty.time_left += minutes_of(@problem, @travel, class, stops)
    stops.reverse()
    duty.time_left -= minutes_of(@problem, @travel, class, stops)
  }
}
