// Finds the turns that can't be made. Where a link is slower or closed one way, a turned round may
// take longer, and bring its truck home late.
import ./plan { Round }
import ./problem { Problem }
import ./takeovers { Duty }
import ./travel { Travel }
import ./trips { minutes_of, priority_of }

// The round with this number is the `nth` of its truck's, and takes `added` minutes more if turned.
data Turn { number: Size, nth: Size, added: Int }

// Each truck's rounds, with the turns that have been made so far.
type Draft { problem: read Problem, travel: read Travel, duties: List<Duty> }

// Returns the numbers of the rounds that have to stay as they are, though a turn is wanted.
pub fn refused(problem: Problem, travel: Travel, rounds: [Round], is_wanted: [Bool]) -> Set<Size> {
  var draft = Draft(problem, travel, rounds)
  var pending = turns_by_truck(problem, travel, rounds, is_wanted)

  // One turn may make way for another that was refused before.
  loop {
    count = pending.sum(turns => turns.size)
    for truck, edit turns in pending {
      if turns.is_empty() or draft.try_turns(truck, turns) {
        turns.clear()
      } else if turns.size > 1 {
        turns.retain(turn => not draft.try_turns(truck, [turn]))
      }
    }

    if pending.sum(turns => turns.size) == count { break }
  }

  Set.of(pending.join([]).map(turn => turn.number))
}

// Those that add no time come first, so that the most urgent of the others can use what they save.
fn turns_by_truck(
  problem: Problem,
  travel: Travel,
  rounds: [Round],
  is_wanted: [Bool],
) -> List<List<Turn>> {
  var turns = List.filled(problem.trucks.size, List<Turn>())
  var counts = List<Size>.filled(problem.trucks.size, 0)
  for number, Round { truck, stops } in rounds {
    if is_wanted[number] {
      class = problem.trucks[truck].class
      added = minutes_of(problem, travel, class, stops.reversed())
        - minutes_of(problem, travel, class, stops)
      turns[truck].push(Turn { number, nth: counts[truck], added })
    }

    counts[truck] += 1
  }

  for edit own in turns {
    own.sort_by(turn => (turn.added > 0, priority_of(problem, rounds[turn.number].stops)))
  }

  turns
}

fn Draft.new(problem: Problem, travel: Travel, rounds: [Round]) -> Draft {
  var duties = List.filled(problem.trucks.size, Duty { sheet: [], time_left: problem.day.length() })
  for Round { truck, stops } in rounds {
    duties[truck].sheet.push(stops)
    duties[truck].time_left -= minutes_of(problem, travel, problem.trucks[truck].class, stops)
  }

  Draft { problem, travel, duties }
}

// Makes all of these turns of one truck's, or none if that would break a rule.
fn Draft.try_turns(edit self, truck: Size, turns: [Turn]) -> Bool {
  if turns.sum(turn => turn.added) > @duties[truck].time_left { return false }
  @reverse_rounds(truck, turns)
  true
}

// Doing this again undoes it.
fn Draft.reverse_rounds(edit self, truck: Size, turns: [Turn]) {
  class = @problem.trucks[truck].class
  edit duty = @duties[truck]
  for turn in turns {
    edit stops = duty.sheet[turn.nth]
    duty.time_left += minutes_of(@problem, @travel, class, stops)
    stops.reverse()
    duty.time_left -= minutes_of(@problem, @travel, class, stops)
  }
}
