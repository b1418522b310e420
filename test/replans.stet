// Checks that plan a district again, with something changed, and compare the plans. Like the audit,
// they go by the rules of NOTES.md.
import random
import /src/planner
import /src/problem { Class, Problem }
import /src/rationing
import /src/reasons { Reason }
import /src/schedule { Journey }
import /src/timetable
import /src/travel { Travel }
import ./audit { Audit, drops, plan_of }
import ./districts

// Rule 7. The kilograms that the most urgent villages would gain in all, if nobody else were
// waiting.
pub fn loss_to_most_urgent(problem: Problem) -> Int {
  top = problem.places.filter(place => place.need > 0).map(place => place.priority).min()
    else return 0
  var urgent_only = copy problem
  for edit place in urgent_only.places {
    if place.priority != top { place.need = 0 }
  }

  travel = Travel(problem)
  var unmet = 0
  for place, kg in rationing.plan(problem, travel).demand.waiting {
    if problem.places[place].priority == top { unmet += kg }
  }

  max(unmet - rationing.plan(urgent_only, travel).demand.waiting.sum(), 0)
}

// Whether the most urgent villages get less in all, once less urgent ones are added to the map.
// That's more than rule 7 promises, but these districts keep it, and it catches a first stage that
// goes by the whole map.
pub fn loses_to_outposts(problem: Problem, open_to: Size) -> Bool {
  larger = districts.with_outposts(problem, open_to)
  unmet = planner.plan(problem, Travel(problem)).demand.unmet().first() else return false
  planner.plan(larger, Travel(larger)).demand.unmet()[0] > unmet
}

// Rule 10. Whether shuffling the rows of trucks.csv changes anything but which of several like
// trucks gets which sheet. The classes are numbered afresh, as they are when that file is read.
pub fn depends_on_order(problem: Problem, seed: u64, urgent_first: Bool = false) -> Bool {
  var rng = random.new(seed), trucks = copy problem.trucks, numbers = Map<Size, Size>()
  rng.shuffle(edit trucks)
  for edit truck in trucks {
    truck.class = numbers.get_or_insert(truck.class, numbers.size)
  }

  classes: List<Class> = numbers.keys().map(class => copy problem.classes[class])
  outcome(problem, urgent_first) != outcome(Problem { ..problem, classes, trucks }, urgent_first)
}

// The sheets of each class and capacity, the unmet kilograms and their reasons.
data Outcome {
  sheets: Map<(Text, Int), List<List<Journey>>>,
  unmet: List<Int>,
  reasons: List<Reason?>,
}

fn outcome(problem: Problem, urgent_first: Bool) -> Outcome {
  travel = Travel(problem)
  plan = plan_of(problem, travel, urgent_first)
  approved = schedule.approve(problem, timetable.sheets(problem, travel, plan.rounds()))
  var sheets = Map<(Text, Int), List<List<Journey>>>()
  for number, truck in problem.trucks {
    kind: (Text, Int) = (problem.classes[truck.class].name, truck.capacity)
    sheets.get_or_insert(kind, []).push(approved.sheets[number])
  }

  Outcome { sheets, unmet: approved.unmet, reasons: reasons.explain(problem, travel, plan) }
}

// Rules 11 and 12. Says which part the audited plan breaks, if any.
pub fn broken_share_rule(sheets: Audit) -> Text? {
  (problem, travel, got) = (sheets.problem, sheets.travel, sheets.got)
  stock = try problem.stock
  if got.sum() > stock { return "more than the stock is loaded" }
  var other = Problem { ..problem, stock: none }
  unlimited = planner.plan(other, travel)
  would_get = List.filled_by(got.size, at => other.places[at].need - unlimited.demand.waiting[at])
  if stock > would_get.sum() {
    if rationing.plan(problem, travel).rounds() == unlimited.rounds() { return none }
    return "an ample stock changes the rounds"
  }

  for number, edit place in other.places { place.need = sheets.shares[number] }
  if planner.plan(other, travel).demand.waiting.sum() == 0 and got != sheets.shares {
    return "the shares could be delivered, but aren't"
  }

  var least = by_priority(problem, would_get), excess = would_get.sum() - stock
  for edit kg in reverse least {
    cut = min(kg, excess)
    (kg, excess) = (kg - cut, excess - cut)
  }

  if by_priority(problem, got) < least { return "the more urgent get less than without a limit" }
  none
}

fn by_priority(problem: Problem, kg: [Int]) -> List<Int> {
  in_order = List.filled_by(kg.size, at => at).sorted_by(at => problem.places[at].priority)
  in_order.chunks_by(at => problem.places[at].priority).map(equals => equals.sum(at => kg[at]))
}

// Rule 15. What `--urgent-first` promised and didn't keep, going by the times on the sheets.
pub fn broken_turn_rule(problem: Problem) -> Text? {
  travel = Travel(problem)
  [usual, urgent_first] = [false, true].map(is_on => {
    timetable.sheets(problem, travel, plan_of(problem, travel, is_on).rounds())
  }) else panic("there are two")

  for truck, sheet in usual {
    if urgent_first[truck].size != sheet.size { return "a truck makes other rounds" }
    for nth, before in sheet {
      after = urgent_first[truck][nth]
      if drops(after) == drops(before) {
        if urgent_wait(problem, after) != urgent_wait(problem, before) {
          return "a round that isn't turned is driven another way"
        }
      } else if drops(after) != drops(before).reversed() {
        return "a round makes other drops"
      } else if urgent_wait(problem, after) >= urgent_wait(problem, before) {
        return "a round is turned, and is no sooner"
      }
    }
  }

  none
}

fn urgent_wait(problem: Problem, journey: Journey) -> Int {
  stops = journey.legs.filter(leg => leg.kg > 0)
  top = stops.map(leg => problem.places[leg.to].priority).min()
  stops
    .filter(leg => problem.places[leg.to].priority == top)
    .sum(leg => leg.arrives - journey.legs[0].departs)
}
