// Plans a district, and then reads the sheets as a planner would, looking for a broken promise. It
// goes by the sheets and the plain version's travel times, and trusts none of the real one's sums.
//
// Each `broken_` method checks a rule of NOTES.md, and says how the sheets break it, if they do.
// replans.stet has the checks that need a second plan.
import /src/links { no_road, over_a_day }
import /src/plan { Plan, Round }
import /src/problem { Problem, Truck }
import /src/rationing
import /src/reasons { Reason }
import /src/schedule { Journey }
import /src/timetable
import /src/travel { Travel }
import /src/trips { Stop }
import /src/turning
import ./plain

// Each round's drops, in their printed order.
type Sheet { truck: Truck, rounds: List<List<Stop>>, time_left: Int }

fn Sheet.new(problem: Problem, truck: Truck, journeys: [Journey]) -> Sheet {
  rounds = journeys.map(journey => drops(journey))
  back_at = journeys.last()?.legs.last()?.arrives else problem.day.start
  Sheet { truck, rounds, time_left: problem.day.deadline - back_at }
}

pub fn drops(journey: Journey) -> List<Stop> {
  journey.legs.filter(leg => leg.kg > 0).map(leg => Stop { place: leg.to, kg: leg.kg })
}

fn Sheet.room(self, round: [Stop]) -> Int { @truck.capacity - round.sum(stop => stop.kg) }

pub type Audit {
  pub readonly problem: Problem,
  pub readonly travel: Travel,
  plain_planner: plain.Planner,
  sheets: List<Sheet>,
  unmet: List<Int>,
  reasons: List<Reason?>,
  pub readonly got: List<Int>,
  pub readonly shares: List<Int>,  // empty if the depot never runs out
}

pub fn plan_of(problem: Problem, travel: Travel, urgent_first: Bool) -> Plan {
  plan = rationing.plan(problem, travel)
  if urgent_first { turning.urgent_first(problem, travel, plan) } else { plan }
}

pub fn Audit.new(problem: Problem, urgent_first: Bool = false) -> Audit {
  travel = Travel(problem)
  plan = plan_of(problem, travel, urgent_first)
  approved = schedule.approve(problem, timetable.sheets(problem, travel, plan.rounds()))
  plain_planner = plain.Planner(problem, :brisk)
  Audit {
    problem,
    got: List.filled_by(problem.places.size, at => problem.places[at].need - approved.unmet[at]),
    shares: problem.stock.map(stock => plain_planner.shares(stock)) else [],
    plain_planner,
    sheets: List.filled_by(problem.trucks.size, number => {
      Sheet(problem, problem.trucks[number], approved.sheets[number])
    }),
    unmet: approved.unmet,
    reasons: reasons.explain(problem, travel, plan),
    travel,
  }
}

// Overwrites the sheets with the same drops in another order. The reasons stay as they were.
pub fn Audit.replace_sheets(edit self, rounds: [Round]) {
  @sheets = List.filled_by(@sheets.size, number => {
    own = rounds.filter(round => round.truck == number).map(round => copy round.stops)
    @sheet_of(@problem.trucks[number], own)
  })
}

// The first place from which one of the real version's quickest times is wrong.
pub fn Audit.mistimed_place(self) -> Text? {
  @first_village(from => any class in 0..@problem.classes.size {
    any to in 0..@problem.places.size {
      expected =
        @plain_planner.quickest(class, from, to).map(time => min(time, over_a_day)) else no_road
      @travel.from(class, from)[to] != expected or @travel.to(class, to)[from] != expected
    }
  })
}

// Rule 6, of the sheets as they are.
pub fn Audit.broken_call_rule(self) -> Text? {
  village = try @first_village(place => {
    @is_owed(place) and @sheets.any(sheet => @could_bring_more(sheet, place))
  })

  "a truck could bring {village} more"
}

// Rule 6, of a sheet without its less urgent drops.
pub fn Audit.broken_priority_rule(self) -> Text? {
  village = try @first_village(place => {
    priority = @problem.places[place].priority
    @is_owed(place) and @sheets.any(sheet => @could_bring_more(@struck(sheet, priority), place))
  })

  "less urgent villages take what {village} needs"
}

// Rule 8.
pub fn Audit.broken_takeover_rule(self) -> Text? {
  var freed = List<Sheet>()
  for number, sheet in @sheets {
    for nth, round in sheet.rounds {
      if any other in 0..@sheets.size { other != number and @can_take(@sheets[other], round) } {
        freed.push(@sheet_of(sheet.truck, sheet.rounds[..nth] + sheet.rounds[nth + 1..]))
      }
    }
  }

  village = try @first_village(place => {
    @is_owed(place) and freed.any(sheet => @could_bring_more(sheet, place))
  })

  "a truck could be freed to bring {village} more"
}

// Rule 9, which only a plan without a stock or turns has to keep.
pub fn Audit.broken_trade_rule(self) -> Text? {
  for sheet in @sheets {
    for nth, round in sheet.rounds {
      for position, drop in round {
        var rest = copy sheet
        _ = rest.rounds[nth].remove(position)
        priority = @problem.places[drop.place].priority
        freed = @struck(rest, priority)
        village = @first_village(place => {
          short_by = @unmet[place] + if place == drop.place { drop.kg } else { 0 }
          @unmet[place] > 0
            and @problem.places[place].priority == priority
            and short_by > drop.kg
            and @could_bring_more(freed, place, than: drop.kg)
        }) else continue

        return "a small drop blocks a larger one for {village}"
      }
    }
  }

  none
}

// The end of rule 13. Its beginning is `is_owed`, by which rules 6 and 8 are checked.
pub fn Audit.broken_claim_rule(self) -> Text? {
  if not @has_run_out() { return none }
  village = try @first_village(place => @sheets.any(sheet => sheet.rounds.any(round => {
    round.any(stop => @has_claim_on(place, stop.place)) and @has_time_to_call(sheet, round, place)
  })))

  "a round passes {village} over for a weaker claim"
}

// Rule 14. Each short village has the first reason that's true, and no other village has one.
pub fn Audit.broken_reason_rule(self) -> Text? {
  village = try @first_village(place => match @reasons[place] {
    some(reason) =>
      @unmet[place] == 0 or Reason.all.first_where(other => @is_true(other, place)) != reason
    none => @unmet[place] > 0
  })

  "the reason for {village} is wrong"
}

// Rules 3, 6, 8 and 13, which rule 15 lets no turn break.
pub fn Audit.keeps_rules_that_limit_turns(self) -> Bool {
  @sheets.all(sheet => sheet.time_left >= 0)
    and @broken_call_rule() is none
    and @broken_priority_rule() is none
    and @broken_takeover_rule() is none
    and @broken_claim_rule() is none
}

// The village is short, and stock is left or it has a better claim to another's last kilogram.
fn Audit.is_owed(self, place: Size) -> Bool {
  @unmet[place] > 0
    and (not @has_run_out() or any other in 0..@got.size { @has_claim_on(place, other) })
}

fn Audit.has_claim_on(self, place: Size, other: Size) -> Bool {
  @unmet[place] > 0
    and @got[other] > 0
    and @plain_planner.beats(place, @got[place], other, @got[other] - 1)
}

fn Audit.struck(self, sheet: Sheet, priority: Int) -> Sheet {
  rounds = sheet.rounds
    .map(round => round.filter(stop => @problem.places[stop.place].priority <= priority))
    .filter(round => not round.is_empty())
  @sheet_of(sheet.truck, rounds)
}

fn Audit.sheet_of(self, truck: Truck, take rounds: List<List<Stop>>) -> Sheet {
  minutes = rounds.sum(round => @plain_planner.minutes(truck.class, round))
  Sheet { truck, rounds, time_left: @problem.day.length() - minutes }
}

fn Audit.can_take(self, sheet: Sheet, round: [Stop]) -> Bool {
  round.sum(stop => stop.kg) <= sheet.truck.capacity
    and @plain_planner.minutes(sheet.truck.class, round) <= sheet.time_left
}

fn Audit.first_village(self, is_wronged: fn(Size) -> Bool) -> Text? {
  for place, village in @problem.places {
    if is_wronged(place) { return village.name }
  }

  none
}

fn Audit.has_run_out(self) -> Bool { @problem.stock is some(stock) and @got.sum() == stock }

fn Audit.minutes_alone(self, sheet: Sheet, place: Size) -> Int {
  @plain_planner.minutes(sheet.truck.class, [Stop { place, kg: 1 }])
}

fn Audit.has_time_to_call(self, sheet: Sheet, round: [Stop], place: Size) -> Bool {
  class = sheet.truck.class
  limit = @plain_planner.minutes(class, round) + sheet.time_left
  round.any(stop => stop.place == place) or any at in 0..=round.size {
    @plain_planner.minutes(class, round[..at] + [Stop { place, kg: 1 }] + round[at..]) <= limit
  }
}

fn Audit.could_bring_more(self, sheet: Sheet, place: Size, than: Int = 0) -> Bool {
  (sheet.room([]) > than and @minutes_alone(sheet, place) <= sheet.time_left)
    or sheet.rounds.any(
      round => sheet.room(round) > than and @has_time_to_call(sheet, round, place)
    )
}

fn Audit.is_true(self, reason: Reason, place: Size) -> Bool {
  quickest =
    @sheets.map(sheet => @minutes_alone(sheet, place)).min() else return reason == :no_trucks
  could_be_called_at =
    @sheets.any(sheet => sheet.rounds.any(round => @has_time_to_call(sheet, round, place)))
  could_get_more = @sheets.any(sheet => @could_bring_more(sheet, place))
  match reason {
    :no_trucks => false
    :no_road => quickest >= plain.endless
    :too_far => @problem.day.length() < quickest < plain.endless
    :stock => @has_run_out() and @got[place] >= @shares[place]
    :closed_links => @sheets.any(sheet => {
      @minutes_alone(sheet, place) >= plain.endless and sheet.time_left >= quickest
    })
    :load => could_be_called_at and not could_get_more
    :daylight => quickest <= @problem.day.length() and not could_be_called_at and not could_get_more
  }
}
