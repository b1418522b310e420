// What the scripts check of each district. A failure stops the script, and names the district.
import /src/problem { Problem }
import /src/rationing
import /src/travel { Travel }
import ./audit { Audit }
import ./plain { Pace }
import ./plain_turns
import ./replans

pub fn check_rounds(name: Str, problem: Problem, pace: Pace) {
  if rationing.plan(problem, Travel(problem)).rounds() != plain.rounds(problem, pace) {
    panic("the rounds differ for {name}, at the {pace} pace")
  }
}

// The slowest district takes a few seconds to plan and audit.
const patience = 120s

pub fn check_promises(name: Str, problem: Problem) {
  began = Clock.monotonic()
  sheets = Audit(problem)
  if Clock.monotonic() - began > patience { panic("in {name}, the search takes too long") }
  if sheets.mistimed_place() is some(place) { panic("in {name}, a time from {place} is wrong") }
  if sheets.missed_village() is some(village) {
    panic("in {name}, a truck could bring {village} more")
  }

  if sheets.passed_over_village() is some(village) {
    panic("in {name}, less urgent villages take what {village} needs")
  }

  if sheets.stranded_village() is some(village) {
    panic("in {name}, a truck could be freed to bring {village} more")
  }

  if problem.stock is none and sheets.blocked_village() is some(village) {
    panic("in {name}, a small drop blocks a larger one for {village}")
  }

  if sheets.slighted_village() is some(village) {
    panic("in {name}, a round passes {village} over for a weaker claim")
  }

  if replans.broken_share_rule(sheets) is some(fault) { panic("in {name}, {fault}") }
  if sheets.misreported_village() is some(village) {
    panic("in {name}, the reason for {village} is wrong")
  }

  if replans.loss_to_most_urgent(problem) > 0 {
    panic("in {name}, the most urgent get less because others are waiting")
  }
}

pub fn check_all(name: Str, problem: Problem) {
  check_promises(name, problem)
  check_rounds(name, problem, :brisk)
}

// With `--urgent-first`, the older rules still hold, and the rounds are the plain version's.
pub fn check_turns(name: Str, problem: Problem, seed: u64) {
  if replans.broken_turn_rule(problem) is some(fault) { panic("in {name}, {fault}") }
  var sheets = Audit(problem, urgent_first: true)
  if sheets.misreported_village() is some(village) {
    panic("in {name}, the reason for {village} is wrong after the turns")
  }

  rounds = audit.plan_of(problem, Travel(problem), urgent_first: true).rounds()
  if not sheets.passes_with(rounds) { panic("in {name}, the turns break an older rule") }
  if rounds != plain_turns.rounds(problem, :brisk) { panic("the turns differ for {name}") }
  if replans.depends_on_order(problem, seed, urgent_first: true) {
    panic("in {name}, the order of the trucks changes the turns")
  }
}
