// What the scripts check of each district. A failure stops the script, and names the district.
import /src/problem { Problem }
import /src/rationing
import /src/travel { Travel }
import ./audit { Audit }
import ./plain { Pace }
import ./plain_turns
import ./replans

pub fn check_rounds(name: Str, problem: Problem, pace: Pace) {
  if rationing.plan(problem, Travel(problem)).rounds() != plain.rounds(problem, pace) {
    panic("the rounds differ for {name}, at the {pace} pace")
  }
}

fn stop_if_broken(name: Str, broken_rule: Text?) {
  if broken_rule is some(fault) { panic("in {name}, {fault}") }
}

// The slowest district takes a few seconds to plan and audit.
const patience = 120s

pub fn check_promises(name: Str, problem: Problem) {
  began = Clock.monotonic()
  sheets = Audit(problem)
  if Clock.monotonic() - began > patience { panic("in {name}, the search takes too long") }
  if sheets.mistimed_place() is some(place) { panic("in {name}, a time from {place} is wrong") }
  stop_if_broken(name, sheets.broken_call_rule())
  stop_if_broken(name, sheets.broken_priority_rule())
  stop_if_broken(name, sheets.broken_takeover_rule())
  if problem.stock is none { stop_if_broken(name, sheets.broken_trade_rule()) }
  stop_if_broken(name, replans.broken_share_rule(sheets))
  stop_if_broken(name, sheets.broken_claim_rule())
  stop_if_broken(name, sheets.broken_reason_rule())
  if replans.loss_to_most_urgent(problem) > 0 {
    panic("in {name}, the most urgent get less because others are waiting")
  }
}

pub fn check_all(name: Str, problem: Problem) {
  check_promises(name, problem)
  check_rounds(name, problem, :brisk)
}

// With `--urgent-first`, the other rules still hold, and the rounds are the plain version's.
pub fn check_turns(name: Str, problem: Problem, seed: u64) {
  stop_if_broken(name, replans.broken_turn_rule(problem))
  var sheets = Audit(problem, urgent_first: true)
  stop_if_broken("{name} after the turns", sheets.broken_reason_rule())
  rounds = audit.plan_of(problem, Travel(problem), urgent_first: true).rounds()
  sheets.replace_sheets(rounds)
  if not sheets.keeps_rules_that_limit_turns() { panic("in {name}, the turns break another rule") }
  if rounds != plain_turns.rounds(problem, :brisk) { panic("the turns differ for {name}") }
  if replans.depends_on_order(problem, seed, urgent_first: true) {
    panic("in {name}, the order of the trucks changes the turns")
  }
}
