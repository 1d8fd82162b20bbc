// Checks the changes of plan that the schedule can't make, but a clock jump or an operator could.
import ./blame
import ./change_proof { is_audited, is_safe_after_lead_in }
import ./clearance { Breach, Rest, Rule }
import ./fault { Fault, faults_in }
import ./junction { Junction, max_movements }
import ./lights { Cycle }
import ./limit_proof { passes_every_limit }
import ./limits { Check, Lapse }
import ./safety
import ./timetable

// Passes on each caution, by old plan and then new plan, and returns how many there were.
pub fn run<E>(junction: Junction, report: fn(Fault) fails E) -> Size {
  proved require is_audited(junction)
  claim if succeeds and result == 0 { safety.always_changes_safely(junction) }

  check_changes(junction, every_cycle(junction), report)
}

fn every_cycle(junction: Junction) -> List<Cycle> {
  claim every cycle: Cycle { result.has(cycle) == cycle.is_in(junction) }

  var cycles = List<Cycle>()
  for previous in 0..junction.plans.size {
    for plan in 0..junction.plans.size {
      invariant every cycle: Cycle {
        cycles.has(cycle)
          == (cycle.is_in(junction) and (cycle.previous, cycle.plan) < (previous, plan))
      }

      cycles.push(Cycle { previous, plan })
    }
  }

  cycles
}

// Checks those of these cycles that the audit leaves out.
pub fn check_changes<E>(junction: Junction, cycles: [Cycle], report: fn(Fault) fails E) -> Size {
  require every cycle in cycles { cycle.is_in(junction) }
  proved require is_audited(junction)
  claim if succeeds and result == 0 {
    every cycle in cycles { safety.changes_safely(junction, cycle) }
  } by {
    prove every cycle in cycles { safety.changes_safely(junction, cycle) } by {
      change_proof.first_cycle_is_enough(junction, cycle)
    }
  }

  plans = timetable.plans_by_minute(junction) else panic("a junction that passed has a timetable")
  audited = Set.of(timetable.possible_cycles(junction, plans))
  rules = clearance.rules_of(junction)
  rests = List.filled_by(max_movements, movement => clearance.steady_rests(junction, movement))
  running = List.filled_by(junction.plans.size, plan => rules_running_after(plan, rules, rests))
  checks = limits.checks_of(junction, [])  // The old plan has been repeating.
  var count: Size = 0
  for index, change in cycles {
    invariant if count == 0 {
      every done in cycles[..index] {
        is_safe_after_lead_in(junction, done) and passes_every_limit(junction, done)
      }
    }

    if audited.has(change) { continue }
    found = breaches_in(junction, change, running[change.previous], rests)
    faults = faults_in(change, found, lapses_in(junction, change, checks))
    for fault in faults { pass_on(junction, fault, report) }
    count += faults.size
  }

  count
}

// Every report goes through here, so that none can be a false alarm.
fn pass_on<E>(junction: Junction, caution: Fault, report: fn(Fault) fails E) {
  proved require blame.is_real_caution(junction, caution)

  report(caution)
}

// The new plan is safe by itself, so it can only cut short what's still running as the old one
// ends. Skipping the other rules matters, since there can be 65,280 changes.
fn rules_running_after(plan: Size, rules: [Rule], rests: [List<Rest>]) -> List<Rule> {
  proved require rests.size == 32, every by_plan in rests { plan < by_plan.size }
  claim every rule: Rule {
    result.has(rule) == (rules.has(rule) and rests[rule.leaving()][plan].seconds < rule.seconds())
  }

  rules.filter(rule => rests[rule.leaving()][plan].seconds < rule.seconds())
}

fn breaches_in(
  junction: Junction,
  change: Cycle,
  running: [Rule],
  rests: [List<Rest>],
) -> List<Breach> {
  proved require clearance.all_rests_are_steady(junction, rests)
  proved require is_audited(junction), change.is_in(junction)
  proved require every rule: Rule {
    running.has(rule)
      == (rule.is_stated(junction)
        and rests[rule.leaving()][change.previous].seconds < rule.seconds())
  }

  claim if result.is_empty() { is_safe_after_lead_in(junction, change) } by {
    change_proof.running_rules_are_enough(junction, change, rests)
  }

  claim every breach in result {
    breach.rule.is_stated(junction) and blame.happens_after_lead_in(junction, change, breach)
  }

  clearance.breaches(junction, change, running, rests)
}

// Each plan keeps the limits by itself, so no lapse of a change is left out as a repeat.
fn lapses_in(junction: Junction, change: Cycle, checks: [Check]) -> List<Lapse> {
  proved require limits.are_checks_of(junction, [], checks)
  proved require is_audited(junction), change.is_in(junction)
  claim if result.is_empty() { passes_every_limit(junction, change) }
  claim every lapse in result {
    lapse.limit.is_stated(junction) and blame.lapses_after_lead_in(junction, change, lapse)
  }

  limits.lapses(junction, change, checks)
}
