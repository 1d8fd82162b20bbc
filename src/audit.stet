// Checks a junction against every rule.
import ./acceptance { cycles_are_long_enough, is_faultless }
import ./blame
import ./change_proof { is_audited, is_safe_after_lead_in }
import ./clearance { Breach, breaches }
import ./coverage
import ./fault { Fault, faults_in }
import ./junction { BitSet, Clearance, Junction, max_movements }
import ./lights { Cycle }
import ./limit_proof { accepts_all }
import ./limits
import ./safety
import ./safety_proof { is_safe_cycle, stages_are_safe }
import ./source { Entry }
import ./timetable

pub type Violation =
  | shorter_than_transition(conflict: Size, needed: Clearance)
  | green_together(stage: Size, conflict: Size)
  | wrong_total(plan: Size, total: Int)
  | not_one_plan(flaw: coverage.Flaw, days: BitSet)
  | in_cycle(Fault)

// `change_count` is none if the changes are unknown, because a cycle or the week doesn't add up.
pub data Summary { violation_count: Size, change_count: Size? }

// Returns the entry that has to be edited.
pub fn Violation.entry(self, junction: Junction) -> Entry {
  claim if blame.is_real(junction, self) { blame.is_responsible(junction, result, self) }

  match self {
    :shorter_than_transition(conflict, _) => :conflict(conflict)
    :green_together(stage, _) => :stage(stage)
    :wrong_total(plan, _) => :plan(plan)
    :not_one_plan(flaw, _) => flaw.entry
    :in_cycle(fault) => fault.entry(junction)
  }
}

// Passes on each violation as it's found, since a small file can have millions.
pub fn run<E>(junction: Junction, report: fn(Violation) fails E) -> Summary {
  claim if succeeds and result.violation_count == 0 { safety.is_safe(junction) } by {
    safety_proof.clearances_protect_transitions(junction)
  }

  claim if succeeds and result.violation_count == 0 { is_audited(junction) }

  // A junction is only refused for a real violation, and never if it has nothing wrong with it.
  claim if succeeds and result.violation_count > 0 { blame.has_violation(junction) }
  claim if succeeds and is_faultless(junction) and cycles_are_long_enough(junction) {
    result.violation_count == 0
  } by {
    acceptance.faultless_is_accepted(junction)
  }

  plans = timetable.plans_by_minute(junction)
  totals = wrong_totals(junction)
  week = week_flaws(junction)
  if plans is none and week.is_empty() { panic("a week that has no timetable has a flaw") }

  in_tables = short_conflicts(junction) + unsafe_stages(junction) + totals + week
  for violation in in_tables { pass_on(junction, violation, report) }

  if plans is some(by_minute) and totals.is_empty() {
    cycles = timetable.possible_cycles(junction, by_minute)
    return Summary {
      violation_count: in_tables.size + report_faults(junction, cycles, report),
      change_count: cycles.count(cycle => cycle.is_change()),
    }
  }

  fault_count = report_faults(junction, timetable.steady_cycles(junction), report)
  Summary { violation_count: in_tables.size + fault_count, change_count: none }
}

// Every report goes through here, so that none can be a false alarm.
fn pass_on<E>(junction: Junction, violation: Violation, report: fn(Violation) fails E) {
  proved require blame.is_real(junction, violation)

  report(violation)
}

spec fn are_real(junction: Junction, violations: [Violation]) -> Bool {
  every violation in violations { blame.is_real(junction, violation) }
}

fn short_conflicts(junction: Junction) -> List<Violation> {
  claim are_real(junction, result)
  claim result.is_empty() == safety.clearances_cover_transitions(junction)

  var found = List<Violation>()
  for row, conflict in junction.conflicts {
    for way, needed in conflict.clearances() {
      invariant if found.is_empty() {
        (way < 1 or conflict.forward >= junction.movements[conflict.first].transition_seconds)
          and (way < 2 or conflict.back >= junction.movements[conflict.second].transition_seconds)
      }

      if needed.seconds < junction.movements[needed.leaving].transition_seconds {
        found.push(:shorter_than_transition(row, needed))
      }
    }
  }

  found
}

// A clearance only shows greens that its stage has, so no other second can have a conflict.
fn unsafe_stages(junction: Junction) -> List<Violation> {
  claim are_real(junction, result)
  claim if result.is_empty() { stages_are_safe(junction) }

  var found = List<Violation>()
  for stage_row, stage in junction.stages {
    for conflict_row, conflict in junction.conflicts {
      if stage.movements.has(conflict.first) and stage.movements.has(conflict.second) {
        found.push(:green_together(stage_row, conflict_row))
      }
    }
  }

  found
}

fn wrong_totals(junction: Junction) -> List<Violation> {
  claim are_real(junction, result)
  claim result.is_empty() == safety.times_add_up(junction)

  var found = List<Violation>()
  for row, plan in junction.plans {
    total = plan.steps.sum(step => step.clearance + step.green)
    if total != plan.cycle { found.push(:wrong_total(row, total)) }
  }

  found
}

fn week_flaws(junction: Junction) -> List<Violation> {
  claim are_real(junction, result)

  coverage.flaws(junction).map((flaw, days) => Violation.not_one_plan(flaw, days))
}

// Returns how many it reported. A breach that a plan has in its own cycle isn't repeated for each
// change to that plan, which comes later in `cycles`.
fn report_faults<E>(junction: Junction, cycles: [Cycle], report: fn(Violation) fails E) -> Size {
  proved require every cycle in cycles { timetable.can_run(junction, cycle) }

  spec is_otherwise_safe = stages_are_safe(junction)
    and timetable.has_one_plan_each_minute(junction)
    and timetable.has_every_cycle(junction, cycles)
  claim if succeeds and result == 0 and is_otherwise_safe {
    safety.runs_safely(junction) and safety.always_finishes_transitions(junction)
  }

  claim if succeeds and result == 0 and is_otherwise_safe { safety.respects_limits(junction) }

  claim if succeeds and result == 0 and is_otherwise_safe { is_audited(junction) }
  claim if succeeds and result > 0 { blame.has_violation(junction) }

  rules = clearance.rules_of(junction)
  rests =
    List.filled_by(max_movements, movement => clearance.least_rests(junction, cycles, movement))
  checks = limits.checks_of(junction, cycles)
  var count: Size = 0
  for index, cycle in cycles {
    // Repeats are only dropped once something has been reported, so they can't hide the first
    // breach.
    invariant if count == 0 {
      every done in cycles[..index] { is_safe_cycle(junction, done, rests) }
    }

    // Every lapse is reported, so with no report, each cycle so far has kept the limits.
    invariant if count == 0 {
      every done in cycles[..index] { accepts_all(junction, done, checks) }
    }

    var found = breaches(junction, cycle, rules, rests)
    if cycle.is_change() and count > 0 and not found.is_empty() {
      drop_repeats(edit found, breaches(junction, Cycle.steady(cycle.plan), rules, rests))
    }

    faults = faults_in(cycle, found, limits.lapses(junction, cycle, checks))
    for fault in faults { pass_on(junction, :in_cycle(fault), report) }
    prove if not faults.is_empty() { blame.is_real(junction, :in_cycle(faults[0])) }
    count += faults.size
  }

  prove if count == 0 and is_otherwise_safe {
    safety.runs_safely(junction) and safety.always_finishes_transitions(junction)
  } by {
    safety_proof.safe_cycles_make_safe_runs(junction, cycles, rests)
  }

  prove if count == 0 and is_otherwise_safe { safety.respects_limits(junction) } by {
    limit_proof.checked_cycles_keep_limits(junction, cycles, checks)
  }

  prove if count == 0 and is_otherwise_safe { is_audited(junction) } by {
    prove every cycle: Cycle {
      if timetable.can_run(junction, cycle) { is_safe_after_lead_in(junction, cycle) }
    } by {
      prove cycles.has(cycle) and cycles.has(Cycle.steady(cycle.previous))
      change_proof.checked_cycle_is_safe(junction, cycle, rests)
    }
  }

  count
}

// A breach is a repeat if the same green is known to cut the same clearance at least as short,
// whichever plan came before it.
fn drop_repeats(edit found: List<Breach>, known: [Breach]) {
  claim every breach in found { (old found).has(breach) }

  gaps = Map.of(known, breach => ((breach.rule, breach.start.second), breach.start.gap))
  found.retain(breach => match gaps.get((breach.rule, breach.start.second)) {
    some(known_gap) => breach.start.gap < known_gap
    none => true
  })
}
