// Shows that a junction with nothing wrong has no real violation, so the audit has to accept it.
import ./audit { Breach, Violation }
import ./blame
import ./clearance { has_rested }
import ./coverage { Flaw }
import ./junction { BitSet, Junction, MovementId, Stage, Step }
import ./lights { Cycle, closing_greens, cycle_greens, steps_greens, with_lead_in }
import ./safety { keeps_every_rule, run_greens }
import ./safety_proof { stages_are_safe }
import ./timetable { can_run, cycle_after, is_in_force }

// The junction is safe, and so are the stages and plans that it doesn't use.
pub spec fn is_faultless(junction: Junction) -> Bool {
  safety.is_safe(junction) and stages_are_safe(junction) and every plan in 0..junction.plans.size {
    keeps_every_rule(junction, with_lead_in(junction, Cycle.steady(plan)))
  }
}

// Otherwise it matters how many cycles a plan runs for, and the audit supposes the worst.
pub spec fn cycles_outlast_clearances(junction: Junction) -> Bool {
  every plan in junction.plans {
    (every conflict in junction.conflicts { plan.cycle >= max(conflict.forward, conflict.back) })
      and every movement in junction.movements { plan.cycle >= movement.warning }
  }
}

pub proof fn faultless_is_accepted(junction: Junction) {
  require is_faultless(junction), cycles_outlast_clearances(junction)
  claim not blame.has_violation(junction)

  prove every violation: Violation { not blame.is_real(junction, violation) } by {
    faultless_has_no_violation(junction, violation)
  }
}

proof fn faultless_has_no_violation(junction: Junction, violation: Violation) {
  require is_faultless(junction), cycles_outlast_clearances(junction)
  claim not blame.is_real(junction, violation)

  if not blame.is_real(junction, violation) { return }
  if violation is :not_one_plan(flaw, days) {
    coverage.flaw_leaves_no_timetable(junction, flaw, days)
  }

  if violation is :short_clearance(cycle, breach) {
    possible_cycle_is_safe(junction, cycle)
    breach_shows_after_lead_in(junction, cycle, breach)
  }
}

// A change that can run is the second cycle of some run.
proof fn possible_cycle_is_safe(junction: Junction, cycle: Cycle) {
  require is_faultless(junction), can_run(junction, cycle)
  claim keeps_every_rule(junction, with_lead_in(junction, cycle))

  prove every start in 0..604_800 {
    if cycle == cycle_after(junction, start) {
      keeps_every_rule(junction, with_lead_in(junction, cycle))
    }
  } by {
    prove run_greens(junction, start, 2) == with_lead_in(junction, cycle)
  }
}

// No clearance reaches back further than one cycle, so that's enough to see any breach.
proof fn breach_shows_after_lead_in(junction: Junction, cycle: Cycle, breach: Breach) {
  require safety.times_add_up(junction), cycles_outlast_clearances(junction)
  require cycle.is_in(junction),
    breach.rule.is_stated(junction),
    blame.happens_in(junction, cycle, breach)
  claim not keeps_every_rule(junction, with_lead_in(junction, cycle))

  // Suppose that it doesn't show. The steps below contradict that.
  if not keeps_every_rule(junction, with_lead_in(junction, cycle)) { return }
  (needed, second, gap) = (breach.rule.needed, breach.start.second, breach.start.gap)
  lead_in = cycle_greens(junction, Cycle.steady(cycle.previous))
  run = with_lead_in(junction, cycle)

  // This is the early green, which is enough if the other one was in the same cycle.
  prove run[lead_in.size + second].has(needed.entering)
  if breach.earlier_plan is none { return }

  rest = gap - second + 1

  // The leaving movement was off as the lead-in ended, and so it was after any cycle of that plan.
  prove has_rested(lead_in, needed.leaving, rest)
  prove every earlier in 0..junction.plans.size {
    greens = cycle_greens(junction, Cycle { previous: earlier, plan: cycle.previous })
    greens.size >= rest and has_rested(greens, needed.leaving, rest)
  } by {
    rest_ignores_opening(
      junction.stages,
      closing_greens(junction, cycle.previous),
      closing_greens(junction, earlier),
      junction.plans[cycle.previous].steps,
      needed.leaving,
      rest,
    )
  }
}

// What was green before a cycle makes no difference to when a movement is last green in it.
proof fn rest_ignores_opening(
  stages: [Stage],
  before: BitSet,
  other_before: BitSet,
  steps: [Step],
  movement: MovementId,
  rest: Int,
) {
  require every step in steps { step.stage < stages.size }
  claim if has_rested(steps_greens(stages, before, steps), movement, rest) {
    has_rested(steps_greens(stages, other_before, steps), movement, rest)
  }

  last = steps.last() else return
  if rest <= 0 { return }
  earlier_rest = rest - last.clearance - last.green
  rest_ignores_opening(
    stages,
    before,
    other_before,
    steps[..steps.size - 1],
    movement,
    earlier_rest,
  )
}
