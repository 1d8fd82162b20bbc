// Shows that a junction with nothing wrong has no real violation, so the audit has to accept it.
import ./audit { Violation }
import ./blame
import ./change_proof
import ./clearance { Breach, has_rested }
import ./coverage
import ./junction { BitSet, Junction, MovementId, Plan, Stage, Step }
import ./lights { Cycle, closing_greens, cycle_greens, steps_greens, with_lead_in }
import ./limit_proof
import ./limits { Lapse, Limit }
import ./safety { keeps_every_rule, keeps_limits, run_greens }
import ./safety_proof { stages_are_safe }
import ./timetable { can_run, cycle_after }

// The junction is safe, and so are the stages and plans that it doesn't use.
pub spec fn is_faultless(junction: Junction) -> Bool {
  safety.is_safe(junction) and stages_are_safe(junction) and every plan in 0..junction.plans.size {
    is_faultless_after_lead_in(junction, Cycle.steady(plan))
  }
}

spec fn is_faultless_after_lead_in(junction: Junction, cycle: Cycle) -> Bool {
  require cycle.is_in(junction)

  greens = with_lead_in(junction, cycle)
  keeps_every_rule(junction, greens) and keeps_limits(junction, greens)
}

// Otherwise it matters how many cycles a plan runs for, and the audit supposes the worst.
pub spec fn cycles_are_long_enough(junction: Junction) -> Bool {
  every plan in junction.plans {
    (every conflict in junction.conflicts { plan.cycle >= max(conflict.forward, conflict.back) })
      and every movement in junction.movements { plan.cycle >= movement.transition_seconds }
      and gives_minimums_in_one_cycle(junction, plan)
  }
}

// A movement that's in all of the plan's stages gets its minimum green from just one cycle.
spec fn gives_minimums_in_one_cycle(junction: Junction, plan: Plan) -> Bool {
  plan.is_linked(junction.stages.size) and every id in 0..junction.movements.size {
    is_held = every step in plan.steps { junction.stages[step.stage].movements.has(id) }
    if is_held and junction.movements[id].min_green is some(least) {
      plan.cycle - plan.steps[0].clearance >= least
    }
  }
}

pub proof fn faultless_is_accepted(junction: Junction) {
  require is_faultless(junction), cycles_are_long_enough(junction)
  claim not blame.has_violation(junction)

  prove every violation: Violation { not blame.is_real(junction, violation) } by {
    faultless_has_no_violation(junction, violation)
  }
}

proof fn faultless_has_no_violation(junction: Junction, violation: Violation) {
  require is_faultless(junction), cycles_are_long_enough(junction)
  claim not blame.is_real(junction, violation)

  if not blame.is_real(junction, violation) { return }
  if violation is :not_one_plan(flaw, days) {
    coverage.flaw_leaves_no_timetable(junction, flaw, days)
  }

  if violation is :in_cycle(fault) {
    possible_cycle_is_safe(junction, fault.cycle)
    match fault.cause {
      :early_green(breach) => breach_shows_after_lead_in(junction, fault.cycle, breach)
      :broken_limit(lapse) => lapse_shows_after_lead_in(junction, fault.cycle, lapse)
    }
  }
}

// A change that can run is the second cycle of some run.
proof fn possible_cycle_is_safe(junction: Junction, cycle: Cycle) {
  require is_faultless(junction), can_run(junction, cycle)
  claim is_faultless_after_lead_in(junction, cycle)

  prove every start in 0..604_800 {
    if cycle == cycle_after(junction, start) { is_faultless_after_lead_in(junction, cycle) }
  } by {
    prove run_greens(junction, start, 2) == with_lead_in(junction, cycle)
  }
}

// No clearance reaches back further than one cycle, so that's enough to see any breach.
proof fn breach_shows_after_lead_in(junction: Junction, cycle: Cycle, breach: Breach) {
  require safety.times_add_up(junction), cycles_are_long_enough(junction)
  require cycle.is_in(junction),
    breach.rule.is_stated(junction),
    blame.happens_in(junction, cycle, breach)
  claim not keeps_every_rule(junction, with_lead_in(junction, cycle))

  // Suppose that it doesn't show. The steps below contradict that.
  if not keeps_every_rule(junction, with_lead_in(junction, cycle)) { return }
  (rule, second, gap) = (breach.rule, breach.start.second, breach.start.gap)
  lead_in = cycle_greens(junction, Cycle.steady(cycle.previous))
  run = with_lead_in(junction, cycle)

  // This is the early green, which is enough if the other one was in the same cycle.
  prove run[lead_in.size + second].has(rule.entering())
  if breach.earlier_plan is none { return }

  rest = gap - second + 1

  // The leaving movement was off as the lead-in ended, and so it was after any cycle of that plan.
  prove has_rested(lead_in, rule.leaving(), rest)
  prove every earlier in 0..junction.plans.size {
    greens = cycle_greens(junction, Cycle { previous: earlier, plan: cycle.previous })
    greens.size >= rest and has_rested(greens, rule.leaving(), rest)
  } by {
    rest_ignores_opening(
      junction.stages,
      closing_greens(junction, cycle.previous),
      closing_greens(junction, earlier),
      junction.plans[cycle.previous].steps,
      rule.leaving(),
      rest,
    )
  }
}

// What was green before a cycle makes no difference to when a movement is last green in it.
proof fn rest_ignores_opening(
  stages: [Stage],
  before: BitSet,
  other_before: BitSet,
  steps: [Step],
  movement: MovementId,
  rest: Int,
) {
  require every step in steps { step.stage < stages.size }
  claim if has_rested(steps_greens(stages, before, steps), movement, rest) {
    has_rested(steps_greens(stages, other_before, steps), movement, rest)
  }

  last = steps.last() else return
  if rest <= 0 { return }
  earlier_rest = rest - last.clearance - last.green
  rest_ignores_opening(
    stages,
    before,
    other_before,
    steps[..steps.size - 1],
    movement,
    earlier_rest,
  )
}

// Nor does a short green or a long wait reach back further than one cycle.
proof fn lapse_shows_after_lead_in(junction: Junction, cycle: Cycle, lapse: Lapse) {
  require safety.times_add_up(junction), safety.serves_those_who_wait(junction)
  require cycles_are_long_enough(junction), cycle.is_in(junction)
  require lapse.limit.is_stated(junction), blame.can_lapse_in(junction, cycle, lapse)
  claim blame.lapses_after_lead_in(junction, cycle, lapse)

  if not cycle.is_change() { return }
  (limit, plan) = (lapse.limit, cycle.previous)
  span = lapse.span else return
  prove if limit.measure is :wait { safety.serves(junction, plan, limit.movement) }
  if limit.streak(cycle_greens(junction, cycle), span.end) == span.end {
    carry_is_steady_or_enough(junction, plan, limit, span.seconds - span.end)
  }

  limit_proof.shows_after_lead_in(junction, cycle, limit, span)
}

proof fn carry_is_steady_or_enough(junction: Junction, plan: Size, limit: Limit, carried: Int) {
  require plan < junction.plans.size, safety.times_add_up(junction)
  require gives_minimums_in_one_cycle(junction, junction.plans[plan]), limit.is_stated(junction)
  require not limit.is_unserved(junction, plan), limit.can_carry(junction, plan, carried)
  claim if limit.is_endless(junction, plan) {
    carried >= limit.seconds
  } else {
    carried == limit.steady_carried(junction, plan)
  }

  steps = junction.plans[plan].steps
  if not limit.is_endless(junction, plan) {
    prove every previous in 0..junction.plans.size {
      greens = cycle_greens(junction, Cycle { previous, plan })
      limit.streak(greens, greens.size) == limit.steady_carried(junction, plan)
        and limit.streak(greens, greens.size) < greens.size
    } by {
      limit_proof.closing_ignores_opening(junction, Cycle { previous, plan }, limit)
    }

    return
  }

  own = closing_greens(junction, plan)
  prove every position in 0..steps.size {
    junction.stages[steps[position].stage].movements.has(limit.movement)
  } by {
    lights.step_shows_its_stage(junction.stages, own, steps, position)
    prove limit.counts(
      cycle_greens(junction, Cycle.steady(plan))[lights.green_start(steps, position)]
    )
  }

  prove every previous in 0..junction.plans.size {
    greens = cycle_greens(junction, Cycle { previous, plan })
    limit.streak(greens, greens.size) >= limit.seconds
  } by {
    change_proof.only_openings_differ(
      junction.stages,
      closing_greens(junction, previous),
      own,
      steps,
    )
  }
}
