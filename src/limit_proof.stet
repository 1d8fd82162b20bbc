// Shows that checking a limit in each possible cycle is enough for every run of the controller.
import ./change_proof
import ./junction { BitSet, Junction, Stage, Step }
import ./lights { Cycle, closing_greens, cycle_greens, steps_greens, with_lead_in }
import ./limits { Check, Limit, Span }
import ./safety {
  SecondOfWeek, change_greens, is_stretch, keeps_limits, nth_plan, repeated, run_greens,
}
import ./streaks { Effect }
import ./timetable { can_run, has_every_cycle, has_one_plan_each_minute }

pub spec fn is_span(greens: [BitSet], limit: Limit, start: Int, end: Int) -> Bool {
  is_stretch(greens, limit.movement, limit.measure is :green, start, end)
}

// Each span that both starts and ends in these seconds is allowed.
pub spec fn keeps_limit(greens: [BitSet], limit: Limit) -> Bool {
  every end in 0..greens.size {
    streak = limit.streak(greens, end)
    if 0 < streak < end and not limit.counts(greens[end]) { limit.allows(streak) }
  }
}

// This lets the other proofs take one limit at a time.
proof fn limits_cover_safety(junction: Junction, greens: [BitSet]) {
  require every limit: Limit {
    if limit.is_stated(junction) { keeps_limit(greens, limit) }
  }

  claim keeps_limits(junction, greens)

  prove every movement in 0..junction.movements.size {
    safety.keeps_own_limits(greens, movement, junction.movements[movement])
  } by {
    if junction.movements[movement].min_green is some(seconds) {
      spans_are_allowed(greens, Limit { movement, measure: :green, seconds })
    }

    if junction.movements[movement].max_wait is some(seconds) {
      spans_are_allowed(greens, Limit { movement, measure: :wait, seconds })
    }
  }
}

proof fn spans_are_allowed(greens: [BitSet], limit: Limit) {
  require keeps_limit(greens, limit)
  claim every end in 0..greens.size {
    every start in 0..end {
      if is_span(greens, limit, start, end) { limit.allows(end - start) }
    }
  }
}

pub spec fn accepts_all(junction: Junction, cycle: Cycle, checks: [Check]) -> Bool {
  every check in checks { check.accepts(junction, cycle) }
}

pub spec fn passes_every_limit(junction: Junction, cycle: Cycle) -> Bool {
  every limit: Limit {
    if limit.is_stated(junction) { limit.passes_after_lead_in(junction, cycle) }
  }
}

pub spec fn limits_are_audited(junction: Junction) -> Bool {
  (every limit: Limit {
    if limit.is_stated(junction) { plans_pass(junction, limit) }
  })
    and every cycle: Cycle {
      if can_run(junction, cycle) { passes_every_limit(junction, cycle) }
    }
}

pub proof fn checked_cycles_keep_limits(junction: Junction, cycles: [Cycle], checks: [Check]) {
  require has_one_plan_each_minute(junction), has_every_cycle(junction, cycles)
  require limits.are_checks_of(junction, cycles, checks)
  require every cycle in cycles { accepts_all(junction, cycle, checks) }
  claim safety.respects_limits(junction)
  claim limits_are_audited(junction)

  prove every check in checks {
    passes_everywhere(junction, cycles, check.limit, check.carried)
  } by {
    accepted_cycles_pass(junction, cycles, check)
  }

  prove every start in 0..604_800 {
    every count: Size {
      keeps_limits(junction, run_greens(junction, start, count))
        and safety.strands_nobody(junction, run_greens(junction, start, count))
    }
  } by {
    greens = run_greens(junction, start, count)
    prove every check in checks {
      keeps_limit(greens, check.limit) and is_not_overdue(greens, check.limit)
    } by {
      run_keeps(junction, cycles, check.limit, check.carried, start, count)
      if check.limit.measure is :wait {
        carried_wait_is_allowed(junction, nth_plan(junction, start, count - 1), check.limit, 0)
      }
    }

    limits_cover_safety(junction, greens)
    waits_end_in_time(junction, greens)
  }

  passing_plans_serve(junction)
  prove every cycle: Cycle {
    if can_run(junction, cycle) { passes_every_limit(junction, cycle) }
  } by {
    prove cycles.has(cycle)
    prove every check in checks { check.limit.passes_after_lead_in(junction, cycle) }
  }
}

proof fn passing_plans_serve(junction: Junction) {
  require every limit: Limit {
    if limit.is_stated(junction) { plans_pass(junction, limit) }
  }

  claim safety.serves_those_who_wait(junction)

  prove every movement in 0..junction.movements.size {
    every plan in 0..junction.plans.size {
      if junction.movements[movement].max_wait is not none {
        safety.serves(junction, plan, movement)
      }
    }
  } by {
    if junction.movements[movement].max_wait is some(seconds) {
      limit = Limit { movement, measure: :wait, seconds }
      prove limit.is_stated(junction)
      prove limit.passes_alone(junction, plan)
    }
  }
}

pub spec fn plans_pass(junction: Junction, limit: Limit) -> Bool {
  every plan in 0..junction.plans.size { limit.passes_alone(junction, plan) }
}

spec fn passes_everywhere(
  junction: Junction,
  cycles: [Cycle],
  limit: Limit,
  carried: [Size],
) -> Bool {
  limit.allows_for(junction, cycles, carried)
    and plans_pass(junction, limit)
    and every cycle in cycles { limit.passes_in(junction, cycle, carried[cycle.previous]) }
}

proof fn accepted_cycles_pass(junction: Junction, cycles: [Cycle], check: Check) {
  require every plan in 0..junction.plans.size { cycles.has(Cycle.steady(plan)) }
  require check.is_accurate(junction),
    check.limit.allows_for(junction, cycles, check.carried),
    every cycle in cycles { check.accepts(junction, cycle) }
  claim passes_everywhere(junction, cycles, check.limit, check.carried)

  prove every plan in 0..junction.plans.size {
    check.alone[plan] is none and check.limit.passes_alone(junction, plan)
  } by {
    prove check.accepts(junction, Cycle.steady(plan))
  }
}

// By induction on the cycles, a run keeps the limit, and carries no worse than what's recorded for
// its last plan.
proof fn run_keeps(
  junction: Junction,
  cycles: [Cycle],
  limit: Limit,
  carried: [Size],
  start: SecondOfWeek,
  count: Size,
) {
  require has_one_plan_each_minute(junction), has_every_cycle(junction, cycles)
  require passes_everywhere(junction, cycles, limit, carried)

  spec greens = run_greens(junction, start, count)
  spec plan = nth_plan(junction, start, count - 1)
  claim keeps_limit(greens, limit)
  claim if count > 0 {
    ends_carrying(greens, limit, closing_greens(junction, plan), carried[plan])
  }

  if count == 0 { return }
  run_keeps(junction, cycles, limit, carried, start, count - 1)
  cycle = Cycle { previous: nth_plan(junction, start, max(count - 2, 0)), plan }

  // The newest cycle is one of those that the audit checked.
  prove cycles.has(cycle)

  past = run_greens(junction, start, count - 1)
  cycle_keeps(junction, past, cycle, limit, carried[cycle.previous], carried[plan])
}

// ## Waits that haven't ended yet

spec fn is_not_overdue(greens: [BitSet], limit: Limit) -> Bool {
  limit.measure is :green or limit.allows(limit.streak(greens, greens.size))
}

// The wait that a plan carries ends in its next cycle, after the `second` that's been reached.
proof fn carried_wait_is_allowed(junction: Junction, plan: Size, limit: Limit, second: Int) {
  require limit.measure is :wait, limit.passes_alone(junction, plan)

  spec greens = cycle_greens(junction, Cycle.steady(plan))

  require 0 <= second <= greens.size, limit.streak(greens, second) == second
  decreases greens.size - second

  claim limit.allows(limit.steady_carried(junction, plan))

  if limit.counts(greens[second]) { carried_wait_is_allowed(junction, plan, limit, second + 1) }
}

proof fn waits_end_in_time(junction: Junction, greens: [BitSet]) {
  require every limit: Limit {
    if limit.is_stated(junction) { keeps_limit(greens, limit) and is_not_overdue(greens, limit) }
  }

  claim safety.strands_nobody(junction, greens)

  prove every movement in 0..junction.movements.size {
    if junction.movements[movement].max_wait is some(most) {
      safety.returns_to_green(greens, movement, most)
    }
  } by {
    if junction.movements[movement].max_wait is some(seconds) {
      wait_ends_in_time(greens, Limit { movement, measure: :wait, seconds })
    }
  }
}

proof fn wait_ends_in_time(greens: [BitSet], limit: Limit) {
  require limit.measure is :wait, keeps_limit(greens, limit), is_not_overdue(greens, limit)
  claim safety.returns_to_green(greens, limit.movement, limit.seconds)

  prove every missed in 0..greens.size - limit.seconds - 1 {
    if greens[missed].has(limit.movement) {
      safety.is_green_within(greens, limit.movement, missed + 1, limit.seconds)
    }
  } by {
    running_wait_is_allowed(greens, limit, missed + limit.seconds + 2)
  }
}

proof fn running_wait_is_allowed(greens: [BitSet], limit: Limit, end: Int) {
  require limit.measure is :wait, keeps_limit(greens, limit), is_not_overdue(greens, limit)
  require 0 <= end <= greens.size
  decreases greens.size - end
  claim limit.streak(greens, end) == end or limit.allows(limit.streak(greens, end))

  if end < greens.size { running_wait_is_allowed(greens, limit, end + 1) }
}

// ## A change from a plan that has been repeating

pub proof fn change_keeps_every_limit(junction: Junction, change: Cycle) {
  require limits_are_audited(junction), change.is_in(junction), passes_every_limit(junction, change)
  claim every before: Size {
    every after: Size {
      keeps_limits(junction, change_greens(junction, change, before, after))
    }
  }

  prove every before: Size {
    every after: Size {
      keeps_limits(junction, change_greens(junction, change, before, after))
    }
  } by {
    greens = change_greens(junction, change, before, after)
    prove every limit: Limit {
      if limit.is_stated(junction) { keeps_limit(greens, limit) }
    } by {
      change_keeps_limit(junction, change, limit, before, after)
    }

    limits_cover_safety(junction, greens)
  }
}

proof fn change_keeps_limit(
  junction: Junction,
  change: Cycle,
  limit: Limit,
  before: Size,
  after: Size,
) {
  require plans_pass(junction, limit), limit.passes_after_lead_in(junction, change)
  claim keeps_limit(change_greens(junction, change, before, after), limit)

  old_cycle = cycle_greens(junction, Cycle.steady(change.previous))
  carried_in = limit.steady_carried(junction, change.previous)
  carried_out = if limit.is_endless(junction, change.plan) {
    0
  } else {
    limit.steady_carried(junction, change.plan)
  }

  repeats_keep_limit(junction, [], change.previous, limit, carried_in, before + 1)
  past = repeated(old_cycle, before + 1)
  cycle_keeps(junction, past, change, limit, carried_in, carried_out)
  repeats_keep_limit(
    junction,
    past + cycle_greens(junction, change),
    change.plan,
    limit,
    carried_out,
    after,
  )
}

proof fn repeats_keep_limit(
  junction: Junction,
  past: [BitSet],
  plan: Size,
  limit: Limit,
  carried: Int,
  count: Int,
) {
  require keeps_limit(past, limit), limit.passes_alone(junction, plan), carried >= 0
  require past.size == 0 or ends_carrying(past, limit, closing_greens(junction, plan), carried)
  require limit.is_endless(junction, plan) or carried == limit.steady_carried(junction, plan)

  spec steady = cycle_greens(junction, Cycle.steady(plan))
  spec greens = past + repeated(steady, count)
  claim keeps_limit(greens, limit)
  claim greens.size == 0 or ends_carrying(greens, limit, closing_greens(junction, plan), carried)

  if count <= 0 { return }
  repeats_keep_limit(junction, past, plan, limit, carried, count - 1)
  earlier = past + repeated(steady, count - 1)
  cycle_keeps(junction, earlier, Cycle.steady(plan), limit, carried, carried)
}

// ## What a check finds is real

pub proof fn shows_after_lead_in(junction: Junction, cycle: Cycle, limit: Limit, span: Span) {
  require cycle.is_in(junction), not limit.is_unserved(junction, cycle.previous)
  require limit.is_broken_at(
    cycle_greens(junction, cycle),
    closing_greens(junction, cycle.previous),
    limit.steady_carried(junction, cycle.previous),
    span.end,
    span.seconds,
  )

  spec lead_in = cycle_greens(junction, Cycle.steady(cycle.previous))
  spec end = lead_in.size + span.end
  claim is_span(with_lead_in(junction, cycle), limit, end - span.seconds, end)
}

// By induction on the chain, a streak can really be carried if each of its cycles can run.
pub proof fn chained_carry_is_real(
  junction: Junction,
  limit: Limit,
  effects: [Effect],
  plan: Size,
  source: Size,
  seconds: Int,
) {
  require every effect in effects {
    can_run(junction, effect.cycle) and limit.is_effect(junction, effect)
  }

  require streaks.can_leave(effects, plan, source, seconds)
  decreases max(seconds, 0)
  claim limit.can_carry(junction, plan, seconds)

  prove every effect in effects {
    (previous, earlier) = (effect.cycle.previous, seconds - effect.seconds)
    if 0 <= earlier < seconds and streaks.can_leave(effects, previous, source, earlier) {
      limit.can_carry(junction, previous, earlier)
    }
  } by {
    chained_carry_is_real(
      junction,
      limit,
      effects,
      effect.cycle.previous,
      source,
      seconds - effect.seconds,
    )
  }
}

// ## One cycle at a time

// The span that's running is no worse than `carried`, or it's a green that has always been running.
spec fn ends_carrying(greens: [BitSet], limit: Limit, last: BitSet, carried: Int) -> Bool {
  streak = limit.streak(greens, greens.size)
  greens.last() == last
    and if limit.measure is :green {
      streak >= carried or streak == greens.size
    } else {
      streak <= carried
    }
}

proof fn cycle_keeps(
  junction: Junction,
  past: [BitSet],
  cycle: Cycle,
  limit: Limit,
  carried_in: Int,
  carried_out: Int,
) {
  require keeps_limit(past, limit), limit.passes_in(junction, cycle, carried_in), carried_in >= 0
  require past.size == 0
    or ends_carrying(past, limit, closing_greens(junction, cycle.previous), carried_in)
  require if limit.is_endless(junction, cycle.plan) {
    limit.measure is :green and carried_out <= limit.carried_after(junction, cycle, carried_in)
  } else {
    carried_out == limit.steady_carried(junction, cycle.plan)
  }

  spec next = cycle_greens(junction, cycle)
  claim keeps_limit(past + next, limit)
  claim ends_carrying(past + next, limit, closing_greens(junction, cycle.plan), carried_out)

  if not limit.is_endless(junction, cycle.plan) { closing_ignores_opening(junction, cycle, limit) }
}

// Unless every second of a plan counts, what came before it makes no difference to what it carries.
pub proof fn closing_ignores_opening(junction: Junction, cycle: Cycle, limit: Limit) {
  require cycle.is_in(junction), not limit.is_endless(junction, cycle.plan)

  spec greens = cycle_greens(junction, cycle)
  claim limit.streak(greens, greens.size) == limit.steady_carried(junction, cycle.plan)
  claim limit.streak(greens, greens.size) < greens.size

  (steps, own) = (junction.plans[cycle.plan].steps, closing_greens(junction, cycle.plan))
  change_proof.only_openings_differ(
    junction.stages,
    closing_greens(junction, cycle.previous),
    own,
    steps,
  )
  opening_stays_green(junction.stages, own, steps)
  steady = cycle_greens(junction, Cycle.steady(cycle.plan))
  last_break = steady.size - limit.streak(steady, steady.size) - 1
  prove last_break >= steps[0].clearance
  prove not limit.counts(greens[last_break])
}

proof fn opening_stays_green(stages: [Stage], before: BitSet, steps: [Step]) {
  require steps.size > 0, every step in steps { step.stage < stages.size }
  claim steps[0].clearance < steps_greens(stages, before, steps).size
  claim every second in 0..steps[0].clearance {
    steps_greens(stages, before, steps)[second]
      == before.intersection(stages[steps[0].stage].movements)
  }

  if steps.size > 1 { opening_stays_green(stages, before, steps[..steps.size - 1]) }
}
