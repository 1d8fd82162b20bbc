// What it means for a violation or a caution to be real, and for an entry to be responsible for it.
// These definitions are only for claims, and never run.
import ./audit { Violation }
import ./clearance { Breach, Rule, can_have_been_green, enters_at }
import ./fault { Fault }
import ./junction { Junction }
import ./lights { Cycle }
import ./limit_proof { is_span }
import ./limits { Lapse }
import ./safety
import ./source { Entry }
import ./timetable { can_run }

// All that the violation says is true of the junction.
pub spec fn is_real(junction: Junction, violation: Violation) -> Bool {
  match violation {
    :shorter_than_transition(row, needed) => Rule.clearance(row, needed).is_stated(junction)
      and needed.seconds < junction.movements[needed.leaving].transition_seconds
    :green_together(stage_row, conflict_row) => junction.stages.get(stage_row) is some(stage)
      and junction.conflicts.get(conflict_row) is some(conflict)
      and stage.movements.has(conflict.first)
      and stage.movements.has(conflict.second)
    :wrong_total(row, total) => junction.plans.get(row) is some(plan)
      and total == plan.steps.sum(step => step.clearance + step.green)
      and total != plan.cycle
    :not_one_plan(flaw, days) => flaw.is_real(junction, days)
    :in_cycle(fault) => is_real_fault(junction, fault)
  }
}

pub spec fn is_real_fault(junction: Junction, fault: Fault) -> Bool {
  can_run(junction, fault.cycle) and match fault.cause {
    :early_green(breach) =>
      breach.rule.is_stated(junction) and happens_in(junction, fault.cycle, breach)
    :broken_limit(lapse) =>
      lapse.limit.is_stated(junction) and can_lapse_in(junction, fault.cycle, lapse)
  }
}

pub spec fn has_violation(junction: Junction) -> Bool {
  any violation: Violation { is_real(junction, violation) }
}

// A movement turns green too soon after the green that it waits for, in this cycle or before it.
pub spec fn happens_in(junction: Junction, cycle: Cycle, breach: Breach) -> Bool {
  require cycle.is_in(junction)

  greens = lights.cycle_greens(junction, cycle)
  (rule, second, gap) = (breach.rule, breach.start.second, breach.start.gap)
  gap < rule.seconds()
    and enters_at(greens, lights.closing_greens(junction, cycle.previous), rule, second)
    and match breach.earlier_plan {
      none => gap < second and greens[second - 1 - gap].has(rule.leaving())
      some(plan) =>
        can_have_been_green(junction, rule.leaving(), cycle.previous, plan, gap - second)
    }
}

// All that the caution says is true of the junction.
pub spec fn is_real_caution(junction: Junction, caution: Fault) -> Bool {
  caution.cycle.is_in(junction) and not can_run(junction, caution.cycle) and match caution.cause {
    :early_green(breach) =>
      breach.rule.is_stated(junction) and happens_after_lead_in(junction, caution.cycle, breach)
    :broken_limit(lapse) =>
      lapse.limit.is_stated(junction) and lapses_after_lead_in(junction, caution.cycle, lapse)
  }
}

// The breach happens whenever the cycle follows a plan that has been repeating.
pub spec fn happens_after_lead_in(junction: Junction, cycle: Cycle, breach: Breach) -> Bool {
  require cycle.is_in(junction)

  lead_in = lights.cycle_greens(junction, Cycle.steady(cycle.previous))
  greens = lights.cycle_greens(junction, cycle)
  (rule, second, gap) = (breach.rule, breach.start.second, breach.start.gap)
  gap < rule.seconds()
    and enters_at(greens, lights.closing_greens(junction, cycle.previous), rule, second)
    and match breach.earlier_plan {
      none => gap < second and greens[second - 1 - gap].has(rule.leaving())
      some(plan) =>
        plan == cycle.previous and clearance.was_green(lead_in, rule.leaving(), gap - second)
    }
}

// The lapse happens as a plan repeats, or in a change after some sequence of cycles that can run.
pub spec fn can_lapse_in(junction: Junction, cycle: Cycle, lapse: Lapse) -> Bool {
  require cycle.is_in(junction)

  if not cycle.is_change() { return lapses_after_lead_in(junction, cycle, lapse) }
  (limit, greens) = (lapse.limit, lights.cycle_greens(junction, cycle))
  lapse.span is some(span)
    and not limit.allows(span.seconds)
    and limit.ends_at(greens, lights.closing_greens(junction, cycle.previous), span.end)
    and if limit.streak(greens, span.end) < span.end {
      span.seconds == limit.streak(greens, span.end)
    } else {
      limit.can_carry(junction, cycle.previous, span.seconds - span.end)
    }
}

// The lapse happens whenever the cycle follows a plan that has been repeating.
pub spec fn lapses_after_lead_in(junction: Junction, cycle: Cycle, lapse: Lapse) -> Bool {
  require cycle.is_in(junction)

  limit = lapse.limit
  span = lapse.span
    else return limit.measure is :wait and not safety.serves(junction, cycle.plan, limit.movement)

  // A green that ends with a plan's own cycle is seen at the end of the lead-in.
  lead_in = lights.cycle_greens(junction, Cycle.steady(cycle.previous)).size
  end = if span.end == lead_in and not cycle.is_change() { lead_in } else { lead_in + span.end }
  not limit.allows(span.seconds)
    and is_span(lights.with_lead_in(junction, cycle), limit, end - span.seconds, end)
}

// `Flaw.is_real` says which entry a gap or an overlap has.
pub spec fn is_responsible(junction: Junction, entry: Entry, violation: Violation) -> Bool {
  match violation {
    :shorter_than_transition(row, _) => entry == :conflict(row)
    :green_together(row, _) => entry == :stage(row)
    :wrong_total(row, _) => entry == :plan(row)
    :not_one_plan(flaw, _) => entry == flaw.entry
    :in_cycle(fault) => causes_fault(junction, entry, fault)
  }
}

pub spec fn causes_fault(junction: Junction, entry: Entry, fault: Fault) -> Bool {
  match fault.cause {
    :early_green(breach) => gives_green(junction, entry, fault.cycle, breach)
    :broken_limit(lapse) => causes_lapse(junction, entry, fault.cycle, lapse)
  }
}

// The entry is the step that gives this early green.
pub spec fn gives_green(junction: Junction, entry: Entry, cycle: Cycle, breach: Breach) -> Bool {
  entry is :step(row, position)
    and row == cycle.plan
    and junction.plans.get(row) is some(plan)
    and plan.steps.get(position) is some(step)
    and lights.green_start(plan.steps, position) == breach.start.second
    and junction.stages[step.stage].movements.has(breach.rule.entering())
}

// The entry is the last step of a short green, the step that ends a long wait or cuts a green off
// at second 0, or the plan that gives no green.
pub spec fn causes_lapse(junction: Junction, entry: Entry, cycle: Cycle, lapse: Lapse) -> Bool {
  span = lapse.span else return entry == :plan(cycle.plan)
  is_green = lapse.limit.measure is :green
  if is_green and span.end == 0 { return entry == :step(cycle.plan, 0) }
  entry is :step(row, position)
    and row == cycle.plan
    and junction.plans.get(row) is some(plan)
    and plan.steps.get(position) is some(step)
    and span.end
      == lights.green_start(plan.steps, position) + (if is_green { step.green } else { 0 })
    and junction.stages[step.stage].movements.has(lapse.limit.movement)
}
