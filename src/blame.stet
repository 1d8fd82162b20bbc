// What it means for a violation or a caution to be real, and for an entry to be responsible for it.
// These definitions are only for claims, and never run.
import ./audit { Breach, Violation }
import ./cautions { Caution }
import ./clearance { Rule, can_have_been_green, enters_at }
import ./junction { Junction }
import ./lights { Cycle }
import ./source { Entry }
import ./timetable { can_run }

// All that the violation says is true of the junction.
pub spec fn is_real(junction: Junction, violation: Violation) -> Bool {
  match violation {
    :shorter_than_warning(row, needed) => Rule { entry: :conflict(row), needed }.is_stated(junction)
      and needed.seconds < junction.movements[needed.leaving].warning
    :green_together(stage_row, conflict_row) => junction.stages.get(stage_row) is some(stage)
      and junction.conflicts.get(conflict_row) is some(conflict)
      and stage.movements.has(conflict.first)
      and stage.movements.has(conflict.second)
    :wrong_total(row, total) => junction.plans.get(row) is some(plan)
      and total == plan.steps.sum(step => step.clearance + step.green)
      and total != plan.cycle
    :not_one_plan(flaw, days) => flaw.is_real(junction, days)
    :short_clearance(cycle, breach) => can_run(junction, cycle)
      and breach.rule.is_stated(junction)
      and happens_in(junction, cycle, breach)
    :broken_limit(cycle, _) => can_run(junction, cycle)
  }
}

pub spec fn has_violation(junction: Junction) -> Bool {
  any violation: Violation { is_real(junction, violation) }
}

// A movement turns green too soon after the green that it waits for, in this cycle or before it.
pub spec fn happens_in(junction: Junction, cycle: Cycle, breach: Breach) -> Bool {
  require cycle.is_in(junction)

  greens = lights.cycle_greens(junction, cycle)
  (needed, second, gap) = (breach.rule.needed, breach.start.second, breach.start.gap)
  gap < needed.seconds
    and enters_at(greens, lights.closing_greens(junction, cycle.previous), needed, second)
    and match breach.earlier_plan {
      none => gap < second and greens[second - 1 - gap].has(needed.leaving)
      some(plan) =>
        can_have_been_green(junction, needed.leaving, cycle.previous, plan, gap - second)
    }
}

// All that the caution says is true of the junction.
pub spec fn is_real_caution(junction: Junction, caution: Caution) -> Bool {
  caution.change.is_in(junction) and not can_run(junction, caution.change) and match caution.cause {
    :short_clearance(breach) =>
      breach.rule.is_stated(junction) and happens_after_lead_in(junction, caution.change, breach)
    :broken_limit(_) => true
  }
}

// The breach happens whenever the cycle follows a plan that has been repeating.
pub spec fn happens_after_lead_in(junction: Junction, cycle: Cycle, breach: Breach) -> Bool {
  require cycle.is_in(junction)

  lead_in = lights.cycle_greens(junction, Cycle.steady(cycle.previous))
  greens = lights.cycle_greens(junction, cycle)
  (needed, second, gap) = (breach.rule.needed, breach.start.second, breach.start.gap)
  gap < needed.seconds
    and enters_at(greens, lights.closing_greens(junction, cycle.previous), needed, second)
    and match breach.earlier_plan {
      none => gap < second and greens[second - 1 - gap].has(needed.leaving)
      some(plan) =>
        plan == cycle.previous and clearance.was_green(lead_in, needed.leaving, gap - second)
    }
}

// An early green is the fault of the step that gives it. `Flaw.is_real` says which entry a gap or
// an overlap has.
pub spec fn is_responsible(junction: Junction, entry: Entry, violation: Violation) -> Bool {
  match violation {
    :shorter_than_warning(row, _) => entry == :conflict(row)
    :green_together(row, _) => entry == :stage(row)
    :wrong_total(row, _) => entry == :plan(row)
    :not_one_plan(flaw, _) => entry == flaw.entry
    :short_clearance(cycle, breach) => gives_green(junction, entry, cycle, breach)
    :broken_limit(_, _) => entry is :plan(_) | :step(_, _)
  }
}

// The entry is the step that gives this early green.
pub spec fn gives_green(junction: Junction, entry: Entry, cycle: Cycle, breach: Breach) -> Bool {
  entry is :step(row, position)
    and row == cycle.plan
    and junction.plans.get(row) is some(plan)
    and plan.steps.get(position) is some(step)
    and lights.green_start(plan.steps, position) == breach.start.second
    and junction.stages[step.stage].movements.has(breach.rule.needed.entering)
}
