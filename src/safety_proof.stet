// Shows that checking each possible cycle by itself is enough for every run of the controller.
import ./clearance { Rest, Rule, has_rested, keeps_rests, never_enters_early }
import ./junction { BitSet, Junction, MovementId, Stage, Step }
import ./lights { Cycle, closing_greens, cycle_greens, steps_greens }
import ./safety { SecondOfWeek, keeps_clear, keeps_every_rule, nth_plan, run_greens, runs_safely }
import ./timetable { has_every_cycle, has_one_plan_each_minute }

// ## What the audit checks

pub spec fn has_both(greens: BitSet, rule: Rule) -> Bool {
  rule is :clearance(_, needed) and greens.has(needed.leaving) and greens.has(needed.entering)
}

pub spec fn stages_are_safe(junction: Junction) -> Bool {
  every stage in junction.stages { is_safe_stage(junction, stage) }
}

pub spec fn is_safe_stage(junction: Junction, stage: Stage) -> Bool {
  every conflict in junction.conflicts {
    not (stage.movements.has(conflict.first) and stage.movements.has(conflict.second))
  }
}

// `rests` has a rest for each movement, after each plan.
pub spec fn rests_hold(junction: Junction, cycles: [Cycle], rests: [List<Rest>]) -> Bool {
  rests.size == 32 and every movement in 0..32 {
    every cycle in cycles { keeps_rests(junction, cycle, movement, rests[movement]) }
  }
}

pub spec fn passes_rule(junction: Junction, cycle: Cycle, rests: [List<Rest>], rule: Rule) -> Bool {
  if not cycle.is_in(junction) { return false }
  by_plan = rests.get(rule.leaving()) else return false
  rest = by_plan.get(cycle.previous) else return false
  before = closing_greens(junction, cycle.previous)
  never_enters_early(cycle_greens(junction, cycle), before, rest.seconds, rule)
}

pub spec fn is_safe_cycle(junction: Junction, cycle: Cycle, rests: [List<Rest>]) -> Bool {
  every rule: Rule {
    if rule.is_stated(junction) { passes_rule(junction, cycle, rests, rule) }
  }
}

// ## Why that's enough

pub spec fn keeps_rule(greens: [BitSet], rule: Rule) -> Bool {
  match rule {
    :clearance(_, needed) => keeps_clear(greens, needed.leaving, needed.entering, needed.seconds)
    :transition(movement, seconds) => safety.finishes_transition(greens, movement, seconds)
  }
}

// This lets the other proofs take one rule at a time.
pub proof fn rules_cover_safety(junction: Junction, greens: [BitSet]) {
  spec keeps_each = every rule: Rule {
    if rule.is_stated(junction) { keeps_rule(greens, rule) }
  }

  claim keeps_every_rule(junction, greens) == keeps_each

  if not keeps_each { return }
  prove every row in 0..junction.conflicts.size {
    [forward, back] = junction.conflicts[row].clearances()
    keeps_rule(greens, :clearance(row, forward)) and keeps_rule(greens, :clearance(row, back))
  }

  prove every row in 0..junction.movements.size {
    safety.finishes_transition(greens, row, junction.movements[row].transition_seconds)
  } by {
    prove Rule.transition(row, junction.movements[row].transition_seconds).is_stated(junction)
  }
}

pub proof fn safe_cycles_make_safe_runs(junction: Junction, cycles: [Cycle], rests: [List<Rest>]) {
  require has_one_plan_each_minute(junction), has_every_cycle(junction, cycles)
  require stages_are_safe(junction), rests_hold(junction, cycles, rests)
  require every cycle in cycles { is_safe_cycle(junction, cycle, rests) }
  claim runs_safely(junction) and safety.always_finishes_transitions(junction)

  prove every start in 0..604_800 {
    every count: Size {
      keeps_every_rule(junction, run_greens(junction, start, count))
    }
  } by {
    greens = run_greens(junction, start, count)
    prove every rule: Rule {
      if rule.is_stated(junction) { keeps_rule(greens, rule) }
    } by {
      run_keeps_clear(junction, cycles, rests, rule, start, count)
    }

    rules_cover_safety(junction, greens)
  }
}

pub proof fn clearances_protect_transitions(junction: Junction) {
  require has_one_plan_each_minute(junction), runs_safely(junction)
  require safety.clearances_cover_transitions(junction)
  claim safety.never_cuts_a_transition(junction)
}

// By induction on the cycles, a run keeps clear, and ends with the rest that's recorded for its
// plan.
proof fn run_keeps_clear(
  junction: Junction,
  cycles: [Cycle],
  rests: [List<Rest>],
  rule: Rule,
  start: SecondOfWeek,
  count: Size,
) {
  require has_one_plan_each_minute(junction), has_every_cycle(junction, cycles)
  require rests_hold(junction, cycles, rests)
  require every stage in junction.stages { not has_both(stage.movements, rule) }
  require every cycle in cycles { passes_rule(junction, cycle, rests, rule) }
  claim keeps_rule(run_greens(junction, start, count), rule)
  claim if count > 0 {
    ends_rested(
      junction,
      run_greens(junction, start, count),
      nth_plan(junction, start, count - 1),
      rule.leaving(),
      rests[rule.leaving()],
    )
  }

  if count == 0 { return }
  run_keeps_clear(junction, cycles, rests, rule, start, count - 1)
  previous = nth_plan(junction, start, max(count - 2, 0))
  cycle = Cycle { previous, plan: nth_plan(junction, start, count - 1) }

  // The newest cycle is one of those that the audit checked.
  prove cycles.has(cycle)

  cycle_keeps_clear(junction, run_greens(junction, start, count - 1), cycle, rests, rule)
}

pub proof fn cycle_keeps_clear(
  junction: Junction,
  past: [BitSet],
  cycle: Cycle,
  rests: [List<Rest>],
  rule: Rule,
) {
  require every stage in junction.stages { not has_both(stage.movements, rule) }
  require passes_rule(junction, cycle, rests, rule), keeps_rule(past, rule)
  require past.size == 0
    or ends_rested(junction, past, cycle.previous, rule.leaving(), rests[rule.leaving()])
  claim keeps_rule(past + cycle_greens(junction, cycle), rule)

  next = cycle_greens(junction, cycle)
  before = closing_greens(junction, cycle.previous)
  rest = rests[rule.leaving()][cycle.previous].seconds
  steps_stay_apart(junction.stages, before, junction.plans[cycle.plan].steps, rule)
  joined_keeps_clear(past, next, before, rest, rule, next.size)
}

spec fn ends_rested(
  junction: Junction,
  greens: [BitSet],
  plan: Size,
  movement: MovementId,
  rests: [Rest],
) -> Bool {
  plan < junction.plans.size
    and plan < rests.size
    and greens.last() == closing_greens(junction, plan)
    and has_rested(greens, movement, rests[plan].seconds)
}

proof fn steps_stay_apart(stages: [Stage], before: BitSet, steps: [Step], rule: Rule) {
  require every step in steps { step.stage < stages.size }
  require every stage in stages { not has_both(stage.movements, rule) }
  claim every greens in steps_greens(stages, before, steps) { not has_both(greens, rule) }

  if steps.size > 0 {
    steps_stay_apart(stages, before, steps[..steps.size - 1], rule)
  }
}

// Adds the next cycle a second at a time. In each, the entering movement's green either starts,
// which was checked, or goes on from a second that was already clear.
proof fn joined_keeps_clear(
  past: [BitSet],
  next: [BitSet],
  before: BitSet,
  rest: Int,
  rule: Rule,
  count: Int,
) {
  require 0 <= count <= next.size, past.size == 0 or past.last() == before
  require keeps_rule(past, rule)
  require has_rested(past, rule.leaving(), rest), never_enters_early(next, before, rest, rule)
  require every greens in next { not has_both(greens, rule) }
  claim keeps_rule(past + next[..count], rule)

  if count == 0 { return }
  joined_keeps_clear(past, next, before, rest, rule, count - 1)
}
