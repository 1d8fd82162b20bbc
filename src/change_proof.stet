// Shows that checking one cycle on each side of a change is enough, however long each plan runs.
import ./clearance { Rest, Rule, has_rested }
import ./junction { BitSet, Junction, MovementId, Stage, Step }
import ./lights { Cycle, closing_greens, cycle_greens, steps_greens, with_lead_in }
import ./limit_proof { limits_are_audited, passes_every_limit }
import ./safety { change_greens, keeps_every_rule, repeated }
import ./safety_proof { keeps_rule, rules_cover_safety, stages_are_safe }
import ./timetable { can_run }

pub spec fn is_safe_after_lead_in(junction: Junction, cycle: Cycle) -> Bool {
  cycle.is_in(junction) and keeps_every_rule(junction, with_lead_in(junction, cycle))
}

// What the audit has shown by the time that cautions are looked for.
pub spec fn is_audited(junction: Junction) -> Bool {
  stages_are_safe(junction) and limits_are_audited(junction) and every cycle: Cycle {
    if can_run(junction, cycle) { is_safe_after_lead_in(junction, cycle) }
  }
}

pub proof fn checked_cycle_is_safe(junction: Junction, cycle: Cycle, rests: [List<Rest>]) {
  require cycle.is_in(junction), stages_are_safe(junction)
  require safety_proof.rests_hold(junction, [Cycle.steady(cycle.previous)], rests)
  require safety_proof.is_safe_cycle(junction, Cycle.steady(cycle.previous), rests)
  require safety_proof.is_safe_cycle(junction, cycle, rests)
  claim is_safe_after_lead_in(junction, cycle)

  steady = Cycle.steady(cycle.previous)
  prove every rule: Rule {
    if rule.is_stated(junction) { keeps_rule(with_lead_in(junction, cycle), rule) }
  } by {
    safety_proof.cycle_keeps_clear(junction, [], steady, rests, rule)
    safety_proof.cycle_keeps_clear(junction, cycle_greens(junction, steady), cycle, rests, rule)
  }

  rules_cover_safety(junction, with_lead_in(junction, cycle))
}

// A change needs no check for a rule that has run out by the time that the old plan ends.
pub proof fn running_rules_are_enough(junction: Junction, change: Cycle, rests: [List<Rest>]) {
  require change.is_in(junction),
    is_audited(junction),
    clearance.all_rests_are_steady(junction, rests)
  require every rule: Rule {
    if rule.is_stated(junction)
        and rests[rule.leaving()][change.previous].seconds < rule.seconds() {
      safety_proof.passes_rule(junction, change, rests, rule)
    }
  }

  claim is_safe_after_lead_in(junction, change)

  lead_in = cycle_greens(junction, Cycle.steady(change.previous))
  prove every rule: Rule {
    if rule.is_stated(junction) { keeps_rule(with_lead_in(junction, change), rule) }
  } by {
    plan_repeats_safely(junction, change.previous, rule)
    if rests[rule.leaving()][change.previous].seconds < rule.seconds() {
      safety_proof.cycle_keeps_clear(junction, lead_in, change, rests, rule)
    } else {
      new_plan_starts_safely(junction, change, rule)
      rested_join_keeps(lead_in, cycle_greens(junction, change), rule)
    }
  }

  rules_cover_safety(junction, with_lead_in(junction, change))
}

pub proof fn first_cycle_is_enough(junction: Junction, change: Cycle) {
  require is_audited(junction), is_safe_after_lead_in(junction, change)
  require passes_every_limit(junction, change)
  claim safety.changes_safely(junction, change)

  limit_proof.change_keeps_every_limit(junction, change)
  prove every before: Size {
    every after: Size {
      keeps_every_rule(junction, change_greens(junction, change, before, after))
    }
  } by {
    greens = change_greens(junction, change, before, after)
    prove every rule: Rule {
      if rule.is_stated(junction) { keeps_rule(greens, rule) }
    } by {
      change_keeps_rule(junction, change, rule, before, after)
    }

    rules_cover_safety(junction, greens)
  }
}

// ## One rule at a time

proof fn change_keeps_rule(
  junction: Junction,
  change: Cycle,
  rule: Rule,
  before: Size,
  after: Size,
) {
  require is_audited(junction), is_safe_after_lead_in(junction, change), rule.is_stated(junction)
  claim keeps_rule(change_greens(junction, change, before, after), rule)

  old_cycle = cycle_greens(junction, Cycle.steady(change.previous))
  first = cycle_greens(junction, change)
  new_cycle = cycle_greens(junction, Cycle.steady(change.plan))
  plan_repeats_safely(junction, change.previous, rule)
  new_plan_starts_safely(junction, change, rule)
  rules_cover_safety(junction, with_lead_in(junction, change))
  repeats_keep_rule([], old_cycle, old_cycle, rule, before)
  overlap_keeps(repeated(old_cycle, before), old_cycle, first, rule)

  // The new plan's later cycles keep it too.
  repeats_keep_rule(repeated(old_cycle, before) + old_cycle, first, new_cycle, rule, after)
}

proof fn plan_repeats_safely(junction: Junction, plan: Size, rule: Rule) {
  require is_audited(junction), plan < junction.plans.size, rule.is_stated(junction)

  spec greens = cycle_greens(junction, Cycle.steady(plan))
  claim keeps_rule(greens + greens, rule) and keeps_rule(greens, rule)

  start_keeps(greens, greens, rule)
}

spec fn is_ever_green(greens: [BitSet], movement: MovementId) -> Bool {
  any green in greens { green.has(movement) }
}

// Leaving aside what came before it, a plan's first cycle is as safe as its others.
proof fn new_plan_starts_safely(junction: Junction, change: Cycle, rule: Rule) {
  require is_audited(junction), change.is_in(junction), rule.is_stated(junction)

  spec first = cycle_greens(junction, change)
  spec steady = cycle_greens(junction, Cycle.steady(change.plan))
  claim keeps_rule(first + steady, rule) and keeps_rule(first, rule)
  claim if is_ever_green(steady, rule.entering()) { is_ever_green(first, rule.entering()) }

  steps = junction.plans[change.plan].steps
  (before, own) = (closing_greens(junction, change.previous), closing_greens(junction, change.plan))

  // The plan keeps the rule as it repeats, and its first cycle differs only in how it opens.
  plan_repeats_safely(junction, change.plan, rule)
  only_openings_differ(junction.stages, before, own, steps)
  other_opening_keeps(steady + steady, first + steady, steps[0].clearance, rule)
}

// Until this second, the same movements are green throughout, and they all stay green in it.
spec fn opens_until(greens: [BitSet], start: Int) -> Bool {
  0 <= start < greens.size and every second in 0..start {
    greens[second] == greens[0] and every movement in 0..32 {
      if greens[second].has(movement) { greens[start].has(movement) }
    }
  }
}

spec fn differ_only_until(a: [BitSet], b: [BitSet], start: Int) -> Bool {
  a.size == b.size
    and opens_until(a, start)
    and opens_until(b, start)
    and every second in start..a.size { a[second] == b[second] }
}

pub proof fn only_openings_differ(stages: [Stage], a: BitSet, b: BitSet, steps: [Step]) {
  require steps.size > 0, every step in steps { step.stage < stages.size }
  claim differ_only_until(
    steps_greens(stages, a, steps),
    steps_greens(stages, b, steps),
    steps[0].clearance,
  )
  claim steps_greens(stages, a, steps)[steps[0].clearance] == stages[steps[0].stage].movements

  if steps.size > 1 { only_openings_differ(stages, a, b, steps[..steps.size - 1]) }
}

proof fn other_opening_keeps(known: [BitSet], other: [BitSet], start: Int, rule: Rule) {
  require keeps_rule(known, rule), differ_only_until(known, other, start)
  claim keeps_rule(other, rule)
}

proof fn repeats_keep_rule(
  past: [BitSet],
  first: [BitSet],
  cycle: [BitSet],
  rule: Rule,
  count: Size,
) {
  require first.size > 0, cycle.size > 0
  require keeps_rule(past + first, rule),
    keeps_rule(first + cycle, rule),
    keeps_rule(cycle + cycle, rule)
  require if is_ever_green(cycle, rule.entering()) { is_ever_green(first, rule.entering()) }
  claim keeps_rule(past + first + repeated(cycle, count), rule)

  if count <= 1 { return }
  repeats_keep_rule(past, first, cycle, rule, count - 1)
  overlap_keeps(past + first + repeated(cycle, count - 2), cycle, cycle, rule)
}

// Two greens on either side of the middle are further apart than one of them is from a green in it.
proof fn overlap_keeps(past: [BitSet], middle: [BitSet], next: [BitSet], rule: Rule) {
  require middle.size > 0, keeps_rule(past + middle, rule), keeps_rule(middle + next, rule)
  require is_ever_green(middle, rule.leaving())
    or is_ever_green(middle, rule.entering())
    or not is_ever_green(past, rule.leaving())
    or not is_ever_green(next, rule.entering())
  claim keeps_rule(past + middle + next, rule)
}

proof fn rested_join_keeps(past: [BitSet], next: [BitSet], rule: Rule) {
  require keeps_rule(past, rule),
    keeps_rule(next, rule),
    has_rested(past, rule.leaving(), rule.seconds())
  claim keeps_rule(past + next, rule)
}

proof fn start_keeps(start: [BitSet], rest: [BitSet], rule: Rule) {
  require keeps_rule(start + rest, rule)
  claim keeps_rule(start, rule)
}
