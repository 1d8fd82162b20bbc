// What it means for a junction to be safe. These definitions are only for claims, and never run.
import ./junction { BitSet, Junction, Movement, MovementId }
import ./lights { Cycle, shows_transition }
import ./timetable { has_one_plan_each_minute, scheduled_plan }

pub type SecondOfWeek = Int where 0 <= it < 604_800

// The rules of SPEC.md and NOTES.md.
pub spec fn is_safe(junction: Junction) -> Bool {
  times_add_up(junction)
    and clearances_cover_transitions(junction)
    and has_one_plan_each_minute(junction)
    and runs_safely(junction)
    and never_cuts_a_transition(junction)
    and always_finishes_transitions(junction)
    and respects_limits(junction)
}

pub spec fn clearances_cover_transitions(junction: Junction) -> Bool {
  every conflict in junction.conflicts {
    conflict.forward >= junction.movements[conflict.first].transition_seconds
      and conflict.back >= junction.movements[conflict.second].transition_seconds
  }
}

pub spec fn times_add_up(junction: Junction) -> Bool {
  every plan in junction.plans {
    plan.steps.sum(step => step.clearance + step.green) == plan.cycle
  }
}

// Whenever the controller starts, and however long it runs, it respects each conflict both ways.
pub spec fn runs_safely(junction: Junction) -> Bool {
  require has_one_plan_each_minute(junction)

  every start in 0..604_800 {
    every cycle_count: Size {
      respects_conflicts(junction, run_greens(junction, start, cycle_count))
    }
  }
}

pub spec fn respects_conflicts(junction: Junction, greens: [BitSet]) -> Bool {
  every conflict in junction.conflicts {
    keeps_clear(greens, conflict.first, conflict.second, conflict.forward)
      and keeps_clear(greens, conflict.second, conflict.first, conflict.back)
  }
}

// `entering` is never green in the same second as `leaving`, or in the `seconds` that follow it.
pub spec fn keeps_clear(
  greens: [BitSet],
  leaving: MovementId,
  entering: MovementId,
  seconds: Int,
) -> Bool {
  every later in 0..greens.size {
    every earlier in 0..=later {
      if greens[earlier].has(leaving) and greens[later].has(entering) { later - earlier > seconds }
    }
  }
}

// Whatever the clearances say, nobody has green while a conflicting movement is amber or flashing.
pub spec fn never_cuts_a_transition(junction: Junction) -> Bool {
  require has_one_plan_each_minute(junction)

  every start in 0..604_800 {
    every cycle_count: Size {
      respects_transitions(junction, run_greens(junction, start, cycle_count))
    }
  }
}

pub spec fn respects_transitions(junction: Junction, greens: [BitSet]) -> Bool {
  every conflict in junction.conflicts {
    (a, b) = (conflict.first, conflict.second)
    every second in 0..greens.size {
      not (greens[second].has(a)
          and shows_transition(greens, b, junction.movements[b].transition_seconds, second))
        and not (greens[second].has(b)
          and shows_transition(greens, a, junction.movements[a].transition_seconds, second))
    }
  }
}

// Nobody gets green again until their own amber or flashing has run out.
pub spec fn always_finishes_transitions(junction: Junction) -> Bool {
  require has_one_plan_each_minute(junction)

  every start in 0..604_800 {
    every cycle_count: Size {
      finishes_transitions(junction, run_greens(junction, start, cycle_count))
    }
  }
}

pub spec fn finishes_transitions(junction: Junction, greens: [BitSet]) -> Bool {
  every movement in 0..junction.movements.size {
    finishes_transition(greens, movement, junction.movements[movement].transition_seconds)
  }
}

// Whenever the movement turns green, it has been off for at least this long.
pub spec fn finishes_transition(greens: [BitSet], movement: MovementId, seconds: Int) -> Bool {
  every later in 1..greens.size {
    if greens[later].has(movement) and not greens[later - 1].has(movement) {
      every earlier in 0..later {
        if greens[earlier].has(movement) { later - earlier > seconds }
      }
    }
  }
}

pub spec fn respects_limits(junction: Junction) -> Bool {
  require has_one_plan_each_minute(junction)

  always_keeps_limits(junction)
    and serves_those_who_wait(junction)
    and never_strands_a_movement(junction)
}

// No green is shorter than its movement's minimum, and no wait is longer than its limit.
pub spec fn always_keeps_limits(junction: Junction) -> Bool {
  require has_one_plan_each_minute(junction)

  every start in 0..604_800 {
    every cycle_count: Size {
      keeps_limits(junction, run_greens(junction, start, cycle_count))
    }
  }
}

pub spec fn keeps_limits(junction: Junction, greens: [BitSet]) -> Bool {
  every id in 0..junction.movements.size { keeps_own_limits(greens, id, junction.movements[id]) }
}

pub spec fn keeps_own_limits(greens: [BitSet], id: MovementId, movement: Movement) -> Bool {
  every end in 0..greens.size {
    every start in 0..end {
      (if movement.min_green is some(least) and is_stretch(greens, id, true, start, end) {
        end - start >= least
      })
        and if movement.max_wait is some(most) and is_stretch(greens, id, false, start, end) {
          end - start <= most
        }
    }
  }
}

// One whole green, or one whole wait, runs from `start` until just before `end`.
pub spec fn is_stretch(
  greens: [BitSet],
  movement: MovementId,
  is_green: Bool,
  start: Int,
  end: Int,
) -> Bool {
  0 < start < end < greens.size
    and greens[start - 1].has(movement) != is_green
    and greens[end].has(movement) != is_green
    and every second in start..end { greens[second].has(movement) == is_green }
}

// A wait that has a limit can't go on forever, whichever plan is running.
pub spec fn serves_those_who_wait(junction: Junction) -> Bool {
  every movement in 0..junction.movements.size {
    every plan in 0..junction.plans.size {
      if junction.movements[movement].max_wait is not none { serves(junction, plan, movement) }
    }
  }
}

pub spec fn serves(junction: Junction, plan: Size, movement: MovementId) -> Bool {
  require plan < junction.plans.size

  any green in lights.cycle_greens(junction, Cycle.steady(plan)) { green.has(movement) }
}

// Whoever just misses a green gets another within their movement's longest wait.
pub spec fn never_strands_a_movement(junction: Junction) -> Bool {
  require has_one_plan_each_minute(junction)

  every start in 0..604_800 {
    every cycle_count: Size {
      strands_nobody(junction, run_greens(junction, start, cycle_count))
    }
  }
}

pub spec fn strands_nobody(junction: Junction, greens: [BitSet]) -> Bool {
  every id in 0..junction.movements.size {
    if junction.movements[id].max_wait is some(most) { returns_to_green(greens, id, most) }
  }
}

pub spec fn returns_to_green(greens: [BitSet], movement: MovementId, most: Size) -> Bool {
  every missed in 0..greens.size - most - 1 {
    if greens[missed].has(movement) { is_green_within(greens, movement, missed + 1, most) }
  }
}

pub spec fn is_green_within(
  greens: [BitSet],
  movement: MovementId,
  from: Int,
  seconds: Int,
) -> Bool {
  any second in 0..greens.size {
    from <= second <= from + seconds and greens[second].has(movement)
  }
}

// No clearance, amber or flashing is cut short.
pub spec fn keeps_every_rule(junction: Junction, greens: [BitSet]) -> Bool {
  respects_conflicts(junction, greens) and finishes_transitions(junction, greens)
}

// A change keeps every rule and limit, however many cycles run before it and after it.
pub spec fn changes_safely(junction: Junction, change: Cycle) -> Bool {
  change.is_in(junction) and every before: Size {
    every after: Size {
      greens = change_greens(junction, change, before, after)
      keeps_every_rule(junction, greens) and keeps_limits(junction, greens)
    }
  }
}

// This goes beyond `is_safe`, since it includes the changes that the schedule can't make.
pub spec fn always_changes_safely(junction: Junction) -> Bool {
  every previous in 0..junction.plans.size {
    every plan in 0..junction.plans.size { changes_safely(junction, Cycle { previous, plan }) }
  }
}

// ## The controller

// The movements that are green in each second of the controller's first cycles. It starts as if its
// first plan had already been running.
pub spec fn run_greens(junction: Junction, start: SecondOfWeek, cycle_count: Int) -> [BitSet] {
  require has_one_plan_each_minute(junction)

  if cycle_count <= 0 { return [] }
  previous = nth_plan(junction, start, max(cycle_count - 2, 0))
  plan = nth_plan(junction, start, cycle_count - 1)
  run_greens(junction, start, cycle_count - 1)
    + lights.cycle_greens(junction, Cycle { previous, plan })
}

// A cycle runs the plan that's scheduled for the second at which it starts. The first is cycle 0.
pub spec fn nth_plan(junction: Junction, start: SecondOfWeek, n: Int) -> Size {
  require has_one_plan_each_minute(junction)
  claim result < junction.plans.size

  scheduled_plan(junction, nth_start(junction, start, n) / 60)
}

pub spec fn nth_start(junction: Junction, start: SecondOfWeek, n: Int) -> SecondOfWeek {
  require has_one_plan_each_minute(junction)

  if n <= 0 { return start }
  previous = nth_start(junction, start, n - 1)
  (previous + junction.plans[scheduled_plan(junction, previous / 60)].cycle) % 604_800
}

// The greens of a change, with this many more cycles of the old plan and of the new one.
pub spec fn change_greens(junction: Junction, change: Cycle, before: Int, after: Int) -> [BitSet] {
  require change.is_in(junction)

  repeated(lights.cycle_greens(junction, Cycle.steady(change.previous)), before)
    + lights.with_lead_in(junction, change)
    + repeated(lights.cycle_greens(junction, Cycle.steady(change.plan)), after)
}

pub spec fn repeated(greens: [BitSet], count: Int) -> [BitSet] {
  claim every green in result { greens.has(green) }

  if count <= 0 { [] } else { repeated(greens, count - 1) + greens }
}
