// The terms in which limits.stet states its claims. These definitions never run.
part of limits

pub spec fn Limit.is_stated(self, junction: Junction) -> Bool {
  junction.movements.get(@movement) is some(movement)
    and (if @measure is :green { movement.min_green } else { movement.max_wait }) == @seconds
}

pub spec fn Limit.allows(self, length: Int) -> Bool {
  if @measure is :green { length >= @seconds } else { length <= @seconds }
}

// How many seconds in a row count, just before `end`.
pub spec fn Limit.streak(self, greens: [BitSet], end: Int) -> Int {
  require 0 <= end <= greens.size
  claim 0 <= result <= end and (result == end or not @counts(greens[end - result - 1]))
  claim every second in end - result..end { @counts(greens[second]) }

  if end > 0 and @counts(greens[end - 1]) { @streak(greens, end - 1) + 1 } else { 0 }
}

// The streak, with what was carried into `greens` if it reaches back that far.
pub spec fn Limit.length_at(self, greens: [BitSet], carried: Int, end: Int) -> Int {
  require 0 <= end <= greens.size

  if @streak(greens, end) == end { carried + end } else { @streak(greens, end) }
}

pub spec fn Limit.ends_at(self, greens: [BitSet], before: BitSet, end: Int) -> Bool {
  0 <= end < greens.size
    and not @counts(greens[end])
    and @counts(if end == 0 { before } else { greens[end - 1] })
}

pub spec fn Limit.passes(self, greens: [BitSet], before: BitSet, carried: Int) -> Bool {
  every end in 0..greens.size {
    if @ends_at(greens, before, end) { @allows(@length_at(greens, carried, end)) }
  }
}

// A span of this length ends at this second, and isn't allowed.
pub spec fn Limit.is_broken_at(
  self,
  greens: [BitSet],
  before: BitSet,
  carried: Int,
  end: Int,
  length: Int,
) -> Bool {
  @ends_at(greens, before, end)
    and length == @length_at(greens, carried, end)
    and not @allows(length)
}

pub spec fn Limit.passes_in(self, junction: Junction, cycle: Cycle, carried: Int) -> Bool {
  cycle.is_in(junction)
    and @passes(cycle_greens(junction, cycle), closing_greens(junction, cycle.previous), carried)
}

pub spec fn Limit.carried_after(self, junction: Junction, cycle: Cycle, carried: Int) -> Int {
  require cycle.is_in(junction)

  greens = cycle_greens(junction, cycle)
  @length_at(greens, carried, greens.size)
}

// Every second counts while the plan repeats.
pub spec fn Limit.is_endless(self, junction: Junction, plan: Size) -> Bool {
  require plan < junction.plans.size

  greens = cycle_greens(junction, Cycle.steady(plan))
  @streak(greens, greens.size) == greens.size
}

pub spec fn Limit.is_unserved(self, junction: Junction, plan: Size) -> Bool {
  require plan < junction.plans.size

  @measure is :wait and @is_endless(junction, plan)
}

// What a plan carries out of its cycle, once it has been repeating.
pub spec fn Limit.steady_carried(self, junction: Junction, plan: Size) -> Int {
  require plan < junction.plans.size

  greens = cycle_greens(junction, Cycle.steady(plan))
  if @is_endless(junction, plan) { endless } else { @streak(greens, greens.size) }
}

pub spec fn Limit.passes_after_lead_in(self, junction: Junction, cycle: Cycle) -> Bool {
  cycle.is_in(junction) and @passes_in(junction, cycle, @steady_carried(junction, cycle.previous))
}

pub spec fn Limit.passes_alone(self, junction: Junction, plan: Size) -> Bool {
  @passes_after_lead_in(junction, Cycle.steady(plan)) and not @is_unserved(junction, plan)
}

// Some sequence of cycles that can run ends with one of `plan`, and exactly this many of its last
// seconds count.
pub spec fn Limit.can_carry(self, junction: Junction, plan: Size, seconds: Int) -> Bool {
  decreases max(seconds, -1) + 1

  seconds >= 0 and any previous in 0..junction.plans.size {
    can_run(junction, Cycle { previous, plan }) and {
      greens = cycle_greens(junction, Cycle { previous, plan })
      if @streak(greens, greens.size) < greens.size {
        seconds == @streak(greens, greens.size)
      } else {
        @can_carry(junction, previous, seconds - greens.size)
      }
    }
  }
}

// Each plan carries what it does when it repeats, unless it's green throughout and can carry less.
pub spec fn Limit.are_carried(self, junction: Junction, carried: [Size]) -> Bool {
  carried.size == junction.plans.size and every plan in 0..carried.size {
    carried[plan] == @steady_carried(junction, plan)
      or (@measure is :green
        and @is_endless(junction, plan)
        and carried[plan] < endless
        and @can_carry(junction, plan, carried[plan]))
  }
}

pub spec fn Limit.are_steady(self, junction: Junction, carried: [Size]) -> Bool {
  carried.size == junction.plans.size
    and every plan in 0..carried.size { carried[plan] == @steady_carried(junction, plan) }
}

// None of these cycles leaves a shorter green than the one that's recorded.
pub spec fn Limit.allows_for(self, junction: Junction, cycles: [Cycle], carried: [Size]) -> Bool {
  @are_carried(junction, carried)
    and (cycles.size > 0 or @are_steady(junction, carried))
    and every cycle in cycles {
      cycle.is_in(junction)
        and if @measure is :green and @is_endless(junction, cycle.plan) {
          carried[cycle.plan] <= @carried_after(junction, cycle, carried[cycle.previous])
        }
    }
}

// It's what the plan has to report by itself.
pub spec fn Limit.is_verdict(self, junction: Junction, plan: Size, found: Lapse?) -> Bool {
  lapse = found else return @passes_alone(junction, plan)
  not @passes_alone(junction, plan)
    and lapse.limit == self
    and (lapse.span is none) == @is_unserved(junction, plan)
    and blame.lapses_after_lead_in(junction, Cycle.steady(plan), lapse)
}

pub spec fn Check.is_accurate(self, junction: Junction) -> Bool {
  @limit.is_stated(junction)
    and @limit.are_carried(junction, @carried)
    and @alone.size == junction.plans.size
    and every plan in 0..@alone.size { @limit.is_verdict(junction, plan, @alone[plan]) }
}

pub spec fn are_checks_of(junction: Junction, cycles: [Cycle], checks: [Check]) -> Bool {
  (every check in checks {
    check.is_accurate(junction) and check.limit.allows_for(junction, cycles, check.carried)
  })
    and every limit: Limit {
      if limit.is_stated(junction) {
        any check in checks { check.limit == limit }
      }
    }
}

// What's known of a cycle for which the check reports nothing.
pub spec fn Check.accepts(self, junction: Junction, cycle: Cycle) -> Bool {
  if max(cycle.previous, cycle.plan) >= min(@alone.size, @carried.size) { return false }
  if not cycle.is_change() { return @alone[cycle.plan] is none }
  @alone[cycle.previous] is not none
    or @alone[cycle.plan] is not none
    or @limit.passes_in(junction, cycle, @carried[cycle.previous])
}

spec fn Limit.is_closing(self, greens: [BitSet], closing: Size?) -> Bool {
  streak = @streak(greens, greens.size)
  if closing is some(seconds) {
    seconds == streak and streak < greens.size
  } else {
    streak == greens.size
  }
}

// It's what its cycle does to a streak of the seconds that count.
pub spec fn Limit.is_effect(self, junction: Junction, effect: Effect) -> Bool {
  if not effect.cycle.is_in(junction) { return false }
  greens = cycle_greens(junction, effect.cycle)
  effect.seconds == @streak(greens, greens.size)
    and effect.is_unbroken == (effect.seconds == greens.size)
}
