// Follows a streak from one cycle into the next. That's a movement's seconds in a row with green,
// for a minimum in limits.stet, or without green, for a rest in clearance.stet.
import ./junction { Junction, MovementId, Seconds }
import ./lights { Cycle }

// No clearance or minimum green is longer, so a longer streak counts as this one.
pub const longest: Seconds = 255

// A streak that has lasted this long, since it was last broken in a cycle of `plan`.
pub data Streak { seconds: Seconds, plan: Size }

// What one cycle does to a streak. Its last `seconds` are part of one, and if that's all of them,
// they add to the streak that was already running.
pub data Effect { cycle: Cycle, seconds: Size, is_unbroken: Bool }

pub spec fn Effect.is_accurate(
  self,
  junction: Junction,
  movement: MovementId,
  is_green: Bool,
) -> Bool {
  if not @cycle.is_in(junction) { return false }
  greens = lights.cycle_greens(junction, @cycle)
  start = greens.size - @seconds
  start >= 0
    and @is_unbroken == (start == 0)
    and (@is_unbroken or greens[start - 1].has(movement) != is_green)
    and every second in start..greens.size { greens[second].has(movement) == is_green }
}

pub fn Effect.of(junction: Junction, cycle: Cycle, movement: MovementId, is_green: Bool) -> Effect {
  require cycle.is_in(junction)
  claim result.cycle == cycle and result.is_accurate(junction, movement, is_green)

  greens = lights.expand(junction, cycle)
  match greens.find_last_where(green => green.has(movement) != is_green) {
    some(second) => Effect { cycle, seconds: greens.size - 1 - second, is_unbroken: false }
    none => Effect { cycle, seconds: greens.size, is_unbroken: true }
  }
}

pub fn Effect.streak_after(self, before: Streak) -> Streak {
  if @is_unbroken {
    return Streak { seconds: min(before.seconds + @seconds, longest), plan: before.plan }
  }

  Streak { seconds: min(@seconds, longest), plan: @cycle.plan }
}

// The cycle leaves no shorter a streak than the one that's known for its plan.
pub spec fn Effect.is_settled(self, known: [Streak]) -> Bool {
  @cycle.plan < known.size
    and @cycle.previous < known.size
    and known[@cycle.plan].seconds <= @streak_after(known[@cycle.previous]).seconds
}

// Some chain of these cycles ends with one of `plan`, this long after one of `source` broke a
// streak.
pub spec fn can_leave(effects: [Effect], plan: Size, source: Size, seconds: Int) -> Bool {
  decreases max(seconds, 0)

  any effect in effects {
    effect.cycle.plan == plan
      and if effect.is_unbroken {
        0 < effect.seconds <= seconds
          and can_leave(effects, effect.cycle.previous, source, seconds - effect.seconds)
      } else {
        source == plan and seconds == effect.seconds
      }
  }
}

// Each streak that's short enough to matter is left by some chain of these cycles.
pub spec fn are_real(effects: [Effect], known: [Streak]) -> Bool {
  every plan in 0..known.size {
    streak = known[plan]
    streak.seconds == longest or can_leave(effects, plan, streak.plan, streak.seconds)
  }
}

// Returns, for each plan, the shortest streak that can be running as its cycle ends, however these
// cycles are chained together.
pub fn shortest(plan_count: Size, effects: [Effect]) -> List<Streak> {
  proved require every effect in effects { effect.seconds > 0 or not effect.is_unbroken }
  claim result.size == plan_count and are_real(effects, result)
  claim every effect in effects { effect.is_settled(result) }
  claim terminates

  var known = List.filled_by(plan_count, plan => Streak { seconds: longest, plan })

  // This ends when no cycle leaves a shorter streak than the one that's known.
  loop {
    decreases known.sum(streak => streak.seconds)

    // A streak is only replaced by one that follows a known chain through one more cycle.
    invariant are_real(effects, known)

    spec total = known.sum(streak => streak.seconds)
    var has_changed = false
    for index, effect in effects {
      invariant known.sum(streak => streak.seconds) <= if has_changed { total - 1 } else { total }
      invariant has_changed or every done in effects[..index] { done.is_settled(known) }

      streak = effect.streak_after(known[effect.cycle.previous])
      if streak.seconds < known[effect.cycle.plan].seconds {
        known[effect.cycle.plan] = streak
        has_changed = true
      }
    }

    if not has_changed { return known }
  }
}
