// Finds the greens that start before a conflicting movement has had its clearance, or before their
// own movement's amber or flashing has run out.
//
// Either can reach across the end of a cycle, and even across several short ones. So each cycle is
// checked against the least rest that each movement can have had before it.
import ./blame
import ./junction { BitSet, Clearance, Junction, MovementId, Seconds }
import ./lights { Cycle }
import ./safety_proof { passes_rule }
import ./source { Entry }
import ./streaks { Effect, Streak }
import ./timetable { can_run }

// How long it is since a movement was green, and the plan in which that was.
pub type Rest = Streak

// What a movement has to wait for before it turns green. That's a conflict's clearance, or the end
// of its own amber or flashing.
pub type Rule =
  | clearance(conflict: Size, needed: Clearance)
  | transition(movement: MovementId, seconds: Seconds)

// Returns the movement from the end of whose green the rule counts.
pub fn Rule.leaving(self) -> MovementId {
  match self {
    :clearance(_, needed) => needed.leaving
    :transition(movement, _) => movement
  }
}

// Returns the movement that has to wait.
pub fn Rule.entering(self) -> MovementId {
  match self {
    :clearance(_, needed) => needed.entering
    :transition(movement, _) => movement
  }
}

pub fn Rule.seconds(self) -> Seconds {
  match self {
    :clearance(_, needed) => needed.seconds
    :transition(_, seconds) => seconds
  }
}

pub spec fn Rule.is_stated(self, junction: Junction) -> Bool {
  match self {
    :clearance(row, needed) => {
      stated = (needed.leaving, needed.entering, needed.seconds)
      junction.conflicts.get(row) is some(conflict)
        and (stated == (conflict.first, conflict.second, conflict.forward)
          or stated == (conflict.second, conflict.first, conflict.back))
    }
    :transition(row, seconds) =>
      junction.movements.get(row) is some(movement) and seconds == movement.transition_seconds
  }
}

// Returns the rules in the order in which their breaches are reported.
pub fn rules_of(junction: Junction) -> List<Rule> {
  claim every rule: Rule { result.has(rule) == rule.is_stated(junction) }

  var rules = List<Rule>()
  for row, conflict in junction.conflicts {
    [forward, back] = conflict.clearances()
    rules.push(:clearance(row, forward))
    rules.push(:clearance(row, back))
  }

  for row, movement in junction.movements {
    rules.push(:transition(row, movement.transition_seconds))
  }

  rules
}

// A green that starts at this second of its cycle, only `gap` seconds after one that it waits for.
pub data EarlyStart { second: Size, gap: Seconds }

// `earlier_plan` is where the earlier green was, or none if that was in the same cycle.
pub data Breach { rule: Rule, start: EarlyStart, earlier_plan: Size? }

// A green that starts early is traced to the step whose clearance leads into it.
pub fn Breach.entry(self, junction: Junction, cycle: Cycle) -> Entry {
  spec turns_green = cycle.is_in(junction)
    and enters_at(
      lights.cycle_greens(junction, cycle),
      lights.closing_greens(junction, cycle.previous),
      @rule,
      @start.second,
    )
  claim if turns_green { blame.gives_green(junction, result, cycle, self) }

  starts = lights.green_starts(junction.plans[cycle.plan].steps)
  prove if turns_green { starts.has(@start.second) } by {
    lights.greens_start_with_steps(
      junction.stages,
      lights.closing_greens(junction, cycle.previous),
      junction.plans[cycle.plan].steps,
      @rule.entering(),
      @start.second,
    )
  }

  position = starts.find(@start.second) else panic("a green starts with its stage")
  :step(cycle.plan, position)
}

// The movement is off for at least the last `rest` seconds.
pub spec fn has_rested(greens: [BitSet], movement: MovementId, rest: Int) -> Bool {
  every second in 0..greens.size {
    if greens[second].has(movement) { greens.size - second > rest }
  }
}

// The entering movement turns green in this second, and not together with a conflicting one.
pub spec fn enters_at(greens: [BitSet], before: BitSet, rule: Rule, second: Int) -> Bool {
  0 <= second < greens.size
    and greens[second].has(rule.entering())
    and (rule is :transition(_, _) or not greens[second].has(rule.leaving()))
    and not (if second == 0 { before } else { greens[second - 1] }).has(rule.entering())
}

// By this second, the leaving movement has been off for as long as the rule asks.
pub spec fn is_cleared_at(greens: [BitSet], rest: Int, rule: Rule, second: Int) -> Bool {
  second <= greens.size and rest + second >= rule.seconds() and every earlier in 0..second {
    if greens[earlier].has(rule.leaving()) { second - earlier > rule.seconds() }
  }
}

pub spec fn never_enters_early(greens: [BitSet], before: BitSet, rest: Int, rule: Rule) -> Bool {
  every second in 0..greens.size {
    if enters_at(greens, before, rule, second) { is_cleared_at(greens, rest, rule, second) }
  }
}

// If the movement has had the previous plan's rest before this cycle, it has this plan's after it.
pub spec fn keeps_rests(
  junction: Junction,
  cycle: Cycle,
  movement: MovementId,
  rests: [Rest],
) -> Bool {
  if not cycle.is_in(junction) or rests.size != junction.plans.size { return false }
  greens = lights.cycle_greens(junction, cycle)
  has_rested(greens, movement, rests[cycle.plan].seconds)
    and rests[cycle.plan].seconds <= rests[cycle.previous].seconds + greens.size
}

// The entering movement turns green too soon, this long after the leaving one was green.
pub spec fn EarlyStart.is_real(
  self,
  greens: [BitSet],
  before: BitSet,
  rest: Int,
  rule: Rule,
) -> Bool {
  enters_at(greens, before, rule, @second)
    and @gap < rule.seconds()
    and if @gap < @second {
      greens[@second - 1 - @gap].has(rule.leaving())
    } else {
      @gap == @second + rest
    }
}

// Some sequence of cycles that can run ends with one of `plan`. The movement is green in that
// sequence, in a cycle of `source`, with this many seconds still to go.
pub spec fn can_have_been_green(
  junction: Junction,
  movement: MovementId,
  plan: Size,
  source: Size,
  seconds: Int,
) -> Bool {
  decreases max(seconds, 0)

  seconds >= 0 and any previous in 0..junction.plans.size {
    can_run(junction, Cycle { previous, plan }) and {
      greens = lights.cycle_greens(junction, Cycle { previous, plan })
      if seconds < greens.size {
        source == plan and greens[greens.size - 1 - seconds].has(movement)
      } else {
        can_have_been_green(junction, movement, previous, source, seconds - greens.size)
      }
    }
  }
}

// Each rest that's short enough to matter can really happen.
pub spec fn rests_are_real(junction: Junction, movement: MovementId, rests: [Rest]) -> Bool {
  every plan in 0..rests.size {
    rest = rests[plan]
    rest.seconds == streaks.longest
      or can_have_been_green(junction, movement, plan, rest.plan, rest.seconds)
  }
}

// The movement is green with this many seconds still to go.
pub spec fn was_green(greens: [BitSet], movement: MovementId, seconds: Int) -> Bool {
  0 <= seconds < greens.size and greens[greens.size - 1 - seconds].has(movement)
}

// Each rest is the one that its plan's own cycle leaves.
pub spec fn rests_are_steady(junction: Junction, movement: MovementId, rests: [Rest]) -> Bool {
  rests.size == junction.plans.size and every plan in 0..rests.size {
    (rest, greens) = (rests[plan], lights.cycle_greens(junction, Cycle.steady(plan)))
    rest.plan == plan
      and has_rested(greens, movement, rest.seconds)
      and (rest.seconds == streaks.longest or was_green(greens, movement, rest.seconds))
  }
}

pub spec fn all_rests_are_steady(junction: Junction, rests: [List<Rest>]) -> Bool {
  rests.size == 32
    and every movement in 0..32 { rests_are_steady(junction, movement, rests[movement]) }
}

// `before` is what was green in the second before `greens`, and `rest` is how long the leaving
// movement had been off by then. Two movements that are green together are their stage's fault, so
// those aren't reported here.
pub fn early_starts(
  greens: [BitSet],
  before: BitSet,
  rest: Seconds,
  rule: Rule,
) -> List<EarlyStart> {
  claim if result.is_empty() { never_enters_early(greens, before, rest, rule) }
  claim every start in result { start.is_real(greens, before, rest, rule) }

  (leaving, entering, needed) = (rule.leaving(), rule.entering(), rule.seconds())
  var found = List<EarlyStart>(), ended = -rest
  for second, green in greens {
    invariant if ended > 0 { greens[ended - 1].has(leaving) } else { ended == -rest }
    invariant every past in 0..second {
      if greens[past].has(leaving) { past < ended }
    }

    earlier = if second == 0 { before } else { greens[second - 1] }
    is_start = green.has(entering) and not earlier.has(entering)
    is_together = green.has(leaving) and rule is :clearance(_, _)
    if is_start and not is_together and second - ended < needed {
      found.push(EarlyStart { second, gap: second - ended })
    }

    if green.has(leaving) { ended = second + 1 }
  }

  found
}

// `rests` has the least rest of each movement, after each plan.
pub fn breaches(
  junction: Junction,
  cycle: Cycle,
  rules: [Rule],
  rests: [List<Rest>],
) -> List<Breach> {
  claim if result.is_empty() {
    every rule in rules { passes_rule(junction, cycle, rests, rule) }
  }

  claim every breach in result { rules.has(breach.rule) }
  claim if rests.size == 32
      and every movement in 0..32 { rests_are_real(junction, movement, rests[movement]) } {
    every breach in result { blame.happens_in(junction, cycle, breach) }
  }

  claim if all_rests_are_steady(junction, rests) {
    every breach in result { blame.happens_after_lead_in(junction, cycle, breach) }
  }

  greens = lights.expand(junction, cycle)
  before = lights.closing_greens(junction, cycle.previous)
  var found = List<Breach>()
  for rule in rules {
    rest = rests[rule.leaving()][cycle.previous]
    for start in early_starts(greens, before, rest.seconds, rule) {
      earlier_plan: Size? = if start.gap >= start.second { rest.plan } else { none }
      found.push(Breach { rule, start, earlier_plan })
    }
  }

  found
}

// Returns, for each plan, the rest that the movement has had once that plan has been repeating.
pub fn steady_rests(junction: Junction, movement: MovementId) -> List<Rest> {
  claim rests_are_steady(junction, movement, result)

  List.filled_by(junction.plans.size, plan => {
    effect = Effect.of(junction, Cycle.steady(plan), movement, is_green: false)
    effect.streak_after(Rest { seconds: streaks.longest, plan })
  })
}

// Returns, for each plan, the least rest that the movement can have had when that plan's cycle
// ends, however these cycles are chained together.
pub fn least_rests(junction: Junction, cycles: [Cycle], movement: MovementId) -> List<Rest> {
  claim every cycle in cycles { keeps_rests(junction, cycle, movement, result) }
  claim if every cycle in cycles { can_run(junction, cycle) } {
    rests_are_real(junction, movement, result)
  }

  claim terminates

  effects = cycles.map(cycle => Effect.of(junction, cycle, movement, is_green: false))
  rests = streaks.shortest(junction.plans.size, effects)
  prove every plan in 0..rests.size {
    rest = rests[plan]
    if rest.seconds < streaks.longest and every cycle in cycles { can_run(junction, cycle) } {
      can_have_been_green(junction, movement, plan, rest.plan, rest.seconds)
    }
  } by {
    chained_rest_is_real(junction, movement, effects, plan, rests[plan].plan, rests[plan].seconds)
  }

  rests
}

// By induction on the chain, a rest can really happen if each of its cycles can run.
proof fn chained_rest_is_real(
  junction: Junction,
  movement: MovementId,
  effects: [Effect],
  plan: Size,
  source: Size,
  seconds: Int,
) {
  require every effect in effects {
    can_run(junction, effect.cycle) and effect.is_accurate(junction, movement, is_green: false)
  }

  require streaks.can_leave(effects, plan, source, seconds)
  decreases max(seconds, 0)
  claim can_have_been_green(junction, movement, plan, source, seconds)

  prove every effect in effects {
    (previous, earlier) = (effect.cycle.previous, seconds - effect.seconds)
    if 0 <= earlier < seconds and streaks.can_leave(effects, previous, source, earlier) {
      can_have_been_green(junction, movement, previous, source, earlier)
    }
  } by {
    chained_rest_is_real(
      junction,
      movement,
      effects,
      effect.cycle.previous,
      source,
      seconds - effect.seconds,
    )
  }
}
