// Expands a plan's steps into the movements that are green in each second.
import ./junction { BitSet, Junction, MovementId, Stage, Step }

// One cycle of `plan` that follows a cycle of `previous`. Those differ at a change of plan.
pub data Cycle { previous: Size, plan: Size }

pub fn Cycle.steady(plan: Size) -> Cycle { Cycle { previous: plan, plan } }

pub fn Cycle.is_change(self) -> Bool { @previous != @plan }

pub fn Cycle.is_in(self, junction: Junction) -> Bool {
  @previous < junction.plans.size and @plan < junction.plans.size
}

// Returns the movements that are green as a plan's cycle ends.
pub fn closing_greens(junction: Junction, plan: Size) -> BitSet {
  require plan < junction.plans.size

  steps = junction.plans[plan].steps
  junction.stages[steps[steps.size - 1].stage].movements
}

// The movements that are green in each second of a cycle.
pub spec fn cycle_greens(junction: Junction, cycle: Cycle) -> [BitSet] {
  require cycle.is_in(junction)
  claim result.last() == closing_greens(junction, cycle.plan)

  before = closing_greens(junction, cycle.previous)
  steps_greens(junction.stages, before, junction.plans[cycle.plan].steps)
}

// The greens of a cycle, after those of one cycle of the plan before it.
pub spec fn with_lead_in(junction: Junction, cycle: Cycle) -> [BitSet] {
  require cycle.is_in(junction)

  cycle_greens(junction, Cycle.steady(cycle.previous)) + cycle_greens(junction, cycle)
}

// During a clearance, a movement is green only if it already was, and the next stage has it too.
pub spec fn steps_greens(stages: [Stage], before: BitSet, steps: [Step]) -> [BitSet] {
  require every step in steps { step.stage < stages.size }
  claim result.size == steps.sum(step => step.clearance + step.green)
  claim if steps.last() is some(step) { result.last() == stages[step.stage].movements }

  last = steps.last() else return []
  earlier = steps_greens(stages, before, steps[..steps.size - 1])
  stage = stages[last.stage].movements
  staying = (earlier.last() else before).intersection(stage)
  earlier + held(staying, last.clearance) + held(stage, last.green)
}

pub spec fn held(greens: BitSet, seconds: Size) -> [BitSet] {
  range_list(0, seconds).map(_ => greens)
}

// The movement is amber or flashing, since its green has ended within the last `seconds`.
pub spec fn shows_transition(
  greens: [BitSet],
  movement: MovementId,
  seconds: Int,
  second: Int,
) -> Bool {
  0 <= second < greens.size and not greens[second].has(movement) and any earlier in 0..second {
    greens[earlier].has(movement) and second - earlier <= seconds
  }
}

pub fn expand(junction: Junction, cycle: Cycle) -> List<BitSet> {
  require cycle.is_in(junction)
  claim result == cycle_greens(junction, cycle)

  steps = junction.plans[cycle.plan].steps
  var greens = List<BitSet>(), before = closing_greens(junction, cycle.previous)
  spec opening = before
  for position, step in steps {
    invariant greens == steps_greens(junction.stages, opening, steps[..position])
    invariant before == (greens.last() else opening)

    stage = junction.stages[step.stage].movements
    greens.grow_by(step.clearance, before.intersection(stage))
    greens.grow_by(step.green, stage)
    before = stage
  }

  greens
}

// The second of the cycle at which a step's green starts.
pub spec fn green_start(steps: [Step], position: Int) -> Int {
  require 0 <= position < steps.size

  steps[..position].sum(step => step.clearance + step.green) + steps[position].clearance
}

// A movement only turns green as a step's green starts, and then it's in that step's stage.
pub proof fn greens_start_with_steps(
  stages: [Stage],
  before: BitSet,
  steps: [Step],
  movement: MovementId,
  second: Int,
) {
  require every step in steps { step.stage < stages.size }

  spec greens = steps_greens(stages, before, steps)
  spec turns_green = 0 <= second < greens.size
    and greens[second].has(movement)
    and not (if second == 0 { before } else { greens[second - 1] }).has(movement)
  claim if turns_green {
    any position in 0..steps.size {
      green_start(steps, position) == second
        and stages[steps[position].stage].movements.has(movement)
    }
  }

  if steps.size > 0 {
    greens_start_with_steps(stages, before, steps[..steps.size - 1], movement, second)
  }
}

// A step's green shows just its stage.
pub proof fn step_shows_its_stage(stages: [Stage], before: BitSet, steps: [Step], position: Int) {
  require 0 <= position < steps.size, every step in steps { step.stage < stages.size }

  spec greens = steps_greens(stages, before, steps)
  spec start = green_start(steps, position)
  claim 0 <= start and start + steps[position].green <= greens.size
  claim every second in start..start + steps[position].green {
    greens[second] == stages[steps[position].stage].movements
  }

  if position < steps.size - 1 {
    step_shows_its_stage(stages, before, steps[..steps.size - 1], position)
  }
}

pub fn green_starts(steps: [Step]) -> List<Int> {
  claim result.size == steps.size
  claim every position in 0..steps.size { result[position] == green_start(steps, position) }
  claim every later in 0..result.size {
    every earlier in 0..later { result[earlier] < result[later] }
  }

  var starts = List<Int>(), elapsed = 0
  for step in steps {
    starts.push(elapsed + step.clearance)
    elapsed += step.clearance + step.green
  }

  starts
}
