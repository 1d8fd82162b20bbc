// Expands a plan's steps into the movements that are green in each second.
import ./junction { BitSet, Junction, Stage, Step }

// One cycle of `plan` that follows a cycle of `previous`. Those differ at a change of plan.
pub data Cycle { previous: Size, plan: Size }

pub fn Cycle.steady(plan: Size) -> Cycle { Cycle { previous: plan, plan } }

pub fn Cycle.is_change(self) -> Bool { @previous != @plan }

pub fn Cycle.is_in(self, junction: Junction) -> Bool {
  @previous < junction.plans.size and @plan < junction.plans.size
}

// Returns the movements that are green as a plan's cycle ends.
pub fn closing_greens(junction: Junction, plan: Size) -> BitSet {
  require plan < junction.plans.size

  steps = junction.plans[plan].steps
  junction.stages[steps[steps.size - 1].stage].movements
}

// Returns the movements that are green in each second of a cycle. During a clearance, those are the
// ones that both the stage before it and the stage after it have.
pub fn expand(junction: Junction, cycle: Cycle) -> List<BitSet> {
  require cycle.is_in(junction)

  var greens = List<BitSet>(), before = closing_greens(junction, cycle.previous)
  for step in junction.plans[cycle.plan].steps {
    stage = junction.stages[step.stage].movements
    greens.grow_by(step.clearance, before.intersection(stage))
    greens.grow_by(step.green, stage)
    before = stage
  }

  greens
}

// Returns the second of the cycle at which each step's green starts.
pub fn green_starts(steps: [Step]) -> List<Int> {
  var starts = List<Int>(), elapsed = 0
  for step in steps {
    starts.push(elapsed + step.clearance)
    elapsed += step.clearance + step.green
  }

  starts
}
