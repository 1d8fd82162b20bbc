// A slow model of a controller, which ticks through the seconds around Sunday midnight. It's
// written from SPEC.md and NOTES.md, and uses none of the program's code.
import random

const movement_count = 4

// The plan can change in each minute from 23:57 to 00:03, and plan 0 runs for the rest of the week.
const busy_minutes = 6

data Step { stage: Int, clearance: Int, green: Int }

pub type Model {
  clearances: Map<(Int, Int), Int>,
  stages: List<List<Int>>,
  plans: List<List<Step>>,
  busy_plans: List<Int>,
}

// `entering` got green too soon after `leaving`, in this step of this plan.
pub data Incident { plan: Int, position: Int, leaving: Int, entering: Int }

// `gaps` has the shortest gap that was seen for each incident.
pub data Observations { gaps: Map<Incident, Int> = Map(), saw_green_together: Bool = false }

pub fn Observations.note(edit self, incident: Incident, gap: Int) {
  @gaps[incident] = min(gap, @gaps.get(incident) else gap)
}

pub fn Model.random(seed: Int) -> Model {
  var rng = random.new(seed), clearances = Map<(Int, Int), Int>()
  for a in 0..movement_count {
    for b in 0..a {
      if rng.chance(0.4) {
        clearances[(a, b)] = rng.below(10)
        clearances[(b, a)] = rng.below(10)
      }
    }
  }

  stages = List.filled_by(4, _ => rng.sample([0, 1, 2, 3], rng.below(3)))
  plans = List.filled_by(3, _ => {
    longest_green = if rng.chance(0.5) { 3 } else { 45 }
    List.filled_by(rng.between(1, 3), _ => Step {
      stage: rng.below(4),
      clearance: rng.below(10),
      green: rng.between(1, longest_green),
    })
  })

  Model { clearances, stages, plans, busy_plans: List.filled_by(busy_minutes, _ => rng.below(3)) }
}

fn cycle_length(steps: [Step]) -> Int { steps.sum(step => step.clearance + step.green) }

pub fn Model.has_cycle_shorter_than_a_clearance(self) -> Bool {
  @plans.any(steps => @clearances.any((_, seconds) => cycle_length(steps) < seconds))
}

pub fn Model.plan_text(self) -> Text {
  var text = "junction model\n"
  for movement in 0..movement_count { text.add("movement {movement} traffic amber 0\n") }
  for (a, b), seconds in @clearances {
    if a < b {
      text.add("conflict {a} {b} clearance {seconds} back {@clearances[(b, a)]}\n")
    }
  }

  for row, stage in @stages {
    text.add("stage {row} {stage.map(member => "{member}").join(" ")}\n")
  }

  for row, steps in @plans {
    text.add("plan {row} cycle {cycle_length(steps)}\n")
    for step in steps {
      text.add("step {step.stage} clearance {step.clearance} green {step.green}\n")
    }
  }

  text + """
    schedule sunday sun
    period 00:00-23:57 0
    period 23:57-23:58 {@busy_plans[0]}
    period 23:58-23:59 {@busy_plans[1]}
    period 23:59-24:00 {@busy_plans[2]}
    schedule monday mon
    period 00:00-00:01 {@busy_plans[3]}
    period 00:01-00:02 {@busy_plans[4]}
    period 00:02-00:03 {@busy_plans[5]}
    period 00:03-24:00 0
    schedule others tue-sat
    period 00:00-24:00 0
    """
}

// Runs each plan alone, and then the schedule with a cycle starting at every second near a change.
pub fn Model.observe(self) -> Observations {
  var seen = Observations {}
  for plan in 0..@plans.size { @run(edit seen, 0, _ => plan) }
  for start in -400..busy_minutes * 60 {
    @run(edit seen, start, now => @busy_plans.get(now.floor_div(60)) else 0)
  }

  seen
}

fn Model.run(self, edit seen: Observations, start: Int, plan_at: fn(Int) -> Int) {
  var now = start, lit = List<Int>(), last_green = List.filled(movement_count, start - 1000)
  while now < start + 200 {
    plan = plan_at(now)
    for position, step in @plans[plan] {
      stage = @stages[step.stage]
      lit.retain(movement => stage.has(movement))
      for tick in 0..step.clearance + step.green {
        if tick == step.clearance {
          for (leaving, entering), needed in @clearances {
            gap = now - last_green[leaving] - 1
            if stage.has(entering) and stage.has(leaving) {
              seen.saw_green_together = true
            } else if stage.has(entering) and not lit.has(entering) and gap < needed {
              seen.note(Incident { plan, position, leaving, entering }, gap)
            }
          }

          lit = copy stage
        }

        for movement in lit { last_green[movement] = now }
        now += 1
      }
    }
  }
}
