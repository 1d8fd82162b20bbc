// A slow model of a controller, which ticks through the seconds around Sunday midnight. It's
// written from SPEC.md and NOTES.md, and uses none of the program's code.
import random

const movement_count = 4

// The plan can change in each minute from 23:57 to 00:03, and plan 0 runs for the rest of the week.
const busy_minutes = 6

data Step { stage: Int, clearance: Int, green: Int }

pub type Lamp = green | amber | flashing | red

// After its green, a movement shows this lamp for this long.
data Transition { lamp: Lamp, seconds: Int }

type Phase = green | wait

// `clearances` has the seconds from the first movement's green to the second's, and `limits` has
// the seconds that a movement states for its greens or its waits.
pub type Model {
  transitions: List<Transition>,
  clearances: Map<(Int, Int), Int>,
  stages: List<List<Int>>,
  plans: List<List<Step>>,
  busy_plans: List<Int>,
  limits: Map<(Int, Phase), Int> = Map(),
}

// `entering` got green too soon after `leaving`, in this step of this plan.
pub data Incident { plan: Int, position: Int, leaving: Int, entering: Int }

pub fn Incident.cuts_own_transition(self) -> Bool { @leaving == @entering }

// `gaps` has the shortest gap that was seen for each incident. `cut_transitions` has each movement
// that was amber or flashing as a conflicting one got green, and that other movement.
pub data Observations {
  gaps: Map<Incident, Int> = Map(),
  saw_green_together: Bool = false,
  cut_transitions: Set<(Int, Int)> = Set(),
}

pub fn Observations.note(edit self, incident: Incident, gap: Int) {
  @gaps[incident] = min(gap, @gaps.get(incident) else gap)
}

// Makes cycles of only a few seconds, and moves from one plan to the next in turn. Some clearances
// then reach across a whole plan.
pub fn Model.hurried(seed: Int) -> Model {
  var model = Model.random(seed)
  for edit steps in model.plans {
    for edit step in steps {
      step = Step { ..step, clearance: step.clearance / 3, green: step.green % 2 + 1 }
    }
  }

  model.busy_plans = [1, 2, 0, 1, 2, 0]
  model
}

// Like a hurried model, but with a long first green. Clearances then often reach back across the
// end of a cycle, into different steps of each plan, but never across a whole plan.
pub fn Model.hurried_at_ends(seed: Int) -> Model {
  var model = Model.hurried(seed)
  for edit steps in model.plans { steps[0].green += long_ago }
  model
}

// Never schedules plan 2, or in half of its models plan 1. Cycles are short, and clearances cover
// their transitions, so it's often just a change to or from an unused plan that's unsafe.
pub fn Model.with_unused_plans(seed: Int) -> Model {
  var model = Model.hurried(seed)
  model.busy_plans = [seed % 2, 0, 0, 0, 0, 0]
  for pair in model.clearances.keys() {
    model.clearances[pair] = max(model.clearances[pair], model.transitions[pair.0].seconds)
  }

  model
}

pub fn Model.random(seed: Int) -> Model {
  var rng = random.new(seed), clearances = Map<(Int, Int), Int>()
  for a in 0..movement_count {
    for b in 0..a {
      if rng.chance(0.4) {
        clearances[(a, b)] = rng.below(10)
        clearances[(b, a)] = rng.below(10)
      }
    }
  }

  stages = List.filled_by(4, _ => rng.sample([0, 1, 2, 3], rng.below(3)))
  plans = List.filled_by(3, _ => {
    longest_green = if rng.chance(0.5) { 3 } else { 45 }
    List.filled_by(rng.between(1, 3), _ => Step {
      stage: rng.below(4),
      clearance: rng.below(10),
      green: rng.between(1, longest_green),
    })
  })

  busy_plans = List.filled_by(busy_minutes, _ => rng.below(3))
  transitions = List.filled_by(movement_count, _ => Transition {
    lamp: if rng.chance(0.5) { :amber } else { :flashing },
    seconds: rng.below(5),
  })

  Model { transitions, clearances, stages, plans, busy_plans }
}

fn cycle_length(steps: [Step]) -> Int { steps.sum(step => step.clearance + step.green) }

pub fn Model.has_cycle_shorter_than_a_clearance(self) -> Bool {
  @plans.any(steps => @clearances.any((_, seconds) => cycle_length(steps) < seconds))
}

pub fn Model.clearances_shorter_than_transitions(self) -> Set<(Int, Int)> {
  Set.of(@clearances.keys().filter(pair => @clearances[pair] < @transitions[pair.0].seconds))
}

pub fn Model.plan_text(self) -> Text {
  var text = "junction model\n"
  for movement, transition in @transitions {
    kind = if transition.lamp is :amber { "traffic amber" } else { "pedestrian flashing" }
    text.add("movement {movement} {kind} {transition.seconds}")
    if @limits.get((movement, :green)) is some(least) { text.add(" min-green {least}") }
    if @limits.get((movement, :wait)) is some(most) { text.add(" max-wait {most}") }
    text.add("\n")
  }

  for (a, b), seconds in @clearances {
    if a < b {
      text.add("conflict {a} {b} clearance {seconds} back {@clearances[(b, a)]}\n")
    }
  }

  for row, stage in @stages {
    text.add("stage {row} {stage.map(member => "{member}").join(" ")}\n")
  }

  for row, steps in @plans {
    text.add("plan {row} cycle {cycle_length(steps)}\n")
    for step in steps {
      text.add("step {step.stage} clearance {step.clearance} green {step.green}\n")
    }
  }

  text + """
    schedule sunday sun
    period 00:00-23:57 0
    period 23:57-23:58 {@busy_plans[0]}
    period 23:58-23:59 {@busy_plans[1]}
    period 23:59-24:00 {@busy_plans[2]}
    schedule monday mon
    period 00:00-00:01 {@busy_plans[3]}
    period 00:01-00:02 {@busy_plans[4]}
    period 00:02-00:03 {@busy_plans[5]}
    period 00:03-24:00 0
    schedule others tue-sat
    period 00:00-24:00 0

    """
}

// Runs each plan alone, and then the schedule with a cycle starting at every second near a change.
pub fn Model.observe(self) -> Observations {
  var seen = Observations {}
  for plan in 0..@plans.size { @run(edit seen, 0, _ => plan) }
  for start in -400..busy_minutes * 60 { @run(edit seen, start, now => @scheduled_at(now)) }

  seen
}

fn Model.run(self, edit seen: Observations, start: Int, plan_at: fn(Int) -> Int) {
  var now = start, signals = Signals {}
  while now < start + 200 {
    @run_cycle(edit seen, edit signals, plan_at(now), _ => { now += 1 })
  }
}

// Runs every sequence of plans in which each change is one that the schedule can cause, however few
// cycles there are between those changes.
pub fn Model.observe_any_sequence(self) -> Observations {
  changes = @changes()
  var seen = Observations {}, tried = Set<(Int, Signals)>()
  var waiting = List.filled_by(@plans.size, plan => (plan, Signals {}))
  while waiting.pop() is some((plan, opening)) {
    if tried.has((plan, opening)) { continue }
    tried.add((plan, opening))
    var signals = opening
    @run_cycle(edit seen, edit signals, plan, _ => {})
    for next in 0..@plans.size {
      if next == plan or changes.has((plan, next)) { waiting.push((next, signals)) }
    }
  }

  seen
}

// Runs a cycle of one plan, and then watches a cycle of another, or of the same one.
pub fn Model.observe_cycle(self, previous: Int, plan: Int) -> Observations {
  var earlier = Observations {}, seen = Observations {}, signals = Signals {}
  @run_cycle(edit earlier, edit signals, previous, _ => {})
  @run_cycle(edit seen, edit signals, plan, _ => {})
  seen
}

// Returns each plan that the schedule can run, with each that can follow it.
pub fn Model.changes(self) -> Set<(Int, Int)> {
  var changes = Set<(Int, Int)>()
  for start in -400..busy_minutes * 60 {
    plan = @scheduled_at(start)
    changes.add((plan, @scheduled_at(start + cycle_length(@plans[plan]))))
  }

  changes
}

fn Model.scheduled_at(self, second: Int) -> Int { @busy_plans.get(second.floor_div(60)) else 0 }

// Returns the rows of the stages that hold a conflict, whether or not they're used.
pub fn Model.conflicting_stages(self) -> Set<Int> {
  Set.of(
    List
      .filled_by(@stages.size, row => row)
      .filter(
        row => @clearances.any((pair, _) => @stages[row].has(pair.0) and @stages[row].has(pair.1))
      )
  )
}

// What a controller showed, as each movement's lamp in each second. `start` is the second at which
// the last cycle began.
pub data Film { lamps: List<List<Lamp>>, start: Int }

// Runs one plan until it has settled, and then a cycle of another.
pub fn Model.film(self, previous: Int, plan: Int) -> Film {
  var seen = Observations {}, signals = Signals {}, frames = List<Signals>()
  while frames.size < 200 {
    @run_cycle(edit seen, edit signals, previous, frame => frames.push(frame))
  }

  start = frames.size
  @run_cycle(edit seen, edit signals, plan, frame => frames.push(frame))
  Film {
    lamps: List.filled_by(movement_count, movement => frames.map(frame => @lamp(frame, movement))),
    start,
  }
}

// `entering` got green at this second of a cycle, `gap` seconds after `leaving` lost it.
pub data EarlyGreen { leaving: Int, entering: Int, second: Int, gap: Int, needed: Int }

// Reads the film of a change, for each conflict in file order and then for each movement.
pub fn Model.early_greens(self, previous: Int, plan: Int) -> List<EarlyGreen> {
  var waits = List<(Int, Int, Int)>()
  for (a, b), seconds in @clearances {
    if a < b { waits.extend([(a, b, seconds), (b, a, @clearances[(b, a)])]) }
  }

  for movement, transition in @transitions { waits.push((movement, movement, transition.seconds)) }

  Film { lamps, start } = @film(previous, plan)
  var found = List<EarlyGreen>()
  for (leaving, entering, needed) in waits {
    for now in start..lamps[entering].size {
      if lamps[entering][now] is not :green or lamps[entering][now - 1] is :green { continue }
      last_green = lamps[leaving][..now].find_last_where(lamp => lamp is :green) else continue
      gap = now - last_green - 1
      if gap < needed {
        found.push(EarlyGreen { leaving, entering, second: now - start, gap, needed })
      }
    }
  }

  found
}

// Returns the stage whose green starts in each second of a plan's cycle, if there is one.
pub fn Model.stage_starts(self, plan: Int) -> List<Int?> {
  var starts = List<Int?>()
  for step in @plans[plan] {
    starts.grow_by(step.clearance, none)
    starts.push(step.stage)
    starts.grow_by(step.green - 1, none)
  }

  starts
}

// No clearance or transition is this long, so a movement that's been off for longer counts as this.
const long_ago = 10

// Which movements are green, and for how many whole seconds each one has been off.
data Signals {
  lit: [Bool; movement_count] = [false; movement_count],
  off_for: [Int; movement_count] = [long_ago; movement_count],
}

fn Model.lamp(self, signals: Signals, movement: Int) -> Lamp {
  if signals.lit[movement] { return :green }
  transition = @transitions[movement]
  if signals.off_for[movement] < transition.seconds { transition.lamp } else { :red }
}

// Calls `each_second` with the signals as they are during that second.
fn Model.run_cycle(
  self,
  edit seen: Observations,
  edit signals: Signals,
  plan: Int,
  each_second: fn(Signals),
) {
  for position, step in @plans[plan] {
    stage = @stages[step.stage]
    for movement in 0..movement_count {
      if not stage.has(movement) { signals.lit[movement] = false }
    }

    for tick in 0..step.clearance + step.green {
      if tick == step.clearance {
        @watch_stage_start(edit seen, signals, plan, position)
        for movement in stage { signals.lit[movement] = true }
      }

      each_second(signals)
      for movement, is_lit in signals.lit {
        signals.off_for[movement] = if is_lit {
          0
        } else {
          min(signals.off_for[movement] + 1, long_ago)
        }
      }
    }
  }
}

fn Model.watch_stage_start(
  self,
  edit seen: Observations,
  signals: Signals,
  plan: Int,
  position: Int,
) {
  stage = @stages[@plans[plan][position].stage]
  for (leaving, entering), needed in @clearances {
    if stage.has(entering) and stage.has(leaving) {
      seen.saw_green_together = true
    } else if stage.has(entering) and not signals.lit[entering] {
      gap = signals.off_for[leaving]
      if gap < needed {
        seen.note(Incident { plan, position, leaving, entering }, gap)
      }

      if @lamp(signals, leaving) is not :red { seen.cut_transitions.add((leaving, entering)) }
    }
  }

  for movement in stage {
    if @lamp(signals, movement) is :amber | :flashing {
      incident = Incident { plan, position, leaving: movement, entering: movement }
      seen.note(incident, signals.off_for[movement])
    }
  }
}

// ## Minimum greens and longest waits

// Stages are larger, so a plan often keeps a movement green throughout. Each limit is near the
// worst that the schedule can cause, and in half of the models it's exactly that.
pub fn Model.with_limits(seed: Int) -> Model {
  var model = if seed % 3 == 0 { Model.random(seed) } else { Model.hurried(seed) }
  var rng = random.new(-seed)
  if rng.chance(0.5) { model.busy_plans = [rng.below(2), 0, rng.below(3), 0, 0, 0] }
  model.stages = List.filled_by(4, _ => rng.sample([0, 1, 2, 3], rng.between(2, 3)))
  model.clearances.clear()
  for edit transition in model.transitions { transition.seconds /= 2 }

  (is_exact, stretches) = (rng.chance(0.5), model.stretches_in_any_sequence())
  for movement in 0..movement_count {
    for phase in Phase.all {
      worst = worst_of(stretches, movement, phase)?.seconds else rng.between(1, 20)
      seconds = if is_exact { worst } else { worst + rng.between(-12, 12) }
      is_unserved = phase is :wait and model.plans.any(steps => not model.serves(steps, movement))
      if 1 <= seconds <= 255 and not (is_exact and is_unserved) and rng.chance(0.8) {
        model.limits[(movement, phase)] = seconds
      }
    }
  }

  model
}

fn Model.serves(self, steps: [Step], movement: Int) -> Bool {
  steps.any(step => @stages[step.stage].has(movement))
}

// A green or a wait that ended at this second of a cycle of `plan`, after a cycle of `previous`.
data Stretch { previous: Int, plan: Int, movement: Int, phase: Phase, end: Int, seconds: Int }

// How long each movement has been green, or not, as a cycle of `plan` ends. That's none if it
// always has been.
data Stopwatch { plan: Int, signals: Signals, elapsed: [Int?; movement_count] }

fn Model.after_repeating(self, plan: Int) -> Stopwatch {
  var seen = Observations {}, signals = Signals {}
  @run_cycle(edit seen, edit signals, plan, _ => {})
  var watch = Stopwatch { plan, signals, elapsed: [none; movement_count] }
  _ = @time_cycle(edit watch, plan)
  watch
}

// Runs one more cycle, and returns the greens and waits that end in it.
fn Model.time_cycle(self, edit watch: Stopwatch, plan: Int) -> List<Stretch> {
  var seen = Observations {}, frames: List<Signals> = [watch.signals], ended = List<Stretch>()
  @run_cycle(edit seen, edit watch.signals, plan, frame => frames.push(frame))
  for end, frame in frames[1..] {
    for movement, was_lit in frames[end].lit {
      if frame.lit[movement] != was_lit {
        phase: Phase = if was_lit { :green } else { :wait }
        if watch.elapsed[movement] is some(seconds) {
          ended.push(Stretch { previous: watch.plan, plan, movement, phase, end, seconds })
        }

        watch.elapsed[movement] = 0
      }

      watch.elapsed[movement] = watch.elapsed[movement].map(seconds => seconds + 1)
    }
  }

  watch.plan = plan
  ended
}

// Starts from each plan repeating, and tries every sequence of the next four cycles. That's enough
// for a green to pass through all the plans.
fn Model.stretches_in_any_sequence(self) -> List<Stretch> {
  changes = @changes()
  var stretches = Set<Stretch>()
  var watches = List.filled_by(@plans.size, plan => @after_repeating(plan))
  for _ in 0..4 {
    var next = Set<Stopwatch>()
    for opening in watches {
      for plan in 0..@plans.size {
        if plan != opening.plan and not changes.has((opening.plan, plan)) { continue }
        var watch = copy opening
        stretches.extend(@time_cycle(edit watch, plan))
        next.add(watch)
      }
    }

    watches = next.keys()
  }

  stretches.keys()
}

fn Model.stretches_after_repeating(self, previous: Int, plan: Int) -> List<Stretch> {
  var watch = @after_repeating(previous), stretches = @time_cycle(edit watch, plan)
  for edit stretch in stretches {
    if previous == plan and stretch.phase is :green and stretch.end == 0 {
      stretch.end = cycle_length(@plans[plan])
    }
  }

  stretches
}

fn Stretch.badness(self) -> Int {
  if @phase is :green { -@seconds } else { @seconds }
}

fn worst_of(stretches: [Stretch], movement: Int, phase: Phase) -> Stretch? {
  own = stretches.filter(stretch => stretch.movement == movement and stretch.phase == phase)
  own.max_by(stretch => (stretch.badness(), -stretch.end))
}

// Returns each report about a limit, without its place or its last line. They're about a plan alone
// if the two are the same.
pub fn Model.limit_reports(self, previous: Int, plan: Int) -> List<Text> {
  (occasion, stretches): (Text, List<Stretch>) = if previous == plan {
    ("", @stretches_after_repeating(plan, plan))
  } else if @changes().has((previous, plan)) {
    all = @stretches_in_any_sequence()
    (
      " in the change from {previous}",
      all.filter(one => one.previous == previous and one.plan == plan),
    )
  } else {
    (" in the unscheduled change from {previous}", @stretches_after_repeating(previous, plan))
  }

  alone = @stretches_after_repeating(previous, previous) + @stretches_after_repeating(plan, plan)
  var reports = List<Text>()
  for (movement, phase), limit in @limits {
    if phase is :wait and not [previous, plan].all(row => @serves(@plans[row], movement)) {
      if previous == plan { reports.push("plan {plan}: {movement} never gets green") }
      continue
    }

    worst = worst_of(stretches, movement, phase) else continue
    is_known = worst_of(alone, movement, phase) is some(own) and own.badness() >= worst.badness()
    is_broken = if phase is :green { worst.seconds < limit } else { worst.seconds > limit }
    if is_broken and (previous == plan or not is_known) {
      reports.push(@limit_report(worst, limit, occasion))
    }
  }

  reports
}

fn Model.limit_report(self, stretch: Stretch, limit: Int, occasion: Str) -> Text {
  var positions = List<Int>()
  for position, step in @plans[stretch.plan] {
    positions.grow_by(step.clearance + step.green, position)
  }

  (position, fault, event) = match stretch.phase {
    :green => (
      positions[max(stretch.end - 1, 0)],
      "green is {limit - stretch.seconds} s too short",
      "loses",
    )
    :wait => (positions[stretch.end], "wait is {stretch.seconds - limit} s too long", "gets")
  }

  step = "plan {stretch.plan}, step {position + 1} ({@plans[stretch.plan][position].stage})"
  "{step}: the {fault}{occasion}\n  {stretch.movement} {event} green at second {stretch.end}, after {stretch.seconds} s"
}
