import ./controller_model { Incident, Model, Observations }
import ./plan_text
import ./samples { mill_road, mill_road_with }

// Returns the entry that each violation is traced to.
fn blamed(text: Str) -> List<Entry> {
  junction = plan_text.parse(text).junction
  var entries = List<Entry>()
  summary = run(junction, violation => entries.push(violation.entry(junction)))
  expect summary.violation_count == entries.size
  entries
}

fn summary_of(text: Str) -> Summary {
  run(plan_text.parse(text).junction, _ => {})
}

expect summary_of(mill_road) == Summary { violation_count: 0, change_count: 4 }

test "a stage with a conflict is a violation, even if no plan uses it" {
  expect blamed(mill_road + "stage spare turn south") == [:stage(3)]
}

test "a clearance has to cover the amber" {
  expect blamed(mill_road_with("clearance 4 back 5", "clearance 3 back 5")).is_empty()
  expect blamed(
    mill_road_with("clearance 4 back 5", each("clearance 2 back 5", "clearance 4 back 2"))
  ) == [:conflict(2)]
}

test "a cycle can't be a second too long or too short" {
  expect blamed(mill_road_with("cycle 60", each("cycle 59", "cycle 61"))) == [:plan(1)]
}

test "a short clearance is traced to its step, inside a cycle or across its end" {
  expect blamed(mill_road_with("clearance 8 green 8", "clearance 7 green 9")) == [:step(0, 1)]
  expect blamed(mill_road_with("clearance 7 green 10", "clearance 6 green 11")) == [:step(2, 0)]
}

test "a green that's early in its plan's own cycle isn't repeated for a change to that plan" {
  // Three movements get green too soon after side, which ends both night's cycle and day's.
  expect blamed(mill_road_with("clearance 6 green 18", "clearance 5 green 19"))
    == [:step(0, 0), :step(0, 0), :step(0, 0)]
}

test "a clearance can reach past a short stage" {
  expect blamed(mill_road_with("walk side clearance 8", "walk side clearance 18")) == [:step(0, 1)]
  expect blamed(mill_road_with("walk side clearance 8", "walk side clearance 19"))
    == [:step(0, 1), :step(1, 2)]
}

test "a plan that's safe alone is a violation only if an unsafe change to it is scheduled" {
  hold = "plan hold cycle 6\nstep cross clearance 5 green 1\n"
  expect blamed(mill_road + hold).is_empty()

  text = mill_road_with("09:30-22:00", "10:00-22:00")
    + hold
    + "schedule extra mon-fri\nperiod 09:30-10:00 hold"
  expect blamed(text) == [:step(3, 0)]
}

test "transitions that are cut short go by movement, and then by second" {
  text = """
    junction test
    movement a traffic amber 3
    movement b pedestrian flashing 3
    stage a a
    stage b b
    plan p cycle 8
    step b clearance 0 green 2
    step a clearance 0 green 2
    step b clearance 0 green 2
    step a clearance 0 green 2
    schedule daily mon-sun
    period 00:00-24:00 p
    """
  expect blamed(text) == [:step(0, 1), :step(0, 3), :step(0, 0), :step(0, 2)]
}

test "changes are left out while a cycle or the week doesn't add up" {
  text = each(mill_road_with("cycle 60", "cycle 61"), mill_road_with("sat-sun", "sat"))
  expect summary_of(text) == Summary { violation_count: 1, change_count: none }
}

// What the audit says of a model, in the model's terms.
data Findings {
  predicted: Observations = Observations {},
  short_conflicts: Set<(Int, Int)> = Set(),
  conflicting_stages: Set<Int> = Set(),
}

fn audited(model: Model) -> Findings {
  junction = plan_text.parse(model.plan_text()).junction
  var found = Findings {}
  _ = run(junction, violation => match (violation, violation.entry(junction)) {
    (:shorter_than_transition(_, needed), :conflict(_)) =>
      found.short_conflicts.add((needed.leaving, needed.entering))
    (:green_together(_, _), :stage(row)) => {
      found.conflicting_stages.add(row)
      is_used = junction.plans.any(plan => plan.steps.any(step => step.stage == row))
      if is_used { found.predicted.saw_green_together = true }
    }
    (:in_cycle(Fault { cause: :early_green(breach), .. }), :step(plan, position)) => {
      (leaving, entering) = (breach.rule.leaving(), breach.rule.entering())
      found.predicted.note(Incident { plan, position, leaving, entering }, breach.start.gap)
    }
    else => panic("the model's cycles and week add up")
  })

  found
}

// Expects the audit to find just what the model does, and returns what the schedule really caused.
fn compare_with_controller(model: Model) -> Observations {
  (found, seen) = (audited(model), model.observe())
  expect found.predicted.saw_green_together == seen.saw_green_together
  expect found.conflicting_stages == model.conflicting_stages()
  expect found.short_conflicts == model.clearances_shorter_than_transitions()

  // The audit supposes that any plan may run for just one cycle, which only matters if that's
  // short.
  expect found.predicted.gaps == model.observe_any_sequence().gaps
  expect model.has_cycle_shorter_than_a_clearance() or found.predicted.gaps == seen.gaps
  expect seen.gaps.all(
    (incident, gap) => found.predicted.gaps.get(incident) is some(least) and least <= gap
  )

  // A green that cuts into amber or flashing is the fault of its step, or else of its conflict.
  for pair in seen.cut_transitions {
    expect found.predicted.gaps.any((early, _) => (early.leaving, early.entering) == pair)
      or found.short_conflicts.has(pair)
  }

  seen
}

test "the audit finds what a simulated controller does" {
  set_time_limit(120s)
  runs = List.filled_by(1000, seed => compare_with_controller(Model.random(seed)))

  // Both verdicts have to be well tried, and so does a conflict that's only wrong for its amber.
  expect 100
    <= runs.count(seen => seen.gaps.any((early, _) => not early.cuts_own_transition()))
    <= 300
  expect runs.count(seen => seen.gaps.any((early, _) => early.cuts_own_transition())) >= 5
  expect runs.count(seen => seen.gaps.is_empty() and not seen.cut_transitions.is_empty()) >= 5
}

test "with very short cycles, it finds no more than some sequence of plans would cause" {
  set_time_limit(120s)
  var unscheduled_count = 0
  for seed in 0..300 {
    model = Model.hurried(seed)
    if compare_with_controller(model).gaps != audited(model).predicted.gaps {
      unscheduled_count += 1
    }
  }

  expect unscheduled_count >= 5  // These are the models in which that supposition matters.
}

// Returns the gap of each early green that's reported, and expects none to be reported twice.
fn reported_gaps(model: Model) -> Map<(Cycle, Incident), Int> {
  junction = plan_text.parse(model.plan_text()).junction
  var gaps = Map<(Cycle, Incident), Int>()
  _ = run(junction, violation => {
    :in_cycle(Fault { cycle, cause: :early_green(breach) }) = violation else return
    :step(plan, position) = violation.entry(junction) else panic("a breach is traced to a step")
    (leaving, entering) = (breach.rule.leaving(), breach.rule.entering())
    report = (cycle, Incident { plan, position, leaving, entering })
    expect not gaps.has(report)
    gaps[report] = breach.start.gap
  })

  gaps
}

test "a change is blamed for just the greens that come sooner than in the plan's own cycle" {
  set_time_limit(120s)
  var repeat_count = 0, worse_count = 0
  for seed in 0..4000 {
    model = if seed < 1000 { Model.random(seed) } else { Model.hurried_at_ends(seed) }

    // In these, a gap can depend on more than the cycle before. The tests above cover them.
    if model.has_cycle_shorter_than_a_clearance() { continue }
    var expected = Map<(Cycle, Incident), Int>()
    for plan in 0..3 {
      for incident, gap in model.observe_cycle(plan, plan).gaps {
        expected[(Cycle.steady(plan), incident)] = gap
      }
    }

    for (previous, plan) in model.changes() {
      if previous == plan { continue }
      for incident, gap in model.observe_cycle(previous, plan).gaps {
        own_gap = expected.get((Cycle.steady(plan), incident))
        if own_gap is some(known) and known <= gap {
          repeat_count += 1
        } else {
          if own_gap is not none { worse_count += 1 }
          expected[(Cycle { previous, plan }, incident)] = gap
        }
      }
    }

    expect reported_gaps(model) == expected
  }

  expect repeat_count >= 50 and worse_count >= 5
}
