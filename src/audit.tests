import ./controller_model { Incident, Model, Observations }
import ./plan_text
import ./samples { mill_road, mill_road_with }

// Returns the entry that each violation is traced to.
fn blamed(text: Str) -> List<Entry> {
  junction = plan_text.parse(text).junction
  var entries = List<Entry>()
  summary = run(junction, violation => entries.push(violation.entry(junction)))
  expect summary.violation_count == entries.size
  entries
}

fn summary_of(text: Str) -> Summary {
  run(plan_text.parse(text).junction, _ => {})
}

expect summary_of(mill_road) == Summary { violation_count: 0, change_count: 4 }

test "a stage with a conflict is a violation, even if no plan uses it" {
  expect blamed(mill_road + "stage spare turn south") == [:stage(3)]
}

test "a clearance has to cover the amber" {
  expect blamed(mill_road_with("clearance 4 back 5", "clearance 3 back 5")).is_empty()
  expect blamed(
    mill_road_with("clearance 4 back 5", each("clearance 2 back 5", "clearance 4 back 2"))
  ) == [:conflict(2)]
}

test "a cycle can't be a second too long or too short" {
  expect blamed(mill_road_with("cycle 60", each("cycle 59", "cycle 61"))) == [:plan(1)]
}

test "a short clearance is traced to its step, inside a cycle or across its end" {
  expect blamed(mill_road_with("clearance 8 green 8", "clearance 7 green 9")) == [:step(0, 1)]
  expect blamed(mill_road_with("clearance 7 green 10", "clearance 6 green 11")) == [:step(2, 0)]
}

test "a clearance can reach past a short stage" {
  expect blamed(mill_road_with("walk side clearance 8", "walk side clearance 18")) == [:step(0, 1)]
  expect blamed(mill_road_with("walk side clearance 8", "walk side clearance 19"))
    == [:step(0, 1), :step(1, 2)]
}

test "a plan that's safe alone is a violation only if an unsafe change to it is scheduled" {
  hold = "plan hold cycle 6\nstep cross clearance 5 green 1\n"
  expect blamed(mill_road + hold).is_empty()

  text = mill_road_with("09:30-22:00", "10:00-22:00")
    + hold
    + "schedule extra mon-fri\nperiod 09:30-10:00 hold"
  expect blamed(text) == [:step(3, 0)]
}

test "changes are left out while a cycle or the week doesn't add up" {
  text = each(mill_road_with("cycle 60", "cycle 61"), mill_road_with("sat-sun", "sat"))
  expect summary_of(text) == Summary { violation_count: 1, change_count: none }
}

// What the audit says of a model, in the model's terms.
data Findings {
  predicted: Observations = Observations {},
  short_conflicts: Set<(Int, Int)> = Set(),
}

fn audited(model: Model) -> Findings {
  junction = plan_text.parse(model.plan_text()).junction
  var found = Findings {}
  _ = run(junction, violation => match (violation, violation.entry(junction)) {
    (:shorter_than_warning(_, needed), :conflict(_)) =>
      found.short_conflicts.add((needed.leaving, needed.entering))
    (:green_together(_, _), :stage(row)) => {
      is_used = junction.plans.any(plan => plan.steps.any(step => step.stage == row))
      if is_used { found.predicted.saw_green_together = true }
    }
    (:short_clearance(_, breach), :step(plan, position)) => {
      (leaving, entering) = (breach.needed.leaving, breach.needed.entering)
      found.predicted.note(Incident { plan, position, leaving, entering }, breach.start.gap)
    }
    else => panic("the model's cycles and week add up")
  })

  found
}

test "the audit finds what a simulated controller does" {
  set_time_limit(120s)
  var unsafe_count = 0, cut_warning_count = 0
  for seed in 0..1000 {
    model = Model.random(seed)
    (found, seen) = (audited(model), model.observe())
    if not seen.gaps.is_empty() { unsafe_count += 1 }
    expect found.predicted.saw_green_together == seen.saw_green_together
    if model.has_cycle_shorter_than_a_clearance() {
      // The audit supposes that such a plan may run for just one cycle, so it can find more.
      expect seen.gaps.all(
        (incident, gap) => found.predicted.gaps.get(incident) is some(least) and least <= gap
      )
    } else {
      expect found.predicted.gaps == seen.gaps
    }

    // A green that cuts into amber or flashing is the fault of its step, or else of its conflict.
    expect found.short_conflicts == model.clearances_shorter_than_warnings()
    for pair in seen.cut_warnings {
      if found.predicted.gaps.any((early, _) => (early.leaving, early.entering) == pair) {
        continue
      }

      expect found.short_conflicts.has(pair)
      cut_warning_count += 1
    }
  }

  expect 100 <= unsafe_count <= 300  // Both verdicts have to be well tried.
  expect cut_warning_count >= 5
}
