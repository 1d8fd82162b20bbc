import ./plan_text
import ./samples { mill_road, mill_road_with }

// Returns the entry that each violation is traced to.
fn blamed(text: Str) -> List<Entry> {
  junction = plan_text.parse(text).junction
  var entries = List<Entry>()
  summary = run(junction, violation => entries.push(violation.entry(junction)))
  expect summary.violation_count == entries.size
  entries
}

fn summary_of(text: Str) -> Summary {
  run(plan_text.parse(text).junction, _ => {})
}

expect summary_of(mill_road) == Summary { violation_count: 0, change_count: 4 }

test "a stage with a conflict is a violation, even if no plan uses it" {
  expect blamed(mill_road + "stage spare turn south") == [:stage(3)]
}

test "a clearance has to cover the amber" {
  expect blamed(mill_road_with("clearance 4 back 5", "clearance 3 back 5")).is_empty()
  expect blamed(
    mill_road_with("clearance 4 back 5", each("clearance 2 back 5", "clearance 4 back 2"))
  ) == [:conflict(2)]
}

test "a cycle can't be a second too long or too short" {
  expect blamed(mill_road_with("cycle 60", each("cycle 59", "cycle 61"))) == [:plan(1)]
}

test "a short clearance is traced to its step, inside a cycle or across its end" {
  expect blamed(mill_road_with("clearance 8 green 8", "clearance 7 green 9")) == [:step(0, 1)]
  expect blamed(mill_road_with("clearance 7 green 10", "clearance 6 green 11")) == [:step(2, 0)]
}

test "a clearance can reach past a short stage" {
  expect blamed(mill_road_with("walk side clearance 8", "walk side clearance 18")) == [:step(0, 1)]
  expect blamed(mill_road_with("walk side clearance 8", "walk side clearance 19"))
    == [:step(0, 1), :step(1, 2)]
}

test "a plan that's safe alone is a violation only if an unsafe change to it is scheduled" {
  hold = "plan hold cycle 6\nstep cross clearance 5 green 1\n"
  expect blamed(mill_road + hold).is_empty()

  text = mill_road_with("09:30-22:00", "10:00-22:00")
    + hold
    + "schedule extra mon-fri\nperiod 09:30-10:00 hold"
  expect blamed(text) == [:step(3, 0)]
}

test "changes are left out while a cycle or the week doesn't add up" {
  text = each(mill_road_with("cycle 60", "cycle 61"), mill_road_with("sat-sun", "sat"))
  expect summary_of(text) == Summary { violation_count: 1, change_count: none }
}
