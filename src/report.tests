import ./file_model { File, Form, clock }
import ./input { read_either_form }
import ./plan_text
import ./samples { mill_road_with }

fn report_on(piece: Str, replacement: Str) -> Text {
  source = plan_text.parse(mill_road_with(piece, replacement))
  var text = ""
  _ = audit.run(source.junction, violation => text.add(violation_text("f", source, violation)))
  text.trim_end()
}

expect report_on("stage cross side", "stage cross side\nstage spare turn south") == """
  f: line 20: stage spare: south and turn are green together
    the conflict at line 12 forbids that
  """

expect report_on("clearance 7 back 5", "clearance 3 back 5") == """
  f: line 15: conflict walk turn: the clearance after walk is shorter than its flashing
    it's 3 s, and the movement at line 8 has 4 s
  """

expect report_on("cycle 60", "cycle 62")
  == "f: line 25: plan day: its greens and clearances add up to 60 s, but its cycle is 62 s"

expect report_on("sat-sun", "sat")
  == "f: line 2: junction Mill Road / High Street: sun 00:00-24:00 has no plan"

expect report_on("07:00-09:30", "07:00-09:45") == """
  f: line 38: schedule workday, period 09:30-22:00 (day): mon-fri 09:30-09:45 is scheduled more than once
    it's also in schedule workday, period 07:00-09:45 (peak) at line 37
  """

expect report_on("clearance 8 green 8", "clearance 6 green 10") == """
  f: line 23: plan night, step 2 (cross): the clearance is 2 s too short
    side gets green at second 30, 6 s after walk lost it
    the conflict at line 14 needs 8 s
  """

expect report_on("clearance 7 green 10", "clearance 6 green 11") == """
  f: line 31: plan peak, step 1 (arrow): the clearance is 1 s too short across the end of the cycle
    turn gets green at second 6, 6 s after walk lost it in plan peak
    the conflict at line 15 needs 7 s
  """

test "a clearance that reaches across a whole plan names the plan that had the green" {
  source = plan_text.parse("""
    junction test
    movement walk pedestrian flashing 0
    movement road traffic amber 0
    conflict walk road clearance 200 back 0
    stage walk walk
    stage road road
    stage dark
    plan crossing cycle 30
    step walk clearance 0 green 30
    plan pause cycle 60
    step dark clearance 0 green 60
    plan traffic cycle 30
    step road clearance 4 green 26
    schedule daily mon-sun
    period 00:00-07:00 crossing
    period 07:00-07:01 pause
    period 07:01-24:00 traffic
    """)
  var text = ""
  _ = audit.run(source.junction, violation => text.add(violation_text("f", source, violation)))
  expect text == """
    f: line 13: plan traffic, step 1 (road): the clearance is 136 s too short in the change from pause
      road gets green at second 4, 64 s after walk lost it in plan crossing
      the conflict at line 4 needs 200 s
    """
}

// Returns the entry that a report has to begin with, its name, and any other entry that it cites.
fn subject(junction: Junction, violation: Violation) -> (Entry, Text, Entry?) {
  match violation {
    :shorter_than_transition(row, needed) => {
      conflict = junction.conflicts[row]
      (first, second) = (junction.movements[conflict.first], junction.movements[conflict.second])
      (:conflict(row), "conflict {first.name} {second.name}", :movement(needed.leaving))
    }
    :green_together(row, conflict) =>
      (:stage(row), "stage {junction.stages[row].name}", :conflict(conflict))
    :wrong_total(row, _) => (:plan(row), "plan {junction.plans[row].name}", none)
    :not_one_plan(flaw, _) => {
      cited: Entry? = if flaw.kind is :overlap(other) { :period(other) } else { none }
      (flaw.entry, name_in_week(junction, flaw.entry), cited)
    }
    :in_cycle(Fault { cycle, cause: :early_green(breach) }) => {
      plan = junction.plans[cycle.plan]
      var position = 0, left = breach.start.second
      while left > plan.steps[position].clearance {
        left -= plan.steps[position].clearance + plan.steps[position].green
        position += 1
      }

      stage = junction.stages[plan.steps[position].stage]
      name = "plan {plan.name}, step {position + 1} ({stage.name})"
      pair = [breach.rule.leaving(), breach.rule.entering()]
      conflict = junction.conflicts.find_where(row => pair.has(row.first) and pair.has(row.second))
      cited: Entry = if conflict is some(row) { :conflict(row) } else { :movement(pair[0]) }
      (:step(cycle.plan, position), name, cited)
    }
    :in_cycle(Fault { cycle, cause: :broken_limit(lapse) }) => {
      (plan, cited) = (junction.plans[cycle.plan], Entry.movement(lapse.limit.movement))
      span = lapse.span else return (:plan(cycle.plan), "plan {plan.name}", cited)

      // The step has a green's last second, or the first second after a wait.
      var position = 0, left = if lapse.limit.measure is :green { span.end - 1 } else { span.end }
      while left >= plan.steps[position].clearance + plan.steps[position].green {
        left -= plan.steps[position].clearance + plan.steps[position].green
        position += 1
      }

      stage = junction.stages[plan.steps[position].stage]
      (:step(cycle.plan, position), "plan {plan.name}, step {position + 1} ({stage.name})", cited)
    }
  }
}

fn name_in_week(junction: Junction, entry: Entry) -> Text {
  if entry is :schedule(row) { return "schedule {junction.schedules[row].name}" }
  :period(row) = entry else return "junction {junction.name}"
  period = junction.periods[row]
  (schedule, plan) = (junction.schedules[period.schedule], junction.plans[period.plan])
  "schedule {schedule.name}, period {clock(period.start)}-{clock(period.end)} ({plan.name})"
}

test "in a file of any form, each report has the line, or the row and byte, of its entries" {
  set_time_limit(120s)
  form = each(Form.all)
  var tables = Set<Text>()
  for seed in 0..60 {
    file = File.random(form, seed)
    source = read_either_form(file.bytes)
    _ = audit.run(source.junction, violation => {
      (entry, name, cited) = subject(file.junction, violation)
      lines = violation_text("f", source, violation).lines()
      expect lines[0].starts_with("f: {file.places[entry]}: {name}: ")
      if cited is some(other) {
        expect "{lines[lines.size - 1]} ".contains(" at {file.places[other]} ")
      }

      tables.add("{entry}".cut('(').0)
    })
  }

  // Revision 1 can't have a gap or an overlap, once it has a switch.
  expect tables.size == if form is :revision_1 { 4 } else { 7 }
}
