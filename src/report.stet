// Puts an audit's results into words.
import ./audit { Summary, Violation }
import ./calendar
import ./clearance { Breach }
import ./coverage { Flaw }
import ./fault { Cause, Fault }
import ./junction { BitSet, Junction }
import ./limits { Lapse }
import ./source { Entry, Source }

pub fn violation_text(file_name: Str, source: Source, violation: Violation) -> Text {
  traced_text(file_name, source, violation.entry(source.junction), explanation(source, violation))
}

pub fn caution_text(file_name: Str, source: Source, caution: Fault) -> Text {
  previous = source.junction.plans[caution.cycle.previous]
  var lines = cause_explanation(source, caution.cause)
  lines[0] = "caution: {lines[0]} in the unscheduled change from {previous.name}"
  traced_text(file_name, source, caution.entry(source.junction), lines)
}

// The first line names the responsible entry, and the indented ones explain.
fn traced_text(file_name: Str, source: Source, entry: Entry, lines: [Text]) -> Text {
  "{file_name}: {source.place(entry)}: {entry_name(source.junction, entry)}: {lines.join("\n  ")}"
}

pub fn summary_text(
  file_name: Str,
  junction: Junction,
  summary: Summary,
  caution_count: Size,
) -> Text {
  violations = summary.violation_count.with_noun("violation", "violations")
  plans = junction.plans.size.with_noun("plan", "plans")
  changes = match summary.change_count {
    some(count) => " and {count.with_noun("plan change", "plan changes")}"
    none => "; plan changes aren't audited until the cycles and the week add up"
  }

  text = "{file_name}: {violations} in {plans}{changes}"
  if caution_count == 0 { text } else { "{text}; {caution_count.with_noun("caution", "cautions")}" }
}

fn entry_name(junction: Junction, entry: Entry) -> Text {
  match entry {
    :junction => "junction {junction.name}"
    :movement(row) => "movement {junction.movements[row].name}"
    :conflict(row) => "conflict {movement_names(junction, row).join(" ")}"
    :stage(row) => "stage {junction.stages[row].name}"
    :plan(row) => "plan {junction.plans[row].name}"
    :step(row, position) => {
      plan = junction.plans[row]
      "plan {plan.name}, step {position + 1} ({junction.stages[plan.steps[position].stage].name})"
    }
    :schedule(row) => "schedule {junction.schedules[row].name}"
    :period(row) => {
      period = junction.periods[row]
      span = calendar.span_text(period.start, period.end)
      schedule = junction.schedules[period.schedule]
      "schedule {schedule.name}, period {span} ({junction.plans[period.plan].name})"
    }
  }
}

fn movement_names(junction: Junction, conflict_row: Size) -> List<Text> {
  conflict = junction.conflicts[conflict_row]
  [conflict.first, conflict.second].map(movement => junction.movements[movement].name)
}

fn explanation(source: Source, violation: Violation) -> List<Text> {
  junction = source.junction
  match violation {
    :shorter_than_transition(_, needed) => {
      leaving = junction.movements[needed.leaving]
      [
        "the clearance after {leaving.name} is shorter than its {leaving.kind.transition_name}",
        "it's {needed.seconds} s, and the movement at {source.place(:movement(needed.leaving))} has {leaving.transition_seconds} s",
      ]
    }
    :green_together(_, conflict) => [
      "{movement_names(junction, conflict).join(" and ")} are green together",
      "the conflict at {source.place(:conflict(conflict))} forbids that",
    ]
    :wrong_total(plan, total) => [
      "its greens and clearances add up to {total} s, but its cycle is {junction.plans[plan].cycle} s",
    ]
    :not_one_plan(flaw, days) => flaw_explanation(source, flaw, days)
    :in_cycle(fault) => {
      var lines = cause_explanation(source, fault.cause)
      lines[0].add(occasion(junction, fault))
      lines
    }
  }
}

fn flaw_explanation(source: Source, flaw: Flaw, days: BitSet) -> List<Text> {
  time = "{calendar.days_text(days)} {calendar.span_text(flaw.start, flaw.end)}"
  match flaw.kind {
    :gap => ["{time} has no plan"]
    :overlap(other) => [
      "{time} is scheduled more than once",
      "it's also in {entry_name(source.junction, :period(other))} at {source.place(:period(other))}",
    ]
  }
}

// Says when a violation happens, unless that's inside a plan's own cycle.
fn occasion(junction: Junction, fault: Fault) -> Text {
  if fault.cycle.is_change() {
    " in the change from {junction.plans[fault.cycle.previous].name}"
  } else if fault.cause is :early_green(breach) and breach.earlier_plan is not none {
    " across the end of the cycle"
  } else {
    ""
  }
}

fn cause_explanation(source: Source, cause: Cause) -> List<Text> {
  match cause {
    :early_green(breach) => breach_explanation(source, breach)
    :broken_limit(lapse) => lapse_explanation(source, lapse)
  }
}

fn breach_explanation(source: Source, breach: Breach) -> List<Text> {
  plans = source.junction.plans
  (rule, second, gap) = (breach.rule, breach.start.second, breach.start.gap)
  leaving = source.junction.movements[rule.leaving()]
  entering = source.junction.movements[rule.entering()]
  (interval, noun, entry) = match rule {
    :clearance(conflict, _) => ("clearance", "conflict", Entry.conflict(conflict))
    :transition(movement, _) => (leaving.kind.transition_name, "movement", Entry.movement(movement))
  }

  earlier = breach.earlier_plan.map(plan => " in plan {plans[plan].name}") else ""
  [
    "the {interval} is {rule.seconds() - gap} s too short",
    "{entering.name} gets green at second {second}, {gap} s after {leaving.name} lost it{earlier}",
    "the {noun} at {source.place(entry)} needs {rule.seconds()} s",
  ]
}

fn lapse_explanation(source: Source, lapse: Lapse) -> List<Text> {
  limit = lapse.limit
  name = source.junction.movements[limit.movement].name
  (adjective, event, demand) = match limit.measure {
    :green => ("short", "loses", "needs")
    :wait => ("long", "gets", "allows a wait of")
  }

  stated = "the movement at {source.place(:movement(limit.movement))} {demand} {limit.seconds} s"
  span = lapse.span else return ["{name} never gets green", stated]
  [
    "the {limit.measure.name} is {limit.excess(span.seconds)} s too {adjective}",
    "{name} {event} green at second {span.end}, after {span.seconds} s",
    stated,
  ]
}
