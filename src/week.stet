// Lists the plans that run on each day, and the changes between them.
import unicode
import ./calendar
import ./junction { BitSet, Junction, MinuteOfDay, minutes_per_day }
import ./lights { Cycle }
import ./timetable { MinuteOfWeek, minutes_per_week }

// `plans` has the plan for each minute of the week.
pub fn describe(junction: Junction, plans: [Size]) -> Text {
  "{periods_table(junction, plans)}\n{changes_table(junction, plans)}".trim_end()
}

// Days that are alike share their rows.
fn periods_table(junction: Junction, plans: [Size]) -> Text {
  var kinds_of_day = Map<List<Size>, BitSet>()
  for day in 0..7 {
    minutes = plans[day * minutes_per_day..(day + 1) * minutes_per_day]
    kinds_of_day.get_or_insert(minutes, BitSet {}).add(day)
  }

  var rows: List<List<Text>> = [["days", "time", "plan", "cycle"]]
  for minutes, days in kinds_of_day {
    var start = 0
    for run in minutes.chunks_by(plan => plan) {
      plan = junction.plans[run[0]]
      heading: Text = if start == 0 { calendar.days_text(days) } else { "" }
      rows.push([heading, calendar.span_text(start, start + run.size), plan.name, "{plan.cycle} s"])
      start += run.size
    }
  }

  unicode.format_table(rows, [:left, :left, :left, :right])
}

fn changes_table(junction: Junction, plans: [Size]) -> Text {
  changes = change_times(junction, plans)
  if changes.is_empty() { return "The plan never changes." }

  var rows: List<List<Text>> = [["from", "to", "due"]]
  for change, times in changes {
    due = times.map((minute, days) => "{calendar.days_text(days)} {calendar.time_text(minute)}")
    rows.push([
      junction.plans[change.previous].name,
      junction.plans[change.plan].name,
      due.join("; "),
    ])
  }

  unicode.format_table(rows, [])
}

// Returns the times at which each change falls due, with the days for each time.
fn change_times(junction: Junction, plans: [Size]) -> Map<Cycle, Map<MinuteOfDay, BitSet>> {
  var changes = Map<Cycle, Map<MinuteOfDay, BitSet>>()
  for minute, previous in plans {
    for next in timetable.ending_minutes(minute, junction.plans[previous].cycle) {
      if plans[next] == previous { continue }
      var due = next
      while plans[minute_before(due)] == plans[next] { due = minute_before(due) }
      edit times = changes.get_or_insert(Cycle { previous, plan: plans[next] }, Map())
      times.get_or_insert(due % minutes_per_day, BitSet {}).add(due / minutes_per_day)
    }
  }

  changes
}

fn minute_before(minute: MinuteOfWeek) -> MinuteOfWeek { (minute - 1).floor_mod(minutes_per_week) }
