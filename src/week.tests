import random
import ./audit
import ./file_model { clock, day_words }
import ./plan_text
import ./samples { mill_road, mill_road_with }

fn week_of(text: Str) -> Text {
  junction = plan_text.parse(text).junction
  describe(junction, timetable.plans_by_minute(junction) else panic("the week is covered"))
}

expect week_of(mill_road) == """
  days     time         plan   cycle
  mon-fri  00:00-07:00  night   40 s
           07:00-09:30  peak    90 s
           09:30-22:00  day     60 s
           22:00-24:00  night   40 s
  sat-sun  00:00-09:00  night   40 s
           09:00-24:00  day     60 s

  from   to     due
  night  peak   mon-fri 07:00
  peak   day    mon-fri 09:30
  day    night  mon-fri 22:00; mon,sun 00:00
  night  day    sat-sun 09:00
  """

test "a change that skips a short period is listed" {
  text = mill_road_with("09:30-22:00 day", "09:30-09:31 day\nperiod 09:31-22:00 night")
  expect week_of(text).contains("peak   night  mon-fri 09:31\n")
}

test "a week may have just one plan" {
  text = mill_road.cut_text("schedule").0 + "schedule all mon-sun\nperiod 00:00-24:00 day"
  expect week_of(text).ends_with("\n\nThe plan never changes.")
}

// ## A model of a week

// `plans` has the plan for each minute, and `cycles` has each plan's length.
data Week { plans: List<Int>, cycles: List<Int> }

// A change of plan, and the minute of the week at which the new plan's stretch begins.
data Change { from: Int, to: Int, due: Int }

// Some days are alike, and periods of a minute or two are common, most of all around midnight.
fn Week.random(seed: Int) -> Week {
  var rng = random.new(seed)
  kinds_of_day = List.filled_by(rng.between(1, 4), _ => {
    var day = List<Int>()
    for end in [rng.below(8), rng.between(8, 1400), 1440 - rng.below(8)] {
      for _ in 0..rng.below(4) { day.grow_by(rng.between(1, 3), rng.below(4)) }
      day.grow_to(end, rng.below(4))
    }

    while day.size < 1440 { day.grow_by(rng.between(1, 3), rng.below(4)) }
    day.truncate(1440)
    day
  })

  var plans = List<Int>()
  for _ in 0..7 { plans.extend(kinds_of_day[rng.below(kinds_of_day.size)]) }
  edges = [1, 59, 60, 61, 120, 121, 255]
  cycles =
    List.filled_by(4, _ => if rng.chance(0.5) { edges[rng.below(7)] } else { rng.between(1, 255) })
  Week { plans, cycles }
}

// A period is also cut at noon, which shouldn't show. Nor should whether it's cut at midnight.
fn Week.plan_text(self, cuts_at_midnight: Bool = true) -> Text {
  var text = "junction week\nstage dark\n"
  for plan, cycle in @cycles {
    text.add("plan {plan} cycle {cycle}\nstep dark clearance 0 green {cycle}\n")
  }

  cut_every = if cuts_at_midnight { 720 } else { 1440 }
  starts = List
    .filled_by(10_080, minute => minute)
    .filter(
      minute => (minute + 720) % cut_every == 0
        or @plans[minute] != @plans[(minute + 10_079) % 10_080]
    )
  for day, name in day_words {
    text.add("schedule {name} {name}\n")
    for index, start in starts {
      if start / 1440 != day { continue }
      end = (starts[(index + 1) % starts.size] + 1439) % 1440 + 1
      text.add("period {clock(start % 1440)}-{clock(end)} {@plans[start]}\n")
    }
  }

  text
}

// Starts a cycle at every second of the week, and sees which plan runs when it has ended.
fn Week.changes(self) -> Set<Change> {
  var changes = Set<Change>()
  for start in 0..604_800 {
    from = @plans[start / 60]
    var due = (start + @cycles[from]) / 60
    to = @plans[due % 10_080]
    if to == from { continue }
    while @plans[(due - 1) % 10_080] == to { due -= 1 }
    changes.add(Change { from, to, due: due % 10_080 })
  }

  changes
}

// ## Reading the listing back

fn number(word: Str) -> Int { word.to_int() else panic("expected a number") }

fn minute_of(word: Str) -> Int { number(word[..2]) * 60 + number(word[3..]) }

fn days_of(word: Str) -> List<Int> {
  (calendar.parse_days(word) else panic("expected days")).members().map(day => Int(day))
}

// Returns the plans that are listed for each minute of the week, each with its cycle.
fn listed_plans(rows: [Str]) -> List<List<(Int, Int)>> {
  var listed = List.filled(10_080, List<(Int, Int)>()), days = List<Int>()
  for row in rows {
    words = row.words().list()
    if words.size == 5 { days = days_of(words[0]) }
    [span, plan, cycle, "s"] = words.last_items(4) else panic("expected a period")
    for day in days {
      for minute in minute_of(span[..5])..minute_of(span[6..]) {
        listed[day * 1440 + minute].push((number(plan), number(cycle)))
      }
    }
  }

  listed
}

fn listed_changes(rows: [Str]) -> List<Change> {
  var listed = List<Change>()
  for row in rows {
    words = row.words().list()
    (from, to) = (number(words[0]), number(words[1]))
    for time in words[2..].chunks(2) {
      for day in days_of(time[0]) {
        listed.push(Change { from, to, due: day * 1440 + minute_of(time[1].trim_suffix(";")) })
      }
    }
  }

  listed
}

test "the listing has each minute's plan, and just the changes that a controller can make" {
  set_time_limit(120s)
  var skip_count = 0, sunday_night_count = 0
  for seed in 0..100 {
    week = Week.random(seed)
    (periods, some(changes)) =
      week_of(week.plan_text()).cut_text("\n\n") else panic("expected two tables")
    expect listed_plans(periods.lines()[1..])
      == week.plans.map(plan => List.filled(1, (plan, week.cycles[plan])))

    (listed, made) = (listed_changes(changes.lines()[1..]), week.changes())
    expect Set.of(listed) == made and listed.size == made.size
    if made.any(change => week.plans[(change.due + 10_079) % 10_080] != change.from) {
      skip_count += 1
    }

    // The audit checks those same changes.
    summary = audit.run(plan_text.parse(week.plan_text()).junction, _ => {})
    expect summary.violation_count == 0
    expect summary.change_count == Set.of(listed.map(change => (change.from, change.to))).size

    // All of that is the same if periods run past midnight.
    overnight = week.plan_text(cuts_at_midnight: false)
    junction = plan_text.parse(overnight).junction
    expect week_of(overnight) == "{periods}\n\n{changes}"
    expect audit.run(junction, _ => {}) == summary
    sunday_night_count += junction.periods.count(
      period => period.schedule == 6 and period.is_overnight()
    )
  }

  expect skip_count >= 20  // In these weeks, a cycle can outlast a whole period.
  expect sunday_night_count >= 10
}
