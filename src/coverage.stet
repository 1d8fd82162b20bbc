// Explains why a week has no timetable, by finding the times that have no plan or several.
import ./junction { BitSet, Day, Junction, MinuteOfDay, day_before, minutes_per_day }
import ./source { Entry }
import ./timetable { has_one_plan_each_minute, plan_count }

// A stretch of the day that's wrong because of `entry`.
pub data Flaw { start: MinuteOfDay, end: MinuteOfDay, entry: Entry, kind: FlawKind }

pub type FlawKind = gap | overlap(other_period: Size)

// ## What a flaw means

// The flaw happens on each of these days, and there's at least one.
pub spec fn Flaw.is_real(self, junction: Junction, days: BitSet) -> Bool {
  (any day in 0..7 { days.has(day) }) and every day in 0..7 {
    if days.has(day) { @is_real_on(junction, day) }
  }
}

spec fn Flaw.is_real_on(self, junction: Junction, day: Day) -> Bool {
  @start < @end and match @kind {
    :gap => @meets_no_period(junction, day) and @is_beside_its_entry(junction, day)
    :overlap(other) => @entry is :period(row)
      and row != other
      and @period_began(junction, row, day) is some(later)
      and @period_began(junction, other, day) is some(earlier)
      and earlier <= later
  }
}

spec fn starts_on(junction: Junction, row: Int, day: Day) -> Bool {
  junction.periods.get(row) is some(period) and junction.schedules[period.schedule].days.has(day)
}

spec fn runs_into(junction: Junction, row: Int, day: Day) -> Bool {
  starts_on(junction, row, day_before(day)) and junction.periods[row].is_overnight()
}

// When the period began, if it's in force throughout the flaw. Yesterday's minutes are negative.
spec fn Flaw.period_began(self, junction: Junction, row: Int, day: Day) -> Int? {
  period = try junction.periods.get(row)
  if runs_into(junction, row, day) and @end <= period.end { return period.start - 1440 }
  is_inside = period.start <= @start and (period.is_overnight() or @end <= period.end)
  if starts_on(junction, row, day) and is_inside { period.start } else { none }
}

spec fn Flaw.meets_no_period(self, junction: Junction, day: Day) -> Bool {
  every row in 0..junction.periods.size {
    period = junction.periods[row]
    (if runs_into(junction, row, day) { period.end <= @start })
      and if starts_on(junction, row, day) {
        @end <= period.start or (period.end <= @start and not period.is_overnight())
      }
  }
}

// A gap's entry is the period before it, or else the one after it, or else the day's schedule.
spec fn Flaw.is_beside_its_entry(self, junction: Junction, day: Day) -> Bool {
  is_whole_day = @start == 0 and @end == 1440
  match @entry {
    :period(row) => junction.periods.get(row) is some(period)
      and if @start == 0 {
        starts_on(junction, row, day) and period.start == @end
      } else {
        starts_on(junction, row, if period.is_overnight() { day_before(day) } else { day })
          and period.end == @start
      }
    :schedule(row) =>
      is_whole_day and junction.schedules.get(row) is some(schedule) and schedule.days.has(day)
    :junction => is_whole_day
      and every schedule in junction.schedules { not schedule.days.has(day) }
    else => false
  }
}

pub proof fn flaw_leaves_no_timetable(junction: Junction, flaw: Flaw, days: BitSet) {
  require flaw.is_real(junction, days)
  claim not has_one_plan_each_minute(junction)

  prove every day in 0..7 {
    if flaw.is_real_on(junction, day) { not has_one_plan_each_minute(junction) }
  } by {
    minute = day * 1440 + flaw.start
    if flaw.kind is :overlap(other) and flaw.entry is :period(row) {
      prove plan_count(junction, minute) >= 2
    } else {
      prove plan_count(junction, minute) == 0
    }
  }
}

// ## Finding them

// Returns each flaw once, with the days on which it happens.
pub fn flaws(junction: Junction) -> Map<Flaw, BitSet> {
  claim every flaw, days in result { flaw.is_real(junction, days) }

  var found = Map<Flaw, BitSet>()
  for day in 0..7 {
    invariant every flaw, days in found { flaw.is_real(junction, days) }

    for flaw in flaws_on(junction, day) {
      invariant every known, days in found { known.is_real(junction, days) }

      found.get_or_insert(flaw, BitSet {}).add(day)
    }
  }

  found
}

// A gap is traced to the period before it, or else the one after it. An overlap is traced to the
// period that starts later.
fn flaws_on(junction: Junction, day: Day) -> List<Flaw> {
  claim every flaw in result { flaw.is_real_on(junction, day) }

  runs = runs_on(junction, day)
  first = runs.first() else return [empty_day(junction, day)]

  // `latest` is the period that has reached furthest into the day.
  var found = List<Flaw>(), latest = first.row, reached: MinuteOfDay = 0
  for index, run in runs {
    invariant every done in 0..index { runs[done].end <= reached }
    invariant if index == 0 {
      latest == first.row and reached == 0
    } else {
      any done in 0..index { runs[done].row == latest and runs[done].end == reached }
    }

    (row, start, end) = (run.row, max(run.began, 0), run.end)
    if start > reached {
      found.push(Flaw { start: reached, end: start, entry: :period(latest), kind: :gap })
    } else if start < reached {
      found.push(Flaw {
        start,
        end: min(end, reached),
        entry: :period(row),
        kind: :overlap(latest),
      })
    }

    if end > reached { (latest, reached) = (row, end) }
  }

  if reached < minutes_per_day {
    found.push(Flaw { start: reached, end: minutes_per_day, entry: :period(latest), kind: :gap })
  }

  found
}

// A period as one day sees it. `began` is negative if that was the day before, and `end` is 24:00
// if it runs on into the next. So an overnight period can have two runs in a day.
data Run { row: Size, began: Int, end: MinuteOfDay }

spec fn Run.is_on(self, junction: Junction, day: Day) -> Bool {
  period = junction.periods.get(@row) else return false
  if @began < 0 {
    return runs_into(junction, @row, day) and @began == period.start - 1440 and @end == period.end
  }

  end = if period.is_overnight() { 1440 } else { period.end }
  starts_on(junction, @row, day) and @began == period.start and @end == end
}

// Returns the day's runs, in the order that they began.
fn runs_on(junction: Junction, day: Day) -> List<Run> {
  claim every run in result { run.is_on(junction, day) }
  claim every row in 0..junction.periods.size {
    (if runs_into(junction, row, day) {
      any run in result { run.row == row and run.began < 0 }
    })
      and if starts_on(junction, row, day) {
        any run in result { run.row == row and run.began >= 0 }
      }
  }

  claim every later in 0..result.size {
    every earlier in 0..later {
      result[earlier] != result[later] and result[earlier].began <= result[later].began
    }
  }

  var runs = List<Run>()
  for row, period in junction.periods {
    invariant every run in runs { run.row < row }
    invariant every later in 0..runs.size {
      every earlier in 0..later { runs[earlier] != runs[later] }
    }

    days = junction.schedules[period.schedule].days
    if period.is_overnight() and days.has(day_before(day)) {
      runs.push(Run { row, began: period.start - minutes_per_day, end: period.end })
    }

    if days.has(day) {
      end = if period.is_overnight() { minutes_per_day } else { period.end }
      runs.push(Run { row, began: period.start, end })
    }
  }

  runs.sorted_by(run => run.began)
}

// A day with no periods is traced to its schedule, or to the junction if it has none.
fn empty_day(junction: Junction, day: Day) -> Flaw {
  entry: Entry = match junction.schedules.find_where(schedule => schedule.days.has(day)) {
    some(row) => :schedule(row)
    none => :junction
  }

  Flaw { start: 0, end: minutes_per_day, entry, kind: :gap }
}
