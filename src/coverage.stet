// Explains why a week has no timetable, by finding the times that have no plan or several.
import ./junction { BitSet, Day, Junction, MinuteOfDay, minutes_per_day }
import ./source { Entry }
import ./timetable { has_one_plan_each_minute, is_in_force, plan_count }

// A stretch of the day that's wrong because of `entry`.
pub data Flaw { start: MinuteOfDay, end: MinuteOfDay, entry: Entry, kind: FlawKind }

pub type FlawKind = gap | overlap(other_period: Size)

// ## What a flaw means

// The flaw happens on each of these days, and there's at least one.
pub spec fn Flaw.is_real(self, junction: Junction, days: BitSet) -> Bool {
  (any day in 0..7 { days.has(day) }) and every day in 0..7 {
    if days.has(day) { @is_real_on(junction, day) }
  }
}

spec fn Flaw.is_real_on(self, junction: Junction, day: Day) -> Bool {
  @start < @end and match @kind {
    :gap => @meets_no_period(junction, day) and @is_beside_its_entry(junction, day)
    :overlap(other) => @entry is :period(row)
      and row != other
      and @is_inside(junction, row, day)
      and @is_inside(junction, other, day)
      and junction.periods[other].start <= junction.periods[row].start
  }
}

spec fn runs_on(junction: Junction, row: Int, day: Day) -> Bool {
  junction.periods.get(row) is some(period) and junction.schedules[period.schedule].days.has(day)
}

spec fn Flaw.is_inside(self, junction: Junction, row: Int, day: Day) -> Bool {
  runs_on(junction, row, day)
    and junction.periods[row].start <= @start
    and @end <= junction.periods[row].end
}

spec fn Flaw.meets_no_period(self, junction: Junction, day: Day) -> Bool {
  every row in 0..junction.periods.size {
    period = junction.periods[row]
    if runs_on(junction, row, day) { period.end <= @start or @end <= period.start }
  }
}

// A gap's entry is the period before it, or else the one after it, or else the day's schedule.
spec fn Flaw.is_beside_its_entry(self, junction: Junction, day: Day) -> Bool {
  is_whole_day = @start == 0 and @end == 1440
  match @entry {
    :period(row) => runs_on(junction, row, day)
      and if @start > 0 {
        junction.periods[row].end == @start
      } else {
        junction.periods[row].start == @end
      }
    :schedule(row) =>
      is_whole_day and junction.schedules.get(row) is some(schedule) and schedule.days.has(day)
    :junction => is_whole_day
      and every schedule in junction.schedules { not schedule.days.has(day) }
    else => false
  }
}

pub proof fn flaw_leaves_no_timetable(junction: Junction, flaw: Flaw, days: BitSet) {
  require flaw.is_real(junction, days)
  claim not has_one_plan_each_minute(junction)

  prove every day in 0..7 {
    if flaw.is_real_on(junction, day) { not has_one_plan_each_minute(junction) }
  } by {
    minute = day * 1440 + flaw.start
    if flaw.kind is :overlap(other) and flaw.entry is :period(row) {
      prove plan_count(junction, minute) >= 2
    } else {
      prove plan_count(junction, minute) == 0
    }
  }
}

// ## Finding them

// Returns each flaw once, with the days on which it happens.
pub fn flaws(junction: Junction) -> Map<Flaw, BitSet> {
  claim every flaw, days in result { flaw.is_real(junction, days) }

  var found = Map<Flaw, BitSet>()
  for day in 0..7 {
    invariant every flaw, days in found { flaw.is_real(junction, days) }

    for flaw in flaws_on(junction, day) {
      invariant every known, days in found { known.is_real(junction, days) }

      found.get_or_insert(flaw, BitSet {}).add(day)
    }
  }

  found
}

// A gap is traced to the period before it, or else the one after it. An overlap is traced to the
// period that starts later.
fn flaws_on(junction: Junction, day: Day) -> List<Flaw> {
  claim every flaw in result { flaw.is_real_on(junction, day) }

  periods = junction.periods
  rows = rows_on(junction, day)
  first = rows.first() else return [empty_day(junction, day)]

  // `latest` is the period that has reached furthest into the day.
  var found = List<Flaw>(), latest = first, reached: MinuteOfDay = 0
  for index, row in rows {
    invariant every done in 0..index { periods[rows[done]].end <= reached }
    invariant if index == 0 {
      latest == first and reached == 0
    } else {
      rows[..index].has(latest) and periods[latest].end == reached
    }

    (start, end) = (periods[row].start, periods[row].end)
    if start > reached {
      found.push(Flaw { start: reached, end: start, entry: :period(latest), kind: :gap })
    } else if start < reached {
      found.push(Flaw {
        start,
        end: min(end, reached),
        entry: :period(row),
        kind: :overlap(latest),
      })
    }

    if end > reached { (latest, reached) = (row, end) }
  }

  if reached < minutes_per_day {
    found.push(Flaw { start: reached, end: minutes_per_day, entry: :period(latest), kind: :gap })
  }

  found
}

// Returns the rows of the day's periods, in the order that they start.
fn rows_on(junction: Junction, day: Day) -> List<Int> {
  claim every row in result { runs_on(junction, row, day) }
  claim every row in 0..junction.periods.size {
    if runs_on(junction, row, day) { result.has(row) }
  }

  claim every later in 0..result.size {
    every earlier in 0..later {
      result[earlier] != result[later]
        and junction.periods[result[earlier]].start <= junction.periods[result[later]].start
    }
  }

  periods = junction.periods
  List
    .filled_by(periods.size, row => row)
    .filter(row => junction.schedules[periods[row].schedule].days.has(day))
    .sorted_by(row => periods[row].start)
}

// A day with no periods is traced to its schedule, or to the junction if it has none.
fn empty_day(junction: Junction, day: Day) -> Flaw {
  entry: Entry = match junction.schedules.find_where(schedule => schedule.days.has(day)) {
    some(row) => :schedule(row)
    none => :junction
  }

  Flaw { start: 0, end: minutes_per_day, entry, kind: :gap }
}
