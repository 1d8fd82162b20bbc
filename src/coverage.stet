// Explains why a week has no timetable, by finding the times that have no plan or several.
import ./junction { BitSet, Junction, MinuteOfDay, minutes_per_day }
import ./source { Entry }

// A stretch of the day that's wrong because of `entry`.
pub data Flaw { start: MinuteOfDay, end: MinuteOfDay, entry: Entry, kind: FlawKind }

pub type FlawKind = gap | overlap(other_period: Size)

// Returns each flaw once, with the days on which it happens.
pub fn flaws(junction: Junction) -> Map<Flaw, BitSet> {
  var found = Map<Flaw, BitSet>()
  for day in 0..7 {
    for flaw in flaws_on(junction, day) { found.get_or_insert(flaw, BitSet {}).add(day) }
  }

  found
}

// A gap is traced to the period before it, or else the one after it. An overlap is traced to the
// period that starts later.
fn flaws_on(junction: Junction, day: Int) -> List<Flaw> {
  periods = junction.periods
  rows = List
    .filled_by(periods.size, row => row)
    .filter(row => junction.schedules[periods[row].schedule].days.has(day))
    .sorted_by(row => periods[row].start)
  first = rows.first() else return [empty_day(junction, day)]

  // `latest` is the period that has reached furthest into the day.
  var found = List<Flaw>(), latest = first, reached: MinuteOfDay = 0
  for row in rows {
    (start, end) = (periods[row].start, periods[row].end)
    if start > reached {
      found.push(Flaw { start: reached, end: start, entry: :period(latest), kind: :gap })
    } else if start < reached {
      found.push(Flaw {
        start,
        end: min(end, reached),
        entry: :period(row),
        kind: :overlap(latest),
      })
    }

    if end > reached { (latest, reached) = (row, end) }
  }

  if reached < minutes_per_day {
    found.push(Flaw { start: reached, end: minutes_per_day, entry: :period(latest), kind: :gap })
  }

  found
}

// A day with no periods is traced to its schedule, or to the junction if it has none.
fn empty_day(junction: Junction, day: Int) -> Flaw {
  entry: Entry = match junction.schedules.find_where(schedule => schedule.days.has(day)) {
    some(row) => :schedule(row)
    none => :junction
  }

  Flaw { start: 0, end: minutes_per_day, entry, kind: :gap }
}
