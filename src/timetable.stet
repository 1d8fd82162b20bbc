// Works out which plan is scheduled for each minute of the week, and which changes that can cause.
import ./junction { Junction, Period, PositiveSeconds, minutes_per_day }
import ./lights { Cycle }

pub const minutes_per_week = 7 * minutes_per_day

// Minute 0 begins at midnight on Monday morning.
pub type MinuteOfWeek = Int where 0 <= it < minutes_per_week

pub spec fn is_in_force(junction: Junction, period: Period, minute: MinuteOfWeek) -> Bool {
  day = minute / 1440
  junction.schedules.get(period.schedule) is some(schedule)
    and schedule.days.has(day)
    and day * 1440 + period.start <= minute < day * 1440 + period.end
}

pub spec fn plan_count(junction: Junction, minute: MinuteOfWeek) -> Int {
  junction.periods.count(period => is_in_force(junction, period, minute))
}

pub spec fn has_one_plan_each_minute(junction: Junction) -> Bool {
  every minute in 0..10_080 { plan_count(junction, minute) == 1 }
}

// For each minute of the week, `plans` has the plan of a period that's in force then.
pub spec fn is_timetable(junction: Junction, plans: [Size]) -> Bool {
  plans.size == 10_080 and every minute in 0..10_080 {
    any period in junction.periods {
      is_in_force(junction, period, minute) and period.plan == plans[minute]
    }
  }
}

// Returns the plan for each minute of the week, or none if a minute has no plan or several.
pub fn plans_by_minute(junction: Junction) -> List<Size>? {
  claim (result is not none) == has_one_plan_each_minute(junction)
  claim if result is some(plans) { is_timetable(junction, plans) }

  var plans = List<Size>()
  for minute in 0..minutes_per_week {
    in_force = junction.periods.filter(period => covers(junction, period, minute))
    prove in_force.size == plan_count(junction, minute)
    [only] = in_force else return none
    plans.push(only.plan)
  }

  plans
}

fn covers(junction: Junction, period: Period, minute: MinuteOfWeek) -> Bool {
  require period.schedule < junction.schedules.size
  claim result == is_in_force(junction, period, minute)

  period.start <= minute % minutes_per_day < period.end
    and junction.schedules[period.schedule].days.has(minute / minutes_per_day)
}

// Returns each cycle that the controller can run: every plan's own, and then the changes.
//
// A cycle runs the plan that's scheduled for the second at which it starts. Cycles don't line up
// with minutes, so one may start at any second of a minute, and may outlast a short period.
pub fn possible_cycles(junction: Junction, plans: [Size]) -> List<Cycle> {
  require plans.size == minutes_per_week

  var cycles = Set.of(steady_cycles(junction))
  for minute, previous in plans {
    [earliest, latest] = ending_minutes(minute, junction.plans[previous].cycle)
    cycles.add(Cycle { previous, plan: plans[earliest] })
    cycles.add(Cycle { previous, plan: plans[latest] })
  }

  cycles.keys()
}

// Returns the earliest and the latest minute in which a cycle can end, if it starts in this one.
pub fn ending_minutes(minute: MinuteOfWeek, cycle: PositiveSeconds) -> [MinuteOfWeek; 2] {
  [(minute + cycle / 60) % minutes_per_week, (minute + (cycle + 59) / 60) % minutes_per_week]
}

pub fn steady_cycles(junction: Junction) -> List<Cycle> {
  List.filled_by(junction.plans.size, plan => Cycle.steady(plan))
}
