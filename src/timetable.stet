// Works out which plan is scheduled for each minute of the week, and which changes that can cause.
import ./junction { Junction, Period, PositiveSeconds, day_before, minutes_per_day }
import ./lights { Cycle }

pub const minutes_per_week = 7 * minutes_per_day

// Minute 0 begins at midnight on Monday morning.
pub type MinuteOfWeek = Int where 0 <= it < minutes_per_week

pub spec fn is_in_force(junction: Junction, period: Period, minute: MinuteOfWeek) -> Bool {
  schedule = junction.schedules.get(period.schedule) else return false
  day = minute / 1440
  end = if period.end < period.start { 1440 + period.end } else { period.end }

  // It started either today or yesterday, and hasn't ended yet.
  (schedule.days.has(day) and day * 1440 + period.start <= minute < day * 1440 + end)
    or (schedule.days.has(if day == 0 { 6 } else { day - 1 }) and minute < (day - 1) * 1440 + end)
}

pub spec fn plan_count(junction: Junction, minute: MinuteOfWeek) -> Int {
  junction.periods.count(period => is_in_force(junction, period, minute))
}

pub spec fn has_one_plan_each_minute(junction: Junction) -> Bool {
  every minute in 0..10_080 { plan_count(junction, minute) == 1 }
}

// The plan of the one period that's in force.
pub spec fn scheduled_plan(junction: Junction, minute: MinuteOfWeek) -> Size {
  require plan_count(junction, minute) == 1
  claim result < junction.plans.size

  junction.periods.filter(period => is_in_force(junction, period, minute))[0].plan
}

pub spec fn is_timetable(junction: Junction, plans: [Size]) -> Bool {
  has_one_plan_each_minute(junction)
    and plans.size == 10_080
    and every minute in 0..10_080 { plans[minute] == scheduled_plan(junction, minute) }
}

// The cycle that follows one which starts at this second of the week.
pub spec fn cycle_after(junction: Junction, second: Int) -> Cycle {
  require has_one_plan_each_minute(junction), 0 <= second < 604_800

  previous = scheduled_plan(junction, second / 60)
  end = (second + junction.plans[previous].cycle) % 604_800
  Cycle { previous, plan: scheduled_plan(junction, end / 60) }
}

pub spec fn has_cycle_after(junction: Junction, cycles: [Cycle], second: Int) -> Bool {
  require has_one_plan_each_minute(junction), 0 <= second < 604_800

  cycles.has(cycle_after(junction, second))
}

// It's a plan's own cycle, or a change that the schedule causes at some second of the week.
pub spec fn can_run(junction: Junction, cycle: Cycle) -> Bool {
  if not cycle.is_in(junction) { return false }
  cycle.previous == cycle.plan
    or (has_one_plan_each_minute(junction)
      and any second in 0..604_800 { cycle == cycle_after(junction, second) })
}

pub spec fn has_every_cycle(junction: Junction, cycles: [Cycle]) -> Bool {
  require has_one_plan_each_minute(junction)

  (every plan in 0..junction.plans.size { cycles.has(Cycle.steady(plan)) })
    and every second in 0..604_800 { has_cycle_after(junction, cycles, second) }
}

// Returns the plan for each minute of the week, or none if a minute has no plan or several.
pub fn plans_by_minute(junction: Junction) -> List<Size>? {
  claim (result is not none) == has_one_plan_each_minute(junction)
  claim if result is some(plans) { is_timetable(junction, plans) }

  var plans = List<Size>()
  for minute in 0..minutes_per_week {
    in_force = junction.periods.filter(period => covers(junction, period, minute))
    prove in_force.size == plan_count(junction, minute)
    [only] = in_force else return none
    plans.push(only.plan)
  }

  plans
}

fn covers(junction: Junction, period: Period, minute: MinuteOfWeek) -> Bool {
  require period.schedule < junction.schedules.size
  claim result == is_in_force(junction, period, minute)

  (day, time) = (minute / minutes_per_day, minute % minutes_per_day)
  if period.is_overnight() {
    days = junction.schedules[period.schedule].days
    return (period.start <= time and days.has(day))
      or (time < period.end and days.has(day_before(day)))
  }

  period.start <= time < period.end and junction.schedules[period.schedule].days.has(day)
}

// Counting round the week, the minute is between the period's start on this day and its end on the
// next.
spec fn is_in_night(period: Period, day: Int, minute: MinuteOfWeek) -> Bool {
  (start, end) = (day * 1440 + period.start, (day + 1) * 1440 + period.end)
  start <= minute < end or start <= minute + 10_080 < end
}

pub proof fn overnight_period_has_just_its_nights(
  junction: Junction,
  period: Period,
  minute: MinuteOfWeek,
) {
  require junction.periods.has(period), period.end < period.start

  spec days = junction.schedules[period.schedule].days
  spec is_night = any day in 0..7 { days.has(day) and is_in_night(period, day, minute) }
  claim is_in_force(junction, period, minute) == is_night

  // No other plan is scheduled for any part of the night.
  claim if is_night and has_one_plan_each_minute(junction) {
    scheduled_plan(junction, minute) == period.plan
  }
}

// Returns each cycle that the controller can run: every plan's own, and then the changes.
//
// A cycle runs the plan that's scheduled for the second at which it starts. Cycles don't line up
// with minutes, so one may start at any second of a minute, and may outlast a short period.
pub fn possible_cycles(junction: Junction, plans: [Size]) -> List<Cycle> {
  require plans.size == minutes_per_week
  claim if is_timetable(junction, plans) { has_every_cycle(junction, result) }
  claim if is_timetable(junction, plans) {
    every cycle in result { can_run(junction, cycle) }
  }

  var cycles = Set.of(steady_cycles(junction))
  for minute, previous in plans {
    invariant every plan in 0..junction.plans.size { cycles.has(Cycle.steady(plan)) }
    invariant every done in 0..minute { has_cycles_after_minute(junction, plans, cycles, done) }
    invariant if is_timetable(junction, plans) {
      every cycle in cycles { can_run(junction, cycle) }
    }

    [earliest, latest] = ending_minutes(minute, junction.plans[previous].cycle)
    prove if is_timetable(junction, plans) {
      cycle_after(junction, minute * 60) == Cycle { previous, plan: plans[earliest] }
        and cycle_after(junction, minute * 60 + 59) == Cycle { previous, plan: plans[latest] }
    }

    cycles.add(Cycle { previous, plan: plans[earliest] })
    cycles.add(Cycle { previous, plan: plans[latest] })
  }

  prove if is_timetable(junction, plans) {
    every second in 0..604_800 { has_cycle_after(junction, cycles.keys(), second) }
  } by {
    prove every second in 0..604_800 { has_cycle_after(junction, cycles.keys(), second) } by {
      prove has_cycles_after_minute(junction, plans, cycles, second / 60)
      ends_in_an_ending_minute(second, junction.plans[plans[second / 60]].cycle)
    }
  }

  cycles.keys()
}

spec fn has_cycles_after_minute(
  junction: Junction,
  plans: [Size],
  cycles: Set<Cycle>,
  minute: MinuteOfWeek,
) -> Bool {
  require plans.size == minutes_per_week

  previous = plans[minute]
  plan = junction.plans.get(previous) else return false
  [earliest, latest] = ending_minutes(minute, plan.cycle)
  cycles.has(Cycle { previous, plan: plans[earliest] })
    and cycles.has(Cycle { previous, plan: plans[latest] })
}

proof fn ends_in_an_ending_minute(second: Int, cycle: PositiveSeconds) {
  require 0 <= second < 604_800

  spec end = (second + cycle) % 604_800 / 60
  claim end == ending_minutes(second / 60, cycle)[0] or end == ending_minutes(second / 60, cycle)[1]
}

// Returns the earliest and the latest minute in which a cycle can end, if it starts in this one.
pub fn ending_minutes(minute: MinuteOfWeek, cycle: PositiveSeconds) -> [MinuteOfWeek; 2] {
  [(minute + cycle / 60) % minutes_per_week, (minute + (cycle + 59) / 60) % minutes_per_week]
}

pub fn steady_cycles(junction: Junction) -> List<Cycle> {
  claim result.size == junction.plans.size
  claim every plan in 0..result.size {
    result[plan] == Cycle.steady(plan) and result.has(Cycle.steady(plan))
  }

  List.filled_by(junction.plans.size, plan => Cycle.steady(plan))
}
