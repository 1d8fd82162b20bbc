import ./junction { BitSet, Schedule }
import ./plan_text
import ./samples { mill_road, mill_road_with }

fn plans_in(text: Str) -> List<Size>? { plans_by_minute(plan_text.parse(text).junction) }

fn changes_in(text: Str) -> Text {
  junction = plan_text.parse(text).junction
  plans = plans_by_minute(junction) else panic("the week is covered")
  possible_cycles(junction, plans)
    .filter(cycle => cycle.is_change())
    .map(cycle => "{junction.plans[cycle.previous].name}>{junction.plans[cycle.plan].name}")
    .join(" ")
}

// The sample's plans, with these schedules in place of its own.
fn scheduled(schedules: Str) -> Text { mill_road.cut_text("schedule workday").0 + schedules }

test "a period has its first minute, but not the one at which it ends" {
  plans = plans_in(mill_road) else panic("the week is covered")
  expect [plans[419], plans[420], plans[569], plans[570]] == [0, 2, 2, 1]
  expect plans[5 * 1440 + 420] == 0 and plans[10_079] == 1
}

test "one minute with no plan, or with two, leaves no timetable" {
  expect plans_in(mill_road_with("09:00-24:00", each("09:00-23:59", "08:59-24:00"))) is none
}

test "Sunday's last plan changes to Monday's first" {
  text = scheduled("""
    schedule early mon-sat
    period 00:00-24:00 night
    schedule late sun
    period 00:00-24:00 peak
    """)
  expect changes_in(text) == "night>peak peak>night"
}

test "a cycle can skip a period only if it's longer" {
  text = scheduled("""
    schedule all mon-sun
    period 00:00-08:00 peak
    period 08:00-08:01 night
    period 08:01-23:59 day
    period 23:59-24:00 night
    """)
  expect changes_in(text) == "peak>night peak>day night>day day>night night>peak"
}

test "an overnight period has just the minutes from its start until its end on the next day" {
  day = each(0..7)
  (start, end) = each((1320, 420), (1439, 1), (2, 1), (1439, 1438))
  period = Period { schedule: 0, start, end, plan: 0 }
  junction = Junction {
    ..plan_text.parse(mill_road).junction,
    schedules: [Schedule { name: "once", days: BitSet { bits: u32(1) << day } }],
    periods: [period],
  }

  var expected = List.filled(10_080, false)
  for minute in day * 1440 + start..(day + 1) * 1440 + end { expected[minute % 10_080] = true }
  expect List.filled_by(10_080, minute => covers(junction, period, minute)) == expected
}
