import ./plan_text
import ./samples { mill_road, mill_road_with }

fn week_of(text: Str) -> Text {
  junction = plan_text.parse(text).junction
  describe(junction, timetable.plans_by_minute(junction) else panic("the week is covered"))
}

expect week_of(mill_road) == """
  days     time         plan   cycle
  mon-fri  00:00-07:00  night   40 s
           07:00-09:30  peak    90 s
           09:30-22:00  day     60 s
           22:00-24:00  night   40 s
  sat-sun  00:00-09:00  night   40 s
           09:00-24:00  day     60 s

  from   to     due
  night  peak   mon-fri 07:00
  peak   day    mon-fri 09:30
  day    night  mon-fri 22:00; mon,sun 00:00
  night  day    sat-sun 09:00
  """

test "a change that skips a short period is listed" {
  text = mill_road_with("09:30-22:00 day", "09:30-09:31 day\nperiod 09:31-22:00 night")
  expect week_of(text).contains("peak   night  mon-fri 09:31\n")
}

test "a week may have just one plan" {
  text = mill_road.cut_text("schedule").0 + "schedule all mon-sun\nperiod 00:00-24:00 day"
  expect week_of(text).ends_with("\n\nThe plan never changes.")
}
