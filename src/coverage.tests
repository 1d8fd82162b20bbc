import ./junction { Period, Schedule }
import ./plan_text
import ./samples { mill_road, mill_road_with }
import ./timetable

const workdays = BitSet { bits: 0b0011111 }
const weekend = BitSet { bits: 0b1100000 }

fn flaws_in(text: Str) -> Map<Flaw, BitSet> { flaws(plan_text.parse(text).junction) }

expect flaws_in(mill_road).is_empty()

test "a gap is traced to the period beside it" {
  expect flaws_in(mill_road_with("07:00-09:30", "07:00-09:29"))
    == Map.of_pairs([(Flaw { start: 569, end: 570, entry: :period(1), kind: :gap }, workdays)])
  expect flaws_in(mill_road_with("00:00-09:00", "00:01-09:00"))
    == Map.of_pairs([(Flaw { start: 0, end: 1, entry: :period(4), kind: :gap }, weekend)])
}

test "an overlap names both periods" {
  expect flaws_in(mill_road_with("07:00-09:30", "07:00-09:31")) == Map.of_pairs([
    (Flaw { start: 570, end: 571, entry: :period(2), kind: :overlap(1) }, workdays),
  ])
}

test "an empty day is traced to its schedule, or else to the junction" {
  without_sunday = mill_road_with("sat-sun", "sat")
  expect flaws_in(without_sunday).keys().map(flaw => flaw.entry) == [:junction]
  expect flaws_in(without_sunday + "schedule rest sun").keys().map(flaw => flaw.entry)
    == [:schedule(2)]
}

type Third = Int where 0 <= it < 3

test "the flaws cover just the minutes that don't have one plan" (
  spans: List<(Third, Third, Third)>,
) {
  schedules =
    [workdays, weekend, BitSet { bits: 0b1111111 }].map(days => Schedule { name: "s", days })
  periods = spans.map(((schedule, a, b)) => Period {
    schedule,
    start: min(a, b) * 480,
    end: (max(a, b) + 1) * 480,
    plan: 0,
  })

  junction = Junction { ..plan_text.parse(mill_road).junction, schedules, periods }
  found = flaws(junction)
  expect found.is_empty() == (timetable.plans_by_minute(junction) is not none)

  for day in 0..7 {
    for minute in [0, 479, 480, 959, 960, 1439] {
      count = periods.count(
        period => schedules[period.schedule].days.has(day) and period.start <= minute < period.end
      )
      kinds = found.entry_list()
        .filter(entry => entry.value.has(day) and entry.key.start <= minute < entry.key.end)
        .map(entry => entry.key.kind)
      expect kinds.has(:gap) == (count == 0)
      expect kinds.any(kind => kind is :overlap(_)) == (count > 1)
    }
  }
}
