import ./junction { Period, Schedule }
import ./plan_text
import ./samples { mill_road, mill_road_with }
import ./timetable

const workdays = BitSet { bits: 0b0011111 }
const weekend = BitSet { bits: 0b1100000 }

fn flaws_in(text: Str) -> Map<Flaw, BitSet> { flaws(plan_text.parse(text).junction) }

expect flaws_in(mill_road).is_empty()

test "a gap is traced to the period beside it" {
  expect flaws_in(mill_road_with("07:00-09:30", "07:00-09:29"))
    == Map.of_pairs([(Flaw { start: 569, end: 570, entry: :period(1), kind: :gap }, workdays)])
  expect flaws_in(mill_road_with("00:00-09:00", "00:01-09:00"))
    == Map.of_pairs([(Flaw { start: 0, end: 1, entry: :period(4), kind: :gap }, weekend)])
}

test "an overlap names both periods" {
  expect flaws_in(mill_road_with("07:00-09:30", "07:00-09:31")) == Map.of_pairs([
    (Flaw { start: 570, end: 571, entry: :period(2), kind: :overlap(1) }, workdays),
  ])
}

test "an empty day is traced to its schedule, or else to the junction" {
  without_sunday = mill_road_with("sat-sun", "sat")
  expect flaws_in(without_sunday).keys().map(flaw => flaw.entry) == [:junction]
  expect flaws_in(without_sunday + "schedule rest sun").keys().map(flaw => flaw.entry)
    == [:schedule(2)]
}

const monday = BitSet { bits: 0b0000001 }
const sunday = BitSet { bits: 0b1000000 }
const every_day = BitSet { bits: 0b1111111 }

// Gives the sample these periods, each with a schedule of its own.
fn with_periods(spans: [(BitSet, Int, Int)]) -> Junction {
  Junction {
    ..plan_text.parse(mill_road).junction,
    schedules: spans.map(((days, _, _)) => Schedule { name: "s", days }),
    periods: List.filled_by(spans.size, row => Period {
      schedule: row,
      start: spans[row].1,
      end: spans[row].2,
      plan: 0,
    }),
  }
}

fn overlaps_in(spans: [(BitSet, Int, Int)]) -> Map<Flaw, BitSet> {
  var found = flaws(with_periods(spans))
  found.retain((flaw, _) => flaw.kind is :overlap(_))
  found
}

test "a gap after an overnight period is traced to it, on the day that it ends" {
  junction = with_periods([(every_day, 420, 1320), (workdays, 1320, 420), (weekend, 1320, 419)])
  expect flaws(junction) == Map.of_pairs([
    (Flaw { start: 419, end: 420, entry: :period(2), kind: :gap }, BitSet { bits: 0b1000001 }),
  ])
}

test "a period that starts at midnight is later than one that runs past it" {
  expect overlaps_in([(monday, 0, 480), (sunday, 1320, 420)])
    == Map.of_pairs([(Flaw { start: 0, end: 420, entry: :period(0), kind: :overlap(1) }, monday)])
}

test "of two overnight periods, the later one is to blame on both sides of midnight" {
  expect overlaps_in([(sunday, 1380, 360), (sunday, 1320, 420)]) == Map.of_pairs([
    (Flaw { start: 0, end: 360, entry: :period(0), kind: :overlap(1) }, monday),
    (Flaw { start: 1380, end: 1440, entry: :period(0), kind: :overlap(1) }, sunday),
  ])
}

type Third = Int where 0 <= it < 3
type Quarter = Int where 0 <= it < 4

test "the flaws cover just the minutes that don't have one plan" (
  drawn: List<(Third, Quarter, Quarter)>,
) {
  // Equal times can't be read, so those become the longest overnight period.
  spans = drawn.map(
    ((days, first, last)) => (
      [workdays, weekend, every_day][days],
      first * 360,
      (last + 1) * 360 - (if last + 1 == first { 1 } else { 0 }),
    )
  )

  var counts = List.filled(10_080, 0)
  for (days, start, end) in spans {
    for day in days.members() {
      for minute in start..(if end < start { end + 1440 } else { end }) {
        counts[(day * 1440 + minute) % 10_080] += 1
      }
    }
  }

  junction = with_periods(spans)
  found = flaws(junction)
  expect found.is_empty() == (timetable.plans_by_minute(junction) is not none)

  for day in 0..7 {
    for minute in [0, 358, 359, 360, 718, 719, 720, 1078, 1079, 1080, 1439] {
      count = counts[day * 1440 + minute]
      kinds = found.entry_list()
        .filter(entry => entry.value.has(day) and entry.key.start <= minute < entry.key.end)
        .map(entry => entry.key.kind)
      expect kinds.has(:gap) == (count == 0)
      expect kinds.any(kind => kind is :overlap(_)) == (count > 1)
    }
  }
}
