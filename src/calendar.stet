// Days of the week and times of day, as they're written in plans and reports.
import ./junction { BitSet, MinuteOfDay, minutes_per_day }

pub const day_names: List<Text> = ["mon", "tue", "wed", "thu", "fri", "sat", "sun"]

// Reads a time from 00:00 to 24:00.
pub fn parse_time(text: Str) -> MinuteOfDay? {
  (hour_digits, some(minute_digits)) = text.cut(':') else return none
  if hour_digits.size > 2 or minute_digits.size != 2 { return none }
  hours = try hour_digits.parse_digits(10)
  minutes = try minute_digits.parse_digits(10)
  if minutes >= 60 { return none }
  MinuteOfDay.of(hours * 60 + minutes)
}

pub fn time_text(minute: MinuteOfDay) -> Text {
  "{(minute / 60).zero_pad(2)}:{(minute % 60).zero_pad(2)}"
}

pub fn span_text(start: MinuteOfDay, end: MinuteOfDay) -> Text {
  "{time_text(start)}-{time_text(end)}"
}

// Reads days such as "mon-wed,sat". A range may pass Sunday, as "sun-thu" does.
pub fn parse_days(text: Str) -> BitSet? {
  var days = BitSet {}
  for range in text.split(',') {
    (first_name, last_name) = range.cut('-')
    first = try day_names.find(first_name)
    last = try day_names.find(last_name else first_name)
    for offset in 0..=(last - first).floor_mod(7) { days.add((first + offset) % 7) }
  }

  days
}

pub fn days_text(days: BitSet) -> Text {
  var ranges = List<Text>()
  for day, name in day_names {
    if not days.has(day) { continue }
    if day == 0 or not days.has(day - 1) {
      ranges.push(name)
    } else if not days.has(day + 1) {
      ranges[ranges.size - 1].add("-{name}")
    }
  }

  ranges.join(",")
}

expect parse_time("7:05") == 425 and parse_time("24:00") == 1440
expect days_text(BitSet { bits: 0b1001111 }) == "mon-thu,sun"
expect parse_days("sun-thu") == BitSet { bits: 0b1001111 }

test "what isn't a time or a set of days is refused" {
  expect parse_time(each("24:01", "12:60", "1200", "12:5", ":30", "-1:00", "+1:00")) is none
  expect parse_days(each("", "mon,", "mon-", "monday", "mon-tue-wed")) is none
}

test "every time and every set of days reads back" {
  for minute in 0..=minutes_per_day { expect parse_time(time_text(minute)) == minute }
  for bits in 1..128 {
    days = BitSet { bits: u32(bits) }
    expect parse_days(days_text(days)) == days
  }
}
