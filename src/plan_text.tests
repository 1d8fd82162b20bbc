import ./input { refusal }
import ./samples { mill_road, mill_road_with }

test "each line becomes a table entry" {
  source = parse(mill_road)
  junction = source.junction
  expect junction.name == "Mill Road / High Street"
  expect junction.movements[4]
    == Movement { name: "walk", kind: :pedestrian, transition_seconds: 4 }
  expect junction.conflicts[3] == Conflict { first: 2, second: 3, forward: 5, back: 5 }
  expect junction.conflicts[4] == Conflict { first: 4, second: 3, forward: 8, back: 6 }
  expect junction.stages[0].movements.members() == [0, 1, 4]
  expect junction.plans[2].steps[1] == Step { stage: 2, clearance: 5, green: 20 }
  expect junction.schedules[1].days.members() == [5, 6]
  expect junction.periods[5] == Period { schedule: 1, start: 540, end: 1440, plan: 1 }
  expect source.place(:step(2, 1)) == :line(32)
}

test "a plan that was saved on Windows reads the same" {
  expect parse("\u{feff}" + mill_road.replace("\n", "\r\n")).junction == parse(mill_road).junction
}

test "a comment can't hide a conflict that an editor shows on the next line" {
  line_break = each("\r", "\u{b}", "\u{c}", "\u{85}", "\u{2028}", "\u{2029}")
  text = mill_road_with("conflict walk side", "# the crossing{line_break}conflict walk side")
  expect refusal(text) == "line 14: it has a line break that isn't LF or CR LF"
}

test "a spare CR or a page break between lines is harmless" {
  text = mill_road.replace("\n", each("\r\r\n", "\n\u{c}\n"))
  expect parse(text).junction == parse(mill_road).junction
}

test "a plan has one heading, and its parts come in order" {
  expect refusal("# nothing\n") == "line 1: the plan is empty"
  expect refusal("\nstage a") == "line 2: expected junction NAME"
  expect refusal("junction a\njunction b") == "line 2: a file describes just one junction"
  expect refusal("junction a\nstage s\nstep s clearance 1 green 1")
    == "line 3: a step has to follow a plan"
  expect refusal("junction a\nperiod 00:00-24:00 p") == "line 2: a period has to follow a schedule"
}

const numbered_name =
  "a junction's name can't hold #; if this is a comment, put a space after the #"

test "a junction's name only ends at a # that isn't before a digit" {
  above = each("", "\u{feff}", "#1 in the register\n\n")
  start = each("junction Signal", "junction Signal ", "\tjunction  Signal\t")
  rest = each("", "2 Mill Road", " #3", "\r\nstage s #4")
  for next in "0123456789/:#a -\t٣²".chars {
    text = "{above}{start}#{next}{rest}"
    if next is '0'..='9' {
      expect refusal(text) == "line {above.count("\n") + 1}: {numbered_name}"
    } else {
      expect parse(text).junction.name == "Signal"
    }
  }
}

test "a name that's only a number can't hold # either" {
  expect refusal(each("junction #12", "junction#12")) == "line 1: {numbered_name}"
  expect refusal(each("junction # 12", "stage s #12")) == "line 1: expected junction NAME"
}

test "a mistake is reported with its line" {
  (piece, replacement, message) = each(
    ("cross side", "cross sid", "line 19: there's no movement called sid above this line"),
    ("cross side", "cross side side", "line 19: the stage lists side twice"),
    ("cycle 40", "cycle 256", "line 21: expected seconds from 1 to 255, but found 256"),
    ("green 18", "green 0", "line 22: expected seconds from 1 to 255, but found 0"),
    ("8 back 6", "8 back -6", "line 14: expected seconds from 0 to 255, but found -6"),
    ("green 18", "18", "line 22: expected step STAGE clearance SECONDS green SECONDS"),
    ("flashing 4", "amber 4", "line 8: expected {Keyword.movement.usage}"),
    ("sat-sun", "never", "line 41: expected days such as mon-fri or tue,sat, but found never"),
    ("09:00-24:00", "09:00", "line 43: expected times such as 07:30-24:00, but found 09:00"),
    (
      "stage main",
      "phase main",
      "line 17: a line begins with one of junction, movement, conflict, stage, plan, step, schedule, period",
    ),
  )
  expect refusal(mill_road_with(piece, replacement)) == message
}

test "an overnight period is one entry, and is shown as it was written" {
  text = mill_road_with("22:00-24:00", "22:00-07:00")
  junction = parse(text).junction
  expect junction.periods[3] == Period { schedule: 0, start: 1320, end: 420, plan: 0 }
  expect format(junction).lines() == text.lines()[1..]
}

test "an end of 00:00 is read as 24:00" {
  start = each("00:01", "22:00", "23:59")
  expect parse(mill_road_with("22:00-24:00", "{start}-{each("00:00", "0:00")}")).junction
    == parse(mill_road_with("22:00-24:00", "{start}-24:00")).junction
}

test "a period can't have equal times, or start at 24:00" {
  for span in ["07:00-07:00", "7:00-07:00", "00:00-00:00"] {
    expect refusal(mill_road_with("22:00-24:00", span))
      == "line 39: a period can't start and end at the same time"
  }

  for span in ["24:00-07:00", "24:00-00:00", "24:00-24:00"] {
    expect refusal(mill_road_with("22:00-24:00", span)) == "line 39: a period can't start at 24:00"
  }
}

test "limits come in either order, and are shown with min-green first" {
  limits = each("min-green 1 max-wait 255", "max-wait 255 min-green 1")
  junction = parse(mill_road_with("flashing 4", "flashing 4 {limits}")).junction
  expect junction.movements[4].min_green == 1 and junction.movements[4].max_wait == 255
  expect format(junction).contains("flashing 4 min-green 1 max-wait 255\n")
}

test "a bad or repeated limit is a mistake at its line" {
  (limits, message) = each(
    ("min-green 0 max-wait 90", "expected seconds from 1 to 255, but found 0"),
    ("max-wait 256", "expected seconds from 1 to 255, but found 256"),
    ("max-wait -1", "expected seconds from 1 to 255, but found -1"),
    ("min-green 7 min-green 7", "the movement states min-green twice"),
    ("max-wait 9 min-green 7 max-wait 8", "the movement states max-wait twice"),
    ("min-green 7 max-wait", "expected min-green SECONDS or max-wait SECONDS, but found max-wait"),
    ("min-red 5", "expected min-green SECONDS or max-wait SECONDS, but found min-red 5"),
  )
  expect refusal(mill_road_with("flashing 4", "flashing 4 {limits}")) == "line 8: {message}"
}

test "formatting gives back the sample, without its comment" {
  expect format(parse(mill_road).junction).lines() == mill_road.lines()[1..]
}

test "names that are also keywords read back" {
  text = """
    junction junction
    movement clearance traffic amber 0
    movement back pedestrian flashing 255
    conflict clearance back clearance 0 back 255
    stage stage
    schedule plan sun-tue,fri
    """
  junction = parse(text).junction
  expect parse(format(junction)).junction == junction
}
