// These tests run the real main on a simulated machine.
import server/scenarios { CommandResult, read_file_bytes, run_command }
import ./audit
import ./cautions
import ./controller_model { Model }
import ./report
import ./samples { linking_plan, mill_road, mill_road_limited, mill_road_with, unsafe_change }

// Runs the scene on a simulated machine that has the real main, and the three sample plans.
pub fn with_tool(scene: fn()) {
  scenarios.run(
    main,
    autostart: false,
    files: [("mill.txt", mill_road), ("unsafe.txt", unsafe_change), ("link.txt", linking_plan)],
    scene,
  )
}

// The same, with one more file.
pub fn with_file(name: Str, contents: [u8], scene: fn()) {
  with_tool(() => {
    scenarios.write_file(name, contents)
    scene()
  })
}

// Runs one command, such as "audit gate.txt", whose second word names a file with these contents.
pub fn run_on(contents: [u8], command: Str) -> CommandResult {
  var result: CommandResult? = none
  with_file(command.words().list()[1], contents, () => { result = run_command(command) })
  result else panic("the scene has run")
}

pub fn trouble(message: Str) -> CommandResult {
  CommandResult { exit_code: 2, stderr: "sigplan: {message}\n" }
}

fn chart_titles(arguments: Str) -> Text {
  output = run_command(arguments).stdout
  output.lines().filter(line => line.starts_with("Plan") or line.starts_with("Change")).join("; ")
}

test "chart draws every plan, one plan or one change" with scenarios {
  with_tool(() => {
    expect chart_titles("chart mill.txt")
      == "Plan night, cycle 40 s; Plan day, cycle 60 s; Plan peak, cycle 90 s"
    expect chart_titles("chart mill.txt day") == "Plan day, cycle 60 s"
    expect chart_titles("chart mill.txt day --after peak") == "Change from peak to day"
    expect run_command("chart mill.txt dusk") == trouble("there's no plan called dusk")
  })
}

test "week prints a timetable only if there is one" with scenarios {
  with_tool(() => {
    result = run_command("week mill.txt")
    expect result.exit_code == 0 and result.stdout.contains("night  peak   mon-fri 07:00\n")

    scenarios.write_file("gap.txt", mill_road_with("sat-sun", "sat"))
    stderr = "sigplan: this junction has 1 violation; see sigplan audit\n"
    expect run_command("week gap.txt") == CommandResult { exit_code: 1, stderr }
  })
}

// ## Minimum greens and longest waits

test "a junction that's exactly at its limits is built, and shown with them" with scenarios {
  text = mill_road_limited([
    ("north", "min-green 10"),
    ("turn", "min-green 6"),
    ("side", "max-wait 94 min-green 8"),
    ("walk", "max-wait 120"),
  ])
  with_file("mill.txt", text, () => {
    expect run_command("build mill.txt -o mill.sig") == CommandResult {
      stdout: "mill.txt: 0 violations in 3 plans and 4 plan changes\nwrote mill.sig (251 bytes)\n",
    }

    expect run_command("show mill.sig").stdout.replace("\n\n", "\n")
      == text.replace("max-wait 94 min-green 8", "min-green 8 max-wait 94")
  })
}

test "a junction with short greens, or a long wait in a change, isn't built" with scenarios {
  text = mill_road_limited([("turn", "min-green 7"), ("side", "min-green 10 max-wait 90")])
  stdout = """
    mill.txt: line 18: plan night, step 2 (cross): the green is 2 s too short
      side loses green at second 40, after 8 s
      the movement at line 5 needs 10 s
    mill.txt: line 21: plan day, step 2 (arrow): the green is 1 s too short
      turn loses green at second 41, after 6 s
      the movement at line 4 needs 7 s
    mill.txt: line 22: plan day, step 3 (cross): the wait is 4 s too long in the change from peak
      side gets green at second 46, after 94 s
      the movement at line 5 allows a wait of 90 s
    mill.txt: 3 violations in 3 plans and 4 plan changes

    """
  expect run_on(text, "build mill.txt -o mill.sig")
    == CommandResult { exit_code: 1, stdout, stderr: "sigplan: mill.sig wasn't written\n" }
}

test "a plan that never serves a movement has one violation, and its changes none" with scenarios {
  stdout = """
    mill.txt: line 16: plan night: turn never gets green
      the movement at line 4 allows a wait of 50 s
    mill.txt: line 21: plan day, step 2 (arrow): the green is 1 s too short
      turn loses green at second 41, after 6 s
      the movement at line 4 needs 7 s
    mill.txt: line 21: plan day, step 2 (arrow): the wait is 4 s too long
      turn gets green at second 35, after 54 s
      the movement at line 4 allows a wait of 50 s
    mill.txt: line 24: plan peak, step 1 (arrow): the wait is 30 s too long
      turn gets green at second 7, after 80 s
      the movement at line 4 allows a wait of 50 s
    mill.txt: line 21: plan day, step 2 (arrow): the wait is 58 s too long in the change from peak
      turn gets green at second 35, after 108 s
      the movement at line 4 allows a wait of 50 s
    mill.txt: 5 violations in 3 plans and 4 plan changes

    """
  text = mill_road_limited([("turn", "min-green 7 max-wait 50")])
  expect run_on(text, "audit mill.txt") == CommandResult { exit_code: 1, stdout }
}

const school_lane = """
  junction School Lane
  movement road traffic amber 3 min-green 15
  movement walk pedestrian flashing 4
  conflict walk road clearance 8 back 5
  stage road road
  stage walk walk

  """

test "a change can cut either end off a green that crosses the end of a cycle" with scenarios {
  plans = """
    plan split cycle 34
      step road clearance 8 green 4
      step walk clearance 5 green 6
      step road clearance 8 green 3
    plan day cycle 50
      step walk clearance 5 green 7
      step road clearance 8 green 30
    plan night cycle 40
      step road clearance 8 green 21
      step walk clearance 5 green 6
    schedule daily mon-sun
      period 00:00-08:00 night
      period 08:00-09:00 split
      period 09:00-24:00 day

    """
  stdout = """
    school.txt: line 8: plan split, step 1 (road): the green is 11 s too short in the change from night
      road loses green at second 12, after 4 s
      the movement at line 2 needs 15 s
    school.txt: line 12: plan day, step 1 (walk): the green is 12 s too short in the change from split
      road loses green at second 0, after 3 s
      the movement at line 2 needs 15 s
    school.txt: 2 violations in 3 plans and 3 plan changes

    """
  expect run_on(school_lane + plans, "audit school.txt") == CommandResult { exit_code: 1, stdout }
}

test "a plan that's green throughout may run for just one cycle" with scenarios {
  plans = """
    plan night cycle 60
      step road clearance 8 green 41
      step walk clearance 5 green 6
    plan link cycle 20
      step road clearance 8 green 12
    plan day cycle 50
      step walk clearance 5 green 7
      step road clearance 8 green 30
    schedule daily mon-sun
      period 00:00-07:00 night
      period 07:00-07:01 link
      period 07:01-24:00 day

    """
  stdout = """
    link.txt: line 13: plan day, step 1 (walk): the green is 3 s too short in the change from link
      road loses green at second 0, after 12 s
      the movement at line 2 needs 15 s
    link.txt: 1 violation in 3 plans and 3 plan changes

    """
  expect run_on(school_lane + plans, "audit link.txt") == CommandResult { exit_code: 1, stdout }
}

const school_event = """
  junction School Lane
  movement road traffic amber 3 min-green 7
  movement walk pedestrian flashing 4 min-green 6 max-wait 90
  conflict walk road clearance 8 back 5
  stage road road
  stage walk walk
  plan day cycle 50
    step walk clearance 5 green 7
    step road clearance 8 green 30
  plan event cycle 70
    step road clearance 8 green 51
    step walk clearance 5 green 6
  schedule daily mon-sun
    period 00:00-24:00 day

  """

test "a long wait in an unscheduled change is a caution" with scenarios {
  stdout = """
    event.txt: line 12: plan event, step 2 (walk): caution: the wait is 12 s too long in the unscheduled change from day
      walk gets green at second 64, after 102 s
      the movement at line 3 allows a wait of 90 s
    event.txt: 0 violations in 2 plans and 0 plan changes; 1 caution
    wrote event.sig (116 bytes)

    """
  with_file("event.txt", school_event, () => {
    expect run_command("build event.txt -o event.sig") == CommandResult { stdout }

    charted = run_command("chart event.sig --after day")
    expect charted.exit_code == 0
    expect charted.stderr
      == "sigplan: the change from day to event has 1 caution; see sigplan audit\n"
  })
}

test "a limit of 0 is a mistake" with scenarios {
  expect run_on(school_event.replace("min-green 6", "min-green 0"), "build zero.txt -o zero.sig")
    == trouble("zero.txt: line 3: expected seconds from 1 to 255, but found 0")
}

// Returns the audit's reports about limits for each cycle, as the model words them, and whether
// there were any violations.
fn limit_reports(model: Model) -> (Map<Cycle, List<Text>>, Bool) {
  source = plan_text.parse(model.plan_text())
  var reports = Map<Cycle, List<Text>>()
  summary = audit.run(source.junction, violation => match violation {
    :broken_limit(cycle, _) =>
      reports.get_or_insert(cycle, []).push(report.violation_text("f", source, violation))
    :short_clearance(cycle, _) => { expect not reports.has(cycle) }  // Short ambers come first.
    else => panic("the model's tables are sound")
  })

  if summary.violation_count == 0 {
    _ = cautions.run(source.junction, caution => match caution.cause {
      :broken_limit(_) =>
        reports.get_or_insert(caution.change, []).push(report.caution_text("f", source, caution))
      :short_clearance(_) => { expect not reports.has(caution.change) }
    })
  }

  for _, edit texts in reports {
    for edit text in texts {
      text = text.cut_last('\n').0.split_text(": ").list()[2..].join(": ").replace("caution: ", "")
    }
  }

  (reports, summary.violation_count > 0)
}

test "the short greens and long waits are those that a simulated controller times" {
  set_time_limit(120s)
  var seen = List<Text>()
  for seed in 0..1000 {
    model = Model.with_limits(seed)
    ((reports, has_violations), scheduled) = (limit_reports(model), model.changes())
    for previous in 0..3 {
      for plan in 0..3 {
        is_checked = previous == plan or scheduled.has((previous, plan)) or not has_violations
        expected: List<Text> = if is_checked { model.limit_reports(previous, plan) } else { [] }
        expect (reports.get(Cycle { previous, plan }) else []) == expected
        seen += expected
      }
    }
  }

  expect seen.count(text => text.ends_with("never gets green")) >= 50
  for fault in ["short", "long"] {
    for occasion in ["\n", " in the change", " in the unscheduled change"] {
      expect seen.count(text => text.contains("too {fault}{occasion}")) >= 50
    }
  }
}

// ## Overnight periods

const quay_street = """
  junction Quay Street
  movement main traffic amber 3
  movement side traffic amber 3
  conflict main side clearance 5
  stage through main
  stage cross side
  plan day cycle 60
    step through clearance 5 green 30
    step cross clearance 5 green 20
  plan night cycle 40
    step cross clearance 5 green 10
    step through clearance 5 green 20
  schedule daily mon,tue,wed,thu,fri,sat,sun
    period 07:00-22:00 day
    period 22:00-07:00 night

  """

test "a schedule that goes once round the clock is built, shown and listed" with scenarios {
  shown = """
    junction Quay Street

    movement main traffic amber 3
    movement side traffic amber 3

    conflict main side clearance 5

    stage through main
    stage cross side

    plan day cycle 60
      step through clearance 5 green 30
      step cross clearance 5 green 20

    plan night cycle 40
      step cross clearance 5 green 10
      step through clearance 5 green 20

    schedule daily mon-sun
      period 07:00-22:00 day
      period 22:00-07:00 night

    """
  listed = """
    days     time         plan   cycle
    mon-sun  00:00-07:00  night   40 s
             07:00-22:00  day     60 s
             22:00-24:00  night   40 s

    from   to     due
    night  day    mon-sun 07:00
    day    night  mon-sun 22:00

    """
  with_file("quay.txt", quay_street, () => {
    expect run_command("build quay.txt -o quay.sig") == CommandResult {
      stdout: "quay.txt: 0 violations in 2 plans and 2 plan changes\nwrote quay.sig (126 bytes)\n",
    }

    expect run_command("show quay.sig") == CommandResult { stdout: shown }
    expect run_command("week quay.sig") == CommandResult { stdout: listed }
  })
}

test "week lists an overnight period's end on the day that it falls due" with scenarios {
  schedules = """
    schedule ordinary mon,tue,wed,thu,sun
      period 07:00-22:00 day
      period 22:00-07:00 night
    schedule late fri,sat
      period 07:00-01:30 day
    schedule after sat,sun
      period 01:30-07:00 night

    """
  stdout = """
    days     time         plan   cycle
    mon-thu  00:00-07:00  night   40 s
             07:00-22:00  day     60 s
             22:00-24:00  night   40 s
    fri      00:00-07:00  night   40 s
             07:00-24:00  day     60 s
    sat      00:00-01:30  day     60 s
             01:30-07:00  night   40 s
             07:00-24:00  day     60 s
    sun      00:00-01:30  day     60 s
             01:30-07:00  night   40 s
             07:00-22:00  day     60 s
             22:00-24:00  night   40 s

    from   to     due
    night  day    mon-sun 07:00
    day    night  mon-thu,sun 22:00; sat-sun 01:30

    """
  text = quay_street.cut_text("schedule").0 + schedules
  expect run_on(text, "week quay.txt") == CommandResult { stdout }
}

test "the change at an overnight period's end is audited" with scenarios {
  stdout = """
    quay.txt: line 9: plan day, step 2 (cross): the wait is 10 s too long in the change from night
      side gets green at second 40, after 65 s
      the movement at line 3 allows a wait of 55 s
    quay.txt: 1 violation in 2 plans and 2 plan changes

    """
  text = quay_street.replace("3\nconflict", "3 max-wait 55\nconflict")
  expect run_on(text, "audit quay.txt") == CommandResult { exit_code: 1, stdout }
}

test "a period that ends at 00:00 is shown and built as if it ended at 24:00" with scenarios {
  split = quay_street.replace("period 07:00", "period 00:00-07:00 night\nperiod 07:00")
  with_tool(() => {
    for end in ["00", "24"] {
      scenarios.write_file("{end}.txt", split.replace("22:00-07:00", "22:00-{end}:00"))
      expect run_command("build {end}.txt -o {end}.sig").exit_code == 0
    }

    shown = run_command("show 00.txt")
    expect shown == run_command("show 24.txt") and shown.stdout.ends_with(" 22:00-24:00 night\n")
    expect read_file_bytes("00.sig") == read_file_bytes("24.sig")
  })
}

test "equal times, or a start of 24:00, are a mistake" with scenarios {
  (span, message) = each(
    ("07:00-07:00", "a period can't start and end at the same time"),
    ("24:00-07:00", "a period can't start at 24:00"),
  )
  expect run_on(quay_street.replace("22:00-07:00", span), "audit quay.txt")
    == trouble("quay.txt: line 15: {message}")
}

test "weeknights leave Monday morning empty, and run into Saturday" with scenarios {
  text =
    quay_street.replace(",sat,sun", "") + "schedule weekend sat-sun\nperiod 00:00-24:00 night\n"
  stdout = """
    quay.txt: line 14: schedule daily, period 07:00-22:00 (day): mon 00:00-07:00 has no plan
    quay.txt: line 17: schedule weekend, period 00:00-24:00 (night): sat 00:00-07:00 is scheduled more than once
      it's also in schedule daily, period 22:00-07:00 (night) at line 15
    quay.txt: 2 violations in 2 plans; plan changes aren't audited until the cycles and the week add up

    """
  expect run_on(text, "build quay.txt -o quay.sig")
    == CommandResult { exit_code: 1, stdout, stderr: "sigplan: quay.sig wasn't written\n" }
}
