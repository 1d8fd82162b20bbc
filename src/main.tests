// The helpers with which any module's tests run the real main, and the tests of chart and week.
import server/scenarios { CommandResult, run_command }
import ./samples {
  ferry_draft, ferry_lane, ferry_lane_with_night, linking_plan, mill_road, mill_road_with,
  unsafe_change,
}

// Runs the scene on a simulated machine that has the real main, and the three sample plans.
pub fn with_tool(scene: fn()) {
  scenarios.run(
    main,
    autostart: false,
    files: [("mill.txt", mill_road), ("unsafe.txt", unsafe_change), ("link.txt", linking_plan)],
    scene,
  )
}

// The same, with one more file.
pub fn with_file(name: Str, contents: [u8], scene: fn()) {
  with_tool(() => {
    scenarios.write_file(name, contents)
    scene()
  })
}

// Runs one command, such as "audit gate.txt", whose second word names a file with these contents.
pub fn run_on(contents: [u8], command: Str) -> CommandResult {
  var result: CommandResult? = none
  with_file(command.words().list()[1], contents, () => { result = run_command(command) })
  result else panic("the scene has run")
}

pub fn trouble(message: Str) -> CommandResult {
  CommandResult { exit_code: 2, stderr: "sigplan: {message}\n" }
}

// ## chart

fn chart_titles(arguments: Str) -> Text {
  output = run_command(arguments).stdout
  output.lines().filter(line => line.starts_with("Plan") or line.starts_with("Change")).join("; ")
}

test "chart draws every plan, one plan or one change" with scenarios {
  with_tool(() => {
    expect chart_titles("chart mill.txt")
      == "Plan night, cycle 40 s; Plan day, cycle 60 s; Plan peak, cycle 90 s"
    expect chart_titles("chart mill.txt day") == "Plan day, cycle 60 s"
    expect chart_titles("chart mill.txt day --after peak") == "Change from peak to day"
    expect run_command("chart mill.txt dusk") == trouble("there's no plan called dusk")
  })
}

test "the charts of several plans share one legend" with scenarios {
  text = ferry_lane_with_night("schedule daily mon-sun\n  period 00:00-24:00 day\n")
  stdout = """
    Plan day, cycle 30 s
    second  0         10        20
    stage         road              walk    green
    road    ······█████████████▒▒▒········  6-19
    walk    ░░░░····················██████  24-30

    Plan night, cycle 24 s
    second  0         10        20
    stage         road         walk   green
    road    ······████████▒▒▒·······  6-14
    walk    ░░░░···············█████  19-24

    █ green  ▒ amber  ░ flashing  · red

    """
  expect run_on(text, "chart ferry.txt") == CommandResult { stdout }
}

test "a chart shows a green that comes too early" with scenarios {
  stdout = """
    Plan day, cycle 30 s
    second  0         10        20
    stage         road           walk       green
    road    ······█████████████▒▒▒········  6-19
    walk    ░░░░·················█████████  21-30

    █ green  ▒ amber  ░ flashing  · red

    """
  stderr = "sigplan: this junction has 1 violation; see sigplan audit\n"
  expect run_on(ferry_draft, "chart ferry.txt day")
    == CommandResult { exit_code: 1, stdout, stderr }
}

test "a change can't be from a plan that doesn't exist" with scenarios {
  expect run_on(ferry_lane, "chart ferry.txt day --after dusk")
    == trouble("there's no plan called dusk")
}

// ## week

test "week prints a timetable only if there is one" with scenarios {
  with_tool(() => {
    result = run_command("week mill.txt")
    expect result.exit_code == 0 and result.stdout.contains("night  peak   mon-fri 07:00\n")

    scenarios.write_file("gap.txt", mill_road_with("sat-sun", "sat"))
    stderr = "sigplan: this junction has 1 violation; see sigplan audit\n"
    expect run_command("week gap.txt") == CommandResult { exit_code: 1, stderr }
  })
}

test "week lists the change that skips a short period" with scenarios {
  ending = """
    plan peak cycle 90
      step road clearance 6 green 70
      step walk clearance 5 green 9
    schedule daily mon-sun
      period 07:00-19:00 peak
      period 19:00-19:01 day
      period 19:01-07:00 night

    """
  stdout = """
    days     time         plan   cycle
    mon-sun  00:00-07:00  night   24 s
             07:00-19:00  peak    90 s
             19:00-19:01  day     30 s
             19:01-24:00  night   24 s

    from   to     due
    night  peak   mon-sun 07:00
    peak   day    mon-sun 19:00
    peak   night  mon-sun 19:01
    day    night  mon-sun 19:01

    """
  expect run_on(ferry_lane_with_night(ending), "week ferry.txt") == CommandResult { stdout }
}

test "week says so if the plan never changes" with scenarios {
  stdout = """
    days     time         plan  cycle
    mon-sun  00:00-24:00  day    30 s

    The plan never changes.

    """
  expect run_on(ferry_lane, "week ferry.txt") == CommandResult { stdout }
}
