// The helpers with which any module's tests run the real main, and the tests of chart and week.
import server/scenarios { CommandResult, run_command }
import ./samples { linking_plan, mill_road, mill_road_with, unsafe_change }

// Runs the scene on a simulated machine that has the real main, and the three sample plans.
pub fn with_tool(scene: fn()) {
  scenarios.run(
    main,
    autostart: false,
    files: [("mill.txt", mill_road), ("unsafe.txt", unsafe_change), ("link.txt", linking_plan)],
    scene,
  )
}

// The same, with one more file.
pub fn with_file(name: Str, contents: [u8], scene: fn()) {
  with_tool(() => {
    scenarios.write_file(name, contents)
    scene()
  })
}

// Runs one command, such as "audit gate.txt", whose second word names a file with these contents.
pub fn run_on(contents: [u8], command: Str) -> CommandResult {
  var result: CommandResult? = none
  with_file(command.words().list()[1], contents, () => { result = run_command(command) })
  result else panic("the scene has run")
}

pub fn trouble(message: Str) -> CommandResult {
  CommandResult { exit_code: 2, stderr: "sigplan: {message}\n" }
}

fn chart_titles(arguments: Str) -> Text {
  output = run_command(arguments).stdout
  output.lines().filter(line => line.starts_with("Plan") or line.starts_with("Change")).join("; ")
}

test "chart draws every plan, one plan or one change" with scenarios {
  with_tool(() => {
    expect chart_titles("chart mill.txt")
      == "Plan night, cycle 40 s; Plan day, cycle 60 s; Plan peak, cycle 90 s"
    expect chart_titles("chart mill.txt day") == "Plan day, cycle 60 s"
    expect chart_titles("chart mill.txt day --after peak") == "Change from peak to day"
    expect run_command("chart mill.txt dusk") == trouble("there's no plan called dusk")
  })
}

test "week prints a timetable only if there is one" with scenarios {
  with_tool(() => {
    result = run_command("week mill.txt")
    expect result.exit_code == 0 and result.stdout.contains("night  peak   mon-fri 07:00\n")

    scenarios.write_file("gap.txt", mill_road_with("sat-sun", "sat"))
    stderr = "sigplan: this junction has 1 violation; see sigplan audit\n"
    expect run_command("week gap.txt") == CommandResult { exit_code: 1, stderr }
  })
}
