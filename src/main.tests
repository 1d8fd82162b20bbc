// These tests run the real main on a simulated machine.
import server/scenarios { CommandResult, run_command }
import ./samples { mill_road, mill_road_with, unsafe_change }

fn with_tool(scene: fn()) {
  scenarios.run(
    main,
    autostart: false,
    files: [("mill.txt", mill_road), ("unsafe.txt", unsafe_change)],
    scene,
  )
}

fn trouble(message: Str) -> CommandResult {
  CommandResult { exit_code: 2, stderr: "sigplan: {message}\n" }
}

fn chart_titles(arguments: Str) -> Text {
  output = run_command(arguments).stdout
  output.lines().filter(line => line.starts_with("Plan") or line.starts_with("Change")).join("; ")
}

test "chart draws every plan, one plan or one change" with scenarios {
  with_tool(() => {
    expect chart_titles("chart mill.txt")
      == "Plan night, cycle 40 s; Plan day, cycle 60 s; Plan peak, cycle 90 s"
    expect chart_titles("chart mill.txt day") == "Plan day, cycle 60 s"
    expect chart_titles("chart mill.txt day --after peak") == "Change from peak to day"
    expect run_command("chart mill.txt dusk") == trouble("there's no plan called dusk")
  })
}

test "a file that can't be read is named, with the reason" with scenarios {
  with_tool(() => {
    scenarios.write_file("typo.txt", "junction a\nstage s north")
    expect run_command("chart x") == trouble("x: no such file or folder")
    expect run_command("chart typo.txt")
      == trouble("typo.txt: line 2: there's no movement called north above this line")
  })
}

const unsafe_report = """
  unsafe.txt: line 21: plan day, step 1 (buses): the clearance is 4 s too short in the change from night
    buses gets green at second 5, 5 s after walk lost it in plan night
    the conflict at line 10 needs 9 s
  unsafe.txt: 1 violation in 2 plans and 2 plan changes

  """

test "audit exits with 1 if there's a violation" with scenarios {
  with_tool(() => {
    expect run_command("audit mill.txt")
      == CommandResult { stdout: "mill.txt: 0 violations in 3 plans and 4 plan changes\n" }
    expect run_command("audit unsafe.txt") == CommandResult { exit_code: 1, stdout: unsafe_report }
  })
}

test "audit says when it left out the changes" with scenarios {
  with_tool(() => {
    scenarios.write_file("gap.txt", mill_road_with("sat-sun", "sat"))
    expect run_command("audit gap.txt").stdout.ends_with(
      "1 violation in 3 plans; plan changes aren't audited until the cycles and the week add up\n"
    )
  })
}

test "an unsafe junction is charted, with a warning" with scenarios {
  with_tool(() => {
    result = run_command("chart unsafe.txt day --after night")
    expect result.exit_code == 1 and result.stdout.starts_with("Change from night to day\n")
    expect result.stderr == "sigplan: this junction has 1 violation; see sigplan audit\n"
  })
}
