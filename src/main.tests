// These tests run the real main on a simulated machine.
import server/scenarios { CommandResult, run_command }
import ./samples { mill_road }

fn with_tool(scene: fn()) {
  scenarios.run(main, autostart: false, files: [("mill.txt", mill_road)], scene)
}

fn trouble(message: Str) -> CommandResult {
  CommandResult { exit_code: 2, stderr: "sigplan: {message}\n" }
}

fn chart_titles(arguments: Str) -> Text {
  output = run_command(arguments).stdout
  output.lines().filter(line => line.starts_with("Plan") or line.starts_with("Change")).join("; ")
}

test "chart draws every plan, one plan or one change" with scenarios {
  with_tool(() => {
    expect chart_titles("chart mill.txt")
      == "Plan night, cycle 40 s; Plan day, cycle 60 s; Plan peak, cycle 90 s"
    expect chart_titles("chart mill.txt day") == "Plan day, cycle 60 s"
    expect chart_titles("chart mill.txt day --after peak") == "Change from peak to day"
    expect run_command("chart mill.txt dusk") == trouble("there's no plan called dusk")
  })
}

test "a file that can't be read is named, with the reason" with scenarios {
  with_tool(() => {
    scenarios.write_file("typo.txt", "junction a\nstage s north")
    expect run_command("chart x") == trouble("x: no such file or folder")
    expect run_command("chart typo.txt")
      == trouble("typo.txt: line 2: there's no movement called north above this line")
  })
}
