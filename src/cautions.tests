// These tests run whole commands. limits.tests has the cautions about short greens and long waits.
import server/scenarios { CommandResult, run_command }
import ./audit
import ./controller_model { EarlyGreen, Model }
import ./main { run_on, with_tool }
import ./plan_text
import ./samples { linking_plan }

pub const link_report = """
  link.txt: line 15: plan day, step 1 (buses): caution: the clearance is 4 s too short in the unscheduled change from night
    buses gets green at second 5, 5 s after walk lost it in plan night
    the conflict at line 7 needs 9 s
  link.txt: 0 violations in 3 plans and 3 plan changes; 1 caution

  """

test "an unsafe change that isn't scheduled gets a caution, and still builds" with scenarios {
  with_tool(() => {
    expect run_command("build link.txt -o link.sig")
      == CommandResult { stdout: link_report + "wrote link.sig (169 bytes)\n" }

    stdout = link_report
      .replace(".txt", ".sig")
      .replace("line 15", "steps row 3 (byte 120)")
      .replace("line 7", "conflicts row 3 (byte 56)")
    expect run_command("audit link.sig") == CommandResult { stdout }
  })
}

test "a chart warns of the cautions in the changes that it draws" with scenarios {
  with_tool(() => {
    result = run_command(each("chart link.txt day --after night", "chart link.txt --after night"))
    expect result.exit_code == 0 and result.stdout.contains("Change from night to day\n")
    expect result.stderr
      == "sigplan: the change from night to day has 1 caution; see sigplan audit\n"
  })
}

test "other charts, week and show give no cautions" with scenarios {
  with_tool(() => {
    result = run_command(
      each(
        "chart link.txt",
        "chart link.txt link --after night",
        "chart link.txt --after day",
        "week link.txt",
        "show link.txt",
      )
    )
    expect result.exit_code == 0 and result.stderr == ""
  })
}

test "unused plans get cautions too, by old plan and then new plan" with scenarios {
  unused_plans = """
    plan event cycle 30
      step road clearance 1 green 27
      step stop clearance 0 green 2
    plan works cycle 30
      step road clearance 0 green 20
      step stop clearance 0 green 10
    """
  text = linking_plan
    .replace("plan night", "stage stop\nplan night")
    .replace("schedule", "{unused_plans}\nschedule")
  stdout = """
    spare.txt: line 16: plan day, step 1 (buses): caution: the clearance is 4 s too short in the unscheduled change from night
      buses gets green at second 5, 5 s after walk lost it in plan night
      the conflict at line 7 needs 9 s
    spare.txt: line 22: plan event, step 1 (road): caution: the clearance is 8 s too short in the unscheduled change from night
      road gets green at second 1, 1 s after walk lost it in plan night
      the conflict at line 6 needs 9 s
    spare.txt: line 25: plan works, step 1 (road): caution: the clearance is 9 s too short in the unscheduled change from night
      road gets green at second 0, 0 s after walk lost it in plan night
      the conflict at line 6 needs 9 s
    spare.txt: line 25: plan works, step 1 (road): caution: the amber is 1 s too short in the unscheduled change from event
      road gets green at second 0, 2 s after road lost it in plan event
      the movement at line 2 needs 3 s
    spare.txt: 0 violations in 5 plans and 3 plan changes; 4 cautions

    """
  expect run_on(text, "audit spare.txt") == CommandResult { stdout }
}

test "a junction that has violations gets no cautions" with scenarios {
  command = each("audit bad.txt", "build bad.txt -o bad.sig", "chart bad.txt day --after night")
  result = run_on(linking_plan + "stage both road walk", command)
  expect result.exit_code == 1 and not (result.stdout + result.stderr).contains("caution")
}

// Expects audit and chart to warn of just what the model's unscheduled changes cut short, and
// returns that.
fn compare_cautions(model: Model) -> List<EarlyGreen> {
  scenarios.write_file("model.txt", model.plan_text())
  audited = run_command("audit model.txt")
  (lines, scheduled) = (audited.stdout.lines(), model.changes())
  var seen = List<EarlyGreen>()
  for previous in 0..3 {
    var warnings = ""
    for plan in 0..3 {
      if plan == previous or scheduled.has((previous, plan)) { continue }
      greens = model.early_greens(previous, plan)
      for early in greens {
        expect lines[3 * seen.size].contains(": plan {plan}, step ")
        expect lines[3 * seen.size].ends_with(
          " is {early.needed - early.gap} s too short in the unscheduled change from {previous}"
        )
        expect lines[3 * seen.size + 1]
          == "  {early.entering} gets green at second {early.second}, {early.gap} s after {early.leaving} lost it in plan {previous}"
        seen.push(early)
      }

      if greens.is_empty() { continue }
      count = greens.size.with_noun("caution", "cautions")
      warnings.add("sigplan: the change from {previous} to {plan} has {count}; see sigplan audit\n")
    }

    charted = run_command("chart model.txt --after {previous}")
    expect (charted.exit_code, charted.stderr) == (0, warnings)
  }

  expect audited.exit_code == 0 and lines.size == 3 * seen.size + 1
  seen
}

test "the cautions are what a simulated controller cuts short in unscheduled changes"
    with scenarios {
  set_time_limit(120s)
  with_tool(() => {
    var seen = List<EarlyGreen>()
    for seed in 0..1000 {
      for model in [
        Model.random(seed),
        Model.hurried(seed),
        Model.hurried_at_ends(seed),
        Model.with_unused_plans(seed),
      ] {
        junction = plan_text.parse(model.plan_text()).junction
        if audit.run(junction, _ => {}).violation_count == 0 { seen += compare_cautions(model) }
      }
    }

    expect seen.count(early => early.leaving == early.entering) >= 20
    expect seen.count(early => early.leaving != early.entering) >= 20
  })
}
