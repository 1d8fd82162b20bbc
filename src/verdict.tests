// These tests run whole commands.
import server/scenarios { CommandResult, read_file_bytes, run_command }
import ./main { run_on, with_file, with_tool }
import ./plan_file
import ./plan_text
import ./samples { ferry_lane, mill_road_limited, mill_road_with, unsafe_change }

const unsafe_report = """
  unsafe.txt: line 21: plan day, step 1 (buses): the clearance is 4 s too short in the change from night
    buses gets green at second 5, 5 s after walk lost it in plan night
    the conflict at line 10 needs 9 s
  unsafe.txt: 1 violation in 2 plans and 2 plan changes

  """

test "audit exits with 1 if there's a violation" with scenarios {
  with_tool(() => {
    expect run_command("audit mill.txt")
      == CommandResult { stdout: "mill.txt: 0 violations in 3 plans and 4 plan changes\n" }
    expect run_command("audit unsafe.txt") == CommandResult { exit_code: 1, stdout: unsafe_report }
  })
}

test "audit says when it left out the changes" with scenarios {
  expect run_on(mill_road_with("sat-sun", "sat"), "audit gap.txt").stdout.ends_with(
    "1 violation in 3 plans; plan changes aren't audited until the cycles and the week add up\n"
  )
}

test "audit lists a conflict's violation, then a stage's and then a plan's" with scenarios {
  text = ferry_lane.replace("back 6", "back 3").replace("cycle 30", "cycle 31")
    + "stage both road walk\n"
  stdout = """
    ferry.txt: line 4: conflict road walk: the clearance after walk is shorter than its flashing
      it's 3 s, and the movement at line 3 has 4 s
    ferry.txt: line 12: stage both: road and walk are green together
      the conflict at line 4 forbids that
    ferry.txt: line 7: plan day: its greens and clearances add up to 30 s, but its cycle is 31 s
    ferry.txt: 3 violations in 1 plan; plan changes aren't audited until the cycles and the week add up

    """
  expect run_on(text, "audit ferry.txt") == CommandResult { exit_code: 1, stdout }
}

test "a violation in a binary file is traced to its table, row and byte" with scenarios {
  bytes = plan_file.encode(plan_text.parse(unsafe_change).junction)
  stdout = unsafe_report
    .replace(".txt", ".sig")
    .replace("line 21", "steps row 3 (byte 114)")
    .replace("line 10", "conflicts row 3 (byte 56)")
  expect run_on(bytes, "audit unsafe.sig") == CommandResult { exit_code: 1, stdout }
}

test "an unsafe junction is charted, with a warning" with scenarios {
  with_tool(() => {
    result = run_command("chart unsafe.txt day --after night")
    expect result.exit_code == 1 and result.stdout.starts_with("Change from night to day\n")
    expect result.stderr == "sigplan: this junction has 1 violation; see sigplan audit\n"
  })
}

test "an unsafe junction's week is listed, with a warning" with scenarios {
  with_tool(() => {
    result = run_command("week unsafe.txt")
    expect result.exit_code == 1 and result.stdout.contains("night  day    mon-sun 07:00\n")
    expect result.stderr == "sigplan: this junction has 1 violation; see sigplan audit\n"
  })
}

test "a broken limit is a violation in every command that audits" with scenarios {
  text = mill_road_limited([each(("turn", "min-green 7"), ("turn", "max-wait 255"))])
  command = each("audit bad", "chart bad", "week bad", "build bad -o new.sig")
  contents = each(copy text.bytes, plan_file.encode(plan_text.parse(text).junction))
  with_file("bad", contents, () => {
    result = run_command(command)
    expect result.exit_code == 1 and (result.stdout + result.stderr).contains(" 1 violation")
    expect read_file_bytes("new.sig") is none
  })
}
