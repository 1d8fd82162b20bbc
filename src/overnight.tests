// These tests take periods that run past midnight through whole commands.
import server/scenarios { CommandResult, read_file_bytes, run_command }
import ./main { run_on, trouble, with_file, with_tool }
import ./samples { ferry_lane_with_night }

const quay_street = """
  junction Quay Street
  movement main traffic amber 3
  movement side traffic amber 3
  conflict main side clearance 5
  stage through main
  stage cross side
  plan day cycle 60
    step through clearance 5 green 30
    step cross clearance 5 green 20
  plan night cycle 40
    step cross clearance 5 green 10
    step through clearance 5 green 20
  schedule daily mon,tue,wed,thu,fri,sat,sun
    period 07:00-22:00 day
    period 22:00-07:00 night

  """

test "a schedule that goes once round the clock is built, shown and listed" with scenarios {
  shown = """
    junction Quay Street

    movement main traffic amber 3
    movement side traffic amber 3

    conflict main side clearance 5

    stage through main
    stage cross side

    plan day cycle 60
      step through clearance 5 green 30
      step cross clearance 5 green 20

    plan night cycle 40
      step cross clearance 5 green 10
      step through clearance 5 green 20

    schedule daily mon-sun
      period 07:00-22:00 day
      period 22:00-07:00 night

    """
  listed = """
    days     time         plan   cycle
    mon-sun  00:00-07:00  night   40 s
             07:00-22:00  day     60 s
             22:00-24:00  night   40 s

    from   to     due
    night  day    mon-sun 07:00
    day    night  mon-sun 22:00

    """
  with_file("quay.txt", quay_street, () => {
    expect run_command("build quay.txt -o quay.sig") == CommandResult {
      stdout: "quay.txt: 0 violations in 2 plans and 2 plan changes\nwrote quay.sig (126 bytes)\n",
    }

    expect run_command("show quay.sig") == CommandResult { stdout: shown }
    expect run_command("week quay.sig") == CommandResult { stdout: listed }
  })
}

test "week lists an overnight period's end on the day that it falls due" with scenarios {
  schedules = """
    schedule ordinary mon,tue,wed,thu,sun
      period 07:00-22:00 day
      period 22:00-07:00 night
    schedule late fri,sat
      period 07:00-01:30 day
    schedule after sat,sun
      period 01:30-07:00 night

    """
  stdout = """
    days     time         plan   cycle
    mon-thu  00:00-07:00  night   40 s
             07:00-22:00  day     60 s
             22:00-24:00  night   40 s
    fri      00:00-07:00  night   40 s
             07:00-24:00  day     60 s
    sat      00:00-01:30  day     60 s
             01:30-07:00  night   40 s
             07:00-24:00  day     60 s
    sun      00:00-01:30  day     60 s
             01:30-07:00  night   40 s
             07:00-22:00  day     60 s
             22:00-24:00  night   40 s

    from   to     due
    night  day    mon-sun 07:00
    day    night  mon-thu,sun 22:00; sat-sun 01:30

    """
  text = quay_street.cut_text("schedule").0 + schedules
  expect run_on(text, "week quay.txt") == CommandResult { stdout }
}

test "the change at an overnight period's end is audited" with scenarios {
  stdout = """
    quay.txt: line 9: plan day, step 2 (cross): the wait is 10 s too long in the change from night
      side gets green at second 40, after 65 s
      the movement at line 3 allows a wait of 55 s
    quay.txt: 1 violation in 2 plans and 2 plan changes

    """
  text = quay_street.replace("3\nconflict", "3 max-wait 55\nconflict")
  expect run_on(text, "audit quay.txt") == CommandResult { exit_code: 1, stdout }
}

test "a period that ends at 00:00 is shown and built as if it ended at 24:00" with scenarios {
  split = quay_street.replace("period 07:00", "period 00:00-07:00 night\nperiod 07:00")
  with_tool(() => {
    for end in ["00", "24"] {
      scenarios.write_file("{end}.txt", split.replace("22:00-07:00", "22:00-{end}:00"))
      expect run_command("build {end}.txt -o {end}.sig").exit_code == 0
    }

    shown = run_command("show 00.txt")
    expect shown == run_command("show 24.txt") and shown.stdout.ends_with(" 22:00-24:00 night\n")
    expect read_file_bytes("00.sig") == read_file_bytes("24.sig")
  })
}

test "equal times, or a start of 24:00, are a mistake" with scenarios {
  (span, message) = each(
    ("07:00-07:00", "a period can't start and end at the same time"),
    ("24:00-07:00", "a period can't start at 24:00"),
  )
  expect run_on(quay_street.replace("22:00-07:00", span), "audit quay.txt")
    == trouble("quay.txt: line 15: {message}")
}

test "weeknights leave Monday morning empty, and run into Saturday" with scenarios {
  text =
    quay_street.replace(",sat,sun", "") + "schedule weekend sat-sun\nperiod 00:00-24:00 night\n"
  stdout = """
    quay.txt: line 14: schedule daily, period 07:00-22:00 (day): mon 00:00-07:00 has no plan
    quay.txt: line 17: schedule weekend, period 00:00-24:00 (night): sat 00:00-07:00 is scheduled more than once
      it's also in schedule daily, period 22:00-07:00 (night) at line 15
    quay.txt: 2 violations in 2 plans; plan changes aren't audited until the cycles and the week add up

    """
  expect run_on(text, "build quay.txt -o quay.sig")
    == CommandResult { exit_code: 1, stdout, stderr: "sigplan: quay.sig wasn't written\n" }
}

test "nights can't share their days' schedules if weekend mornings start later" with scenarios {
  schedules = """
    schedule work mon-fri
      period 07:00-22:00 day
      period 22:00-07:00 night
    schedule rest sat-sun
      period 09:00-22:00 day
      period 22:00-09:00 night

    """
  stdout = """
    ferry.txt: line 14: schedule work, period 07:00-22:00 (day): mon 07:00-09:00 is scheduled more than once
      it's also in schedule rest, period 22:00-09:00 (night) at line 18
    ferry.txt: line 15: schedule work, period 22:00-07:00 (night): sat 07:00-09:00 has no plan
    ferry.txt: 2 violations in 2 plans; plan changes aren't audited until the cycles and the week add up

    """
  expect run_on(ferry_lane_with_night(schedules), "audit ferry.txt")
    == CommandResult { exit_code: 1, stdout }
}
