import server/scenarios { CommandResult, run_command }
import ./audit
import ./cautions
import ./controller_model { Model }
import ./fault { Fault }
import ./main { run_on, trouble, with_file }
import ./plan_text
import ./report
import ./samples { mill_road_limited }

// ## One movement's lapses

// Each plan has a step for each letter: G for a second of green, . for a second without it, and c
// for a second of clearance and then a second of green.
fn junction_of(stated: Str, plans: [Str]) -> Junction {
  var text = "junction test\nmovement a traffic amber 0 {stated}\nstage go a\nstage stop\n"
  for row, letters in plans {
    text.add("plan {row} cycle {letters.size + letters.count("c")}\n")
    for letter in letters.bytes {
      text.add(match letter {
        'G' => "step go clearance 0 green 1\n"
        'c' => "step go clearance 1 green 1\n"
        else => "step stop clearance 0 green 1\n"
      })
    }
  }

  plan_text.parse(text).junction
}

fn described(junction: Junction, cycle: Cycle, found: [Lapse]) -> Text {
  found
    .map(lapse => {
      what = lapse.span.map(span => "{span.seconds} s until {span.end}") else "never"
      "{what}, {lapse.entry(junction, cycle)}"
    })
    .join("; ")
}

fn alone(stated: Str, plan: Str) -> Text {
  (junction, cycle) = (junction_of(stated, [plan]), Cycle.steady(0))
  described(junction, cycle, lapses(junction, cycle, checks_of(junction, [cycle])))
}

test "exactly the limit passes, and a second past it doesn't" {
  expect alone("min-green 2 max-wait 3", ".GG..") == ""
  expect alone("max-wait 2 min-green 3", ".GG..")
    == "2 s until 3, step(0, 2); 3 s until 1, step(0, 1)"
}

test "a green includes the clearances that it stays green through, even across the cycle's end" {
  expect alone("min-green 9", ".cc.") == "3 s until 5, step(0, 2)"
  expect alone("min-green 9", "c.G") == "3 s until 2, step(0, 0)"
}

test "a green that never ends passes, and only a longest wait needs a green at all" {
  expect alone("min-green 255 max-wait 1", "cG") == ""
  expect alone("min-green 255", "..") == ""
  expect alone("max-wait 255", "..") == "never, plan(0)"
}

test "just the worst is reported, and of equals the one that ends at the lowest second" {
  expect alone("min-green 9", ".GG.G") == "1 s until 5, step(0, 4)"
  expect alone("min-green 9", ".G.G") == "1 s until 2, step(0, 1)"
  expect alone("max-wait 1", "G...G..") == "3 s until 4, step(0, 4)"
  expect alone("max-wait 1", "G..G..") == "2 s until 0, step(0, 0)"
}

// Each plan can follow the one before it. Returns what's reported for the last of those changes.
fn last_change(stated: Str, plans: [Str]) -> Text {
  junction = junction_of(stated, plans)

  // In this order, it takes a pass for each change to follow a green through them all.
  changes = List.filled_by(plans.size - 1, row => Cycle { previous: row, plan: row + 1 }).reversed()
  described(junction, changes[0], lapses(junction, changes[0], checks_of(junction, changes)))
}

test "a change is only reported if it's worse than each of its plans" {
  expect last_change("max-wait 1", ["G..", ".G"]) == "3 s until 1, step(1, 1)"
  expect last_change("max-wait 1", [".G..", ".G"]) == ""
  expect last_change("max-wait 1", ["G..", ".G...G"]) == ""
  expect last_change("min-green 9", ["GG.G", ".GG"]) == "1 s until 0, step(1, 0)"
  expect last_change("min-green 9", [".G", ".GG"]) == ""
  expect last_change("min-green 9", ["GG.G", ".G"]) == ""
}

test "no wait is reported for a change to or from a plan that never serves the movement" {
  expect last_change("max-wait 1", ["G.", "..."]) == ""
  expect last_change("max-wait 1", ["G.", "...", ".G"]) == ""
  expect last_change("min-green 2 max-wait 1", ["G.G", "..."]) == "1 s until 0, step(1, 0)"
}

test "a green can span several plans that each run once" {
  expect last_change("min-green 7", ["GGGGGG.G", "c", "GGG", "."]) == "6 s until 0, step(3, 0)"
  expect last_change("min-green 6", ["GGGGGG.G", "c", "GGG", "."]) == ""
  expect last_change("min-green 7", [".", "c", "c", "G.GGGGGG"]) == "4 s until 1, step(3, 0)"
  expect last_change("min-green 255", ["G", "G", "."]) == ""
}

test "a wait is measured in full, even if it's longer than any limit" {
  red = ".".repeat(254)
  expect last_change("max-wait 255", ["G" + red, red + "G"]) == "508 s until 254, step(1, 254)"
}

// ## Whole commands

test "a junction that's exactly at its limits is built, and shown with them" with scenarios {
  text = mill_road_limited([
    ("north", "min-green 10"),
    ("turn", "min-green 6"),
    ("side", "max-wait 94 min-green 8"),
    ("walk", "max-wait 120"),
  ])
  with_file("mill.txt", text, () => {
    expect run_command("build mill.txt -o mill.sig") == CommandResult {
      stdout: "mill.txt: 0 violations in 3 plans and 4 plan changes\nwrote mill.sig (251 bytes)\n",
    }

    expect run_command("show mill.sig").stdout.replace("\n\n", "\n")
      == text.replace("max-wait 94 min-green 8", "min-green 8 max-wait 94")
  })
}

test "a junction with short greens, or a long wait in a change, isn't built" with scenarios {
  text = mill_road_limited([("turn", "min-green 7"), ("side", "min-green 10 max-wait 90")])
  stdout = """
    mill.txt: line 18: plan night, step 2 (cross): the green is 2 s too short
      side loses green at second 40, after 8 s
      the movement at line 5 needs 10 s
    mill.txt: line 21: plan day, step 2 (arrow): the green is 1 s too short
      turn loses green at second 41, after 6 s
      the movement at line 4 needs 7 s
    mill.txt: line 22: plan day, step 3 (cross): the wait is 4 s too long in the change from peak
      side gets green at second 46, after 94 s
      the movement at line 5 allows a wait of 90 s
    mill.txt: 3 violations in 3 plans and 4 plan changes

    """
  expect run_on(text, "build mill.txt -o mill.sig")
    == CommandResult { exit_code: 1, stdout, stderr: "sigplan: mill.sig wasn't written\n" }
}

test "a plan that never serves a movement has one violation, and its changes none" with scenarios {
  stdout = """
    mill.txt: line 16: plan night: turn never gets green
      the movement at line 4 allows a wait of 50 s
    mill.txt: line 21: plan day, step 2 (arrow): the green is 1 s too short
      turn loses green at second 41, after 6 s
      the movement at line 4 needs 7 s
    mill.txt: line 21: plan day, step 2 (arrow): the wait is 4 s too long
      turn gets green at second 35, after 54 s
      the movement at line 4 allows a wait of 50 s
    mill.txt: line 24: plan peak, step 1 (arrow): the wait is 30 s too long
      turn gets green at second 7, after 80 s
      the movement at line 4 allows a wait of 50 s
    mill.txt: line 21: plan day, step 2 (arrow): the wait is 58 s too long in the change from peak
      turn gets green at second 35, after 108 s
      the movement at line 4 allows a wait of 50 s
    mill.txt: 5 violations in 3 plans and 4 plan changes

    """
  text = mill_road_limited([("turn", "min-green 7 max-wait 50")])
  expect run_on(text, "audit mill.txt") == CommandResult { exit_code: 1, stdout }
}

const school_lane = """
  junction School Lane
  movement road traffic amber 3 min-green 15
  movement walk pedestrian flashing 4
  conflict walk road clearance 8 back 5
  stage road road
  stage walk walk

  """

test "a change can cut either end off a green that crosses the end of a cycle" with scenarios {
  plans = """
    plan split cycle 34
      step road clearance 8 green 4
      step walk clearance 5 green 6
      step road clearance 8 green 3
    plan day cycle 50
      step walk clearance 5 green 7
      step road clearance 8 green 30
    plan night cycle 40
      step road clearance 8 green 21
      step walk clearance 5 green 6
    schedule daily mon-sun
      period 00:00-08:00 night
      period 08:00-09:00 split
      period 09:00-24:00 day

    """
  stdout = """
    school.txt: line 8: plan split, step 1 (road): the green is 11 s too short in the change from night
      road loses green at second 12, after 4 s
      the movement at line 2 needs 15 s
    school.txt: line 12: plan day, step 1 (walk): the green is 12 s too short in the change from split
      road loses green at second 0, after 3 s
      the movement at line 2 needs 15 s
    school.txt: 2 violations in 3 plans and 3 plan changes

    """
  expect run_on(school_lane + plans, "audit school.txt") == CommandResult { exit_code: 1, stdout }
}

test "a plan that's green throughout may run for just one cycle" with scenarios {
  plans = """
    plan night cycle 60
      step road clearance 8 green 41
      step walk clearance 5 green 6
    plan link cycle 20
      step road clearance 8 green 12
    plan day cycle 50
      step walk clearance 5 green 7
      step road clearance 8 green 30
    schedule daily mon-sun
      period 00:00-07:00 night
      period 07:00-07:01 link
      period 07:01-24:00 day

    """
  stdout = """
    link.txt: line 13: plan day, step 1 (walk): the green is 3 s too short in the change from link
      road loses green at second 0, after 12 s
      the movement at line 2 needs 15 s
    link.txt: 1 violation in 3 plans and 3 plan changes

    """
  expect run_on(school_lane + plans, "audit link.txt") == CommandResult { exit_code: 1, stdout }
}

const school_event = """
  junction School Lane
  movement road traffic amber 3 min-green 7
  movement walk pedestrian flashing 4 min-green 6 max-wait 90
  conflict walk road clearance 8 back 5
  stage road road
  stage walk walk
  plan day cycle 50
    step walk clearance 5 green 7
    step road clearance 8 green 30
  plan event cycle 70
    step road clearance 8 green 51
    step walk clearance 5 green 6
  schedule daily mon-sun
    period 00:00-24:00 day

  """

test "a long wait in an unscheduled change is a caution" with scenarios {
  stdout = """
    event.txt: line 12: plan event, step 2 (walk): caution: the wait is 12 s too long in the unscheduled change from day
      walk gets green at second 64, after 102 s
      the movement at line 3 allows a wait of 90 s
    event.txt: 0 violations in 2 plans and 0 plan changes; 1 caution
    wrote event.sig (116 bytes)

    """
  with_file("event.txt", school_event, () => {
    expect run_command("build event.txt -o event.sig") == CommandResult { stdout }

    charted = run_command("chart event.sig --after day")
    expect charted.exit_code == 0
    expect charted.stderr
      == "sigplan: the change from day to event has 1 caution; see sigplan audit\n"
  })
}

test "a limit of 0 is a mistake" with scenarios {
  expect run_on(school_event.replace("min-green 6", "min-green 0"), "build zero.txt -o zero.sig")
    == trouble("zero.txt: line 3: expected seconds from 1 to 255, but found 0")
}

// ## Against a simulated controller

// The reports about limits for each cycle, as the model words them.
data LimitReports { by_cycle: Map<Cycle, List<Text>> = Map() }

fn LimitReports.add(edit self, fault: Fault, text: Str) {
  match fault.cause {
    :early_green(_) => { expect not @by_cycle.has(fault.cycle) }  // Short ambers come first.
    :broken_limit(_) => {
      without_places = text.cut_last('\n').0.split_text(": ").list()[2..].join(": ")
      @by_cycle.get_or_insert(fault.cycle, []).push(without_places.replace("caution: ", ""))
    }
  }
}

// Returns the reports by cycle, and whether there were any violations.
fn limit_reports(model: Model) -> (Map<Cycle, List<Text>>, Bool) {
  source = plan_text.parse(model.plan_text())
  var reports = LimitReports {}
  summary = audit.run(source.junction, violation => {
    :in_cycle(fault) = violation else panic("the model's tables are sound")
    reports.add(fault, report.violation_text("f", source, violation))
  })

  if summary.violation_count == 0 {
    _ = cautions.run(
      source.junction,
      caution => reports.add(caution, report.caution_text("f", source, caution)),
    )
  }

  (reports.by_cycle, summary.violation_count > 0)
}

test "the short greens and long waits are those that a simulated controller times" {
  set_time_limit(120s)
  var seen = List<Text>()
  for seed in 0..1000 {
    model = Model.with_limits(seed)
    ((reports, has_violations), scheduled) = (limit_reports(model), model.changes())
    for previous in 0..3 {
      for plan in 0..3 {
        is_checked = previous == plan or scheduled.has((previous, plan)) or not has_violations
        expected: List<Text> = if is_checked { model.limit_reports(previous, plan) } else { [] }
        expect (reports.get(Cycle { previous, plan }) else []) == expected
        seen += expected
      }
    }
  }

  expect seen.count(text => text.ends_with("never gets green")) >= 50
  for adjective in ["short", "long"] {
    for occasion in ["\n", " in the change", " in the unscheduled change"] {
      expect seen.count(text => text.contains("too {adjective}{occasion}")) >= 50
    }
  }
}
