import server/scenarios { CommandResult, read_file_bytes, run_command }
import ./main { run_on, with_file }
import ./plan_text
import ./samples { linking_plan }

fn green(letter: u8) -> BitSet {
  BitSet {
    bits: match letter {
      'a' => 1
      'b' => 2
      '*' => 3
      else => 0
    },
  }
}

// Each letter is a second, and the first is the one before the cycle. b has to wait 3 s after a.
fn early_in(letters: Str, rest: Seconds = streaks.longest) -> List<EarlyStart> {
  greens = letters.bytes.map(letter => green(letter))
  rule = Rule.clearance(0, Clearance { leaving: 0, entering: 1, seconds: 3 })
  early_starts(greens[1..], greens[0], rest, rule)
}

test "exactly the clearance is enough, and a second less isn't" {
  expect early_in(".aa...bb").is_empty()
  expect early_in(".aa..bb") == [EarlyStart { second: 4, gap: 2 }]
}

test "the rest before the cycle counts" {
  expect early_in("..b", rest: 2).is_empty()
  expect early_in("..b", rest: 1) == [EarlyStart { second: 1, gap: 2 }]
}

test "each start is reported once, in the cycle where it happens" {
  expect early_in(".abbb") == [EarlyStart { second: 1, gap: 0 }]
  expect early_in(".ab.b").size == 2
  expect early_in("bbb", rest: 1).is_empty()
  expect early_in(".a**").is_empty()
}

test "a rest carries through a short plan that never serves the movement" {
  text = """
    junction test
    movement a traffic amber 0
    stage go a
    stage wait
    plan last cycle 2
    step wait clearance 0 green 2
    plan middle cycle 3
    step wait clearance 0 green 3
    plan first cycle 9
    step go clearance 0 green 5
    step wait clearance 3 green 1
    plan unused cycle 1
    step wait clearance 0 green 1
    """
  cycles = [(0, 0), (1, 1), (2, 2), (3, 3), (1, 0), (2, 1)].map(((previous, plan)) => Cycle {
    previous,
    plan,
  })

  rests = least_rests(plan_text.parse(text).junction, cycles, 0)
  expect rests.map(rest => rest.seconds) == [9, 7, 4, 255]
  expect rests[0].plan == 2
}

// ## Ambers and flashings that are cut short, in whole commands

// The road is off for just 1 s of each cycle.
const depot_gate = """
  junction Depot Gate
  movement road traffic amber 3
  stage go road
  stage stop
  plan day cycle 30
    step go clearance 0 green 29
    step stop clearance 0 green 1
  schedule daily mon-sun
    period 00:00-24:00 day

  """

test "a junction that cuts an amber short isn't built" with scenarios {
  stdout = """
    gate.txt: line 6: plan day, step 1 (go): the amber is 2 s too short across the end of the cycle
      road gets green at second 0, 1 s after road lost it in plan day
      the movement at line 2 needs 3 s
    gate.txt: 1 violation in 1 plan and 0 plan changes

    """
  with_file("gate.txt", depot_gate, () => {
    expect run_command("build gate.txt -o gate.sig")
      == CommandResult { exit_code: 1, stdout, stderr: "sigplan: gate.sig wasn't written\n" }
    expect read_file_bytes("gate.sig") is none
  })
}

test "green straight after the whole amber passes" with scenarios {
  text = depot_gate.replace("0 green 29", "2 green 27")
  expect run_on(text, "build gate.txt -o gate.sig") == CommandResult {
    stdout: "gate.txt: 0 violations in 1 plan and 0 plan changes\nwrote gate.sig (83 bytes)\n",
  }
}

test "a scheduled change can't cut an amber short" with scenarios {
  text = """
    junction Depot Gate
    movement road traffic amber 3
    stage go road
    stage stop
    plan night cycle 30
      step go clearance 4 green 25
      step stop clearance 0 green 1
    plan day cycle 40
      step go clearance 1 green 29
      step stop clearance 0 green 10
    schedule daily mon-sun
      period 00:00-07:00 night
      period 07:00-24:00 day

    """
  stdout = """
    gate.txt: line 9: plan day, step 1 (go): the amber is 1 s too short in the change from night
      road gets green at second 1, 2 s after road lost it in plan night
      the movement at line 2 needs 3 s
    gate.txt: 1 violation in 2 plans and 2 plan changes

    """
  expect run_on(text, "audit gate.txt") == CommandResult { exit_code: 1, stdout }
}

test "flashing that's cut short is listed after its cycle's short clearances" with scenarios {
  text = linking_plan
    .replace("plan night", "stage stop\nplan night")
    .replace("green 7", "green 3\nstep stop clearance 0 green 2\nstep walk clearance 1 green 3")
    .replace("9 green 24", "8 green 23")
  stdout = """
    twice.txt: line 20: plan day, step 5 (road): the clearance is 1 s too short
      road gets green at second 37, 8 s after walk lost it
      the conflict at line 6 needs 9 s
    twice.txt: line 19: plan day, step 4 (walk): the flashing is 1 s too short
      walk gets green at second 26, 3 s after walk lost it
      the movement at line 4 needs 4 s
    twice.txt: 2 violations in 3 plans and 3 plan changes

    """
  expect run_on(text, "audit twice.txt") == CommandResult { exit_code: 1, stdout }
}
