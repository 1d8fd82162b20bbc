import server/scenarios { CommandResult, read_file_bytes, run_command }
import ./file_model { File, Form }
import ./junction { Junction }
import ./main { run_on, trouble, with_file, with_tool }
import ./samples { linking_plan, mill_road, unsafe_change }

// Returns the place and the reason for which a text plan or a binary file is refused.
pub fn refusal(bytes: [u8]) -> Text {
  _ = read_either_form(bytes) catch e { return "{e.place}: {e.message}" }
  "accepted"
}

// ## Either form

test "a file of any form is read as it was written, with each entry at its own place" {
  form = each(Form.all)
  for seed in 0..300 {
    file = File.random(form, seed)
    source = read_either_form(file.bytes)
    expect source.junction == file.junction
    for entry, place in file.places { expect source.place(entry) == place }
  }
}

// Text has each schedule's periods together.
fn with_periods_grouped(junction: Junction) -> Junction {
  Junction { ..junction, periods: junction.periods.sorted_by(period => period.schedule) }
}

test "whatever can be read can be written again, as a binary file or as text" {
  form = each(Form.all)
  for seed in 0..300 {
    junction = File.random(form, seed).junction
    expect read_either_form(plan_file.encode(junction)).junction == junction
    expect read_either_form(plan_text.format(junction)).junction == with_periods_grouped(junction)
  }
}

test "show prints the junction that's in the file" with scenarios {
  form = each(Form.all)
  with_tool(() => {
    for seed in 0..10 {
      file = File.random(form, seed)
      scenarios.write_file("any", file.bytes)
      shown = run_command("show any")
      is_unfinished = form is :text and not file.bytes.ends_with("\n")
      warning = if is_unfinished { cut_warning("any", file.bytes.split('\n').count()) } else { "" }
      expect shown.exit_code == 0 and shown.stderr == warning
      expect plan_text.parse(shown.stdout).junction == with_periods_grouped(file.junction)
    }
  })
}

test "a file that can't be read is named, with the reason" with scenarios {
  with_file("typo.txt", "junction a\nstage s north", () => {
    expect run_command("chart x") == trouble("x: no such file or folder")
    expect run_command("chart typo.txt")
      == trouble("typo.txt: line 2: there's no movement called north above this line")
  })
}

// ## Other encodings

const not_utf8 = "this is neither a binary junction file nor UTF-8 text"

test "a Latin-1 letter is reported at its line" with scenarios {
  with_tool(() => {
    above = mill_road.lines()[..42].join("\n")
    scenarios.write_file("mill.txt", concat([above, "\n# caf", [0xe9], "\n"]))
    expect run_command("audit mill.txt") == trouble("mill.txt: line 43: {not_utf8}")
  })
}

test "the first byte that isn't UTF-8 is cited by its line, unless it starts the file" (
  lines: List<Text>,
  rest: List<u8>,
) {
  sound = lines.map(line => line.replace("\n", "")).join(each("\n", "\r\n"))
  bad: List<u8> = each([0xc3], concat([[0xe9], "\n", rest]), concat([[0xff, 0xfe], rest]))
  place: Place = if sound.is_empty() { :byte(0) } else { :line(lines.size) }
  expect read_either_form(concat([sound, bad])) fails source.Malformed { place, message: not_utf8 }
}

// ## Plans that are cut short

fn cut_warning(name: Str, line: Int) -> Text {
  "sigplan: {name}: line {line}: the last line has no line break; check that the plan wasn't cut short\n"
}

const station = """
  junction Station Approach
  movement road traffic amber 3
  movement buses traffic amber 3
  movement walk pedestrian flashing 4
  conflict road buses clearance 5
  conflict walk road clearance 9 back 5
  stage road road
  stage buses buses
  stage walk walk

  plan day cycle 60
    step road clearance 9 green 24
    step walk clearance 5 green 7
    step buses clearance 5 green 10

  schedule daily mon-sun
    period 00:00-24:00 day

  conflict buses walk clearance 5 back 9

  """

test "a plan that has lost the end of its last conflict is built with a warning" with scenarios {
  with_file("station.txt", station, () => {
    expect run_command("build station.txt -o station.sig").exit_code == 1

    scenarios.write_file("station.txt", station.trim_suffix(" back 9\n"))
    expect run_command("build station.txt -o station.sig") == CommandResult {
      stdout: "station.txt: 0 violations in 1 plan and 0 plan changes\nwrote station.sig (132 bytes)\n",
      stderr: cut_warning("station.txt", 19),
    }
  })
}

test "wherever a plan is cut inside a line, it's refused or gets a warning" with scenarios {
  text = (station + "# café\n").replace("\n", each("\n", "\r\n"))
  with_tool(() => {
    var start = 0
    for index, line in text.split('\n').list() {
      for size in 1..=line.size {
        scenarios.write_file("cut.txt", text.bytes[..start + size])
        result = run_command("show cut.txt")
        expect result.exit_code
          == if result.stderr == cut_warning("cut.txt", index + 1) { 0 } else { 2 }
      }

      start += line.size + 1
    }
  })
}

test "a missing last line break adds one first warning, and changes nothing else" with scenarios {
  text = each(linking_plan, unsafe_change).trim_end() + each("", "\r", "\n  ", "\n# Checked on si")
  command = each(
    "build plan -o out",
    "build plan -o no/out",
    "audit plan",
    "chart plan --after night",
    "chart plan dusk",
    "week plan",
    "show plan",
  )
  with_file("plan", text, () => {
    (cut, written) = (run_command(command), read_file_bytes("out"))
    scenarios.write_file("plan", text + "\n")
    whole = run_command(command)
    stderr = cut_warning("plan", text.lines().size) + whole.stderr
    expect cut == CommandResult { ..whole, stderr } and written == read_file_bytes("out")
  })
}

// ## Numbered junctions

const signal_12 = """
  #12 in the register
  junction Signal 12 Mill Road # was #7
  movement road traffic amber 3 #1 on the drawing
  stage go road
  plan day cycle 30
    step go clearance 0 green 30
  schedule daily mon-sun
    period 00:00-24:00 day

  """

test "every command refuses a junction that's numbered with #" with scenarios {
  text = signal_12.replace("12 Mill Road # was #7", "#12 Mill Road")
  command = each(
    "build signal.txt -o signal.sig",
    "audit signal.txt",
    "chart signal.txt",
    "week signal.txt",
    "show signal.txt",
  )
  expect run_on(text, command) == trouble(
    "signal.txt: line 2: a junction's name can't hold #; if this is a comment, put a space after the #"
  )
}

test "any other # before a digit is in a comment" with scenarios {
  shown = """
    junction Signal 12 Mill Road

    movement road traffic amber 3

    stage go road

    plan day cycle 30
      step go clearance 0 green 30

    schedule daily mon-sun
      period 00:00-24:00 day

    """
  with_file("signal.txt", signal_12, () => {
    scenarios.write_file("empty.sig", "")
    expect run_command("build signal.txt -o empty.sig") == CommandResult {
      stdout: "signal.txt: 0 violations in 1 plan and 0 plan changes\nwrote empty.sig (79 bytes)\n",
    }

    scenarios.write_file("signal.txt", signal_12 + "# Checked on si")
    expect run_command("show signal.txt")
      == CommandResult { stdout: shown, stderr: cut_warning("signal.txt", 9) }
  })
}
