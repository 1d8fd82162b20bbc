// These tests run whole builds. output.tests has those about what a build may replace.
import random
import server/scenarios { CommandResult, read_file_bytes, run_command }
import ./file_model { File, Form }
import ./main { run_on, trouble, with_file, with_tool }
import ./samples { mill_road_with, unsafe_change }

test "a built file is audited and charted just as its text is" with scenarios {
  with_tool(() => {
    expect run_command("build mill.txt -o mill.sig") == CommandResult {
      stdout: "mill.txt: 0 violations in 3 plans and 4 plan changes\nwrote mill.sig (241 bytes)\n",
    }

    expect run_command("audit mill.sig")
      == CommandResult { stdout: "mill.sig: 0 violations in 3 plans and 4 plan changes\n" }
    expect run_command("chart mill.sig") == run_command("chart mill.txt")
  })
}

test "no violation of any kind lets a file be written or replaced" with scenarios {
  text: Text = each(
    mill_road_with("stage arrow north turn", "stage arrow north turn south"),
    mill_road_with("clearance 8 green 8", "clearance 7 green 9"),
    mill_road_with("clearance 7 green 10", "clearance 6 green 11"),
    mill_road_with("clearance 4 back 5", "clearance 2 back 5"),
    mill_road_with("cycle 60", "cycle 61"),
    mill_road_with("07:00-09:30", "07:00-09:29"),
    mill_road_with("07:00-09:30", "07:00-09:31"),
    unsafe_change,
  )
  with_file("bad.txt", text, () => {
    result = run_command("build bad.txt -o new.sig")
    expect result.exit_code == 1 and result.stderr == "sigplan: new.sig wasn't written\n"
    expect read_file_bytes("new.sig") is none

    scenarios.write_file("old.sig", samples.old_bridge)
    expect run_command("build bad.txt -o old.sig").exit_code == 1
    expect read_file_bytes("old.sig") == samples.old_bridge
  })
}

// ## Upgrades

test "an old file builds the same whether or not it goes through text" with scenarios {
  with_file("old.sig", samples.old_bridge, () => {
    expect run_command("build old.sig -o direct.sig").exit_code == 0
    shown = run_command("show old.sig")
    expect shown.stdout.contains("conflict east west clearance 12\n")
    expect run_command("show direct.sig") == shown

    scenarios.write_file("old.txt", shown.stdout)
    expect run_command("build old.txt -o edited.sig").exit_code == 0
    expect read_file_bytes("edited.sig") == read_file_bytes("direct.sig")
  })
}

fn no_checksum_warning(revision: Int) -> Text {
  "sigplan: old.sig is revision {revision}, which has no checksum; check its settings with sigplan show\n"
}

test "an upgrade says that the old file had no checksum" with scenarios {
  result = run_on(samples.old_bridge, "build old.sig -o new.sig")
  expect (result.exit_code, result.stderr) == (0, no_checksum_warning(1))
}

test "the missing checksum is only mentioned if a file is written" with scenarios {
  with_file("old.sig", samples.old_bridge, () => {
    expect run_command("{each("audit", "chart", "week", "show")} old.sig").stderr == ""
    expect run_command("build old.sig -o no/new.sig") == CommandResult {
      ..trouble("no/new.sig: no such file or folder"),
      stdout: "old.sig: 0 violations in 2 plans and 2 plan changes\n",
    }
  })
}

test "whichever bit is flipped, a binary file is refused or else built with a warning"
    with scenarios {
  set_time_limit(120s)
  var rng = random.new(0)
  form: Form = each(:revision_1, :revision_2, :revision_3, :revision_4, :revision_5)
  sound = File.of(edit rng, form, plan_file.decode(samples.old_bridge).junction).bytes
  with_tool(() => {
    var built_count = 0
    for bit in 0..sound.size * 8 {
      var damaged = copy sound
      damaged[bit / 8] ^= u8(1) << (bit % 8)
      scenarios.write_file("old.sig", damaged)
      result = run_command("build old.sig -o new.sig")
      if result.exit_code == 0 {
        expect result.stderr == no_checksum_warning(damaged[4])
        built_count += 1
      } else {
        expect not result.stderr.contains("no checksum")
      }
    }

    expect (built_count == 0) == (form is :revision_3 | :revision_4 | :revision_5)
  })
}
