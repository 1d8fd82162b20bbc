// These tests run whole builds. test/outputs.py tries the outputs that only a real machine has.
import file_details
import server/scenarios {
  CommandResult, check_all_or_nothing, check_concurrent, read_file_bytes, run_command,
}
import sim
import ./cautions { link_report }
import ./main { trouble, with_file, with_tool }
import ./plan_text
import ./samples { linking_plan, mill_road }

// ## What a build may replace

fn not_replaced(name: Str) -> CommandResult {
  trouble("{name} isn't a binary junction file, so it wasn't replaced")
}

test "a build doesn't replace its own input" with scenarios {
  with_tool(() => {
    expect run_command("build mill.txt -o ./mill.txt")
      == trouble("the output would replace mill.txt")
  })
}

test "a build with its names swapped leaves the text plan alone" with scenarios {
  with_tool(() => {
    built = CommandResult { stdout: link_report + "wrote link.sig (169 bytes)\n" }
    expect run_command("build link.txt -o link.sig") == built
    expect run_command("build link.sig -o link.txt") == not_replaced("link.txt")
    expect scenarios.read_file("link.txt") == linking_plan
    expect run_command("build link.txt -o link.sig") == built
  })
}

test "an empty file is replaced, as is a binary one of any revision, however damaged" (
  rest: List<u8>,
) with scenarios {
  held: List<u8> = each([], concat([[0x89], "SIG", rest]))
  with_file("out", held, () => {
    expect run_command("build mill.txt -o out").exit_code == 0
    expect read_file_bytes("out") == plan_file.encode(plan_text.parse(mill_road).junction)
  })
}

test "any other file is refused, whatever the input holds" with scenarios {
  held: List<u8> = each(
    copy "# Not finished\nmovement road traffic\n".bytes,
    copy "\n".bytes,
    [0x89],
    concat([[0x89], "SI"]),
    concat([[0x89], "SIg", [3]]),
    concat([[0x89], "PNG"]),
    concat([" ", samples.old_bridge]),
  )
  input = each("mill.txt", "unsafe.txt", "missing.txt")
  with_file("out", held, () => {
    expect run_command("build {input} -o out") == not_replaced("out")
    expect read_file_bytes("out") == held
  })
}

test "an output that can't be read is refused, with the reason" with scenarios {
  with_file("out", samples.old_bridge, () => {
    is_write_only = each(true, false)
    scenarios.main_host().edit_disk(disk => if is_write_only {
      with Fs, Disk, FileInfo, FileControl = edit disk { file_details.chmod("out", 0o200) }
    } else {
      disk.denied = ["out"]
    })

    expect run_command("build unsafe.txt -o out") == trouble("out: access is denied")
  })
}

// ## Failures, and other programs

test "whatever fails, a build leaves the old file or the new one" with scenarios {
  with_file("mill.sig", samples.old_bridge, () => {
    check_all_or_nothing("build mill.txt -o mill.sig")
  })
}

// Commands that may use the same file at the same time.
table Concurrent | arguments: Str {
  build          | "build mill.txt -o mill.sig"
  other_build    | "build other.txt -o mill.sig"
  chart          | "chart mill.sig"
}

test "two commands at once act as if one ran after the other" (
  first: Concurrent,
  second: Concurrent,
) with scenarios {
  with_file("other.txt", mill_road.replace("night", "quiet"), () => {
    check_concurrent(first.arguments, second.arguments)
  })
}

test "a plan that's saved over the output before a build's last look is left alone" with scenarios {
  with_tool(() => {
    var lost_count = 0
    for operation in 1..=60 {
      scenarios.write_file("out", samples.old_bridge)
      (_, saved) = sim.pause_at_file_operation(
        operation,
        1m,
        () => run_command("build mill.txt -o out"),
        _ => scenarios.write_file("out", linking_plan),
      )

      if operation == 60 { expect saved is none }  // So no operation was left out.
      if saved is not none and read_file_bytes("out") != linking_plan.bytes { lost_count += 1 }
    }

    // replace_if_unchanged can't see a write between its last look at the file and its rename,
    // which is the fifth operation after that.
    expect lost_count == 5
  })
}
