// The build command, which audits a junction and saves it if it has no violations.
import cli
import file_changes { Snapshot }
import io
import printf
import ./cautions
import ./input { load }
import ./messages { Trouble, complain }
import ./output { standard_output }
import ./plan_file
import ./report
import ./source { Source }
import ./verdict {
  Outcome, audit_quietly, finish_report, is_fair_verdict, print_violations, warn_of_cautions,
}

pub fn build(file: cli.File, out: Path) -> Outcome {
  // Unless something fails, the file is written whenever the audit passes, and it's reported as
  // done.
  claim if succeeds {
    any load(_) returned loaded { is_fair_verdict(loaded.junction, result) }
  }

  claim if succeeds {
    (result is :done) == (io.save returned _ or Snapshot.replace_if_unchanged returned _)
  }

  // Printing to a closed pipe ends the program, so a caution could stop a build if it came first.
  claim before report.caution_text(_, _, _) { output.write called }

  // No message can end up in the file.
  claim before Console.print(_) { io.is_same_file(out, standard_output()) returned false }
  claim never uses Stdout except [Console.print]

  if io.is_same_file(file.path(), out) {
    fail Trouble { message: "the output would replace {file.text()}" }
  }

  output.check_replaceable(out)
  source = load(file)
  verdict = if output.leads_to_standard_output(out) {
    build_quietly(file, source, out)
  } else {
    build_and_report(file, source, out)
  }

  if verdict is not :done { complain("{out.display()} wasn't written") }
  verdict
}

// The file is going to standard output, so nothing else may.
fn build_quietly(file: cli.File, source: Source, out: Path) -> Outcome {
  if audit_quietly(source.junction) is not :done { return :violations }
  warn_of_cautions("this junction", cautions.run(source.junction, _ => {}))
  _ = save(file, source, out)
  :done
}

fn build_and_report(file: cli.File, source: Source, out: Path) -> Outcome {
  summary = print_violations(file, source)
  if summary.violation_count > 0 {
    finish_report(file, source, summary)
    return :violations
  }

  size = save(file, source, out) catch e {
    finish_report(file, source, summary)
    fail e
  }

  finish_report(file, source, summary)
  Console.print("wrote {printf.replace_control_chars(out.display())} ({size} bytes)")
  :done
}

// Returns how many bytes it wrote.
fn save(file: cli.File, source: Source, out: Path) -> Size {
  bytes = plan_file.encode(source.junction)
  if not plan_file.reads_back_as(bytes, source.junction) {
    panic("a file reads back as it was written")
  }

  output.write(out, bytes)
  if source.unchecked_revision is some(revision) {
    complain(
      "{file.text()} is revision {revision}, which has no checksum; check its settings with sigplan show"
    )
  }

  bytes.size
}
