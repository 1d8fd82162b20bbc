// Audits a junction for a command, tells the user what was found, and gives the command's outcome.
import cli
import printf
import ./acceptance { cycles_are_long_enough, is_faultless }
import ./audit { Summary }
import ./blame
import ./cautions
import ./change_proof { is_audited }
import ./junction { Junction }
import ./lights { Cycle }
import ./messages { complain }
import ./report
import ./safety
import ./source { Source }

pub table Outcome | exit_code: u8 {
  done            | 0
  violations      | 1
  trouble         | 2
}

// Only a safe junction passes, and one that has nothing wrong with it always does.
pub spec fn is_fair_verdict(junction: Junction, outcome: Outcome) -> Bool {
  if outcome is :done { return safety.is_safe(junction) and is_audited(junction) }
  outcome is :violations
    and blame.has_violation(junction)
    and not (is_faultless(junction) and cycles_are_long_enough(junction))
}

// ## A full report, on standard output

pub fn print_audit(file: cli.File, source: Source) -> Outcome {
  claim is_fair_verdict(source.junction, result)

  summary = print_violations(file, source)
  finish_report(file, source, summary)
  if summary.violation_count == 0 { :done } else { :violations }
}

pub fn print_violations(file: cli.File, source: Source) -> Summary {
  name = printf.replace_control_chars(file.text())
  audit.run(
    source.junction,
    violation => Console.print(report.violation_text(name, source, violation)),
  )
}

// Prints any cautions, and then the summary.
pub fn finish_report(file: cli.File, source: Source, summary: Summary) {
  proved require if summary.violation_count == 0 { is_audited(source.junction) }

  // A summary with no violation and no caution means that any change of plan is safe.
  claim before report.summary_text(_, _, stated, stated_cautions) {
    if stated.violation_count == 0 and stated_cautions == 0 {
      safety.always_changes_safely(source.junction)
    }
  }

  name = printf.replace_control_chars(file.text())
  caution_count = if summary.violation_count == 0 {
    cautions.run(
      source.junction,
      caution => Console.print(report.caution_text(name, source, caution)),
    )
  } else {
    0
  }

  Console.print(report.summary_text(name, source.junction, summary, caution_count))
}

// ## Just the counts, on standard error

// Runs the audit for a command whose standard output holds something else, so any violations are
// only counted, on standard error.
pub fn audit_quietly(junction: Junction) -> Outcome {
  claim is_fair_verdict(junction, result)

  count = audit.run(junction, _ => {}).violation_count
  if count == 0 { return :done }
  complain("this junction has {count.with_noun("violation", "violations")}; see sigplan audit")
  :violations
}

pub fn warn_of_cautions(subject: Str, count: Int) {
  if count == 0 { return }
  complain("{subject} has {count.with_noun("caution", "cautions")}; see sigplan audit")
}

pub fn warn_of_changes(junction: Junction, changes: [Cycle]) {
  proved require is_audited(junction)

  var counts = Map<Cycle, Int>()
  _ = cautions.check_changes(junction, changes, caution => counts.increment(caution.cycle))
  for change, count in counts {
    (from, to) = (junction.plans[change.previous].name, junction.plans[change.plan].name)
    warn_of_cautions("the change from {from} to {to}", count)
  }
}
