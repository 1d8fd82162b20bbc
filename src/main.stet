// The sigplan command, and the claims about all that it writes.
import cli
import file_changes { Snapshot }
import io
import ./build { build }
import ./chart
import ./input { load }
import ./junction { Junction }
import ./lights { Cycle }
import ./messages { Trouble, complain }
import ./output { standard_output }
import ./plan_file
import ./plan_text
import ./safety
import ./timetable
import ./verdict { Outcome, audit_quietly, is_fair_verdict, print_audit, warn_of_changes }
import ./week

// The only files that are written are those that read back as the junction that was loaded, and
// then only if it's safe.
claim before io.save(_, bytes, _) { is_safe_to_write(bytes) }
claim before Snapshot.replace_if_unchanged(_, _, bytes, _) { is_safe_to_write(bytes) }

spec fn is_safe_to_write(bytes: [u8]) -> Bool {
  any plan_file.reads_back_as(checked, junction) returned true {
    checked == bytes
      and safety.is_safe(junction)
      and any load(_) returned source { source.junction == junction }
  }
}

// io.save writes some paths in place, where a failure would lose the old file. So it's never given
// an ordinary file, unless that's standard output.
claim before io.save(path, _, _) {
  io.is_same_file(path, standard_output()) returned true
    or (last io.stat(path) returned some(found) and found.kind is not :file)
}

// A file is only replaced if it's empty, or begins as a binary junction file does.
claim before Snapshot.replace_if_unchanged(seen, _, _, _) {
  if seen.bytes is some(held) { held is [] | [0x89, 0x53, 0x49, 0x47, ..] }
}

claim never uses files except [files.read, io.save, Snapshot.replace_if_unchanged]

// Builds and audits traffic signal timing files.
type Command =
  | build(file: cli.File, BuildOptions)  // write a binary file, if it has no violations
  | audit(file: cli.File)  // list each violation or caution, with the entry that's responsible
  | chart(file: cli.File, plan: Text?, ChartOptions)  // draw one plan's lights, or every plan's
  | week(file: cli.File)  // list each day's plans, and the changes between them
  | show(file: cli.File)  // print a file as a text plan

data BuildOptions {
  out: cli.File,  // the binary file to write
}

data ChartOptions {
  after: Text?,  // draw the change from this plan
}

Command is cli.Cli
BuildOptions is cli.Cli { out as "-o --out OUT" }
ChartOptions is cli.Cli { after as "--after PLAN" }

fn main() -> u8 {
  command = cli.read<Command>("sigplan") catch e { return cli.report(e) }
  outcome = run(command) catch e {
    complain(match e {
      Trouble(trouble) => trouble.message
      io.Error(error) => error.unquoted()
    })

    :trouble
  }

  outcome.exit_code
}

fn run(command: Command) -> Outcome {
  match command {
    :build(file, options) => build(file, options.out.path())
    :audit(file) => print_audit(file, load(file))
    :chart(file, plan, options) => print_charts(load(file).junction, plan, options)
    :week(file) => print_week(load(file).junction)
    :show(file) => {
      Console.print(plan_text.format(load(file).junction))
      :done
    }
  }
}

// An unsafe junction can be looked at, here or in a chart, but mustn't pass for a safe one.
fn print_week(junction: Junction) -> Outcome {
  claim is_fair_verdict(junction, result)

  if timetable.plans_by_minute(junction) is some(plans) {
    Console.print(week.describe(junction, plans))
  }

  audit_quietly(junction)
}

fn print_charts(junction: Junction, plan_name: Text?, options: ChartOptions) -> Outcome {
  claim if succeeds { is_fair_verdict(junction, result) }

  only = find_plan(junction, plan_name)
  previous = find_plan(junction, options.after)
  var changes = List<Cycle>()
  for plan in 0..junction.plans.size {
    if only is none or only == plan {
      cycle = Cycle { previous: previous else plan, plan }
      Console.print(chart.draw(junction, cycle))
      if cycle.is_change() { changes.push(cycle) }
    }
  }

  Console.print(chart.legend())
  verdict = audit_quietly(junction)
  if verdict is :done and not changes.is_empty() { warn_of_changes(junction, changes) }
  verdict
}

// Returns none if no plan was named.
fn find_plan(junction: Junction, name: Text?) -> Size? {
  wanted = try name
  junction.plans.find_where(plan => plan.name == wanted)
    else fail Trouble { message: "there's no plan called {wanted}" }
}
