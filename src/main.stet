// The sigplan command. Only this module reads files, writes them or prints.
import cli
import io
import printf
import ./audit
import ./chart
import ./junction { Junction }
import ./lights { Cycle }
import ./plan_text
import ./report
import ./source { Source }

// Builds and audits traffic signal timing files.
type Command =
  | audit(file: cli.File)  // list each violation, with the entry that's responsible
  | chart(file: cli.File, plan: Text?, ChartOptions)  // draw one plan's lights, or every plan's

data ChartOptions {
  after: Text?,  // draw the change from this plan
}

Command is cli.Cli
ChartOptions is cli.Cli { after as "--after PLAN" }

// The reason that a command couldn't do its work.
data Trouble { message: Text }

table Outcome | exit_code: u8 {
  done        | 0
  violations  | 1
  trouble     | 2
}

fn main() -> u8 {
  command = cli.read<Command>("sigplan") catch e { return cli.report(e) }
  outcome = run(command) catch e {
    complain(match e {
      Trouble(trouble) => trouble.message
      io.Error(error) => error.unquoted()
    })

    :trouble
  }

  outcome.exit_code
}

fn complain(message: Str) {
  io.print_error("sigplan: {printf.replace_control_chars(message)}")
}

fn run(command: Command) -> Outcome {
  match command {
    :audit(file) => print_audit(file, load(file))
    :chart(file, plan, options) => print_charts(load(file).junction, plan, options)
  }
}

fn load(file: cli.File) -> Source {
  text = io.read_text(file.path())
  plan_text.parse(text) catch e {
    fail Trouble { message: "{file.text()}: {e.place}: {e.message}" }
  }
}

fn print_audit(file: cli.File, source: Source) -> Outcome {
  name = printf.replace_control_chars(file.text())
  summary = audit.run(
    source.junction,
    violation => Console.print(report.violation_text(name, source, violation)),
  )
  Console.print(report.summary_text(name, source.junction, summary))
  if summary.violation_count == 0 { :done } else { :violations }
}

// An unsafe junction can be looked at, but mustn't pass for a safe one.
fn warn_of_violations(junction: Junction) -> Outcome {
  count = audit.run(junction, _ => {}).violation_count
  if count == 0 { return :done }
  complain("this junction has {count.with_noun("violation", "violations")}; see sigplan audit")
  :violations
}

fn print_charts(junction: Junction, plan_name: Text?, options: ChartOptions) -> Outcome {
  only = find_plan(junction, plan_name)
  previous = find_plan(junction, options.after)
  for plan in 0..junction.plans.size {
    if only is none or only == plan {
      Console.print(chart.draw(junction, Cycle { previous: previous else plan, plan }))
    }
  }

  Console.print(chart.legend())
  warn_of_violations(junction)
}

// Returns none if no plan was named.
fn find_plan(junction: Junction, name: Text?) -> Size? {
  wanted = try name
  junction.plans.find_where(plan => plan.name == wanted)
    else fail Trouble { message: "there's no plan called {wanted}" }
}
