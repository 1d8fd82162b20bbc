// The sigplan command. Only this module reads files, writes them or prints.
import cli
import io
import ./chart
import ./junction { Junction }
import ./lights { Cycle }
import ./plan_text
import ./source { Source }

// Builds and audits traffic signal timing files.
type Command =
  | chart(file: cli.File, plan: Text?, ChartOptions)  // draw one plan's lights, or every plan's

data ChartOptions {
  after: Text?,  // draw the change from this plan
}

Command is cli.Cli
ChartOptions is cli.Cli { after as "--after PLAN" }

// The reason that a command couldn't do its work.
data Trouble { message: Text }

const exit_trouble: u8 = 2

fn main() -> u8 {
  command = cli.read<Command>("sigplan") catch e { return cli.report(e) }
  run(command) catch e {
    message = match e {
      Trouble(trouble) => trouble.message
      io.Error(error) => error.unquoted()
    }

    io.print_error("sigplan: {message}")
    return exit_trouble
  }

  0
}

fn run(command: Command) {
  match command {
    :chart(file, plan, options) => print_charts(file, plan, options)
  }
}

fn load(file: cli.File) -> Source {
  text = io.read_text(file.path())
  plan_text.parse(text) catch e {
    fail Trouble { message: "{file.text()}: {e.place}: {e.message}" }
  }
}

fn print_charts(file: cli.File, plan_name: Text?, options: ChartOptions) {
  source = load(file)
  junction = source.junction
  only = find_plan(junction, plan_name)
  previous = find_plan(junction, options.after)
  io.with_stdout(add => {
    for plan in 0..junction.plans.size {
      if only is none or only == plan {
        add(chart.draw(junction, Cycle { previous: previous else plan, plan }) + "\n")
      }
    }

    add(chart.legend())
  })
}

// Returns none if no plan was named.
fn find_plan(junction: Junction, name: Text?) -> Size? {
  wanted = try name
  junction.plans.find_where(plan => plan.name == wanted)
    else fail Trouble { message: "there's no plan called {wanted}" }
}
