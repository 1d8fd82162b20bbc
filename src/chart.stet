// Draws a cycle as a timing chart, with a row for each movement and a column for each second.
import unicode
import ./junction { BitSet, Junction, Movement, MovementId, Plan }
import ./lights { Cycle }

table Light | symbol: Str {
  green     | "█"
  amber     | "▒"
  flashing  | "░"
  red       | "·"
}

const seconds_per_tick = 10

// A caption, and the column at which it begins.
data Label { column: Int, text: Text }

pub fn legend() -> Text {
  Light.all.map(light => "{light.symbol} {light.name}").join("  ")
}

// A change of plan also shows the old plan's last seconds, to the left of a bar.
pub fn draw(junction: Junction, cycle: Cycle) -> Text {
  plan = junction.plans[cycle.plan]
  greens = lights.expand(junction, cycle)
  lead_in = if cycle.is_change() { lead_in_seconds(junction) } else { 0 }
  longest_transition = junction.movements.map(movement => movement.transition_seconds).max() else 0
  earlier = steady_run(junction, cycle.previous, lead_in + longest_transition)
  run = earlier + greens
  bar = if cycle.is_change() { "│" } else { "" }
  origin = lead_in + bar.char_count()

  var rows: List<List<Text>> = [
    ["second", label_row(ticks(lead_in, origin, greens.size))],
    ["stage", label_row(stage_labels(junction, plan, origin)), "green"],
  ]
  for id, movement in junction.movements {
    symbols = lights_of(movement, id, run).map(light => light.symbol)
    before = symbols[earlier.size - lead_in..earlier.size].join("")
    rows.push([
      movement.name,
      before + bar + symbols[earlier.size..].join(""),
      green_spans(greens, id),
    ])
  }

  "{title(junction, cycle)}\n{unicode.format_table(rows, [])}"
}

fn title(junction: Junction, cycle: Cycle) -> Text {
  plan = junction.plans[cycle.plan]
  if cycle.is_change() {
    return "Change from {junction.plans[cycle.previous].name} to {plan.name}"
  }

  "Plan {plan.name}, cycle {plan.cycle} s"
}

// This is enough to show any green whose clearance could reach into the new plan.
fn lead_in_seconds(junction: Junction) -> Int {
  longest = junction.conflicts.map(conflict => max(conflict.forward, conflict.back)).max() else 0
  (longest + 1).round_up(seconds_per_tick)
}

// Repeats a plan's cycle until it has run for at least this long.
fn steady_run(junction: Junction, plan: Size, seconds: Int) -> List<BitSet> {
  cycle = lights.expand(junction, Cycle.steady(plan))
  var greens = List<BitSet>()
  while greens.size < seconds { greens.extend(cycle) }
  greens
}

// A chart's amber and flashing are the ones that safety.stet speaks of.
spec fn light_at(movement: Movement, id: MovementId, greens: [BitSet], second: Int) -> Light {
  require 0 <= second < greens.size

  if greens[second].has(id) { return :green }
  if not lights.shows_transition(greens, id, movement.transition_seconds, second) { return :red }
  if movement.kind is :traffic { :amber } else { :flashing }
}

fn lights_of(movement: Movement, id: MovementId, greens: [BitSet]) -> List<Light> {
  claim result.size == greens.size
  claim every second in 0..greens.size { result[second] == light_at(movement, id, greens, second) }

  transition: Light = match movement.kind {
    :traffic => :amber
    :pedestrian => :flashing
  }

  var shown = List<Light>(), transition_left = 0
  spec var last_green = -1
  for second, green in greens {
    invariant -1 <= last_green < second and (last_green < 0 or greens[last_green].has(id))
    invariant every past in last_green + 1..second { not greens[past].has(id) }
    invariant transition_left
      == if last_green < 0 {
        0
      } else {
        max(movement.transition_seconds - (second - 1 - last_green), 0)
      }

    if green.has(id) {
      shown.push(:green)
      transition_left = movement.transition_seconds
      spec last_green = second
    } else if transition_left > 0 {
      shown.push(transition)
      transition_left -= 1
    } else {
      shown.push(:red)
    }
  }

  shown
}

fn green_spans(greens: [BitSet], id: MovementId) -> Text {
  var spans = List<Text>(), start = 0
  for run in greens.chunks_by(green => green.has(id)) {
    if run[0].has(id) { spans.push("{start}-{start + run.size}") }
    start += run.size
  }

  if spans.is_empty() { "never" } else { spans.join(" ") }
}

fn ticks(lead_in: Int, origin: Int, seconds: Int) -> List<Label> {
  var labels = List<Label>()
  for column in 0..lead_in by seconds_per_tick {
    labels.push(Label { column, text: "{column - lead_in}" })
  }

  for second in 0..seconds by seconds_per_tick {
    labels.push(Label { column: origin + second, text: "{second}" })
  }

  labels
}

fn stage_labels(junction: Junction, plan: Plan, origin: Int) -> List<Label> {
  var labels = List<Label>()
  for position, start in lights.green_starts(plan.steps) {
    stage = junction.stages[plan.steps[position].stage]
    labels.push(Label { column: origin + start, text: stage.name })
  }

  labels
}

// A label that would touch the next one is cut short.
fn label_row(labels: [Label]) -> Text {
  var row = "", width = 0
  for index, label in labels {
    text = if labels.get(index + 1) is some(next) {
      unicode.truncate(label.text, next.column - label.column - 1)
    } else {
      label.text
    }

    row.add(" ".repeat(label.column - width) + text)
    width = label.column + unicode.display_width(text)
  }

  row
}
