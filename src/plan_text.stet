// The text form of a junction, which has a line for each table entry. FORMAT.md describes it.
import ./calendar
import ./junction {
  BitSet, Conflict, Junction, Kind, Movement, MovementId, Period, Plan, PositiveSeconds, Schedule,
  Seconds, Stage, Step, minutes_per_day,
}
import ./source { Draft, Place, Source }

// ## Reading

table Keyword | usage: Str {
  junction    | "junction NAME"
  movement    | "movement NAME traffic amber SECONDS, or movement NAME pedestrian flashing SECONDS"
  conflict    | "conflict MOVEMENT MOVEMENT clearance SECONDS [back SECONDS]"
  stage       | "stage NAME MOVEMENT..."
  plan        | "plan NAME cycle SECONDS"
  step        | "step STAGE clearance SECONDS green SECONDS"
  schedule    | "schedule NAME DAYS"
  period      | "period HH:MM-HH:MM PLAN"
}

// A line that isn't blank, without its comment.
data Line { place: Place, words: List<Str> }

// If these words state a conflict, it's in the table with the same two movements, in the same
// order, and the same clearance each way. Without `back`, the last word is the only clearance.
spec fn keeps_conflict(words: [Str], movements: [Movement], conflicts: [Conflict]) -> Bool {
  if words.size == 0 or words[0] != "conflict" { return true }
  words.size >= 5 and any conflict in conflicts {
    movements.get(conflict.first) is some(first)
      and movements.get(conflict.second) is some(second)
      and first.name == words[1]
      and second.name == words[2]
      and conflict.forward == value_of_digits(words[4], 10)
      and conflict.back == value_of_digits(words[words.size - 1], 10)
  }
}

// Fails with the first mistake in the text.
pub fn parse(text: Str) -> Source {
  claim if succeeds {
    every line in text.lines() {
      keeps_conflict(words_of(line), result.junction.movements, result.junction.conflicts)
    }
  }

  lines = split_lines(text)
  heading = lines.first() else fail Place.line(1).malformed("the plan is empty")
  if heading.words is not ["junction", _, ..] {
    fail heading.place.malformed("expected {Keyword.junction.usage}")
  }

  var draft = Draft.new(heading.place, heading.words[1..].join(" "))
  for index in 1..lines.size {
    invariant every done in 0..index {
      keeps_conflict(lines[done].words, draft.movements, draft.conflicts)
    }

    lines[index].add_to(edit draft)
  }

  draft.finish(unfinished_line: if text.ends_with("\n") { none } else { Place.line_after(text) })
}

fn split_lines(text: Str) -> List<Line> {
  claim if succeeds {
    every line in text.lines() {
      words_of(line).is_empty() or any kept in result { kept.words == words_of(line) }
    }
  }

  var lines = List<Line>()
  for index, line in text.lines() {
    place = Place.line(index + 1)
    if line.trim().char_list().any(c => is_line_break(c)) {
      fail place.malformed("it has a line break that isn't LF or CR LF")
    }

    words = words_of(line)
    if lines.is_empty() and words is ["junction", ..] and comment_starts_with_digit(line) {
      fail place.malformed(
        "a junction's name can't hold #; if this is a comment, put a space after the #"
      )
    }

    if not words.is_empty() { lines.push(Line { place, words }) }
  }

  lines
}

fn words_of(line: Str) -> List<Str> { line.cut('#').0.words().list() }

fn comment_starts_with_digit(line: Str) -> Bool {
  line.cut('#').1 is some(comment) and comment.bytes is ['0'..='9', ..]
}

// An editor may start a new line at one of these. What looks like a conflict there could then be
// the rest of a comment, and be lost.
fn is_line_break(c: Char) -> Bool {
  c is '\r' | '\u{b}' | '\u{c}' | '\u{85}' | '\u{2028}' | '\u{2029}'
}

fn Line.add_to(self, edit draft: Draft) {
  claim if succeeds { keeps_conflict(@words, draft.movements, draft.conflicts) }
  claim if succeeds {
    (old draft.movements).is_prefix_of(draft.movements)
      and (old draft.conflicts).is_prefix_of(draft.conflicts)
  }

  match @words {
    ["junction", ..] => fail @place.malformed("a file describes just one junction")
    ["movement", name, kind_name, transition_name, seconds, ..] => {
      kind = Kind.from_name(kind_name) else fail @place.malformed(@expectation())
      if transition_name != kind.transition_name { fail @place.malformed(@expectation()) }
      var movement = Movement { name, kind, transition_seconds: @seconds(seconds) }
      for words in @words[5..].chunks(2) { @add_limit(edit movement, words) }
      draft.add_movement(@place, movement)
    }
    ["conflict", first, second, "clearance", both] =>
      draft.add_conflict(@place, @conflict(draft, first, second, both, both))
    ["conflict", first, second, "clearance", forward, "back", back] =>
      draft.add_conflict(@place, @conflict(draft, first, second, forward, back))
    ["stage", name, ..] => draft.add_stage(@place, @stage(draft, name, @words[2..]))
    ["plan", name, "cycle", cycle] => draft.add_plan(@place, name, @positive_seconds(cycle))
    ["step", stage, "clearance", clearance, "green", green] => draft.add_step(
      @place,
      @owner("plan", draft.plans.size),
      @step(draft, stage, clearance, green),
    )
    ["schedule", name, days] => draft.add_schedule(@place, @schedule(name, days))
    ["period", span, plan] => draft.add_period(@place, @period(draft, span, plan))
    else => fail @place.malformed(@expectation())
  }
}

// Says what a line should have looked like.
fn Line.expectation(self) -> Text {
  if Keyword.from_name(@words[0]) is some(keyword) { return "expected {keyword.usage}" }
  "a line begins with one of {Keyword.all.map(keyword => keyword.name).join(", ")}"
}

fn Line.add_limit(self, edit movement: Movement, words: [Str]) {
  earlier = match words {
    ["min-green", seconds] => replace(edit movement.min_green, @positive_seconds(seconds))
    ["max-wait", seconds] => replace(edit movement.max_wait, @positive_seconds(seconds))
    else => fail @place.malformed(
      "expected min-green SECONDS or max-wait SECONDS, but found {words.join(" ")}"
    )
  }

  if earlier is not none {
    fail @place.malformed("the movement states {words[0]} twice")
  }
}

fn Line.conflict(self, draft: Draft, first: Str, second: Str, forward: Str, back: Str) -> Conflict {
  Conflict {
    first: @movement(draft, first),
    second: @movement(draft, second),
    forward: @seconds(forward),
    back: @seconds(back),
  }
}

fn Line.stage(self, draft: Draft, name: Str, members: [Str]) -> Stage {
  var movements = BitSet {}
  for member in members {
    movement = @movement(draft, member)
    if movements.has(movement) { fail @place.malformed("the stage lists {member} twice") }
    movements.add(movement)
  }

  Stage { name, movements }
}

fn Line.step(self, draft: Draft, stage: Str, clearance: Str, green: Str) -> Step {
  Step {
    stage: @declared("stage", stage, draft.stages.find_where(row => row.name == stage)),
    clearance: @seconds(clearance),
    green: @positive_seconds(green),
  }
}

fn Line.schedule(self, name: Str, days_text: Str) -> Schedule {
  days = calendar.parse_days(days_text)
    else fail @place.malformed("expected days such as mon-fri or tue,sat, but found {days_text}")
  Schedule { name, days }
}

fn Line.period(self, draft: Draft, span: Str, plan: Str) -> Period {
  [some(start), some(end)] = span.split('-').map(time => calendar.parse_time(time))
    else fail @place.malformed("expected times such as 07:30-24:00, but found {span}")
  Period {
    schedule: @owner("schedule", draft.schedules.size),
    start,
    // 00:00-00:00 keeps its equal times, and so is refused.
    end: if end == 0 and start > 0 { minutes_per_day } else { end },
    plan: @declared("plan", plan, draft.plans.find_where(row => row.name == plan)),
  }
}

fn Line.movement(self, draft: Draft, name: Str) -> MovementId {
  @declared("movement", name, draft.movements.find_where(row => row.name == name))
}

fn Line.declared(self, noun: Str, name: Str, row: Size?) -> Size {
  row else fail @place.malformed("there's no {noun} called {name} above this line")
}

// A step belongs to the latest plan, and a period to the latest schedule.
fn Line.owner(self, noun: Str, row_count: Size) -> Size {
  Size.of(row_count - 1) else fail @place.malformed("a {@words[0]} has to follow a {noun}")
}

fn Line.seconds(self, word: Str, least: Seconds = 0) -> Seconds {
  if word.parse_digits(10) is some(number)
      and Seconds.of(number) is some(seconds)
      and seconds >= least {
    return seconds
  }

  fail @place.malformed("expected seconds from {least} to 255, but found {word}")
}

fn Line.positive_seconds(self, word: Str) -> PositiveSeconds { @seconds(word, least: 1) }

// ## Writing

// Returns text that `parse` reads as the same junction, with each schedule's periods together.
pub fn format(junction: Junction) -> Text {
  var sections: List<List<Text>> = [
    ["junction {junction.name}"],
    junction.movements.map(movement => movement_line(movement)),
    junction.conflicts.map(conflict => conflict_line(junction, conflict)),
    junction.stages.map(stage => stage_line(junction, stage)),
  ]
  for plan in junction.plans { sections.push(plan_lines(junction, plan)) }
  for row in 0..junction.schedules.size { sections.push(schedule_lines(junction, row)) }
  sections.filter(lines => not lines.is_empty()).map(lines => lines.join("\n")).join("\n\n")
}

fn movement_line(movement: Movement) -> Text {
  transition = "{movement.kind.transition_name} {movement.transition_seconds}"
  var line = "movement {movement.name} {movement.kind.name} {transition}"
  if movement.min_green is some(seconds) { line.add(" min-green {seconds}") }
  if movement.max_wait is some(seconds) { line.add(" max-wait {seconds}") }
  line
}

fn conflict_line(junction: Junction, conflict: Conflict) -> Text {
  names = [conflict.first, conflict.second].map(movement => junction.movements[movement].name)
  line = "conflict {names.join(" ")} clearance {conflict.forward}"
  if conflict.back == conflict.forward { line } else { "{line} back {conflict.back}" }
}

fn stage_line(junction: Junction, stage: Stage) -> Text {
  var line = "stage {stage.name}"
  for movement in stage.movements.members() { line.add(" {junction.movements[movement].name}") }
  line
}

fn plan_lines(junction: Junction, plan: Plan) -> List<Text> {
  var lines: List<Text> = ["plan {plan.name} cycle {plan.cycle}"]
  for step in plan.steps {
    stage = junction.stages[step.stage]
    lines.push("  step {stage.name} clearance {step.clearance} green {step.green}")
  }

  lines
}

fn schedule_lines(junction: Junction, row: Size) -> List<Text> {
  schedule = junction.schedules[row]
  var lines: List<Text> = ["schedule {schedule.name} {calendar.days_text(schedule.days)}"]
  for period in junction.periods.filter(other => other.schedule == row) {
    span = calendar.span_text(period.start, period.end)
    lines.push("  period {span} {junction.plans[period.plan].name}")
  }

  lines
}
