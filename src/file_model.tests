// Draws random junctions, and writes them in each form that a file can have. It's written from
// FORMAT.md, and takes nothing from the program but its types.
import crc
import random { Rng }
import ./junction {
  BitSet, Conflict, Junction, Kind, Movement, Period, Plan, PositiveSeconds, Schedule, Seconds,
  Stage, Step,
}
import ./source { Entry, Place }

pub type Form = text | revision_1 | revision_2 | revision_3 | revision_4 | revision_5

// A file, the junction that it stands for, and where each entry was put.
pub data File { junction: Junction, bytes: List<u8>, places: Map<Entry, Place> }

// The junction is well formed, but seldom safe.
pub fn File.random(form: Form, seed: Int) -> File {
  var rng = random.new(seed)
  junction = random_junction(edit rng, form)
  File.of(edit rng, form, junction)
}

// The junction has to be one that this form can hold.
pub fn File.of(edit rng: Rng, form: Form, junction: Junction) -> File {
  match form {
    :text => write_text(edit rng, junction)
    :revision_1 => write_binary(edit rng, junction, 1)
    :revision_2 => write_binary(edit rng, junction, 2)
    :revision_3 => write_binary(edit rng, junction, 3)
    :revision_4 => write_binary(edit rng, junction, 4)
    :revision_5 => write_binary(edit rng, junction, 5)
  }
}

// ## Drawing a junction

fn random_junction(edit rng: Rng, form: Form) -> Junction {
  movements = names(edit rng, 32).map(name => random_movement(edit rng, form, name))
  stages = names(edit rng, 256)
    .map(name => Stage { name, movements: BitSet { bits: u32(rng.below(1 << movements.size)) } })

  plans = names(edit rng, 256).map(name => random_plan(edit rng, name, stages.size))
  (schedules, periods) = if form is :revision_1 {
    random_day(edit rng, plans.size)
  } else {
    random_week(edit rng, form, plans.size)
  }

  Junction {
    name: names(edit rng, 4).map(word => word.first_bytes(63)).first_items(4).join(" "),
    movements,
    conflicts: random_conflicts(edit rng, form, movements.size),
    stages,
    plans,
    schedules,
    // Text can only put a period under the latest schedule.
    periods: if form is :text { periods.sorted_by(period => period.schedule) } else { periods },
  }
}

const awkward_names: List<Text> = [
  "a",
  "A",
  "ab",
  "0",
  "1",
  "back",
  "clearance",
  "conflict",
  "junction",
  "mon",
  "süd",
  "北",
  "a-b,c",
  "no\u{a0}break",
  "\u{feff}a",
  "ü".repeat(127) + "n",
]

// Usually returns a few, and sometimes as many as the table has room for.
fn names(edit rng: Rng, room: Size) -> List<Text> {
  count = if rng.chance(0.05) { room } else { rng.between(1, 6) }
  spare = List.filled_by(max(count - awkward_names.size, 0), number => "n{number}")
  rng.sample(awkward_names + spare, count)
}

fn seconds(edit rng: Rng) -> Seconds {
  if rng.chance(0.1) {
    255
  } else {
    rng.below(if rng.chance(0.8) { 10 } else { 256 })
  }
}

fn random_limit(edit rng: Rng) -> PositiveSeconds? {
  if rng.chance(0.4) { max(seconds(edit rng), 1) } else { none }
}

fn random_movement(edit rng: Rng, form: Form, name: Text) -> Movement {
  kind: Kind = if rng.chance(0.5) { :traffic } else { :pedestrian }
  if form is :text | :revision_4 | :revision_5 {
    (min_green, max_wait) = (random_limit(edit rng), random_limit(edit rng))
    return Movement { name, kind, transition_seconds: seconds(edit rng), min_green, max_wait }
  }

  if form is :revision_3 {
    return Movement { name, kind, transition_seconds: seconds(edit rng) }
  }

  Movement { name, kind, transition_seconds: if kind is :traffic { 3 } else { 0 } }
}

fn random_conflicts(edit rng: Rng, form: Form, movement_count: Size) -> List<Conflict> {
  var conflicts = List<Conflict>()
  for a in 0..movement_count {
    for b in 0..a {
      if rng.chance(0.4) { continue }
      (first, second) = if rng.chance(0.5) { (a, b) } else { (b, a) }
      forward = seconds(edit rng)
      back = if form is :revision_1 or rng.chance(0.3) { forward } else { seconds(edit rng) }
      conflicts.push(Conflict { first, second, forward, back })
    }
  }

  rng.shuffle(edit conflicts)
  conflicts
}

fn random_plan(edit rng: Rng, name: Text, stage_count: Size) -> Plan {
  steps = List.filled_by(rng.between(1, 4), _ => Step {
    stage: rng.below(stage_count),
    clearance: seconds(edit rng),
    green: max(seconds(edit rng), 1),
  })

  Plan { name, cycle: min(steps.sum(step => step.clearance + step.green), 255), steps }
}

fn random_week(edit rng: Rng, form: Form, plan_count: Size) -> (List<Schedule>, List<Period>) {
  schedules = names(edit rng, 256)
    .map(name => Schedule { name, days: BitSet { bits: u32(rng.between(1, 127)) } })
  periods = List.filled_by(rng.below(if rng.chance(0.05) { 600 } else { 8 }), _ => {
    start = if rng.chance(0.3) { 0 } else { rng.below(1440) }
    end = if rng.chance(0.3) { 1440 } else { rng.between(start + 1, 1440) }
    period = Period { schedule: rng.below(schedules.size), start, end, plan: rng.below(plan_count) }
    is_overnight = form is :text | :revision_5 and start > 0 and end < 1440 and rng.chance(0.5)
    if is_overnight { Period { ..period, start: end, end: start } } else { period }
  })

  (schedules, periods)
}

// Revision 1 has one schedule, whose periods fill the day.
fn random_day(edit rng: Rng, plan_count: Size) -> (List<Schedule>, List<Period>) {
  var periods = List<Period>(), start = 0
  while start < 1440 {
    end = min(start + rng.between(1, 900), 1440)
    periods.push(Period { schedule: 0, start, end, plan: rng.below(plan_count) })
    start = end
  }

  ([Schedule { name: "daily", days: BitSet { bits: 127 } }], periods)
}

fn is_member(set: BitSet, member: Int) -> Bool { Int(set.bits) / (1 << member) % 2 == 1 }

// ## Text

// A line, with the entries that have to be above it.
data Line { entry: Entry, words: List<Text>, needs: List<Entry> = [] }

// Mixes the tables' lines together, and varies all that shouldn't matter.
fn write_text(edit rng: Rng, junction: Junction) -> File {
  var waiting = table_lines(edit rng, junction).map(lines => lines.reversed())
  var lines = List<Text>(), places = Map<Entry, Place>()
  waiting.push([Line { entry: :junction, words: ["junction", junction.name] }])
  while waiting.any(rest => not rest.is_empty()) {
    edit rest = waiting[if places.is_empty() { waiting.size - 1 } else { rng.below(waiting.size) }]
    if rest.last() is not some(next) or not next.needs.all(entry => places.has(entry)) { continue }
    line = rest.pop() else continue
    if rng.chance(0.2) {
      lines.push(pick(edit rng, ["", " \t", "# conflict a ab clearance 1"]))
    }

    indent = pick(edit rng, ["", "  ", "\t"])
    comment = pick(edit rng, ["", " ", "#", " # back 9"])
    lines.push(indent + line.words.join(pick(edit rng, [" ", "   ", "\t"])) + comment)
    places[line.entry] = :line(lines.size)
  }

  ending = pick(edit rng, ["\n", "\r\n"])
  text = lines.join(ending) + pick(edit rng, ["", ending])
  File { junction, bytes: copy text.bytes, places }
}

fn pick(edit rng: Rng, choices: [Text]) -> Text { choices[rng.below(choices.size)] }

// Returns lists of lines, each of which has to stay in its order.
fn table_lines(edit rng: Rng, junction: Junction) -> List<List<Line>> {
  var movements = List<Line>(), conflicts = List<Line>(), stages = List<Line>()
  for row, movement in junction.movements {
    kind = if movement.kind is :traffic { "traffic amber" } else { "pedestrian flashing" }
    var limits = List<Text>()
    if movement.min_green is some(least) { limits.push("min-green {least}") }
    if movement.max_wait is some(most) { limits.push("max-wait {most}") }
    rng.shuffle(edit limits)
    movements.push(Line {
      entry: :movement(row),
      words: ["movement", movement.name, kind, "{movement.transition_seconds}"] + limits,
    })
  }

  for row, conflict in junction.conflicts {
    (first, second) = (junction.movements[conflict.first], junction.movements[conflict.second])
    var words: List<Text> = ["conflict", first.name, second.name, "clearance {conflict.forward}"]
    if conflict.back != conflict.forward or rng.chance(0.5) { words.push("back {conflict.back}") }
    needs: List<Entry> = [:movement(conflict.first), :movement(conflict.second)]
    conflicts.push(Line { entry: :conflict(row), words, needs })
  }

  for row, stage in junction.stages {
    var members = List.filled_by(32, id => id).filter(id => is_member(stage.movements, id))
    rng.shuffle(edit members)
    stages.push(Line {
      entry: :stage(row),
      words: ["stage {stage.name}"] + members.map(id => junction.movements[id].name),
      needs: members.map(id => Entry.movement(id)),
    })
  }

  [movements, conflicts, stages, plan_lines(junction), schedule_lines(edit rng, junction)]
}

fn plan_lines(junction: Junction) -> List<Line> {
  var lines = List<Line>()
  for row, plan in junction.plans {
    lines.push(Line { entry: :plan(row), words: ["plan", plan.name, "cycle {plan.cycle}"] })
    for position, step in plan.steps {
      stage = junction.stages[step.stage]
      lines.push(Line {
        entry: :step(row, position),
        words: ["step", stage.name, "clearance {step.clearance}", "green {step.green}"],
        needs: [:stage(step.stage)],
      })
    }
  }

  lines
}

fn schedule_lines(edit rng: Rng, junction: Junction) -> List<Line> {
  var lines = List<Line>()
  for row, schedule in junction.schedules {
    days = days_word(edit rng, schedule.days)
    lines.push(Line { entry: :schedule(row), words: ["schedule", schedule.name, days] })
    for period_row, period in junction.periods {
      if period.schedule != row { continue }
      end = if period.start > 0 and rng.chance(0.5) { period.end % 1440 } else { period.end }
      span = "{clock(period.start)}-{clock(end)}"
      lines.push(Line {
        entry: :period(period_row),
        words: ["period", span, junction.plans[period.plan].name],
        needs: [:plan(period.plan)],
      })
    }
  }

  lines
}

pub fn clock(minute: Int) -> Text { "{(minute / 60).zero_pad(2)}:{(minute % 60).zero_pad(2)}" }

pub const day_words: List<Text> = ["mon", "tue", "wed", "thu", "fri", "sat", "sun"]

// Starts from any day, so that a range may pass Sunday.
fn days_word(edit rng: Rng, set: BitSet) -> Text {
  opening = rng.below(7)
  week = List.filled_by(7, offset => (opening + offset) % 7)
  var parts = List<Text>()
  for run in week.chunks_by(day => is_member(set, day)) {
    if not is_member(set, run[0]) { continue }
    if rng.chance(0.7) {
      parts.push("{day_words[run[0]]}-{day_words[run[run.size - 1]]}")
    } else {
      parts.append(run.map(day => day_words[day]))
    }
  }

  parts.join(",")
}

// ## Binary files

// A row's bytes, and the entries that are read from it.
data Row { entries: List<Entry>, bytes: List<u8> }

fn File.add_table(edit self, table_name: Str, rows: [Row]) {
  @bytes.extend(two_bytes(rows.size))
  for index, row in rows {
    for entry in row.entries { @places[entry] = :row(table_name, index + 1, @bytes.size) }
    @bytes.extend(row.bytes)
  }
}

fn rows_of<T>(items: [T], entry: fn(Size) -> Entry, bytes: fn(T) -> List<u8>) -> List<Row> {
  List.filled_by(items.size, row => Row { entries: [entry(row)], bytes: bytes(items[row]) })
}

fn fields(numbers: [Int]) -> List<u8> { numbers.map(number => u8(number)) }

fn two_bytes(number: Int) -> List<u8> { fields([number / 256, number % 256]) }

fn name_bytes(name: Str) -> List<u8> { concat([[u8(name.size)], name]) }

fn write_binary(edit rng: Rng, junction: Junction, revision: Int) -> File {
  var file = File {
    junction,
    bytes: fields([0x89, 0x53, 0x49, 0x47, revision]) + name_bytes(junction.name),
    places: Map.of_pairs([(Entry.junction, Place.byte(5))]),
  }

  file.add_table(
    "movements",
    rows_of(
      junction.movements,
      row => :movement(row),
      movement => {
        kind = if movement.kind is :traffic { 0 } else { 1 }
        all = fields([
          kind,
          movement.transition_seconds,
          movement.min_green else 0,
          movement.max_wait else 0,
        ])
        name_bytes(movement.name) + all.first_items([1, 1, 2, 4, 4][revision - 1])
      },
    ),
  )
  file.add_table(
    "conflicts",
    rows_of(
      junction.conflicts,
      row => :conflict(row),
      conflict => {
        start = fields([conflict.first, conflict.second, conflict.forward])
        if revision == 1 { start } else { start + fields([conflict.back]) }
      },
    ),
  )
  file.add_table(
    "stages",
    rows_of(
      junction.stages,
      row => :stage(row),
      stage => {
        bits = Int(stage.movements.bits)
        name_bytes(stage.name) + two_bytes(bits / 65_536) + two_bytes(bits % 65_536)
      },
    ),
  )
  file.add_table(
    "plans",
    rows_of(
      junction.plans,
      row => :plan(row),
      plan => name_bytes(plan.name) + fields([plan.cycle]),
    ),
  )
  file.add_table("steps", step_rows(edit rng, junction))
  if revision == 1 {
    file.places[:schedule(0)] = :byte(file.bytes.size)
    file.add_table("switches", switch_rows(edit rng, junction.periods))
    return file
  }

  file.add_table(
    "schedules",
    rows_of(
      junction.schedules,
      row => :schedule(row),
      schedule => name_bytes(schedule.name) + [u8(schedule.days.bits)],
    ),
  )
  file.add_table(
    "periods",
    rows_of(
      junction.periods,
      row => :period(row),
      period => fields([period.schedule])
        + two_bytes(period.start)
        + two_bytes(period.end)
        + fields([period.plan]),
    ),
  )
  if revision >= 3 { file.bytes.extend(crc.crc32(0, file.bytes).be_bytes()) }
  file
}

// Different plans' steps may be mixed together.
fn step_rows(edit rng: Rng, junction: Junction) -> List<Row> {
  var owners = List<Size>(), counts = List.filled(junction.plans.size, 0)
  for row, plan in junction.plans { owners.grow_by(plan.steps.size, row) }
  rng.shuffle(edit owners)
  owners.map(plan => {
    position = counts[plan]
    counts[plan] += 1
    step = junction.plans[plan].steps[position]
    Row {
      entries: [:step(plan, position)],
      bytes: fields([plan, step.stage, step.clearance, step.green]),
    }
  })
}

// If the day begins with the plan that it ends with, midnight needn't have a switch.
fn switch_rows(edit rng: Rng, periods: [Period]) -> List<Row> {
  var rows =
    rows_of(periods, row => :period(row), period => two_bytes(period.start) + fields([period.plan]))
  if rows.size > 1 and periods[0].plan == periods[periods.size - 1].plan and rng.chance(0.8) {
    _ = rows.remove(0)
    rows[rows.size - 1].entries.push(:period(0))
  }

  rows
}
