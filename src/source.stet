// Collects a junction's rows as a file is read, and remembers where each one came from. Text and
// binary files both come through here, so they accept the same junctions.
import ./junction {
  Conflict, Junction, Movement, Period, Plan, PositiveSeconds, Schedule, Stage, Step, max_movements,
  minutes_per_day,
}

// The binary file has one byte for a link to a named row, and two for a table's size.
const max_named_rows = 256
const max_rows = 65_535
const max_name_bytes = 255

// A step takes at least a second, so no cycle has room for more.
const max_steps_per_plan = 255

// A row of one of the junction's tables.
pub type Entry =
  | junction
  | movement(Size)
  | conflict(Size)
  | stage(Size)
  | plan(Size)
  | step(plan: Size, position: Size)
  | schedule(Size)
  | period(Size)

// A position in a file. Lines and rows count from 1, and bytes from 0.
pub type Place = line(Int) | byte(Int) | row(table_name: Text, number: Int, offset: Int)

pub Place is Shown {
  fn text(self) -> Text {
    match self {
      :line(number) => "line {number}"
      :byte(offset) => "byte {offset}"
      :row(table_name, number, offset) => "{table_name} row {number} (byte {offset})"
    }
  }
}

// Returns the line of whatever follows this start of a file.
pub fn Place.line_after(start: [u8]) -> Place { :line(start.count(byte => byte == '\n') + 1) }

// The reason that a file doesn't describe a junction at all.
pub data Malformed { place: Place, message: Text }

pub fn Place.malformed(self, message: Str) -> Malformed { Malformed { place: self, message } }

// A junction that was read from a file. `unchecked_revision` is the revision of a binary file that
// has no checksum, and so may be damaged. `unfinished_line` is a text plan's last line if that has
// no line break, and so may have been cut short.
pub type Source {
  pub readonly junction: Junction,
  pub readonly unchecked_revision: u8?,
  pub readonly unfinished_line: Place?,
  places: Map<Entry, Place>,
}

pub fn Source.place(self, entry: Entry) -> Place {
  @places.get(entry) else panic("every entry was added with its place")
}

// A junction that's partly read. A row can only refer to rows that were added before it.
pub type Draft {
  name: Text,
  pub readonly movements: List<Movement> = [],
  pub readonly conflicts: List<Conflict> = [],
  pub readonly stages: List<Stage> = [],
  pub readonly plans: List<Plan> = [],
  pub readonly schedules: List<Schedule> = [],
  periods: List<Period> = [],
  places: Map<Entry, Place> = Map(),
}

pub fn Draft.new(place: Place, name: Str) -> Draft {
  check_name_size(place, name)
  for word in name.split(' ') { check_word(place, word) }
  var draft = Draft { name }
  draft.places[:junction] = place
  draft
}

pub fn Draft.add_movement(edit self, place: Place, movement: Movement) {
  names = @movements.map(other => other.name)
  check_new_name(place, "movement", movement.name, names, max_movements)
  @places[:movement(@movements.size)] = place
  @movements.push(movement)
}

pub fn Draft.add_conflict(edit self, place: Place, conflict: Conflict) {
  claim if succeeds { @conflicts == old @conflicts + [conflict] }

  pair = [conflict.first, conflict.second]
  for movement in pair { check_link(place, "movement", movement, @movements.size) }
  if conflict.first == conflict.second {
    fail place.malformed("a movement can't conflict with itself")
  }

  if @conflicts.any(other => pair.has(other.first) and pair.has(other.second)) {
    names = pair.map(movement => @movements[movement].name).join(" and ")
    fail place.malformed("there's already a conflict between {names}")
  }

  @places[:conflict(@conflicts.size)] = place
  @conflicts.push(conflict)
}

pub fn Draft.add_stage(edit self, place: Place, stage: Stage) {
  check_new_name(place, "stage", stage.name, @stages.map(other => other.name), max_named_rows)
  for movement in stage.movements.members() {
    check_link(place, "movement", movement, @movements.size)
  }

  @places[:stage(@stages.size)] = place
  @stages.push(stage)
}

pub fn Draft.add_plan(edit self, place: Place, name: Str, cycle: PositiveSeconds) {
  check_new_name(place, "plan", name, @plans.map(other => other.name), max_named_rows)
  @places[:plan(@plans.size)] = place
  @plans.push(Plan { name, cycle, steps: [] })
}

pub fn Draft.add_step(edit self, place: Place, plan: Size, step: Step) {
  check_link(place, "plan", plan, @plans.size)
  check_link(place, "stage", step.stage, @stages.size)
  position = @plans[plan].steps.size
  check_room(place, "steps in a plan", position, max_steps_per_plan)
  @places[:step(plan, position)] = place
  @plans[plan].steps.push(step)
}

pub fn Draft.add_schedule(edit self, place: Place, schedule: Schedule) {
  names = @schedules.map(other => other.name)
  check_new_name(place, "schedule", schedule.name, names, max_named_rows)
  days = schedule.days.members()
  if days.is_empty() or days.any(day => day >= 7) {
    fail place.malformed("a schedule needs one or more days, from Monday to Sunday")
  }

  @places[:schedule(@schedules.size)] = place
  @schedules.push(schedule)
}

pub fn Draft.add_period(edit self, place: Place, period: Period) {
  check_link(place, "schedule", period.schedule, @schedules.size)
  check_link(place, "plan", period.plan, @plans.size)
  check_room(place, "periods", @periods.size, max_rows)
  if period.start == minutes_per_day { fail place.malformed("a period can't start at 24:00") }
  if period.start == period.end {
    fail place.malformed("a period can't start and end at the same time")
  }

  if period.end == 0 {
    fail place.malformed("a period that ends at midnight has to end at 24:00")
  }

  @places[:period(@periods.size)] = place
  @periods.push(period)
}

pub fn Draft.finish(
  take self,
  unchecked_revision: u8? = none,
  unfinished_line: Place? = none,
) -> Source {
  claim if succeeds {
    result.junction.movements == old @movements and result.junction.conflicts == old @conflicts
  }

  Draft { name, movements, conflicts, stages, plans, schedules, periods, places } = take self
  if plans.find_where(plan => plan.steps.is_empty()) is some(empty) {
    place = places.get(:plan(empty)) else panic("every plan was added with its place")
    fail place.malformed("plan {plans[empty].name} has no steps")
  }

  Source {
    // allow(slow-guard): the links are tested again just once for each file.
    junction: Junction { name, movements, conflicts, stages, plans, schedules, periods },
    unchecked_revision,
    unfinished_line,
    places,
  }
}

fn check_link(place: Place, noun: Str, row: Size, row_count: Size) {
  if row >= row_count {
    fail place.malformed("it refers to {noun} {row + 1}, which doesn't exist")
  }
}

fn check_room(place: Place, plural: Str, row_count: Size, limit: Size) {
  if row_count >= limit {
    fail place.malformed("a file has room for only {limit} {plural}")
  }
}

fn check_new_name(place: Place, noun: Str, name: Str, taken: [Text], limit: Size) {
  check_room(place, "{noun}s", taken.size, limit)
  check_name_size(place, name)
  check_word(place, name)
  if taken.has(name) {
    fail place.malformed("there's already a {noun} called {name}")
  }
}

fn check_name_size(place: Place, name: Str) {
  if name.size > max_name_bytes {
    fail place.malformed("a name can't be longer than {max_name_bytes} bytes")
  }
}

// This keeps every name safe to print, and possible to write in a text plan.
fn check_word(place: Place, word: Str) {
  if word.is_empty() or word.char_list().any(c => c == ' ' or c == '#' or c.is_unsafe_to_print()) {
    fail place.malformed("a name can't be empty, or have a stray space, # or control character")
  }
}
