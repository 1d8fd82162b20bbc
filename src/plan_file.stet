// The binary form of a junction. FORMAT.md describes it.
import crc
import cursor
import ./file_layout {
  after, after_movements, byte_at, conflict_offset, count_of_rows, has_conflicts, is_conflict_at,
  is_conflict_table,
}
import ./junction {
  BitSet, Conflict, Junction, Kind, MinuteOfDay, Movement, MovementId, Period, PositiveSeconds,
  Schedule, Stage, Step, minutes_per_day,
}
import ./source { Draft, Place, Source }

// No UTF-8 text starts with 0x89.
pub const magic: [u8; 4] = [0x89, 'S', 'I', 'G']
const header_size = magic.size + 1
const checksum_size = 4

// What each revision of the file has. `directions` means a clearance each way for a conflict.
table Revision | number: u8 | directions: Bool | schedules: Bool | transitions: Bool
    | checksum: Bool | limits: Bool | overnight: Bool {
  first  | 1 | false | false | false | false | false | false
  second | 2 | true  | true  | false | false | false | false
  third  | 3 | true  | true  | true  | true  | false | false
  fourth | 4 | true  | true  | true  | true  | true  | false
  fifth  | 5 | true  | true  | true  | true  | true  | true
}

// Before movements had their own times, all traffic had this much amber, and no crossing flashed.
const fixed_amber = 3

pub fn reads_back_as(bytes: [u8], junction: Junction) -> Bool {
  claim if result { decode(bytes).junction == junction }

  source = decode(bytes) catch _ { return false }
  source.junction == junction
}

// ## Writing

// The junction has to fit the file, as one from a Draft does.
pub fn encode(junction: Junction) -> List<u8> {
  revision = revision_for(junction)
  var out = List<u8>()
  out.extend(magic)
  out.push(revision.number)
  put_name(edit out, junction.name)

  out.put_be16(u16(junction.movements.size))
  for movement in junction.movements {
    put_name(edit out, movement.name)
    out.extend([movement.kind.code, u8(movement.transition_seconds)])
    if revision.limits {
      out.extend([u8(movement.min_green else 0), u8(movement.max_wait else 0)])
    }
  }

  out.put_be16(u16(junction.conflicts.size))
  for conflict in junction.conflicts {
    out.extend([u8(conflict.first), u8(conflict.second), u8(conflict.forward), u8(conflict.back)])
  }

  out.put_be16(u16(junction.stages.size))
  for stage in junction.stages {
    put_name(edit out, stage.name)
    out.put_be32(stage.movements.bits)
  }

  out.put_be16(u16(junction.plans.size))
  for plan in junction.plans {
    put_name(edit out, plan.name)
    out.push(u8(plan.cycle))
  }

  out.put_be16(u16(junction.plans.sum(plan => plan.steps.size)))
  for row, plan in junction.plans {
    for step in plan.steps {
      out.extend([u8(row), u8(step.stage), u8(step.clearance), u8(step.green)])
    }
  }

  out.put_be16(u16(junction.schedules.size))
  for schedule in junction.schedules {
    put_name(edit out, schedule.name)
    out.push(u8(schedule.days.bits))
  }

  out.put_be16(u16(junction.periods.size))
  for period in junction.periods {
    out.push(u8(period.schedule))
    out.put_be16(u16(period.start))
    out.put_be16(u16(period.end))
    out.push(u8(period.plan))
  }

  out.put_be32(crc.crc32(0, out))
  out
}

// A plan that was approved before there were limits or overnight periods has to rebuild to the same
// bytes.
fn revision_for(junction: Junction) -> Revision {
  if junction.periods.any(period => period.is_overnight()) { return :fifth }
  if junction.movements.any(movement => movement.has_limit()) { :fourth } else { :third }
}

fn put_name(edit out: List<u8>, name: Str) {
  out.push(u8(name.size))
  out.extend(name)
}

// ## Reading

const ends_too_soon = "the file ends too soon"

// `place` is the part of the file that's being read.
type Reader { input: cursor.Cursor, revision: Revision, place: Place }

// Fails with the first thing that's wrong with the file.
pub fn decode(bytes: [u8]) -> Source {
  claim if succeeds { has_conflicts(bytes, result.junction.conflicts) }

  if not bytes.starts_with(magic) {
    fail Place.byte(0).malformed("this isn't a binary junction file")
  }

  var reader = Reader {
    input: cursor.new(bytes),
    revision: revision_of(bytes),
    place: :byte(header_size),
  }

  if reader.revision.checksum { verify_checksum(bytes) }
  reader.read_file() catch cursor.Error(_) { fail reader.place.malformed(ends_too_soon) }
}

fn revision_of(bytes: [u8]) -> Revision {
  place = Place.byte(magic.size)
  number = bytes.get(magic.size) else fail place.malformed(ends_too_soon)
  Revision.all.first_where(known => known.number == number)
    else fail place.malformed("this program can't read revision {number}")
}

fn Reader.read_file(edit self) -> Source {
  claim if succeeds and @revision.number == byte_at(old @input.rest, 4) {
    has_conflicts(old @input.rest, result.junction.conflicts)
  }

  _ = @input.bytes(header_size)
  name = @name()
  var draft = Draft.new(@place, name)
  @read_movements(edit draft)
  @read_conflicts(edit draft)
  @read_other_tables(edit draft)
  @place = :byte(@input.position())
  if @revision.checksum { _ = @input.bytes(checksum_size) }
  if not @input.is_at_end() {
    fail @place.malformed("there are extra bytes after the last table")
  }

  draft.finish(unchecked_revision: if @revision.checksum { none } else { @revision.number })
}

fn verify_checksum(bytes: [u8]) {
  end = bytes.size - checksum_size
  if bytes.be32(end) != crc.crc32(0, bytes[..end]) {
    fail Place.byte(end).malformed("the checksum is wrong, so the file is damaged or cut short")
  }
}

fn Reader.read_movements(edit self, edit draft: Draft) {
  spec start = old @input.rest
  claim if succeeds {
    @input.rest == after_movements(start, @revision.number, count_of_rows(start))
  }

  for row in 0..@row_count() {
    invariant @input.rest == after_movements(start, @revision.number, row)

    draft.add_movement(@begin("movements", row), @movement())
  }
}

fn Reader.read_conflicts(edit self, edit draft: Draft) {
  proved require draft.conflicts.is_empty()

  spec start = old @input.rest
  claim if succeeds { is_conflict_table(start, @revision.number, draft.conflicts) }

  for row in 0..@row_count() {
    invariant @input.rest == after(start, conflict_offset(@revision.number, row))
    invariant draft.conflicts.size == row and every done in 0..row {
      is_conflict_at(
        start,
        conflict_offset(@revision.number, done),
        @revision.number,
        draft.conflicts[done],
      )
    }

    draft.add_conflict(@begin("conflicts", row), @conflict())
  }
}

fn Reader.read_other_tables(edit self, edit draft: Draft) {
  for row in 0..@row_count() { draft.add_stage(@begin("stages", row), @stage()) }
  for row in 0..@row_count() {
    draft.add_plan(@begin("plans", row), @name(), @positive("cycle"))
  }

  for row in 0..@row_count() { draft.add_step(@begin("steps", row), @input.u8(), @step()) }
  if @revision.schedules {
    for row in 0..@row_count() { draft.add_schedule(@begin("schedules", row), @schedule()) }
    for row in 0..@row_count() { draft.add_period(@begin("periods", row), @period()) }
  } else {
    @read_switches(edit draft)
  }
}

// In the first revision, this starts a plan at the same time every day.
data Switch { place: Place, start: MinuteOfDay, plan: Size }

// Turns the switches into one schedule. The last plan runs past midnight, until the first switch.
fn Reader.read_switches(edit self, edit draft: Draft) {
  count = @row_count()
  draft.add_schedule(@place, Schedule { name: "daily", days: BitSet { bits: 0b1111111 } })
  var switches = List<Switch>()
  for row in 0..count {
    switch = Switch { place: @begin("switches", row), start: @minute(), plan: @input.u8() }
    is_in_order = row == 0 or switches[row - 1].start < switch.start
    if not is_in_order or switch.start == minutes_per_day {
      fail @place.malformed("a switch has to be later than the one before it, and before 24:00")
    }

    switches.push(switch)
  }

  if switches.last() is some(last) and switches[0].start > 0 {
    switches.insert(0, Switch { ..last, start: 0 })
  }

  for index, switch in switches {
    end = switches.get(index + 1)?.start else minutes_per_day
    draft.add_period(switch.place, Period {
      schedule: 0,
      start: switch.start,
      end,
      plan: switch.plan,
    })
  }
}

fn Reader.row_count(edit self) -> Size {
  @place = :byte(@input.position())
  @input.be16()
}

// Notes that a row starts here, and returns its place.
fn Reader.begin(edit self, table_name: Str, row: Size) -> Place {
  @place = :row(table_name, row + 1, @input.position())
  @place
}

fn Reader.movement(edit self) -> Movement {
  name = @name()
  code = @input.u8()
  kind = Kind.all.first_where(known => known.code == code)
    else fail @place.malformed("{code} isn't a kind of movement")
  if @revision.transitions {
    return Movement {
      name,
      kind,
      transition_seconds: @input.u8(),
      min_green: @limit(),
      max_wait: @limit(),
    }
  }

  Movement { name, kind, transition_seconds: if kind is :traffic { fixed_amber } else { 0 } }
}

// A byte of 0 means that there's no limit.
fn Reader.limit(edit self) -> PositiveSeconds? {
  if @revision.limits { PositiveSeconds.of(@input.u8()) } else { none }
}

fn Reader.conflict(edit self) -> Conflict {
  (first, second, forward) = (@movement_id(), @movement_id(), @input.u8())
  back = if @revision.directions { @input.u8() } else { forward }
  Conflict { first, second, forward, back }
}

fn Reader.stage(edit self) -> Stage {
  Stage { name: @name(), movements: BitSet { bits: @input.be32() } }
}

fn Reader.step(edit self) -> Step {
  Step { stage: @input.u8(), clearance: @input.u8(), green: @positive("green") }
}

fn Reader.schedule(edit self) -> Schedule {
  Schedule { name: @name(), days: BitSet { bits: @input.u8() } }
}

fn Reader.period(edit self) -> Period {
  period = Period { schedule: @input.u8(), start: @minute(), end: @minute(), plan: @input.u8() }
  if period.end <= period.start and not @revision.overnight {
    fail @place.malformed("a period has to end after it starts, so split one that passes 24:00")
  }

  period
}

fn Reader.name(edit self) -> Text {
  size = @input.u8()
  @input.bytes(size).utf8() else fail @place.malformed("a name isn't UTF-8")
}

fn Reader.movement_id(edit self) -> MovementId {
  id = Int(@input.u8())
  MovementId.of(id)
    else fail @place.malformed("it refers to movement {id + 1}, which doesn't exist")
}

fn Reader.positive(edit self, noun: Str) -> PositiveSeconds {
  PositiveSeconds.of(@input.u8()) else fail @place.malformed("a {noun} can't be 0 seconds")
}

fn Reader.minute(edit self) -> MinuteOfDay {
  MinuteOfDay.of(@input.be16()) else fail @place.malformed("a time is after 24:00")
}
