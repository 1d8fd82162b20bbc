// The binary form of a junction. FORMAT.md describes it.
import crc
import cursor
import ./junction {
  BitSet, Conflict, Junction, Kind, MinuteOfDay, Movement, MovementId, Period, PositiveSeconds,
  Schedule, Stage, Step,
}
import ./source { Draft, Place, Source }

// No UTF-8 text starts with 0x89.
const magic: [u8; 4] = [0x89, 'S', 'I', 'G']
const current_revision: u8 = 3
const checksum_size = 4

pub fn reads_back_as(bytes: [u8], junction: Junction) -> Bool {
  source = decode(bytes) catch _ { return false }
  source.junction == junction
}

// ## Writing

// The junction has to fit the file, as one from a Draft does.
pub fn encode(junction: Junction) -> List<u8> {
  var out = List<u8>()
  out.extend(magic)
  out.push(current_revision)
  put_name(edit out, junction.name)

  out.put_be16(u16(junction.movements.size))
  for movement in junction.movements {
    put_name(edit out, movement.name)
    out.extend([movement.kind.code, u8(movement.warning)])
  }

  out.put_be16(u16(junction.conflicts.size))
  for conflict in junction.conflicts {
    out.extend([u8(conflict.first), u8(conflict.second), u8(conflict.forward), u8(conflict.back)])
  }

  out.put_be16(u16(junction.stages.size))
  for stage in junction.stages {
    put_name(edit out, stage.name)
    out.put_be32(stage.movements.bits)
  }

  out.put_be16(u16(junction.plans.size))
  for plan in junction.plans {
    put_name(edit out, plan.name)
    out.push(u8(plan.cycle))
  }

  out.put_be16(u16(junction.plans.sum(plan => plan.steps.size)))
  for row, plan in junction.plans {
    for step in plan.steps {
      out.extend([u8(row), u8(step.stage), u8(step.clearance), u8(step.green)])
    }
  }

  out.put_be16(u16(junction.schedules.size))
  for schedule in junction.schedules {
    put_name(edit out, schedule.name)
    out.push(u8(schedule.days.bits))
  }

  out.put_be16(u16(junction.periods.size))
  for period in junction.periods {
    out.push(u8(period.schedule))
    out.put_be16(u16(period.start))
    out.put_be16(u16(period.end))
    out.push(u8(period.plan))
  }

  out.put_be32(crc.crc32(0, out))
  out
}

fn put_name(edit out: List<u8>, name: Str) {
  out.push(u8(name.size))
  out.extend(name)
}

// ## Reading

// `place` is the part of the file that's being read.
type Reader { input: cursor.Cursor, place: Place }

// Fails with the first thing that's wrong with the file.
pub fn decode(bytes: [u8]) -> Source {
  if not bytes.starts_with(magic) {
    fail Place.byte(0).malformed("this is neither a binary junction file nor UTF-8 text")
  }

  var reader = Reader { input: cursor.new(bytes), place: :byte(0) }
  reader.read_file(bytes) catch cursor.Error(_) {
    fail reader.place.malformed("the file ends too soon")
  }
}

fn Reader.read_file(edit self, bytes: [u8]) -> Source {
  _ = @input.bytes(magic.size)
  revision = @input.u8()
  if revision != current_revision {
    fail Place.byte(magic.size).malformed("this program can't read revision {revision}")
  }

  verify_checksum(bytes)
  name = @name()
  var draft = Draft.new(@place, name)
  @read_tables(edit draft)
  @place = :byte(@input.position())
  _ = @input.bytes(checksum_size)
  if not @input.is_at_end() {
    fail @place.malformed("there are extra bytes after the last table")
  }

  draft.finish()
}

fn verify_checksum(bytes: [u8]) {
  end = bytes.size - checksum_size
  if bytes.be32(end) != crc.crc32(0, bytes[..end]) {
    fail Place.byte(end).malformed("the checksum is wrong, so the file is damaged or cut short")
  }
}

fn Reader.read_tables(edit self, edit draft: Draft) {
  for row in 0..@row_count() { draft.add_movement(@begin("movements", row), @movement()) }
  for row in 0..@row_count() { draft.add_conflict(@begin("conflicts", row), @conflict()) }
  for row in 0..@row_count() { draft.add_stage(@begin("stages", row), @stage()) }
  for row in 0..@row_count() {
    draft.add_plan(@begin("plans", row), @name(), @positive("cycle"))
  }

  for row in 0..@row_count() { draft.add_step(@begin("steps", row), @input.u8(), @step()) }
  for row in 0..@row_count() { draft.add_schedule(@begin("schedules", row), @schedule()) }
  for row in 0..@row_count() { draft.add_period(@begin("periods", row), @period()) }
}

fn Reader.row_count(edit self) -> Size {
  @place = :byte(@input.position())
  @input.be16()
}

// Notes that a row starts here, and returns its place.
fn Reader.begin(edit self, table_name: Str, row: Size) -> Place {
  @place = :row(table_name, row + 1, @input.position())
  @place
}

fn Reader.movement(edit self) -> Movement {
  name = @name()
  code = @input.u8()
  kind = Kind.all.first_where(known => known.code == code)
    else fail @place.malformed("{code} isn't a kind of movement")
  Movement { name, kind, warning: @input.u8() }
}

fn Reader.conflict(edit self) -> Conflict {
  Conflict {
    first: @movement_id(),
    second: @movement_id(),
    forward: @input.u8(),
    back: @input.u8(),
  }
}

fn Reader.stage(edit self) -> Stage {
  Stage { name: @name(), movements: BitSet { bits: @input.be32() } }
}

fn Reader.step(edit self) -> Step {
  Step { stage: @input.u8(), clearance: @input.u8(), green: @positive("green") }
}

fn Reader.schedule(edit self) -> Schedule {
  Schedule { name: @name(), days: BitSet { bits: @input.u8() } }
}

fn Reader.period(edit self) -> Period {
  Period { schedule: @input.u8(), start: @minute(), end: @minute(), plan: @input.u8() }
}

fn Reader.name(edit self) -> Text {
  size = @input.u8()
  @input.bytes(size).utf8() else fail @place.malformed("a name isn't UTF-8")
}

fn Reader.movement_id(edit self) -> MovementId {
  id = Int(@input.u8())
  MovementId.of(id)
    else fail @place.malformed("it refers to movement {id + 1}, which doesn't exist")
}

fn Reader.positive(edit self, noun: Str) -> PositiveSeconds {
  PositiveSeconds.of(@input.u8()) else fail @place.malformed("a {noun} can't be 0 seconds")
}

fn Reader.minute(edit self) -> MinuteOfDay {
  MinuteOfDay.of(@input.be16()) else fail @place.malformed("a time is after 24:00")
}
