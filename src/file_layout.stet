// Where FORMAT.md puts the conflicts in a binary file of each revision. These definitions are only
// for claims, and never run.
import ./junction { Conflict }

// The file's table of conflicts has just these rows.
pub spec fn has_conflicts(file: [u8], conflicts: [Conflict]) -> Bool {
  (revision, movements) = (byte_at(file, 4), after_name(after(file, 5)))
  is_conflict_table(
    after_movements(movements, revision, count_of_rows(movements)),
    revision,
    conflicts,
  )
}

pub spec fn is_conflict_table(table_bytes: [u8], revision: Int, conflicts: [Conflict]) -> Bool {
  conflicts.size == count_of_rows(table_bytes) and every row in 0..conflicts.size {
    is_conflict_at(table_bytes, conflict_offset(revision, row), revision, conflicts[row])
  }
}

pub spec fn conflict_offset(revision: Int, row: Int) -> Int {
  if revision == 1 { 2 + row * 3 } else { 2 + row * 4 }
}

pub spec fn is_conflict_at(bytes: [u8], at: Int, revision: Int, conflict: Conflict) -> Bool {
  conflict.first == byte_at(bytes, at)
    and conflict.second == byte_at(bytes, at + 1)
    and conflict.forward == byte_at(bytes, at + 2)
    and conflict.back == byte_at(bytes, if revision == 1 { at + 2 } else { at + 3 })
}

// Leaves off the start of some bytes, or all of them if there aren't enough.
pub spec fn after(bytes: [u8], count: Int) -> [u8] { bytes[min(max(count, 0), bytes.size)..] }

pub spec fn byte_at(bytes: [u8], at: Int) -> Int { bytes.get(at) else 0 }

spec fn after_name(bytes: [u8]) -> [u8] { after(bytes, 1 + byte_at(bytes, 0)) }

pub spec fn count_of_rows(table_bytes: [u8]) -> Int {
  byte_at(table_bytes, 0) * 256 + byte_at(table_bytes, 1)
}

// What follows the first `count` rows of the table of movements.
pub spec fn after_movements(table_bytes: [u8], revision: Int, count: Int) -> [u8] {
  if count <= 0 { return after(table_bytes, 2) }
  after(
    after_name(after_movements(table_bytes, revision, count - 1)),
    if revision is 4 | 5 { 4 } else if revision == 3 { 2 } else { 1 },
  )
}
