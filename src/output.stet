// Writes the output of a build, without losing a file that's already there. The claims that say so
// are about the whole program, and so are in main.stet.
import file_changes
import io
import ./messages { Trouble }
import ./plan_file

// Fails if `write` would refuse the output for what it holds, so that a build can stop early.
pub fn check_replaceable(out: Path) {
  if is_ordinary_file(out) and io.exists(out) { check_old_contents(out, first_bytes(out)) }
}

// An ordinary file is replaced whole. io.save writes to standard output or a device in place.
pub fn write(out: Path, bytes: [u8]) {
  if is_ordinary_file(out) { replace_file(out, bytes) } else { io.save(out, bytes) }
}

// ## Kinds of output

pub fn standard_output() -> Path { "/dev/stdout" }

// Whether anything that's printed would end up in the output, be it a pipe, a terminal or a file.
pub fn leads_to_standard_output(out: Path) -> Bool { io.is_same_file(out, standard_output()) }

// Whether the output is a file to replace or create. Standard output is added to instead, but only
// if it's named as a stream: `-o notes >> notes` still asks for notes to be replaced.
fn is_ordinary_file(out: Path) -> Bool {
  if names_a_stream(out) and leads_to_standard_output(out) { return false }
  if io.stat(out) is some(found) { found.kind is :file } else { true }
}

// The shell can point any stream at standard output, as in `-o /dev/stderr 2>&1`,
// `-o /dev/stdin 0>&1` or `-o /dev/fd/3 3>&1`.
fn names_a_stream(out: Path) -> Bool {
  path = out.display()
  names = path.split('/').filter(name => name is not "" | ".")
  path.starts_with("/") and names is ["dev", "stdin" | "stdout" | "stderr"] | ["dev", "fd", _]
}

// ## Replacing a file

// Leaves either the old file or the new one. It starts again if someone else writes it meanwhile.
fn replace_file(out: Path, bytes: [u8]) {
  loop {
    seen = file_changes.snapshot(out)
    if seen.bytes is some(held) { check_old_contents(out, held) }
    seen.replace_if_unchanged(out, bytes) catch e {
      if e.reason is :changed { continue }

      // A file that's named by a descriptor, as in /dev/fd/3, could only be written in place.
      if e.reason is :invalid and seen.bytes is not none {
        fail Trouble {
          message: "{out.display()} can't be replaced safely; give the file's own path",
        }
      }

      fail e
    }

    return
  }
}

// Only an empty file or a binary junction file may be replaced.
fn check_old_contents(out: Path, start: [u8]) {
  if start.is_empty() or start.starts_with(plan_file.magic) { return }
  fail Trouble { message: "{out.display()} isn't a binary junction file, so it wasn't replaced" }
}

// Reads enough of a file to tell whether it's a binary one.
fn first_bytes(path: Path) -> List<u8> {
  var input = io.reader(path)
  _ = input.fill(plan_file.magic.size)
  input.buffered()
}
