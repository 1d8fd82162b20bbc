// Reads the file that a command is given, which is either a text plan or a binary file.
import cli
import io
import ./messages { Trouble, complain }
import ./plan_file
import ./plan_text
import ./source { Place, Source }

pub fn load(file: cli.File) -> Source {
  bytes = io.read(file.path())
  source = read_either_form(bytes) catch e {
    fail Trouble { message: "{file.text()}: {e.place}: {e.message}" }
  }

  if source.unfinished_line is some(place) {
    complain(
      "{file.text()}: {place}: the last line has no line break; check that the plan wasn't cut short"
    )
  }

  source
}

pub fn read_either_form(bytes: [u8]) -> Source {
  if bytes.starts_with(plan_file.magic) { return plan_file.decode(bytes) }
  if bytes.utf8() is some(text) { return plan_text.parse(text) }
  fail where_text_ends(bytes).malformed("this is neither a binary junction file nor UTF-8 text")
}

// A file that starts as text is probably a plan with a stray byte, so it's cited by line. One that
// has no text at all may be a damaged binary file, which has no lines.
fn where_text_ends(bytes: [u8]) -> Place {
  end = bytes.find_invalid_utf8() else panic("a file that isn't UTF-8 has a byte that isn't")
  text = bytes[..end]
  if text.is_empty() { :byte(0) } else { Place.line_after(text) }
}
