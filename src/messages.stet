// What the commands say on standard error.
import io
import printf

// The reason that a command couldn't do its work.
pub data Trouble { message: Text }

pub fn complain(message: Str) {
  io.print_error("sigplan: {printf.replace_control_chars(message)}")
}
