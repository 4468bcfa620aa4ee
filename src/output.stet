// Standard output is written at once, since a cook may be waiting for the line.
import io

pub data OutputLost {}

pub fn print(text: Str) {
  io.write_stdout(text) catch _ { fail OutputLost {} }
}
