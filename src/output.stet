// Writes to the standard streams.
import io
import system

pub spec fn printout(texts: [Text]) -> [u8] { texts.flat_map(text => text.bytes + "\n") }

pub fn print_lines(texts: [Text]) {
  claim if succeeds { io.printed() == printout(texts) }

  io.write_stdout(texts.map(text => "{text}\n").join(""))
}

pub fn complain(message: Str) {
  io.print_error("amendments: {system.unquoted_line(message)}")
}
