// Gathers text for standard output. Unlike `Console.print`, it fails if the output is lost, so that
// main can choose the exit code.
import io

const buffer_bytes = 1 << 16

pub type Printer { pending: Text }

pub fn Printer.new() -> Printer { Printer { pending: "" } }

// Writes only once there's enough, so the last call has to be `flush`.
pub fn Printer.print(edit self, text: Str) {
  @pending.add(text)
  if @pending.size >= buffer_bytes { @flush() }
}

pub fn Printer.flush(edit self) {
  if not @pending.is_empty() { io.write_stdout(@pending) }
  @pending.clear()
}
