// Prints a line for each event on standard output, and the reasons on standard error.
import io

// `shown` has the messages since the last save, as a hundred variants may share one mistake.
pub type Report { shown: Set<Text> = Set() }

pub fn Report.new() -> Report { Report {} }

pub fn Report.note_save(edit self) { @shown.clear() }

pub fn Report.explain(edit self, message: Str) {
  if not message.is_empty() and @shown.add(message) { io.print_error(message) }
}

pub fn Report.explain_wait(edit self, open_files: [Text]) {
  for path in open_files { @explain("waiting for {path} to be closed") }
}

pub fn installed(variant: Str) { io.write_stdout("installed {variant}\n") }

pub fn failed(variant: Str) { io.write_stdout("failed {variant}\n") }

pub fn idle(current: Int, failing: Int) {
  io.write_stdout("idle: {current} up to date, {failing} failing\n")
}
