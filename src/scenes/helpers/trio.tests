// Three shaders that can share their compiles under --reuse.
import server/scenarios { wait, write_file }
import ./watcher { Watcher, start_watching }

pub const trio = "shader a a/s\nshader b b/s\nshader c c/s"

// Watches three shaders whose files have the same name. Each one's text is its own name.
pub fn watch_trio(options: Str = "-j 3") -> Watcher {
  write_file("shaders.txt", trio)
  for name in ["a", "b", "c"] { write_file("{name}/s", name) }
  start_watching("--reuse --visible visible {options}")
}

// Gives the watcher a moment to see it, which is less than a compile takes.
pub fn save_in(shaders: Str, text: Str) {
  for name in shaders.words() { write_file("{name}/s", text) }
  wait(300ms)
}
