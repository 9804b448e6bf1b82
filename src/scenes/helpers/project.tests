// A simulated machine with a small project on it, and two fake compilers. The scenes run the real
// main there, and the scripts in test/ run it on a real machine.
import io
import tasks
import server/scenarios { CommandResult, run_command, write_file }
import /src/main as shaderwatch
import ./slow_disk { SlowDisk }

pub const manifest_text = """
  search mods
  search lib
  shader water src/water.frag
    switch FOG
    switch LOD 0 1
  shader sky src/sky.frag
  """

pub const water = """
  #include <light.h>
  #ifdef FOG
  #include "fog.h"
  #endif
  #if LOD > 0
  waves
  #endif
  water
  """

pub const project: [(Str, [u8])] = [
  ("shaders.txt", manifest_text.bytes),
  ("src/water.frag", water.bytes),
  ("src/sky.frag", "#include <light.h>\nsky".bytes),
  ("lib/light.h", "light".bytes),
  ("lib/fog.h", "fog".bytes),
]

// Takes a second, and writes the text on one line. A word in the text can make it go wrong, after
// it has written half a result. It lists what it was given in the file `compiled`.
fn fake_compiler() -> u8 {
  [input, output] = Env.args() else return 64
  lines = io.read_text("{input}").lines().map(line => line.replace("#define ", ""))
  result = lines.join(" ")
  io.append_lines("compiled", "{result}\n")
  io.save("{output}", if result.contains("silent") { "" } else { "half" })
  _ = tasks.sleep(if result.contains("stuck") { 24h } else { 1s })
  if result.contains("chatty") { io.print_error("warning\n".repeat(10_000)) }
  if result.contains("crash") { Signals.exit_with_signal(:term) }
  if lines.find_where(line => line.ends_with("typo")) is some(index) {
    io.print_error("{input.text()}:{index + 1}: unknown word")
    return 1
  }

  size = if result.contains("large") { 500_000 } else { 0 }
  if not result.contains("silent") { io.save("{output}", result.pad_end(size)) }
  0
}

// Takes any arguments after its two files. It takes a second, and writes the text and then those.
fn fake_hlsl_compiler() -> u8 {
  arguments = Env.args()
  [input, output, ..] = arguments else return 64
  given = arguments[2..].map(argument => "[{argument.text()}]").join("")
  result = "{io.read_text("{input}").trim()}{given}"
  io.append_lines("compiled", "{result}\n")
  _ = tasks.sleep(if result.contains("stuck") { 24h } else { 1s })
  io.save("{output}", result)
  if result.contains("typo") { 1 } else { 0 }
}

// Runs the scene on a machine that has the project's files and both compilers.
pub fn with_project(scene: fn()) { with_program(shaderwatch.main, scene) }

pub fn with_program(program: concurrent fn() -> u8, scene: fn()) {
  scenarios.run(
    program,
    autostart: false,
    files: project,
    other_programs: name => match name {
      "cc" => fake_compiler() catch _ { 70 }
      "hlsl" => fake_hlsl_compiler() catch _ { 70 }
      else => 127
    },
    scene,
  )
}

pub fn main_on_slow_disk(lag: Duration) -> u8 {
  with Disk = SlowDisk { lag } { shaderwatch.main() }
}

// Runs the command where m.txt has one shader, a, and then these `lines`.
pub fn run_on_shader(command: Str, source: Str, lines: Str = "") -> CommandResult {
  write_file("m.txt", "shader a a.frag\n{lines}")
  write_file("a.frag", source)
  run_command(command)
}

// Only its variants with FOG depend on `density`.
pub fn fog_shader(density: Int) -> Text { "light();\n#ifdef FOG\nfog({density});\n#endif\n" }
