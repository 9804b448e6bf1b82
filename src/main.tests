// These tests run the real main on a simulated machine. The scripts in test/ use a real one.
import server/scenarios { CommandResult, run_command, write_file }

const manifest_text = """
  search mods
  search lib
  shader water src/water.frag
    switch FOG
    switch LOD 0 1
  shader sky src/sky.frag
  """

const water = """
  #include <light.h>
  #ifdef FOG
  #include "fog.h"
  #endif
  #if LOD > 0
  waves
  #endif
  water
  """

const project: [(Str, [u8])] = [
  ("shaders.txt", manifest_text.bytes),
  ("src/water.frag", water.bytes),
  ("src/sky.frag", "#include <light.h>\nsky".bytes),
  ("lib/light.h", "light".bytes),
  ("lib/fog.h", "fog".bytes),
]

fn with_project(scene: fn()) { scenarios.run(main, autostart: false, files: project, scene) }

test "list names the variants, and show prints one's text" with scenarios {
  with_project(() => {
    expect run_command("list shaders.txt") == CommandResult {
      stdout: "water+LOD=0\nwater+LOD=1\nwater+FOG+LOD=0\nwater+FOG+LOD=1\nsky\n",
    }

    expect run_command("show shaders.txt water+FOG+LOD=0")
      == CommandResult { stdout: "#define FOG 1\n#define LOD 0\nlight\nfog\nwater\n" }
  })
}

test "a mistake in a shader exits with 1, and one in the setup with 2" with scenarios {
  with_project(() => {
    write_file("lib/light.h", "#include <lamp.h>")
    expect run_command("show shaders.txt sky")
      == CommandResult { exit_code: 1, stderr: "lib/light.h:1: can't find lamp.h\n" }
    expect run_command("show shaders.txt sea")
      == CommandResult { exit_code: 2, stderr: "shaderwatch: there's no variant named sea\n" }
    expect run_command("list nowhere")
      == CommandResult { exit_code: 2, stderr: "shaderwatch: nowhere: no such file\n" }
  })
}
