// These tests run the real main on a simulated machine. The scripts in test/ use a real one.
import exec
import io
import tasks
import server/scenarios { CommandResult, read_file, run_command, start_command, wait, write_file }

const manifest_text = """
  search mods
  search lib
  shader water src/water.frag
    switch FOG
    switch LOD 0 1
  shader sky src/sky.frag
  """

const water = """
  #include <light.h>
  #ifdef FOG
  #include "fog.h"
  #endif
  #if LOD > 0
  waves
  #endif
  water
  """

const project: [(Str, [u8])] = [
  ("shaders.txt", manifest_text.bytes),
  ("src/water.frag", water.bytes),
  ("src/sky.frag", "#include <light.h>\nsky".bytes),
  ("lib/light.h", "light".bytes),
  ("lib/fog.h", "fog".bytes),
]

// Takes a second, and writes the text on one line. A word in the text can make it go wrong, after
// it has written half a result. It lists what it was given in the file `compiled`.
fn fake_compiler() -> u8 {
  [input, output] = Env.args() else return 64
  result = io.read_text("{input}").replace("#define ", "").lines().join(" ")
  io.append_lines("compiled", "{result}\n")
  io.save("{output}", if result.contains("silent") { "" } else { "half" })
  _ = tasks.sleep(if result.contains("stuck") { 24h } else { 1s })
  if result.contains("typo") {
    Log.line("unknown word")
    return 1
  }

  if not result.contains("silent") { io.save("{output}", result) }
  0
}

fn with_project(scene: fn()) {
  scenarios.run(
    main,
    autostart: false,
    files: project,
    other_programs: name => if name == "cc" {
      fake_compiler() catch _ { 70 }
    } else {
      127
    },
    scene,
  )
}

const build_command = `build shaders.txt -o out -j 2 -- cc {in} {out}`

test "list names the variants, and show prints one's text" with scenarios {
  with_project(() => {
    expect run_command("list shaders.txt") == CommandResult {
      stdout: "water+LOD=0\nwater+LOD=1\nwater+FOG+LOD=0\nwater+FOG+LOD=1\nsky\n",
    }

    expect run_command("show shaders.txt water+FOG+LOD=0")
      == CommandResult { stdout: "#define FOG 1\n#define LOD 0\nlight\nfog\nwater\n" }
  })
}

test "a mistake in a shader exits with 1, and one in the setup with 2" with scenarios {
  with_project(() => {
    write_file("lib/light.h", "#include <lamp.h>")
    expect run_command("show shaders.txt sky")
      == CommandResult { exit_code: 1, stderr: "lib/light.h:1: can't find lamp.h\n" }
    expect run_command("show shaders.txt sea")
      == CommandResult { exit_code: 2, stderr: "shaderwatch: there's no variant named sea\n" }
    expect run_command("list nowhere")
      == CommandResult { exit_code: 2, stderr: "shaderwatch: nowhere: no such file\n" }
  })
}

test "build compiles and installs every variant" with scenarios {
  with_project(() => {
    built = run_command(build_command)
    expect built.exit_code == 0 and built.stderr == "" and built.stdout.count("installed ") == 5
    expect built.stdout.ends_with("idle: 5 up to date, 0 failing\n")
    expect read_file("out/sky") == "light sky"
    expect read_file("out/water+FOG+LOD=1") == "FOG 1 LOD 1 light fog waves water"
  })
}

table Mishap | text: Str           | message: Str {
  rejected   | "typo"              | "src/water.frag: the compiler exited with 1"
  no_result  | "silent"            | "src/water.frag: the compiler wrote no result"
  too_slow   | "stuck"             | "src/water.frag: the compiler took over 300s"
  no_header  | "#include <gone.h>" | "lib/fog.h:1: can't find gone.h"
}

test "a failed compile leaves the last working variant, and is explained once" with scenarios {
  mishap = each(Mishap.all)
  with_project(() => {
    expect run_command(build_command).exit_code == 0
    write_file("lib/fog.h", mishap.text)
    second = start_command(build_command)
    expect second.wait_for_exit(1h) == 1
    expect second.stdout().contains("failed water+FOG+LOD=0\n")
    expect second.stdout().ends_with("idle: 3 up to date, 2 failing\n")
    expect second.stderr().count(mishap.message) == 1
    expect read_file("out/water+FOG+LOD=0") == "FOG 1 LOD 0 light fog water"
  })
}

test "a compiler that can't be used stops the build" with scenarios {
  with_project(() => {
    expect run_command(`build shaders.txt -o out -- cc {in}`).stderr
      == "shaderwatch: the compiler's arguments have to include \{out}\n"
    Exec.only_scripts = true
    expect run_command(build_command) == CommandResult {
      exit_code: 2,
      stderr: "shaderwatch: can't run cc: no such file or folder\n",
    }
  })
}

test "only one watcher at a time uses a folder" with scenarios {
  with_project(() => {
    first = start_command(build_command)
    wait(500ms)
    expect run_command(build_command) == CommandResult {
      exit_code: 2,
      stderr: "shaderwatch: another shaderwatch is using the --out folder\n",
    }

    expect first.wait_for_exit(1m) == 0
  })
}

test "a result isn't installed if its text is replaced while it's compiled" with scenarios {
  path = each("lib/light.h", "mods/light.h")
  with_project(() => {
    process = start_command(build_command)
    wait(500ms)
    write_file(path, "lamp")
    expect process.wait_for_exit(1m) == 0
    expect process.stdout().count("installed ") == 5
    expect read_file("out/water+LOD=0") == "LOD 0 lamp water"
  })
}

test "a compile carries on through an edit that it can't reach" with scenarios {
  with_project(() => {
    process = start_command(build_command)
    wait(500ms)
    write_file("src/water.frag", water.replace("#ifdef FOG", "#ifdef FOG\nmist"))
    expect process.wait_for_exit(1m) == 0
    expect read_file("compiled")?.lines().size == 5
    expect read_file("out/water+FOG+LOD=0") == "FOG 1 LOD 0 light mist fog water"
  })
}
