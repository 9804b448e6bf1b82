// An edit inside a branch that a variant doesn't take never recompiles that variant.
import server/scenarios { CommandResult, read_file, wait, write_file }
import ./helpers/project { run_on_shader, water, with_project }
import ./helpers/watcher { next_compiles, run_build, start_build, start_watching }

test "a save compiles just the variants that it reaches" with scenarios {
  options = each("-j 1", "-j 1 --poll")
  with_project(() => {
    watcher = start_watching(options)
    write_file("src/water.frag", water.replace("waves", "foam"))
    expect next_compiles() == ["LOD 1 light foam water", "FOG 1 LOD 1 light fog foam water"]
    write_file("lib/fog.h", "// Thicker than before.\n\nfog")
    expect next_compiles() == []
    expect watcher.stdout().count("idle: 5 up to date, 0 failing") == 3
  })
}

test "each build compiles what the edits since the last one reach, on screen first" with scenarios {
  options = "--visible visible -j 1 --settle 0s"
  source = water.replace("LOD > 0", "LOD > 1")
  idle = "idle: 5 up to date, 0 failing\n"
  with_project(() => {
    write_file("visible", "sky\nunknown\nwater+FOG+LOD=1\n")
    write_file("src/water.frag", source)
    expect run_build(options) == CommandResult {
      stdout: "installed sky\ninstalled water+FOG+LOD=1\ninstalled water+LOD=0\n"
        + "installed water+LOD=1\ninstalled water+FOG+LOD=0\n{idle}",
    }

    write_file("mods/fog.h", "smog")
    write_file("src/light.h", "only a quoted include looks here")
    write_file("src/water.frag", source.replace("waves", "waves\nspray"))
    expect run_build(options)
      == CommandResult { stdout: "installed water+FOG+LOD=1\ninstalled water+FOG+LOD=0\n{idle}" }

    write_file("mods/fog.h", "// Thicker.\n\ntypo")
    expect run_build(options) == CommandResult {
      exit_code: 1,
      stdout: "failed water+FOG+LOD=1\nfailed water+FOG+LOD=0\nidle: 3 up to date, 2 failing\n",
      stderr: "mods/fog.h:3: unknown word\nsrc/water.frag: the compiler exited with 1\n",
    }

    write_file("mods/fog.h", "// As it was.\nsmog")
    expect run_build(options) == CommandResult { stdout: idle }
  })
}

test "a compile carries on through an edit that it can't reach" with scenarios {
  with_project(() => {
    process = start_build()
    wait(500ms)
    write_file("src/water.frag", water.replace("#ifdef FOG", "#ifdef FOG\nmist"))
    expect process.wait_for_exit(1m) == 0
    expect read_file("compiled")?.lines().size == 5
    expect read_file("out/water+FOG+LOD=0") == "FOG 1 LOD 0 light mist fog water"
  })
}

test "a failing variant is compiled again only when its own text changes" with scenarios {
  with_project(() => {
    watcher = start_watching()
    write_file("src/sky.frag", "typo\n#if 0\n#endif")
    expect next_compiles() == ["typo"]
    write_file("src/sky.frag", "typo\n#if 0\nclouds\n#endif")
    expect next_compiles() == [] and read_file("out/sky") == "light sky"
    expect watcher.stdout().ends_with("idle: 4 up to date, 1 failing\n")
    write_file("src/sky.frag", "#include <sun.h>")
    expect next_compiles() == [] and read_file("out/sky") == "light sky"
    write_file("lib/sun.h", "sun")
    expect next_compiles() == ["sun"] and read_file("out/sky") == "sun"
  })
}

test "half an #if in an untaken branch doesn't make a compile run again" with scenarios {
  with_project(() => {
    watcher = start_watching()
    write_file("src/sky.frag", "night\n#if 0\n#endif")
    wait(500ms)
    write_file("src/sky.frag", "night\n#if 0\n#if A\n#endif")
    wait(2500ms)
    expect watcher.stdout().ends_with("failed sky\nidle: 4 up to date, 1 failing\n")
    expect read_file("out/sky") == "light sky"
    write_file("src/sky.frag", "night\n#if 0\n#if A\n#endif\n#endif")
    expect next_compiles() == ["night"] and read_file("out/sky") == "night"
    expect watcher.stdout().ends_with("installed sky\nidle: 5 up to date, 0 failing\n")
  })
}

test "a quoted /* in an untaken branch compiles nothing, and loses no code" with scenarios {
  edited = each("#error include 'lights/*.h' first", "don't use data/*.bin")
  rest = "#else\nfloat fog = 1.0; /* thick */\nfloat sun = 2.0;\n#endif\nfloat end;\n"
  command = `build m.txt -o out -j 1 --settle 0s -- cc {in} {out}`
  with_project(() => {
    expect run_on_shader(command, "#ifdef OLD\n#error include the lights first\n{rest}")
      == CommandResult { stdout: "installed a\nidle: 1 up to date, 0 failing\n" }
    expect run_on_shader(command, "#ifdef OLD\n{edited}\n{rest}")
      == CommandResult { stdout: "idle: 1 up to date, 0 failing\n" }
    expect read_file("out/a") == "float fog = 1.0; float sun = 2.0; float end;"
  })
}
