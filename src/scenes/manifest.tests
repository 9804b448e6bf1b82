// What a manifest may say, and what happens when it's edited under a watcher.
import server/scenarios { CommandResult, read_file, run_command, write_file }
import ./helpers/project { manifest_text, run_on_shader, water, with_project }
import ./helpers/watcher { next_compiles, start_watching }

test "a predefined name can't also be a switch, or undefined" with scenarios {
  (listing, name) = each(
    ("shader a a.frag\nswitch FOG\npredefined FOG 1\n", "FOG"),
    ("undefined GL_ES\npredefined GL_ES 1\nshader a a.frag\n", "GL_ES"),
  )
  with_project(() => {
    write_file("m.txt", listing)
    listed = run_command("list m.txt")
    expect listed.exit_code == 2 and listed.stdout == "" and listed.stderr.contains(name)
  })
}

test "a predefined name can't be given another value, even under another shader" with scenarios {
  with_project(() => {
    write_file(
      "m.txt",
      "shader sky s.hlsl\n  arguments -D__STAGE=0\n  predefined __STAGE 0\n"
        + "shader skin s.hlsl\n  arguments -D__STAGE=1\n  predefined __STAGE 1\n",
    )
    expect run_command(each("list m.txt", `build m.txt -o out -- cc {in} {out}`)) == CommandResult {
      exit_code: 2,
      stderr: "shaderwatch: m.txt:6: __STAGE is already predefined as 0, for every shader\n",
    }
  })
}

test "a predefined line applies to every shader, and may be repeated" with scenarios {
  lines = "predefined __MODEL 6\nswitch __STAGE 0\n"
    + "shader skin a.frag\npredefined __MODEL 6\npredefined WAVES 1\nswitch __STAGE 1"
  source = "#if __STAGE == 0 && __MODEL == 6 && WAVES\npixel\n#else\nvertex\n#endif\n"
  with_project(() => {
    expect run_on_shader("show m.txt a+__STAGE=0", source, lines)
      == CommandResult { stdout: "#define __STAGE 0\npixel\n" }
  })
}

test "a folder, a shader or an argument may have a predefined macro's name" with scenarios {
  listing = "predefined FOG 1\nsearch FOG\nshader FOG a.frag\n  arguments FOG\n  switch LOD 1 0\n"
    + "  switch WET\nundefined LOD\n"
  with_project(() => {
    write_file("m.txt", listing)
    expect run_command("list m.txt")
      == CommandResult { stdout: "FOG+LOD=1\nFOG+LOD=1+WET\nFOG+LOD=0\nFOG+LOD=0+WET\n" }
  })
}

test "a save of the manifest compiles only the variants that are new or different" with scenarios {
  with_project(() => {
    watcher = start_watching("-j 1")
    write_file("shaders.txt", manifest_text.replace("LOD 0 1", "LOD 1 2"))
    expect next_compiles() == ["LOD 2 light waves water", "FOG 1 LOD 2 light fog waves water"]
    expect watcher.stdout().ends_with("idle: 5 up to date, 0 failing\n")

    // A variant that has left the manifest is no longer built, until it comes back.
    write_file("src/water.frag", water.replace("#if LOD > 0", "#if LOD == 0\ncalm\n#else"))
    expect next_compiles() == []
    write_file("shaders.txt", manifest_text)
    expect next_compiles() == ["LOD 0 light calm water", "FOG 1 LOD 0 light fog calm water"]
  })
}

test "a mistake in the manifest leaves the last valid one in force" with scenarios {
  with_project(() => {
    watcher = start_watching()
    write_file("shaders.txt", "shader sky")
    write_file("src/sky.frag", "night")
    expect next_compiles() == ["night"] and read_file("out/sky") == "night"
    expect watcher.stderr()
      == "shaders.txt:1: expected `shader NAME FILE` (carrying on with the last valid manifest)\n"
  })
}
