// A result never replaces a source, or a link to one.
import server/scenarios { CommandResult, main_host, read_file, run_command, wait, write_file }
import ./helpers/other_programs { Noise, make_link, save_slowly }
import ./helpers/project { with_project }
import ./helpers/watcher { Watcher, run_build, start_build }

test "a result never replaces its own source" with scenarios {
  with_project(() => {
    write_file("shaders.txt", "shader sky.frag src/sky.frag\nsearch lib")
    refused = run_command(`build shaders.txt -o lib/../src -- cc {in} {out}`)
    expect refused.exit_code == 2 and refused.stderr.contains("would replace the source")
    expect read_file("src/sky.frag") == "#include <light.h>\nsky"
  })
}

test "a result never replaces a header that its shader includes" with scenarios {
  with_project(() => {
    write_file("m.txt", "search lib\nshader fog.h a.frag\n")
    write_file("a.frag", "#include <fog.h>\n")
    expect run_command(`build m.txt -o lib -j 1 --settle 0s -- cc {in} {out}`) == CommandResult {
      exit_code: 2,
      stderr: "shaderwatch: a result would replace the source /here/lib/fog.h\n",
    }

    expect read_file("lib/fog.h") == "fog"
  })
}

test "a result never replaces the link that its source is read through" with scenarios {
  with_project(() => {
    write_file("shaders.txt", "shader night.frag src/night.frag\nsearch lib")
    make_link("src/night.frag", "sky.frag")
    expect run_command(`build shaders.txt -o src -- cc {in} {out}`).exit_code == 2
  })
}

// The ways in which out/sky may be a source. `file` has its text, and a variant reads it at `path`.
table Route   | file: Str    | path: Str   | link: (Str, Str)? {
  direct      | "out/sky"    | "out/sky"   | none
  from_link   | "out/sky"    | "alias"     | ("alias", "out/sky")
  is_link     | "out/kept"   | "out/sky"   | ("out/sky", "kept")
  folder_link | "out/kept/a" | "out/sky/a" | ("out/sky", "kept")
}

// How it comes to be read: at once, by a save during the compile, or by one that outlasts it.
type Onset = at_start | quick_save | slow_save

test "no result replaces a source, however and whenever it comes to be one" with scenarios {
  route = each(Route.all)
  onset = each(Onset.all)
  is_header = each(false, true)
  options = each("", "--reuse")
  with_project(() => {
    write_file(route.file, "a day of work")
    if route.link is some((path, target)) { make_link(path, target) }
    listing = "search lib\nshader sky src/sky.frag\nshader sea"
    write_file("shaders.txt", "{listing} sea.frag")
    write_file("sea.frag", "sea")
    (saved, text) = if is_header {
      ("sea.frag", "#include \"{route.path}\"")
    } else {
      ("shaders.txt", "{listing} {route.path}")
    }

    if onset == :at_start { write_file(saved, text) }
    process = start_build("-j 2 {options}")
    wait(500ms)
    match onset {
      :at_start => {}
      :quick_save => write_file(saved, text)
      :slow_save => main_host().run_function(() => {
        save_slowly(saved, "", text) catch e { panic("{e}") }
      })
    }

    expect process.wait_for_exit(1m) == 2
    expect process.stderr().ends_with("a result would replace the source /here/out/sky\n")
    expect run_command("show shaders.txt sea") == CommandResult { stdout: "a day of work\n" }
  })
}

test "a result does replace a file or a link that's no source" with scenarios {
  route = each(Route.all)
  with_project(() => {
    write_file(route.file, "from another tool")
    if route.link is some((path, target)) { make_link(path, target) }
    expect run_build().exit_code == 0 and read_file("out/sky") == "light sky"
  })
}

test "a file from elsewhere isn't replaced for as long as any source keeps changing"
    with scenarios {
  with_project(() => {
    write_file("shaders.txt", "shader fog lib/fog.h\nshader sun sun")
    write_file("visible", "fog")
    write_file("out/fog", "from another tool")
    write_file("sun", "sun")
    _ = Watcher.start("--visible visible")
    Noise.changes_other_shader.go_on(500, 10ms)
    expect read_file("out/fog") == "from another tool"
    wait(1s)
    expect read_file("out/fog") == "fog"
  })
}
