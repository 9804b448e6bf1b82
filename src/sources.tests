import file_details
import system
import server/scenarios { main_host, write_file }
import ./active_text
import ./recipe { Recipe }

// How a shader's folder, which has a `sub` in it, leads to the headers. `top` is what that comes to
// once the shader's own folder is out of it.
table Way  | spelling: Str    | top: Str {
  up       | "../"            | "."
  dotted   | "./.././"        | "./."
  doubled  | "..//"           | "./"
  down_up  | "sub/../../"     | "."
  detour   | "../lib0/../"    | "."
  too_far  | "../../here/"    | "../here"
  absolute | "/here/lib1/../" | "/here"
}

// `is_linked` means that the shader's folder is a link to one beside it.
data Shader { way: Way, is_linked: Bool }
type Shaders = List<Shader> where it.size <= 8

test "shaders that climb to a header share it, whichever folders they start from" (shaders: Shaders)
    with scenarios {
  scenarios.run(() => 0, autostart: false, () => {
    // Each header includes all of the earlier ones.
    var includes = ""
    for number in 0..4 {
      write_file("lib{number}/h", "#pragma once\n{includes}{number}")
      includes.add("#include \"../lib{number}/h\"\n")
    }

    for at, shader in shaders {
      write_file("real{at}/a", "#include \"{shader.way.spelling}lib3/h\"")
      write_file("real{at}/sub/notes", "")
    }

    kept = main_host().run_function(() => headers_kept_for(shaders) catch e { panic("{e}") })
    expect kept <= 4 * Set.of(shaders.map(shader => "{shader.way.top}")).size
  })
}

fn headers_kept_for(shaders: [Shader]) -> Int {
  var files = Sources.new()
  for at, shader in shaders {
    file_details.make_symlink(system.any_path("real{at}"), system.any_path("link{at}"))
    path = if shader.is_linked { "link{at}/a" } else { "real{at}/a" }
    expect active_text.expand(Recipe { path }, edit files).bytes == "0\n1\n2\n3\n".bytes
  }

  files.entries.count(entry => entry.contents is :file(_, _) and entry.path.ends_with("/h"))
}
