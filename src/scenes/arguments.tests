// The compiler gets its shader's own arguments, and a change to them rebuilds that shader.
import server/scenarios { CommandResult, read_file, run_command, wait, write_file }
import ./helpers/project { run_on_shader, with_project }
import ./helpers/watcher { Watcher, next_compiles, run_build }

test "list and show ignore a shader's arguments, and so do conditions" with scenarios {
  source = "#ifdef PIXEL\npixel();\n#else\nother();\n#endif\n"
  lines = "arguments -DPIXEL -E PSMain\nswitch FOG"
  with_project(() => {
    expect run_on_shader("list m.txt", source, lines) == CommandResult { stdout: "a\na+FOG\n" }
    expect run_on_shader("show m.txt a+FOG", source, lines)
      == CommandResult { stdout: "#define FOG 1\nother();\n" }
  })
}

test "an arguments line with no words, or before any shader, is refused" with scenarios {
  (listing, place) = each(
    ("shader a a.hlsl\narguments -E Main\narguments\n", "m.txt:3"),
    ("search lib\narguments -E Main\nshader a a.hlsl\n", "m.txt:2"),
  )
  with_project(() => {
    write_file("m.txt", listing)
    listed = run_command("list m.txt")
    expect listed.exit_code == 2 and listed.stdout == "" and listed.stderr.contains(place)
  })
}

// `ending` is the end of the compiler's command.
pub fn build_hlsl(ending: Str = "", options: Str = "") -> CommandResult {
  run_build("-j 1 {options}", "hlsl \{in} \{out} {ending}")
}

// Lists shaders that have the one-word source files a and b.
pub fn list_shaders(listing: Str) {
  for name in ["a", "b"] { write_file(name, name) }
  write_file("shaders.txt", listing)
}

test "a shader's arguments go at the end, for each of its variants" with scenarios {
  with_project(() => {
    list_shaders(
      "shader sky a\n  arguments -T ps_6_0 -E PSMain\n  switch CLOUDS\nshader plain a\n"
        + "shader skin b\n  arguments -T vs_6_0\n"
    )
    idle = "idle: 4 up to date, 0 failing\n"
    expect build_hlsl("-O3") == CommandResult {
      stdout: "installed sky\ninstalled sky+CLOUDS\ninstalled plain\ninstalled skin\n{idle}",
    }

    expect read_file("out/sky") == "a[-O3][-T][ps_6_0][-E][PSMain]"
    expect read_file("out/sky+CLOUDS") == "#define CLOUDS 1\na[-O3][-T][ps_6_0][-E][PSMain]"
    expect read_file("out/plain") == "a[-O3]" and read_file("out/skin") == "b[-O3][-T][vs_6_0]"
    expect build_hlsl("-O3") == CommandResult { stdout: idle }
  })
}

test "they take the place of each argument that's just the placeholder" with scenarios {
  with_project(() => {
    list_shaders("shader a a\narguments -T  cs_6_0\narguments\t-E Main \nshader b b\n")
    expect build_hlsl(`first {args} -X{args} {args} last`).exit_code == 0
    expect read_file("out/a")
      == `a[first][-T][cs_6_0][-E][Main][-X{args}][-T][cs_6_0][-E][Main][last]`
    expect read_file("out/b") == `b[first][-X{args}][last]`
    expect build_hlsl(`-X{args}`).exit_code == 0
    expect read_file("out/a") == `a[-X{args}][-T][cs_6_0][-E][Main]`
  })
}

test "the command itself has to name both files, whatever a shader adds" with scenarios {
  with_project(() => {
    list_shaders("shader a a\narguments \{out}")
    expect run_command(`build shaders.txt -o out -- hlsl {in} {args}`) == CommandResult {
      exit_code: 2,
      stderr: "shaderwatch: the compiler's arguments have to include \{out}\n",
    }
  })
}

test "a placeholder in a file's or a folder's name is plain text" with scenarios {
  (file, folder) = each((`{out}.hlsl`, "out"), (`{in}.hlsl`, "out"), ("a.hlsl", `{out}`))
  with_project(() => {
    write_file(file, "day")
    write_file("shaders.txt", "shader a {file}\narguments \{in}")
    expect run_command("build shaders.txt -o {folder} -- hlsl \{in} \{out}").exit_code == 0
    result = read_file("{folder}/a") else ""
    expect result.starts_with("day[/here/{folder}/") and result.ends_with("/{file}]")
  })
}

test "a change of arguments stops a compile, and ends a failure" with scenarios {
  options = each("", "--reuse")
  with_project(() => {
    list_shaders("shader a a\narguments first")
    watcher = Watcher.start("-j 1 {options}", `hlsl {in} {out}`)
    expect next_compiles() == ["a[first]"]
    for word in ["stuck", "typo", "another_typo"] {
      write_file("shaders.txt", "shader a a\narguments {word}")
      expect next_compiles() == ["a[{word}]"] and read_file("out/a") == "a[first]"
    }

    write_file("shaders.txt", "shader a a\narguments early")
    wait(900ms)
    write_file("shaders.txt", "shader a a\narguments late")
    expect next_compiles() == ["a[early]", "a[late]"] and read_file("out/a") == "a[late]"
    expect watcher.stdout().count("installed a") == 2
  })
}

test "moving the last arguments from the command to the manifest compiles nothing" with scenarios {
  with_project(() => {
    list_shaders("shader a a")
    _ = build_hlsl("-E Main")
    list_shaders("shader a a\narguments -E Main")
    expect build_hlsl(each("", `{args}`)).stdout == "idle: 1 up to date, 0 failing\n"
  })
}

// `given` is how the fake compiler shows the words of `lines`.
table Profile | lines: Str                    | given: Str {
  plain       | ""                            | ""
  pixel       | "arguments -T ps"             | "[-T][ps]"
  spread_out  | "arguments  -T\narguments ps" | "[-T][ps]"
  joined      | "arguments -Tps"              | "[-Tps]"
  reversed    | "arguments ps -T"             | "[ps][-T]"
  vertex      | "arguments -T vs"             | "[-T][vs]"
}

// Three shaders have the same source, so only their arguments set them apart.
data Profiles { of_shaders: [Profile; 3], is_restarted: Bool }
type ProfileEdits = List<Profiles> where it.size <= 8

test "after each edit of the arguments, just the commands without a result are run" (
  edits: ProfileEdits,
  reuses: Bool,
) with scenarios {
  options = if reuses { "--reuse" } else { "" }
  with_project(() => {
    list_shaders("")
    var watcher = Watcher.start("-j 2 {options}", `hlsl {in} {out} {args} -O3`)
    var known = List<Text>()
    for change in edits {
      profiles = change.of_shaders
      wanted = profiles.map(profile => "a{profile.given}[-O3]")
      var listing = "", expected = List<Text>()
      for at, result in wanted {
        listing.add("shader s{at} a\n{profiles[at].lines}\n")
        is_built = if reuses { known.has(result) } else { read_file("out/s{at}") == result }
        if not is_built { expected.push(result) }
        known.push(result)
      }

      if change.is_restarted { watcher.kill() }
      write_file("shaders.txt", listing)
      if change.is_restarted { watcher.start_again() }
      expect next_compiles().sorted() == expected.sorted()
      for at, result in wanted { expect read_file("out/s{at}") == result }
    }
  })
}
