// With --reuse, variants with equal texts share one compile.
import server/scenarios { CommandResult, main_host, read_file, wait, write_file }
import ./helpers/other_programs { save_slowly }
import ./helpers/project { fog_shader, with_project }
import ./helpers/trio { save_in, trio, watch_trio }
import ./helpers/watcher { build_reusing, has_work_files, next_compiles, run_build }

test "equal texts are compiled once, and each variant gets its own line" with scenarios {
  with_project(() => {
    write_file("shaders.txt", "shader a a.frag\nswitch FOG\nswitch WET")
    foggy = "installed a+FOG\ninstalled a+FOG+WET\nidle: 4 up to date, 0 failing\n"
    write_file("a.frag", fog_shader(1))
    expect build_reusing() == CommandResult { stdout: "installed a\ninstalled a+WET\n{foggy}" }
    for density in [2, 1] {
      write_file("a.frag", fog_shader(density))
      expect build_reusing() == CommandResult { stdout: foggy }
    }

    expect next_compiles() == ["light();", "light(); fog(1);", "light(); fog(2);"]
  })
}

test "a result isn't reused for another file name or command" with scenarios {
  with_project(() => {
    write_file("shaders.txt", "shader a lib/fog.h")
    _ = build_reusing()
    write_file("lib/light.h", "fog")
    write_file("shaders.txt", "shader a lib/light.h")
    _ = build_reusing()
    _ = run_build("--reuse", `cc {in} /{out}`)
    expect next_compiles() == ["fog", "fog", "fog"]
  })
}

test "a shared failure names each variant's own lines" with scenarios {
  with_project(() => {
    write_file(
      "shaders.txt",
      "shader sea sea/main.frag\nswitch A\nshader lake lake/main.frag\nshader shore sea/main.vert",
    )
    write_file("sea/main.frag", "typo")
    write_file("lake/main.frag", "// Calm.\n\ntypo")
    write_file("sea/main.vert", "typo")
    expect build_reusing() == CommandResult {
      exit_code: 1,
      stdout: "failed sea\nfailed sea+A\nfailed lake\nfailed shore\nidle: 0 up to date, 4 failing\n",
      stderr: "sea/main.frag:1: unknown word\nsea/main.frag: the compiler exited with 1\n"
        + "lake/main.frag:3: unknown word\nlake/main.frag: the compiler exited with 1\n"
        + "sea/main.vert:1: unknown word\nsea/main.vert: the compiler exited with 1\n",
    }

    expect next_compiles() == ["typo", "typo"] and not has_work_files()
  })
}

test "a failure is remembered until its last variant has another text, or has left" with scenarios {
  (path, saved, compiles) =
    each(("b/s", "#error", 0), ("b/s", "b", 1), ("shaders.txt", "shader c c/s", 1))
  with_project(() => {
    watcher = watch_trio()
    save_in("a", "typo")
    expect next_compiles() == ["typo"]
    save_in("b", "\ntypo")
    expect next_compiles() == [] and read_file("out/b") == "b"
    expect watcher.stdout().ends_with("failed b\nidle: 1 up to date, 2 failing\n")
    expect watcher.stderr().contains("b/s:2: unknown word")
    save_in("a", "a")
    write_file(path, saved)
    wait(1s)
    write_file("shaders.txt", trio)
    save_in("b c", "typo")
    expect next_compiles().size == compiles
  })
}

test "a shared compile is on screen if any variant is, and that one is served first"
    with scenarios {
  with_project(() => {
    write_file("visible", "c")
    watcher = watch_trio("-j 1")
    printed = watcher.stdout().size
    write_file("a/s", "day")
    save_in("b c", "night")
    expect next_compiles() == ["night", "day"]
    expect watcher.stdout()[printed..].starts_with("installed c\ninstalled b\ninstalled a\nidle")
  })
}

test "a compile runs on for a variant that joined it, whatever its starter does" with scenarios {
  (path, saved) = each(("a/s", "a"), ("a/s", "#error"), ("shaders.txt", "shader b b/s"))
  is_same_save = each(false, true)
  with_project(() => {
    _ = watch_trio()
    save_in("a", "night")
    write_file("b/s", "night")
    if not is_same_save { wait(200ms) }
    write_file(path, saved)
    expect next_compiles() == ["night"]
    expect read_file("out/a") == "a" and read_file("out/b") == "night"
  })
}

test "a compile runs on for a shader that's renamed and given a new file" with scenarios {
  with_project(() => {
    _ = watch_trio()
    save_in("a", "night")
    write_file("shaders.txt", "shader d d/s")
    wait(40ms)
    write_file("d/s", "night")
    expect next_compiles() == ["night"] and read_file("out/d") == "night"
  })
}

test "a shared compile gives up its place only when the last variant does" with scenarios {
  (visible, saved) = each(("", "c"), ("c", "#error"))
  with_project(() => {
    write_file("visible", visible)
    _ = watch_trio("-j 1")
    save_in("a b", "stuck")
    save_in("c", "night")
    save_in("a", saved)
    expect next_compiles() == ["stuck"]
    save_in("b", saved)
    expect next_compiles() == ["night"]
  })
}

test "variants on screen with equal texts take just one compile's place" with scenarios {
  with_project(() => {
    write_file("visible", "b\nc")
    _ = watch_trio("-j 2")
    write_file("shaders.txt", "{trio}\nshader d d/s")
    save_in("d", "stuck too")
    save_in("a", "stuck")
    save_in("a d", "#error")
    save_in("b c", "night")
    expect next_compiles() == ["stuck too", "stuck", "night"]
    save_in("a", "stuck")
    save_in("d", "stuck too")
    expect next_compiles().size == 1
  })
}

test "a variant that's being saved doesn't hold up those that share with it" with scenarios {
  with_project(() => {
    _ = watch_trio()
    save_in("a b", "night")
    main_host().run_function(() => save_slowly("a/s", "ni", "ght") catch e { panic("{e}") })
    expect read_file("out/a") == "a" and read_file("out/b") == "night"
    expect next_compiles() == ["night"] and read_file("out/a") == "night"
  })
}
