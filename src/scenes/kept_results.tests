// With --reuse, earlier results come back with no compile, within the limit of --keep.
import server/scenarios { CommandResult, move_clock, read_file, remove_file, write_file }
import ./helpers/project { fog_shader, with_project }
import ./helpers/trio { save_in, watch_trio }
import ./helpers/watcher {
  build_reusing, has_work_files, kept_files, next_compiles, run_build, start_watching,
}

test "an undo compiles nothing, even after a restart" with scenarios {
  is_restarted = each(false, true)
  with_project(() => {
    watcher = start_watching("--reuse")
    write_file("src/sky.frag", "night")
    expect next_compiles() == ["night"]
    if is_restarted { watcher.kill() }
    write_file("src/sky.frag", "#include <light.h>\nsky")
    if is_restarted {
      expect build_reusing().stdout == "installed sky\nidle: 5 up to date, 0 failing\n"
    }

    expect next_compiles() == [] and read_file("out/sky") == "light sky" and not has_work_files()
  })
}

test "an earlier result needs no free place, and those on screen go first" with scenarios {
  with_project(() => {
    write_file("visible", "water+FOG+LOD=1")
    watcher = start_watching("--reuse -j 1 --visible visible")
    write_file("lib/fog.h", "smog")
    expect next_compiles().size == 2
    write_file("src/sky.frag", "stuck")
    expect next_compiles() == ["stuck"]
    printed = watcher.stdout().size
    write_file("lib/fog.h", "fog")
    expect next_compiles() == []
    expect watcher.stdout()[printed..] == "installed water+FOG+LOD=1\ninstalled water+FOG+LOD=0\n"
  })
}

test "what a failed or stopped compile wrote isn't kept" with scenarios {
  text = each("typo", "crash", "stuck")
  with_project(() => {
    _ = start_watching("--reuse")
    before = kept_files().sorted()
    write_file("src/sky.frag", text)
    expect next_compiles() == [text]
    write_file("src/sky.frag", "#include <light.h>\nsky")
    expect next_compiles() == [] and kept_files().sorted() == before and not has_work_files()
  })
}

type Damage = intact | removed | cut_short | altered

fn Damage.befall(self, path: Str) {
  match self {
    :intact => {}
    :removed => remove_file(path)
    :cut_short => write_file(path, "fo")
    :altered => write_file(path, "fig")
  }
}

test "a damaged result is never reused, and only the last good copy is missed" with scenarios {
  (kept, installed, is_restarted) = (each(Damage.all), each(Damage.all), each(false, true))
  with_project(() => {
    write_file("shaders.txt", "shader a lib/fog.h")
    watcher = start_watching("--reuse")
    if is_restarted { watcher.kill() }
    kept.befall(kept_files()[0])
    installed.befall("out/a")
    write_file("shaders.txt", "shader b lib/fog.h")
    if is_restarted {
      expect build_reusing()
        == CommandResult { stdout: "installed b\nidle: 1 up to date, 0 failing\n" }
    }

    expect next_compiles().size == if kept == :intact or installed == :intact { 0 } else { 1 }
    expect read_file("out/b") == "fog" and watcher.stderr() == ""
  })
}

test "--keep needs --reuse, and takes any number from 0 up" with scenarios {
  with_project(() => {
    expect run_build("--keep 10")
      == CommandResult { exit_code: 2, stderr: "shaderwatch: --keep needs --reuse\n" }
    expect build_reusing("--keep=-1").exit_code == 2
    expect build_reusing("--keep {Int.max_value()}").exit_code == 0
  })
}

test "with --keep 0, only installed results are reused" with scenarios {
  with_project(() => {
    listing = "shader a a.frag\nswitch FOG\nswitch WET"
    write_file("shaders.txt", listing)
    for density in [2, 1] {
      write_file("a.frag", fog_shader(density))
      _ = build_reusing()
    }

    _ = next_compiles()
    write_file("shaders.txt", "shader b other/a.frag\n{listing}")
    write_file("other/a.frag", "// The same text as a.\nlight();\n")
    write_file("a.frag", fog_shader(2))
    expect build_reusing("--keep 0").stdout
      == "installed b\ninstalled a+FOG\ninstalled a+FOG+WET\nidle: 5 up to date, 0 failing\n"
    expect next_compiles() == ["light(); fog(2);"] and kept_files() == []
  })
}

test "with --keep 0, variants can swap their results" with scenarios {
  with_project(() => {
    _ = watch_trio("--keep 0")
    write_file("a/s", "b")
    write_file("b/s", "a")
    expect next_compiles() == [] and read_file("out/a") == "b" and read_file("out/b") == "a"
  })
}

test "with --keep 0, a compile still outlasts a lack of text" with scenarios {
  text = each("night", "a")
  with_project(() => {
    _ = watch_trio("--keep 0")
    save_in("a", "night")
    save_in("a", "night\n#if 0")
    expect next_compiles() == ["night"] and read_file("out/a") == "a"
    save_in("a", text)
    expect next_compiles() == [] and read_file("out/a") == text and kept_files() == []
  })
}

test "the results that have been out of use the longest go first" with scenarios {
  (is_restarted, jump) = (each(false, true), each(0s, 0s - 1h))
  with_project(() => {
    // Two of these fit. The first is the oldest, but is the last to go out of use.
    watcher = watch_trio(if is_restarted { "" } else { "--keep 1" })
    for (shaders, text) in [
      ("a b", "large 1"),
      ("b", "large 2"),
      ("b", "large 3"),
      ("b", "large 4"),
      ("a", "large 4"),
    ] {
      save_in(shaders, text)
      _ = next_compiles()
      move_clock(jump)
    }

    if is_restarted {
      watcher.kill()
      expect build_reusing("--keep 1").exit_code == 0
    }

    expect kept_files().map(path => "{(read_file(path) else "").trim()}").sorted()
      == ["c", "large 1", "large 3", "large 4"]
  })
}
