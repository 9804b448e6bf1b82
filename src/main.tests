// These tests run the real main on a simulated machine. The scripts in test/ use a real one.
import sim
import server/scenarios {
  CommandResult, main_host, move_clock, read_file, remove_file, run_command, wait, write_file,
}
import ./scenes/helpers/other_programs { save_slowly }
import ./scenes/helpers/project { with_project }
import ./scenes/helpers/trio { save_in, trio, watch_trio }
import ./scenes/helpers/watcher {
  Gap, Setup, Watcher, build_reusing, has_work_files, kept_files, next_compiles, run_build,
  start_build, start_watching,
}

test "list names the variants, and show prints one's text" with scenarios {
  with_project(() => {
    expect run_command("list shaders.txt") == CommandResult {
      stdout: "water+LOD=0\nwater+LOD=1\nwater+FOG+LOD=0\nwater+FOG+LOD=1\nsky\n",
    }

    expect run_command("show shaders.txt water+FOG+LOD=0")
      == CommandResult { stdout: "#define FOG 1\n#define LOD 0\nlight\nfog\nwater\n" }
  })
}

test "a mistake in a shader exits with 1, and one in the setup with 2" with scenarios {
  with_project(() => {
    write_file("lib/light.h", "#include <lamp.h>")
    expect run_command("show shaders.txt sky")
      == CommandResult { exit_code: 1, stderr: "lib/light.h:1: can't find lamp.h\n" }
    expect run_command("show shaders.txt sea")
      == CommandResult { exit_code: 2, stderr: "shaderwatch: there's no variant named sea\n" }
    expect run_command("list nowhere")
      == CommandResult { exit_code: 2, stderr: "shaderwatch: nowhere: no such file\n" }
  })
}

test "build compiles and installs every variant" with scenarios {
  with_project(() => {
    built = run_build()
    expect built.exit_code == 0 and built.stderr == "" and built.stdout.count("installed ") == 5
    expect built.stdout.ends_with("idle: 5 up to date, 0 failing\n")
    expect read_file("out/sky") == "light sky"
    expect read_file("out/water+FOG+LOD=1") == "FOG 1 LOD 1 light fog waves water"
  })
}

test "a compiler that can't be used stops the build" with scenarios {
  with_project(() => {
    expect run_command(`build shaders.txt -o out -- cc {in}`).stderr
      == "shaderwatch: the compiler's arguments have to include \{out}\n"
    Exec.only_scripts = true
    expect run_build() == CommandResult {
      exit_code: 2,
      stderr: "shaderwatch: can't run cc: no such file or folder\n",
    }
  })
}

test "only one watcher at a time uses a folder" with scenarios {
  with_project(() => {
    first = start_build()
    wait(500ms)
    expect run_build() == CommandResult {
      exit_code: 2,
      stderr: "shaderwatch: another shaderwatch is using the --out folder\n",
    }

    expect first.wait_for_exit(1m) == 0
  })
}

test "as many compilers run at once as --jobs says" with scenarios {
  jobs = each(1..=5)
  with_project(() => {
    _ = start_build("-j {jobs}")
    wait(500ms)
    expect read_file("compiled")?.lines().size == jobs
  })
}

test "an undo compiles nothing, even after a restart" with scenarios {
  is_restarted = each(false, true)
  with_project(() => {
    watcher = start_watching("--reuse")
    write_file("src/sky.frag", "night")
    expect next_compiles() == ["night"]
    if is_restarted { watcher.kill() }
    write_file("src/sky.frag", "#include <light.h>\nsky")
    if is_restarted {
      expect build_reusing().stdout == "installed sky\nidle: 5 up to date, 0 failing\n"
    }

    expect next_compiles() == [] and read_file("out/sky") == "light sky" and not has_work_files()
  })
}

test "an earlier result needs no free place, and those on screen go first" with scenarios {
  with_project(() => {
    write_file("visible", "water+FOG+LOD=1")
    watcher = start_watching("--reuse -j 1 --visible visible")
    write_file("lib/fog.h", "smog")
    expect next_compiles().size == 2
    write_file("src/sky.frag", "stuck")
    expect next_compiles() == ["stuck"]
    printed = watcher.stdout().size
    write_file("lib/fog.h", "fog")
    expect next_compiles() == []
    expect watcher.stdout()[printed..] == "installed water+FOG+LOD=1\ninstalled water+FOG+LOD=0\n"
  })
}

test "a result isn't reused for another file name or command" with scenarios {
  with_project(() => {
    write_file("shaders.txt", "shader a lib/fog.h")
    _ = build_reusing()
    write_file("lib/light.h", "fog")
    write_file("shaders.txt", "shader a lib/light.h")
    _ = build_reusing()
    _ = run_build("--reuse", `cc {in} /{out}`)
    expect next_compiles() == ["fog", "fog", "fog"]
  })
}

test "what a failed or stopped compile wrote isn't kept" with scenarios {
  text = each("typo", "crash", "stuck")
  with_project(() => {
    _ = start_watching("--reuse")
    before = kept_files().sorted()
    write_file("src/sky.frag", text)
    expect next_compiles() == [text]
    write_file("src/sky.frag", "#include <light.h>\nsky")
    expect next_compiles() == [] and kept_files().sorted() == before and not has_work_files()
  })
}

type Damage = intact | removed | cut_short | altered

fn Damage.befall(self, path: Str) {
  match self {
    :intact => {}
    :removed => remove_file(path)
    :cut_short => write_file(path, "fo")
    :altered => write_file(path, "fig")
  }
}

test "a damaged result is never reused, and only the last good copy is missed" with scenarios {
  (kept, installed, is_restarted) = (each(Damage.all), each(Damage.all), each(false, true))
  with_project(() => {
    write_file("shaders.txt", "shader a lib/fog.h")
    watcher = start_watching("--reuse")
    if is_restarted { watcher.kill() }
    kept.befall(kept_files()[0])
    installed.befall("out/a")
    write_file("shaders.txt", "shader b lib/fog.h")
    if is_restarted {
      expect build_reusing()
        == CommandResult { stdout: "installed b\nidle: 1 up to date, 0 failing\n" }
    }

    expect next_compiles().size == if kept == :intact or installed == :intact { 0 } else { 1 }
    expect read_file("out/b") == "fog" and watcher.stderr() == ""
  })
}

fn fog_shader(density: Int) -> Text { "light();\n#ifdef FOG\nfog({density});\n#endif\n" }

test "equal texts are compiled once, and each variant gets its own line" with scenarios {
  with_project(() => {
    write_file("shaders.txt", "shader a a.frag\nswitch FOG\nswitch WET")
    foggy = "installed a+FOG\ninstalled a+FOG+WET\nidle: 4 up to date, 0 failing\n"
    write_file("a.frag", fog_shader(1))
    expect build_reusing() == CommandResult { stdout: "installed a\ninstalled a+WET\n{foggy}" }
    for density in [2, 1] {
      write_file("a.frag", fog_shader(density))
      expect build_reusing() == CommandResult { stdout: foggy }
    }

    expect next_compiles() == ["light();", "light(); fog(1);", "light(); fog(2);"]
  })
}

test "a shared failure names each variant's own lines" with scenarios {
  with_project(() => {
    write_file(
      "shaders.txt",
      "shader sea sea/main.frag\nswitch A\nshader lake lake/main.frag\nshader shore sea/main.vert",
    )
    write_file("sea/main.frag", "typo")
    write_file("lake/main.frag", "// Calm.\n\ntypo")
    write_file("sea/main.vert", "typo")
    expect build_reusing() == CommandResult {
      exit_code: 1,
      stdout: "failed sea\nfailed sea+A\nfailed lake\nfailed shore\nidle: 0 up to date, 4 failing\n",
      stderr: "sea/main.frag:1: unknown word\nsea/main.frag: the compiler exited with 1\n"
        + "lake/main.frag:3: unknown word\nlake/main.frag: the compiler exited with 1\n"
        + "sea/main.vert:1: unknown word\nsea/main.vert: the compiler exited with 1\n",
    }

    expect next_compiles() == ["typo", "typo"] and not has_work_files()
  })
}

test "a shared compile is on screen if any variant is, and that one is served first"
    with scenarios {
  with_project(() => {
    write_file("visible", "c")
    watcher = watch_trio("-j 1")
    printed = watcher.stdout().size
    write_file("a/s", "day")
    save_in("b c", "night")
    expect next_compiles() == ["night", "day"]
    expect watcher.stdout()[printed..].starts_with("installed c\ninstalled b\ninstalled a\nidle")
  })
}

test "a compile runs on for a variant that joined it, whatever its starter does" with scenarios {
  (path, saved) = each(("a/s", "a"), ("a/s", "#error"), ("shaders.txt", "shader b b/s"))
  is_same_save = each(false, true)
  with_project(() => {
    _ = watch_trio()
    save_in("a", "night")
    write_file("b/s", "night")
    if not is_same_save { wait(200ms) }
    write_file(path, saved)
    expect next_compiles() == ["night"]
    expect read_file("out/a") == "a" and read_file("out/b") == "night"
  })
}

test "a compile runs on for a shader that's renamed and given a new file" with scenarios {
  with_project(() => {
    _ = watch_trio()
    save_in("a", "night")
    write_file("shaders.txt", "shader d d/s")
    wait(40ms)
    write_file("d/s", "night")
    expect next_compiles() == ["night"] and read_file("out/d") == "night"
  })
}

test "a shared compile gives up its place only when the last variant does" with scenarios {
  (visible, saved) = each(("", "c"), ("c", "#error"))
  with_project(() => {
    write_file("visible", visible)
    _ = watch_trio("-j 1")
    save_in("a b", "stuck")
    save_in("c", "night")
    save_in("a", saved)
    expect next_compiles() == ["stuck"]
    save_in("b", saved)
    expect next_compiles() == ["night"]
  })
}

test "variants on screen with equal texts take just one compile's place" with scenarios {
  with_project(() => {
    write_file("visible", "b\nc")
    _ = watch_trio("-j 2")
    write_file("shaders.txt", "{trio}\nshader d d/s")
    save_in("d", "stuck too")
    save_in("a", "stuck")
    save_in("a d", "#error")
    save_in("b c", "night")
    expect next_compiles() == ["stuck too", "stuck", "night"]
    save_in("a", "stuck")
    save_in("d", "stuck too")
    expect next_compiles().size == 1
  })
}

test "a variant that's being saved doesn't hold up those that share with it" with scenarios {
  with_project(() => {
    _ = watch_trio()
    save_in("a b", "night")
    main_host().run_function(() => save_slowly("a/s", "ni", "ght") catch e { panic("{e}") })
    expect read_file("out/a") == "a" and read_file("out/b") == "night"
    expect next_compiles() == ["night"] and read_file("out/a") == "night"
  })
}

test "a failure is remembered until its last variant has another text, or has left" with scenarios {
  (path, saved, compiles) =
    each(("b/s", "#error", 0), ("b/s", "b", 1), ("shaders.txt", "shader c c/s", 1))
  with_project(() => {
    watcher = watch_trio()
    save_in("a", "typo")
    expect next_compiles() == ["typo"]
    save_in("b", "\ntypo")
    expect next_compiles() == [] and read_file("out/b") == "b"
    expect watcher.stdout().ends_with("failed b\nidle: 1 up to date, 2 failing\n")
    expect watcher.stderr().contains("b/s:2: unknown word")
    save_in("a", "a")
    write_file(path, saved)
    wait(1s)
    write_file("shaders.txt", trio)
    save_in("b c", "typo")
    expect next_compiles().size == compiles
  })
}

test "--keep needs --reuse, and takes any number from 0 up" with scenarios {
  with_project(() => {
    expect run_build("--keep 10")
      == CommandResult { exit_code: 2, stderr: "shaderwatch: --keep needs --reuse\n" }
    expect build_reusing("--keep=-1").exit_code == 2
    expect build_reusing("--keep {Int.max_value()}").exit_code == 0
  })
}

test "with --keep 0, only installed results are reused" with scenarios {
  with_project(() => {
    listing = "shader a a.frag\nswitch FOG\nswitch WET"
    write_file("shaders.txt", listing)
    for density in [2, 1] {
      write_file("a.frag", fog_shader(density))
      _ = build_reusing()
    }

    _ = next_compiles()
    write_file("shaders.txt", "shader b other/a.frag\n{listing}")
    write_file("other/a.frag", "// The same text as a.\nlight();\n")
    write_file("a.frag", fog_shader(2))
    expect build_reusing("--keep 0").stdout
      == "installed b\ninstalled a+FOG\ninstalled a+FOG+WET\nidle: 5 up to date, 0 failing\n"
    expect next_compiles() == ["light(); fog(2);"] and kept_files() == []
  })
}

test "with --keep 0, variants can swap their results" with scenarios {
  with_project(() => {
    _ = watch_trio("--keep 0")
    write_file("a/s", "b")
    write_file("b/s", "a")
    expect next_compiles() == [] and read_file("out/a") == "b" and read_file("out/b") == "a"
  })
}

test "with --keep 0, a compile still outlasts a lack of text" with scenarios {
  text = each("night", "a")
  with_project(() => {
    _ = watch_trio("--keep 0")
    save_in("a", "night")
    save_in("a", "night\n#if 0")
    expect next_compiles() == ["night"] and read_file("out/a") == "a"
    save_in("a", text)
    expect next_compiles() == [] and read_file("out/a") == text and kept_files() == []
  })
}

test "the results that have been out of use the longest go first" with scenarios {
  (is_restarted, jump) = (each(false, true), each(0s, 0s - 1h))
  with_project(() => {
    // Two of these fit. The first is the oldest, but is the last to go out of use.
    watcher = watch_trio(if is_restarted { "" } else { "--keep 1" })
    for (shaders, text) in [
      ("a b", "large 1"),
      ("b", "large 2"),
      ("b", "large 3"),
      ("b", "large 4"),
      ("a", "large 4"),
    ] {
      save_in(shaders, text)
      _ = next_compiles()
      move_clock(jump)
    }

    if is_restarted {
      watcher.kill()
      expect build_reusing("--keep 1").exit_code == 0
    }

    expect kept_files().map(path => "{(read_file(path) else "").trim()}").sorted()
      == ["c", "large 1", "large 3", "large 4"]
  })
}

type Member = a | b | c

// `text` is what the fake compiler is given.
table Wording | source: Str          | text: Str? {
  a           | "a"                  | "a"
  b           | "b"                  | "b"
  red         | "red"                | "red"
  also_red    | "#if 1\nred\n#endif" | "red"
  blue        | "blue"               | "blue"
  typo        | "typo"               | "typo"
  broken      | "#if 0"              | none
}

type Move = save(Member, Member?, Wording) | list_or_unlist(Member) | look_at(Member) | restart

type Trio {
  watcher: Watcher,
  texts: List<Text?> = ["a", "b", "c"],
  listed: List<Member> = [:a, :b, :c],
  on_screen: List<Member> = [],
}

fn Trio.carry_out(edit self, move: Move) {
  match move {
    :save(first, second, wording) => for shader in [first, second else first] {
      write_file("{shader.name}/s", wording.source)
      @texts[Int(shader)] = wording.text
    }
    :list_or_unlist(shader) => {
      @listed = Member.all.filter(other => @listed.has(other) != (other == shader))
      write_file("shaders.txt", @listed.map(one => "shader {one.name} {one.name}/s").join("\n"))
    }
    :look_at(shader) => {
      @on_screen = [shader]
      write_file("visible", shader.name)
    }
    :restart => {
      @watcher.kill()
      @watcher.start_again()
    }
  }
}

fn Trio.text(self, shader: Member) -> Text? {
  if @listed.has(shader) { @texts[Int(shader)] } else { none }
}

fn Trio.working_text(self, shader: Member) -> Text? {
  if @text(shader) == "typo" { none } else { @text(shader) }
}

fn Trio.expect_idle(self) {
  working = @listed.filter(shader => @working_text(shader) is not none)
  for shader in working { expect shader.result() == @text(shader) }
  failing = @listed.size - working.size
  expect @watcher.stdout().ends_with("idle: {working.size} up to date, {failing} failing\n")
  expect not has_work_files()
}

fn Member.result(self) -> Text {
  read_file("out/{@name}") else panic("a result is never removed")
}

type Moves = List<Move> where it.size <= 16

test "after each move, just the texts without an outcome are compiled, once each" (
  moves: Moves,
  keeps: Bool,
) with scenarios {
  options = if keeps { "-j 1" } else { "-j 1 --keep 0" }
  with_project(() => {
    var trial = Trio { watcher: watch_trio(options) }
    var reusable = List<Text>(), failed = List<Member>()
    for move in moves {
      before = Member.all.map(shader => shader.result())
      reusable = if keeps { reusable + before } else { before }
      trial.carry_out(move)
      failed.retain(shader => {
        move != :restart and trial.listed.has(shader) and trial.working_text(shader) is none
      })

      var expected = List<Text>()
      for text in (trial.on_screen + Member.all).filter_map(shader => trial.text(shader)) {
        is_known = if text == "typo" { not failed.is_empty() } else { reusable.has(text) }
        if not is_known { expected.push_unique(text) }
      }

      expect next_compiles() == expected
      trial.expect_idle()
      for at, shader in Member.all {
        expect shader.result() == (trial.working_text(shader) else before[at])
        if trial.text(shader) == "typo" { failed.push_unique(shader) }
      }
    }
  })
}

type TimedMoves = List<(Move, Gap)> where it.size <= 16

test "whatever is saved and when, results are current, and none is compiled again" (
  moves: TimedMoves,
  setup: Setup,
  keeps: Bool,
) with scenarios {
  // A copy can be renamed at any moment, and no watcher can keep it out if a save lands meanwhile.
  sim.set_max_delay(0ms)
  words = if keeps { "{setup.words}" } else { "{setup.words} --keep 0" }
  with_project(() => {
    var trial = Trio { watcher: watch_trio(words) }, installed = Set<Text>()
    for (move, gap) in moves + [(Move.look_at(:a), Gap.long)] {
      before = Member.all.map(shader => shader.result())
      installed.extend(before)
      logged = read_file("compiled")?.size else 0  // Removing it could fail a running compiler.
      trial.carry_out(move)
      wait(gap.time)
      for at, shader in Member.all {
        expect shader.result() == before[at] or shader.result() == trial.working_text(shader)
      }

      compiled = (read_file("compiled") else "")[logged..].lines().map(line => "{line}")
      expect Set.of(compiled).size == compiled.size
      if keeps { expect not compiled.any(text => installed.has(text)) }
      if gap == :long { trial.expect_idle() }
    }
  })
}
