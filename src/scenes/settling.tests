// No variant is compiled from a file that hasn't settled.
import io
import server/scenarios {
  becomes_true, main_host, move_clock, read_file, remove_file, run_command, wait, write_file,
}
import ./helpers/other_programs { Noise, Pause, make_link, save_slowly, set_date }
import ./helpers/project { project, with_project }
import ./helpers/watcher { Watcher, next_compiles, start_build, start_watching }

test "nothing is built from a file that a writer still has open" with scenarios {
  (path, first_part, rest) =
    each(("src/sky.frag", "night", " falls"), ("shaders.txt", "shader sky night.frag", ".new"))
  with_project(() => {
    write_file("night.frag", "night")
    write_file("night.frag.new", "night falls")
    watcher = start_watching()
    main_host().run_function(() => save_slowly(path, first_part, rest) catch e { panic("{e}") })
    expect next_compiles() == ["night falls"]
    expect watcher.stderr() == "waiting for {path} to be closed\n"
  })
}

test "nothing is built by a manifest that's being replaced" with scenarios {
  with_project(() => {
    write_file("night.frag", "night")
    _ = start_watching()
    write_file("src/sky.frag", "dusk")
    main_host().run_function(() => {
      save_slowly("shaders.txt", "shader sky", " night.frag") catch e { panic("{e}") }
    })

    expect next_compiles() == ["night"]
  })
}

test "a save lasts for as long as its steps keep coming" with scenarios {
  (options, last_step) = each(("-j 2", 9), ("-j 2", 99), ("-j 2 --poll", 19))
  with_project(() => {
    _ = start_watching(options)
    for step in 0..=last_step {
      write_file("src/sky.frag", "step {step}")
      wait(30ms)
    }

    expect next_compiles() == ["step {last_step}"]
  })
}

test "a file that's gone for a moment during a save compiles nothing" with scenarios {
  with_project(() => {
    write_file("mods/fog.h", "smog")
    _ = start_watching()
    remove_file("mods/fog.h")
    wait(20ms)
    write_file("mods/fog.h", "smog")
    expect next_compiles() == []
  })
}

test "a file that's rewritten all the time doesn't hold up the others" with scenarios {
  with_project(() => {
    _ = start_watching("-j 1")
    write_file("src/sky.frag", "night")
    for frame in 0..100 {
      write_file("lib/fog.h", "fog {frame}")
      wait(25ms)
    }

    expect read_file("out/sky") == "night"
  })
}

type Pauses = List<Pause> where it.size <= 60
type Lead = Int where 0 <= it <= 120

// A save that moves a header away, and then writes it anew after each pause.
data SaveInSteps { lead: Lead, pauses: Pauses, noise: Noise, is_polled: Bool, is_slow: Bool }

test "only the end of a save is compiled, whatever else is going on" (save: SaveInSteps)
    with scenarios {
  tick = if save.is_slow { 200ms } else { 10ms }
  with_project(() => {
    write_file("shaders.txt", "search mods\nsearch lib\nshader sun sun\nshader fog fog")
    write_file("sun", "sun")
    write_file("fog", "#include <fog.h>")
    write_file("mods/fog.h", "smog")
    _ = start_watching("-j 1 --settle {tick * 5} {if save.is_polled { "--poll" } else { "" }}")
    save.noise.go_on(save.lead, tick)
    remove_file("mods/fog.h")
    for step, pause in save.pauses + [1] {
      save.noise.go_on(pause, tick)
      write_file("mods/fog.h", "step {step}")
    }

    save.noise.go_on(350, tick)
    last = "step {save.pauses.size}"
    expect read_file("compiled") == "{last}\n" and read_file("out/fog") == last
  })
}

test "a header that's still growing isn't built when it's first read" with scenarios {
  is_at_start = each(false, true)
  with_project(() => {
    write_file("shaders.txt", "search lib\nshader sky src/sky.frag")
    if not is_at_start { _ = start_watching("--settle 1s") }
    write_file("src/sky.frag", "#include <new.h>")
    var header = ""
    for number in 0..10 {
      header.add("{number}\n")
      write_file("lib/new.h", header)
      if is_at_start and number == 0 { _ = start_build("--settle 1s") }

      wait(300ms)
    }

    expect next_compiles() == ["0 1 2 3 4 5 6 7 8 9"]
  })
}

// How the watcher comes to read a file for the first time.
table Debut     | file: Str {
  at_start      | "lib/fog.h"
  as_manifest   | "shaders.txt"
  included      | "lib/new.h"
  listed        | "lib/new.h"
  linked        | "lib/new.h"
  in_new_folder | "mods/fog.h"
}

// The debut comes after as many steps as `lead` says, or else after the last.
data NewFile {
  debut: Debut,
  lead: Lead,
  pauses: Pauses,
  noise: Noise,
  is_polled: Bool,
  is_dated_ahead: Bool,
}

test "only the end of a new file is compiled, however it's come upon" (new: NewFile)
    with scenarios {
  options = "-j 1 --settle 1s {if new.is_polled { "--poll" } else { "" }}"
  with_project(() => {
    listing = "search mods\nsearch lib\nshader sun sun\nshader fog fog"
    write_file("shaders.txt", listing)
    write_file("sun", "sun")
    write_file("fog", "#include <fog.h>")
    if new.debut == :linked { write_file("mods/notes", "") }
    var watcher = start_watching(options)
    if new.debut is :at_start | :as_manifest { watcher.kill() }
    for step, pause in new.pauses + [1] {
      is_manifest = new.debut == :as_manifest
      write_file(
        new.debut.file,
        if is_manifest { "{listing}\nswitch step {step}" } else { "step {step}" },
      )
      if new.is_dated_ahead { set_date(new.debut.file, Clock.now() + 1h) }
      if step == min(new.lead, new.pauses.size) {
        match new.debut {
          :at_start | :as_manifest => watcher.start_again()
          :included => write_file("fog", "#include <new.h>")
          :listed => write_file("shaders.txt", listing.replace("fog fog", "fog lib/new.h"))
          :linked => make_link("mods/fog.h", "../lib/new.h")
          :in_new_folder => {}
        }
      }

      // A save of the shader would undo the include.
      if new.debut == :included { wait(200ms * pause) } else { new.noise.go_on(pause, 200ms) }
    }

    last = "step {new.pauses.size}"
    expect next_compiles()
        .filter(text => text.contains("step"))
        .map(text => text.trim_suffix(" fog"))
      == [last]
  })
}

// Dates every file of the project alike, once each has been written.
fn set_dates(date: Moment) {
  for (path, _) in project { set_date(path, date) }
}

test "a start waits for what's left of the settling time, and list and show never do"
    with scenarios {
  options = each("", "--poll")
  (age, least, most) =
    each((1h, 0s, 0s), (10s + 1ms, 0s, 0s), (7s, 3s, 3s), (0s, 10s, 10s), (0s - 1h, 0s, 10s))
  with_project(() => {
    set_dates(Clock.now() - age)
    began = Clock.monotonic()
    _ = start_build("-j 5 --settle 10s {options}")
    expect run_command("list shaders.txt").exit_code == 0
    expect run_command("show shaders.txt sky").stdout == "light\nsky\n"
    expect Clock.monotonic() - began < 200ms
    expect becomes_true(1m, () => read_file("compiled")?.lines().size == 5)
    expect least <= Clock.monotonic() - began < most + 500ms
  })
}

test "a file from the future waits one settling time, even while another keeps changing"
    with scenarios {
  with_project(() => {
    write_file("shaders.txt", "search lib\nshader sun sun\nshader sky src/sky.frag")
    write_file("sun", "sun")
    set_dates(Clock.now() - 1h)

    // As on a share whose server's clock is ahead, all of its dates are.
    move_clock(2h)
    write_file("lib/light.h", "lamp")
    move_clock(0s - 2h)
    _ = Watcher.start("--settle 1s")
    Noise.changes_other_shader.go_on(4, 200ms)
    expect read_file("compiled") is none
    Noise.changes_other_shader.go_on(2, 200ms)
    expect read_file("compiled") == "lamp sky\n"
  })
}

test "a start doesn't judge a manifest that's half written" with scenarios {
  with_project(() => {
    write_file("shaders.txt", "shader sky")
    process = start_build("--settle 1s")
    wait(500ms)
    write_file("shaders.txt", "shader sky lib/fog.h")
    expect process.wait_for_exit(1m) == 0 and read_file("out/sky") == "fog"
  })
}

test "a start waits for the manifest to be closed, and list doesn't" with scenarios {
  with_project(() => {
    file = io.open_to_write("shaders.txt")
    process = start_build()
    wait(5s)
    expect run_command("list shaders.txt").stderr
      == "shaderwatch: shaders.txt is still being written\n"
    expect read_file("compiled") is none
    _ = take file
    expect process.wait_for_exit(1m) == 0
    expect process.stderr() == "waiting for shaders.txt to be closed\n"
  })
}

test "a signal ends the wait for the manifest" with scenarios {
  with_project(() => {
    watcher = Watcher.start("--settle 1h")
    wait(1s)
    watcher.terminate(1s)
    expect watcher.stderr() == ""
  })
}
