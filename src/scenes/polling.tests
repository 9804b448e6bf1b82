// Polls notice the saves that the system doesn't report, without holding up a build.
import sim
import server/scenarios { main_host, read_file, wait, write_file }
import ./helpers/project { main_on_slow_disk, with_program, with_project }
import ./helpers/watcher { Watcher, next_compiles, start_watching }

test "paths that can't be watched are polled" with scenarios {
  max_watches = each(0..=6)
  with_project(() => {
    main_host().edit_disk(disk => disk.max_watches = max_watches)
    _ = start_watching()
    write_file("mods/fog.h", "smog")
    expect next_compiles().size == 2
    write_file("lib/light.h", "lamp")
    expect next_compiles().size == 5
    expect read_file("out/water+FOG+LOD=0") == "FOG 1 LOD 0 lamp smog water"
  })
}

test "polling notices a save within a quarter of a second" with scenarios {
  sim.set_max_delay(0ms)  // The time that simulated calls take would come on top.
  pause = each(0..50) * 20ms
  with_project(() => {
    _ = start_watching("--poll")
    wait(pause)
    write_file("src/sky.frag", "night")
    wait(250ms + 50ms + 10ms)
    expect read_file("compiled") == "night\n"
  })
}

type Tenths = Int where 0 <= it <= 30

// Each poll takes `lag`. The scene begins once the watcher is idle. A save of `many` then takes
// 32 seconds to compile.
fn with_slow_polls(lag: Duration, is_partly_watched: Bool, scene: fn(Watcher)) {
  sim.set_max_delay(0ms)  // The time that simulated calls take would come on top.
  with_program(
    () => main_on_slow_disk(lag),
    () => {
      switches = List.filled_by(5, number => "switch S{number}\n").join("")
      write_file("shaders.txt", "shader sun sun\nshader lag slow\nshader many many\n{switches}")
      write_file("visible", "sun")
      for name in ["sun", "slow", "many"] { write_file(name, name) }
      if is_partly_watched { main_host().edit_disk(disk => disk.max_watches = 2) }
      options = if is_partly_watched { "" } else { "--poll" }
      watcher = start_watching("-j 1 --visible visible {options}")
      _ = time_until(() => watcher.stdout().contains("idle"))
      scene(watcher)
    },
  )
}

fn time_until(is_done: fn() -> Bool) -> Duration {
  began = Clock.monotonic()
  while not is_done() {
    expect Clock.monotonic() - began < 10m
    wait(100ms)
  }

  Clock.monotonic() - began
}

test "however long a poll takes, it doesn't double the time of a build" (
  tenths: Tenths,
  is_partly_watched: Bool,
  is_noisy: Bool,
) with scenarios {
  with_slow_polls(100ms * tenths, is_partly_watched, watcher => {
    write_file("many", "more")
    took = time_until(() => {
      if is_noisy { write_file("sun", "sun // {Clock.now()}") }
      watcher.stdout().count("installed many") == 64
    })

    expect took <= 2 * 32s
  })
}

test "however long a poll takes, a save is noticed during a build, and before that ends" (
  tenths: Tenths,
  compiles_left: Tenths,
) with scenarios {
  lag = 100ms * tenths
  with_slow_polls(lag, false, watcher => {
    write_file("many", "more")

    // Two are left at least, as the poll that's under way may already have read the file.
    _ = time_until(() => watcher.stdout().count("installed many") >= 62 - compiles_left)
    write_file("sun", "moon")
    took = time_until(() => {
      is_installed = read_file("out/sun") == "moon"
      expect is_installed or watcher.stdout().count("idle") == 1
      is_installed
    })

    // It may have to wait for a running compile, and has its own.
    expect took <= 7 * lag + 3s
  })
}

test "however long a poll takes, an idle watcher starts the next one on time" (
  tenths: Tenths,
  idle_for: Tenths,
) with scenarios {
  lag = 100ms * tenths
  with_slow_polls(lag, false, _ => {
    wait(230ms * idle_for)
    write_file("sun", "moon")
    took = time_until(() => read_file("compiled")?.contains("moon") == true)

    // One poll has just missed the save, the next finds it, and the third ends it.
    expect took <= max(lag, 250ms) + 2 * lag + 50ms + 100ms
  })
}
