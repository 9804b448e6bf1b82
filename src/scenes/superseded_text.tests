// A result from superseded text is never installed. One whose variant has no text is held.
import sim
import server/scenarios { read_file, set_disk_fault, wait, write_file }
import ./helpers/project { manifest_text, with_project }
import ./helpers/watcher { Watcher, has_work_files, next_compiles, start_build, start_watching }

test "a result isn't installed if its text is replaced while it's compiled" with scenarios {
  path = each("lib/light.h", "mods/light.h")
  with_project(() => {
    process = start_build()
    wait(500ms)
    write_file(path, "lamp")
    expect process.wait_for_exit(1m) == 0
    expect process.stdout().count("installed ") == 5
    expect read_file("out/water+LOD=0") == "LOD 0 lamp water"
  })
}

test "a compile of superseded text is stopped, and so is any at a signal" with scenarios {
  with_project(() => {
    watcher = start_watching()
    write_file("src/sky.frag", "stuck")
    expect next_compiles() == ["stuck"]
    write_file("src/sky.frag", "stuck again")
    expect next_compiles() == ["stuck again"]
    watcher.terminate()
    expect watcher.stderr() == "" and read_file("out/sky") == "light sky"
  })
}

test "a save that the system doesn't report still keeps a result out" with scenarios {
  // The last of these come after the last poll, and before the compile has ended.
  saved_at = each(0..30) * 10ms + 700ms
  path = each("src/sky.frag", "src/dusk.h", "shaders.txt")
  options = each("", "--reuse")
  with_project(() => {
    write_file("shaders.txt", "search lib\nshader sky src/sky.frag")
    write_file("src/sky.frag", `#include "dusk.h"`)
    write_file("lib/dusk.h", "dusk")
    write_file("night.frag", "night")
    wait(1s)  // So that the start needn't wait for these files.
    watcher = Watcher.start("--poll {options}")
    wait(saved_at)
    expect read_file("out/sky") is none
    write_file(path, if path == "shaders.txt" { "shader sky night.frag" } else { "night" })
    expect next_compiles() == ["dusk", "night"] and read_file("out/sky") == "night"
    expect watcher.stdout() == "installed sky\nidle: 1 up to date, 0 failing\n"
  })
}

test "a save keeps a result out while the variant's other files are being checked" with scenarios {
  // A simulated call may take time before it looks for events, which a real one doesn't.
  sim.set_max_delay(0ms)
  with_project(() => {
    watcher = start_watching()
    write_file("src/sky.frag", "#include <light.h>\ndusk")
    wait(500ms)
    set_disk_fault(:stalled("lib/light.h"))
    wait(2s)
    write_file("src/sky.frag", "night")
    set_disk_fault(:ok)
    expect next_compiles() == ["light dusk", "night"] and read_file("out/sky") == "night"
    expect watcher.stdout().count("installed sky") == 2  // The first build, and the night.
  })
}

test "only the rename itself is too late for a save, however many files there are" with scenarios {
  sim.set_max_delay(0ms)  // As above.
  header_count = each(0, 1, 4)
  with_project(() => {
    write_file("shaders.txt", "search lib\nshader sky src/sky.frag")
    for number in 0..header_count { write_file("lib/{number}.h", "") }
    includes = List.filled_by(header_count, number => "#include <{number}.h>\n").join("")
    write_file("src/sky.frag", "day")
    watcher = start_watching()

    // Each round saves just before a later file operation, until the result was already in.
    var too_late = List<Int>()
    for operation in 1..1000 {
      installs = watcher.stdout().count("installed")
      write_file("src/sky.frag", "{includes}dusk")
      wait(900ms)
      (_, found) = sim.pause_at_file_operation(
        operation,
        1m,
        () => wait(5s),
        _ => {
          write_file("src/sky.frag", "night {operation}")
          read_file("out/sky")
        },
      )

      expect read_file("out/sky") == "night {operation}"
      if found == "dusk" {
        expect too_late == [operation - 2, operation - 1]  // io.rename is two operations.
        return
      }

      if watcher.stdout().count("installed") > installs + 1 { too_late.push(operation) }
    }

    panic("the result was never installed")
  })
}

test "a result isn't installed once its variant has no text" with scenarios {
  (path, saved, restored, compiles) = each(
    ("src/sky.frag", "#error unfinished", "night", 0),
    ("shaders.txt", "search lib", manifest_text, 1),
  )
  with_project(() => {
    _ = start_watching()
    write_file("src/sky.frag", "night")
    wait(500ms)
    write_file(path, saved)
    expect next_compiles() == ["night"] and read_file("out/sky") == "light sky"
    write_file(path, restored)
    expect next_compiles() == List.filled(compiles, "night") and read_file("out/sky") == "night"
  })
}

// Lets a compile of `text` end while sky has no text.
fn keep_outcome_of(text: Str) {
  write_file("src/sky.frag", text)
  wait(500ms)
  write_file("src/sky.frag", "#include <gone.h>")
  expect next_compiles() == [text] and read_file("out/sky") == "light sky"
}

test "a kept outcome is used if its text comes back, a failure too" with scenarios {
  (text, result, event) =
    each(("night", "night", "installed sky"), ("typo", "light sky", "failed sky"))
  with_project(() => {
    watcher = start_watching("-j 1")
    keep_outcome_of(text)

    // It takes up no compiler's place, and outlasts other mistakes and a new manifest.
    write_file("lib/fog.h", "smog")
    write_file("src/sky.frag", "#error unfinished")
    write_file("shaders.txt", "# Edited\n{manifest_text}")
    expect next_compiles().size == 2
    wait(24h)
    expect watcher.stdout().ends_with("idle: 4 up to date, 1 failing\n")
    printed = watcher.stdout().size
    write_file("src/sky.frag", "\n{text}")
    expect next_compiles() == [] and read_file("out/sky") == result and not has_work_files()
    expect watcher.stdout()[printed..].starts_with("{event}\nidle")
    expect watcher.stderr().contains("src/sky.frag:2: unknown word") == (text == "typo")
  })
}

test "a kept result is dropped if another text comes, or its variant leaves" with scenarios {
  (path, saved, result) = each(
    ("src/sky.frag", "dusk", "dusk"),
    ("src/sky.frag", "#include <light.h>\nsky", "light sky"),
    ("shaders.txt", "search lib", "light sky"),
  )
  with_project(() => {
    watcher = start_watching()
    keep_outcome_of("night")
    write_file(path, saved)
    expect not next_compiles().has("night") and not has_work_files()
    expect read_file("out/sky") == result
    expect watcher.stdout().count("installed sky") == if saved == "dusk" { 2 } else { 1 }
    write_file("src/sky.frag", "night")
    write_file("shaders.txt", manifest_text)
    expect next_compiles() == ["night"] and read_file("out/sky") == "night"
  })
}

test "build exits while an outcome is kept, and leaves no files behind" with scenarios {
  with_project(() => {
    write_file("shaders.txt", "search lib\nshader sky src/sky.frag")
    process = start_build()
    wait(500ms)
    write_file("src/sky.frag", "#if 0\n#if A\n#endif")
    expect process.wait_for_exit(2s) == 1
    expect process.stdout() == "failed sky\nidle: 0 up to date, 1 failing\n"
    expect read_file("out/sky") is none and not has_work_files()
  })
}
