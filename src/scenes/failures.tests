// A failed compile leaves the last working variant in place, and its messages are passed on.
import server/scenarios { read_file, wait, write_file }
import ./helpers/project { with_project }
import ./helpers/watcher { next_compiles, run_build, start_build, start_watching }

table Mishap | text: Str           | message: Str {
  rejected   | "typo"              | "src/water.frag: the compiler exited with 1"
  killed     | "crash"             | "src/water.frag: the compiler was killed by signal 15"
  no_result  | "silent"            | "src/water.frag: the compiler wrote no result"
  too_slow   | "stuck"             | "src/water.frag: the compiler took over 300s"
  no_header  | "#include <gone.h>" | "lib/fog.h:1: can't find gone.h"
}

test "a failed compile leaves the last working variant, and is explained once" with scenarios {
  mishap = each(Mishap.all)
  with_project(() => {
    expect run_build().exit_code == 0
    write_file("lib/fog.h", mishap.text)
    second = start_build()
    expect second.wait_for_exit(1h) == 1
    expect second.stdout().contains("failed water+FOG+LOD=0\n")
    expect second.stdout().ends_with("idle: 3 up to date, 2 failing\n")
    expect second.stderr().count(mishap.message) == 1
    expect read_file("out/water+FOG+LOD=0") == "FOG 1 LOD 0 light fog water"
  })
}

test "an error that many variants share is shown once, at its line in the source" with scenarios {
  with_project(() => {
    watcher = start_watching()
    write_file("lib/light.h", "#if 0\n#endif\ntypo")
    wait(500ms)
    write_file("lib/light.h", "#if 0\nmoved down by this line\n#endif\ntypo")
    expect next_compiles().size == 5
    expect watcher.stderr().lines() == [
      "lib/light.h:4: unknown word",
      "src/water.frag: the compiler exited with 1",
      "src/sky.frag: the compiler exited with 1",
    ]
  })
}

test "a message is shown again at the next save, and a flood is cut short" with scenarios {
  with_project(() => {
    watcher = start_watching()
    for text in ["chatty day", "chatty night"] {
      write_file("src/sky.frag", text)
      expect next_compiles() == [text] and read_file("out/sky") == text
    }

    shown = "warning\n".repeat((64 << 10) / 8) + "(the rest is left out)\n"
    expect watcher.stderr() == shown.repeat(2)
  })
}
