// The variants that the game lists as visible go first.
import io
import server/scenarios { read_file, remove_file, wait, write_file }
import ./helpers/other_programs { Pause }
import ./helpers/project { with_project }
import ./helpers/watcher { next_compiles, run_build, start_watching }
import ./model { Listing, ModelVariant }

test "variants on screen go first, by the latest list that has any" with scenarios {
  with_project(() => {
    _ = start_watching("-j 1 --visible visible")
    write_file("visible", "sky\nunknown\nwater+LOD=1\n")
    write_file("lib/light.h", "lamp")
    wait(500ms)
    write_file("visible", "")
    wait(1s)
    write_file("visible", "water+FOG+LOD=1\r\nsky")
    expect next_compiles() == [
      "lamp sky",
      "LOD 1 lamp waves water",
      "FOG 1 LOD 1 lamp fog waves water",
      "LOD 0 lamp water",
      "FOG 1 LOD 0 lamp fog water",
    ]
  })
}

test "a byte order mark doesn't hide the most urgent variant" with scenarios {
  with_project(() => {
    write_file("visible", "\u{feff}sky\r\n")
    built = run_build("-j 1 --visible visible")
    expect built.stdout.starts_with("installed sky\n")
  })
}

test "a variant on screen keeps its turn while its new header settles" with scenarios {
  with_project(() => {
    write_file("visible", "sky")
    _ = start_watching("-j 1 --visible visible")
    write_file("lib/fog.h", "smog")
    write_file("src/sky.frag", "#include <new.h>")
    wait(20ms)
    write_file("lib/new.h", "new")
    expect next_compiles()
      == ["new", "FOG 1 LOD 0 light smog water", "FOG 1 LOD 1 light smog waves water"]
  })
}

test "a compile whose variant has no text makes way for one on screen" with scenarios {
  with_project(() => {
    write_file("visible", "water+FOG+LOD=1")
    _ = start_watching("-j 1 --visible visible")
    write_file("src/sky.frag", "stuck")
    wait(500ms)
    write_file("src/sky.frag", "stuck\n#include <gone.h>")
    write_file("lib/fog.h", "smog")
    wait(200ms)
    expect read_file("compiled") == "stuck\nFOG 1 LOD 1 light smog waves water\n"
  })
}

// Compiles that never end take up some of the places, and some of them lose their text. Then
// variants on screen need places, because of a save or because the game has only now listed them.
test "compiles without text give the screen the places that it needs, and no more" with scenarios {
  (free, with_text, without_text, on_screen) = (each(0, 1), each(0, 1), each(0..=2), each(0..=3))
  is_listed_late = each(false, true)
  jobs = free + with_text + without_text
  if jobs == 0 { return }
  sizes = [("valid", with_text), ("gone", without_text), ("seen", on_screen)]
  with_project(() => {
    var listing = "shader unseen unseen\n", visible = ""
    for (file, count) in sizes {
      write_file(file, file)
      for n in 0..count {
        listing.add("shader {file}{n} {file}\n")
        if file == "seen" { visible.add("seen{n}\nseen{n}\n") }
      }
    }

    write_file("shaders.txt", listing)
    write_file("unseen", "unseen")
    watcher = start_watching("-j {jobs} --visible visible")
    wait(10s)
    write_file("valid", "valid stuck")
    write_file("gone", "gone stuck")
    wait(1s)
    write_file("gone", "#include <gone.h>")
    write_file("seen", "seen stuck")
    if is_listed_late { wait(1s) }
    write_file("visible", visible)
    wait(500ms)
    write_file("unseen", "unseen stuck")
    wait(1s)
    stopped = (on_screen - free).clamp(0, without_text)
    compiled = next_compiles()
    expect compiled.count(text => text == "seen stuck") == min(on_screen, free + stopped)
    expect compiled.has("unseen stuck") == (free > on_screen)

    // Just the ones that were stopped start afresh, and being stopped is no failure.
    write_file("gone", "gone stuck")
    write_file("seen", "seen")
    write_file("unseen", "unseen")
    expect next_compiles() == List.filled(stopped, "gone stuck")
    expect not watcher.stderr().contains("the compiler")
  })
}

test "a list that the game wrote while the watcher was idle stays in force" with scenarios {
  with_project(() => {
    write_file("visible", "water+LOD=1")
    _ = start_watching("-j 1 --visible visible")
    write_file("visible", "water+FOG+LOD=1")
    wait(1s)
    write_file("visible", "")
    write_file("lib/light.h", "lamp")
    expect next_compiles().first() == "FOG 1 LOD 1 lamp fog waves water"
  })
}

// What the watcher is doing while the game's lists come and go.
type Activity = idle | compiling | waiting_for_save | waiting_for_manifest

// A list stands for a second and some tenths. After it the file is empty or missing for a while.
data Showing { variant: ModelVariant, extra: Pause?, is_removed: Bool, blank: Pause? }
type Showings = List<Showing> where 1 <= it.size <= 4

test "the last list that stood for a second counts, whatever was going on" (
  activity: Activity,
  showings: Showings,
) with scenarios {
  with_project(() => {
    write_file("shaders.txt", Listing.full.text)
    write_file("s", "#ifndef FANCY\nplain\n#endif\n#include <light.h>")
    write_file("t", "other\n#include <light.h>")
    if activity == :compiling { write_file("lib/light.h", "stuck") }
    if activity != :waiting_for_manifest { _ = start_watching("-j 1 --visible visible") }
    file = io.open_to_write(
      if activity == :waiting_for_manifest { "shaders.txt" } else { "lib/light.h" }
    )
    match activity {
      :idle | :compiling => {}
      :waiting_for_save => file.add("half")
      :waiting_for_manifest => _ = start_watching("-j 1 --visible visible")
    }

    for showing in showings {
      write_file("visible", showing.variant.file)
      wait(1s + 100ms * (showing.extra else 0))
      if showing.is_removed { remove_file("visible") } else { write_file("visible", "") }
      wait(100ms * (showing.blank else 0))
    }

    write_file("lib/light.h", "lamp")
    _ = take file
    expect next_compiles().first() == "{showings[showings.size - 1].variant.mark} lamp"
  })
}
