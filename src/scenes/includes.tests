// A variant is rebuilt when an include comes to mean another file, however it's written.
import io
import system
import server/scenarios {
  CommandResult, main_host, read_file, remove_file, run_command, wait, write_file,
}
import ./helpers/other_programs { make_link }
import ./helpers/project { with_project }
import ./helpers/watcher { Setup, Watcher, next_compiles, start_watching }

test "a new file hides an older one, until it's removed" with scenarios {
  with_project(() => {
    _ = start_watching("-j 1")
    write_file("mods/fog.h", "smog")
    expect next_compiles() == ["FOG 1 LOD 0 light smog water", "FOG 1 LOD 1 light smog waves water"]
    write_file("lib/fog.h", "haze")
    write_file("src/light.h", "only a quoted include looks here")
    expect next_compiles() == []
    remove_file("mods/fog.h")
    expect next_compiles().size == 2
    expect read_file("out/water+FOG+LOD=0") == "FOG 1 LOD 0 light haze water"
  })
}

test "a file that can't be read hides the later ones, until it can be" with scenarios {
  with_project(() => {
    watcher = start_watching()
    main_host().edit_disk(disk => disk.denied = ["mods/fog.h"])
    write_file("mods/fog.h", "smog")
    expect next_compiles() == []
    expect watcher.stdout().ends_with("idle: 3 up to date, 2 failing\n")
    main_host().edit_disk(disk => disk.denied = [])
    expect next_compiles().size == 2
    expect read_file("out/water+FOG+LOD=0") == "FOG 1 LOD 0 light smog water"
  })
}

test "a folder with a header's name, or a file with a folder's, hides nothing" with scenarios {
  path = each("mods/fog.h/notes", "mods")
  with_project(() => {
    watcher = start_watching()
    write_file(path, "smog")
    expect next_compiles() == []
    expect watcher.stdout().ends_with("idle: 5 up to date, 0 failing\n")
  })
}

// Each of these folders has the headers one.h and two.h.
const folders: [Str] = [".", "s", "s/lib", "lib", "lib/lib", "far", "far/lib", "far/lib/lib"]

// `x` may be any kind of thing.
table Hop | name: Str {
  up      | ".."
  up_too  | "./.."
  empty   | ".//"
  lib     | "lib"
  x       | "x"
  back    | "x/.."
}

type Hops = List<Hop> where it.size <= 3

table Stead | target: Str? {
  missing   | none
  file      | none
  folder    | none
  near      | "lib"
  deep      | "../far/lib/lib"
  above     | ".."
  absolute  | "/here/far/lib"
}

// Puts something else at s/x or lib/x, or edits the headers in one folder.
type Shuffle = replace(is_in_lib: Bool, Stead) | rewrite(Folder)
type Folder = Int where 0 <= it < 8
type Shuffles = List<Shuffle> where it.size <= 5

// The shader includes one.h by the `first` hops, and that includes two.h by the `second`.
data IncludeChain { first: Hops, second: Hops }

fn way_by(hops: [Hop]) -> Text { hops.map(hop => "{hop.name}/").join("") }

fn IncludeChain.write_headers(self, folder: Str, round: Int) {
  write_file("{folder}/one.h", "{folder}:{round}\n#include \"{way_by(@second)}two.h\"")
  write_file("{folder}/two.h", "{folder}:{round}")
}

fn IncludeChain.carry_out(self, shuffle: Shuffle, round: Int) {
  match shuffle {
    :rewrite(folder) => @write_headers(folders[folder], round)
    :replace(is_in_lib, stead) => {
      path = if is_in_lib { "lib/x" } else { "s/x" }
      main_host().run_function(() => {
        io.rename(system.any_path(path), "/here/old{round}") catch e { expect e.reason is :missing }
      })

      if stead.target is some(target) { make_link(path, target) }
      if stead == :file { write_file(path, "") }
      if stead == :folder { @write_headers(path, round) }
    }
  }
}

// Hands the system each path as it's written, beside the includer and then on the search path.
fn find_as_written(folder: Str, way: Str, name: Str) -> (Text, Text)? {
  main_host().run_function(() => {
    for start in [folder, "s/../lib/"] {
      text = io.read_text(system.any_path("{start}{way}{name}")) catch _ { continue }
      return ("{start}{way}", "{text.cut('\n').0}")
    }

    none
  })
}

fn IncludeChain.result(self) -> Text? {
  (folder, one) = try find_as_written("s/", way_by(@first), "one.h")
  "{one} {(try find_as_written(folder, way_by(@second), "two.h")).1}"
}

test "an include finds what the system does, whatever becomes of the folders on its way" (
  chain: IncludeChain,
  shuffles: Shuffles,
  setup: Setup,
) with scenarios {
  with_project(() => {
    for folder in folders { chain.write_headers(folder, 0) }
    write_file("s/a", "#include \"{way_by(chain.first)}one.h\"")
    write_file("shaders.txt", "search s/../lib\nshader a s/a")
    watcher = start_watching(setup.words)
    var installed = chain.result()
    for round, shuffle in shuffles {
      chain.carry_out(shuffle, round + 1)
      wanted = chain.result()
      expect next_compiles() == if wanted is some(text) and text != installed { [text] } else { [] }
      installed = wanted else installed
      expect read_file("out/a") == installed
      expect watcher.stdout().ends_with(if wanted is none { "1 failing\n" } else { "0 failing\n" })
    }

    expect read_file("out/a") == installed
  })
}

test "a result isn't installed once a `..` leads elsewhere, even if that's unreported"
    with scenarios {
  // The last of these come after the last poll, and before the compile has ended.
  saved_at = each(0..30) * 10ms + 700ms
  options = each("", "--poll")
  chain = IncludeChain { first: [:back], second: [] }
  with_project(() => {
    for folder in ["s", "s/x", "far/lib", "far/lib/lib"] { chain.write_headers(folder, 0) }
    write_file("s/a", `#include "x/../two.h"`)
    write_file("shaders.txt", "shader a s/a")
    wait(1s)  // So that the start needn't wait for these files.
    watcher = Watcher.start("{options}")
    wait(saved_at)
    chain.carry_out(:replace(false, :deep), 1)
    expect next_compiles() == ["s:0", "far/lib:0"] and read_file("out/a") == "far/lib:0"
    expect watcher.stdout() == "installed a\nidle: 1 up to date, 0 failing\n"
  })
}

test "a header that's reached by `..` has its own neighbors, and is named as it's written"
    with scenarios {
  source = "#include \"../lib1/one.h\"\n#include \"../lib0/zero.h\"\n#include \"gone/../h.h\"\n"
  with_project(() => {
    for (path, text) in [
      ("m.txt", "search inc\nshader a s/a.frag\n"),
      ("s/a.frag", source),
      ("lib1/one.h", "#pragma once\n#include \"../lib0/zero.h\"\none\n"),
      ("lib0/zero.h", "#pragma once\n#include \"../lib1/one.h\"\n#include \"near.h\"\nzero\n"),
      ("lib0/near.h", "near zero\n"),
      ("lib1/near.h", "near one\n"),
      ("s/h.h", "beside\n"),
      ("inc/h.h", "searched\n"),
      ("inc/gone/other.h", "other\n"),
    ] {
      write_file(path, text)
    }

    expect run_command("show m.txt a")
      == CommandResult { stdout: "near zero\nzero\none\nsearched\n" }
    (text, message) = each(("#error stop here", "#error stop here"), ("typo", "unknown word"))
    write_file("lib0/near.h", text)
    built = run_command(`build m.txt -o out --poll -j 1 --settle 0s -- cc {in} {out}`)
    expect built.exit_code == 1 and built.stdout == "failed a\nidle: 0 up to date, 1 failing\n"
    expect built.stderr.starts_with("s/../lib1/../lib0/near.h:1: {message}\n")
  })
}
