// A start carries on from what the last run left, however that ended.
import io
import sim
import server/scenarios { main_host, power_loss, read_file, remove_file, wait, write_file }
import ./helpers/project { water, with_project }
import ./helpers/watcher { build_reusing, has_work_files, next_compiles, run_build, start_build }

test "the next run compiles only what has changed since" with scenarios {
  with_project(() => {
    _ = run_build()
    expect run_build().stdout == "idle: 5 up to date, 0 failing\n"
    _ = next_compiles()
    write_file("src/water.frag", "#if LOD == 2\nspray\n#endif\n{water}")
    write_file("out/sky", "damaged")
    remove_file("out/water+LOD=0")
    _ = run_build()
    expect next_compiles().sorted() == ["LOD 0 light water", "light sky"]

    // Another command line may give other results.
    _ = run_build("", `cc {in} /{out}`)
    expect next_compiles().size == 5
  })
}

test "a start accepts a folder that was left with or without --reuse" with scenarios {
  with_project(() => {
    write_file("shaders.txt", "shader a lib/fog.h\nshader gone lib/light.h")
    _ = run_build()
    _ = next_compiles()
    write_file("shaders.txt", "shader a lib/fog.h\nshader renamed lib/light.h")
    for text in ["smog", "fog"] {
      write_file("lib/fog.h", text)
      expect build_reusing().exit_code == 0 and read_file("out/a") == text
    }

    expect next_compiles() == ["smog"] and read_file("out/renamed") == "light"
    expect run_build().stdout == "idle: 2 up to date, 0 failing\n"
    main_host().run_function(() => io.remove_tree("out/.shaderwatch") catch e { panic("{e}") })
    expect build_reusing().exit_code == 0 and next_compiles() == ["fog", "light"]
  })
}

test "no compile leaves files behind, even if the watcher is killed" with scenarios {
  with_project(() => {
    killed = start_build()
    wait(500ms)
    killed.kill()
    write_file("lib/fog.h", "typo")
    expect run_build().exit_code == 1
    expect read_file("out/sky") is not none and not has_work_files()
  })
}

// Builds "day", and cuts the power at each file operation of a build of "night" with these options.
// Then each of `later_texts` has to be built right. That build has under `max_operations`.
fn check_power_failures(options: Str, max_operations: Int, later_texts: [Str]) {
  operation = each(1..=max_operations)
  with_project(() => {
    write_file("shaders.txt", "shader sky src/sky.frag")
    write_file("src/sky.frag", "day")
    _ = run_build()
    write_file("src/sky.frag", "night")
    (_, cut) =
      sim.pause_at_file_operation(operation, 1m, () => run_build(options), _ => power_loss())
    if operation == max_operations { expect cut is none }  // So no operation was left out.
    expect read_file("out/sky") is some("day" | "night")
    for text in later_texts {
      write_file("src/sky.frag", text)
      expect run_build(options).exit_code == 0 and read_file("out/sky") == text
    }
  })
}

test "whenever the power fails, each result is whole, and the next run mends the rest"
    with scenarios {
  // The stamp and the result may be from different runs, and neither text may be taken for built.
  check_power_failures("-j 2", 220, [each("day", "night")])
}

test "whenever the power fails, a copied result is whole, and no wrong one is reused"
    with scenarios {
  check_power_failures("--reuse -j 1", 400, ["night", "day"])
}
